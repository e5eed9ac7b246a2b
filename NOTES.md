# Notes

## Open questions
- **Is `BOB, off (far away) & ANN:` shared?** Here it is, as it was before, so that Ann doesn't lose a
  line. But `BOB, off & ANN:` is Bob's alone, since a comma's direction otherwise runs to the colon.

## Rules that must always hold
1. I don't see a line of mine until I've attempted it or asked for a prompt.
2. What I have to type is enough to tell that speech from every different speech of mine, anywhere
   in the script.
3. If I know my speech, I can always get it accepted.
4. Every entrance in the scene is graded exactly once.
5. If I come in on my cue I'm never called early or late, and if I don't, I am. I'm late exactly if
   the pause runs out, and it only runs while I have nothing typed.
6. Cues that end alike and call for different speeches are drilled against each other.
7. Every late, early or mistaken entrance is in the notes afterward. Every entrance where I was late
   or prompted is graded once and is in the notes, even if I stopped there.
8. A heading or a speaker's name, written as README.md describes, is never part of anybody's speech.
9. Each speech belongs to the scene that the script gives it, and to just those whom its line names
   as speakers, however README.md's forms are combined and whatever invisible characters are there.
10. An entrance that I missed is on the list, from one day to the next, until I've been on cue there
    twice running or the script no longer has it. No other entrance is on it. A new version of the
    program keeps those that I've saved, wherever it reads the entrance as it was read before.
11. In Trouble spots, each listed entrance of my roles comes up with its cue, and every entrance
    played is graded exactly once.
12. The script is never written to, and nor is a list's file that can't be read or understood.
13. A forgiven entrance gets the grade that it would have had without the slip.
14. Forgiving slips takes nothing away: an answer that's right letter for letter, and enough, is
    accepted, however near it is to another speech.
15. An answer that's two or more slips away from every opening of my speech is never accepted.

## Other rules
- All of his roles count as one part. Two speeches are different if their letters and digits are.
- A stroke, a joined letter or the vowel points of Hebrew and Arabic count as accents, so `o` will do
  for `ø` and `oe` for `œ`. The vowel signs of Hindi or Thai have to be typed. Symbols never do.
- Apart from one slip, every word that he types has to be right, even beyond those required, and he
  has to end on a whole word. A slip is one letter or digit that's wrong, missing or extra, or two
  neighbors swapped, and it's only forgiven if the words that he meant have six letters or more.
- Slips and the six letters are counted as answers are compared. So `ß` and `œ` are two letters each,
  and so is a Korean syllable of two sounds. A vowel sign of Hindi or Thai is one.
- Right words that stop too soon aren't a mistake, with one slip or without. He's asked for more. If
  he stops inside a word after a slip, that needs six letters. Stopping one letter from enough words
  is a second slip, so `only teh mil` needs more, but `only teh mille` is mistaken.
- If his answer is one slip from two openings of a speech, he's taken to have meant the longer. So
  `so am u` is `So am I` with a wrong letter, which is too short to forgive, and not too few words.
- Leaving off a word of one letter is too few words, and not a slip, so `here is` for `Here is a
  letter` gets him asked for more. If it's the speech's last word, a second Enter forgives it.
- A slip isn't forgiven if a different speech of his begins with just those letters, or has an opening
  of six letters or more that's one slip from them. Once he says that it's the whole speech, only
  one that begins with just those words, or that's one slip from them as a whole, stands in the way.
- A slip in too few words gets him asked for more even under six letters, so after `onyl` he can go on
  to `onyl the miller`. The six letters are counted in what's accepted.
- If he gives another of his speeches with a slip that would be forgiven there, he's told which it was.
- An entrance with several faults is graded by the worst (mistaken, prompted, early, late), and its
  note gives them all.
- The pause after a speech is as long as four average words, so a slower pace gives him longer.
  Once he's late, slowing down doesn't undo it.
- If he changes the pace while he's typing and then erases it all, the time that he had already taken
  is measured against the new pause.
- The seconds in a late entrance's note leave out any time for which he had something typed.
- The scene waits for ever at his entrance. After any graded attempt, his speech is played in full.
- The others stop while he types out of turn. Erasing it all takes the attempt back, at no cost.
- A false start doesn't use up the entrance. The scene goes on, the speech stays hidden, and he has
  to come in again at the real cue. The entrance then gets its one grade, which records the
  false start.
- Asking for a prompt before his cue is a false start, and shows nothing.
- A false start with no entrance after it is listed as a stray, and changes no grade.
- If he stops partway, the entrances left are counted as not reached, and stay hidden. That includes
  one where he began to type on cue and had no prompt, however long he then took. False starts before
  an entrance that's not reached are strays.
- The note for an entrance where he stopped quotes none of its speech, not even a prompt that he saw.
- Two cues are alike if their last two words are the same, or if one is a single word and the other
  ends with it.
- A stage manager's call is the cue for a scene's first speech. Such an entrance is in no drill.
- A drill's passage starts at the cue, or further back if that cue is his own or is repeated in its
  scene. Any entrances on the way are graded too, so with every role he starts from the top.
- A direction after a speech is cut short if it would fill more than half of the stage. The stage
  needs a terminal of seven rows, or eight if the title takes two.
- A title that's too long for two rows loses its middle.
- The menu only has the scenes in which he speaks. Its highlight stays on what he last ran, even if
  Trouble spots has come or gone above it.
- Only the list of trouble spots is saved. Its file has none of the script's words.
- An entrance that the script no longer has is dropped from the file when the program starts, so
  putting the old words back later doesn't bring it back.
- The order of a shared speech's names doesn't make it another entrance. A scene's first speech has
  no cue's words, so it's another entrance once a speech comes before it in its scene.
- The file is read again at each grade. So two terminals can share a list, and deleting the file
  while the program runs starts afresh from the next grade.
- If the file can't be used, it's tried again at each grade. Once it can be, it gets the changes that
  it missed, and the warning goes.
- In Trouble spots, passages that only touch aren't joined. Those that are joined get one lead-in.
- A line that gives an act and a scene begins both, even after `#` or `##`. With a mark between
  them, anything may follow, as in `ACT I, SCENE 2 continued`. But if `scene` and the word after its
  number both begin with small letters, as in `Act one, scene two was dull`, it's a sentence.
  The hyphen of `two-faced` is no mark there either, so `Act one, scene two-faced` is a sentence too.
- To tell how a script writes its names, each is counted as often as it begins a line. Ordinary names
  are ruled out if at least half have no small letters. A name of over four words with some small
  letters is left out of that count, and is also a name if at least half are mostly capitals.
  No heading is counted.
- To tell whether most speeches are indented, a line is counted once if it would begin a speech were
  every name in the script to count. That takes in `[Enter.] OTTO:` and `OTTO, rising:`, but no line
  inside a direction. If they're as many as the unindented ones, indented names don't count.
- `OTTO, rising:` counts on an indented line only in a script where indented names count.
- `Title:` is a role above an indented cast of `Ann` and `Bob`, as only capitals tell it from a name.
- Accents tell two names apart, but the dotted and dotless i of Turkish don't. Nor do the
  apostrophes `'`, `’`, `‘`, `ʼ` and `ʻ`, though having one at all does. Nor do the kinds of dash
  and hyphen.
- Every kind of dash ends a word, and so do any two hyphens together. A minus sign is a hyphen, and a
  soft hyphen is an invisible character. A dash or a hyphen at a word's end takes a comma's breath.
- In `OTTO, turning to ANN:`, only the first word after the comma needs a small letter, and all of
  them are the direction. So `OTTO, rising, and ANN:` is Otto's alone. If several names come before
  the comma, each has to be mostly capitals.
- More speakers may only follow a comma's direction if it has no capital letter and ends in brackets.
  So `BOB, off (far away) & ANN:` is shared, but `ANN, turning to CAT (softly) and BOB:` is hers alone.
- The direction before a name may be in either kind of bracket, and may have begun on an earlier line.
- `&`, `and`, `/` and a comma separate the speakers of a shared speech. ALL is a role like any other.
- Every kind of space is a space, and every kind of line ending ends a line. A page break at the
  start of a line doesn't indent it.
- The invisible characters are those that Unicode lets a screen ignore, and the control characters
  that aren't spaces. Titles, names and the directions between a name and its colon are shown without
  them. A speech keeps those inside its words or just after one.
- Text before a scene's first speech is its setting, and a speech with no words is a direction.
- A script with no speeches or with an unclosed bracket is refused. A bracket is unclosed if a
  heading, or a name that counts and its colon, begins a line inside it.
- Words end at spaces, dashes and ellipses, in drills and in the pace too. So in a language without
  spaces he types up to one of those.
- Words are shown spaced as the script has them, but several spaces are one, and a direction is always
  set off by spaces.
