# Notes

## Rules that must always hold
1. I don't see a line of mine until I've attempted it or asked for a prompt.
2. What I have to type is enough to tell that speech from every different speech of mine, anywhere
   in the script.
3. If I know my speech, I can always get it accepted. An answer that's right letter for letter, and
   enough, is accepted however near it is to another speech.
4. An answer that's two or more slips away from every opening of my speech is never accepted. A
   forgiven entrance gets the grade that it would have had without the slip.
5. Every entrance that's played, in any kind of run, is graded exactly once. So is one where I
   stopped when I was late or prompted.
6. If I come in on my cue I'm never called early or late, and if I don't, I am. I'm late exactly if
   the pause runs out, and it only runs while I have nothing typed.
7. Every late, early, prompted or mistaken entrance is in the notes afterward, even if I stopped there.
8. Cues that end alike and call for different speeches are drilled against each other.
9. A heading or a speaker's name, written as README.md describes, is never part of anybody's speech.
   Each speech belongs to the scene that the script gives it, and to just those whom its line names
   as speakers, however README.md's forms are combined and whatever invisible characters are there.
10. An entrance that I missed is on the list, from one day to the next, until I've been on cue there
    twice running or the script no longer has it. No other entrance is on it. A new version of the
    program keeps those that I've saved, wherever it reads the entrance as it was read before.
11. In Trouble spots, each listed entrance of my roles comes up with its cue.
12. The script is never written to, and nor is a list's file that can't be read or understood.

## Other rules

### Answers
- All of his roles count as one part. Two speeches are different if their letters and digits are.
- A stroke, a joined letter or the vowel points of Hebrew and Arabic count as accents, so `o` will do
  for `ø` and `oe` for `œ`. The vowel signs of Hindi or Thai have to be typed, and so does the iota
  under a Greek vowel.
- A symbol has to be typed if Unicode spells it with letters or digits, so `₨` is `rs` and `½` is
  `12`. Other symbols, such as `£` and `®`, don't count.
- Apart from one slip, every word that he types has to be right, even beyond those required.
- Slips and the six letters are counted as answers are compared. So `ß` and `œ` are two letters each,
  and so is a Korean syllable of two sounds. A vowel sign of Hindi or Thai is one.
- A slip in too few whole words gets him asked for more even under six letters, so after `onyl` he can
  go on to `onyl the miller`. The six letters are counted in what's accepted. If he stops inside a
  word after a slip, that needs six letters. Stopping one letter from enough words is a second slip,
  so `only teh mil` needs more, but `only teh mille` is mistaken.
- If his answer is one slip from two openings of a speech, he's taken to have meant the longer. So
  `so am u` is `So am I` with a wrong letter, which is too short to forgive, and not too few words.
- Leaving off a word of one letter is too few words, and not a slip, so `here is` for `Here is a
  letter` gets him asked for more. If it's the speech's last word, a second Enter forgives it.
- A slip isn't forgiven if a different speech of his begins with just those letters, or has an opening
  of six letters or more that's one slip from them. Once he says that it's the whole speech, only
  one that begins with just those words, or that's one slip from them as a whole, stands in the way.
- If he gives another of his speeches with a slip that would be forgiven there, he's told which it was.

### Timing, grades and notes
- The pause after a speech is as long as four average words, so a slower pace gives him longer. If he
  changes the pace while he's typing and then erases it all, the time that he had already taken is
  measured against the new pause.
- A dash or a hyphen at a word's end takes a comma's breath.
- The scene waits for ever at his entrance. After any graded attempt, his speech is played in full.
- The others stop while he types out of turn.
- A false start shows nothing, even if it was to ask for a prompt, and doesn't use up the entrance.
  The scene goes on, and he has to come in again at the real cue.
- A false start is listed as a stray, and changes no grade, if no entrance follows it or if that
  entrance isn't reached.
- An entrance with several faults is graded by the worst (mistaken, prompted, early, late), and its
  note gives them all.
- The seconds in a late entrance's note leave out any time for which he had something typed.
- If he stops partway, the entrances left are counted as not reached, and stay hidden.
- The note for an entrance where he stopped doesn't quote even a prompt that he saw.

### Drills and trouble spots
- Two cues are alike if their last two words are the same, or if one is a single word and the other
  ends with it. A scene's first speech is in no drill.
- A drill's passage starts at the cue, or further back if that cue is his own or is repeated in its
  scene. Any entrances on the way are graded too, so with every role he starts from the top.
- In Trouble spots, passages that only touch aren't joined. Those that are joined get one lead-in.
- The order of a shared speech's names doesn't make it another entrance. A scene's first speech has
  no cue's words, so it's another entrance once a speech comes before it in its scene.
- Only the list of trouble spots is saved. Its file has none of the script's words.
- The file is read again at each grade. So two terminals can share a list, and deleting the file
  while the program runs starts afresh from the next grade. If it couldn't be used and now can be, it
  gets the changes that it missed, and the warning goes.

### Screens
- The menu only has the scenes in which he speaks. Its highlight stays on what he last ran, even if
  Trouble spots has come or gone above it.
- The stage needs seven rows if the terminal has 37 columns or more, and eight at 31 to 36 columns,
  where the list of keys takes another row. It needs more below that, and one more for each extra row
  that the title, a prompt or a message takes.
- A title that's too long for two rows loses its middle. A speaker's name is cut short on the stage
  if it's wider than 16 columns or a quarter of the stage, but the notes give it whole.
- A direction after a speech is cut short if it would fill more than half of the stage.
- Words are shown spaced as the script has them, but several spaces are one, and a direction is always
  set off by spaces.

### Names and headings
- `&`, `and`, `/` and a comma separate the speakers of a shared speech.
- In `OTTO, turning to ANN:`, only the first word after the comma needs a small letter, and all of
  them are the direction. So `BOB, off & ANN:` is Bob's alone. More speakers may only follow such a
  direction if it has no capital letter and ends in brackets. So `BOB, off (far away) & ANN:` is
  shared, but `ANN, turning to CAT (softly) and BOB:` is hers alone.
- The direction before a name may be in either kind of bracket, and may have begun on an earlier line.
- To tell how a script writes its names, each is counted as often as it begins a line. Ordinary names
  are ruled out if at least half have no small letters. A name of over four words with some small
  letters is left out of that count, and is also a name if at least half are mostly capitals.
  No heading is counted. In an alphabet without capitals, any name counts as being all capitals.
- To tell whether most speeches are indented, a line is counted once if it would begin a speech were
  every name in the script to count. That takes in `[Enter.] OTTO:` and `OTTO, rising:`, but no line
  inside a direction.
- Accents tell two names apart, but the dotted and dotless i of Turkish don't. Nor do the
  apostrophes `'`, `’`, `‘`, `ʼ` and `ʻ`, though having one at all does. Nor do the kinds of dash
  and hyphen.
- A line that gives an act and a scene begins both, even after `#` or `##`. With a mark between
  them, anything may follow, as in `ACT I, SCENE 2 continued`. But if `scene` and the word after its
  number both begin with small letters, as in `Act one, scene two was dull`, it's a sentence.
  The hyphen of `two-faced` is no mark there either, so `Act one, scene two-faced` is a sentence too.

### The rest of a script
- Text before a scene's first speech is its setting, and a speech with no words is a direction.
- A script with no speeches or with an unclosed bracket is refused. A bracket is unclosed if a
  heading, or a name that counts and its colon, begins a line inside it.
- Words end in drills and in the pace just where they do in an answer. Every kind of dash ends one,
  and so do any two hyphens together. A minus sign is a hyphen.
- Every kind of space is a space, and every kind of line ending ends a line. A page break at the
  start of a line doesn't indent it.
- The invisible characters are those that Unicode lets a screen ignore, and the control characters
  that aren't spaces. Titles, names and the directions between a name and its colon are shown without
  them. A speech keeps those inside its words or just after one.
