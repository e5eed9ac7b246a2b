# Pick Up Your Cue
Pick Up Your Cue is a rehearsal partner for the terminal. You give it a script and choose your roles.
It plays every other role at speaking pace, keeps your lines hidden, and tests whether you know when
to come in and with which speech. Afterward it gives you notes, and it remembers the entrances that
you missed, so that you can work on them.

## A first rehearsal
Build the program with the Stet toolchain, and start it on the sample play as Mabel.

    stet build
    tmp/main plays/goose.txt --role mabel

The menu lists her scenes. Press Enter to start the first, "ACT I, SCENE 1. The kitchen". The stage
manager calls for the curtain, and then Otto speaks, a word at a time.

     OTTO  Mabel, the inspector's boat is in the bay, and the great
           lamp has gone out.

That's your cue. As soon as `out.` appears, type `then light it` and press Enter. You have about a
second and a half to begin, and as long as you like to finish. Your speech joins the scene, and the
stage tells you how you did.

    MABEL  Then light it again, and wipe your feet.
    ───────────────────────────────────────────────
    On cue.

If you don't know a line, press Tab for a prompt. You can play on to the curtain, or press Esc and
then Enter to stop here and see your notes.

    Notes on ACT I, SCENE 1. The kitchen
    5 entrances: 1 on cue, 4 not reached.
    You have no trouble spots.

Press `q` to quit. To rehearse a play of your own, write it as [Scripts](#scripts) describes, and
look over the [limits](#limits). If you leave out `--role`, you choose from the cast list. You can
also name several roles, and set a pace from 60 to 400 words a minute in place of the usual 170.

    tmp/main plays/goose.txt --role mabel --role goose --pace 140

The program's main rules are proved, such as that your lines stay hidden and that each entrance is
graded once. Reading your script is only tested. [What's proved](#whats-proved-and-whats-only-tested)
has the details.

## Rehearsing
Choose one or more roles, and then a scene, a drill or your trouble spots. The other parts appear a
word at a time. When you hear your cue, type the opening of your speech and press Enter. A
stage manager's call is the cue for a scene's first speech.

- **When.** Your first letter is what's timed. You may come in over the last word of the cue, as
  soon as it appears, or in the pause after it. Everyone else takes that same pause, so if you wait
  to see whether the silence is yours, you're late. There's no word's grace, so coming in over the
  last word but one is early. The pause stands still while you have anything typed. If you erase it
  all, the pause runs on from where it stood, and your next first letter is timed against what's left.
- **What.** Type three words, or all of a shorter speech. If a different speech of yours begins the
  same way, keep going until they part, and end on a whole word. Case, accents, spaces and
  punctuation don't matter. A word ends at a space, a dash or an ellipsis, which is `…` or two or more
  full stops together. So `Well...yes` is two words, and `3.5` and `good-bye` are one each.
- **Slips.** One slip in your whole answer is forgiven: a letter or digit that's wrong, missing or
  extra, or two neighbors swapped. The words that you meant have to come to six letters, so `Go`
  won't do for `No`. The stage says "One slip forgiven.", and your grade, notes and trouble spots
  are what they'd have been without it. Two slips are a mistake. Too few words, with a slip or
  without, get you asked for more.
- **Speeches that are a slip apart.** Your answer still has to tell your speeches apart. If you have
  both `Bring me the cat` and `Bring me the hat`, neither will do for the other, and `bring me the
  bat` gets you asked for more.
- **Drills.** Cues that end alike but call for different speeches are taken from all over the play,
  and given to you one after another in a random order.
- **Notes.** Afterward you get a list of the entrances that were late, early, mistaken or prompted.
  If you gave another of your speeches, it says where that one belongs.
- **Stopping.** If you stop at an entrance where you're already late or have had a prompt, it's
  graded by its faults so far, false starts included, and has a note. What you haven't sent isn't
  judged, and the speech stays hidden. If you're neither late nor prompted, it's not reached.
  Closing the terminal or pressing Ctrl-C doesn't count as stopping at an entrance. The grades
  already given are kept, but that entrance gets none, and doesn't become a trouble spot.

| Key | On stage |
|-|-|
| Enter | Say what you've typed. If you're asked for more, Enter again means "that's the whole speech" |
| Backspace | Erase. If you erase everything, you haven't come in yet |
| Tab | Ask for a prompt. A second Tab gives up on the speech |
| Up, Down | Change the pace |
| Esc | Pause, and then Enter stops the scene |

## Trouble spots
An entrance goes on your list when it's graded late, early, prompted or mistaken, in any kind of run,
even where you stopped. It comes off once you've been on cue there twice running. An entrance
that you don't reach changes nothing, and nor does a stray, which is a false start that counts
against no entrance. The notes after any run say how many trouble spots your roles have.

- **Whose.** The list belongs to the script. You're offered the entrances of the roles that you've
  chosen, and the others are kept. A shared speech is one entrance, whichever of its roles you play.
- **Working on them.** If your roles have any, the menu begins with "Trouble spots", which plays a
  passage for each in a random order. Afterward, `r` runs the list as it then stands, or goes to the
  menu if it's empty.
- **Passages.** A passage starts where a drill's would, or at random one or two speeches sooner, but
  adds none of yours and none from another scene. Passages that overlap are joined, and any entrance
  on the way is graded too.
- **Long speeches.** In this run alone, all but the last 15 words of a speech appear at once. Yours
  do too, after your attempt. You're timed just as you are in a scene.
- **The file.** The list for `mill.txt` is in `mill.txt.cues`, beside it. The first miss creates it,
  and deleting it starts afresh. Each grade is saved as it's given. The script is never written to.
- **If the file can't be used,** the menu and the notes say so, and you have a list that lasts until
  you quit. One that can't be read or understood is left untouched. The program only finds out that
  it can't write the file when there's something to save.
- **Cuts and rewrites.** An entrance is the same one if its speakers, its speech and its cue's words
  are the same, wherever it has moved. Case, accents, punctuation and directions don't matter. If
  the script no longer has it, it's dropped.
- **Repeats.** Entrances that are the same in all three go by their order. So if you cut, add or move
  one of those, a trouble spot may pass to another of them, or be dropped.

## Scripts
A script is a plain text file in UTF-8. plays/goose.txt is a short farce to try.

    ACT I
    SCENE 1. The kitchen
    [Night. Enter OTTO.]
    OTTO: A speech begins with a name and a colon,
    and runs on until the next one.
    MABEL: (aside) Whatever is in brackets is a stage direction.
    MABEL & OTTO: This speech belongs to both.

Invisible characters, such as a direction mark, a zero-width space or a soft hyphen, make no
difference to a name, a heading or `--role`. They don't indent a line.

### Names
- A speech's names begin a line, and a colon follows them.
- A name needs a letter, can't begin with a small one, and can't have `!`, `?`, `;` or `"` in it.
- In a script that writes at least half of its names in capitals, a name counts if it has more
  capital letters than small ones, as `Dr. RANK`, `1st PORTER` and `McGEE` do. `Listen:` and
  `Mrs. X:` don't, and stay in the speech before them.
- In any other script, a name counts if it's all capitals or has at most four words. A name such as
  `Dr. RANK` never makes another stop counting, so where they're the majority, `Listen:` is a name.
- A name has to be unindented somewhere, unless more of the lines that could begin a speech are
  indented than not. Then the rules about capitals apply to all of those lines, so `Title: The goose`
  isn't a speech above an indented `ANN:` and `BOB:`. Above `Ann:` and `Bob:`, it is.
- Once a name counts, it may be indented, or written as `Otto` for `OTTO`.
- `O’NEIL` and `O'NEIL` are one role. It's listed as first written, and `--role` takes either.
- A direction may follow any name, as in `OTTO (aside) & MABEL (off):`.
- These forms begin a speech too, but only if the name counts from some other line, since they may
  be sentences. So `GUARD (off) shouting:` alone brings in no role.
  - `OTTO (aside) to MABEL:`. The words between the direction and the colon aren't spoken.
  - `OTTO, rising:`. After the comma comes a direction, which begins with a small letter. The line
    can only be indented in a script where indented names count. The name has to be mostly capitals
    there, so `Otto, listen: no` stays in its speech.
  - `[Enter OTTO.] OTTO:`. The direction is read as if it had a line to itself.
  - `OTTO (shaking the snow` and then `from his hat):`. A line can only end before the colon if it
    ends inside a direction.
- The forms can be combined, so `CAT (aside) & BOB, rising:` and `CAT (aside) & BOB (off) to ANN:`
  both belong to Cat and Bob. The rules for a form then apply to each of the speakers' names.

### Headings
- A heading has a line to itself, and isn't indented. It begins with `ACT` or `Act`, or `SCENE` or
  `Scene`, and then a number.
- The number is in digits, in Roman numerals made of I, V, X and L, or in words up to ninety-nine,
  with a hyphen or a space, as in `SCENE TWENTY-ONE` or `Scene Ninety Nine`.
- A name may follow the number, after a comma, full stop, colon, dash, `(` or `[`. A line that
  runs straight on, such as `Scene twenty was bad enough` or `Act one, scene two was dull`, stays in
  its speech. But `Scene two, I think, was worse` is read as a heading, so indent such a line.
- A single hyphen between a number in words and a small letter makes no heading, unless it's part of
  the number, as in `Scene twenty-one`. So `Act two-faced or go home.` stays in its speech, and so
  does `Scene two-the mill`. Write that as `Scene two-The mill` or `Scene two--the mill`.
- Every kind of dash and hyphen does where the usual one does.
- One line can begin an act and a scene, as in `ACT 1 SCENE 2` or `Act One, Scene Two. The mill`.
  Spaces, a comma, a full stop, a colon, a semicolon or a dash may part them. That line is the
  scene's title, and a later `SCENE 3` is listed as "ACT 1, SCENE 3".
- A scene whose title has been used before is numbered, as in "The kitchen (2)".
- `# Title` also begins an act, and `## Title` a scene. A `#` that runs straight into a digit or a
  small letter, as in `#1 FAN:`, doesn't.

## Limits
The program gives you no warning of these.

- **Other lines are spoken.** A line that's no heading or name is spoken as part of the speech
  before it. That happens to `CURTAIN`, `EPILOGUE`, `Enter BOB.` and `BOB and the others:`. Put a
  direction in brackets, and `#` before a heading such as `EPILOGUE`.
- **A name needs its colon.** `BOB.` on a line of its own begins no speech.
- **Names have to match.** `MRS. SMITH` and `MRS SMITH` are two roles. `ALL` is a role like any
  other, so its speeches are only yours if you choose it.
- **A colon inside a direction counts.** A name and a direction with a colon inside begin a speech.
  If your speech wraps onto the line `Ann (he bows: a long pause) and her flour.`, Ann is given the
  rest of it.
- **A damaged script costs you trouble spots.** If you start the program even once on a script that's
  damaged or cut short, the trouble spots that it lacks are dropped for good. Putting the words back
  doesn't restore them.
- **Every pause is the same.** A pause that the script asks for, such as `[A long silence.]`, gives
  you no longer to come in.
- **Some symbols have to be typed.** You have to type `™` as `tm`, `№` as `no` and a footnote's `¹`
  as `1`. And `and` won't do for `&`, so type `&` or leave it out.
- **Chinese and Japanese scripts fare badly.** Full-width colons and brackets, such as `：` and `（`,
  aren't read as colons and brackets. Text without spaces counts as one word, so such a speech goes
  by too fast, and you have to type it up to its first space, dash or ellipsis.

## What's proved, and what's only tested
The compiler checks a proved rule for every input. A rule that's only tested has been tried on
examples, and often on generated input too. To run all of the proofs and tests, use these commands.

    stet prove --thorough
    stet test --thorough --scripts

### Proved
All of the proofs begin from the script as it was read.

- **What you type.** Nothing that you can type passes for two different speeches of yours. An answer
  is only accepted if it's how the speech begins, or is one slip from opening words of six letters
  or more. An entrance counts as the right speech exactly when its answer is accepted. The right
  words are never a mistake, unless you press Enter again to say that they're the whole speech. If
  you're told that you gave another speech, it's a different one of yours that would have accepted
  your answer.
- **Slips.** A forgiven entrance gets the grade that it would have had without the slip. An exact
  answer loses nothing by being near another speech, and the opening words of a different speech of
  yours are never taken for a slip. If the words that you meant have six letters or more:
  - One slip is never a mistake at the first Enter, unless it turns your answer into an exact one
    for another of your speeches.
  - One slip in three or more words, or in all of a shorter speech, is forgiven at the first Enter.
    The exceptions are an answer that could be the start of another of your speeches, with a slip
    or without, and one that stops just before a word of one letter, as `here is` does before `a`.
- **Prompts.** A prompt has the fewest words that would be accepted. If you type those on your cue,
  or the whole speech, it's accepted by the second Enter at the latest.
- **Graded once.** Each speech is in exactly one scene, and the menu offers the whole of each scene
  that you speak in. Any run plays each speech of its passages once. Each entrance that it has
  reached has exactly one mark, which never changes, and the curtain doesn't fall until it has
  reached them all. If you stop where you're late or prompted, that entrance gets one mark too, with
  just the faults that you had made. Each word that's played is the very next one, except that
  Trouble spots begins someone else's long speech with all but its last 15 words.
- **Early and late.** Speaking or asking for a prompt before the last word of your cue has appeared
  is a false start, and nothing else is. It counts against your next entrance, unless the passage
  ends first. You're late exactly if the pause is over when you begin to type or ask for a prompt.
  The pause runs just while you have nothing typed and have had no prompt, and none of it is ever
  given back. So typing slowly or erasing doesn't make you late, unless you've sped up so much that
  none of the pause is left. Nothing undoes being late, not even erasing or slowing the pace. Typing
  that you erase altogether isn't a false start or an entrance.
- **Hidden lines.** A speech of yours only joins the scene once it has been marked. Waiting, or
  typing without Enter, never does that, and never brings a prompt. What's handed to the code that
  draws the stage and writes the notes would be the same whatever words your hidden speeches had,
  outside a prompt. Those speeches do decide how many words you have to type, and how an attempt is
  judged. The words that name a drill come from someone else's cue.
- **Drills.** Any two entrances whose cues end alike, and that call for different speeches, are in
  one drill on the menu, with their cues. No speech comes up twice in a drill, and no two scenes
  have the same title.
- **Notes.** When you leave the stage, the notes have as many entries under each grade as you had
  such entrances, apart from those on cue, and one for each stray false start. That counts the
  entrance where you stopped, if you were late or prompted there.
- **Trouble spots.** If you stop where you're late or prompted, that entrance is listed. Trouble
  spots plays each listed entrance of your roles with its cue, and no speech twice. An entrance is on
  the list exactly if one of the last two grades that the list was given for it was a miss. The
  speeches that are picked to lead into a passage aren't yours or from another scene.

### Checked as the program runs
The program only saves to a name that ends in `.cues`, which it checks at run time. It also checks
that a speech has words, and any index or arithmetic that the compiler can't prove safe.

### Only tested
- **Reading the script.** Tests alone cover finding its names and headings, and so who says what in
  which scene. If a line of yours is read as someone else's, it's shown and isn't graded. Turning
  the script and your typing into words and letters is only tested too.
- **What you type.** It's only tested that you have to type three words, and end on a whole word. So
  are the rules for slips that aren't given above, and when the stage says "One slip forgiven."
- **Timing.** It's only tested that the words keep coming, when each one appears and so when the
  pause begins, and where your own speech is taken up after an attempt.
- **The screens.** The keys, the timer and the drawing are only tested. So it's tested, and not
  proved, that the finished screens and the menu show nothing else of yours.
- **Drills.** Tests check how far back a passage starts, that the titles look different on the
  screen, and that the order varies.
- **Notes.** Tests check which entrance an entry quotes, its wording, the places that it names and
  the tally.
- **Trouble spots.** It's only tested that each grade reaches the list, once and for that entrance
  alone. So are the counts that you're shown, how many speeches lead into a passage, keeping the list
  in the file beside the script, and knowing an entrance again after a rewrite.

## The code
NOTES.md has the rules that must always hold, and the finer ones that this page leaves out. A
module's tests are in the .tests file beside it.

| In src/ | What it has |
|-|-|
| script | A play's roles, scenes and speeches |
| cleaning, brackets, words | Evening out text, and splitting it into words and directions |
| reading/headings, reading/openers | Reading a heading, and the names that begin a speech |
| reading/starts, reading/cast | Where a scene or a speech may begin, and which names count |
| reading/reader | Assembling a script from its text |
| reading/playwright.tests | Writing plays for the reader's tests |
| wording, slips, part | How much of a speech has to be typed, and how an answer is judged |
| lineup, pace, rehearsal, marks | Playing a scene and grading its entrances |
| drills, passages | Cues that end alike, and the passages that lead to an entrance |
| notes | The notes after a run |
| trouble, trouble_list | Which entrances are trouble spots, and the file that keeps them |
| app, view, stage_view, styles | The screens, their keys and the styles that they share |
| view_tests/ | The tests of the screens, by subject, and their helpers in seat.tests |
| main | The command line and the terminal |

test/run.stet rehearses a very long play in the built program.
