# Reviews

## 2027-01-07, of dbaf90f
I drove the built program in a terminal, and tried:
- some forty answers, with slips, speeches that are nearly alike, and seven alphabets
- a drill, Trouble spots, false starts, prompts, stopping, and the pace against a clock
- two terminals on one list, a restart after a rewrite, and odd file names
- a list's file that's empty, cut short, a folder or a link, and a script that's cut short or piped
- odd names and headings, screens from 1 by 1 upward, and a scene of 40,000 speeches

Slips, timing, drills and the list did as README.md and NOTES.md say, and nothing panicked or was
slow. The bugs are in reading a script. He plays BOB below, unless it says otherwise.

### Bugs, worst first
1. **An invisible character beside a name makes a second role, and his line is shown ungraded.**
   `<LRM>` is U+200E, which text that's pasted from a web page or a word processor can have.

       ANN: Who is there?
       BOB: Only the miller.
       ANN: Is it wet out?
       <LRM>BOB: Raining cats and dogs.

   - Right: two roles, and two entrances for BOB. Both lines read `BOB:` on any screen, and rules 1,
     4 and 9 say that the second is his, hidden and graded.
   - Seen: the menu has "1 entrance". The stage speaks `BOB  Raining cats and dogs.` for him, and
     the notes say "1 entrance: 1 on cue." With `--role BOB` there's no warning. Without it, the cast
     list has BOB twice.
   - A zero-width space (U+200B) does the same. A right-to-left mark (U+200F) between a Hebrew name
     and its colon also lists the role twice.
   - Headings suffer too. With `BOB: Never.` and then `<LRM>SCENE 2`, his speech is `Never. SCENE 2`,
     and `never` with a second Enter is mistaken, against rule 8.
2. **A colon inside a direction gives the rest of his speech to someone else.**

       ANN: Who is there?
       BOB: I have come for
       Ann (he bows: a long pause) and her flour.
       ANN: Go away.

   - Right: BOB says `I have come for Ann and her flour.` README.md begins a speech only where a
     colon follows the name, and whatever is in brackets is a direction.
   - Seen: `i have come for ann` gets "That isn't how it goes.", and Ann says `and her flour.` With
     `(he bows)`, the same answer is on cue.
3. **In an alphabet without capitals, a sentence of any length before a colon is a role.**

       דן: שלום לך
       רות: אני אומרת לך
       את הדבר הזה פעם אחת ועוד פעם אחת: לך הביתה

   - Right: two roles, with the third line in the second speech. It has eight words before its colon
     and no capitals, and README.md counts a name of over four words only for its capitals.
   - Seen: the cast list has those eight words as a third role.
4. **Some symbols have to be typed, as letters.** The speech is `Buy Acme™ soap today.`
   - Right: `buy acme soap` is on cue, as it is for `Acme®`. NOTES.md says that symbols never have
     to be typed.
   - Seen: it's mistaken, and `buy acmetm soap` is on cue. `room 5 is free` for `Room № 5 is free.`
     and `it costs 50` for `It costs ₨ 50 today.` are mistaken too, though `£` can be left out.
5. **A narrow terminal of seven rows shows none of the scene.** Run any scene at 35 columns by 7 rows.
   - Right: the cue can be seen. NOTES.md says that seven rows will do if the title takes one.
   - Seen: there's the title, the status, the typing line and three rows of key help, but no speech.
     At 40 columns there's one row of it.

### For the owner to decide
I saw each of these. They follow README.md or NOTES.md, but could hurt.
- **Starting once on a damaged script empties the list for good.** I cut the script short, started
  the program, closed it and put the script back. The trouble spot was gone, and nothing had said so.
- **A name that doesn't count is glued to the speech before, with no warning.** So
  `BOB and the others: Only us millers.` is spoken by Ann in full view. `d'ARTAGNAN:` and
  `de GUICHE:` bring in no role, and nor does `Lord Chief Justice of England:` among names like `Ann`.
  A script in Georgian is refused for having no speeches, as its ordinary letters are all small.
- **A line of a speech can become a role.** Among names like `Ann`, a line that begins
  `At 10:30 the train goes` brings in "At 10", and `Well, Ann: so be it` brings in "Well".
  `MR. AND MRS. SMITH:` brings in "MR.", and isn't Mr. Smith's.
- **`CURTAIN` on a line of its own is part of the last speech.** After `BOB: Never.`, `never` gets
  him asked for more, and is then mistaken.
- **Too few words with a slip can be mistaken,** though the ticket says that they get him asked for
  more. `i doo` does for `I do not know`, but it's mistaken for `I do a lot for you`.
- **One wrong key can be two slips.** `jeg er nor` is mistaken for `Jeg er nær ved huset`, since `æ`
  counts as two letters.
- **He can't type `&` as it's spoken.** `fish and chips` is mistaken for `Fish & chips for two`.
- **A script that's opened through a link has a list of its own,** so the trouble spots that he made
  under its other name aren't offered.

## 2027-01-07, second review, of 194dadf
The code is the same as in the review above, so its findings stand and aren't repeated. I drove the
built program in a terminal, and tried:
- two of README.md's forms for a name on one line, headings with other dashes, and control characters
- Chinese, ancient Greek, and words that only an ellipsis parts
- pasting, bursts and floods of keys, Ctrl-Z, resizing, long prompts, and scrolling the notes
- changing roles, playing every role, 300 roles, a script twice over, and a drill of 20,000 cues
- a list's file that's from another version, or is spoiled and then deleted during a run
- 80,000 random scripts, which were only loaded

Nothing panicked or was slow, and no list was lost. He plays BOB below, unless it says otherwise.

### Bugs, worst first
1. **A shared speech with a direction after its first name can lose its second speaker.**

       ANN: Who is there?
       BOB: Only the miller.
       CAT: Is it wet?
       CAT (aside) & BOB, rising: Raining hard.

   - Right: two entrances for BOB, as there are with `CAT & BOB, rising:`. README.md lets a direction
     follow any name, and rules 1, 4 and 9 say that the line is his, hidden and graded.
   - Seen: the menu has "1 entrance", and Cat alone says `(aside) (& BOB, rising) Raining hard.` in
     full view, with no warning.
   - `CAT (aside) & BOB (off) to ANN:` loses him too, and brings in a role called "BOB to ANN".
     Without `(aside)`, it's read rightly.
   - `CAT (aside) & BOB (off) shouting:` is glued to the speech before, names and all, against rule 8.
2. **Someone who's only spoken to is given the speech.** Change the last line above to this:

       ANN, turning to CAT (softly) and BOB: Come in, both.

   - Right: it's Ann's alone, as it is without `(softly)`. NOTES.md says that all of the words after
     the comma are the direction.
   - Seen: BOB has "2 entrances", and the scene waits for him at Ann's line. Stopping there grades him
     late, and makes it a trouble spot.
   - With `ANN, to CAT (softly) and DAN:`, where Dan has no lines, it's all glued to Cat's speech.
3. **In a language without spaces, every speech goes by in 1.4 seconds.** He plays 波, at the usual pace.

       安: 我今天早上到磨坊去找你的时候，你不在那里，门也锁着，我在雨里等了整整两个钟头，后来只好一个人走回家去，你到底去哪儿了？
       波: 我去城里了。

   - Right: time to hear the cue, whose 53 characters take ten seconds or more to say. SPEC.md has the
     other parts go by at speaking pace, and NOTES.md allows for such languages.
   - Seen: the whole cue appears at once, and he's late 1.4 seconds afterward. Three such speeches in
     a row were over in 4.3 seconds.
4. **An ellipsis with no space after it hides a drill, and fails a right answer.**

       ANN: But...what now?
       BOB: We wait.
       ANN: What now?
       BOB: We run.

   - Right: a drill of the cues that end "what now?", by SPEC.md and rule 6. NOTES.md does end words
     only at spaces and dashes, but these cues end alike to anyone who hears them.
   - Seen: the menu has no drill, with `...` or `…`. With a space after the ellipsis, it has one.
   - For `Well...yes...perhaps it is me.`, the three words `well yes perhaps` get him asked for more,
     and are mistaken at a second Enter.
5. **Some dashes spoil a heading, and a hyphen makes one of a sentence.** `―` is U+2015.

       ANN: Who is there?
       BOB: Never.
       SCENE 2 ― The mill
       ANN: Hi.

   - Right: a new scene, and `never` is on cue, as with `—`. README.md lets a name follow a dash.
   - Seen: his speech is `Never. SCENE 2 ― The mill`, and `never` with a second Enter is mistaken,
     against rule 8. A figure dash (U+2012) does the same, and so does `SCENE TWENTY-ONE` with a
     non-breaking hyphen (U+2011).
   - The other way about, take `BOB: They told me to` and then `Act two-faced or go home.` That line
     runs straight on, so it should stay in his speech. It's cut off, and if he speaks again, the menu
     shows those words of his as a scene's title, against rule 1.
6. **A direction in full-width brackets has to be typed.** Chinese and Japanese scripts use these.
   - Right: for `波: （鞠躬）是我。`, `是我` is on cue, since whatever is in brackets is a direction.
   - Seen: it's mistaken. So is `only the miller` for `BOB: （bows） Only the miller.` And
     `BOB （aside）: Raining hard.` is glued to the speech before.

### For the owner to decide
I saw each of these. They follow README.md or NOTES.md, or neither speaks of them, but they could hurt.
- **A name made of initials can wipe out the other role.** Where `AJ:` and `Bob:` take turns, half of
  the names are in capitals, so Bob isn't a role. AJ's speech is `Who is there? Bob: Only the miller.`
- **One character can become two roles, with no warning.** `MRS. SMITH` and `MRS SMITH` are two, and
  so is `JEAN-LUC` with two kinds of hyphen. `BOB to ANN:` is a role, and its line is spoken for him.
- **Common headings are spoken as part of the speech before:** a centered `SCENE 2`, `SCENE 2A` and
  `EPILOGUE`.
- **A closed bracket can be called unclosed.** `[The mill.` and then `SOUND: rain on the roof.]` gets
  the script refused with "a bracket on line 5 isn't closed", though SOUND is named nowhere else.
- **A script with full-width colons (`：`) is refused** for having no speeches.
- **Mending his first letter can make him late.** He types `i` on cue, erases it a second later, at
  400 words a minute, and types `only the miller`. He's late, though leaving the slip is forgiven.
- **A pause that the script asks for makes him late.** `[A long silence.]` after the cue, or
  `BOB: (after a long pause)`, gives him no longer.
- **Esc on the cue gives him as long as he likes.** The cue stays in view, and he's then on cue.
- **Pasted text is ignored on stage,** without a word.
- **A long prompt is cut off,** and can't be scrolled. If two speeches share a long opening, he sees
  about 150 words of it at 80 columns by 24 rows, and 30 at 40 by 10.
- **Some small marks have to be typed.** A footnote's `¹` is a digit, and the iota under a Greek vowel
  is a letter, so `εν τη αρχη` is mistaken for `ἐν τῇ ἀρχῇ`.
