# Reviews

## 2027-01-07, of dbaf90f
I drove the built program in a terminal, and tried:
- some forty answers, with slips, speeches that are nearly alike, and seven alphabets
- a drill, Trouble spots, false starts, prompts, stopping, and the pace against a clock
- two terminals on one list, a restart after a rewrite, and odd file names
- a list's file that's empty, cut short, a folder or a link, and a script that's cut short or piped
- odd names and headings, screens from 1 by 1 upward, and a scene of 40,000 speeches

Slips, timing, drills and the list did as README.md and NOTES.md say, and nothing panicked or was
slow. The bugs are in reading a script. He plays BOB below, unless it says otherwise.

### Bugs, worst first
1. **An invisible character beside a name makes a second role, and his line is shown ungraded.**
   `<LRM>` is U+200E, which text that's pasted from a web page or a word processor can have.

       ANN: Who is there?
       BOB: Only the miller.
       ANN: Is it wet out?
       <LRM>BOB: Raining cats and dogs.

   - Right: two roles, and two entrances for BOB. Both lines read `BOB:` on any screen, and rules 1,
     4 and 9 say that the second is his, hidden and graded.
   - Seen: the menu has "1 entrance". The stage speaks `BOB  Raining cats and dogs.` for him, and
     the notes say "1 entrance: 1 on cue." With `--role BOB` there's no warning. Without it, the cast
     list has BOB twice.
   - A zero-width space (U+200B) does the same. A right-to-left mark (U+200F) between a Hebrew name
     and its colon also lists the role twice.
   - Headings suffer too. With `BOB: Never.` and then `<LRM>SCENE 2`, his speech is `Never. SCENE 2`,
     and `never` with a second Enter is mistaken, against rule 8.
2. **A colon inside a direction gives the rest of his speech to someone else.**

       ANN: Who is there?
       BOB: I have come for
       Ann (he bows: a long pause) and her flour.
       ANN: Go away.

   - Right: BOB says `I have come for Ann and her flour.` README.md begins a speech only where a
     colon follows the name, and whatever is in brackets is a direction.
   - Seen: `i have come for ann` gets "That isn't how it goes.", and Ann says `and her flour.` With
     `(he bows)`, the same answer is on cue.
3. **In an alphabet without capitals, a sentence of any length before a colon is a role.**

       דן: שלום לך
       רות: אני אומרת לך
       את הדבר הזה פעם אחת ועוד פעם אחת: לך הביתה

   - Right: two roles, with the third line in the second speech. It has eight words before its colon
     and no capitals, and README.md counts a name of over four words only for its capitals.
   - Seen: the cast list has those eight words as a third role.
4. **Some symbols have to be typed, as letters.** The speech is `Buy Acme™ soap today.`
   - Right: `buy acme soap` is on cue, as it is for `Acme®`. NOTES.md says that symbols never have
     to be typed.
   - Seen: it's mistaken, and `buy acmetm soap` is on cue. `room 5 is free` for `Room № 5 is free.`
     and `it costs 50` for `It costs ₨ 50 today.` are mistaken too, though `£` can be left out.
5. **A narrow terminal of seven rows shows none of the scene.** Run any scene at 35 columns by 7 rows.
   - Right: the cue can be seen. NOTES.md says that seven rows will do if the title takes one.
   - Seen: there's the title, the status, the typing line and three rows of key help, but no speech.
     At 40 columns there's one row of it.

### For the owner to decide
I saw each of these. They follow README.md or NOTES.md, but could hurt.
- **Starting once on a damaged script empties the list for good.** I cut the script short, started
  the program, closed it and put the script back. The trouble spot was gone, and nothing had said so.
- **A name that doesn't count is glued to the speech before, with no warning.** So
  `BOB and the others: Only us millers.` is spoken by Ann in full view. `d'ARTAGNAN:` and
  `de GUICHE:` bring in no role, and nor does `Lord Chief Justice of England:` among names like `Ann`.
  A script in Georgian is refused for having no speeches, as its ordinary letters are all small.
- **A line of a speech can become a role.** Among names like `Ann`, a line that begins
  `At 10:30 the train goes` brings in "At 10", and `Well, Ann: so be it` brings in "Well".
  `MR. AND MRS. SMITH:` brings in "MR.", and isn't Mr. Smith's.
- **`CURTAIN` on a line of its own is part of the last speech.** After `BOB: Never.`, `never` gets
  him asked for more, and is then mistaken.
- **Too few words with a slip can be mistaken,** though the ticket says that they get him asked for
  more. `i doo` does for `I do not know`, but it's mistaken for `I do a lot for you`.
- **One wrong key can be two slips.** `jeg er nor` is mistaken for `Jeg er nær ved huset`, since `æ`
  counts as two letters.
- **He can't type `&` as it's spoken.** `fish and chips` is mistaken for `Fish & chips for two`.
- **A script that's opened through a link has a list of its own,** so the trouble spots that he made
  under its other name aren't offered.
