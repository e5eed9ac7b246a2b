# Notes

## Open questions
- **Does coming in early use up the entrance?** Here it doesn't. The scene goes on, the speech stays
  hidden, and he has to come in again at the real cue. The entrance then gets its one grade, which
  records the false start.
- **How alike must two cues be?** Here their last two words are the same, or one cue is a single
  word and the other ends with it.

## Rules that must always hold
1. I don't see a line of mine until I've attempted it or asked for a prompt.
2. What I have to type is enough to tell that speech from every different speech of mine, anywhere
   in the script.
3. If I know my speech, I can always get it accepted.
4. Every entrance in the scene is graded exactly once.
5. If I come in on my cue I'm never called early or late, and if I don't, I am.
6. Cues that end alike and call for different speeches are drilled against each other.
7. Every late, early or mistaken entrance is in the notes afterward.
