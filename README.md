# Pick Up Your Cue
A rehearsal partner for the terminal. It plays every other role in a script, and tests whether you
know when to come in and with which speech.
