import ./lineup { Passage }
import ./rehearsal { play_to, press, rehearse }

const play = """
  ANN: One two three four five six seven eight nine.
  BOB: First of all, madam.
  ANN: Open that gate will you?
  BOB: Second thoughts are best.
  ANN: Then shut it.
  BOB: Third time lucky, they say.
  ANN: Go away.
  ACT II
  BOB: Secrets are kept under the mat.
  """

test "late, early and mistaken entrances are listed with their cues" {
  var run = rehearse(play, ["BOB"])
  play_to(edit run, 1, 9)
  run.advance(3200ms)
  press(edit run, "first of all\r")
  play_to(edit run, 3, 2)
  press(edit run, "second\r")
  play_to(edit run, 3, 5)
  press(edit run, "second thoughts are\r")
  play_to(edit run, 5, 3)
  run.advance(2s)
  press(edit run, "secrets are kept\r")
  play_to(edit run, 7, 1)
  press(edit run, "no\r")
  run.advance(1m)
  notes = of(run)
  expect notes.tally == "3 entrances: 1 late, 1 early, 1 mistaken."
  expect notes.items == [
    Note {
      grade: :late,
      place: "Scene 1, line 2",
      lines: [
        "ANN: “…two three four five six seven eight nine.”",
        "BOB: “First of all, madam.”",
        "Late: you came in 3.2 seconds after the cue.",
      ],
    },
    Note {
      grade: :early,
      place: "Scene 1, line 4",
      lines: [
        "ANN: “Open that gate will you?”",
        "BOB: “Second thoughts are best.”",
        "Early: you came in with “second” after ANN: “Open that”",
      ],
    },
    Note {
      grade: :mistaken,
      place: "Scene 1, line 6",
      lines: [
        "ANN: “Then shut it.”",
        "BOB: “Third time lucky, they say.”",
        "Late: you came in 2.0 seconds after the cue.",
        "Mistaken: you said “secrets are kept”, which is your speech in ACT II, line 9.",
      ],
    },
    Note {
      grade: none,
      place: "Scene 1, line 7",
      lines: ["Early: you came in with “no” after ANN: “Go”"],
    },
  ]
}

test "stopping partway keeps a false start, and quotes nothing that wasn't reached" {
  var run = rehearse(play, ["BOB"])
  play_to(edit run, 1, 9)
  press(edit run, "first of all\r")
  play_to(edit run, 3, 1)
  run.ask_for_prompt()
  notes = of(run)
  expect notes.tally == "3 entrances: 1 on cue, 2 not reached."
  expect notes.items.flat_map(note => note.lines)
    == ["Early: you asked for a prompt after ANN: “Open”"]
}

test "an entrance with every fault has one note, which gives them all" {
  var run = rehearse(play, ["BOB"])
  play_to(edit run, 1, 2)
  press(edit run, "first\r")
  play_to(edit run, 1, 8)
  press(edit run, "first of\r")
  run.advance(3s)
  run.ask_for_prompt()
  run.advance(1m)
  press(edit run, "last of all\r")
  [note] = of(run).items else panic("expected one note")
  expect note.grade == some(:mistaken)
  expect note.lines[2..] == [
    "Early: you came in with “first” after ANN: “One two”",
    "Early: you came in with “first of” after ANN: “One two three four five six seven eight”",
    "Late: you came in 2.4 seconds after the cue.",
    "Prompted: you asked for the opening.",
    "Mistaken: you said “last of all”.",
  ]
}

test "the note where he stopped gives the place, the cue and each fault, but not his speech" {
  var run = rehearse(play, ["BOB"])
  play_to(edit run, 1, 9)
  press(edit run, "first of all\r")
  play_to(edit run, 3, 2)
  press(edit run, "second\r")
  play_to(edit run, 3, 5)
  run.advance(3s)
  run.ask_for_prompt()
  run.advance(1m)
  press(edit run, "second thoughts\r")
  notes = of(run)
  expect notes.tally == "3 entrances: 1 on cue, 1 prompted, 1 not reached."
  expect notes.items == [
    Note {
      grade: :prompted,
      place: "Scene 1, line 4",
      lines: [
        "ANN: “Open that gate will you?”",
        "Early: you came in with “second” after ANN: “Open that”",
        "Late: you were still silent 3.0 seconds after the cue.",
        "Prompted: you asked for the opening.",
        "You stopped the scene here.",
      ],
    },
  ]
}

test "if he began on his cue, typing slowly and then stopping doesn't make him late" {
  var run = rehearse(play, ["BOB"])
  play_to(edit run, 1, 2)
  press(edit run, "first\r")
  play_to(edit run, 1, 9)
  press(edit run, "first of\r")
  run.advance(1m)
  notes = of(run)
  expect notes.tally == "3 entrances: 3 not reached."
  expect notes.items.map(note => note.grade) == [none]
}

test "where he stops in a drill, the note names that passage's scene and line" {
  passages: List<Passage> = [Passage { first: 7, end: 8 }, Passage { first: 0, end: 2 }]
  var run = Rehearsal.new(rehearse(play, ["BOB"]).part, passages, 120)
  run.advance(1m)
  expect of(run).items.map(note => note.place) == ["ACT II, line 9"]
  play_to(edit run, 0, 6)
  press(edit run, "secrets are kept\r")
  run.advance(1m)
  expect of(run).items.map(note => note.place) == ["ACT II, line 9", "Scene 1, line 2"]
  expect of(run).tally == "2 entrances: 2 late."
}

test "a note quotes as much of his speech as he had to type" {
  opening = "One two three four five six seven eight nine"
  var run = rehearse("BOB: {opening} ten, I say.\nBOB: {opening} twenty.", ["BOB"])
  play_to(edit run, 0, 6)
  press(edit run, "no\r")
  expect of(run).items[0].lines[1] == "BOB: “{opening} ten,…”"
}
