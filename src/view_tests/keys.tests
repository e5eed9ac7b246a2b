// The keys on stage: answering, prompts, pausing and the pace.
import system { FakeDisk }
import ../pace
import ./seat { Seat, bob_at, down, escape, farm, second_cue, up }

with Fs, Disk, FileInfo, FileControl = FakeDisk.new()

test "he's told how an attempt went" {
  (keys, message) = each(
    ("blame the goat\r", "On cue."),
    ("Blame thé GOAT, madam\r", "On cue."),
    ("blame the goay\x7ft\r", "On cue."),
    ("blame the goay\x08t\r", "On cue."),
    ("blame the\r", "Go on"),
    ("blame the weather\r", "another of your speeches"),
    ("quite so\r", "isn't how it goes"),
  )
  var seat = bob_at("gate open?", farm)
  expect seat.press(keys).contains(message)
}

test "any keys work on a screen of any size" (choices: List<u8>, columns: u8, rows: u8) {
  keys = ["\r", "\t", " ", "b", "é", "\x7f", escape, up, down, "blame the goat\r"]
  var seat = Seat.new(farm, size: (columns % 100, rows % 30))
  for choice in choices.first_items(40) {
    _ = seat.press(keys[choice % keys.size])
    if edit seat.app.screen is :stage(run) { run.advance(100ms * Int(choice)) }
  }
}

test "Tab gives him the opening, and no more" {
  var seat = bob_at("gate open?", farm)
  screen = seat.press("\t")
  expect screen.contains("“Blame the goat,”") and not screen.contains("madam")
}

test "a second Tab gives up on the speech, and its note only says that he was prompted" {
  var seat = bob_at("there?", pace: pace.usual)
  expect seat.read("\t\t").contains("With a prompt.")
  notes = seat.play([second_cue])
  expect notes.contains("2 entrances: 1 on cue, 1 prompted. You have 1 trouble spot. PROMPTED")
  expect notes.contains(
    "line 2 ANN: “Who is there?” BOB: “Only the miller.” Prompted: you asked for the opening. r run"
  )
}

test "Tab clears what he has typed, and the time that he took over it doesn't make him late" {
  var seat = bob_at("there?", pace: pace.usual)
  _ = seat.press("hello")
  _ = seat.wait(2s)
  screen = seat.read("\t")
  expect screen.contains("“Only the miller.”") and not screen.contains("hello")
  _ = seat.press("Only the miller.\r")
  notes = seat.stop()
  expect notes.contains("1 prompted") and notes.contains("PROMPTED Scene 1, line 2")
  expect not notes.lower_ascii().contains("late")
}

test "a pause stops the clock" {
  var seat = bob_at("gate open?", farm)
  _ = seat.press(escape)
  expect seat.wait(5s).contains("Paused")
  _ = seat.press(escape)
  expect seat.press("blame the goat\r").contains("On cue.")
}

test "while it's paused, letters, Tab and Up change nothing" {
  var seat = bob_at("there?", pace: pace.usual)
  paused = seat.press("only the{escape}")
  expect paused.contains("Paused.") and seat.press("xyz\t{up}") == paused
  _ = seat.press(escape)
  screen = seat.read(" miller\r")
  expect screen.contains("On cue.") and screen.contains("170 words a minute")
}

test "Up and Down stop at the ends of the range" {
  var seat = bob_at("Stand", pace: 395)
  for (keys, shown) in [(up, 400), (up, 400), (down, 390)] {
    expect seat.read(keys).contains(" {shown} words a minute")
  }

  expect seat.read(down.repeat(40)).contains(" 60 words a minute")
}

test "the pace that he sets is kept for the next scene" {
  var seat = bob_at("gate open?", farm)
  _ = seat.press("{up}{up}{down}{escape}")
  _ = seat.press("\r")
  expect seat.app.pace == 130
}
