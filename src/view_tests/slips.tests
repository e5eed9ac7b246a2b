// Slips of the finger, and what they cost.
import system { FakeDisk }
import ./seat { Seat, bob_at, bob_missing, farm, longer_speech, mill_with, second_cue }

with Fs, Disk, FileInfo, FileControl = FakeDisk.new()

// His speeches have six words, five letters and six letters.
const three_entrances: Text = mill_with(2, longer_speech) + "\nANN: Will you stay?\nBOB: Indeed."

test "one slip is forgiven at the first Enter, and the stage says so" {
  (cue, said) = each(
    ("there?", "only teh miller"),
    ("there?", "only the miler"),
    ("there?", "only the milller"),
    ("there?", "inly the miller"),
    ("there?", "only the mille"),
    ("there?", "only the miller with yuor flour"),
    ("stay?", "inded"),
  )
  var seat = bob_at(cue, three_entrances)
  expect seat.read("{said}\r").contains("On cue. One slip forgiven.")
}

test "case and punctuation aren't a slip" {
  var seat = bob_at("there?", three_entrances)
  screen = seat.read("ONLY the miller!\r")
  expect screen.contains("On cue.") and not screen.contains("slip")
}

test "two slips are mistaken, and so is one in fewer than six letters" {
  (cue, line, said) = each(
    ("there?", 2, "only teh miler"),
    ("there?", 2, "only the miller wiht yuor flour"),
    ("wet?", 4, "nevre"),
    ("wet?", 4, "neverr"),
  )
  var seat = bob_at(cue, three_entrances)
  screen = seat.read("{said}\r")
  expect screen.contains("That isn't how it goes.") and not screen.contains("slip")
  expect seat.stop().contains("MISTAKEN Scene 1, line {line}")
}

test "too few words with a slip get him asked for more, and that's still his one slip" {
  (more, verdict) = each(
    (" miller", "On cue. One slip forgiven."),
    (" miler", "That isn't how it goes."),
    ("", "That isn't how it goes."),
  )
  var seat = bob_at("there?", three_entrances)
  expect seat.read("only teh\r").contains("Go on")
  expect seat.read("{more}\r").contains(verdict)
}

test "with a slip he can still be late, prompted or early, and gets the notes that he would without" {
  (is_early, wait, keys, verdict, tally) = each(
    (false, 3s, "", "The right speech, but late.", "1 late"),
    (false, 0s, "\t", "With a prompt.", "1 prompted"),
    (true, 0s, "", "The right speech, after a false start.", "1 early"),
  )
  var notes = Set<Text>()
  for (said, pardon) in [("only teh miller", " One slip forgiven."), ("only the miller", "")] {
    var seat = bob_missing([], three_entrances)
    _ = seat.press("\r")
    seat.wait_for("Who")
    if is_early {
      expect seat.read("only teh miller\r").contains("That was too soon.")
    }

    seat.wait_for("there?")
    _ = seat.wait(wait)
    _ = seat.press("{keys}{said}\r")
    expect seat.status() == "{verdict}{pardon}"
    notes.add(seat.stop())
  }

  expect notes.size == 1
    and notes.all(text => text.contains("3 entrances: {tally}, 2 not reached."))
}

const slipped_cue = ("there?", "only teh miller\r")

test "a slip leaves no note, no trouble spot and no file" {
  var seat = Seat.new(three_entrances, [1])
  _ = seat.press("\r")
  notes = seat.play([slipped_cue, second_cue, ("stay?", "inded\r")])
  expect notes.contains("3 entrances: 3 on cue. You have no trouble spots. No notes.")
  expect not Fs.files.has("mill.txt.cues")
}

test "forgiven answers work off a trouble spot" {
  var seat = bob_missing([2], three_entrances)
  seat.choose("Trouble spots")
  expect seat.play([slipped_cue]).contains("You have 1 trouble spot.")
  _ = seat.press("r")
  expect seat.play([slipped_cue]).contains("You have no trouble spots.")
}

test "a slip is forgiven in a drill" {
  var seat = Seat.new(farm, [1])
  seat.choose("Drill")
  said = if seat.read().contains("ACT II") { "blame teh weather" } else { "blame teh goat" }
  seat.wait_for("open")
  expect seat.read("{said}\r").contains("On cue. One slip forgiven.")
}
