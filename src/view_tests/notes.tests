// The notes, after the curtain or where he stops.
import system { FakeDisk }
import ./seat { Seat, bob_at, down, farm, longer_speech, mill_with }

with Fs, Disk, FileInfo, FileControl = FakeDisk.new()

test "the notes follow the curtain, and the scene can be run again with his speech hidden" {
  var seat = bob_at("gate open?", farm)
  _ = seat.press("blame the weather\r")
  seat.wait_for("Curtain.")
  notes = seat.press("qr\r")
  expect notes.contains("1 entrance: 1 mistaken.") and notes.contains("MISTAKEN  ACT I, line 4")
  expect not notes.contains("this time") and not seat.session.has_quit()
  _ = seat.press("r")
  expect not seat.wait(20s).contains("Blame")
}

test "he can scroll to every note, down to a stray after his last entrance" {
  var seat = Seat.new("BOB: Yes.\n".repeat(12), [0])
  _ = seat.press("\r")
  seat.wait_for("curtain up.")
  _ = seat.press("no\r".repeat(13))
  seat.wait_for("Curtain.")
  var seen = seat.read("\r")
  expect seen.contains("12 entrances: 12 mistaken.") and not seen.contains("STRAY")
  for _ in 0..80 { seen.add(" {seat.read(down)}") }
  for number in 1..=12 { expect seen.contains("MISTAKEN Scene 1, line {number} ") }
  expect seen.contains("STRAY Scene 1, line 12 ")
}

test "stopping where he's late leaves a note, which doesn't show his speech" {
  var seat = bob_at("there?", mill_with(2, longer_speech))
  _ = seat.wait(5s)
  notes = seat.stop()
  expect notes.contains("2 entrances: 1 late, 1 not reached.") and notes.count(", line ") == 1
  expect notes.contains("LATE Scene 1, line 2 ANN: “Who is there?”")
  expect notes.contains("You stopped the scene here.")
  expect not ["only", "miller", "flour"].any(word => notes.lower_ascii().contains(word))
}

test "stopping on his cue leaves the entrance not reached" {
  var seat = bob_at("there?")
  notes = seat.stop()
  expect notes.contains("2 entrances: 2 not reached.") and notes.contains("No notes.")
}

test "stopping after a prompt leaves a note, which doesn't call him late" {
  var seat = bob_at("there?", mill_with(2, longer_speech))
  _ = seat.press("\t")
  notes = seat.stop()
  expect notes.contains("2 entrances: 1 prompted, 1 not reached.")
  expect notes.contains("PROMPTED Scene 1, line 2")
  expect not notes.lower_ascii().contains("late") and not notes.contains("flour")
}

test "where he stops, a false start counts against him, and what he hasn't sent doesn't" {
  var seat = bob_at("Who")
  _ = seat.press("hello\r")
  seat.wait_for("there?")
  _ = seat.wait(5s)
  _ = seat.press("wrong")
  notes = seat.stop()
  expect notes.contains("2 entrances: 1 early, 1 not reached.") and notes.count(", line ") == 1
  expect notes.contains("Early: you came in with “hello”") and notes.contains("Late: ")
  expect not ["mistaken", "wrong", "stray"].any(word => notes.lower_ascii().contains(word))
}
