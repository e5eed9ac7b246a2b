// Being early and being late.
import system { FakeDisk }
import ../pace
import ./seat { Seat, bob_at, bob_missing, farm }

with Fs, Disk, FileInfo, FileControl = FakeDisk.new()

test "breaking in too soon gets a warning, even after his last entrance" {
  var seat = Seat.new(farm, [1])
  expect seat.press("\rblame\r").contains("That was too soon.")
  seat.wait_for("gate open?")
  _ = seat.press("blame the goat\r")
  seat.wait_for("It was")
  expect seat.press("blame\r").contains("That was too soon.")
}

test "mending his first letter doesn't make him late, in a scene, a drill or Trouble spots" {
  text = "ANN: Who is there?\nBOB: Only the miller.\nACT II\nANN: Who is there?\nBOB: Never."
  (title, missed) = each<(Str, List<Int>)>(("Scene 1", []), ("Drill", []), ("Trouble spots", [2]))
  var seat = bob_missing(missed, text)
  seat.choose(title)
  answer = if seat.read().contains("ACT II") { "never" } else { "only the miller" }
  seat.wait_for("there?")
  _ = seat.press("pnl")
  _ = seat.wait(3s)
  expect seat.read("\x7f\x7f\x7f{answer}\r").contains("On cue.")
  expect seat.app.list.has(1) == (title == "Trouble spots")
}

test "if he stops just after erasing it, the entrance isn't reached" {
  var seat = bob_at("there?")
  _ = seat.press("pnl")
  _ = seat.wait(3s)
  expect not seat.read("\x7f\x7f\x7f").contains("looking at you")
  expect seat.stop().contains("2 entrances: 2 not reached. You have no trouble spots.")
}

test "erasing gives him no fresh pause, and doesn't undo being late" {
  (before, typing, after) = each((1s, 3s, 1s), (1500ms, 0s, 0s))
  var seat = bob_at("there?", pace: pace.usual)
  for (time, keys) in [(before, "p"), (typing, "\x7f"), (after, "only the miller\r")] {
    _ = seat.wait(time)
    _ = seat.press(keys)
  }

  expect seat.read().contains("The right speech, but late.")
}
