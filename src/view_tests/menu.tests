// The cast list and the menu.
import system { FakeDisk }
import ../pace
import ./seat { Seat, down, farm }

with Fs, Disk, FileInfo, FileControl = FakeDisk.new()

test "Space takes a role, and drops it again" {
  var seat = Seat.new(farm)
  screen = seat.press(" {down} {down}  ")
  expect screen.contains("[x] ANN") and screen.contains("[x] BOB") and screen.contains("[ ] CY")
  expect seat.press("\r").contains("You're playing ANN and BOB")
}

test "Enter takes the highlighted role, and the menu has the scenes that he speaks in" {
  var seat = Seat.new(farm)
  screen = seat.press("{down}\r")
  expect screen.contains("playing BOB.")
    and screen.contains("ACT II")
    and screen.contains("1 entrance")
  expect not screen.contains("ACT III")
}

const sample_play: [u8] = embed "../../plays/goose.txt"

test "the sample play has four scenes and three drills for Mabel" {
  var seat = Seat.new(sample_play.utf8() else panic("it isn't UTF-8"), [1])
  screen = seat.press("")
  expect screen.contains("playing MABEL")
    and screen.count("ACT I") == 4
    and screen.count("Drill") == 3
}

test "the first rehearsal in README.md runs as it's shown" {
  var seat = Seat.new(sample_play.utf8() else panic("it isn't UTF-8"), [1], pace: pace.usual)
  expect seat.read("\r").contains("ACT I, SCENE 1. The kitchen")
  seat.wait_for("gone out.")
  expect seat.read("then light it\r").contains("On cue.")
  seat.wait_for("MABEL  Then light it again, and wipe your feet.")
  expect seat.stop().contains("5 entrances: 1 on cue, 4 not reached. You have no trouble spots.")
}
