// What fits on the stage, and how it's shown.
import system { FakeDisk }
import ../pace
import ./seat { Seat, bob_at, farm, mill_with }

with Fs, Disk, FileInfo, FileControl = FakeDisk.new()

test "a prompt that's longer than a row is shown whole" {
  opening = "Round and round we go, ".repeat(8)
  var seat = Seat.new("BOB: {opening}uphill, sir.\nBOB: {opening}downhill.", [0])
  _ = seat.press("\r")
  seat.wait_for("curtain up.")
  expect seat.read("\t").contains("“{opening}uphill,”")
  expect seat.press("{opening}uphill,\r").contains("With a prompt.")
}

test "a long direction after his cue doesn't push its last word off the screen" {
  direction = "She crosses slowly to the window and looks out at the rain. ".repeat(18)
  var seat = bob_at("looking at you", "ANN: Who left the gate open?\n[{direction}]\nBOB: The goat.")
  screen = seat.press("")
  expect screen.contains("Who left the gate open?") and screen.contains("[She crosses")
}

test "the scene can be seen in a pane of ten rows" {
  var seat = Seat.new(farm, [1], (80, 10))
  _ = seat.press("\r")
  expect seat.wait(15s).contains("Who left the gate open?")
}

type Columns = Int where 40 <= it <= 120

// The title, the rule, the status, his typing and the keys take up to six rows.
type Rows = Int where 7 <= it <= 40

// Each word has a direction of that many words before it, and the last has one after it too.
test "each word is on the screen as it's spoken, whatever directions are around it" (
  before: [u8; 3],
  after: u8,
  columns: Columns,
  rows: Rows,
) {
  cue = ["alpha", "bravo", "charlie"]
  speech = List.filled_by(3, at => "[{"rain ".repeat(before[at])}] {cue[at]}").join(" ")
  var seat = Seat.new("ANN: {speech}\n[{"drizzle ".repeat(after)}]\nBOB: No.", [1], (columns, rows))
  _ = seat.press("\r")
  for _ in 0..100 {
    :stage(run) = edit seat.app.screen else panic("it isn't on stage")
    run.advance(100ms)
    if run.turn == 1 {
      word = cue[run.spoken - 1]
      expect seat.press("").contains(word)
    }
  }

  expect seat.press("").contains("charlie")
}

test "a script can't send commands to the terminal" {
  var seat = bob_at("then.", "# \x1b[2J\nANN: Hush\x1b[2J] now\x07 then.\nBOB: No.")
  expect not seat.press("").contains("\x1b") and not seat.press("").contains("\x07")
}

test "a long name is cut short on the stage, and whole in the notes" {
  var seat =
    bob_at("looking at you", mill_with(1, "THE OLD MAN OF THE SEA: Who is there?"), pace.usual)
  expect seat.read().contains("THE OLD MAN OF … Who is there?")
  expect seat.stop().contains("LATE Scene 1, line 2 THE OLD MAN OF THE SEA: “Who is there?”")
}

test "the stage needs seven rows from 37 columns up, and eight just below that" {
  (columns, rows) = each((37, 7), (36, 8), (31, 8))
  var seat = Seat.new("ANN: Who?\nBOB: Me.", [1], (columns, rows))
  _ = seat.press("\r")
  expect seat.wait(15s).contains("Who?")
}
