// What the tests in this folder share: a seat in front of the screens, and a scene to rehearse.
import io
import extra/term_ui as ui
import extra/tui { Frame }
import ../app { App }
import ../pace { Pace }
import ../part { Part }
import ../reading/reader
import ../trouble_list { TroubleList }
import ../view

pub const up = "\x1b[A"
pub const down = "\x1b[B"
pub const escape = "\x1b"

// At this pace, the pause after a speech is 2s.
const test_pace: Pace = 120

// A Session runs the view with no terminal.
pub data Seat { app: App, session: ui.Session }

pub fn Seat.new(
  text: Str,
  roles: List<Size> = [],
  size: (Int, Int) = (80, 24),
  pace: Pace = test_pace,
) -> Seat {
  part = Part { script: Frozen.of(reader.parse(text)), roles }
  list = TroubleList.open("mill.txt", part.script.value)
  Seat { app: App.new(part, list, pace, 0), session: ui.Session.new(size) }
}

fn Seat.render(edit self) -> Frame {
  @session.render((edit provider) => with ui.View = edit provider { view.show(edit @app) })
}

// Types the keys, and returns the text that's then on the screen.
pub fn Seat.press(edit self, keys: Str) -> Text {
  @session.send_keys(keys)
  @render().text()
}

fn on_one_line(text: Str) -> Text { text.words().list().join(" ") }

// The same, with the screen on one line.
pub fn Seat.read(edit self, keys: Str = "") -> Text { on_one_line(@press(keys)) }

pub fn Seat.highlighted(edit self) -> Text { on_one_line(ui.highlighted_text(@render())) }

// The row of the stage that's just above his typing, and tells him how he's doing.
pub fn Seat.status(edit self) -> Text {
  screen = @press("")
  rows = screen.lines()
  typing = rows.find_last_where(row => row.trim().starts_with(">")) else panic("it isn't on stage")
  rows[typing - 1].trim()
}

// Returns the screen after that much time.
pub fn Seat.wait(edit self, time: Duration) -> Text {
  for _ in 0..time / 50ms {
    @session.advance(50ms)
    _ = @press("")
  }

  @press("")
}

pub fn Seat.wait_for(edit self, text: Str) {
  for _ in 0..2000 {
    if @wait(50ms).contains(text) { return }
  }

  panic("it never showed {text}, but {@press("")}")
}

// Starts the row of the menu that has this title.
pub fn Seat.choose(edit self, title: Str) {
  _ = @press(up.repeat(@app.menu_size()))
  for _ in 0..@app.menu_size() {
    if not @highlighted().contains(title) { _ = @press(down) }
  }

  expect @highlighted().contains(title)
  _ = @press("\r")
}

// Presses the keys as each cue ends, and returns the notes that follow the curtain.
pub fn Seat.play(edit self, answers: [(Str, Str)]) -> Text {
  for (cue, keys) in answers {
    @wait_for(cue)
    _ = @press(keys)
  }

  @wait_for("Curtain.")
  @read("\r")
}

// Stops the scene, and returns the notes.
pub fn Seat.stop(edit self) -> Text {
  _ = @press(escape)
  @read("\r")
}

pub const mill = """
  ANN: Who is there?
  BOB: Only the miller.
  CAT: Is it wet?
  BOB: Never.
  """

// The end of each of Bob's cues there, and his answer.
pub const first_cue = ("there?", "only the miller\r")
pub const second_cue = ("wet?", "never\r")

// For line 2, where a test needs words beyond those that he has to type.
pub const longer_speech = "BOB: Only the miller, with your flour."

// The mill, with this text in place of one of its lines.
pub fn mill_with(line_number: Size, text: Str) -> Text {
  var lines = mill.lines()
  lines[line_number - 1] = text
  lines.join("\n")
}

// Two of Bob's cues end alike here, and his speeches begin alike.
pub const farm = """
  ACT I
  [A field.]
  ANN: Who left the gate open?
  BOB: (hotly) Blame the goat, madam, as usual.
  CY: It was not.
  ACT II
  ANN: And now the barn gate, open!
  BOB: Blame the weather this time.
  ACT III
  CY: Farewell.
  """

// Bob in his first scene, just as these words appear. If the script has them after one of the
// mill's cues, he has answered that on the way.
pub fn bob_at(words: Str, text: Str = mill, pace: Pace = test_pace) -> Seat {
  var seat = Seat.new(text, [1], pace: pace)
  _ = seat.press("\r")
  for (cue, keys) in [first_cue, second_cue] {
    if not (text.cut_text(cue).1 is some(later) and later.contains(words)) { break }
    seat.wait_for(cue)
    _ = seat.press(keys)
  }

  seat.wait_for(words)
  seat
}

// Bob at the menu, with a new list that has just the entrances on these lines.
pub fn bob_missing(line_numbers: [Int], text: Str) -> Seat {
  io.remove("mill.txt.cues")
  var seat = Seat.new(text, [1])
  for index, speech in seat.app.part.script.speeches {
    if line_numbers.has(speech.line_number) { seat.app.list.record(index, :late) }
  }

  seat.app.confirm_roles()
  seat
}
