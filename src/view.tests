// A Session runs the view with no terminal.
import ./script

const down = "\x1b[B"

const play = """
  ANN: Who left the gate open?
  BOB: It was the goat, I think.
  CY: It was not.
  """

type Seat { app: App, session: ui.Session }

fn Seat.new(text: Str) -> Seat {
  Seat { app: App.new(script.parse(text)), session: ui.Session.new((80, 24)) }
}

// Types the keys, and returns the text that's then on the screen.
fn Seat.press(edit self, keys: Str) -> Text {
  @session.send_keys(keys)
  frame = @session.render((edit provider) => with ui.View = edit provider { show(edit @app) })
  frame.text()
}

test "Space takes a role, and drops it again" {
  var seat = Seat.new(play)
  screen = seat.press(" {down} {down}  ")
  expect screen.contains("[x] ANN") and screen.contains("[x] BOB") and screen.contains("[ ] CY")
}
