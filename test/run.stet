// Rehearses a scene of a very long play in the built program, PROGRAM, on a terminal of its own.
// Then it starts the program again, and works off the trouble spot that the scene left.
import exec
import io
import net
import settings
import tasks
import extra/tui

// Plays the program's output on `screen`, which is a terminal emulator, until that shows `text`.
fn wait_for(terminal: net.Conn, edit screen: tui.Pane, text: Str) {
  while not screen.frame(0).text().contains(text) {
    output = tasks.limit_waits(10s, () => terminal.next()) catch _ { none }
    _ = screen.push(output else panic("it didn't show {text}, but {screen.frame(0).text()}"))
  }
}

// One short scene, and then 100,000 speeches, in which thousands of cues end alike.
fn long_play() -> Text {
  var text = "ANN: Who left the gate open?\nBOB: It was the goat.\n"
  for number in 0..50_000 {
    if number % 500 == 0 { text.add("# Another act\n") }
    text.add("ANN: Tell me, for time {number}, about gate {number % 5000}.\n")
    text.add("BOB: It was the sheep, number {number}, that opened it.\n")
  }

  text
}

// Starts the program on the play, lets `rehearse` use its terminal, and then quits.
fn run_program<E>(rehearse: fn(net.Conn, edit tui.Pane) fails E) {
  program = settings.program("PROGRAM") else panic("PROGRAM isn't set")
  options = exec.Start {
    input: :terminal,
    output: :terminal,
    rows: 24,
    columns: 80,
    input_permit: exec.any_input(),
  }

  :started(child) = exec.start("{program} scripts/long.txt", options) else panic("it didn't start")
  terminal = Exec.stream(child, :input) else panic("it has no terminal")
  var screen = tui.Pane.new(80, 24, 0)
  rehearse(terminal, edit screen)
  terminal.add("q".bytes)

  // Read to the end, since it can't end while the terminal's buffer is full.
  while tasks.limit_waits(10s, () => terminal.next()) is not none {}
  if not exec.wait_for_end(child) is :exited(0) { panic("it didn't end cleanly") }
}

fn miss_an_entrance(terminal: net.Conn, edit screen: tui.Pane) {
  wait_for(terminal, edit screen, "[ ] ANN")
  terminal.add("\x1b[B\r\r".bytes)
  wait_for(terminal, edit screen, "Everyone is looking at you.")
  if screen.frame(0).text().contains("goat") { panic("it showed his speech") }
  terminal.add("it was the\r".bytes)
  wait_for(terminal, edit screen, "Go on")
  terminal.add(" goat\r".bytes)
  wait_for(terminal, edit screen, "Curtain.")
  terminal.add("\r".bytes)
  wait_for(terminal, edit screen, "1 entrance: 1 late.")

  // He runs it again, takes a prompt, and stops there.
  terminal.add("r".bytes)
  wait_for(terminal, edit screen, "Everyone is looking at you.")
  terminal.add("\t\x1b".bytes)
  wait_for(terminal, edit screen, "Paused.")
  terminal.add("\r".bytes)
  wait_for(terminal, edit screen, "You stopped the scene here.")
  if screen.frame(0).text().contains("goat") { panic("its note showed his speech") }
}

fn work_it_off(terminal: net.Conn, edit screen: tui.Pane) {
  wait_for(terminal, edit screen, "[ ] ANN")
  terminal.add("\x1b[B\r".bytes)
  wait_for(terminal, edit screen, "Trouble spots")

  for (key, keys, verdict, tally) in [
    ("\r", "it was the goat\r", "On cue.", "You have 1 trouble spot."),
    ("r", "it was teh\r goat\r", "On cue. One slip forgiven.", "You have no trouble spots."),
  ] {
    terminal.add(key.bytes)
    wait_for(terminal, edit screen, "gate open?")
    terminal.add(keys.bytes)
    wait_for(terminal, edit screen, verdict)
    wait_for(terminal, edit screen, "Curtain.")
    terminal.add("\r".bytes)
    wait_for(terminal, edit screen, tally)
  }
}

fn main() {
  io.make_folders("scripts")
  io.save("scripts/long.txt", long_play())
  run_program(miss_an_entrance)
  if io.list_names("scripts") != ["long.txt", "long.txt.cues"] { panic("its list isn't beside it") }
  run_program(work_it_off)
}
