// These tests run the real main on a fake terminal. Time is simulated, so waiting takes no time.
import sockets { FakeSignals }
import system { FakeDisk, FakeEnv, FakeLog, FakeStdin, FakeStdout }
import unix { FakeTerminal }

fn disk_with_play() -> FakeDisk {
  var disk = FakeDisk.new()
  disk.files["play.txt"] = copy "ANN: Who left the gate open?\nBOB: It was the goat.".bytes
  disk
}

with Env = FakeEnv { vars: Map(), arguments: ["play.txt"] },
  Fs, Disk, FileInfo, FileControl = disk_with_play(),
  Log = FakeLog.new(),
  Signals = FakeSignals.new(),
  Stdin = FakeStdin { input: [], stays_open: true },
  Stdout, Console = FakeStdout.new(),
  Terminal = FakeTerminal.new()

test "q quits, and the terminal is put back" {
  // If the q were lost, the program would rightly keep running.
  run_as_written()
  Stdin.after(1s, " ")
  Stdin.after(2s, "q")
  expect main() == 0 and Terminal.mode is :normal
  expect Stdout.out.contains("BOB")
}

test "Ctrl-C isn't a success" {
  run_as_written()
  Stdin.after(1s, "\x03")
  expect main() == 130
}

test "the terminal is put back after SIGTERM" {
  run_as_written()  // If the signal were lost, the program would rightly keep running.
  Signals.after(1s, :term)
  _ = main()
  expect Terminal.mode is :normal and Signals.exit_signal == :term
}

test "it says so if there's no terminal" {
  Terminal.attached = false
  expect main() == 1 and Log.lines.any(line => line.contains("can't use the terminal"))
}

test "it says why a script can't be used" {
  run_as_written()
  (contents, reason) = each((copy "eggs".bytes, "no speeches"), (List.filled(1, u8(0xff)), "UTF-8"))
  Fs.files["play.txt"] = contents
  expect main() == 1 and Log.lines.any(line => line.contains(reason))
}

test "it says so if the script is missing" {
  run_as_written()
  Env.arguments = ["other.txt"]
  expect main() == 1 and Log.lines.any(line => line.contains("no such file"))
}

test "a role on the command line goes straight to the menu, and the scene plays in time" {
  run_as_written()
  Env.arguments = ["play.txt", "--role", "bob", "--pace", "120"]
  Stdin.after(1s, "\r")
  Stdin.after(9500ms, "it was the\r")
  Stdin.after(10s, "\x03")
  expect main() == 130 and Stdout.out.contains("On cue.")
}

test "a miss is kept beside the script, even if the terminal is closed in mid-scene" {
  run_as_written()
  text = "ANN: Who left the gate open?\nBOB: It was the goat.\nANN: Then go and fetch it.\nBOB: No."
  Fs.files["play.txt"] = copy text.bytes
  Env.arguments = ["play.txt", "--role", "bob", "--pace", "120"]
  Stdin.after(1s, "\r")
  Stdin.after(9500ms, "the sheep\r")
  Signals.after(each(9501ms, 13s), :hup)
  _ = main()
  expect Fs.files.keys().sorted() == ["play.txt", "play.txt.cues"]
  expect Fs.files["play.txt"] == text.bytes
  list = TroubleList.open("play.txt", reader.parse(text))
  expect list.has(1) and not list.has(3)
}

test "a role that isn't in the script, or a pace that's out of range, is refused" {
  run_as_written()
  (option, value, reason) = each(("--role", "Cy", "ANN, BOB"), ("--pace", "0", "60 to 400"))
  Env.arguments = ["play.txt", option, value]
  expect main() == 2 and Log.lines.any(line => line.contains(reason))
}

test "a name is one role with either apostrophe, and --role finds it by both" {
  run_as_written()
  text = "O’NEIL: Who is there?\nBOB: Only the miller.\nO'NEIL: Come in then."
  expect reader.parse(text).roles == ["O’NEIL", "BOB"]
  Fs.files["play.txt"] = copy text.bytes
  name = each("o'neil", "o’neil")
  Env.arguments = ["play.txt", "--role", "{name}"]
  Stdin.after(1s, "q")
  expect main() == 0 and Stdout.out.contains("2 entrances")
}

test "--role finds a name that was pasted with invisible characters" {
  run_as_written()
  Env.arguments = ["play.txt", "--role", "\u{200e}b\u{ad}ob\u{200f}"]
  Stdin.after(1s, "q")
  expect main() == 0 and Stdout.out.contains("playing BOB.")
}

const mill = "ANN: Who is there?\nBOB: Only the miller.\nCAT: Is it wet?\nBOB: Never.\n"

test "he can name several roles, and one that he names twice counts once" {
  run_as_written()
  Fs.files["play.txt"] = copy mill.bytes
  Env.arguments = ["play.txt", "--role", "bob", "--role", "BOB", "--role", "cat"]
  Stdin.after(1s, "q")
  expect main() == 0 and Stdout.out.contains("You're playing BOB and CAT.")
  expect Stdout.out.contains("3 entrances")
}

test "Ctrl-C where he's late makes no trouble spot" {
  run_as_written()
  Fs.files["play.txt"] = copy mill.bytes
  Env.arguments = ["play.txt", "--role", "bob"]
  Stdin.after(1s, "\r")
  Stdin.after(15s, "\x03")
  expect main() == 130 and Stdout.out.contains("Everyone is looking at you.")
  expect Fs.files.keys() == ["play.txt"]
}
