// Where words end, in an answer, a prompt, a drill and the notes.
import system { FakeDisk }
import ./seat { Seat, bob_at }

with Fs, Disk, FileInfo, FileControl = FakeDisk.new()

const hesitation = """
  ANN: But...what now?
  BOB: Well...yes...perhaps it is me.
  ANN: Stop—my lord. What now?
  BOB: 3.5 miles to go.
  """

test "an ellipsis ends a word in what he has to type, and in a prompt" {
  ellipsis = each("...", "…")
  (keys, message) = each(
    ("well yes perhaps\r", "On cue."),
    ("well yes\r", "Go on"),
    ("\t", "“Well...yes...perhaps”"),
  )
  var seat = bob_at("now?", hesitation.replace("...", ellipsis))
  expect seat.read(keys).contains(message.replace("...", ellipsis))
}

test "an ellipsis ends a word in a drill's cue" {
  var seat = Seat.new(hesitation.replace("...", each("...", "…")), [1])
  expect seat.read().contains("Drill: cues that end “what now?” 2 cues")
}

test "the stage adds no space after an ellipsis or a dash, and one full stop doesn't end a word" {
  ellipsis = each("...", "…")
  var seat = bob_at("now?", hesitation.replace("...", ellipsis))
  _ = seat.press("well yes perhaps it is me\r")
  seat.wait_for("What now?")
  for line in ["But...what now?", "Well...yes...perhaps it is me.", "Stop—my lord. What now?"] {
    expect seat.read().contains(line.replace("...", ellipsis))
  }

  expect seat.read("3.5 miles\r").contains("Go on") and seat.read(" to\r").contains("On cue.")
}

test "the stage and the notes space a speech as the script does" {
  (mark, left, right) = (each("...", "…", "—", "--", "---", "-"), each("", " "), each("", " "))
  line = "{mark}{right}Well{left}{mark}{right}no{left}{mark}"
  var seat = bob_at("looking at you", "ANN: {line}\nBOB: Yes.")
  expect seat.read().contains("ANN {line} ")
  expect seat.stop().contains("Well{left}{mark}{right}no{left}{mark}”")
}

// The key is the one that was saved when "Well...yes...perhaps" was a single word.
test "a trouble spot doesn't depend on where its words end" {
  key = "8a6a123f2ea4184295d28097e1769910f82d19efefa6499286f48475ac815f72-1"
  Fs.files["mill.txt.cues"] = concat([`{"standings":{"`, key, `":"missed"}}`])
  var seat = Seat.new(hesitation, [1])
  expect seat.read().contains("Trouble spots 1 entrance") and seat.app.list.has(1)
}
