// Names, as they decide which speeches are his.
import system { FakeDisk }
import ../reading/reader
import ./seat { Seat, bob_at, mill_with }

with Fs, Disk, FileInfo, FileControl = FakeDisk.new()

const visitors = """
  NORA: Who is at the door?
  Dr. RANK: Only an old friend.
  NORA: Come in.
  1st PORTER: Sixpence, please.
  HELMER: Pay the man.
  McGEE: I will.
  """

test "the next speaker's name and words aren't part of his speech" {
  var seat = Seat.new(visitors, [0])
  _ = seat.press("\r")
  seat.wait_for("curtain up.")
  _ = seat.press("who is at\r")
  seat.wait_for("friend.")
  _ = seat.press("come in\r")
  seat.wait_for("Curtain.")
  expect seat.press("\r").contains("2 entrances: 2 on cue.")
}

test "a role with small letters in its name can be rehearsed" {
  role = reader.parse(visitors).find_role("dr. rank") else panic("he isn't in the cast")
  var seat = Seat.new(visitors, [role])
  expect seat.press("").contains("1 entrance")
  _ = seat.press("\r")
  seat.wait_for("door?")
  expect not seat.wait(10s).contains("Only")
  _ = seat.press("only an old\r")
  seat.wait_for("Dr. RANK  Only an old friend.")
}

test "his speech is his if a direction follows a comma, comes first or runs over a line's end" {
  text = """
    ANN: Who is there?
    OTTO, calling: Only the miller.
    ANN: Come in then.
    [The door opens.] OTTO: Thank you kindly.
    ANN: You are wet through.
    OTTO (shaking the snow
    from his hat): What a night it is.
    ANN: It is late.
    Otto, listen: go home.
    OTTO: Good night then.
    """
  expect Seat.new(text, [0]).app.exercises[0].detail == "4 entrances"
  var seat = Seat.new(text, [1])
  expect seat.press("").contains("4 entrances")
  _ = seat.press("\r")
  for (cue, opening) in [
    ("Who is there?", "Only the miller"),
    ("Come in then.", "Thank you kindly"),
    ("You are wet through.", "What a night"),
    ("It is late. Otto, listen: go home.", "Good night then"),
  ] {
    seat.wait_for(cue)
    expect not seat.wait(1s).contains(opening.cut(' ').0)
    expect seat.press("{opening.lower_ascii()}\r").contains("On cue.")
  }

  seat.wait_for("Curtain.")
  expect seat.press("\r").contains("4 entrances: 4 on cue.")
}

test "an invisible character in his name or beside it doesn't lose him the line" {
  name =
    each("\u{200e}BOB", "BOB\u{200f}", "\u{200b}BOB", "\u{feff}BOB", "B\u{ad}OB", "BO\u{2060}B")
  text = mill_with(4, "{name}: Never.")
  expect reader.parse(text).roles == ["ANN", "BOB", "CAT"]
  var menu = Seat.new(text, [1]), seat = bob_at("wet?", text)
  expect menu.read().contains("2 entrances") and not seat.wait(1s).contains("Never")
  screen = seat.read("never\r")
  expect screen.contains("BOB Never.") and screen.contains("On cue.")
}

test "a shared speech is his and Cat's, whatever directions follow their names" {
  head = each(
    "CAT (aside) & BOB, rising",
    "CAT (aside) & BOB (off) to ANN",
    "CAT (aside) & BOB (off) shouting",
  )
  text = mill_with(4, "{head}: Never.")
  expect reader.parse(text).roles == ["ANN", "BOB", "CAT"]
  for (role, detail) in [(0, "1 entrance"), (1, "2 entrances"), (2, "2 entrances")] {
    expect Seat.new(text, [Size(role)]).app.exercises[0].detail == detail
  }

  var bob = bob_at("wet?", text), cat = Seat.new(text, [2])
  expect not bob.wait(1s).contains("Never") and bob.read("never\r").contains("On cue.")
  _ = cat.press("\r")
  expect cat.play([("miller.", "is it wet\rnever\r")]).contains("2 entrances: 2 on cue.")
}

test "he isn't given a speech for being spoken to in it" {
  text = mill_with(4, "ANN, turning to CAT (softly) and BOB: Come in, both.")
  expect Seat.new(text, [0]).app.exercises[0].detail == "2 entrances"
  expect Seat.new(text, [1]).app.exercises[0].detail == "1 entrance"
}

test "a line stays his whatever direction follows his name, and brackets let Ann share it" {
  (line, anns) = each(
    ("BOB, off (far away) & ANN: Never.", "2 entrances"),
    ("BOB, off & ANN: Never.", "1 entrance"),
    ("BOB (to Ann: softly) Never.", "1 entrance"),
  )
  text = mill_with(4, line)
  expect Seat.new(text, [0]).app.exercises[0].detail == anns
  expect Seat.new(text, [1]).app.exercises[0].detail == "2 entrances"
}
