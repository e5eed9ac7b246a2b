// Headings, as they reach the menu and his speeches.
import system { FakeDisk }
import ./seat { Seat, bob_at, mill, mill_with }

with Fs, Disk, FileInfo, FileControl = FakeDisk.new()

test "a heading with an act and a scene is in the menu, and not in his speech" {
  var seat = Seat.new(
    """
      ACT 1 SCENE 1
      ANN: Are you coming?
      BOB: Not yet.
      ACT 1 SCENE 2
      ANN: And now?
      BOB: Now I am ready.
      """,
    [1],
  )
  menu = seat.read()
  expect menu.contains("ACT 1 SCENE 1 1 entrance") and menu.contains("ACT 1 SCENE 2 1 entrance")
  _ = seat.press("\r")
  seat.wait_for("coming?")
  expect seat.press("not yet\r").contains("On cue.")
}

test "a heading is on the menu if its name is in square brackets, or it has a semicolon" {
  var seat = Seat.new(
    """
      SCENE 1 [The yard]
      ANN: Who is there?
      SCENE 2 [The mill]
      ANN: Come in then.
      Act 2; Scene 2
      ANN: Good night.
      """,
    [0],
  )
  menu = seat.read()
  for title in ["SCENE 1 [The yard]", "SCENE 2 [The mill]", "Act 2; Scene 2"] {
    expect menu.contains("{title} 1 entrance")
  }

  expect seat.app.exercises.size == 3
}

const greeting = "ANN: Hello.\nBOB: Good day."

fn expect_second_scene(heading: Str) {
  text = mill_with(4, "BOB: Never.\n{heading}\n{greeting}")
  expect Seat.new(text, [1]).app.exercises.map(scene => scene.detail)
    == ["2 entrances", "1 entrance"]
  var seat = bob_at("wet?", text)
  _ = seat.wait(1s)
  expect seat.read("never\r").contains("On cue.")
}

test "an invisible character before a heading doesn't make it part of his speech" {
  expect_second_scene("\u{200e}SCENE 2")
}

test "a heading with any dash or hyphen isn't part of his speech" {
  expect_second_scene(
    each(
      "SCENE 2 \u{2015} The mill",
      "SCENE 2 \u{2012} The mill",
      "SCENE TWENTY\u{2011}ONE",
      "Scene twenty-one",
      "Scene two-The mill",
      "Scene two--the mill",
    )
  )
}

test "a hyphen after a number doesn't make a heading of his words" {
  text = mill_with(4, "BOB: They told me to\nAct two-faced or go home.\n{greeting}")
  var menu = Seat.new(text, [1])
  expect menu.app.exercises.map(scene => scene.detail) == ["3 entrances"]
  expect not menu.read().contains("faced")
  var seat = bob_at("wet?", text)
  _ = seat.wait(1s)
  expect seat.read("they told me to act two faced\r").contains("On cue.")
}
