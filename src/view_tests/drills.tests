// Drills, and the titles that tell their scenes apart.
import system { FakeDisk }
import ./seat { Seat, down, escape, farm }

with Fs, Disk, FileInfo, FileControl = FakeDisk.new()

test "a drill plays alike cues from different acts, in a changing order" {
  var seat = Seat.new(farm, [1]), openers = Set<Bool>()
  expect seat.press("{down}{down}").contains("Drill: cues that end “gate open?”")
  _ = seat.press("\r")
  for _ in 0..6 {
    openers.add(seat.press("").contains("ACT II"))
    for _ in 0..2 {
      seat.wait_for("Stage manager")
      seat.wait_for("open")
      expect not seat.press("").contains("Blame")
      _ = seat.press("blame the goat\r")
      while seat.wait(50ms).contains("Blame") and not seat.press("").contains("Curtain.") {}
    }

    notes = seat.read("\r")
    expect notes.contains("2 entrances: 1 on cue, 1 mistaken.")
    expect notes.contains("which is your speech in ACT I, line 4")
    _ = seat.press("r")
  }

  expect openers.size == 2
}

// The screens on which he's late for each passage of the last exercise on the menu.
fn screens_of_drill(text: Str) -> List<Text> {
  var seat = Seat.new(text, [1])
  _ = seat.press(down.repeat(seat.app.exercises.size) + "\r")
  var screens = List<Text>()
  for _ in seat.app.exercises[seat.app.exercises.size - 1].passages {
    seat.wait_for("looking at you")
    screens.push(seat.press(""))
    _ = seat.press("\t\t")
  }

  screens
}

// A scene with that heading, in which Bob always has the same cue.
fn scene_with(heading: Str, reply: Str) -> Text {
  "{heading}\nANN: Did you hear that?\nBOB: {reply}\n"
}

const long_act = "ACT I. A room in Helmer's house, furnished comfortably but not expensively"

test "he can tell which scene a drill's cue is from, if their headings are the same or long" {
  room = "Another room in the castle, late at night"
  (one, other) = each(
    ("## The kitchen", "## The kitchen"),
    ("{long_act}\nSCENE 1", "SCENE 2"),
    ("ACT II. The castle at Elsinore\nSCENE 3. {room}", "SCENE 4. {room}"),
  )
  screens = screens_of_drill(scene_with(one, "The wind.") + scene_with(other, "The goat."))
  expect screens.size == 2 and screens[0] != screens[1]
}

test "no two scenes look alike on the menu or on the stage" (choices: List<u8>) {
  headings = ["## The kitchen", "## The kitchen (2)", "SCENE 1", "SCENE 2", "#", "ACT II", long_act]
  scenes = choices.first_items(8).map(choice => scene_with(headings[choice % headings.size], "No."))
  var seat = Seat.new(scene_with("", "No.") + scenes.join(""), [1])
  var menu_items = Set<Text>(), stages = Set<Text>()
  for _ in 0..=scenes.size {
    menu_items.add(seat.highlighted())
    stages.add(seat.press("\r"))
    for key in [escape, "\r", escape, down] { _ = seat.press(key) }
  }

  expect menu_items.size == scenes.size + 1 and stages.size == scenes.size + 1
}
