// Trouble spots, from a miss to the menu and off the list again.
import system { FakeDisk }
import ./seat {
  Seat, bob_at, bob_missing, down, escape, first_cue, longer_speech, mill_with, second_cue,
}

with Fs, Disk, FileInfo, FileControl = FakeDisk.new()

// Bob speaks on lines 3, 5, 7 and 12.
const two_scenes: Text = """
  SCENE 1
  {mill_with(2, longer_speech)}
  SCENE 2
  BOB: What a night it is.
  CAT: The river is rising.
  DEE: The bridge is down.
  CAT: Nobody can cross.
  ANN: You must stay here.
  BOB: I cannot possibly.
  """

test "any miss is a trouble spot, even where he stops, and a stray or an unreached entrance isn't" {
  (early_keys, wait, keys, tally) = each(
    ("", 0s, "only the miller\r", "no trouble spots"),
    ("", 3s, "only the miller\r", "1 trouble spot"),
    ("no\r", 0s, "only the miller\r", "1 trouble spot"),
    ("", 0s, "\tonly the miller\r", "1 trouble spot"),
    ("", 0s, "\t\t", "1 trouble spot"),
    ("", 0s, "no\r", "1 trouble spot"),
    ("", 3s, "", "1 trouble spot"),
    ("", 0s, "\t", "1 trouble spot"),
    ("", 0s, "", "no trouble spots"),
    ("no\r", 0s, "", "no trouble spots"),
  )
  var seat = bob_at("Who")
  _ = seat.press(early_keys)
  seat.wait_for("there?")
  _ = seat.wait(wait)
  _ = seat.press(keys)
  expect seat.stop().contains("You have {tally}.")
}

test "a trouble spot comes off after he's on cue twice running, in any kinds of run" {
  var seat = bob_missing([3], two_scenes)
  expect seat.highlighted().contains("Trouble spots 1 entrance")
  seat.choose("Trouble spots")
  notes = seat.play([first_cue])
  expect notes.contains("Notes on Trouble spots 1 entrance: 1 on cue. You have 1 trouble spot.")
  _ = seat.press("r")
  expect seat.play([("there?", "\tonly the miller\r")]).contains("You have 1 trouble spot.")
  _ = seat.press("r")
  expect seat.play([first_cue]).contains("You have 1 trouble spot.")
  _ = seat.press(escape)
  seat.choose("SCENE 1")
  expect seat.play([first_cue, second_cue]).contains("You have no trouble spots.")
  expect not seat.read(escape).contains("Trouble spots") and seat.highlighted().contains("SCENE 1")
}

test "after Trouble spots, r runs the list as it now stands, or goes to the menu" {
  var seat = bob_missing([3, 5], two_scenes)
  seat.app.list.record(1, :on_cue)
  seat.choose("Trouble spots")
  is_in_order = seat.app.screen is :stage(run) and run.passages[0].first == 0
  answers = if is_in_order { [first_cue, second_cue] } else { [second_cue, first_cue] }
  expect seat.play(answers).contains("2 entrances: 2 on cue. You have 1 trouble spot.")
  _ = seat.press("r")
  notes = seat.play([second_cue])
  expect notes.contains("Notes on Trouble spots 1 entrance: 1 on cue. You have no trouble spots.")
  expect not seat.read("r").contains("Trouble spots") and seat.highlighted().contains("SCENE 1")
  expect seat.read("\r").contains("Stage manager")
}

test "after a scene that gave him his first trouble spot, r and the menu keep to that scene" {
  var seat = Seat.new(two_scenes, [1])
  seat.choose("SCENE 2")
  answers = [("curtain up.", "no\r"), ("here.", "i cannot possibly\r")]
  expect seat.play(answers).contains("Notes on SCENE 2 2 entrances")
  _ = seat.press("r")
  expect seat.play(answers).contains("Notes on SCENE 2 2 entrances")
  expect seat.read(escape).contains("Trouble spots 1 entrance")
  expect seat.highlighted().contains("SCENE 2")
}

// The lines that Trouble spots plays, in each of the ways that it comes out. A call is line 0.
fn lines_played(edit seat: Seat) -> List<List<Int>> {
  var seen = List<List<Int>>()
  for _ in 0..40 {
    seat.app.start()
    :stage(run) = edit seat.app.screen else panic("it isn't on stage")
    while not run.is_over {
      run.advance(1m)
      for _ in 0..2 { run.ask_for_prompt() }
    }

    seen.push_unique(run.heard()
      .map(speech => if speech.speakers.is_empty() { 0 } else { speech.line_number }))
  }

  seen.sorted()
}

test "a passage begins at its cue or up to two speeches sooner, and passages come in any order" {
  var seat = bob_missing([12], two_scenes)
  expect lines_played(edit seat) == [[0, 9, 10, 11, 12], [0, 10, 11, 12], [0, 11, 12]]
  seat = bob_missing([7], two_scenes)
  expect lines_played(edit seat) == [[0, 7]]
  seat = bob_missing([5], two_scenes)
  expect lines_played(edit seat) == [[0, 4, 5]]
  seat = bob_missing([5, 7], two_scenes)
  expect lines_played(edit seat) == [[0, 4, 5, 0, 7], [0, 7, 0, 4, 5]]
}

test "passages that overlap are joined, and the entrances on the way are graded too" {
  var seat = bob_missing([3, 5], two_scenes)
  _ = seat.press(escape)
  expect seat.read(" {down}{down} \r").contains("playing BOB and ANN and CAT")
  expect seat.highlighted().contains("Trouble spots 2 entrances")
  expect lines_played(edit seat) == [[0, 2, 3, 4, 5]]
  seat.app.start()
  notes = seat.play([("curtain up.", "oh\r"), first_cue, ("flour.", "is it wet\r"), second_cue])
  expect notes.contains("4 entrances: 3 on cue, 1 mistaken. You have 3 trouble spots.")
}

test "a shared speech is one trouble spot, whichever of its roles he plays" {
  var seat = bob_missing([2], "ANN: Ready?\nBOB & CY: We are.")
  roles: List<Size> = each([1], [2], [1, 2])
  seat.app.part.roles = roles
  seat.app.confirm_roles()
  expect seat.highlighted().contains("Trouble spots 1 entrance")
}

test "the list lasts from one start to the next, whatever roles he plays between" {
  var seat = Seat.new(two_scenes, [1])
  expect not seat.read().contains("Trouble spots")
  seat.choose("SCENE 1")
  seat.wait_for("looking at you")
  expect seat.play([first_cue, second_cue]).contains("You have 1 trouble spot.")
  for (role, is_offered) in [(1, true), (0, false), (1, true)] {
    seat = Seat.new(two_scenes, [Size(role)])
    expect seat.highlighted().contains("Trouble spots 1 entrance") == is_offered
    expect seat.read().contains("Trouble spots") == is_offered and not seat.read().contains("cues")
  }
}

test "a trouble spot survives cuts and rewrites, until its cue or its speech changes" {
  _ = bob_missing([3, 12], two_scenes)
  moved = two_scenes
    .replace("ANN: Who", "CY: Listen to that.\nANN: Who")
    .replace("Only the miller, with your flour.", "(wet) Only the MILLER with your flour!")
  var seat = Seat.new(moved, [2])
  expect seat.read().contains("playing BOB") and seat.read().contains("Trouble spots 2 entrances")

  // What has been dropped doesn't come back.
  for text in [moved.replace("You must stay here.", "You must go home."), moved] {
    seat = Seat.new(text, [2])
    expect seat.read().contains("Trouble spots 1 entrance")
  }
}

test "a file that isn't a list is named and left alone, and he has a list until he quits" {
  Fs.files["mill.txt.cues"] = copy "not a list".bytes
  var seat = Seat.new(two_scenes, [1])
  expect seat.read().contains("Can't use mill.txt.cues") and not seat.read().contains("Trouble")
  seat.choose("SCENE 1")
  seat.wait_for("there?")
  _ = seat.press("\t")
  expect seat.stop().contains("You have 1 trouble spot. Can't use mill.txt.cues")
  expect seat.read(escape).contains("Trouble spots 1 entrance")
  expect Fs.files["mill.txt.cues"] == "not a list".bytes
}

test "if the file can't be written, the notes and the menu say so" {
  Fs.free_bytes = 0
  var seat = Seat.new(two_scenes, [1])
  seat.choose("SCENE 1")
  notes = seat.play([("there?", "no\r"), second_cue])
  expect notes.contains("You have 1 trouble spot. Can't use mill.txt.cues")
  menu = seat.read(escape)
  expect menu.contains("Trouble spots 1 entrance") and menu.contains("Can't use mill.txt.cues")
}

// Bob, as the first words of a speech of forty appear.
fn bob_after_forty_words(title: Str) -> Seat {
  speech = List.filled_by(40, index => "w{index + 1}").join(" ")
  var seat = bob_missing([2], "ANN: {speech}\nBOB: Only the miller.")
  seat.choose(title)
  seat.wait_for("w1")
  seat
}

test "in Trouble spots alone, all but the last 15 words of a speech appear at once" {
  (title, at_once) = each(("Trouble spots", 25), ("Scene 1", 1))
  var seat = bob_after_forty_words(title)
  for count in at_once..40 {
    expect seat.read().contains("w{count}") and not seat.read().contains("w{count + 1}")
    seat.wait_for("w{count + 1}")
  }
}

test "he's early or on cue there as he would be in the scene" {
  (word, message) = each(("w39", "That was too soon."), ("w40", "On cue."))
  var seat = bob_after_forty_words("Trouble spots")
  seat.wait_for(word)
  expect seat.press("only the miller\r").contains(message)
}
