import system { FakeDisk }
import ./script
import ./view_tests/seat { Seat, bob_at, down, escape, farm, mill, mill_with }

with Fs, Disk, FileInfo, FileControl = FakeDisk.new()

test "his speech is hidden until he attempts it" {
  var seat = bob_at("gate open?", farm)
  screen = seat.wait(10s)
  expect screen.contains("[A field.]") and screen.contains("Everyone is looking at you")
  expect not screen.contains("Blame")
    and not screen.contains("hotly")
    and not screen.contains("BOB")
  expect seat.press("blame the goat\r").contains("but late")
  seat.wait_for("BOB  (hotly) Blame the goat, madam, as usual.")
}

test "the screen doesn't give away that a speech is his cue" {
  var bob = Seat.new("ANN: Who is there?\nBOB: Me.\nCY: Me too.", [1])
  var cy = Seat.new("ANN: Who is there?\nBOB: Me.\nCY: Me too.", [2])
  _ = (bob.press("\r"), cy.press("\r"))
  while bob.wait(50ms) == cy.wait(50ms) {}
  expect bob.press("").contains("looking at you") and cy.press("").contains("BOB  Me.")
}

test "a heading with an act and a scene is in the menu, and not in his speech" {
  var seat = Seat.new(
    """
      ACT 1 SCENE 1
      ANN: Are you coming?
      BOB: Not yet.
      ACT 1 SCENE 2
      ANN: And now?
      BOB: Now I am ready.
      """,
    [1],
  )
  menu = seat.read()
  expect menu.contains("ACT 1 SCENE 1 1 entrance") and menu.contains("ACT 1 SCENE 2 1 entrance")
  _ = seat.press("\r")
  seat.wait_for("coming?")
  expect seat.press("not yet\r").contains("On cue.")
}

test "a heading is on the menu if its name is in square brackets, or it has a semicolon" {
  var seat = Seat.new(
    """
      SCENE 1 [The yard]
      ANN: Who is there?
      SCENE 2 [The mill]
      ANN: Come in then.
      Act 2; Scene 2
      ANN: Good night.
      """,
    [0],
  )
  menu = seat.read()
  for title in ["SCENE 1 [The yard]", "SCENE 2 [The mill]", "Act 2; Scene 2"] {
    expect menu.contains("{title} 1 entrance")
  }

  expect seat.app.exercises.size == 3
}

const visitors = """
  NORA: Who is at the door?
  Dr. RANK: Only an old friend.
  NORA: Come in.
  1st PORTER: Sixpence, please.
  HELMER: Pay the man.
  McGEE: I will.
  """

test "the next speaker's name and words aren't part of his speech" {
  var seat = Seat.new(visitors, [0])
  _ = seat.press("\r")
  seat.wait_for("curtain up.")
  _ = seat.press("who is at\r")
  seat.wait_for("friend.")
  _ = seat.press("come in\r")
  seat.wait_for("Curtain.")
  expect seat.press("\r").contains("2 entrances: 2 on cue.")
}

test "a role with small letters in its name can be rehearsed" {
  role = script.parse(visitors).find_role("dr. rank") else panic("he isn't in the cast")
  var seat = Seat.new(visitors, [role])
  expect seat.press("").contains("1 entrance")
  _ = seat.press("\r")
  seat.wait_for("door?")
  expect not seat.wait(10s).contains("Only")
  _ = seat.press("only an old\r")
  seat.wait_for("Dr. RANK  Only an old friend.")
}

test "his speech is his if a direction follows a comma, comes first or runs over a line's end" {
  text = """
    ANN: Who is there?
    OTTO, calling: Only the miller.
    ANN: Come in then.
    [The door opens.] OTTO: Thank you kindly.
    ANN: You are wet through.
    OTTO (shaking the snow
    from his hat): What a night it is.
    ANN: It is late.
    Otto, listen: go home.
    OTTO: Good night then.
    """
  expect Seat.new(text, [0]).app.exercises[0].detail == "4 entrances"
  var seat = Seat.new(text, [1])
  expect seat.press("").contains("4 entrances")
  _ = seat.press("\r")
  for (cue, opening) in [
    ("Who is there?", "Only the miller"),
    ("Come in then.", "Thank you kindly"),
    ("You are wet through.", "What a night"),
    ("It is late. Otto, listen: go home.", "Good night then"),
  ] {
    seat.wait_for(cue)
    expect not seat.wait(1s).contains(opening.cut(' ').0)
    expect seat.press("{opening.lower_ascii()}\r").contains("On cue.")
  }

  seat.wait_for("Curtain.")
  expect seat.press("\r").contains("4 entrances: 4 on cue.")
}

test "an invisible character in his name or beside it doesn't lose him the line" {
  name =
    each("\u{200e}BOB", "BOB\u{200f}", "\u{200b}BOB", "\u{feff}BOB", "B\u{ad}OB", "BO\u{2060}B")
  text = mill_with(4, "{name}: Never.")
  expect script.parse(text).roles == ["ANN", "BOB", "CAT"]
  var menu = Seat.new(text, [1]), seat = bob_at("wet?", text)
  expect menu.read().contains("2 entrances") and not seat.wait(1s).contains("Never")
  screen = seat.read("never\r")
  expect screen.contains("BOB Never.") and screen.contains("On cue.")
}

const greeting = "ANN: Hello.\nBOB: Good day."

fn expect_second_scene(heading: Str) {
  text = mill_with(4, "BOB: Never.\n{heading}\n{greeting}")
  expect Seat.new(text, [1]).app.exercises.map(scene => scene.detail)
    == ["2 entrances", "1 entrance"]
  var seat = bob_at("wet?", text)
  _ = seat.wait(1s)
  expect seat.read("never\r").contains("On cue.")
}

test "an invisible character before a heading doesn't make it part of his speech" {
  expect_second_scene("\u{200e}SCENE 2")
}

test "a heading with any dash or hyphen isn't part of his speech" {
  expect_second_scene(
    each(
      "SCENE 2 \u{2015} The mill",
      "SCENE 2 \u{2012} The mill",
      "SCENE TWENTY\u{2011}ONE",
      "Scene twenty-one",
      "Scene two-The mill",
      "Scene two--the mill",
    )
  )
}

test "a hyphen after a number doesn't make a heading of his words" {
  text = mill_with(4, "BOB: They told me to\nAct two-faced or go home.\n{greeting}")
  var menu = Seat.new(text, [1])
  expect menu.app.exercises.map(scene => scene.detail) == ["3 entrances"]
  expect not menu.read().contains("faced")
  var seat = bob_at("wet?", text)
  _ = seat.wait(1s)
  expect seat.read("they told me to act two faced\r").contains("On cue.")
}

test "a shared speech is his and Cat's, whatever directions follow their names" {
  head = each(
    "CAT (aside) & BOB, rising",
    "CAT (aside) & BOB (off) to ANN",
    "CAT (aside) & BOB (off) shouting",
  )
  text = mill_with(4, "{head}: Never.")
  expect script.parse(text).roles == ["ANN", "BOB", "CAT"]
  for (role, detail) in [(0, "1 entrance"), (1, "2 entrances"), (2, "2 entrances")] {
    expect Seat.new(text, [Size(role)]).app.exercises[0].detail == detail
  }

  var bob = bob_at("wet?", text), cat = Seat.new(text, [2])
  expect not bob.wait(1s).contains("Never") and bob.read("never\r").contains("On cue.")
  _ = cat.press("\r")
  expect cat.play([("miller.", "is it wet\rnever\r")]).contains("2 entrances: 2 on cue.")
}

test "he isn't given a speech for being spoken to in it" {
  text = mill_with(4, "ANN, turning to CAT (softly) and BOB: Come in, both.")
  expect Seat.new(text, [0]).app.exercises[0].detail == "2 entrances"
  expect Seat.new(text, [1]).app.exercises[0].detail == "1 entrance"
}

// In the plays below, his speeches are in capitals and carry their line numbers. Nothing else is,
// and he types in small letters, so any word of his on the screen can be traced.

type Speaker = him | him_and_ann | ann
type Ending = lord | liege
data Line { speaker: Speaker, ending: Ending, has_heading: Bool }

fn marked_play(lines: [Line]) -> Text {
  var rows: List<Text> = ["Bob: HELLO1. HELLO1. HELLO1. REST1."]
  for line in lines {
    if line.has_heading and line.speaker is :ann { rows.push("# Later") }
    number = rows.size + 1
    speech = "(REST{number}.) {"HELLO{number}. ".repeat(3)}REST{number}. MY {line.ending.name.upper_ascii()}"
    rows.push(match line.speaker {
      :him => "Bob: {speech} [REST{number}.]"
      :him_and_ann => "Ann & Bob: {speech}"
      :ann => "Ann: Cue {number}, my {line.ending.name}"
    })
  }

  rows.join("\n")
}

type Move = wait(tenths: u8) | enter | tab | escape_key | down_key | again | say(line_number: u8)

// Watches the screen, knowing which speeches he has attempted in the latest rehearsal.
type Prompter { seat: Seat, line_count: Size, attempted: List<Int> = [], has_asked: Bool = false }

fn Prompter.new(lines: [Line]) -> Prompter {
  text = marked_play(lines)
  Prompter { seat: Seat.new(text, [0], (100, 60)), line_count: text.lines().size }
}

fn Prompter.make(edit self, move: Move) {
  keys: Text = match move {
    :wait(_) => ""
    :enter => "\r"
    :tab => "\t"
    :escape_key => escape
    :down_key => down
    :again => "r"
    :say(number) => "hello{number % (@line_count + 1)} ".repeat(3) + "\r"
  }

  if move is :wait(tenths) and edit @seat.app.screen is :stage(run) {
    run.advance(100ms * Int(tenths))
  }

  screen = @seat.press(keys)
  match @seat.app.screen {
    :cast | :menu => (@attempted, @has_asked) = ([], false)
    :notes(_) => @has_asked = false
    :stage(run) => {
      attempted = run.marks.map(mark => run.heard()[mark.turn].line_number)
      expect attempted.size <= @attempted.size + if move is :tab | :enter | :say(_) { 1 } else { 0 }
      (@attempted, @has_asked) =
        (attempted, attempted == @attempted and (@has_asked or move is :tab))
    }
  }

  var prompt_count = 0
  for number in 1..=@line_count {
    if @attempted.has(number) { continue }
    expect not screen.contains("REST{number}.")
    if screen.contains("HELLO{number}.") { prompt_count += 1 }
  }

  expect prompt_count <= if @has_asked { 1 } else { 0 }
  if @attempted.is_empty() {
    expect not screen.contains("LORD") and not screen.contains("LIEGE")
  }
}

test "whatever he presses, no screen shows a speech that he hasn't attempted" (
  lines: List<Line>,
  exercise: u8,
  moves: List<Move>,
) {
  var prompter = Prompter.new(lines.first_items(8))
  for _ in 0..exercise % prompter.seat.app.exercises.size { prompter.make(:down_key) }
  prompter.make(:enter)
  for move in moves.first_items(30) { prompter.make(move) }
}

test "nor does Trouble spots, whichever entrances are on the list" (
  lines: List<(Line, Bool)>,
  moves: List<Move>,
) {
  drawn = lines.first_items(8)
  var prompter = Prompter.new(drawn.map(((line, _)) => line))
  prompter.seat.app.list.record(0, :late)
  for index, (_, is_listed) in drawn {
    if is_listed { prompter.seat.app.list.record(index + 1, :late) }
  }

  prompter.seat.app.confirm_roles()
  prompter.make(:enter)
  expect prompter.seat.app.choice is :trouble_spots
  for move in moves.first_items(30) { prompter.make(move) }
}

test "nor do the notes or a second run, wherever he stops in a scene or a drill" {
  lines = [
    (Speaker.ann, Ending.lord),
    (:him, :liege),
    (:him, :lord),
    (:him_and_ann, :liege),
    (:him, :lord),
  ].map(((speaker, ending)) => Line { speaker, ending, has_heading: false })
  var prompter = Prompter.new(lines)
  expect prompter.seat.press("").contains("end “my lord”")
    and prompter.seat.press("").contains("your own lines")
  for _ in 0..each(0..3) { prompter.make(:down_key) }
  prompter.make(:enter)

  // He comes in too soon, gives his last speech by mistake, and then gives up on the next.
  round: List<Move> = [:say(6), :tab, :wait(250), :say(6), :wait(250), :tab, :tab]
  moves = round + round
  for move in moves[..each(0..=14)] { prompter.make(move) }
  if prompter.seat.app.screen is :stage(run) and not run.is_over { prompter.make(:escape_key) }
  prompter.make(:enter)
  expect prompter.seat.app.screen is :notes(_)
  for move in [Move.again, :wait(250), :escape_key, :enter, :escape_key, :escape_key] {
    prompter.make(move)
  }

  expect prompter.seat.app.screen is :cast
}
