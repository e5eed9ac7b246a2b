// No screen shows a speech of his before he has attempted it.
import system { FakeDisk }
import ./seat { Seat, bob_at, down, escape, farm }

with Fs, Disk, FileInfo, FileControl = FakeDisk.new()

test "his speech is hidden until he attempts it" {
  var seat = bob_at("gate open?", farm)
  screen = seat.wait(10s)
  expect screen.contains("[A field.]") and screen.contains("Everyone is looking at you")
  expect not screen.contains("Blame")
    and not screen.contains("hotly")
    and not screen.contains("BOB")
  expect seat.press("blame the goat\r").contains("but late")
  seat.wait_for("BOB  (hotly) Blame the goat, madam, as usual.")
}

test "the screen doesn't give away that a speech is his cue" {
  var bob = Seat.new("ANN: Who is there?\nBOB: Me.\nCY: Me too.", [1])
  var cy = Seat.new("ANN: Who is there?\nBOB: Me.\nCY: Me too.", [2])
  _ = (bob.press("\r"), cy.press("\r"))
  while bob.wait(50ms) == cy.wait(50ms) {}
  expect bob.press("").contains("looking at you") and cy.press("").contains("BOB  Me.")
}

// In the plays below, his speeches are in capitals and carry their line numbers. Nothing else is,
// and he types in small letters, so any word of his on the screen can be traced.

type Speaker = him | him_and_ann | ann
type Ending = lord | liege
data Line { speaker: Speaker, ending: Ending, has_heading: Bool }

fn marked_play(lines: [Line]) -> Text {
  var rows: List<Text> = ["Bob: HELLO1. HELLO1. HELLO1. REST1."]
  for line in lines {
    if line.has_heading and line.speaker is :ann { rows.push("# Later") }
    number = rows.size + 1
    speech = "(REST{number}.) {"HELLO{number}. ".repeat(3)}REST{number}. MY {line.ending.name.upper_ascii()}"
    rows.push(match line.speaker {
      :him => "Bob: {speech} [REST{number}.]"
      :him_and_ann => "Ann & Bob: {speech}"
      :ann => "Ann: Cue {number}, my {line.ending.name}"
    })
  }

  rows.join("\n")
}

type Move = wait(tenths: u8) | enter | tab | escape_key | down_key | again | say(line_number: u8)

// Watches the screen, knowing which speeches he has attempted in the latest rehearsal.
type Prompter { seat: Seat, line_count: Size, attempted: List<Int> = [], has_asked: Bool = false }

fn Prompter.new(lines: [Line]) -> Prompter {
  text = marked_play(lines)
  Prompter { seat: Seat.new(text, [0], (100, 60)), line_count: text.lines().size }
}

fn Prompter.make(edit self, move: Move) {
  keys: Text = match move {
    :wait(_) => ""
    :enter => "\r"
    :tab => "\t"
    :escape_key => escape
    :down_key => down
    :again => "r"
    :say(number) => "hello{number % (@line_count + 1)} ".repeat(3) + "\r"
  }

  if move is :wait(tenths) and edit @seat.app.screen is :stage(run) {
    run.advance(100ms * Int(tenths))
  }

  screen = @seat.press(keys)
  match @seat.app.screen {
    :cast | :menu => (@attempted, @has_asked) = ([], false)
    :notes(_) => @has_asked = false
    :stage(run) => {
      attempted = run.marks.map(mark => run.heard()[mark.turn].line_number)
      expect attempted.size <= @attempted.size + if move is :tab | :enter | :say(_) { 1 } else { 0 }
      (@attempted, @has_asked) =
        (attempted, attempted == @attempted and (@has_asked or move is :tab))
    }
  }

  var prompt_count = 0
  for number in 1..=@line_count {
    if @attempted.has(number) { continue }
    expect not screen.contains("REST{number}.")
    if screen.contains("HELLO{number}.") { prompt_count += 1 }
  }

  expect prompt_count <= if @has_asked { 1 } else { 0 }
  if @attempted.is_empty() {
    expect not screen.contains("LORD") and not screen.contains("LIEGE")
  }
}

test "whatever he presses, no screen shows a speech that he hasn't attempted" (
  lines: List<Line>,
  exercise: u8,
  moves: List<Move>,
) {
  var prompter = Prompter.new(lines.first_items(8))
  for _ in 0..exercise % prompter.seat.app.exercises.size { prompter.make(:down_key) }
  prompter.make(:enter)
  for move in moves.first_items(30) { prompter.make(move) }
}

test "nor does Trouble spots, whichever entrances are on the list" (
  lines: List<(Line, Bool)>,
  moves: List<Move>,
) {
  drawn = lines.first_items(8)
  var prompter = Prompter.new(drawn.map(((line, _)) => line))
  prompter.seat.app.list.record(0, :late)
  for index, (_, is_listed) in drawn {
    if is_listed { prompter.seat.app.list.record(index + 1, :late) }
  }

  prompter.seat.app.confirm_roles()
  prompter.make(:enter)
  expect prompter.seat.app.choice is :trouble_spots
  for move in moves.first_items(30) { prompter.make(move) }
}

test "nor do the notes or a second run, wherever he stops in a scene or a drill" {
  lines = [
    (Speaker.ann, Ending.lord),
    (:him, :liege),
    (:him, :lord),
    (:him_and_ann, :liege),
    (:him, :lord),
  ].map(((speaker, ending)) => Line { speaker, ending, has_heading: false })
  var prompter = Prompter.new(lines)
  expect prompter.seat.press("").contains("end “my lord”")
    and prompter.seat.press("").contains("your own lines")
  for _ in 0..each(0..3) { prompter.make(:down_key) }
  prompter.make(:enter)

  // He comes in too soon, gives his last speech by mistake, and then gives up on the next.
  round: List<Move> = [:say(6), :tab, :wait(250), :say(6), :wait(250), :tab, :tab]
  moves = round + round
  for move in moves[..each(0..=14)] { prompter.make(move) }
  if prompter.seat.app.screen is :stage(run) and not run.is_over { prompter.make(:escape_key) }
  prompter.make(:enter)
  expect prompter.seat.app.screen is :notes(_)
  for move in [Move.again, :wait(250), :escape_key, :enter, :escape_key, :escape_key] {
    prompter.make(move)
  }

  expect prompter.seat.app.screen is :cast
}
