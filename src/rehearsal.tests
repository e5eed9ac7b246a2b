import ./reading/reader

// At this pace, a word of four letters takes half a second, and the pause after a speech is 2s.
const test_pace: Pace = 120

const play = """
  ANN: Open that gate will you
  BOB: It is open already, madam.
  CY: Then shut that gate
  ANN: Just this once
  BOB: I have lost the key.
  ANN: Well find your keys then
  ACT II
  BOB: It is shut for good.
  """

// Starts the first scene.
pub fn rehearse(text: Str, names: [Str], is_abridged: Bool = false) -> Rehearsal {
  parsed = reader.parse(text)
  roles = names.filter_map(name => parsed.find_role(name))
  passage = lineup.whole_scene(parsed, 0)
  Rehearsal.new(Part { script: Frozen.of(parsed), roles }, [passage], test_pace, is_abridged)
}

// Plays up to the instant that this word of this turn appears.
pub fn play_to(edit run: Rehearsal, turn: Size, word: Size) {
  for _ in 0..200_000 {
    if (run.turn, run.spoken) == (turn, word) { return }
    run.advance(500us)
  }

  panic("it stopped at word {run.spoken} of turn {run.turn}")
}

pub fn press(edit run: Rehearsal, keys: Str) {
  for key in keys.chars {
    match key {
      '\r' => run.submit()
      '\t' => run.ask_for_prompt()
      '\x7f' => run.erase_char()
      else => run.type_char(key)
    }
  }
}

test "words appear at speaking pace, with a pause between speeches" {
  var run = rehearse(play, [])
  play_to(edit run, 3, 1)
  run.advance(499ms)
  expect run.spoken == 1
  run.advance(1001ms)
  expect run.spoken == 4
  run.advance(1999ms)
  expect run.turn == 3
  run.advance(1ms)
  expect (run.turn, run.spoken) == (4, 1)
}

test "the word after an ellipsis comes in its own time, with a space or without" {
  var run = rehearse("ANN: Well{each("...", "..", "…")}{each("", " ")}then go", [])
  play_to(edit run, 1, 1)
  run.advance(999ms)
  expect run.spoken == 1
  run.advance(1ms)
  expect run.spoken == 2
}

test "any dash takes the same breath" {
  var run = rehearse("ANN: Well{each("—", "--", "–", "―", " - ", " \u{2010} ")}then go", [])
  play_to(edit run, 1, 1)
  run.advance(749ms)
  expect run.spoken == 1
  run.advance(1ms)
  expect run.spoken == 2
}

test "a scene that he isn't in plays to its end" {
  var run = rehearse(play, [])
  run.advance(1h)
  expect run.is_over and run.heard().size == 7
}

test "the scene waits for him, and keeps his speech hidden" {
  var run = rehearse(play, ["BOB"])
  run.advance(24h)
  expect run.heard().map(speech => speech.label) == ["Stage manager", "ANN"] and not run.is_over
}

// Bob's first cue has five words.
fn bob_at(word: Size) -> Rehearsal {
  var run = rehearse(play, ["BOB"])
  play_to(edit run, 1, word)
  run
}

test "he's on cue from the last word until the pause is over" {
  var run = bob_at(5)
  run.advance(each(0ms, 1999ms))
  press(edit run, "i")
  run.advance(1m)
  press(edit run, "t is open\r")
  expect run.marks == [Mark { turn: 2 }] and (run.turn, run.spoken) == (2, 3)
}

test "he's early until the last word appears" {
  var run = bob_at(4)
  run.advance(each(0ms, 499ms))
  press(edit run, "it is open\r")
  expect run.marks.is_empty()
  expect run.false_starts == [FalseStart { turn: 1, spoken: 4, said: "it is open" }]
}

test "after the pause he's late, and only a letter holds his place" {
  (keys, late_by) = each(("", some(2s)), (" .", some(2s)), ("x", none))
  var run = bob_at(5)
  press(edit run, keys)
  run.advance(2s)
  press(edit run, "\x7fit is open\r")
  expect run.marks == [Mark { turn: 2, late_by }]
  expect run.marks[0].grade() == if late_by is none { :on_cue } else { :late }
}

test "slowing down gives him longer, but not once he's late" {
  (wait, grade) = each((1999ms, marks.Grade.on_cue), (2s, marks.Grade.late))
  var run = bob_at(5)
  run.advance(wait)
  run.set_pace(100)
  run.set_pace(60)
  run.advance(1s)
  press(edit run, "it is open\r")
  expect run.marks.map(mark => mark.grade()) == [grade]
}

test "being late once doesn't make him late again" {
  var run = bob_at(5)
  run.advance(2s)
  run.set_pace(test_pace)
  press(edit run, "it is open\r")
  play_to(edit run, 4, 3)
  press(edit run, "i have lost\r")
  expect run.marks == [Mark { turn: 2, late_by: 2s }, Mark { turn: 5 }]
}

test "a false start stops the scene, shows nothing, and counts against the next entrance" {
  var run = bob_at(3)
  press(edit run, "it is open")
  run.advance(1m)
  press(edit run, "\r")
  expect run.marks.is_empty() and (run.turn, run.spoken) == (1, 3)

  play_to(edit run, 1, 5)
  press(edit run, "it is open\r")
  false_start = FalseStart { turn: 1, spoken: 3, said: "it is open" }
  expect run.marks == [Mark { turn: 2, false_starts: [false_start] }]
  expect run.marks[0].grade() is :early and run.false_starts.is_empty()
}

test "a false start after his last entrance changes no grade" {
  var run = rehearse(play, ["CY"])
  play_to(edit run, 2, 5)
  press(edit run, "then shut that\r")
  play_to(edit run, 4, 3)
  press(edit run, "and\r")
  run.advance(1h)
  expect run.is_over and run.marks == [Mark { turn: 3 }]
  expect run.strays == [FalseStart { turn: 4, spoken: 3, said: "and" }]
}

test "the wrong words are a mistake, and another speech of his is recognized" {
  (said, instead) = each(("it is shut", some(6)), ("it is ajar", none), ("it is open now", none))
  var run = bob_at(5)
  press(edit run, "{said}\r")
  expect run.marks == [Mark { turn: 2, delivery: :wrong(said, instead) }]
  expect run.marks[0].grade() is :mistaken
}

test "a slip is forgiven, and his speech goes on from the words that he meant" {
  (said, spoken) =
    each(("it si open", 3), ("it is ope", 3), ("it is openn", 3), ("it is open alredy", 4))
  var run = bob_at(5)
  press(edit run, "{said}\r")
  expect run.marks == [Mark { turn: 2, delivery: :forgiven }]
    and (run.turn, run.spoken) == (2, spoken)
  expect run.marks[0].grade() is :on_cue
}

test "another speech of his is recognized with a slip, and isn't taken for a slip in this one" {
  said = each("bring me the hat", "brnig me the hat")
  var run = rehearse("ME: Bring me the cat.\nME: Bring me the hat.", ["ME"])
  play_to(edit run, 0, 6)
  press(edit run, "{said}\r")
  expect run.marks == [Mark { turn: 1, delivery: :wrong(said, 1) }]
}

test "a slip that could be in either of two speeches is forgiven once he has told them apart" {
  (more, delivery) = each(
    (" from\r", Delivery.forgiven),
    (" at\r", Delivery.wrong("bring me the bat at", 1)),
    ("\r", Delivery.wrong("bring me the bat", none)),
  )
  var run = rehearse("ME: Bring me the cat from home.\nME: Bring me the hat at once.", ["ME"])
  play_to(edit run, 0, 6)
  press(edit run, "bring me the bat\r")
  expect run.marks.is_empty() and run.attempt?.was_asked_for_more == true
  press(edit run, more)
  expect run.marks == [Mark { turn: 1, delivery }]
}

test "too few words aren't graded until he goes on or insists" {
  (more, grade) = each((" open\r", marks.Grade.on_cue), ("\r", marks.Grade.mistaken))
  var run = bob_at(5)
  press(edit run, "it is\r")
  expect run.marks.is_empty() and run.attempt?.was_asked_for_more == true
  press(edit run, more)
  expect run.marks.map(mark => mark.grade()) == [grade]
}

test "he's asked for more again, so long as he has typed or erased since" {
  var run = bob_at(5)
  press(edit run, each("i\r", "it\r is\r", "it is\r\x7f\r"))
  expect run.marks.is_empty() and run.attempt?.was_asked_for_more == true
}

test "a short opening isn't a mistake because the same speech is divided otherwise elsewhere" {
  var run = rehearse("ME: Good-bye now, Otto.\nME: Good bye now, Otto.", ["ME"])
  play_to(edit run, 0, 6)
  press(edit run, "good-bye now\r")
  expect run.marks.is_empty() and run.attempt?.was_asked_for_more == true
  press(edit run, " otto\r")
  expect run.marks == [Mark { turn: 1 }]
}

test "nor is it taken for another speech, if he insists that it's whole" {
  var run = rehearse("ME: Good-bye now, Otto.\nME: Good bye now, Otto.", ["ME"])
  play_to(edit run, 0, 6)
  press(edit run, "good-bye now\r\r")
  expect run.marks == [Mark { turn: 1, delivery: :wrong("good-bye now", none) }]
}

test "case and accents don't matter in any alphabet, and he needn't type what can't be seen" {
  (speech, typed) = each(
    ("Søren, go home.", "soren go home"),
    ("Back to Łódź.", "back to lodz"),
    ("Mon cœur bat.", "mon coeur bat"),
    ("Işık nerede kaldı?", "ışık nerede kaldı"),
    ("Off to Hawaiʻi.", "off to hawaii"),
    ("שָׁלוֹם", "שלום"),
    ("Мой дом здесь.", "мои дом здесь"),
    ("I ❤\u{fe0f} you so.", "i you so"),
    ("Stop‼\u{fe0f} Go back.", "stop go back"),
  )
  var run = rehearse("ME: {speech}", ["ME"])
  play_to(edit run, 0, 6)
  press(edit run, "{typed}\r")
  expect run.marks == [Mark { turn: 1 }]
}

test "a prompt gives only the words that he needs" {
  var run = bob_at(5)
  expect run.prompted_words().is_empty()
  press(edit run, "\t")
  expect words.spoken_text(run.prompted_words()) == "It is open" and run.turn == 1
  run.advance(1m)
  (keys, delivery) = each(("it is open\r", Delivery.right), ("\t", Delivery.gave_up))
  press(edit run, keys)
  expect run.marks == [Mark { turn: 2, was_prompted: true, delivery }]
  expect run.marks[0].grade() is :prompted and run.prompted_words().is_empty()
}

test "once he has had a prompt, waiting, erasing and speeding up make him no later" {
  (wait, late_by) = each<(Duration, Duration?)>((1999ms, none), (2s, 2s))
  var run = bob_at(5)
  run.advance(wait)
  press(edit run, "{each("", "x")}\tx\x7f")
  run.set_pace(400)
  run.advance(1m)
  press(edit run, "it is open\r")
  expect run.marks == [Mark { turn: 2, late_by, was_prompted: true }]
}

test "asking for a prompt before his cue is a false start" {
  var run = bob_at(3)
  press(edit run, "\t\t")
  expect run.prompted_words().is_empty() and run.marks.is_empty() and run.false_starts.size == 2
}

test "a puppeteer can open the scene, and cue himself" {
  var run = rehearse("A: Yes.\nB: Yes, my lord.\nA & C: Go.", ["A", "B"])
  play_to(edit run, 0, 6)
  press(edit run, "yes\r\ryes my lord\rgo\r")
  run.advance(2s)
  expect run.is_over and run.marks == [Mark { turn: 1 }, Mark { turn: 2 }, Mark { turn: 3 }]
}

test "a false start at the end of a passage doesn't count against the next passage" {
  parsed = reader.parse(play)
  passages: List<Passage> = [Passage { first: 0, end: 2 }, Passage { first: 3, end: 5 }]
  var run = Rehearsal.new(Part { script: Frozen.of(parsed), roles: [1] }, passages, test_pace)
  play_to(edit run, 1, 5)
  press(edit run, "it is open\ralready\r")
  play_to(edit run, 4, 3)
  press(edit run, "i have lost\r")
  expect run.marks == [Mark { turn: 2 }, Mark { turn: 5 }] and run.strays.size == 1
}

// Each word has four letters, so it takes half a second.
fn numbered_words(count: Size) -> Text {
  List.filled_by(count, index => "w{(index + 1).zero_pad(3)}").join(" ")
}

test "abridged, all but the last 15 words of a speech appear at once, and the rest in time" {
  (count, at_once) = each((1, 1), (15, 1), (16, 1), (17, 2), (40, 25))
  var run = rehearse("ANN: {numbered_words(count)}\nBOB: No.", ["BOB"], is_abridged: true)
  play_to(edit run, 0, 6)
  run.advance(2s)
  for word in at_once..=count {
    expect (run.turn, run.spoken) == (1, word)
    run.advance(500ms)
  }

  run.advance(1499ms)
  expect run.late_by() is none
  run.advance(1ms)
  expect run.late_by() == 2s
}

test "his own speech is abridged too, once he has attempted it, and never goes back" {
  (keys, spoken) =
    each(("{numbered_words(3)}\r", 25), ("no\r", 25), ("\t\t", 25), ("{numbered_words(30)}\r", 30))
  var run = rehearse("BOB: {numbered_words(40)}", ["BOB"], is_abridged: true)
  run.advance(1m)
  expect run.heard().size == 1
  press(edit run, keys)
  expect (run.turn, run.spoken) == (1, spoken)
}

type Step = wait(tenths: u8) | right | other | letter | erase | enter | prompt

test "whatever he does, each entrance is graded once" (steps: List<Step>, plays_ann: Bool) {
  var run = rehearse(play, if plays_ann { ["ANN", "BOB"][..] } else { ["BOB"][..] })
  for step in steps {
    match step {
      :wait(tenths) => run.advance(100ms * Int(tenths))
      :right => press(edit run, "it is open\r")
      :other => press(edit run, "i have lost\r")
      :letter => press(edit run, "i")
      :erase => press(edit run, "\x7f")
      :enter => press(edit run, "\r")
      :prompt => press(edit run, "\t")
    }
  }

  for _ in 0..7 {
    press(edit run, "\t\t")
    run.advance(1m)
  }

  expected: List<Size> = if plays_ann { [1, 2, 4, 5, 6] } else { [2, 5] }
  expect run.is_over and run.marks.map(mark => mark.turn) == expected
}

type Tenths = Int where 0 <= it <= 12
type Fumble = wait(Tenths) | letter | space | erase | erase_all | slower | faster

test "he's late exactly if the pause runs out while he has nothing typed" (fumbles: List<Fumble>) {
  var run = bob_at(5), typed = 0, silence = 0s, pause = 2s, is_late = false
  for fumble in fumbles + [:erase_all] {
    match fumble {
      :wait(tenths) => {
        run.advance(100ms * tenths)
        if typed == 0 { silence += 100ms * tenths }
      }
      :letter | :space => {
        press(edit run, if fumble is :letter { "x" } else { " " })
        if fumble is :letter or typed > 0 { typed += 1 }
      }
      :erase | :erase_all => {
        count = if fumble is :erase { 1 } else { typed }
        press(edit run, "\x7f".repeat(count))
        typed = max(typed - count, 0)
      }
      :slower | :faster => {
        run.set_pace(if fumble is :slower { 60 } else { 400 })
        pause = if fumble is :slower { 4s } else { 600ms }
      }
    }

    is_late = is_late or (typed == 0 and silence >= pause)
    expect (run.mark_if_stopped() is not none) == is_late
  }

  press(edit run, "it is open\r")
  expect run.marks == [Mark { turn: 2, late_by: if is_late { silence } else { none } }]
}

test "changing the pace and back while he types neither makes him late nor undoes it" {
  (wait, grade) = each((1999ms, marks.Grade.on_cue), (2s, marks.Grade.late))
  var run = bob_at(5)
  run.advance(wait)
  press(edit run, "x")
  for pace in [Pace(400), 400, 60, test_pace, 100] { run.set_pace(pace) }
  press(edit run, "\x7fit is open\r")
  expect run.marks.map(mark => mark.grade()) == [grade]
}

// The test below works out from the script alone when each cue ends, and comes in by that clock.

type WordCount = Int where 1 <= it <= 5
type Beats = Int where -3 <= it <= 6
type Nudge = Int where -1 <= it <= 1

// If the speech is his, he comes in that many beats and milliseconds after his cue's last word.
data Line { is_mine: Bool, word_count: WordCount, beats: Beats, nudge: Nudge, typing_seconds: u8 }

// Each word has four letters, so it takes one beat, and no two speeches begin alike.
fn words_of(index: Size, count: Size) -> Text {
  List.filled(count, "w{index.zero_pad(3)}").join(" ")
}

fn expect_timed_by_the_clock(lines: [Line], pace: Pace) {
  text = List.filled_by(lines.size, index => {
    "{if lines[index].is_mine { "ME" } else { "A" }}: {words_of(index, lines[index].word_count)}\n"
  })

  var run = rehearse(text.join("") + "A: Done.", ["ME"])
  play_to(edit run, 0, 6)
  run.set_pace(pace)

  beat = 1m / pace
  var until_cue = 0s
  for index, line in lines {
    if not line.is_mine {
      until_cue += beat * (4 + line.word_count - 1)
      continue
    }

    offset = max(beat * line.beats + 1ms * line.nudge, 0s - until_cue)
    typed_count = min(line.word_count, 3)
    opening = words_of(index, typed_count)
    run.advance(until_cue + offset)
    press(edit run, opening[..1])
    run.advance(1s * Int(line.typing_seconds))
    press(edit run, "{opening[1..]}\r")
    if offset < 0s {
      run.advance(0s - offset)
      press(edit run, "{opening}\r")
    }

    mark = run.marks.last() else panic("he wasn't graded")
    expect mark.turn == index + 1 and mark.delivery is :right
    expect mark.grade()
      == if offset < 0s { :early } else if offset < beat * 4 { :on_cue } else { :late }
    expect mark.late_by == if offset < beat * 4 { none } else { some(offset) }
    until_cue = beat * (line.word_count - typed_count)
  }

  run.advance(1h)
  expect run.is_over and run.strays.is_empty()
  expect run.marks.size == lines.count(line => line.is_mine)
}

test "he's early, on cue or late as the clock says" (lines: List<Line>, choice: u8) {
  paces: List<Pace> = [60, 120, 250, 400]
  expect_timed_by_the_clock(lines.first_items(12), paces[choice % paces.size])
}

test "the edges of the cue are exact, whoever gives it and however short it is" {
  (beats, nudge) = (each(0, 4), each(-1, 0))
  line = Line { is_mine: true, word_count: each(1, 2, 5), beats, nudge, typing_seconds: 9 }
  expect_timed_by_the_clock([line, line, Line { ..line, is_mine: false }, line], each(60, 400))
}

// The proofs begin from letters, so this checks that the words as they're written give those.
fn expect_prompts_accepted(speeches: [Text]) {
  text = speeches.map(speech => "\nME: {speech}").join("")
  _ = reader.parse(text) catch _ { return }
  var run = rehearse(text, ["ME"])
  for _ in 0..run.entrance_count() {
    run.advance(1h)
    press(edit run, "\t")
    for char in words.spoken_text(run.prompted_words()).chars { run.type_char(char) }
    expect run.insist()
  }
}

// These run into each other, are spelled in more than one way, or have no letters.
const scraps: List<Text> = [
  " a| way| away|-| |\u{a0}|—|--|…|'|ʼ|)|(aside)| 1|½",
  "É|e\u{301}|\u{301}|ß|SS|ﬁ|İ|Σ|ᾳ|काल|ि|한|하|\u{5b8}|\u{5bc}",
].flat_map(row => row.split('|').map(scrap => "{scrap}"))

test "typing a prompt as it's shown is accepted" (choices: List<List<u8>>, noise: Text) {
  speeches = choices.first_items(8)
    .map(picks => { "a" + picks.map(pick => scraps[pick % scraps.size]).join("") })

  expect_prompts_accepted(speeches + [noise, "a {noise}"])
}

test "any two scraps can be typed, wherever they come in a prompt" {
  first = each(scraps)
  expect_prompts_accepted(scraps.flat_map(second => ["{first}{second}", "a {first}{second} a a"]))
}
