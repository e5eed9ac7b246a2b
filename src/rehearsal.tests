import ./script

// At this pace, a word of four letters takes half a second, and the pause after a speech is 2s.
const test_pace: Pace = 120

const play = """
  ANN: Open that gate will you
  BOB: It is open already, madam.
  CY: Then shut that gate
  ANN: Just this once
  BOB: I have lost the key.
  ANN: Well find your keys then
  ACT II
  BOB: It is shut for good.
  """

// Starts the first scene.
fn rehearse(text: Str, names: [Str]) -> Rehearsal {
  parsed = script.parse(text)
  roles = names.filter_map(name => parsed.find_role(name))
  turns = lineup.of(parsed, [lineup.whole_scene(parsed, 0)])
  Rehearsal.new(Part { script: Frozen.of(parsed), roles }, turns, test_pace)
}

// Plays up to the instant that this word of this turn appears.
fn Rehearsal.play_to(edit self, turn: Size, word: Size) {
  for _ in 0..200_000 {
    if (@turn, @spoken) == (turn, word) { return }
    @advance(500us)
  }

  panic("it stopped at word {@spoken} of turn {@turn}")
}

test "words appear at speaking pace, with a pause between speeches" {
  var run = rehearse(play, [])
  run.play_to(3, 1)
  run.advance(499ms)
  expect run.spoken == 1
  run.advance(1001ms)
  expect run.spoken == 4
  run.advance(1999ms)
  expect run.turn == 3
  run.advance(1ms)
  expect (run.turn, run.spoken) == (4, 1)
}

test "a scene that he isn't in plays to its end" {
  var run = rehearse(play, [])
  run.advance(1h)
  expect run.is_over and run.heard().size == 7
}

test "the scene waits for him, and keeps his speech hidden" {
  var run = rehearse(play, ["BOB"])
  run.advance(24h)
  expect run.heard().map(speech => speech.label) == ["Stage manager", "ANN"] and not run.is_over
}
