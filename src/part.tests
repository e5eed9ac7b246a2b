import ./script
import ./words

// The actor plays A and B.
fn part_in(text: Str) -> Part {
  Part { script: Frozen.of(script.parse(text)), roles: [0, 1] }
}

fn typed(text: Str, is_whole: Bool = false) -> Answer {
  Answer { letters: words.letters_of(text), is_whole }
}

const play = """
  A: I heard nothing but the wind. Fetch the ladder.
  B: Yes.
  C: Good-bye for now, then.
  A: Good-bye for now, Otto.
  ACT II
  B: I heard nothing but the foghorn.
  A: Yes, my lord, at once.
  A: GOOD-BYE for now... Otto!
  A: No.
  A: Nothing at all, sir.
  """

test "he types three words, or as many as it takes to tell his speeches apart" {
  part = part_in(play)
  mine = part.script.speeches.filter(speech => part.plays(speech))
  expect mine.map(speech => part.required_words(speech)) == [6, 1, 3, 6, 3, 3, 1, 3]
}

test "case, punctuation and spacing don't matter, and nor do extra words that are right" {
  text = each("goodbye for now", "Good bye, for NOW!", "good-bye for now otto")
  expect part_in(play).identify(typed(text)) == 3
}

test "an opening that stops too soon needs more" {
  text = each("i heard nothing but the", "yes", "yes my", "i heard nothing but the fog", "nothing")
  expect part_in(play).needs_more(typed(text).letters)
}

test "an opening that's wrong or complete doesn't" {
  text = each("i saw", "no", "yes my lord", "yes my lord at twice", "goodbye for now then")
  expect not part_in(play).needs_more(typed(text).letters)
}

test "a speech that begins a longer one is accepted once he says that it's whole" {
  part = part_in(play)
  expect part.identify(typed("yes")) is none and part.identify(typed("yes", true)) == 1
  expect part.identify(typed("yes my", true)) is none
}

// No word here is the start of another, so comparing words is the same as comparing letters.
type Token = yes | my | lord
type Line = List<Token> where 1 <= it.size <= 6

fn said(line: [Token]) -> Text { line.map(token => token.name).join(" ") }

test "the words required are the fewest that no different speech begins with" (lines: List<Line>) {
  if lines.is_empty() { return }
  part = part_in(lines.map(line => "A: {said(line)}").join("\n"))
  for index, line in lines {
    var count = min(3, line.size)
    while count < line.size
        and lines.any(other => other != line and other.first_items(count) == line[..count]) {
      count += 1
    }

    speech = part.script.speeches[index]
    expect part.required_words(speech) == count
    expect part.accepts(typed(said(line[..count]), count == line.size), speech)
    expect not part.accepts(typed(said(line[..count - 1]), true), speech)
  }
}
