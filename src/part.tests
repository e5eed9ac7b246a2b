import ./reading/reader
import ./words

// The actor plays A and B.
fn part_in(text: Str) -> Part {
  Part { script: Frozen.of(reader.parse(text)), roles: [0, 1] }
}

fn typed(text: Str, is_whole: Bool = false) -> Answer {
  Answer { letters: words.letters_of(text), is_whole }
}

const play = """
  A: I heard nothing but the wind. Fetch the ladder.
  B: Yes.
  C: Good-bye for now, then.
  A: Good-bye for now, Otto.
  ACT II
  B: I heard nothing but the foghorn.
  A: Yes, my lord, at once.
  A: GOOD-BYE for now... Otto!
  A: No.
  A: Nothing at all, sir.
  """

test "he types three words, or as many as it takes to tell his speeches apart" {
  part = part_in(play)
  mine = part.script.speeches.filter(speech => part.plays(speech))
  expect mine.map(speech => part.required_words(speech)) == [6, 1, 3, 6, 3, 3, 1, 3]
}

test "case, punctuation and spacing don't matter, and nor do extra words that are right" {
  text = each("goodbye for now", "Good bye, for NOW!", "good-bye for now otto")
  expect part_in(play).identify(typed(text)) == 3
}

test "an opening that stops too soon needs more" {
  text = each("i heard nothing but the", "yes", "yes my", "i heard nothing but the fog", "nothing")
  expect part_in(play).needs_more(typed(text).letters)
}

test "an opening that's wrong or complete doesn't" {
  text = each("i saw", "no", "yes my lord", "yes my lord at twice", "goodbye for now then")
  expect not part_in(play).needs_more(typed(text).letters)
}

test "a speech that begins a longer one is accepted once he says that it's whole" {
  part = part_in(play)
  expect part.identify(typed("yes")) is none and part.identify(typed("yes", true)) == 1
  expect part.identify(typed("yes my", true)) is none
}

// No word here is the start of another, so comparing words is the same as comparing letters.
type Token = yes | my | lord
type Line = List<Token> where 1 <= it.size <= 6

fn said(line: [Token]) -> Text { line.map(token => token.name).join(" ") }

test "the words required are the fewest that no different speech begins with" (lines: List<Line>) {
  if lines.is_empty() { return }
  part = part_in(lines.map(line => "A: {said(line)}").join("\n"))
  for index, line in lines {
    var count = min(3, line.size)
    while count < line.size
        and lines.any(other => other != line and other.first_items(count) == line[..count]) {
      count += 1
    }

    speech = part.script.speeches[index]
    expect part.required_words(speech) == count
    expect part.accepts(typed(said(line[..count]), count == line.size), speech)
    expect not part.accepts(typed(said(line[..count - 1]), true), speech)
  }
}

const mill = """
  A: Only the miller, with your flour.
  B: Indeed.
  A: Never.
  B: Мой дом.
  A: Мой сон.
  B: Ну да.
  A: Room 101, please.
  """

test "an answer is exact, forgiven, in need of more or mistaken" {
  (text, is_whole, verdict) = each(
    ("only the miller with", false, Verdict.exact(4)),
    ("only teh miller", false, Verdict.forgiven(3)),
    ("only teh", false, Verdict.needs_more),
    ("only the", true, Verdict.mistaken(none)),
    ("indeed", false, Verdict.mistaken(1)),
  )
  part = part_in(mill)
  expect part.judge(typed(text, is_whole), part.script.speeches[0]) == verdict
}

test "one slip is forgiven in an opening of six letters, in any alphabet" {
  (text, index) = each(
    ("only teh miller", 0),
    ("onlyt he mille", 0),
    ("only the miller w", 0),
    ("only the miller with yuor flour", 0),
    ("inded", 1),
    ("мой дым", 3),
    ("room 110 please", 6),
  )
  part = part_in(mill)
  expect part.identify(typed(text)) == index
  expect part.forgives(typed(text), part.script.speeches[index])
}

test "two slips aren't, and nor is one in too few words or in fewer letters" {
  text = each("only teh miler", "only teh", "nevre", "neverr", "ну до", "room 011 pleas", "inedde")
  expect part_in(mill).identify(typed(text, each(false, true))) is none
}

const alike = """
  A: Bring me the cat from the yard.
  B: Bring me the hat.
  A: Only the miller.
  B: Only the millet-seller.
  A: Mother.
  B: Mother is out.
  A: Here is a letter.
  B: Neither am I.
  A: Nevers.
  B: Never.
  C: Only the filler.
  """

test "a slip is only forgiven if the answer still tells his speeches apart" {
  (text, is_whole, expected) = each<(Str, Bool, Size?)>(
    ("bring me the cat", false, 0),
    ("bring me the hat", false, 1),
    ("brnig me the cat", false, 0),
    ("bring me the bat", false, none),
    ("bring me the bat from", false, 0),
    ("bring me the bat", true, 1),
    ("only the millet", false, none),
    ("only the filler", false, 2),
    ("mohter", false, none),
    ("mohter", true, 4),
    ("mothe", true, 4),
    ("never", true, 9),
    ("neverr", false, 8),
  )
  part = part_in(alike)
  answer = typed(text, is_whole)
  expect part.identify(answer) == expected
  for index, speech in part.script.speeches.first_items(10) {
    expect part.accepts(answer, speech) == (expected == some(index))
  }
}

test "leaving off a word of one letter is too few words, unless he says that he has finished" {
  part = part_in(alike)
  expect part.identify(typed("here is", each(false, true))) is none
  expect part.identify(typed("neither am")) is none
  expect part.identify(typed("neither am", true)) == 7
}

test "too few words with a slip need more, and so does a slip that could be in either speech" {
  (script_text, text) = each(
    (mill, "only teh"),
    (mill, "onyl"),
    (mill, "only teh mil"),
    (mill, "мйо"),
    (alike, "brnig me the"),
    (alike, "bring me the bat"),
    (alike, "only the millet"),
    (alike, "mohter"),
    (alike, "here is"),
  )
  expect part_in(script_text).needs_more(typed(text).letters)
}

test "two slips don't, and nor does one in enough words or in part of a short word" {
  text = each("onyl teh", "only teh miler", "only teh mille", "only teh miller", "nevre", "no", "x")
  expect not part_in(mill).needs_more(typed(text).letters)
}

test "a slip that could be in either of two openings is taken to be in the longer" {
  part = part_in("A: So am I.\nB: Here is a letter.")
  expect part.identify(typed("so am u")) is none and not part.needs_more(typed("so am u").letters)
  expect part.identify(typed("here is u")) == 1
}

// The model below judges an answer from the lists of a part's words, and counts slips by a table.

fn slip_count(one: Str, other: Str) -> Int {
  (a, b) = (one.char_list(), other.char_list())
  var cost = List.filled_by(a.size + 1, i => List.filled_by(b.size + 1, j => i + j))
  for i in 1..=a.size {
    for j in 1..=b.size {
      var least = min(cost[i - 1][j], cost[i][j - 1]) + 1
      least = min(least, cost[i - 1][j - 1] + if a[i - 1] == b[j - 1] { 0 } else { 1 })
      if i > 1 and j > 1 and a[i - 1] == b[j - 2] and a[i - 2] == b[j - 1] {
        least = min(least, cost[i - 2][j - 2] + 1)
      }

      cost[i][j] = least
    }
  }

  cost[a.size][b.size]
}

// The letters of a speech's first few words, and of all of it.
data Opening { letters: Text, speech: Text, word_count: Int }

fn openings(line: [Text]) -> List<Opening> {
  List.filled_by(line.size, at => {
    Opening { letters: line[..at + 1].join(""), speech: line.join(""), word_count: at + 1 }
  })
}

fn Opening.is_whole(self) -> Bool { @letters == @speech }

fn Opening.is_enough(self) -> Bool { @word_count >= 3 or @is_whole() }

fn Opening.is_near(self, letters: Str) -> Bool {
  @letters.char_count() >= 6 and slip_count(letters, @letters) == 1
}

fn model_accepts(answer: Answer, due: [Text], lines: [List<Text>]) -> Bool {
  letters = answer.letters
  own = openings(due)
  others = lines.filter(line => line.join("") != due.join("")).flat_map(line => openings(line))
  is_anothers = others.any(other => other.letters == letters)
  if answer.is_whole and letters == due.join("") { return true }
  if own.any(one => one.letters == letters and one.is_enough()) and not is_anothers { return true }

  if answer.is_whole {
    return own.any(one => one.is_whole() and one.is_near(letters))
      and not is_anothers
      and not others.any(other => other.is_whole() and other.is_near(letters))
  }

  own.any(one => one.is_enough() and one.is_near(letters))
    and not own.any(one => one.letters == letters)
    and not others.any(other => other.speech.starts_with(letters) or other.is_near(letters))
}

// These are a slip apart, or run into each other.
const near_words: List<Text> = ["the", "then", "a", "at", "cat", "act", "кот", "mother", "other"]
const near_letters = ['a', 't', 'n', 'm', 'о']

type Slip = wrong(u8, u8) | missing(u8) | extra(u8, u8) | swapped(u8)

fn with_slips(meant: Str, made: [Slip]) -> Text {
  var chars = meant.char_list()
  for slip in made {
    size = chars.size
    if size < 2 { break }
    match slip {
      :wrong(at, letter) => chars[at % size] = near_letters[letter % near_letters.size]
      :missing(at) => _ = chars.remove(at % size)
      :extra(at, letter) => chars.insert(at % (size + 1), near_letters[letter % near_letters.size])
      :swapped(at) => chars.swap(at % (size - 1), at % (size - 1) + 1)
    }
  }

  chars.map(char => "{char}").join("")
}

// Each speech is the stem and then its own ending, so that they begin alike.
test "an answer is judged as the model says, however alike his speeches are" (
  stem: List<u8>,
  endings: [([u8; 3], u8); 4],
  made: [Slip; 2],
) {
  lines = endings.map(((picks, count)) => {
    (stem.first_items(count / 3 % 4) + picks[..count % 3 + 1]).map(
      pick => near_words[pick % near_words.size]
    )
  })

  part = part_in(lines.map(line => "A: {line.join(" ")}").join("\n"))
  for opening in lines.flat_map(line => openings(line)) {
    for count in 0..=2 {
      letters = with_slips(opening.letters, made[..count])
      for is_whole in [false, true] {
        answer = Answer { letters, is_whole }
        accepted = part.script.speeches.map(speech => part.accepts(answer, speech))
        expect accepted == lines.map(line => model_accepts(answer, line, lines))
        expect if part.identify(answer) is some(at) { accepted[at] } else { not accepted.has(true) }
      }

      // One slip in six letters never leaves him mistaken, unless it makes another speech.
      if count <= 1 and opening.letters.char_count() >= 6 {
        expect part.identify(Answer { letters }) is not none or part.needs_more(letters)
      }
    }
  }
}
