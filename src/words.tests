expect letters_of("Don’t, Café-goer 9!") == "dontcafegoer9"
expect letters_of("STRASSE") == letters_of("Straße")
expect letters_of("कल") != letters_of("काल")
expect letters_of(" … ") == ""

test "directions aren't spoken" {
  prose = split(" (sits) Well [he\n sighs (twice)] no.\n[Exit.] [Night.]")
  expect spoken_text(prose.words) == "Well no."
  expect prose.words.map(word => word.direction) == ["(sits)", "[he sighs (twice)]"]
  expect prose.closing_direction == "[Exit.] [Night.]"
}

test "a dash ends a word, and punctuation alone isn't one" {
  words = split("... I—I won't -- ever :)").words
  expect words.map(word => word.letters) == ["i", "i", "wont", "ever"]
  expect spoken_text(words) == "I—I won't -- ever :)"
}

const dashes = ["‒", "–", "—", "―", "⸺", "⸻", "--", "---", "——", "﹘", "〜", "\u{2011}\u{2011}"]
const hyphens = ["-", "\u{2010}", "\u{2011}", "\u{ad}", "\u{5be}", "\u{ff0d}"]

const ellipses = ["…", "..", "...", "....", "……", "?...", "...?", "…”", "...—", "--…"]
const inner_marks = [".", ",", "'", ".-", "-."]

test "every dash or ellipsis parts two words and no other mark does, and it's shown as written" {
  mark = each(dashes[..] + ellipses[..] + hyphens[..] + inner_marks[..])
  (left, right) = (each("", " ", "\u{a0}"), each("", " ", "\n"))
  text = "Well{left}{mark}{right}no"
  words = split(text).words
  is_parted = dashes.has(mark) or ellipses.has(mark) or left != "" or right != ""
  expect words.map(word => word.letters).join(" ") == if is_parted { "well no" } else { "wellno" }
  expect spoken_text(words) == unicode.words(text).join(" ")
}

// Up to three spaces, dashes or ellipses come between one word and the next.
test "a speech has the words that it was written with, and is spaced as it was" (
  drawn: List<(u8, List<u8>, u8)>,
) {
  gaps = [" ", "  ", "\n"][..] + dashes[..] + ellipses[..]
  vocabulary = ["Well", "I", "3.5", "good-bye", "“No,”", "p.m.", "won't"]
  var text = "Oh", letters: List<Text> = ["oh"]
  for (gap, more, choice) in drawn {
    for pick in [gap][..] + more.first_items(2) { text.add(gaps[pick % gaps.size]) }
    word = vocabulary[choice % vocabulary.size]
    text.add(word)
    letters.push(letters_of(word))
  }

  for lead in ["", "...", "—", "“…"] {
    words = split(lead + text).words
    expect words.map(word => word.letters) == letters
    expect spoken_text(words) == lead + unicode.words(text).join(" ")
  }
}

// Trouble spots are saved by these letters.
test "where its words end makes no difference to a speech's letters" (parts: List<Text>) {
  text = parts.join(each("...", "…", "—")).replace("(", "").replace("[", "")
  expect split(text).words.map(word => word.letters).join("") == letters_of(text)
}

expect split("One\ntwo (three\nfour") fails UnclosedBracket { line_offset: 1 }

test "every word of any text has letters" (text: Text) {
  prose = split(text) catch _ { return }
  expect prose.words.all(word => not word.letters.is_empty())
}
