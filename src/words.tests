expect letters_of("Don’t, Café-goer 9!") == "dontcafegoer9"
expect letters_of("STRASSE") == letters_of("Straße")
expect letters_of("कल") != letters_of("काल")
expect letters_of(" … ") == ""

test "directions aren't spoken" {
  prose = split(" (sits) Well [he\n sighs (twice)] no.\n[Exit.] [Night.]")
  expect spoken_text(prose.words) == "Well no."
  expect prose.words.map(word => word.direction) == ["(sits)", "[he sighs (twice)]"]
  expect prose.closing_direction == "[Exit.] [Night.]"
}

test "a dash ends a word, and punctuation alone isn't one" {
  words = split("... I—I won't -- ever :)").words
  expect words.map(word => word.letters) == ["i", "i", "wont", "ever"]
  expect spoken_text(words) == "I— I won't -- ever :)"
}

const dashes = ["‒", "–", "—", "―", "⸺", "⸻", "--", "---", "——"]
const hyphens = ["-", "\u{2010}", "\u{2011}", "\u{ad}"]

test "every dash parts two words and no hyphen does, and it's shown as it was written" {
  mark = each(dashes[..] + hyphens[..])
  (left, right) = (each("", " ", "\u{a0}"), each("", " ", "\n"))
  words = split("Well{left}{mark}{right}no").words
  is_parted = dashes.has(mark) or left != "" or right != ""
  expect words.map(word => word.letters).join(" ") == if is_parted { "well no" } else { "wellno" }
  expect spoken_text(words).replace(" ", "") == "Well{mark}no"
}

expect split("One\ntwo (three\nfour") fails UnclosedBracket { line_offset: 1 }

test "every word of any text has letters" (text: Text) {
  prose = split(text) catch _ { return }
  expect prose.words.all(word => not word.letters.is_empty())
}
