test "a slip is one letter or digit that's wrong, missing or extra, or two neighbors swapped" {
  expect is_one(
    each("nill2", "mill3", "ill2", "mil2", "mill", "milll2", "mill2s", "imll2"),
    "mill2",
  )
}

test "no slip isn't one, and nor are two" {
  expect not is_one(each("mill2", "nill3", "mil", "2illm", "iml2", "imlI2", "mmill22", ""), "mill2")
}

// These take one, two, three and four bytes, and some begin or end with the same ones.
const alphabet = ['a', 'д', 'е', 'क', '𠀕']

fn spell(letters: [Char]) -> Text { letters.map(letter => "{letter}").join("") }

// Everything that one slip could make of `meant`, using these letters.
fn all_of(meant: Str, letters: [Char]) -> Set<Text> {
  chars = meant.char_list()
  var typed = Set<Text>()
  for at in 0..=chars.size {
    before = spell(chars[..at])
    for letter in letters { typed.add("{before}{letter}{spell(chars[at..])}") }
    if at == chars.size { continue }
    typed.add(before + spell(chars[at + 1..]))
    for letter in letters { typed.add("{before}{letter}{spell(chars[at + 1..])}") }
    if at + 1 < chars.size {
      typed.add("{before}{chars[at + 1]}{chars[at]}{spell(chars[at + 2..])}")
    }
  }

  _ = typed.swap_remove(meant)
  typed
}

test "any two short texts are a slip apart exactly if one can be made from the other" {
  var texts: List<Text> = [""]
  for _ in 0..4 {
    texts = texts.flat_map(text => alphabet.map(letter => "{text}{letter}"))
    texts.push("")
  }

  for meant in texts {
    slipped = all_of(meant, alphabet)
    expect texts.all(typed => is_one(typed, meant) == slipped.has(typed))
  }
}
