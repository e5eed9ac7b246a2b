// A slip of the finger: one letter that's wrong, missing or extra, or two neighbors swapped.

// Anything shorter has to be exact.
const least_letters = 6

// In UTF-8, a slip changes the size of a text by at most one letter's bytes.
pub const max_size_change = 4

// Whether he made exactly one slip. Both texts come from `words.letters_of`. An answer may be
// compared with every speech of his, so this doesn't allocate.
pub fn is_one(typed: Str, meant: Str) -> Bool {
  if (typed.size - meant.size).abs() > max_size_change { return false }

  var typed_rest = typed, meant_rest = meant
  loop {
    (typed_here, meant_here) = (typed_rest, meant_rest)
    (typed_letter, meant_letter) = (typed_rest.next_char(), meant_rest.next_char())
    if typed_letter == meant_letter {
      if typed_letter is none { return false }
      continue
    }

    // It's extra, missing or wrong, or else swapped with the next.
    if typed_rest == meant_here or typed_here == meant_rest or typed_rest == meant_rest {
      return true
    }

    return typed_rest.next_char() == meant_letter
      and meant_rest.next_char() == typed_letter
      and typed_rest == meant_rest
  }
}

pub fn can_be_forgiven_in(meant: Str) -> Bool { meant.char_count() >= least_letters }
