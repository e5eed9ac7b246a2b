// A slip of the finger: one letter that's wrong, missing or extra, or two neighbors swapped.

// Anything shorter has to be exact.
const least_letters = 6

// In UTF-8, a slip changes the size of a text by at most one letter's bytes.
pub const max_size_change = 4

// The first letter is extra, missing or wrong, or is swapped with the second. The rest are right.
spec fn slips_at_start(typed: [Int], meant: [Int]) -> Bool {
  (typed.size > 0 and typed[1..] == meant)
    or (meant.size > 0 and typed == meant[1..])
    or (typed.size > 0 and meant.size > 0 and typed[0] != meant[0] and typed[1..] == meant[1..])
    or (typed.size > 1
      and meant.size > 1
      and typed[0] != meant[0]
      and (typed[0], typed[1]) == (meant[1], meant[0])
      and typed[2..] == meant[2..])
}

spec fn slips_once(typed: [Int], meant: [Int]) -> Bool {
  slips_at_start(typed, meant)
    or (typed.size > 0
      and meant.size > 0
      and typed[0] == meant[0]
      and slips_once(typed[1..], meant[1..]))
}

// A slip is counted in letters, however many bytes they take.
pub spec fn are_one_apart(typed: [u8], meant: [u8]) -> Bool {
  slips_once(utf8_chars(typed), utf8_chars(meant))
}

// Whether he made exactly one slip. Both texts come from `words.letters_of`. An answer may be
// compared with every speech of his, so this doesn't allocate.
pub fn is_one(typed: Str, meant: Str) -> Bool {
  claim result == are_one_apart(typed.bytes, meant.bytes)
  claim never panics
  claim terminates

  prove if are_one_apart(typed.bytes, meant.bytes) { -4 <= typed.size - meant.size <= 4 } by {
    sizes_are_close(typed.bytes, meant.bytes)
  }

  if (typed.size - meant.size).abs() > max_size_change { return false }

  var typed_rest = typed, meant_rest = meant
  loop {
    invariant are_one_apart(typed_rest.bytes, meant_rest.bytes)
      == are_one_apart(typed.bytes, meant.bytes)
    decreases typed_rest.size

    (typed_here, meant_here) = (typed_rest, meant_rest)
    (typed_letter, meant_letter) = (typed_rest.next_char(), meant_rest.next_char())
    proof first_letter(typed_here.bytes)
    proof first_letter(meant_here.bytes)
    proof first_letter(typed_rest.bytes)
    proof first_letter(meant_rest.bytes)
    proof same_letters(typed_rest.bytes, meant_here.bytes)
    proof same_letters(typed_here.bytes, meant_rest.bytes)
    proof same_letters(typed_rest.bytes, meant_rest.bytes)
    proof same_letters(after_first(typed_rest.bytes), after_first(meant_rest.bytes))
    if typed_letter == meant_letter {
      if typed_letter is none { return false }
      continue
    }

    // It's extra, missing or wrong, or else swapped with the next.
    if typed_rest == meant_here or typed_here == meant_rest or typed_rest == meant_rest {
      return true
    }

    return typed_rest.next_char() == meant_letter
      and meant_rest.next_char() == typed_letter
      and typed_rest == meant_rest
  }
}

pub fn can_be_forgiven_in(meant: Str) -> Bool { meant.char_count() >= least_letters }

// The lemmas below relate the bytes that `is_one` compares to their letters.

proof fn same_letters(one: [u8], other: [u8]) {
  require is_utf8(one), is_utf8(other)
  claim (utf8_chars(one) == utf8_chars(other)) == (one == other)
}

spec fn after_first(text: [u8]) -> [u8] {
  if text.is_empty() { text } else { text[min(utf8_width(text[0]), text.size)..] }
}

proof fn first_letter(text: [u8]) {
  require is_utf8(text)
  claim is_utf8(after_first(text)) and text.size - 4 <= after_first(text).size <= text.size
  claim utf8_chars(text).is_empty() == text.is_empty()
  claim if text.size > 0 {
    utf8_chars(text) == [utf8_point(text, 0)] + utf8_chars(after_first(text))
      and after_first(text).size == text.size - utf8_of(utf8_point(text, 0)).size
  }
}

proof fn sizes_are_close(typed: [u8], meant: [u8]) {
  require is_utf8(typed), is_utf8(meant), are_one_apart(typed, meant)
  claim -4 <= typed.size - meant.size <= 4
  decreases typed.size

  (typed_rest, meant_rest) = (after_first(typed), after_first(meant))
  first_letter(typed)
  first_letter(meant)
  first_letter(meant_rest)
  same_letters(typed_rest, meant)
  same_letters(typed, meant_rest)
  same_letters(after_first(typed_rest), after_first(meant_rest))
  if not slips_at_start(utf8_chars(typed), utf8_chars(meant)) {
    sizes_are_close(typed_rest, meant_rest)
  }
}
