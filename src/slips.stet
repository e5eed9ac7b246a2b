// A slip of the finger: one letter that's wrong, missing or extra, or two neighbors swapped.

// Anything shorter has to be exact.
const least_letters = 6

// In UTF-8, a slip changes the size of a text by at most one letter's bytes.
pub const max_size_change = 4

fn differ_by_a_slip(typed: [Char], meant: [Char]) -> Bool {
  at = typed.common_prefix(meant).size
  if typed.size + 1 == meant.size { return typed[at..] == meant[at + 1..] }
  if typed.size == meant.size + 1 { return typed[at + 1..] == meant[at..] }
  if typed.size != meant.size or at == typed.size { return false }
  if typed[at + 1..] == meant[at + 1..] { return true }
  typed[at] == meant[at + 1] and typed[at + 1] == meant[at] and typed[at + 2..] == meant[at + 2..]
}

// Whether he made exactly one slip. Both texts come from `words.letters_of`.
pub fn is_one(typed: Str, meant: Str) -> Bool {
  (typed.size - meant.size).abs() <= max_size_change
    and differ_by_a_slip(typed.char_list(), meant.char_list())
}

pub fn can_be_forgiven_in(meant: Str) -> Bool { meant.char_count() >= least_letters }
