// A speech as it's compared with what the actor types.
import ./slips
import ./words { Word }

// He types at least this many words, unless the speech is shorter.
const least_words = 3

// The letters of all the words, run together, so that "good-bye" can be typed as "good bye" or as
// "goodbye". Two speeches are different if their letters are.
pub type Wording {
  pub readonly letters: Text,
  // Where in `letters` each word ends.
  pub readonly word_ends: List<Size>,
}
  claim every end in @word_ends { @letters.is_boundary(end) }

// What he gives by typing these words.
pub spec fn run_together(spoken: [Word]) -> [u8] {
  last = spoken.last() else return []
  run_together(spoken[..spoken.size - 1]) + last.letters.bytes
}

pub spec fn Wording.is_of(self, spoken: [Word]) -> Bool {
  @letters.bytes == run_together(spoken)
    and @word_ends.size == spoken.size
    and every index, end in @word_ends {
      end <= @letters.size
        and @letters.is_boundary(end)
        and @letters.bytes[..end] == run_together(spoken[..index + 1])
        and every earlier in 0..index { @word_ends[earlier] <= end }
    }
}

pub fn Wording.of(spoken: [Word]) -> Wording {
  claim result.is_of(spoken)

  var letters = "", word_ends = List<Size>()
  for word in spoken {
    letters.add(word.letters)
    word_ends.push(letters.size)
  }

  Wording { letters, word_ends }
}

// Whether these letters are the speech's first word, its first two words, and so on.
pub fn Wording.begins_with(self, letters: Str) -> Bool {
  claim if result { @letters.starts_with(letters) }
  claim every end in @word_ends {
    if end <= @letters.size and @letters.bytes[..end] == letters.bytes { result }
  }

  @letters == letters or (@letters.starts_with(letters) and @word_ends.has(letters.size))
}

// How many whole words are in that many letters.
pub fn Wording.word_count(self, letter_count: Size) -> Size {
  @word_ends.count(end => end <= letter_count)
}

// Whether these letters would be enough of the speech if no other began like it.
pub fn Wording.opens_with(self, letters: Str) -> Bool {
  @begins_with(letters) and (@letters == letters or @word_count(letters.size) >= least_words)
}

// What he typed is one slip from the speech's first `end` bytes.
pub spec fn Wording.is_near(self, typed: Str, end: Int) -> Bool {
  0 <= end and @letters.is_boundary(end) and slips.are_one_apart(typed.bytes, @letters.bytes[..end])
}

// The words that he meant, if what he typed is one slip from the speech's first word, its first two
// words, and so on. If it's one slip from several of those, he's taken to have meant the longest.
pub fn Wording.meant_by(self, typed: Str) -> Str? {
  claim never panics
  claim if result is some(meant) {
    @word_ends.has(meant.size) and @is_near(typed, meant.size) and meant == @letters[..meant.size]
  }

  claim every at, end in @word_ends {
    if @is_near(typed, end) { result is some(meant) and @word_ends[at..].has(meant.size) }
  }

  end = try @word_ends.last_where(end => slips.is_one(typed, @letters[..end]))
  @letters[..end]
}
