// Splits the text of a speech into spoken words and stage directions.
import text_search
import unicode

pub data Word {
  // The word as it's written, with its punctuation.
  text: Text,
  // The word as it's compared. See `letters_of`.
  letters: Text,
  // Any stage directions just before it.
  direction: Text = "",
}

pub data Prose { words: List<Word> = [], closing_direction: Text = "" }

// `line_offset` counts the line breaks before the bracket.
pub type UnclosedBracket { pub line_offset: Int }

// Other marks, such as the vowels of Devanagari, make a different word.
fn is_accent(c: Char) -> Bool { c is '\u{300}'..='\u{36f}' }

fn is_heard(c: Char) -> Bool {
  if is_accent(c) or c is 'ʼ' | 'ʻ' or unicode.is_default_ignorable(c) { return false }
  unicode.is_letter(c)
    or unicode.is_digit(c)
    or unicode.category(c) is :nonspacing_mark | :spacing_mark
}

// Drops what an audience can't hear: case, accents, punctuation and spaces.
pub fn letters_of(text: Str) -> Text {
  var letters = ""
  for c in unicode.fold_full(unicode.nfkd(text)).chars {
    if is_heard(c) { letters.push_char(c) }
  }

  // This takes off the accents that Unicode doesn't split from their letters, as in ø and ł.
  text_search.fold(letters)
}

pub fn add_spaced(edit text: Text, more: Str) {
  if not text.is_empty() { text.push(' ') }
  text.add(more)
}

// Until a word follows them, directions are kept as the closing one.
fn Prose.add_direction(edit self, text: Str) {
  for piece in unicode.words(text) { add_spaced(edit @closing_direction, piece) }
}

// A dash ends a word, but a hyphen doesn't.
fn space_dashes(text: Str) -> Text {
  var spaced = ""
  for c in text.replace("--", "-- ").chars {
    spaced.push_char(c)
    if c is '‒'..='―' | '⸺' | '⸻' { spaced.push(' ') }
  }

  spaced
}

fn Prose.add_spoken(edit self, text: Str) {
  for piece in unicode.words(space_dashes(text)) {
    letters = letters_of(piece)
    if not letters.is_empty() {
      @words.push(Word { text: piece, letters, direction: replace(edit @closing_direction, "") })
    } else if @closing_direction.is_empty() and edit @words.last() is some(previous) {
      add_spaced(edit previous.text, piece)
    } else {
      add_spaced(edit @closing_direction, piece)
    }
  }
}

// Whatever is in round or square brackets is a stage direction.
pub fn split(text: Str) -> Prose {
  var prose = Prose {}, start = 0, depth = 0
  for at, byte in text.bytes {
    if byte is '(' | '[' {
      if depth == 0 {
        prose.add_spoken(text[start..at])
        start = at
      }

      depth += 1
    } else if byte is ')' | ']' and depth > 0 {
      depth -= 1
      if depth == 0 {
        prose.add_direction(text[start..at + 1])
        start = at + 1
      }
    }
  }

  if depth > 0 {
    fail UnclosedBracket { line_offset: text[..start].count("\n") }
  }

  prose.add_spoken(text[start..])
  prose
}

// Returns the words as they're written, without their directions.
pub fn spoken_text(words: [Word]) -> Text { words.map(word => word.text).join(" ") }
