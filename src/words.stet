// Splits the text of a speech into spoken words and stage directions.
import text_search
import unicode
import ./brackets

pub data Word {
  // The word as it's written, with its punctuation.
  text: Text,
  // The word as it's compared. See `letters_of`.
  letters: Text,
  // Any stage directions just before it.
  direction: Text = "",
  // It follows a dash or an ellipsis with no space between.
  is_joined: Bool = false,
}

pub data Prose { words: List<Word> = [], closing_direction: Text = "" }

// `line_offset` counts the line breaks before the bracket.
pub type UnclosedBracket { pub line_offset: Int }

// Other marks, such as the vowels of Devanagari, make a different word.
fn is_accent(c: Char) -> Bool { c is '\u{300}'..='\u{36f}' }

fn is_heard(c: Char) -> Bool {
  if is_accent(c) or c is 'ʼ' | 'ʻ' or unicode.is_default_ignorable(c) { return false }
  unicode.is_letter(c)
    or unicode.is_digit(c)
    or unicode.category(c) is :nonspacing_mark | :spacing_mark
}

// Drops what an audience can't hear: case, accents, punctuation and spaces.
pub fn letters_of(text: Str) -> Text {
  var letters = ""
  for c in unicode.fold_full(unicode.nfkd(text)).chars {
    if is_heard(c) { letters.push_char(c) }
  }

  // This takes off the accents that Unicode doesn't split from their letters, as in ø and ł.
  text_search.fold(letters)
}

pub fn begins_small(text: Str) -> Bool { text.chars.first() is some(c) and unicode.is_lower(c) }

pub fn add_spaced(edit text: Text, more: Str) {
  if not text.is_empty() { text.push(' ') }
  text.add(more)
}

// Until a word follows them, directions are kept as the closing one.
fn Prose.add_direction(edit self, text: Str) {
  for piece in unicode.words(text) { add_spaced(edit @closing_direction, piece) }
}

pub fn is_dash_or_hyphen(c: Char) -> Bool {
  if c < '\u{80}' { return c == '-' }
  unicode.category(c) is :dash_punctuation or c is '−' | '⁻' | '₋' | '⁃' | '⁓'
}

pub fn is_dash(c: Char) -> Bool {
  c is '‒'..='―' | '⸺' | '⸻' | '︱' | '︲' | '﹘' | '〜' | '〰' | '⁓'
}

pub fn is_hyphen(c: Char) -> Bool { is_dash_or_hyphen(c) and not is_dash(c) }

// Cuts `text` after its first dash or ellipsis. One hyphen or one full stop doesn't end a word.
fn cut_after_break(text: Str) -> (Str, Str) {
  var before = ' ', was_break = false
  for (at, c) in unicode.char_indices(text) {
    is_doubled = (c == '.' and before == '.') or (is_hyphen(c) and is_hyphen(before))
    is_break = is_dash(c) or c == '…' or is_doubled
    if was_break and not is_break { return (text[..at], text[at..]) }
    (before, was_break) = (c, is_break)
  }

  (text, "")
}

// `text` has no spaces. Punctuation stays with the word before it, or else with the one after.
fn Prose.add_unspaced(edit self, text: Str) {
  var rest = text, start: Size = 0
  while not rest.is_empty() {
    (piece, after) = cut_after_break(rest)
    rest = after
    end = text.size - rest.size
    letters = letters_of(piece)
    if not letters.is_empty() {
      direction = replace(edit @closing_direction, "")
      @words.push(Word { text: text[start..end], letters, direction, is_joined: start > 0 })
      start = end
    } else if @closing_direction.is_empty() and edit @words.last() is some(previous) {
      if start == 0 { previous.text.push(' ') }
      previous.text.add(piece)
      start = end
    }
  }

  if start < text.size { add_spaced(edit @closing_direction, text[start..]) }
}

fn Prose.add_spoken(edit self, text: Str) {
  for unspaced in unicode.words(text) { @add_unspaced(unspaced) }
}

pub fn split(text: Str) -> Prose {
  var prose = Prose {}, start = 0, depth: Size = 0
  for at, byte in text.bytes {
    was_inside = depth > 0
    depth = brackets.depth_after(Char(byte), depth)
    if depth > 0 and not was_inside {
      prose.add_spoken(text[start..at])
      start = at
    } else if depth == 0 and was_inside {
      prose.add_direction(text[start..at + 1])
      start = at + 1
    }
  }

  if depth > 0 {
    fail UnclosedBracket { line_offset: text[..start].count("\n") }
  }

  prose.add_spoken(text[start..])
  prose
}

// Returns the words as they're written, without their directions.
pub fn spoken_text(words: [Word]) -> Text {
  var text = ""
  for word in words {
    if word.is_joined { text.add(word.text) } else { add_spaced(edit text, word.text) }
  }

  text
}
