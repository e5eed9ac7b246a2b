// Reads an opener, which is the names and directions that may begin a speech, up to its colon.
import unicode
import ../brackets
import ../words

// How an opener is written. Any form but the usual one may be part of a sentence, so it brings in
// no names, and only begins a speech if they count from other lines. The second column is about an
// indented line where the cast isn't indented, and the third about a line inside a direction.
pub table Form       | brings_in_names: Bool | may_be_indented: Bool | may_be_in_brackets: Bool {
  // OTTO, rising:
  comma              | false                 | false                 | false
  // OTTO (to Ann: softly) Hello
  colon_in_direction | false                 | true                  | true
  // [Enter OTTO.] OTTO:
  after_direction    | false                 | true                  | true
  // OTTO (aside) to ANN:
  more_words         | false                 | true                  | true
  // "OTTO (shaking the snow", and on the next line "from his hat):"
  wrapped            | false                 | true                  | true
  // The Old Man of the Sea:
  long_name          | false                 | true                  | true
  // OTTO: or OTTO (aside) & ANN:
  usual              | true                  | true                  | true
}

pub data Opener {
  // The speakers as they're written, without their directions, such as "MABEL & OTTO".
  label: Text,
  names: List<Text>,
  directions: Text,
  // How many bytes of the script it takes up.
  size: Size,
  form: Form,
}

pub fn Opener.begins_with_join(self) -> Bool { with_ampersands(@label).starts_with("&") }

const max_name_words = 4

fn is_name(text: Str) -> Bool {
  first = text.chars.first() else return false
  not unicode.is_lower(first)
    and text.chars.any(c => unicode.is_letter(c))
    and not text.chars.any(c => c is '!' | '?' | ';' | '"' or brackets.is_opening(c))
}

// It's in capitals or is short, so it needs no other names to vouch for it.
pub fn is_likely_name(text: Str) -> Bool {
  is_in_capitals(text) or text.words().count() <= max_name_words
}

pub fn is_in_capitals(text: Str) -> Bool { not text.chars.any(c => unicode.is_lower(c)) }

pub fn is_mostly_capitals(text: Str) -> Bool {
  if is_in_capitals(text) { return true }
  chars = text.char_list()
  chars.count(c => unicode.is_upper(c)) > chars.count(c => unicode.is_lower(c))
}

// Puts `&` for each of the other ways of joining two names.
fn with_ampersands(text: Str) -> Text {
  // Most names are one word, and this saves copying each of those five times.
  if text.find_in(ascii_set(" \t/,")) is none { return text }
  spaced = text.replace("\t", " ")
  spaced.replace(" and ", "&").replace(" AND ", "&").replace("/", "&").replace(",", "&")
}

fn read_names(text: Str) -> List<Text>? {
  names = with_ampersands(text)
    .split('&')
    .map(name => name.words().list().join(" "))
    .filter(name => not name.is_empty())
  if names.all(name => is_name(name)) { names } else { none }
}

// Names with no brackets among them. In "OTTO & ANN, rising", the names are written as
// "OTTO & ANN", and `manner` is "rising".
data NameGroup { written: Text, names: List<Text>, manner: Text }

fn read_group(text: Str) -> NameGroup? {
  var names = List<Text>()
  parts = text.split(',').list()
  for index, part in parts {
    if read_names(part) is some(more) {
      names.append(more)
      continue
    }

    manner = parts[index..].join(",").trim()
    if not words.begins_small(manner) { return none }
    return NameGroup { written: parts[..index].join(","), names, manner }
  }

  NameGroup { written: text, names, manner: "" }
}

// Whether `next`, which follows this group's brackets, goes on with its list of speakers. In
// "OTTO, turning to ANN (softly) and BOB", it goes on with the list of those he turns to.
fn NameGroup.leads_to(self, next: NameGroup) -> Bool {
  is_joined = with_ampersands(@written).trim().ends_with("&")
    or with_ampersands(next.written).trim().starts_with("&")
  is_joined and not @manner.chars.any(c => unicode.is_upper(c))
}

// Some text that's outside brackets, and the directions in brackets that follow it.
data Piece { outside: Text = "", directions: Text = "" }

// Returns a group for each piece, up to the last that names a speaker.
fn read_groups(pieces: [Piece]) -> List<NameGroup> {
  var groups = List<NameGroup>()
  for index, piece in pieces {
    // A last "and" only joins names if one follows, so "Ann and (he bows) her mother:" has none.
    is_before_name =
      pieces.get(index + 1) is some(next) and not words.begins_small(next.outside.trim())
    outside = if is_before_name { piece.outside[..] } else { piece.outside.trim_end() }
    group = read_group(outside) else break
    if groups.last() is some(previous) and not previous.leads_to(group) { break }
    groups.push(group)
  }

  while groups.last() is some(last) and last.names.is_empty() { _ = groups.pop() }
  groups
}

// The text of an opener, which takes up `size` bytes with any colon that ends it.
data Head { pieces: List<Piece>, size: Size, ends_at_colon: Bool }

// Returns what comes before the first colon or bracket, if the first line of `text` has one.
fn before_colon_or_bracket(text: Str) -> Str? {
  at = try text.find_in(ascii_set(":([\n"))
  if text[at] == '\n' { none } else { text[..at] }
}

// A head ends at the first colon that's outside brackets, and may only run over a line's end inside
// them. If the line's only colon is in a direction, the head is just its first piece's text.
fn find_head(text: Str) -> Head? {
  var pieces = List<Piece>(), piece = Piece {}, depth: Size = 0
  for (at, c) in unicode.char_indices(text) {
    if depth > 0 or brackets.is_opening(c) {
      piece.directions.push_char(c)
      depth = brackets.depth_after(c, depth)
      continue
    }

    if c == '\n' { break }
    if c == ':' {
      pieces.push(piece)
      return Head { pieces, size: at + 1, ends_at_colon: true }
    }

    if not (c.is_space() or piece.directions.is_empty()) {
      pieces.push(replace(edit piece, Piece { outside: " " }))
    }

    piece.outside.push_char(c)
  }

  if not text.cut('\n').0.contains(":") { return none }
  outside = try before_colon_or_bracket(text)
  Head { pieces: [Piece { outside }], size: outside.size, ends_at_colon: false }
}

// The words that follow the last speaker's direction, as "to ANN" does in "OTTO (aside) to ANN:".
fn Head.more_words(self, groups: [NameGroup]) -> Text? {
  if groups.size == @pieces.size { return none }
  more = @pieces[groups.size..].map(piece => piece.outside).join("").trim()
  if words.letters_of(more).is_empty() { none } else { more }
}

// Nothing before the colon is spoken, so all but the names is put in brackets.
fn Head.directions(self, groups: [NameGroup]) -> Text {
  var directions = ""
  for index, piece in @pieces {
    if groups.get(index) is some(group) and not group.manner.is_empty() {
      directions.add("({group.manner})")
    }

    directions.add(piece.directions)
  }

  if @more_words(groups) is some(more) { directions.add("({more})") }
  directions
}

// Where forms are combined, it's the first in the table, whose rules are the strictest.
fn Head.form(self, groups: [NameGroup], follows_direction: Bool) -> Form {
  if groups.any(group => not group.manner.is_empty()) { return :comma }
  if not @ends_at_colon { return :colon_in_direction }
  if follows_direction { return :after_direction }
  if @more_words(groups) is not none { return :more_words }
  if @pieces.any(piece => piece.directions.contains("\n")) { return :wrapped }
  has_long_name = groups.any(group => {
    group.names.any(name => not (is_likely_name(name) or is_mostly_capitals(name)))
  })

  if has_long_name { :long_name } else { :usual }
}

// Reads the opener at the start of `text`, which may run on to the end of the script.
pub fn read(text: Str, follows_direction: Bool) -> Opener? {
  first = try read_group((try before_colon_or_bracket(text)).trim())
  if first.names.is_empty() { return none }
  head = try find_head(text)

  // Most heads have no brackets, and needn't be read twice.
  has_brackets = not head.pieces[0].directions.is_empty()
  groups: List<NameGroup> = if has_brackets { read_groups(head.pieces) } else { [first] }
  names = groups.flat_map(group => group.names)
  if names.is_empty() { return none }

  // "Otto, listen: no" is a sentence, and so is "OTTO, go (I said: now) away."
  form = head.form(groups, follows_direction)
  if form is :comma and not (head.ends_at_colon and names.all(name => is_mostly_capitals(name))) {
    return none
  }

  label = groups.map(group => group.written.trim()).join(" ")
  Opener { label, names, directions: head.directions(groups), size: head.size, form }
}
