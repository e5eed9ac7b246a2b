// Reads a line that begins an act or a scene.
import unicode
import ../brackets
import ../words

// In `act_and_scene`, `act` is just the act and its number, such as "ACT II".
pub type Heading = act(Text) | scene(Text) | act_and_scene(act: Text, title: Text)

const units = ["one", "two", "three", "four", "five", "six", "seven", "eight", "nine"]

const teens = [
  "ten", "eleven", "twelve", "thirteen", "fourteen", "fifteen", "sixteen", "seventeen", "eighteen",
  "nineteen",
]

const tens = ["twenty", "thirty", "forty", "fifty", "sixty", "seventy", "eighty", "ninety"]

const roman_tens = ["", "x", "xx", "xxx", "xxxx", "xl", "l", "lx", "lxx", "lxxx"]
const roman_units = ["", "i", "ii", "iii", "iiii", "iv", "v", "vi", "vii", "viii", "viiii", "ix"]

// `word` is in small letters. "ill" isn't a numeral, though it has only a numeral's letters.
fn is_numeral(word: Str) -> Bool {
  not word.is_empty()
    and (word.bytes.all(b => b.is_digit())
      or roman_tens.any(start => word.strip_prefix(start) is some(rest) and roman_units.has(rest)))
}

fn is_separator(c: Char) -> Bool { c is ',' | '.' | ':' or words.is_dash_or_hyphen(c) }

fn skip_spaces(text: Str) -> Str { unicode.split_prefix_where(text, c => c.is_space()).1 }

// Returns the word at the very start of `text`, in small letters, and what follows it.
fn cut_word(text: Str) -> (Text, Str) {
  (word, rest) = unicode.split_prefix_where(text, c => unicode.is_letter(c) or c.is_digit())
  (word.lower_ascii(), rest)
}

// Returns the spaces and marks that may part an act from its scene, and what follows them.
fn cut_parting(text: Str) -> (Str, Str) {
  unicode.split_prefix_where(text, c => c.is_space() or is_separator(c) or c == ';')
}

// If `text` goes on with a number such as "twenty", as "-one" does, returns what follows.
fn after_unit(text: Str, kind: Str) -> Str? {
  mark = try text.chars.first()
  is_marked = words.is_dash_or_hyphen(mark)
  (unit, rest) = cut_word(if is_marked { text[mark.utf8_size()..] } else { skip_spaces(text) })
  if not units.has(unit) { return none }

  // A dash sets off a name in "Scene twenty—one day on", but not in "ACT TWENTY–ONE SCENE 2".
  is_before_scene = kind == "act" and after_number(cut_parting(rest).1, "scene") is not none
  if words.is_dash(mark) and not is_before_scene { none } else { rest }
}

// What follows a heading's number. `is_compound` says that the number only begins a longer word,
// as in "Act two-faced".
data Tail { text: Str, is_compound: Bool = false }

// If `text` begins with `kind` and a number, as in "Scene twenty-one", returns what follows.
fn after_number(text: Str, kind: Str) -> Tail? {
  (word, after_word) = cut_word(text)
  if word != kind { return none }
  (number, after) = cut_word(skip_spaces(after_word))
  if is_numeral(number) { return Tail { text: after } }
  if not (units.has(number) or teens.has(number) or tens.has(number)) { return none }

  rest = if tens.has(number) { after_unit(after, kind) else after } else { after }
  is_compound = rest.chars.first() is some(mark)
    and words.is_hyphen(mark)
    and words.begins_small(rest[mark.utf8_size()..])
  Tail { text: rest, is_compound }
}

// A heading ends at its number, or has a mark before its name. A sentence runs straight on.
fn Tail.is_set_off(self) -> Bool {
  next = skip_spaces(@text).chars.first() else return true
  not @is_compound and (is_separator(next) or brackets.is_opening(next))
}

// Accepts "ACT II", "Scene 3. A heath" and "ACT 1 SCENE 2", but not "Act one more time".
fn read_numbered(line: Str) -> Heading? {
  if line.starts_with("act") or line.starts_with("scene") { return none }
  if after_number(line, "scene") is some(tail) and tail.is_set_off() { return :scene(line.trim()) }
  after_act = try after_number(line, "act")
  if after_act.is_compound { return none }
  (parting, scene) = cut_parting(after_act.text)
  after_scene = after_number(scene, "scene")
    else return if after_act.is_set_off() { :act(line.trim()) } else { none }

  // The comma makes a heading of "ACT I, SCENE 2 continued", but not "Act one, scene two was dull".
  is_sentence = scene.starts_with("scene")
    and (after_scene.is_compound or words.begins_small(skip_spaces(after_scene.text)))
  if is_sentence or (parting.is_blank() and not after_scene.is_set_off()) { return none }
  :act_and_scene(line.trim_suffix(after_act.text), line.trim())
}

pub fn read(line: Str) -> Heading? {
  after_sign = line.strip_prefix("#") else return read_numbered(line)

  // "#1 FAN: Hooray" and "#blessed" aren't headings.
  if after_sign.chars.first() is some(c) and (c.is_digit() or unicode.is_lower(c)) { return none }
  title = line.trim_chars("#").trim()
  if read_numbered(title) is some(heading) and heading is :act_and_scene(_, _) { return heading }
  if line.starts_with("##") { :scene(title) } else { :act(title) }
}
