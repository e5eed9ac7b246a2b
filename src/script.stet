// A play, and how it's read from plain text.
import unicode

// A position in a script's `roles`.
pub type Role = Size

pub data Speech {
  // The speaker as the script writes it, such as "MABEL & OTTO".
  label: Text,
  speakers: List<Role>,
  text: Text,
  line_number: Int,
}

pub data Script { roles: List<Text> = [], speeches: List<Speech> = [] }

pub type Problem = no_speeches

pub Problem is Shown {
  fn text(self) -> LogLine {
    match self {
      :no_speeches => "it has no speeches. Begin each with a name and a colon, as in OTTO: Hello."
    }
  }
}

pub fn Script.find_role(self, name: Str) -> Role? {
  key = unicode.name_key(name)
  @roles.find_where(role => unicode.name_key(role) == key)
}

// The start of a line that may begin a speech, and the rest of that line.
data Opener { label: Text, names: List<Text>, rest: Text }

const max_name_words = 4

fn is_name(text: Str) -> Bool {
  first = text.chars.first() else return false
  not unicode.is_lower(first)
    and text.chars.any(c => unicode.is_letter(c))
    and not text.chars.any(c => c is '!' | '?' | ';' | '"' | '(' | '[')
    and text.words().count() <= max_name_words
}

fn is_in_capitals(text: Str) -> Bool { not text.chars.any(c => unicode.is_lower(c)) }

fn split_names(label: Str) -> List<Text> {
  joined = label.replace(" and ", "&").replace(" AND ", "&").replace("/", "&").replace(",", "&")
  joined.split('&').map(name => name.words().list().join(" ")).filter(name => not name.is_empty())
}

// Reads "OTTO: Hello" or "OTTO (aside): Hello". An indented line never begins a speech.
fn read_opener(line: Str) -> Opener? {
  if line.trim_start().size != line.size { return none }
  (head, some(rest)) = line.cut(':') else return none
  manner_at = head.find_in(ascii_set("([")) else head.size
  label = head[..manner_at].trim()
  names = split_names(label)
  if names.is_empty() or not names.all(name => is_name(name)) { return none }
  Opener { label, names, rest: "{head[manner_at..]} {rest}" }
}

// In a script that writes its names in capitals, a line such as "Listen: I won't" is the middle of
// a speech. So there a name only counts if it's written in capitals somewhere.
fn speaker_keys(lines: [Str]) -> Set<Text> {
  names = lines.filter_map(line => read_opener(line)).flat_map(opener => opener.names)
  capitals = names.filter(name => is_in_capitals(name))
  speakers = if capitals.size * 2 >= names.size { capitals } else { names }
  Set.of(speakers.map(name => unicode.name_key(name)))
}

// What has been read so far. The lines since the last name are in `body`.
type Reader {
  script: Script = Script {},
  role_by_key: Map<Text, Role> = Map(),
  opener: Opener? = none,
  body: Text = "",
  body_line: Int = 1,
}

fn Reader.role_named(edit self, name: Str) -> Role {
  role = @role_by_key.get_or_insert(unicode.name_key(name), @script.roles.size)
  if role == @script.roles.size { @script.roles.push(name) }
  role
}

fn Reader.finish_body(edit self) {
  text = replace(edit @body, "")
  opener = @opener.take() else return
  speakers = opener.names.map(name => @role_named(name))
  @script.speeches.push(Speech { label: opener.label, speakers, text, line_number: @body_line })
}

fn Reader.start_speech(edit self, opener: Opener, line_number: Int) {
  @finish_body()
  (@opener, @body, @body_line) = (opener, opener.rest, line_number)
}

pub fn parse(text: Str) -> Script {
  lines = text.trim_prefix("\u{feff}").lines()
  speakers = speaker_keys(lines)
  var reader = Reader {}
  for index, line in lines {
    if read_opener(line) is some(opener)
        and opener.names.all(name => speakers.has(unicode.name_key(name))) {
      reader.start_speech(opener, index + 1)
    } else {
      reader.body.add("\n{line}")
    }
  }

  reader.finish_body()
  if reader.script.speeches.is_empty() { fail Problem.no_speeches }
  reader.script
}
