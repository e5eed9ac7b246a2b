// A play, and how it's read from plain text.
import unicode
import ./brackets
import ./cleaning
import ./reading/headings { Heading }
import ./wording { Wording }
import ./words { Prose, Word }

// A position in a script's `roles`.
pub type Role = Size

pub type Speech {
  // The speaker as the script writes it, such as "MABEL & OTTO".
  pub label: Text,
  pub speakers: List<Role>,
  pub readonly words: List<Word>,
  pub readonly wording: Wording,
  pub closing_direction: Text,
  // A position in the script's `scenes`.
  pub scene: Size,
  pub line_number: Int,
}
  // What he has to type comes from the words that are shown.
  claim @words.size > 0 and @wording.is_of(@words)

pub fn Speech.new(
  take label: Text,
  take speakers: List<Role>,
  take prose: Prose,
  scene: Size,
  line_number: Int,
) -> Speech {
  require prose.words.size > 0

  Prose { words: spoken, closing_direction } = take prose
  wording = Wording.of(spoken)
  Speech { label, speakers, words: spoken, wording, closing_direction, scene, line_number }
}

// A scene has the script's speeches from `first` up to `end`, and there's at least one.
pub data Scene { title: Text, setting: Text, first: Size, end: Size }

pub type Script {
  pub readonly roles: List<Text>,
  pub readonly scenes: List<Scene>,
  pub readonly speeches: List<Speech>,
}
  claim divides(@scenes, @speeches, @speeches.size)
  claim have_different_titles(@scenes)

// In a drill, the title may be all that tells him which speech a cue calls for.
pub spec fn have_different_titles(scenes: [Scene]) -> Bool {
  every later in 0..scenes.size {
    every earlier in 0..later { scenes[earlier].title != scenes[later].title }
  }
}

// **One scene each.** The scenes divide the first `end` speeches among them. Each of those speeches
// is in the scene that it names, and no scene has any other.
pub spec fn divides(scenes: [Scene], speeches: [Speech], end: Int) -> Bool {
  0 <= end <= speeches.size
    and (every index in 0..end {
      speeches[index].scene < scenes.size
        and scenes[speeches[index].scene].first <= index < scenes[speeches[index].scene].end
    })
    and (every number, scene in scenes {
      scene.first < scene.end <= end
        and every index in scene.first..scene.end { speeches[index].scene == number }
    })
}

pub type Problem = no_speeches | unclosed_bracket(line_number: Int)

pub Problem is Shown {
  fn text(self) -> LogLine {
    match self {
      :no_speeches => "it has no speeches. Begin each with a name and a colon, as in OTTO: Hello."
      :unclosed_bracket(line_number) => "a bracket on line {line_number} isn't closed"
    }
  }
}

// Turkish pairs I with ı and İ with i, so for a name's case not to matter, all four are the same.
// So are the characters that are typed for an apostrophe, and all dashes and hyphens.
fn role_key(name: Str) -> Text {
  visible = cleaning.visible_text(name)
  var key = ""
  for c in unicode.name_key(visible).replace("ı", "i").replace("i\u{307}", "i").chars {
    key.push_char(match c {
      '’' | '‘' | 'ʼ' | 'ʻ' => '\''
      _ if words.is_dash_or_hyphen(c) => '-'
      else => c
    })
  }

  key
}

pub fn Script.find_role(self, name: Str) -> Role? {
  key = role_key(name)
  @roles.find_where(role => role_key(role) == key)
}

// The names and directions that may begin a speech, up to its colon.
data Opener {
  label: Text,
  names: List<Text>,
  directions: Text,
  // How many bytes of the script it takes up.
  size: Size,
  // It's a line's start, with only names and bracketed directions before a colon on that line.
  is_exact: Bool,
  // A comma sets off its direction, as in "OTTO, rising:".
  has_comma: Bool = false,
}

// Otherwise it may be a sentence, such as "I (she sighs) tell you this: no" or "I tell you once
// more: no", and only begins a speech if its names count from other lines.
fn Opener.brings_in_names(self) -> Bool {
  @is_exact and @names.all(name => is_plain(name) or is_mostly_capitals(name))
}

fn Opener.is_among(self, keys: Set<Text>) -> Bool { @names.all(name => keys.has(role_key(name))) }

const max_name_words = 4

fn is_name(text: Str) -> Bool {
  first = text.chars.first() else return false
  not unicode.is_lower(first)
    and text.chars.any(c => unicode.is_letter(c))
    and not text.chars.any(c => c is '!' | '?' | ';' | '"' or brackets.is_opening(c))
}

// Whether this could be a name in any script.
fn is_plain(text: Str) -> Bool {
  is_in_capitals(text) or text.words().count() <= max_name_words
}

fn is_in_capitals(text: Str) -> Bool { not text.chars.any(c => unicode.is_lower(c)) }

fn is_mostly_capitals(text: Str) -> Bool {
  if is_in_capitals(text) { return true }
  chars = text.char_list()
  chars.count(c => unicode.is_upper(c)) > chars.count(c => unicode.is_lower(c))
}

// Puts `&` for each of the other ways of joining two names.
fn with_ampersands(text: Str) -> Text {
  spaced = text.replace("\t", " ")
  spaced.replace(" and ", "&").replace(" AND ", "&").replace("/", "&").replace(",", "&")
}

fn read_names(text: Str) -> List<Text>? {
  names = with_ampersands(text)
    .split('&')
    .map(name => name.words().list().join(" "))
    .filter(name => not name.is_empty())
  if names.all(name => is_name(name)) { names } else { none }
}

// In "OTTO & ANN, rising", the names are written as "OTTO & ANN", and `manner` is "rising".
data Label { written: Text, names: List<Text>, manner: Text }

fn read_label(text: Str) -> Label? {
  var names = List<Text>()
  parts = text.split(',').list()
  for index, part in parts {
    if read_names(part) is some(more) {
      names.append(more)
      continue
    }

    manner = parts[index..].join(",").trim()
    if not words.begins_small(manner) { return none }
    return Label { written: parts[..index].join(","), names, manner }
  }

  Label { written: text, names, manner: "" }
}

// Whether `next`, which follows this label's brackets, goes on with its list of speakers. In
// "OTTO, turning to ANN (softly) and BOB", it goes on with the list of those he turns to.
fn Label.leads_to(self, next: Label) -> Bool {
  is_joined = with_ampersands(@written).trim().ends_with("&")
    or with_ampersands(next.written).trim().starts_with("&")
  is_joined and not @manner.chars.any(c => unicode.is_upper(c))
}

// Some text that's outside brackets, and the directions in brackets that follow it.
data Piece { outside: Text = "", directions: Text = "" }

// Returns the pieces up to the first colon that's outside brackets, and what follows that. They may
// only run over a line's end inside brackets.
fn cut_head(text: Str) -> (List<Piece>, Str)? {
  var pieces = List<Piece>(), piece = Piece {}, depth: Size = 0
  for (at, c) in unicode.char_indices(text) {
    if depth > 0 or brackets.is_opening(c) {
      piece.directions.push_char(c)
      depth = brackets.depth_after(c, depth)
      continue
    }

    if c == ':' { return (pieces + [piece], text[at + 1..]) }
    if c == '\n' { return none }
    if not (c.is_space() or piece.directions.is_empty()) {
      pieces.push(replace(edit piece, Piece { outside: " " }))
    }

    piece.outside.push_char(c)
  }

  none
}

// Returns what comes before the first colon or bracket, if the first line of `text` has one.
fn before_manner(text: Str) -> Str? {
  at = try text.find_in(ascii_set(":([\n"))
  if text[at] == '\n' { none } else { text[..at] }
}

// Returns a label for each piece, up to the last that names a speaker.
fn read_labels(pieces: [Piece]) -> List<Label> {
  var labels = List<Label>()
  for index, piece in pieces {
    // A last "and" only joins names if one follows, so "Ann and (he bows) her mother:" has none.
    is_before_name =
      pieces.get(index + 1) is some(next) and not words.begins_small(next.outside.trim())
    outside = if is_before_name { piece.outside[..] } else { piece.outside.trim_end() }
    label = read_label(outside) else break
    if labels.last() is some(previous) and not previous.leads_to(label) { break }
    labels.push(label)
  }

  while labels.last() is some(last) and last.names.is_empty() { _ = labels.pop() }
  labels
}

// Reads the speakers and directions of an opener that takes up `size` bytes.
fn read_head(pieces: [Piece], size: Size) -> Opener? {
  labels = read_labels(pieces)
  names = labels.flat_map(label => label.names)
  if names.is_empty() { return none }

  // "Otto, listen: no" is a sentence.
  has_comma = labels.any(label => not label.manner.is_empty())
  if has_comma and not names.all(name => is_mostly_capitals(name)) { return none }

  var directions = ""
  for index, piece in pieces {
    if labels.get(index) is some(label) and not label.manner.is_empty() {
      directions.add("({label.manner})")
    }

    directions.add(piece.directions)
  }

  // In "OTTO (aside) to MABEL: Hello", nothing before the colon is spoken.
  more = pieces[labels.size..].map(piece => piece.outside).join("").trim()
  has_more = not words.letters_of(more).is_empty()
  if has_more { directions.add("({more})") }

  label = labels.map(label => label.written.trim()).join(" ")
  is_exact = not (has_comma or has_more or directions.contains("\n"))
  Opener { label, names, directions, size, is_exact, has_comma }
}

// Reads "OTTO:", "OTTO, rising:" or "OTTO (aside) & MABEL:" at the start of `text`.
fn read_opener(text: Str) -> Opener? {
  written = try before_manner(text)
  first = try read_label(written.trim())
  if first.names.is_empty() { return none }

  // Most lines have only names before their colon, and needn't be read twice.
  if text[written.size] == ':' and first.manner.is_empty() {
    size = written.size + 1
    return Opener { label: first.written, names: first.names, directions: "", size, is_exact: true }
  }

  if cut_head(text) is some((pieces, speech)) { return read_head(pieces, text.size - speech.size) }

  // The line's only colon may be inside a direction, as in "OTTO (to Ann: softly) Hello".
  if not (first.manner.is_empty() and text.cut('\n').0.contains(":")) { return none }
  Opener {
    label: written.trim(),
    names: first.names,
    directions: "",
    size: written.size,
    is_exact: false,
  }
}

// The names on the lines that may begin a speech, and on those of them that have only plain names.
data Names { all: List<Text> = [], plain: List<Text> = [] }

fn names_in(starts: [Start], is_counted: fn(Start) -> Bool) -> Names {
  var names = Names {}
  for start in starts {
    :speech(opener) = start.begins else continue
    if not (is_counted(start) and opener.brings_in_names()) { continue }
    if opener.names.all(name => is_plain(name)) { names.plain.extend(opener.names) }
    names.all.extend(opener.names)
  }

  names
}

// Whether more of the lines that could begin a speech, if all these names counted, are indented.
fn is_mostly_indented(starts: [Start], names: [Text]) -> Bool {
  keys = Set.of(Set.of(names).map(name => role_key(name)))
  var excess = 0
  for start in starts {
    :speech(opener) = start.begins else continue
    if start.is_in_brackets or not (opener.brings_in_names() or opener.is_among(keys)) { continue }
    excess += if start.is_indented { 1 } else { -1 }
  }

  excess > 0
}

// The names that count, and whether an indented line can bring one in.
data Cast { keys: Set<Text>, is_indented: Bool }

fn Cast.admits(self, opener: Opener, is_indented: Bool) -> Bool {
  opener.is_among(@keys) and (@is_indented or not (is_indented and opener.has_comma))
}

// In a script that writes its names in capitals, a line such as "Listen: I won't" is the middle of
// a speech. So there a name only counts if it's written mostly in capitals somewhere. An indented
// line can't bring in a new name either, unless most speeches are indented.
fn find_cast(starts: [Start]) -> Cast {
  unindented = names_in(starts, start => not start.is_indented)
  everywhere = names_in(starts, _ => true)
  is_cast_indented = unindented.plain.is_empty() or is_mostly_indented(starts, everywhere.all)
  names = if is_cast_indented { everywhere } else { unindented }
  capitals = names.all.filter(name => is_mostly_capitals(name))

  // Only names with no small letters can rule out the others, or "Mr. T" would cost "Bob" his part.
  speakers = if names.plain.count(name => is_in_capitals(name)) * 2 >= names.plain.size {
    capitals
  } else if capitals.size * 2 >= names.all.size {
    names.all
  } else {
    names.plain
  }

  Cast { keys: Set.of(speakers.map(name => role_key(name))), is_indented: is_cast_indented }
}

type Beginning = scene(Heading) | speech(Opener)

// `at` is where it begins in the script's visible text.
data Line { text: Str, at: Size, number: Int }

// A heading, or an opener whose names may or may not count. It's the text from `at` up to `end`.
data Start {
  begins: Beginning,
  at: Size,
  end: Size,
  line_number: Int,
  is_indented: Bool,
  is_in_brackets: Bool = false,
}

fn Line.is_indented(self) -> Bool { @text.trim_start().size < @text.size }

fn Start.new(take begins: Beginning, line: Line, column: Size) -> Start {
  at = line.at + column
  size = if begins is :speech(opener) { opener.size } else { line.text.size }
  Start { begins, at, end: at + size, line_number: line.number, is_indented: line.is_indented() }
}

// Returns the spaces and directions that begin a line, before which `open` brackets were open.
fn lead_of(line: Str, open: Size) -> Str {
  var depth = open
  for (at, c) in unicode.char_indices(line) {
    if depth == 0 and not (c is ' ' | '\t' or brackets.is_opening(c)) { return line[..at] }
    depth = brackets.depth_after(c, depth)
  }

  line
}

// Reads the opener that follows a line's lead. `rest` is all of the script from there on.
fn read_after_lead(lead: Str, rest: Str) -> Opener? {
  opener = try read_opener(rest)
  if lead.is_blank() { opener } else { Opener { ..opener, is_exact: false } }
}

// `visible` has been through `normalize` and `visible_text`.
fn find_starts(visible: Str) -> List<Start> {
  var starts = List<Start>(), at: Size = 0, depth: Size = 0
  for index, text in visible.lines() {
    line = Line { text, at, number: index + 1 }
    at += text.size + 1
    if headings.read(text) is some(heading) {
      starts.push(Start.new(:scene(heading), line, 0))
      continue
    }

    // If a line inside a direction begins a speech, the script is refused for an unclosed bracket.
    lead = lead_of(text, depth)
    if depth > 0 and read_opener(lead) is some(opener) and not opener.has_comma {
      starts.push(Start { ..Start.new(:speech(opener), line, 0), is_in_brackets: true })
    }

    // The second line of a wrapped opener, such as "his hat) & ANN:", has only some of its names.
    if read_after_lead(lead, visible[line.at + lead.size..]) is some(opener)
        and not (depth > 0 and with_ampersands(opener.label).starts_with("&")) {
      starts.push(Start.new(:speech(opener), line, lead.size))
    }

    for c in text.chars { depth = brackets.depth_after(c, depth) }
  }

  starts
}

// What has been read so far. The lines since the last name or heading are in `body`.
type Reader {
  roles: List<Text> = [],
  scenes: List<Scene> = [],
  speeches: List<Speech> = [],
  role_by_key: Map<Text, Role> = Map(),
  used_titles: Set<Text> = Set(),
  // How often each title has had to be given a number.
  repeats: Map<Text, Int> = Map(),
  act_title: Text = "",
  // The current scene's whole title, with its act.
  title: Text = "",
  setting: Text = "",
  scene_start: Size = 0,
  opener: Opener? = none,
  body: Text = "",
  // The line on which `body` begins.
  body_line: Int = 1,
}
  claim divides(@scenes, @speeches, @scene_start)
  claim every index in @scene_start..@speeches.size { @speeches[index].scene == @scenes.size }
  claim have_different_titles(@scenes)
  claim every scene in @scenes { @used_titles.has(scene.title) }

fn Reader.role_named(edit self, name: Str) -> Role {
  role = @role_by_key.get_or_insert(role_key(name), @roles.size)
  if role == @roles.size { @roles.push(name) }
  role
}

fn Reader.add_direction(edit self, text: Str) {
  if @speeches.size > @scene_start and edit @speeches.last() is some(previous) {
    words.add_spaced(edit previous.closing_direction, text)
  } else {
    for piece in unicode.words(text) { words.add_spaced(edit @setting, piece) }
  }
}

fn Reader.finish_body(edit self) {
  text = replace(edit @body, "")
  prose = words.split(text) catch e { fail Problem.unclosed_bracket(@body_line + e.line_offset) }
  opener = @opener.take() else return @add_direction(text)

  // There's nothing to type for "OTTO: (nods)", so it can't be an entrance.
  if prose.words.is_empty() {
    return @add_direction("{opener.label} {prose.closing_direction}".trim())
  }

  speakers = opener.names.map(name => @role_named(name))
  @speeches.push(Speech.new(opener.label, speakers, prose, @scenes.size, @body_line))
}

fn Reader.start_speech(edit self, opener: Opener, line_number: Int) {
  @finish_body()
  (@opener, @body, @body_line) = (opener, "{opener.directions} ", line_number)
}

// A scene in which nobody speaks, such as a title page, is left out.
fn Reader.finish_scene(edit self) {
  claim if succeeds { @scene_start == @speeches.size }

  @finish_body()
  setting = replace(edit @setting, "")
  end = @speeches.size
  if end == @scene_start { return }

  written = if @title.is_empty() { "Scene {@scenes.size + 1}" } else { @title }
  var title = written
  while @used_titles.has(title) {
    edit repeats = @repeats.get_or_insert(written, 0)
    repeats += 1
    title = "{written} ({repeats + 1})"
  }

  @used_titles.add(title)
  @scenes.push(Scene { title, setting, first: @scene_start, end })
  @scene_start = end
}

fn Reader.start_scene(edit self, heading: Heading, line_number: Int) {
  @finish_scene()
  @body_line = line_number
  match heading {
    :act(title) => (@act_title, @title) = (title, title)
    :scene(title) => @title = [@act_title, title].filter(part => not part.is_empty()).join(", ")
    :act_and_scene(act, title) => (@act_title, @title) = (act, title)
  }
}

// Names and headings are found in the visible text, and what lies between them is read as it is.
pub fn parse(text: Str) -> Script {
  normal = cleaning.normalize(text)
  starts = find_starts(cleaning.visible_text(normal))
  cast = find_cast(starts)
  var reader = Reader {}, read_to: Size = 0, unread: Str = normal
  for start in starts {
    // The second line of a wrapped opener may look like another, as in "his hat) TO ANN:".
    if start.begins is :speech(opener)
        and (start.end == read_to or not cast.admits(opener, start.is_indented)) {
      continue
    }

    // Anything else that starts inside a wrapped opener is inside its brackets.
    if start.at < read_to { fail Problem.unclosed_bracket(reader.body_line) }

    (body, rest) = cleaning.cut_visible(unread, start.at - read_to)
    reader.body.add(body)
    (read_to, unread) = (start.end, cleaning.cut_visible(rest, start.end - start.at).1)
    match start.begins {
      :scene(heading) => reader.start_scene(heading, start.line_number)
      :speech(opener) => reader.start_speech(opener, start.line_number)
    }
  }

  reader.body.add(unread)
  reader.finish_scene()
  if reader.speeches.is_empty() { fail Problem.no_speeches }
  Script { roles: reader.roles, scenes: reader.scenes, speeches: reader.speeches }
}
