// A play, and how it's read from likely text.
import unicode
import ./brackets
import ./cleaning
import ./reading/headings { Heading }
import ./reading/openers { Opener }
import ./wording { Wording }
import ./words { Prose, Word }

// A position in a script's `roles`.
pub type Role = Size

pub type Speech {
  // The speaker as the script writes it, such as "MABEL & OTTO".
  pub label: Text,
  pub speakers: List<Role>,
  pub readonly words: List<Word>,
  pub readonly wording: Wording,
  pub closing_direction: Text,
  // A position in the script's `scenes`.
  pub scene: Size,
  pub line_number: Int,
}
  // What he has to type comes from the words that are shown.
  claim @words.size > 0 and @wording.is_of(@words)

pub fn Speech.new(
  take label: Text,
  take speakers: List<Role>,
  take prose: Prose,
  scene: Size,
  line_number: Int,
) -> Speech {
  require prose.words.size > 0

  Prose { words: spoken, closing_direction } = take prose
  wording = Wording.of(spoken)
  Speech { label, speakers, words: spoken, wording, closing_direction, scene, line_number }
}

// A scene has the script's speeches from `first` up to `end`, and there's at least one.
pub data Scene { title: Text, setting: Text, first: Size, end: Size }

pub type Script {
  pub readonly roles: List<Text>,
  pub readonly scenes: List<Scene>,
  pub readonly speeches: List<Speech>,
}
  claim divides(@scenes, @speeches, @speeches.size)
  claim have_different_titles(@scenes)

// In a drill, the title may be all that tells him which speech a cue calls for.
pub spec fn have_different_titles(scenes: [Scene]) -> Bool {
  every later in 0..scenes.size {
    every earlier in 0..later { scenes[earlier].title != scenes[later].title }
  }
}

// **One scene each.** The scenes divide the first `end` speeches among them. Each of those speeches
// is in the scene that it names, and no scene has any other.
pub spec fn divides(scenes: [Scene], speeches: [Speech], end: Int) -> Bool {
  0 <= end <= speeches.size
    and (every index in 0..end {
      speeches[index].scene < scenes.size
        and scenes[speeches[index].scene].first <= index < scenes[speeches[index].scene].end
    })
    and (every number, scene in scenes {
      scene.first < scene.end <= end
        and every index in scene.first..scene.end { speeches[index].scene == number }
    })
}

pub type Problem = no_speeches | unclosed_bracket(line_number: Int)

pub Problem is Shown {
  fn text(self) -> LogLine {
    match self {
      :no_speeches => "it has no speeches. Begin each with a name and a colon, as in OTTO: Hello."
      :unclosed_bracket(line_number) => "a bracket on line {line_number} isn't closed"
    }
  }
}

// Turkish pairs I with ı and İ with i, so for a name's case not to matter, all four are the same.
// So are the characters that are typed for an apostrophe, and all dashes and hyphens.
fn role_key(name: Str) -> Text {
  visible = cleaning.visible_text(name)
  var key = ""
  for c in unicode.name_key(visible).replace("ı", "i").replace("i\u{307}", "i").chars {
    key.push_char(match c {
      '’' | '‘' | 'ʼ' | 'ʻ' => '\''
      _ if words.is_dash_or_hyphen(c) => '-'
      else => c
    })
  }

  key
}

pub fn Script.find_role(self, name: Str) -> Role? {
  key = role_key(name)
  @roles.find_where(role => role_key(role) == key)
}

fn is_among(names: [Text], keys: Set<Text>) -> Bool { names.all(name => keys.has(role_key(name))) }

// The names on the lines that may begin a speech, and on those of them that have only likely names.
data Names { all: List<Text> = [], likely: List<Text> = [] }

fn names_in(starts: [Start], is_counted: fn(Start) -> Bool) -> Names {
  var names = Names {}
  for start in starts {
    :speech(opener) = start.begins else continue
    if not (is_counted(start) and opener.form.brings_in_names) { continue }
    if opener.names.all(name => openers.is_likely_name(name)) { names.likely.extend(opener.names) }
    names.all.extend(opener.names)
  }

  names
}

// Whether more of the lines that could begin a speech, if all these names counted, are indented.
fn is_mostly_indented(starts: [Start], names: [Text]) -> Bool {
  keys = Set.of(Set.of(names).map(name => role_key(name)))
  var excess = 0
  for start in starts {
    :speech(opener) = start.begins else continue
    if start.is_in_brackets or not (opener.form.brings_in_names or is_among(opener.names, keys)) {
      continue
    }

    excess += if start.is_indented { 1 } else { -1 }
  }

  excess > 0
}

// The names that count, and whether an indented line can bring one in.
data Cast { keys: Set<Text>, is_indented: Bool }

fn Cast.admits(self, opener: Opener, is_indented: Bool) -> Bool {
  is_among(opener.names, @keys) and (@is_indented or not is_indented or opener.form.may_be_indented)
}

// In a script that writes its names in capitals, a line such as "Listen: I won't" is the middle of
// a speech. So there a name only counts if it's written mostly in capitals somewhere. An indented
// line can't bring in a new name either, unless most speeches are indented.
fn find_cast(starts: [Start]) -> Cast {
  unindented = names_in(starts, start => not start.is_indented)
  everywhere = names_in(starts, _ => true)
  is_cast_indented = unindented.likely.is_empty() or is_mostly_indented(starts, everywhere.all)
  names = if is_cast_indented { everywhere } else { unindented }
  capitals = names.all.filter(name => openers.is_mostly_capitals(name))

  // Only names with no small letters can rule out the others, or "Mr. T" would cost "Bob" his part.
  speakers = if names.likely.count(name => openers.is_in_capitals(name)) * 2 >= names.likely.size {
    capitals
  } else if capitals.size * 2 >= names.all.size {
    names.all
  } else {
    names.likely
  }

  Cast { keys: Set.of(speakers.map(name => role_key(name))), is_indented: is_cast_indented }
}

type Beginning = scene(Heading) | speech(Opener)

// `at` is where it begins in the script's visible text.
data Line { text: Str, at: Size, number: Int }

// A heading, or an opener whose names may or may not count. It's the text from `at` up to `end`.
data Start {
  begins: Beginning,
  at: Size,
  end: Size,
  line_number: Int,
  is_indented: Bool,
  is_in_brackets: Bool = false,
}

fn Line.is_indented(self) -> Bool { @text.trim_start().size < @text.size }

fn Start.new(take begins: Beginning, line: Line, column: Size) -> Start {
  at = line.at + column
  size = if begins is :speech(opener) { opener.size } else { line.text.size }
  Start { begins, at, end: at + size, line_number: line.number, is_indented: line.is_indented() }
}

// Returns the spaces and directions that begin a line, before which `open` brackets were open.
fn lead_of(line: Str, open: Size) -> Str {
  var depth = open
  for (at, c) in unicode.char_indices(line) {
    if depth == 0 and not (c is ' ' | '\t' or brackets.is_opening(c)) { return line[..at] }
    depth = brackets.depth_after(c, depth)
  }

  line
}

// `visible` has been through `normalize` and `visible_text`.
fn find_starts(visible: Str) -> List<Start> {
  var starts = List<Start>(), at: Size = 0, depth: Size = 0
  for index, text in visible.lines() {
    line = Line { text, at, number: index + 1 }
    at += text.size + 1
    if headings.read(text) is some(heading) {
      starts.push(Start.new(:scene(heading), line, 0))
      continue
    }

    // If a line inside a direction begins a speech, the script is refused for an unclosed bracket.
    lead = lead_of(text, depth)
    if depth > 0
        and openers.read(lead, follows_direction: false) is some(opener)
        and opener.form.may_be_in_brackets {
      starts.push(Start { ..Start.new(:speech(opener), line, 0), is_in_brackets: true })
    }

    // The second line of a wrapped opener, such as "his hat) & ANN:", has only some of its names.
    if openers.read(visible[line.at + lead.size..], not lead.is_blank()) is some(opener)
        and not (depth > 0 and opener.begins_with_join()) {
      starts.push(Start.new(:speech(opener), line, lead.size))
    }

    for c in text.chars { depth = brackets.depth_after(c, depth) }
  }

  starts
}

// What has been read so far. The lines since the last name or heading are in `body`.
type Reader {
  roles: List<Text> = [],
  scenes: List<Scene> = [],
  speeches: List<Speech> = [],
  role_by_key: Map<Text, Role> = Map(),
  used_titles: Set<Text> = Set(),
  // How often each title has had to be given a number.
  repeats: Map<Text, Int> = Map(),
  act_title: Text = "",
  // The current scene's whole title, with its act.
  title: Text = "",
  setting: Text = "",
  scene_start: Size = 0,
  opener: Opener? = none,
  body: Text = "",
  // The line on which `body` begins.
  body_line: Int = 1,
}
  claim divides(@scenes, @speeches, @scene_start)
  claim every index in @scene_start..@speeches.size { @speeches[index].scene == @scenes.size }
  claim have_different_titles(@scenes)
  claim every scene in @scenes { @used_titles.has(scene.title) }

fn Reader.role_named(edit self, name: Str) -> Role {
  role = @role_by_key.get_or_insert(role_key(name), @roles.size)
  if role == @roles.size { @roles.push(name) }
  role
}

fn Reader.add_direction(edit self, text: Str) {
  if @speeches.size > @scene_start and edit @speeches.last() is some(previous) {
    words.add_spaced(edit previous.closing_direction, text)
  } else {
    for piece in unicode.words(text) { words.add_spaced(edit @setting, piece) }
  }
}

fn Reader.finish_body(edit self) {
  text = replace(edit @body, "")
  prose = words.split(text) catch e { fail Problem.unclosed_bracket(@body_line + e.line_offset) }
  opener = @opener.take() else return @add_direction(text)

  // There's nothing to type for "OTTO: (nods)", so it can't be an entrance.
  if prose.words.is_empty() {
    return @add_direction("{opener.label} {prose.closing_direction}".trim())
  }

  speakers = opener.names.map(name => @role_named(name))
  @speeches.push(Speech.new(opener.label, speakers, prose, @scenes.size, @body_line))
}

fn Reader.start_speech(edit self, opener: Opener, line_number: Int) {
  @finish_body()
  (@opener, @body, @body_line) = (opener, "{opener.directions} ", line_number)
}

// A scene in which nobody speaks, such as a title page, is left out.
fn Reader.finish_scene(edit self) {
  claim if succeeds { @scene_start == @speeches.size }

  @finish_body()
  setting = replace(edit @setting, "")
  end = @speeches.size
  if end == @scene_start { return }

  written = if @title.is_empty() { "Scene {@scenes.size + 1}" } else { @title }
  var title = written
  while @used_titles.has(title) {
    edit repeats = @repeats.get_or_insert(written, 0)
    repeats += 1
    title = "{written} ({repeats + 1})"
  }

  @used_titles.add(title)
  @scenes.push(Scene { title, setting, first: @scene_start, end })
  @scene_start = end
}

fn Reader.start_scene(edit self, heading: Heading, line_number: Int) {
  @finish_scene()
  @body_line = line_number
  match heading {
    :act(title) => (@act_title, @title) = (title, title)
    :scene(title) => @title = [@act_title, title].filter(part => not part.is_empty()).join(", ")
    :act_and_scene(act, title) => (@act_title, @title) = (act, title)
  }
}

// Names and headings are found in the visible text, and what lies between them is read as it is.
pub fn parse(text: Str) -> Script {
  normal = cleaning.normalize(text)
  starts = find_starts(cleaning.visible_text(normal))
  cast = find_cast(starts)
  var reader = Reader {}, read_to: Size = 0, unread: Str = normal
  for start in starts {
    // The second line of a wrapped opener may look like another, as in "his hat) TO ANN:".
    if start.begins is :speech(opener)
        and (start.end == read_to or not cast.admits(opener, start.is_indented)) {
      continue
    }

    // Anything else that starts inside a wrapped opener is inside its brackets.
    if start.at < read_to { fail Problem.unclosed_bracket(reader.body_line) }

    (body, rest) = cleaning.cut_visible(unread, start.at - read_to)
    reader.body.add(body)
    (read_to, unread) = (start.end, cleaning.cut_visible(rest, start.end - start.at).1)
    match start.begins {
      :scene(heading) => reader.start_scene(heading, start.line_number)
      :speech(opener) => reader.start_speech(opener, start.line_number)
    }
  }

  reader.body.add(unread)
  reader.finish_scene()
  if reader.speeches.is_empty() { fail Problem.no_speeches }
  Script { roles: reader.roles, scenes: reader.scenes, speeches: reader.speeches }
}
