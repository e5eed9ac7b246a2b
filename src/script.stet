// A play, and how it's read from likely text.
import unicode
import ./cleaning
import ./reading/cast { Cast }
import ./reading/headings { Heading }
import ./reading/openers { Opener }
import ./reading/starts
import ./wording { Wording }
import ./words { Prose, Word }

// A position in a script's `roles`.
pub type Role = Size

pub type Speech {
  // The speaker as the script writes it, such as "MABEL & OTTO".
  pub label: Text,
  pub speakers: List<Role>,
  pub readonly words: List<Word>,
  pub readonly wording: Wording,
  pub closing_direction: Text,
  // A position in the script's `scenes`.
  pub scene: Size,
  pub line_number: Int,
}
  // What he has to type comes from the words that are shown.
  claim @words.size > 0 and @wording.is_of(@words)

pub fn Speech.new(
  take label: Text,
  take speakers: List<Role>,
  take prose: Prose,
  scene: Size,
  line_number: Int,
) -> Speech {
  require prose.words.size > 0

  Prose { words: spoken, closing_direction } = take prose
  wording = Wording.of(spoken)
  Speech { label, speakers, words: spoken, wording, closing_direction, scene, line_number }
}

// A scene has the script's speeches from `first` up to `end`, and there's at least one.
pub data Scene { title: Text, setting: Text, first: Size, end: Size }

pub type Script {
  pub readonly roles: List<Text>,
  pub readonly scenes: List<Scene>,
  pub readonly speeches: List<Speech>,
}
  claim divides(@scenes, @speeches, @speeches.size)
  claim have_different_titles(@scenes)

// In a drill, the title may be all that tells him which speech a cue calls for.
pub spec fn have_different_titles(scenes: [Scene]) -> Bool {
  every later in 0..scenes.size {
    every earlier in 0..later { scenes[earlier].title != scenes[later].title }
  }
}

// **One scene each.** The scenes divide the first `end` speeches among them. Each of those speeches
// is in the scene that it names, and no scene has any other.
pub spec fn divides(scenes: [Scene], speeches: [Speech], end: Int) -> Bool {
  0 <= end <= speeches.size
    and (every index in 0..end {
      speeches[index].scene < scenes.size
        and scenes[speeches[index].scene].first <= index < scenes[speeches[index].scene].end
    })
    and (every number, scene in scenes {
      scene.first < scene.end <= end
        and every index in scene.first..scene.end { speeches[index].scene == number }
    })
}

pub type Problem = no_speeches | unclosed_bracket(line_number: Int)

pub Problem is Shown {
  fn text(self) -> LogLine {
    match self {
      :no_speeches => "it has no speeches. Begin each with a name and a colon, as in OTTO: Hello."
      :unclosed_bracket(line_number) => "a bracket on line {line_number} isn't closed"
    }
  }
}

// Turkish pairs I with ı and İ with i, so for a name's case not to matter, all four are the same.
// So are the characters that are typed for an apostrophe, and all dashes and hyphens.
pub fn role_key(name: Str) -> Text {
  visible = cleaning.visible_text(name)
  var key = ""
  for c in unicode.name_key(visible).replace("ı", "i").replace("i\u{307}", "i").chars {
    key.push_char(match c {
      '’' | '‘' | 'ʼ' | 'ʻ' => '\''
      _ if words.is_dash_or_hyphen(c) => '-'
      else => c
    })
  }

  key
}

pub fn Script.find_role(self, name: Str) -> Role? {
  key = role_key(name)
  @roles.find_where(role => role_key(role) == key)
}

// What has been read so far. The lines since the last name or heading are in `body`.
type Reader {
  roles: List<Text> = [],
  scenes: List<Scene> = [],
  speeches: List<Speech> = [],
  role_by_key: Map<Text, Role> = Map(),
  used_titles: Set<Text> = Set(),
  // How often each title has had to be given a number.
  repeats: Map<Text, Int> = Map(),
  act_title: Text = "",
  // The current scene's whole title, with its act.
  title: Text = "",
  setting: Text = "",
  scene_start: Size = 0,
  opener: Opener? = none,
  body: Text = "",
  // The line on which `body` begins.
  body_line: Int = 1,
}
  claim divides(@scenes, @speeches, @scene_start)
  claim every index in @scene_start..@speeches.size { @speeches[index].scene == @scenes.size }
  claim have_different_titles(@scenes)
  claim every scene in @scenes { @used_titles.has(scene.title) }

fn Reader.role_named(edit self, name: Str) -> Role {
  role = @role_by_key.get_or_insert(role_key(name), @roles.size)
  if role == @roles.size { @roles.push(name) }
  role
}

fn Reader.add_direction(edit self, text: Str) {
  if @speeches.size > @scene_start and edit @speeches.last() is some(previous) {
    words.add_spaced(edit previous.closing_direction, text)
  } else {
    for piece in unicode.words(text) { words.add_spaced(edit @setting, piece) }
  }
}

fn Reader.finish_body(edit self) {
  text = replace(edit @body, "")
  prose = words.split(text) catch e { fail Problem.unclosed_bracket(@body_line + e.line_offset) }
  opener = @opener.take() else return @add_direction(text)

  // There's nothing to type for "OTTO: (nods)", so it can't be an entrance.
  if prose.words.is_empty() {
    return @add_direction("{opener.label} {prose.closing_direction}".trim())
  }

  speakers = opener.names.map(name => @role_named(name))
  @speeches.push(Speech.new(opener.label, speakers, prose, @scenes.size, @body_line))
}

fn Reader.start_speech(edit self, opener: Opener, line_number: Int) {
  @finish_body()
  (@opener, @body, @body_line) = (opener, "{opener.directions} ", line_number)
}

// A scene in which nobody speaks, such as a title page, is left out.
fn Reader.finish_scene(edit self) {
  claim if succeeds { @scene_start == @speeches.size }

  @finish_body()
  setting = replace(edit @setting, "")
  end = @speeches.size
  if end == @scene_start { return }

  written = if @title.is_empty() { "Scene {@scenes.size + 1}" } else { @title }
  var title = written
  while @used_titles.has(title) {
    edit repeats = @repeats.get_or_insert(written, 0)
    repeats += 1
    title = "{written} ({repeats + 1})"
  }

  @used_titles.add(title)
  @scenes.push(Scene { title, setting, first: @scene_start, end })
  @scene_start = end
}

fn Reader.start_scene(edit self, heading: Heading, line_number: Int) {
  @finish_scene()
  @body_line = line_number
  match heading {
    :act(title) => (@act_title, @title) = (title, title)
    :scene(title) => @title = [@act_title, title].filter(part => not part.is_empty()).join(", ")
    :act_and_scene(act, title) => (@act_title, @title) = (act, title)
  }
}

// Names and headings are found in the visible text, and what lies between them is read as it is.
pub fn parse(text: Str) -> Script {
  normal = cleaning.normalize(text)
  found = starts.find(cleaning.visible_text(normal))
  cast = Cast.of(found)
  var reader = Reader {}, read_to: Size = 0, unread: Str = normal
  for start in starts.choose(found, start => cast.admits(start)) {
    // Anything that starts inside a wrapped opener is inside its brackets.
    if start.at < read_to { fail Problem.unclosed_bracket(reader.body_line) }

    (body, rest) = cleaning.cut_visible(unread, start.at - read_to)
    reader.body.add(body)
    (read_to, unread) = (start.end, cleaning.cut_visible(rest, start.end - start.at).1)
    match start.begins {
      :scene(heading) => reader.start_scene(heading, start.line_number)
      :speech(opener) => reader.start_speech(opener, start.line_number)
    }
  }

  reader.body.add(unread)
  reader.finish_scene()
  if reader.speeches.is_empty() { fail Problem.no_speeches }
  Script { roles: reader.roles, scenes: reader.scenes, speeches: reader.speeches }
}
