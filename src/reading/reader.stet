// Reads a script from plain text, and assembles its speeches into scenes.
import unicode
import ../cleaning
import ../script { Role, Scene, Script, Speech }
import ../words
import ./cast { Cast }
import ./headings { Heading }
import ./openers { Opener }
import ./starts

pub type Problem = no_speeches | unclosed_bracket(line_number: Int)

pub Problem is Shown {
  fn text(self) -> LogLine {
    match self {
      :no_speeches => "it has no speeches. Begin each with a name and a colon, as in OTTO: Hello."
      :unclosed_bracket(line_number) => "a bracket on line {line_number} isn't closed"
    }
  }
}

// What has been read so far. The lines since the last name or heading are in `body`.
type Reader {
  roles: List<Text> = [],
  scenes: List<Scene> = [],
  speeches: List<Speech> = [],
  role_by_key: Map<Text, Role> = Map(),
  used_titles: Set<Text> = Set(),
  // How often each title has had to be given a number.
  repeats: Map<Text, Int> = Map(),
  act_title: Text = "",
  // The current scene's whole title, with its act.
  title: Text = "",
  setting: Text = "",
  scene_start: Size = 0,
  opener: Opener? = none,
  body: Text = "",
  // The line on which `body` begins.
  body_line: Int = 1,
}
  claim script.divides(@scenes, @speeches, @scene_start)
  claim every index in @scene_start..@speeches.size { @speeches[index].scene == @scenes.size }
  claim script.have_different_titles(@scenes)
  claim every scene in @scenes { @used_titles.has(scene.title) }

fn Reader.role_named(edit self, name: Str) -> Role {
  role = @role_by_key.get_or_insert(script.role_key(name), @roles.size)
  if role == @roles.size { @roles.push(name) }
  role
}

fn Reader.add_direction(edit self, text: Str) {
  if @speeches.size > @scene_start and edit @speeches.last() is some(previous) {
    words.add_spaced(edit previous.closing_direction, text)
  } else {
    for piece in unicode.words(text) { words.add_spaced(edit @setting, piece) }
  }
}

fn Reader.finish_body(edit self) {
  text = replace(edit @body, "")
  prose = words.split(text) catch e { fail Problem.unclosed_bracket(@body_line + e.line_offset) }
  opener = @opener.take() else return @add_direction(text)

  // There's nothing to type for "OTTO: (nods)", so it can't be an entrance.
  if prose.words.is_empty() {
    return @add_direction("{opener.label} {prose.closing_direction}".trim())
  }

  speakers = opener.names.map(name => @role_named(name))
  @speeches.push(Speech.new(opener.label, speakers, prose, @scenes.size, @body_line))
}

fn Reader.start_speech(edit self, opener: Opener, line_number: Int) {
  @finish_body()
  (@opener, @body, @body_line) = (opener, "{opener.directions} ", line_number)
}

// A scene in which nobody speaks, such as a title page, is left out.
fn Reader.finish_scene(edit self) {
  claim if succeeds { @scene_start == @speeches.size }

  @finish_body()
  setting = replace(edit @setting, "")
  end = @speeches.size
  if end == @scene_start { return }

  written = if @title.is_empty() { "Scene {@scenes.size + 1}" } else { @title }
  var title = written
  while @used_titles.has(title) {
    edit repeats = @repeats.get_or_insert(written, 0)
    repeats += 1
    title = "{written} ({repeats + 1})"
  }

  @used_titles.add(title)
  @scenes.push(Scene { title, setting, first: @scene_start, end })
  @scene_start = end
}

fn Reader.start_scene(edit self, heading: Heading, line_number: Int) {
  @finish_scene()
  @body_line = line_number
  match heading {
    :act(title) => (@act_title, @title) = (title, title)
    :scene(title) => @title = [@act_title, title].filter(part => not part.is_empty()).join(", ")
    :act_and_scene(act, title) => (@act_title, @title) = (act, title)
  }
}

// Names and headings are found in the visible text, and what lies between them is read as it is.
pub fn parse(text: Str) -> Script {
  normal = cleaning.normalize(text)
  found = starts.find(cleaning.visible_text(normal))
  cast = Cast.of(found)
  var reader = Reader {}, read_to: Size = 0, unread: Str = normal
  for start in starts.choose(found, start => cast.admits(start)) {
    // Anything that starts inside a wrapped opener is inside its brackets.
    if start.at < read_to { fail Problem.unclosed_bracket(reader.body_line) }

    (body, rest) = cleaning.cut_visible(unread, start.at - read_to)
    reader.body.add(body)
    (read_to, unread) = (start.end, cleaning.cut_visible(rest, start.end - start.at).1)
    match start.begins {
      :scene(heading) => reader.start_scene(heading, start.line_number)
      :speech(opener) => reader.start_speech(opener, start.line_number)
    }
  }

  reader.body.add(unread)
  reader.finish_scene()
  if reader.speeches.is_empty() { fail Problem.no_speeches }
  Script.new(reader.roles, reader.scenes, reader.speeches)
}
