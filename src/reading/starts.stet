// Finds the places in a script where a scene or a speech may begin.
import unicode
import ../brackets
import ./headings { Heading }
import ./openers { Opener }

pub type Beginning = scene(Heading) | speech(Opener)

// Where an opener stands to a direction that was still open when its line began.
pub type Position = clear | in_wrapped_direction | after_wrapped_direction

// A heading, or an opener whose names may or may not count. It's the text from `at` up to `end`.
pub data Start {
  begins: Beginning,
  at: Size,
  end: Size,
  line_number: Int,
  is_indented: Bool,
  position: Position,
}

// `at` is where it begins in the script's visible text.
data Line { text: Str, at: Size, number: Int }

fn Line.is_indented(self) -> Bool { @text.trim_start().size < @text.size }

fn Line.start(self, take begins: Beginning, column: Size, position: Position) -> Start {
  at = @at + column
  size = if begins is :speech(opener) { opener.size } else { @text.size }
  Start { begins, at, end: at + size, line_number: @number, is_indented: @is_indented(), position }
}

// A wrapped opener's second line can look like an opener too, but it begins no speech. One such as
// "his hat) & ANN:" always gives itself away by its join. One such as "his hat) TO ANN:" only does
// so by ending at the same colon as the start before it, once that has been chosen.
fn Start.is_second_line(self, chosen_before: [Start]) -> Bool {
  :speech(opener) = @begins else return false
  (@position is :after_wrapped_direction and opener.begins_with_join())
    or chosen_before.last()?.end == @end
}

// Returns the spaces and directions that begin a line, before which `open` brackets were open.
fn lead_of(line: Str, open: Size) -> Str {
  var depth = open
  for (at, c) in unicode.char_indices(line) {
    if depth == 0 and not (c is ' ' | '\t' or brackets.is_opening(c)) { return line[..at] }
    depth = brackets.depth_after(c, depth)
  }

  line
}

// `visible` has been through `cleaning.normalize` and `cleaning.visible_text`.
pub fn find(visible: Str) -> List<Start> {
  var starts = List<Start>(), at: Size = 0, depth: Size = 0
  for index, text in visible.lines() {
    line = Line { text, at, number: index + 1 }
    at += text.size + 1
    if headings.read(text) is some(heading) {
      starts.push(line.start(:scene(heading), 0, :clear))
      continue
    }

    // If a line inside a direction begins a speech, the script is refused for an unclosed bracket.
    lead = lead_of(text, depth)
    if depth > 0
        and openers.read(lead, follows_direction: false) is some(opener)
        and opener.form.may_be_in_brackets {
      starts.push(line.start(:speech(opener), 0, :in_wrapped_direction))
    }

    rest = visible[line.at + lead.size..]
    if openers.read(rest, follows_direction: not lead.is_blank()) is some(opener) {
      position: Position = if depth > 0 { :after_wrapped_direction } else { :clear }
      start = line.start(:speech(opener), lead.size, position)
      if not start.is_second_line(chosen_before: []) { starts.push(start) }
    }

    for c in text.chars { depth = brackets.depth_after(c, depth) }
  }

  starts
}

// Returns the starts that do begin a scene or a speech.
pub fn choose(take found: List<Start>, is_admitted: fn(Start) -> Bool) -> List<Start> {
  var chosen = List<Start>()
  for start in take found {
    if is_admitted(start) and not start.is_second_line(chosen) { chosen.push(start) }
  }

  chosen
}
