// The screen for a rehearsal: the scene as it's spoken, and a line for the actor to type on.
import unicode
import extra/term_ui as ui
import extra/tui { Frame, Run, Style }
import ./app { App }
import ./lineup
import ./marks { Mark }
import ./pace
import ./rehearsal { Rehearsal }
import ./script { Speech }
import ./styles { grade_style, heading, muted, title_label, warning }
import ./words { Word }

// The scene's time is counted in ticks, so it stands still while the program is suspended.
const tick = 50ms
const max_label_width = 16

const direction_style = Style { dim: true, italic: true }

// All that's drawn. The code that draws is given only this, so it can't reach a hidden speech.
data Stage {
  title: Str,
  pace: pace.Pace,
  heard: [Speech],
  // How many words of the last speech are out.
  spoken: Size,
  marks: [Mark],
  status: Run,
  typed: Text,
}

fn Stage.of(run: Rehearsal, is_paused: Bool) -> Stage {
  Stage {
    title: run.part.script.scenes[run.heard()[run.turn].scene].title,
    pace: run.pace,
    heard: run.heard(),
    spoken: run.spoken,
    marks: run.marks,
    status: status(run, is_paused),
    typed: run.attempt?.typed else "",
  }
}

// **Hidden.** The stage would look the same whatever his hidden speeches said.
pub proof fn stage_shows_nothing_hidden(a: Rehearsal, b: Rehearsal, is_paused: Bool) {
  require rehearsal.differ_only_in_hidden_words(a, b)

  claim if Stage.of(a, is_paused) returns one and Stage.of(b, is_paused) returns other {
    one == other
  }
}

fn draw(stage: Stage) {
  ui.row(gap: 2, () => {
    title_label(stage.title, heading)
    ui.label("{stage.pace} words a minute", style: muted)
  })

  ui.canvas((edit frame) => draw_transcript(edit frame, stage))
  ui.column(() => {
    ui.separator()
    ui.styled_text([stage.status])
    typing_line(stage.typed)
  })
}

pub fn show(edit app: App) {
  :stage(run) = app.screen else return
  draw(Stage.of(run, app.is_paused))

  // No letter is a shortcut here, since he may still be typing when the scene ends.
  if run.is_over {
    if ui.is_pressed(:enter, help: "see your notes") { app.leave_stage() }
  } else if app.is_paused {
    if ui.is_pressed(:escape, help: "carry on") { app.is_paused = false }
    if ui.is_pressed(:enter, help: "stop here") { app.leave_stage() }
  } else {
    app.perform((edit current) => play(edit current))
    if ui.is_pressed(:escape, help: "pause") { app.is_paused = true }
  }
}

fn play(edit run: Rehearsal) {
  if ui.every("tick", tick) { run.advance(tick) }
  if ui.is_pressed(:enter, help: "speak") { run.submit() }
  if ui.is_pressed(:tab, help: "prompt") { run.ask_for_prompt() }
  if ui.is_pressed(:up, help: "faster") { run.set_pace(pace.faster(run.pace)) }
  if ui.is_pressed(:down, help: "slower") { run.set_pace(pace.slower(run.pace)) }
  if ui.is_pressed(:backspace) { run.erase_char() }
  if ui.is_pressed(:char('h'), mods: :ctrl) { run.erase_char() }  // Some terminals' Backspace
  ui.on_event(event => {
    :key(:char(char), :plain) = event else return false
    run.type_char(char)
    true
  })
}

// If it's too long for the row, the end is shown.
fn typing_line(typed: Str) {
  ui.canvas(height: :fixed(1), (edit frame) => {
    line = "> {unicode.truncate_start(typed, frame.columns - 3)}"
    frame.put(0, 0, line, Style { bold: true })
    frame.cursor = (tui.display_width(line), 0)
  })
}

// Nothing here changes when his cue comes, until he's late.
fn status(run: Rehearsal, is_paused: Bool) -> Run {
  if run.is_over { return Run { text: "Curtain." } }
  if is_paused { return Run { text: "Paused.", style: warning } }
  if run.attempt?.was_asked_for_more == true {
    return Run { text: "Go on, or press Enter again if that's the whole speech.", style: warning }
  }

  if not run.prompted_words().is_empty() {
    opening = words.spoken_text(run.prompted_words())
    return Run {
      text: "Prompt: “{opening}”  Type it, or Tab to go on.",
      style: grade_style(:prompted),
    }
  }

  if run.attempt is none and run.late_by() is not none {
    return Run { text: "Everyone is looking at you.", style: warning }
  }

  false_start = run.false_starts.last()
  if false_start?.turn == run.turn { return Run { text: "That was too soon.", style: warning } }
  if run.marks.last() is some(mark) and run.turn <= mark.turn + 1 {
    pardon = if mark.delivery is :forgiven { " One slip forgiven." } else { "" }
    return Run { text: verdict(mark) + pardon, style: grade_style(mark.grade()) }
  }

  Run { text: " " }
}

fn verdict(mark: Mark) -> Text {
  match mark.grade() {
    :mistaken if mark.delivery is :wrong(_, some(_)) => "That's another of your speeches."
    :mistaken => "That isn't how it goes."
    :prompted => "With a prompt."
    :early => "The right speech, after a false start."
    :late => "The right speech, but late."
    :on_cue => "On cue."
  }
}

// The newest row is at the bottom, so that his eyes can stay in one place.
fn draw_transcript(edit frame: Frame, stage: Stage) {
  label_width = min(max_label_width, frame.columns / 4)
  var bottom: Int = frame.rows
  for turn, speech in reverse stage.heard {
    is_current = turn + 1 == stage.heard.size
    spoken = if is_current { stage.spoken } else { speech.words.size }
    width = max(frame.columns - label_width - 2, 1)
    var rows = tui.wrap(word_runs(speech.words[..spoken], lineup.is_call(speech)), width)
    if spoken == speech.words.size {
      // It appears with the last word, which may be his cue, and mustn't push that out of sight.
      rows.append(direction_rows(speech.closing_direction, width, frame.rows / 2))
    }

    top = bottom - rows.size
    for index, row in rows { frame.put_row(label_width + 2, top + index, row) }

    label = unicode.pad_start(unicode.truncate(speech.label, label_width), label_width)
    frame.put(0, max(top, 0), label, label_style(stage, turn))

    bottom = top - 1
    if bottom <= 0 or lineup.is_call(speech) { return }
  }
}

fn label_style(stage: Stage, turn: Size) -> Style {
  if stage.marks.last_where(mark => mark.turn == turn) is some(mark) {
    return grade_style(mark.grade())
  }

  if lineup.is_call(stage.heard[turn]) { muted } else { Style { color: :cyan } }
}

fn word_runs(spoken: [Word], is_call: Bool) -> List<Run> {
  var runs = List<Run>()
  for word in spoken {
    if not (runs.is_empty() or word.is_joined) { runs.push(Run { text: " " }) }
    if not word.direction.is_empty() {
      gap = if is_call { "\n" } else { " " }
      runs.push(Run { text: word.direction + gap, style: direction_style })
    }

    runs.push(Run { text: word.text })
  }

  runs
}

// If it needs more than `max_rows`, the last of them is an ellipsis.
fn direction_rows(direction: Str, width: Size, max_rows: Size) -> List<List<Run>> {
  if direction.is_empty() or max_rows == 0 { return [] }
  var rows = tui.wrap([Run { text: direction, style: direction_style }], width)
  if rows.size > max_rows {
    rows.truncate(max_rows - 1)
    rows.push([Run { text: "…", style: direction_style }])
  }

  rows
}
