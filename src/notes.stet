// The director's notes after a rehearsal: a tally, and what went wrong at each entrance.
import ./marks { FalseStart, Grade, Mark }
import ./rehearsal { Rehearsal }
import ./script { Script, Speech }
import ./words { Word }

// How much of a cue or a speech is quoted.
const quoted_words = 8

// `grade` is none for a false start that had no entrance after it.
pub data Note { grade: Grade?, place: Text, lines: List<Text> }

pub data Notes { tally: Text, items: List<Note> }

fn quote_end(spoken: [Word]) -> Text {
  dots = if spoken.size > quoted_words { "…" } else { "" }
  "“{dots}{words.spoken_text(spoken.last_items(quoted_words))}”"
}

fn quote_start(spoken: [Word], count: Size) -> Text {
  dots = if spoken.size > count { "…" } else { "" }
  "“{words.spoken_text(spoken.first_items(count))}{dots}”"
}

fn place_of(script: Script, speech: Speech) -> Text {
  "{script.scenes[speech.scene].title}, line {speech.line_number}"
}

fn describe_false_start(run: Rehearsal, start: FalseStart) -> Text {
  speech = run.heard()[start.turn]
  deed = if start.said is some(said) { "came in with “{said}”" } else { "asked for a prompt" }
  "Early: you {deed} after {speech.label}: {quote_end(speech.words[..start.spoken])}"
}

// A speech that he gave by mistake is named by its place, since the rest of it is still hidden.
fn describe_faults(run: Rehearsal, mark: Mark) -> List<Text> {
  var lines = mark.false_starts.map(start => describe_false_start(run, start))
  if mark.late_by is some(delay) {
    lines.push("Late: you came in {delay.float_seconds().to_fixed(1)} seconds after the cue.")
  }

  if mark.was_prompted { lines.push("Prompted: you asked for the opening.") }
  script = run.part.script.value
  match mark.delivery {
    :right | :gave_up => {}
    :wrong(said, none) => lines.push("Mistaken: you said “{said}”.")
    :wrong(said, some(other)) => {
      place = place_of(script, script.speeches[other])
      lines.push("Mistaken: you said “{said}”, which is your speech in {place}.")
    }
  }

  lines
}

fn entrance_note(run: Rehearsal, mark: Mark) -> Note {
  claim result.grade == some(mark.grade())

  cue = run.heard()[mark.turn - 1]
  speech = run.heard()[mark.turn]
  opening = quote_start(speech.words, max(quoted_words, run.part.required_words(speech)))
  exchange: List<Text> = ["{cue.label}: {quote_end(cue.words)}", "{speech.label}: {opening}"]
  Note {
    grade: mark.grade(),
    place: place_of(run.part.script.value, speech),
    lines: exchange + describe_faults(run, mark),
  }
}

fn stray_note(run: Rehearsal, start: FalseStart) -> Note {
  claim result.grade is none

  place = place_of(run.part.script.value, run.heard()[start.turn])
  Note { grade: none, place, lines: [describe_false_start(run, start)] }
}

fn tally(run: Rehearsal) -> Text {
  total = run.entrance_count()
  var counts = List<Text>()
  for _, grade in reverse Grade.all {
    count = run.marks.count(mark => mark.grade() == grade)
    if count > 0 { counts.push("{count} {grade.label}") }
  }

  if run.marks.size < total { counts.push("{total - run.marks.size} not reached") }
  "{total.with_noun("entrance", "entrances")}: {counts.join(", ")}."
}

pub fn of(run: Rehearsal) -> Notes {
  // Each entrance that wasn't on cue has one note, under its grade.
  claim every grade: Grade {
    result.items.count(note => note.grade == some(grade))
      == if grade is :on_cue { 0 } else { run.marks.count(mark => mark.grade() == grade) }
  }

  faults =
    run.marks.filter(mark => mark.grade() is not :on_cue).map(mark => entrance_note(run, mark))

  // Some false starts are still pending if he stopped partway.
  strays = (run.strays + run.false_starts).map(start => stray_note(run, start))
  Notes { tally: tally(run), items: faults + strays }
}
