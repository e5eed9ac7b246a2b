// The director's notes after a rehearsal: a tally, and what went wrong at each entrance.
import ./marks { FalseStart, Grade, Mark }
import ./rehearsal { Rehearsal }
import ./script { Scene, Speech }
import ./words { Word }

// How much of a cue or a speech is quoted.
const quoted_words = 8

// `grade` is none for a false start that had no entrance after it.
pub data Note { grade: Grade?, place: Text, lines: List<Text> }

pub data Notes { tally: Text, items: List<Note> }

data Place { scene: Size, line_number: Int }

fn Place.of(speech: Speech) -> Place {
  Place { scene: speech.scene, line_number: speech.line_number }
}

// An entrance that wasn't on cue, and how many words he had to type there. Each thing that was
// wrong with it is a fault.
data Miss { mark: Mark, required_words: Size }

// An entrance at which he stopped the scene. Its speech hasn't been heard.
data Stop { mark: Mark, line_number: Int }

// The code that writes the notes is given only this, so it can't reach a hidden speech.
data Record {
  heard: [Speech],
  marks: [Mark],
  misses: List<Miss>,
  stop: Stop?,
  strays: List<FalseStart>,
  entrance_count: Size,
  scenes: [Scene],
  // Where each of the script's speeches is.
  places: List<Place>,
}

fn Miss.of(run: Rehearsal, mark: Mark) -> Miss {
  claim result.mark == mark

  Miss { mark, required_words: run.part.required_words(run.heard()[mark.turn]) }
}

fn Record.of(run: Rehearsal) -> Record {
  stop = run.mark_if_stopped().map(mark => Stop { mark, line_number: run.due_line_number() })
  Record {
    heard: run.heard(),
    marks: run.marks,
    misses: run.marks.filter(mark => mark.grade() is not :on_cue).map(mark => Miss.of(run, mark)),
    stop,
    // If he stopped partway, the pending false starts may have no entrance to count against.
    strays: if stop is none { run.strays + run.false_starts } else { run.strays },
    entrance_count: run.entrance_count(),
    scenes: run.part.script.scenes,
    places: run.part.script.speeches.map(speech => Place.of(speech)),
  }
}

// **Hidden.** The notes would be the same whatever his hidden speeches said, so long as he had to
// type as many words of those that he attempted.
pub proof fn notes_show_nothing_hidden(a: Rehearsal, b: Rehearsal) {
  require rehearsal.differ_only_in_hidden_words(a, b)
  require every speech in a.heard() {
    a.part.required_words(speech) == b.part.required_words(speech)
  }

  claim if Record.of(a) returns one and Record.of(b) returns other { identical(one, other) }

  rehearsal.stop_shows_nothing_hidden(a, b)
  prove a.heard() == b.heard()
}

fn quote_end(spoken: [Word]) -> Text {
  dots = if spoken.size > quoted_words { "…" } else { "" }
  "“{dots}{words.spoken_text(spoken.last_items(quoted_words))}”"
}

fn quote_start(spoken: [Word], count: Size) -> Text {
  dots = if spoken.size > count { "…" } else { "" }
  "“{words.spoken_text(spoken.first_items(count))}{dots}”"
}

fn describe_place(record: Record, place: Place) -> Text {
  "{record.scenes[place.scene].title}, line {place.line_number}"
}

fn describe_false_start(record: Record, start: FalseStart) -> Text {
  speech = record.heard[start.turn]
  deed = if start.said is some(said) { "came in with “{said}”" } else { "asked for a prompt" }
  "Early: you {deed} after {speech.label}: {quote_end(speech.words[..start.spoken])}"
}

// A speech that he gave by mistake is named by its place, since the rest of it is still hidden.
fn describe_faults(record: Record, mark: Mark) -> List<Text> {
  // Each fault has a line, and not just the worst.
  claim result.size
    == mark.false_starts.size
      + (if mark.late_by is none { 0 } else { 1 })
      + (if mark.was_prompted { 1 } else { 0 })
      + (if mark.delivery is :wrong(_, _) | :stopped { 1 } else { 0 })

  var lines = mark.false_starts.map(start => describe_false_start(record, start))
  if mark.late_by is some(delay) {
    deed = if mark.delivery is :stopped { "were still silent" } else { "came in" }
    lines.push("Late: you {deed} {delay.float_seconds().to_fixed(1)} seconds after the cue.")
  }

  if mark.was_prompted { lines.push("Prompted: you asked for the opening.") }
  match mark.delivery {
    :right | :forgiven | :gave_up => {}
    :stopped => lines.push("You stopped the scene here.")
    :wrong(said, none) => lines.push("Mistaken: you said “{said}”.")
    :wrong(said, some(other)) => {
      place = describe_place(record, record.places[other])
      lines.push("Mistaken: you said “{said}”, which is your speech in {place}.")
    }
  }

  lines
}

fn quote_cue(cue: Speech) -> Text { "{cue.label}: {quote_end(cue.words)}" }

fn miss_note(record: Record, miss: Miss) -> Note {
  claim result.grade == some(miss.mark.grade())

  mark = miss.mark
  speech = record.heard[mark.turn]
  opening = quote_start(speech.words, max(quoted_words, miss.required_words))
  exchange: List<Text> = [quote_cue(record.heard[mark.turn - 1]), "{speech.label}: {opening}"]
  Note {
    grade: mark.grade(),
    place: describe_place(record, Place.of(speech)),
    lines: exchange + describe_faults(record, mark),
  }
}

fn stop_note(record: Record, stop: Stop) -> Note {
  claim result.grade == some(stop.mark.grade())

  cue = record.heard[stop.mark.turn - 1]
  var lines = describe_faults(record, stop.mark)
  lines.insert(0, quote_cue(cue))
  place = describe_place(record, Place { scene: cue.scene, line_number: stop.line_number })
  Note { grade: stop.mark.grade(), place, lines }
}

fn stray_note(record: Record, start: FalseStart) -> Note {
  claim result.grade is none

  place = describe_place(record, Place.of(record.heard[start.turn]))
  Note { grade: none, place, lines: [describe_false_start(record, start)] }
}

fn tally(record: Record) -> Text {
  total = record.entrance_count
  var grades = record.marks.map(mark => mark.grade()), counts = List<Text>()
  if record.stop is some(stop) { grades.push(stop.mark.grade()) }
  for _, grade in reverse Grade.all {
    count = grades.count(given => given == grade)
    if count > 0 { counts.push("{count} {grade.label}") }
  }

  if grades.size < total { counts.push("{total - grades.size} not reached") }
  "{total.with_noun("entrance", "entrances")}: {counts.join(", ")}."
}

// Each entrance that wasn't on cue has one note, under its grade, even if he stopped there. So does
// each false start that counts against no entrance.
pub spec fn Notes.cover(self, run: Rehearsal) -> Bool {
  stopped = run.grade_if_stopped()
  (every grade: Grade {
    @items.count(note => note.grade == some(grade))
      == (if grade is :on_cue { 0 } else { run.marks.count(mark => mark.grade() == grade) })
        + (if stopped == some(grade) { 1 } else { 0 })
  })
    and @items.count(note => note.grade is none)
      == run.strays.size + (if stopped is none { run.false_starts.size } else { 0 })
}

pub fn of(run: Rehearsal) -> Notes {
  claim result.cover(run)

  record = Record.of(run)
  var miss_notes = record.misses.map(miss => miss_note(record, miss))
  stray_notes = record.strays.map(start => stray_note(record, start))
  spec missed = run.marks.filter(mark => mark.grade() is not :on_cue)
  prove miss_notes.size == missed.size
  prove every index in 0..miss_notes.size { miss_notes[index].grade == some(missed[index].grade()) }
  prove every grade: Grade {
    miss_notes.count(note => note.grade == some(grade))
      == missed.count(mark => mark.grade() == grade)
  }

  prove every grade: Grade { stray_notes.count(note => note.grade == some(grade)) == 0 }
  prove miss_notes.count(note => note.grade is none) == 0
  prove stray_notes.count(note => note.grade is none) == stray_notes.size
  if record.stop is some(stop) { miss_notes.push(stop_note(record, stop)) }
  Notes { tally: tally(record), items: miss_notes + stray_notes }
}
