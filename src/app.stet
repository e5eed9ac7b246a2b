// Which screen is showing, and what the actor can do there. This module doesn't draw or read keys.
import random
import ./drills { Drill }
import ./lineup { Passage }
import ./notes { Notes }
import ./pace { Pace }
import ./part { Part }
import ./passages { brings_up, leads_to, trouble_passages }
import ./rehearsal { Rehearsal }
import ./script { Role, Script }
import ./trouble_list { TroubleList }

// Something that he can rehearse.
pub data Exercise { title: Text, detail: Text, passages: List<Passage> }

// A row of the menu. It's not kept as a number, since the first row comes and goes.
pub type Choice = trouble_spots | exercise(Size)

pub type Screen = cast | menu | stage(Rehearsal) | notes(Frozen<Notes>)

pub data App {
  part: Part,
  list: TroubleList,
  // How many trouble spots his roles had when he chose them, or when he last left the stage.
  trouble_count: Size = 0,
  pace: Pace,
  rng: random.Rng,
  screen: Screen = :cast,
  exercises: Frozen<List<Exercise>> = Frozen.of(List<Exercise>()),
  // The highlighted rows of the cast list and the menu.
  selected_role: Role = 0,
  choice: Choice = :exercise(0),
  is_paused: Bool = false,
}

// If he has already chosen his roles, it starts at the menu.
pub fn App.new(take part: Part, take list: TroubleList, pace: Pace, seed: Int) -> App {
  var app = App { part, list, pace, rng: random.new(seed) }
  if not app.part.roles.is_empty() { app.confirm_roles() }
  app
}

pub fn App.toggle_role(edit self) {
  if @part.roles.find(@selected_role) is some(at) {
    _ = @part.roles.remove(at)
  } else {
    @part.roles.push(@selected_role)
  }
}

// The exercise is one passage, which has all of that scene's speeches and no others.
spec fn Exercise.is_scene(self, script: Script, scene: Int) -> Bool {
  @passages is [passage]
    and passage.end <= script.speeches.size
    and every index, speech in script.speeches { passage.has(index) == (speech.scene == scene) }
}

// The scenes in which he speaks.
fn scenes_for(part: Part) -> List<Exercise> {
  claim every exercise in result { lineup.are_apart(part.script.value, exercise.passages) }
  claim every speech in part.script.speeches {
    if part.plays(speech) {
      any exercise in result { exercise.is_scene(part.script.value, speech.scene) }
    }
  }

  var exercises = List<Exercise>()
  for index, scene in part.script.scenes {
    invariant every speech in part.script.speeches {
      if part.plays(speech) and speech.scene < index {
        any exercise in exercises { exercise.is_scene(part.script.value, speech.scene) }
      }
    }

    count = part.script.speeches[scene.first..scene.end].count(speech => part.plays(speech))
    if count == 0 { continue }
    passages: List<Passage> = [lineup.whole_scene(part.script.value, index)]
    exercises.push(Exercise {
      title: scene.title,
      detail: count.with_noun("entrance", "entrances"),
      passages,
    })
  }

  exercises
}

fn drill_exercise(drill: Drill) -> Exercise {
  claim result.passages == drill.passages

  cues = if drill.ending is some(ending) {
    "cues that end “{ending}”"
  } else {
    "your own lines that end alike"
  }

  Exercise {
    title: "Drill: {cues}",
    detail: "{drill.entrances.size} cues",
    passages: drill.passages,
  }
}

// If he has ticked no role, he gets the highlighted one.
pub fn App.confirm_roles(edit self) {
  // Each speech of his can be rehearsed in its whole scene.
  claim every speech in @part.script.speeches {
    if @part.plays(speech) {
      any exercise in @exercises.value { exercise.is_scene(@part.script.value, speech.scene) }
    }
  }

  // Any two entrances that he could confuse can be rehearsed together.
  claim every one in 0..@part.script.speeches.size {
    every other in 0..@part.script.speeches.size {
      if drills.are_confusable(@part, one, other) {
        any exercise in @exercises.value {
          leads_to(exercise.passages, one) and leads_to(exercise.passages, other)
        }
      }
    }
  }

  // No speech comes up twice in an exercise.
  claim every exercise in @exercises.value {
    lineup.are_apart(@part.script.value, exercise.passages)
  }

  if @part.roles.is_empty() { @toggle_role() }
  @exercises = Frozen.of(scenes_for(@part) + drills.find(@part).map(drill => drill_exercise(drill)))
  @trouble_count = @list.entrances_for(@part).size
  (@screen, @choice) = (:menu, @choice_at(0))
}

fn App.first_exercise_row(self) -> Size {
  if @trouble_count > 0 { 1 } else { 0 }
}

// Every role has a speech, so the menu is never empty.
pub fn App.menu_size(self) -> Size { @first_exercise_row() + @exercises.size }

pub fn App.choice_at(self, row: Size) -> Choice {
  if row < @first_exercise_row() { :trouble_spots } else { :exercise(row - @first_exercise_row()) }
}

// If he has just cleared his trouble spots, it's the row that has taken their place.
pub fn App.selected_row(self) -> Size {
  if @choice is :exercise(index) { @first_exercise_row() + index } else { 0 }
}

// Returns what the menu calls it, and how much it has.
pub fn App.describe(self, choice: Choice) -> (Text, Text) {
  match choice {
    :trouble_spots => ("Trouble spots", @trouble_count.with_noun("entrance", "entrances"))
    :exercise(index) => (@exercises[index].title, @exercises[index].detail)
  }
}

// The passages are shuffled, so that he has to go by the cues and not by their order.
fn App.take_stage(edit self, passages: [Passage], is_abridged: Bool) {
  claim @screen is :stage(run)
    and run.part == @part
    and is_permutation(run.passages, passages)
    and run.marks.is_empty()
    and run.is_abridged == is_abridged

  var shuffled = copy passages
  @rng.shuffle(edit shuffled)
  (@screen, @is_paused) = (:stage(Rehearsal.new(@part, shuffled, @pace, is_abridged)), false)
}

// Trouble spots runs the list as it now stands, and goes to the menu if that's empty.
pub fn App.start(edit self) {
  claim if @choice is :exercise(index) {
    @screen is :stage(run)
      and run.part == @part
      and is_permutation(run.passages, @exercises[index].passages)
      and run.marks.is_empty()
      and not run.is_abridged
  }

  // **Trouble spots.** Each listed entrance of his roles comes up with its cue.
  claim every index, speech in @part.script.speeches {
    if @choice is :trouble_spots and @part.plays(speech) and @list.has(index) {
      @screen is :stage(run) and brings_up(@part.script.value, run.passages, index)
    }
  }

  // No speech comes up twice there.
  claim if @choice is :trouble_spots and @screen is :stage(run) {
    run.part == @part
      and run.marks.is_empty()
      and run.is_abridged
      and every index: Size { run.passages.count(passage => passage.has(index)) <= 1 }
  }

  if @choice is :exercise(index) {
    return @take_stage(@exercises[index].passages, is_abridged: false)
  }

  entrances = @list.entrances_for(@part)
  if entrances.is_empty() {
    @screen = :menu
    return
  }

  passages = trouble_passages(@part, entrances, edit @rng)
  @take_stage(passages, is_abridged: true)
}

// Lets `act` carry the rehearsal on. Any grade that it gives goes to the list at once.
pub fn App.perform(edit self, act: fn(edit Rehearsal)) {
  :stage(run) = edit @screen else return
  count = run.marks.size
  act(edit run)
  for mark in run.marks[count..] { @list.record(run.entrance_of(mark), mark.grade()) }
}

// The next rehearsal starts at the pace that this one ended with.
pub fn App.leave_stage(edit self) {
  claim if old @screen is :stage(run) { @screen is :notes(shown) and shown.value.cover(run) }

  // If he stops where he's late or has had a prompt, that entrance is on the list.
  claim if old @screen is :stage(run) and run.mark_if_stopped() is some(mark) {
    @list.has(run.entrance_of(mark))
  }

  :stage(run) = @screen else return
  if run.mark_if_stopped() is some(mark) { @list.record(run.entrance_of(mark), mark.grade()) }
  @trouble_count = @list.entrances_for(@part).size
  @pace = run.pace
  @screen = :notes(Frozen.of(notes.of(run)))
}
