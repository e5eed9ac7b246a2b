// One run through a scene. The caller says how much time has passed.
//
// The speeches still to come are private to this module, so the screen can't show one by mistake.
import ./lineup
import ./pace { Pace }
import ./part { Part }
import ./script { Speech }

pub type Rehearsal {
  part: Part,
  turns: Frozen<List<Speech>>,
  pub pace: Pace,
  // The turn that's being spoken, and how many of its words are out.
  pub readonly turn: Size = 0,
  pub readonly spoken: Size = 1,
  since_last_word: Duration = 0s,
  pub readonly is_over: Bool = false,
}
  claim @turn < @turns.size

pub fn Rehearsal.new(take part: Part, take turns: List<Speech>, pace: Pace) -> Rehearsal {
  require turns.size > 0 and lineup.is_call(turns[0])

  Rehearsal { part, turns: Frozen.of(turns), pace }
}

// The turns that have begun. The last is still being spoken.
pub fn Rehearsal.heard(self) -> [Speech] { @turns.value[..@turn + 1] }

fn Rehearsal.words_left(self) -> Int { @turns[@turn].words.size - @spoken }

fn Rehearsal.is_next_mine(self) -> Bool {
  @turn + 1 < @turns.size and @part.plays(@turns[@turn + 1])
}

// Plays the next word if its time has come, and returns whether it did.
fn Rehearsal.play_word(edit self) -> Bool {
  if @words_left() > 0 {
    wait = pace.word_time(@pace, @turns[@turn].words[@spoken - 1])
    if @since_last_word < wait { return false }
    @since_last_word -= wait
    @spoken += 1
    return true
  }

  if @is_next_mine() or @since_last_word < pace.pause(@pace) { return false }
  if @turn + 1 == @turns.size {
    @is_over = true
    return false
  }

  @since_last_word -= pace.pause(@pace)
  (@turn, @spoken) = (@turn + 1, 1)
  true
}

// Lets time pass. The scene stops short of his next speech, however long he takes.
pub fn Rehearsal.advance(edit self, time: Duration) {
  if @is_over { return }
  @since_last_word += time
  while @play_word() {}
}
