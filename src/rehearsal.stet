// One run through a scene, and the grading of its entrances. The caller says how much time has
// passed, and what the actor has typed.
//
// The screen and the notes take their speeches from `heard` and `prompted_words`, and never from
// the script, so that his lines stay hidden.
//
// **Being late.** Once his cue is out, `waited` is how much of the pause he has used. It only runs
// while he's silent, with nothing typed and no prompt, and he's late if it reaches the pause's
// length. Whatever ends his silence or changes that length first saves the answer in `was_late`.
// `late_by` is the one way to ask.
import ./lineup { Passage }
import ./marks { Delivery, FalseStart, Grade, Mark }
import ./pace { Pace }
import ./part { Answer, Part }
import ./script { Speech }
import ./wording
import ./words { Word }

// How many of a speech's last words are spoken one at a time, if the rehearsal is abridged.
const abridged_words = 15

// What he's typing. He came in at its first letter.
pub data Attempt { typed: Text, was_asked_for_more: Bool = false }

fn Attempt.answer(self) -> Answer {
  Answer { letters: words.letters_of(@typed), is_whole: @was_asked_for_more }
}

data Prompt { word_count: Size }

pub type Rehearsal {
  pub readonly part: Part,
  pub readonly passages: List<Passage>,
  turns: Frozen<List<Speech>>,
  pub readonly pace: Pace,
  // All but the end of a long speech appears at once.
  pub readonly is_abridged: Bool,
  // The turn that's being spoken, and how many of its words are out.
  pub readonly turn: Size = 0,
  pub readonly spoken: Size = 1,
  // How long he has been silent since the last word appeared.
  waited: Duration = 0s,
  // He was already late when he last began to type, took a prompt or changed the pace.
  was_late: Bool = false,
  pub readonly is_over: Bool = false,
  pub readonly attempt: Attempt? = none,
  prompt: Prompt? = none,
  // These will count against his next entrance.
  pub readonly false_starts: List<FalseStart> = [],
  // False starts with no entrance after them.
  pub readonly strays: List<FalseStart> = [],
  pub readonly marks: List<Mark> = [],
}
  claim @turn < @turns.size

  // The turns are the passages' speeches, and stay so.
  claim lineup.is_lineup(@turns.value, @part.script.value, @passages)
  claim every speech in @turns.value { lineup.is_call(speech) or @part.script.speeches.has(speech) }
  claim every method {
    @part == old @part and @passages == old @passages and @turns == old @turns
  }

  claim every method { @is_abridged == old @is_abridged }

  // **Graded once.** Each entrance that has been reached has one mark, and nothing else has any.
  claim every index in 0..@turns.size {
    @marks.count(mark => mark.turn == index)
      == if index <= @turn and @part.plays(@turns[index]) { 1 } else { 0 }
  }

  claim every mark in @marks { mark.turn <= @turn }

  // The scene isn't over until every entrance has been reached.
  claim if @is_over { @turn + 1 == @turns.size }

  // A prompt is always for the entrance that's due, and has the words that he has to type.
  claim if @prompt is some(prompt) {
    @is_cue_out() and prompt.word_count == @part.required_words(@turns[@turn + 1])
  }

  // Nothing makes him late before his cue.
  claim if @was_late { @is_cue_out() }

  // **Timed by the first letter.** However long he goes on typing, the scene stays where he broke
  // in, and he gets no later.
  claim every method {
    if old @attempt is not none and @attempt is not none {
      (@turn, @spoken) == (old @turn, old @spoken) and @delay() == (old self).delay()
    }
  }

  // **The pause** stands still while anything is typed, and is never given back.
  claim every method {
    if (old self).is_cue_out() and @turn == old @turn {
      @waited >= old @waited and if old @attempt is not none { @waited == old @waited }
    }
  }

  // Once he has had a prompt, he gets no later for that entrance.
  claim every method {
    if old @prompt is not none and @prompt is not none { @delay() == (old self).delay() }
  }

  // Once he's late for an entrance, nothing undoes it.
  claim every method {
    if (old self).delay() is not none and @turn == old @turn { @delay() is not none }
  }

  // A mark is never changed or taken back.
  claim every method {
    (old @marks).size <= @marks.size and @marks[..(old @marks).size] == old @marks
  }

// The spec of `is_due`. The next speech is his, and every word of the one before it has appeared.
spec fn Rehearsal.is_cue_out(self) -> Bool {
  @turn + 1 < @turns.size and @part.plays(@turns[@turn + 1]) and @spoken >= @turns[@turn].words.size
}

// He's late if he already was, or if the pause is over while he has nothing typed and no prompt.
spec fn Rehearsal.is_overdue(self) -> Bool {
  @is_cue_out()
    and (@was_late or (@attempt is none and @prompt is none and @waited >= pace.pause(@pace)))
}

// The spec of `late_by`. The claims use this and `is_overdue`, and not the code that they check.
spec fn Rehearsal.delay(self) -> Duration? {
  if @is_overdue() { @waited } else { none }
}

// The worst of his faults so far at the entrance that's due, if he's late or has had a prompt.
pub spec fn Rehearsal.grade_if_stopped(self) -> Grade? {
  if @prompt is not none { return :prompted }
  if not @is_cue_out() or @delay() is none { return none }
  if @false_starts.is_empty() { :late } else { :early }
}

// He has made the entrance that was due `before`, and its mark has just the faults of timing that
// he had made by then.
spec fn Rehearsal.has_entered(self, before: Rehearsal) -> Bool {
  @marks.size == before.marks.size + 1
    and @marks.last() is some(mark)
    and mark.turn == before.turn + 1
    and mark.late_by == before.delay()
    and mark.false_starts == before.false_starts
    and mark.was_prompted == (before.prompt is not none)
    and @false_starts.is_empty()
    and @strays == before.strays
    and @attempt is none
    and @prompt is none
    and not @was_late
    and @waited == 0s
}

// Nothing has changed but that what he was typing has become a false start.
spec fn Rehearsal.has_started_falsely(self, before: Rehearsal) -> Bool {
  @false_starts.size == before.false_starts.size + 1
    and @false_starts.last() is some(start)
    and (start.turn, start.spoken) == (before.turn, before.spoken)
    and start.said == before.attempt?.typed
    and before.false_starts.is_prefix_of(@false_starts)
    and @attempt is none
    and identical(self, Rehearsal { ..before, attempt: @attempt, false_starts: @false_starts })
}

// The two have gone the same way so far, in scripts that have the same scenes and speakers. The
// speeches that are still to come may have any words at all, apart from those in a prompt.
pub spec fn differ_only_in_hidden_words(a: Rehearsal, b: Rehearsal) -> Bool {
  identical(a, Rehearsal { ..b, part: a.part, turns: a.turns })
    and a.part.roles == b.part.roles
    and a.part.script.scenes == b.part.script.scenes
    and a.part.script.speeches.size == b.part.script.speeches.size
    and (every index, speech in a.part.script.speeches {
      speech.scene == b.part.script.speeches[index].scene
        and speech.line_number == b.part.script.speeches[index].line_number
    })
    and a.turns.size == b.turns.size
    and (every index in 0..a.turns.size { a.turns[index].speakers == b.turns[index].speakers })
    and a.turns.value[..a.turn + 1] == b.turns.value[..b.turn + 1]
    and if a.prompt is some(prompt) {
      a.turns[a.turn + 1].words.first_items(prompt.word_count)
        == b.turns[b.turn + 1].words.first_items(prompt.word_count)
    }
}

pub fn Rehearsal.new(
  take part: Part,
  take passages: List<Passage>,
  pace: Pace,
  is_abridged: Bool = false,
) -> Rehearsal {
  require passages.size > 0
  claim result.is_abridged == is_abridged
  claim result.part == old part and result.passages == old passages and result.marks.is_empty()
  claim result.false_starts.is_empty() and result.attempt is none and result.prompt is none
  claim result.strays.is_empty() and (result.turn, result.spoken) == (0, 1) and not result.is_over

  turns = lineup.of(part.script.value, passages)
  Rehearsal { part, passages, turns: Frozen.of(turns), pace, is_abridged }
}

// The turns that have begun. The last is still being spoken.
pub fn Rehearsal.heard(self) -> [Speech] {
  // **Hidden.** A speech of his is only here once it has been graded.
  claim every index in 0..result.size {
    if @part.plays(result[index]) { @marks.count(mark => mark.turn == index) == 1 }
  }

  @turns.value[..@turn + 1]
}

pub fn Rehearsal.entrance_count(self) -> Size { @turns.value.count(speech => @part.plays(speech)) }

fn Rehearsal.words_left(self) -> Int { @turns[@turn].words.size - @spoken }

// How many words appear as the next speech begins.
fn Rehearsal.words_at_once(self) -> Size {
  count = @turns[@turn + 1].words.size
  if @is_abridged and count > abridged_words { count - abridged_words } else { 1 }
}

fn Rehearsal.is_next_mine(self) -> Bool {
  @turn + 1 < @turns.size and @part.plays(@turns[@turn + 1])
}

// He may come in over the last word of his cue, but no sooner. A word is being spoken from the
// moment that it appears.
fn Rehearsal.is_due(self) -> Bool {
  claim result == @is_cue_out()

  @is_next_mine() and @words_left() <= 0
}

fn Rehearsal.is_silent(self) -> Bool { @attempt is none and @prompt is none }

// If he's late for the entrance that's due, how long he has been silent since his cue.
pub fn Rehearsal.late_by(self) -> Duration? {
  claim result == @delay()

  has_run_out = @is_silent() and @waited >= pace.pause(@pace)
  if @is_due() and (@was_late or has_run_out) { @waited } else { none }
}

fn Rehearsal.save_lateness(edit self) { @was_late = @late_by() is not none }

// A slower pace makes the pause longer, but can't bring back one that he has missed.
pub fn Rehearsal.set_pace(edit self, pace: Pace) {
  claim identical(self, Rehearsal { ..old self, pace, was_late: (old self).is_overdue() })

  @save_lateness()
  @pace = pace
}

// No entrance follows the pending false starts, so they can't count against one.
fn Rehearsal.end_passage(edit self) { @strays.append(replace(edit @false_starts, [])) }

// Plays the next word if its time has come, and returns whether it did.
fn Rehearsal.play_word(edit self) -> Bool {
  proved require @attempt is none
  claim @marks == old @marks and @prompt == old @prompt and @attempt == old @attempt
  claim @strays + @false_starts == old @strays + old @false_starts
  claim if (old self).is_cue_out() { not result and identical(self, old self) }

  // No word is skipped or played twice. They come one at a time, apart from all but the last 15 of
  // an abridged speech.
  claim (@turn, @spoken)
    == if not result {
      (old @turn, old @spoken)
    } else if old @spoken < @turns[old @turn].words.size {
      (old @turn, old @spoken + 1)
    } else if @is_abridged and @turns[old @turn + 1].words.size > 15 {
      (old @turn + 1, @turns[old @turn + 1].words.size - 15)
    } else {
      (old @turn + 1, 1)
    }

  if @words_left() > 0 {
    wait = pace.word_time(@pace, @turns[@turn].words[@spoken - 1])
    if @waited < wait { return false }
    @waited -= wait
    @spoken += 1
    return true
  }

  if @is_next_mine() or @waited < pace.pause(@pace) { return false }
  if @turn + 1 == @turns.size {
    @is_over = true
    @end_passage()
    return false
  }

  @waited -= pace.pause(@pace)
  (@turn, @spoken) = (@turn + 1, @words_at_once())
  if lineup.is_call(@turns[@turn]) { @end_passage() }
  true
}

// Lets time pass. The scene stops short of his next speech, however long he takes, and it stands
// still while he has anything typed or has a prompt.
pub fn Rehearsal.advance(edit self, time: Duration) {
  require time >= 0s
  claim @marks == old @marks and @prompt == old @prompt and @attempt == old @attempt

  // Once his cue is out, all of the time that he's silent counts toward his being late.
  claim if old @attempt is not none or old @prompt is not none {
    identical(self, old self)
  } else if (old self).is_cue_out() {
    identical(self, Rehearsal { ..old self, waited: old @waited + time })
  }

  // Waiting neither makes a false start nor loses one.
  claim @strays + @false_starts == old @strays + old @false_starts

  // One is only taken off his next entrance if the passage ends first.
  claim @strays == old @strays
    or @is_over
    or any index in old @turn + 1..=@turn { lineup.is_call(@turns[index]) }

  if @is_over or not @is_silent() { return }
  @waited += time
  while @play_word() {
    invariant @turn >= old @turn
    invariant @strays == old @strays
      or @is_over
      or any index in old @turn + 1..=@turn { lineup.is_call(@turns[index]) }
  }
}

// A letter or a digit breaks in. Other characters only count after one.
pub fn Rehearsal.type_char(edit self, char: Char) {
  claim identical(self, Rehearsal { ..old self, attempt: @attempt, was_late: @was_late })
  claim if @attempt is none { @was_late == old @was_late }

  // His first letter is late exactly if the pause after his cue is over.
  claim @delay() == (old self).delay()
  claim (@attempt is none)
    == (old @attempt is none and (@is_over or words.letters_of("{char}").is_empty()))

  // He has typed one more character, and the next Enter doesn't say that it's the whole speech.
  claim if @attempt is some(attempt) {
    not attempt.was_asked_for_more
      and attempt.typed.bytes == (old @attempt?.typed else "").bytes + "{char}".bytes
  }

  if edit @attempt is some(attempt) {
    attempt.typed.push_char(char)
    attempt.was_asked_for_more = false
  } else if not @is_over and not words.letters_of("{char}").is_empty() {
    @save_lateness()
    @attempt = Attempt { typed: "{char}" }
  }
}

// Erasing everything takes the attempt back, so that a stray key costs nothing.
pub fn Rehearsal.erase_char(edit self) {
  claim identical(self, Rehearsal { ..old self, attempt: @attempt })
  claim if old @attempt is none { @attempt is none }

  // It finds the pause as he left it, so it only makes him late if he has sped up meanwhile.
  claim if @waited < pace.pause(@pace) { @delay() == (old self).delay() }

  // What's left is shorter, and the next Enter doesn't say that it's the whole speech.
  claim if old @attempt is some(before) and @attempt is some(after) {
    not after.was_asked_for_more
      and 0 < after.typed.size < before.typed.size
      and before.typed.starts_with(after.typed)
  }

  edit attempt = @attempt else return
  _ = attempt.typed.pop()
  attempt.was_asked_for_more = false
  if attempt.typed.is_empty() { @attempt = none }
}

fn Rehearsal.note_false_start(edit self, take said: Text?) {
  @false_starts.push(FalseStart { turn: @turn, spoken: @spoken, said })
  @attempt = none
}

// The mark for the entrance that's due, with the faults that he has made there so far.
fn Rehearsal.mark_for(self, take delivery: Delivery) -> Mark {
  Mark {
    turn: @turn + 1,
    false_starts: @false_starts,
    late_by: @late_by(),
    was_prompted: @prompt is not none,
    delivery,
  }
}

// Grades his entrance, and goes on with his speech from the last of its first `word_count` words,
// or from further on if it's abridged.
fn Rehearsal.enter(edit self, take delivery: Delivery, word_count: Size) {
  proved require @is_due()

  spoken = max(word_count, @words_at_once())
  @marks.push(@mark_for(delivery))
  @false_starts.clear()
  (@turn, @spoken, @waited) = (@turn + 1, spoken, 0s)
  (@attempt, @prompt, @was_late) = (none, none, false)
}

// Judges what he has typed. If that stops too soon he's asked for more, and submitting it again
// says that it's the whole speech.
pub fn Rehearsal.submit(edit self) {
  claim if old @attempt is none { identical(self, old self) }

  // **Early or late.** Before his cue it's a false start. After it, he's graded by when he began,
  // unless he's asked for more.
  claim if old @attempt is not none {
    if (old self).is_cue_out() {
      @has_entered(old self)
        or (@attempt is not none and identical(self, Rehearsal { ..old self, attempt: @attempt }))
    } else {
      @has_started_falsely(old self)
    }
  }

  // On his cue, the entrance is marked right or forgiven exactly when his part accepts what he
  // typed, and right exactly when that has no slip.
  claim if old @attempt is some(tried) and (old self).is_cue_out() {
    (@marks.size > (old @marks).size and @marks[@marks.size - 1].delivery is :right | :forgiven)
      == @part.accepts(tried.answer(), @turns[old @turn + 1])
  }

  claim if old @attempt is some(tried) and (old self).is_cue_out() {
    (@marks.size > (old @marks).size and @marks[@marks.size - 1].delivery is :right)
      == @part.accepts_exactly(tried.answer(), @turns[old @turn + 1])
  }

  // The right words are never a mistake, unless he says that they're all of the speech.
  claim if old @attempt is some(tried)
      and (old self).is_cue_out()
      and not tried.was_asked_for_more
      and @turns[old @turn + 1].wording.begins_with(tried.answer().letters)
      and not @part.accepts(tried.answer(), @turns[old @turn + 1]) {
    identical(self, Rehearsal {
      ..old self,
      attempt: Attempt { ..tried, was_asked_for_more: true },
    })
  }

  // Nor is one slip in six letters or more, unless it makes the answer for another of his speeches.
  claim if old @attempt is some(tried)
      and not tried.was_asked_for_more
      and @marks.size > (old @marks).size
      and @marks[@marks.size - 1].delivery is :wrong(_, _) {
    not part.has_a_slip(tried.answer().letters, @turns[old @turn + 1])
      or @part.is_an_answer(tried.answer().letters)
  }

  // If he's told that he gave another speech, it's his, it's different, and it accepts his answer.
  claim if old @attempt is some(tried)
      and @marks.size > (old @marks).size
      and @marks[@marks.size - 1].delivery is :wrong(_, some(instead)) {
    instead < @part.script.speeches.size
      and @part.plays(@part.script.speeches[instead])
      and @part.script.speeches[instead].wording.letters != @turns[old @turn + 1].wording.letters
      and @part.accepts(tried.answer(), @part.script.speeches[instead])
  }

  attempt = @attempt else return
  if not @is_due() { return @note_false_start(attempt.typed) }

  speech = @turns[@turn + 1]
  match @part.judge(attempt.answer(), speech) {
    :exact(word_count) => @enter(:right, word_count)
    :forgiven(word_count) => @enter(:forgiven, word_count)
    :needs_more => @attempt = Attempt { ..attempt, was_asked_for_more: true }
    :mistaken(instead) => @enter(:wrong(attempt.typed, instead), @part.required_words(speech))
  }
}

// The first request gets him the words that he has to type, and the second gives up on the speech.
pub fn Rehearsal.ask_for_prompt(edit self) {
  claim if old @is_over {
    identical(self, old self)
  } else if not (old self).is_cue_out() {
    @has_started_falsely(old self)
  } else if old @prompt is none {
    @prompt is not none and @delay() == (old self).delay() and identical(self, Rehearsal {
      ..old self,
      prompt: @prompt,
      attempt: none,
      was_late: @was_late,
    })
  } else {
    @has_entered(old self) and @marks.last()?.delivery == some(:gave_up)
  }

  if @is_over { return }
  if not @is_due() { return @note_false_start(@attempt?.typed) }
  if @prompt is some(prompt) { return @enter(:gave_up, prompt.word_count) }

  @save_lateness()
  @prompt = Prompt { word_count: @part.required_words(@turns[@turn + 1]) }
  @attempt = none
}

// The opening of his next speech, if he has asked for it.
pub fn Rehearsal.prompted_words(self) -> [Word] {
  claim if @prompt is none {
    result.is_empty()
  } else {
    result == @turns[@turn + 1].words[..@part.required_words(@turns[@turn + 1])]
  }

  prompt = @prompt else return []
  @turns[@turn + 1].words[..prompt.word_count]
}

// If he stops where he's late or has had a prompt, that entrance gets this mark. It's kept out of
// `marks`, since his speech isn't played and has to stay hidden.
pub fn Rehearsal.mark_if_stopped(self) -> Mark? {
  claim @grade_if_stopped() == if result is some(mark) { some(mark.grade()) } else { none }

  // **Graded once.** It's for the entrance that's due, which has no other, and has all its faults.
  claim if result is some(mark) {
    @is_cue_out()
      and mark.turn == @turn + 1
      and not @marks.any(other => other.turn == mark.turn)
      and mark.false_starts == @false_starts
      and mark.late_by == @delay()
      and mark.was_prompted == (@prompt is not none)
      and mark.delivery is :stopped
  }

  has_dried = @is_due() and (@prompt is not none or @late_by() is not none)
  if has_dried { @mark_for(:stopped) } else { none }
}

// The position in the script of the entrance that has this mark.
pub fn Rehearsal.entrance_of(self, mark: Mark) -> Size {
  claim result < @part.script.speeches.size and @part.script.speeches[result] == @turns[mark.turn]

  @part.script.speeches.find(@turns[mark.turn]) else panic("a call is never marked")
}

// Where the speech that's due begins in the script.
pub fn Rehearsal.due_line_number(self) -> Int {
  require @is_due()

  @turns[@turn + 1].line_number
}

// What's known of the entrance where he stops doesn't depend on its words.
pub proof fn stop_shows_nothing_hidden(a: Rehearsal, b: Rehearsal) {
  require differ_only_in_hidden_words(a, b)

  claim a.mark_if_stopped() == b.mark_if_stopped()
  claim if a.mark_if_stopped() is not none { a.due_line_number() == b.due_line_number() }

  lineup.same_lines(
    a.turns.value, b.turns.value, a.part.script.value, b.part.script.value, a.passages,
  )
}

// The two functions below are only here to be proved. Each returns true for every rehearsal.

// **A prompt can be trusted.** If he has typed the words that it shows, they're accepted.
pub fn prompt_is_accepted(edit run: Rehearsal) -> Bool {
  proved require run.prompt is not none
  proved require run.attempt is some(attempt)
    and attempt.answer().letters.bytes == wording.run_together(run.prompted_words())
  claim result

  speech = run.turns[run.turn + 1]
  count = run.part.required_words(speech)
  attempt = run.attempt else return false
  answer = attempt.answer()
  prove answer.letters.bytes == speech.wording.letters.bytes[..speech.wording.word_ends[count - 1]]
  prove answer.letters == speech.wording.letters
    or run.part.accepts(Answer { letters: answer.letters }, speech)
  prove answer.letters == speech.wording.letters or run.part.accepts(answer, speech)

  run.insist()
}

// **Knowing it is enough.** If he has typed the whole speech that's due, it's accepted.
pub fn whole_speech_is_accepted(edit run: Rehearsal) -> Bool {
  proved require run.is_cue_out()
  proved require run.attempt is some(attempt)
    and attempt.answer().letters.bytes == wording.run_together(run.turns[run.turn + 1].words)
  claim result

  run.insist()
}

// Presses Enter, and again if he's asked for more. Returns whether he was then marked right.
// It's for the two proofs above and for tests, and the program never calls it.
fn Rehearsal.insist(edit self) -> Bool {
  count = @marks.size
  @submit()
  if @marks.size == count { @submit() }
  @marks.size == count + 1 and @marks[count].delivery is :right
}
