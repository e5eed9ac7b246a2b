// The actor's part, and how his answers are judged. `Part.judge` gives the first of these that
// fits:
// - **Exact.** It's right letter for letter, and is enough. That's three words or all of a shorter
//   speech, and as many more as it takes to tell the speech from every different one of his.
// - **Forgiven.** It would be enough but for one slip, and couldn't be a different speech of his.
// - **Needs more.** It begins some speech of his, with a slip or without, but stops too soon.
// - **Mistaken.** It's anything else, such as too few words that he says are the whole speech.
import ./script { Role, Script, Speech }
import ./slips
import ./wording { Wording }

pub data Part { script: Frozen<Script>, roles: List<Role> }

pub data Answer {
  // What he typed, after `words.letters_of`.
  letters: Text,
  // He says that this is all of the speech. Only that can tell "Yes" from "Yes, my lord".
  is_whole: Bool = false,
}

// `word_count` is how many of the speech's words he has given, and `instead` is the position in the
// script of the speech that he gave, if it's one of his.
pub type Verdict =
  | exact(word_count: Size)
  | forgiven(word_count: Size)
  | needs_more
  | mistaken(instead: Size?)

pub fn Part.plays(self, speech: Speech) -> Bool {
  claim result == any role in speech.speakers { @roles.has(role) }

  speech.speakers.any(role => @roles.has(role))
}

pub fn Part.judge(self, answer: Answer, due: Speech) -> Verdict {
  if @accepts_exactly(answer, due) { return :exact(due.wording.word_count(answer.letters.size)) }
  if due.wording.meant_by(answer.letters) is some(meant) and @forgives(answer, due) {
    return :forgiven(due.wording.word_count(meant.size))
  }

  if not answer.is_whole
      and (due.wording.begins_with(answer.letters) or @needs_more(answer.letters)) {
    return :needs_more
  }

  :mistaken(@given_instead(answer, due))
}

// Exact answers, and the shortest of them, which is what a prompt gives.

// Whether two different speeches of his both fit.
fn Part.has_two(self, fits: fn(Wording) -> Bool) -> Bool {
  first = @script.speeches.first_where(speech => @plays(speech) and fits(speech.wording))
    else return false

  @script.speeches.any(speech => {
    @plays(speech) and fits(speech.wording) and speech.wording.letters != first.wording.letters
  })
}

fn Part.is_ambiguous(self, letters: Str) -> Bool {
  @has_two(wording => wording.begins_with(letters))
}

fn is_enough(answer: Answer, wording: Wording, is_ambiguous: Bool) -> Bool {
  (answer.is_whole and answer.letters == wording.letters)
    or (wording.opens_with(answer.letters) and not is_ambiguous)
}

// Whether the answer is right letter for letter, and is enough of the speech.
pub fn Part.accepts_exactly(self, answer: Answer, speech: Speech) -> Bool {
  // Only the speech's own opening is accepted.
  claim if result { speech.wording.letters.starts_with(answer.letters) }

  is_enough(answer, speech.wording, @is_ambiguous(answer.letters))
}

fn Part.identify_exactly(self, answer: Answer) -> Size? {
  is_ambiguous = @is_ambiguous(answer.letters)
  @script.speeches.find_where(speech => {
    @plays(speech) and is_enough(answer, speech.wording, is_ambiguous)
  })
}

// How many of the speech's words he has to type.
pub fn Part.required_words(self, speech: Speech) -> Size {
  claim never panics

  // They're enough, or else they're the whole speech, which is accepted once he says so.
  claim @is_told_by(speech, result) or result == speech.words.size

  // No fewer would do, so a prompt gives away no more than it has to.
  claim every count in 0..result { not @is_told_by(speech, count) }

  for index, end in speech.wording.word_ends {
    opening = Answer { letters: speech.wording.letters[..end] }
    if @accepts_exactly(opening, speech) { return index + 1 }
  }

  speech.words.size
}

// Forgiven answers.

// Whether the answer would be forgiven, if he had no other speech.
fn is_enough_but_for_a_slip(answer: Answer, wording: Wording) -> Bool {
  meant = wording.meant_by(answer.letters) else return false
  if not slips.can_be_forgiven_in(meant) { return false }
  if answer.is_whole { return meant == wording.letters }

  // Leaving off a word of one letter is too few words, and not a slip.
  wording.opens_with(meant) and not wording.begins_with(answer.letters)
}

// Whether he might have been giving this speech, with a slip or without.
fn could_be(answer: Answer, wording: Wording) -> Bool {
  if answer.is_whole {
    return wording.begins_with(answer.letters) or is_enough_but_for_a_slip(answer, wording)
  }

  wording.letters.starts_with(answer.letters)
    or (wording.meant_by(answer.letters) is some(meant) and slips.can_be_forgiven_in(meant))
}

// Whether the answer has one slip, and still tells the speech from every different one of his.
pub fn Part.forgives(self, answer: Answer, speech: Speech) -> Bool {
  // The opening words of a different speech are never taken for a slip in this one.
  claim every other in @script.speeches {
    if result and @plays(other) and other.wording.begins_with(answer.letters) {
      other.wording.letters == speech.wording.letters
    }
  }

  is_enough_but_for_a_slip(answer, speech.wording) and not @script.speeches.any(other => {
    @plays(other)
      and could_be(answer, other.wording)
      and other.wording.letters != speech.wording.letters
  })
}

// Answers that need more.

// Whether these letters have one slip, and would be too little of the speech without it.
fn slips_and_stops_short(letters: Str, wording: Wording) -> Bool {
  if wording.meant_by(letters) is some(meant) { return not wording.opens_with(meant) }

  // He may have stopped inside a word. If that's a slip too, he has made two.
  for size in letters.size - slips.max_size_change..=letters.size + slips.max_size_change {
    meant = wording.letters.slice(0, size) else continue
    if slips.is_one(letters, meant)
        and slips.can_be_forgiven_in(meant)
        and not is_enough_but_for_a_slip(Answer { letters: meant }, wording) {
      return true
    }
  }

  false
}

// Whether these letters begin a speech of his, with a slip or without, but stop too soon. This
// doesn't depend on which speech is due, so asking him to go on doesn't tell him that he's right so
// far.
pub fn Part.needs_more(self, letters: Str) -> Bool {
  // One slip in six letters or more is either forgiven or gets him asked for more, unless it makes
  // the answer for a speech of his.
  claim every speech in @script.speeches {
    if @plays(speech) and has_a_slip(letters, speech) {
      result or @forgives(Answer { letters }, speech) or @is_an_answer(letters)
    }
  }

  prove every speech in @script.speeches {
    every count in 1..=speech.words.size {
      if is_slip_in(letters, speech, count) {
        speech.wording.meant_by(letters) is some(meant) and slips.can_be_forgiven_in(meant)
      }
    }
  } by {
    meant_is_no_shorter(letters, speech, count)
  }

  if @identify_exactly(Answer { letters }) is not none { return false }
  @script.speeches.any(speech => {
    @plays(speech)
      and (speech.wording.letters.starts_with(letters)
        or slips_and_stops_short(letters, speech.wording))
  }) or @has_two(wording => wording.meant_by(letters) is not none)
}

// Mistaken answers.

// Returns the position in the script of a speech of his that the answer would be accepted for.
pub fn Part.identify(self, answer: Answer) -> Size? {
  claim if result is some(index) {
    index < @script.speeches.size
      and @plays(@script.speeches[index])
      and @accepts(answer, @script.speeches[index])
  }

  if @identify_exactly(answer) is some(index) { return index }

  // If the slip isn't forgiven in the first such speech, it isn't in any.
  index = try @script.speeches.find_where(speech => {
    @plays(speech) and is_enough_but_for_a_slip(answer, speech.wording)
  })

  if @forgives(answer, @script.speeches[index]) { index } else { none }
}

// Which other speech he gave in place of `due`, if any. The same words may be divided otherwise
// elsewhere, so an answer can be enough for them there and not here.
pub fn Part.given_instead(self, answer: Answer, due: Speech) -> Size? {
  claim if result is some(index) {
    result == @identify(answer) and @script.speeches[index].wording.letters != due.wording.letters
  }

  index = try @identify(answer)
  if @script.speeches[index].wording.letters == due.wording.letters { none } else { index }
}

// The rest of this file is only for claims and tests. The program never calls it.

// Whether the answer is exact or forgiven.
pub fn Part.accepts(self, answer: Answer, speech: Speech) -> Bool {
  // **One slip at most.** Only the speech's own opening words are accepted, and under six letters
  // they have to be exact.
  claim if result {
    speech.wording.begins_with(answer.letters) or has_a_slip(answer.letters, speech)
  }

  // Forgiving slips takes nothing away.
  claim if @accepts_exactly(answer, speech) { result }

  // Someone who knows the whole speech is never refused.
  claim if answer.is_whole and answer.letters == speech.wording.letters { result }

  // Nor is an opening that none of his different speeches has.
  claim if speech.wording.opens_with(answer.letters)
      and (every other in @script.speeches {
        if @plays(other) and other.wording.letters.starts_with(answer.letters) {
          other.wording.letters == speech.wording.letters
        }
      }) {
    result
  }

  // Nor is one slip in three words, or in the whole speech, if no different speech is as near.
  claim every count in 1..=speech.words.size {
    if is_slip_in(answer.letters, speech, count)
        and count >= min(3, speech.words.size)
        and not answer.is_whole
        and not speech.wording.begins_with(answer.letters)
        and (every other in @script.speeches {
          if @plays(other) and other.wording.letters != speech.wording.letters {
            not other.wording.letters.starts_with(answer.letters)
              and not has_a_slip(answer.letters, other)
          }
        }) {
      result
    }
  }

  prove every count in 1..=speech.words.size {
    if is_slip_in(answer.letters, speech, count) and count >= min(3, speech.words.size) {
      speech.wording.meant_by(answer.letters) is some(meant)
        and slips.can_be_forgiven_in(meant)
        and speech.wording.opens_with(meant)
    }
  } by {
    meant_is_no_shorter(answer.letters, speech, count)
  }

  @accepts_exactly(answer, speech) or @forgives(answer, speech)
}

// What he typed is one slip from the speech's first `count` words, which have six letters or more.
pub spec fn is_slip_in(typed: Str, speech: Speech, count: Int) -> Bool {
  1 <= count <= speech.words.size
    and speech.wording.is_near(typed, speech.wording.word_ends[count - 1])
    and speech.wording.letters.bytes[..speech.wording.word_ends[count - 1]].char_count() >= 6
}

pub spec fn has_a_slip(typed: Str, speech: Speech) -> Bool {
  any count in 1..=speech.words.size { is_slip_in(typed, speech, count) }
}

// These letters are accepted for some speech of his, just as they are.
pub spec fn Part.is_an_answer(self, letters: Str) -> Bool {
  any speech in @script.speeches {
    @plays(speech) and @accepts_exactly(Answer { letters }, speech)
  }
}

// Typing that many of the speech's words is accepted, without his saying that they're all of it.
pub spec fn Part.is_told_by(self, speech: Speech, count: Int) -> Bool {
  1 <= count <= speech.words.size
    and @accepts(
      Answer { letters: speech.wording.letters[..speech.wording.word_ends[count - 1]] },
      speech,
    )
}

pub spec fn is_rising(entrances: [Size]) -> Bool {
  every later in 0..entrances.size {
    every earlier in 0..later { entrances[earlier] < entrances[later] }
  }
}

// These are speeches of his, in the script's order.
pub spec fn Part.has_entrances(self, entrances: [Size]) -> Bool {
  is_rising(entrances) and every entrance in entrances {
    entrance < @script.speeches.size and @plays(@script.speeches[entrance])
  }
}

// The speech is his, and the one before it is in the same scene.
pub spec fn Part.is_cued(self, index: Int) -> Bool {
  0 < index < @script.speeches.size
    and @plays(@script.speeches[index])
    and @script.speeches[index - 1].scene == @script.speeches[index].scene
}

// Nothing that he can type would pass for two different speeches of his.
pub proof fn no_answer_fits_two_speeches(part: Part, answer: Answer, one: Size, other: Size) {
  require one < part.script.speeches.size, other < part.script.speeches.size
  require part.plays(part.script.speeches[one]), part.plays(part.script.speeches[other])
  require part.accepts(answer, part.script.speeches[one])
  require part.accepts(answer, part.script.speeches[other])

  claim part.script.speeches[one].wording.letters == part.script.speeches[other].wording.letters
}

// If he's taken to have meant more words than he did, those are enough too.
proof fn meant_is_no_shorter(typed: Str, speech: Speech, count: Int) {
  require is_slip_in(typed, speech, count)
  claim speech.wording.meant_by(typed) is some(meant)
    and slips.can_be_forgiven_in(meant)
    and if count >= min(3, speech.words.size) { speech.wording.opens_with(meant) }

  ends = speech.wording.word_ends
  letters = speech.wording.letters.bytes
  if speech.wording.meant_by(typed) is some(meant) {
    prove meant.bytes == letters[..ends[count - 1]] + letters[ends[count - 1]..meant.size]
    prove ends[..count].count(end => end <= meant.size) == count
  }
}
