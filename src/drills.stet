// Finds cues that end alike but call for different speeches, which can send a scene into the wrong
// act, and chooses the passages that lead to those entrances or to his trouble spots.
import random
import ./lineup { Passage }
import ./part { Part }
import ./script { Script, Speech }
import ./words { Word }

// How many speeches may come before a trouble spot's passage.
const max_lead_in = 2

pub data Drill {
  // Positions in the script of his speeches that follow these cues.
  entrances: List<Size>,
  // How many words all of the cues end with.
  shared_words: Size,
  // Those words, or none if he speaks all of the cues himself, since then they're hidden.
  ending: Text?,
  passages: List<Passage>,
}

// The speech is his, and the one before it is in the same scene.
pub spec fn is_cued(part: Part, index: Int) -> Bool {
  0 < index < part.script.speeches.size
    and part.plays(part.script.speeches[index])
    and part.script.speeches[index - 1].scene == part.script.speeches[index].scene
}

// Their last two words are the same, or one is a single word and the other ends with it.
pub spec fn ends_alike(one: [Word], other: [Word]) -> Bool {
  one.size > 0
    and other.size > 0
    and one[one.size - 1].letters == other[other.size - 1].letters
    and (one.size == 1
      or other.size == 1
      or one[one.size - 2].letters == other[other.size - 2].letters)
}

// These two entrances have cues that end alike, and call for different speeches.
pub spec fn are_confusable(part: Part, one: Int, other: Int) -> Bool {
  speeches = part.script.speeches
  is_cued(part, one)
    and is_cued(part, other)
    and ends_alike(speeches[one - 1].words, speeches[other - 1].words)
    and speeches[one].wording.letters != speeches[other].wording.letters
}

// One of the passages has both the entrance and its cue.
pub spec fn leads_to(passages: [Passage], entrance: Int) -> Bool {
  any passage in passages { passage.first < entrance < passage.end }
}

// One of the passages has the entrance. Its cue is there too, or is the call that opens its scene.
pub spec fn brings_up(script: Script, passages: [Passage], entrance: Int) -> Bool {
  any passage in passages {
    passage.has(entrance)
      and (passage.first < entrance or script.scenes.any(scene => scene.first == entrance))
  }
}

pub spec fn are_drilled_together(drills: [Drill], one: Int, other: Int) -> Bool {
  any drill in drills {
    leads_to(drill.passages, one) and leads_to(drill.passages, other)
  }
}

spec fn is_rising(entrances: [Size]) -> Bool {
  every later in 0..entrances.size {
    every earlier in 0..later { entrances[earlier] < entrances[later] }
  }
}

// These are speeches of his, in the script's order.
pub spec fn are_his(part: Part, entrances: [Size]) -> Bool {
  is_rising(entrances) and every entrance in entrances {
    entrance < part.script.speeches.size and part.plays(part.script.speeches[entrance])
  }
}

spec fn are_cued(part: Part, entrances: [Size]) -> Bool {
  is_rising(entrances) and every entrance in entrances { is_cued(part, entrance) }
}

// The first speech of a scene has no cue in the script.
fn cued_entrances(part: Part) -> List<Size> {
  claim are_cued(part, result)
  claim every index in 0..part.script.speeches.size {
    if is_cued(part, index) { result.has(index) }
  }

  var entrances = List<Size>()
  for index, speech in part.script.speeches {
    invariant are_cued(part, entrances) and every entrance in entrances { entrance < index }

    if part.plays(speech) and index > part.script.scenes[speech.scene].first {
      entrances.push(index)
    }
  }

  entrances
}

fn cue_for(script: Script, entrance: Size) -> read Speech { script.speeches[entrance - 1] }

// Cues are grouped by their last two words, or by their last if that word is a cue by itself.
fn ending_of(cue: [Word], lone_words: Set<Text>) -> (Text?, Text) {
  last = cue[cue.size - 1].letters
  (if cue.size == 1 or lone_words.has(last) { none } else { some(cue[cue.size - 2].letters) }, last)
}

fn group_by_ending(part: Part, entrances: [Size]) -> List<List<Size>> {
  proved require are_cued(part, entrances)
  claim every group in result { are_cued(part, group) }
  claim every one in entrances {
    every other in entrances {
      if are_confusable(part, one, other) {
        any group in result { group.has(one) and group.has(other) }
      }
    }
  }

  script = part.script.value
  var lone_words = Set<Text>()
  for at, entrance in entrances {
    invariant every done in entrances[..at] {
      if script.speeches[done - 1].words is [word] { lone_words.has(word.letters) }
    }

    if cue_for(script, entrance).words is [word] { lone_words.add(word.letters) }
  }

  var groups = Map<(Text?, Text), List<Size>>()
  for at, entrance in entrances {
    invariant every _, group in groups {
      are_cued(part, group) and every member in group { at > 0 and member <= entrances[at - 1] }
    }

    invariant every done in entrances[..at] {
      groups.get(ending_of(script.speeches[done - 1].words, lone_words)) is some(group)
        and group.has(done)
    }

    groups.get_or_insert(ending_of(cue_for(script, entrance).words, lone_words), []).push(entrance)
  }

  groups.values()
}

fn has_different_replies(script: Script, group: [Size]) -> Bool {
  claim if not result {
    every one in group {
      every other in group {
        script.speeches[one].wording.letters == script.speeches[other].wording.letters
      }
    }
  }

  first = script.speeches[group[0]]
  group.any(entrance => script.speeches[entrance].wording.letters != first.wording.letters)
}

fn shared_ending(one: [Word], other: [Word]) -> Size {
  most = min(one.size, other.size)
  for count in 0..most {
    if one[one.size - 1 - count].letters != other[other.size - 1 - count].letters { return count }
  }

  most
}

// For each speech, whether a passage can start there. It can't be his, since that's hidden, and it
// has to tell him where he is, so nothing else in its scene can have the same words.
fn landmarks(part: Part) -> List<Bool> {
  var counts = Map<(Size, Text), Int>()
  for speech in part.script.speeches { counts.increment((speech.scene, speech.wording.letters)) }
  part.script.speeches.map(speech => {
    not part.plays(speech) and counts.get((speech.scene, speech.wording.letters)) == 1
  })
}

// Each passage goes from a landmark, or the top of a scene, to an entrance. If it would overlap the
// passage before, the two are joined, so that no entrance comes up twice.
fn passages_to(part: Part, entrances: [Size], is_landmark: [Bool]) -> List<Passage> {
  proved require are_his(part, entrances)
  claim lineup.are_apart(part.script.value, result)
  claim every entrance in entrances {
    if is_cued(part, entrance) { leads_to(result, entrance) }
  }

  claim every entrance in entrances { brings_up(part.script.value, result, entrance) }
  claim every passage in result { entrances.has(passage.end - 1) }

  script = part.script.value
  var passages = List<Passage>()
  for at, entrance in entrances {
    invariant if passages.last() is some(last) { at > 0 and last.end == entrances[at - 1] + 1 }

    top = script.scenes[script.speeches[entrance].scene].first
    taken = passages.last()?.end else 0
    var first = max(entrance - 1, top)
    while first > top and first >= taken and not is_landmark[first] { first -= 1 }
    if first < taken and passages.pop() is some(previous) { first = previous.first }
    passages.push(Passage { first, end: entrance + 1 })
  }

  passages
}

// Where a passage starts if it adds up to `count` of the speeches just before `first`.
fn lead_in(part: Part, first: Size, count: Size) -> Size {
  // **Lead-in.** It adds no speech of his, and none from another scene.
  claim first - count <= result <= first
  claim every index in result..first {
    not part.plays(part.script.speeches[index])
      and part.script.speeches[index].scene == part.script.speeches[first].scene
  }

  speeches = part.script.speeches
  top = max(part.script.scenes[speeches[first].scene].first, first - count)
  var start = first
  while start > top and not part.plays(speeches[start - 1]) { start -= 1 }
  start
}

// The passages for his trouble spots. Each starts where a drill's would, or at random a little
// sooner, so that he can't count on the first pause being his.
pub fn trouble_passages(part: Part, entrances: [Size], edit rng: random.Rng) -> List<Passage> {
  proved require are_his(part, entrances)

  // **Each with its cue,** and no speech twice.
  claim every entrance in entrances { brings_up(part.script.value, result, entrance) }
  claim lineup.are_apart(part.script.value, result)

  drilled = passages_to(part, entrances, landmarks(part))
  var passages = List<Passage>()
  for at, passage in drilled {
    invariant passages.size == at and lineup.are_apart(part.script.value, passages)
    invariant every done in 0..at {
      passages[done].first <= drilled[done].first and passages[done].end == drilled[done].end
    }

    first = lead_in(part, passage.first, rng.below(max_lead_in + 1))

    // The passages before end with speeches of his, so a lead-in can't reach into them.
    prove every done in 0..at { part.plays(part.script.speeches[drilled[done].end - 1]) }
    passages.push(Passage { first, end: passage.end })
  }

  passages
}

fn drill_for(part: Part, entrances: [Size], is_landmark: [Bool]) -> Drill {
  proved require are_cued(part, entrances)
  claim lineup.are_apart(part.script.value, result.passages)
  claim every entrance in entrances { leads_to(result.passages, entrance) }

  // **Hidden.** The words that name a drill are taken from a cue that isn't his.
  claim if result.ending is some(ending) {
    any entrance in entrances {
      not part.plays(part.script.speeches[entrance - 1])
        and ending == words.spoken_text(
          part.script.speeches[entrance - 1].words.last_items(result.shared_words)
        )
    }
  }

  script = part.script.value
  sample = cue_for(script, entrances[0]).words
  var shared_words: Size = sample.size
  for entrance in entrances {
    shared_words = min(shared_words, shared_ending(sample, cue_for(script, entrance).words))
  }

  ending = entrances
    .first_where(entrance => not part.plays(cue_for(script, entrance)))
    .map(entrance => words.spoken_text(cue_for(script, entrance).words.last_items(shared_words)))
  Drill { entrances, shared_words, ending, passages: passages_to(part, entrances, is_landmark) }
}

// The cues that are most alike come first.
pub fn find(part: Part) -> List<Drill> {
  // **Drilled together.** Any two entrances that he could confuse are in one drill, with their
  // cues.
  claim every one in 0..part.script.speeches.size {
    every other in 0..part.script.speeches.size {
      if are_confusable(part, one, other) { are_drilled_together(result, one, other) }
    }
  }

  // No speech comes up twice in a drill.
  claim every drill in result { lineup.are_apart(part.script.value, drill.passages) }

  script = part.script.value
  is_landmark = landmarks(part)
  groups = group_by_ending(part, cued_entrances(part))
  var found = List<Drill>()
  for at, group in groups {
    invariant every done in groups[..at] {
      every one in done {
        every other in done {
          if are_confusable(part, one, other) { are_drilled_together(found, one, other) }
        }
      }
    }

    if has_different_replies(script, group) { found.push(drill_for(part, group, is_landmark)) }
  }

  found.sorted_by(drill => -drill.shared_words)
}
