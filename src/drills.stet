// Finds cues that end alike but call for different speeches, which can send a scene into the wrong
// act.
import ./lineup { Passage }
import ./part { Part, is_rising }
import ./passages { landmarks, leads_to, passages_to }
import ./script { Script, Speech }
import ./words { Word }

pub data Drill {
  // Positions in the script of his speeches that follow these cues.
  entrances: List<Size>,
  // How many words all of the cues end with.
  shared_words: Size,
  // Those words, or none if he speaks all of the cues himself, since then they're hidden.
  ending: Text?,
  passages: List<Passage>,
}

// Their last two words are the same, or one is a single word and the other ends with it.
pub spec fn ends_alike(one: [Word], other: [Word]) -> Bool {
  one.size > 0
    and other.size > 0
    and one[one.size - 1].letters == other[other.size - 1].letters
    and (one.size == 1
      or other.size == 1
      or one[one.size - 2].letters == other[other.size - 2].letters)
}

// These two entrances have cues that end alike, and call for different speeches.
pub spec fn are_confusable(part: Part, one: Int, other: Int) -> Bool {
  speeches = part.script.speeches
  part.is_cued(one)
    and part.is_cued(other)
    and ends_alike(speeches[one - 1].words, speeches[other - 1].words)
    and speeches[one].wording.letters != speeches[other].wording.letters
}

pub spec fn are_drilled_together(drills: [Drill], one: Int, other: Int) -> Bool {
  any drill in drills {
    leads_to(drill.passages, one) and leads_to(drill.passages, other)
  }
}

spec fn are_cued(part: Part, entrances: [Size]) -> Bool {
  is_rising(entrances) and every entrance in entrances { part.is_cued(entrance) }
}

// The first speech of a scene has no cue in the script.
fn cued_entrances(part: Part) -> List<Size> {
  claim are_cued(part, result)
  claim every index in 0..part.script.speeches.size {
    if part.is_cued(index) { result.has(index) }
  }

  var entrances = List<Size>()
  for index, speech in part.script.speeches {
    invariant are_cued(part, entrances) and every entrance in entrances { entrance < index }

    if part.plays(speech) and index > part.script.scenes[speech.scene].first {
      entrances.push(index)
    }
  }

  entrances
}

fn cue_for(script: Script, entrance: Size) -> read Speech { script.speeches[entrance - 1] }

// Cues are grouped by their last two words, or by their last if that word is a cue by itself.
fn ending_of(cue: [Word], lone_words: Set<Text>) -> (Text?, Text) {
  last = cue[cue.size - 1].letters
  (if cue.size == 1 or lone_words.has(last) { none } else { some(cue[cue.size - 2].letters) }, last)
}

fn group_by_ending(part: Part, entrances: [Size]) -> List<List<Size>> {
  proved require are_cued(part, entrances)
  claim every group in result { are_cued(part, group) }
  claim every one in entrances {
    every other in entrances {
      if are_confusable(part, one, other) {
        any group in result { group.has(one) and group.has(other) }
      }
    }
  }

  script = part.script.value
  var lone_words = Set<Text>()
  for at, entrance in entrances {
    invariant every done in entrances[..at] {
      if script.speeches[done - 1].words is [word] { lone_words.has(word.letters) }
    }

    if cue_for(script, entrance).words is [word] { lone_words.add(word.letters) }
  }

  var groups = Map<(Text?, Text), List<Size>>()
  for at, entrance in entrances {
    invariant every _, group in groups {
      are_cued(part, group) and every member in group { at > 0 and member <= entrances[at - 1] }
    }

    invariant every done in entrances[..at] {
      groups.get(ending_of(script.speeches[done - 1].words, lone_words)) is some(group)
        and group.has(done)
    }

    groups.get_or_insert(ending_of(cue_for(script, entrance).words, lone_words), []).push(entrance)
  }

  groups.values()
}

fn has_different_replies(script: Script, group: [Size]) -> Bool {
  claim if not result {
    every one in group {
      every other in group {
        script.speeches[one].wording.letters == script.speeches[other].wording.letters
      }
    }
  }

  first = script.speeches[group[0]]
  group.any(entrance => script.speeches[entrance].wording.letters != first.wording.letters)
}

fn shared_ending(one: [Word], other: [Word]) -> Size {
  most = min(one.size, other.size)
  for count in 0..most {
    if one[one.size - 1 - count].letters != other[other.size - 1 - count].letters { return count }
  }

  most
}

fn drill_for(part: Part, entrances: [Size], is_landmark: [Bool]) -> Drill {
  proved require are_cued(part, entrances)
  claim lineup.are_apart(part.script.value, result.passages)
  claim every entrance in entrances { leads_to(result.passages, entrance) }

  // **Hidden.** The words that name a drill are taken from a cue that isn't his.
  claim if result.ending is some(ending) {
    any entrance in entrances {
      not part.plays(part.script.speeches[entrance - 1])
        and ending == words.spoken_text(
          part.script.speeches[entrance - 1].words.last_items(result.shared_words)
        )
    }
  }

  script = part.script.value
  sample = cue_for(script, entrances[0]).words
  var shared_words: Size = sample.size
  for entrance in entrances {
    shared_words = min(shared_words, shared_ending(sample, cue_for(script, entrance).words))
  }

  ending = entrances
    .first_where(entrance => not part.plays(cue_for(script, entrance)))
    .map(entrance => words.spoken_text(cue_for(script, entrance).words.last_items(shared_words)))
  Drill { entrances, shared_words, ending, passages: passages_to(part, entrances, is_landmark) }
}

// The cues that are most alike come first.
pub fn find(part: Part) -> List<Drill> {
  // **Drilled together.** Any two entrances that he could confuse are in one drill, with their
  // cues.
  claim every one in 0..part.script.speeches.size {
    every other in 0..part.script.speeches.size {
      if are_confusable(part, one, other) { are_drilled_together(result, one, other) }
    }
  }

  // No speech comes up twice in a drill.
  claim every drill in result { lineup.are_apart(part.script.value, drill.passages) }

  script = part.script.value
  is_landmark = landmarks(part)
  groups = group_by_ending(part, cued_entrances(part))
  var found = List<Drill>()
  for at, group in groups {
    invariant every done in groups[..at] {
      every one in done {
        every other in done {
          if are_confusable(part, one, other) { are_drilled_together(found, one, other) }
        }
      }
    }

    if has_different_replies(script, group) { found.push(drill_for(part, group, is_landmark)) }
  }

  found.sorted_by(drill => -drill.shared_words)
}
