// Finds cues that end alike but call for different speeches, which can send a scene into the wrong
// act.
import ./lineup { Passage }
import ./part { Part }
import ./script { Script, Speech }
import ./words { Word }

pub data Drill {
  // Positions in the script of his speeches that follow these cues.
  entrances: List<Size>,
  // How many words all of the cues end with.
  shared_words: Size,
  // Those words, or none if he speaks all of the cues himself, since then they're hidden.
  ending: Text?,
  passages: List<Passage>,
}

// The first speech of a scene has no cue in the script.
fn cued_entrances(part: Part) -> List<Size> {
  var entrances = List<Size>()
  for index, speech in part.script.speeches {
    if part.plays(speech) and index > part.script.scenes[speech.scene].first {
      entrances.push(index)
    }
  }

  entrances
}

fn cue_for(script: Script, entrance: Size) -> read Speech { script.speeches[entrance - 1] }

fn last_words(cue: Speech, count: Size) -> Text {
  cue.words.last_items(count).map(word => word.letters).join(" ")
}

// Cues are grouped by their last two words, or by their last if that word is a cue by itself.
fn group_by_ending(script: Script, entrances: [Size]) -> List<List<Size>> {
  endings = Set.of(entrances.map(entrance => last_words(cue_for(script, entrance), 2)))
  var groups = Map<Text, List<Size>>()
  for entrance in entrances {
    cue = cue_for(script, entrance)
    key = last_words(cue, if endings.has(last_words(cue, 1)) { 1 } else { 2 })
    groups.get_or_insert(key, []).push(entrance)
  }

  groups.values()
}

fn has_different_replies(script: Script, group: [Size]) -> Bool {
  first = script.speeches[group[0]]
  group.any(entrance => script.speeches[entrance].wording.letters != first.wording.letters)
}

fn shared_ending(one: [Word], other: [Word]) -> Size {
  most = min(one.size, other.size)
  for count in 0..most {
    if one[one.size - 1 - count].letters != other[other.size - 1 - count].letters { return count }
  }

  most
}

// For each speech, whether a passage can start there. It can't be his, since that's hidden, and it
// has to tell him where he is, so nothing else in its scene can have the same words.
fn landmarks(part: Part) -> List<Bool> {
  var counts = Map<(Size, Text), Int>()
  for speech in part.script.speeches { counts.increment((speech.scene, speech.wording.letters)) }
  part.script.speeches.map(speech => {
    not part.plays(speech) and counts.get((speech.scene, speech.wording.letters)) == 1
  })
}

// Each passage goes from a landmark, or the top of a scene, to an entrance. If it would overlap the
// passage before, the two are joined, so that no entrance comes up twice.
fn passages_to(script: Script, entrances: [Size], is_landmark: [Bool]) -> List<Passage> {
  var passages = List<Passage>()
  for entrance in entrances {
    top = script.scenes[script.speeches[entrance].scene].first
    taken = passages.last()?.end else 0
    var first = entrance - 1
    while first > top and first >= taken and not is_landmark[first] { first -= 1 }
    if first < taken and passages.pop() is some(previous) { first = previous.first }
    passages.push(Passage { first, end: entrance + 1 })
  }

  passages
}

fn drill_for(part: Part, entrances: [Size], is_landmark: [Bool]) -> Drill {
  script = part.script.value
  sample = cue_for(script, entrances[0]).words
  var shared_words: Size = sample.size
  for entrance in entrances {
    shared_words = min(shared_words, shared_ending(sample, cue_for(script, entrance).words))
  }

  ending = entrances
    .first_where(entrance => not part.plays(cue_for(script, entrance)))
    .map(entrance => words.spoken_text(cue_for(script, entrance).words.last_items(shared_words)))
  Drill { entrances, shared_words, ending, passages: passages_to(script, entrances, is_landmark) }
}

// The cues that are most alike come first.
pub fn find(part: Part) -> List<Drill> {
  script = part.script.value
  is_landmark = landmarks(part)
  group_by_ending(script, cued_entrances(part))
    .filter(group => has_different_replies(script, group))
    .map(group => drill_for(part, group, is_landmark))
    .sorted_by(drill => -drill.shared_words)
}
