// Chooses the passages that lead to some of his entrances, for a drill or for Trouble spots.
import random
import ./lineup { Passage }
import ./part { Part }
import ./script { Script }

// How many speeches may come before a trouble spot's passage.
const max_lead_in = 2

// One of the passages has both the entrance and its cue.
pub spec fn leads_to(passages: [Passage], entrance: Int) -> Bool {
  any passage in passages { passage.first < entrance < passage.end }
}

// One of the passages has the entrance. Its cue is there too, or is the call that opens its scene.
pub spec fn brings_up(script: Script, passages: [Passage], entrance: Int) -> Bool {
  any passage in passages {
    passage.has(entrance)
      and (passage.first < entrance or script.scenes.any(scene => scene.first == entrance))
  }
}

// For each speech, whether a passage can start there. It can't be his, since that's hidden, and it
// has to tell him where he is, so nothing else in its scene can have the same words.
pub fn landmarks(part: Part) -> List<Bool> {
  var counts = Map<(Size, Text), Int>()
  for speech in part.script.speeches { counts.increment((speech.scene, speech.wording.letters)) }
  part.script.speeches.map(speech => {
    not part.plays(speech) and counts.get((speech.scene, speech.wording.letters)) == 1
  })
}

// Each passage goes from a landmark, or the top of a scene, to an entrance. If it would overlap the
// passage before, the two are joined, so that no entrance comes up twice.
pub fn passages_to(part: Part, entrances: [Size], is_landmark: [Bool]) -> List<Passage> {
  proved require part.has_entrances(entrances)
  claim lineup.are_apart(part.script.value, result)
  claim every entrance in entrances {
    if part.is_cued(entrance) { leads_to(result, entrance) }
  }

  claim every entrance in entrances { brings_up(part.script.value, result, entrance) }
  claim every passage in result { entrances.has(passage.end - 1) }

  script = part.script.value
  var passages = List<Passage>()
  for at, entrance in entrances {
    invariant if passages.last() is some(last) { at > 0 and last.end == entrances[at - 1] + 1 }

    top = script.scenes[script.speeches[entrance].scene].first
    taken = passages.last()?.end else 0
    var first = max(entrance - 1, top)
    while first > top and first >= taken and not is_landmark[first] { first -= 1 }
    if first < taken and passages.pop() is some(previous) { first = previous.first }
    passages.push(Passage { first, end: entrance + 1 })
  }

  passages
}

// Where a passage starts if it adds up to `count` of the speeches just before `first`.
fn lead_in(part: Part, first: Size, count: Size) -> Size {
  // **Lead-in.** It adds no speech of his, and none from another scene.
  claim first - count <= result <= first
  claim every index in result..first {
    not part.plays(part.script.speeches[index])
      and part.script.speeches[index].scene == part.script.speeches[first].scene
  }

  speeches = part.script.speeches
  top = max(part.script.scenes[speeches[first].scene].first, first - count)
  var start = first
  while start > top and not part.plays(speeches[start - 1]) { start -= 1 }
  start
}

// The passages for his trouble spots. Each starts where a drill's would, or at random a little
// sooner, so that he can't count on the first pause being his.
pub fn trouble_passages(part: Part, entrances: [Size], edit rng: random.Rng) -> List<Passage> {
  proved require part.has_entrances(entrances)

  // **Each with its cue,** and no speech twice.
  claim every entrance in entrances { brings_up(part.script.value, result, entrance) }
  claim lineup.are_apart(part.script.value, result)

  drilled = passages_to(part, entrances, landmarks(part))
  var passages = List<Passage>()
  for at, passage in drilled {
    invariant passages.size == at and lineup.are_apart(part.script.value, passages)
    invariant every done in 0..at {
      passages[done].first <= drilled[done].first and passages[done].end == drilled[done].end
    }

    first = lead_in(part, passage.first, rng.below(max_lead_in + 1))

    // The passages before end with speeches of his, so a lead-in can't reach into them.
    prove every done in 0..at { part.plays(part.script.speeches[drilled[done].end - 1]) }
    passages.push(Passage { first, end: passage.end })
  }

  passages
}
