// The speeches of one rehearsal, in the order that they're played.
import ./script { Script, Speech }
import ./words

// The script's speeches from `first` up to `end`, all in one scene.
pub data Passage { first: Size, end: Size } where first < end

pub spec fn Passage.has(self, index: Int) -> Bool { @first <= index < @end }

// Each passage is within one scene, and ends before the next begins.
pub spec fn are_apart(script: Script, passages: [Passage]) -> Bool {
  every at, passage in passages {
    passage.end <= script.speeches.size
      and (every index in passage.first..passage.end {
        script.speeches[index].scene == script.speeches[passage.first].scene
      })
      and every earlier in 0..at { passages[earlier].end <= passage.first }
  }
}

pub fn whole_scene(script: Script, scene: Size) -> Passage {
  // It has every speech of that scene, and no other.
  claim result.end <= script.speeches.size
  claim every index, speech in script.speeches { result.has(index) == (speech.scene == scene) }

  Passage { first: script.scenes[scene].first, end: script.scenes[scene].end }
}

// The stage manager begins each passage, so that even its first speech has a cue.
fn call_for(script: Script, passage: Passage) -> Speech {
  opening = script.speeches[passage.first]
  scene = script.scenes[opening.scene]
  is_from_top = passage.first == scene.first
  text = if is_from_top { "Stand by, please. And curtain up." } else { "Picking it up from here." }
  var prose = words.split(text) catch _ { panic("a call has no brackets") }
  if is_from_top { prose.words[0].direction = scene.setting }
  Speech.new("Stage manager", [], prose, opening.scene, opening.line_number)
}

pub fn is_call(speech: Speech) -> Bool { speech.speakers.is_empty() }

// For each passage in order, the turns have a call and then each of its speeches once. They have
// nothing else.
pub spec fn is_lineup(turns: [Speech], script: Script, passages: [Passage]) -> Bool {
  last = passages.last() else return turns.is_empty()
  call_at = turns.size - (last.end - last.first) - 1
  call_at >= 0
    and last.end <= script.speeches.size
    and is_call(turns[call_at])
    and turns[call_at + 1..] == script.speeches[last.first..last.end]
    and is_lineup(turns[..call_at], script, passages[..passages.size - 1])
}

// If two scripts have their speeches on the same lines, so do their lineups.
pub proof fn same_lines(a: [Speech], b: [Speech], one: Script, other: Script, passages: [Passage]) {
  require is_lineup(a, one, passages), is_lineup(b, other, passages)
  require one.speeches.size == other.speeches.size
  require every at, speech in one.speeches { speech.line_number == other.speeches[at].line_number }

  claim a.size == b.size
    and every at, turn in a { is_call(turn) or turn.line_number == b[at].line_number }

  if passages.last() is some(last) {
    count = last.end - last.first + 1
    same_lines(a[..a.size - count], b[..b.size - count], one, other, passages[..passages.size - 1])
  }
}

pub fn of(script: Script, passages: [Passage]) -> List<Speech> {
  claim is_lineup(result, script, passages)
  claim if passages.size > 0 { result.size > 0 and is_call(result[0]) }
  claim every turn in result { is_call(turn) or script.speeches.has(turn) }

  var turns = List<Speech>()
  for passage in passages {
    turns.push(call_for(script, passage))
    turns.extend(script.speeches[passage.first..passage.end])
  }

  turns
}
