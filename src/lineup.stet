// The speeches of one rehearsal, in the order that they're played.
import ./script { Script, Speech }
import ./wording { Wording }
import ./words

// The script's speeches from `first` up to `end`, all in one scene.
pub data Passage { first: Size, end: Size } where first < end

pub fn whole_scene(script: Script, scene: Size) -> Passage {
  Passage { first: script.scenes[scene].first, end: script.scenes[scene].end }
}

// The stage manager begins each passage, so that even its first speech has a cue.
fn call_for(script: Script, passage: Passage) -> Speech {
  opening = script.speeches[passage.first]
  scene = script.scenes[opening.scene]
  is_from_top = passage.first == scene.first
  text = if is_from_top { "Stand by, please. And curtain up." } else { "Picking it up from here." }
  var spoken = (words.split(text) catch _ { panic("a call has no brackets") }).words
  if is_from_top { spoken[0].direction = scene.setting }
  Speech {
    label: "Stage manager",
    speakers: [],
    words: spoken,
    wording: Wording.of(spoken),
    scene: opening.scene,
    line_number: opening.line_number,
  }
}

pub fn is_call(speech: Speech) -> Bool { speech.speakers.is_empty() }

pub fn of(script: Script, passages: [Passage]) -> List<Speech> {
  // A single passage, such as a scene, is a call and then each of its speeches once.
  claim if passages is [passage] {
    result.size > 0
      and is_call(result[0])
      and result[1..] == script.speeches[passage.first..passage.end]
  }

  passages.flat_map(passage => {
    var speeches: List<Speech> = [call_for(script, passage)]
    speeches.extend(script.speeches[passage.first..passage.end])
    speeches
  })
}
