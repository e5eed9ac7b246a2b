// A script's list of trouble spots.
import ./drills
import ./marks { Grade }
import ./part { Part }
import ./script { Script }
import ./trouble { Spots }

pub type TroubleList {
  // One for each of the script's speeches.
  keys: Frozen<List<Text>>,
  spots: Frozen<Spots> = Frozen.of(Spots.new()),
}

pub fn TroubleList.new(script: Script) -> TroubleList {
  TroubleList { keys: Frozen.of(trouble.keys_of(script)) }
}

// An entrance is known by its position in the script.
pub fn TroubleList.has(self, entrance: Size) -> Bool {
  @keys.value.get(entrance) is some(key) and @spots.has(key)
}

pub fn TroubleList.entrances_for(self, part: Part) -> List<Size> {
  // He's offered each listed entrance of his roles once, and no other.
  claim drills.are_his(part, result)
  claim every index, speech in part.script.speeches {
    result.has(index) == (part.plays(speech) and @has(index))
  }

  var entrances = List<Size>()
  for index, speech in part.script.speeches {
    if part.plays(speech) and @has(index) { entrances.push(index) }
  }

  entrances
}

pub fn TroubleList.record(edit self, entrance: Size, grade: Grade) {
  claim if grade is not :on_cue { @has(entrance) }

  key = @keys[entrance]
  @spots.edit_value((edit spots) => spots.record(key, grade))
}
