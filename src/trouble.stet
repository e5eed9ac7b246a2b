// Which entrances are trouble spots, and how an entrance is known again after a rewrite.
import codec
import json { Json }
import sha256
import ./marks { Grade }
import ./script { Script }
import ./words

// Returns a key for each of the script's speeches, which doesn't depend on where the speech is. It
// has a hash in place of the words, so that a saved list can't show him his lines. Lists are saved
// under these keys, so any change to how they're made would drop what he has missed.
pub fn keys_of(script: Script) -> List<Text> {
  claim result.size == script.speeches.size

  names = script.roles.map(role => words.letters_of(role))
  var keys = List<Text>(), counts = Map<[u8; 32], Int>()
  for index, speech in script.speeches {
    var speakers = speech.speakers.map(role => names[role]).sorted()
    speakers.dedup()
    is_first = index == script.scenes[speech.scene].first
    cue = if is_first { "" } else { script.speeches[index - 1].wording.letters[..] }
    hash = sha256.sha256("{speakers.join("&")}:{cue}:{speech.wording.letters}")

    // Entrances that are the same in all three go by their order.
    edit count = counts.get_or_insert(hash, 0)
    count += 1
    keys.push("{codec.hex(hash)}-{count}")
  }

  keys
}

pub type Standing = missed | on_cue_once

// The trouble spots of all roles, by their keys.
pub data Spots { standings: Map<Text, Standing> }

pub Spots is Json { is_saved = true }

pub fn Spots.new() -> Spots { Spots { standings: Map() } }

pub fn Spots.has(self, key: Str) -> Bool { @standings.has(key) }

pub fn Spots.record(edit self, key: Str, grade: Grade) {
  // A miss lists it and starts the count again. The second time on cue takes it off.
  claim @standings.get(key)
    == if grade is not :on_cue {
      some(Standing.missed)
    } else if (old @standings).get(key) == some(Standing.missed) {
      some(Standing.on_cue_once)
    } else {
      none
    }

  claim every other: Text {
    other == key or @standings.get(other) == (old @standings).get(other)
  }

  if grade is not :on_cue {
    @standings[key] = :missed
  } else if @standings.get(key) is some(:missed) {
    @standings[key] = :on_cue_once
  } else {
    _ = @standings.swap_remove(key)
  }
}

// **Never forgotten, never kept for nothing.** Whatever came before, an entrance is listed exactly
// if he missed it one of the last two times. Nothing calls this, and it's proved to return true.
pub fn last_two_grades_decide(edit spots: Spots, key: Str, earlier: Grade, later: Grade) -> Bool {
  claim result

  spots.record(key, earlier)
  spots.record(key, later)
  spots.has(key) == (earlier is not :on_cue or later is not :on_cue)
}
