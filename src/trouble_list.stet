// A script's list of trouble spots, and the file that keeps it. If that can't be used, the list
// carries on in memory.
import io
import json
import ./marks { Grade }
import ./part { Part }
import ./script { Script }
import ./trouble { Spots }

// How long a save waits for another run of the program, since the scene stands still meanwhile.
const max_wait = 2s

pub type TroubleList {
  path: Path,
  // One for each of the script's speeches.
  keys: Frozen<List<Text>>,
  spots: Frozen<Spots> = Frozen.of(Spots.new()),
  // The keys whose standing has changed here, and not yet in the file.
  unsaved: Frozen<Set<Text>> = Frozen.of(Set<Text>()),
  // Why the file couldn't be used, the last time that it was tried.
  problem: Text? = none,
} where path.display().ends_with(".cues")

// Entrances that the script no longer has are dropped. That's only done here, since another run
// may later add some from a newer script.
pub fn TroubleList.open(script_path: Path, script: Script) -> TroubleList {
  var list = TroubleList { path: "{script_path}.cues", keys: Frozen.of(trouble.keys_of(script)) }
  list.load()
  if list.spots.standings.is_empty() { return list }

  known = Set.of(list.keys.value)
  list.unsaved = Frozen.of(Set.of(list.spots.standings.keys().filter(key => not known.has(key))))
  list.spots.edit_value((edit spots) => spots.standings.retain((key, _) => known.has(key)))
  list.save()
  list
}

pub fn TroubleList.warning(self) -> Text? {
  problem = try @problem
  name = @path.name() else panic("it ends in .cues")
  "Can't use {name}: {problem}. Changes to your list will only last until you quit."
}

// What the file has, if there is one, with the changes that it lacks.
fn TroubleList.merge(self, contents: [u8]?) -> Spots {
  var spots = if contents is some(saved) { json.decode_saved<Spots>(saved) } else { Spots.new() }
  for key in @unsaved.value {
    if @spots.standings.get(key) is some(standing) {
      spots.standings[key] = standing
    } else {
      _ = spots.standings.swap_remove(key)
    }
  }

  spots
}

// Runs `action` even if the terminal is closing, and notes whether it could use the file.
fn problem_with(action: fn() fails io.Error | json.Error) -> Text? {
  as_cleanup(action) catch e {
    return match e {
      io.Error(error) => "{error.reason}"
      json.Error(_) => "it isn't a list that this program understands"
    }
  }

  none
}

fn TroubleList.load(edit self) {
  @problem = problem_with(() => {
    contents = some(io.read(@path)) catch io.Error { reason: :missing, .. } { none }
    @spots = Frozen.of(@merge(contents))
  })
}

// A file that can't be read or understood fails before anything is written.
fn TroubleList.save(edit self) {
  if @problem is not none or @unsaved.is_empty() { return }
  @problem = problem_with(() => {
    io.update(@path, wait: max_wait, contents => json.encode(@merge(contents)).into_bytes())
    @unsaved = Frozen.of(Set<Text>())
  })
}

// An entrance is known by its position in the script.
pub fn TroubleList.has(self, entrance: Size) -> Bool {
  @keys.value.get(entrance) is some(key) and @spots.has(key)
}

pub fn TroubleList.entrances_for(self, part: Part) -> List<Size> {
  // He's offered each listed entrance of his roles once, and no other.
  claim part.has_entrances(result)
  claim every index, speech in part.script.speeches {
    result.has(index) == (part.plays(speech) and @has(index))
  }

  var entrances = List<Size>()
  for index, speech in part.script.speeches {
    if part.plays(speech) and @has(index) { entrances.push(index) }
  }

  entrances
}

// It reads the file first, since he may have deleted it or changed it from another terminal.
pub fn TroubleList.record(edit self, entrance: Size, grade: Grade) {
  claim if grade is not :on_cue { @has(entrance) }

  @load()
  key = @keys[entrance]
  if grade is not :on_cue or @spots.has(key) {
    @spots.edit_value((edit spots) => spots.record(key, grade))
    @unsaved.edit_value((edit keys) => { _ = keys.add(key) })
  }

  @save()
}
