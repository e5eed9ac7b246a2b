// Chooses which names count as roles, going by how the script as a whole writes them.
import ../script
import ./openers { is_in_capitals, is_likely_name, is_mostly_capitals }
import ./starts { Start }

// The names that count, and whether an indented line can bring one in.
pub type Cast { keys: Set<Text>, is_indented: Bool }

fn keys_of(names: [Text]) -> Set<Text> { Set.of(Set.of(names).map(name => script.role_key(name))) }

fn are_among(names: [Text], keys: Set<Text>) -> Bool {
  names.all(name => keys.has(script.role_key(name)))
}

// The names on the lines that may bring them in, and on those of them that have only likely names.
data Names { all: List<Text> = [], likely: List<Text> = [] }

fn names_in(found: [Start], is_counted: fn(Start) -> Bool) -> Names {
  var names = Names {}
  for start in found {
    :speech(opener) = start.begins else continue
    if not (is_counted(start) and opener.form.brings_in_names) { continue }
    if opener.names.all(name => is_likely_name(name)) { names.likely.extend(opener.names) }
    names.all.extend(opener.names)
  }

  names
}

// Whether more of the lines that could begin a speech, if all these names counted, are indented.
fn is_mostly_indented(found: [Start], names: [Text]) -> Bool {
  keys = keys_of(names)
  var excess = 0
  for start in found {
    :speech(opener) = start.begins else continue
    if start.position is :in_wrapped_direction { continue }
    if opener.form.brings_in_names or are_among(opener.names, keys) {
      excess += if start.is_indented { 1 } else { -1 }
    }
  }

  excess > 0
}

// In a script that writes its names in capitals, a line such as "Listen: I won't" is the middle of
// a speech. So there a name only counts if it's written mostly in capitals somewhere. An indented
// line can't bring in a new name either, unless most speeches are indented.
pub fn Cast.of(found: [Start]) -> Cast {
  unindented = names_in(found, start => not start.is_indented)
  everywhere = names_in(found, _ => true)
  is_indented = unindented.likely.is_empty() or is_mostly_indented(found, everywhere.all)
  names = if is_indented { everywhere } else { unindented }
  capitals = names.all.filter(name => is_mostly_capitals(name))

  // Only names with no small letters can rule out the others, or "Mr. T" would cost "Bob" his part.
  speakers = if names.likely.count(name => is_in_capitals(name)) * 2 >= names.likely.size {
    capitals
  } else if capitals.size * 2 >= names.all.size {
    names.all
  } else {
    names.likely
  }

  Cast { keys: keys_of(speakers), is_indented }
}

// A heading needs no cast. An opener needs all of its names to count.
pub fn Cast.admits(self, start: Start) -> Bool {
  :speech(opener) = start.begins else return true
  are_among(opener.names, @keys)
    and (@is_indented or not start.is_indented or opener.form.may_be_indented)
}
