import ./reading/reader

test "an entrance is listed until he has been on cue there twice since his last miss" (
  grades: List<(Bool, Grade)>,
) {
  var spots = Spots.new(), histories = Map<Text, List<Grade>>()
  for (is_first, grade) in grades {
    graded = if is_first { "one" } else { "other" }
    spots.record(graded, grade)
    histories.get_or_insert(graded, []).push(grade)
    for key, history in histories {
      last_miss = history.find_last_where(given => given is not :on_cue)
      expect spots.has(key) == (last_miss is some(at) and history.size - at - 1 < 2)
    }
  }
}

fn last_key(text: Str) -> Text {
  keys_of(reader.parse(text)).last() else panic("it has no speech")
}

const exchange = "ANN: Who is there?\nBOB & RENÉ: Only the miller."

test "an entrance is the same wherever it moves, whatever its case, accents, marks or directions" {
  text = each(
    "CY: Listen.\nBOB: Hush.\n{exchange}",
    "RENÉ: Hm.\nACT II\n[Night.]\n{exchange}",
    "Ann: WHO... is thére\nBob & Rene: (wet) Only the MILLER! [Exit.]",
    "ANN: Who is\nthere?\nRENÉ (off) and BOB: Only the mill-er.",
    "CY: Who is there?\nBOB & RENÉ: Only the miller.",
  )
  expect last_key(text) == last_key(exchange)
}

test "it's another entrance if its speakers, its speech or its cue's words change" {
  text = each(
    "ANN: Who is there?\nBOB: Only the miller.",
    "ANN: Who is there?\nBOB & RENÉ & CY: Only the miller.",
    "ANN: Who is there?\nBOB & RENÉ: Only the miller's boy.",
    "ANN: Well, who is there?\nBOB & RENÉ: Only the miller.",
    "ANN: Who is there? Only\nBOB & RENÉ: The miller.",
    "ANN: Who is there?\nACT II\nBOB & RENÉ: Only the miller.",
  )
  expect last_key(text) != last_key(exchange)
}

test "the scene before is no part of a first speech's cue" {
  expect last_key("ANN: Good night.\nACT II\nBOB: Morning.") == last_key("BOB: Morning.")
}

test "entrances that are the same in all three go by their order" {
  keys = keys_of(reader.parse("{exchange}\n{exchange}"))
  moved = keys_of(reader.parse("CY: Hm.\n{exchange}\nACT II\nCY: Well.\n{exchange}"))
  expect keys[1] != keys[3] and (keys[1], keys[3]) == (moved[2], moved[5])
}

test "no two entrances of a script have one key" (choices: List<u8>) {
  lines = ["A: No.\n", "B: No.\n", "A & B: No!\n", "B & A: No.\n", "Á: No no.\n", "# Next\n"]
  text = "A: No.\n" + choices.map(choice => lines[choice % lines.size]).join("")
  keys = keys_of(reader.parse(text))
  expect Set.of(keys).size == keys.size
}
