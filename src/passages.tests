import ./drills { part_in }

// Every way that the passages for these entrances came out, in many tries.
fn trouble_spans(text: Str, entrances: [Size]) -> List<List<(Size, Size)>> {
  part = part_in(text)
  var rng = random.new(0), seen = List<List<(Size, Size)>>()
  for _ in 0..100 {
    passages = trouble_passages(part, entrances, edit rng)
    seen.push_unique(passages.map(passage => (passage.first, passage.end)))
  }

  seen.sorted()
}

test "a trouble spot's passage adds none, one or two speeches, but not his or another scene's" {
  expect trouble_spans("A: One.\nA: Two.\nA: Three.\nA: Four.\nME: Go.", [4])
    == [[(1, 5)], [(2, 5)], [(3, 5)]]
  expect trouble_spans("A: One.\nME: Two.\nA: Three.\nA: Four.\nME: Go.", [4])
    == [[(2, 5)], [(3, 5)]]
  expect trouble_spans("A: One.\nA: Two.\nACT II\nA: Three.\nME: Go.", [3]) == [[(2, 4)]]
}

test "they're added to where a drill would start, and a scene's first speech stands alone" {
  expect trouble_spans("A: Hm.\nB: Tea?\nA: Yes.\nME: Go.\nA: Yes.", [3]) == [[(0, 4)], [(1, 4)]]
  expect trouble_spans("A: One.\nACT II\nME: Go.\nA: Two.", [1]) == [[(1, 2)]]
}

test "passages are joined if they overlap, and not if they only touch" {
  expect trouble_spans("ME: One.\nME: Two.\nA: Three.\nME: Go.", [0, 1, 3]) == [[(0, 2), (2, 4)]]
}

test "each trouble spot comes up once, after its cue" (lines: List<u8>, seed: Int) {
  forms = ["A: Yes.", "A: Cue ~.", "ME: No.", "ME & A: Yes.", "# Next\nA: Yes.", "# Next\nME: No."]
  rows = List.filled_by(lines.size, at => forms[lines[at] % forms.size].replace("~", "{at}"))
  part = part_in(rows.join("\n") + "\nME: The end.")
  speeches = part.script.speeches
  var rng = random.new(seed), listed = List<Size>()
  for index, speech in speeches {
    if part.plays(speech) and rng.chance(0.5) { listed.push(index) }
  }

  passages = trouble_passages(part, listed, edit rng)
  for index, speech in speeches {
    around = passages.filter(passage => passage.first <= index < passage.end)
    expect around.size == 1 or (around.is_empty() and not listed.has(index))
    [passage] = around else continue
    expect speeches[passage.first].scene == speech.scene
    if index == passage.first and part.plays(speech) {
      expect index == part.script.scenes[speech.scene].first
    }
  }
}
