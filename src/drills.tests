import ./reading/reader

// The actor plays ME.
pub fn part_in(text: Str) -> Part {
  parsed = reader.parse(text)
  role = parsed.find_role("ME") else panic("he isn't in it")
  Part { script: Frozen.of(parsed), roles: [role] }
}

fn spans(drill: Drill) -> List<(Size, Size)> {
  drill.passages.map(passage => (passage.first, passage.end))
}

test "cues that end alike are found across acts, the most alike first" {
  found = find(part_in("""
    A: Good night, my lord.
    ME: Sleep well.
    A: Hush. Did you hear that?
    ME: The wind.
    ACT II
    B: DID YOU HEAR THAT!
    ME: The foghorn.
    B: Never, my lord!
    ME: Go.
    B: Good lord.
    ME: Quite.
    """))
  expect found.map(drill => (drill.entrances, drill.ending))
    == [([3, 5], "Did you hear that?"), ([1, 7], "my lord.")]
  expect spans(found[0]) == [(2, 4), (4, 6)]
}

test "there's nothing to drill if the reply is the same, or the cue is in another scene" {
  expect find(part_in("A: Now, my lord.\nME: Go!\nA: Well, my lord?\nME: Go.")).is_empty()
  expect find(part_in("A: Yes.\nME: Go.\nA: Yes.\nACT II\nME: Stay.")).is_empty()
}

test "a cue ends alike whichever dash comes before its last words" {
  found = find(part_in("A: Stop–my lord!\nME: Go.\nA: Well, my lord?\nME: Stay."))
  expect found.map(drill => drill.ending) == ["my lord!"]
}

test "a cue of one word is like any cue that ends with it" {
  expect find(part_in("A: Yes.\nME: Go.\nA: Oh, yes.\nME: Stay."))[0].entrances == [1, 3]
}

test "a cue that's repeated in a scene is approached from further back" {
  text = "A: Hm.\nB: Tea?\nA: Yes.\nME: Go.\nB: Cake?\nA: Yes.\nME: Stay.\nA: Yes.\nME: Stop."
  expect spans(find(part_in(text))[0]) == [(1, 4), (4, 9)]
}

test "an ending that only he speaks isn't given away" {
  text = "ME: Come, my lord.\nME: One.\nA: Hm.\nME: Go, my lord.\nME: Two."
  [drill] = find(part_in(text)) else panic("expected one drill")
  expect drill.ending is none and spans(drill) == [(0, 2), (2, 5)]
}

type Token = yes | my | lord
data Line { is_mine: Bool, starts_scene: Bool, first: Token?, second: Token?, last: Token }

fn Line.tokens(self) -> List<Token> { [@first, @second, some(@last)].filter_map(token => token) }

fn end_alike(one: [Token], other: [Token]) -> Bool {
  count = min(2, min(one.size, other.size))
  one.last_items(count) == other.last_items(count)
}

test "any two alike cues with different replies share a drill, once each" (lines: List<Line>) {
  if not lines.any(line => line.is_mine) { return }
  part = part_in(
    lines
      .map(line => {
        heading = if line.starts_scene and line.first is none { "# Next\n" } else { "" }
        name = if line.is_mine { "ME" } else { "A" }
        "{heading}{name}: {line.tokens().map(token => token.name).join(" ")}"
      })
      .join("\n")
  )
  found = find(part)
  speeches = part.script.speeches
  is_cued = List.filled_by(lines.size, i => {
    i > 0 and lines[i].is_mine and speeches[i].scene == speeches[i - 1].scene
  })

  for i in 0..lines.size {
    for j in 0..i {
      if is_cued[i]
          and is_cued[j]
          and lines[i].tokens() != lines[j].tokens()
          and end_alike(lines[i - 1].tokens(), lines[j - 1].tokens()) {
        expect found.any(drill => drill.entrances.has(i) and drill.entrances.has(j))
      }
    }
  }

  for drill in found {
    for index in 0..lines.size {
      times = drill.passages.count(passage => passage.first <= index < passage.end)
      expect times == 1 or (times == 0 and not drill.entrances.has(index))
    }

    for passage in drill.passages {
      scene = speeches[passage.first].scene
      expect scene == speeches[passage.end - 1].scene
      expect not lines[passage.first].is_mine or passage.first == part.script.scenes[scene].first
    }
  }
}
