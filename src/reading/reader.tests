import ./playwright { Entry, Playwright, pick }

pub fn labels(text: Str) -> List<Text> { parse(text).speeches.map(speech => speech.label) }

// The characters that have this property in Unicode.
pub fn chars_in(property: Str) -> List<Char> {
  ranges = unicode.property_ranges(property) else panic("there's no such property")
  var chars = List<Char>()
  for range in ranges.chunks(2) {
    for code in range[0]..=range[1] { chars.push(Char.of(u32(code)) else panic("not a character")) }
  }

  chars
}

expect parse("") fails :no_speeches
expect parse("A shopping list\n12:30 eggs") fails :no_speeches
expect parse("A: One.\nB: Two\nand (three.\nA: Four.)") fails :unclosed_bracket(3)

test "a bracket that's still open at a scene's first speech is refused" {
  expect parse("[A kitchen.\nTIME: midnight]\nBOB: Hello.") fails :unclosed_bracket(1)
}

test "an unclosed bracket is refused wherever it is, by its own line" (
  kinds: List<u8>,
  choice: u8,
) {
  forms = [
    "Some words.", "", "[A direction.]", "ACT I", "## The mill", "ANN: Hello.", "BOB: (nods)",
  ]
  var lines = kinds.map(kind => pick(forms, kind))
  at = choice % (lines.size + 1)
  lines.insert(at, "and (then")
  expect parse(lines.join("\n")) fails :unclosed_bracket(line_number) and line_number == at + 1
}

test "a speech runs on over lines and paragraphs" {
  [speech] =
    parse("A (aside): One\ntwo.\n\n[Sits.]\n\nThree.\n[Exit.]").speeches else panic("split")
  expect words.spoken_text(speech.words) == "One two. Three."
  expect speech.words[0].direction == "(aside)" and speech.closing_direction == "[Exit.]"
}

test "a speech with no words is a direction" {
  script = parse("B: ...\nA: One.\nB: (nods)\nA: Two.")
  expect script.roles == ["A"] and script.speeches.size == 2
  expect script.scenes[0].setting == "B ..." and script.speeches[0].closing_direction == "B (nods)"
}

test "headings divide the play into scenes" {
  script = parse("""
    A title page
    ACT I
    Scene 1: A heath
    [Thunder.]
    A: One.
    Act one more time.
    B: Two.
    ## The cave
    A: Three.
    # Epilogue
    B: Four.
    """)
  expect script.scenes == [
    Scene { title: "ACT I, Scene 1: A heath", setting: "[Thunder.]", first: 0, end: 2 },
    Scene { title: "ACT I, The cave", setting: "", first: 2, end: 3 },
    Scene { title: "Epilogue", setting: "", first: 3, end: 4 },
  ]
  expect parse("A: One.").scenes[0].title == "Scene 1"
}

const pieces = [
  "\n", "\nA:", "\nB & A: ", "\nACT I\n", "\n## ", "(", ")", " word", "—", "é", ":", "\n1", " and ",
  " (x) A",
]

test "every speech has words and a speaker, and is in one scene" (choices: List<u8>, noise: Text) {
  text = choices.map(choice => pieces[choice % pieces.size]).join("") + noise
  script = parse(text) catch _ { return }
  expect script.scenes.sum(scene => scene.end - scene.first) == script.speeches.size
  for index, speech in script.speeches {
    scene = script.scenes[speech.scene]
    expect scene.first <= index < scene.end and not speech.words.is_empty()
    expect not speech.speakers.is_empty()
  }
}

test "each speech has its own words, speakers and scene" (entries: List<Entry>) {
  Playwright.of(entries).expect_read_back()
}
