fn labels(text: Str) -> List<Text> { parse(text).speeches.map(speech => speech.label) }

test "a name and a colon begin a speech" {
  script = parse("\u{feff}OTTO: Hello.\r\nMRS. DALE (aside): Go away.\r\nOtto: No.")
  expect script.roles == ["OTTO", "MRS. DALE"]
  expect script.speeches.map(speech => speech.speakers) == [[0], [1], [0]]
  expect script.speeches.map(speech => speech.line_number) == [1, 2, 3]
  expect script.find_role("mrs. dale") == 1 and script.find_role("Mabel") is none
}

test "several roles can share a speech" {
  script = parse("A: One.\nB{each(" & ", " and ", " AND ", "/", ", ")}A: Two.")
  expect script.roles == ["A", "B"] and script.speeches[1].speakers == [1, 0]
}

test "a colon in the middle of a speech doesn't begin another" {
  expect labels("A: One.\nListen: I won't.\n  NB: never.\nB: Two.") == ["A", "B"]
  expect labels("Ann: One\nthing: this.\nI tell you once more: no.\nBob: Two.") == ["Ann", "Bob"]
}

// Otherwise his line would be shown as part of someone else's speech.
test "a speech is still found if it's indented, or its speaker has a long name" {
  expect labels("A: One.\nB: Two.\n  A: Three.") == ["A", "B", "A"]
  expect labels("  A: One.\n\tB: Two.") == ["A", "B"]
  expect labels("A: One.\nTHE OLD MAN OF THE SEA: Two.") == ["A", "THE OLD MAN OF THE SEA"]
}

test "names needn't be in capitals if most of them aren't" {
  expect labels("Ann: One.\nBob: Two.\nALL: Three.") == ["Ann", "Bob", "ALL"]
}

expect parse("") fails :no_speeches
expect parse("A shopping list\n12:30 eggs") fails :no_speeches
expect parse("A: One.\nB: Two\nand (three.\nA: Four.)") fails :unclosed_bracket(3)

test "a speech runs on over lines and paragraphs" {
  [speech] =
    parse("A (aside): One\ntwo.\n\n[Sits.]\n\nThree.\n[Exit.]").speeches else panic("split")
  expect words.spoken_text(speech.words) == "One two. Three."
  expect speech.words[0].direction == "(aside)" and speech.closing_direction == "[Exit.]"
}

test "a speech with no words is a direction" {
  script = parse("B: ...\nA: One.\nB: (nods)\nA: Two.")
  expect script.roles == ["A"] and script.speeches.size == 2
  expect script.scenes[0].setting == "B ..." and script.speeches[0].closing_direction == "B (nods)"
}

test "headings divide the play into scenes" {
  script = parse("""
    A title page
    ACT I
    Scene 1: A heath
    [Thunder.]
    A: One.
    Act one more time.
    B: Two.
    ## The cave
    A: Three.
    # Epilogue
    B: Four.
    """)
  expect script.scenes == [
    Scene { title: "ACT I, Scene 1: A heath", setting: "[Thunder.]", first: 0, end: 2 },
    Scene { title: "ACT I, The cave", setting: "", first: 2, end: 3 },
    Scene { title: "Epilogue", setting: "", first: 3, end: 4 },
  ]
  expect parse("A: One.").scenes[0].title == "Scene 1"
}

// The titles of scenes with these headings, in each of which two people speak.
fn titles(headings: [Str]) -> List<Text> {
  text = headings.map(heading => "{heading}\nANN: Ready?\nBOB: Yes.\n").join("")
  parse(text).scenes.map(scene => scene.title)
}

test "one line can begin an act and a scene, and later scenes belong to that act" {
  expect titles(["Act One Scene Two. The mill", "Scene Three", "ACT II, SCENE 1", "SCENE 2"])
    == ["Act One Scene Two. The mill", "Act One, Scene Three", "ACT II, SCENE 1", "ACT II, SCENE 2"]
}

test "a number in words goes up to ninety-nine" {
  expect titles(["SCENE TEN", "SCENE ELEVEN", "SCENE TWENTY-ONE", "Scene Ninety Nine"])
    == ["SCENE TEN", "SCENE ELEVEN", "SCENE TWENTY-ONE", "Scene Ninety Nine"]
}

test "a sentence that begins with Act or Scene stays in its speech" {
  script = parse("""
    ANN: We can only
    Act one scene at a time, dear.
    Scene twenty was bad enough.
    BOB: True.
    """)
  expect script.scenes.size == 1
  expect script.speeches.map(speech => speech.words.size) == [15, 1]
}

const pieces = ["\n", "\nA:", "\nB & A: ", "\nACT I\n", "\n## ", "(", ")", " word", "—", "é", ":"]

test "every speech has words and is in one scene" (choices: List<u8>, noise: Text) {
  text = choices.map(choice => pieces[choice % pieces.size]).join("") + noise
  script = parse(text) catch _ { return }
  expect script.scenes.sum(scene => scene.end - scene.first) == script.speeches.size
  for index, speech in script.speeches {
    scene = script.scenes[speech.scene]
    expect scene.first <= index < scene.end and not speech.words.is_empty()
  }
}
