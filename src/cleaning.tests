import ./script { Script }
import ./wording { Wording }
import ./words
import ./reading/playwright { Entry, Playwright, pick, rank }
import ./reading/reader { chars_in, parse }

test "spaces, page breaks and line endings that look the same are read the same" {
  text = each(
    "ANN: One.\n\u{c}ACT II\n\u{c}MRS. DALE: Two.\nMRS. DALE: Three.",
    "ANN: One.\n\u{feff}ACT II\nMRS. DALE: Two.\n\u{feff}MRS. DALE: Three.",
    "ANN: One.\rACT II\rMRS. DALE: Two.\rMRS. DALE: Three.",
    "ANN\u{a0}: One.\nACT II\nMRS. DALE: Two.\nMRS.\u{a0}DALE: Three.",
  )
  script = parse(text)
  expect script.roles == ["ANN", "MRS. DALE"]
  expect script.speeches.map(speech => (speech.scene, speech.line_number, speech.words.size))
    == [(0, 1, 1), (1, 3, 1), (1, 4, 1)]
}

const spaces = [" ", "\u{a0}", "\u{202f}", "\u{2003}", "\u{3000}"]

const line_endings = [
  "\n",
  "\r\n",
  "\r\r\n",
  "\r",
  "\u{b}",
  "\u{85}",
  "\u{2028}",
  "\u{2029}",
  "\n\u{c}",
  "\n\u{feff}",
]

test "a play reads the same with any kinds of space and line ending" (
  entries: List<Entry>,
  choices: [u8; 7],
) {
  var playwright = Playwright()
  playwright.speak([rank], "  NB: this is indented.")
  for entry in entries { playwright.write(entry) }

  var typeset = ""
  for at, c in playwright.text.char_list() {
    choice = choices[at % choices.size]
    typeset.add(match c {
      ' ' => pick(spaces, choice)
      '\n' => pick(line_endings, choice)
      else => "{c}"
    })
  }

  expect parse(typeset) == parse(playwright.text)
}

const invisibles: List<Char> = chars_in("Cf").filter(c => unicode.is_default_ignorable(c))
  + "\u{200c}\u{200d}\u{200e}\u{34f}\u{3164}\u{fe0f}\x00\x1a\x7f".char_list()

// Who says what, in which scene and on which line.
fn outline(script: Script) -> List<(Text, List<Text>, Wording, Text, Int)> {
  script.speeches.map(speech => {
    speakers = speech.speakers.map(role => script.roles[role])
    (speech.label, speakers, speech.wording, script.scenes[speech.scene].title, speech.line_number)
  })
}

test "a play reads the same with invisible characters anywhere in it" (
  entries: List<Entry>,
  choices: [u8?; 7],
) {
  var playwright = Playwright()
  playwright.speak([rank], "  NB: this is indented.\n\u{c}NB, on a new page.")
  for entry in entries { playwright.write(entry) }

  var pasted = ""
  for at, c in playwright.text.char_list() {
    if choices[at % choices.size] is some(choice) {
      pasted.push_char(invisibles[choice % invisibles.size])
    }

    pasted.push_char(c)
  }

  expect outline(parse(pasted)) == outline(parse(playwright.text))
}

// A short play, with `mark` at each place where it could spoil a name or a heading.
fn marked_with(mark: Str) -> Text {
  """
    {mark}ANN{mark}:{mark} One.
    {mark}\u{c}{mark}SC{mark}ENE{mark} {mark}2{mark} {mark}
    {mark}B{mark}OB{mark} {mark}&{mark} {mark}ANN{mark}:{mark} {mark} Two.
    {mark} {mark}NB: three.
    """
}

test "no invisible character changes a name or a heading, or indents it" {
  mark = "{each(invisibles)}"
  script = parse(marked_with(mark))
  expect outline(script) == outline(parse(marked_with("")))
  expect script.roles == ["ANN", "BOB"] and script.find_role("{mark} b{mark}ob {mark}") == 1
  expect script.scenes[1].setting == "" and script.speeches[1].words[0].direction == ""
}

test "a speech keeps the invisible characters that shape its letters" {
  line = "I ❤\u{fe0f} 👩\u{200d}🌾, می\u{200c}روم"
  script = parse("\u{200e}AN\u{ad}N: {line}\n\u{200e}BOB: {line}")
  expect script.speeches.map(speech => words.spoken_text(speech.words)) == [line, line]
}
