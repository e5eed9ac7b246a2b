import ../wording { Wording }
import ./playwright {
  Count, Entry, Lettering, Name, Notation, Number, Playwright, Sharer, Staging, directions, endings,
  false_names, joins, leads, partings, pick, place_names, rank, spell, unwrapped,
}

fn labels(text: Str) -> List<Text> { parse(text).speeches.map(speech => speech.label) }

test "a name and a colon begin a speech" {
  script = parse("\u{feff}OTTO: Hello.\r\nMRS. DALE (aside): Go away.\r\nOtto: No.")
  expect script.roles == ["OTTO", "MRS. DALE"]
  expect script.speeches.map(speech => speech.speakers) == [[0], [1], [0]]
  expect script.speeches.map(speech => speech.line_number) == [1, 2, 3]
  expect script.find_role("mrs. dale") == 1 and script.find_role("Mabel") is none
}

test "several roles can share a speech" {
  script = parse("A: One.\nB{each(" & ", " and ", " AND ", "/", ", ")}A: Two.")
  expect script.roles == ["A", "B"] and script.speeches[1].speakers == [1, 0]
}

test "a colon in the middle of a speech doesn't begin another" {
  expect labels("A: One.\nListen: I won't.\n  NB: never.\nB: Two.") == ["A", "B"]
  expect labels("Ann: One\nthing: this.\nI tell you once more: no.\nBob: Two.") == ["Ann", "Bob"]
}

// Otherwise his line would be shown as part of someone else's speech.
test "a speech is still found if it's indented, or its speaker has a long name" {
  expect labels("A: One.\nB: Two.\n  A: Three.") == ["A", "B", "A"]
  expect labels("  A: One.\n\tB: Two.") == ["A", "B"]
  expect labels("A: One.\nTHE OLD MAN OF THE SEA: Two.") == ["A", "THE OLD MAN OF THE SEA"]
}

test "a title line doesn't hide an indented cast" {
  script = parse("""
    Title: The goose
    Author: A. Writer
      ANN: Who is there?
      BOB: Only the miller.
      ANN: Come in then.
    """)
  expect script.roles == ["ANN", "BOB"]
}

test "a name may have more capitals than small letters" {
  script = parse("""
    NORA: Who is at the door?
    Dr. RANK: Only an old friend.
    NORA: Come in.
    1st PORTER: Sixpence, please.
    HELMER: Pay the man.
    McGEE: I will.
    """)
  expect script.roles == ["NORA", "Dr. RANK", "1st PORTER", "HELMER", "McGEE"]
  expect script.speeches.map(speech => speech.speakers) == [[0], [1], [0], [2], [3], [4]]
}

test "such a name can share a speech, and an ordinary word still isn't a name" {
  script = parse("""
    ANN: Sit down.
    Listen: I won't ask twice.
    BOB: Why?
    ANN: Because.
    Mrs. LINDE & BOB: Very well.
    """)
  expect script.roles == ["ANN", "BOB", "Mrs. LINDE"]
  expect words.spoken_text(script.speeches[0].words) == "Sit down. Listen: I won't ask twice."
  expect script.speeches.map(speech => speech.speakers) == [[0], [1], [0], [2, 1]]
}

test "such a name doesn't push the others out of the cast" {
  script = parse("Mr. T: Hello there.\nBob: Good day.\nMr. T: Goodbye.\nBob: So long.")
  expect script.roles == ["Mr. T", "Bob"]
}

test "a long line that's mostly capitals isn't a name among ordinary ones, and hides no other" {
  shout = "I HAVE TOLD YOU TEN times: no."
  expect labels("Ann: One.\n{shout}\nBob: Two.") == ["Ann", "Bob"]
  expect labels("{shout}\n  ANN: One.\n  BOB: Two.").last_items(2) == ["ANN", "BOB"]
}

test "a heading with a colon isn't counted as a name, in capitals or not" {
  heading = each(
    "Scene Eleven",
    "Scene Twenty-One",
    "Act 1 Scene 2",
    "Act Twenty, Scene 1",
    "Scene Ten",
    "Scene 11",
    "Act I, Scene 2",
    "# Part Eleven",
  )
  expect labels("{heading}: The mill\nANN: One.\nListen: two.") == ["ANN"]
  expect labels("{heading}: The mill\nANN: One.\nBob: Two.") == ["ANN"]
  expect labels("SCENE ELEVEN: The mill\nAnn: One.") == ["Ann"]
}

test "a heading with a colon doesn't make a role of a word in a speech" {
  script = parse("Scene Eleven: The mill\nANN: Who is there?\nListen: I hear a step.")
  expect script.roles == ["ANN"] and script.speeches.size == 1
}

test "a direction beside a name doesn't make a name or a colon part of the speech" {
  (head, speakers, direction) = each(
    ("BOB (aside) & ANN", [1, 0][..], "(aside)"),
    ("BOB (off) and ANN [on]", [1, 0][..], "(off) [on]"),
    ("BOB (to Ann: softly)", [1][..], "(to Ann: softly)"),
    ("BOB (aside) to ANN", [1][..], "(aside) (to ANN)"),
  )
  speech = parse("ANN: Hello.\nBOB: Hush.\n{head}: Not now.").speeches[2]
  expect speech.speakers == speakers and words.spoken_text(speech.words) == "Not now."
  expect speech.words[0].direction == direction
}

test "words in small letters after a name's comma are a direction" {
  (head, label, speakers, direction) = each(
    ("BOB, rising", "BOB", [1][..], "(rising)"),
    ("BOB, rising, to Ann (softly: so)", "BOB", [1][..], "(rising, to Ann) (softly: so)"),
    ("BOB, and ANN, together", "BOB, and ANN", [1, 0][..], "(together)"),
    ("BOB, off (far\naway) & ANN", "BOB & ANN", [1, 0][..], "(off) (far away)"),
  )
  [_, _, speech] = parse("ANN: Hello.\nBOB: Hush.\n{head}: Not now.").speeches else panic("split")
  expect (speech.label, speech.speakers) == (label, speakers)
  expect words.spoken_text(speech.words) == "Not now." and speech.words[0].direction == direction
}

test "a comma's direction may be on an indented line, where indented names count" {
  script = parse("""
    {each("", "Title: The mill")}
      ANN: Who is there?
      OTTO, calling: Only the miller.
      ANN: Come in then.
      OTTO: Thank you kindly.
    """)
  expect script.speeches.map(speech => speech.label) == ["ANN", "OTTO", "ANN", "OTTO"]
  expect words.spoken_text(script.speeches[0].words) == "Who is there?"
}

test "elsewhere it begins no speech if it's indented, nor in small letters or in a direction" {
  line = each(
    "  BOB, rising: no.",
    "  [Enter.] BOB, rising: no.",
    "Bob, listen: no.",
    "BOB & Ann, listen: no.",
    "BOB, Angrily now: no.",
    "BOB, go (I said: now) away.",
    "[A sign says\nBOB, beware: no.]",
  )
  expect labels("BOB: Hush.\nANN: Hello.\n{line}") == ["BOB", "ANN"]
}

test "a direction before a name is read as if it had a line to itself" {
  (before, direction) = each(
    ("", "[Enter BOB.]"),
    ("ANN: Hello.\n", "[Enter BOB.] (A pause.)"),
    ("ANN: Hello.\n  ", "[Enter\nBOB.]"),
    ("ANN: Hello. ", "[She\nsits.]"),
  )
  script = parse("{before}{direction} BOB: Hush.\nBOB: Now.")
  apart = parse("{before}{direction}\nBOB: Hush.\nBOB: Now.")
  expect script.scenes == apart.scenes
  expect script.speeches.map(speech => (speech.label, speech.words, speech.closing_direction))
    == apart.speeches.map(speech => (speech.label, speech.words, speech.closing_direction))
}

test "a direction after a name doesn't run over a speech or a heading to find its colon" {
  inside = each("ANN: Two.\nBOB: First a) this: no.", "ACT II\nof it): No.", "Act 2, at last):")
  expect parse("ANN: One.\nBOB (aside\n{inside}\nBOB: Three.") fails :unclosed_bracket(2)
}

expect parse("BOB: One.\nBOB (a\nb): Two\n(three.") fails :unclosed_bracket(4)
expect labels("BOB: One.\nANN: Two.\nBOB (a\nb) three\nand four: five.") == ["BOB", "ANN"]

test "a sentence with a direction after its first word doesn't bring in a role" {
  expect labels("ANN: Well then,\nI (she sighs) tell you this: no.\nBOB: Oh.") == ["ANN", "BOB"]
}

test "a name that counts may be written in small letters, however long it is" {
  (name, written) =
    each(("THE OLD MAN OF THE SEA", "The Old Man of the Sea"), ("IŞIK", "Işık"), ("ALİ", "Ali"))
  script = parse("{name}: One.\nANN: Two.\n{written}: Three.")
  expect script.speeches.map(speech => speech.speakers) == [[0], [1], [0]]
  expect script.find_role(written) == 0
}

test "spaces, page breaks and line endings that look the same are read the same" {
  text = each(
    "ANN: One.\n\u{c}ACT II\n\u{c}MRS. DALE: Two.\nMRS. DALE: Three.",
    "ANN: One.\n\u{feff}ACT II\nMRS. DALE: Two.\n\u{feff}MRS. DALE: Three.",
    "ANN: One.\rACT II\rMRS. DALE: Two.\rMRS. DALE: Three.",
    "ANN\u{a0}: One.\nACT II\nMRS. DALE: Two.\nMRS.\u{a0}DALE: Three.",
  )
  script = parse(text)
  expect script.roles == ["ANN", "MRS. DALE"]
  expect script.speeches.map(speech => (speech.scene, speech.line_number, speech.words.size))
    == [(0, 1, 1), (1, 3, 1), (1, 4, 1)]
}

test "names needn't be in capitals if most of them aren't" {
  expect labels("Ann: One.\nBob: Two.\nALL: Three.") == ["Ann", "Bob", "ALL"]
}

expect parse("") fails :no_speeches
expect parse("A shopping list\n12:30 eggs") fails :no_speeches
expect parse("A: One.\nB: Two\nand (three.\nA: Four.)") fails :unclosed_bracket(3)

test "a bracket that's still open at a scene's first speech is refused" {
  expect parse("[A kitchen.\nTIME: midnight]\nBOB: Hello.") fails :unclosed_bracket(1)
}

test "an unclosed bracket is refused wherever it is, by its own line" (
  kinds: List<u8>,
  choice: u8,
) {
  forms = [
    "Some words.", "", "[A direction.]", "ACT I", "## The mill", "ANN: Hello.", "BOB: (nods)",
  ]
  var lines = kinds.map(kind => pick(forms, kind))
  at = choice % (lines.size + 1)
  lines.insert(at, "and (then")
  expect parse(lines.join("\n")) fails :unclosed_bracket(line_number) and line_number == at + 1
}

test "a speech runs on over lines and paragraphs" {
  [speech] =
    parse("A (aside): One\ntwo.\n\n[Sits.]\n\nThree.\n[Exit.]").speeches else panic("split")
  expect words.spoken_text(speech.words) == "One two. Three."
  expect speech.words[0].direction == "(aside)" and speech.closing_direction == "[Exit.]"
}

test "a speech with no words is a direction" {
  script = parse("B: ...\nA: One.\nB: (nods)\nA: Two.")
  expect script.roles == ["A"] and script.speeches.size == 2
  expect script.scenes[0].setting == "B ..." and script.speeches[0].closing_direction == "B (nods)"
}

test "headings divide the play into scenes" {
  script = parse("""
    A title page
    ACT I
    Scene 1: A heath
    [Thunder.]
    A: One.
    Act one more time.
    B: Two.
    ## The cave
    A: Three.
    # Epilogue
    B: Four.
    """)
  expect script.scenes == [
    Scene { title: "ACT I, Scene 1: A heath", setting: "[Thunder.]", first: 0, end: 2 },
    Scene { title: "ACT I, The cave", setting: "", first: 2, end: 3 },
    Scene { title: "Epilogue", setting: "", first: 3, end: 4 },
  ]
  expect parse("A: One.").scenes[0].title == "Scene 1"
}

// The titles of scenes with these headings, in each of which two people speak.
fn titles(headings: [Str]) -> List<Text> {
  text = headings.map(heading => "{heading}\nANN: Ready?\nBOB: Yes.\n").join("")
  parse(text).scenes.map(scene => scene.title)
}

test "one line can begin an act and a scene, and later scenes belong to that act" {
  expect titles(["Act One Scene Two. The mill", "Scene Three", "ACT II, SCENE 1", "SCENE 2"])
    == ["Act One Scene Two. The mill", "Act One, Scene Three", "ACT II, SCENE 1", "ACT II, SCENE 2"]
}

test "a number in words goes up to ninety-nine" {
  expect titles(["SCENE TEN", "SCENE ELEVEN", "SCENE TWENTY-ONE", "Scene Ninety Nine"])
    == ["SCENE TEN", "SCENE ELEVEN", "SCENE TWENTY-ONE", "Scene Ninety Nine"]
}

test "an act and a scene on one line may follow a #, or have more after them" {
  (line, title, next) = each(
    ("# Act 1 Scene 1", "Act 1 Scene 1", "Act 1, Scene 2"),
    ("## Act 1, Scene 1", "Act 1, Scene 1", "Act 1, Scene 2"),
    ("Act 1, scene 1", "Act 1, scene 1", "Act 1, Scene 2"),
    ("ACT I, SCENE 1 continued", "ACT I, SCENE 1 continued", "ACT I, Scene 2"),
    ("ACT I; SCENE 1 continued", "ACT I; SCENE 1 continued", "ACT I, Scene 2"),
    (
      "ACT I. Scene of the crime",
      "ACT I. Scene of the crime",
      "ACT I. Scene of the crime, Scene 2",
    ),
  )
  expect titles([line, "Scene 2"]) == [title, next]
}

test "a sentence that begins with Act or Scene stays in its speech" {
  script = parse("""
    ANN: We can only
    Act one scene at a time, dear.
    Scene twenty was bad enough.
    BOB: True.
    """)
  expect script.scenes.size == 1
  expect script.speeches.map(speech => speech.words.size) == [15, 1]
}

test "a number sign or a word made of I, V, X and L doesn't make a heading" {
  script = parse("""
    ANN: Take the
    #3 bus, and then
    Act ill, so that they
    send for the doctor.
    #1 FAN: We love you.
    """)
  expect script.roles == ["ANN", "#1 FAN"] and script.scenes.size == 1
  expect script.speeches.map(speech => speech.words.size) == [15, 3]
}

const pieces = [
  "\n", "\nA:", "\nB & A: ", "\nACT I\n", "\n## ", "(", ")", " word", "—", "é", ":", "\n1", " and ",
  " (x) A",
]

test "every speech has words and a speaker, and is in one scene" (choices: List<u8>, noise: Text) {
  text = choices.map(choice => pieces[choice % pieces.size]).join("") + noise
  script = parse(text) catch _ { return }
  expect script.scenes.sum(scene => scene.end - scene.first) == script.speeches.size
  for index, speech in script.speeches {
    scene = script.scenes[speech.scene]
    expect scene.first <= index < scene.end and not speech.words.is_empty()
    expect not speech.speakers.is_empty()
  }
}

test "each speech has its own words, speakers and scene" (entries: List<Entry>) {
  Playwright.of(entries).expect_read_back()
}

type HeadingEntry = Entry where it is :act(_, _) | :scene(_, _) | :act_and_scene(_, _, _, _)

test "headings make no difference to who says what" (names: [u8; 4], heading: HeadingEntry) {
  var playwright = Playwright()
  playwright.write(heading)
  lines = names.map(name => pick(["ANN", "Dr. RANK", "Listen", "Bob", "  CY"], name) + ": No.\n")
  for count in 1..=lines.size {
    speeches = lines[..count]
    headed = speeches.map(line => playwright.text + line)
    expect labels(headed.join("")) == labels(speeches.join(""))
  }
}

const spaces = [" ", "\u{a0}", "\u{202f}", "\u{2003}", "\u{3000}"]

const line_endings = [
  "\n",
  "\r\n",
  "\r\r\n",
  "\r",
  "\u{b}",
  "\u{85}",
  "\u{2028}",
  "\u{2029}",
  "\n\u{c}",
  "\n\u{feff}",
]

test "a play reads the same with any kinds of space and line ending" (
  entries: List<Entry>,
  choices: [u8; 7],
) {
  var playwright = Playwright()
  playwright.speak([rank], "  NB: this is indented.")
  for entry in entries { playwright.write(entry) }

  var typeset = ""
  for at, c in playwright.text.char_list() {
    choice = choices[at % choices.size]
    typeset.add(match c {
      ' ' => pick(spaces, choice)
      '\n' => pick(line_endings, choice)
      else => "{c}"
    })
  }

  expect parse(typeset) == parse(playwright.text)
}

// The characters that have this property in Unicode.
fn chars_in(property: Str) -> List<Char> {
  ranges = unicode.property_ranges(property) else panic("there's no such property")
  var chars = List<Char>()
  for range in ranges.chunks(2) {
    for code in range[0]..=range[1] { chars.push(Char.of(u32(code)) else panic("not a character")) }
  }

  chars
}

const invisibles: List<Char> = chars_in("Cf").filter(c => unicode.is_default_ignorable(c))
  + "\u{200c}\u{200d}\u{200e}\u{34f}\u{3164}\u{fe0f}\x00\x1a\x7f".char_list()

// Who says what, in which scene and on which line.
fn outline(script: Script) -> List<(Text, List<Text>, Wording, Text, Int)> {
  script.speeches.map(speech => {
    speakers = speech.speakers.map(role => script.roles[role])
    (speech.label, speakers, speech.wording, script.scenes[speech.scene].title, speech.line_number)
  })
}

test "a play reads the same with invisible characters anywhere in it" (
  entries: List<Entry>,
  choices: [u8?; 7],
) {
  var playwright = Playwright()
  playwright.speak([rank], "  NB: this is indented.\n\u{c}NB, on a new page.")
  for entry in entries { playwright.write(entry) }

  var pasted = ""
  for at, c in playwright.text.char_list() {
    if choices[at % choices.size] is some(choice) {
      pasted.push_char(invisibles[choice % invisibles.size])
    }

    pasted.push_char(c)
  }

  expect outline(parse(pasted)) == outline(parse(playwright.text))
}

test "no invisible character changes a name or a heading, or indents it" {
  mark = "{each(invisibles)}"
  text = "~ANN~:~ One.\n~\u{c}~SC~ENE~ ~2~ ~\n~B~OB~ ~&~ ~ANN~:~ ~ Two.\n~ ~NB: three."
  script = parse(text.replace("~", mark))
  expect outline(script) == outline(parse(text.replace("~", "")))
  expect script.roles == ["ANN", "BOB"] and script.find_role("~ b~ob ~".replace("~", mark)) == 1
  expect script.scenes[1].setting == "" and script.speeches[1].words[0].direction == ""
}

test "a speech keeps the invisible characters that shape its letters" {
  line = "I ❤\u{fe0f} 👩\u{200d}🌾, می\u{200c}روم"
  script = parse("\u{200e}AN\u{ad}N: {line}\n\u{200e}BOB: {line}")
  expect script.speeches.map(speech => words.spoken_text(speech.words)) == [line, line]
}

// Each line is a choice of opener, and whether it's indented. One with two names counts once.
test "if most speeches are indented it makes no difference, and otherwise it brings in no name" (
  lines: List<(u8, Bool)>,
) {
  heads = [
    "ANN", "BOB & CY", "Title", "Dee (aside)", "NB", "[Enter.] ANN", "ANN (wet\nthrough)",
    "ANN, rising",
  ]
  drawn = [(u8(0), false)][..] + lines.first_items(9)
  flush = drawn.map(((choice, _)) => "{pick(heads, choice)}: No.\n")
  written = drawn.map(((choice, is_indented)) => {
    "{if is_indented { "  " } else { "" }}{pick(heads, choice)}: No.\n"
  })

  unindented = written.filter(line => not line.starts_with(" "))
  text = written.join("")
  if unindented.size * 2 < written.size {
    expect parse(text) == parse(flush.join(""))
  } else {
    expect Set.of(parse(text).roles) == Set.of(parse(unindented.join("")).roles)
  }
}

test "a line that can't begin a speech doesn't count as indented or as unindented" {
  lines =
    each("I tell you once more: no.\n", "I (sighs) say: no.\n", "[It is\nTime: night]\n").repeat(2)
  expect parse("ANN: One.\n  NB: two.\n  " + lines.replace("\n", "\n  ")).roles == ["ANN"]
  expect parse("Title: One\n" + lines + "  ANN: Two.\n".repeat(3)).roles == ["ANN"]
}

const apostrophes = ["'", "’", "‘", "ʼ", "ʻ"]

test "a play has the same speakers with any mix of apostrophes, listed as they're first written" (
  choices: List<(u8, u8)>,
) {
  if choices.is_empty() { return }
  cast = ["O'NEIL", "ONEIL", "D'ARCY", "'ARRY", "D'ARCY'S AUNT"]
  plain = choices.map(((name, _)) => pick(cast, name))
  typeset = choices.map(((name, mark)) => pick(cast, name).replace("'", pick(apostrophes, mark)))
  script = parse(typeset.map(name => "{name}: No.\n").join(""))
  expect script.roles.size == Set.of(plain).size
  for at, name in plain {
    [role] = script.speeches[at].speakers else panic("expected one speaker")
    expect script.roles[role] == typeset[plain.find(name) else panic("it's in the list")]
    expect script.find_role(name) == role and script.find_role(typeset[at]) == role
  }
}

test "every number can head an act or a scene, or be part of a sentence" {
  (notation, lettering) = (each(Notation.all), each(Lettering.all))
  for number in 1..=99 {
    count = Count { number, notation, lettering }
    choice = u8(number)
    Playwright.of([
      :remark(rank, count, 0),
      :act(count, choice),
      :remark(rank, count, choice),
      :act_and_scene(count, choice, count, choice),
      :speech(rank),
      :scene(count, choice),
    ]).expect_read_back()
  }
}

test "any mark that parts an act from its scene goes with any way of naming them" {
  count = Count { number: 2, notation: :digits, lettering: :title }
  (parting, name) = (u8(each(0..partings.size)), u8(each(0..place_names.size)))
  Playwright.of([
    :act(count, name),
    :speech(rank),
    :act_and_scene(count, parting, count, name),
    :speech(rank),
    :scene(count, name),
  ]).expect_read_back()
}

test "every dash and hyphen in Unicode does for a heading or a name what the usual one does" {
  mark = "{each(chars_in("Dash"))}"
  for heading in [
    "SCENE 2 ~ The mill",
    "Scene 2~the mill",
    "Scene two~The mill",
    "Scene two~~the mill",
    "Scene twenty~one",
    "SCENE TWENTY~ONE. The mill",
    "Scene Twenty~Nobody comes",
    "ACT II~SCENE 2",
    "ACT TWENTY~ONE SCENE THIRTY~TWO",
    "Act twenty~one; Scene 2",
  ] {
    usual = titles([heading.replace("~", "-"), "SCENE 3"])
    expect usual[0] == heading.replace("~", "-")
    expect titles([heading.replace("~", mark), "SCENE 3"])
      == usual.map(title => title.replace("-", mark))
  }

  expect parse("JEAN-LUC: One.\nJEAN{mark}LUC: Two.").roles == ["JEAN-LUC"]
}

test "one hyphen between a number in words and a small letter runs straight on, and no dash does" {
  (notation, lettering) = (each(Notation.all), each(Lettering.all))
  (mark, is_hyphen) = each(
    ("-", true),
    ("\u{2010}", true),
    ("\u{2011}", true),
    ("\u{ff0d}", true),
    ("--", false),
    (" -", false),
    ("- ", false),
    ("\u{2012}", false),
    ("—", false),
  )
  for number in [Number(1), 2, 10, 19, 20, 21, 90, 99] {
    count = Count { number, notation, lettering }
    (act, scene) = (count.after("Act"), count.after("Scene"))
    is_sentence = is_hyphen and notation is :hyphenated | :spaced
    for line in [
      "{act}{mark}faced or go home.",
      "{scene}{mark}été, he says.",
      "{act}{mark}scene two",
      "{act} {scene}{mark}odd",
      "Act one, {scene.lower_ascii()}{mark}odd",
    ] {
      script = parse("ANN: I have to\n{line}\nBOB: No.")
      expect (line, script.scenes.size) == (line, if is_sentence { 1 } else { 2 })
    }
  }
}

test "a name after a dash may begin like the rest of a number" {
  heading =
    each("Scene twenty—one day on", "Scene twenty—one-eyed Jack", "Act Twenty—One scene more")
  expect titles([heading]) == [heading]
}

test "of the words made of I, V, X and L, just the numerals head an act" {
  // Old editions write IIII for IV, and so on.
  numerals = List
    .filled_by(89, index => spell(Number(index + 1), :roman))
    .flat_map(numeral => [numeral, numeral.replace("IV", "IIII"), numeral.replace("IX", "VIIII")])
    .flat_map(numeral => [numeral, numeral.replace("XL", "XXXX")])
  var tried: List<Text> = [""]
  for _ in 0..5 {
    tried = tried.flat_map(word => ["I", "V", "X", "L"].map(letter => word + letter))
    for word in tried {
      script = parse("ANN: One.\nAct {word}, dear.\nBOB: Two.")
      expect (word, script.scenes.size) == (word, if numerals.has(word) { 2 } else { 1 })
    }
  }
}

test "every kind of name can speak, whether such names are many or few" {
  name = Name { prefix: u8(each(0..7)), surname: u8(each(0..5)) }
  Playwright.of([:speech(name), :speech(name), :shared_speech(rank, name), :speech(name)])
    .expect_read_back()
  Playwright.of([:twice(name)]).expect_read_back()
  for form in 0..false_names.size {
    Playwright.of([:speech(rank), :false_name(name, u8(form))]).expect_read_back()
  }
}

test "every way of staging a speech gives it to its speaker, on the line that has his name" {
  staging = Staging {
    lead: u8(each(0..leads.size)),
    ending: u8(each(0..endings.size)),
    wraps: [each(false, true); 5],
  }

  Playwright.of([:staged(Name { prefix: 1, surname: 1 }, staging)]).expect_read_back()

  head = staging.around("OTTO")
  script = parse("OTTO: One.\n{head}: Two.\nOTTO: Three.")
  expect script.speeches.map(speech => speech.line_number)
    == [1, 2 + head.cut_text("OTTO").0.count("\n"), 3 + head.count("\n")]
}

test "a speech goes to just its speakers, however the forms for names are combined" (
  first: Sharer,
  others: List<Sharer>,
  staging: Staging,
) {
  sharers = [first][..] + others.first_items(3)
  for ending in endings {
    Playwright.sharing(sharers, pick(leads, staging.lead), ending, staging.wraps[0])
      .expect_read_back()
  }
}

test "any direction after a shared speech's first name goes with any form of its last" {
  (choice, join) = (each(0..=directions.size), u8(each(0..joins.size)))
  direction: u8? = if choice < directions.size { u8(choice) } else { none }
  sharers =
    List.filled_by(2, at => Sharer { name: Name { prefix: 1, surname: u8(at) }, direction, join })
  for ending in endings {
    for is_wrapped in [false, true] {
      Playwright.sharing(sharers, "", ending, is_wrapped).expect_read_back()
    }
  }
}

test "a direction may come between a name's join and the next name, but a sentence's and isn't one" {
  cast = "ANN: One.\nBOB: I have come for\n"
  head = each("ANN & (off) BOB", "ANN and (off) BOB", "ANN (on) and (off) BOB, rising")
  expect parse("{cast}{head}: Both.").speeches[2].speakers == [0, 1]
  expect labels("{cast}Ann and (he bows) her mother: both.") == ["ANN", "BOB"]
}

expect labels("ANN: Count them.\n10 and (he counts) Eleven: no more.") == ["ANN"]

test "a direction after its first name makes no difference to whether a line begins a speech" {
  (first, rest) = each(
    ("  ANN", " & BOB, rising"),
    ("Ann", " & BOB, rising"),
    ("ANN", " & Bob, rising"),
    ("Ann", " & Bob (off) shouting"),
    ("ANN", " & DAN, rising"),
    ("ANN", " & DAN (off) to BOB"),
    ("DAN", " & BOB, rising"),
    ("DAN (off) to ANN", " & BOB"),
  )
  [directed, bare] = [each(" (aside)", " (far\naway)"), ""].map(aside => {
    script = parse("ANN: One.\nBOB: Two.\n{first}{aside}{rest}: Three.")
    (script.roles, script.speeches.map(speech => speech.speakers))
  }) else panic("there are two")

  expect directed == bare
}

expect parse("ANN: One.\nANN (aside) & DAN (off): Two.").speeches[1].speakers == [0, 1]

test "no way of staging a speech brings in a role, or changes which names count" (
  staging: Staging,
) {
  head = staging.around("OTTO")

  // This is the usual form, which does bring in a name.
  if head == "OTTO" or directions.any(direction => head == "OTTO{unwrapped(direction)}") { return }

  expect labels("ANN: One.\nListen: two.\n{head}: Three.") == ["ANN"]
  expect labels("Ann: One.\nBob: Two.\nALL: Three.\n{head}: Four.") == ["Ann", "Bob", "ALL"]
}
