import ../words
import ./playwright {
  Entry, Name, Playwright, Staging, directions, false_names, pick, rank, unwrapped,
}
import ./reader { labels, parse }

test "a colon in the middle of a speech doesn't begin another" {
  expect labels("A: One.\nListen: I won't.\n  NB: never.\nB: Two.") == ["A", "B"]
  expect labels("Ann: One\nthing: this.\nI tell you once more: no.\nBob: Two.") == ["Ann", "Bob"]
}

// Otherwise his line would be shown as part of someone else's speech.
test "a speech is still found if it's indented, or its speaker has a long name" {
  expect labels("A: One.\nB: Two.\n  A: Three.") == ["A", "B", "A"]
  expect labels("  A: One.\n\tB: Two.") == ["A", "B"]
  expect labels("A: One.\nTHE OLD MAN OF THE SEA: Two.") == ["A", "THE OLD MAN OF THE SEA"]
}

test "a title line doesn't hide an indented cast" {
  script = parse("""
    Title: The goose
    Author: A. Writer
      ANN: Who is there?
      BOB: Only the miller.
      ANN: Come in then.
    """)
  expect script.roles == ["ANN", "BOB"]
}

test "a name may have more capitals than small letters" {
  script = parse("""
    NORA: Who is at the door?
    Dr. RANK: Only an old friend.
    NORA: Come in.
    1st PORTER: Sixpence, please.
    HELMER: Pay the man.
    McGEE: I will.
    """)
  expect script.roles == ["NORA", "Dr. RANK", "1st PORTER", "HELMER", "McGEE"]
  expect script.speeches.map(speech => speech.speakers) == [[0], [1], [0], [2], [3], [4]]
}

test "such a name can share a speech, and an ordinary word still isn't a name" {
  script = parse("""
    ANN: Sit down.
    Listen: I won't ask twice.
    BOB: Why?
    ANN: Because.
    Mrs. LINDE & BOB: Very well.
    """)
  expect script.roles == ["ANN", "BOB", "Mrs. LINDE"]
  expect words.spoken_text(script.speeches[0].words) == "Sit down. Listen: I won't ask twice."
  expect script.speeches.map(speech => speech.speakers) == [[0], [1], [0], [2, 1]]
}

test "such a name doesn't push the others out of the cast" {
  script = parse("Mr. T: Hello there.\nBob: Good day.\nMr. T: Goodbye.\nBob: So long.")
  expect script.roles == ["Mr. T", "Bob"]
}

test "a long line that's mostly capitals isn't a name among ordinary ones, and hides no other" {
  shout = "I HAVE TOLD YOU TEN times: no."
  expect labels("Ann: One.\n{shout}\nBob: Two.") == ["Ann", "Bob"]
  expect labels("{shout}\n  ANN: One.\n  BOB: Two.").last_items(2) == ["ANN", "BOB"]
}

test "names needn't be in capitals if most of them aren't" {
  expect labels("Ann: One.\nBob: Two.\nALL: Three.") == ["Ann", "Bob", "ALL"]
}

test "every kind of name can speak, whether such names are many or few" {
  name = Name { prefix: u8(each(0..7)), surname: u8(each(0..5)) }
  Playwright.of([:speech(name), :speech(name), :shared_speech(rank, name), :speech(name)])
    .expect_read_back()
  Playwright.of([:twice(name)]).expect_read_back()
  for form in 0..false_names.size {
    Playwright.of([:speech(rank), :false_name(name, u8(form))]).expect_read_back()
  }
}

test "a name that counts may be written in small letters, however long it is" {
  (name, written) =
    each(("THE OLD MAN OF THE SEA", "The Old Man of the Sea"), ("IŞIK", "Işık"), ("ALİ", "Ali"))
  script = parse("{name}: One.\nANN: Two.\n{written}: Three.")
  expect script.speeches.map(speech => speech.speakers) == [[0], [1], [0]]
  expect script.find_role(written) == 0
}

test "a heading with a colon isn't counted as a name, in capitals or not" {
  heading = each(
    "Scene Eleven",
    "Scene Twenty-One",
    "Act 1 Scene 2",
    "Act Twenty, Scene 1",
    "Scene Ten",
    "Scene 11",
    "Act I, Scene 2",
    "# Part Eleven",
  )
  expect labels("{heading}: The mill\nANN: One.\nListen: two.") == ["ANN"]
  expect labels("{heading}: The mill\nANN: One.\nBob: Two.") == ["ANN"]
  expect labels("SCENE ELEVEN: The mill\nAnn: One.") == ["Ann"]
}

test "a heading with a colon doesn't make a role of a word in a speech" {
  script = parse("Scene Eleven: The mill\nANN: Who is there?\nListen: I hear a step.")
  expect script.roles == ["ANN"] and script.speeches.size == 1
}

type HeadingEntry = Entry where it is :act(_, _) | :scene(_, _) | :act_and_scene(_, _, _, _)

test "headings make no difference to who says what" (names: [u8; 4], heading: HeadingEntry) {
  var playwright = Playwright()
  playwright.write(heading)
  lines = names.map(name => pick(["ANN", "Dr. RANK", "Listen", "Bob", "  CY"], name) + ": No.\n")
  for count in 1..=lines.size {
    speeches = lines[..count]
    headed = speeches.map(line => playwright.text + line)
    expect labels(headed.join("")) == labels(speeches.join(""))
  }
}

test "a comma's direction may be on an indented line, where indented names count" {
  script = parse("""
    {each("", "Title: The mill")}
      ANN: Who is there?
      OTTO, calling: Only the miller.
      ANN: Come in then.
      OTTO: Thank you kindly.
    """)
  expect script.speeches.map(speech => speech.label) == ["ANN", "OTTO", "ANN", "OTTO"]
  expect words.spoken_text(script.speeches[0].words) == "Who is there?"
}

test "elsewhere it begins no speech if it's indented, nor in small letters or in a direction" {
  line = each(
    "  BOB, rising: no.",
    "  [Enter.] BOB, rising: no.",
    "Bob, listen: no.",
    "BOB & Ann, listen: no.",
    "BOB, Angrily now: no.",
    "BOB, go (I said: now) away.",
    "[A sign says\nBOB, beware: no.]",
  )
  expect labels("BOB: Hush.\nANN: Hello.\n{line}") == ["BOB", "ANN"]
}

test "a sentence with a direction after its first word doesn't bring in a role" {
  expect labels("ANN: Well then,\nI (she sighs) tell you this: no.\nBOB: Oh.") == ["ANN", "BOB"]
}

test "no way of staging a speech brings in a role, or changes which names count" (
  staging: Staging,
) {
  head = staging.around("OTTO")

  // This is the usual form, which does bring in a name.
  if head == "OTTO" or directions.any(direction => head == "OTTO{unwrapped(direction)}") { return }

  expect labels("ANN: One.\nListen: two.\n{head}: Three.") == ["ANN"]
  expect labels("Ann: One.\nBob: Two.\nALL: Three.\n{head}: Four.") == ["Ann", "Bob", "ALL"]
}

// Each line is a choice of opener, and whether it's indented. One with two names counts once.
test "if most speeches are indented it makes no difference, and otherwise it brings in no name" (
  lines: List<(u8, Bool)>,
) {
  heads = [
    "ANN", "BOB & CY", "Title", "Dee (aside)", "NB", "[Enter.] ANN", "ANN (wet\nthrough)",
    "ANN, rising",
  ]
  drawn = [(u8(0), false)][..] + lines.first_items(9)
  flush = drawn.map(((choice, _)) => "{pick(heads, choice)}: No.\n")
  written = drawn.map(((choice, is_indented)) => {
    "{if is_indented { "  " } else { "" }}{pick(heads, choice)}: No.\n"
  })

  unindented = written.filter(line => not line.starts_with(" "))
  text = written.join("")
  if unindented.size * 2 < written.size {
    expect parse(text) == parse(flush.join(""))
  } else {
    expect Set.of(parse(text).roles) == Set.of(parse(unindented.join("")).roles)
  }
}

test "a line that can't begin a speech doesn't count as indented or as unindented" {
  lines =
    each("I tell you once more: no.\n", "I (sighs) say: no.\n", "[It is\nTime: night]\n").repeat(2)
  expect parse("ANN: One.\n  NB: two.\n  " + lines.replace("\n", "\n  ")).roles == ["ANN"]
  expect parse("Title: One\n" + lines + "  ANN: Two.\n".repeat(3)).roles == ["ANN"]
}

const apostrophes = ["'", "’", "‘", "ʼ", "ʻ"]

test "a play has the same speakers with any mix of apostrophes, listed as they're first written" (
  choices: List<(u8, u8)>,
) {
  if choices.is_empty() { return }
  cast = ["O'NEIL", "ONEIL", "D'ARCY", "'ARRY", "D'ARCY'S AUNT"]
  plain = choices.map(((name, _)) => pick(cast, name))
  typeset = choices.map(((name, mark)) => pick(cast, name).replace("'", pick(apostrophes, mark)))
  script = parse(typeset.map(name => "{name}: No.\n").join(""))
  expect script.roles.size == Set.of(plain).size
  for at, name in plain {
    [role] = script.speeches[at].speakers else panic("expected one speaker")
    expect script.roles[role] == typeset[plain.find(name) else panic("it's in the list")]
    expect script.find_role(name) == role and script.find_role(typeset[at]) == role
  }
}
