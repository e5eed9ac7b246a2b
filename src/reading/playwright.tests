// Writes plays as README.md describes, and knows how each should be read. It has no tests itself.
import unicode
import ../words
import ./reader { parse }

pub fn pick(options: [Str], choice: u8) -> Text { options[choice % options.size] }

pub type Number = Int where 1 <= it <= 99

pub type Notation = digits | roman | hyphenated | spaced

pub fn spell(number: Number, notation: Notation) -> Text {
  small = """
    Zero One Two Three Four Five Six Seven Eight Nine
    Ten Eleven Twelve Thirteen Fourteen Fifteen Sixteen Seventeen Eighteen Nineteen
    """.words()
    .list()
  round = "Twenty Thirty Forty Fifty Sixty Seventy Eighty Ninety".words().list()
  (high, low) = (number / 10, number % 10)
  match notation {
    :digits => "{number}"
    :roman if number >= 90 => "{number}"  // A heading's numeral has no C.
    :roman => ["", "X", "XX", "XXX", "XL", "L", "LX", "LXX", "LXXX"][high]
      + ["", "I", "II", "III", "IV", "V", "VI", "VII", "VIII", "IX"][low]
    _ if number < 20 => small[number]
    _ if low == 0 => round[high - 2]
    :hyphenated => "{round[high - 2]}-{small[low]}"
    :spaced => "{round[high - 2]} {small[low]}"
  }
}

pub type Lettering = capitals | title | sentence

pub data Count { number: Number, notation: Notation, lettering: Lettering }

// Returns a text such as "Act Twenty-One".
pub fn Count.after(self, word: Str) -> Text {
  number = spell(@number, @notation)
  match @lettering {
    :capitals => "{word} {number}".upper_ascii()
    :title => "{word} {number}"
    :sentence => "{word} {number.lower_ascii()}"
  }
}

pub const partings = [
  " ", "   ", "\t", ", ", ",", ". ", ": ", "-", " - ", " -- ", "—", " – ", ".—", "; ", ";", " ; ",
]

pub const place_names = [
  "", ".", ". The mill", ": A heath", ", the yard", " - One day on", " (Night)", " [The mill]",
  "[night]",
]

// Each of these names has more capital letters than small ones.
pub data Name { prefix: u8, surname: u8 }

fn Name.spell(self) -> Text {
  pick(["", "Dr. ", "Mrs. ", "1st ", "Mc", "Mac", "The "], @prefix)
    + pick(["RANK", "O'NEIL", "ÉLÈVE", "ИВАН", "OLD MAN OF THE SEA"], @surname)
}

pub const rank = Name { prefix: 0, surname: 0 }

// In a script that writes its names in capitals, none of these is a name.
pub const false_names = [
  "Listen",
  "Mrs. X",
  "Éééé OK",
  "de WINTER",
  "Well, RANK",
  "I tell you once more",
]

// In the three lists below, each line break marks a place where a direction may wrap.

// What may come before a speech's first name.
pub const leads = ["", "[Enter\nRANK.] ", "(A knock.)", "[Night.] (It\nsays:\nno\n(twice)) "]

// These are all in brackets, so they may follow any of a speech's names.
pub const directions = [
  " (aside)",
  " [off]",
  "(to Ann: softly)",
  " (shaking\noff\nthe\nsnow)",
  " [to\nRANK]",
  "[to\nRANK & ANN, softly]",
  " (he says:\nwell,\nno)",
  " (one\n(two):\nthree) [four]",
  " (one\n(two):\nthree) [four\nFive]",
]

// These have words outside brackets, so they may only follow the last name.
const manners = [
  ", rising",
  ",turning to RANK",
  ", wet, and cold",
  ", off (to\nRANK)",
  ", rising, and ANN",
  ", turning to ANN (softly) and RANK",
  ", to ANN [softly] & RANK (loudly), ANN",
  ", to ANN (softly) and DAN",
  " (in\nturn) to RANK",
  " (off) shouting",
  " (off), shouting",
  " (off) and then shouting",
  " (off) to ANN & RANK",
  " (off) to ANN (softly) and RANK, rising",
]

// All that may come between the last name and the colon.
pub const endings: List<Str> = [""][..] + directions[..] + manners[..]

pub fn unwrapped(text: Str) -> Text { text.replace("\n", " ") }

fn Name.directed(self, direction: u8?) -> Text {
  @spell() + (direction.map(choice => pick(directions, choice)) else "")
}

// What's around a name, and at which places it wraps.
pub data Staging { lead: u8, ending: u8, wraps: [Bool; 5] }

// Returns what comes before the colon.
pub fn Staging.around(self, name: Str) -> Text {
  var head = ""
  for at, piece in "{pick(leads, @lead)}{name}{pick(endings, @ending)}".split('\n').list() {
    if at > 0 {
      head.add(if @wraps[at % @wraps.size] { "\n" } else { " " })
    }

    head.add(piece)
  }

  head
}

pub const joins = [" & ", "&", " and ", " AND ", "\tand\t", "/", ", ", ", and "]

// One of a shared speech's names. Its direction and join are only written if another follows.
pub data Sharer { name: Name, direction: u8?, join: u8 }

pub type Entry =
  | act(Count, name: u8)
  | scene(Count, name: u8)
  | act_and_scene(act: Count, parting: u8, scene: Count, name: u8)
  | speech(Name)
  | shared_speech(Name, Name)
  // A speech whose second line begins like a heading.
  | remark(Name, Count, form: u8)
  // A speech whose second line begins like another speech.
  | false_name(Name, form: u8)
  // A speech with a direction after any of its names.
  | directed(Name, u8?, List<(Name, u8?)>)
  // A speech whose second line has a capital, a direction and then a colon.
  | musing(Name, direction: u8)
  // Two speeches, for the second of which the name has no capital but its first.
  | twice(Name)
  // Two speeches, the second of which has directions around its name.
  | staged(Name, Staging)

// What a speech should be read as.
data Said { scene: Size, title: Text, speakers: List<Text>, text: Text }

pub type Playwright {
  pub readonly text: Text = "",
  said: List<Said> = [],
  act: Text = "",
  title: Text = "Scene 1",
  // The titles of the scenes that have speeches, as they're written.
  titles: List<Text> = [],
  scene: Size = 0,
}

pub fn Playwright.new() -> Playwright { Playwright {} }

fn Playwright.head(edit self, line: Str, title: Str) {
  @text.add("{line}\n")
  @title = title
  if @said.last() is some(last) { @scene = last.scene + 1 }
}

pub fn Playwright.speak(edit self, names: [Name], more: Str = "") {
  speakers = names.map(name => name.spell())
  @speak_as(speakers.join(" & "), speakers, more)
}

fn Playwright.speak_as(edit self, label: Str, speakers: List<Text>, more: Str = "") {
  lines = "Speech {@said.size}.\n{more}".trim()
  @text.add("{label}: {lines}\n")
  var text = lines.replace("\n", " ")
  for direction in directions { text = text.replace(unwrapped(direction), "") }
  if @scene == @titles.size { @titles.push(@title) }
  count = @titles.count(title => title == @title)
  title = if count == 1 { @title } else { "{@title} ({count})" }
  @said.push(Said { scene: @scene, title, speakers, text })
}

pub fn Playwright.write(edit self, entry: Entry) {
  match entry {
    :act(count, name) => {
      line = count.after("Act") + pick(place_names, name)
      @act = line
      @head(line, line)
    }
    :scene(count, name) => {
      line = count.after("Scene") + pick(place_names, name)
      @head(line, if @act.is_empty() { line } else { "{@act}, {line}" })
    }
    :act_and_scene(act, parting, scene, name) => {
      @act = act.after("Act")
      line = @act + pick(partings, parting) + scene.after("Scene") + pick(place_names, name)
      @head(line, line)
    }
    :speech(name) => @speak([name])
    :shared_speech(one, other) => @speak([one, other])
    :false_name(name, form) => @speak([name], "{pick(false_names, form)}: no.")
    :directed(first, direction, others) => {
      cast = [(first, direction)][..] + others.first_items(2)
      written = cast.map(((name, choice)) => unwrapped(name.directed(choice)))
      @speak_as(written.join(" and "), cast.map(((name, _)) => name.spell()))
    }
    :musing(name, direction) => {
      @speak([name], "I{unwrapped(pick(directions, direction))} tell you: no.")
    }
    :twice(name) => {
      @speak([name])
      first = unicode.first_graphemes(name.spell(), 1)
      @speak_as(first + unicode.lower(name.spell().trim_prefix(first)), [name.spell()])
    }
    :staged(name, staging) => {
      @speak([name])
      @speak_as(staging.around(name.spell()), [name.spell()])
    }
    :remark(name, count, form) => {
      (act, scene) = (count.after("Act"), count.after("Scene"))
      sentences: List<Text> = [
        "{scene} was bad enough.",
        "{act} scene at a time, dear.",
        "{act} {scene} was dull.",
        "{act}, {count.after("scene").lower_ascii()} was dull.",
        "{act}; {count.after("scene").lower_ascii()} was dull.",
        "{act}; we can rest later.",
        "{scene}; that was the worst.",
        "{act}, {scene}.".lower_ascii(),
        "Act your age.",
        "Act civil.",
        "Scenery, at last.",
        "#{count.number} bus, please.",
        "#blessed, she calls it.",
      ]
      @speak([name], sentences[form % sentences.size])
    }
  }
}

// A play of these entries, and a closing speech or more.
pub fn Playwright.of(entries: [Entry]) -> Playwright {
  var playwright = Playwright {}
  for entry in entries { playwright.write(entry) }

  // A false name only stays in its speech if at least half of the names are all capitals.
  has_false_name = entries.any(entry => entry is :false_name(_, _))
  closing_count = if has_false_name { entries.size * 3 } else { 1 }
  for _ in 0..closing_count { playwright.write(:speech(rank)) }
  playwright
}

// A play in which each of these speaks alone, and then they all share a speech.
pub fn Playwright.sharing(
  sharers: [Sharer],
  lead: Str,
  ending: Str,
  is_wrapped: Bool,
) -> Playwright {
  var playwright = Playwright {}, head = "{lead}"
  playwright.speak_as("ANN", ["ANN"])
  playwright.speak([rank])
  for at, sharer in sharers {
    playwright.speak([sharer.name])
    head.add(
      if at + 1 < sharers.size {
        sharer.name.directed(sharer.direction) + pick(joins, sharer.join)
      } else {
        sharer.name.spell() + ending
      }
    )
  }

  written = if is_wrapped { head } else { unwrapped(head) }
  playwright.speak_as(written, sharers.map(sharer => sharer.name.spell()))
  playwright
}

pub fn Playwright.expect_read_back(self) {
  script = parse(@text)
  expect @said == script.speeches.map(speech => Said {
    scene: speech.scene,
    title: script.scenes[speech.scene].title,
    speakers: speech.speakers.map(role => script.roles[role]),
    text: words.spoken_text(speech.words),
  })
}
