import ./playwright { Name, Playwright, Sharer, Staging, directions, endings, joins, leads, pick }
import ./reader { labels, parse }

test "a name and a colon begin a speech" {
  script = parse("\u{feff}OTTO: Hello.\r\nMRS. DALE (aside): Go away.\r\nOtto: No.")
  expect script.roles == ["OTTO", "MRS. DALE"]
  expect script.speeches.map(speech => speech.speakers) == [[0], [1], [0]]
  expect script.speeches.map(speech => speech.line_number) == [1, 2, 3]
  expect script.find_role("mrs. dale") == 1 and script.find_role("Mabel") is none
}

test "several roles can share a speech" {
  script = parse("A: One.\nB{each(" & ", " and ", " AND ", "/", ", ")}A: Two.")
  expect script.roles == ["A", "B"] and script.speeches[1].speakers == [1, 0]
}

test "a direction beside a name doesn't make a name or a colon part of the speech" {
  (head, speakers, direction) = each(
    ("BOB (aside) & ANN", [1, 0][..], "(aside)"),
    ("BOB (off) and ANN [on]", [1, 0][..], "(off) [on]"),
    ("BOB (to Ann: softly)", [1][..], "(to Ann: softly)"),
    ("BOB (aside) to ANN", [1][..], "(aside) (to ANN)"),
  )
  speech = parse("ANN: Hello.\nBOB: Hush.\n{head}: Not now.").speeches[2]
  expect speech.speakers == speakers and words.spoken_text(speech.words) == "Not now."
  expect speech.words[0].direction == direction
}

test "words in small letters after a name's comma are a direction" {
  (head, label, speakers, direction) = each(
    ("BOB, rising", "BOB", [1][..], "(rising)"),
    ("BOB, rising, to Ann (softly: so)", "BOB", [1][..], "(rising, to Ann) (softly: so)"),
    ("BOB, and ANN, together", "BOB, and ANN", [1, 0][..], "(together)"),
    ("BOB, off (far\naway) & ANN", "BOB & ANN", [1, 0][..], "(off) (far away)"),
  )
  [_, _, speech] = parse("ANN: Hello.\nBOB: Hush.\n{head}: Not now.").speeches else panic("split")
  expect (speech.label, speech.speakers) == (label, speakers)
  expect words.spoken_text(speech.words) == "Not now." and speech.words[0].direction == direction
}

test "a direction before a name is read as if it had a line to itself" {
  (before, direction) = each(
    ("", "[Enter BOB.]"),
    ("ANN: Hello.\n", "[Enter BOB.] (A pause.)"),
    ("ANN: Hello.\n  ", "[Enter\nBOB.]"),
    ("ANN: Hello. ", "[She\nsits.]"),
  )
  script = parse("{before}{direction} BOB: Hush.\nBOB: Now.")
  apart = parse("{before}{direction}\nBOB: Hush.\nBOB: Now.")
  expect script.scenes == apart.scenes
  expect script.speeches.map(speech => (speech.label, speech.words, speech.closing_direction))
    == apart.speeches.map(speech => (speech.label, speech.words, speech.closing_direction))
}

test "a direction after a name doesn't run over a speech or a heading to find its colon" {
  inside = each("ANN: Two.\nBOB: First a) this: no.", "ACT II\nof it): No.", "Act 2, at last):")
  expect parse("ANN: One.\nBOB (aside\n{inside}\nBOB: Three.") fails :unclosed_bracket(2)
}

expect parse("BOB: One.\nBOB (a\nb): Two\n(three.") fails :unclosed_bracket(4)

expect labels("BOB: One.\nANN: Two.\nBOB (a\nb) three\nand four: five.") == ["BOB", "ANN"]

test "a direction may come between a join and the next name, but there has to be a next name" {
  cast = "ANN: One.\nBOB: I have come for\n"
  head = each("ANN & (off) BOB", "ANN and (off) BOB", "ANN (on) and (off) BOB, rising")
  expect parse("{cast}{head}: Both.").speeches[2].speakers == [0, 1]
  expect labels("{cast}Ann and (he bows) her mother: both.") == ["ANN", "BOB"]
}

expect labels("ANN: Count them.\n10 and (he counts) Eleven: no more.") == ["ANN"]

test "a direction after its first name makes no difference to whether a line begins a speech" {
  (first, rest) = each(
    ("  ANN", " & BOB, rising"),
    ("Ann", " & BOB, rising"),
    ("ANN", " & Bob, rising"),
    ("Ann", " & Bob (off) shouting"),
    ("ANN", " & DAN, rising"),
    ("ANN", " & DAN (off) to BOB"),
    ("DAN", " & BOB, rising"),
    ("DAN (off) to ANN", " & BOB"),
  )
  [directed, bare] = [each(" (aside)", " (far\naway)"), ""].map(direction => {
    script = parse("ANN: One.\nBOB: Two.\n{first}{direction}{rest}: Three.")
    (script.roles, script.speeches.map(speech => speech.speakers))
  }) else panic("there are two")

  expect directed == bare
}

expect parse("ANN: One.\nANN (aside) & DAN (off): Two.").speeches[1].speakers == [0, 1]

test "every way of staging a speech gives it to its speaker, on the line that has his name" {
  staging = Staging {
    lead: u8(each(0..leads.size)),
    ending: u8(each(0..endings.size)),
    wraps: [each(false, true); 5],
  }

  Playwright.of([:staged(Name { prefix: 1, surname: 1 }, staging)]).expect_read_back()

  head = staging.around("OTTO")
  script = parse("OTTO: One.\n{head}: Two.\nOTTO: Three.")
  expect script.speeches.map(speech => speech.line_number)
    == [1, 2 + head.cut_text("OTTO").0.count("\n"), 3 + head.count("\n")]
}

test "a speech goes to just its speakers, however the forms for names are combined" (
  first: Sharer,
  others: List<Sharer>,
  staging: Staging,
) {
  sharers = [first][..] + others.first_items(3)
  for ending in endings {
    Playwright.sharing(sharers, pick(leads, staging.lead), ending, staging.wraps[0])
      .expect_read_back()
  }
}

test "any direction after a shared speech's first name goes with any form of its last" {
  (choice, join) = (each(0..=directions.size), u8(each(0..joins.size)))
  direction: u8? = if choice < directions.size { u8(choice) } else { none }
  sharers =
    List.filled_by(2, at => Sharer { name: Name { prefix: 1, surname: u8(at) }, direction, join })
  for ending in endings {
    for is_wrapped in [false, true] {
      Playwright.sharing(sharers, "", ending, is_wrapped).expect_read_back()
    }
  }
}
