fn labels(text: Str) -> List<Text> { parse(text).speeches.map(speech => speech.label) }

test "a name and a colon begin a speech" {
  script = parse("\u{feff}OTTO: Hello.\r\nMRS. DALE (aside): Go away.\r\nOtto: No.")
  expect script.roles == ["OTTO", "MRS. DALE"]
  expect script.speeches.map(speech => speech.speakers) == [[0], [1], [0]]
  expect script.speeches.map(speech => speech.line_number) == [1, 2, 3]
  expect script.find_role("mrs. dale") == 1 and script.find_role("Mabel") is none
}

test "several roles can share a speech" {
  script = parse("A: One.\nB{each(" & ", " and ", " AND ", "/", ", ")}A: Two.")
  expect script.roles == ["A", "B"] and script.speeches[1].speakers == [1, 0]
}

test "a colon in the middle of a speech doesn't begin another" {
  expect labels("A: One.\nListen: I won't.\n  NB: never.\nB: Two.") == ["A", "B"]
  expect labels("Ann: One\nthing: this.\nI tell you once more: no.\nBob: Two.") == ["Ann", "Bob"]
}

test "names needn't be in capitals if most of them aren't" {
  expect labels("Ann: One.\nBob: Two.\nALL: Three.") == ["Ann", "Bob", "ALL"]
}

expect parse("") fails :no_speeches
expect parse("A shopping list\n12:30 eggs") fails :no_speeches
