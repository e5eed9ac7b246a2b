import ./playwright {
  Count, Lettering, Notation, Number, Playwright, partings, place_names, rank, spell,
}
import ./reader { chars_in, parse }

// The titles of scenes with these headings, in each of which two people speak.
fn titles(headings: [Str]) -> List<Text> {
  text = headings.map(heading => "{heading}\nANN: Ready?\nBOB: Yes.\n").join("")
  parse(text).scenes.map(scene => scene.title)
}

test "one line can begin an act and a scene, and later scenes belong to that act" {
  expect titles(["Act One Scene Two. The mill", "Scene Three", "ACT II, SCENE 1", "SCENE 2"])
    == ["Act One Scene Two. The mill", "Act One, Scene Three", "ACT II, SCENE 1", "ACT II, SCENE 2"]
}

test "a number in words goes up to ninety-nine" {
  expect titles(["SCENE TEN", "SCENE ELEVEN", "SCENE TWENTY-ONE", "Scene Ninety Nine"])
    == ["SCENE TEN", "SCENE ELEVEN", "SCENE TWENTY-ONE", "Scene Ninety Nine"]
}

test "an act and a scene on one line may follow a #, or have more after them" {
  (line, title, next) = each(
    ("# Act 1 Scene 1", "Act 1 Scene 1", "Act 1, Scene 2"),
    ("## Act 1, Scene 1", "Act 1, Scene 1", "Act 1, Scene 2"),
    ("Act 1, scene 1", "Act 1, scene 1", "Act 1, Scene 2"),
    ("ACT I, SCENE 1 continued", "ACT I, SCENE 1 continued", "ACT I, Scene 2"),
    ("ACT I; SCENE 1 continued", "ACT I; SCENE 1 continued", "ACT I, Scene 2"),
    (
      "ACT I. Scene of the crime",
      "ACT I. Scene of the crime",
      "ACT I. Scene of the crime, Scene 2",
    ),
  )
  expect titles([line, "Scene 2"]) == [title, next]
}

test "a sentence that begins with Act or Scene stays in its speech" {
  script = parse("""
    ANN: We can only
    Act one scene at a time, dear.
    Scene twenty was bad enough.
    BOB: True.
    """)
  expect script.scenes.size == 1
  expect script.speeches.map(speech => speech.words.size) == [15, 1]
}

test "a number sign or a word made of I, V, X and L doesn't make a heading" {
  script = parse("""
    ANN: Take the
    #3 bus, and then
    Act ill, so that they
    send for the doctor.
    #1 FAN: We love you.
    """)
  expect script.roles == ["ANN", "#1 FAN"] and script.scenes.size == 1
  expect script.speeches.map(speech => speech.words.size) == [15, 3]
}

test "every number can head an act or a scene, or be part of a sentence" {
  (notation, lettering) = (each(Notation.all), each(Lettering.all))
  for number in 1..=99 {
    count = Count { number, notation, lettering }
    choice = u8(number)
    Playwright.of([
      :remark(rank, count, 0),
      :act(count, choice),
      :remark(rank, count, choice),
      :act_and_scene(count, choice, count, choice),
      :speech(rank),
      :scene(count, choice),
    ]).expect_read_back()
  }
}

test "any mark that parts an act from its scene goes with any way of naming them" {
  count = Count { number: 2, notation: :digits, lettering: :title }
  (parting, name) = (u8(each(0..partings.size)), u8(each(0..place_names.size)))
  Playwright.of([
    :act(count, name),
    :speech(rank),
    :act_and_scene(count, parting, count, name),
    :speech(rank),
    :scene(count, name),
  ]).expect_read_back()
}

test "every dash and hyphen in Unicode does for a heading or a name what the usual one does" {
  mark = "{each(chars_in("Dash"))}"
  for heading in [
    "SCENE 2 - The mill",
    "Scene 2-the mill",
    "Scene two-The mill",
    "Scene two--the mill",
    "Scene twenty-one",
    "SCENE TWENTY-ONE. The mill",
    "Scene Twenty-Nobody comes",
    "ACT II-SCENE 2",
    "ACT TWENTY-ONE SCENE THIRTY-TWO",
    "Act twenty-one; Scene 2",
  ] {
    usual = titles([heading, "SCENE 3"])
    expect usual[0] == heading
    expect titles([heading.replace("-", mark), "SCENE 3"])
      == usual.map(title => title.replace("-", mark))
  }

  expect parse("JEAN-LUC: One.\nJEAN{mark}LUC: Two.").roles == ["JEAN-LUC"]
}

test "one hyphen between a number in words and a small letter runs straight on, and no dash does" {
  (notation, lettering) = (each(Notation.all), each(Lettering.all))
  (mark, is_hyphen) = each(
    ("-", true),
    ("\u{2010}", true),
    ("\u{2011}", true),
    ("\u{ff0d}", true),
    ("--", false),
    (" -", false),
    ("- ", false),
    ("\u{2012}", false),
    ("—", false),
  )
  for number in [Number(1), 2, 10, 19, 20, 21, 90, 99] {
    count = Count { number, notation, lettering }
    (act, scene) = (count.after("Act"), count.after("Scene"))
    is_sentence = is_hyphen and notation is :hyphenated | :spaced
    for line in [
      "{act}{mark}faced or go home.",
      "{scene}{mark}été, he says.",
      "{act}{mark}scene two",
      "{act} {scene}{mark}odd",
      "Act one, {scene.lower_ascii()}{mark}odd",
    ] {
      script = parse("ANN: I have to\n{line}\nBOB: No.")
      expect (line, script.scenes.size) == (line, if is_sentence { 1 } else { 2 })
    }
  }
}

test "a name after a dash may begin like the rest of a number" {
  heading =
    each("Scene twenty—one day on", "Scene twenty—one-eyed Jack", "Act Twenty—One scene more")
  expect titles([heading]) == [heading]
}

test "of the words made of I, V, X and L, just the numerals head an act" {
  // Old editions write IIII for IV, and so on.
  numerals = List
    .filled_by(89, index => spell(Number(index + 1), :roman))
    .flat_map(numeral => [numeral, numeral.replace("IV", "IIII"), numeral.replace("IX", "VIIII")])
    .flat_map(numeral => [numeral, numeral.replace("XL", "XXXX")])
  var tried: List<Text> = [""]
  for _ in 0..5 {
    tried = tried.flat_map(word => ["I", "V", "X", "L"].map(letter => word + letter))
    for word in tried {
      script = parse("ANN: One.\nAct {word}, dear.\nBOB: Two.")
      expect (word, script.scenes.size) == (word, if numerals.has(word) { 2 } else { 1 })
    }
  }
}
