// How the report names the words that it doesn't understand, and how --harmless clears them.
import ./checking { checked, not_followed, not_understood, unchecked }
import ./report
import ./review { Review, Settings }
import ./shorthand { direction }

test "a score with words that aren't understood doesn't pass" {
  words = each("To_Refrain", "sing_twice", "bis", "Sop._8vb")
  result = checked([("Soprano", "!Refrain C4:4 | E4:4 | G4:4 | B4:4 !{words}")])
  expect result.verdict() == :incomplete
  expect report.text(result).lines()[3..] == [
    "unchecked: bar 4, all voices: {not_understood}: \"{words.replace("_", " ")}\"",
    "",
    "No faults in what was checked, but 1 passage couldn't be.",
  ]
}

test "the words that keep a step from being checked are named" {
  result = checked([("Soprano", "!Prayerfully G4:4 | A4:4"), ("Bass", "!Prayerfully C3:4 | D3:4")])
  expect unchecked(result) == ["unchecked: bar 1, all voices: {not_understood}: \"Prayerfully\""]
}

// A soprano's repeat whose first ending is bar 2, with a piano part that may be a bar too long.
fn with_first_ending(soprano: Str, piano: Str, settings: Settings = Settings {}) -> Review {
  longer = each("", "| R:4")
  checked(
    [
      ("Soprano", "C5:4 | {soprano} & C4:4 ) | [2 C5:4"),
      ("Piano", "R:4 | {piano} ) | [2 R:4 {longer}"),
    ],
    settings,
  )
}

fn word_lines(result: Review) -> List<Text> {
  unchecked(result).filter(line => line.contains("may change what's sung"))
}

test "each wording gets one line, wherever it's printed and however it's spaced" {
  one = each(shorthand.ways_to_print())
  other = each(shorthand.ways_to_print())
  result = with_first_ending(
    "{one.replace("TEXT", "As \t a\u{a0}\nprayer")} {one.replace("TEXT", "bis")}",
    other.replace("TEXT", "As a prayer"),
  )
  expect word_lines(result) == ["As a prayer", "bis"].map(words => {
    "unchecked: bar 2, all voices: {not_understood}: \"{words}\""
  })
}

// What the lines for the first of two bars say, after its number.
fn doubts(music: Str) -> Text {
  lines = word_lines(checked([("Soprano", "{music} | C5:4")]))
  lines.map(line => line.trim_prefix("unchecked: bar 1, all voices: ")).join("; ")
}

test "words are named whatever is wrong with them, and aren't blamed for a sign" {
  cases: List<(Text, Text)> = [
    ("!Men_only C5:4", "{not_followed}: \"Men only\""),
    ("C5 !D.C. C5 C5:2", "{not_followed}: \"D.C.\""),
    ("C5:4 !D.C._twice", "{not_understood}: \"D.C. twice\""),
    ("C5 !Refrain C5:3", "{not_understood}: \"Refrain\""),
    ("!Verse_2 C5:4 =", "{not_understood}: \"Verse 2\""),
    ("!bis\u{9b}2J C5:4", "{not_understood}: \"bis\u{fffd}2J\""),
    (
      "{direction("<words>Sing</words><words>twice</words>")} C5:4",
      "{not_understood}: \"Sing twice\"",
    ),
    ("C5:4 {direction("<words>D.S.</words>", "dacapo='yes'")}", "{not_understood}: \"D.S.\""),
    ("C5:4 {direction("<words>dolce</words><segno/>", "dacapo='yes'")}", not_understood),
    ("{direction("<words>dolce</words><image/>")} C5:4", not_understood),
    ("C5:4`<notations><other-notation smufl='x'/></notations>`", not_understood),
    (
      "C5 {direction("<words>bis</words><segno/>")} C5:3",
      "{not_followed}; {not_understood}: \"bis\"",
    ),
  ]

  for (music, expected) in cases { expect doubts(music) == expected }
}

test "the end of a jump's words isn't quoted at length with every jump" {
  expect doubts("C5:4 !D.C._twice !D.C._bis !al_Fine{".".repeat(200)}")
    == "{not_understood}: \"D.C. twice al fine\"; {not_understood}: \"D.C. bis al fine\""
}

fn calling_harmless(texts: [Text]) -> Settings { Settings { harmless: Harmless.of(texts) } }

test "harmless words don't hide the step out of their bar, and others still do" {
  parts = [
    ("Soprano", "!Prayerfully G4:4 | A4:4 | !To_Refrain G4:4 | G4:4 ."),
    ("Bass", "!Prayerfully C3:4 | D3:4 | !To_Refrain E3:4 | E3:4 ."),
  ]
  expect report.text(checked(parts, calling_harmless(["prayerfully", "Refrain"]))) == """
    Voices: Soprano C4-A5, Bass E2-D4
    Sung order: 1-4

    bar 2, beat 1, Soprano and Bass: parallel fifths, G4/C3 to A4/D3

    unchecked: bar 3, all voices: {not_understood}: "To Refrain"

    1 fault, and 1 passage couldn't be checked.

    """
}

test "a wording is matched as a whole, whatever its case and spacing" {
  music = "!Très_doux,_lié C5:4 | {direction("<image/>")} C5:4"
  parts = [("Soprano", music[..])]
  same = each("TRÈS DOUX, LIÉ", " très\tdoux,\u{a0} lié ", "Très doux,lié", "Tre\u{300}s doux, lié")
  expect word_lines(checked(parts, calling_harmless([same])))
    == ["unchecked: bar 2, all voices: {not_understood}"]

  others = calling_harmless(["", "Très doux", "lié", "Très doux lié", "Très doux, lié, bis"])
  expect report.text(checked(parts, others)) == report.text(checked(parts))
}

test "words can be called harmless wherever they're printed" {
  words = each("Prayerfully", "Men only", "Refrain")
  music = each(shorthand.ways_to_print()).replace("TEXT", words)
  (soprano, piano) = each((music[..], "[1"), ("[1", music[..]))
  expect word_lines(with_first_ending(soprano, piano)).size == 1
  expect word_lines(with_first_ending(soprano, piano, calling_harmless([words]))).is_empty()
}

// Bars with WORDS in them, alone or with something else that has a say in the order.
fn settings_for_words() -> List<Text> {
  [
    "!WORDS B4:4",
    "B4 !WORDS B4:3",
    "B4:4 !WORDS !bis",
    "B4:4 !WORDS !tacet",
    "B4:3 !WORDS",
    "!WORDS B4:4 )",
    "!WORDS B4:4 !D.C.",
    "!WORDS B4:4 !D.S.",
    "!WORDS B4:4 !Fine",
    "{direction("<words>WORDS</words><segno/>")} B4:4",
    "B4 {direction("<words>WORDS</words><segno/>")} B4:3",
    "B4:4 {direction("<words>WORDS</words><coda/>")}",
    "{direction("<words>WORDS</words><image/>")} B4:4",
    "B4:4 {direction("<words>WORDS</words>", "dacapo='yes'")}",
    "B4:4 {direction("<words>WORDS</words>", "dacapo='yes' time-only='2'")}",
    "B4:4`<notations><other-notation smufl='x'>WORDS</other-notation></notations>`",
  ]
}

test "calling words harmless gives just the report that a known word would" {
  words = each("Prayerfully", "Verse", "ossia")
  bar = each(settings_for_words())
  music = "F4:4 | {bar} | F4:4 | B4:4 {each("", "!D.S.", "!D.C.", "!D.C._al_Coda | @ F4:4")}"
  expect report.text(checked([("S", music.replace("WORDS", words))], calling_harmless([words])))
    == report.text(checked([("S", music.replace("WORDS", "dolce"))]))
}

// The heading's order and what comes after it, once the wording has been called harmless.
fn after_dismissing(words: Str) -> Text {
  music = "F4:4 | G4:4 | B4:4 !{words.replace(" ", "_")}"
  printed = report.text(checked([("S", music)], calling_harmless([words])))
  printed.lines()[1..].filter(line => not line.is_empty()).join("; ")
}

test "a jump in harmless words is followed if it was before, and only then" {
  expect after_dismissing(each("D.C.", "D.C. prayerfully"))
    == "Sung order: 1-3, 1-3; bar 1, beat 1, S: leap of an augmented fourth, B4 to F4, coming from bar 3; 1 fault."
  expect after_dismissing(each("no D.C.", "D.C. al segno"))
    == "Sung order: 1-3; No faults. Every bar of every voice was checked."
  expect after_dismissing("D.S. prayerfully").contains("no telling which segno")
}

test "a jump's wording takes in an \"al Fine\" that's in another part" {
  parts = [
    ("Soprano", "F4:4 | A4:4 !Fine | B4:4 !D.C._prayerfully"),
    ("Organ", "F3:4 | F3:4 !Fine | G3:4 !al_Fine"),
  ]
  expect report.text(checked(parts, calling_harmless(["d.c. prayerfully al fine"]))) == """
    Voices: Soprano C4-A5
    Not checked, as accompaniment: Organ
    Sung order: 1-3, 1-2

    bar 1, beat 1, Soprano: leap of an augmented fourth, B4 to F4, coming from bar 3

    1 fault.

    """
}
