import ./checking { checked }
import ./report
import ./shorthand { down, up }

fn names(parts: [(Str, Str)], castings: [Casting] = []) -> Text {
  read(shorthand.score(parts), castings).voices.map(voice => voice.name).join(", ")
}

const closed = "C5 & E4 && G3 & C3"

test "voices are named after their parts" {
  expect names([("Soprano 1", "C5"), ("Alto", "E4")]) == "Soprano 1, Alto"
  expect names([("S/A", "E4+C5"), ("Men", "G3 & C3")]) == "Soprano, Alto, Tenor, Bass"
  expect names([("SATB", closed)]) == "Soprano, Alto, Tenor, Bass"
  expect names([("TTBB", closed)]) == "Tenor, Tenor (2), Bass, Bass (2)"
  expect names([("Alto", "E4 | C4+E4")]) == "Alto upper, Alto lower"
  expect names([("Choir", "C5 && C3")]) == "Choir staff 1, Choir staff 2"
  expect names([("", "C5")]) == "P0"
}

// The number of notes that each voice has in the last bar, or why that's unclear.
fn last_bar(name: Str, music: Str) -> List<Text> {
  read(shorthand.score([(name, music)]), []).voices.map(voice => {
    match voice.cells[voice.cells.size - 1] {
      :clear(line) => "{line.notes.size}"
      :unclear(obstacle) => "{obstacle.name}"
    }
  })
}

test "a single line is for both voices only on one section's staff, or one that never divides" {
  expect last_bar("Alto", "G4 & E4 | G4") == ["1", "1"]
  expect last_bar("S/A", "G4 | G4") == ["1", "1"]
  expect last_bar("S/A", "G4 & E4 | G4") == ["1", "unwritten"]
}

test "a part with a staff for each section has a voice on each" {
  expect names([("SA", "C5 && E4")]) == "Soprano, Alto"
}

test "an instrument is left out, unless it has words" {
  score = read(shorthand.score([("Alto", "E4"), ("Piano", closed)]), [])
  expect score.voices.size == 1 and score.accompaniment == ["Piano"]
  expect names([("Piano", "C5`<lyric/>`")]) == "Piano"
}

test "a part without lyrics is checked, even if its name has a word that an instrument's might" {
  result = checked([("Soprano", "C5:4 | C5:4"), ("Bass (double choir)", "C3:4 | B3:4")])
  expect report.text(result).lines()[..4] == [
    "Voices: Soprano C4-A5, Bass (double choir) E2-D4",
    "Sung order: 1-2",
    "",
    "bar 2, beat 1, Bass (double choir): leap of a seventh, C3 to B3",
  ]
}

test "the user can say who sings a part" {
  parts = [("Piano", closed), ("Kazoo", "C5")]
  castings = [Casting { part: "piano", voices: "SATB" }, Casting { part: "P1", voices: none }]
  expect names(parts, castings) == "Soprano, Alto, Tenor, Bass"
  expect names(parts, [Casting { part: "Choir", voices: "SA" }]) fails :no_part("Choir")
}

test "a part that has lost a bar can't be lined up" {
  score = read(shorthand.score([("S", "C5 | D5"), ("A", "E4"), ("T", "G3 | G3")]), [])
  expect score.voices[1].cells == [:unclear(:misaligned), :unclear(:misaligned)]
  expect score.voices[0].cells.all(cell => cell is :clear(_))
}

test "a part that's listed and missing isn't passed over" {
  var root = shorthand.score([("S", "C5"), ("A", "E4")])
  root.children.truncate(2)
  expect read(root, []).voices[1].cells == [:unclear(:misaligned)]
}

test "bars of different lengths can't be compared" {
  score = read(shorthand.score([("S", "3/4 C5:3"), ("A", "E4:4")]), [])
  expect score.voices.all(voice => voice.cells == [:unclear(:mixed_meters)])
}

test "bars with the same number are told apart" {
  var root = shorthand.score([("S", "C5 | D5 | E5")])
  for edit measure in root.children[1].children { measure.attributes = [("number", "7")] }
  expect read(root, []).bars.map(bar => bar.label) == ["7", "7 (2)", "7 (3)"]
}

test "what isn't a choral score is refused" {
  expect read(Element { tag: "score-timewise" }, []) fails :not_partwise
  expect names([]) fails :no_voices
  expect names([("Organ", "C4")]) fails :no_voices
  expect names(List.filled(65, ("S", "C5"))) fails :too_many_staves
  expect names([("S", "|".repeat(10_000))]) fails :too_many_bars
}

// The pitches that the voice with this name has in the bars that are understood.
fn sung_by(name: Str, part: (Str, Str)) -> List<Text> {
  voices = read(shorthand.score([part]), []).voices.filter(voice => voice.name == name)
  voices[0].cells.flat_map(cell => {
    if cell is :clear(line) { line.notes.map(note => note.tone.pitch.name()) } else { [] }
  })
}

test "voices that are told apart by their stems don't swap places on a whole note" {
  expect sung_by("Alto", ("S/A", "D4:4{down} & B4:4{up} | E4:4 & C5:4")) == ["D4", "E4"]
}

test "the bass doesn't take the top line for being named first" {
  expect sung_by("Bass", ("Bass/Tenor", "C3+G3")) == ["C3"]
}

// Bars in which the soprano has only C5, and the alto only E4.
table Texture | soprano: Text | alto: Text {
  stemmed     | "C5{up}"      | "E4{down}"
  stemless    | "C5"          | "E4"
  upper_stem  | "C5{up}"      | "E4"
  lower_stem  | "C5"          | "E4{down}"
  upper_rests | "r"           | "E4{down}"
  lower_rests | "C5{up}"      | "r"
  upper_alone | "C5{down}"    | ""
  lower_alone | ""            | "E4{up}"
}

test "each voice keeps its own notes, in whichever order they're entered or named" (
  before: List<Texture>,
  after: List<Texture>,
  is_alto_first: Bool,
) {
  bars = before + [:stemmed] + after
  music = bars.map(bar => {
    if is_alto_first { "{bar.alto} & {bar.soprano}" } else { "{bar.soprano} & {bar.alto}" }
  })

  text = music.join("|")
  part = (each("Soprano/Alto", "Alto/Soprano"), text[..])
  expect sung_by("Soprano", part)
    == List.filled(bars.count(bar => bar.soprano.contains("C5")), "C5")
  expect sung_by("Alto", part) == List.filled(bars.count(bar => bar.alto.contains("E4")), "E4")
}

test "a part's name may have 200 characters, and no more" {
  letter = each("x", "é", "𝄋")
  expect names([(letter.repeat(200), "C5")]) == letter.repeat(200)
  expect names([(letter.repeat(201), "C5")]) fails :long_part_name
}

test "so may a bar's number, in any part" {
  var root = shorthand.score([("Alto", "E4"), ("Tenor", "G3"), ("Piano", "C4")])
  part = each(1..=3)
  root.children[part].children[0].attributes = [("number", "é".repeat(200))]
  expect read(root, []).bars.size == 1
  root.children[part].children[0].attributes = [("number", "é".repeat(201))]
  expect read(root, []) fails :long_bar_number
}

test "a part's id is limited only if it stands for the name" {
  id = "P".repeat(201)
  var root = shorthand.score([("Alto", "E4")])
  root.children[1].attributes = [("id", id)]
  expect read(root, []) fails :long_part_name
  root.children[0].children[0].attributes = [("id", id)]
  expect read(root, []).voices[0].name == "Alto"
}
