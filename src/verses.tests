import ./checking { checked, unchecked }
import ./report
import ./review { Settings }
import ./score { Casting }
import ./shorthand { lyric, lyrics, tuplet }

fn reading(text: Str, labels: [Str]) -> Verses {
  read(text, labels.map(label => Bar { label, meter: none, is_unnumbered: false, lyric_lines: 0 }))
}

fn again(first: Size, last: Size) -> Verses { :sung_again(Stretch { first, last }) }

test "bars go by the report's names" {
  labels = ["0", "1", "1 (2)", "X1", "2-a", "-3"]
  first = each(0..labels.size)
  last = each(0..labels.size)
  text = "{labels[first]}-{labels[last]}"
  if first <= last {
    expect reading(text, labels) == again(first, last)
  } else {
    expect reading(text, labels) fails :backward
  }
}

test "any other value is refused" {
  text = each("", "1", "1-", "-2", "1-9", "0-2", "01-2", "1 - 2", "1-2-3", "1,2", "None", "all")
  expect reading(text, ["1", "2", "3"]) fails :no_such_bars
}

test "a range that could mean two things is refused" {
  expect reading("1-2-3", ["1", "1-2", "2-3", "3"]) fails :ambiguous
  expect reading("1-2-3", ["2-3", "1", "1-2", "3"]) == again(2, 3)
}

fn has_verses(parts: [(Str, Str)], castings: [Casting] = []) -> Bool {
  score.read(shorthand.score(parts), castings).bars[0].lyric_lines > 1
}

test "verses are lines of lyrics that are printed under one note, even in a skipped part" {
  line = "<lyric><syllabic>single</syllabic><text>la</text></lyric>"
  expect has_verses([("S", "C5 C5`{line}{each(line, "<lyric><extend/></lyric>")}`")])
  expect not has_verses([("S", "C5`{line}{each("<lyric/>", "<lyric><text> </text></lyric>")}`")])
  expect not has_verses([("S", "r`{line}{line}`")])
  expect not has_verses([("SA", "C5`{line}` & E4`{line}`"), ("T", "G3`{line}`")])

  with_descant = "G5`{line}{line}`"
  expect has_verses([("S", "C5"), ("Descant", with_descant)])
  expect has_verses(
    [("S", "C5"), ("Descant", with_descant)],
    [Casting { part: "Descant", voices: none }],
  )
}

test "a skipped part's verses count however many bars it has" {
  (melody, expected) = each(
    ("G4{lyrics(3)}", [3, 0]),
    ("G4{lyrics(1)} | G4{lyrics(2)} G4{lyrics(1)}", [1, 2]),
    ("G4 | G4 | G4{lyrics(3)} | G4{lyrics(1)}", [0, 3]),
  )
  root = shorthand.score([("Melody", melody), ("A", "E4 | E4")])
  bars = score.read(root, [Casting { part: "Melody", voices: none }]).bars
  expect bars.map(bar => Int(bar.lyric_lines)) == expected
}

// Which of three numbered lines are attached to a note, and to a second one if it's a chord.
data Worded { is_long: Bool, lines: [Bool; 3], chord_lines: [Bool; 3]? }
type WordedVoice = List<Worded> where it.size <= 3

fn numbers_of(lines: [Bool]) -> List<Int> { [1, 2, 3].filter(number => lines[number - 1]) }

fn lines_xml(lines: [Bool]) -> Text { numbers_of(lines).map(number => lyric(number)).join("") }

// The verses in a part's first bar, which are the same whether it's sung or skipped.
fn verses_in(music: Str) -> Int {
  root = shorthand.score([("Choir", music), ("A", "E4")])
  count = score.read(root, []).bars[0].lyric_lines
  expect score.read(root, [Casting { part: "Choir", voices: none }]).bars[0].lyric_lines == count
  count
}

test "a bar has as many verses as the page shows under one beat of one staff" (
  staves: [[WordedVoice; 2]; 2],
) {
  var page = Map<(Int, Int), Set<Int>>(), music = ""
  for staff_at, voices in staves {
    for voice_at, voice in voices {
      var beat = 0
      for note in voice {
        length = if note.is_long { 2 } else { 1 }
        edit printed = page.get_or_insert((staff_at, beat), Set())
        printed.extend(numbers_of(note.lines))
        music.add(" C4:{length}`{lines_xml(note.lines)}`")
        if note.chord_lines is some(lines) {
          printed.extend(numbers_of(lines))
          pitch = "<pitch><step>E</step><octave>4</octave></pitch>"
          place = "<duration>{12 * length}</duration><staff>{staff_at + 1}</staff>"
          music.add(" `<note><chord/>{pitch}{place}{lines_xml(lines)}</note>`")
        }

        beat += length
      }

      music.add(if voice_at == 0 { " &" } else { " &&" })
    }
  }

  expect verses_in(music) == (page.values().map(printed => printed.size).max() else 0)
}

test "notes start together after a tuplet whose durations are rounded" {
  note = "G4:0.2`{tuplet("16th", 5, 4)}` "
  expect verses_in("E4 E4`{lyric(2)}` & {note.repeat(5)} G4`{lyric(1)}`") == 2
}

test "a line with no number goes by its place, and those under one note always count" {
  expect verses_in("C5{lyrics(1)} & E4`{lyric(1)}`") == 1
  expect verses_in("C5{lyrics(each(1, 2))} & E4`{lyric(2)}`") == 2
  expect verses_in("C5`{lyric(1)}{lyric(1)}` & E4`{lyric(1)}`") == 2
}

fn hymn() -> Text {
  two_lines = "`{lyric(1)}{lyric(2)}`"
  "F4:4{two_lines} | G4:4{two_lines} | B4:4{two_lines}"
}

test "a hymn with several verses, and no sign to go back, doesn't pass" {
  result = checked([("Soprano", "{hymn()} .")])
  expect result.verdict() == :incomplete
  expect report.text(result) == """
    Voices: Soprano C4-A5
    Sung order: 1-3

    unchecked: bar 3, all voices: it has several verses and is sung once, so give --verses

    No faults in what was checked, but 1 passage couldn't be.

    """
}

test "--verses sends the choir back, and the step is checked" {
  music = "{hymn()} = | C5:2{lyrics(1)} C5:2 ."
  expect report.text(checked([("Soprano", music)], Settings { verses: "1-3" })) == """
    Voices: Soprano C4-A5
    Sung order: 1-3, 1-4

    bar 1, beat 1, Soprano: leap of an augmented fourth, B4 to F4, coming from bar 3

    1 fault.

    """
}

test "--verses none says that nobody goes back" {
  expect report.text(checked([("Soprano", "{hymn()} .")], Settings { verses: "none" })) == """
    Voices: Soprano C4-A5
    Sung order: 1-3

    No faults. Every bar of every voice was checked.

    """
}

test "verses that --verses leaves out are still marked" {
  (verses, bar) = each(("1-2", 3), ("2-3", 1), ("3-3", 2))
  expect unchecked(checked([("Soprano", hymn())], Settings { verses })) == [
    "unchecked: bar {bar}, all voices: it has several verses and is sung once, so give --verses",
  ]
}

test "--verses leaves the score's own segno to its own D.S." {
  segno = each("$", "`<sound segno='a'/>`")
  result = checked([("S", "C5:4 | C5:4 | {segno} C5:4 | C5:4 !D.S.")], Settings { verses: "1-2" })
  expect result.route.bars == [0, 1, 0, 1, 2, 3, 2, 3] and result.verdict() == :clean

  lost = checked([("S", "C5:4 | C5:4 !D.S. | C5:4")], Settings { verses: "1-3" })
  expect lost.route.bars == [0, 1, 2] and lost.verdict() == :incomplete
}

test "a jump that's written where the verses end has to go where they start" {
  parts = [("S", "C5:4 | $ C5:4 | C5:4 !D.S.")]
  expect report.text(checked(parts, Settings { verses: "2-3" })) == report.text(checked(parts))
  expect checked(parts, Settings { verses: each("1-3", "3-3") }).verdict() == :incomplete
}

test "a repeat with more verses than passes is marked, though its words are in a skipped part" {
  melody = "( F4:4{lyrics(4)} | G4:4{lyrics(4)} ) | B4:4{lyrics(1)} ."
  parts = [("Melody", melody[..]), ("Alto", "( C4:4 | D4:4 ) | D4:4 .")]
  castings = [Casting { part: "Melody", voices: none }]
  expect report.text(checked(parts, Settings { castings })) == """
    Voices: Alto G3-D5
    Not checked, as accompaniment: Melody
    Sung order: 1-2, 1-3

    unchecked: bar 2, all voices: it has more verses than times it's sung, so give --verses

    No faults in what was checked, but 1 passage couldn't be.

    """
}

test "any --verses answers for a bar that's sung several times, and so do enough passes" {
  (lines, verses) = each((9, some("none")), (9, some("1-2")), (2, none))
  music = "( F4:4{lyrics(lines)} | G4:4 ) | F4:4"
  expect checked([("S", music)], Settings { verses }).verdict() == :clean
}

test "the verses of a bar that's never sung aren't marked" {
  expect unchecked(checked([("S", "C5:4 !Fine | C5:4 !D.C. | C5:4{lyrics(2)}")]))
    == ["unchecked: bar 3, all voices: the repeats and jumps never lead here"]
}

test "a hymn doesn't pass if each verse is attached to a different voice" {
  one = "`{lyric(1)}`"
  two = "`{lyric(2)}`"
  bars = [
    "F4:2{one} G4:2{one} & D4:2{two} E4:2{two}",
    "A4:2{one} B4:2{one} & F4:2{two} G4:2{two}",
    "C5:4{one} & E4:4{one}",
  ]
  expect unchecked(checked([("Soprano/Alto", bars.join("|"))]))
    == ["unchecked: bar 2, all voices: it has several verses and is sung once, so give --verses"]
}
