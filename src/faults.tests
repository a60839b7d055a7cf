import ./checking { checked }
import ./jumps
import ./meter
import ./report
import ./review { NoSuchVoice, OwnRange, Settings }
import ./score { Casting }
import ./shorthand
import ./signs

// Each fault as "bar.beat voices: detail".
fn faults(parts: [(Str, Str)]) -> List<Text> {
  root = shorthand.score(parts)
  grid = score.read(root, [])
  ranges = grid.voices.map(voice => voice.section.map(section => section.range()))
  var found = Set<Finding>()
  for arrival in jumps.unfold(signs.read(root, grid.bars.size)).arrivals() {
    check(grid, ranges, [], arrival, edit found)
  }

  found.map(fault => {
    jump = if fault.from is some(from) { " from {from + 1}" } else { "" }
    "{fault.bar + 1}.{fault.time / meter.ticks_per_quarter + 1}{jump} {fault.voices}: {fault.detail}"
  })
}

fn solo(music: Str) -> Text { faults([("S", music)]).join("; ") }

fn duet(upper: Str, lower: Str) -> Text { faults([("S", upper), ("A", lower)]).join("; ") }

test "parallels need both voices to move at once" {
  expect duet("C5 D5", "F4 G4") == "1.2 S and A: parallel fifths, C5/F4 to D5/G4"
  expect duet("C5 | D5", "C4 | D4") == "2.1 S and A: parallel octaves, C5/C4 to D5/D4"
  expect duet("C5:2 D5", "F4 E4 G4") == ""
  expect duet("C5 D5:2", "F4:2 G4") == ""
  expect duet("C5 r D5", "F4:2 G4") == ""
  expect duet("C5 r | D5", "F4:2 | G4") == ""
}

test "a fault that appears only on the way back is caught" {
  expect duet("( C5 | B4 | D5 )", "( F4 | G4 | G4 )")
    == "1.1 from 3 S and A: parallel fifths, D5/G4 to C5/F4"
  expect solo("$ F4 !Fine | A4 | B4 !D.S.") == "1.1 from 3 S: leap of an augmented fourth, B4 to F4"
  expect solo("( F4 | [1 G4 ) | [2 B4") == "3.1 from 1 S: leap of an augmented fourth, F4 to B4"
}

test "notes that are only written side by side aren't blamed" {
  expect duet("( A4 | [1 C5 ) | [2 D5", "( F4 | [1 F4 ) | [2 G4") == ""
  expect solo("G4 !To_Coda | F4 !D.C._al_Coda | @ B4") == ""
  expect solo("F4 | G4`<grace/>` | B4") == ""
}

test "the choir isn't taken to run on into a coda that no jump leads to" {
  expect solo("G4 | F4 | @ B4") == ""
}

test "a fault in a repeated passage is reported once" {
  expect solo("( F4 B4 G4 )3") == "1.2 S: leap of an augmented fourth, F4 to B4"
}

test "a tied note is one note" {
  expect solo("B5~ | ~B5 B5")
    == "1.1 S: B5 is above the range C4-A5; 2.2 S: B5 is above the range C4-A5"
  expect duet("E4~ | ~E4", "G4~ | ~G4") == "1.1 S and A: crossed voices, G4 in A is above E4"
  expect solo("G#4~ | ~Ab4 Bb4") == ""
}

test "a tie needs both of its ends, on the same pitch" {
  expect solo(each("B5~ | B5", "B5 | ~B5"))
    == "1.1 S: B5 is above the range C4-A5; 2.1 S: B5 is above the range C4-A5"
  expect solo("F4~ | ~B4") == "2.1 S: leap of an augmented fourth, F4 to B4"
}

test "a tie into the first ending doesn't hide a crossing in the second" {
  expect duet("( E4~ | [1 ~E4 ) | [2 E4", "( G4~ | [1 ~G4 ) | [2 G4").split_text("; ") == [
    "1.1 S and A: crossed voices, G4 in A is above E4",
    "3.1 S and A: crossed voices, G4 in A is above E4",
  ]
}

test "a tie isn't carried across a jump that has no note to hold" {
  expect solo("B3~ | ( ~B3 | C4 )")
    == "1.1 S: B3 is below the range C4-A5; 2.1 S: B3 is below the range C4-A5"
}

test "voices cross whichever of them moves" {
  expect duet("G4:2", "E4 A4") == "1.2 S and A: crossed voices, A4 in A is above G4"
  expect duet("G4 r", "G4 A4") == ""
  expect faults([("Baritone solo", "C3"), ("S", "E5")]).is_empty()
}

test "a divided section's unison is one line" {
  expect solo("F4 B4 B4+D5") == "1.2 S: leap of an augmented fourth, F4 to B4"
  expect faults([("S/A", "G4 A4 F4+A4")]).is_empty()
  expect faults([("S/A", "F4+C5 G4+D5")])
    == ["1.2 Soprano and Alto: parallel fifths, C5/F4 to D5/G4"]
}

test "each half of a divided section has its own way into a unison" {
  expect solo("F4+D5 B4") == "1.2 S lower: leap of an augmented fourth, F4 to B4"
}

fn own(voice: Str, range: Str) -> OwnRange {
  OwnRange { voice, range: Range.parse(range) else panic("not a range") }
}

test "her own ranges replace the usual ones, and the most exact name wins" {
  parts = [("Alto 1", "F3:4"), ("Alto 2", "F3:4")]
  ranges = [own("Alto 2", "C3-C4"), own("alto", "E3-E5"), own("Alto", "A3-E5")]
  expect report.text(checked(parts, Settings { ranges }))
    .starts_with("Voices: Alto 1 A3-E5, Alto 2 C3-C4")
  expect checked(parts, Settings { ranges }).findings.map(found => found.voices) == ["Alto 1"]
  expect checked(parts, Settings { ranges: [own("Tenor", "C3-C4")] }) fails NoSuchVoice { .. }
}

test "a part that she has cast has its sections' order, and takes her ranges for them" {
  settings = Settings {
    castings: [Casting { part: "Choir", voices: "SATB" }],
    ranges: [own("Alto", "F3-E5"), own("bass", "E2-C3")],
  }

  music = "G3+E4:4 && C3+E3:4 | F3+D4:4 && D3+A3:4"
  expect report.text(checked([("Choir", music)], settings)) == """
    Voices: Soprano C4-A5, Alto F3-E5, Tenor C3-G4, Bass E2-C3
    Sung order: 1-2

    bar 2, beat 1, Alto and Tenor: crossed voices, A3 in Tenor is above F3
    bar 2, beat 1, Bass: D3 is above the range E2-C3

    2 faults.

    """
}

test "a transposed part is compared as it sounds, even inside a triplet" {
  by = "<diatonic>0</diatonic><chromatic>0</chromatic><octave-change>-1</octave-change>"
  octave_down = "`<attributes><transpose>{by}</transpose></attributes>`"
  tenor = "{octave_down} G4:0.33 A4:0.33 A4:0.33 C5:3 | C5:4"
  bass = "C3:0.33 D3:0.33 F3:0.33 F3:3 | D3`<grace/>` B2:4"
  expect report.text(checked([("Tenor", tenor[..]), ("Bass", bass)])) == """
    Voices: Tenor C3-G4, Bass E2-D4
    Sung order: 1-2

    bar 1, beat 1.33, Tenor and Bass: parallel fifths, G3/C3 to A3/D3

    unchecked: bar 2, Bass: it has grace notes

    1 fault, and 1 passage couldn't be checked.

    """
}
