import ./checking { checked }
import ./review { Settings }
import ./shorthand

// The same fifths come twice, and the soprano ends with a leap.
fn dismissing(file: Str) -> Review {
  parts = [("S", "( C5 D5 C5:2 | D5:2 G#4:2 )"), ("A", "( F4 G4 E4 F4 | G4:2 E4:2 )")]
  var result = checked(parts)
  dismiss(edit result, file)
  result
}

fn remaining(file: Str) -> List<Text> {
  result = dismissing(file)
  result.findings.map(found => report.line(result, found))
}

const first = "bar 1, beat 2, S and A: parallel fifths, C5/F4 to D5/G4"
const second = "bar 2, beat 1, S and A: parallel fifths, C5/F4 to D5/G4"
const leap = "bar 2, beat 3, S: leap of a diminished fifth, D5 to G#4"
const on_repeat = "bar 1, beat 1, S: leap of a diminished fourth, G#4 to C5, coming from bar 2"

test "a line dismisses one parallel, and leaves the same one elsewhere" {
  expect remaining("") == [on_repeat, first, second, leap]
  expect remaining("\u{feff}# Organum\r\n\r\n  {first} \r\n") == [on_repeat, second, leap]
  expect report.text(dismissing(first)).contains("\n1 parallel dismissed as intended.\n")
}

test "only parallels can be dismissed" {
  expect remaining("{leap}\n{first}\n{second}") == [on_repeat, leap]
  expect dismissing(leap).stale_dismissals == [leap]
}

test "a line for notes that have since changed dismisses nothing, and is pointed out" {
  outdated = first.replace("C5/F4", "B4/E4")
  expect remaining(outdated) == remaining("")
  expect report.text(dismissing(outdated)).contains("remark: no parallel matches \"{outdated}\"")
}

test "a line that's neither whole nor short dismisses nothing" {
  part = each(
    "parallel fifths",
    "bar 1",
    first.trim_suffix("/G4"),
    "# {first}",
    "{first}, coming from bar 2",
  )
  expect remaining(part) == remaining("")
}

test "the same notes are told apart by the way that the choir comes to them" {
  parts = [("S", "C5:4 | ( D5:4 | C5:4 )"), ("A", "F4:4 | ( G4:4 | F4:4 )")]
  on_the_way_back = "{second}, coming from bar 3"
  (meant, left) = each((second, on_the_way_back[..]), (on_the_way_back[..], second))
  var result = checked(parts)
  dismiss(edit result, meant)
  expect result.findings.filter(found => found.bar == 1).map(found => report.line(result, found))
    == [left]
}

test "a parallel can be dismissed in a bar whose number is blank" {
  var root = shorthand.score([("S", "C5:4 | C5:4 | D5:4"), ("A", "F4:4 | F4:4 | G4:4")])
  for edit measure in root.children[1].children { measure.attributes = [("number", "")] }
  for edit measure in root.children[2].children { measure.attributes = [("number", "")] }
  var result = review.of(root, Settings {})
  dismiss(edit result, report.line(result, result.findings[0]))
  expect result.findings.is_empty()
}

const short = "bar 1, beat 2, S and A: parallel fifths"

test "a short line dismisses a parallel whatever its notes are" {
  in_old_key = "{short}, Bb4/Eb4 to C5/F4"
  file = "# the open fifths\n{in_old_key}\n  {short.replace(", ", ",  ")} \n"
  expect remaining(file) == [on_repeat, second, leap]
  expect dismissing(file).stale_dismissals == [in_old_key]
}

test "a line that's cut off elsewhere, or is short and fits nothing, is pointed out" {
  line: Text = each(
    "bar 1, beat 2, S and A",
    "bar 1, beat 2, S and A: parallel",
    "bar 1, beat 2, S and A: parallel fifth",
    "bar 1, beat 2, S and A: parallel fifths,",
    "bar 1, beat 2, S and A: parallel fifths, C5/F4",
    "bar 1, beat 2, S and A: parallel octaves",
    "bar 1, beat 2, A and S: parallel fifths",
    "bar 2, beat 2, S and A: parallel fifths",
    "bar 2, beat 3, S: leap of a diminished fifth",
  )
  expect remaining(line) == remaining("")
  expect dismissing(line).stale_dismissals == [line]
}

test "a parallel that several lines match is counted once, and they all match" {
  parts = [
    ("Soprano", "G4:2 A4:0.5 B4:1.5 | G4:4 ."),
    ("Tenor", "C4:2 D4:0.5 D4:1.5 | E4:4 ."),
    ("Bass", "C3:2 D3:0.5 E3:1.5 | E3:4 ."),
  ]
  file = """
    bar 1, beat 3, Soprano and Bass: parallel fifths
    bar 1, beat 3, Soprano and Bass: parallel fifths, G4/C3 to A4/D3
    bar 1, beat 3, Tenor and Bass: parallel octaves
    """
  var result = checked(parts)
  dismiss(edit result, file)
  expect report.text(result).lines()[3..] == [
    "bar 1, beat 3, Soprano and Tenor: parallel fifths, G4/C4 to A4/D4",
    "bar 1, beat 3.5, Soprano and Bass: parallel fifths, A4/D3 to B4/E3",
    "",
    "2 parallels dismissed as intended.",
    "",
    "2 faults.",
  ]
}

test "a short line goes for just the way into its bar that it names" {
  parts = [
    ("S", "F#4:4 | ( $ B4:4 | C#5:4 ) | D5:4 !Fine | A4:4 !D.S._al_Fine"),
    ("B", "D3:4 | ( $ E3:4 | F#3:4 ) | B2:4 !Fine | D3:4 !D.S._al_Fine"),
  ]
  straight_on = "bar 2, beat 1, S and B: parallel fifths"
  var result = checked(parts)
  dismiss(edit result, "{straight_on}\n{straight_on}, coming from bar 5")
  expect result.findings.filter(found => found.bar == 1).map(found => report.line(result, found))
    == ["{straight_on}, C#5/F#3 to B4/E3, coming from bar 3"]
  expect result.dismissed == 1 and result.stale_dismissals == [straight_on]
}

test "a short line may name a voice that has a comma" {
  parts = [("Tenor, solo", "G3:2 A3:2"), ("Bass", "G3:2 A3:2")]
  var result = checked(parts)
  dismiss(edit result, "bar 1, beat 3, Tenor, solo and Bass: parallel unisons")
  expect result.dismissed == 1 and result.findings.is_empty()
}

test "dismissing the fifths that are sung straight on leaves those on the repeat" {
  parts = [("Soprano", "G4:4 | ( A4:4 | C5:4 | B4:4 )"), ("Bass", "C3:4 | ( D3:4 | C3:4 | E3:4 )")]
  var result = checked(parts)
  dismiss(edit result, "bar 2, beat 1, Soprano and Bass: parallel fifths")
  expect report.text(result).lines()[3..] == [
    "bar 2, beat 1, Soprano and Bass: parallel fifths, B4/E3 to A4/D3, coming from bar 4",
    "",
    "1 parallel dismissed as intended.",
    "",
    "1 fault.",
  ]
}
