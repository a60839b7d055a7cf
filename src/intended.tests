import ./review { Settings }
import ./shorthand

// The same fifths come twice, and the soprano ends with a leap.
fn dismissing(file: Str) -> Review {
  parts = [("S", "( C5 D5 C5:2 | D5:2 G#4:2 )"), ("A", "( F4 G4 E4 F4 | G4:2 E4:2 )")]
  var result = review.of(shorthand.score(parts), Settings {})
  dismiss(edit result, file)
  result
}

fn remaining(file: Str) -> List<Text> {
  result = dismissing(file)
  result.findings.map(found => report.line(result, found))
}

const first = "bar 1, beat 2, S and A: parallel fifths, C5/F4 to D5/G4"
const second = "bar 2, beat 1, S and A: parallel fifths, C5/F4 to D5/G4"
const leap = "bar 2, beat 3, S: leap of a diminished fifth, D5 to G#4"
const on_repeat = "bar 1, beat 1, S: leap of a diminished fourth, G#4 to C5, coming from bar 2"

test "a line dismisses one parallel, and leaves the same one elsewhere" {
  expect remaining("") == [on_repeat, first, second, leap]
  expect remaining("\u{feff}# Organum\r\n\r\n  {first} \r\n") == [on_repeat, second, leap]
  expect report.text(dismissing(first)).contains("\n1 parallel dismissed as intended.\n")
}

test "only parallels can be dismissed" {
  expect remaining("{leap}\n{first}\n{second}") == [on_repeat, leap]
  expect dismissing(leap).stale_dismissals == [leap]
}

test "a line for notes that have since changed dismisses nothing, and is pointed out" {
  outdated = first.replace("C5/F4", "B4/E4")
  expect remaining(outdated) == remaining("")
  expect report.text(dismissing(outdated)).contains("remark: no parallel matches \"{outdated}\"")
}

test "a line has to be copied whole" {
  part = each(
    "parallel fifths",
    "bar 1",
    first.trim_suffix("/G4"),
    "# {first}",
    "{first}, coming from bar 2",
  )
  expect remaining(part) == remaining("")
}

test "the same notes are told apart by the way that the choir comes to them" {
  parts = [("S", "C5:4 | ( D5:4 | C5:4 )"), ("A", "F4:4 | ( G4:4 | F4:4 )")]
  on_the_way_back = "{second}, coming from bar 3"
  (meant, left) = each((second, on_the_way_back[..]), (on_the_way_back[..], second))
  var result = review.of(shorthand.score(parts), Settings {})
  dismiss(edit result, meant)
  expect result.findings.filter(found => found.bar == 1).map(found => report.line(result, found))
    == [left]
}

test "a parallel can be dismissed in a bar whose number is blank" {
  var root = shorthand.score([("S", "C5:4 | C5:4 | D5:4"), ("A", "F4:4 | F4:4 | G4:4")])
  for edit measure in root.children[1].children { measure.attributes = [("number", "")] }
  for edit measure in root.children[2].children { measure.attributes = [("number", "")] }
  var result = review.of(root, Settings {})
  dismiss(edit result, report.line(result, result.findings[0]))
  expect result.findings.is_empty()
}
