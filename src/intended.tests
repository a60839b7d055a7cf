import ./review { Settings }
import ./shorthand

// The same fifths come twice, and the soprano ends with a leap.
fn dismissing(file: Str) -> Review {
  parts = [("S", "( C5 D5 C5:2 | D5:2 G#4:2 )"), ("A", "( F4 G4 E4 F4 | G4:2 E4:2 )")]
  var result = review.of(shorthand.score(parts), Settings {})
  dismiss(edit result, file)
  result
}

fn remaining(file: Str) -> List<Text> {
  result = dismissing(file)
  result.findings.map(found => report.line(result, found))
}

const first = "bar 1, beat 2, S and A: parallel fifths, C5/F4 to D5/G4"
const second = "bar 2, beat 1, S and A: parallel fifths, C5/F4 to D5/G4"
const leap = "bar 2, beat 3, S: leap of a diminished fifth, D5 to G#4"
const on_repeat = "bar 1, beat 1, S: leap of a diminished fourth, G#4 to C5, coming from bar 2"

test "a line dismisses one parallel, and leaves the same one elsewhere" {
  expect remaining("") == [on_repeat, first, second, leap]
  expect remaining("\u{feff}# Organum\r\n\r\n  {first} \r\n") == [on_repeat, second, leap]
  expect report.text(dismissing(first)).contains("\n1 parallel dismissed as intended.\n")
}

test "only parallels can be dismissed" {
  expect remaining("{leap}\n{first}\n{second}") == [on_repeat, leap]
  expect dismissing(leap).stale_dismissals == [leap]
}

test "a line for notes that have since changed dismisses nothing, and is pointed out" {
  outdated = first.replace("C5/F4", "B4/E4")
  expect remaining(outdated) == remaining("")
  expect report.text(dismissing(outdated)).contains("remark: no parallel matches \"{outdated}\"")
}
