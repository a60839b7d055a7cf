import ./checking { all_clear, body, checked, in_unison }
import ./finding { Finding }
import ./intended
import ./lengths { Timing }
import ./meter
import ./review { Settings }
import ./shorthand { tuplet }

test "a verse in unison has no faults" {
  high = "C4 D4 E4 F4 | G4 F4 E4 D4 ."
  low = "C3 D3 E3 F3 | G3 F3 E3 D3 ."
  parts = [("Soprano", high), ("Alto", high), ("Tenor", low), ("Bass", low)]
  expect in_unison(parts, []).last() == "42 faults."
  expect in_unison(parts, ["1-2"]) == [all_clear]
}

test "the steps into and out of a passage are reported, and so are octaves with other voices" {
  parts = [
    ("Soprano", "G4 A4:0.5 B4:0.5 C5 D5 | C5 B4 A4 G4 ."),
    ("Tenor", "G3 A3:0.5 B3:0.5 C4 D4 | C4 B3 A3 G3 ."),
    ("Bass", "C3:2 C3 D3 | E3:4 ."),
  ]
  expect in_unison(parts, ["1:2.5-2:3=tenor,Soprano"]) == [
    "bar 1, beat 2, Soprano and Tenor: parallel octaves, G4/G3 to A4/A3",
    "bar 1, beat 2.5, Soprano and Tenor: parallel octaves, A4/A3 to B4/B3",
    "bar 1, beat 4, Soprano and Bass: parallel octaves, C5/C3 to D5/D3",
    "bar 1, beat 4, Tenor and Bass: parallel octaves, C4/C3 to D4/D3",
    "bar 2, beat 4, Soprano and Tenor: parallel octaves, A4/A3 to G4/G3",
    "5 faults.",
  ]
}

test "a jump from one passage to another is inside, and a line for what's left out is stale" {
  parts = [
    ("Soprano", "( G4:2 A4:2 | [1 G4:2 F4:2 ) | [2 C5:4 ."),
    ("Bass", "( G3:2 A3:2 | [1 E3:2 F3:2 ) | [2 C4:4 ."),
  ]
  left_out = "bar 1, beat 3, Soprano and Bass: parallel octaves, G4/G3 to A4/A3"
  var result = checked(parts, Settings { unisons: ["1-1", "3-3"] })
  intended.dismiss(edit result, left_out)
  expect body(result) == [
    "bar 1, beat 1, Soprano and Bass: parallel octaves, F4/F3 to G4/G3, coming from bar 2",
    "remark: no parallel matches \"{left_out}\"",
    "1 fault.",
  ]
}

// Where the report has a fault.
fn places(parts: [(Str, Str)], unisons: [Text]) -> List<Text> {
  in_unison(parts, unisons)
    .filter(line => line.starts_with("bar "))
    .map(line => { line.split_text(", ")[..2].join(", ") })
}

test "each of the four notes has to be in a passage that names both voices" {
  parts = [("S", "G4:4 | A4:4"), ("A", "R:4 | R:4"), ("T", "G3:4 | A3:4")]
  expect places(parts, ["1-2=S,A", "1-2=A,T"]) == ["bar 2, beat 1"]
  expect places(parts, ["1-1=S,T", "2-2"]).is_empty()

  staggered = [("S", "G4:2 A4:2"), ("T", each("r G3 A3:2", "G3~ ~G3 A3:2"))]
  expect places(staggered, ["1:2-1"]) == ["bar 1, beat 3"]
  expect places([("S", "G4~ ~G4 A4:2"), ("T", "r G3 A3:2")], ["1:2-1"]).is_empty()
}

test "a passage's beats are the ones that the report prints" {
  third = ":0.34`{tuplet("eighth", 3, 2)}`"
  pickup = "C4{third} D4{third} E4{third} | F4:4"
  parts = [("S", pickup[..]), ("A", pickup[..])]
  expect places(parts, []) == ["bar 1, beat 4.33", "bar 1, beat 4.67", "bar 2, beat 1"]
  expect places(parts, ["1:4.67-2"]) == ["bar 1, beat 4.33", "bar 1, beat 4.67"]
  expect places(parts, ["1:4-1:4.33"]) == ["bar 1, beat 4.67", "bar 2, beat 1"]
  expect places(parts, [each("1:4.68-2", "1-1:4.32", "1:1-1:3")]) == places(parts, [])

  compound = "6/8 C4:1.5 D4 E4:0.5"
  expect places([("S", compound), ("A", compound)], ["1:4-1:6"]) == ["bar 1, beat 4"]
}

test "leaps, ranges, crossings and lengths are checked inside a passage" {
  parts = [("S", "F4:2 B4:2 | A3:4 | A4:5"), ("A", "F4:2 B4:2 | A4:4 | A4:5")]
  expect in_unison(parts, ["1-3"]) == [
    "bar 1, beat 3, S: leap of an augmented fourth, F4 to B4",
    "bar 1, beat 3, A: leap of an augmented fourth, F4 to B4",
    "bar 2, beat 1, S and A: crossed voices, A4 in A is above A3",
    "bar 2, beat 1, S: leap of more than an octave, B4 to A3",
    "bar 2, beat 1, S: A3 is below the range C4-A5",
    "bar 3, beat 5, all voices: the bar has 5 beats, not 4",
    "6 faults.",
  ]
}

test "a wrong note gets one line for each pair, unless it's tied over or against a rest" {
  parts = [
    ("Soprano", "C4 D4 E4 F4~ | ~F4 F#4 G4:2 ."),
    ("Alto", "C4 D4 E4 E4~ | ~E4 F#4 G4:2 ."),
    ("Tenor", "C3 r E3 F3~ | ~F3 F#3 G3:2 ."),
  ]
  expect in_unison(parts, ["1-2", "1-1=Alto,Soprano"]) == [
    "bar 1, beat 4, Soprano and Alto: not in unison, F4 against E4",
    "bar 1, beat 4, Alto and Tenor: not in unison, E4 against F3",
    "2 faults.",
  ]
}

test "notes are compared by sound, at any octave" {
  expect in_unison([("S", "G#4:2 r B#4"), ("B", "Ab2:2 r C3")], ["1-1"]) == [all_clear]
  expect places([("S", "G#4:4"), ("B", "G2:4")], ["1-1"]) == ["bar 1, beat 1"]
}

test "a note that's struck inside has to match one that's held from outside, and not the reverse" {
  parts = [("S", "G4:4"), ("A", "E4 F4 E4 D4")]
  expect places(parts, ["1:1.5-1:3"]) == ["bar 1, beat 2", "bar 1, beat 3"]
}

test "a wrong note comes after its beat's other faults, and can't be dismissed" {
  parts = [("Bass", "F3:2 B3:2"), ("Soprano", "C4:2 F#4:2"), ("Alto", "r:2")]
  wrong = "bar 1, beat 3, Soprano and Bass: not in unison, F#4 against B3"
  var result = checked(parts, Settings { unisons: ["1:3-1=Soprano,Bass"] })
  intended.dismiss(edit result, wrong)
  expect body(result)[..5] == [
    "bar 1, beat 3, Soprano and Bass: parallel fifths, C4/F3 to F#4/B3",
    "bar 1, beat 3, Bass: leap of an augmented fourth, F3 to B3",
    "bar 1, beat 3, Soprano: leap of an augmented fourth, C4 to F#4",
    "bar 1, beat 3, Alto: the bar has 2 beats, not 4",
    wrong,
  ]
}

test "fifths are still reported inside a passage" {
  expect in_unison([("S", "C5:2 D5:2"), ("A", "F4:2 G4:2")], ["1-1"])[1]
    == "bar 1, beat 3, S and A: parallel fifths, C5/F4 to D5/G4"
}

test "a wrong note that's struck only on the way back is caught" {
  tied = [("S", "G4~:4 | ( ~G4:4 | G4:4 )"), ("A", "E4~:4 | ( ~E4:4 | G4:4 )")]
  expect in_unison(tied, ["2-3"])
    == ["bar 2, beat 1, S and A: not in unison, G4 against E4", "1 fault."]
}

test "both halves of a section are named together while they share a note" {
  parts = [("Soprano", "G4:2 G4:2"), ("Alto", "E4+G4:2 F4:2")]
  expect in_unison(parts, ["1-1"]) == [
    "bar 1, beat 1, Soprano and Alto lower: not in unison, G4 against E4",
    "bar 1, beat 1, Alto upper and Alto lower: not in unison, G4 against E4",
    "bar 1, beat 3, Soprano and Alto: not in unison, G4 against F4",
    "3 faults.",
  ]
}

test "a bar that isn't understood is still unchecked inside a passage" {
  parts = [("S", "G4:4 | !unis. G4:4"), ("A", "F4:4`<cue/>` | G4:4")]
  expect checked(parts, Settings { unisons: ["1-2"] }).verdict() == :incomplete
  expect in_unison(parts, ["1-2"]) == in_unison(parts, [])
}

table Scrap | text: Str {
  low       | "F4"
  high      | "B4"
  long      | "E5:2"
  chord     | "F4+C5"
  rest      | "r"
  gap       | "_"
}

type Scraps = List<Scrap> where it.size <= 4

// A bar of a short score that needn't add up.
data Muddle { upper: Scraps, lower: Scraps, tenor: Scraps }
type Muddles = List<Muddle> where 1 <= it.size <= 4

fn joined(scraps: [Scrap]) -> Text { scraps.map(scrap => scrap.text).join(" ") }

fn beats(scraps: [Scrap]) -> Int { scraps.size + scraps.count(scrap => scrap is :long) }

// Whether a voice stops short of four beats, and is followed by single notes that are all inside.
fn Muddle.stops_for_unison(self, is_inside: fn(Int) -> Bool) -> Bool {
  [short, long] = [@upper, @lower].sorted_by(scraps => beats(scraps)) else panic("there are two")
  if short.all(scrap => scrap is :gap) or beats(short) >= 4 { return false }

  var has_note = false
  for at, scrap in long {
    start = beats(long[..at])
    if start < beats(short) or scrap is :rest | :gap { continue }
    if scrap is :chord or not is_inside(start * meter.ticks_per_quarter) { return false }
    has_note = true
  }

  has_note
}

test "however muddled the bars, a passage hides no fault but octaves and unisons" (
  bars: Muddles,
  ends: [u8; 2],
) {
  women = bars.map(bar => "{joined(bar.upper)} & {joined(bar.lower)}").join(" | ")
  tenor = bars.map(bar => "F3 {joined(bar.tenor.filter(scrap => scrap is :low | :high | :rest))}")
  men = tenor.join(" | ")
  parts = [("S/A", women[..]), ("Tenor", men[..])]
  [first, last] = ends.map(end => Int(end) % (bars.size * 4)).sorted() else panic("there are two")
  before = checked(parts)
  after = checked(parts, Settings {
    unisons: ["{first / 4 + 1}:{first % 4 + 1}-{last / 4 + 1}:{last % 4 + 1}"],
  })

  is_filled_out = List.filled_by(bars.size, at => {
    bars[at].stops_for_unison(time => after.plan.spans[0].holds(at, time))
  })

  for at, timing in before.timings {
    // The voices may now agree on a wrong length, and then that's the bar's.
    length = if is_filled_out[at] { after.timings[at].length } else { timing.length }
    expect after.timings[at] == Timing { ..timing, length }
  }

  for found in before.findings {
    if found.kind is :parallel and not found.detail.contains("fifths") { continue }
    if after.findings.has(found) { continue }
    expect found.kind is :length

    // The voice that's filled out is no longer blamed where it stopped.
    stop = min(beats(bars[found.bar].upper), beats(bars[found.bar].lower)) * meter.ticks_per_quarter
    if is_filled_out[found.bar] and found.voices is "Soprano" | "Alto" and found.time == stop {
      continue
    }

    // A line for a bar's length may now name other voices too.
    expect after.findings.any(other => {
      other == Finding { ..found, voices: other.voices }
        and (other.voices == "all voices" or other.voices.contains(found.voices))
    })
  }
}
