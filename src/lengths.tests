import ./checking { checked }
import ./jumps
import ./report
import ./review { Settings }
import ./score
import ./shorthand { tuplet }
import ./signs
import ./tree { Element }

fn results(root: Element) -> Text {
  var grid = score.read(root, []), findings = Findings {}
  marks = signs.read(root, grid.bars.size)
  _ = check(edit grid, marks, jumps.unfold(marks), edit findings)
  lines =
    findings.found.map(found => "{found.kind.name} {found.bar + 1} {found.voices}: {found.detail}")
  (lines + findings.gaps.map(gap => "gap {gap.bar + 1}")).join("; ")
}

fn solo(music: Str) -> Text { results(shorthand.score([("S", music)])) }

fn duet(upper: Str, lower: Str) -> Text { results(shorthand.score([("S", upper), ("A", lower)])) }

test "pickups and split bars aren't mistakes" {
  music = each(
    "r | r:4 | r:4",
    "r | r:4 | r:3",
    "r | r:4 | r:3 ) | ( r | r:4 | r:3 )",
    "r | ( r:4 | [1 r:4 ) | [2 r:3",
    "r | r:3 !Fine | r | r:3 !D.C.",
    "r:4 | r:3 | ( r | r:4 | [1 r:3 ) | [2 r:4",
    "r:4 | r:2 = | r:2",
    "6/8 r:0.5 | r:3 | r:2.5",
  )
  expect solo(music) == ""
}

test solo {
  "r:4 | r:3 | r:4"       => "length 2 S: the bar has 3 beats, not 4"
  "r:5"                   => "length 1 S: the bar has 5 beats, not 4"
  "r:4 | r:3"             => "length 2 S: the bar has 3 beats, not 4"
  "r | r:4 | r:2"         => "length 3 S: the bar has 2 beats, not 4"
  "r | r:3 | r:4"         => "length 2 S: the bar has 3 beats, not 4"
  "r:4 | r:3 ) | r:4"     => "length 2 S: the bar has 3 beats, not 4"
  "6/8 r:3 | r:2.5 | r:3" => "length 2 S: the bar has 5 beats, not 6"
}

test "two short bars make one only across a sign, or if the second isn't numbered" {
  var root = shorthand.score([("S", "r:4 | r:3 | r")])
  expect results(root).count("length") == 2
  root.children[1].children[2].attributes.push(("implicit", "yes"))
  expect results(root) == ""
}

test "a section's last bar may leave out the beats of its own pickup, or of the piece's" {
  for (music, expected) in [
    ("r:4 | r:4 = | r | r:4 | r:3", ""),
    ("r:2 | r:4 = | r | r:4 | r:3 = | r:4", ""),
    ("r:2 | r:4 = | r | r:4 | r:2", ""),
    ("r:4 | r:4 = | r | r:3 | r:4", "length 4 S: the bar has 3 beats, not 4"),
    ("r:4 | r:4 = | r | r:4 | r:2", "length 5 S: the bar has 2 beats, not 4"),
  ] {
    var root = shorthand.score([("S", music)])
    root.children[1].children[2].attributes.push(("implicit", "yes"))
    expect results(root) == expected
  }
}

test "a bar may also be split by a jump, a To Coda or a segno" {
  music = each(
    "r:4 | r:3 !D.C. | r | r:4",
    "r:4 | r:3 !To_Coda | r | r:4 !D.C. | @ r:4",
    "r:4 | r:3 | $ r | r:4 !D.S.",
  )
  expect solo(music).starts_with("remark ") and not solo(music).contains("; ")
}

test "a short bar that has the number of the one before is its other half" {
  var root = shorthand.score([("S", "r:4 | r:3 | r | r:4")])
  root.children[1].children[2].attributes = [("number", "2")]
  expect results(root) == ""
}

test "an unnumbered bar is a pickup only where a section starts" {
  for (music, expected) in [
    ("r:4 . | r | r:4", ""),
    ("r:4 | ( r | r:4", ""),
    ("r:4 | r | r:4", "length 2 S: the bar has 1 beat, not 4"),
  ] {
    var root = shorthand.score([("S", music)])
    root.children[1].children[1].attributes.push(("implicit", "yes"))
    expect results(root) == expected
  }
}

test "a Fine or a final barline ends a section" {
  expect solo(each("r | r:3 !Fine | r:4 | r:3 !D.C.", "r | r:3 . | r:4")) == ""
}

test "a whole-bar rest fits its bar, unless there's more in it" {
  expect solo("3/4 R:4 | R:4") == ""
  expect duet("r:4", "r R:4") == "length 1 A: the bar has 5 beats, not 4"
}

test "a first ending doesn't complete the second" {
  expect solo("r:4 | [1 r:3 ) | [2 r | r:4").count("length") == 2
}

test "a jump that joins two halves that don't fit is a fault" {
  expect solo("r | r:4 | r:2 ) | r:2")
    == "length 3 all voices: the jump to bar 1 makes a bar of 3 beats, not 4"
}

test "a jump that leaves one half by itself is only remarked on" {
  expect solo("r:4 | r:2 ) | r:2")
    == "remark 2 all voices: the jump to bar 1 makes a bar of 2 beats, not 4"
  expect solo("r | r:4 )") == "remark 2 all voices: the jump to bar 1 makes a bar of 5 beats, not 4"
}

test "the voice that's wrong is the one that's named" {
  expect duet("r:4 | r:4", "r:4 | r:3") == "length 2 A: the bar has 3 beats, not 4"
  expect duet("r:3 | r:4", "r:4 | r:4") == "length 1 S: the bar has 3 beats, not 4"
  expect duet("r:4 | r", "r:4 | r") == "length 2 all voices: the bar has 1 beat, not 4"
  expect duet("r | r:4", "R:4 | R:4") == ""
}

test "a length that can't be judged is unchecked, and not blamed" {
  expect solo("`<attributes><time><senza-misura/></time></attributes>` r:7") == "gap 1"
  expect solo("r:4 | r:3 = | C4`<cue/>`") == "gap 2"
  expect solo("r | r:3 !D.S. | r:4") == "gap 2"
  expect solo("C4`<cue/>` | r:4 | r:3") == "gap 3"
  expect solo("r:4 | r:4 !bis | r | r:4") == "gap 3"
  expect solo(each("r:4 | ( r | r:4", "r:4 | ( r | r:4 !D.C.")) == "gap 2"
}

test "a split bar isn't a mistake if the time signature changes at the split" {
  expect solo("3/4 ( r | r:3 | r:2 ) | 4/4 r | r:4") == ""
}

test "a pickup that has a bar number isn't a mistake if its section's last bar completes it" {
  expect solo("r:4 | r:4 = | r | r:4 | r:3") == ""
}

test "a bar that's split by both an ending and a repeat sign isn't a mistake" {
  expect solo("( r | r:4 | r:2 | [1 r ) | [2 r:2") == "gap 4"
  expect solo("( r | r:4 | r:2 | [1 r ) | [2 r") == "gap 3; gap 4; gap 5"
}

// Pieces in `before`/4, or that change to `after`/4, whose bars all add up as they're sung. A *
// marks a part-bar that would be wrong at any other length.
fn sound_pieces(before: Int, after: Int, pickup: Int) -> List<Text> {
  whole = "r:{before}"
  opening = "{before}/4 ( r:{pickup}* | {whole}"
  section = "{after}/4 r:{pickup}* | r:{after}"
  last_bar = "r:{after - pickup}*"
  var pieces: List<Text> = [
    "{opening} | r:{before - pickup}* ) | {section}",
    "{before}/4 {whole} | r:{before - pickup}* = | {section}",
    "{before}/4 {whole} = | {section} | {last_bar}",
    "{before}/4 {whole} ) | {section} | {last_bar} = | r:{after}",
    "{before}/4 {whole} = | {section} | r:0.25 ) | r:{after - 1}.75 | {last_bar}",
  ]

  for cut in 1..before - pickup {
    first_ending = "{opening} | r:{cut}* | [1 r:{before - pickup - cut}* )"
    pieces.push("{first_ending} | [2 r:{before - cut} | {whole}")
    pieces.push("{first_ending} | [2 r:{before - pickup - cut}")
  }

  pieces
}

test "part-bars that add up as they're sung are never blamed, and those that don't are" {
  before = each(2..=5)
  after = each(2..=5)
  for music in sound_pieces(before, after, each(1..min(before, after))) {
    expect not solo(music.replace("*", "")).contains("length")
    for at, byte in music.bytes {
      if byte != '*' { continue }
      longer = "{music[..at]}.5{music[at..]}"
      expect solo(longer.replace("*", "")).contains("length")
    }
  }
}

// Sections that start with a pickup, and end as many beats early. U is an upbeat, W is a whole bar,
// and D is the part of a bar from its downbeat to the upbeat.
table Phrase         | music: Str {
  plain              | "U | W | D ="
  repeated           | "( U | W | D )"
  short_endings      | "( U | W | [1 D ) | [2 D ="
  short_first_ending | "( U | W | [1 D ) | [2 W | D ="
  long_first_ending  | "( U | W | [1 W | D ) | [2 W | D ="
  three_endings      | "( U | W | [1 D ) | [2 D ) | [3 W | D ="
  endings_at_once    | "( U | [1 D ) | [2 W | D ="
  pickup_outside     | "U | ( W | [1 W ) | [2 D ="
  upbeat_endings     | "U | ( W | D | [1 U ) | [2 U | W | D ="
  upbeat_bridge      | "U | W = | D | ( U | W | D )"
}

// The bars of a piece in `beats`/4 that starts with an upbeat of `pickup` beats.
fn engrave(bars: [Str], beats: Int, pickup: Int, are_parts_numbered: Bool) -> Element {
  music = bars.join("|")
    .replace("U", "r:{pickup}")
    .replace("W", "r:{beats}")
    .replace(" D", " r:{beats - pickup}")
  var root = shorthand.score([("S", "{beats}/4 {music}")])
  for at, edit measure in root.children[1].children {
    if not are_parts_numbered and not bars[at].contains("W") {
      measure.attributes.push(("implicit", "yes"))
    }
  }

  root
}

test "in a piece that adds up as it's sung, each part-bar starts on its own beat" {
  beats = each(2..=6)
  pickup = each(1..beats)
  are_parts_numbered = each(true, false)
  for first in Phrase.all {
    for music in Phrase.all.map(next => "{first.music} | {next.music}") + ["{first.music}"] {
      bars = music.split('|').list()
      root = engrave(bars, beats, pickup, are_parts_numbered)
      var grid = score.read(root, []), findings = Findings {}
      marks = signs.read(root, bars.size)
      timings = check(edit grid, marks, jumps.unfold(marks), edit findings)
      expect timings.map(timing => timing.offset / meter.ticks_per_quarter)
        == bars.map(bar => if bar.contains("U") { beats - pickup } else { 0 })
      expect findings == Findings {}
    }
  }
}

test "a first ending of the wrong length isn't excused by the piece's last bar" {
  ending = each("r:2", "r:2 | r:3")
  expect solo("( r | r:4 | [1 {ending} ) | [2 r:4 | r:2")
    .starts_with("length 3 S: the bar has 2 beats, not 4")
}

// In each of these, bar 3 is completed by a jump to a pickup, and also leads straight on to bar 4.
// U is that pickup, D is bar 3, and NEXT is bar 4.
const ways_to_sing_on: List<Str> = [
  "U | W | D ) | NEXT | W",
  "U | W | D )3 | NEXT | W",
  "U | W | D = ) | NEXT | W",
  "U | W | D ) | ( NEXT | W )",
  "U | W | D ) !Fine | NEXT | W | D !D.C.",
  "U | W | D !D.C. | NEXT | W",
  "$ U | W | D !D.S. | NEXT | W",
  "W | W | D !To_Coda | NEXT | W !D.C._al_Coda | @ U | W",
]

test "a short bar that a jump completes is measured again as the choir sings on" {
  way = each(ways_to_sing_on)
  beats = each(2..=5)
  pickup = each(1..beats)
  next = each(1..=beats)
  music = way.replace("NEXT", "r:{next}")
  found = results(engrave(music.split('|').list(), beats, pickup, false)).split_text("; ").list()

  total = beats - pickup + next % beats
  made = "{total.with_noun("beat", "beats")}, not {beats}"
  expect found.filter(line => not line.is_empty() and not line.contains("the jump to"))
    == if total == beats {
      []
    } else {
      ["remark 3 all voices: singing on to bar 4 makes a bar of {made}"]
    }
}

test "singing on isn't remarked on from a whole bar, or from one that just ends a section" {
  music = each(
    "W | W ) | U | W",
    "U | W | D = | W",
    "U | W | D = !D.C. | W",
    "U | W | D !Fine | W | D !D.C.",
  )
  expect results(engrave(music.split('|').list(), 4, 1, false)) == ""
}

test "a bar whose length can't be judged doesn't pass" {
  result = checked([("S", "C5:4 | `<attributes><time><senza-misura/></time></attributes>` C5:7")])
  expect result.verdict() == :incomplete
  expect report.text(result).lines()[3]
    == "unchecked: bar 2, all voices: the bar's length can't be judged without a time signature"
}

test "a whole rest by itself fills any bar, so the pickup beside it isn't blamed" {
  rest = "r:4`<type>whole</type>`"
  expect checked([("S", "3/4 G4 | G4:3"), ("A", "3/4 {rest} | {rest}")]).verdict() == :clean
}

test "a quintuplet adds up, though its durations are rounded" {
  note = "G4:0.2`{tuplet("16th", 5, 4)}` "
  expect checked([("S", "G4:4 | {note.repeat(5)} G4:3")]).verdict() == :clean
}

test "a bar that adds up only in playback doesn't pass" {
  expect checked([("S", "G4:4 | G4:4`<type>half</type>`")]).verdict() == :incomplete
}

// The report on a soprano part that starts with a pickup, in bar 0.
fn with_pickup(music: Str) -> Text {
  var root = shorthand.score([("Soprano", music)])
  for at, edit measure in root.children[1].children { measure.attributes = [("number", "{at}")] }
  root.children[1].children[0].attributes.push(("implicit", "yes"))
  report.text(review.of(root, Settings {}))
}

test "a half-bar first ending starts on the downbeat, and the pickup completes it" {
  expect with_pickup("{each("4/4", "2/2")} G4:2 | C4:4 | [1 B4:2 ) | [2 D4:4 | C4:2 .") == """
    Voices: Soprano C4-A5
    Sung order: 0-2, 0-1, 3-4

    bar 2, beat 1, Soprano: leap of a seventh, C4 to B4

    1 fault.

    """
}

test "a beat that's missing as the choir sings on past a repeat sign is remarked on" {
  expect with_pickup("G4 | C4:4 | E4:3 ) | D4:4 .") == """
    Voices: Soprano C4-A5
    Sung order: 0-2, 0-3

    remark: bar 2, beat 4, all voices: singing on to bar 3 makes a bar of 3 beats, not 4

    No faults. Every bar of every voice was checked.

    """
}

test "the beats of a section's numbered pickup count from the end" {
  expect report.text(checked([("Soprano", "G4:4 | F4:4 = | B4 | C5:4 | C5:3")])) == """
    Voices: Soprano C4-A5
    Sung order: 1-5

    bar 3, beat 4, Soprano: leap of an augmented fourth, F4 to B4

    1 fault.

    """
}

test "a short bar that the next one completes still has to fit the pickup that it goes back to" {
  expect with_pickup("G4 | A4:4 | G4:2 ) | G4:2") == """
    Voices: Soprano C4-A5
    Sung order: 0-2, 0-3

    bar 2, beat 3, all voices: the jump to bar 0 makes a bar of 3 beats, not 4

    1 fault.

    """
}
