import ./checking { checked }
import ./pitch { Range }
import ./review { NoSuchVoice, OwnRange, Settings }
import ./shorthand { tuplet }

test "a clean score says so" {
  result = checked([("Soprano", "C5:4 | B4:4 )"), ("Piano", "C4:4 | D4:4")])
  expect result.verdict() == :clean
  expect text(result) == """
    Voices: Soprano C4-A5
    Not checked, as accompaniment: Piano
    Sung order: 1-2, 1-2

    No faults. Every bar of every voice was checked.

    """
}

test "faults are listed by bar and beat, and a pickup's beats count from the end" {
  result = checked([("S", "F4:0.5 B4:0.5 | C5:4 | C5:3 )"), ("A", "D4 | F4:3 | G4:3")])
  expect result.verdict() == :faulty
  expect text(result) == """
    Voices: S C4-A5, A G3-D5
    Sung order: 1-3, 1-3

    bar 1, beat 4.5, S: leap of an augmented fourth, F4 to B4
    bar 2, beat 4, A: the bar has 3 beats, not 4

    unchecked: bar 2, A: its notes can't be lined up until the bar adds up

    2 faults, and 1 passage couldn't be checked.

    """
}

test "a score with unchecked passages doesn't pass" {
  cue = "C5:4`<cue/>`"
  result = checked([
    ("S", "{cue} | {cue} | C5:4 !Fine | C5:4 !D.C. | C5:4"),
    ("Cantor", "r:4|r:4|r:4|r:4|r:4"),
  ])
  expect result.verdict() == :incomplete
  expect text(result).lines()[3..] == [
    "unchecked: bars 1-2, S: it has cue notes",
    "unchecked: bars 1-5, Cantor: the range isn't known, so give --range or --voices",
    "unchecked: bar 5, all voices: the repeats and jumps never lead here",
    "",
    "No faults in what was checked, but 3 passages couldn't be.",
  ]
}

test "an unchecked passage names just its own voices" {
  cue = "C4:4`<cue/>`"
  result = checked([("S", cue), ("A", cue), ("T", "C4:4")])
  expect text(result).lines()[3] == "unchecked: bar 1, S and A: it has cue notes"
}

test "a spoken or cue note is unchecked, and isn't blamed for its leap" {
  (markup, reason) = each(
    ("<notehead>x</notehead>", "it has spoken or unpitched notes"),
    ("<type size='cue'>whole</type>", "it has cue notes"),
  )
  result = checked([("S", "C4:4 | B4:4`{markup}` | C4:4")])
  expect result.verdict() == :incomplete
  expect text(result).lines()[3] == "unchecked: bar 2, S: {reason}"
}

test "a part without lyrics is checked, even if its name has a word that an instrument's might" {
  result = checked([("Soprano", "C5:4 | C5:4"), ("Bass (double choir)", "C3:4 | B3:4")])
  expect text(result).lines()[..4] == [
    "Voices: Soprano C4-A5, Bass (double choir) E2-D4",
    "Sung order: 1-2",
    "",
    "bar 2, beat 1, Bass (double choir): leap of a seventh, C3 to B3",
  ]
}

test "a bar whose length can't be judged doesn't pass" {
  result = checked([("S", "C5:4 | `<attributes><time><senza-misura/></time></attributes>` C5:7")])
  expect result.verdict() == :incomplete
  expect text(result).lines()[3]
    == "unchecked: bar 2, all voices: the bar's length can't be judged without a time signature"
}

test "a remark isn't a fault" {
  result = checked([("S", "C5:4 | C5:2 ) | C5:2")])
  expect result.verdict() == :clean
  expect text(result).contains("remark: bar 2, beat 3, all voices: the jump to bar 1 makes")
}

fn own(voice: Str, range: Str) -> OwnRange {
  OwnRange { voice, range: Range.parse(range) else panic("not a range") }
}

test "her own ranges replace the usual ones, and the most exact name wins" {
  parts = [("Alto 1", "F3:4"), ("Alto 2", "F3:4")]
  ranges = [own("Alto 2", "C3-C4"), own("alto", "E3-E5"), own("Alto", "A3-E5")]
  expect text(checked(parts, Settings { ranges })).starts_with("Voices: Alto 1 A3-E5, Alto 2 C3-C4")
  expect checked(parts, Settings { ranges }).findings.map(found => found.voices) == ["Alto 1"]
  expect checked(parts, Settings { ranges: [own("Tenor", "C3-C4")] }) fails NoSuchVoice { .. }
}

test "a whole rest by itself fills any bar, so the pickup beside it isn't blamed" {
  rest = "r:4`<type>whole</type>`"
  expect checked([("S", "3/4 G4 | G4:3"), ("A", "3/4 {rest} | {rest}")]).verdict() == :clean
}

test "a quintuplet adds up, though its durations are rounded" {
  note = "G4:0.2`{tuplet("16th", 5, 4)}` "
  expect checked([("S", "G4:4 | {note.repeat(5)} G4:3")]).verdict() == :clean
}

test "a bar that adds up only in playback doesn't pass" {
  expect checked([("S", "G4:4 | G4:4`<type>half</type>`")]).verdict() == :incomplete
}

// The report on a soprano part that starts with a pickup, in bar 0.
fn with_pickup(music: Str) -> Text {
  var root = shorthand.score([("Soprano", music)])
  for at, edit measure in root.children[1].children { measure.attributes = [("number", "{at}")] }
  root.children[1].children[0].attributes.push(("implicit", "yes"))
  text(review.of(root, Settings {}))
}

test "a half-bar first ending starts on the downbeat, and the pickup completes it" {
  expect with_pickup("{each("4/4", "2/2")} G4:2 | C4:4 | [1 B4:2 ) | [2 D4:4 | C4:2 .") == """
    Voices: Soprano C4-A5
    Sung order: 0-2, 0-1, 3-4

    bar 2, beat 1, Soprano: leap of a seventh, C4 to B4

    1 fault.

    """
}

test "a beat that's missing as the choir sings on past a repeat sign is remarked on" {
  expect with_pickup("G4 | C4:4 | E4:3 ) | D4:4 .") == """
    Voices: Soprano C4-A5
    Sung order: 0-2, 0-3

    remark: bar 2, beat 4, all voices: singing on to bar 3 makes a bar of 3 beats, not 4

    No faults. Every bar of every voice was checked.

    """
}

test "the heading has each passage as it was typed, with its voices in the score's order" {
  parts = [("Soprano", "R:4 | R:4"), ("Alto", "R:4 | R:4"), ("Tenor", "R:4 | R:4")]
  unisons: List<Text> = ["2-2", "1:2.50-2:3=tenor,Soprano", "1-2=Alto,Tenor,Soprano", "2-2"]
  expect heading(checked(parts, Settings { unisons }))[1..] == [
    "Sung order: 1-2",
    "Unison: 2-2, all voices",
    "Unison: 1:2.50-2:3, Soprano and Tenor",
    "Unison: 1-2, Soprano and Alto and Tenor",
    "Unison: 2-2, all voices",
  ]
}
