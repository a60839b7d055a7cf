import ./checking { all_clear, checked, in_unison }
import ./review { Settings }
import ./shorthand { down, up }

const unwritten = "only the other voice on its staff is written"

test "both voices sing a single note inside a passage, each with its own range and steps" {
  music = "B4:4{up} & D4:4{down} | C5:2{up} E5:2{up} | C5:4{up} & E4:4{down} | G4:4{up} ."
  expect in_unison([("S/A", music)], ["2-2"]) == [
    "bar 2, beat 1, Alto: leap of a seventh, D4 to C5",
    "bar 2, beat 3, Alto: E5 is above the range G3-D5",
    "unchecked: bar 4, Alto: {unwritten}",
    "2 faults, and 1 passage couldn't be checked.",
  ]
}

test "a single note is shared only if one passage names both voices and takes it in" {
  parts = [("S/A", "C5:4 & E4:4 | G4:2 A4:2"), ("Tenor", "C4:4 | R:4")]
  expect in_unison(parts, ["2-2=Soprano,Alto"]) == [all_clear]
  expect in_unison(parts, ["2-2:1", "2:3-2"]) == [all_clear]

  unisons: List<Text> = each(["2-2=Soprano,Tenor", "2-2=Alto,Tenor"], ["2:1.5-2"], ["2-2:2.5"])
  expect in_unison(parts, unisons)[0] == "unchecked: bar 2, Alto: {unwritten}"
}

test "either voice may have the single notes, for part of a bar" {
  music = each("C5:2 G4 A4 & E4:2 _:2", "C5:2 _:2 & E4:2 G4 A4")
  expect in_unison([("S/A", music)], ["1:3-1"]) == [all_clear]
  expect in_unison([("S/A", music)], ["1:4-1"])[0].ends_with(unwritten)
}

test "a note with a rest printed against it isn't shared" {
  expect in_unison([("S/A", "E5:2 F5:2 & r:4")], ["1-1"]) == [all_clear]
}

test "single notes in a pickup go by its beats, even if neither voice has them all" {
  music = "{each("G4 A4", "G4 _ & _ A4")} | C5:4 & E4:4"
  expect in_unison([("S/A", music)], ["1:3-1:4"]) == [all_clear]
  expect in_unison([("S/A", music)], ["1:1-1:3"])[0].ends_with(unwritten)
}

test "a shared note is in parallel with other voices, and not with its own staff" {
  parts = [("S/A", "E4+C5:2 G4:2 | A4:4"), ("Bass", "C3:4 | D3:4")]
  expect in_unison(parts, ["2-2=Soprano,Alto"]) == [
    "bar 2, beat 1, Soprano and Bass: parallel fifths, G4/C3 to A4/D3",
    "bar 2, beat 1, Alto and Bass: parallel fifths, G4/C3 to A4/D3",
    "2 faults.",
  ]
}

test "a shared note can be wrong for both voices" {
  expect in_unison([("S/A", "C5:4 & E4:4 | A4:4"), ("Bass", "C3:4 | G3:4")], ["2-2"]) == [
    "bar 2, beat 1, Soprano and Bass: not in unison, A4 against G3",
    "bar 2, beat 1, Alto and Bass: not in unison, A4 against G3",
    "2 faults.",
  ]
}

test "a bar of shared notes has to add up for both voices" {
  expect in_unison([("S/A", "C5:4 & E4:4 | G4:3 | G4:4")], ["2-3"])
    == ["bar 2, beat 4, all voices: the bar has 3 beats, not 4", "1 fault."]
}

test "a verse in unison may start where the second voice stops" {
  music = "C5:3{up} G4{up} & E4:3{down} | C5:2{up} B4{up} C5{up} ."
  expect in_unison([("S/A", music)], [each("1:4-2", "1:3.5-2")]) == [all_clear]
}

test "a voice that's filled out has its own steps and range" {
  expect in_unison([("S/A", "C5:3{up} E5{up} & F4:3{down} | C5:4{up} .")], ["1:4-2"]) == [
    "bar 1, beat 4, Alto: leap of a seventh, F4 to E5",
    "bar 1, beat 4, Alto: E5 is above the range G3-D5",
    "2 faults.",
  ]
}

test "it's filled out only if every note after it is in a passage that names both voices" {
  parts = [("S/A", "C5:2 A4 G4 & E4:2 | C5:4 & E4:4"), ("Tenor", "R:4 | R:4")]
  expect in_unison(parts, ["1:3-1:3", "1:4-1=Soprano,Alto"]) == [all_clear]

  unisons: List<Text> = each(["1:4-1"], ["1:3-1:3"], ["1:3-1=Soprano,Tenor", "1:3-1=Alto,Tenor"])
  expect in_unison(parts, unisons) == [
    "bar 1, beat 3, Alto: the bar has 2 beats, not 4",
    "unchecked: bar 1, Alto: its notes can't be lined up until the bar adds up",
    "1 fault, and 1 passage couldn't be checked.",
  ]
}

test "rests alone don't fill a voice out" {
  parts = [("S/A", each("C5:2 r:2 & E4:2", "C5:4 & E4:2"))]
  expect in_unison(parts, ["1:3-1"])[0] == "bar 1, beat 3, Alto: the bar has 2 beats, not 4"
  expect in_unison(parts, ["1:3-1"]) == in_unison(parts, [])
}

test "a voice that stops early is read as if it were filled out" {
  (music, filling, unison) = each(
    ("C5:2 G4 r & E4:2 FILL", "_:2", "1:3-1:3"),  // The rest is outside.
    ("C5:2 FILL & E4:2 G4 A4", "_:2", "1:3-1"),   // It's the upper voice that stops.
    ("G4:2 A4:2 & G4:2 FILL", "_:2", "1-1"),
    ("C5 G4 & E4 FILL | C5:4", "_", "1:4-2"),  // It's a pickup.
    ("_ A4 & G4 FILL | C5:4", "_", "1:3-2"),   // Neither voice has all of the pickup.
    ("C5:4 & E4:4 | _:2 A4:2 & G4:2 FILL", "_:2", "2-2"),
    ("C5:4 & E4:4 | C5:2 G4 & E4:2 FILL | C5:4", "_", "2:3-3"),  // Both are too short.
    ("C5:3 G4:2 & E4:3 FILL", "_:2", "1:4-1"),                   // Both are too long.
    ("C5:3 G4 & E4:2 FILL", "_:2", "1:4-1"),                     // The lower has nothing on beat 3.
  )
  name = each("S/A", "Alto")
  expect in_unison([(name, music.replace("FILL", "")[..])], [unison])
    == in_unison([(name, music.replace("FILL", filling)[..])], [unison])
}

test "where a voice stops early, a barline is still at the bar's end, and words are inside it" {
  expect in_unison([("S/A", "C5:2 G4 A4 & E4:2 )")], ["1:3-1"]) == [all_clear]
  expect checked([("S/A", "C5:2 G4 A4 & E4:2 !D.C.")], Settings { unisons: ["1:3-1"] }).verdict()
    == :incomplete
}

test "a voice that already adds up isn't filled out by one that's too long" {
  (women, men, unison) = each(
    ("C5:4 C5 & F4:2 B4:2", "R:4", "1:4-1=Soprano,Alto"),
    ("C5:2 C5 & F4 B4", "F3 B2", "1:4.5-1=Soprano,Alto"),
    ("C5:3 C5 & F4 B4", "F3 B2", "1:4.5-1=Soprano,Alto"),
    ("C5:2 E5:2 & R:2", "C4:4", "1:3-1=Soprano,Alto"),
  )
  parts = [("S/A", women), ("Tenor", men)]
  expect in_unison(parts, [unison]) == in_unison(parts, [])
}

test "a voice isn't filled out with a blank, if that would change how long its bar should be" {
  parts = [("S/A", "r | r & C5:2 B4"), ("Tenor", "F3 | F3")]
  expect in_unison(parts, ["2:3-2"]) == in_unison(parts, [])
}

test "a voice that only shares its notes can't shift the blame for a bar's length" {
  women: Text = each("G4 | C5:4 & E4:4", "G4{up} | C5:4{up} & E4:4{down}")
  parts = [("S/A", women[..]), ("Tenor", "F3 B3 | C4:4")]
  expect in_unison(parts, ["1-1=Soprano,Alto"]) == [
    "bar 1, beat 4, Tenor: leap of an augmented fourth, F3 to B3",
    "bar 1, beat 4, Soprano: the bar has 1 beat, not 2",
    "bar 1, beat 4, Alto: the bar has 1 beat, not 2",
    "unchecked: bar 1, Soprano and Alto: its notes can't be lined up until the bar adds up",
    "3 faults, and 1 passage couldn't be checked.",
  ]
}

test "nor can it hide the faults in a short bar by being longer" {
  expect in_unison([("S/A", "C5:4 & E4:4 | F4 B4 B4 & _ G4:3 | C5:4 & E4:4")], ["2-2:1"]) == [
    "bar 2, beat 2, Soprano: leap of an augmented fourth, F4 to B4",
    "bar 2, beat 4, Soprano: the bar has 3 beats, not 4",
    "unchecked: bar 2, Alto: its notes can't be lined up until the bar adds up",
    "2 faults, and 1 passage couldn't be checked.",
  ]
}

test "a line for a short bar also names a voice that shares notes there" {
  parts = [("S/A", "C5:4 & E4:4 | _ G4 & F4 _"), ("Tenor", "A3:4 | F3 F3")]
  expect in_unison(parts, [])[0] == "bar 2, beat 3, Tenor: the bar has 2 beats, not 4"
  expect in_unison(parts, ["2-2:1"])[0]
    == "bar 2, beat 3, Soprano and Tenor: the bar has 2 beats, not 4"
}

type Beats = Int where 1 <= it <= 5

test "whatever the lengths of four voices, filling some out leaves no more of them unchecked" (
  beat_counts: [Beats; 4],
  has_long_note: [Bool; 4],
) {
  layers = List.filled_by(4, at => {
    count = beat_counts[at]
    if has_long_note[at] and count > 1 { "C4:{count - 1} C4" } else { "C4 ".repeat(count) }
  })

  // The bar may be a pickup, one in the middle, or a last one that can leave out a pickup's beat.
  (music, bar) = each(("BAR | C4+E4:4", 0), ("C4+E4:4 | BAR | C4+E4:4", 1), ("C4+E4 | BAR", 1))
  women = music.replace("BAR", "{layers[0]} & {layers[1]}")
  men = music.replace("BAR", "{layers[2]} & {layers[3]}")
  parts = [("S/A", women[..]), ("Bass", men[..])]
  before = checked(parts)
  after = checked(parts, Settings { unisons: ["1-2{each("", "=Soprano,Alto", "=Bass")}"] })
  for at, voice in before.score.voices {
    if voice.cells[bar] is :clear(_) { expect after.score.voices[at].cells[bar] is :clear(_) }
  }

  if max(beat_counts[0], beat_counts[1]) != max(beat_counts[2], beat_counts[3]) {
    expect after.findings.any(found => found.kind is :length and found.bar == bar)
  }
}
