fn named(name: Str) -> Pitch { Pitch.parse(name) else panic("not a pitch") }

fn move(names: Str) -> Move {
  words = names.words().list()
  Move { from: named(words[0]), to: named(words[1]) }
}

test "a pitch's name reads back" (pitch: Pitch) { expect Pitch.parse(pitch.name()) == pitch }

test "what isn't a pitch is refused" {
  expect Pitch.parse(each("", "C", "H4", "C#b4", "C####4", "C10", "é4")) is none
}

expect named("C4").height() == 48 and named("B#3").height() == 48 and named("bb3").height() == 46
expect named("D5").transposed(Transposition { steps: -1, semitones: -2 }) == named("C5")
expect named("C0").transposed(Transposition { steps: -7, semitones: -12 }) is none

fn leap(names: Str) -> Text {
  if move(names).awkwardness() is some(kind) { move(names).describe(kind) } else { "fine" }
}

test leap {
  "C4 C4"   => "fine"
  "C4 C#4"  => "fine"
  "G#4 Ab4" => "fine"
  "C4 F4"   => "fine"
  "G4 C4"   => "fine"
  "C4 A4"   => "fine"
  "C5 C4"   => "fine"
  "F4 G#4"  => "an augmented second"
  "G#4 C5"  => "a diminished fourth"
  "F4 B4"   => "an augmented fourth"
  "F5 B4"   => "a diminished fifth"
  "C4 Bb4"  => "a seventh"
  "C#4 C5"  => "a diminished octave"
  "D5 C4"   => "more than an octave"
}

fn motion(one: Str, other: Str) -> Parallel? { parallel(move(one), move(other)) }

test motion {
  "G4 A4", "C4 D4" => :fifths
  "C3 D3", "G4 A4" => :fifths
  "G4 A5", "C4 D4" => :fifths
  "C5 B4", "C3 B2" => :octaves
  "C4 D4", "C4 D4" => :unisons
  "G4 G4", "C4 C4" => none
  "G4 A4", "C4 D3" => none
  "F4 G4", "C4 D4" => none
  "F4 G4", "B3 C4" => none
  "G4 A4", "C4 E5" => none
}

test "a range includes its ends" {
  range = Range.parse("G3-D5") else panic("not a range")
  expect range.holds(named("G3")) and range.holds(named("D5"))
  expect not range.holds(named("Gb3")) and not range.holds(named("D#5"))
  expect Range.parse(each("D5-G3", "G3", "G3-")) is none
}
