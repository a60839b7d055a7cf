// Spelled pitches, and the rules about the intervals between them.

// A line or space, counted from C0. Middle C, which is C4, is 28.
type Step = Int where 0 <= it < 70
type Alter = Int where -3 <= it <= 3

pub data Pitch { step: Step, alter: Alter }

const letters = "CDEFGAB"

// The semitones from C0 to the white key at `step`.
fn white_key(step: Int) -> Int {
  within_octave = [0, 2, 4, 5, 7, 9, 11]
  step / 7 * 12 + within_octave[step % 7]
}

// How high it sounds, in semitones from C0.
pub fn Pitch.height(self) -> Int { white_key(@step) + @alter }

// By sound, and ignoring octaves.
pub fn Pitch.is_same_note(self, other: Pitch) -> Bool { (@height() - other.height()) % 12 == 0 }

pub fn Pitch.spelled(letter: Str, alter: Int, octave: Int) -> Pitch? {
  if letter.size != 1 or not (0 <= octave <= 9) { return none }
  degree = try letters.bytes.find(letter[0])
  Pitch { step: try Step.of(octave * 7 + degree), alter: try Alter.of(alter) }
}

// Reads a name such as C4, F#3 or Bb2.
pub fn Pitch.parse(name: Str) -> Pitch? {
  if name.size < 2 or not name.is_ascii() { return none }
  accidentals = name[1..name.size - 1]
  sharps = accidentals.count("#")
  flats = accidentals.count("b")
  if max(sharps, flats) != accidentals.size { return none }
  Pitch.spelled(name[..1].upper_ascii(), sharps - flats, try name[name.size - 1..].to_int())
}

pub fn Pitch.name(self) -> Text {
  accidentals = if @alter < 0 { "b".repeat(-@alter) } else { "#".repeat(@alter) }
  "{Char(letters[@step % 7])}{accidentals}{@step / 7}"
}

pub data Transposition { steps: i16 = 0, semitones: i16 = 0 }

pub fn Pitch.transposed(self, by: Transposition) -> Pitch? {
  claim if result is some(moved) { moved.height() == @height() + by.semitones }

  step = try Step.of(@step + by.steps)
  Pitch { step, alter: try Alter.of(@height() + by.semitones - white_key(step)) }
}

// One voice going from one pitch to the next.
pub data Move { from: Pitch, to: Pitch }

pub fn Move.semitones(self) -> Int { @to.height() - @from.height() }

pub table Leap | description: Str {
  wide         | "more than an octave"
  augmented    | "an augmented"
  diminished   | "a diminished"
  seventh      | "a seventh"
}

// The narrowest and widest that each interval within an octave can be, in semitones, without being
// diminished or augmented.
const usual_widths = [(0, 0), (1, 2), (3, 4), (5, 5), (7, 7), (8, 9), (10, 11)]

fn Move.steps(self) -> Int { (@to.step - @from.step).abs() }

// Says why the move is awkward to sing, or returns none if it isn't.
pub fn Move.awkwardness(self) -> Leap? {
  // However they're spelled, a semitone is never blamed, and a tritone, a seventh or anything
  // wider than an octave always is.
  claim if @semitones().abs() <= 1 { result is none }
  claim if @semitones().abs() is 6 | 10 | 11 or @semitones().abs() > 12 { result is not none }

  width = @semitones().abs()
  if width <= 1 { return none }
  if width > 12 { return :wide }

  (narrowest, widest) = usual_widths[@steps() % 7]
  simple_width = width - @steps() / 7 * 12
  if simple_width > widest { return :augmented }
  if simple_width < narrowest { return :diminished }
  if @steps() == 6 { :seventh } else { none }
}

table interval_name(steps: Int) -> Str {
  0    => "unison"
  1    => "second"
  2    => "third"
  3    => "fourth"
  4    => "fifth"
  5    => "sixth"
  6    => "seventh"
  7    => "octave"
  else => "compound interval"
}

pub fn Move.describe(self, leap: Leap) -> Text {
  match leap {
    :wide | :seventh => leap.description
    :augmented | :diminished => "{leap.description} {interval_name(@steps())}"
  }
}

pub type Parallel = fifths | octaves | unisons

// The parallel that two voices make by moving at the same moment, judged by sound.
pub fn parallel(one: Move, other: Move) -> Parallel? {
  spec gap = (one.from.height() - other.from.height()).abs()

  // Two voices a fifth or an octave apart, give or take octaves, that move by the same interval.
  claim if one.semitones() == other.semitones() and one.semitones() != 0 {
    (result == :fifths) == (gap % 12 == 7)
      and (result == :octaves) == (gap % 12 == 0 and gap > 0)
      and (result == :unisons) == (gap == 0)
  }

  // A voice that stays where it is, or goes the other way, is never blamed.
  claim if result is not none {
    (one.semitones() > 0 and other.semitones() > 0)
      or (one.semitones() < 0 and other.semitones() < 0)
  }

  if one.semitones() == 0 or one.semitones().sign() != other.semitones().sign() { return none }
  before = one.from.height() - other.from.height()
  after = one.to.height() - other.to.height()
  if before == 0 and after == 0 { return :unisons }
  if before % 12 == 0 and after % 12 == 0 { return :octaves }

  is_same_way_up = before.sign() == after.sign()
  if is_same_way_up and before.abs() % 12 == 7 and after.abs() % 12 == 7 { :fifths } else { none }
}

pub data Range { low: Pitch, high: Pitch }

// Reads a range such as G3-D5.
pub fn Range.parse(text: Str) -> Range? {
  (low, high) = text.cut('-')
  range = Range { low: try Pitch.parse(low), high: try Pitch.parse(try high) }
  if range.low.height() <= range.high.height() { range } else { none }
}

pub fn Range.holds(self, pitch: Pitch) -> Bool { @low.height() <= pitch.height() <= @high.height() }

pub fn Range.name(self) -> Text { "{@low.name()}-{@high.name()}" }
