// Musical time, and time signatures.

// Time is counted exactly, in ticks. A quarter note has enough of them for every usual note value
// and tuplet, so parts that divide it differently can be compared.
pub const ticks_per_quarter = 1024 * 27 * 25 * 49 * 11 * 13

pub const max_ticks = 1_000_000_000_000_000  // This is some 200,000 quarter notes.

// A length, or a time from the start of a bar.
pub type Ticks = Int where 0 <= it <= max_ticks

// Returns none if the duration isn't a whole number of ticks.
pub fn to_ticks(duration: Int, divisions: Int) -> Ticks? {
  scaled = try duration.checked_mul(ticks_per_quarter)
  if divisions <= 0 or scaled % divisions != 0 { return none }
  Ticks.of(scaled / divisions)
}

type Length = Ticks where it > 0

// A beat is the signature's lower number, so 6/8 has six.
pub data Meter { bar: Length, beat: Length }

// `beats` may be a sum, such as 3+2.
pub fn Meter.parse(beats: Str, beat_type: Str) -> Meter? {
  var count = 0
  for term in beats.split('+') { count += try u16.of(try term.trim().to_int()) }
  beat = try Length.of(try to_ticks(4, try beat_type.to_int()))
  Meter { bar: try Length.of(try count.checked_mul(beat)), beat }
}

// A length in beats, to two decimal places. Without a time signature, beats are quarter notes.
pub fn in_beats(ticks: Int, meter: Meter?) -> Text {
  (F64(ticks) / F64(beat_of(meter))).to_fixed(2).trim_suffix("0").trim_suffix(".0")
}

// The beat that the report prints for a time since the downbeat.
pub fn beat_name(time: Int, meter: Meter?) -> Text { in_beats(time + beat_of(meter), meter) }

pub fn beat_of(meter: Meter?) -> Int { meter?.beat else ticks_per_quarter }

expect in_beats(ticks_per_quarter * 10, none) == "10"
expect in_beats(ticks_per_quarter / 3, none) == "0.33"
expect in_beats(ticks_per_quarter * 3 / 4, Meter.parse("6", "8")) == "1.5"
expect Meter.parse("3+2", "8") == Meter.parse("5", "8") and Meter.parse("5", "8") is not none
expect Meter.parse("0", "4") is none and Meter.parse("3", "0") is none
expect to_ticks(1, 3) == to_ticks(160, 480) and to_ticks(1, 17) is none
