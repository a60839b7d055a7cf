// Reads the passages that the arranger says are in unison, such as 4:4.5-12:3=Soprano,Tenor,
// and works out which notes they take in.
import ./finding { Findings }
import ./lengths { Timing }
import ./meter
import ./route { Route }
import ./score { Bar, Score, Voice }
import ./sharing { Due, Plan }
import ./signs { Signs }
import ./unison { Span }

// Without a beat, it takes in the whole bar.
pub data Place { bar: Size, beat: F64? = none }

// `voices` has their positions in the score, in order.
pub data Passage {
  typed_places: Text,
  first: Place,
  last: Place,
  voices: List<Size>,
  names_voices: Bool,
}

pub type Problem =
  | no_such_bars
  | no_such_beat
  | backward
  | ambiguous
  | no_such_voice(Text)
  | too_few_voices

pub data PassageError { text: Text, problem: Problem }

pub fn PassageError.message(self) -> Text {
  match @problem {
    :no_such_bars => "expected two of its bars, as in 1-8 or 4:4.5-12:3=Soprano,Tenor"
    :no_such_beat => "a beat is outside its bar's time signature"
    :backward => "the passage ends before it starts"
    :ambiguous => "those could be several different pairs of places"
    :no_such_voice(name) => "it has no voice called \"{name}\""
    :too_few_voices => "a unison needs at least two voices"
  }
}

// `text` is one value of --unison.
pub fn read(text: Str, score: Score) -> Passage {
  read_passage(text, score) catch problem { fail PassageError { text, problem } }
}

fn read_passage(text: Str, score: Score) -> Passage {
  (first, last, rest) = read_places(text, score.bars)
  names = rest.strip_prefix("=")
  voices: List<Size> = if names is some(listed) {
    named_voices(listed, score.voices)
  } else {
    List.filled_by(score.voices.size, at => at)
  }

  if voices.size < 2 { fail Problem.too_few_voices }
  typed_places = text.trim_suffix(rest)
  Passage { typed_places, first, last, voices, names_voices: names is not none }
}

// Returns both places, and the text after them. A bar's name may have a hyphen or a colon of its
// own, so every way of reading them is tried.
fn read_places(text: Str, bars: [Bar]) -> (Place, Place, Str) {
  var readings = List<(Place, Place, Str)>()
  for (first, middle) in leading_places(text, bars) {
    end = middle.strip_prefix("-") else continue
    for (last, rest) in leading_places(end, bars) {
      if rest.is_empty() or rest.starts_with("=") { readings.push((first, last, rest)) }
    }
  }

  if readings.is_empty() { fail Problem.no_such_bars }
  readings.retain(((first, last, _)) => first.fits(bars) and last.fits(bars))
  if readings.is_empty() { fail Problem.no_such_beat }
  readings.retain(((first, last, _)) => not first.is_after(last))
  match readings {
    [] => fail Problem.backward
    [only] => only
    else => fail Problem.ambiguous
  }
}

const beat_chars = ascii_set("0123456789.")

// Each place that the text could start with, and what's left after it.
fn leading_places(text: Str, bars: [Bar]) -> List<(Place, Str)> {
  var found = List<(Place, Str)>()
  for bar, written in bars {
    rest = text.strip_prefix(written.label) else continue
    if rest.strip_prefix(":") is some(after) {
      size = after.skip(0, beat_chars)
      beat = read_beat(after[..size]) else continue
      found.push((Place { bar, beat }, after[size..]))
    } else {
      found.push((Place { bar }, rest))
    }
  }

  found
}

fn read_beat(digits: Str) -> F64? {
  if digits.starts_with(".") or digits.ends_with(".") { none } else { digits.to_float() }
}

// Whether its beat is in the bar's time signature, as 4.5 is in 4/4.
fn Place.fits(self, bars: [Bar]) -> Bool {
  beat = @beat else return true
  time = bars[@bar].meter else return beat >= 1.0
  1.0 <= beat < F64(time.bar / time.beat + 1)
}

fn Place.is_after(self, other: Place) -> Bool {
  if @bar != other.bar { return @bar > other.bar }
  @beat is some(beat) and other.beat is some(other_beat) and beat > other_beat
}

// A name may have commas of its own, as "Tenor 1, 2" does, so the longest one that fits is taken.
fn named_voices(listed: Str, voices: [Voice]) -> List<Size> {
  pieces = listed.split(',').list()
  most_commas = voices.map(voice => voice.name.count(",")).max() else 0
  var named = Set<Size>(), start = 0
  while start < pieces.size {
    var end = min(start + most_commas + 1, pieces.size)
    while called(pieces[start..end].join(","), voices).is_empty() {
      end -= 1
      if end == start { fail Problem.no_such_voice(pieces[start]) }
    }

    named.extend(called(pieces[start..end].join(","), voices))
    start = end
  }

  named.keys().sorted()
}

fn called(name: Str, voices: [Voice]) -> List<Size> {
  var found = List<Size>()
  for at, voice in voices {
    if voice.closeness(name) > 0 { found.push(at) }
  }

  found
}

// A note's beat, and whether a voice stops early, depend on the bar's length, which may depend on
// who sings it. So the bars are first timed as if each passage took in the whole of them.
pub fn plan(passages: [Passage], score: Score, signs: [Signs], route: Route) -> Plan {
  if passages.is_empty() { return Plan {} }

  var draft = sharing.apply(score, Plan { spans: passages.map(one => one.whole_bars()) })
  usual_lengths = List.filled_by(score.bars.size, bar => lengths.usual_length(draft, bar))
  var unused = Findings {}, dues = Map<Size, Due>()
  timings = lengths.check(edit draft, signs, route, edit unused)
  for bar, timing in timings {
    if timing.length is some(length) and usual_lengths[bar] is some(usual) {
      dues[bar] = Due { length, usual }
    }
  }

  Plan { spans: passages.map(one => one.span(score.bars, timings)), dues }
}

fn Passage.whole_bars(self) -> Span {
  Span { first_bar: @first.bar, last_bar: @last.bar, voices: @voices }
}

fn Passage.span(self, bars: [Bar], timings: [Timing]) -> Span {
  var span = @whole_bars()
  if @first.beat is some(beat) {
    span.first_time = time_while(bars[@first.bar], timings[@first.bar], shown => shown < beat)
  }

  if @last.beat is some(beat) {
    span.last_time = time_while(bars[@last.bar], timings[@last.bar], shown => shown <= beat) - 1
  }

  span
}

// How long into a bar its beats pass the test. They're rounded as the report prints them, so that a
// triplet's last note is at 1.67, and not just before it.
fn time_while(bar: Bar, timing: Timing, passes: fn(F64) -> Bool) -> Int {
  meter.max_ticks.partition_point(time => {
    shown = meter.beat_name(timing.offset + time, bar.meter)
    passes(shown.to_float() else panic("a beat is a number"))
  })
}
