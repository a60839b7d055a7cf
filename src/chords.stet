// Each voice on a staff sings the same note of every chord, the upper or the lower. A tie from the
// one to the other says that they may cross instead, and then there's no telling who sings what.
import ./notation { Event, StaffBar, Tone }

pub data Chord { lower: Tone, upper: Tone }

// The chords that touch a bar's two barlines on one staff, and whether a tie passes inside it.
pub data Chords { first: Chord? = none, last: Chord? = none, has_passed_tie: Bool = false }

// This goes by what's written, since a tie may come from a bar that's otherwise unchecked.
pub fn read(bar: StaffBar) -> Chords {
  events = bar.layers.flat_map(layer => layer.events).sorted_by(event => event.start)
  end = events.map(event => event.end).max()
  var chords = Chords {}, previous: Chord? = none, previous_end = 0
  for event in events {
    chord = chord_of(event) else continue
    if event.start == 0 { chords.first = chord }
    if event.end == end { chords.last = chord }
    if event.start == previous_end and passes_tie(previous, chord) { chords.has_passed_tie = true }
    previous = chord
    previous_end = event.end
  }

  chords
}

// Neither note of a unison is the upper.
fn chord_of(event: Event) -> Chord? {
  [lower, upper] = event.tones.sorted_by(tone => tone.pitch.height()) else return none
  if lower.pitch.height() < upper.pitch.height() { Chord { lower, upper } } else { none }
}

pub fn passes_tie(from: Chord?, to: Chord?) -> Bool {
  from is some(one)
    and to is some(next)
    and (one.lower.is_tied_to(next.upper) or one.upper.is_tied_to(next.lower))
}
