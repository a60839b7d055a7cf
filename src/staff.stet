// Separates the two voices that may share a staff, whether they have stems of their own or are
// written as chords.
import ./meter { Ticks }
import ./notation { Event, Layer, StaffBar, Tone }
import ./obstacle { Obstacle }

// `is_shared` means that it's one written note, which both voices on the staff sing.
pub data Note { start: Ticks, end: Ticks, tone: Tone, is_shared: Bool = false }

// What one voice sings in one bar. The notes are in order, and the gaps between them are rests.
pub data Line {
  notes: List<Note> = [],
  length: Ticks,
  own_length: Ticks?,  // The length without unison passages, or none if it can't be read that way.
  is_bar_rest: Bool = false,
}

pub type Cell = clear(Line) | unclear(Obstacle)

pub data Pair { upper: Cell, lower: Cell }

// Who sings a note that has nothing else written against it, outside a unison passage.
pub type LoneNotes = both | own_voice

fn is_chord(event: Event) -> Bool { event.tones.size > 1 }

pub fn is_divided(bar: StaffBar) -> Bool {
  bar.layers.count(layer => not layer.events.is_empty()) > 1
    or bar.layers.any(layer => layer.events.any(is_chord))
}

// MusicXML's voices are nearly always numbers, so 2 goes before 10.
fn rank(layer: Layer) -> (Int, Text) { (layer.id.size, layer.id) }

fn printed_layers(bar: StaffBar) -> List<Layer> {
  bar.layers.filter(layer => not layer.events.is_empty()).sorted_by(rank)
}

fn has_stems_above(upper: Layer, lower: Layer) -> Bool {
  upper.has_up_stem and not upper.has_down_stem and lower.has_down_stem and not lower.has_up_stem
}

// The rank of the layer that has the upper voice wherever the stems don't say. That's the first,
// unless they mostly show that the lower voice was entered first.
fn usual_top(bars: [StaffBar]) -> (Int, Text)? {
  var lead = 0, reversed_top: (Int, Text)? = none
  for bar in bars {
    [first, second] = printed_layers(bar) else continue
    if has_stems_above(first, second) { lead += 1 }
    if has_stems_above(second, first) {
      lead -= 1
      reversed_top = rank(second)
    }
  }

  if lead < 0 { reversed_top } else { bars.flat_map(bar => bar.layers.map(rank)).min() }
}

// One staff as it's written.
pub type Staff { bars: List<StaffBar>, lone_notes: LoneNotes, top: (Int, Text)? }

pub fn Staff.new(take bars: List<StaffBar>, lone_notes: LoneNotes) -> Staff {
  top = usual_top(bars)
  Staff { bars, lone_notes, top }
}

pub fn Staff.separate(self, at: Size) -> Pair {
  layers = @layers_in(at) catch obstacle {
    return Pair { upper: :unclear(obstacle), lower: :unclear(obstacle) }
  }

  some((upper, lower)) = layers else {
    length = @bars[at].layers.map(layer => layer.end).max() else panic("an empty bar is unclear")
    silent = Line { length, own_length: length }
    return Pair { upper: :clear(silent), lower: :clear(silent) }
  }

  Pair {
    upper: @voice_in(upper, lower, :upper, _ => false),
    lower: @voice_in(lower, upper, :lower, _ => false),
  }
}

// Returns the upper voice's layer and the lower's, or none if the bar has only hidden rests.
pub fn Staff.layers_in(self, at: Size) -> (Layer, Layer)? {
  bar = @bars[at]
  if bar.obstacle is some(obstacle) { fail obstacle }
  if bar.layers.is_empty() { fail Obstacle.empty }
  var printed = printed_layers(bar)
  if printed.size > 2 { fail Obstacle.crowded }
  last = try printed.pop()
  first = printed.pop() else {
    absent = Layer { ..last, events: [] }
    return if @top == rank(last) { (last, absent) } else { (absent, last) }
  }

  // Singers go by the stems, whatever the layers are called.
  is_reversed =
    has_stems_above(last, first) or (@top == rank(last) and not has_stems_above(first, last))
  if is_reversed { (last, first) } else { (first, last) }
}

pub type Side = upper | lower

// What one voice sings: its own layer, and its share of the other wherever its own has a gap.
// `is_for_both` picks out any lone notes that the arranger says both voices sing.
pub fn Staff.voice_in(
  self,
  own: Layer,
  other: Layer,
  side: Side,
  is_for_both: fn(Event) -> Bool,
) -> Cell {
  // A layer that just stops early is a bar that doesn't add up, unless it goes on in chords.
  has_chords_after = other.events.any(event => is_chord(event) and event.start >= own.end)
  length = if has_chords_after { other.end } else { own.end }
  var line = Line { length, own_length: length, is_bar_rest: own.is_bar_rest }

  shares_own = shares_lone_notes(own, @lone_notes)
  for event in own.events {
    is_alone = not sounds_during(other, event)
    if event.tones.size > (if is_alone { 2 } else { 1 }) { return :unclear(:crowded) }
    line.add(event, side, is_alone and (shares_own or is_for_both(event)))
  }

  shares_other = shares_lone_notes(other, @lone_notes)
  for event in other.events {
    is_alone = not sounds_during(own, event)
    if event.tones.size > (if is_alone { 2 } else { 1 }) { return :unclear(:crowded) }
    if not is_alone or event.tones.is_empty() or event.start >= line.length { continue }
    if not shares_other and not is_for_both(event) { return :unclear(:unwritten) }
    line.add(event, side, true)
  }

  line.notes.sort_by(note => note.start)
  rests = (own.events + other.events).filter(event => event.tones.is_empty())
  if line.is_bar_rest or line.has_no_blank(rests) { :clear(line) } else { :unclear(:blank) }
}

// A <forward> or a hidden rest may pad a short bar, so only printed rests are known to be kept.
fn Line.has_no_blank(self, rests: [Event]) -> Bool {
  times = @notes.map(note => (note.start, note.end)) + rests.map(rest => (rest.start, rest.end))
  var covered = 0
  for (start, end) in times.sorted() {
    if start <= covered { covered = max(covered, end) }
  }

  covered >= @length
}

// Among chords, a single note is a unison. Elsewhere the other voice might be resting.
fn shares_lone_notes(layer: Layer, lone_notes: LoneNotes) -> Bool {
  lone_notes is :both or layer.events.any(is_chord)
}

fn sounds_during(layer: Layer, event: Event) -> Bool {
  next = layer.events.partition_point(other => other.end <= event.start)
  layer.events.get(next) is some(other) and other.start < event.end
}

fn Line.add(edit self, event: Event, side: Side, is_shared: Bool) {
  tones = event.tones.sorted_by(tone => tone.pitch.height())
  tone = (if side is :upper { tones.last() } else { tones.first() }) else return
  @notes.push(Note {
    start: event.start,
    end: event.end,
    tone,
    is_shared: is_shared and not is_chord(event),
  })
}
