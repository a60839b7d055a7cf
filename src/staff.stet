// Separates the two voices that may share a staff, whether they have stems of their own or are
// written as chords.
import ./meter { Ticks }
import ./notation { Event, Layer, StaffBar, Tone }
import ./obstacle { Obstacle }
import ./unison { Span }

// `is_shared` means that it's one written note, which both voices on the staff sing.
pub data Note { start: Ticks, end: Ticks, tone: Tone, is_shared: Bool = false }

// What one voice sings in one bar. The notes are in order, and the gaps between them are rests.
// `is_borrowed` means that it has some of them only because they're in a unison passage, and
// `stops_at` is where it ends as it's written, if a passage carries it on from there.
pub data Line {
  notes: List<Note> = [],
  length: Ticks,
  is_bar_rest: Bool = false,
  is_borrowed: Bool = false,
  stops_at: Ticks? = none,
}

pub type Cell = clear(Line) | unclear(Obstacle)

pub data Pair { upper: Cell, lower: Cell }

// Who sings a note that has nothing else written against it, outside a unison passage.
pub type LoneNotes = both | own_voice

fn is_chord(event: Event) -> Bool { event.tones.size > 1 }

pub fn is_divided(bar: StaffBar) -> Bool {
  bar.layers.count(layer => not layer.events.is_empty()) > 1
    or bar.layers.any(layer => layer.events.any(is_chord))
}

// MusicXML's voices are nearly always numbers, so 2 goes before 10.
fn rank(layer: Layer) -> (Int, Text) { (layer.id.size, layer.id) }

fn printed_layers(bar: StaffBar) -> List<Layer> {
  bar.layers.filter(layer => not layer.events.is_empty()).sorted_by(rank)
}

fn has_stems_above(upper: Layer, lower: Layer) -> Bool {
  upper.has_up_stem and not upper.has_down_stem and lower.has_down_stem and not lower.has_up_stem
}

// The rank of the layer that has the upper voice wherever the stems don't say. That's the first,
// unless they mostly show that the lower voice was entered first.
fn usual_top(bars: [StaffBar]) -> (Int, Text)? {
  var lead = 0, reversed_top: (Int, Text)? = none
  for bar in bars {
    [first, second] = printed_layers(bar) else continue
    if has_stems_above(first, second) { lead += 1 }
    if has_stems_above(second, first) {
      lead -= 1
      reversed_top = rank(second)
    }
  }

  if lead < 0 { reversed_top } else { bars.flat_map(bar => bar.layers.map(rank)).min() }
}

// How long a bar should be, and the length that most voices give it. Until the bar has been timed,
// `length` is the most that it could be.
pub data Due { length: Ticks, usual: Ticks? = none }

// Who sings the lone notes of one bar.
data Sharing { lone_notes: LoneNotes, bar: Size, spans: [Span], dues: [Due] }

fn Sharing.is_in_unison(self, event: Event) -> Bool {
  @spans.any(span => span.holds(@bar, event.start))
}

// Whether the line stops early, and the other layer goes on with notes that are all in unison.
fn Sharing.carries_on(self, line: Line, other: Layer) -> Bool {
  after = other.events.filter(event => event.start >= line.length and not event.tones.is_empty())
  not after.is_empty()
    and after.all(event => @is_in_unison(event))
    and not line.is_bar_rest
    and line.length < @dues[@bar].length
}

// `spans` has the unison passages that name both of the staff's voices. If there are any, `dues`
// has to have an entry for each bar.
pub fn separate(
  bars: [StaffBar],
  lone_notes: LoneNotes,
  spans: [Span] = [],
  dues: [Due] = [],
) -> List<Pair> {
  top = usual_top(bars)
  List.filled_by(bars.size, bar => {
    separate_bar(bars[bar], Sharing { lone_notes, bar, spans, dues }, top) catch obstacle {
      Pair { upper: :unclear(obstacle), lower: :unclear(obstacle) }
    }
  })
}

fn separate_bar(bar: StaffBar, sharing: Sharing, top: (Int, Text)?) -> Pair {
  if bar.obstacle is some(obstacle) { fail obstacle }
  longest = bar.layers.map(layer => layer.end).max() else fail Obstacle.empty
  match printed_layers(bar) {
    [] => Pair { upper: :clear(Line { length: longest }), lower: :clear(Line { length: longest }) }
    [only] => {
      absent = Layer { ..only, events: [] }
      if top == rank(only) { divide(only, absent, sharing) } else { divide(absent, only, sharing) }
    }
    [first, second] => {
      // Singers go by the stems, whatever the layers are called.
      is_reversed = has_stems_above(second, first)
        or (top == rank(second) and not has_stems_above(first, second))
      if is_reversed { divide(second, first, sharing) } else { divide(first, second, sharing) }
    }
    else => fail Obstacle.crowded
  }
}

fn divide(upper: Layer, lower: Layer, sharing: Sharing) -> Pair {
  Pair {
    upper: carried_on(upper, lower, :upper, sharing),
    lower: carried_on(lower, upper, :lower, sharing),
  }
}

type Side = upper | lower

// A voice that stops early for a unison is read as if a hidden rest filled it out.
fn carried_on(own: Layer, other: Layer, side: Side, sharing: Sharing) -> Cell {
  as_written = voice_in(own, other, side, sharing)
  :clear(short) = as_written else return as_written
  if not sharing.carries_on(short, other) { return as_written }

  filled = voice_in(Layer { ..own, end: other.end }, other, side, sharing)
  if filled is :clear(line) {
    return :clear(Line { ..line, is_borrowed: short.is_borrowed, stops_at: short.length })
  }

  // A voice that's left with a blank has no say in the bar's length, and that mustn't change it.
  if sharing.dues[sharing.bar].usual is some(usual) and usual != short.length {
    filled
  } else {
    as_written
  }
}

// What one voice sings: its own layer, and its share of the other wherever its own has a gap.
fn voice_in(own: Layer, other: Layer, side: Side, sharing: Sharing) -> Cell {
  // A layer that just stops early is a bar that doesn't add up, unless chords carry it on.
  is_carried_on = other.events.any(event => is_chord(event) and event.start >= own.end)
  var line = Line {
    length: if is_carried_on { other.end } else { own.end },
    is_bar_rest: own.is_bar_rest,
  }

  shares_own = shares_lone_notes(own, sharing.lone_notes)
  for event in own.events {
    is_alone = not sounds_during(other, event)
    if event.tones.size > (if is_alone { 2 } else { 1 }) { return :unclear(:crowded) }
    line.add(event, side, is_alone and (shares_own or sharing.is_in_unison(event)))
  }

  shares_other = shares_lone_notes(other, sharing.lone_notes)
  for event in other.events {
    is_alone = not sounds_during(own, event)
    if event.tones.size > (if is_alone { 2 } else { 1 }) { return :unclear(:crowded) }
    if not is_alone or event.tones.is_empty() or event.start >= line.length { continue }
    if not shares_other and not sharing.is_in_unison(event) { return :unclear(:unwritten) }
    if not shares_other { line.is_borrowed = true }
    line.add(event, side, true)
  }

  line.notes.sort_by(note => note.start)
  rests = (own.events + other.events).filter(event => event.tones.is_empty())
  if line.is_bar_rest or line.is_filled(rests) { :clear(line) } else { :unclear(:blank) }
}

// A <forward> or a hidden rest may pad a short bar, so only printed rests are known to be kept.
fn Line.is_filled(self, rests: [Event]) -> Bool {
  spans = @notes.map(note => (note.start, note.end)) + rests.map(rest => (rest.start, rest.end))
  var filled = 0
  for (start, end) in spans.sorted() {
    if start <= filled { filled = max(filled, end) }
  }

  filled >= @length
}

// Among chords, a single note is a unison. Elsewhere the other voice might be resting.
fn shares_lone_notes(layer: Layer, lone_notes: LoneNotes) -> Bool {
  lone_notes is :both or layer.events.any(is_chord)
}

fn sounds_during(layer: Layer, event: Event) -> Bool {
  next = layer.events.partition_point(other => other.end <= event.start)
  layer.events.get(next) is some(other) and other.start < event.end
}

fn Line.add(edit self, event: Event, side: Side, is_shared: Bool) {
  tones = event.tones.sorted_by(tone => tone.pitch.height())
  tone = (if side is :upper { tones.last() } else { tones.first() }) else return
  @notes.push(Note {
    start: event.start,
    end: event.end,
    tone,
    is_shared: is_shared and not is_chord(event),
  })
}
