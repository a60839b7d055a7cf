// What unison passages do to a staff that has two voices. Both sing its single notes, and one that
// stops early is filled out. The rest of the score stays as it's written.
import ./meter { Ticks }
import ./notation { Event, Layer }
import ./score { Score }
import ./staff { Cell, Line, Side, Staff }
import ./unison { Span }

// `dues` has an entry for each bar that has been timed.
pub data Plan { spans: List<Span> = [], dues: Map<Size, Due> = Map() }

// How long a bar should be, and the length that most voices give it.
pub data Due { length: Ticks, usual: Ticks }

// `score` is as it's written.
pub fn apply(take score: Score, plan: Plan) -> Score {
  claim result.bars == (old score).bars

  for shared in score.shared_staves {
    spans = plan.spans.filter(span => span.names_both(shared.voice, shared.voice + 1))
    for at, bar in score.bars {
      if not spans.any(span => span.first_bar <= at <= span.last_bar) { continue }

      // A passage doesn't change a bar that's unclear or silent for both voices.
      layers = shared.staff.layers_in(at) catch _ { continue }
      (upper, lower) = layers else continue
      here = UnisonBar {
        staff: shared.staff,
        at,
        spans,
        max_length: bar.meter?.bar else meter.max_ticks,
        due: plan.dues.get(at),
      }

      here.share(edit score.voices[shared.voice].cells[at], upper, lower, :upper)
      here.share(edit score.voices[shared.voice + 1].cells[at], lower, upper, :lower)
    }
  }

  score
}

// One bar of a staff, and the passages that name both of its voices.
data UnisonBar { staff: read Staff, at: Size, spans: [Span], max_length: Ticks, due: Due? }

fn UnisonBar.is_inside(self, event: Event) -> Bool {
  @spans.any(span => span.holds(@at, event.start))
}

// Replaces what's written for a voice with what it sings.
fn UnisonBar.share(self, edit cell: Cell, own: Layer, other: Layer, side: Side) {
  own_length = if cell is :clear(written) { written.own_length } else { none }
  cell = @sung(own, other, side)
  if edit cell is :clear(line) { line.own_length = own_length }
}

// A voice that stops early is read as if a hidden rest filled it out.
fn UnisonBar.sung(self, own: Layer, other: Layer, side: Side) -> Cell {
  unfilled = @staff.voice_in(own, other, side, event => @is_inside(event))
  :clear(short) = unfilled else return unfilled
  if not @stops_for_unison(short, other) { return unfilled }
  filled = @staff.voice_in(Layer { ..own, end: other.end }, other, side, event => @is_inside(event))

  // A voice that's left with a blank has no say in the bar's length, and that mustn't change it.
  is_outvoted = @due is some(due) and due.usual != short.length
  if filled is :clear(_) or is_outvoted { filled } else { unfilled }
}

// Whether the line stops early, and the other layer goes on with notes that are all inside.
fn UnisonBar.stops_for_unison(self, line: Line, other: Layer) -> Bool {
  if line.is_bar_rest or line.length >= @max_length { return false }
  if @due is some(due) and line.length >= due.length { return false }
  after = other.events.filter(event => event.start >= line.length and not event.tones.is_empty())
  not after.is_empty() and after.all(event => @is_inside(event))
}

// The lengths that have a say in how long a bar should be. Where the voices disagree, each counts
// as it's written, or calling a passage unison could shift the blame from one voice to another.
pub fn votes(lines: [read Line]) -> List<Ticks> {
  sung = lines.filter(line => not line.is_bar_rest).map(line => line.length)
  if sung.all(length => length == sung[0]) { return sung }
  own = lines.filter(line => not line.is_bar_rest).filter_map(line => line.own_length)
  if own.is_empty() { sung } else { own }
}
