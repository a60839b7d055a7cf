// Says where in its bar a sign or a barline stands. That takes two clocks.
//
// A sign is placed among its own part's notes by their durations as they're written, in divisions.
// That's the unit of an <offset>, and it works even in a part that never says how long a division
// is. But a barline inside a bar holds back the signs of every part, so it's timed in ticks.
//
// The clocks can disagree. Divisions add up every duration, less any fraction. Ticks undo a
// tuplet's rounding, and give no time to a grace note or to a duration that can't be turned into
// ticks.
import ./meter { Ticks }
import ./timeline { Timeline }
import ./tree { Element }

// One part's bar. The methods know its children by their indexes.
pub type Layout {
  measure: read Element,
  last_note: Size,
  ticks: read Timeline,
  divisions: WrittenTimes,
}

pub fn Layout.new(measure: Element, timeline: Timeline) -> Layout {
  Layout {
    measure,
    last_note: last_note_in(measure),
    ticks: timeline,
    divisions: written_times(measure),
  }
}

fn last_note_in(measure: Element) -> Size {
  measure.children.find_last_where(element => element.tag == "note") else 0
}

// In divisions: where each child is attached, where the last note starts, and where the bar ends.
data WrittenTimes { attached: List<Int> = [], last_onset: Int = 0, end: Int = 0 }

fn written_times(measure: Element) -> WrittenTimes {
  var times = WrittenTimes {}, cursor = 0
  for element in measure.children {
    times.attached.push(if element.attribute("location") == "left" { 0 } else { cursor })
    if element.has("chord") { continue }
    duration = u32.of(divisions_in(element, "duration") else continue) else continue
    if element.tag == "note" { times.last_onset = max(times.last_onset, cursor) }
    if element.tag is "note" | "forward" { cursor += duration }
    if element.tag == "backup" { cursor -= duration }
    times.end = max(times.end, cursor)
  }

  times
}

fn divisions_in(element: Element, tag: Str) -> Int? {
  (try element.text_of(tag)).cut('.').0.to_int()
}

// How many divisions a sign has been dragged from where it's attached.
pub fn offset_of(element: Element) -> i32? { i32.of(try divisions_in(element, "offset")) }

// Offsets come from dragging a sign, so they're a little out.
fn Layout.slack(self, offset: Int) -> Int {
  if offset == 0 { 0 } else { @divisions.end / 20 }
}

pub type Position = start | middle | last_note | end

pub fn Layout.position(self, index: Size, offset: Int = 0) -> Position {
  slack = @slack(offset)
  time = @divisions.attached[index] + offset
  if time <= slack { return :start }
  if time + slack >= @divisions.end { return :end }
  if time + slack >= @divisions.last_onset { :last_note } else { :middle }
}

// Whether a barline inside the bar keeps a sign from counting at the bar's end. It does if the sign
// is printed at that barline or earlier. One that's attached there has to be dragged to the very
// end.
pub fn Layout.is_held_back(self, index: Size, offset: Int, barline: Ticks) -> Bool {
  to_barline = Share { part: barline - @ticks.starts[index], whole: @ticks.end }
  dragged = Share { part: offset - @slack(offset), whole: @divisions.end }
  dragged.is_at_most(to_barline) or (to_barline.part >= 0 and @position(index, offset) is not :end)
}

// A distance as a fraction of its bar, which is how one clock is compared with the other.
data Share { part: Int, whole: Int }

// This doesn't divide, since either clock may give a bar no length.
fn Share.is_at_most(self, other: Share) -> Bool {
  i128(@part) * other.whole <= i128(other.part) * @whole
}

pub type Location = left | middle | right

// A barline that gives no location is meant to end its bar, unless it `is_astray` among the notes.
fn location_of(barline: Element, is_astray: Bool) -> Location {
  match barline.attribute("location") else if is_astray { "middle" } else { "right" } {
    "left" => :left
    "right" => :right
    else => :middle
  }
}

// Where a barline counts for repeats, endings and sections. Only a repeat sign is astray here,
// since it could belong anywhere. So a double barline among the notes still ends its section.
pub fn Layout.barline_location(self, index: Size) -> Location {
  barline = @measure.children[index]
  has_notes_after = index < @last_note and @divisions.attached[index] < @divisions.end
  location_of(barline, has_notes_after and barline.has("repeat"))
}

// The last barline that the choir sees inside the bar. Any kind is astray here if notes follow it,
// since the choir may leave from there.
pub fn last_inner_barline(measure: Element, timeline: Timeline) -> Ticks? {
  last_note = last_note_in(measure)
  var latest: Ticks? = none
  for index, element in measure.children {
    if element.tag != "barline" or element.text_of("bar-style") == "none" { continue }
    time = timeline.starts[index]
    if 0 < time < timeline.end and location_of(element, index < last_note) is :middle {
      latest = max(time, latest else 0)
    }
  }

  latest
}
