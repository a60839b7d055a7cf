// Times the contents of a bar, in ticks. MusicXML doesn't say when a note starts. Instead, each
// note,
// <forward> and <backup> moves a cursor by its duration.
import ./meter { Ticks }
import ./obstacle { Obstacle }
import ./tree { Element, whole_number }

// One part's cursor. Its methods fail with an Obstacle if they can't move it.
pub type Cursor {
  pub readonly time: Ticks = 0,
  divisions: Int? = none,
  drift: Int = 0,  // How far the file's rounded durations are ahead of `time`.
}

pub fn Cursor.new() -> Cursor { Cursor {} }

pub fn Cursor.start_bar(edit self) {
  @time = 0
  @drift = 0
}

pub fn Cursor.read_divisions(edit self, attributes: Element) {
  if attributes.has("divisions") { @divisions = whole_number(attributes.text_of("divisions")) }
}

// Returns the note's length. A note that's added to a chord doesn't move the cursor again.
pub fn Cursor.pass_note(edit self, note: Element) -> Ticks {
  duration = @duration_of(note)
  length = @unrounded(note, duration)
  if note.has("chord") { return length }
  @drift += duration - length
  @time = Ticks.of(@time + length) else fail Obstacle.bad_length
  length
}

pub fn Cursor.go_forward(edit self, forward: Element) {
  @time = @moved_by(@duration_of(forward)) else fail Obstacle.bad_length
  @drift = 0
}

// Some programs go back by the rounded durations, and some by the bar's true length.
pub fn Cursor.go_back(edit self, backup: Element) {
  duration = @duration_of(backup)
  @time = if duration == @time { 0 } else { @moved_by(-duration) else fail Obstacle.overlap }
  @drift = 0
}

fn Cursor.moved_by(self, duration: Int) -> Ticks? { Ticks.of(@time + @drift + duration) }

fn Cursor.duration_of(self, element: Element) -> Ticks {
  duration = whole_number(element.text_of("duration")) else fail Obstacle.bad_length
  divisions = @divisions else fail Obstacle.bad_length
  meter.to_ticks(duration, divisions) else fail Obstacle.bad_length
}

// A tuplet's notes may not fit the file's divisions, and then their durations are rounded.
fn Cursor.unrounded(self, note: Element, duration: Ticks) -> Ticks {
  printed = printed_length(note) else return duration
  is_close =
    @divisions is some(count) and (printed - duration).abs() < meter.ticks_per_quarter / count
  if note.has("time-modification") and is_close { printed } else { duration }
}

// From the longest down, each half of the one before.
const note_values: List<Str> = [
  "maxima", "long", "breve", "whole", "half", "quarter", "eighth", "16th", "32nd", "64th", "128th",
  "256th", "512th", "1024th",
]

// Returns none if the note's value isn't given, or isn't a whole number of ticks.
pub fn printed_length(note: Element) -> Ticks? {
  halvings = try note_values.find(try note.text_of("type"))
  dots = note.children.count(child => child.tag == "dot")
  if dots > 4 { return none }

  // A maxima is 32 quarter notes.
  var quarters = 32 * (2.pow(dots + 1) - 1), parts = 2.pow(halvings + dots)
  if note.child("time-modification") is some(tuplet) {
    quarters *= try u8.of(try whole_number(tuplet.text_of("normal-notes")))
    parts *= try u8.of(try whole_number(tuplet.text_of("actual-notes")))
  }

  meter.to_ticks(quarters, parts)
}

// When each of a bar's children starts, and when the bar ends.
pub data Timeline { starts: List<Ticks> = [], end: Ticks = 0 }

// This works even for a part that isn't sung, or whose notes aren't understood.
pub fn for_each_bar(part: Element, visit: fn(Size, Element, Timeline)) {
  var cursor = Cursor(), at = 0
  for measure in part.children {
    if measure.tag != "measure" { continue }
    visit(at, measure, time_bar(edit cursor, measure))
    at += 1
  }
}

fn time_bar(edit cursor: Cursor, measure: Element) -> Timeline {
  cursor.start_bar()
  var timeline = Timeline {}, onset: Ticks = 0
  for element in measure.children {
    if element.tag == "note" and not element.has("chord") { onset = cursor.time }
    timeline.starts.push(if element.tag == "note" { onset } else { cursor.time })

    // What can't be read takes no time here. In a part that's sung, notation.stet marks it unclear.
    cursor = moved_past(cursor, element) catch _ { cursor }
    timeline.end = max(timeline.end, cursor.time)
  }

  timeline
}

fn moved_past(take cursor: Cursor, element: Element) -> Cursor {
  match element.tag {
    "attributes" => cursor.read_divisions(element)
    "note" if not element.has("chord") and not element.has("grace") => _ = cursor.pass_note(element)
    "forward" => cursor.go_forward(element)
    "backup" => cursor.go_back(element)
    else => {}
  }

  cursor
}
