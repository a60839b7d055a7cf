// Reads what one part has written on its staves, bar by bar. Anything that might change what's
// sung, and isn't understood, makes that staff's bar unclear.
import ./meter { Meter, Ticks }
import ./obstacle { Obstacle }
import ./pitch { Pitch, Transposition }
import ./timeline { Cursor, printed_length }
import ./tree { Element, whole_number }

pub data Tone { pitch: Pitch, ties_back: Bool = false, ties_forward: Bool = false }

// A note, a chord, or with no tones a printed rest.
pub data Event { start: Ticks, end: Ticks, tones: List<Tone> }

// What MusicXML calls a voice: one run of stems on a staff. It may hold chords for two singers.
pub data Layer {
  id: Text,
  events: List<Event> = [],
  end: Ticks = 0,  // This includes hidden rests, which aren't events.
  is_bar_rest: Bool = false,
  has_up_stem: Bool = false,
  has_down_stem: Bool = false,
}

// Only two can be told apart. Giving up early keeps the search for a note's layer short.
const max_layers = 16

pub data StaffBar { layers: List<Layer> = [], obstacle: Obstacle? = none }

pub data PartBar { number: Text, is_implicit: Bool, meter: Meter?, staves: List<StaffBar> }

// What carries over from one bar to the next on a staff. A transposition of none is unreadable.
data StaffState {
  transposition: Transposition? = Transposition {},
  is_shorthand: Bool = false,
  has_percussion_clef: Bool = false,
  is_cue_staff: Bool = false,  // An ossia's staff is one too.
}

// Where the latest note went, since a chord note or a <forward> continues it.
data Latest { staff: Size, layer: Size }

type Reader {
  states: List<StaffState>,
  meter: Meter? = none,
  staves: List<StaffBar> = [],
  cursor: Cursor = Cursor(),
  latest: Latest? = none,
}

pub fn staff_count(part: Element) -> Int {
  var count = 1
  for measure in part.children {
    for element in measure.children {
      if element.text_of("staves") is some(text) and text.to_int() is some(declared) {
        count = max(count, declared)
      }
    }
  }

  count
}

pub fn read_part(part: Element, staves: Size) -> List<PartBar> {
  var reader = Reader { states: List.filled(staves, StaffState {}) }, bars = List<PartBar>()
  for measure in part.children {
    if measure.tag == "measure" { bars.push(reader.read_bar(measure, bars.size)) }
  }

  bars
}

fn Reader.read_bar(edit self, measure: Element, index: Size) -> PartBar {
  @staves = List.filled(@states.size, StaffBar {})
  @cursor.start_bar()
  @latest = none
  for element in measure.children {
    @read(element) catch obstacle {
      for edit staff in @staves { staff.block(obstacle) }
    }
  }

  for at, state in @states {
    if state.is_shorthand { @staves[at].block(:shorthand) }
  }

  PartBar {
    number: if measure.attribute("number") is some(number) { number } else { "{index + 1}" },
    is_implicit: measure.attribute("implicit") == "yes",
    meter: @meter,
    staves: replace(edit @staves, []),
  }
}

pub fn staff_number(note: Element) -> Int? { (note.text_of("staff") else "1").to_int() }

fn StaffBar.block(edit self, obstacle: Obstacle) {
  if @obstacle is none { @obstacle = obstacle }
}

// A failure spoils the bar on all of the part's staves.
fn Reader.read(edit self, element: Element) {
  match element.tag {
    "note" => @read_note(element)
    "attributes" => @read_attributes(element)
    "backup" => {
      @cursor.go_back(element)
      @latest = none
    }
    "forward" => {
      @cursor.go_forward(element)
      if @latest is some(latest) {
        edit layer = @staves[latest.staff].layers[latest.layer]
        if (element.text_of("voice") else layer.id[..]) == layer.id { layer.end = @cursor.time }
      }
    }
    // These don't change the notes.
    "barline" | "direction" | "sound" | "print" | "harmony" | "figured-bass" | "grouping" | "link"
      | "bookmark" | "listening" => {}
    else => fail Obstacle.unknown_markup
  }
}

fn number_or_zero(element: Element, tag: Str) -> Int? {
  whole_number(element.text_of(tag) else "0")
}

// A whole rest fills a bar of any length, if it's alone there.
fn may_fill_bar(note: Element) -> Bool {
  rest = note.child("rest") else return false
  rest.attribute("measure") == "yes"
    or ((note.text_of("type") else "") is "whole" | "breve" and not note.has("dot"))
}

fn is_hidden_rest(note: Element) -> Bool {
  note.has("rest") and note.attribute("print-object") == "no"
}

fn Reader.read_attributes(edit self, attributes: Element) {
  @cursor.read_divisions(attributes)
  for element in attributes.children {
    if element.tag is not ("transpose" | "measure-style" | "clef" | "staff-details") { continue }
    for at, edit state in @states {
      if not applies_to_staff(element, at) { continue }
      if element.tag == "transpose" { state.transposition = read_transposition(element) }
      if element.tag == "clef" {
        state.has_percussion_clef = element.text_of("sign") == "percussion"
      }

      if element.text_of("staff-type") is some(kind) { state.is_cue_staff = kind != "regular" }
      for style in element.children {
        if style.tag is "measure-repeat" | "beat-repeat" | "slash" {
          state.is_shorthand = style.attribute("type") != "stop"
          if state.is_shorthand or @cursor.time > 0 { @staves[at].block(:shorthand) }
        }
      }
    }
  }

  meters = attributes.children.filter(element => element.tag == "time").map(read_meter)
  if meters.first() is some(first) {
    @meter = if meters.all(other => other == first) { first } else { none }
    if @cursor.time > 0 { fail Obstacle.mid_bar_meter }
  }
}

// Without a number, a clef is the first staff's, and anything else is for all of them.
fn applies_to_staff(element: Element, staff: Size) -> Bool {
  number = element.attribute("number") else return element.tag != "clef" or staff == 0
  number.to_int() == staff + 1
}

fn read_meter(time: Element) -> Meter? {
  if time.children.count(child => child.tag == "beats") != 1 { return none }
  Meter.parse(try time.text_of("beats"), try time.text_of("beat-type"))
}

fn read_transposition(transpose: Element) -> Transposition? {
  octaves = Int(try i8.of(try number_or_zero(transpose, "octave-change")))
  steps = try i8.of(try number_or_zero(transpose, "diatonic"))
  semitones = try i8.of(try whole_number(transpose.text_of("chromatic")))

  // Without <diatonic>, only whole octaves say how the notes are spelled.
  if transpose.has("double") or (not transpose.has("diatonic") and semitones % 12 != 0) {
    return none
  }

  spelled_steps = if transpose.has("diatonic") { Int(steps) } else { Int(semitones) / 12 * 7 }
  Transposition {
    steps: i16(spelled_steps + octaves * 7),
    semitones: i16(semitones + octaves * 12),
  }
}

fn Reader.read_note(edit self, note: Element) {
  number = staff_number(note) else fail Obstacle.unknown_markup
  if not (1 <= number <= @staves.size) { fail Obstacle.unknown_markup }
  staff = number - 1
  if note.has("grace") { return @staves[staff].block(:grace) }

  start = @cursor.time
  length = @cursor.pass_note(note)
  if length == 0 { fail Obstacle.bad_length }
  latest = if note.has("chord") {
    @continue_chord(staff, length)
  } else {
    @add_event(note, staff, start, @cursor.time)
  }

  fits_any_length = is_hidden_rest(note) or @staves[staff].layers[latest.layer].is_bar_rest
  if not fits_any_length and (printed_length(note) else length) != length {
    @staves[staff].block(:misprinted)
  }

  if note.has("rest") { return }
  tone = read_tone(note, @states[staff]) catch obstacle { return @staves[staff].block(obstacle) }

  edit layer = @staves[staff].layers[latest.layer]
  layer.events[layer.events.size - 1].tones.push(tone)
  if note.text_of("stem") == "up" { layer.has_up_stem = true }
  if note.text_of("stem") == "down" { layer.has_down_stem = true }
}

fn Reader.continue_chord(self, staff: Size, length: Ticks) -> Latest {
  latest = @latest else fail Obstacle.uneven_chord
  if latest.staff != staff { fail Obstacle.cross_staff }
  event = @staves[staff].layers[latest.layer].events.last() else fail Obstacle.uneven_chord
  if event.end != @cursor.time or event.end - event.start != length or event.tones.is_empty() {
    fail Obstacle.uneven_chord
  }

  latest
}

fn Reader.add_event(edit self, note: Element, staff: Size, start: Ticks, end: Ticks) -> Latest {
  id = note.text_of("voice") else "1"
  if @latest is some(latest) and latest.staff != staff {
    if @staves[latest.staff].layers[latest.layer].id == id { fail Obstacle.cross_staff }
  }

  edit layers = @staves[staff].layers
  at = layers.find_where(layer => layer.id == id) else layers.size
  if at == max_layers { fail Obstacle.crowded }
  if at == layers.size { layers.push(Layer { id }) }
  edit layer = layers[at]
  if start < layer.end { fail Obstacle.overlap }
  layer.is_bar_rest = start == 0 and may_fill_bar(note)
  layer.end = end
  if not is_hidden_rest(note) { layer.events.push(Event { start, end, tones: [] }) }

  latest = Latest { staff, layer: at }
  @latest = latest
  latest
}

// Shape notes are sung as usual. Any other head, such as a cross, may mean speaking or clapping.
const sung_heads: List<Str> = ["normal", "do", "re", "mi", "fa", "fa up", "so", "la", "ti"]

fn has_sung_head(note: Element) -> Bool { sung_heads.has(note.text_of("notehead") else "normal") }

// A note that's small or in brackets is for someone else, or for only some of the verses.
fn is_cue(note: Element) -> Bool {
  note.has("cue")
    or (note.child("type")?.attribute("size") else "full") is not ("full" | "large")
    or note.child("notehead")?.attribute("parentheses") == "yes"
}

fn is_slide(mark: Element) -> Bool {
  mark.tag is "glissando" | "slide" | "scoop" | "plop" | "doit" | "falloff"
}

table alter_shown_by(accidental: Str) -> Int? {
  "flat-flat"                     => -2
  "flat" or "natural-flat"        => -1
  "natural"                       => 0
  "sharp" or "natural-sharp"      => 1
  "double-sharp" or "sharp-sharp" => 2
  else                            => none
}

// An accidental may be printed beside the note or above it, and needn't be played back.
fn contradicts(mark: Element, written: Pitch) -> Bool {
  mark.tag is "accidental" | "accidental-mark" and alter_shown_by(mark.text) != written.alter
}

fn read_tone(note: Element, state: StaffState) -> Tone {
  if note.has("unpitched") or state.has_percussion_clef or not has_sung_head(note) {
    fail Obstacle.unpitched
  }

  if is_cue(note) or state.is_cue_staff { fail Obstacle.cue }
  if note.attribute("print-object") == "no" { fail Obstacle.hidden }
  if note.attribute("time-only") is not none { fail Obstacle.some_passes }

  written = read_pitch(note) else fail Obstacle.bad_pitch
  by = state.transposition else fail Obstacle.bad_transpose
  var tone = Tone { pitch: written.transposed(by) else fail Obstacle.bad_transpose }
  for child in note.children {
    if contradicts(child, written) { fail Obstacle.misprinted }
    if child.tag == "tie" { tone.add_tie(child) }
    if child.tag != "notations" { continue }
    for mark in child.children {
      if contradicts(mark, written) { fail Obstacle.misprinted }
      if mark.tag == "tied" { tone.add_tie(mark) }
      if is_slide(mark) or mark.children.any(is_slide) { fail Obstacle.ornament }
      if mark.tag == "ornaments" and not mark.children.is_empty() { fail Obstacle.ornament }
    }
  }

  tone
}

fn read_pitch(note: Element) -> Pitch? {
  written = try note.child("pitch")
  octave = try whole_number(written.text_of("octave"))
  Pitch.spelled(try written.text_of("step"), try number_or_zero(written, "alter"), octave)
}

fn Tone.add_tie(edit self, tie: Element) {
  if tie.attribute("type") == "start" { @ties_forward = true }
  if tie.attribute("type") == "stop" { @ties_back = true }
}

pub fn Tone.is_tied_to(self, next: Tone) -> Bool {
  @ties_forward and next.ties_back and @pitch.height() == next.pitch.height()
}
