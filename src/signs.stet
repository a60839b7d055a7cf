// Reads the signs that decide the order of the bars. They're often written in only one part, so
// those of all the parts are put together.
import ./directions { Jump, JumpWords, Reading, Source }
import ./layout { Layout, Location, Position }
import ./meter { Ticks }
import ./timeline { Timeline, for_each_bar }
import ./tree { Element }
import ./verses { Stretch, Verses }
import ./words { Harmless, Words, wording }

// A repeat that claims more passes than this is more likely a slip than a litany.
pub type Pass = Int where 1 <= it <= 32

pub data Repeat { passes: Pass = 2, is_taken_after_jump: Bool = false }

pub data Signs {
  opens_repeat: Bool = false,
  closes_repeat: Repeat? = none,
  ending: List<Pass>? = none,  // The numbers on a bracket that starts here.
  ends_bracket: Bool = false,
  has_unclear_repeat: Bool = false,
  has_double_bar: Bool = false,
  has_final_bar: Bool = false,

  // The choir arrives at these as the bar starts.
  segno: Text? = none,
  coda: Text? = none,
  starts_verse: Bool = false,

  // It acts on these as the bar ends.
  jump: Jump? = none,
  to_coda: Text? = none,
  has_fine: Bool = false,

  headings: Set<Source> = Set(),
  unclear: Set<Source> = Set(),  // These are about the order, and can't be followed.
  unknown: Set<Source> = Set(),  // These may mean anything.
}

pub fn Signs.has_unclear_direction(self) -> Bool { not @unclear.is_empty() }

pub fn Signs.has_unknown_words(self) -> Bool { not @unknown.is_empty() }

// A final barline that's only part of a :| or a Fine doesn't stop the choir from singing on.
pub fn Signs.ends_piece(self) -> Bool {
  @has_final_bar and @closes_repeat is none and not @has_fine
}

// Whether a sign sets this bar apart from the next, so that a bar could be split there.
pub fn has_sign_after(signs: [Signs], at: Size) -> Bool {
  here = signs[at]
  if here.closes_repeat is not none or here.has_double_bar or here.has_final_bar { return true }
  if here.jump is not none or here.to_coda is not none or here.has_fine { return true }
  next = signs.get(at + 1) else return true
  if next.opens_repeat or next.ending is not none { return true }
  next.segno is not none or next.coda is not none or next.starts_verse
}

pub fn read(
  root: Element,
  bar_count: Size,
  harmless: Harmless = Harmless.of([]),
  verses: Verses = :unsaid,
) -> List<Signs> {
  require bar_count > 0
  claim result.size == bar_count
  claim if verses is :sung_again(stretch) { leads_back(result, stretch) }

  var surveys = List.filled(bar_count, Survey {})
  for part in root.children {
    if part.tag == "part" and count_bars(part) == bar_count { survey_part(edit surveys, part) }
  }

  var signs = List.filled(bar_count, Signs {})
  for part in root.children {
    if part.tag == "part" and count_bars(part) == bar_count {
      read_part(edit signs, part, surveys, harmless)
    }
  }

  if verses is :sung_again(stretch) { add_verses(edit signs, stretch) }
  doubt_headings(edit signs)
  doubt_loose_brackets(edit signs)

  // A part of another length may have its signs in the wrong bars. They aren't followed, but one
  // that the other parts lack puts the order in doubt.
  for part in root.children {
    if part.tag != "part" or count_bars(part) == bar_count { continue }
    var own = List.filled(count_bars(part), Signs {})
    var own_surveys = List.filled(own.size, Survey {})
    survey_part(edit own_surveys, part)
    read_part(edit own, part, own_surveys, harmless)
    doubt_headings(edit own)
    for at, here in own {
      edit known = signs[min(at, bar_count - 1)]
      if here.has_sign_missing_from(known) { known.unclear.add(none) }
      known.unclear.add_all(here.unclear)
      known.unknown.add_all(here.unknown)
    }
  }

  for edit here in signs { here.dismiss(harmless) }
  signs
}

fn Signs.dismiss(edit self, harmless: Harmless) {
  // The doubts that harmless words cause go. All others stay, and so does every sign.
  claim identical(self, Signs { ..old self, unclear: @unclear, unknown: @unknown })
  claim every source: Source {
    if is_harmless(source, harmless) returns goes {
      @unclear.has(source) == ((old @unclear).has(source) and not goes)
        and @unknown.has(source) == ((old @unknown).has(source) and not goes)
    }
  }

  @unclear.retain(source => not is_harmless(source, harmless))
  @unknown.retain(source => not is_harmless(source, harmless))
}

fn is_harmless(source: Source, harmless: Harmless) -> Bool {
  source is some(words) and harmless.has(words)
}

pub spec fn leads_back(signs: [Signs], stretch: Stretch) -> Bool {
  stretch.last < signs.size
    and signs[stretch.last].jump is some(jump)
    and jump.target is :bar(first)
    and first == stretch.first
}

// This is a "D.S. con rep.", whose segno can't be mistaken for one of the score's own.
fn add_verses(edit signs: List<Signs>, stretch: Stretch) {
  signs[stretch.first].starts_verse = true
  segno = signs[stretch.first].segno
  edit end = signs[stretch.last]
  if end.jump is some(written) and not (written.target is :segno(name) and segno == name) {
    end.unclear.add(none)
  }

  end.jump = Jump {
    target: :bar(stretch.first),
    until: end.jump?.until else :unsaid,
    with_repeats: true,
  }
}

// In a section's last bar, "Refrain" is less likely a heading than an order to go there.
fn doubt_headings(edit signs: List<Signs>) {
  for at in 0..signs.size {
    if not has_sign_after(signs, at) { continue }
    edit here = signs[at]
    here.unknown.add_all(here.headings)
  }
}

// A bracket that ends, and never started, belongs to an ending that can't be followed.
fn doubt_loose_brackets(edit signs: List<Signs>) {
  var has_started = false
  for edit here in signs {
    if here.ending is not none { has_started = true }
    if here.ends_bracket and not has_started { here.has_unclear_repeat = true }
    if here.closes_repeat is not none { has_started = false }
  }
}

fn Signs.has_sign_missing_from(self, other: Signs) -> Bool {
  @has_unclear_repeat
    or (@opens_repeat and not other.opens_repeat)
    or (@closes_repeat is not none and other.closes_repeat is none)
    or (@ending is not none and other.ending is none)
    or (@segno is not none and other.segno is none)
    or (@coda is not none and other.coda is none)
    or (@jump is not none and other.jump is none)
    or (@to_coda is not none and other.to_coda is none)
    or (@has_fine and not other.has_fine)
}

fn count_bars(part: Element) -> Size { part.children.count(measure => measure.tag == "measure") }

// What has to be known of a bar, from all the parts, before any part's signs in it can be read.
data Survey {
  inner_barline: Ticks? = none,  // This is the last, if several are printed inside the bar.
  jump_words: JumpWords = JumpWords(),
}

fn survey_part(edit surveys: List<Survey>, part: Element) {
  for_each_bar(part, (at, measure, timeline) => surveys[at].add(measure, timeline))
}

fn Survey.add(edit self, measure: Element, timeline: Timeline) {
  if layout.last_inner_barline(measure, timeline) is some(time) {
    @inner_barline = max(time, @inner_barline else 0)
  }

  for element in measure.children {
    if directions.may_hold_signs(element) { @jump_words.add(element) }
  }
}

fn read_part(edit signs: List<Signs>, part: Element, surveys: [Survey], harmless: Harmless) {
  for_each_bar(part, (at, measure, timeline) => {
    read_bar(edit signs, at, measure, timeline, surveys[at], harmless)
  })
}

fn read_bar(
  edit signs: List<Signs>,
  at: Size,
  measure: Element,
  timeline: Timeline,
  survey: Survey,
  harmless: Harmless,
) {
  for element in measure.children {
    directions.add_unknown_marks(edit signs[at].unknown, element)
  }

  if not measure.children.any(directions.may_hold_signs) { return }

  bar = Layout(measure, timeline)
  for index, element in measure.children {
    if not directions.may_hold_signs(element) { continue }
    if element.tag == "barline" {
      read_barline(edit signs, at, element, bar.barline_location(index))
    }

    if (element.child("sound") else element).attribute("forward-repeat") == "yes" {
      open_repeat(edit signs, at, bar.position(index))
    }

    for reading in directions.read(element, harmless, survey.jump_words) {
      // Words are shifted to make them fit, so only a symbol's offset says where it applies.
      is_symbol = reading.direction is :segno(_) | :coda(_) | :coda_symbol
      offset = if is_symbol { layout.offset_of(element) else 0 } else { 0 }
      is_held_back = survey.inner_barline is some(time) and bar.is_held_back(index, offset, time)
      add_direction(edit signs, at, reading, bar.position(index, offset), is_held_back)
    }
  }
}

// A sign that the choir leaves from is often attached to the start of its bar, or its last note.
// But it's held back from the bar's end if a barline lies on the way, where the choir may leave.
fn add_direction(
  edit signs: List<Signs>,
  at: Size,
  reading: Reading,
  position: Position,
  is_held_back: Bool,
) {
  can_leave = position is not :middle and not is_held_back
  arrival = if position is :end { at + 1 } else { at }
  can_arrive = position is :start | :end and arrival < signs.size
  match reading.direction {
    :fine if not is_held_back => signs[at].has_fine = true
    :jump(jump) if can_leave => signs[at].add_jump(jump)
    :to_coda(name) if can_leave => add_name(edit signs[at].to_coda, name)
    :segno(name) if can_arrive => add_name(edit signs[arrival].segno, name)
    :coda(name) if can_arrive => add_name(edit signs[arrival].coda, name)
    :coda_symbol if position is :start => add_name(edit signs[at].coda, "")
    :coda_symbol if can_leave => add_name(edit signs[at].to_coda, "")
    :heading if position is :start => signs[at].headings.add(reading.source)
    :heading | :unknown => signs[at].unknown.add(reading.source)
    else => signs[at].unclear.add(reading.source)
  }
}

fn open_repeat(edit signs: List<Signs>, at: Size, position: Position) {
  match position {
    :start => signs[at].opens_repeat = true
    :end if at + 1 < signs.size => signs[at + 1].opens_repeat = true
    else => signs[at].has_unclear_repeat = true
  }
}

fn add_name(edit known: Text?, name: Str) {
  if known is none or not name.is_empty() { known = name }
}

// One jump may be written several times: in each part, or as words and for playback.
fn Signs.add_jump(edit self, jump: Jump) {
  var merged = @jump else jump
  if (merged.target is :top) != (jump.target is :top) { @unclear.add(none) }
  if merged.target == :segno("") { merged.target = jump.target }
  if merged.until is :unsaid { merged.until = jump.until }
  if jump.with_repeats { merged.with_repeats = true }
  @jump = merged
}

fn read_barline(edit signs: List<Signs>, at: Size, barline: Element, location: Location) {
  if location is :middle {
    if barline.has("repeat") or barline.has("ending") { signs[at].has_unclear_repeat = true }
    return
  }

  // A barline lies between two bars, and may be written in either.
  next = if location is :left { at } else { at + 1 }
  if edit signs.get(next - 1) is some(before) {
    if barline.text_of("bar-style") == "light-light" { before.has_double_bar = true }
    if barline.text_of("bar-style") == "light-heavy" { before.has_final_bar = true }
  }

  for element in barline.children {
    if element.tag == "ending" and element.attribute("type") == "start" {
      signs[at].start_ending(element.attribute("number") else "", element.text)
    } else if element.tag == "ending" {
      signs[max(next - 1, 0)].ends_bracket = true
    }

    if element.tag != "repeat" { continue }
    direction = element.attribute("direction")
    if direction == "forward" and next < signs.size {
      signs[next].opens_repeat = true
    } else if direction == "backward" and next > 0 {
      signs[next - 1].close_repeat(element)
    } else {
      signs[at].has_unclear_repeat = true
    }
  }
}

fn Signs.close_repeat(edit self, repeat: Element) {
  var merged = @closes_repeat else Repeat {}
  if repeat.attribute("after-jump") == "yes" { merged.is_taken_after_jump = true }
  if repeat.attribute("times") is some(times) {
    // Programs disagree on what "once" means.
    if read_pass(times) is some(passes) and passes > 1 {
      merged.passes = max(merged.passes, passes)
    } else {
      @has_unclear_repeat = true
    }
  }

  @closes_repeat = merged
}

fn read_pass(text: Str) -> Pass? { Pass.of(try text.to_int()) }

// `numbers` are for playback. If the bracket has a `label`, that's what the choir sees.
fn Signs.start_ending(edit self, numbers: Str, label: Str) {
  words = numbers.split_in(ascii_set(", .")).filter(word => not word.is_empty())
  passes = words.filter_map(word => read_pass(word)).sorted()
  disagrees = @ending is some(earlier) and earlier != passes
  if passes.is_empty() or passes.size != words.size or disagrees { @has_unclear_repeat = true }
  if not is_label_for(label, passes) { @unknown.add(wording(label)) }
  @ending = passes
}

// Whether it lists just these passes, or gives them as a range, or says nothing of the order.
fn is_label_for(label: Str, passes: [Pass]) -> Bool {
  words = Words.of(label)
  if words.are_performance_marks() or words.are(passes.map(pass => "{pass}").join(" ")) {
    return true
  }

  first = passes.first() else return false
  (label.contains("-") or label.contains("–")) and words.are("{first} {first + passes.size - 1}")
}
