// Reads what a direction says about jumps, from its playback settings, its words and its symbols.
import ./tree { Element }
import ./words { Harmless, Words, wording }

// Segnos and codas may have names, which tell several apart. One without a name has "". Only
// --verses names a bar.
pub type Target = top | segno(Text) | bar(Size)
pub type Until = fine | coda | unsaid
pub data Jump { target: Target, until: Until = :unsaid, with_repeats: Bool = false }

pub type Direction =
  | jump(Jump)
  | fine
  | to_coda(Text)
  | segno(Text)
  | coda(Text)
  | coda_symbol  // By itself, this marks either end of the skip to the coda.
  | heading      // A section's name, which may also be an order to go there.
  | unclear      // This is about the order, and can't be followed.
  | unknown      // This may mean anything.

// The wording that says something, or none if a sign or a playback setting says it.
pub type Source = Text?

pub data Reading { direction: Direction, source: Source = none }

// The text and the symbols that one element prints.
data Caption { text: Text, words: Words, has_segno_mark: Bool, has_coda_mark: Bool }

fn Caption.of(element: Element) -> Caption {
  var marks = List<read Element>()
  for child in element.children {
    if child.tag == "direction-type" {
      for mark in child.children { marks.push(mark) }
    } else {
      marks.push(child)
    }
  }

  text = marks.filter_map(text_in).join(" ")
  Caption {
    words: Words.of(text),
    text,
    has_segno_mark: has_symbol(marks, "segno"),
    has_coda_mark: has_symbol(marks, "coda"),
  }
}

fn Caption.has_segno(self) -> Bool { @has_segno_mark or @text.contains("𝄋") }

fn Caption.has_coda(self) -> Bool { @has_coda_mark or @text.contains("𝄌") }

fn Caption.starts_jump(self) -> Bool { @words.start_with(da_capo) or @words.start_with(dal_segno) }

// A tail is an "al Coda" or an "al Fine" that's a direction by itself.
fn Caption.as_tail(self) -> Until? {
  if @words.are("al fine") { return :fine }
  if @words.are("al coda") or (@words.are("al") and @has_coda()) { :coda } else { none }
}

// What one bar says of a D.C. or a D.S. Its tails belong to its jump, if it has one.
pub type JumpWords { has_jump: Bool = false, tails: Map<Until, Text> = Map() }

pub fn JumpWords.new() -> JumpWords { JumpWords {} }

// A tail is quoted with each jump in its bar, so one that's padded out beyond this is put plainly.
const max_tail_bytes = 200

pub fn JumpWords.add(edit self, element: Element) {
  caption = Caption.of(element)
  if caption.as_tail() is some(until) {
    typed = if caption.has_coda_mark { "{caption.text} 𝄌" } else { caption.text }
    _ = @tails.get_or_insert(
      until,
      if typed.size > max_tail_bytes { "al {until.name}" } else { typed },
    )
  } else if caption.starts_jump()
      or read_sound(element, caption.words).any(setting => setting is :jump(_)) {
    @has_jump = true
  }
}

// Whether it's a tail that's read with the bar's jump. If so, it isn't the To Coda or the Fine that
// it speaks of.
fn JumpWords.owns(self, caption: Caption) -> Bool { @has_jump and caption.as_tail() is not none }

// Adds the tails that a jump's caption doesn't have already.
fn JumpWords.complete(self, take caption: Caption) -> Caption {
  own_size = caption.text.size
  for until, tail in @tails {
    if until != until_in(caption.words) { caption.text.add(" {tail}") }
  }

  if caption.text.size > own_size { caption.words = Words.of(caption.text) }
  caption
}

pub fn may_hold_signs(element: Element) -> Bool {
  element.tag is "direction" | "sound" | "barline" | "attributes"
}

// `element` is one that may hold signs, and `bar` has had all those of its bar added.
pub fn read(
  element: Element,
  harmless: Harmless = Harmless.of([]),
  bar: JumpWords = JumpWords(),
) -> List<Reading> {
  caption = Caption.of(element)
  printed = read_printed(caption, harmless, bar) + read_unknown_kinds(element)
  reconcile(read_played(element, caption, bar), printed)
}

// Tails complete a jump's words, and no others.
fn read_printed(caption: Caption, harmless: Harmless, bar: JumpWords) -> List<Reading> {
  if bar.owns(caption) { return [] }
  if caption.starts_jump() { bar.complete(caption).read(harmless) } else { caption.read(harmless) }
}

fn Caption.read(self, harmless: Harmless) -> List<Reading> {
  // Unclear words may change what a symbol beside them means, but harmless ones don't.
  var said = read_words(@words)
  if said is some([:unclear]) and harmless.has(@text) { said = none }

  has_sign = @has_segno() or @has_coda()
  (said else read_symbols(self)).map(direction => {
    is_worded = not has_sign or direction is :heading | :unclear | :unknown
    Reading { direction, source: if is_worded { wording(@text) } else { none } }
  })
}

// Marks such as pictures, which may mean anything.
fn read_unknown_kinds(element: Element) -> List<Reading> {
  count = element.children.count(child => {
    child.tag == "direction-type" and not child.children.all(is_known)
  })

  List.filled(count, Reading { direction: :unknown })
}

// Tails complete a jump's playback setting, whatever is printed with it.
fn read_played(element: Element, take caption: Caption, bar: JumpWords) -> List<Direction> {
  is_tail = bar.owns(caption)
  var played = read_sound(element, bar.complete(caption).words)
  if is_tail {
    played.retain(setting => setting is not (:to_coda(_) | :fine))
  }

  played
}

// The playback settings are followed, but the choir has only what's printed. So anything there that
// they don't account for is unknown.
fn reconcile(played: [Direction], take printed: List<Reading>) -> List<Reading> {
  if played.is_empty() { return printed }
  printed.retain(reading => not played.any(setting => agrees(reading.direction, setting)))
  for edit reading in printed {
    if reading.direction is not :heading { reading.direction = :unknown }
  }

  played.map(direction => Reading { direction }) + printed
}

// Adds the words on a note, and the signs of the score's own making, which may mean anything.
pub fn add_unknown_marks(edit unknown: Set<Source>, note: Element) {
  for child in note.children {
    if child.tag != "notations" { continue }
    for mark in child.children {
      add_if_unknown(edit unknown, mark)
      for inner in mark.children { add_if_unknown(edit unknown, inner) }
    }
  }
}

fn add_if_unknown(edit unknown: Set<Source>, mark: Element) {
  if not mark.tag.starts_with("other-") { return }
  if mark.attribute("smufl") is not none { unknown.add(none) }
  if not Words.of(mark.text).are_performance_marks() { unknown.add(wording(mark.text)) }
}

fn agrees(printed: Direction, played: Direction) -> Bool {
  match (printed, played) {
    (:jump(one), :jump(other)) => (one.target is :top) == (other.target is :top)
    (:segno(_), :jump(jump)) => jump.target is not :top
    (:fine, :fine) | (:segno(_), :segno(_)) | (:to_coda(_), :to_coda(_)) => true
    (:coda_symbol, :coda(_)) | (:coda_symbol, :to_coda(_)) => true
    else => false
  }
}

fn text_in(mark: Element) -> Text? {
  match mark.tag {
    "words" | "other-direction" | "directive" => mark.text
    "rehearsal" if not is_rehearsal_label(mark.text) => mark.text
    "dynamics" => try mark.text_of("other-dynamics")
    else => none
  }
}

// Such as 17, B, B2 or BB. But 2x and x2 count the passes.
fn is_rehearsal_label(text: Str) -> Bool {
  letters = text.trim_chars(ascii_set("0123456789"))
  if letters is "x" | "X" and letters != text { return false }
  letters.bytes.all(letter => letter.is_letter() and letter == letters[0])
}

// Whether it's read here, or is known to leave the notes alone. A pitch already includes an 8va
// line.
fn is_known(mark: Element) -> Bool {
  match mark.tag {
    "words" | "rehearsal" | "segno" | "coda" | "dynamics" | "wedge" | "metronome" | "dashes"
      | "bracket" | "pedal" | "octave-shift" | "eyeglasses" | "staff-divide" => true
    "other-direction" => mark.attribute("smufl") is none
    "symbol" =>
      mark.text is "segno" | "coda" or ["met", "dynamic"].any(kind => mark.text.starts_with(kind))
    else => false
  }
}

fn read_symbols(caption: Caption) -> List<Direction> {
  words = caption.words
  var found = List<Direction>()
  if caption.has_segno() { found.push(:segno("")) }
  if caption.has_coda() {
    if words.are("to") or words.are("al") { return found + [:to_coda("")] }
    found.push(:coda_symbol)
  }

  if words.are_heading() {
    found.push(:heading)
  } else if not words.are_performance_marks() {
    found.push(:unknown)
  }

  found
}

fn has_symbol(marks: [read Element], name: Str) -> Bool {
  marks.any(mark => mark.tag == name or (mark.tag == "symbol" and mark.text == name))
}

const da_capo: List<Str> = ["d c", "dc", "da capo"]
const dal_segno: List<Str> = ["d s", "ds", "dal segno"]

const with_repeats: List<Str> = [
  "con rep", "con repetizione", "con ripetizione", "with repeat", "with repeats",
]

// What else may follow a D.C. or a D.S.
const jump_details: List<Str> = [
  "al fine", "al coda", "e poi la coda", "e poi coda", "al", "senza rep", "senza repetizione",
  "senza ripetizione", "senza replica", "no repeat", "no repeats", "without repeat",
  "without repeats",
]

fn until_in(words: Words) -> Until {
  if words.mention(["coda"]) {
    :coda
  } else if words.mention(["fine"]) {
    :fine
  } else if words.mention(["al"]) {
    :coda  // A symbol follows, and isn't among the words.
  } else {
    :unsaid
  }
}

fn jump_to(target: Target, words: Words) -> Direction {
  :jump(Jump { target, until: until_in(words), with_repeats: words.mention(with_repeats) })
}

fn read_sound(element: Element, words: Words) -> List<Direction> {
  sound = element.child("sound") else element
  var found = List<Direction>()
  for (name, value) in sound.attributes {
    match name {
      "dacapo" if value != "no" => found.push(jump_to(:top, words))
      "dalsegno" => found.push(jump_to(:segno(value), words))
      "fine" if value != "no" => found.push(:fine)
      "tocoda" => found.push(:to_coda(value))
      "segno" => found.push(:segno(value))
      "coda" => found.push(:coda(value))
      else => {}
    }
  }

  if not found.is_empty() and sound.attribute("time-only") is not none { [:unclear] } else { found }
}

// Words that suggest a change to what's sung, or to its order.
const warning_phrases: List<Str> = [
  "coda", "segno", "repeat", "go to", "back to", "cut to", "skip to", "only", "tacet", "ossia",
]

// Returns none if the words don't speak of the order.
fn read_words(words: Words) -> List<Direction>? {
  if words.start_with(da_capo) { return read_jump(:top, words, words.without(da_capo)) }
  if words.start_with(dal_segno) {
    return read_jump(:segno(""), words, words.without(dal_segno))
  }

  if words.are("fine") { return [:fine] }
  if words.are("to coda") or words.are("al coda") { return [:to_coda("")] }
  if words.are("coda") { return [:coda_symbol] }

  // "Hum on the D.S." and "no D.C." aren't jumps.
  if words.mention(warning_phrases + da_capo + dal_segno) { [:unclear] } else { none }
}

fn read_jump(target: Target, words: Words, details: Words) -> List<Direction> {
  rest = details.without(with_repeats + jump_details)
  if rest.mention(warning_phrases) { return [:unclear] }
  if rest.are("") { [jump_to(target, words)] } else { [jump_to(target, words), :unknown] }
}
