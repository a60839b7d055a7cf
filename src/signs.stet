// Reads the signs that decide the order of the bars. They're often written in only one part, so
// those of all the parts are put together.
import ./tree { Element }

// A repeat that claims more passes than this is more likely a slip than a litany.
pub type Pass = Int where 1 <= it <= 32

pub data Repeat { passes: Pass = 2, is_taken_after_jump: Bool = false }

pub data Signs {
  opens_repeat: Bool = false,
  closes_repeat: Repeat? = none,
  ending: List<Pass>? = none,  // The numbers on a bracket that starts here.
  has_unclear_repeat: Bool = false,
  has_double_bar: Bool = false,
  has_final_bar: Bool = false,
}

pub fn read(root: Element, bar_count: Size) -> List<Signs> {
  var signs = List.filled(bar_count, Signs {})
  for part in root.children {
    if part.tag != "part" { continue }
    if part.children.count(measure => measure.tag == "measure") != bar_count { continue }

    var at = 0
    for measure in part.children {
      if measure.tag != "measure" { continue }
      read_bar(edit signs, at, measure)
      at += 1
    }
  }

  signs
}

fn read_bar(edit signs: List<Signs>, at: Size, measure: Element) {
  for element in measure.children {
    if element.tag == "barline" { read_barline(edit signs, at, element) }
  }
}

fn read_barline(edit signs: List<Signs>, at: Size, barline: Element) {
  location = barline.attribute("location") else "right"
  if location is not ("left" | "right") {
    if barline.has("repeat") or barline.has("ending") { signs[at].has_unclear_repeat = true }
    return
  }

  // A barline lies between two bars, and may be written in either.
  next = if location == "left" { at } else { at + 1 }
  if edit signs.get(next - 1) is some(before) {
    if barline.text_of("bar-style") == "light-light" { before.has_double_bar = true }
    if barline.text_of("bar-style") == "light-heavy" { before.has_final_bar = true }
  }

  for element in barline.children {
    if element.tag == "ending" and element.attribute("type") == "start" {
      signs[at].start_ending(element.attribute("number") else "")
    }

    if element.tag != "repeat" { continue }
    direction = element.attribute("direction")
    if direction == "forward" and next < signs.size {
      signs[next].opens_repeat = true
    } else if direction == "backward" and next > 0 {
      signs[next - 1].close_repeat(element)
    } else {
      signs[at].has_unclear_repeat = true
    }
  }
}

fn Signs.close_repeat(edit self, repeat: Element) {
  var merged = @closes_repeat else Repeat {}
  if repeat.attribute("after-jump") == "yes" { merged.is_taken_after_jump = true }
  if repeat.attribute("times") is some(times) {
    // Programs disagree on what "once" means.
    if read_pass(times) is some(passes) and passes > 1 {
      merged.passes = max(merged.passes, passes)
    } else {
      @has_unclear_repeat = true
    }
  }

  @closes_repeat = merged
}

fn read_pass(text: Str) -> Pass? { Pass.of(try text.to_int()) }

fn Signs.start_ending(edit self, numbers: Str) {
  words = numbers.split_in(ascii_set(", .")).filter(word => not word.is_empty())
  passes = words.filter_map(word => read_pass(word)).sorted()
  disagrees = @ending is some(earlier) and earlier != passes
  if passes.is_empty() or passes.size != words.size or disagrees { @has_unclear_repeat = true }
  @ending = passes
}
