// A hymn's verses may be printed one under another, with no sign to go back between them. This
// counts them, reads what --verses says of them, and marks those that the order has no room for.
import ./finding { Gap }
import ./meter { Ticks }
import ./notation
import ./route { Route }
import ./score { Bar }
import ./timeline { Timeline, for_each_bar }
import ./tree { Element }

// The choir goes back from the end of the bar `last` to the start of `first`.
pub data Stretch { first: Size, last: Size } where first <= last

// What the arranger says of them.
pub type Verses = unsaid | nobody_goes_back | sung_again(Stretch)

pub table VersesError | message: Str {
  no_such_bars        | "expected none, or two of its bars, as in 1-16"
  backward            | "the first bar comes after the last"
  ambiguous           | "those could be several different pairs of bars"
}

// `text` is the value of --verses.
pub fn read(text: Text?, bars: [Bar]) -> Verses {
  claim if succeeds { (result is :nobody_goes_back) == (text == "none") }
  claim if succeeds { (result is :unsaid) == (text is none) }
  claim if succeeds and result is :sung_again(stretch) { stretch.last < bars.size }

  range = text else return :unsaid
  if range == "none" { return :nobody_goes_back }

  // A bar's name may have a hyphen of its own.
  var pairs = List<(Size, Size)>()
  for first, start in bars {
    rest = range.strip_prefix("{start.label}-") else continue
    if bars.find_where(end => end.label == rest) is some(last) { pairs.push((first, last)) }
  }

  if pairs.is_empty() { fail VersesError.no_such_bars }
  pairs.retain(((first, last)) => first <= last)
  match pairs {
    [] => fail VersesError.backward
    [(first, last)] => :sung_again(Stretch { first, last })
    else => fail VersesError.ambiguous
  }
}

// For each of a part's bars, the most lines of lyrics under notes that start together on one staff.
pub fn count_lines(part: Element) -> List<Size> {
  var counts = List<Size>()
  for_each_bar(part, (_, measure, timeline) => counts.push(most_lines(measure, timeline)))
  counts
}

// Lines under one note all count, so `earlier` says how many there already have this number.
data LyricLine { number: Text, earlier: Int }

fn most_lines(measure: Element, timeline: Timeline) -> Size {
  var lines_by_place = Map<(Int?, Ticks), Set<LyricLine>>()
  for index, note in measure.children {
    if note.has("rest") or not note.has("lyric") { continue }
    place = (notation.staff_number(note), timeline.starts[index])
    lines_by_place.get_or_insert(place, Set()).extend(lines_under(note))
  }

  lines_by_place.map((_, lines) => lines.size).max() else 0
}

// A line with no number goes by its place.
fn lines_under(note: Element) -> List<LyricLine> {
  var lines = List<LyricLine>(), counts = Map<Text, Int>()
  for lyric in note.children {
    if not is_lyric(lyric) { continue }
    number: Text = if lyric.attribute("number") is some(given) { given } else { "{lines.size + 1}" }
    lines.push(LyricLine { number, earlier: counts.get(number) else 0 })
    counts.increment(number)
  }

  lines
}

// Some programs leave an empty <lyric> where a syllable was deleted.
fn is_lyric(element: Element) -> Bool {
  element.tag == "lyric" and element.children.any(child => {
    child.tag is "extend" | "humming" | "laughing"
      or (child.tag == "text" and not child.text.is_blank())
  })
}

// Each bar keeps the highest count of any part. Nothing else marks a skipped part that's too long,
// so its extra bars count as the last.
pub fn add_lines(edit bars: List<Bar>, counts: [Size]) {
  for at, lines in counts {
    edit bar = bars[min(at, bars.size - 1)]
    bar.lyric_lines = max(bar.lyric_lines, lines)
  }
}

// Whether a bar has more verses than the one time that it's sung.
pub spec fn has_unsung_verse(bars: [Bar], route: Route, bar: Int) -> Bool {
  0 <= bar < bars.size and bars[bar].lyric_lines > 1 and route.bars.count(sung => sung == bar) == 1
}

// Whether a bar is sung, but not as many times as it has verses.
pub spec fn has_spare_verse(bars: [Bar], route: Route, bar: Int) -> Bool {
  0 <= bar < bars.size and 0 < route.bars.count(sung => sung == bar) < bars[bar].lyric_lines
}

// Marks where the choir would go back. This is no doubt about the route, so it cuts no step.
pub fn gaps(bars: [Bar], route: Route, said: Verses) -> List<Gap> {
  claim every bar in 0..bars.size {
    if said is not :nobody_goes_back and has_unsung_verse(bars, route, bar) {
      result.size == 1 and result[0].bar >= bar
    }
  }

  claim every bar in 0..bars.size {
    if said is :unsaid and has_spare_verse(bars, route, bar) { result.size == 1 }
  }

  claim every gap in result {
    gap.voice is none
      and (has_unsung_verse(bars, route, gap.bar)
        or (said is :unsaid and has_spare_verse(bars, route, gap.bar)))
  }

  if said is :nobody_goes_back { return [] }
  var times_sung = List.filled(bars.size, 0)
  for step, bar in route.bars {
    invariant every at, times in times_sung {
      times == route.bars[..step].count(sung => sung == at)
    }

    times_sung[bar] += 1
  }

  for bar in reverse 0..bars.size {
    if bars[bar].lyric_lines > 1 and times_sung[bar] == 1 {
      return [Gap { bar, reason: "it has several verses and is sung once, so give --verses" }]
    }
  }

  for bar in reverse 0..bars.size {
    if said is :unsaid and 0 < times_sung[bar] < bars[bar].lyric_lines {
      return [Gap { bar, reason: "it has more verses than times it's sung, so give --verses" }]
    }
  }

  []
}
