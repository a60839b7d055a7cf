// A hymn's verses may be printed one under another, with no sign to go back between them.
import ./finding { Gap }
import ./route { Route }
import ./score { Bar }

// The choir goes back from the end of the bar `last` to the start of `first`.
pub data Stretch { first: Size, last: Size } where first <= last

// What the arranger says of them.
pub type Verses = unsaid | nobody_goes_back | sung_again(Stretch)

pub table VersesError | message: Str {
  no_such_bars        | "expected none, or two of its bars, as in 1-16"
  backward            | "the first bar comes after the last"
  ambiguous           | "those could be several different pairs of bars"
}

// `text` is the value of --verses.
pub fn read(text: Text?, bars: [Bar]) -> Verses {
  claim if succeeds { (result is :nobody_goes_back) == (text == "none") }
  claim if succeeds { (result is :unsaid) == (text is none) }
  claim if succeeds and result is :sung_again(stretch) { stretch.last < bars.size }

  range = text else return :unsaid
  if range == "none" { return :nobody_goes_back }

  // A bar's name may have a hyphen of its own.
  var pairs = List<(Size, Size)>()
  for first, start in bars {
    rest = range.strip_prefix("{start.label}-") else continue
    if bars.find_where(end => end.label == rest) is some(last) { pairs.push((first, last)) }
  }

  if pairs.is_empty() { fail VersesError.no_such_bars }
  pairs.retain(((first, last)) => first <= last)
  match pairs {
    [] => fail VersesError.backward
    [(first, last)] => :sung_again(Stretch { first, last })
    else => fail VersesError.ambiguous
  }
}

// Whether a bar has more verses than the one time that it's sung.
pub spec fn has_unsung_verse(bars: [Bar], route: Route, bar: Int) -> Bool {
  0 <= bar < bars.size and bars[bar].lyric_lines > 1 and route.bars.count(sung => sung == bar) == 1
}

// Whether a bar is sung, but not as many times as it has verses.
pub spec fn has_spare_verse(bars: [Bar], route: Route, bar: Int) -> Bool {
  0 <= bar < bars.size and 0 < route.bars.count(sung => sung == bar) < bars[bar].lyric_lines
}

// Marks where the choir would go back. This is no doubt about the route, so it cuts no step.
pub fn gaps(bars: [Bar], route: Route, said: Verses) -> List<Gap> {
  claim every bar in 0..bars.size {
    if said is not :nobody_goes_back and has_unsung_verse(bars, route, bar) {
      result.size == 1 and result[0].bar >= bar
    }
  }

  claim every bar in 0..bars.size {
    if said is :unsaid and has_spare_verse(bars, route, bar) { result.size == 1 }
  }

  claim every gap in result {
    gap.voice is none
      and (has_unsung_verse(bars, route, gap.bar)
        or (said is :unsaid and has_spare_verse(bars, route, gap.bar)))
  }

  if said is :nobody_goes_back { return [] }
  var times_sung = List.filled(bars.size, 0)
  for step, bar in route.bars {
    invariant every at, times in times_sung {
      times == route.bars[..step].count(sung => sung == at)
    }

    times_sung[bar] += 1
  }

  for bar in reverse 0..bars.size {
    if bars[bar].lyric_lines > 1 and times_sung[bar] == 1 {
      return [Gap { bar, reason: "it has several verses and is sung once, so give --verses" }]
    }
  }

  for bar in reverse 0..bars.size {
    if said is :unsaid and 0 < times_sung[bar] < bars[bar].lyric_lines {
      return [Gap { bar, reason: "it has more verses than times it's sung, so give --verses" }]
    }
  }

  []
}
