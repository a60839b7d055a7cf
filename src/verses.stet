// A hymn's verses may be printed one under another, with no sign to go back between them.
import ./finding { Gap }
import ./route { Route }
import ./score { Bar }

// Whether a bar has more verses than the one time that it's sung.
pub spec fn has_unsung_verse(bars: [Bar], route: Route, bar: Int) -> Bool {
  0 <= bar < bars.size and bars[bar].has_verses and route.bars.count(sung => sung == bar) == 1
}

// Marks where the choir would go back. This is no doubt about the route, so it cuts no step.
pub fn gaps(bars: [Bar], route: Route) -> List<Gap> {
  claim every bar in 0..bars.size {
    if has_unsung_verse(bars, route, bar) { result.size == 1 and result[0].bar >= bar }
  }

  claim every gap in result { gap.voice is none and has_unsung_verse(bars, route, gap.bar) }

  var times_sung = List.filled(bars.size, 0)
  for step, bar in route.bars {
    invariant every at, times in times_sung {
      times == route.bars[..step].count(sung => sung == at)
    }

    times_sung[bar] += 1
  }

  for bar in reverse 0..bars.size {
    if bars[bar].has_verses and times_sung[bar] == 1 {
      return [Gap { bar, reason: "it has several verses and is sung once, so give --verses" }]
    }
  }

  []
}
