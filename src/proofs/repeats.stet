// The terms that the proof of repeats.unfold is made of.
part of repeats

spec fn Unfolded.follows(self, signs: [Signs]) -> Bool {
  follows_repeats(signs, @route.cuts, @route.bars)
    and follows_repeats(signs, @route.cuts, @after_jump)
}

// Whether it's `earlier` with more bars sung.
spec fn Unfolded.extends(self, earlier: Unfolded) -> Bool {
  identical(@route.cuts, earlier.route.cuts)
    and @route.doubts == earlier.route.doubts
    and earlier.route.bars.is_prefix_of(@route.bars)
    and every bar in earlier.route.bars {
      if goes_back_from(earlier.route.bars, bar) { goes_back_from(@route.bars, bar) }
    }
}

spec fn Unfolded.is_at(self, bar: Int) -> Bool {
  ends_at(@route.bars, bar) and ends_at(@after_jump, bar)
}

spec fn ends_at(bars: [Size], bar: Int) -> Bool { bars.size > 0 and bars[bars.size - 1] == bar }

spec fn leads_to(signs: [Signs], cuts: Set<Size>, bars: [Size], next: Size) -> Bool {
  bars.size == 0 or may_follow(signs, cuts, bars[bars.size - 1], next)
}

spec fn has_no_close(signs: [Signs], from: Int, until: Int) -> Bool {
  0 <= from
    and until <= signs.size
    and every bar in from..until { signs[bar].closes_repeat is none }
}

// Whether `first` is where a :| in the bar `last` would go back to.
spec fn starts_repeat(signs: [Signs], first: Size, last: Int) -> Bool {
  first < signs.size
    and (first == 0 or signs[first].opens_repeat)
    and has_no_open(signs, first + 1, last + 1)
    and has_no_close(signs, first, last)
}

// Whether it's one of a row of endings that starts at the bar `at`.
spec fn Ending.fits(self, signs: [Signs], at: Int) -> Bool {
  0 <= at <= @first <= @last < signs.size
    and (@first == at or signs[@first - 1].closes_repeat is not none)
    and signs[@last].closes_repeat is not none
    and has_no_close(signs, @first, @last)
    and has_no_open(signs, at + 1, @last + 1)
}

// Whether the bars from `at` to `next` are these endings, and nothing else.
spec fn are_row(endings: [Ending], signs: [Signs], at: Int, next: Int) -> Bool {
  0 <= at < next <= signs.size
    and signs[at].ending is not none
    and signs[next - 1].closes_repeat is not none
    and has_no_open(signs, at + 1, next)
    and (every ending in endings { ending.fits(signs, at) })
    and (every bar in at..next { not signs[bar].has_unclear_repeat })
    and every bar in at..next {
      if signs[bar].closes_repeat is not none {
        any ending in endings { ending.last == bar }
      }
    }
}

spec fn Endings.fit(self, signs: [Signs], at: Int) -> Bool {
  are_row(@by_pass, signs, at, @last_ending)
}
