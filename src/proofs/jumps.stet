// The terms that the proof of jumps.unfold is made of.
part of jumps

// Whether each sign in a bar is still in `unused`, or has been acted on. `next` is the bar that the
// choir is about to sing.
spec fn is_accounted_for(
  signs: [Signs],
  unused: [Signs],
  route: Route,
  next: Size?,
  bar: Size,
) -> Bool {
  if bar >= signs.size or bar >= unused.size { return false }
  here = signs[bar]
  left = unused[bar]
  is_given_up = is_doubted(route.doubts, bar) and route.cuts.has(bar)
  is_being_entered =
    next == bar and route.bars.last() is some(last) and is_skip_to_coda(signs, last, bar)
  left.has_fine == here.has_fine
    and left.has_unclear_direction() == here.has_unclear_direction()
    and left.has_unknown_words() == here.has_unknown_words()
    and (here.jump is none
      or left.jump is not none
      or takes_jump(signs, route.bars, bar)
      or is_given_up)
    and (here.coda is none
      or left.coda is not none
      or skips_to_coda(signs, route.bars, bar)
      or is_being_entered)
}

spec fn doubts_leftover(route: Route, unused: [Signs], bar: Size) -> Bool {
  if bar >= unused.size { return false }
  here = unused[bar]
  is_in_doubt = is_doubted(route.doubts, bar)
  may_leave = here.jump is not none
    or here.has_unclear_direction()
    or here.has_unknown_words()
    or (here.has_fine and bar + 1 < unused.size)
  (not may_leave or (is_in_doubt and route.cuts.has(bar)))
    and (here.coda is none or (is_in_doubt and (bar == 0 or route.cuts.has(bar - 1))))
}

// Whether it's a way out of the bar `last`, after the jump at `step` on the plain route.
spec fn Exit.is_from(self, last: Size, signs: [Signs], plain: [Size], step: Size) -> Bool {
  match self {
    :onward => plain.get(step) == last
    :fine(bar) => bar == last
    :coda(from, to, coda_step) =>
      from == last and plain.get(coda_step) == to and is_skip_to_coda(signs, from, to)
  }
}
