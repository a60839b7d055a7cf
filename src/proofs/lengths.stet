// The terms that the proof of lengths.check is made of.
part of lengths

spec fn is_same_bar(one: Score, other: Score, bar: Size) -> Bool {
  one.voices.size == other.voices.size and every at, voice in one.voices {
    written_length(other.voices[at], bar) == written_length(voice, bar)
  }
}

spec fn all_last(score: Score, bar: Size, length: Ticks) -> Bool {
  every voice in score.voices {
    written_length(voice, bar) is none or written_length(voice, bar) == length
  }
}

spec fn make_one_bar(score: Score, lengths: [Ticks?], bar: Size, other: Size) -> Bool {
  lengths.get(bar) is some(some(length))
    and lengths.get(other) is some(some(rest))
    and full_length(score, bar) is some(full)
    and length < full
    and length + rest == full
}

spec fn may_be_pickup(score: Score, signs: [Signs], bar: Size) -> Bool {
  bar == 0
    or (bar < signs.size
      and bar < score.bars.size
      and score.bars[bar].is_unnumbered
      and (has_repeat_between(signs, bar - 1, bar) or signs[bar - 1].has_double_bar))
}

spec fn is_split_at(signs: [Signs], route: Route, from: Size, to: Size) -> Bool {
  route.joins(from, to) and has_repeat_between(signs, from, to)
}

// What a bar's role says about its length.
spec fn Role.fits(self, length: Ticks?, full: Ticks?) -> Bool {
  if length is some(actual) and full is some(expected) {
    (self is :whole) == (actual == expected) and (actual <= expected or self is :wrong)
  } else {
    self is :unknown
  }
}

spec fn is_spared(
  score: Score,
  signs: [Signs],
  route: Route,
  lengths: [Ticks?],
  bar: Size,
) -> Bool {
  is_second_half = any other in 0..signs.size {
    make_one_bar(score, lengths, other, bar) and is_split_at(signs, route, other, bar)
  }

  ((may_be_pickup(score, signs, bar) or is_second_half)
      and lengths.get(bar) is some(some(length))
      and full_length(score, bar) is some(full)
      and length < full)
    or any other in 0..signs.size {
      make_one_bar(score, lengths, bar, other)
        and (is_split_at(signs, route, bar, other) or is_split_at(signs, route, other, bar))
    }
}

spec fn marks_pickups(neighbors: [Neighbors], score: Score, signs: [Signs]) -> Bool {
  neighbors.size == signs.size and every bar, known in neighbors {
    known.may_be_pickup or not may_be_pickup(score, signs, bar)
  }
}

spec fn are_paired(
  neighbors: [Neighbors],
  score: Score,
  lengths: [Ticks?],
  from: Size,
  to: Size,
) -> Bool {
  max(from, to) < min(neighbors.size, lengths.size)
    and neighbors[from].after.has(lengths[to])
    and neighbors[to].before.has(lengths[from])
    and (neighbors[to].may_be_pickup or not make_one_bar(score, lengths, from, to))
}

spec fn pairs_halves(
  neighbors: [Neighbors],
  score: Score,
  signs: [Signs],
  route: Route,
  lengths: [Ticks?],
) -> Bool {
  every from in 0..signs.size {
    every to in 0..signs.size {
      if is_split_at(signs, route, from, to) { are_paired(neighbors, score, lengths, from, to) }
    }
  }
}
