// Where in the written score the voices are meant to sing one tune.

// It takes in the notes that start from `first_time` in its first bar to `last_time` in its last.
// Times are from the start of the written bar, and `voices` has positions in the score.
pub data Span {
  first_bar: Size,
  first_time: Int = 0,
  last_bar: Size,
  last_time: Int = Int.max_value(),
  voices: List<Size>,
}

pub fn Span.names_both(self, one: Size, other: Size) -> Bool {
  @voices.has(one) and @voices.has(other)
}

pub fn Span.holds(self, bar: Size, time: Int) -> Bool {
  (@first_bar, @first_time) <= (bar, time) and (bar, time) <= (@last_bar, @last_time)
}

// Whether a note that starts there is inside some passage that names both voices.
pub fn binds(spans: [Span], one: Size, other: Size, bar: Size, time: Int) -> Bool {
  spans.any(span => span.holds(bar, time) and span.names_both(one, other))
}
