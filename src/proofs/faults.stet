// The terms that the proof of faults.check is made of.
part of faults

// Whether its notes are its voice's, each with the one that's sung before it.
spec fn Singer.is_faithful(self, arrival: Arrival) -> Bool {
  @notes.size == notes_in(@voice, arrival.bar).size and every at, sung in @notes {
    sung.note == notes_in(@voice, arrival.bar)[at]
      and sung.previous == sung_before(@voice, arrival, at)
  }
}

spec fn keeps(earlier: Set<Finding>, later: Set<Finding>) -> Bool {
  every one in earlier { later.has(one) }
}

spec fn is_at(found: Finding, arrival: Arrival) -> Bool {
  found.bar == arrival.bar and (found.from is none or found.from == arrival.from)
}

spec fn is_fault_of(voice: Voice, arrival: Arrival, found: Finding) -> Bool {
  is_at(found, arrival)
    and (found.kind is :range or (found.kind is :leap and leaps_at(voice, arrival, found.time)))
}

spec fn is_fault_between(one: Voice, other: Voice, arrival: Arrival, found: Finding) -> Bool {
  is_at(found, arrival)
    and (found.kind is :crossing | :wrong_note
      or (found.kind is :parallel and are_parallel_at(one, other, arrival, found.time)))
}

spec fn has_leaps(all: Set<Finding>, voice: Voice, arrival: Arrival) -> Bool {
  every note in notes_in(voice, arrival.bar) {
    if leaps_at(voice, arrival, note.start) { is_reported(all, :leap, arrival, note.start) }
  }
}

spec fn has_parallel(
  all: Set<Finding>,
  one: Voice,
  other: Voice,
  arrival: Arrival,
  spans: [Span],
  pair: (Size, Size),
) -> Bool {
  not arrive_in_parallel(one, other, arrival)
    or is_reported(all, :parallel, arrival, 0)
    or arrive_in_unison(one, other, arrival, spans, pair)
}

spec fn has_parallel_between(
  all: Set<Finding>,
  one: Singer,
  other: Singer,
  spans: [Span],
  arrival: Arrival,
) -> Bool {
  has_parallel(all, one.voice, other.voice, arrival, spans, (one.position, other.position))
    and has_parallel(all, other.voice, one.voice, arrival, spans, (other.position, one.position))
}

spec fn adds_only_faults(
  earlier: Set<Finding>,
  later: Set<Finding>,
  voices: [Voice],
  arrival: Arrival,
) -> Bool {
  keeps(earlier, later)
    and every one in later { earlier.has(one) or is_borne_out(voices, arrival, one) }
}

spec fn has_wrong_notes_between(
  all: Set<Finding>,
  one: Singer,
  other: Singer,
  spans: [Span],
  arrival: Arrival,
) -> Bool {
  has_wrong_notes_of(all, one.voice, other.voice, arrival, spans, (one.position, other.position))
    and has_wrong_notes_of(
      all,
      other.voice,
      one.voice,
      arrival,
      spans,
      (other.position, one.position),
    )
}

// Whether two notes are in unison where they have to be, or else have been blamed.
spec fn is_settled(
  all: Set<Finding>,
  high: Sung,
  low: Sung,
  spans: [Span],
  pair: (Size, Size),
  bar: Size,
) -> Bool {
  time = max(high.note.start, low.note.start)
  is_wrong = (clashes(high.note, low.note) and not high.is_held())
    or (clashes(low.note, high.note) and not low.is_held())
  not (is_wrong and is_inside(spans, pair, bar, time)) or blames_note(all, bar, time)
}
