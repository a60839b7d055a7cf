// Which short bars aren't mistakes, in terms of the score. Only claims use this, and it shares
// nothing with the code that judges the bars.
import ./meter { Ticks }
import ./route { Route }
import ./score { Score, Voice }
import ./signs { Signs }

// This is none for a whole-bar rest, which fits any bar, and for a bar that wasn't understood.
pub spec fn written_length(voice: Voice, bar: Size) -> Ticks? {
  if voice.cells.get(bar) is some(:clear(line)) and not line.is_bar_rest {
    line.length
  } else {
    none
  }
}

// The length that all the voices give a bar, if they agree.
pub spec fn agreed_length(score: Score, bar: Size) -> Ticks? {
  first = score.voices.first_where(voice => written_length(voice, bar) is not none) else return none
  length = written_length(first, bar)
  agree = every voice in score.voices {
    written_length(voice, bar) is none or written_length(voice, bar) == length
  }

  if agree { length } else { none }
}

pub spec fn full_length(score: Score, bar: Size) -> Ticks? {
  if score.bars.get(bar) is some(written) and written.meter is some(time) { time.bar } else { none }
}

// How much a short bar lacks.
pub spec fn shortfall(score: Score, bar: Size) -> Int? {
  length = agreed_length(score, bar) else return none
  full = full_length(score, bar) else return none
  if length < full { full - length } else { none }
}

pub spec fn is_completed_by(score: Score, bar: Size, other: Size) -> Bool {
  shortfall(score, bar) is some(missing)
    and agreed_length(score, other) is some(length)
    and length == missing
}

pub spec fn has_repeat_between(signs: [Signs], from: Size, to: Size) -> Bool {
  from < signs.size
    and to < signs.size
    and (signs[from].closes_repeat is not none
      or signs[to].opens_repeat
      or signs[to].ending is not none)
}

// A short first bar, or a short unnumbered one after a repeat sign or a double barline.
pub spec fn is_pickup(score: Score, signs: [Signs], bar: Size) -> Bool {
  if shortfall(score, bar) is none or bar >= signs.size { return false }
  bar == 0
    or (score.bars[bar].is_unnumbered
      and (has_repeat_between(signs, bar - 1, bar) or signs[bar - 1].has_double_bar))
}

// Two bars that make one, are sung in succession, and have a repeat sign or an ending between. The
// second half may be written under a new time signature.
pub spec fn is_half_of_split(score: Score, signs: [Signs], route: Route, bar: Size) -> Bool {
  any other in 0..signs.size {
    leads_to_other = route.joins(bar, other) and has_repeat_between(signs, bar, other)
    follows_other = route.joins(other, bar) and has_repeat_between(signs, other, bar)
    (is_completed_by(score, bar, other) and (leads_to_other or follows_other))
      or (is_completed_by(score, other, bar)
        and follows_other
        and shortfall(score, bar) is not none)
  }
}

// A jump from this bar lands on one that isn't whole, and that doesn't complete it either.
pub spec fn jumps_to_misfit(score: Score, route: Route, bar: Size) -> Bool {
  any to in 0..score.bars.size {
    to != bar + 1
      and route.joins(bar, to)
      and not is_completed_by(score, bar, to)
      and (agreed_length(score, to) is none or agreed_length(score, to) != full_length(score, to))
  }
}

pub spec fn is_excused(score: Score, signs: [Signs], route: Route, bar: Size) -> Bool {
  (is_pickup(score, signs, bar) or is_half_of_split(score, signs, route, bar))
    and not jumps_to_misfit(score, route, bar)
}
