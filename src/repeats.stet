// Unfolds repeat signs and endings. Where they don't make sense, it records a doubt and doesn't
// guess.
import ./route { Route }
import ./signs { Pass, Signs }

// `after_jump` is the way through after a D.C. or a D.S.: no repeats, and only the last endings.
pub data Unfolded { route: Route = Route {}, after_jump: List<Size> = [] }

fn Unfolded.sing(edit self, from: Size, until: Size, also_after_jump: Bool) {
  for bar in from..until {
    @route.bars.push(bar)
    if also_after_jump { @after_jump.push(bar) }
  }
}

// Where a closing repeat sign would send the choir.
type Start = top | sign(Size) | unknown

fn Start.bar(self) -> Size? {
  match self {
    :top => 0
    :sign(bar) => bar
    :unknown => none
  }
}

pub fn unfold(signs: [Signs]) -> Unfolded {
  var unfolded = Unfolded {}, start = Start.top, at = 0, last_ending: Size? = none
  while at < signs.size {
    here = signs[at]
    if here.opens_repeat {
      if start is :sign(bar) { unfolded.route.doubt(bar, :unclosed_repeat) }
      start = :sign(at)
    }

    if here.has_unclear_repeat {
      unfolded.route.doubt(at, :unclear_repeat)
      start = :unknown
    }

    if here.ending is some(passes) and last_ending != at {
      if start.bar() is some(first) and endings_from(signs, at) is some(endings) {
        for ending in endings.by_pass {
          unfolded.sing(ending.first, ending.last + 1, ending.is_taken_after_jump)
          unfolded.sing(first, at, ending.is_taken_after_jump)
        }

        start = :unknown
        at = endings.last_ending
        last_ending = at
        continue
      }

      unfolded.route.doubt(at, :stray_ending)
      if at > 0 and not passes.has(1) { unfolded.route.cuts.add(at - 1) }
      start = :unknown
    }

    unfolded.sing(at, at + 1, true)
    if here.closes_repeat is some(repeat) {
      if start.bar() is some(first) {
        for _ in 1..repeat.passes { unfolded.sing(first, at + 1, repeat.is_taken_after_jump) }
      } else {
        unfolded.route.doubt(at, :unopened_repeat)
        unfolded.route.cuts.add(at)
      }

      start = :unknown
    } else if here.has_final_bar
        and at + 1 < signs.size
        and not here.has_fine
        and here.jump is none {
      unfolded.route.doubt(at, :early_final_bar)
      unfolded.route.cuts.add(at)
      if start is :top { start = :unknown }
    }

    at += 1
  }

  if start is :sign(bar) { unfolded.route.doubt(bar, :unclosed_repeat) }
  unfolded
}

// An ending that goes back. It lasts until its repeat sign, however long its bracket is drawn.
data Ending { first: Size, last: Size, passes: List<Pass>, is_taken_after_jump: Bool }

// The last ending doesn't go back, so it's just where the music carries on. It needs no bracket.
data Endings { by_pass: List<Ending>, last_ending: Size }

// Returns none unless each pass has exactly one ending.
fn endings_from(signs: [Signs], first: Size) -> Endings? {
  var endings: List<Ending> = [try ending_at(signs, first)]
  var next = endings[0].last + 1
  while ending_at(signs, next) is some(ending) and not signs[next].opens_repeat {
    // With no later ending to lead to, this repeat sign belongs to something else.
    following = signs.get(ending.last + 1)?.ending else break
    if following.has(1) { break }
    next = ending.last + 1
    endings.push(ending)
  }

  count = endings.sum(ending => ending.passes.size)
  var by_pass = List<Ending>()
  for pass in 1..=count {
    by_pass.push(try endings.first_where(ending => ending.passes.any(number => number == pass)))
  }

  if signs.get(next)?.ending is some(passes) and passes.first() != count + 1 { return none }
  Endings { by_pass, last_ending: next }
}

fn ending_at(signs: [Signs], first: Size) -> Ending? {
  passes = try signs.get(first)?.ending
  for last in first..signs.size {
    here = signs[last]
    starts_another = last > first and (here.opens_repeat or here.ending is not none)
    if starts_another or here.has_unclear_repeat { return none }
    if here.closes_repeat is some(repeat) {
      return Ending { first, last, passes, is_taken_after_jump: repeat.is_taken_after_jump }
    }
  }

  none
}
