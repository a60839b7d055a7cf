// Unfolds repeat signs and endings. Where they don't make sense, it records a doubt and doesn't
// guess.
part proofs/repeats

import ./route { Route, is_doubted }
import ./signs { Pass, Repeat, Signs }
import ./succession { follows_repeats, goes_back_from, has_no_open, is_skip_to_ending, may_follow }

// `after_jump` is the way through after a D.C. or a D.S.: no repeats, and only the last endings.
pub data Unfolded { route: Route = Route {}, after_jump: List<Size> = [] }

// `signs` is only for the claims.
fn Unfolded.sing(edit self, signs: [Signs], from: Size, until: Size, also_after_jump: Bool) {
  proved require from < until <= signs.size and has_no_close(signs, from, until - 1)
  proved require @follows(signs) and leads_to(signs, @route.cuts, @route.bars, from)
  proved require if also_after_jump { leads_to(signs, @route.cuts, @after_jump, from) }
  claim @follows(signs) and @extends(old self)
  claim ends_at(@route.bars, until - 1)
  claim @route.bars.size > (old @route.bars).size and @route.bars[(old @route.bars).size] == from
  claim if also_after_jump {
    ends_at(@after_jump, until - 1)
  } else {
    @after_jump == old @after_jump
  }

  claim if (old @route.bars).last() is some(last) and from <= last {
    goes_back_from(@route.bars, last)
  }

  for bar in from..until {
    invariant @route.bars.size == (old @route.bars).size + bar - from

    invariant if bar > from and also_after_jump {
      ends_at(@after_jump, bar - 1)
    } else {
      @after_jump == old @after_jump
    }

    @route.bars.push(bar)
    if also_after_jump { @after_jump.push(bar) }
  }
}

// Sings each ending that goes back, and the bars from `first` to `at` again after it.
fn Unfolded.sing_endings(edit self, signs: [Signs], first: Size, at: Size, endings: Endings) {
  proved require first < at and starts_repeat(signs, first, at) and endings.fit(signs, at)
  proved require @follows(signs) and @is_at(at - 1)
  claim @follows(signs) and @is_at(at - 1) and @extends(old self)
  claim every ending in endings.by_pass { goes_back_from(@route.bars, ending.last) }

  for pass, ending in endings.by_pass {
    invariant @follows(signs) and @is_at(at - 1) and @extends(old self)
    invariant every done in endings.by_pass[..pass] { goes_back_from(@route.bars, done.last) }

    @sing(signs, ending.first, ending.last + 1, ending.is_taken_after_jump)
    @sing(signs, first, at, ending.is_taken_after_jump)
  }
}

// Sings the bars from `first` to `last` on each pass but the first.
fn Unfolded.sing_again(edit self, signs: [Signs], first: Size, last: Size, repeat: Repeat) {
  proved require first <= last
    and starts_repeat(signs, first, last)
    and signs[last].closes_repeat is not none
  proved require @follows(signs) and @is_at(last)
  claim @follows(signs) and @is_at(last) and @extends(old self)
  claim if repeat.passes > 1 { goes_back_from(@route.bars, last) }

  for pass in 1..repeat.passes {
    // Each pass ends where it began. The prover can find this by itself, but only slowly.
    invariant @follows(signs) and @is_at(last) and @extends(old self)
    invariant if pass > 1 { goes_back_from(@route.bars, last) }

    @sing(signs, first, last + 1, repeat.is_taken_after_jump)
  }
}

// Where a closing repeat sign would send the choir.
type Start = top | sign(Size) | unknown

fn Start.bar(self) -> Size? {
  match self {
    :top => 0
    :sign(bar) => bar
    :unknown => none
  }
}

// Whether the repeat signs in a bar, if it has any, are followed or else doubted.
pub spec fn heeds_repeat(signs: [Signs], route: Route, bar: Int) -> Bool {
  0 <= bar < signs.size
    and (is_doubted(route.doubts, bar)
      or (not signs[bar].has_unclear_repeat
        and if signs[bar].closes_repeat is some(repeat) and repeat.passes > 1 {
          goes_back_from(route.bars, bar)
        } else {
          true
        }))
}

pub fn unfold(signs: [Signs]) -> Unfolded {
  // The choir starts at the top, and leaves the written order only where a sign sends it.
  claim if signs.size > 0 { result.route.bars.first() == 0 }
  claim follows_repeats(signs, result.route.cuts, result.route.bars)
  claim follows_repeats(signs, result.route.cuts, result.after_jump)

  // No :| is passed over in silence.
  claim every bar in 0..signs.size { heeds_repeat(signs, result.route, bar) }
  claim result.route.explains_cuts()

  var unfolded = Unfolded {}, start = Start.top, at = 0, last_ending: Size? = none
  while at < signs.size {
    invariant 0 <= at <= signs.size and unfolded.follows(signs) and unfolded.route.explains_cuts()
    invariant every bar in 0..at { heeds_repeat(signs, unfolded.route, bar) }
    invariant if at == 0 {
      unfolded.route.bars.size == 0 and unfolded.after_jump.size == 0 and last_ending is none
    } else {
      unfolded.route.bars.first() == 0
        and ends_at(unfolded.after_jump, unfolded.route.bars[unfolded.route.bars.size - 1])
    }

    invariant if last_ending is some(bar) { bar <= at }
    invariant if last_ending == at {
      is_skip_to_ending(signs, unfolded.route.bars[unfolded.route.bars.size - 1], at)
        and start is :unknown
    } else {
      at == 0 or ends_at(unfolded.route.bars, at - 1)
    }

    invariant if start is :sign(first) {
      first < at
        and signs[first].opens_repeat
        and has_no_open(signs, first + 1, at)
        and has_no_close(signs, first, at)
    }

    invariant if start is :top { has_no_open(signs, 0, at) and has_no_close(signs, 0, at) }

    here = signs[at]
    if here.opens_repeat {
      if start is :sign(bar) { unfolded.route.doubt(bar, :unclosed_repeat) }
      start = :sign(at)
    }

    if here.has_unclear_repeat {
      unfolded.route.doubt(at, :unclear_repeat)
      start = :unknown
    }

    if here.ending is some(passes) and last_ending != at {
      if start.bar() is some(first) and first < at and endings_from(signs, at) is some(endings) {
        unfolded.sing_endings(signs, first, at, endings)
        start = :unknown
        at = endings.last_ending
        last_ending = at
        continue
      }

      unfolded.route.doubt(at, :stray_ending)
      if at > 0 and not passes.has(1) { unfolded.route.cuts.add(at - 1) }
      start = :unknown
    }

    unfolded.sing(signs, at, at + 1, true)
    if here.closes_repeat is some(repeat) {
      if start.bar() is some(first) {
        unfolded.sing_again(signs, first, at, repeat)
      } else {
        unfolded.route.doubt(at, :unopened_repeat)
        unfolded.route.cuts.add(at)
      }

      start = :unknown
    } else if here.jump is not none {
      // A later :| would have the choir sing on past this jump before taking it.
      if start is :sign(bar) { unfolded.route.doubt(bar, :unclosed_repeat) }
      start = :unknown
    } else if here.ends_piece() and at + 1 < signs.size {
      unfolded.route.doubt(at, :early_final_bar)
      unfolded.route.cuts.add(at)
      if start is :top { start = :unknown }
    }

    at += 1
  }

  if start is :sign(bar) { unfolded.route.doubt(bar, :unclosed_repeat) }
  unfolded
}

// An ending that goes back. It lasts until its repeat sign, however long its bracket is drawn.
data Ending { first: Size, last: Size, passes: List<Pass>, is_taken_after_jump: Bool }

// The last ending doesn't go back, so it's just where the music carries on. It needs no bracket.
data Endings { by_pass: List<Ending>, last_ending: Size }

// Returns none unless each pass has exactly one ending.
fn endings_from(signs: [Signs], first: Size) -> Endings? {
  claim if result is some(found) { found.fit(signs, first) }

  var endings: List<Ending> = [try ending_at(signs, first)]
  var next = endings[0].last + 1
  while ending_at(signs, next) is some(ending) and not signs[next].opens_repeat {
    invariant are_row(endings, signs, first, next)

    // With no later ending to lead to, this repeat sign belongs to something else.
    following = signs.get(ending.last + 1)?.ending else break
    if following.has(1) { break }
    next = ending.last + 1
    endings.push(ending)
  }

  count = endings.sum(ending => ending.passes.size)
  var by_pass = List<Ending>()
  for pass in 1..count + 1 {
    invariant every ending in by_pass { endings.has(ending) }

    by_pass.push(try endings.first_where(ending => ending.passes.any(number => number == pass)))
  }

  // Counting shows that none is left out. Asking spares the proof from counting.
  if not endings.all(ending => by_pass.has(ending)) { return none }
  if signs.get(next)?.ending is some(passes) and passes.first() != count + 1 { return none }
  Endings { by_pass, last_ending: next }
}

fn ending_at(signs: [Signs], first: Size) -> Ending? {
  claim if result is some(ending) {
    ending.first == first
      and ending.fits(signs, first)
      and signs[first].ending is not none
      and every bar in first..ending.last + 1 { not signs[bar].has_unclear_repeat }
  }

  passes = try signs.get(first)?.ending
  for last in first..signs.size {
    here = signs[last]
    starts_another = last > first and (here.opens_repeat or here.ending is not none)
    if starts_another or here.has_unclear_repeat { return none }
    if here.closes_repeat is some(repeat) {
      return Ending { first, last, passes, is_taken_after_jump: repeat.is_taken_after_jump }
    }

    if here.jump is not none or here.ends_piece() { return none }
  }

  none
}
