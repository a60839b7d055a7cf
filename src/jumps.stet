// Follows D.C. and D.S. through a score whose repeats have been unfolded. A jump is taken once,
// the last time that the choir reaches it.
part proofs/jumps

import ./directions { Jump }
import ./repeats { Unfolded }
import ./route { Confusion, Route, is_doubted }
import ./signs { Signs }
import ./succession {
  follows_repeats, follows_signs, is_jump_back, is_signed, is_skip_to_coda, skips_to_coda,
  takes_jump,
}

// Each jump may sing the whole piece again, so this bounds the route's length.
const max_jumps = 20

// Where the choir goes once it has sung the stretch that a jump repeats.
type Exit = onward | fine(Size) | coda(from: Size, to: Size, step: Size)

data Detour { target: Size, bars: List<Size>, exit: Exit }

// Whether the directions in a bar, if it has any, are followed or else doubted. Where the choir may
// not sing on from one bar to the next, that step has to be cut as well.
pub spec fn heeds_directions(signs: [Signs], route: Route, bar: Size) -> Bool {
  if bar >= signs.size { return false }
  here = signs[bar]
  is_in_doubt = is_doubted(route.doubts, bar)
  is_cut_after = is_in_doubt and route.cuts.has(bar)
  is_cut_before = is_in_doubt and (bar == 0 or route.cuts.has(bar - 1))
  (here.jump is none or takes_jump(signs, route.bars, bar) or is_cut_after)
    and (here.coda is none or skips_to_coda(signs, route.bars, bar) or is_cut_before)
    and (not here.has_fine or bar + 1 == signs.size or route.bars.last() == bar or is_cut_after)
    and (not (here.has_unclear_direction() or here.has_unknown_words()) or is_cut_after)
}

spec fn is_before_jumps(signs: [Signs], bars: [Size], step: Int) -> Bool {
  0 <= step <= bars.size
    and every bar in bars[..step] { bar < signs.size and signs[bar].jump is none }
}

pub fn unfold(signs: [Signs]) -> Route {
  // The choir starts at the top, and leaves the written order only where a sign sends it.
  claim if signs.size > 0 { result.bars.first() == 0 }
  claim follows_signs(signs, result.cuts, result.bars)

  // No direction is passed over in silence.
  claim every bar in 0..signs.size { heeds_directions(signs, result, bar) }
  claim result.explains_cuts()

  // The repeats are sung as they would be without jumps until there is one, and their doubts stay.
  claim if repeats.unfold(signs) returns written {
    written.route.doubts.is_prefix_of(result.doubts) and every at, bar in written.route.bars {
      if is_before_jumps(signs, written.route.bars, at) { result.bars.get(at) == bar }
    }
  }

  plain = repeats.unfold(signs)
  var last_visit = List.filled(signs.size, 0)
  for step, bar in plain.route.bars { last_visit[bar] = step }

  var route = Route { ..plain.route, bars: [] }, unused = copy signs, step = 0, jumps_seen = 0
  while plain.route.bars.get(step) is some(bar) {
    invariant 0 <= step <= plain.route.bars.size and unused.size == signs.size
    invariant follows_signs(signs, route.cuts, route.bars) and route.explains_cuts()
    invariant every cut in plain.route.cuts { route.cuts.has(cut) }
    invariant plain.route.doubts.is_prefix_of(route.doubts)
    invariant if route.bars.size == 0 { step == 0 } else { route.bars[0] == 0 }
    invariant if route.bars.last() is some(last) and plain.route.bars.get(step) is some(next) {
      is_signed(signs, route.cuts, last, next)
    }

    invariant every at, sung in plain.route.bars {
      if is_before_jumps(signs, plain.route.bars, at) {
        if at < route.bars.size { route.bars[at] == sung } else { step == route.bars.size }
      }
    }

    invariant every at in 0..signs.size {
      is_accounted_for(signs, unused, route, plain.route.bars.get(step), at)
    }

    route.bars.push(bar)
    is_last_visit = last_visit[bar] == step
    step += 1
    jump = signs[bar].jump else continue
    if not is_last_visit { continue }

    unused[bar].jump = none
    jumps_seen += 1
    detour = {
      if jumps_seen > max_jumps { fail Confusion.tangled_jump }
      follow(signs, plain, step - 1, jump)
    } catch confusion {
      route.doubt(bar, confusion)
      route.cuts.add(bar)
      continue
    }

    route.bars.extend(detour.bars)
    if jump.target is not :top { unused[detour.target].segno = none }
    match detour.exit {
      :onward => if signs[bar].ends_piece() and bar + 1 < signs.size {
        route.doubt(bar, :early_final_bar)
        route.cuts.add(bar)
      }
      :fine(last) => {
        unused[last].has_fine = false
        break
      }
      :coda(from, to, coda_step) => {
        unused[from].to_coda = none
        unused[to].coda = none
        step = coda_step
      }
    }
  }

  doubt_leftovers(edit route, unused)
  route
}

// A sign that no jump used suggests a jump that was missed. A jump is left over if another one led
// the choir past it.
fn doubt_leftovers(edit route: Route, unused: [Signs]) {
  claim route.bars == old route.bars and (old route.doubts).is_prefix_of(route.doubts)
  claim every cut in old route.cuts { route.cuts.has(cut) }
  claim if (old route).explains_cuts() { route.explains_cuts() }
  claim every bar in 0..unused.size { doubts_leftover(route, unused, bar) }

  for bar, here in unused {
    invariant route.bars == old route.bars and (old route.doubts).is_prefix_of(route.doubts)
    invariant every cut in old route.cuts { route.cuts.has(cut) }
    invariant if (old route).explains_cuts() { route.explains_cuts() }
    invariant every done in 0..bar { doubts_leftover(route, unused, done) }

    if here.jump is not none {
      route.doubt(bar, :tangled_jump)
      route.cuts.add(bar)
    }

    has_early_fine = here.has_fine and bar + 1 < unused.size
    if has_early_fine
        or here.segno is not none
        or here.to_coda is not none
        or here.coda is not none {
      route.doubt(bar, :unused_sign)
    }

    if here.coda is not none and bar > 0 { route.cuts.add(bar - 1) }
    route.doubt_each(bar, :unclear_direction, here.unclear)
    route.doubt_each(bar, :unknown_words, here.unknown)
    if here.has_unclear_direction() or here.has_unknown_words() or has_early_fine {
      route.cuts.add(bar)
    }
  }
}

// `step` is the jump's place on the plain route.
fn follow(signs: [Signs], plain: Unfolded, step: Size, jump: Jump) -> Detour {
  proved require step < plain.route.bars.size
  proved require follows_repeats(signs, plain.route.cuts, plain.route.bars)
  proved require follows_repeats(signs, plain.route.cuts, plain.after_jump)
  proved require signs[plain.route.bars[step]].jump == jump
  claim if succeeds {
    result.bars.size > 0
      and follows_repeats(signs, plain.route.cuts, result.bars)
      and is_jump_back(signs, plain.route.bars[step], result.bars[0])
      and result.exit.is_from(result.bars[result.bars.size - 1], signs, plain.route.bars, step)
  }

  at = plain.route.bars[step]
  if signs[at].has_unclear_direction() or not plain.after_jump.has(at) {
    fail Confusion.tangled_jump
  }

  target = match jump.target {
    :top => 0
    :segno(name) =>
      find_sign(signs, 0, at + 1, name, here => here.segno) else fail Confusion.no_segno
    :bar(first) => first
  }

  way = if jump.with_repeats { plain.route.bars[..] } else { plain.after_jump[..] }
  exit = find_exit(signs, plain.route.bars, step, target, jump)
  last = match exit {
    :onward => at
    :fine(bar) | :coda(bar, _, _) => bar
  }

  first_step = way.find(target) else fail Confusion.tangled_jump
  last_step = way.find_last_where(bar => bar == last) else fail Confusion.tangled_jump
  if last_step < first_step or signs[target..last].any(here => here.jump is not none) {
    fail Confusion.tangled_jump
  }

  Detour { target, bars: way[first_step..last_step + 1], exit }
}

fn find_exit(signs: [Signs], plain: [Size], step: Size, target: Size, jump: Jump) -> Exit {
  claim if succeeds and result is :coda(from, _, _) { result.is_from(from, signs, plain, step) }

  at = plain[step]
  var exits = List<Exit>()
  for bar in target..=at {
    if signs[bar].has_fine and jump.until is not :coda { exits.push(:fine(bar)) }
    if signs[bar].to_coda is some(name) and jump.until is not :fine {
      coda =
        find_sign(signs, at + 1, signs.size, name, here => here.coda) else fail Confusion.no_coda
      distance = plain[step..].find(coda) else fail Confusion.no_coda
      exits.push(:coda(bar, coda, step + distance))
    }

    if exits.size > 1 { fail Confusion.no_exit }
  }

  if exits.first() is some(exit) { return exit }
  may_have_exit = jump.until is not :unsaid
    or signs[target..at].any(here => here.has_unclear_direction())
    or signs[at + 1..].any(here => here.coda is not none)
  if may_have_exit { fail Confusion.no_exit }
  :onward
}

// The one bar in a range that has the sign with this name. Programs don't always make the names
// match, so a sign of any name will do if it's the only one.
fn find_sign(
  signs: [Signs],
  from: Size,
  until: Size,
  name: Str,
  sign: fn(Signs) -> Text?,
) -> Size? {
  claim if result is some(bar) { from <= bar < until and sign(signs[bar]) is not none }

  var marked = List<Size>(), named = List<Size>()
  for bar in from..until {
    found = sign(signs[bar]) else continue
    marked.push(bar)
    if found == name { named.push(bar) }
  }

  if named is [only] { only } else if marked is [only] { only } else { none }
}
