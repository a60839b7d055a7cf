// Follows D.C. and D.S. through a score whose repeats have been unfolded. A jump is taken once,
// the last time that the choir reaches it.
import ./directions { Jump }
import ./repeats { Unfolded }
import ./route { Confusion, Route }
import ./signs { Signs }

// Each jump may sing the whole piece again, so this bounds the route's length.
const max_jumps = 20

// Where the choir goes once it has sung the stretch that a jump repeats.
type Exit = onward | fine(Size) | coda(from: Size, to: Size, step: Size)

data Detour { target: Size, bars: List<Size>, exit: Exit }

pub fn unfold(signs: [Signs]) -> Route {
  plain = repeats.unfold(signs)
  var last_visit = List.filled(signs.size, 0)
  for step, bar in plain.route.bars { last_visit[bar] = step }

  var route = Route { ..plain.route, bars: [] }, unused = copy signs, step = 0, jumps_seen = 0
  while plain.route.bars.get(step) is some(bar) {
    route.bars.push(bar)
    is_last_visit = last_visit[bar] == step
    step += 1
    jump = signs[bar].jump else continue
    if not is_last_visit { continue }

    jumps_seen += 1
    detour = {
      if jumps_seen > max_jumps { fail Confusion.tangled_jump }
      follow(signs, plain, step - 1, jump)
    } catch confusion {
      route.doubt(bar, confusion)
      route.cuts.add(bar)
      continue
    }

    route.bars.extend(detour.bars)
    if jump.target is :segno(_) { unused[detour.target].segno = none }
    match detour.exit {
      :onward => {}
      :fine(last) => {
        unused[last].has_fine = false
        break
      }
      :coda(from, to, coda_step) => {
        unused[from].to_coda = none
        unused[to].coda = none
        step = coda_step
      }
    }
  }

  doubt_leftovers(edit route, unused)
  route
}

// A sign that no jump used suggests a jump that was missed.
fn doubt_leftovers(edit route: Route, unused: [Signs]) {
  for bar, here in unused {
    has_early_fine = here.has_fine and bar + 1 < unused.size
    if has_early_fine
        or here.segno is not none
        or here.to_coda is not none
        or here.coda is not none {
      route.doubt(bar, :unused_sign)
    }

    if here.coda is not none and bar > 0 { route.cuts.add(bar - 1) }
    if here.has_unclear_direction { route.doubt(bar, :unclear_direction) }
    if here.has_unknown_words { route.doubt(bar, :unknown_words) }
    if here.has_unclear_direction or here.has_unknown_words or has_early_fine {
      route.cuts.add(bar)
    }
  }
}

// `step` is the jump's place on the plain route.
fn follow(signs: [Signs], plain: Unfolded, step: Size, jump: Jump) -> Detour {
  at = plain.route.bars[step]
  if signs[at].has_unclear_direction or not plain.after_jump.has(at) { fail Confusion.tangled_jump }
  target = match jump.target {
    :top => 0
    :segno(name) =>
      find_sign(signs, 0, at + 1, name, here => here.segno) else fail Confusion.no_segno
  }

  way = if jump.with_repeats { plain.route.bars[..] } else { plain.after_jump[..] }
  exit = find_exit(signs, plain.route.bars, step, target, jump)
  last = match exit {
    :onward => at
    :fine(bar) | :coda(bar, _, _) => bar
  }

  first_step = way.find(target) else fail Confusion.tangled_jump
  last_step = way.find_last_where(bar => bar == last) else fail Confusion.tangled_jump
  if last_step < first_step or signs[target..last].any(here => here.jump is not none) {
    fail Confusion.tangled_jump
  }

  Detour { target, bars: way[first_step..last_step + 1], exit }
}

fn find_exit(signs: [Signs], plain: [Size], step: Size, target: Size, jump: Jump) -> Exit {
  at = plain[step]
  var exits = List<Exit>()
  for bar in target..=at {
    if signs[bar].has_fine and jump.until is not :coda { exits.push(:fine(bar)) }
    if signs[bar].to_coda is some(name) and jump.until is not :fine {
      coda =
        find_sign(signs, at + 1, signs.size, name, here => here.coda) else fail Confusion.no_coda
      distance = plain[step..].find(coda) else fail Confusion.no_coda
      exits.push(:coda(bar, coda, step + distance))
    }

    if exits.size > 1 { fail Confusion.no_exit }
  }

  if exits.first() is some(exit) { return exit }
  may_have_exit = jump.until is not :unsaid
    or signs[target..at].any(here => here.has_unclear_direction)
    or signs[at + 1..].any(here => here.coda is not none)
  if may_have_exit { fail Confusion.no_exit }
  :onward
}

// The one bar in a range that has the sign with this name. Programs don't always make the names
// match, so a sign of any name will do if it's the only one.
fn find_sign(
  signs: [Signs],
  from: Size,
  until: Size,
  name: Str,
  sign: fn(Signs) -> Text?,
) -> Size? {
  var marked = List<Size>(), named = List<Size>()
  for bar in from..until {
    found = sign(signs[bar]) else continue
    marked.push(bar)
    if found == name { named.push(bar) }
  }

  if named is [only] { only } else if marked is [only] { only } else { none }
}
