// Checks that the bars add up, allowing for pickups and for bars that are split in two.
part proofs/lengths

import ./finding { Finding, Findings, Gap }
import ./meter { Ticks, in_beats }
import ./part_bars {
  agreed_length, full_length, has_repeat_between, is_excused, jumps_to_misfit, written_length,
}
import ./route { Arrival, Route }
import ./score { Score }
import ./sharing { votes }
import ./signs { Signs, has_sign_after }
import ./staff { Line }

// Why a written bar has the length that it has. A pickup starts late, and so does the second half
// of a split bar. The first half ends early.
type Role = whole | starts_late | ends_early | unknown | wrong

// What the signs and the route say of a bar, before any bar has a role.
data Neighbors {
  may_be_pickup: Bool,
  is_section_pickup: Bool,  // Its section's last bar completes it.
  is_placed_like_pickup: Bool,
  comes_from: List<Size> = [],

  // The lengths of the bars that could make up the rest of this one. An unknown one is none.
  before: List<Ticks?> = [],
  after: List<Ticks?> = [],
}

// `pickups` has the lengths of those whose beats the bar may leave out. `prefers_downbeat` settles
// it if the bar could be either half.
fn role_of(
  length: Ticks,
  full: Ticks,
  neighbors: Neighbors,
  pickups: [Ticks?],
  prefers_downbeat: Bool,
) -> Role {
  // Neither a pickup nor either half of a split bar is a mistake.
  claim if length < full and neighbors.may_be_pickup {
    result is :starts_late
      or (result is :ends_early
        and prefers_downbeat
        and (neighbors.after + pickups).has(full - length))
  }

  claim every other in neighbors.before + neighbors.after + pickups {
    if length < full and other is some(rest) and length + rest == full { result is not :wrong }
  }

  // There's no excuse for a long bar, or for a short one in the middle of a phrase.
  claim if length > full { result is :wrong }
  claim if length < full
      and not neighbors.may_be_pickup
      and (neighbors.before + neighbors.after + pickups).is_empty() {
    result is :wrong
  }

  claim (result is :whole) == (length == full)

  if length == full { return :whole }
  if length > full { return :wrong }
  after = neighbors.after + pickups
  may_start_late = neighbors.may_be_pickup or neighbors.before.has(full - length)
  may_end_early = after.has(full - length)
  if may_end_early and (prefers_downbeat or not may_start_late) { return :ends_early }
  if may_start_late { return :starts_late }
  if neighbors.before.has(none) or after.has(none) { :unknown } else { :wrong }
}

// `offset` is the part of the bar that has gone by when its first note starts. `is_judged` means
// that there was enough to go on to say whether the bar adds up.
pub data Timing { length: Ticks? = none, offset: Int = 0, is_judged: Bool = false }

// Whether each voice's bar is as it was, or has been marked unclear.
pub spec fn only_marks_unclear(before: Score, after: Score) -> Bool {
  after.bars == before.bars
    and after.voices.size == before.voices.size
    and every at, voice in after.voices {
      voice.cells.size == before.voices[at].cells.size and every bar, cell in voice.cells {
        cell is :unclear(_) or cell == before.voices[at].cells[bar]
      }
    }
}

spec fn has_clear_voice(score: Score, bar: Size) -> Bool {
  any voice in score.voices { voice.cells.get(bar) is some(:clear(_)) }
}

// Whether the bar's length was judged, or else it's marked unchecked for all the voices.
pub spec fn is_judged_or_marked(score: Score, timing: Timing, gaps: [Gap], bar: Size) -> Bool {
  (timing.is_judged and full_length(score, bar) is not none)
    or not has_clear_voice(score, bar)
    or any gap in gaps { gap.bar == bar and gap.voice is none }
}

pub spec fn is_overfull(score: Score, bar: Size) -> Bool {
  full_length(score, bar) is some(full)
    and any voice in score.voices { written_length(voice, bar) is some(length) and length > full }
}

pub spec fn blames_length(found: Set<Finding>, bar: Size) -> Bool {
  any one in found { one.kind is :length and one.bar == bar }
}

// Returns each bar's timing. A voice that disagrees with it is left out of the other checks.
pub fn check(
  edit score: Score,
  signs: [Signs],
  route: Route,
  edit findings: Findings,
) -> List<Timing> {
  require signs.size == score.bars.size

  // A pickup, or a bar that's split by a repeat sign, isn't called a mistake.
  claim every found in findings.found {
    (old findings.found).has(found)
      or found.kind is :remark
      or (found.kind is :length and not is_excused(old score, signs, route, found.bar))
  }

  // No bar that's sung is let through unjudged, or with too many beats.
  claim result.size == signs.size and only_marks_unclear(old score, score)
  claim every bar, timing in result {
    if route.bars.has(bar) { is_judged_or_marked(old score, timing, findings.gaps, bar) }
  }

  claim every bar in route.bars {
    if is_overfull(old score, bar) { blames_length(findings.found, bar) }
  }

  lengths = List.filled_by(score.bars.size, bar => usual_length(score, bar))
  prove every bar in 0..signs.size {
    if agreed_length(score, bar) is not none { lengths[bar] == agreed_length(score, bar) }
  }

  roles = roles_of(score, signs, route, lengths)
  is_sung = Set.of(route.bars)
  var timings = List.filled(score.bars.size, Timing {})
  prove every bar in 0..signs.size {
    if is_excused(score, signs, route, bar) { roles[bar] is not :wrong }
  }

  for bar, role in roles {
    invariant timings.size == signs.size and only_marks_unclear(old score, score)
    invariant every done in 0..bar {
      if route.bars.has(done) {
        is_judged_or_marked(old score, timings[done], findings.gaps, done)
          and (blames_length(findings.found, done) or not is_overfull(old score, done))
      }
    }

    invariant score.bars == (old score).bars
    invariant every later in bar..signs.size { is_same_bar(old score, score, later) }
    invariant every found in findings.found {
      (old findings.found).has(found)
        or (found.kind is :length and not is_excused(old score, signs, route, found.bar))
    }

    if is_sung.has(bar) and lengths[bar] is some(usual) {
      timings[bar] = check_bar(edit score, bar, usual, role, edit findings)
    }
  }

  for arrival in route.arrivals() {
    invariant every bar in route.bars {
      if is_overfull(old score, bar) { blames_length(findings.found, bar) }
    }

    invariant every found in findings.found {
      (old findings.found).has(found)
        or found.kind is :remark
        or (found.kind is :length and not is_excused(old score, signs, route, found.bar))
    }

    from = arrival.from else continue
    if arrival.is_jump() or needs_rest_next(signs, route, roles[from], from) {
      if check_step(score, lengths, roles, from, arrival.bar) is some(finding) {
        prove finding.kind is :remark or jumps_to_misfit(old score, route, from)
        findings.found.add(finding)
      }
    }
  }

  timings
}

fn lines_in(score: Score, bar: Size) -> List<read Line> {
  claim if has_clear_voice(score, bar) { result.size > 0 }
  claim every line in result {
    line.is_bar_rest or any voice in score.voices { written_length(voice, bar) == line.length }
  }

  claim every voice in score.voices {
    if written_length(voice, bar) is some(length) {
      any line in result { not line.is_bar_rest and line.length == length }
    }
  }

  var lines = List<read Line>()
  for voice in score.voices {
    if voice.cells[bar] is :clear(line) { lines.push(line) }
  }

  lines
}

// The length that most voices give a bar. A whole-bar rest fits any, so it counts only if there's
// nothing else.
pub fn usual_length(score: Score, bar: Size) -> Ticks? {
  claim if has_clear_voice(score, bar) { result is not none }
  claim if agreed_length(score, bar) is not none { result == agreed_length(score, bar) }

  lines = lines_in(score, bar)
  full = score.bars[bar].meter?.bar
  lengths = votes(lines)
  if lengths.is_empty() {
    longest = try lines.map(line => line.length).max()
    return min(longest, full else longest)
  }

  lengths.max_by(length => (lengths.count(other => other == length), full == length, length))
}

spec fn is_latest_pickup(roles: [Role], pickup: Int, bar: Int) -> Bool {
  0 <= pickup < bar <= roles.size
    and roles[pickup] is :starts_late
    and every between in pickup + 1..bar { roles[between] is not :starts_late }
}

// Whether the bar ends the piece or a section, and is short by just the beats of the piece's pickup
// or of the latest one.
spec fn completes_pickup(
  score: Score,
  signs: [Signs],
  lengths: [Ticks?],
  roles: [Role],
  bar: Size,
) -> Bool {
  bar < signs.size
    and (bar + 1 == signs.size or signs[bar].has_double_bar)
    and any pickup in 0..bar {
      make_one_bar(score, lengths, bar, pickup)
        and (is_latest_pickup(roles, pickup, bar)
          or (pickup == 0 and roles.first() is some(:starts_late)))
    }
}

fn roles_of(score: Score, signs: [Signs], route: Route, lengths: [Ticks?]) -> List<Role> {
  require lengths.size == signs.size
  claim result.size == signs.size
  claim every bar, role in result { role.fits(lengths[bar], full_length(score, bar)) }
  claim every bar, role in result {
    if is_spared(score, signs, route, lengths, bar) { role is not :wrong }
  }

  claim every bar, role in result {
    if completes_pickup(score, signs, lengths, result, bar) { role is not :wrong }
  }

  var roles = List<Role>(), pickups = Pickups {}
  for bar, neighbors in neighbors_of(score, signs, route, lengths) {
    invariant roles.size == bar
    invariant every done, role in roles {
      if is_spared(score, signs, route, lengths, done) { role is not :wrong }
    }

    invariant every pickup in 0..bar {
      if is_latest_pickup(roles, pickup, bar) { pickups.latest == pickup }
    }

    invariant if bar > 0 and roles[0] is :starts_late { pickups.opening == 0 }

    left_out: List<Ticks?> = if ends_section(signs, route, bar) {
      pickups.end_section(lengths)
    } else {
      []
    }

    role = if lengths[bar] is some(length) and score.bars[bar].meter is some(time) {
      role_of(length, time.bar, neighbors, left_out, neighbors.prefers_downbeat(roles))
    } else {
      Role.unknown
    }

    pickups.add(bar, role, lengths[bar], neighbors)
    roles.push(role)
  }

  roles
}

// The bars so far whose beats the last bar of a piece or a section may leave out.
data Pickups {
  opening: Size? = none,  // The piece's first bar, if it's a pickup or wasn't understood.
  latest: Size? = none,
  section: Size? = none,  // This counts even if its own length couldn't be judged.
}

fn Pickups.add(edit self, bar: Size, role: Role, length: Ticks?, neighbors: Neighbors) {
  if bar == 0 and (role is :starts_late or length is none) { @opening = bar }
  if role is :starts_late { @latest = bar }
  if neighbors.is_section_pickup and role is not :ends_early { @section = bar }
}

// Returns their lengths, and forgets the section's own.
fn Pickups.end_section(edit self, lengths: [Ticks?]) -> List<Ticks?> {
  var found = List<Ticks?>()
  if @opening is some(bar) { found.push(lengths[bar]) }
  if @latest is some(bar) { found.push(lengths[bar]) }
  if @section.take() is some(bar) { found.push(lengths[bar]) }
  found
}

// `earlier` has the roles of the bars that are written before this one.
fn Neighbors.prefers_downbeat(self, earlier: [Role]) -> Bool {
  follows_first_half = @comes_from.any(from => earlier.get(from) is some(:ends_early))
  not @is_placed_like_pickup and not follows_first_half
}

fn ends_section(signs: [Signs], route: Route, bar: Size) -> Bool {
  bar + 1 == signs.size
    or route.bars.last() == bar
    or signs[bar].has_double_bar
    or (signs[bar].has_final_bar and signs[bar].closes_repeat is none)
}

// Whether the bar `second` has just the beats that `first` lacks.
fn add_up(score: Score, lengths: [Ticks?], first: Size, second: Size) -> Bool {
  lengths[first] is some(length)
    and lengths[second] is some(rest)
    and score.bars[first].meter?.bar == length + rest
}

// Whether a bar is the first, or else leads on to a whole one and isn't where a pass through a
// repeat ends.
fn is_placed_like_pickup(
  score: Score,
  signs: [Signs],
  lengths: [Ticks?],
  bar: Size,
  next_bars: [Size],
) -> Bool {
  if bar == 0 { return true }
  signs[bar].ending is none
    and signs[bar].closes_repeat is none
    and next_bars.any(next => lengths[next] == score.bars[next].meter?.bar)
}

// Many scores give a section's pickup a bar number. It's told by the section's last bar.
fn is_section_pickup(
  score: Score,
  signs: [Signs],
  route: Route,
  lengths: [Ticks?],
  bar: Size,
) -> Bool {
  if bar == 0 or not has_sign_after(signs, bar - 1) { return false }
  var is_in_ending = signs[bar].ending is not none
  for last in bar..signs.size {
    // An ending that goes back doesn't lead on to the bars that are written after it.
    if signs[last].opens_repeat { is_in_ending = false }
    if is_in_ending and signs[last].closes_repeat is not none { return false }
    if ends_section(signs, route, last) {
      return last > bar + 1 and add_up(score, lengths, last, bar)
    }
  }

  false
}

// The bar that the choir comes from, if that and the one it arrives at could be parts of one.
fn part_before(score: Score, signs: [Signs], arrival: Arrival) -> Size? {
  from = try arrival.from
  if arrival.is_jump() or has_sign_after(signs, from) or score.bars[arrival.bar].is_unnumbered {
    from
  } else {
    none
  }
}

// An ending that starts inside a bar, and goes back to a pickup, splits that bar in three. Such
// parts aren't judged, and nor are the other endings that follow the first part.
fn split_in_three(
  score: Score,
  signs: [Signs],
  route: Route,
  lengths: [Ticks?],
  neighbors: [Neighbors],
) -> Set<Size> {
  var leading = Set<Size>(), parts = Set<Size>()
  arrivals = route.arrivals()
  for arrival in arrivals {
    from = part_before(score, signs, arrival) else continue
    if lengths[from] is some(first)
        and lengths[arrival.bar] is some(second)
        and score.bars[from].meter is some(time)
        and neighbors[arrival.bar].after.any(third => third == time.bar - first - second) {
      leading.extend([from, arrival.bar])
    }
  }

  for arrival in arrivals {
    if part_before(score, signs, arrival) is some(from) and leading.has(from) {
      parts.extend([from, arrival.bar])
    }
  }

  parts
}

fn neighbors_of(score: Score, signs: [Signs], route: Route, lengths: [Ticks?]) -> List<Neighbors> {
  require lengths.size == signs.size
  claim marks_pickups(result, score, signs) and pairs_halves(result, score, signs, route, lengths)

  next_bars = route.next_bars(signs.size)
  var neighbors = List.filled_by(signs.size, bar => {
    opens_section = is_section_pickup(score, signs, route, lengths, bar)
    Neighbors {
      may_be_pickup: bar == 0
        or opens_section
        or (score.bars[bar].is_unnumbered and has_sign_after(signs, bar - 1)),
      is_section_pickup: opens_section,
      is_placed_like_pickup: is_placed_like_pickup(score, signs, lengths, bar, next_bars[bar]),
    }
  })

  arrivals = route.arrivals()
  for arrival in arrivals {
    invariant every done in arrivals {
      if not _rest.has(done)
          and done.from is some(from)
          and has_repeat_between(signs, from, done.bar) {
        are_paired(neighbors, score, lengths, from, done.bar)
      }
    }

    if arrival.from is some(previous) { neighbors[arrival.bar].comes_from.push(previous) }
    from = part_before(score, signs, arrival) else continue
    neighbors[from].after.push(lengths[arrival.bar])
    neighbors[arrival.bar].before.push(lengths[from])

    // The second half may be under a new time signature, and then it's that section's pickup.
    if add_up(score, lengths, from, arrival.bar) { neighbors[arrival.bar].may_be_pickup = true }
  }

  for bar in split_in_three(score, signs, route, lengths, neighbors) {
    neighbors[bar].after.push(none)
  }

  // Where the route is in doubt, the other half might be anywhere.
  for bar in route.cuts {
    neighbors[bar].after.push(none)
    if edit neighbors.get(bar + 1) is some(next) { next.before.push(none) }
  }

  for doubt in route.doubts {
    invariant marks_pickups(neighbors, score, signs)
      and pairs_halves(neighbors, score, signs, route, lengths)

    if doubt.confusion is :unclosed_repeat | :unused_sign { neighbors[doubt.bar].before.push(none) }
  }

  neighbors
}

fn check_bar(
  edit score: Score,
  bar: Size,
  usual: Ticks,
  role: Role,
  edit findings: Findings,
) -> Timing {
  claim only_marks_unclear(old score, score) and (old findings.gaps).is_prefix_of(findings.gaps)
  claim result.is_judged == (role is not :unknown)
  claim if role is :unknown {
    any gap in findings.gaps { gap.bar == bar and gap.voice is none }
  }

  claim every found in old findings.found { findings.found.has(found) }
  claim if role.fits(usual, full_length(old score, bar)) and is_overfull(old score, bar) {
    blames_length(findings.found, bar)
  }

  claim every other: Size { other == bar or is_same_bar(old score, score, other) }
  claim every found in findings.found {
    (old findings.found).has(found)
      or (found.kind is :length
        and found.bar == bar
        and (role is :wrong or not all_last(old score, bar, usual)))
  }

  time = score.bars[bar].meter
  full = time?.bar else usual
  if role is :unknown {
    reason = if time is none {
      "the bar's length can't be judged without a time signature"
    } else {
      "the bar is short, and may be completed by one that wasn't understood"
    }

    findings.gaps.push(Gap { bar, reason })
  }

  is_unanimous = votes(lines_in(score, bar)).all(length => length == usual)
  expected = if role is :wrong { full } else { usual }
  if role is :wrong and is_unanimous {
    // The voices still line up with each other, so their notes can be checked. Only one that
    // takes its notes from a unison passage might not.
    for edit voice in score.voices {
      if voice.cells[bar] is :clear(line) and not line.is_bar_rest and line.length != usual {
        voice.cells[bar] = :unclear(:wrong_length)
      }
    }

    names = score.voices.filter(voice => voice.cells[bar] is :clear(_)).map(voice => voice.name)
    voices = if names.size == score.voices.size and names.size > 1 {
      "all voices"
    } else {
      names.join(" and ")
    }

    findings.found.add(wrong_length(bar, voices, usual, expected, time))
    return Timing { length: usual, is_judged: true }
  }

  for edit voice in score.voices {
    if voice.cells[bar] is :clear(line) and not line.is_bar_rest and line.length != expected {
      findings.found.add(wrong_length(bar, voice.name, line.length, expected, time))
      voice.cells[bar] = :unclear(:wrong_length)
    }
  }

  offset = if role is :starts_late { full - usual } else { 0 }
  Timing { length: expected, offset, is_judged: role is not :unknown }
}

fn beats(length: Int, time: meter.Meter?) -> Text {
  count = in_beats(length, time)
  if count == "1" { "1 beat" } else { "{count} beats" }
}

fn wrong_length(
  bar: Size,
  voices: Str,
  length: Ticks,
  expected: Ticks,
  time: meter.Meter?,
) -> Finding {
  detail = "the bar has {beats(length, time)}, not {in_beats(expected, time)}"
  Finding { bar, time: min(length, expected), kind: :length, voices, detail }
}

// Whether the next written bar has to complete this one. A section's last bar may just leave out
// its pickup's beats, unless it has a :|.
fn needs_rest_next(signs: [Signs], route: Route, role: Role, bar: Size) -> Bool {
  role is :ends_early
    and (signs[bar].closes_repeat is not none or not ends_section(signs, route, bar))
}

// A bar that adds up on one way out of it may not on another.
fn check_step(score: Score, lengths: [Ticks?], roles: [Role], from: Size, to: Size) -> Finding? {
  claim if result is some(found) {
    found.kind is :remark
      or (found.kind is :length
        and found.bar == from
        and to != from + 1
        and roles[to] is :starts_late
        and not make_one_bar(score, lengths, from, to))
  }

  if roles[from] is :unknown | :wrong or roles[to] is :unknown | :wrong { return none }
  time = try score.bars[from].meter
  left = try lengths[from]
  has_pickup = roles[to] is :starts_late
  is_cut_short = roles[from] is :ends_early
  total = (if is_cut_short { left } else { time.bar })
    + if has_pickup { try lengths[to] } else { 0 }
  if total == time.bar { return none }

  // Two halves that don't fit across a jump are a fault. One half by itself is often meant, as
  // between verses.
  is_jump = to != from + 1
  step = if is_jump { "the jump" } else { "singing on" }
  Finding {
    bar: from,
    time: left,
    kind: if is_jump and has_pickup and is_cut_short { :length } else { :remark },
    voices: "all voices",
    detail: "{step} to bar {score.bars[to].label} makes a bar of {beats(total, time)}, not {in_beats(time.bar, time)}",
  }
}
