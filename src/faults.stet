// Finds the faults in the voices, and between them, as the choir arrives at a bar and sings it.
import ./finding { Finding, Kind }
import ./melody { Sung }
import ./pitch { Move, Range }
import ./route { Arrival }
import ./score { Score, Voice }

// One voice's way through the bar.
data Singer { voice: read Voice, range: Range?, notes: List<Sung> }

// `ranges` has each voice's range, if it's known.
pub fn check(score: Score, ranges: [Range?], arrival: Arrival, edit found: Set<Finding>) {
  var singers = List<Singer>()
  for at, voice in score.voices {
    :clear(line) = voice.cells[arrival.bar] else continue
    notes = if arrival.from is some(from) and voice.cells[from] is :clear(before) {
      melody.follow(before, line)
    } else {
      melody.follow(none, line)
    }

    if not notes.is_empty() { singers.push(Singer { voice, range: ranges[at], notes }) }
  }

  for at, singer in singers {
    check_voice(singer, arrival, edit found)
    for other in singers[at + 1..] {
      if belongs_above(other.voice, singer.voice) {
        check_pair(other, singer, arrival, edit found)
      } else {
        check_pair(singer, other, arrival, edit found)
      }
    }
  }
}

// Voices go by their order in the score, unless their sections say otherwise, as they do for a
// baritone solo on the top staff.
fn belongs_above(later: Voice, earlier: Voice) -> Bool {
  later.section is some(one) and earlier.section is some(other) and Int(one) < Int(other)
}

// Both halves of a divided section go by one name while they're together, so that their fault is
// reported once.
fn Singer.name(self, is_shared: Bool) -> Str {
  if is_shared { @voice.undivided_name } else { @voice.name }
}

fn note_fault(arrival: Arrival, time: Int, kind: Kind, voices: Str, detail: Str) -> Finding {
  Finding { bar: arrival.bar, time, kind, voices, detail }
}

// A move onto the bar's first beat depends on where the choir has come from.
fn move_fault(arrival: Arrival, time: Int, kind: Kind, voices: Str, detail: Str) -> Finding {
  from = if time == 0 and arrival.is_jump() { arrival.from } else { none }
  Finding { bar: arrival.bar, time, kind, voices, detail, from }
}

fn check_voice(singer: Singer, arrival: Arrival, edit found: Set<Finding>) {
  for sung in singer.notes {
    if sung.is_held() { continue }
    time = sung.note.start
    if singer.range is some(range) and not range.holds(sung.pitch()) {
      side = if sung.pitch().height() < range.low.height() { "below" } else { "above" }
      detail = "{sung.pitch().name()} is {side} the range {range.name()}"
      found.add(note_fault(arrival, time, :range, singer.name(sung.note.is_shared), detail))
    }

    if sung.move() is some(move) and move.awkwardness() is some(leap) {
      detail = "leap of {move.describe(leap)}, {move.from.name()} to {move.to.name()}"
      found.add(move_fault(arrival, time, :leap, singer.name(sung.is_shared_move()), detail))
    }
  }
}

// Visits each pair of notes that sound together.
fn check_pair(upper: Singer, lower: Singer, arrival: Arrival, edit found: Set<Finding>) {
  var upper_at = 0, lower_at = 0
  while upper.notes.get(upper_at) is some(high) and lower.notes.get(lower_at) is some(low) {
    if high.note.end <= low.note.end { upper_at += 1 } else { lower_at += 1 }
    time = max(high.note.start, low.note.start)
    if time >= min(high.note.end, low.note.end) { continue }

    if low.pitch().height() > high.pitch().height()
        and (is_struck(high, time) or is_struck(low, time)) {
      above = lower.name(low.note.is_shared)
      below = upper.name(high.note.is_shared)
      detail = "crossed voices, {low.pitch().name()} in {above} is above {high.pitch().name()}"
      found.add(note_fault(arrival, time, :crossing, "{below} and {above}", detail))
    }

    is_one_line = upper.voice.staff == lower.voice.staff and high.is_shared_move()
    if not is_one_line and describe_parallel(high, low) is some(detail) {
      voices = "{upper.name(high.is_shared_move())} and {lower.name(low.is_shared_move())}"
      found.add(move_fault(arrival, time, :parallel, voices, detail))
    }
  }
}

fn is_struck(sung: Sung, time: Int) -> Bool { sung.note.start == time and not sung.is_held() }

fn describe_parallel(high: Sung, low: Sung) -> Text? {
  // Both voices have to come straight from a note, at the same moment.
  claim if result is not none {
    high.previous is not none and low.previous is not none and high.note.start == low.note.start
  }

  if high.note.start != low.note.start { return none }
  upper = try high.move()
  lower = try low.move()
  kind = try pitch.parallel(upper, lower)
  "parallel {kind.name}, {upper.from.name()}/{lower.from.name()} to {upper.to.name()}/{lower.to.name()}"
}
