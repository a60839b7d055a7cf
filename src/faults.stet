// Finds the faults in the voices, and between them, as the choir arrives at a bar and sings it.
part proofs/faults

import ./finding { Finding, Kind }
import ./melody { Sung }
import ./motion {
  are_in_order, are_parallel_at, arrive_in_parallel, arrive_in_unison, blames_note, clashes,
  has_all_faults, has_wrong_notes, has_wrong_notes_of, is_borne_out, is_inside, is_reported,
  leaps_at, move_to, notes_in, sung_before,
}
import ./pitch { Move, Range }
import ./route { Arrival }
import ./score { Score, Voice }
import ./unison { Span }

// One voice's way through the bar. `position` is the voice's in the score.
data Singer { position: Size, voice: read Voice, range: Range?, notes: List<Sung> }

// `ranges` has each voice's range, if it's known, and `spans` says where they sing in unison.
pub fn check(
  score: Score,
  ranges: [Range?],
  spans: [Span],
  arrival: Arrival,
  edit found: Set<Finding>,
) {
  // Only moves that are sung are blamed, and none is missed on the way into the bar.
  claim every one in found {
    (old found).has(one) or is_borne_out(score.voices, arrival, one)
  }

  claim has_all_faults(found, score.voices, spans, arrival)
  claim has_wrong_notes(found, score.voices, spans, arrival)
  claim every one in old found { found.has(one) }

  singers =
    List.filled_by(score.voices.size, at => singer_of(at, score.voices[at], ranges[at], arrival))
  for at, singer in singers {
    invariant adds_only_faults(old found, found, score.voices, arrival)
    invariant every done in 0..at { has_leaps(found, score.voices[done], arrival) }
    invariant every done in 0..at {
      every later in done + 1..singers.size {
        has_parallel(found, score.voices[done], score.voices[later], arrival, spans, (done, later))
          and has_wrong_notes_between(found, singers[done], singers[later], spans, arrival)
      }
    }

    if singer.notes.is_empty() { continue }
    check_voice(singer, arrival, edit found)
    spec so_far = found
    for later in at + 1..singers.size {
      invariant adds_only_faults(old found, found, score.voices, arrival) and keeps(so_far, found)
      invariant every done in at + 1..later {
        has_parallel(found, score.voices[at], score.voices[done], arrival, spans, (at, done))
          and has_wrong_notes_between(found, singer, singers[done], spans, arrival)
      }

      other = singers[later]
      if belongs_above(other.voice, singer.voice) {
        check_pair(other, singer, spans, arrival, edit found)
      } else {
        check_pair(singer, other, spans, arrival, edit found)
      }
    }
  }
}

// A voice that isn't understood in this bar has no notes.
fn singer_of(position: Size, voice: Voice, range: Range?, arrival: Arrival) -> Singer {
  claim result.position == position and result.voice == voice and result.is_faithful(arrival)

  :clear(line) = voice.cells[arrival.bar] else return Singer { position, voice, range, notes: [] }
  notes = if arrival.from is some(from) and voice.cells[from] is :clear(before) {
    melody.follow(before, line)
  } else {
    melody.follow(none, line)
  }

  Singer { position, voice, range, notes }
}

// Voices go by their order in the score, unless their sections say otherwise, as they do for a
// baritone solo on the top staff.
fn belongs_above(later: Voice, earlier: Voice) -> Bool {
  later.section is some(one) and earlier.section is some(other) and Int(one) < Int(other)
}

// Both halves of a divided section go by one name while they're together, so that their fault is
// reported once.
fn Singer.name(self, is_shared: Bool) -> Str {
  if is_shared { @voice.undivided_name } else { @voice.name }
}

fn note_fault(arrival: Arrival, time: Int, kind: Kind, voices: Str, detail: Str) -> Finding {
  Finding { bar: arrival.bar, time, kind, voices, detail }
}

// A move onto the bar's first beat depends on where the choir has come from.
fn move_fault(arrival: Arrival, time: Int, kind: Kind, voices: Str, detail: Str) -> Finding {
  from = if time == 0 and arrival.is_jump() { arrival.from } else { none }
  Finding { bar: arrival.bar, time, kind, voices, detail, from }
}

fn check_voice(singer: Singer, arrival: Arrival, edit found: Set<Finding>) {
  proved require singer.is_faithful(arrival)
  claim keeps(old found, found) and has_leaps(found, singer.voice, arrival)
  claim every one in found {
    (old found).has(one) or is_fault_of(singer.voice, arrival, one)
  }

  for at, sung in singer.notes {
    invariant keeps(old found, found)
    invariant every one in found {
      (old found).has(one) or is_fault_of(singer.voice, arrival, one)
    }

    invariant every done in 0..at {
      if move_to(singer.voice, arrival, done) is some(move) and move.awkwardness() is not none {
        is_reported(found, :leap, arrival, singer.notes[done].note.start)
      }
    }

    prove sung.move() == move_to(singer.voice, arrival, at)
    if sung.is_held() { continue }
    time = sung.note.start
    if singer.range is some(range) and not range.holds(sung.pitch()) {
      side = if sung.pitch().height() < range.low.height() { "below" } else { "above" }
      detail = "{sung.pitch().name()} is {side} the range {range.name()}"
      found.add(note_fault(arrival, time, :range, singer.name(sung.note.is_shared), detail))
    }

    if sung.move() is some(move) and move.awkwardness() is some(leap) {
      detail = "leap of {move.describe(leap)}, {move.from.name()} to {move.to.name()}"
      found.add(move_fault(arrival, time, :leap, singer.name(sung.is_shared_move()), detail))
    }
  }
}

// Visits each pair of notes that sound together.
fn check_pair(
  upper: Singer,
  lower: Singer,
  spans: [Span],
  arrival: Arrival,
  edit found: Set<Finding>,
) {
  proved require upper.is_faithful(arrival) and lower.is_faithful(arrival)
  claim keeps(old found, found)
  claim has_parallel_between(found, upper, lower, spans, arrival)
  claim has_wrong_notes_between(found, upper, lower, spans, arrival)
  claim every one in found {
    (old found).has(one) or is_fault_between(upper.voice, lower.voice, arrival, one)
  }

  var upper_at = 0, lower_at = 0
  while upper.notes.get(upper_at) is some(high) and lower.notes.get(lower_at) is some(low) {
    invariant keeps(old found, found) and upper_at >= 0 and lower_at >= 0
    invariant every one in found {
      (old found).has(one) or is_fault_between(upper.voice, lower.voice, arrival, one)
    }

    invariant upper_at + lower_at == 0 or has_parallel_between(found, upper, lower, spans, arrival)

    // No note that's been passed is still sounding against one that's to come.
    invariant if are_in_order(notes_in(upper.voice, arrival.bar))
        and are_in_order(notes_in(lower.voice, arrival.bar)) {
      every at, one in upper.notes {
        every other_at, other in lower.notes {
          if at < upper_at or other_at < lower_at {
            is_settled(found, one, other, spans, (upper.position, lower.position), arrival.bar)
          }
        }
      }
    }

    prove high.move() == move_to(upper.voice, arrival, upper_at)
    prove low.move() == move_to(lower.voice, arrival, lower_at)
    if high.note.end <= low.note.end { upper_at += 1 } else { lower_at += 1 }
    time = max(high.note.start, low.note.start)
    if time >= min(high.note.end, low.note.end) { continue }

    is_new = is_struck(high, time) or is_struck(low, time)
    if is_new and low.pitch().height() > high.pitch().height() {
      above = lower.name(low.note.is_shared)
      below = upper.name(high.note.is_shared)
      detail = "crossed voices, {low.pitch().name()} in {above} is above {high.pitch().name()}"
      found.add(note_fault(arrival, time, :crossing, "{below} and {above}", detail))
    }

    if is_new
        and unison.binds(spans, upper.position, lower.position, arrival.bar, time)
        and not high.pitch().is_same_note(low.pitch()) {
      voices = "{upper.name(high.note.is_shared)} and {lower.name(low.note.is_shared)}"
      detail = "not in unison, {high.pitch().name()} against {low.pitch().name()}"
      found.add(note_fault(arrival, time, :wrong_note, voices, detail))
    }

    is_one_line = upper.voice.staff == lower.voice.staff and high.is_shared_move()
    if not is_one_line
        and describe_parallel(high, low) is some(detail)
        and not is_doubling(spans, upper.position, lower.position, high, low, arrival) {
      voices = "{upper.name(high.is_shared_move())} and {lower.name(low.is_shared_move())}"
      found.add(move_fault(arrival, time, :parallel, voices, detail))
    }
  }
}

// Whether a parallel is in octaves or unisons, with all four of its written notes in unison
// passages.
fn is_doubling(
  spans: [Span],
  upper: Size,
  lower: Size,
  high: Sung,
  low: Sung,
  arrival: Arrival,
) -> Bool {
  high.pitch().is_same_note(low.pitch()) and [high, low].all(sung => {
    previous = sung.previous else return false
    previous_bar = if sung.note.start > 0 { arrival.bar } else { arrival.from else return false }
    unison.binds(spans, upper, lower, previous_bar, previous.start)
      and unison.binds(spans, upper, lower, arrival.bar, sung.note.start)
  })
}

fn is_struck(sung: Sung, time: Int) -> Bool { sung.note.start == time and not sung.is_held() }

fn describe_parallel(high: Sung, low: Sung) -> Text? {
  // Both voices have to come straight from a note, at the same moment.
  claim if result is not none {
    high.previous is not none and low.previous is not none and high.note.start == low.note.start
  }

  claim (result is not none)
    == (high.note.start == low.note.start
      and high.move() is some(upper)
      and low.move() is some(lower)
      and pitch.parallel(upper, lower) is not none)

  if high.note.start != low.note.start { return none }
  upper = try high.move()
  lower = try low.move()
  kind = try pitch.parallel(upper, lower)
  "parallel {kind.name}, {upper.from.name()}/{lower.from.name()} to {upper.to.name()}/{lower.to.name()}"
}
