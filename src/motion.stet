// Which moves the voices really make as the choir arrives at a bar and sings it. Only claims use
// this. It shares just the rules about intervals with the code that looks for faults.
import ./finding { Finding, Kind }
import ./pitch { Move }
import ./route { Arrival }
import ./score { Voice }
import ./staff { Note }
import ./unison { Span }

pub spec fn notes_in(voice: Voice, bar: Size) -> [Note] {
  if voice.cells.get(bar) is some(:clear(line)) { line.notes } else { [] }
}

// The note that's sung straight before the bar's note number `at`, with no rest between.
pub spec fn sung_before(voice: Voice, arrival: Arrival, at: Int) -> Note? {
  notes = notes_in(voice, arrival.bar)
  note = notes.get(at) else return none
  if at > 0 {
    return if notes[at - 1].end == note.start { notes[at - 1] } else { none }
  }

  from = arrival.from else return none
  some(:clear(line)) = voice.cells.get(from) else return none
  last = line.notes.last() else return none
  if last.end == line.length and note.start == 0 { last } else { none }
}

pub spec fn move_to(voice: Voice, arrival: Arrival, at: Int) -> Move? {
  note = notes_in(voice, arrival.bar).get(at) else return none
  before = sung_before(voice, arrival, at) else return none
  Move { from: before.tone.pitch, to: note.tone.pitch }
}

pub spec fn leaps_at(voice: Voice, arrival: Arrival, time: Int) -> Bool {
  any at, note in notes_in(voice, arrival.bar) {
    note.start == time
      and move_to(voice, arrival, at) is some(move)
      and move.awkwardness() is not none
  }
}

pub spec fn are_parallel_at(one: Voice, other: Voice, arrival: Arrival, time: Int) -> Bool {
  any at, note in notes_in(one, arrival.bar) {
    any other_at, other_note in notes_in(other, arrival.bar) {
      note.start == time
        and other_note.start == time
        and move_to(one, arrival, at) is some(move)
        and move_to(other, arrival, other_at) is some(other_move)
        and pitch.parallel(move, other_move) is not none
    }
  }
}

// Whether a finding is in this bar, and if it blames a move, whether that move is sung there.
pub spec fn is_borne_out(voices: [Voice], arrival: Arrival, found: Finding) -> Bool {
  if found.bar != arrival.bar or (found.from is not none and found.from != arrival.from) {
    return false
  }

  match found.kind {
    :leap => any voice in voices { leaps_at(voice, arrival, found.time) }
    :parallel => any one in voices {
      any other in voices { are_parallel_at(one, other, arrival, found.time) }
    }
    :crossing | :range | :wrong_note => true
    :length | :remark => false
  }
}

// Whether both voices cross the barline in parallel. Two that share their written notes don't.
pub spec fn arrive_in_parallel(one: Voice, other: Voice, arrival: Arrival) -> Bool {
  note = notes_in(one, arrival.bar).first() else return false
  other_note = notes_in(other, arrival.bar).first() else return false
  is_one_line = one.staff == other.staff and (note.is_shared or other_note.is_shared)
  note.end > 0
    and other_note.end > 0
    and not is_one_line
    and move_to(one, arrival, 0) is some(move)
    and move_to(other, arrival, 0) is some(other_move)
    and pitch.parallel(move, other_move) is not none
}

// Whether a note that starts there is in a passage that names the voices at both positions.
pub spec fn is_inside(spans: [Span], pair: (Size, Size), bar: Size, time: Int) -> Bool {
  any span in spans {
    span.voices.has(pair.0)
      and span.voices.has(pair.1)
      and (span.first_bar < bar or (span.first_bar == bar and span.first_time <= time))
      and (bar < span.last_bar or (bar == span.last_bar and time <= span.last_time))
  }
}

// Whether they cross the barline in octaves or unisons, with all four notes inside such passages.
pub spec fn arrive_in_unison(
  one: Voice,
  other: Voice,
  arrival: Arrival,
  spans: [Span],
  pair: (Size, Size),
) -> Bool {
  from = arrival.from else return false
  before = sung_before(one, arrival, 0) else return false
  other_before = sung_before(other, arrival, 0) else return false
  move_to(one, arrival, 0) is some(move)
    and move_to(other, arrival, 0) is some(other_move)
    and pitch.parallel(move, other_move) is some(:octaves | :unisons)
    and is_inside(spans, pair, from, before.start)
    and is_inside(spans, pair, from, other_before.start)
    and is_inside(spans, pair, arrival.bar, 0)
}

// Whether a finding is of this kind and at this time, and names the jump that brings it about.
pub spec fn reports(found: Finding, kind: Kind, arrival: Arrival, time: Int) -> Bool {
  is_after_jump = time == 0 and arrival.from is some(from) and from + 1 != arrival.bar
  found.kind == kind
    and found.bar == arrival.bar
    and found.time == time
    and if is_after_jump { found.from == arrival.from } else { found.from is none }
}

pub spec fn is_reported(all: Set<Finding>, kind: Kind, arrival: Arrival, time: Int) -> Bool {
  any found in all { reports(found, kind, arrival, time) }
}

// Whether every awkward leap into or within the bar is there, and every parallel into it that
// isn't meant as a unison.
pub spec fn has_all_faults(
  all: Set<Finding>,
  voices: [Voice],
  spans: [Span],
  arrival: Arrival,
) -> Bool {
  has_leaps = every voice in voices {
    every note in notes_in(voice, arrival.bar) {
      if leaps_at(voice, arrival, note.start) { is_reported(all, :leap, arrival, note.start) }
    }
  }

  has_leaps and every at, one in voices {
    every later in at + 1..voices.size {
      if arrive_in_parallel(one, voices[later], arrival) {
        is_reported(all, :parallel, arrival, 0)
          or arrive_in_unison(one, voices[later], arrival, spans, (at, later))
      }
    }
  }
}

// Whether the note is sung afresh, and isn't the rest of a tied one.
pub spec fn strikes(voice: Voice, arrival: Arrival, at: Int) -> Bool {
  note = notes_in(voice, arrival.bar).get(at) else return false
  before = sung_before(voice, arrival, at) else return true
  not (before.tone.ties_forward
    and note.tone.ties_back
    and before.tone.pitch.height() == note.tone.pitch.height())
}

// Whether the other note is sounding as the first starts, and isn't the same one at any octave.
pub spec fn clashes(note: Note, other: Note) -> Bool {
  other.start <= note.start < min(note.end, other.end)
    and (note.tone.pitch.height() - other.tone.pitch.height()) % 12 != 0
}

pub spec fn are_in_order(notes: [Note]) -> Bool {
  every at, note in notes {
    every later in at + 1..notes.size { note.end <= notes[later].start }
  }
}

pub spec fn blames_note(all: Set<Finding>, bar: Size, time: Int) -> Bool {
  any found in all {
    found.kind is :wrong_note and found.bar == bar and found.time == time
  }
}

// Whether every note is there that one voice strikes inside a passage, against the other's.
pub spec fn has_wrong_notes_of(
  all: Set<Finding>,
  one: Voice,
  other: Voice,
  arrival: Arrival,
  spans: [Span],
  pair: (Size, Size),
) -> Bool {
  notes = notes_in(one, arrival.bar)
  other_notes = notes_in(other, arrival.bar)
  not (are_in_order(notes) and are_in_order(other_notes)) or every at, note in notes {
    every other_note in other_notes {
      if strikes(one, arrival, at)
          and clashes(note, other_note)
          and is_inside(spans, pair, arrival.bar, note.start) {
        blames_note(all, arrival.bar, note.start)
      }
    }
  }
}

pub spec fn has_wrong_notes(
  all: Set<Finding>,
  voices: [Voice],
  spans: [Span],
  arrival: Arrival,
) -> Bool {
  every at, one in voices {
    every later in at + 1..voices.size {
      has_wrong_notes_of(all, one, voices[later], arrival, spans, (at, later))
        and has_wrong_notes_of(all, voices[later], one, arrival, spans, (later, at))
    }
  }
}
