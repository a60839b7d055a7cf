// Follows one voice through a bar: which note leads to which, and which are only tied over.
import ./pitch { Move, Pitch }
import ./staff { Line, Note }

// `previous` is the note that's sung straight before this one, with no rest between.
pub data Sung { note: Note, previous: Note? }

// `before` is the voice's line in the bar that the choir comes from, if that's known.
pub fn follow(before: read Line?, line: Line) -> List<Sung> {
  claim result.size == line.notes.size
  claim every at, sung in result { sung.note == line.notes[at] }

  // Within the bar, a note follows the one that ends as it starts, and never crosses a rest.
  claim every at in 1..result.size {
    if line.notes[at - 1].end == line.notes[at].start {
      result[at].previous == line.notes[at - 1]
    } else {
      result[at].previous is none
    }
  }

  // Across the barline, the one note has to end its bar and the other has to begin its own.
  claim if result.first() is some(first) {
    if before is some(earlier)
        and earlier.notes.last() is some(last)
        and last.end == earlier.length
        and first.note.start == 0 {
      first.previous == last
    } else {
      first.previous is none
    }
  }

  List.filled_by(line.notes.size, at => {
    Sung { note: line.notes[at], previous: note_before(before, line, at) }
  })
}

fn note_before(before: read Line?, line: Line, at: Size) -> Note? {
  start = line.notes[at].start
  if at > 0 {
    return if line.notes[at - 1].end == start { line.notes[at - 1] } else { none }
  }

  earlier = try before
  last = try earlier.notes.last()
  if start == 0 and last.end == earlier.length { last } else { none }
}

pub fn Sung.pitch(self) -> Pitch { @note.tone.pitch }

// Whether it's only the rest of a tied note. A tie needs both of its ends, so one that leads into
// a first ending doesn't also hold a note on the way to the second.
pub fn Sung.is_held(self) -> Bool {
  claim if result {
    @note.tone.ties_back and @previous?.tone.ties_forward == true
  }

  // A held note isn't checked, so no move may hide behind a tie.
  claim if result { @move() is some(move) and move.semitones() == 0 }

  previous = @previous else return false
  previous.tone.is_tied_to(@note.tone)
}

pub fn Sung.move(self) -> Move? { Move { from: (try @previous).tone.pitch, to: @pitch() } }

// Whether both voices on the staff make this move on the same written notes.
pub fn Sung.is_shared_move(self) -> Bool { @note.is_shared and @previous?.is_shared == true }
