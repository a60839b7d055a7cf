# Notes

These rules hold within the known limits that README.md lists.

## Rules that must always hold
1. A fault that appears only when the choir jumps back, or skips to an ending or a coda, is caught.
2. Notes that are never sung in succession are never blamed.
3. A pickup, or a bar that's split by a repeat sign, isn't called a mistake.
4. Silence is never approval: a passage that wasn't understood is marked unchecked, and the score
   doesn't pass. So a hymn never passes with the step between its verses unchecked, unless the arranger
   has said there's none.
5. A line, whole or short, dismisses the parallel that the report prints it for, and hides nothing
   else. One that names no jump dismisses none that comes on a jump. A short line dismisses the same
   parallel in whatever key she puts the piece.
6. The XML parser can read only the score folder, and a tree that's too large or too deep is
   refused.
7. Calling words harmless changes only what those words caused.
8. Calling a passage unison hides no fault but the octaves and unisons inside it, between the voices
   that she named, and the score never passes if one of those strikes a different note from another
   there. A voice that the passage fills out has no fault of length to hide.

## Other rules
**Voices**
- The usual ranges are soprano C4-A5, mezzo A3-F5, alto G3-D5, tenor C3-G4, baritone G2-F4 and bass
  E2-D4. A voice of no known section is checked for everything but its range, which is unchecked.
- A part is accompaniment only if it has no lyrics, and every word of its name fits an instrument. So
  "Alto flute" is, and "Alto (with flute)" isn't. An instrument that isn't known needs `--skip`.
- Of two voices on a staff, the upper is the one with its stems up. Where a bar's stems don't say,
  those of most other bars do, or else it's the lower-numbered one. It belongs to the higher section,
  whichever is named first.
- Outside a unison passage, a single note on a shared staff is sung by both voices if the staff is one
  section's, if it never divides, or if the note is among chords. Otherwise the other voice is unchecked
  in the whole of that bar.
- A rest that's printed anywhere on a staff counts for both its voices, in telling whether a beat is
  blank. A bar that's wholly blank, with only hidden rests, is silent.
- A note is taken for spoken if its head is neither ordinary nor a shape note's, or if it's under a
  percussion clef. It's a cue if it's small, in brackets or on an ossia's staff.
- A note or a rest isn't played back as it's printed if its value differs, or the accidental beside it
  or above it does. But a tuplet's durations may be rounded, and a whole rest by itself fills any bar.
- A part with a different number of bars from the rest is unchecked throughout.

**Faults**
- A rest breaks the line, so there's no leap or parallel across one. A fermata doesn't.
- Parallels are judged by sound, and leaps by spelling. Parallel unisons are reported, unless the two
  voices sing the same written notes. Hidden fifths, and fifths by contrary motion, aren't.
- Any two voices can cross. Their sections say which belongs on top, or else the score's order does.
- A tie that passes between voices counts even from an unchecked bar, or over a step that's in doubt,
  and doesn't excuse a bar that doesn't add up. A chord of two equal pitches has no upper or lower note.
- A fault is reported once, at the note that's arrived at, however often it's sung.

**Options**
- A `--unison` or `--verses` range that fits two pairs of bars, as it can if their names have hyphens or
  colons, is refused. If `--verses` is given twice, the last counts.
- A beat in `--unison` is digits, with or without decimals, from 1 up to but not including 5 in 4/4.
  Without a time signature, it has no upper limit.
- A voice's name in `--unison` may have commas, and the longest name that fits is taken. The heading
  joins the voices that she named with "and", even if they're all of them.

**Unison**
- A written note is inside a passage if the beat that the report would print for it is. So a triplet's
  notes are at 1.33 and 1.67, and each of two tied notes goes by its own start.
- A wrong note's line never says where the choir comes from.
- The two voices of a divided part, such as "Choir upper" and "Choir lower", go by the part's name and
  get one line while they share a written note.
- A voice that stops early is filled out as far as the other voice on its staff goes, even if that
  leaves both too short or too long. Only the notes after it have to be inside, and not the rests. A
  whole-bar rest doesn't stop early.
- In settling how long a bar should be, a voice counts as it's written, unless the passages make all
  voices agree. One that has the bar's notes only because of a passage has no say, unless no other voice
  has, but is held to the length that's settled.
- If filling a voice out leaves it a beat with no note or rest, it's unchecked there. But it's judged
  as it's written if the bar takes its length from that voice, or from others as short.

**Bars**
- A beat is the time signature's lower number, so 6/8 has six. A pickup's beats count from the end.
- A pickup is a short first bar, or a short one after a sign or a double barline that's unnumbered or
  that its section's last bar completes. The last bar of a piece or a section may leave out the
  pickup's beats.
- An ending that goes back doesn't start with the pickup of the bars that are written after it.
- A short bar that could be either half of a bar is the second half if it follows a first, or if it
  leads on to a whole bar and has no `:|` or ending. Otherwise it starts on the downbeat.
- Two short bars make one if they add up and are sung in succession, across a sign, a double barline
  or a jump, or if the second is unnumbered. The second may be under a new time signature.
- Singing on past a D.C., a D.S. or a To Coda gets the same remark as singing on past a `:|`, unless
  the short bar ends a section.
- A bar that's split in three, as by an ending that starts inside it, is unchecked.
- Outside a unison passage, either voice on a staff doesn't add up if it just stops early, with no rest
  or chords after it.
- A voice whose bar doesn't add up is otherwise unchecked there, unless all the voices agree.
- The limit of 200 characters goes for every part, sung or not, and for the id of one with no name.
- A bar number that comes again is shown as "7 (2)". A bar with no number goes by its position.

**Order**
- A repeat sign or a jump in any part applies to all of them. One that's only in a part with a
  different number of bars is unchecked, and isn't followed.
- A segno, a coda or a repeat sign counts where it's printed. Inside a bar, it's unchecked.
- A barline inside a bar holds back the signs of every part, whichever part it's in. Any style but
  "none" counts, and so does a barline that's written among the notes with no location. A coda sign
  that's dragged from before the barline gets past it only if it's printed at the bar's end.
- A D.C. or D.S. is taken once, the last time that it's reached. After it, repeats are left out and
  the last endings are sung, unless the score says "con rep.".
- A jump is unchecked if another one leads the choir past it. A `:|` that would go back over a jump
  is unchecked, and isn't followed.
- A final barline in the middle of the piece is unchecked, unless it has a `:|`, a Fine, or a jump
  that leads to a Fine or a coda.
- An ending lasts until its `:|`, however long its bracket is drawn.
- Endings with no bar before them to repeat are unchecked, and so is a bracket with no start.
- A repeat of more than 32 passes, or any jump after the 20th, is unchecked.

**Words**
- Unknown words, and signs of the score's own making, mark their bar whether they're above any part, on
  a note or on an ending's bracket. A rehearsal letter and an ending's own numbers don't.
- A wording is all the text of one direction, of one mark on a note or of one ending's bracket. It's
  quoted if it isn't understood or can't be followed where it stands. It isn't quoted for what a sign
  beside it causes, or where a jump, a Fine or a coda only lacks the signs that go with it.
- An "al Coda", "al 𝄌" or "al Fine" belongs to a D.C. or D.S. in any part, even if it's set to play
  back as a To Coda or a Fine. The two are one wording, which starts with the jump. With other words in
  its direction, as in "rit. al fine", it doesn't belong to the jump.
- A segno or a coda symbol that's printed with known or harmless words counts as it would by itself.
- A D.C. or D.S. with unknown words after it is followed, and its bar is unchecked. One with words
  before it, as in "no D.C.", isn't followed.
- "Verse", "Refrain" and the like are headings at the start of a bar, unless it's a section's last.

**Verses**
- Lyrics under rests aren't counted. A line that only extends a syllable counts, and an empty one
  doesn't. If a skipped part has a different number of bars, they go by position, and any extra ones
  count as the last.
- A line of lyrics with no number goes by its place under its note. Lines under one note all count,
  even if they have the same number.
- The last bar with too many verses is the last as it's written, and not as it's sung.
- The score's own D.S. never goes to the first bar of `--verses` for want of a segno. If the last bar
  already has a jump, it's unchecked, unless that's a D.S. to a segno in the first.
