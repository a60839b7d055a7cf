// Why a voice's notes in a bar couldn't be checked.

pub table Obstacle | reason: Str {
  bad_length       | "a length is missing or can't be read"
  misprinted       | "a note isn't printed as it's played back"
  bad_pitch        | "a pitch is missing, microtonal or can't be read"
  bad_transpose    | "the transposition can't be read"
  unpitched        | "it has spoken or unpitched notes"
  grace            | "it has grace notes"
  ornament         | "it has an ornament or a slide"
  cue              | "it has cue notes"
  hidden           | "it has notes that aren't printed"
  some_passes      | "it has notes that are sung only some of the times"
  shorthand        | "it's written as slashes or a repeat-bar sign"
  uneven_chord     | "a chord's notes don't belong together"
  overlap          | "its notes overlap, or start before the bar does"
  cross_staff      | "a voice moves to another staff"
  mid_bar_meter    | "the time signature changes inside the bar"
  unknown_markup   | "it has markup that this program doesn't know"
  empty            | "it has no notes or rests"
  blank            | "some of its beats have no note or rest printed"
  crowded          | "its staff has more than two voices at once"
  unwritten        | "only the other voice on its staff is written"
  passed_tie       | "a tie passes from one voice to the other"
  misaligned       | "its part doesn't have as many bars as the others"
  mixed_meters     | "the parts have time signatures of different lengths"
  wrong_length     | "its notes can't be lined up until the bar adds up"
}
