// What the checks have to say about a score.

// A remark is worth a look, but isn't a mistake.
pub type Kind = parallel | crossing | leap | range | length | wrong_note | remark

// `time` is from the start of the written bar. `from` is the bar that the choir has just jumped
// from, if that's what brings the finding about.
pub data Finding {
  bar: Size,
  time: Int,
  kind: Kind,
  voices: Text,
  detail: Text,
  from: Size? = none,
}

// Something that wasn't checked in a bar. `voice` is none if that goes for all of them.
pub data Gap { bar: Size, voice: Size? = none, reason: Text }

pub data Findings { found: Set<Finding> = Set(), gaps: List<Gap> = [] }
