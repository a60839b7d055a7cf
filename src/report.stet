// Puts a review into words.
import ./finding { Finding }
import ./meter
import ./review { Review }

pub fn text(review: Review) -> Text {
  // It ends with the summary.
  claim if unchecked_lines(review) returns lines and summary(review, lines.size) returns last {
    result.bytes.ends_with(last.bytes + ['\n'])
  }

  unchecked = unchecked_lines(review)
  paragraphs = [
    heading(review),
    review.findings.map(found => line(review, found)),
    unchecked,
    dismissal_lines(review),
  ]

  var output = ""
  for lines in paragraphs {
    for each_line in lines { output.add("{each_line}\n") }
    if not lines.is_empty() { output.add("\n") }
  }

  output.add(summary(review, unchecked.size))
  output.add("\n")
  output
}

fn heading(review: Review) -> List<Text> {
  var voices = List<Text>()
  for at, voice in review.score.voices {
    voices.push(
      if review.ranges[at] is some(range) { "{voice.name} {range.name()}" } else { voice.name }
    )
  }

  var lines: List<Text> = ["Voices: {voices.join(", ")}"]
  if not review.score.accompaniment.is_empty() {
    lines.push("Not checked, as accompaniment: {review.score.accompaniment.join(", ")}")
  }

  lines.push("Sung order: {runs(review.route.bars).map(run => run.label(review)).join(", ")}")
  for passage in review.passages {
    names = passage.voices.map(at => review.score.voices[at].name)
    who = if passage.names_voices { names.join(" and ") } else { "all voices" }
    lines.push("Unison: {passage.typed_places}, {who}")
  }

  lines
}

pub fn line(review: Review, found: Finding) -> Text {
  bar = review.score.bars[found.bar]
  time = review.timings[found.bar].offset + found.time
  beat = meter.beat_name(time, bar.meter)
  remark = if found.kind is :remark { "remark: " } else { "" }
  jump = if found.from is some(from) {
    ", coming from bar {review.score.bars[from].label}"
  } else {
    ""
  }

  "{remark}bar {bar.label}, beat {beat}, {found.voices}: {found.detail}{jump}"
}

// A parallel's line without its notes, which is the same in any key. Only the detail is cut, since
// the name of a bar or a voice may have commas too.
pub fn short_line(review: Review, parallel: Finding) -> Text {
  // It's the whole line, less only the notes.
  claim if line(review, parallel) returns whole {
    jump = way_in(review, parallel)
    notes = parallel.detail.bytes[parallel.detail.cut(',').0.size..]
    result.bytes.ends_with(jump)
      and whole.bytes == result.bytes[..result.size - jump.size] + notes + jump
  }

  line(review, Finding { ..parallel, detail: parallel.detail.cut(',').0 })
}

// The words that name the jump, if one brings the finding about.
spec fn way_in(review: Review, found: Finding) -> [u8] {
  from = found.from else return []
  bar = review.score.bars.get(from) else return []
  ", coming from bar ".bytes + bar.label.bytes
}

// Whatever their notes, the short line for one way into a bar is never that for another.
pub proof fn short_lines_tell_ways_apart(review: Review, one: Finding, other: Finding) {
  require one.bar == other.bar and one.time == other.time and one.voices == other.voices
  require one.kind == other.kind and one.detail.cut(',').0 == other.detail.cut(',').0
  require way_in(review, one) != way_in(review, other)
  claim if short_line(review, one) returns first and short_line(review, other) returns second {
    first != second
  }
}

// Bars that are written one after the other.
data Run { first: Size, last: Size }

fn runs(bars: [Size]) -> List<Run> {
  var found = List<Run>()
  for bar in bars {
    if not found.is_empty() and found[found.size - 1].last + 1 == bar {
      found[found.size - 1].last = bar
    } else {
      found.push(Run { first: bar, last: bar })
    }
  }

  found
}

fn Run.label(self, review: Review) -> Text {
  bars = review.score.bars
  if @first == @last { bars[@first].label } else { "{bars[@first].label}-{bars[@last].label}" }
}

// One line for each reason and run of bars, with all the voices that it goes for.
fn unchecked_lines(review: Review) -> List<Text> {
  var bars_by_cause = Map<(Size?, Text), Set<Size>>()
  for gap in review.gaps {
    bars_by_cause.get_or_insert((gap.voice, gap.reason), Set()).add(gap.bar)
  }

  var passages = Map<(Run, Text), List<Text>>()
  for (voice, reason), bars in bars_by_cause {
    for run in runs(bars.keys().sorted()) {
      edit names = passages.get_or_insert((run, reason), [])
      if voice is some(at) { names.push(review.score.voices[at].name) }
    }
  }

  passages.entry_list().sorted_by(entry => entry.key.0.first).map(entry => {
    (run, reason) = entry.key
    is_everyone = entry.value.is_empty()
      or (entry.value.size > 1 and entry.value.size == review.score.voices.size)
    voices = if is_everyone { "all voices" } else { entry.value.join(" and ") }
    "unchecked: {if run.first == run.last { "bar" } else { "bars" }} {run.label(review)}, {voices}: {reason}"
  })
}

fn dismissal_lines(review: Review) -> List<Text> {
  var lines = review.stale_dismissals.map(entry => "remark: no parallel matches \"{entry}\"")
  if review.dismissed > 0 {
    lines.push("{review.dismissed.with_noun("parallel", "parallels")} dismissed as intended.")
  }

  lines
}

fn summary(review: Review, unchecked: Size) -> Text {
  claim (result == "No faults. Every bar of every voice was checked.")
    == (review.verdict() is :clean)

  faults = review.findings.count(found => found.kind is not :remark).with_noun("fault", "faults")
  passages = unchecked.with_noun("passage", "passages")
  match review.verdict() {
    :clean => "No faults. Every bar of every voice was checked."
    :incomplete => "No faults in what was checked, but {passages} couldn't be."
    :faulty if unchecked == 0 => "{faults}."
    :faulty => "{faults}, and {passages} couldn't be checked."
  }
}
