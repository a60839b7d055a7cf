// Runs every check on a score, and accounts for whatever they couldn't look at.
import ./faults
import ./finding { Finding, Findings, Gap }
import ./jumps
import ./lengths { Timing }
import ./pitch { Range }
import ./route { Route }
import ./score { Casting, Score, Voice, is_same_name }
import ./signs
import ./tree { Element }

// `voice` is the name of a voice or of a section.
pub data OwnRange { voice: Text, range: Range }

pub data Settings { castings: List<Casting> = [], ranges: List<OwnRange> = [] }

pub data Review {
  score: Score,
  ranges: List<Range?>,
  route: Route,
  timings: List<Timing>,
  findings: List<Finding>,
  gaps: List<Gap>,
  dismissed: Size = 0,
  stale_dismissals: List<Text> = [],  // These match no parallel in the score.
}

pub data NoSuchVoice { name: Text }

pub fn of(root: Element, settings: Settings) -> Review {
  var grid = score.read(root, settings.castings), findings = Findings {}
  for own in settings.ranges {
    if not grid.voices.any(voice => closeness(own, voice) > 0) {
      fail NoSuchVoice { name: own.voice }
    }
  }

  ranges = grid.voices.map(voice => range_of(voice, settings.ranges))
  marks = signs.read(root, grid.bars.size)
  route = jumps.unfold(marks)
  timings = lengths.check(edit grid, marks, route, edit findings)
  for arrival in route.arrivals() { faults.check(grid, ranges, arrival, edit findings.found) }

  gaps = route_gaps(route, grid.bars.size) + voice_gaps(grid.voices, ranges) + findings.gaps
  in_order = findings.found.keys().sorted_by(found => (found.bar, found.time, Int(found.kind)))
  Review { score: grid, ranges, route, timings, findings: in_order, gaps }
}

// A range for "Alto 2" wins over one for all the altos. 0 means that it doesn't apply.
fn closeness(own: OwnRange, voice: Voice) -> Int {
  if is_same_name(own.voice, voice.name) { return 3 }
  if is_same_name(own.voice, voice.undivided_name) { return 2 }
  if voice.section is some(section) and is_same_name(own.voice, section.title) { 1 } else { 0 }
}

fn range_of(voice: Voice, ranges: [OwnRange]) -> Range? {
  closest = ranges.reversed().max_by(own => closeness(own, voice))
  if closest is some(own) and closeness(own, voice) > 0 { return own.range }
  (try voice.section).range()
}

fn route_gaps(route: Route, bar_count: Size) -> List<Gap> {
  // Every bar is sung or else marked unchecked, and so is every doubt about the order.
  claim every bar in 0..bar_count { route.bars.has(bar) or result.any(gap => gap.bar == bar) }
  claim every doubt in route.doubts { result.any(gap => gap.bar == doubt.bar) }

  var gaps = route.doubts.map(doubt => Gap { bar: doubt.bar, reason: doubt.confusion.reason })
  sung = Set.of(route.bars)
  for bar in 0..bar_count {
    if not sung.has(bar) {
      gaps.push(Gap { bar, reason: "the repeats and jumps never lead here" })
    }
  }

  gaps
}

fn voice_gaps(voices: [Voice], ranges: [Range?]) -> List<Gap> {
  require ranges.size == voices.size

  // Whatever wasn't understood is marked unchecked, for that voice and that bar.
  claim every at, voice in voices {
    every bar, cell in voice.cells {
      if cell is :unclear(_) or ranges[at] is none {
        result.any(gap => gap.bar == bar and gap.voice == at)
      }
    }
  }

  var gaps = List<Gap>()
  for at, voice in voices {
    for bar, cell in voice.cells {
      if cell is :unclear(obstacle) { gaps.push(Gap { bar, voice: at, reason: obstacle.reason }) }
      if ranges[at] is none {
        gaps.push(Gap {
          bar,
          voice: at,
          reason: "the range isn't known, so give --range or --voices",
        })
      }
    }
  }

  gaps
}

pub table Verdict | exit_code: u8 {
  clean           | 0
  faulty          | 1
  incomplete      | 3
}

pub fn Review.verdict(self) -> Verdict {
  // A score passes only if all of it was checked, and nothing was wrong.
  claim (result is :clean) == (@gaps.is_empty() and @findings.all(found => found.kind is :remark))
  claim (result is :faulty) == @findings.any(found => found.kind is not :remark)

  if @findings.any(found => found.kind is not :remark) { return :faulty }
  if @gaps.is_empty() { :clean } else { :incomplete }
}
