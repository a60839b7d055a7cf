// Runs every check on a score, and accounts for whatever they couldn't look at.
import ./chords
import ./faults
import ./finding { Finding, Findings, Gap }
import ./jumps
import ./lengths { Timing, blames_length, is_overfull }
import ./motion { has_all_faults, has_wrong_notes, is_borne_out }
import ./part_bars { full_length, is_excused }
import ./passage { Passage }
import ./pitch { Range }
import ./route { Arrival, Route, is_doubted }
import ./score { Casting, Score, Voice }
import ./sharing { Plan }
import ./signs
import ./tree { Element }
import ./unison { Span }
import ./verses { Verses, has_spare_verse, has_unsung_verse }
import ./words { Harmless }

// `voice` is the name of a voice or of a section.
pub data OwnRange { voice: Text, range: Range }

pub data Settings {
  castings: List<Casting> = [],
  ranges: List<OwnRange> = [],
  harmless: Harmless = Harmless.of([]),
  verses: Text? = none,
  unisons: List<Text> = [],
}

pub data Review {
  score: Score,
  ranges: List<Range?>,
  verses: Verses,
  passages: List<Passage>,
  plan: Plan,  // Which notes those take in, and which voices they fill out.
  route: Route,
  timings: List<Timing>,
  findings: List<Finding>,
  gaps: List<Gap>,
  dismissed: Size = 0,
  stale_dismissals: List<Text> = [],  // These match no parallel in the score.
}

pub data NoSuchVoice { name: Text }

// Whether all that the checks need to know about a voice in a bar was known.
spec fn Review.was_checked(self, voice: Size, bar: Size) -> Bool {
  @route.bars.has(bar)
    and not is_doubted(@route.doubts, bar)
    and @score.voices.get(voice) is some(singer)
    and singer.cells.get(bar) is some(:clear(_))
    and @ranges.get(voice) is some(some(_))
    and full_length(@score, bar) is not none
    and @timings.get(bar) is some(timing)
    and timing.is_judged
}

spec fn Review.is_marked(self, voice: Size, bar: Size) -> Bool {
  any gap in @gaps { gap.bar == bar and (gap.voice is none or gap.voice == voice) }
}

// Whether every bar of every voice was checked, as the report of a clean score says.
pub spec fn Review.is_complete(self) -> Bool {
  every voice in 0..@score.voices.size {
    every bar in 0..@score.bars.size { @was_checked(voice, bar) }
  }
}

// Whether the choir sings the bar, and certainly comes from the other if there is one.
spec fn is_on_route(route: Route, arrival: Arrival) -> Bool {
  if arrival.from is some(from) {
    route.joins(from, arrival.bar)
  } else {
    route.bars.has(arrival.bar)
  }
}

spec fn is_sung_fault(voices: [Voice], route: Route, found: Finding) -> Bool {
  found.kind is :length | :remark or any arrival: Arrival {
    is_on_route(route, arrival) and is_borne_out(voices, arrival, found)
  }
}

spec fn catches_wrong_notes(
  all: Set<Finding>,
  voices: [Voice],
  spans: [Span],
  route: Route,
) -> Bool {
  in_every_bar = every bar in route.bars {
    any arrival: Arrival {
      arrival.bar == bar
        and is_on_route(route, arrival)
        and has_wrong_notes(all, voices, spans, arrival)
    }
  }

  in_every_bar and every arrival: Arrival {
    if arrival.from is not none and is_on_route(route, arrival) {
      has_wrong_notes(all, voices, spans, arrival)
    }
  }
}

proof fn still_catches_wrong_notes(
  some_found: Set<Finding>,
  all: Set<Finding>,
  voices: [Voice],
  spans: [Span],
  route: Route,
) {
  require every found in some_found { all.has(found) }
  require catches_wrong_notes(some_found, voices, spans, route)
  claim catches_wrong_notes(all, voices, spans, route)

  prove every arrival: Arrival {
    if has_wrong_notes(some_found, voices, spans, arrival) {
      has_wrong_notes(all, voices, spans, arrival)
    }
  }
}

pub fn of(root: Element, settings: Settings) -> Review {
  // A leap or a parallel is caught on every way into a bar, by a jump or otherwise. Calling a
  // passage unison hides only the octaves and unisons inside it, between its own voices.
  claim if succeeds {
    every arrival: Arrival {
      if arrival.from is not none and is_on_route(result.route, arrival) {
        has_all_faults(Set.of(result.findings), result.score.voices, result.plan.spans, arrival)
      }
    }
  }

  // A wrong note in a unison passage is caught in every bar that's sung, and on every way into it.
  claim if succeeds {
    catches_wrong_notes(
      Set.of(result.findings),
      result.score.voices,
      result.plan.spans,
      result.route,
    )
  }

  // Notes that are never sung in succession are never blamed.
  claim if succeeds {
    every found in result.findings { is_sung_fault(result.score.voices, result.route, found) }
  }

  // A pickup or a split bar isn't called a mistake, but a bar with too many beats is.
  claim if succeeds
      and score.read(root, settings.castings) returns as_printed
      and sharing.apply(as_printed, result.plan) returns written
      and signs.read(root, written.bars.size, settings.harmless, result.verses) returns read_signs {
    every found in result.findings {
      if found.kind is :length { not is_excused(written, read_signs, result.route, found.bar) }
    }
  }

  claim if succeeds
      and score.read(root, settings.castings) returns as_printed
      and sharing.apply(as_printed, result.plan) returns written {
    every bar in result.route.bars {
      if is_overfull(written, bar) { blames_length(Set.of(result.findings), bar) }
    }
  }

  // Silence is never approval.
  claim if succeeds {
    every voice in 0..result.score.voices.size {
      every bar in 0..result.score.bars.size {
        result.was_checked(voice, bar) or result.is_marked(voice, bar)
      }
    }
  }

  // A hymn never passes with the step between its verses unchecked, unless she says there's none.
  claim if succeeds and result.gaps.is_empty() and settings.verses != "none" {
    every bar in 0..result.score.bars.size {
      not has_unsung_verse(result.score.bars, result.route, bar)
    }
  }

  claim if succeeds and result.gaps.is_empty() and settings.verses is none {
    every bar in 0..result.score.bars.size {
      not has_spare_verse(result.score.bars, result.route, bar)
    }
  }

  claim if succeeds
      and result.gaps.is_empty()
      and settings.verses is some(text)
      and text != "none" {
    result.verses is :sung_again(stretch) and result.route.joins(stretch.last, stretch.first)
  }

  // The voices and the route that those speak of are the ones that were read from the score.
  claim if succeeds
      and score.read(root, settings.castings) returns as_printed
      and sharing.apply(as_printed, result.plan) returns written {
    lengths.only_marks_unclear(written, result.score)
  }

  claim if succeeds
      and signs.read(
        root, result.score.bars.size, settings.harmless, result.verses,
      ) returns read_signs
      and jumps.unfold(read_signs) returns unfolded {
    identical(result.route, unfolded)
  }

  printed = score.read(root, settings.castings)
  for own in settings.ranges {
    if not printed.voices.any(voice => voice.closeness(own.voice) > 0) {
      fail NoSuchVoice { name: own.voice }
    }
  }

  said = verses.read(settings.verses, printed.bars)
  passages = settings.unisons.map(text => passage.read(text, printed))
  marks = signs.read(root, printed.bars.size, settings.harmless, said)
  route = jumps.unfold(marks)
  plan = passage.plan(passages, printed, marks, route)

  var grid = sharing.apply(printed, plan), findings = Findings {}
  ranges = grid.voices.map(voice => range_of(voice, settings.ranges))
  timings = lengths.check(edit grid, marks, route, edit findings)
  mark_passed_ties(edit grid, route)
  check_notes(grid, ranges, plan.spans, route, edit findings.found)

  in_order = findings.found.keys().sorted_by(found => (found.bar, found.time, Int(found.kind)))

  // Sorting loses nothing.
  prove every found in findings.found { Set.of(in_order).has(found) }
  proof still_catches_wrong_notes(findings.found, Set.of(in_order), grid.voices, plan.spans, route)
  prove every bar in route.bars {
    if blames_length(findings.found, bar) { blames_length(Set.of(in_order), bar) }
  }

  gaps = route_gaps(route, grid.bars.size)
    + verses.gaps(grid.bars, route, said)
    + voice_gaps(grid, ranges)
    + findings.gaps
  Review {
    score: grid,
    ranges,
    verses: said,
    passages,
    plan,
    route,
    timings,
    findings: in_order,
    gaps,
  }
}

// This comes after the bars are timed, since a tie casts no doubt on their lengths.
fn mark_passed_ties(edit grid: Score, route: Route) {
  claim lengths.only_marks_unclear(old grid, grid)

  // A step that's been cut may still be sung, so its ties count too.
  arrivals = Route { bars: route.bars }.arrivals()
  for edit voice in grid.voices {
    tied_into = Set.of(arrivals.filter_map(arrival => {
      from = voice.chords[try arrival.from].last
      if chords.passes_tie(from, voice.chords[arrival.bar].first) { arrival.bar } else { none }
    }))

    for bar, edit cell in voice.cells {
      if cell is :clear(_) and (voice.chords[bar].has_passed_tie or tied_into.has(bar)) {
        cell = :unclear(:passed_tie)
      }
    }
  }
}

fn check_notes(
  grid: Score,
  ranges: [Range?],
  spans: [Span],
  route: Route,
  edit found: Set<Finding>,
) {
  claim every one in old found { found.has(one) }
  claim every one in found {
    (old found).has(one) or (one.kind is not :length and is_sung_fault(grid.voices, route, one))
  }

  claim every arrival: Arrival {
    if arrival.from is not none and is_on_route(route, arrival) {
      has_all_faults(found, grid.voices, spans, arrival)
    }
  }

  claim catches_wrong_notes(found, grid.voices, spans, route)

  arrivals = route.arrivals()
  for arrival in arrivals {
    invariant every one in old found { found.has(one) }
    invariant every one in found {
      (old found).has(one) or (one.kind is not :length and is_sung_fault(grid.voices, route, one))
    }

    invariant every done in arrivals {
      _rest.has(done)
        or (has_all_faults(found, grid.voices, spans, done)
          and has_wrong_notes(found, grid.voices, spans, done))
    }

    faults.check(grid, ranges, spans, arrival, edit found)
  }
}

// A range for "Alto 2" wins over one for all the altos.
fn range_of(voice: Voice, ranges: [OwnRange]) -> Range? {
  closest = ranges.reversed().max_by(own => voice.closeness(own.voice))
  if closest is some(own) and voice.closeness(own.voice) > 0 { return own.range }
  (try voice.section).range()
}

fn route_gaps(route: Route, bar_count: Size) -> List<Gap> {
  // Every bar is sung or else marked unchecked, and so is every doubt about the order.
  claim every bar in 0..bar_count { route.bars.has(bar) or result.any(gap => gap.bar == bar) }
  claim every doubt in route.doubts { result.any(gap => gap.bar == doubt.bar) }
  claim every gap in result { gap.voice is none }

  var gaps = route.doubts.map(doubt => Gap { bar: doubt.bar, reason: doubt.reason() })
  sung = Set.of(route.bars)
  for bar in 0..bar_count {
    if not sung.has(bar) {
      gaps.push(Gap { bar, reason: "the repeats and jumps never lead here" })
    }
  }

  gaps
}

fn voice_gaps(grid: Score, ranges: [Range?]) -> List<Gap> {
  require ranges.size == grid.voices.size
  require every voice in grid.voices { voice.cells.size == grid.bars.size }

  // Whatever wasn't understood is marked unchecked, for that voice and that bar.
  claim every at, voice in grid.voices {
    every bar, cell in voice.cells {
      if cell is :unclear(_) or ranges[at] is none {
        result.any(gap => gap.bar == bar and gap.voice == at)
      }
    }
  }

  var gaps = List<Gap>()
  for at, voice in grid.voices {
    for bar, cell in voice.cells {
      if cell is :unclear(obstacle) { gaps.push(Gap { bar, voice: at, reason: obstacle.reason }) }
      if ranges[at] is none {
        gaps.push(Gap {
          bar,
          voice: at,
          reason: "the range isn't known, so give --range or --voices",
        })
      }
    }
  }

  gaps
}

pub table Verdict | exit_code: u8 {
  clean           | 0
  faulty          | 1
  incomplete      | 3
}

pub fn Review.verdict(self) -> Verdict {
  // A score passes only if all of it was checked, and nothing was wrong.
  claim (result is :clean) == (@gaps.is_empty() and @findings.all(found => found.kind is :remark))
  claim (result is :faulty) == @findings.any(found => found.kind is not :remark)

  if @findings.any(found => found.kind is not :remark) { return :faulty }
  if @gaps.is_empty() { :clean } else { :incomplete }
}
