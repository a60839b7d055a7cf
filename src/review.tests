// Compares the whole review with a slow model, which writes the performance out beat by beat.
import ./checking { details }
import ./intended
import ./report
import ./shorthand

table Key | name_in_score: Str | semitone: Int {
  b3      | "B3"               | 59
  c4      | "C4"               | 60
  d4      | "D4"               | 62
  f4      | "F4"               | 65
  g4      | "G4"               | 67
  a4      | "A4"               | 69
  c5      | "C5"               | 72
  d5      | "D5"               | 74
}

data Note { key: Key, ties_back: Bool, ties_forward: Bool }

// A beat of one voice. `hold` lengthens the note or rest before it, or is a rest if it's first.
type Beat = sing(Note) | rest | hold

// In a bar that has `has_one_rhythm`, the alto moves with the soprano, so it can be written as
// chords.
data ModelBar { soprano: [Beat; 3], alto: [Beat; 3], has_one_rhythm: Bool }

fn ModelBar.voices(self, beats: Size) -> List<List<Beat>> {
  var soprano = copy @soprano[..beats], alto = copy @alto[..beats]
  for at in 0..beats {
    if not @has_one_rhythm { break }
    if soprano[at] is :sing(high) and alto[at] is :sing(low) {
      if low.key.semitone > high.key.semitone { swap(edit soprano[at], edit alto[at]) }
    } else {
      if soprano[at] is :sing(_) { soprano[at] = :hold }
      alto[at] = soprano[at]
    }
  }

  [soprano, alto]
}

type Section =
  | plain(ModelBar)
  | repeated(ModelBar, ModelBar)
  | sung_thrice(ModelBar, ModelBar)
  | with_endings(ModelBar, ModelBar, ModelBar)
  | with_long_ending(ModelBar, ModelBar, ModelBar, ModelBar)
  | with_three_endings(ModelBar, ModelBar, ModelBar, ModelBar)
  | with_ending_sung_twice(ModelBar, ModelBar, ModelBar)

type Sections = List<Section> where 1 <= it.size <= 2
type Return = straight_on | da_capo | dal_segno
type Exit = no_exit | al_fine | al_coda

// With `has_pickups`, each section starts on the last beat of a bar, and so ends a beat early.
data Form { jump: Return, exit: Exit, is_con_rep: Bool, has_pickups: Bool, shares_staff: Bool }

// The segno starts the verse, the Fine or To Coda ends it, and the D.C. or D.S. ends the bridge.
data Piece { intro: Sections, verse: Sections, bridge: Sections, coda: Sections }

// From the beat `single_from`, a shared staff has just the soprano's notes.
data WrittenBar {
  voices: List<List<Beat>>,
  first_beat: Int,
  before: Text,
  after: Text,
  single_from: Size? = none,
}

data Written { has_pickups: Bool, bars: List<WrittenBar> = [] }

data Stretch { with_repeats: List<Int> = [], without_repeats: List<Int> = [] }

// Returns the new bar's position, as a list that can be joined to others.
fn Written.add(edit self, bar: ModelBar, beats: Size, before: Str, after: Str) -> List<Int> {
  @bars.push(WrittenBar {
    voices: bar.voices(beats),
    first_beat: if beats == 1 { 3 } else { 1 },
    before,
    after,
  })

  [@bars.size - 1]
}

fn Written.open(edit self, bar: ModelBar, sign: Str) -> List<Int> {
  if @has_pickups { @add(bar, 1, sign, "") + @add(bar, 3, "", "") } else { @add(bar, 3, sign, "") }
}

fn Written.close(edit self, bar: ModelBar, before: Str, after: Str) -> List<Int> {
  @add(bar, if @has_pickups { 2 } else { 3 }, before, after)
}

// Returns the bars of each pass through the section.
fn Written.add_section(edit self, section: Section) -> List<List<Int>> {
  match section {
    :plain(bar) if @has_pickups => [@open(bar, "") + @close(bar, "", "=")]
    :plain(bar) => [@open(bar, "")]
    :repeated(first, last) => List.filled(2, @open(first, "(") + @close(last, "", ")"))
    :sung_thrice(first, last) => List.filled(3, @open(first, "(") + @close(last, "", ")3"))
    :with_endings(start, first, second) => {
      body = @open(start, "(")
      [body + @close(first, "[1", ")"), body + @close(second, "[2", "=")]
    }
    :with_long_ending(start, first, more, second) => {
      body = @open(start, "(")
      first_pass = body + @add(first, 3, "[1", "") + @close(more, "", ")")
      [first_pass, body + @close(second, "[2", "=")]
    }
    :with_three_endings(start, first, second, third) => {
      body = @open(start, "(")
      endings = [@close(first, "[1", ")"), @close(second, "[2", ")"), @close(third, "[3", "=")]
      endings.map(ending => body + ending)
    }
    :with_ending_sung_twice(start, first, last) => {
      body = @open(start, "(")
      List.filled(2, body + @close(first, "[1,2", ")")) + [body + @close(last, "[3", "=")]
    }
  }
}

fn Written.add_all(edit self, sections: [Section]) -> Stretch {
  var stretch = Stretch {}
  for section in sections {
    passes = @add_section(section)
    for pass in passes { stretch.with_repeats.extend(pass) }
    stretch.without_repeats.extend(passes[passes.size - 1])
  }

  stretch
}

// Returns the written bars, and the order that they're sung in.
fn write_out(piece: Piece, form: Form) -> (List<WrittenBar>, List<Int>) {
  var written = Written { has_pickups: form.has_pickups }
  intro = written.add_all(piece.intro)
  segno = written.bars.size
  verse = written.add_all(piece.verse)
  exit = written.bars.size - 1
  bridge = written.add_all(piece.bridge)
  jump = written.bars.size - 1
  var order = intro.with_repeats + verse.with_repeats + bridge.with_repeats
  if form.jump is :straight_on { return (written.bars, order) }

  written.bars[jump].after.add(if form.jump is :da_capo { " !D.C." } else { " !D.S." })
  if form.is_con_rep { written.bars[jump].after.add("_con_rep.") }
  if form.jump is :dal_segno { written.bars[segno].before.add(" $") }

  var again: List<Stretch> = if form.jump is :da_capo { [intro, verse] } else { [verse] }
  if form.exit is :no_exit { again.push(bridge) }
  for stretch in again {
    order.extend(if form.is_con_rep { stretch.with_repeats } else { stretch.without_repeats })
  }

  if form.exit is :al_fine {
    written.bars[exit].after.add(" !Fine")
    return (written.bars, order)
  }

  coda = written.add_all(piece.coda)
  if form.exit is :al_coda {
    written.bars[exit].after.add(" !To_Coda")
    written.bars[jump + 1].before.add(" @")
  }

  (written.bars, order + coda.with_repeats)
}

fn Note.text(self) -> Text {
  "{if @ties_back { "~" } else { "" }}{@key.name_in_score}{if @ties_forward { "~" } else { "" }}"
}

// One voice, or several with the same rhythm as chords.
fn music(voices: [List<Beat>]) -> Text {
  var events = List<(Text, Int)>()
  for at, beat in voices[0] {
    if beat is :hold and at > 0 {
      events[events.size - 1].1 += 1
    } else {
      chord = voices.filter_map(voice => if voice[at] is :sing(note) { note.text() } else { none })
      events.push((if chord.is_empty() { "r" } else { chord.join("+") }, 1))
    }
  }

  events.map(((name, beats)) => "{name}:{beats}").join(" ")
}

fn WrittenBar.fits_chords(self) -> Bool {
  for at, upper in @voices[0] {
    fits = match (upper, @voices[1][at]) {
      (:sing(high), :sing(low)) => high.key.semitone > low.key.semitone
      (_, lower) => upper == lower
    }

    if not fits { return false }
  }

  true
}

fn engrave(bars: [WrittenBar], shares_staff: Bool) -> Element {
  var upper = List<Text>(), lower = List<Text>()
  for bar in bars {
    notes = if not shares_staff or bar.single_from is not none {
      music(bar.voices[..1])
    } else if bar.fits_chords() {
      music(bar.voices)
    } else {
      "{music(bar.voices[..1])} & {music(bar.voices[1..])}"
    }

    // A voice that stops early comes after the signs, or they'd be printed inside the bar.
    short_alto = if shares_staff and bar.single_from is some(beat) and beat > 0 {
      "& {music([copy bar.voices[1][..beat]])}"
    } else {
      ""
    }

    upper.push("3/4 {bar.before} {notes} {bar.after} {short_alto}")
    lower.push("3/4 {music(bar.voices[1..])}")
  }

  if shares_staff { return shorthand.score([("S/A", upper.join("|"))]) }
  shorthand.score([("Soprano", upper.join("|")), ("Alto", lower.join("|"))])
}

// What a voice is doing on one beat. `is_inside` says where its written note started.
data Sound {
  semitone: Int? = none,
  is_struck: Bool = false,
  ties_forward: Bool = false,
  is_inside: Bool = false,
}

fn sound(beat: Beat, starts_bar: Bool, is_inside: Bool, before: Sound) -> Sound {
  if beat is :hold and not starts_bar { return Sound { ..before, is_struck: false } }
  :sing(note) = beat else return Sound {}
  is_tied = before.ties_forward and note.ties_back and before.semitone == note.key.semitone
  Sound {
    semitone: note.key.semitone,
    is_struck: not is_tied,
    ties_forward: note.ties_forward,
    is_inside,
  }
}

fn motion(before: Sound, now: Sound) -> Int? {
  if now.is_struck { (try now.semitone) - (try before.semitone) } else { none }
}

// The bars in which a tie ends, having gone from one note of a chord to the other note of the next.
fn with_passed_ties(bars: [WrittenBar], order: [Int], form: Form) -> Set<Int> {
  var found = Set<Int>(), before = List<Note>()
  for at in order {
    bar = bars[at]
    has_chords = form.shares_staff and bar.single_from is none and bar.fits_chords()
    for beat, upper in bar.voices[0] {
      if upper is :hold and beat > 0 { continue }
      var chord = List<Note>()
      if has_chords and upper is :sing(high) and bar.voices[1][beat] is :sing(low) {
        chord = [high, low]
      }

      for voice, note in chord {
        other = before.get(1 - voice) else continue
        if other.ties_forward and note.ties_back and other.key == note.key { found.add(at) }
      }

      before = chord
    }
  }

  found
}

// Each fault is the outline of its line in the report. `in_unison` has written bars and beats.
fn model_faults(
  bars: [WrittenBar],
  order: [Int],
  unchecked: Set<Int>,
  in_unison: Set<(Int, Int)> = Set(),
) -> Set<Text> {
  var faults = Set<Text>(), before = [Sound {}, Sound {}]
  for step, bar in order {
    if unchecked.has(bar) {
      before = [Sound {}, Sound {}]
      continue
    }

    voices = bars[bar].voices
    for beat in 0..voices[0].size {
      is_inside = in_unison.has((bar, beat))
      now = [
        sound(voices[0][beat], beat == 0, is_inside, before[0]),
        sound(voices[1][beat], beat == 0, is_inside, before[1]),
      ]
      place = "bar {bar + 1}, beat {bars[bar].first_beat + beat}"
      has_jumped = beat == 0 and step > 0 and order[step - 1] != bar - 1
      from = if has_jumped { "{order[step - 1] + 1}" } else { "" }
      for voice, name in ["Soprano", "Alto"] {
        // Among these white keys, the awkward leaps can be told by their widths.
        if motion(before[voice], now[voice]) is some(by)
            and (by.abs() is 6 | 10 | 11 or by.abs() > 12) {
          faults.add("{place}, {name}: leap {from}")
        }
      }

      if now[0].is_struck and now[0].semitone == 59 { faults.add("{place}, Soprano: B3 ") }
      if now[0].semitone is some(high) and now[1].semitone is some(low) {
        if low > high and (now[0].is_struck or now[1].is_struck) {
          faults.add("{place}, Soprano and Alto: crossed ")
        }

        if high % 12 != low % 12 and now.any(voice => voice.is_struck and voice.is_inside) {
          faults.add("{place}, Soprano and Alto: not ")
        }

        if motion(before[0], now[0]) is some(up)
            and motion(before[1], now[1]) is some(down)
            and up * down > 0 {
          gaps = [high - low, (high - up) - (low - down)]
          is_meant = before.all(voice => voice.is_inside) and now.all(voice => voice.is_inside)
          are_octaves = gaps.all(gap => gap % 12 == 0) and not is_meant
          are_fifths = gaps[0] == gaps[1] and gaps[0].abs() == 7
          if are_octaves or are_fifths { faults.add("{place}, Soprano and Alto: parallel {from}") }
        }
      }

      before = now
    }
  }

  faults
}

// A line's place, its voices, the first word of its fault, and the bar that the choir comes from.
fn outline(line: Str) -> Text {
  (place, fault) = line.cut_text(": ")
  "{place}: {(fault else "").cut(' ').0} {line.cut_text("coming from bar ").1 else ""}"
}

// Nothing is unchecked but both voices in the bars with passed ties.
fn expect_report(result: Review, expected: Set<Text>, passed_ties: Set<Int>) {
  reason = "a tie passes from one voice to the other"
  gaps = passed_ties.keys()
    .flat_map(bar => [Gap { bar, voice: 0, reason }, Gap { bar, voice: 1, reason }])
  expect Set.of(result.gaps) == Set.of(gaps)

  faults = details(result).filter(line => not line.ends_with(reason)).map(line => outline(line))
  expect Set.of(faults) == expected and faults.size == expected.size
}

test "the report has exactly the faults of the piece as it's sung" (piece: Piece, form: Form) {
  (bars, order) = write_out(piece, form)
  result = of(engrave(bars, form.shares_staff), Settings {})
  expect result.route.bars.map(bar => Int(bar)) == order
  unchecked = with_passed_ties(bars, order, form)
  expect_report(result, model_faults(bars, order, unchecked), unchecked)
}

// The ends are counted along the written beats, and an end without its beat takes in its bar.
data ModelPassage { ends: [u8; 2], gives_beats: [Bool; 2] }

// Returns the value for --unison, and the written bars and beats that it takes in.
fn ModelPassage.mark(self, bars: [WrittenBar]) -> (Text, List<(Int, Int)>) {
  var beats = List<(Int, Int)>()
  for at, bar in bars {
    for beat in 0..bar.voices[0].size { beats.push((at, beat)) }
  }

  ends = @ends.map(end => beats[Int(end) % beats.size]).sorted()
  places = [0, 1].map(side => {
    (bar, beat) = ends[side]
    if @gives_beats[side] { "{bar + 1}:{bars[bar].first_beat + beat}" } else { "{bar + 1}" }
  })

  beats.retain(place => {
    (ends[0] <= place or (place.0 == ends[0].0 and not @gives_beats[0]))
      and (place <= ends[1] or (place.0 == ends[1].0 and not @gives_beats[1]))
  })

  (places.join("-"), beats)
}

type ModelPassages = List<ModelPassage> where 1 <= it.size <= 3
type BeatIndex = Int where 0 <= it <= 2

test "with unison passages too, the report has exactly the faults of the piece" (
  piece: Piece,
  form: Form,
  passages: ModelPassages,
  doubled_from: [BeatIndex?; 8],
) {
  (written, order) = write_out(piece, form)
  var bars = copy written, unisons = List<Text>(), in_unison = Set<(Int, Int)>()
  for one in passages {
    (text, beats) = one.mark(bars)
    unisons.push(text)
    in_unison.extend(beats)
  }

  for at, edit bar in bars {
    wanted = doubled_from[at % 8] else continue
    soprano = bar.voices[0]

    // The alto joins in at a note, or else has the whole bar.
    from = if soprano.get(wanted) is some(:sing(_)) { wanted } else { 0 }
    bar.voices[1] = bar.voices[1][..from] + soprano[from..]
    bar.single_from = from
    for beat in from..soprano.size {
      if soprano[beat] is :sing(_) and not in_unison.has((at, beat)) { bar.single_from = none }
    }
  }

  result = of(engrave(bars, form.shares_staff), Settings { unisons })
  unchecked = with_passed_ties(bars, order, form)
  expect_report(result, model_faults(bars, order, unchecked, in_unison), unchecked)
}

test "each parallel's line, whole or short, dismisses it and nothing else" (
  piece: Piece,
  form: Form,
) {
  whole = of(engrave(write_out(piece, form).0, form.shares_staff), Settings {})
  lines = details(whole)
  for at, line in lines {
    if not line.contains("parallel") { continue }
    for entry in [line, without_notes(line)] {
      var result = copy whole
      intended.dismiss(edit result, entry)
      expect details(result)
        == lines[..at] + lines[at + 1..] + ["1 parallel dismissed as intended."]
    }
  }
}

fn in_another_key(take root: Element, steps: Int, semitones: Int) -> Element {
  by = "<diatonic>{steps}</diatonic><chromatic>{semitones}</chromatic>"
  for edit part in root.children[1..] {
    edit first_bar = part.children[0]
    first_bar.children =
      shorthand.xml("<attributes><transpose>{by}</transpose></attributes>") + first_bar.children
  }

  root
}

fn parallel_lines(result: Review) -> List<Text> {
  details(result).filter(line => line.contains(": parallel "))
}

fn without_notes(line: Str) -> Text {
  line.split_text(", ").filter(piece => not piece.contains("/")).join(", ")
}

// A key is so many sharps away, or flats if it's negative.
type Sharps = Int where -7 <= it <= 7

test "short lines dismiss just their own parallels, in every key" (
  piece: Piece,
  form: Form,
  is_meant: [Bool; 4],
  sharps: Sharps,
) {
  root = engrave(write_out(piece, form).0, form.shares_staff)
  parallels = parallel_lines(of(root, Settings {}))
  var file = List<Text>()
  for at, line in parallels {
    if is_meant[at % 4] { file.push(without_notes(line)) }
  }

  octaves = sharps / 2
  moved = in_another_key(root, 4 * sharps - 7 * octaves, 7 * sharps - 12 * octaves)
  var result = of(moved, Settings {})
  intended.dismiss(edit result, file.join("\n"))

  left = parallels.filter(line => not file.has(without_notes(line)))
  expect parallel_lines(result).map(line => (without_notes(line), outline(line)))
    == left.map(line => (without_notes(line), outline(line)))
  expect result.dismissed == parallels.size - left.size and result.stale_dismissals.is_empty()
}

test "--verses is just a segno and a D.S. con rep." (piece: Piece, form: Form, ends: [u8; 2]) {
  // The score has no segno of its own, since a second printed one would be ambiguous.
  jump = if form.jump is :dal_segno { Return.straight_on } else { form.jump }
  var bars = write_out(piece, Form { ..form, jump }).0
  [first, last] = ends.map(end => Int(end) % bars.size).sorted() else panic("there are two")
  told = of(engrave(bars, form.shares_staff), Settings { verses: "{first + 1}-{last + 1}" })

  bars[first].before.add(" $")
  bars[last].after.add(" !D.S._con_rep.")
  printed = of(engrave(bars, form.shares_staff), Settings {})
  expect told.route.bars == printed.route.bars and told.verdict() == printed.verdict()

  // If the jump can't be followed, only a printed segno is left over.
  expect details(told).filter(line => not line.contains("uses the segno"))
    == details(printed).filter(line => not line.contains("uses the segno"))
}

// The lines of lyrics under the first note or rest of one bar, in the top or the bottom part.
data Underlay { bar: u8, is_in_top_part: Bool, lines: LineCount }
type LineCount = Int where 0 <= it <= 5

// Returns each bar in which a note now has lyrics, with how many lines.
fn add_lyrics(edit root: Element, underlays: [Underlay]) -> List<(Int, Int)> {
  var with_lyrics = List<(Int, Int)>()
  for underlay in underlays {
    edit part = root.children[if underlay.is_in_top_part { 1 } else { root.children.size - 1 }]
    bar = Int(underlay.bar) % part.children.size
    edit note = part.children[bar].children.first_where(child => child.tag == "note")
      else panic("each bar has a note or a rest")
    note.children += shorthand.xml(shorthand.lyric().repeat(underlay.lines))
    if note.has("pitch") {
      with_lyrics.push((bar, note.children.count(child => child.tag == "lyric")))
    }
  }

  with_lyrics
}

test "verses that the order has no room for are marked, at their end, and hide no fault" (
  piece: Piece,
  form: Form,
  underlays: List<Underlay>,
) {
  (bars, order) = write_out(piece, form)
  var root = engrave(bars, form.shares_staff)
  without_lyrics = details(of(root, Settings {}))
  var sung_once = List<Int>(), sung_too_seldom = List<Int>()
  for (bar, lines) in add_lyrics(edit root, underlays) {
    times = order.count(other => other == bar)
    if times == 1 and lines > 1 { sung_once.push(bar) }
    if times > 0 and lines > times { sung_too_seldom.push(bar) }
  }

  printed = details(of(root, Settings {}))
  expect printed.filter(line => not line.ends_with("--verses")) == without_lyrics
  expect printed.filter(line => line.ends_with("--verses"))
    == if sung_once.max() is some(bar) {
      [
        "unchecked: bar {bar + 1}, all voices: it has several verses and is sung once, so give --verses",
      ]
    } else if sung_too_seldom.max() is some(bar) {
      [
        "unchecked: bar {bar + 1}, all voices: it has more verses than times it's sung, so give --verses",
      ]
    } else {
      []
    }
}

table Scrap     | text: Str {
  barline       | "|"
  note          | "F4:2"
  tied_chord    | "~C4+B4~"
  rest          | "R:4"
  gap           | "_"
  layer         | "&"
  staff         | "&&"
  meter         | "3/8"
  open          | "("
  close         | ")"
  first_ending  | "[1"
  second_ending | "[2"
  final_bar     | "."
  segno         | "$"
  coda          | "@"
  fine          | "!Fine"
  to_coda       | "!To_Coda"
  da_capo       | "!D.C._con_rep."
  dal_segno     | "!D.S."
  unknown_words | "!bis"
}

test "however muddled the score, each bar is sung or is marked unchecked" (
  bars: List<List<Scrap>>,
) {
  text = bars.map(bar => bar.map(scrap => scrap.text).join(" ")).join(" | ")
  result = of(shorthand.score([("SA", text)]), Settings {})
  for bar in 0..result.score.bars.size {
    is_understood =
      result.route.bars.has(bar) and result.score.voices.all(voice => voice.cells[bar] is :clear(_))
    expect is_understood or result.gaps.any(gap => gap.bar == bar)
  }

  expect report.text(result).contains("\nunchecked: ") == not result.gaps.is_empty()
  lines = details(result)
  for gap in result.gaps {
    voice = if gap.voice is some(at) { result.score.voices[at].name[..] } else { "all voices" }
    expect lines.any(line => covers(line, gap.bar + 1, voice, gap.reason))
  }
}

// Whether it's a line such as "unchecked: bars 2-4, Alto: it has cue notes", for this bar and
// voice.
fn covers(line: Str, bar: Int, voice: Str, reason: Str) -> Bool {
  passage = line.strip_prefix("unchecked: ") else return false
  place = passage.strip_suffix(": {reason}") else return false
  (bars, some(voices)) = place.cut_text(", ") else return false
  ends = bars.trim_chars(ascii_set("bars ")).split('-').filter_map(number => number.to_int())
  ends[0] <= bar <= ends[ends.size - 1]
    and (voices == "all voices" or voices.split_text(" and ").has(voice))
}

// Replaces the text and the attributes of one element, counted in document order.
fn damage(edit element: Element, edit countdown: Int, value: Str) {
  if countdown == 0 {
    element.text = value
    for edit attribute in element.attributes { attribute.1 = value }
  }

  countdown -= 1
  for edit child in element.children { damage(edit child, edit countdown, value) }
}

test "a wild value anywhere gives a report or a refusal" {
  transpose = "<transpose><diatonic>0</diatonic><chromatic>0</chromatic></transpose>"
  music =
    "`<attributes>{transpose}</attributes>` ( C4+E4~ _ & D4:2 && R:4 | [1 C4:4 )2 | [2 C4 !D.C."
  intact = shorthand.score([("SATB", music)])
  value = each(
    "",
    "0",
    "-1",
    "64",
    "1.5",
    "é",
    "4294967295",
    "9223372036854775807",
    "-9223372036854775808",
  )
  for position in 0..120 {
    var root = copy intact, countdown = position
    damage(edit root, edit countdown, value)
    result = of(root, Settings {}) catch _ { continue }
    expect report.text(result).starts_with("Voices: ")
  }
}

test "no text in a score is repeated at length down the report" {
  music = "C4 B4 C4 B4 | C4`<cue/>` | C6 !bis B4 C4 B4 )"
  intact = shorthand.score([("S", music), (each("A", ""), music), ("Piano", music)])
  long = "x".repeat(201)
  var position = 0
  loop {
    var root = copy intact, countdown = position
    damage(edit root, edit countdown, long)
    if countdown >= 0 { break }
    position += 1
    result = of(root, Settings {}) catch _ { continue }
    expect report.text(result).count(long) <= 1
  }
}
