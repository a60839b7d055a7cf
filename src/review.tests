// Compares the whole review with a slow model, which writes the performance out beat by beat.
import ./finding { Kind }
import ./meter
import ./report
import ./shorthand

table Key | name_in_score: Str | semitone: Int {
  b3      | "B3"               | 59
  c4      | "C4"               | 60
  d4      | "D4"               | 62
  f4      | "F4"               | 65
  g4      | "G4"               | 67
  a4      | "A4"               | 69
  c5      | "C5"               | 72
  d5      | "D5"               | 74
}

// A beat of one voice. `hold` lengthens the bar's first note or rest, or is a rest if it's first.
type Beat = sing(Key) | rest | hold

data ModelBar { soprano: [Beat; 2], alto: [Beat; 2] }

type Section =
  | plain(ModelBar)
  | repeated(ModelBar, ModelBar)
  | sung_thrice(ModelBar, ModelBar)
  | with_endings(ModelBar, ModelBar, ModelBar)
  | with_long_ending(ModelBar, ModelBar, ModelBar, ModelBar)
  | with_three_endings(ModelBar, ModelBar, ModelBar, ModelBar)
  | with_ending_sung_twice(ModelBar, ModelBar, ModelBar)

type Sections = List<Section> where 1 <= it.size <= 2
type Return = straight_on | da_capo | dal_segno
type Exit = no_exit | al_fine | al_coda

data Form { jump: Return, exit: Exit, is_con_rep: Bool }

// The segno starts the verse, the Fine or To Coda ends it, and the D.C. or D.S. ends the bridge.
data Piece { intro: Sections, verse: Sections, bridge: Sections, coda: Sections }

data Written { bars: List<ModelBar> = [], before: List<Text> = [], after: List<Text> = [] }

data Stretch { with_repeats: List<Int> = [], without_repeats: List<Int> = [] }

// Returns the new bar's position, as a list that can be joined to others.
fn Written.add(edit self, bar: ModelBar, before: Str, after: Str) -> List<Int> {
  @bars.push(bar)
  @before.push(before)
  @after.push(after)
  [@bars.size - 1]
}

// Returns the bars of each pass through the section.
fn Written.add_section(edit self, section: Section) -> List<List<Int>> {
  match section {
    :plain(bar) => [@add(bar, "", "")]
    :repeated(first, last) => List.filled(2, @add(first, "(", "") + @add(last, "", ")"))
    :sung_thrice(first, last) => List.filled(3, @add(first, "(", "") + @add(last, "", ")3"))
    :with_endings(start, first, second) => {
      body = @add(start, "(", "")
      [body + @add(first, "[1", ")"), body + @add(second, "[2", "")]
    }
    :with_long_ending(start, first, more, second) => {
      body = @add(start, "(", "")
      [body + @add(first, "[1", "") + @add(more, "", ")"), body + @add(second, "[2", "")]
    }
    :with_three_endings(start, first, second, third) => {
      body = @add(start, "(", "")
      [body + @add(first, "[1", ")"), body + @add(second, "[2", ")"), body + @add(third, "[3", "")]
    }
    :with_ending_sung_twice(start, first, last) => {
      body = @add(start, "(", "")
      List.filled(2, body + @add(first, "[1,2", ")")) + [body + @add(last, "[3", "")]
    }
  }
}

fn Written.add_all(edit self, sections: [Section]) -> Stretch {
  var stretch = Stretch {}
  for section in sections {
    passes = @add_section(section)
    for pass in passes { stretch.with_repeats.extend(pass) }
    stretch.without_repeats.extend(passes[passes.size - 1])
  }

  stretch
}

// Returns the written bars, and the order that they're sung in.
fn write_out(piece: Piece, form: Form) -> (Written, List<Int>) {
  var written = Written {}
  intro = written.add_all(piece.intro)
  segno = written.bars.size
  verse = written.add_all(piece.verse)
  exit = written.bars.size - 1
  bridge = written.add_all(piece.bridge)
  jump = written.bars.size - 1
  var order = intro.with_repeats + verse.with_repeats + bridge.with_repeats
  if form.jump is :straight_on { return (written, order) }

  written.after[jump].add(if form.jump is :da_capo { " !D.C." } else { " !D.S." })
  if form.is_con_rep { written.after[jump].add("_con_rep.") }
  if form.jump is :dal_segno { written.before[segno].add(" $") }

  var again: List<Stretch> = if form.jump is :da_capo { [intro, verse] } else { [verse] }
  if form.exit is :no_exit { again.push(bridge) }
  for stretch in again {
    order.extend(if form.is_con_rep { stretch.with_repeats } else { stretch.without_repeats })
  }

  if form.exit is :al_fine {
    written.after[exit].add(" !Fine")
    return (written, order)
  }

  coda = written.add_all(piece.coda)
  if form.exit is :al_coda {
    written.after[exit].add(" !To_Coda")
    written.before[jump + 1].add(" @")
  }

  (written, order + coda.with_repeats)
}

fn music(beats: [Beat; 2]) -> Text {
  words = beats.map(beat => if beat is :sing(key) { key.name_in_score } else { "r" })
  if beats[1] is :hold { "{words[0]}:2" } else { words.join(" ") }
}

// What a voice is doing on one beat.
data Sound { semitone: Int?, is_struck: Bool }

fn sound(beats: [Beat; 2], at: Int) -> Sound {
  if at == 1 and beats[1] is :hold { return Sound { ..sound(beats, 0), is_struck: false } }
  if beats[at] is :sing(key) {
    Sound { semitone: key.semitone, is_struck: true }
  } else {
    Sound { semitone: none, is_struck: false }
  }
}

fn motion(before: Sound, now: Sound) -> Int? {
  if now.is_struck { (try now.semitone) - (try before.semitone) } else { none }
}

data Fault { bar: Int, beat: Int, kind: Kind, voices: Text, from: Int? = none }

fn model_faults(bars: [ModelBar], order: [Int]) -> Set<Fault> {
  silence = Sound { semitone: none, is_struck: false }
  var faults = Set<Fault>(), before = [silence, silence]
  for step, bar in order {
    for beat in 0..2 {
      now = [sound(bars[bar].soprano, beat), sound(bars[bar].alto, beat)]
      has_jumped = beat == 0 and step > 0 and order[step - 1] != bar - 1
      from = if has_jumped { order[step - 1] } else { none }
      for voice, name in ["S", "A"] {
        // Among these white keys, the awkward leaps can be told by their widths.
        if motion(before[voice], now[voice]) is some(by)
            and (by.abs() is 6 | 10 | 11 or by.abs() > 12) {
          faults.add(Fault { bar, beat, kind: :leap, voices: name, from })
        }
      }

      if now[0].is_struck and now[0].semitone == 59 {
        faults.add(Fault { bar, beat, kind: :range, voices: "S" })
      }

      if now[0].semitone is some(high) and now[1].semitone is some(low) {
        if low > high and (now[0].is_struck or now[1].is_struck) {
          faults.add(Fault { bar, beat, kind: :crossing, voices: "S and A" })
        }

        if motion(before[0], now[0]) is some(up)
            and motion(before[1], now[1]) is some(down)
            and up * down > 0 {
          gaps = [high - low, (high - up) - (low - down)]
          are_octaves = gaps.all(gap => gap % 12 == 0)
          are_fifths = gaps[0] == gaps[1] and gaps[0].abs() == 7
          if are_octaves or are_fifths {
            faults.add(Fault { bar, beat, kind: :parallel, voices: "S and A", from })
          }
        }
      }

      before = now
    }
  }

  faults
}

test "the faults are exactly those of the piece as it's sung" (piece: Piece, form: Form) {
  (written, order) = write_out(piece, form)
  var soprano = List<Text>(), alto = List<Text>()
  for at, bar in written.bars {
    soprano.push("2/4 {written.before[at]} {music(bar.soprano)} {written.after[at]}")
    alto.push("2/4 {music(bar.alto)}")
  }

  result = of(shorthand.score([("S", soprano.join("|")), ("A", alto.join("|"))]), Settings {})
  expect result.route.bars.map(bar => Int(bar)) == order
  expect result.gaps.is_empty()

  faults = result.findings.map(found => Fault {
    bar: found.bar,
    beat: found.time / meter.ticks_per_quarter,
    kind: found.kind,
    voices: found.voices,
    from: found.from.map(bar => Int(bar)),
  })

  expected = model_faults(written.bars, order)
  expect Set.of(faults) == expected and faults.size == expected.size
}

table Scrap     | text: Str {
  barline       | "|"
  note          | "F4:2"
  tied_chord    | "~C4+B4~"
  rest          | "R:4"
  gap           | "_"
  layer         | "&"
  staff         | "&&"
  meter         | "3/8"
  open          | "("
  close         | ")"
  first_ending  | "[1"
  second_ending | "[2"
  final_bar     | "."
  segno         | "$"
  coda          | "@"
  fine          | "!Fine"
  to_coda       | "!To_Coda"
  da_capo       | "!D.C._con_rep."
  dal_segno     | "!D.S."
}

test "however muddled the score, each bar is sung or is marked unchecked" (
  bars: List<List<Scrap>>,
) {
  text = bars.map(bar => bar.map(scrap => scrap.text).join(" ")).join(" | ")
  result = of(shorthand.score([("SA", text)]), Settings {})
  for bar in 0..result.score.bars.size {
    is_understood =
      result.route.bars.has(bar) and result.score.voices.all(voice => voice.cells[bar] is :clear(_))
    expect is_understood or result.gaps.any(gap => gap.bar == bar)
  }

  expect report.text(result).contains("\nunchecked: ") == not result.gaps.is_empty()
}

// Replaces the text and the attributes of one element, counted in document order.
fn damage(edit element: Element, edit countdown: Int, value: Str) {
  if countdown == 0 {
    element.text = value
    for edit attribute in element.attributes { attribute.1 = value }
  }

  countdown -= 1
  for edit child in element.children { damage(edit child, edit countdown, value) }
}

test "a wild value anywhere gives a report or a refusal" {
  transpose = "<transpose><diatonic>0</diatonic><chromatic>0</chromatic></transpose>"
  music =
    "`<attributes>{transpose}</attributes>` ( C4+E4~ _ & D4:2 && R:4 | [1 C4:4 )2 | [2 C4 !D.C."
  intact = shorthand.score([("SATB", music)])
  value = each(
    "",
    "0",
    "-1",
    "64",
    "1.5",
    "é",
    "4294967295",
    "9223372036854775807",
    "-9223372036854775808",
  )
  for position in 0..120 {
    var root = copy intact, countdown = position
    damage(edit root, edit countdown, value)
    result = of(root, Settings {}) catch _ { continue }
    expect report.text(result).starts_with("Voices: ")
  }
}
