import ./meter
import ./notation
import ./shorthand

// Shows a voice's last bar as its pitches and its length. A shared note has a star.
fn show(cell: Cell) -> Text {
  match cell {
    :unclear(obstacle) => obstacle.name
    :clear(line) => {
      names =
        line.notes.map(note => "{note.tone.pitch.name()}{if note.is_shared { "*" } else { "" }} ")
      "{names.join("")}({meter.in_beats(line.length, none)})"
    }
  }
}

fn voices(music: Str, lone_notes: LoneNotes) -> Text {
  bars = notation.read_part(shorthand.part("P1", music), 1).map(bar => bar.staves[0])
  pair = Staff(bars, lone_notes).separate(bars.size - 1)
  "{show(pair.upper)} / {show(pair.lower)}"
}

fn two_sections(music: Str) -> Text { voices(music, :own_voice) }

fn one_section(music: Str) -> Text { voices(music, :both) }

test two_sections {
  "C5 D5 & E4:2"                                => "C5 D5 (2) / E4 (2)"
  "E4 & C5"                                     => "E4 (1) / C5 (1)"
  "E4`<stem>down</stem>` & C5`<stem>up</stem>`" => "C5 (1) / E4 (1)"
  "E4+C5 D5+F4 G4"                              => "C5 D5 G4* (3) / E4 F4 G4* (3)"
  "E4+C5 D5 & _ F4"                             => "C5 D5 (2) / E4 F4 (2)"
  "C5 F4+D5 & E4"                               => "C5 D5 (2) / E4 F4 (2)"
  "C5 D5 & r F4"                                => "C5 D5 (2) / F4 (2)"
  "r:2"                                         => "(2) / (2)"
  "C5 D5 & E4"                                  => "C5 D5 (2) / E4 (1)"
  "C5 D5"                                       => "C5 D5 (2) / unwritten"
  "C5 D5 & _ F4"                                => "C5 D5 (2) / unwritten"
  "C5 & E4 | & F4"                              => "unwritten / F4 (1)"
  "C4+E4+G4"                                    => "crowded / crowded"
  "C5+E5 & G4"                                  => "crowded / crowded"
  "C5 & G4 & E4"                                => "crowded / crowded"
  "C5 |"                                        => "empty / empty"
}

test one_section {
  "C5 D5"        => "C5* D5* (2) / C5* D5* (2)"
  "C5 D5 & _ B4" => "C5* D5 (2) / C5* B4 (2)"
}

test "a hidden rest leaves room for chords" {
  hidden = "<note print-object='no'><rest/><duration>12</duration><voice>2</voice></note>"
  expect two_sections("E4+C5 & `{hidden}`") == "C5 (1) / E4 (1)"
}

table Token | text: Str {
  high      | "C5"
  low       | "E4:2"
  chord     | "F4+A4"
  rest      | "r"
  gap       | "_"
}

fn two_layers(first: [Token], second: [Token]) -> StaffBar {
  music = [first, second].map(tokens => tokens.map(token => token.text).join(" ")).join(" & ")
  notation.read_part(shorthand.part("P1", music), 1)[0].staves[0]
}

test "a voice is silent only where a rest is printed, or the whole staff is blank" (
  first: List<Token>,
  second: List<Token>,
  lone_notes: LoneNotes,
) {
  bar = two_layers(first, second)
  printed = bar.layers.flat_map(layer => layer.events)
  pair = Staff([bar], lone_notes).separate(0)
  for cell in [pair.upper, pair.lower] {
    :clear(line) = cell else continue
    for time in 0..line.length by meter.ticks_per_quarter {
      expect printed.is_empty()
        or line.notes.any(note => note.start <= time < note.end)
        or printed.any(event => event.tones.is_empty() and event.start <= time < event.end)
    }
  }
}

test "no written note is lost, and no voice sings two at once" (
  first: List<Token>,
  second: List<Token>,
  lone_notes: LoneNotes,
) {
  bar = two_layers(first, second)
  Pair { upper: :clear(upper), lower: :clear(lower) } =
    Staff([bar], lone_notes).separate(0) else return
  sung = upper.notes + lower.notes
  for event in bar.layers.flat_map(layer => layer.events) {
    expect event.tones.all(
      tone => sung.any(note => note.start == event.start and note.tone == tone)
    )
  }

  for line in [upper, lower] {
    for at in 1..line.notes.size { expect line.notes[at - 1].end <= line.notes[at].start }
  }
}

test "a unison before the first chord is sung by both voices" {
  expect two_sections("C5 D5 F4+A4 & E4") == "C5 D5* A4 (3) / E4 D5* F4 (3)"
}

test "a blank isn't a rest" {
  expect one_section("C5:3 _") == "blank / blank"
  expect one_section("C5:2 & _ G4") == "C5 (2) / blank"
}
