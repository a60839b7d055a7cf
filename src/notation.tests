import ./shorthand

fn read(music: Str) -> List<PartBar> {
  part = shorthand.part("P1", music)
  read_part(part, staff_count(part))
}

fn first_layer(music: Str) -> Layer { read(music)[0].staves[0].layers[0] }

fn pitches(layer: Layer) -> List<Text> {
  layer.events.map(event => event.tones.map(tone => tone.pitch.name()).join("+"))
}

const quarter = meter.ticks_per_quarter

test "notes, chords and rests follow one another" {
  layer = first_layer("C4 Eb4+G4:2 r")
  expect pitches(layer) == ["C4", "Eb4+G4", ""]
  expect layer.events.map(event => event.start) == [0, quarter, 3 * quarter]
  expect layer.end == 4 * quarter
}

test "layers and staves are kept apart" {
  staves = read("C5:4 & E4:4 && C3:4")[0].staves
  expect staves.map(staff => staff.layers.flat_map(pitches)) == [["C5", "E4"], ["C3"]]
}

test "a gap counts toward its layer's length" {
  layer = first_layer("C4 _:3")
  expect layer.events.size == 1 and layer.end == 4 * quarter
}

test "a tie may be written as sound or as notation" {
  events = first_layer("C4~ C4`<notations><tied type='stop'/></notations>`").events
  expect events[0].tones[0].ties_forward and events[1].tones[0].ties_back
}

test "a transposition gives the pitch that's heard" {
  down = "<chromatic>0</chromatic><octave-change>-1</octave-change>"
  expect pitches(first_layer("`<attributes><transpose>{down}</transpose></attributes>` G4"))
    == ["G3"]
}

test "a time signature lasts until the next" {
  expect read("C4 | 6/8 C4 | C4").map(bar => bar.meter)
    == [Meter.parse("4", "4"), Meter.parse("6", "8"), Meter.parse("6", "8")]
}

fn obstacle(music: Str) -> Obstacle? { read(music)[0].staves[0].obstacle }

test obstacle {
  "C4`<lyric><text>la</text></lyric>`" => none
  "C4`<grace/>`"                       => :grace
  "C4`<cue/>`"                         => :cue
  "C4`<unpitched/>`"                   => :unpitched
  "C4`<notations><ornaments><trill-mark/></ornaments></notations>`" => :ornament
  "H4"                                 => :bad_pitch
  "C4:0"                               => :bad_length
  "`<attributes><divisions>0</divisions></attributes>` C4" => :bad_length
  "C4 E4:2`<chord/>`"                  => :uneven_chord
  "C4 `<backup><duration>12</duration></backup>` D4" => :overlap
  "C4 3/4 D4"                          => :mid_bar_meter
  "`<ossia/>` C4"                      => :unknown_markup
  "`<attributes><transpose><chromatic>3</chromatic></transpose></attributes>` C4" => :bad_transpose
}

test "a quarter tone isn't rounded" {
  sharp = "<pitch><step>C</step><alter>0.5</alter><octave>4</octave></pitch>"
  expect obstacle("`<note>{sharp}<duration>12</duration></note>`") == :bad_pitch
}

test "an unclear note spoils only its own staff and bar" {
  bars = read("C5`<cue/>` && C3 | C5 && C3")
  expect bars.flat_map(bar => bar.staves.map(staff => staff.obstacle is none))
    == [false, true, true, true]
}

test "repeat-bar signs are unclear until they stop" {
  style = "<attributes><measure-style><measure-repeat type='TYPE'/></measure-style></attributes>"
  bars = read("`{style.replace("TYPE", "start")}` R:4 | R:4 | `{style.replace("TYPE", "stop")}` C4")
  expect bars.map(bar => bar.staves[0].obstacle == :shorthand) == [true, true, false]
}
