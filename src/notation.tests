import ./checking { checked }
import ./report
import ./shorthand

fn read(music: Str) -> List<PartBar> {
  part = shorthand.part("P1", music)
  read_part(part, staff_count(part))
}

fn first_layer(music: Str) -> Layer { read(music)[0].staves[0].layers[0] }

fn pitches(layer: Layer) -> List<Text> {
  layer.events.map(event => event.tones.map(tone => tone.pitch.name()).join("+"))
}

const quarter = meter.ticks_per_quarter

test "notes, chords and rests follow one another" {
  layer = first_layer("C4 Eb4+G4:2 r")
  expect pitches(layer) == ["C4", "Eb4+G4", ""]
  expect layer.events.map(event => event.start) == [0, quarter, 3 * quarter]
  expect layer.end == 4 * quarter
}

test "layers and staves are kept apart" {
  staves = read("C5:4 & E4:4 && C3:4")[0].staves
  expect staves.map(staff => staff.layers.flat_map(pitches)) == [["C5", "E4"], ["C3"]]
}

test "a gap counts toward its layer's length" {
  layer = first_layer("C4 _:3")
  expect layer.events.size == 1 and layer.end == 4 * quarter
}

test "a tie may be written as sound or as notation" {
  events = first_layer("C4~ C4`<notations><tied type='stop'/></notations>`").events
  expect events[0].tones[0].ties_forward and events[1].tones[0].ties_back
}

test "a transposition gives the pitch that's heard" {
  down = "<chromatic>0</chromatic><octave-change>-1</octave-change>"
  expect pitches(first_layer("`<attributes><transpose>{down}</transpose></attributes>` G4"))
    == ["G3"]
}

test "a time signature lasts until the next" {
  expect read("C4 | 6/8 C4 | C4").map(bar => bar.meter)
    == [Meter.parse("4", "4"), Meter.parse("6", "8"), Meter.parse("6", "8")]
}

test "there's no time signature if there are two at once" {
  three = "<beats>3</beats><beat-type>4</beat-type>"
  two = "<beats>2</beats><beat-type>4</beat-type>"
  times = each("<time>{three}{two}</time>", "<time>{three}</time><time>{two}</time>")
  expect read("`<attributes>{times}</attributes>` C4")[0].meter is none
}

fn obstacle(music: Str) -> Obstacle? { read(music)[0].staves[0].obstacle }

test obstacle {
  "C4`<lyric><text>la</text></lyric>`" => none
  "C4`<grace/>`"                       => :grace
  "C4`<cue/>`"                         => :cue
  "C4`<unpitched/>`"                   => :unpitched
  "C4`<notations><ornaments><trill-mark/></ornaments></notations>`" => :ornament
  "H4"                                 => :bad_pitch
  "C4:0"                               => :bad_length
  "`<attributes><divisions>0</divisions></attributes>` C4" => :bad_length
  "C4 E4:2`<chord/>`"                  => :uneven_chord
  "C4 `<backup><duration>12</duration></backup>` D4" => :overlap
  "C4 3/4 D4"                          => :mid_bar_meter
  "C4 `<backup><duration>24</duration></backup>`" => :overlap
  "r E4`<chord/>`"                     => :uneven_chord
  "`<note><rest/><duration>12</duration><staff>2</staff></note>`" => :unknown_markup
  "`<attributes><transpose><chromatic>0</chromatic><double/></transpose></attributes>` C4" => :bad_transpose
  "`<ossia/>` C4"                      => :unknown_markup
  "`<attributes><transpose><chromatic>3</chromatic></transpose></attributes>` C4" => :bad_transpose
}

test "a note that may not be sung at its pitch is unclear, however that's written" {
  for (markup, expected) in [
    ("<notehead>x</notehead>", Obstacle.unpitched),
    ("<notehead>slash</notehead>", :unpitched),
    ("<notehead>none</notehead>", :unpitched),
    ("<type size='cue'>quarter</type>", :cue),
    ("<type size='grace-cue'>quarter</type>", :cue),
    ("<notehead parentheses='yes'>normal</notehead>", :cue),
    ("<notations><glissando type='start'/></notations>", :ornament),
    ("<notations><articulations><falloff/></articulations></notations>", :ornament),
  ] {
    expect obstacle("C4`{markup}`") == expected
  }
}

test "ordinary marks on a note leave it clear" {
  markup = each(
    "<notehead>normal</notehead>",
    "<notehead>fa</notehead>",
    "<type>quarter</type>",
    "<type size='full'>quarter</type>",
    "<notations><fermata/><articulations><accent/></articulations></notations>",
  )
  expect obstacle("C4`{markup}`") is none
}

fn middle_c_with(attribute: Str) -> Text {
  "`<note {attribute}><pitch><step>C</step><octave>4</octave></pitch><duration>12</duration></note>`"
}

expect obstacle(middle_c_with("print-object='no'")) == :hidden
expect obstacle(middle_c_with("print-object='yes'")) is none
expect obstacle(middle_c_with("time-only='2'")) == :some_passes

// Each bar's upper staff, and then its lower one.
fn obstacles(music: Str) -> List<Obstacle?> {
  read(music).flat_map(bar => bar.staves.map(staff => staff.obstacle))
}

test "a percussion clef makes its staff spoken, until the next clef" {
  spoken = "`<attributes><clef><sign>percussion</sign></clef></attributes>`"
  sung = "`<attributes><clef number='1'><sign>G</sign></clef></attributes>`"
  expect obstacles("{spoken} C5 && C3 | C5 && C3 | {sung} C5 && C3")
    == [:unpitched, none, :unpitched, none, none, none]
}

test "an ossia's staff isn't taken for a voice" {
  ossia = "<staff-details number='2'><staff-type>ossia</staff-type></staff-details>"
  expect obstacles("`<attributes>{ossia}</attributes>` C5 && E5") == [none, :cue]
}

test "a voice that moves to the other staff spoils both" {
  moved = "<note><rest/><duration>12</duration><voice>1</voice><staff>2</staff></note>"
  expect obstacles("C5 `{moved}` | C5 && C3") == [:cross_staff, :cross_staff, none, none]
  spread = moved.replace("<rest/>", "<chord/><rest/>")
  expect obstacles("C5 `{spread}` | C5 && C3") == [:cross_staff, :cross_staff, none, none]
}

test "a quarter tone isn't rounded" {
  sharp = "<pitch><step>C</step><alter>0.5</alter><octave>4</octave></pitch>"
  expect obstacle("`<note>{sharp}<duration>12</duration></note>`") == :bad_pitch
}

test "an unclear note spoils only its own staff and bar" {
  bars = read("C5`<cue/>` && C3 | C5 && C3")
  expect bars.flat_map(bar => bar.staves.map(staff => staff.obstacle is none))
    == [false, true, true, true]
}

test "repeat-bar signs are unclear until they stop" {
  style = "<attributes><measure-style><measure-repeat type='TYPE'/></measure-style></attributes>"
  bars = read("`{style.replace("TYPE", "start")}` R:4 | R:4 | `{style.replace("TYPE", "stop")}` C4")
  expect bars.map(bar => bar.staves[0].obstacle == :shorthand) == [true, true, false]
}

test "slashes spoil a bar even if they stop inside it" {
  kind = each("slash", "beat-repeat")
  style = "`<attributes><measure-style><{kind} type='TYPE'/></measure-style></attributes>`"
  expect obstacle("{style.replace("TYPE", "start")} C4 {style.replace("TYPE", "stop")} C4")
    == :shorthand
}

// In 32nd notes.
const values = [
  ("breve", 64),
  ("whole", 32),
  ("half", 16),
  ("quarter", 8),
  ("eighth", 4),
  ("16th", 2),
]

test "a note or a rest is understood only if it lasts as long as it's printed" {
  (name, plain) = each(values)
  dots = each(0..=1)
  kind = each("C4", "r")
  for length in 1..=96 {
    note = "{kind}:{F64(length) / 12.0}`<type>{name}</type>{"<dot/>".repeat(dots)}`"
    music = "`<attributes><divisions>8</divisions></attributes>` C4 {note}"
    expect (obstacle(music) is none) == (length == plain + dots * plain / 2)
  }
}

// The ways that programs fit a tuplet's notes to whole divisions, and then go back over them.
type Rounding = down | nearest | adding_up

test "a tuplet's notes fall where they're printed, however their durations are rounded" {
  divisions = each(256, 480, 1024)
  count = each(5, 6, 7)
  rounding = each(Rounding.all)
  durations = List.filled_by(count, at => match rounding {
    :down => divisions / count
    :nearest => (divisions + count / 2) / count
    :adding_up => (at + 1) * divisions / count - at * divisions / count
  })

  printed = shorthand.tuplet("16th", count, 4)
  layers = [1, 2].map(voice => {
    durations
      .map(duration => {
        "<note><rest/><duration>{duration}</duration><voice>{voice}</voice>{printed}</note>"
      })
      .join("")
  })

  backup = "<backup><duration>{each(divisions, durations.sum())}</duration></backup>"
  head = "<attributes><divisions>{divisions}</divisions></attributes>"
  staff = read("`{head}{layers.join(backup)}`")[0].staves[0]
  expect staff.obstacle is none and staff.layers.size == 2
  for layer in staff.layers {
    expect layer.events.map(event => Int(event.end))
      == List.filled_by(count, at => (at + 1) * quarter / count)
  }
}

test "a quarter tone, or a sharp above the note, isn't passed over because it isn't played" {
  expect obstacle("F4`<accidental>quarter-sharp</accidental>`") is not none
  expect obstacle("F4`<notations><accidental-mark>sharp</accidental-mark></notations>`") is not none
}

test "a note is understood only if its accidental is the one that's played" {
  (printed, meant) = each(
    ("flat-flat", "Fbb4"),
    ("flat", "Fb4"),
    ("natural-flat", "Fb4"),
    ("natural", "F4"),
    ("sharp", "F#4"),
    ("natural-sharp", "F#4"),
    ("double-sharp", "F##4"),
    ("sharp-sharp", "F##4"),
    ("quarter-flat", ""),
    ("sharp-up", ""),
    ("other", ""),
  )
  played = each("Fbb4", "Fb4", "F4", "F#4", "F##4")
  for markup in [
    "<accidental>{printed}</accidental>",
    "<notations><accidental-mark>{printed}</accidental-mark></notations>",
  ] {
    expect (obstacle("{played}`{markup}`") is none) == (played == meant)
  }
}

test "a spoken or cue note is unchecked, and isn't blamed for its leap" {
  (markup, reason) = each(
    ("<notehead>x</notehead>", "it has spoken or unpitched notes"),
    ("<type size='cue'>whole</type>", "it has cue notes"),
  )
  result = checked([("S", "C4:4 | B4:4`{markup}` | C4:4")])
  expect result.verdict() == :incomplete
  expect report.text(result).lines()[3] == "unchecked: bar 2, S: {reason}"
}
