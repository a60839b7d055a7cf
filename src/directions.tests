import ./checking { checked, order, unchecked }
import ./report
import ./shorthand { direction }

// What a <direction> with this content says. `sound` is its playback settings.
fn meaning(content: Str, sound: Str = "") -> Text {
  xml = shorthand.direction_xml(content, "<sound{sound}/>")
  read(shorthand.xml(xml)[0]).map(reading => name_of(reading.direction)).join(" ")
}

fn name_of(direction: Direction) -> Str {
  match direction {
    :jump(jump) => if jump.with_repeats { "jump_with_repeats" } else { "jump" }
    :fine => "fine"
    :to_coda(_) => "to_coda"
    :segno(_) => "segno"
    :coda(_) | :coda_symbol => "coda"
    :heading => "heading"
    :unclear => "unclear"
    :unknown => "unknown"
  }
}

fn saying(text: Str) -> Text { meaning("<words>{text}</words>") }

test "words about tempo, dynamics and manner change nothing" {
  text = each(
    "",
    "Allegro ma non troppo",
    "Andante (♩ = c. 72-80)",
    "Tempo I",
    "Tempo 1",
    "poco a poco cresc.",
    "Più mosso",
    "rit. al fine",
    "Gently, with feeling",
    "unis.",
  )
  expect saying(text) == ""
}

test "any other words are unknown, in any language" {
  text = each(
    "To Refrain",
    "sing twice",
    "bis",
    "Sop. 8vb",
    "Men",
    "spoken",
    "2x",
    "×3",
    "2.",
    ":||",
    "von vorn",
    "с начала",
    "くりかえし",
    "dolce, then again",
    "\u{e046}",
  )
  expect saying(text) == "unknown"
}

test saying {
  "D.C. al Fine"              => "jump"
  "D.S. 𝄋 al 𝄌"               => "jump"
  "Da capo e poi la coda"     => "jump"
  "D.C. senza rep."           => "jump"
  "D.S. al Coda (no repeats)" => "jump"
  "D.C. with repeats"         => "jump_with_repeats"
  "D.C. x2"                   => "jump unknown"
  "D.C. con repliche"         => "jump unknown"
  "D.C. al segno"             => "unclear"
  "D.S. only"                 => "unclear"
  "no D.C."                   => "unclear"
  "hum on D.S."               => "unclear"
  "To Coda 2"                 => "to_coda"
  "To 𝄌"                      => "to_coda"
  "𝄋 Allegro"                 => "segno"
  "𝄋 twice"                   => "segno unknown"
  "Fine last time"            => "unknown"
  "Verse 2"                   => "heading"
}

test "an order can't hide behind a performance mark" {
  before = each(true, false)
  order = each("bis", "twice", "2", "to refrain", "8vb", "again", "tacet", "repeat")
  for word in ["dolce", "a tempo,", "rit. al fine", "with"] {
    expect saying(if before { "{word} {order}" } else { "{order} {word}" }) is "unknown" | "unclear"
  }
}

fn showing(content: Str) -> Text { meaning(content) }

test showing {
  "<dynamics><mf/></dynamics>"                                => ""
  "<wedge type='crescendo'/>"                                 => ""
  "<rehearsal>B2</rehearsal>"                                 => ""
  "<rehearsal>17</rehearsal>"                                 => ""
  "<symbol>metNoteQuarterUp</symbol><words>= 60</words>"      => ""
  "<rehearsal>bis</rehearsal>"                                => "unknown"
  "<other-direction>twice</other-direction>"                  => "unknown"
  "<dynamics><other-dynamics>bis</other-dynamics></dynamics>" => "unknown"
  "<symbol>daCapo</symbol>"                                   => "unknown"
  "<image source='sign.png'/>"                                => "unknown"
}

test "playback settings are followed, but don't excuse words that say something else" {
  expect meaning("<words>D.C. al Fine</words>", " dacapo='yes'") == "jump"
  expect meaning("<coda/>", " tocoda='a'") == "to_coda"
  expect meaning("<segno/>", " dalsegno='a'") == "jump"
  expect meaning("<words>Refrain</words><segno/>", " segno='a'") == "segno heading"
  expect meaning("<words>von vorn</words>", " dacapo='yes'") == "jump unknown"
  expect meaning("<words>D.S.</words>", " dacapo='yes'") == "jump unknown"
  expect meaning("<words>To Coda last time</words>", " tocoda='a'") == "to_coda unknown"
  expect meaning("<words>bis</words>", " tempo='60'") == "unknown"
}

test "a jump that's \"al\" a coda symbol isn't followed if there's no coda" {
  expect order("| !D.C._al_𝄌") == "1 2 no_exit@2"
}

test "however a jump says where it ends, it needs the signs that it speaks of" {
  start = each("D.C.", "D.S.", "Da capo")
  until = each(
    " al Coda</words>",
    " al 𝄌</words>",
    " al</words><coda/>",
    " al</words><symbol>coda</symbol>",
    " e poi la coda</words>",
  )
  jump = direction("<words>{start}{until}")
  top = if start == "D.S." { "$" } else { "" }
  expect order("{top} !To_Coda | {jump} | @") == "1 2 1 3"
  expect order("{top} {each("", "!Fine")} | {jump}").contains("no_exit@2")
}

test "the end of a jump's words belongs to it, however either is played back" {
  jump: Text = each(
    "!D.C. {direction("<words>al Coda</words>", "dacapo='yes'")}",
    "!D.C. {direction("<words>al Coda</words>", "tocoda='a'")}",
    "!D.C. !al_Coda `<sound dacapo='yes'/>`",
    "!al_Coda `<sound dacapo='yes'/>`",
    "!D.C. {direction("<words>al</words><coda/>")}",
  )
  expect order("!To_Coda | {jump} | @") == "1 2 1 3"
  expect order("| {jump} | @") == "1 2 / 3 no_exit@2 unused_sign@3"
  expect order("| !D.C. {direction("<words>al Fine</words>", "fine='yes'")}") == "1 2 no_exit@2"
}

test "in a bar with no jump, \"al Coda\" is a To Coda and \"al Fine\" changes nothing" {
  expect order("!al_Coda | !D.C. | @") == "1 2 1 3"
  expect order("!al_Fine | !D.C.") == "1 2 1 2"
}

test "other words beside a jump aren't part of it" {
  expect order("| !rit._al_fine !D.C.") == "1 2 1 2"
  expect order("| !To_Coda !D.C. | @") == "1 2 1 2 3"
}

test "a jump that's typed as two directions needs its To Coda or its Fine" {
  music =
    each("$ G4:4 | F4:4 | A4:4 !D.S. !al_Coda = | @ B4:4", "G4:4 | F4:4 | A4:4 !al_Fine !D.C.")
  expect unchecked(checked([("Soprano", music)]))
    .has("unchecked: bar 3, all voices: there's no telling where this jump's Fine or To Coda is")
}

test "with its To Coda, such a jump is followed" {
  music = "$ G4:4 | G4:3 !To_Coda F4 | A4:4 !D.S. !al_Coda = | @ B4:4"
  expect report.text(checked([("Soprano", music)])) == """
    Voices: Soprano C4-A5
    Sung order: 1-3, 1-2, 4

    bar 4, beat 1, Soprano: leap of an augmented fourth, F4 to B4, coming from bar 2

    1 fault.

    """
}

fn beside_piano(soprano: Str, piano: Str) -> Text {
  report.text(checked([("Soprano", soprano), ("Piano", "R:4 | R:4 | R:4 {piano} | R:4")]))
}

test "a jump gets the report of a single direction, wherever in its bar its end is typed" {
  (start, sound) = each(
    ("D.C.", ""),
    ("Dal Segno", ""),
    ("D.S.", "dalsegno='a'"),
    ("D.C. con rep.", ""),
    ("D.C. twice", ""),
  )
  end = each("al Coda", "al fine", "al 𝄌")
  (exit, coda) = each(("", ""), ("", "@"), ("!To_Coda", "@"), ("!Fine", ""))
  bar = each("A4:4 JUMP END", "A4:4 END JUMP", "JUMP A4 END A4 A4:2", "A4 JUMP A4 A4:2 END")
  music = "$ G4:4 ) | F4:4 {exit} | {bar} | {coda} B4:4"
  as_one = music.replace("JUMP", direction("<words>{start} {end}</words>", sound))
  expected = beside_piano(as_one.replace("END", ""), "")

  with_start = music.replace("JUMP", direction("<words>{start}</words>", sound))
  second = direction("<words>{end}</words>")
  expect beside_piano(with_start.replace("END", second), "") == expected
  expect beside_piano(with_start.replace("END", ""), second) == expected
  expect beside_piano(as_one.replace("END", second), second) == expected
}
