import ./shorthand

// What a <direction> with this content says. `sound` is its playback settings.
fn meaning(content: Str, sound: Str = "") -> Text {
  xml = shorthand.direction_xml(content, "<sound{sound}/>")
  read(shorthand.xml(xml)[0]).map(reading => name_of(reading.direction)).join(" ")
}

fn name_of(direction: Direction) -> Str {
  match direction {
    :jump(jump) => if jump.with_repeats { "jump_with_repeats" } else { "jump" }
    :fine => "fine"
    :to_coda(_) => "to_coda"
    :segno(_) => "segno"
    :coda(_) | :coda_symbol => "coda"
    :heading => "heading"
    :unclear => "unclear"
    :unknown => "unknown"
  }
}

fn saying(text: Str) -> Text { meaning("<words>{text}</words>") }

test "words about tempo, dynamics and manner change nothing" {
  text = each(
    "",
    "Allegro ma non troppo",
    "Andante (♩ = c. 72-80)",
    "Tempo I",
    "Tempo 1",
    "poco a poco cresc.",
    "Più mosso",
    "rit. al fine",
    "Gently, with feeling",
    "unis.",
  )
  expect saying(text) == ""
}

test "any other words are unknown, in any language" {
  text = each(
    "To Refrain",
    "sing twice",
    "bis",
    "Sop. 8vb",
    "Men",
    "spoken",
    "2x",
    "×3",
    "2.",
    ":||",
    "von vorn",
    "с начала",
    "くりかえし",
    "dolce, then again",
    "\u{e046}",
  )
  expect saying(text) == "unknown"
}

test saying {
  "D.C. al Fine"              => "jump"
  "D.S. 𝄋 al 𝄌"               => "jump"
  "Da capo e poi la coda"     => "jump"
  "D.C. senza rep."           => "jump"
  "D.S. al Coda (no repeats)" => "jump"
  "D.C. with repeats"         => "jump_with_repeats"
  "D.C. x2"                   => "jump unknown"
  "D.C. con repliche"         => "jump unknown"
  "D.C. al segno"             => "unclear"
  "D.S. only"                 => "unclear"
  "no D.C."                   => "unclear"
  "hum on D.S."               => "unclear"
  "To Coda 2"                 => "to_coda"
  "To 𝄌"                      => "to_coda"
  "𝄋 Allegro"                 => "segno"
  "𝄋 twice"                   => "segno unknown"
  "Fine last time"            => "unknown"
  "Verse 2"                   => "heading"
}

test "an order can't hide behind a harmless word" {
  before = each(true, false)
  order = each("bis", "twice", "2", "to refrain", "8vb", "again", "tacet", "repeat")
  for word in ["dolce", "a tempo,", "rit. al fine", "with"] {
    expect saying(if before { "{word} {order}" } else { "{order} {word}" }) is "unknown" | "unclear"
  }
}

fn showing(content: Str) -> Text { meaning(content) }

test showing {
  "<dynamics><mf/></dynamics>"                                => ""
  "<wedge type='crescendo'/>"                                 => ""
  "<rehearsal>B2</rehearsal>"                                 => ""
  "<rehearsal>17</rehearsal>"                                 => ""
  "<symbol>metNoteQuarterUp</symbol><words>= 60</words>"      => ""
  "<rehearsal>bis</rehearsal>"                                => "unknown"
  "<other-direction>twice</other-direction>"                  => "unknown"
  "<dynamics><other-dynamics>bis</other-dynamics></dynamics>" => "unknown"
  "<symbol>daCapo</symbol>"                                   => "unknown"
  "<image source='sign.png'/>"                                => "unknown"
}

test "playback settings are followed, but don't excuse words that say something else" {
  expect meaning("<words>D.C. al Fine</words>", " dacapo='yes'") == "jump"
  expect meaning("<coda/>", " tocoda='a'") == "to_coda"
  expect meaning("<segno/>", " dalsegno='a'") == "jump"
  expect meaning("<words>Refrain</words><segno/>", " segno='a'") == "segno heading"
  expect meaning("<words>von vorn</words>", " dacapo='yes'") == "jump unknown"
  expect meaning("<words>D.S.</words>", " dacapo='yes'") == "jump unknown"
  expect meaning("<words>To Coda last time</words>", " tocoda='a'") == "to_coda unknown"
  expect meaning("<words>bis</words>", " tempo='60'") == "unknown"
}
