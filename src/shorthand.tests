// Builds MusicXML trees for tests, from a shorthand such as "C4 D4:2 r | C4+E4~ ~C4+E4:3".
//
// `|` ends a bar. A note or chord lasts a quarter note, or as many as follow its colon. `r` is a
// rest, `R` a whole-bar rest and `_` a <forward>. `&` goes back to the start of the bar for
// another layer, and `&&` for the next staff. `~` is a tie, and 3/4 is a time signature. Anything
// between backticks is XML, which goes in the bar, or in the note if it's attached to one.
//
// `(` and `)` are repeat signs, `)3` is sung three times, and `[1,2` starts an ending. `=` is a
// double barline, and `.` a final one. `!` starts a direction, as in `!D.C._al_Fine`, and `$` and
// `@` are the segno and coda symbols.
import scan
import ./tree { Element }

// Parses the little XML that tests need, with attributes in single quotes.
pub fn xml(text: Str) -> List<Element> {
  var input = scan.new(text)
  elements(edit input)
}

fn elements(edit input: scan.Scanner) -> List<Element> {
  var found = List<Element>()
  while not input.rest.starts_with("</") and input.eat("<") {
    var element = Element { tag: input.eat_until_one_of(ascii_set(" />")) }
    while input.eat(" ") {
      name = input.eat_until('=')
      _ = input.eat("='")
      element.attributes.push((name, input.eat_until('\'')))
      _ = input.eat("'")
    }

    if not input.eat("/>") {
      _ = input.eat(">")
      element.text = input.eat_until('<')
      element.children = elements(edit input)
      if not input.eat("</{element.tag}>") { panic("the test's XML isn't closed") }
    }

    found.push(element)
  }

  found
}

const divisions = 12

fn duration(quarters: Str) -> Text {
  count = quarters.to_float() else panic("not a length")
  "<duration>{(count * F64(divisions)).round()}</duration>"
}

fn pitch(name: Str) -> Text {
  alter = name.count("#") - name.count("b")
  octave = name[name.size - 1..]
  "<pitch><step>{name[..1]}</step><alter>{alter}</alter><octave>{octave}</octave></pitch>"
}

fn notes(chord: Str, common: Str) -> Text {
  if chord == "r" { return "<note><rest/>{common}</note>" }
  if chord == "R" { return "<note><rest measure='yes'/>{common}</note>" }
  if chord == "_" { return "<forward>{common}</forward>" }

  var text = ""
  for at, tone in chord.split('+').list() {
    text.add("<note>{if at > 0 { "<chord/>" } else { "" }}{pitch(tone.trim_chars("~"))}{common}")
    if tone.starts_with("~") { text.add("<tie type='stop'/>") }
    if tone.ends_with("~") { text.add("<tie type='start'/>") }
    text.add("</note>")
  }

  text
}

// `extra` is what follows the printed marks: playback settings or an offset.
pub fn direction_xml(marks: Str, extra: Str = "") -> Text {
  "<direction><direction-type>{marks}</direction-type>{extra}</direction>"
}

fn sign_for(word: Str) -> Text? {
  if word.strip_prefix("!") is some(words) {
    return direction_xml("<words>{words.replace("_", " ")}</words>")
  }

  if word.strip_prefix("[") is some(numbers) {
    return "<barline location='left'><ending type='start' number='{numbers}'/></barline>"
  }

  if word.strip_prefix(")") is some(count) {
    times = if count.is_empty() { "" } else { " times='{count}'" }
    return "<barline><bar-style>light-heavy</bar-style><repeat direction='backward'{times}/></barline>"
  }

  match word {
    "(" => "<barline location='left'><repeat direction='forward'/></barline>"
    "$" => direction_xml("<segno/>")
    "@" => direction_xml("<coda/>")
    "=" => "<barline><bar-style>light-light</bar-style></barline>"
    "." => "<barline><bar-style>light-heavy</bar-style></barline>"
    else => none
  }
}

fn measure_body(bar: Str) -> Text {
  var text = "", input = scan.new(bar), voice = 1, staff = 1, elapsed = 0.0
  while input.skip_to_token() is not none {
    word = input.eat_until_one_of(ascii_set(" `"))
    extra = if input.eat("`") { input.eat_until('`') } else { "" }
    _ = input.eat("`")
    if word.is_empty() {
      text.add(extra)
    } else if sign_for(word) is some(sign) {
      text.add(sign)
    } else if word is "&" | "&&" {
      text.add("<backup>{duration("{elapsed}")}</backup>")
      elapsed = 0.0
      voice += 1
      if word == "&&" { staff += 1 }
    } else if word.cut('/') is (beats, some(unit)) {
      text.add("<attributes><time><beats>{beats}</beats><beat-type>{unit}</beat-type></time>")
      text.add("</attributes>")
    } else {
      (chord, length) = word.cut(':')
      quarters = length else "1"
      elapsed += quarters.to_float() else panic("not a length")
      text.add(
        notes(chord, "{duration(quarters)}<voice>{voice}</voice><staff>{staff}</staff>{extra}")
      )
    }
  }

  text
}

// A part in 4/4, unless it says otherwise. Its bars are numbered from 1.
pub fn part(id: Str, music: Str) -> Element {
  staves = if music.contains("&&") { 2 } else { 1 }
  var text = ""
  for at, bar in "4/4 {music}".split('|').list() {
    text.add("<measure number='{at + 1}'>")
    if at == 0 {
      text.add(
        "<attributes><divisions>{divisions}</divisions><staves>{staves}</staves></attributes>"
      )
    }

    text.add("{measure_body(bar)}</measure>")
  }

  Element { tag: "part", attributes: [("id", id)], children: xml(text) }
}

// A score, from each part's name and music.
pub fn score(parts: [(Str, Str)]) -> Element {
  var list = Element { tag: "part-list" }, bodies = List<Element>()
  for at, (name, music) in parts {
    list.children += xml("<score-part id='P{at}'><part-name>{name}</part-name></score-part>")
    bodies.push(part("P{at}", music))
  }

  Element { tag: "score-partwise", children: [list] + bodies }
}

// A direction, with any playback settings, such as "dacapo='yes'".
pub fn direction(marks: Str, sound: Str = "") -> Text {
  "`{direction_xml(marks, if sound.is_empty() { "" } else { "<sound {sound}/>" })}`"
}

// These go straight after a note.
pub const up = "`<stem>up</stem>`"
pub const down = "`<stem>down</stem>`"

pub fn lyrics(lines: Size) -> Text { "`{lyric().repeat(lines)}`" }

// The XML for one line of lyrics.
pub fn lyric(number: Int? = none) -> Text {
  attribute = if number is some(given) { " number='{given}'" } else { "" }
  "<lyric{attribute}><text>la</text></lyric>"
}

// The XML that prints a note as one of `count` in the time of `normal`.
pub fn tuplet(value: Str, count: Int, normal: Int) -> Text {
  ratio = "<actual-notes>{count}</actual-notes><normal-notes>{normal}</normal-notes>"
  "<type>{value}</type><time-modification>{ratio}</time-modification>"
}

pub fn ending(kind: Str, number: Str, label: Str = "") -> Text {
  location = if kind == "start" { "left" } else { "right" }
  "`<barline location='{location}'><ending type='{kind}' number='{number}'>{label}</ending></barline>`"
}

// Each way that MusicXML has of printing free text in a first ending, with TEXT for the text.
pub fn ways_to_print() -> List<Text> {
  directions = [
    "<words>TEXT</words>",
    "<rehearsal>TEXT</rehearsal>",
    "<other-direction>TEXT</other-direction>",
    "<dynamics><other-dynamics>TEXT</other-dynamics></dynamics>",
  ].map(mark => "[1 {direction(mark)}")
  notations = [
    "<other-notation type='single'>TEXT</other-notation>",
    "<articulations><other-articulation>TEXT</other-articulation></articulations>",
    "<technical><other-technical>TEXT</other-technical></technical>",
    "<dynamics><other-dynamics>TEXT</other-dynamics></dynamics>",
  ].map(mark => "[1 r`<notations>{mark}</notations>`")
  directions + notations + [ending("start", "1", "TEXT")]
}
