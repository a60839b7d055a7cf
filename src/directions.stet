// Reads what a direction says about jumps, from its playback settings, its words and its symbols.
import unicode
import ./tree { Element }

// Segnos and codas may have names, which tell several apart. One without a name has "".
pub type Target = top | segno(Text)
pub type Until = fine | coda | unsaid
pub data Jump { target: Target, until: Until = :unsaid, with_repeats: Bool = false }

pub type Direction =
  | jump(Jump)
  | fine
  | to_coda(Text)
  | segno(Text)
  | coda(Text)
  | coda_symbol  // By itself, this marks either end of the skip to the coda.
  | unclear

// `element` is a <direction>, a <sound> or a <barline>.
pub fn read(element: Element) -> List<Direction> {
  marks = element.children.flat_map(child => {
    if child.tag == "direction-type" { child.children } else { [child] }
  })

  text = marks.filter(mark => mark.tag == "words").map(mark => mark.text).join(" ")
  words = Words.of(text)
  played = read_sound(element.child("sound") else element, words)
  if not played.is_empty() { return played }
  if read_words(words) is some(direction) { return [direction] }

  var symbols = List<Direction>()
  if has_symbol(marks, "segno") or text.contains("𝄋") { symbols.push(:segno("")) }
  if has_symbol(marks, "coda") or text.contains("𝄌") {
    symbols.push(if words.are("to") or words.are("al") { :to_coda("") } else { :coda_symbol })
  }

  symbols
}

fn has_symbol(marks: [Element], name: Str) -> Bool {
  marks.any(mark => mark.tag == name or (mark.tag == "symbol" and mark.text == name))
}

// Lower-case words with a space on each side, so that "D.C. al Fine" is " d c al fine ".
type Words { spaced: Text }

const letters = ascii_set_where(c => c is 'a'..='z')

fn Words.of(text: Str) -> Words {
  var spaced = " "
  for byte in unicode.lower(text).bytes {
    if letters.has(byte) {
      spaced.push(byte)
    } else if not spaced.ends_with(" ") {
      spaced.push(' ')
    }
  }

  Words { spaced: if spaced.ends_with(" ") { spaced } else { spaced + " " } }
}

fn Words.are(self, phrase: Str) -> Bool { @spaced.trim() == phrase }

fn Words.mention(self, phrases: [Str]) -> Bool {
  phrases.any(phrase => @spaced.contains(" {phrase} "))
}

fn Words.jump_to(self, target: Target) -> Direction {
  :jump(Jump {
    target,
    until: if @mention(["coda"]) { :coda } else if @mention(["fine"]) { :fine } else { :unsaid },
    with_repeats: @mention([
      "con rep", "con repetizione", "con ripetizione", "with repeat", "with repeats",
    ]),
  })
}

fn read_sound(sound: Element, words: Words) -> List<Direction> {
  var found = List<Direction>()
  for (name, value) in sound.attributes {
    match name {
      "dacapo" if value != "no" => found.push(words.jump_to(:top))
      "dalsegno" => found.push(words.jump_to(:segno(value)))
      "fine" if value != "no" => found.push(:fine)
      "tocoda" => found.push(:to_coda(value))
      "segno" => found.push(:segno(value))
      "coda" => found.push(:coda(value))
      else => {}
    }
  }

  if not found.is_empty() and sound.attribute("time-only") is not none { [:unclear] } else { found }
}

// Words that suggest a change to what's sung, or to its order.
const warning_phrases: List<Str> = [
  "coda", "segno", "repeat", "go to", "back to", "cut to", "skip to", "time only", "x only",
  "tacet", "ossia",
]

fn read_words(words: Words) -> Direction? {
  if words.mention(["d c", "dc", "da capo"]) { return words.jump_to(:top) }
  if words.mention(["d s", "ds", "dal segno"]) { return words.jump_to(:segno("")) }
  if words.are("fine") { return :fine }
  if words.are("to coda") or words.are("al coda") { return :to_coda("") }
  if words.are("coda") { return :coda_symbol }
  if words.mention(warning_phrases) { :unclear } else { none }
}
