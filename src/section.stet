// The sections of a choir, and how to tell from a part's name who sings it.
import unicode
import ./pitch { Range }

// From the highest to the lowest.
pub table Section | title: Str | usual: Str {
  soprano         | "Soprano"  | "C4-A5"
  mezzo           | "Mezzo"    | "A3-F5"
  alto            | "Alto"     | "G3-D5"
  tenor           | "Tenor"    | "C3-G4"
  baritone        | "Baritone" | "G2-F4"
  bass            | "Bass"     | "E2-D4"
}

pub fn Section.range(self) -> Range { Range.parse(@usual) else panic("the table has ranges") }

table sections_called(word: Str) -> List<Section> {
  "soprano" or "sopranos" or "soprani" or "sopran" or "sop" or "treble" or "trebles" => [:soprano]
  "mezzo" or "mezzos" or "mezzosoprano" => [:mezzo]
  "alto" or "altos" or "alti" or "alt" or "altus" or "contralto" => [:alto]
  "tenor" or "tenors" or "tenore" or "tenori" or "ténor" or "ten" => [:tenor]
  "baritone" or "baritones" or "bariton" or "bar" => [:baritone]
  "bass" or "basses" or "basso" or "bassi" or "basse" or "bassus" or "baß" => [:bass]
  "women"                               => [:soprano, :alto]
  "men"                                 => [:tenor, :bass]
  else                                  => []
}

table section_with_initial(letter: u8) -> Section? {
  'S'  => :soprano
  'A'  => :alto
  'T'  => :tenor
  'B'  => :bass
  else => none
}

const separators = ascii_set(" \t\r\n.,/&+-()0123456789")

fn words(name: Str) -> List<Text> {
  var found = List<Text>()
  for word in name.split_in(separators) {
    if word is not ("" | "I" | "II" | "III") { found.push(word) }
  }

  found
}

// The sections that a name lists, in its order, as in "Tenor 2", "S./A." or "SATB choir".
pub fn sections_in(name: Str) -> List<Section> {
  // These are one section each, though they look like two.
  plain = words(unicode.lower(name))
    .join(" ")
    .replace("mezzo soprano", "mezzo")
    .replace("bass baritone", "baritone")
  named = words(plain).flat_map(word => sections_called(word))
  if not named.is_empty() { return named }

  // The A of "Choir A" isn't an alto.
  all_words = words(name)
  initials = all_words.filter(word => word.bytes.all(c => section_with_initial(c) is not none))
  initials
    .filter(word => word.size > 1 or initials.size == all_words.size)
    .flat_map(word => word.bytes.filter_map(section_with_initial))
}

const instruments = """
  accompaniment bassoon bassoons cello cellos clarinet clarinets continuo contrabass drum drums flute
  flutes guitar guitars handbells harp harpsichord horn horns keyboard klavier oboe oboes organ orgel
  percussion piano pianoforte pno recorder recorders reduction sax saxophone strings timpani trombone
  trombones trumpet trumpets tuba viola violas violin violins violoncello
  """

// These come in sizes that are named after voices, as the alto flute is.
const sized_instruments = "clarinet continuo drum flute guitar horn recorder sax saxophone trombone"

// These may stand beside an instrument in its name, and say nothing of singers.
const qualifiers = """
  acoustic ad and classical electric english for four french grand hand hands i ii iii in iv left lh
  lib only optional or pedal pedals pipe primo quartet rehearsal rh right secondo set snare string
  """

// These count only after "in", since an A or a B by itself is a section.
const keys = "a b bb b♭ c d e eb e♭ f g"

// Whether two words make an instrument's name, though one of them alone would be a section's.
fn is_compound(first: Str, second: Str) -> Bool {
  if first is "acoustic" | "double" | "electric" | "string" | "upright" { return second == "bass" }
  sections_called(first).size == 1 and sized_instruments.words().has(second)
}

// An instrument isn't checked, and doesn't stop a score from passing. So every word of the name has
// to fit one, and "Alto (with flute)" is taken to be sung.
pub fn is_instrument(name: Str) -> Bool {
  var has_instrument = false
  for phrase in unicode.lower(name).split_in(ascii_set(",/&+()")) {
    var rest = words(phrase)
    if rest is [first, second, ..] and is_compound(first, second) {
      has_instrument = true
      rest.remove_range(0, 2)
    }

    for at, word in rest {
      is_key = at > 0 and rest[at - 1] == "in" and keys.words().has(word)
      if instruments.words().has(word) {
        has_instrument = true
      } else if not is_key and not qualifiers.words().has(word) {
        return false
      }
    }
  }

  has_instrument
}

test sections_in {
  "Soprano 1"     => [:soprano]
  "ALTO II"       => [:alto]
  "Mezzo-soprano" => [:mezzo]
  "Bass"          => [:bass]
  "Tenor\nBass"   => [:tenor, :bass]
  "S./A."         => [:soprano, :alto]
  "Women"         => [:soprano, :alto]
  "SATB choir"    => [:soprano, :alto, :tenor, :bass]
  "Choir A"       => []
  ""              => []
}

test is_instrument {
  "Piano"                      => true
  "Piano (for rehearsal only)" => true
  "Violin II"                  => true
  "Trumpet in B♭ 1"            => true
  "Alto Saxophone"             => true
  "Basso continuo"             => true
  "Double Bass"                => true
  "Cello/Double bass"          => true
  "Bass"                       => false
  "Bass (double choir)"        => false
  "Double choir"               => false
  "Alto (flute)"               => false
  "Tenor/Trombone"             => false
  "Soprano with organ"         => false
  "SATB reduction"             => false
  "Kinderchor und Klavier"     => false
  "A"                          => false
  "A + Flute"                  => false
  "B (organ)"                  => false
  ""                           => false
}

test "no section is lost because an instrument is named beside it" {
  section = each(Section.all).title
  for instrument in instruments.words() {
    expect not is_instrument("{section} ({instrument})")
    expect not is_instrument("{instrument} and {section}")
  }
}

expect Section.all.all(section => section.range().name() == section.usual)
