// The sections of a choir, and how to tell from a part's name who sings it.
import unicode
import ./pitch { Range }

// From the highest to the lowest.
pub table Section | title: Str | usual: Str {
  soprano         | "Soprano"  | "C4-A5"
  mezzo           | "Mezzo"    | "A3-F5"
  alto            | "Alto"     | "G3-D5"
  tenor           | "Tenor"    | "C3-G4"
  baritone        | "Baritone" | "G2-F4"
  bass            | "Bass"     | "E2-D4"
}

pub fn Section.range(self) -> Range { Range.parse(@usual) else panic("the table has ranges") }

table sections_called(word: Str) -> List<Section> {
  "soprano" or "sopranos" or "soprani" or "sopran" or "sop" or "treble" or "trebles" => [:soprano]
  "mezzo" or "mezzos" or "mezzosoprano" => [:mezzo]
  "alto" or "altos" or "alti" or "alt" or "altus" or "contralto" => [:alto]
  "tenor" or "tenors" or "tenore" or "tenori" or "ténor" or "ten" => [:tenor]
  "baritone" or "baritones" or "bariton" or "bar" => [:baritone]
  "bass" or "basses" or "basso" or "bassi" or "basse" or "bassus" or "baß" => [:bass]
  "women"                               => [:soprano, :alto]
  "men"                                 => [:tenor, :bass]
  else                                  => []
}

table section_with_initial(letter: u8) -> Section? {
  'S'  => :soprano
  'A'  => :alto
  'T'  => :tenor
  'B'  => :bass
  else => none
}

const separators = ascii_set(" \t\r\n.,/&+-()0123456789")

fn words(name: Str) -> List<Text> {
  var found = List<Text>()
  for word in name.split_in(separators) {
    if word is not ("" | "I" | "II" | "III") { found.push(word) }
  }

  found
}

// The sections that a name lists, in its order, as in "Tenor 2", "S./A." or "SATB choir".
pub fn sections_in(name: Str) -> List<Section> {
  // These are one section each, though they look like two.
  plain = words(unicode.lower(name))
    .join(" ")
    .replace("mezzo soprano", "mezzo")
    .replace("bass baritone", "baritone")
  named = words(plain).flat_map(word => sections_called(word))
  if not named.is_empty() { return named }

  // The A of "Choir A" isn't an alto.
  all_words = words(name)
  initials = all_words.filter(word => word.bytes.all(c => section_with_initial(c) is not none))
  initials
    .filter(word => word.size > 1 or initials.size == all_words.size)
    .flat_map(word => word.bytes.filter_map(section_with_initial))
}

const instruments = """
  accompaniment bassoon cello clarinet continuo contrabass double drum drums electric flute guitar
  handbells harp harpsichord horn keyboard klavier oboe organ orgel percussion piano pianoforte pno
  recorder reduction sax saxophone string strings timpani trombone trumpet tuba viola violin
  violoncello
  """

pub fn is_instrument(name: Str) -> Bool {
  words(unicode.lower(name)).any(word => instruments.words().has(word))
}

test sections_in {
  "Soprano 1"     => [:soprano]
  "ALTO II"       => [:alto]
  "Mezzo-soprano" => [:mezzo]
  "Bass"          => [:bass]
  "Tenor\nBass"   => [:tenor, :bass]
  "S./A."         => [:soprano, :alto]
  "Women"         => [:soprano, :alto]
  "SATB choir"    => [:soprano, :alto, :tenor, :bass]
  "Choir A"       => []
  ""              => []
}

expect is_instrument("Alto Saxophone")
  and is_instrument("Double Bass")
  and not is_instrument("Bass")

expect Section.all.all(section => section.range().name() == section.usual)
