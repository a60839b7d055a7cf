// A score as a grid, with a cell for each voice in each bar.
import printf
import unicode
import ./chords { Chords }
import ./meter { Meter }
import ./notation { PartBar, StaffBar }
import ./section { Section }
import ./staff { Cell, Staff }
import ./tree { Element }
import ./verses

// Every pair of voices is compared in every bar, so these keep a small file from taking hours.
const max_staves = 64
const max_bars = 10_000

// A part's name and a bar's number are repeated on many lines of the report.
const max_name_chars = 200

// `label` is the bar's number, made unique. An unnumbered bar isn't counted in the printed score.
// `lyric_lines` is the most at one beat of one staff. They may be verses or translations.
pub data Bar { label: Text, meter: Meter?, is_unnumbered: Bool, lyric_lines: Size }

pub data Voice {
  name: Text,
  undivided_name: Text,  // For the notes that both halves of a divided section sing.
  section: Section?,
  staff: Size,
  cells: List<Cell>,
  chords: List<Chords>,  // Those of its staff, for each bar.
}

// A staff with two voices is kept, for sharing.stet. `voice` is the position of its upper one.
pub data SharedStaff { voice: Size, staff: Frozen<Staff> }

pub data Score {
  bars: List<Bar>,
  voices: List<Voice> = [],
  shared_staves: List<SharedStaff> = [],
  accompaniment: List<Text>,
}

// What the user says of a part: the voices that sing it, as a name would list them, or nobody.
pub data Casting { part: Text, voices: Text? }

pub type ScoreError =
  | not_partwise
  | no_voices
  | too_many_staves
  | too_many_bars
  | long_part_name
  | long_bar_number
  | no_part(Text)

pub fn ScoreError.message(self) -> Text {
  match self {
    :not_partwise => "it isn't a partwise MusicXML score"
    :no_voices => "it has no bars for voices. If a part is sung, say so with --voices"
    :too_many_staves => "it has more than {max_staves} vocal staves"
    :too_many_bars => "it has more than {max_bars.with_commas()} bars"
    :long_part_name => "a part's name has more than {max_name_chars} characters"
    :long_bar_number => "a bar's number has more than {max_name_chars} characters"
    :no_part(name) => "it has no part called {name}"
  }
}

data Part { name: Text, staves: Size, bars: List<PartBar>, lyric_lines: List<Size> }

// A part that isn't sung may still be the one that has the words. `lyric_lines` goes by bar.
data Unsung { name: Text, lyric_lines: List<Size> }

// Names go into one-line reports, and come from a file that anyone may have written.
pub fn tidy(name: Str) -> Text { printf.replace_control_chars(name.words().list().join(" ")) }

pub fn is_same_name(one: Str, other: Str) -> Bool {
  unicode.lower(tidy(one)) == unicode.lower(tidy(other))
}

// How exactly a name picks out this voice: "Alto 2" does so better than "Alto". 0 is not at all.
pub fn Voice.closeness(self, name: Str) -> Int {
  if is_same_name(name, @name) { return 3 }
  if is_same_name(name, @undivided_name) { return 2 }
  if @section is some(section) and is_same_name(name, section.title) { 1 } else { 0 }
}

pub fn read(root: Element, castings: [Casting]) -> Score {
  claim if succeeds { result.bars.size > 0 }

  if root.tag != "score-partwise" { fail ScoreError.not_partwise }
  (parts, unsung) = read_parts(root, castings)

  // Parts of another length can't be lined up with the rest, since any bar may be the missing one.
  usual = parts.max_by(part => {
    (parts.count(other => other.bars.size == part.bars.size), part.bars.size)
  }) else fail ScoreError.no_voices

  bar_count = usual.bars.size
  if bar_count == 0 { fail ScoreError.no_voices }

  var bars = List<Bar>(), labels = Names {}, mixed_meters = List<Size>()
  for at, written in usual.bars {
    meters =
      parts.filter_map(part => if part.bars.size == bar_count { part.bars[at].meter } else { none })
    if meters.any(other => other.bar != meters[0].bar) { mixed_meters.push(at) }
    bars.push(Bar {
      label: labels.unique(
        if written.number.is_blank() { "{at + 1}" } else { tidy(written.number) }
      ),
      meter: meters.first(),
      is_unnumbered: written.is_implicit
        or (at > 0 and usual.bars[at - 1].number == written.number),
      lyric_lines: 0,
    })
  }

  for part in parts {
    if part.bars.size == bar_count { verses.add_lines(edit bars, part.lyric_lines) }
  }

  for part in unsung { verses.add_lines(edit bars, part.lyric_lines) }
  var score = Score { bars, accompaniment: unsung.map(part => part.name) }
  for part in parts { score.add_voices(part, mixed_meters) }
  score
}

// Returns the parts that are sung, and the rest.
fn read_parts(root: Element, castings: [Casting]) -> (List<Part>, List<Unsung>) {
  names = part_names(root)
  var parts = List<Part>()
  var unsung = List<Unsung>()
  var unused = copy castings
  var staves_left = max_staves
  absent = absent_parts(root, names.keys())
  var elements = List<read Element>()
  for element in root.children {
    if element.tag == "part" { elements.push(element) }
  }

  for element in absent { elements.push(element) }
  for element in elements {
    id = element.attribute("id") else "Part"
    written_name = if names.get(id) is some(name) and not name.is_empty() { name[..] } else { id }
    if written_name.char_count() > max_name_chars { fail ScoreError.long_part_name }
    if element.children.any(has_long_number) { fail ScoreError.long_bar_number }

    printed_name = tidy(written_name)
    applies =
      castings.filter(casting => is_same_name(casting.part, printed_name) or casting.part == id)
    unused.retain(casting => not applies.has(casting))

    lyric_lines = verses.count_lines(element)
    name = sung_name(element, printed_name, applies.last()) else {
      unsung.push(Unsung { name: printed_name, lyric_lines })
      continue
    }

    staves = notation.staff_count(element)
    if staves > staves_left { fail ScoreError.too_many_staves }
    if element.children.size > max_bars { fail ScoreError.too_many_bars }
    staves_left -= staves
    parts.push(Part { name, staves, bars: notation.read_part(element, staves), lyric_lines })
  }

  if unused.first() is some(casting) { fail ScoreError.no_part(casting.part) }
  (parts, unsung)
}

fn has_long_number(measure: Element) -> Bool {
  measure.attribute("number") is some(number) and number.char_count() > max_name_chars
}

// A part that's listed and has no music is read as an empty one, so that it's marked unchecked.
fn absent_parts(root: Element, listed: [Text]) -> List<Element> {
  var present = Set<Text>()
  for element in root.children {
    if element.tag == "part" and element.attribute("id") is some(id) { present.add(id) }
  }

  listed
    .filter(id => not present.has(id))
    .map(id => Element { tag: "part", attributes: [("id", id)] })
}

fn part_names(root: Element) -> Map<Text, Text> {
  var names = Map<Text, Text>()
  list = root.child("part-list") else return names
  for entry in list.children {
    if entry.attribute("id") is some(id) and entry.text_of("part-name") is some(name) {
      names[id] = name
    }
  }

  names
}

// Returns none if nobody sings the part. Words under an instrument's notes mean that it's sung.
fn sung_name(part: Element, printed_name: Str, casting: Casting?) -> Text? {
  if casting is some(chosen) { return tidy(try chosen.voices) }
  has_lyrics = part.children.any(measure => measure.children.any(note => note.has("lyric")))
  if section.is_instrument(printed_name) and not has_lyrics { none } else { printed_name }
}

// The sections on one of a part's staves, highest first: one, two, or none if its name doesn't say.
fn sections_on(part: Part, index: Size) -> List<Section> {
  sections = section.sections_in(part.name)
  if sections.size == 2 * part.staves {
    return sections[2 * index..2 * index + 2].sorted_by(section => Int(section))
  }

  if sections.size == part.staves { return [sections[index]] }
  if sections.size == 1 { sections } else { [] }
}

// `mixed_meters` has the bars whose time signatures differ in length from part to part.
fn Score.add_voices(edit self, part: Part, mixed_meters: [Size]) {
  for index in 0..part.staves {
    sections = sections_on(part, index)
    var bars = part.bars.map(bar => bar.staves[index])
    is_divided = bars.any(staff.is_divided)
    if bars.size != @bars.size {
      bars = List.filled(@bars.size, StaffBar { obstacle: :misaligned })
    }

    for at in mixed_meters { bars[at].obstacle = :mixed_meters }

    staff_chords = bars.map(chords.read)
    written = Staff(bars, if sections.size == 1 or not is_divided { :both } else { :own_voice })
    pairs = List.filled_by(@bars.size, at => written.separate(at))
    var names = Names {
      taken: Set.of(@voices.flat_map(voice => [voice.name, voice.undivided_name])),
    }

    first_voice = @voices.size
    for at, name in voice_names(part, index, sections, is_divided, edit names) {
      @voices.push(Voice {
        name: name.0,
        undivided_name: name.1,
        section: sections.get(at) else sections.first(),
        staff: first_voice,
        cells: pairs.map(pair => if at == 0 { pair.upper } else { pair.lower }),
        chords: staff_chords,
      })
    }

    if @voices.size == first_voice + 2 {
      @shared_staves.push(SharedStaff { voice: first_voice, staff: Frozen.of(written) })
    }
  }
}

// The name and the undivided name of each voice on a staff.
fn voice_names(
  part: Part,
  index: Size,
  sections: [Section],
  is_divided: Bool,
  edit names: Names,
) -> List<(Text, Text)> {
  if sections.size == 2 {
    return sections.map(section => {
      name = names.unique(section.title)
      (name, name)
    })
  }

  whole = names.unique(
    if part.staves == 1 {
      part.name
    } else if sections is [section] {
      section.title
    } else {
      "{part.name} staff {index + 1}"
    }
  )

  if not is_divided { return [(whole, whole)] }
  [(names.unique("{whole} upper"), whole), (names.unique("{whole} lower"), whole)]
}

// A line of the report has to point at one place, so a repeated name gets a number.
type Names { taken: Set<Text> = Set(), counts: Map<Text, Int> = Map() }

fn Names.unique(edit self, name: Str) -> Text {
  var candidate: Text = name
  while @taken.has(candidate) {
    edit count = @counts.get_or_insert(name, 1)
    count += 1
    candidate = "{name} ({count})"
  }

  @taken.add(candidate)
  candidate
}
