// The words of a direction, and those that are known to leave the notes and their order alone.
// There's no end to the ways of saying "sing it again", so every other word is unknown.
import printf
import unicode

// The words as the report quotes them.
pub fn wording(text: Str) -> Text { printf.replace_control_chars(unicode.words(text).join(" ")) }

// Other wordings that the arranger says leave the notes and their order alone, by --harmless.
pub type Harmless { keys: Set<Text> = Set() }

pub fn Harmless.of(texts: [Text]) -> Harmless {
  Harmless { keys: Set.of(texts.map(text => key_of(text))) }
}

pub fn Harmless.has(self, text: Str) -> Bool { @keys.has(key_of(text)) }

// Neither case nor spacing counts.
fn key_of(text: Str) -> Text { unicode.name_key(wording(text).replace(" ", "")) }

// Lower-case words with a space on each side, so that "D.C. al Fine" is " d c al fine ".
pub type Words { spaced: Text }

pub fn Words.of(text: Str) -> Words {
  is_metronome_mark = text.contains("=")
  var kept = List<Text>()
  for word in unicode.split_where(unicode.lower(text), is_separator) {
    is_number = word.bytes.all(byte => byte.is_digit())
    is_expected = is_metronome_mark or (kept.last() is some(last) and numbered.has(last))
    if not word.is_empty() and not (is_number and is_expected) { kept.push(word) }
  }

  Words { spaced: " {kept.join(" ")} " }
}

// A number after one of these only says which is meant. Elsewhere it may count the passes.
const numbered: List<Text> = ["chorus", "coda", "verse"]

// The segno and coda symbols are looked for separately.
fn is_separator(c: Char) -> Bool {
  c.is_space() or is_note_or_dynamic(c) or ".,;:!'\"()[]-=~\u{a0}–—‘’“”…≈𝄋𝄌".chars.has(c)
}

// Unicode's notes, and then the notes and dynamics of a SMuFL font.
fn is_note_or_dynamic(c: Char) -> Bool {
  Int(c) is 0x2669..=0x266c | 0x1d15c..=0x1d16d | 0xe1d0..=0xe1e7 | 0xeca0..=0xecb7
    | 0xe520..=0xe53d
}

pub fn Words.are(self, phrase: Str) -> Bool { @spaced.trim() == phrase }

pub fn Words.start_with(self, phrases: [Str]) -> Bool {
  phrases.any(phrase => @spaced.starts_with(" {phrase} "))
}

pub fn Words.mention(self, phrases: [Str]) -> Bool {
  phrases.any(phrase => @spaced.contains(" {phrase} "))
}

// Takes out the first mention of each phrase.
pub fn Words.without(self, phrases: [Str]) -> Words {
  var spaced = copy @spaced
  for phrase in phrases {
    if spaced.cut_text(" {phrase} ") is (before, some(after)) { spaced = "{before} {after}" }
  }

  Words { spaced }
}

// Whether they only say how fast, how loud or in what manner to sing what's written.
pub fn Words.are_performance_marks(self) -> Bool {
  @without(performance_phrases).spaced.words().all(word => performance_words.has(word))
}

// Whether they name a section of the piece.
pub fn Words.are_heading(self) -> Bool { headings.any(heading => @are(heading)) }

const headings: List<Str> = [
  "bridge", "chorus", "interlude", "intro", "introduction", "outro", "refrain", "verse",
]

// Each of these has a word that could mean something else by itself.
const performance_phrases: List<Str> = [
  "al fine", "come prima", "in time", "no breath", "l h", "r h", "l istesso", "g p", "tempo 1",
]

// Leave out any word that could be part of an order to repeat, skip or change the notes, such as
// "to", "time", "again", "only", "sing" or a section's name.
const performance_words = word_set([tempo_words, dynamic_words, manner_words, small_words])

fn word_set(lists: [Str]) -> Set<Text> {
  var found = Set<Text>()
  for word in lists.join(" ").words() { found.add(word) }
  found
}

const tempo_words = """
  accel accelerando adagietto adagio allarg allargando allegretto allegro andante andantino animato
  attacca breit broad broader broadly calando fast faster grave langsam largamente larghetto largo
  lebhaft lent lento lively lunga mässig mäßig moderate moderately moderato modéré mosso moto
  prestissimo presto primo quick quickly rall rallentando rit ritard ritardando riten ritenuto rubato
  schnell slow slower slowing slowly steady stringendo ten tenuto tempo vif vivace vivo
  """

const dynamic_words = """
  cresc crescendo decresc decrescendo dim dimin diminuendo f ff fff forte fp fz loud louder mf
  morendo mp niente p piano pp ppp quiet quietly rfz sf sfp sfz smorzando soft softer softly sotto
  sub subito voce
  """

const manner_words = """
  agitato anima arco breath breathe bright brightly brio calm calmly cantabile cappella div divisi
  dolce dolcissimo energico espr espress espressivo expression expressive expressively feeling
  flowing freely fuoco gentle gently giocoso grazioso hum joy joyful joyfully legato leggiero
  maestoso majestic marc marcato misterioso ped pesante pizz reverently rhythmic ruhig semplice sim
  simile simply smoothly solemn solemnly solo sostenuto spirit spirito stacc staccato swing tenderly
  tranquillo tutti unis warmly
  """

const small_words = """
  a and assai ben bpm but c ca circa con e ed i less little ma meno molto more non piu più poco
  quasi sempre senza troppo un very with
  """
