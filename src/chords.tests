import ./checking { checked, unchecked }
import ./report

test "a tie that changes voice between chords leaves both voices unchecked" {
  women = "G4~+D5:4 | E4+~G4:4 | E4~+G4:2 ~E4+A4:2 | F4~+B4:2 D4+~F4:2"
  expect report.text(checked([("S/A", women), ("Bass", "G2:4 | C3:4 | C3:4 | F3:2 B2:2")])) == """
    Voices: Soprano C4-A5, Alto G3-D5, Bass E2-D4
    Sung order: 1-4

    bar 4, beat 3, Bass: leap of a diminished fifth, F3 to B2

    unchecked: bar 2, Soprano and Alto: a tie passes from one voice to the other
    unchecked: bar 4, Soprano and Alto: a tie passes from one voice to the other

    1 fault, and 2 passages couldn't be checked.

    """
}

// The bars and voices that are unchecked for a tie that changes voice.
fn passed_ties(music: Str, name: Str = "S/A") -> Text {
  unchecked(checked([(name, music)]))
    .filter_map(line => "{try line.strip_suffix(": a tie passes from one voice to the other")}")
    .join("; ")
}

// Pieces in which TWO is sung straight after ONE, and the bar that it's in.
const successions: List<(Str, Int)> = [
  ("ONE:2 TWO:2", 1),
  ("_:2 TWO:2 & ONE:2", 1),
  ("ONE:4 | TWO:4", 2),
  ("TWO:4 | r:2 ONE:2 )", 1),
  ("TWO r:2 ONE )", 1),
  ("r:4 | $ TWO:4 | r:2 ONE:2 !D.S.", 2),
  ("ONE:4 | [1 r:4 ) | [2 TWO:4", 3),
  ("ONE:4 !To_Coda | r:4 !D.C. | @ TWO:4", 3),
  ("!wistfully ONE:4 | TWO:4", 2),
  ("C5`<grace/>` ONE:4 | TWO:4", 2),
]

test "a tie between chords leaves its last bar unchecked just if it changes voice" {
  (music, bar) = each(successions)
  (one, starts_low) = each(("G4~+D5", true), ("D5+G4~", true), ("E4+G4~", false))
  (two, ends_low) = each(("~G4+B4", true), ("D4+~G4", false), ("~F##4+D4", false))
  marked = passed_ties(music.replace("ONE", one).replace("TWO", two), each("S/A", "Alto"))
  expect marked == if starts_low == ends_low { "" } else { "unchecked: bar {bar}, all voices" }
}

test "no voice is changed by a single note, a unison, half a tie or one that's never sung" {
  music = each(
    "G4~:2 E4+~G4:2",
    "G4~+D5:2 ~G4:2",
    "G4~+D5 ~G4~ E4+~G4:2",
    "G4~+G4~:2 E4+~G4:2",
    "G4~+D5:2 G4+~G4:2",
    "D5:2 ~G4:2 & G4~:2 E4:2",
    "G4~+D5:2 E4+G4:2",
    "G4+D5:2 E4+~G4:2",
    "G4~+D5:2 E4+~A4:2",
    "G4~+D5 r E4+~G4:2",
    "G4~+D5:3 r | E4+~G4:4",
    "G4~+D5:4 | r E4+~G4:3",
    "r:4 | [1 G4~+D5:4 ) | [2 E4+~G4:4",
  )
  expect passed_ties(music) == ""
}

test "a tie may change voice again as it leaves such a bar" {
  expect passed_ties("G4~+D5:4 | E4+~G4~:4 | ~G4+B4:4") == "unchecked: bars 2-3, all voices"
}

test "a bar with such a tie still has to add up" {
  expect report.text(checked([("S/A", "G4~+D5:4 | E4+~G4:5")]))
    .contains("the bar has 5 beats, not 4")
}
