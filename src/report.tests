import ./checking { checked }
import ./review { Settings }

test "a clean score says so" {
  result = checked([("Soprano", "C5:4 | B4:4 )"), ("Piano", "C4:4 | D4:4")])
  expect result.verdict() == :clean
  expect text(result) == """
    Voices: Soprano C4-A5
    Not checked, as accompaniment: Piano
    Sung order: 1-2, 1-2

    No faults. Every bar of every voice was checked.

    """
}

test "faults are listed by bar and beat, and a pickup's beats count from the end" {
  result = checked([("S", "F4:0.5 B4:0.5 | C5:4 | C5:3 )"), ("A", "D4 | F4:3 | G4:3")])
  expect result.verdict() == :faulty
  expect text(result) == """
    Voices: S C4-A5, A G3-D5
    Sung order: 1-3, 1-3

    bar 1, beat 4.5, S: leap of an augmented fourth, F4 to B4
    bar 2, beat 4, A: the bar has 3 beats, not 4

    unchecked: bar 2, A: its notes can't be lined up until the bar adds up

    2 faults, and 1 passage couldn't be checked.

    """
}

test "a score with unchecked passages doesn't pass" {
  cue = "C5:4`<cue/>`"
  result = checked([
    ("S", "{cue} | {cue} | C5:4 !Fine | C5:4 !D.C. | C5:4"),
    ("Cantor", "r:4|r:4|r:4|r:4|r:4"),
  ])
  expect result.verdict() == :incomplete
  expect text(result).lines()[3..] == [
    "unchecked: bars 1-2, S: it has cue notes",
    "unchecked: bars 1-5, Cantor: the range isn't known, so give --range or --voices",
    "unchecked: bar 5, all voices: the repeats and jumps never lead here",
    "",
    "No faults in what was checked, but 3 passages couldn't be.",
  ]
}

test "an unchecked passage names just its own voices" {
  cue = "C4:4`<cue/>`"
  result = checked([("S", cue), ("A", cue), ("T", "C4:4")])
  expect text(result).lines()[3] == "unchecked: bar 1, S and A: it has cue notes"
}

test "a remark isn't a fault" {
  result = checked([("S", "C5:4 | C5:2 ) | C5:2")])
  expect result.verdict() == :clean
  expect text(result).contains("remark: bar 2, beat 3, all voices: the jump to bar 1 makes")
}

test "the heading has each passage as it was typed, with its voices in the score's order" {
  parts = [("Soprano", "R:4 | R:4"), ("Alto", "R:4 | R:4"), ("Tenor", "R:4 | R:4")]
  unisons: List<Text> = ["2-2", "1:2.50-2:3=tenor,Soprano", "1-2=Alto,Tenor,Soprano", "2-2"]
  expect heading(checked(parts, Settings { unisons }))[1..] == [
    "Sung order: 1-2",
    "Unison: 2-2, all voices",
    "Unison: 1:2.50-2:3, Soprano and Tenor",
    "Unison: 1-2, Soprano and Alto and Tenor",
    "Unison: 2-2, all voices",
  ]
}
