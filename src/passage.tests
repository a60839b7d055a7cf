import ./shorthand

// Bar 2 is in 6/8, and bar 3 has no time signature.
fn choir(names: [Str] = ["Soprano", "Alto 1", "Alto 2", "Men"]) -> Score {
  music = "C4+E4:4 | 6/8 C4:3 | `<attributes><time><senza-misura/></time></attributes>` C4:9"
  single = music.replace("+E4", "")
  parts = names.map(name => (name, if name == "Tenor 1, 2" { music } else { single[..] }))
  score.read(shorthand.score(parts), [])
}

fn places(text: Str, labels: [Str] = ["1", "2", "3"]) -> (Place, Place) {
  var grid = choir()
  for at, label in labels { grid.bars[at].label = label }
  found = read_passage(text, grid)
  (found.first, found.last)
}

test "either end may have a beat" {
  expect places("1-3") == (Place { bar: 0 }, Place { bar: 2 })
  expect places("1:4.5-2:6.75=Alto") == (Place { bar: 0, beat: 4.5 }, Place { bar: 1, beat: 6.75 })
  expect places("1:3-1") == (Place { bar: 0, beat: 3.0 }, Place { bar: 0 })
  expect places("1-1:1") == (Place { bar: 0 }, Place { bar: 0, beat: 1.0 })
  expect places("3:9-3:9") == (Place { bar: 2, beat: 9.0 }, Place { bar: 2, beat: 9.0 })
}

test "bars go by the report's names, whatever is in them" {
  labels = each(["0", "1", "1 (2)"], ["-1", "2-a", "X=1"], ["4", "4:5", "a:b"])
  first = each(0..3)
  last = each(first..3)
  expect places("{labels[first]}-{labels[last]}:2{each("", "=Alto")}", labels)
    == (Place { bar: first }, Place { bar: last, beat: 2.0 })
}

test "a value of another form, or an unknown bar, is refused" {
  text = each("", "1", "1:2", "1-", "-2", "1-4", "0-2", "01-2", "1 - 2", "1-2-3", "1-2,3", "=Alto")
  expect places(text) fails :no_such_bars
}

test "a beat is a plain number" {
  beat = each("", "x", "+2", "-2", " 2", "2.", ".5", "2..5", "2.5.1", "2,5", "2e0", "NaN", "2:1")
  expect places(each("1:{beat}-2", "1-2:{beat}")) fails :no_such_bars
}

test "a beat outside the time signature is refused" {
  expect places(each("1:0-2", "1:0.99-2", "1:5-2", "1-1:5", "1-2:7", "1-3:0")) fails :no_such_beat
}

test "a backward passage is refused" {
  expect places(each("2-1", "2:1-1:4", "1:3-1:2.5")) fails :backward
}

test "places that could mean two things are refused" {
  expect places("1-1-1", ["1", "1-1", "1-1-1"]) == (Place { bar: 0 }, Place { bar: 1 })
  expect places("1:2-3", ["1", "1:2", "3"]) fails :ambiguous
}

fn voices(text: Str, grid: Score = choir()) -> Text {
  read_passage(text, grid).voices.map(at => grid.voices[at].name).join("; ")
}

test "each name is a voice or a section" {
  expect voices("1-2") == "Soprano; Alto 1; Alto 2; Tenor; Bass"
  expect voices("1-2=bass, SOPRANO") == "Soprano; Bass"
  expect voices("1-2=Alto") == "Alto 1; Alto 2"
  expect voices("1-2=Alto 2,Tenor,Alto 2") == "Alto 2; Tenor"
}

test "a name may have a comma" {
  grid = choir(["Soprano", "Tenor 1", "Tenor 1, 2"])
  expect voices("1-2=Tenor 1, 2,Soprano", grid) == "Soprano; Tenor 1, 2 upper; Tenor 1, 2 lower"
  expect voices("1-2=Tenor 1,Soprano", grid) == "Soprano; Tenor 1"
}

test "an unknown voice is refused, and so are fewer than two" {
  expect voices("1-2=Soprano,Mezzo,Alto") fails :no_such_voice("Mezzo")
  expect voices(each("1-2=", "1-2=Alto,", "1-2=Alto,,Bass")) fails :no_such_voice("")
  expect voices(each("1-2=Soprano", "1-2=Bass,bass")) fails :too_few_voices
  expect voices("1-2", choir(["Soprano"])) fails :too_few_voices
}
