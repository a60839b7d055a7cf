fn reading(text: Str, labels: [Str]) -> Verses {
  read(text, labels.map(label => Bar { label, meter: none, is_unnumbered: false, lyric_lines: 0 }))
}

fn again(first: Size, last: Size) -> Verses { :sung_again(Stretch { first, last }) }

test "bars go by the report's names" {
  labels = ["0", "1", "1 (2)", "X1", "2-a", "-3"]
  first = each(0..labels.size)
  last = each(0..labels.size)
  text = "{labels[first]}-{labels[last]}"
  if first <= last {
    expect reading(text, labels) == again(first, last)
  } else {
    expect reading(text, labels) fails :backward
  }
}

test "any other value is refused" {
  text = each("", "1", "1-", "-2", "1-9", "0-2", "01-2", "1 - 2", "1-2-3", "1,2", "None", "all")
  expect reading(text, ["1", "2", "3"]) fails :no_such_bars
}

test "a range that could mean two things is refused" {
  expect reading("1-2-3", ["1", "1-2", "2-3", "3"]) fails :ambiguous
  expect reading("1-2-3", ["2-3", "1", "1-2", "3"]) == again(2, 3)
}
