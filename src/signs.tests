import ./checking { order, together }
import ./shorthand { direction, ending, ways_to_print }

test "signs may be playback settings or a music font's symbols" {
  segno = direction("<symbol>segno</symbol>")
  expect order("| {segno} | !D.S.") == "1 2 3 2 3"
  expect order("`<sound fine='yes'/>` | `<sound dacapo='yes'/>`") == "1 2 1"
  expect order("`<sound fine='no'/>` | `<sound dacapo='no'/>`") == "1 2"
}

test "a repeat sign or an ending that can't be read is doubted" {
  music = each(
    "| )1",
    "| [1,last )",
    "| `<barline><repeat direction='forward'/></barline>`",
    "| `<barline><repeat/></barline>`",
  )
  expect order(music).contains("unclear_repeat@2")
}

test "the part that says most about a sign is followed" {
  expect together(")3", ")2") == "1 1 1"
  expect together(") | !D.C.", ") | !D.C._con_rep.") == "1 1 2 1 1 2"
  expect together("| !D.C.", "| !D.C._al_Fine") == "1 2 no_exit@2"

  named = "`<sound segno='a'/>` | `<sound segno='b'/>` | `<sound dalsegno='b'/>`"
  expect together("$ | $ | !D.S.", named) == "1 2 3 2 3 unused_sign@1"
}

test "parts that contradict each other are doubted" {
  expect together("$ | !D.C.", "$ | !D.S.")
    == "1 2 tangled_jump@2 unused_sign@1 unclear_direction@2"
  expect together("| [1 ) | [2", "| [1,2 ) | [2").contains("unclear_repeat@2")
}

test "what's printed on an ending's bracket isn't passed over" {
  expect order("| {ending("start", "1", "1. (then to Refrain)")} ) | [2")
    == "1 2 1 3 unknown_words@2"
  expect order("| {ending("start", "1", "2.")} ) | [2") == "1 2 1 3 unknown_words@2"
}

test "a bracket that ends, and never started, is doubted" {
  expect order("| {ending("stop", "1")} ) | {ending("discontinue", "2")}")
    == "1 2 / 3 unclear_repeat@2 unopened_repeat@2 unclear_repeat@3"
}

test "a boxed 2x isn't a rehearsal letter" {
  boxed = direction("<rehearsal>2x</rehearsal>")
  expect order(boxed) == "1 unknown_words@1"
}

test "an order to sing something else is doubted wherever it's printed" {
  way = each(ways_to_print())
  text = each("bis", "2x", "X3", "to Refrain", "1-3 times")
  expect order("| {way.replace("TEXT", text)} ) | [2") == "1 2 1 3 unknown_words@2"
}

test "performance marks aren't, and nor is a bracket that's labeled with its own numbers" {
  expect order("| {each(ways_to_print()).replace("TEXT", "dolce")} ) | [2") == "1 2 1 3"

  first = "{ending("start", "1, 2, 3", each("", "1. 2. 3.", "1.–3.", "1-3", "1, 2, 3"))}"
  expect order("| {first} | {ending("stop", "1, 2, 3")} ) | [4 | {ending("discontinue", "4")}")
    == "1 2 3 1 2 3 1 2 3 1 4 5"
}
