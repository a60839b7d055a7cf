import ./checking { order, show_route, signs_in }
import ./shorthand
import ./signs

test order {
  "| !D.C."                                => "1 2 1 2"
  "| !Fine . | !D.C._al_Fine ."            => "1 2 3 1 2"
  "| $ | !Fine | !Dal_Segno"               => "1 2 3 4 2 3"
  "| $ | !To_Coda | !D.S._al_Coda | @ |"   => "1 2 3 4 2 3 5 6"
  "C4:4 @ | !D.C._al_Coda | @"             => "1 2 1 3"
  "C4:4 $ | | !D.S."                       => "1 2 3 2 3"
  "( | ) !Fine | ( | ) !D.C."              => "1 2 1 2 3 4 3 4 1 2"
  "( | [1 ) | [2 !Fine | !D.C."            => "1 2 1 3 4 1 3"
  "( | ) !Fine | !D.C._con_rep."           => "1 2 1 2 3 1 2 1 2"
  "( | $ ) | !D.S."                        => "1 2 1 2 3 2 3"
  "!To_Coda | !D.C. | @ | $ !Fine | !D.S." => "1 2 1 3 4 5 4"
  "!rit._al_fine | !Fine"                  => "1 2"
}

test "playback settings say which segno is meant" {
  segnos = "`<sound segno='a'/>` | `<sound segno='b'/>` |"
  expect order("{segnos} `<sound dalsegno='b'/>`") == "1 2 3 2 3 unused_sign@1"
  expect order("`<sound tocoda='x'/>` | `<sound dacapo='yes'/>` | `<sound coda='y'/>`") == "1 2 1 3"
}

test "a jump that can't be followed is doubted, and the bars around it aren't joined" {
  expect order("| !D.S. |") == "1 2 / 3 no_segno@2"
  expect order("| !D.C._al_Fine") == "1 2 no_exit@2"
  expect order("| !D.C. | @") == "1 2 / 3 no_exit@2 unused_sign@3"
  expect order("| | @") == "1 2 / 3 unused_sign@3"
  expect order("!To_Coda | !D.C._al_Coda |") == "1 2 / 3 no_coda@2 unused_sign@1"
  expect order("$ | $ | !D.S.") == "1 2 3 no_segno@3 unused_sign@1 unused_sign@2"
  expect order("| [1 !Fine ) | [2 | !D.C.") == "1 2 1 3 4 tangled_jump@4 unused_sign@2"
  expect order("!D.C. | !D.C.") == "1 1 2 tangled_jump@2"
  expect order("C4 !D.C. C4 C4 |") == "1 / 2 unclear_direction@1"
  expect order("!go_to_bar_9 |") == "1 / 2 unclear_direction@1"
  expect order("`<sound dacapo='yes' time-only='2'/>` |") == "1 / 2 unclear_direction@1"
  expect order("!Fine | !von_vorn") == "1 / 2 unused_sign@1 unknown_words@2"
}

test "a jump's words choose between a Fine and a coda, and nothing else does" {
  expect order("!Fine | !To_Coda | !D.C._al_Coda | @") == "1 / 2 3 1 / 2 4 unused_sign@1"
  expect order("!To_Coda | !Fine | !D.C._al_Fine") == "1 2 3 1 2 unused_sign@1"
  expect order("!Fine | !To_Coda | !D.C. | @")
    == "1 / 2 3 / 4 no_exit@3 unused_sign@1 unused_sign@2 unused_sign@4"
}

test "a jump isn't guessed at if something about it is unclear" {
  expect order("!go_to_bar_9 | !D.C.") == "1 / 2 no_exit@2 unclear_direction@1"
  expect order("| !tacet !D.C.") == "1 2 tangled_jump@2 unclear_direction@2"
  expect order("!Fine | [1 !D.C. ) | [2") == "1 / 2 1 / 3 tangled_jump@2 unused_sign@1"
}

test "the 21st jump isn't followed" {
  segnos = List.filled_by(21, at => "`<sound segno='{at}' dalsegno='{at}'/>`")
  expect order(segnos.join("|")).ends_with(" 20 20 21 tangled_jump@21 unused_sign@21")
}

test "a jump that another one leads the choir past isn't forgotten" {
  expect order("!Fine | !D.C. | !D.C.") == "1 2 1 tangled_jump@3"
  expect order("( !Fine | !D.C. | !D.C. )")
    == "1 2 1 unclosed_repeat@1 unopened_repeat@3 tangled_jump@3"
}

test "unknown words are doubted, but the jumps that are understood are still followed" {
  expect order("!bis |") == "1 / 2 unknown_words@1"
  expect order("| !wistfully | !D.C.") == "1 2 / 3 1 2 / 3 unknown_words@2"
  expect order("| !D.C._twice") == "1 2 1 2 unknown_words@2"
  expect order("`<attributes><directive>bis</directive></attributes>`") == "1 unknown_words@1"
}

test "a section's name is a heading only where a section could start" {
  expect order("!Verse_1 C4 | C4 = | !Refrain C4 | C4") == "1 2 3 4"
  expect order("C4 !Refrain | C4") == "1 / 2 unknown_words@1"
  expect order("C4 | !Refrain C4 = | C4") == "1 2 / 3 unknown_words@2"
  expect order("C4 | !Refrain C4") == "1 2 unknown_words@2"
}

test "a jump that's only in a part of another length is doubted" {
  root = shorthand.score([("Soprano", "| !D.C."), ("Alto", "| |")])
  expect show_route(unfold(signs.read(root, 3))) == "1 2 / 3 unclear_direction@2"
}

test "so is any other sign that's only there, unless the other parts have it too" {
  sign = each("(", ")", "[1", "$", "@", "!Fine", "!To_Coda", "!tacet", "!bis", "!Refrain =")
  longer = "| {sign} | |"
  alone = unfold(signs_in([("Soprano", "| |"), ("Piano", longer)]))
  expect alone.doubts.map(doubt => doubt.bar) == [1]

  music = "| {sign} |"
  expect signs_in([("Soprano", music), ("Piano", longer)]) == signs_in([("Soprano", music)])
}

test "a repeat sign doesn't send the choir back over a jump" {
  expect order("!To_Coda | !D.C._al_Coda | @ | )") == "1 2 1 3 4 unopened_repeat@4"
  expect order("!Fine | !D.C._al_Fine . | | )") == "1 2 1 unopened_repeat@4"
  expect order("( | !D.C. | )") == "1 2 1 2 3 unclosed_repeat@1 unopened_repeat@3"
}

test "a final barline is doubted even after a jump, or inside an ending" {
  expect order("| !D.C. . |") == "1 2 1 2 / 3 early_final_bar@2"
  expect order("| [1 . | ) | [2").starts_with("1 2 / 3 ")
}

// What a bar may be marked with.
const markings: List<Str> = [
  "", "(", ")", "[1", "[1 )", ".", "$", "@", "!To_Coda", "!Fine .", "!D.C.", "!D.C. .", "!D.C. )",
  "!D.S._con_rep.",
]

test "whatever the signs, the choir is never sure to run on where the score says to stop" {
  marked = markings.map(marking => signs_in([("Soprano", "{marking} |")])[0])

  var bars = List.filled(5, Signs {})
  for choice in 0..marked.size.pow(4) {
    for at in 0..4 {
      bars[at] = marked[choice / marked.size.pow(at) % marked.size]
    }

    route = unfold(bars)
    for step in 1..route.bars.size {
      from = route.bars[step - 1]
      if route.bars[step] <= from or route.cuts.has(from) { continue }
      here = bars[from]
      expect here.closes_repeat is not none or here.has_fine or not here.has_final_bar

      // It gets past a jump only after going back from there.
      expect here.jump is none or List
        .filled_by(step - 1, at => at)
        .any(at => { route.bars[at] == from and route.bars[at + 1] <= from })
    }
  }
}
