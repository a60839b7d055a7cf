import ./checking { show_route, signs_in }

fn unfolded(music: Str) -> Unfolded { unfold(signs_in([("Soprano", music)])) }

// The order before any jump is followed.
fn repeat_order(music: Str) -> Text { show_route(unfolded(music).route) }

test repeat_order {
  "| `<sound forward-repeat='yes'/>` )" => "1 2 2"
  "| |"                                 => "1 2 3"
  "| ) |"                               => "1 2 1 2 3"
  "| ( | )3 |"                          => "1 2 3 2 3 2 3 4"
  "( ) | ( )"                           => "1 1 2 2"
  "( | [1 ) | [2 |"                     => "1 2 1 3 4"
  "| [1 | ) |"                          => "1 2 3 1 4"
  "( | [1,2 ) | [3"                     => "1 2 1 2 1 3"
  "( | [1,3 ) | [2 ) | [4"              => "1 2 1 3 1 2 1 4"
  "( | [1 ) | [2 ( | )"                 => "1 2 1 3 4 3 4"
  "( | [1 ) | [2 | ( | [1 ) | [2"       => "1 2 1 3 4 5 4 6"
  "`<barline><repeat direction='forward'/></barline>` | )" => "1 2 2"
}

test "signs that make no sense are doubted, and the rest are still followed" {
  expect repeat_order("( |") == "1 2 unclosed_repeat@1"
  expect repeat_order(") | ) |") == "1 1 2 / 3 unopened_repeat@2"
  expect repeat_order("( | ( ) | )") == "1 2 2 3 unclosed_repeat@1 unopened_repeat@3"
  expect repeat_order("| [1 | [2") == "1 2 / 3 stray_ending@2 stray_ending@3"
  expect repeat_order("( [1 ) | [2") == "1 / 2 stray_ending@1 unopened_repeat@1 stray_ending@2"
  expect repeat_order("| [1 ) | [3") == "1 2 / 3 stray_ending@2 unopened_repeat@2 stray_ending@3"
  expect repeat_order(")1000000 | ( )") == "1 / 2 2 unclear_repeat@1 unopened_repeat@1"
  expect repeat_order(". | )") == "1 / 2 early_final_bar@1 unopened_repeat@2"
  expect repeat_order("| `<barline location='middle'><repeat direction='forward'/></barline>` | )")
    == "1 2 3 unclear_repeat@2 unopened_repeat@3"
}

test "endings aren't mixed up with those of the next repeat" {
  expect repeat_order("| [1 ) | [2 ) | [1 ) | [2").starts_with("1 2 1 3 ")
  expect repeat_order("| [1 ) | [2 ( ) | [3") == "1 2 1 3 3 / 4 stray_ending@4"
  expect repeat_order("| [1 | [2 ) | [2").contains("stray_ending@2")
}

test "after a jump, only the last ending is sung" {
  expect unfolded("( | [1 ) | [2 | ( )").after_jump == [0, 2, 3]
  expect unfolded("`<barline><repeat direction='backward' after-jump='yes'/></barline>`").after_jump
    == [0, 0]
  expect unfolded(
    "| [1 `<barline><repeat direction='backward' after-jump='yes'/></barline>` | [2"
  ).after_jump == [0, 1, 0, 2]
}

test "a sign in any part counts" {
  expect unfold(signs_in([("Soprano", "|"), ("Piano", "| )")])).route.bars == [0, 1, 0, 1]
}
