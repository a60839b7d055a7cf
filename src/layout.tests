import ./checking { checked, not_followed, order, together }
import ./report
import ./shorthand { direction_xml }

test "a sign counts at the edges of its bar, and is doubted in the middle" {
  expect order("C4 C4 !D.C. C4") == "1 1"
  expect order("C4+E4:4 & $ G3:4 | !D.S.") == "1 2 1 2"
  expect order("C4 `<barline location='left'><segno/></barline>` | !D.S.") == "1 2 1 2"
  expect order(each("C4 $ C4 C4 | !D.S.", "C4 $ C4 | !D.S.", "_ $ C4 | !D.S."))
    == "1 / 2 no_segno@2 unclear_direction@1"
}

fn offset_sign(sign: Str, offset: Int) -> Text {
  "`{direction_xml("<{sign}/>", "<offset>{offset}</offset>")}`"
}

test "a segno that's offset into the middle of its bar isn't taken to start it" {
  expect order("{offset_sign("segno", 24)} C4:2 C4:2 | !D.S.")
    == "1 / 2 no_segno@2 unclear_direction@1"
}

test "a repeat sign that's written before the notes isn't taken to follow them" {
  expect order("C4 | `<barline><repeat direction='forward'/></barline>` C4 | C4 )")
    == "1 2 3 unclear_repeat@2 unopened_repeat@3"
}

// A bar of four notes with a sign after some of them, and then a bar that jumps back.
fn order_with_sign_after(notes: Int, sign: Str, last_bar: Str) -> Text {
  order("C4:4 | {"C4 ".repeat(notes)} {sign} {"C4 ".repeat(4 - notes)} | C4:4 {last_bar}")
}

test "a symbol counts where it's printed, wherever in the bar it's attached" {
  (sign, last_bar) = each(("segno", "!D.S."), ("coda", "!D.C."))
  attached = each(0..=4)
  printed = each(0..=4)
  nudge = each(-1, 0, 1)
  moved = offset_sign(sign, (printed - attached) * 12 + nudge)
  expect order_with_sign_after(attached, moved, last_bar)
    == order_with_sign_after(printed, offset_sign(sign, 0), last_bar)
}

test "the choir goes back to a sign only if it's on a barline, and otherwise it's doubted" {
  (sign, last_bar) = each(
    ("$", "!D.S."),
    ("`<sound forward-repeat='yes'/>`", ")"),
    ("`<barline><repeat direction='forward'/></barline>`", ")"),
  )
  notes = each(0..=4)
  sung = order_with_sign_after(notes, sign, last_bar)
  if notes == 4 {
    expect sung == "1 2 3 3"
  } else if notes > 0 or sung != "1 2 3 2 3" {
    expect sung.replace("/ ", "").starts_with("1 2 3 ") and sung.contains("@2")
    expect not sung.contains("3 1") and not sung.contains("3 2") and not sung.contains("3 3")
  }
}

// A bar of four notes, with something after so many of them.
fn four_notes(extras: [(Int, Str)]) -> Text {
  List
    .filled_by(5, at => extras.filter(extra => extra.0 == at).map(extra => extra.1).join(" "))
    .join(" C4 ")
}

// Each sign that the choir leaves from, and a piece that needs it in the bar marked BAR.
const departures: List<(Str, Str)> = [
  ("!D.C.", "C4:4 | BAR | C4:4"),
  ("`<sound dacapo='yes'/>`", "C4:4 | BAR | C4:4"),
  ("!D.S.", "$ C4:4 | BAR | C4:4"),
  ("!Fine", "C4:4 | BAR | C4:4 !D.C."),
  ("`<sound fine='yes'/>`", "C4:4 | BAR | C4:4 !D.C._al_Fine"),
  ("!To_Coda", "C4:4 | BAR | C4:4 !D.C. | @ C4:4"),
  ("`<sound tocoda='a'/>`", "C4:4 | BAR | C4:4 !D.C. | @ C4:4"),
  ("@", "C4:4 | BAR | C4:4 !D.C._al_Coda | @ C4:4"),
]

const inner_barline = "`<barline location='middle'><bar-style>light-light</bar-style></barline>`"

test "the choir is never taken to leave from beyond the barline that follows a sign" {
  (sign, piece) = each(departures)
  barline = each(inner_barline, "`<barline location='middle'/>`", "=")
  sign_at = each(0..=4)
  barline_at = each(1..=3)
  with_sign = piece.replace("BAR", four_notes([(sign_at, sign)]))
  with_barline = piece.replace("BAR", four_notes([(barline_at, barline)]))
  for sung in [
    order(piece.replace("BAR", four_notes([(sign_at, sign), (barline_at, barline)]))),
    order(piece.replace("BAR", four_notes([(barline_at, barline), (sign_at, sign)]))),
    together(with_sign, with_barline),
  ] {
    // A coda sign that starts a bar is one that the choir arrives at.
    if sign_at > barline_at or (sign == "@" and sign_at == 0) {
      expect sung == order(with_sign)
    } else {
      expect sung == order(piece.replace("BAR", four_notes([(2, "!To_Coda")])))
      expect sung.starts_with("1 2 / 3 ") and sung.contains("unclear_direction@2")
    }
  }
}

test "a barline that isn't printed, or is at its bar's edge, holds no sign back" {
  (sign, piece) = each(departures)
  unprinted = inner_barline.replace("light-light", "none")
  barline = each((3, unprinted[..]), (0, inner_barline), (4, inner_barline))
  placed = (each(0..=4), sign)
  expect order(piece.replace("BAR", four_notes([placed, barline])))
    == order(piece.replace("BAR", four_notes([placed])))
}

test "a coda sign that's dragged gets past a barline only if it's printed at the bar's end" {
  attached = each(1..=4)
  printed = each(1..=4)
  barline_at = each(1..=3)
  moved = offset_sign("coda", (printed - attached) * 12 + each(-1, 0, 1))
  sung = order("{four_notes([(attached, moved), (barline_at, inner_barline)])} | !D.C. | @")
  if printed == 4 or (printed == 3 and min(attached, printed) > barline_at) {
    expect sung == "1 2 1 3"
  } else {
    expect sung == "1 / 2 / 3 no_exit@2 unclear_direction@1 unused_sign@3"
  }
}

test "a barline is at the same beat in a part with other divisions" {
  halved = "`<attributes><divisions>6</divisions></attributes>`"
  doubled = "`<attributes><divisions>24</divisions></attributes>`"
  expect together("| C4:3 !D.C. C4", "{halved} | C4:1.5 {inner_barline} C4:0.5")
    == "1 2 unclear_direction@2"
  expect together("| C4:3 !D.C. C4", "{doubled} | C4:4 {inner_barline} C4:4") == "1 2 1 2"
}

test "a coda may start in a bar that has a barline inside it" {
  expect order("!To_Coda | !D.C. | @ C4:3 {inner_barline} C4") == "1 2 1 3"
}

test "a coda sign at a barline inside a bar isn't moved to the bar's end" {
  sign = "`<barline location='middle'><bar-style>light-light</bar-style><coda/></barline>`"
  bar = each("F4:3 {sign} G4", "G4:3 {sign} F4")
  expect report.text(checked([("Soprano", "G4:4 | {bar} | A4:4 !D.C._al_Coda | @ B4:4")])) == """
    Voices: Soprano C4-A5
    Sung order: 1-4

    unchecked: bar 2, all voices: {not_followed}
    unchecked: bar 3, all voices: there's no telling where this jump's Fine or To Coda is
    unchecked: bar 4, all voices: no jump that was understood uses the segno, coda or Fine here

    No faults in what was checked, but 3 passages couldn't be.

    """
}

test "nor is a D.C. that's attached before such a barline" {
  barline = "`<barline location='middle'><bar-style>light-light</bar-style></barline>`"
  expect report.text(checked([("Soprano", "F4:4 | A4:4 | !D.C. B4:3 {barline} A4 | G4:4")])) == """
    Voices: Soprano C4-A5
    Sung order: 1-4

    unchecked: bar 3, all voices: {not_followed}: "D.C."

    No faults in what was checked, but 1 passage couldn't be.

    """
}

test "a coda sign that's dragged from an inner barline to the bar's end is followed" {
  bar = "G4:3 {offset_sign("coda", 11)} {inner_barline} F4"
  expect report.text(checked([("Soprano", "G4:4 | {bar} | A4:4 !D.C._al_Coda | @ B4:4")])) == """
    Voices: Soprano C4-A5
    Sung order: 1-3, 1-2, 4

    bar 4, beat 1, Soprano: leap of an augmented fourth, F4 to B4, coming from bar 2

    1 fault.

    """
}

test "a sign is known to be in the middle of its bar, even in a part with no divisions" {
  piano = "`<attributes><divisions/></attributes>` C4:4 | C4 C4 !D.C. C4 C4"
  expect report.text(checked([("Soprano", "F4:4 | A4:2 B4:2"), ("Piano", piano)])) == """
    Voices: Soprano C4-A5
    Not checked, as accompaniment: Piano
    Sung order: 1-2

    unchecked: bar 2, all voices: {not_followed}: "D.C."

    No faults in what was checked, but 1 passage couldn't be.

    """
}
