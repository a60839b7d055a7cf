// Runs the checks on a score that's written in shorthand.tests' notation, and reads their results.
import ./jumps
import ./report
import ./review { Review, Settings }
import ./route { Route }
import ./shorthand
import ./signs { Signs }

pub fn checked(parts: [(Str, Str)], settings: Settings = Settings {}) -> Review {
  review.of(shorthand.score(parts), settings)
}

// The report's lines after its heading, without the blank ones.
pub fn body(result: Review) -> List<Text> {
  text = report.text(result)
  (text.cut_text("\n\n").1 else "").lines()
    .filter(line => not line.is_empty())
    .map(line => "{line}")
}

pub fn in_unison(parts: [(Str, Str)], unisons: [Text]) -> List<Text> {
  body(checked(parts, Settings { unisons }))
}

pub const all_clear = "No faults. Every bar of every voice was checked."

// The body without its last line, which is the summary.
pub fn details(result: Review) -> List<Text> {
  var lines = body(result)
  _ = lines.pop()
  lines
}

pub fn unchecked(result: Review) -> List<Text> {
  body(result).filter(line => line.starts_with("unchecked: "))
}

pub const not_understood = "words or a sign here aren't understood, and may change what's sung"
pub const not_followed = "a direction here may change what's sung, and can't be followed"

// The first part says how many bars there are.
pub fn signs_in(parts: [(Str, Str)]) -> List<Signs> {
  signs.read(shorthand.score(parts), parts[0].1.count("|") + 1)
}

pub fn order_of(parts: [(Str, Str)]) -> Text { show_route(jumps.unfold(signs_in(parts))) }

pub fn order(music: Str) -> Text { order_of([("Soprano", music)]) }

// The order of two parts, which is the same whichever comes first.
pub fn together(one: Str, other: Str) -> Text {
  result = order_of([("Soprano", one), ("Alto", other)])
  expect order_of([("Soprano", other), ("Alto", one)]) == result
  result
}

// The bar numbers in sung order, with a slash at each cut, and then the doubts.
pub fn show_route(route: Route) -> Text {
  var words = List<Text>()
  for step, bar in route.bars {
    words.push("{bar + 1}")
    if route.cuts.has(bar) and route.bars.get(step + 1) is some(next) and next > bar {
      words.push("/")
    }
  }

  (words + route.doubts.map(doubt => "{doubt.confusion.name}@{doubt.bar + 1}")).join(" ")
}
