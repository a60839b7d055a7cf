// The order in which the bars are sung.

pub table Confusion | reason: Str {
  unclear_repeat    | "a repeat sign or an ending here can't be read"
  unclosed_repeat   | "the repeat that starts here is never closed"
  unopened_repeat   | "there's no telling where this repeat goes back to"
  stray_ending      | "this ending doesn't fit a repeat"
  early_final_bar   | "there's no telling whether the choir sings on past this final barline"
  unclear_direction | "a direction here may change what's sung, and can't be followed"
  unknown_words     | "words or a sign here aren't understood, and may change what's sung"
  no_segno          | "there's no telling which segno this jump goes back to"
  no_exit           | "there's no telling where this jump's Fine or To Coda is"
  no_coda           | "there's no telling which coda this jump leads to"
  tangled_jump      | "this jump is tangled with an ending or with other jumps"
  unused_sign       | "no jump that was understood uses the segno, coda or Fine here"
}

// A place where the choir may go somewhere that the route doesn't, and any words that it's due to.
pub data Doubt { bar: Size, confusion: Confusion, words: Text? = none }

pub fn Doubt.reason(self) -> Text {
  if @words is some(words) { "{@confusion.reason}: \"{words}\"" } else { @confusion.reason }
}

pub data Route {
  bars: List<Size> = [],
  cuts: Set<Size> = Set(),  // The choir may not really go on from these bars to the next.
  doubts: List<Doubt> = [],
}

pub fn Route.doubt(edit self, bar: Size, confusion: Confusion) {
  @doubts.push(Doubt { bar, confusion })
}

pub fn Route.doubt_each(edit self, bar: Size, confusion: Confusion, wordings: Set<Text?>) {
  claim @bars == old @bars and identical(@cuts, old @cuts) and (old @doubts).is_prefix_of(@doubts)
  claim wordings.is_empty() or is_doubted(@doubts, bar)

  @doubts.append(wordings.keys().map(words => Doubt { bar, confusion, words }))
}

pub spec fn is_doubted(doubts: [Doubt], bar: Int) -> Bool {
  any doubt in doubts { doubt.bar == bar }
}

// A cut hides whatever is wrong across it, so the bar on one side of it has to be in doubt.
pub spec fn Route.explains_cuts(self) -> Bool {
  every bar in @cuts { is_doubted(@doubts, bar) or is_doubted(@doubts, bar + 1) }
}

// Whether the choir certainly sings `to` straight after `from`, at some point.
pub spec fn Route.joins(self, from: Size, to: Size) -> Bool {
  (to <= from or not @cuts.has(from))
    and any step in 1..@bars.size { @bars[step - 1] == from and @bars[step] == to }
}

// Whether `next`, which comes after `bar` on the route, is certainly sung straight after it.
fn Route.is_sure(self, bar: Size, next: Size) -> Bool { next <= bar or not @cuts.has(bar) }

// One way of arriving at a bar. `from` is none at the start, and after a cut.
pub data Arrival { bar: Size, from: Size? }

pub fn Arrival.is_jump(self) -> Bool { @from is some(from) and from + 1 != @bar }

fn Route.arrival(self, step: Size) -> Arrival {
  bar = @bars[step]
  is_joined = step > 0 and @is_sure(@bars[step - 1], bar)
  Arrival { bar, from: if is_joined { @bars[step - 1] } else { none } }
}

// Every fault lies within a bar or across one barline. So checking each different arrival once
// checks the whole performance, however often it repeats.
pub fn Route.arrivals(self) -> Set<Arrival> {
  // Every step of the route is there, whichever way it goes, unless it's been cut.
  claim every step in 1..@bars.size {
    if not @cuts.has(@bars[step - 1]) or @bars[step] <= @bars[step - 1] {
      result.has(Arrival { bar: @bars[step], from: @bars[step - 1] })
    }
  }

  // Two bars are joined only if one is sung straight after the other, and there's no cut between.
  claim every arrival in result {
    if arrival.from is some(from) { @joins(from, arrival.bar) } else { @bars.has(arrival.bar) }
  }

  claim every bar in @bars {
    any arrival in result { arrival.bar == bar }
  }

  var found = Set<Arrival>()
  for step in 0..@bars.size { found.add(@arrival(step)) }
  found
}

// For each bar, those that are certainly sung straight after it.
pub fn Route.next_bars(self, bar_count: Size) -> List<List<Size>> {
  var next_bars = List.filled(bar_count, List<Size>())
  for arrival in @arrivals() {
    if arrival.from is some(from) { next_bars[from].push(arrival.bar) }
  }

  next_bars
}
