// What the signs mean for which bar may be sung straight after which. Only claims use this, and it
// shares nothing with the code that works out the order.
import ./signs { Signs }

pub spec fn has_no_open(signs: [Signs], from: Int, until: Int) -> Bool {
  0 <= from and until <= signs.size and every bar in from..until { not signs[bar].opens_repeat }
}

// From a :| to the nearest |: before it, or else to the top.
pub spec fn is_way_back(signs: [Signs], from: Int, to: Int) -> Bool {
  0 <= to <= from < signs.size
    and signs[from].closes_repeat is not none
    and (to == 0 or signs[to].opens_repeat)
    and has_no_open(signs, to + 1, from + 1)
}

// From just before an ending to just after a :|, with no |: between.
pub spec fn is_skip_to_ending(signs: [Signs], from: Int, to: Int) -> Bool {
  0 < from + 1 < to <= signs.size
    and signs[from + 1].ending is not none
    and signs[to - 1].closes_repeat is not none
    and has_no_open(signs, from + 1, to)
}

// A :| and the later ending after it are only written side by side.
pub spec fn is_later_ending(signs: [Signs], bar: Int) -> Bool {
  0 < bar < signs.size
    and signs[bar - 1].closes_repeat is not none
    and signs[bar].ending is some(passes)
    and not passes.has(1)
}

// Without a jump, that is. The choir isn't taken to sing on from a bar that's in `cuts`.
pub spec fn may_follow(signs: [Signs], cuts: Set<Size>, from: Size, to: Size) -> Bool {
  (to == from + 1 and (cuts.has(from) or not is_later_ending(signs, to)))
    or is_way_back(signs, from, to)
    or is_skip_to_ending(signs, from, to)
}

pub spec fn follows_repeats(signs: [Signs], cuts: Set<Size>, bars: [Size]) -> Bool {
  (every bar in bars { bar < signs.size })
    and every step in 1..bars.size { may_follow(signs, cuts, bars[step - 1], bars[step]) }
}

pub spec fn goes_back_from(bars: [Size], bar: Int) -> Bool {
  any step in 1..bars.size { bars[step - 1] == bar and bars[step] <= bar }
}

// From a D.C. to the top, from a D.S. back to a segno, or from the end of a verse to its start.
pub spec fn is_jump_back(signs: [Signs], from: Int, to: Int) -> Bool {
  0 <= to <= from < signs.size and signs[from].jump is some(jump) and match jump.target {
    :top => to == 0
    :segno(_) => signs[to].segno is not none
    :bar(first) => to == first
  }
}

pub spec fn is_skip_to_coda(signs: [Signs], from: Int, to: Int) -> Bool {
  0 <= from < to < signs.size and signs[from].to_coda is not none and signs[to].coda is not none
}

pub spec fn is_signed(signs: [Signs], cuts: Set<Size>, from: Size, to: Size) -> Bool {
  may_follow(signs, cuts, from, to)
    or is_jump_back(signs, from, to)
    or is_skip_to_coda(signs, from, to)
}

pub spec fn follows_signs(signs: [Signs], cuts: Set<Size>, bars: [Size]) -> Bool {
  (every bar in bars { bar < signs.size })
    and every step in 1..bars.size { is_signed(signs, cuts, bars[step - 1], bars[step]) }
}

pub spec fn takes_jump(signs: [Signs], bars: [Size], bar: Int) -> Bool {
  any step in 1..bars.size {
    bars[step - 1] == bar and is_jump_back(signs, bar, bars[step])
  }
}

pub spec fn skips_to_coda(signs: [Signs], bars: [Size], coda: Int) -> Bool {
  any step in 1..bars.size {
    bars[step] == coda and is_skip_to_coda(signs, bars[step - 1], coda)
  }
}
