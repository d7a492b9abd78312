// The rounds that each lane has left of each repeat that it's in.
import ./lane_masks { Lanes, no_lanes }
import ./planes { both, differing, either, pick }
import ./rules { Change, many_rounds_width }

// The most that a rule can spend fits in this many bits, and every counter has at least as many.
const low_width = many_rounds_width + 1

// Changes are gathered during a turn and settled at its end, so that none has to wait for another.
type Tally {
  spent: [Lanes; low_width] = [no_lanes; low_width],
  first: Size,
  end: Size,
  is_changed: Bool = false,
}

// Each counter is a number in binary, in bits[first..end], with the lowest bit first.
pub type Rounds { pub readonly bits: List<Lanes>, tallies: List<Tally> }

pub fn Rounds.new(widths: [Size]) -> Rounds {
  var rounds = Rounds { bits: [], tallies: [] }
  for width in widths {
    first = rounds.bits.size
    rounds.bits.grow_by(max(width, low_width), no_lanes)
    rounds.tallies.push(Tally { first, end: rounds.bits.size })
  }

  rounds
}

// There mustn't be any changes to settle.
pub inline fn Rounds.clear(edit self) {
  for edit plane in @bits { plane = no_lanes }
}

// A lane can have only one change to a counter in a turn.
pub inline fn Rounds.add(edit self, change: Change, lanes: Lanes) {
  edit tally = @tallies[change.counter()]
  tally.is_changed = true
  match change {
    :start(_, rounds) => set_bits(edit @bits[tally.first..], rounds, lanes)
    :spend(_, rounds) => set_bits(edit tally.spent, rounds, lanes)
  }
}

inline fn set_bits(edit bits: [Lanes], number: u32, lanes: Lanes) {
  var rest = number
  while rest != 0 {
    bit = rest.trailing_zeros()
    bits[bit] = either(bits[bit], lanes)
    rest &= rest - 1
  }
}

// Subtracts what has been spent, and brings the counters' readings up to date.
pub inline fn Rounds.settle(edit self, edit readings: [Lanes]) {
  for counter, edit tally in @tallies {
    if not tally.is_changed { continue }

    edit low = @bits[tally.first..tally.first + low_width]
    var borrow = no_lanes, few = no_lanes, many = no_lanes
    for bit in 0..low_width {
      flipped = differing(tally.spent[bit], borrow)
      after = differing(low[bit], flipped)
      borrow = pick(flipped, after, borrow)
      if bit < many_rounds_width { few = either(few, after) } else { many = after }
      low[bit] = after
      tally.spent[bit] = no_lanes
    }

    var at = tally.first + low_width
    while at < tally.end {
      after = differing(@bits[at], borrow)
      borrow = both(borrow, after)
      many = either(many, after)
      @bits[at] = after
      at += 1
    }

    readings[rules.has_a_round(counter)] = either(few, many)
    readings[rules.has_many_rounds(counter)] = many
    tally.is_changed = false
  }
}
