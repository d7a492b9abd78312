// The rounds that each lane has left of each repeat that it's in.
import ./counters
import ./lane_masks { Lanes, lane_count, no_lanes }
import ./planes { both, differing, either, is_set, low_part, number_in, pick, same_bits }
import ./rules {
  Change, after_change, after_changes, all_fit, change_in, counter_of, first_reading_of,
  fixed_reading_count, many_rounds, many_rounds_width, reading_count_for, rounds_needed_for,
}

part proofs/spending

// The most that a rule can spend fits in this many bits, and every counter has at least as many.
const low_width = many_rounds_width + 1

// Changes are gathered during a turn and settled at its end, so that none has to wait for another.
type Tally {
  spent: [Lanes; low_width] = [no_lanes; low_width],
  first: Size,
  end: Size,
  is_changed: Bool = false,
}

// Each counter is a number in binary, in bits[first..end], with the lowest bit first.
pub type Rounds {
  pub readonly bits: List<Lanes>,
  pub readonly widths: ProofOnly<List<Size>>,
  tallies: List<Tally>,
}
  claim are_laid_out(@tallies, @widths, @bits.size)
  claim every tally in @tallies { tally.is_changed or tally.spent == [no_lanes; low_width] }
  claim every method { @is_laid_out_as(old self) }

// Returns the rounds that a lane has left in each counter, once what it has spent is taken off.
pub spec fn Rounds.left(self, lane: Int) -> [Int] {
  opaque

  claim result.size == @widths.size
  claim every counter in 0..@widths.size {
    result[counter] == @held(counter, lane) - @spent(counter, lane)
  }

  range_list(0, @widths.size).map(counter => @held(counter, lane) - @spent(counter, lane))
}

pub spec fn Rounds.is_settled(self) -> Bool {
  every tally in @tallies { not tally.is_changed }
}

pub spec fn Rounds.is_settled_in(self, lane: Int) -> Bool {
  opaque
  every counter in 0..@widths.size { @spent(counter, lane) == 0 }
}

// Says whether the readings are up to date, for each counter that has no changes to settle.
pub spec fn Rounds.are_shown_by(self, readings: [Lanes]) -> Bool {
  opaque
  readings.size == reading_count_for(@widths.size) and every counter, tally in @tallies {
    tally.is_changed
      or shows(
        readings[first_reading_of(counter)],
        readings[first_reading_of(counter) + 1],
        @bits_of(counter),
      )
  }
}

pub fn Rounds.new(widths: [Size]) -> Rounds {
  proved require every width in widths { width <= 32 }
  claim result.widths == widths and result.is_settled()
  claim every plane in result.bits { plane == no_lanes }

  var tallies = List<Tally>(), end: Size = 0
  for width in widths {
    first = end
    end += max(width, low_width)
    tallies.push(Tally { first, end })
  }

  Rounds { bits: List.filled(end, no_lanes), widths: proof_only(widths), tallies }
}

pub inline fn Rounds.clear(edit self) {
  proved require @is_settled()
  claim @is_settled() and every plane in @bits { plane == no_lanes }

  for edit plane in @bits { plane = no_lanes }
}

// A lane can have only one change to a counter in a turn.
pub inline fn Rounds.add_all(edit self, changes: [Change], lanes: Lanes) {
  claim every readings: List<Lanes> {
    if (old self).are_shown_by(readings) { @are_shown_by(readings) }
  }

  claim every lane in 0..lane_count { @has_changed(old self, changes, is_set(lanes, lane), lane) }

  for _done, change in changes {
    invariant every lane in 0..lane_count {
      @has_begun(old self, changes, _done, is_set(lanes, lane), lane)
    }

    spec before = self
    @add(change, lanes)
    prove every lane in 0..lane_count {
      @has_begun(old self, changes, _done + 1, is_set(lanes, lane), lane)
    } by {
      one_more_change(old self, before, self, changes, _done, lanes, lane)
    }
  }

  prove every lane in 0..lane_count {
    @has_changed(old self, changes, is_set(lanes, lane), lane)
  } by {
    all_changes_made(old self, self, changes, is_set(lanes, lane), lane)
  }
}

inline fn Rounds.add(edit self, change: Change, lanes: Lanes) {
  claim @has_added(old self, change, lanes)

  edit tally = @tallies[change.counter()]
  tally.is_changed = true
  match change {
    :start(_, rounds) => set_bits(edit @bits[tally.first..tally.end], rounds, lanes)
    :spend(_, rounds) => set_bits(edit tally.spent, rounds, lanes)
  }
}

inline fn set_bits(edit bits: [Lanes], number: u32, lanes: Lanes) {
  claim has_set_bits(bits, old bits, number, lanes)

  var rest = number
  while rest != 0 {
    invariant rest & ~number == 0
    invariant every bit in 0..bits.size {
      every lane in 0..lane_count {
        is_set(bits[bit], lane)
          == (is_set((old bits)[bit], lane)
            or (has_bit(number & ~rest, bit) and is_set(lanes, lane)))
      }
    }

    bit = rest.trailing_zeros()
    bits[bit] = either(bits[bit], lanes)
    rest &= rest - 1
  }
}

// Subtracts what has been spent, and brings the counters' readings up to date.
pub inline fn Rounds.settle(edit self, edit readings: [Lanes]) {
  proved require @are_shown_by(readings)
  claim @is_settled()
    and @are_shown_by(readings)
    and readings[..fixed_reading_count] == (old readings)[..fixed_reading_count]
  claim every lane in 0..lane_count {
    has_debts((old self).left(lane)) or @left(lane) == (old self).left(lane)
  }

  for counter in 0..@tallies.size {
    spec (before, shown) = (self, readings)
    edit tally = @tallies[counter]
    if tally.is_changed {
      (any_left, many_left) = subtract(edit @bits[tally.first..tally.end], edit tally.spent)
      readings[rules.has_a_round(counter)] = any_left
      readings[rules.has_many_rounds(counter)] = many_left
      tally.is_changed = false
    }

    proof one_more_settled(old self, before, self, counter, shown, readings)
  }

  proof all_settled(old self, self)
}

// Returns the lanes that have any rounds left, and those that have many.
inline fn subtract(edit bits: [Lanes], edit spent: [Lanes; low_width]) -> (Lanes, Lanes) {
  require bits.size >= low_width
  proved require bits.size <= 32
  claim shows(result.0, result.1, bits) and has_subtracted(bits, old bits, old spent)
  claim spent == [no_lanes; low_width]

  var now = Subtraction {}
  for bit in 0..low_width {
    spec (was, planes) = (now, bits)
    flipped = differing(spent[bit], now.borrow)
    after = differing(bits[bit], flipped)
    now.borrow = pick(flipped, after, now.borrow)
    if bit < many_rounds_width {
      now.few = either(now.few, after)
    } else {
      now.many = either(now.many, after)
    }

    bits[bit] = after
    spent[bit] = no_lanes
    proof subtracts_one_bit(bit, was, planes, now, bits, old bits, old spent)
  }

  var at = low_width
  while at < bits.size {
    spec (was, planes) = (now, bits)
    after = differing(bits[at], now.borrow)
    now.borrow = both(now.borrow, after)
    now.many = either(now.many, after)
    bits[at] = after
    proof subtracts_one_bit(at, was, planes, now, bits, old bits, old spent)
    at += 1
  }

  any_left = either(now.few, now.many)
  proof all_subtracted(now, any_left, bits, old bits, old spent)
  (any_left, now.many)
}

// The lanes that borrow from the next bit, and those with a low or a high bit set so far.
data Subtraction { borrow: Lanes = no_lanes, few: Lanes = no_lanes, many: Lanes = no_lanes }
