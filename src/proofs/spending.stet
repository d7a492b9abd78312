// Why the lanes' counters of rounds hold what plain numbers would.
part of rounds

spec fn are_laid_out(tallies: [Tally], widths: [Size], bit_count: Int) -> Bool {
  tallies.size == widths.size
    and (every i, tally in tallies {
      max(widths[i], low_width) <= tally.end - tally.first <= 32 and tally.end <= bit_count
    })
    and (every j in 0..tallies.size {
      every i in 0..j { tallies[i].end <= tallies[j].first }
    })
}

spec fn Rounds.bits_of(self, counter: Int) -> [Lanes] {
  tally = @tallies.get(counter) else return []
  @bits[tally.first..tally.end]
}

pub spec fn Rounds.held(self, counter: Int, lane: Int) -> Int { number_in(@bits_of(counter), lane) }

pub spec fn Rounds.spent(self, counter: Int, lane: Int) -> Int {
  tally = @tallies.get(counter) else return 0
  number_in(tally.spent, lane)
}

pub spec fn has_debts(left: [Int]) -> Bool {
  any rounds in left { rounds < 0 }
}

spec fn shows(any_left: Lanes, many_left: Lanes, bits: [Lanes]) -> Bool {
  opaque
  every lane in 0..lane_count {
    is_set(any_left, lane) == (number_in(bits, lane) >= 1)
      and is_set(many_left, lane) == (number_in(bits, lane) >= many_rounds)
  }
}

proof fn empty_planes_hold_nothing(planes: [Lanes], lane: Int) {
  require 0 <= lane < lane_count, every plane in planes { plane == no_lanes }
  claim number_in(planes, lane) == 0

  lane_masks.no_lane_is_set()
}

pub proof fn settled_in_every_lane(rounds: Rounds, lane: Int) {
  require rounds.is_settled(), 0 <= lane < lane_count
  claim rounds.is_settled_in(lane)
}

pub proof fn settled_has_no_debts(rounds: Rounds, lane: Int) {
  require rounds.is_settled(), 0 <= lane < lane_count
  claim not has_debts(rounds.left(lane))
}

pub proof fn cleared_rounds(rounds: Rounds, readings: [Lanes]) {
  require rounds.is_settled(), every plane in rounds.bits { plane == no_lanes }
  require readings.size == reading_count_for(rounds.widths.size),
    every plane in readings { plane == no_lanes }
  claim rounds.are_shown_by(readings)
  claim every lane in 0..lane_count {
    every left in rounds.left(lane) { left == 0 }
  }

  prove every counter in 0..rounds.widths.size {
    every lane in 0..lane_count {
      rounds.held(counter, lane) == 0 and rounds.spent(counter, lane) == 0
    }
  } by {
    empty_planes_hold_nothing([no_lanes; low_width], lane)
  }
}

pub proof fn readings_of_rounds(rounds: Rounds, readings: [Lanes], reading: Int, lane: Int) {
  require rounds.is_settled(),
    rounds.are_shown_by(readings),
    0 <= lane < lane_count,
    fixed_reading_count <= reading < readings.size
  claim readings.size == reading_count_for(rounds.widths.size)
  claim is_set(readings[reading], lane)
    == (rounds.left(lane)[counter_of(reading)] >= rounds_needed_for(reading))

  empty_planes_hold_nothing([no_lanes; low_width], lane)
}

pub proof fn other_readings_can_change(rounds: Rounds, readings: [Lanes], changed: [Lanes]) {
  require rounds.are_shown_by(readings)
  claim readings.size == reading_count_for(rounds.widths.size)
  claim if changed.size == readings.size
      and changed[fixed_reading_count..] == readings[fixed_reading_count..] {
    rounds.are_shown_by(changed)
  }
}

// Two moments of one machine have the same layout.
pub spec fn Rounds.is_laid_out_as(self, other: Rounds) -> Bool {
  @widths == other.widths and @bits.size == other.bits.size and every i, tally in @tallies {
    tally.first == other.tallies[i].first and tally.end == other.tallies[i].end
  }
}

pub proof fn same_bits_have_same_rounds(a: Rounds, b: Rounds, lane: Int) {
  require a.is_settled(), b.is_settled(), a.is_laid_out_as(b), 0 <= lane < lane_count
  require every i, plane in a.bits { is_set(plane, lane) == is_set(b.bits[i], lane) }
  claim a.left(lane) == b.left(lane)

  prove every counter in 0..a.widths.size { a.left(lane)[counter] == b.left(lane)[counter] } by {
    same_bits(number_in(a.bits_of(counter), lane), number_in(b.bits_of(counter), lane))
  }
}

spec fn has_set_bits(bits: [Lanes], before: [Lanes], number: u32, lanes: Lanes) -> Bool {
  bits.size == before.size and every bit in 0..bits.size {
    every lane in 0..lane_count {
      is_set(bits[bit], lane)
        == (is_set(before[bit], lane) or (has_bit(number, bit) and is_set(lanes, lane)))
    }
  }
}

proof fn setting_bits(bits: [Lanes], before: [Lanes], number: u32, lanes: Lanes, lane: Int) {
  require has_set_bits(bits, before, number, lanes), 0 <= lane < lane_count, bits.size <= 32
  claim is_set(lanes, lane) or number_in(bits, lane) == number_in(before, lane)
  claim if is_set(lanes, lane) and number_in(before, lane) == 0 and number < 1 << bits.size {
    number_in(bits, lane) == number
  }

  if not is_set(lanes, lane) {} else if number_in(before, lane) == 0 and number < 1 << bits.size {
    counters.fits_in_bits(number, bits.size)
    same_bits(number_in(bits, lane), number)
  }
}

// Says whether only this counter differs.
spec fn Rounds.differs_in(self, before: Rounds, counter: Int) -> Bool {
  @is_laid_out_as(before)
    and 0 <= counter < @tallies.size
    and (every other in 0..@tallies.size {
      other == counter or @tallies[other] == before.tallies[other]
    })
    and (every i in 0..@bits.size {
      @tallies[counter].first <= i < @tallies[counter].end or @bits[i] == before.bits[i]
    })
}

proof fn other_counters_are_alone(before: Rounds, after: Rounds, counter: Int) {
  require after.differs_in(before, counter)
  claim every other in 0..after.tallies.size {
    other == counter or after.bits_of(other) == before.bits_of(other)
  }
}

spec fn Rounds.has_added(self, before: Rounds, change: Change, lanes: Lanes) -> Bool {
  @differs_in(before, change.counter()) and @tallies[change.counter()].is_changed and match change {
    :start(counter, rounds) => has_set_bits(
      @bits_of(counter),
      before.bits_of(counter),
      rounds,
      lanes,
    ) and @tallies[counter].spent == before.tallies[counter].spent
    :spend(counter, rounds) => has_set_bits(
      @tallies[counter].spent,
      before.tallies[counter].spent,
      rounds,
      lanes,
    ) and @bits_of(counter) == before.bits_of(counter)
  }
}

pub spec fn Rounds.has_changed(
  self,
  before: Rounds,
  changes: [Change],
  is_chosen: Bool,
  lane: Int,
) -> Bool {
  if not is_chosen {
    @left(lane) == before.left(lane) and @is_settled_in(lane) == before.is_settled_in(lane)
  } else if before.can_make(changes, lane) {
    @left(lane) == after_changes(before.left(lane), changes)
  } else {
    true
  }
}

pub spec fn Rounds.can_make(self, changes: [Change], lane: Int) -> Bool {
  @is_settled_in(lane) and all_fit(changes, @left(lane), @widths)
}

spec fn Rounds.is_as_in(self, before: Rounds, counter: Int, lane: Int) -> Bool {
  @held(counter, lane) == before.held(counter, lane)
    and @spent(counter, lane) == before.spent(counter, lane)
}

// Says whether the first `done` of the changes have been made.
spec fn Rounds.has_begun(
  self,
  before: Rounds,
  changes: [Change],
  done: Int,
  is_chosen: Bool,
  lane: Int,
) -> Bool {
  opaque
  if is_chosen and not before.can_make(changes, lane) { return true }
  0 <= done <= changes.size and every counter in 0..@widths.size {
    if is_chosen and any i in 0..done { changes[i].counter() == counter } {
      @held(counter, lane) - @spent(counter, lane)
        == after_change(before.held(counter, lane), change_in(changes, counter))
    } else {
      @is_as_in(before, counter, lane)
    }
  }
}

proof fn adding_one(before: Rounds, after: Rounds, change: Change, lanes: Lanes, lane: Int) {
  require after.has_added(before, change, lanes), 0 <= lane < lane_count

  spec counter = change.counter()
  claim every other in 0..after.widths.size {
    (other == counter and is_set(lanes, lane)) or after.is_as_in(before, other, lane)
  }

  claim if is_set(lanes, lane)
      and before.spent(counter, lane) == 0
      and change.fits_one(before.held(counter, lane), before.widths[counter]) {
    after.held(counter, lane) - after.spent(counter, lane)
      == after_change(before.held(counter, lane), change)
  }

  other_counters_are_alone(before, after, counter)
  if change is :start(_, rounds) {
    setting_bits(after.bits_of(counter), before.bits_of(counter), rounds, lanes, lane)
  }

  if change is :spend(_, rounds) {
    setting_bits(after.tallies[counter].spent, before.tallies[counter].spent, rounds, lanes, lane)
  }
}

proof fn one_more_change(
  first: Rounds,
  before: Rounds,
  after: Rounds,
  changes: [Change],
  done: Int,
  lanes: Lanes,
  lane: Int,
) {
  require 0 <= done < changes.size, 0 <= lane < lane_count, before.widths == first.widths
  require before.has_begun(first, changes, done, is_set(lanes, lane), lane),
    after.has_added(before, changes[done], lanes)
  claim after.has_begun(first, changes, done + 1, is_set(lanes, lane), lane)

  adding_one(before, after, changes[done], lanes, lane)
  if is_set(lanes, lane) and first.can_make(changes, lane) {
    unfold first.is_settled_in(lane)
    rules.is_the_change(changes, changes[done])
    counter = changes[done].counter()
    prove before.is_as_in(first, counter, lane) and first.spent(counter, lane) == 0
    prove changes[done].fits_one(before.held(counter, lane), before.widths[counter])
  }
}

proof fn all_changes_made(
  before: Rounds,
  after: Rounds,
  changes: [Change],
  is_chosen: Bool,
  lane: Int,
) {
  require after.has_begun(before, changes, changes.size, is_chosen, lane),
    after.widths == before.widths
  claim after.has_changed(before, changes, is_chosen, lane)
}

spec fn has_subtracted(bits: [Lanes], before: [Lanes], spent: [Lanes; low_width]) -> Bool {
  opaque
  every lane in 0..lane_count {
    difference = Int(number_in(before, lane)) - number_in(spent, lane)
    difference < 0 or number_in(bits, lane) == difference
  }
}

// Says whether the first `done` counters have been settled.
spec fn Rounds.has_settled(self, before: Rounds, done: Int) -> Bool {
  opaque
  @is_laid_out_as(before) and every counter, tally in @tallies {
    if counter < done {
      not tally.is_changed
        and has_subtracted(
          @bits_of(counter),
          before.bits_of(counter),
          before.tallies[counter].spent,
        )
    } else {
      tally == before.tallies[counter] and @bits_of(counter) == before.bits_of(counter)
    }
  }
}

proof fn one_more_settled(
  first: Rounds,
  before: Rounds,
  after: Rounds,
  counter: Int,
  shown: [Lanes],
  readings: [Lanes],
) {
  require before.has_settled(first, counter),
    before.are_shown_by(shown),
    after.differs_in(before, counter)
  require readings.size == shown.size,
    every i in 0..shown.size {
      (i >= fixed_reading_count and counter_of(i) == counter) or readings[i] == shown[i]
    }

  require if before.tallies[counter].is_changed {
    not after.tallies[counter].is_changed
      and first_reading_of(counter) + 1 < readings.size
      and shows(
        readings[first_reading_of(counter)],
        readings[first_reading_of(counter) + 1],
        after.bits_of(counter),
      )
      and has_subtracted(
        after.bits_of(counter),
        before.bits_of(counter),
        before.tallies[counter].spent,
      )
  } else {
    after == before and readings == shown
  }

  claim after.has_settled(first, counter + 1) and after.are_shown_by(readings)

  other_counters_are_alone(before, after, counter)
}

proof fn all_settled(before: Rounds, after: Rounds) {
  require after.has_settled(before, after.tallies.size)
  claim after.is_settled() and after.is_laid_out_as(before)
  claim every lane in 0..lane_count {
    has_debts(before.left(lane)) or after.left(lane) == before.left(lane)
  }

  unfold after.has_settled(before, after.tallies.size)
  prove every lane in 0..lane_count {
    every counter in 0..after.tallies.size {
      before.left(lane)[counter] < 0 or after.left(lane)[counter] == before.left(lane)[counter]
    }
  } by {
    empty_planes_hold_nothing([no_lanes; low_width], lane)
  }
}

spec fn borrows(a: u64, b: u64, bit: Int) -> Bool { has_bit((a -% b) ^ a ^ b, bit) }

spec fn has_few(number: u64, bits: Int) -> Bool {
  low_part(number, bits) & (u64(many_rounds) - 1) != 0
}

spec fn has_many(number: u64, bits: Int) -> Bool { low_part(number, bits) >= many_rounds }

spec fn Subtraction.is_done_to(
  self,
  done: Int,
  bits: [Lanes],
  before: [Lanes],
  spent: [Lanes; low_width],
) -> Bool {
  opaque
  every lane in 0..lane_count { @is_done_in(lane, done, bits, before, spent) }
}

spec fn Subtraction.is_done_in(
  self,
  lane: Int,
  done: Int,
  bits: [Lanes],
  before: [Lanes],
  spent: [Lanes; low_width],
) -> Bool {
  opaque
  (a, b) = (number_in(before, lane), number_in(spent, lane))
  is_set(@borrow, lane) == borrows(a, b, done)
    and is_set(@few, lane) == has_few(a -% b, done)
    and is_set(@many, lane) == has_many(a -% b, done)
    and every bit, plane in bits {
      is_set(plane, lane) == has_bit(if bit < done { a -% b } else { a }, bit)
    }
}

proof fn full_subtractor(a: u64, b: u64, i: Int) {
  require 0 <= i < 63
  claim not borrows(a, b, 0) by bits
  claim has_bit(a -% b, i) == (has_bit(a, i) != (has_bit(b, i) != borrows(a, b, i))) by bits
  claim borrows(a, b, i + 1)
    == if has_bit(b, i) != borrows(a, b, i) { has_bit(a -% b, i) } else { borrows(a, b, i) } by bits
}

proof fn few_or_many(number: u64, i: Int) {
  require 0 <= i < 63
  claim not has_few(number, 0) and not has_many(number, 0)
  claim has_few(number, i + 1) == (has_few(number, i) or (i < 3 and has_bit(number, i))) by bits
  claim has_many(number, i + 1) == (has_many(number, i) or (i >= 3 and has_bit(number, i))) by bits
  claim (has_few(number, i) or has_many(number, i)) == (low_part(number, i) >= 1) by bits
  claim every bit in 0..64 {
    has_bit(low_part(number, i), bit) == (bit < i and has_bit(number, bit))
  } by bits
}

proof fn subtracts_one_bit(
  i: Int,
  was: Subtraction,
  planes: [Lanes],
  now: Subtraction,
  bits: [Lanes],
  before: [Lanes],
  spent: [Lanes; low_width],
) {
  require 0 <= i < bits.size <= 32,
    planes.size == bits.size,
    was.is_done_to(i, planes, before, spent)
  require every other in 0..bits.size { other == i or bits[other] == planes[other] }
  require every lane in 0..lane_count {
    is_flipped = (i < low_width and is_set(spent[i], lane)) != is_set(was.borrow, lane)
    is_set(bits[i], lane) == (is_set(planes[i], lane) != is_flipped)
      and is_set(now.borrow, lane)
        == (if is_flipped { is_set(bits[i], lane) } else { is_set(was.borrow, lane) })
      and is_set(now.few, lane) == (is_set(was.few, lane) or (i < 3 and is_set(bits[i], lane)))
      and is_set(now.many, lane) == (is_set(was.many, lane) or (i >= 3 and is_set(bits[i], lane)))
  }

  claim now.is_done_to(i + 1, bits, before, spent)

  prove every lane in 0..lane_count { now.is_done_in(lane, i + 1, bits, before, spent) } by {
    full_subtractor(number_in(before, lane), number_in(spent, lane), i)
    few_or_many(number_in(before, lane) -% number_in(spent, lane), i)
    unfold was.is_done_in(lane, i, planes, before, spent)
    unfold now.is_done_in(lane, i + 1, bits, before, spent)
  }
}

proof fn all_subtracted(
  now: Subtraction,
  any_left: Lanes,
  bits: [Lanes],
  before: [Lanes],
  spent: [Lanes; low_width],
) {
  require bits.size == before.size <= 32,
    now.is_done_to(bits.size, bits, before, spent),
    any_left == either(now.few, now.many)
  claim shows(any_left, now.many, bits) and has_subtracted(bits, before, spent)

  unfold now.is_done_to(bits.size, bits, before, spent)
  prove every lane in 0..lane_count {
    difference = Int(number_in(before, lane)) - number_in(spent, lane)
    (difference < 0 or number_in(bits, lane) == difference)
      and is_set(any_left, lane) == (number_in(bits, lane) >= 1)
      and is_set(now.many, lane) == (number_in(bits, lane) >= many_rounds)
  } by {
    wrapped = number_in(before, lane) -% number_in(spent, lane)
    few_or_many(wrapped, bits.size)
    unfold now.is_done_in(lane, bits.size, bits, before, spent)
    same_bits(number_in(bits, lane), low_part(wrapped, bits.size))
    if number_in(before, lane) >= number_in(spent, lane) {
      counters.fits_in_bits(wrapped, bits.size)
    }
  }
}
