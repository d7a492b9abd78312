import ./lane_masks { has_lane, lane_count, lanes_at_most, lanes_below }
import ./planes { without }

type Step { chosen: Lanes, counter: Bool, rounds: u32 }

test "rounds agree with plain numbers" (steps: List<Step>) {
  var rounds = Rounds.new([32, 32]), model = [[u32(0); lane_count]; 2]
  var readings = List.filled(rules.has_a_round(2), no_lanes)
  for step in steps.first_items(8) {
    (counter, amount) = (Int(step.counter), 1 + step.rounds % 8)
    before = copy model[counter]
    starting = both(step.chosen, lanes_at_most(lane_count, lane => u64(before[lane]), 0))
    spending =
      without(step.chosen, lanes_at_most(lane_count, lane => u64(before[lane]), u64(amount - 1)))
    rounds.add(:start(counter, step.rounds), starting)
    rounds.add(:spend(counter, amount), spending)
    for lane in 0..lane_count {
      if has_lane(starting, lane) { model[counter][lane] = step.rounds }
      if has_lane(spending, lane) { model[counter][lane] -= amount }
    }

    rounds.settle(edit readings)
    for lane in 0..lane_count {
      left = model[counter][lane]
      for bit in 0..32 {
        expect has_lane(rounds.bits[32 * counter + bit], lane) == ((left >> bit) & 1 == 1)
      }

      expect has_lane(readings[rules.has_a_round(counter)], lane) == (left > 0)
      expect has_lane(readings[rules.has_many_rounds(counter)], lane) == (left >= 8)
    }
  }
}

test "a count runs out exactly, and leaves the other lanes alone" {
  count = u32(each(0, 1, 254, 255, 256, 510, 511))
  (first, second) = (lanes_below(1), without(lanes_below(2), lanes_below(1)))
  var rounds = Rounds.new([32]), readings = List.filled(rules.has_a_round(1), no_lanes)
  rounds.add(:start(0, u32.max_value()), first)
  rounds.add(:start(0, count), second)
  rounds.settle(edit readings)
  for _ in 0..count {
    expect readings[rules.has_a_round(0)] == lanes_below(2)
    rounds.add(:spend(0, 1), lanes_below(2))
    rounds.settle(edit readings)
  }

  expect readings[rules.has_a_round(0)] == first
  for bit in 0..32 {
    expect has_lane(rounds.bits[bit], 0) == ((~count >> bit) & 1 == 1)
  }
}
