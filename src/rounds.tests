import ./planes { each_lane, has_lane, lane_count, lanes_below, without }

type Step { chosen: Plane, counter: Bool, rounds: u32, should_start: Bool }

test "rounds agree with plain numbers" (steps: List<Step>) {
  var rounds = Rounds.new([32, 32]), model = [[u32(0); lane_count]; 2]
  var readings = List.filled(rules.has_a_round(2), no_lanes)
  for step in steps.first_items(8) {
    (counter, amount) = (Int(step.counter), 1 + step.rounds % 8)
    each_lane(step.chosen, lane => {
      only = without(lanes_below(lane + 1), lanes_below(lane))
      if model[counter][lane] == 0 and step.should_start {
        rounds.add(:start(counter, step.rounds), only)
        model[counter][lane] = step.rounds
      } else if model[counter][lane] >= amount {
        rounds.add(:spend(counter, amount), only)
        model[counter][lane] -= amount
      }
    })

    rounds.settle(edit readings)
    for lane in 0..lane_count {
      left = model[counter][lane]
      for bit in 0..32 {
        expect has_lane(rounds.bits[32 * counter + bit], lane) == ((left >> bit) & 1 == 1)
      }

      expect has_lane(readings[rules.has_a_round(counter)], lane) == (left > 0)
      expect has_lane(readings[rules.has_many_rounds(counter)], lane) == (left >= 8)
    }
  }
}

test "a count runs out exactly, and leaves the other lanes alone" {
  count = u32(each(0, 1, 254, 255, 256, 510, 511))
  (first, second) = (lanes_below(1), without(lanes_below(2), lanes_below(1)))
  var rounds = Rounds.new([32]), readings = List.filled(rules.has_a_round(1), no_lanes)
  rounds.add(:start(0, u32.max_value()), first)
  rounds.add(:start(0, count), second)
  rounds.settle(edit readings)
  for _ in 0..count {
    expect readings[rules.has_a_round(0)] == lanes_below(2)
    rounds.add(:spend(0, 1), lanes_below(2))
    rounds.settle(edit readings)
  }

  expect readings[rules.has_a_round(0)] == first
  for bit in 0..32 {
    expect has_lane(rounds.bits[bit], 0) == ((~count >> bit) & 1 == 1)
  }
}
