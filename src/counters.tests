import ./planes { bytes_to_planes, lane_count }

fn lanes_where(is_in: fn(Lane) -> Bool) -> Plane {
  bytes_to_planes(lane => u64(Int(is_in(lane))))[0]
}

type Change = start(Plane, u32) | subtract(Plane, u32) | add(seed: u8)

test "counters agree with plain numbers" (changes: List<Change>, limit: u32) {
  var counter = Counter.new(33), model = [0; lane_count]
  for change in changes.first_items(8) {
    match change {
      :start(chosen, number) => {
        lanes = both(chosen, lanes_where(lane => model[lane] == 0))
        counter.start(lanes, number)
        planes.each_lane(lanes, lane => model[lane] = number)
      }
      :subtract(chosen, amount) => {
        lanes = both(chosen, lanes_where(lane => model[lane] >= amount))
        counter.subtract(lanes, amount)
        planes.each_lane(lanes, lane => model[lane] -= amount)
      }
      :add(seed) => {
        counter.add(bytes_to_planes(lane => u64(lane * seed % 256)), 33)
        for lane in 0..lane_count { model[lane] += lane * seed % 256 }
      }
    }

    for lane in 0..lane_count { expect counter.get(lane) == model[lane] }
    expect counter.above(limit) == lanes_where(lane => model[lane] > limit)
    expect counter.wider_than(3) == lanes_where(lane => model[lane] >= 8)
  }
}

test "a count runs out exactly, and leaves the other lanes alone" {
  count = u32(each(0, 1, 254, 255, 256, 510, 511))
  (first, last) = (lanes_where(lane => lane == 0), lanes_where(lane => lane == lane_count - 1))
  var counter = Counter.new(32)
  counter.start(last, count)
  counter.start(first, u32.max_value())
  for _ in 0..count {
    expect counter.wider_than(0) == either(first, last)
    counter.subtract(either(first, last), 1)
  }

  expect counter.wider_than(0) == first
  expect counter.get(0) == u32.max_value() - count
}
