import ./lane_masks { all_lanes, lane_count, lanes_at_most, lanes_below }

test "a counter agrees with plain numbers" (factors: List<u8>, limit: u16) {
  var counter = Counter.new(12), model = [0; lane_count]
  for factor in factors.first_items(16) {
    var amounts = [no_lanes; 8]
    for bit in 0..8 {
      amounts[bit] = lanes_at_most(lane_count, lane => u64(1 - (((lane * factor) >> bit) & 1)), 0)
    }

    counter.add(amounts, 12)
    above = counter.above(limit % 4096)
    for lane in 0..lane_count {
      model[lane] += lane * factor % 256
      expect counter.get(lane) == model[lane]
      expect has_lane(above, lane) == (model[lane] > limit % 4096)
    }
  }
}

test "a count carries into its top bit, and passes the largest limit exactly" {
  var counter = Counter { bits: List.filled(32, all_lanes) + [no_lanes] }
  expect counter.above(u32.max_value()) == no_lanes
  counter.add([lanes_below(1)], 33)
  expect counter.above(u32.max_value()) == lanes_below(1)
  expect (counter.get(0), counter.get(1)) == (1 << 32, (1 << 32) - 1)
}
