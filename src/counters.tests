import ./lane_masks { only_lane }

type Change = set(Lanes, u32) | count_down(Lanes, times: u8)

test "counters agree with plain numbers" (changes: List<Change>) {
  var counters = Counters.new(), model = [u32(0); lane_count]
  for change in changes.first_items(8) {
    match change {
      :set(lanes, count) => {
        counters.set(lanes, count)
        for k in 0..lane_count {
          if has_lane(lanes, k) { model[k] = count }
        }
      }
      :count_down(lanes, times) => for _ in 0..times {
        able = counters.count_down(lanes)
        for k in 0..lane_count {
          expect has_lane(able, k) == (has_lane(lanes, k) and model[k] > 0)
          if has_lane(able, k) { model[k] -= 1 }
        }
      }
    }

    for k in 0..lane_count { expect counters.get(k) == model[k] }
  }
}

test "a count runs out exactly, on either side of a top-up" {
  count = u32(each(0, 1, 254, 255, 256, 510, 511))
  var counters = Counters.new()
  counters.set(only_lane(63), count)
  counters.set(only_lane(0), u32.max_value())
  both = only_lane(0) | only_lane(63)
  for _ in 0..count { expect counters.count_down(both) == both }
  expect counters.count_down(both) == only_lane(0)
  expect counters.get(0) == u32.max_value() - count - 1
}
