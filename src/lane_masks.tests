test "the first lanes can be listed and counted" {
  count = each(0, 1, 7, 8, 9, 504, 505, plane_size, plane_size + 1, lane_count)
  lanes = lanes_below(count)
  var found = List<Int>(), queue = LaneQueue.of(lanes)
  while queue.next() is some(lane) { found.push(lane) }
  expect found.sorted() == List.filled_by(count, lane => lane)
  expect count_lanes(lanes) == count and is_empty(lanes) == (count == 0)
  for lane in 0..lane_count { expect has_lane(lanes, lane) == (lane < count) }
}

test "a mask has its lanes where to_planes puts them" {
  bytes = List.filled_by(lane_count, lane => u64(lane * 37 % 251))
  low_bits = lanes_of(squad => planes.bytes_to_planes(bytes[lane_at(squad, 0)..])[0])
  expect low_bits == lanes_at_most(lane_count, lane => u64(1 - lane * 37 % 251 % 2), 0)
}
