import random

test "each bit of each lane's number goes to its plane, and comes back" {
  var rng = random.new(1), numbers = [u64(0); lane_count]
  for edit number in numbers { number = rng.next() }
  var planes = [no_lanes; 64], back = [u64(0); lane_count]
  to_planes(lane => numbers[lane], edit planes)
  for lane in 0..lane_count {
    for bit in 0..64 {
      expect has_lane(planes[bit], lane) == ((numbers[lane] >> bit) & 1 == 1)
    }
  }

  from_planes(planes, edit back)
  expect back == numbers
}

test "bytes go to the same planes as whole numbers" {
  var planes = [no_lanes; 64]
  to_planes(lane => u64(lane * 37 % 251), edit planes)
  expect bytes_to_planes(lane => u64(lane * 37 % 251))[..] == planes[..8]
}

test "the first lanes can be listed and counted" {
  count = each(0, 1, 7, 8, 9, 504, 505, lane_count)
  var found = List<Int>()
  each_lane(lanes_below(count), lane => found.push(lane))
  expect found.sorted() == List.filled_by(count, lane => lane)
  expect count_lanes(lanes_below(count)) == count
  expect lanes_at_most(lane => u64(lane + 1), u64(count)) == lanes_below(count)
}
