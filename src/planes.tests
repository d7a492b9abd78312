import random

test "each bit of each lane's number goes to its plane, and comes back" {
  var rng = random.new(1), numbers = [u64(0); lane_count]
  for edit number in numbers { number = rng.next() }
  var planes = [no_lanes; 64], back = [u64(0); lane_count]
  to_planes(lane => numbers[lane], edit planes)
  for lane in 0..lane_count {
    for bit in 0..64 {
      expect has_lane(planes[bit], lane) == ((numbers[lane] >> bit) & 1 == 1)
    }
  }

  from_planes(planes, edit back)
  expect back == numbers
}
