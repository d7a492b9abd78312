import random

test "each bit of each slot's number goes to its plane, and comes back" {
  var rng = random.new(1), numbers = [u64(0); plane_size]
  for edit number in numbers { number = rng.next() }
  var planes = [zeros; 64], back = [u64(0); plane_size]
  to_planes(numbers, edit planes)
  for slot in 0..plane_size {
    for bit in 0..64 {
      expect (planes[bit][slot % 8] >> (slot / 8)) & 1 == (numbers[slot] >> bit) & 1
    }
  }

  from_planes(edit planes, edit back)
  expect back == numbers
}

test "bytes go to the same planes as whole numbers" {
  var planes = [zeros; 64]
  bytes = List.filled_by(plane_size, slot => u64(slot * 37 % 251))
  to_planes(bytes, edit planes)
  expect bytes_to_planes(bytes)[..] == planes[..8]
}
