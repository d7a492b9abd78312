// A number for each lane, such as the steps that it has taken.
import ./lane_masks { Lane, Lanes, has_lane, no_lanes }
import ./planes { both, differing, either, pick }

// The numbers are in binary, with a plane for each bit and the lowest first.
pub type Counter { pub readonly bits: List<Lanes> }

pub fn Counter.new(width: Size) -> Counter { Counter { bits: List.filled(width, no_lanes) } }

pub inline fn Counter.clear(edit self) {
  for edit plane in @bits { plane = no_lanes }
}

pub fn Counter.get(self, lane: Lane) -> Int {
  var number = 0
  for i, plane in @bits { number += Int(has_lane(plane, lane)) << i }
  number
}

// Adds each lane's own amount. The sums have to fit in `width` bits, and in the counter.
pub inline fn Counter.add<n>(edit self, amounts: [Lanes; n], width: Size) {
  require n <= @bits.size, width <= @bits.size

  var carry = no_lanes
  for i in 0..n {
    changed = differing(amounts[i], carry)
    carry = pick(changed, @bits[i], carry)
    @bits[i] = differing(@bits[i], changed)
  }

  for i in n..width {
    plane = copy @bits[i]
    @bits[i] = differing(plane, carry)
    carry = both(plane, carry)
  }
}

// The limit has to fit in the counter.
pub inline fn Counter.above(self, limit: u32) -> Lanes {
  var lanes = no_lanes, rest = limit
  for plane in @bits {
    lanes = if rest & 1 == 1 { both(lanes, plane) } else { either(lanes, plane) }
    rest >>= 1
  }

  lanes
}
