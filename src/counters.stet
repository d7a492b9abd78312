// A number for each lane, such as the steps that it has taken or the rounds that it has left.
import ./planes {
  Lane, Plane, all_lanes, both, differing, either, has_lane, no_lanes, pick, without,
}

// The numbers are in binary, with a plane for each bit and the lowest first.
pub type Counter { pub readonly bits: List<Plane> }

pub fn Counter.new(width: Size) -> Counter { Counter { bits: List.filled(width, no_lanes) } }

pub inline fn Counter.clear(edit self) {
  for edit plane in @bits { plane = no_lanes }
}

pub fn Counter.get(self, lane: Lane) -> Int {
  var number = 0
  for i, plane in @bits { number += Int(has_lane(plane, lane)) << i }
  number
}

// These lanes' numbers have to be 0 already.
pub inline fn Counter.start(edit self, lanes: Plane, number: u32) {
  var rest = number
  while rest != 0 {
    i = rest.trailing_zeros()
    @bits[i] = either(@bits[i], lanes)
    rest &= rest - 1
  }
}

// These lanes' numbers have to be at least `amount`.
pub inline fn Counter.subtract(edit self, lanes: Plane, amount: u32) {
  var borrow = no_lanes, rest = amount
  for edit plane in @bits {
    part = if rest & 1 == 1 { lanes } else { no_lanes }
    changed = differing(part, borrow)
    borrow = pick(changed, planes.opposite(plane), borrow)
    plane = differing(plane, changed)
    rest >>= 1
  }
}

// Adds each lane's own amount. The sums have to fit in `width` bits, and in the counter.
pub inline fn Counter.add<n>(edit self, amounts: [Plane; n], width: Size) {
  require n <= @bits.size, width <= @bits.size

  var carry = no_lanes
  for i in 0..n {
    changed = differing(amounts[i], carry)
    carry = pick(changed, @bits[i], carry)
    @bits[i] = differing(@bits[i], changed)
  }

  for i in n..width {
    plane = copy @bits[i]
    @bits[i] = differing(plane, carry)
    carry = both(plane, carry)
  }
}

// Returns the lanes whose numbers need more than this many bits.
pub inline fn Counter.wider_than(self, width: Size) -> Plane {
  var lanes = no_lanes
  for i in width..@bits.size { lanes = either(lanes, @bits[i]) }
  lanes
}

// The limit has to fit in the counter.
pub inline fn Counter.above(self, limit: u32) -> Plane {
  var lanes = no_lanes, rest = limit
  for plane in @bits {
    lanes = if rest & 1 == 1 { both(lanes, plane) } else { either(lanes, plane) }
    rest >>= 1
  }

  lanes
}
