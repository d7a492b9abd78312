// A plane is a vector with one bit for each of 512 lanes, so one instruction works on them all.
// It's also a set of lanes, and so serves as a mask.

pub const lane_count = 512
const word_count = 8

pub type Lane = Int where 0 <= it < lane_count
type Word = Int where 0 <= it < word_count

// A lane's bit is in word `lane % 8`, at `lane / 8`. That's where `to_planes` puts it.
pub type Plane = [u64; word_count]

// A 64-bit number for each lane. The first of the planes has all the lowest bits.
pub type Planes = [Plane; 64]

pub const no_lanes: Plane = [0; word_count]
pub const all_lanes: Plane = [~u64(0); word_count]

pub inline fn plane_of(word: fn(Word) -> u64) -> Plane {
  var plane = no_lanes
  for k in 0..word_count { plane[k] = word(k) }
  plane
}

pub inline fn both(a: Plane, b: Plane) -> Plane { plane_of(k => a[k] & b[k]) }

pub inline fn either(a: Plane, b: Plane) -> Plane { plane_of(k => a[k] | b[k]) }

pub inline fn differing(a: Plane, b: Plane) -> Plane { plane_of(k => a[k] ^ b[k]) }

pub inline fn without(a: Plane, b: Plane) -> Plane { plane_of(k => a[k] & ~b[k]) }

pub inline fn opposite(lanes: Plane) -> Plane { plane_of(k => ~lanes[k]) }

// Each lane takes its bit from `if_set` or `if_clear`, as its bit of `choice` says.
pub inline fn pick(choice: Plane, if_set: Plane, if_clear: Plane) -> Plane {
  plane_of(k => (choice[k] & if_set[k]) | (~choice[k] & if_clear[k]))
}

pub inline fn is_empty(lanes: Plane) -> Bool {
  var words: u8 = 0
  for k in 0..word_count {
    words |= if lanes[k] != 0 { u8(1) << k } else { 0 }
  }

  words == 0
}

pub inline fn has_lane(lanes: Plane, lane: Lane) -> Bool {
  (lanes[lane % word_count] >> (lane / word_count)) & 1 == 1
}

pub inline fn count_lanes(lanes: Plane) -> Size {
  counts = plane_of(k => u64(lanes[k].count_ones()))
  var count: u64 = 0
  for k in 0..word_count { count += counts[k] }
  Int(count)
}

pub inline fn each_lane(lanes: Plane, visit: fn(Lane)) {
  for k in 0..word_count {
    var rest = lanes[k]
    while rest != 0 {
      visit(word_count * rest.trailing_zeros() + k)
      rest &= rest - 1
    }
  }
}

pub inline fn lanes_at_most(number: fn(Lane) -> u64, limit: u64) -> Plane {
  var lanes = no_lanes
  for i in 0..64 {
    numbers = plane_of(k => number(word_count * i + k))
    lanes = either(lanes, plane_of(k => if numbers[k] <= limit { u64(1) << i } else { 0 }))
  }

  lanes
}

pub inline fn lanes_below(count: Size) -> Plane {
  require count <= lane_count

  plane_of(k => {
    bits = (count + word_count - 1 - k) / word_count
    if bits == 64 { ~u64(0) } else { (u64(1) << bits) - 1 }
  })
}

// Turns a number for each lane into planes.
pub inline fn to_planes(number: fn(Lane) -> u64, edit planes: Planes) {
  transpose(i => plane_of(k => number(word_count * i + k)), edit planes)
}

// The same, for numbers below 256.
pub inline fn bytes_to_planes(byte: fn(Lane) -> u64) -> [Plane; 8] {
  var block = [no_lanes; 8]
  for i in 0..64 {
    block[i % 8] = either(block[i % 8], plane_of(k => byte(word_count * i + k) <<% (i / 8 * 8)))
  }

  transpose_block(edit block, 1, low_bits)
  block
}

// Turns planes back into a number for each lane.
pub inline fn from_planes(planes: Planes, edit numbers: [u64; lane_count]) {
  var rows = [no_lanes; 64]
  transpose(i => planes[i], edit rows)
  for i in 0..64 {
    for k in 0..word_count { numbers[word_count * i + k] = rows[i][k] }
  }
}

type Bit = Int where 0 <= it < 64

// The lower half of each run of two, four and eight bits or bytes.
const low_bits: [u64; 3] = [0x5555_5555_5555_5555, 0x3333_3333_3333_3333, 0x0f0f_0f0f_0f0f_0f0f]
const low_bytes: [u64; 3] = [0x00ff_00ff_00ff_00ff, 0x0000_ffff_0000_ffff, 0x0000_0000_ffff_ffff]

// Each word holds a 64-by-64 matrix of bits. This swaps its bytes, and then the bits in each.
inline fn transpose(row: fn(Bit) -> Plane, edit result: Planes) {
  for first in 0..8 {
    var block = [no_lanes; 8]
    for i in 0..8 { block[i] = row(first + 8 * i) }
    transpose_block(edit block, 8, low_bytes)
    for i in 0..8 { result[first + 8 * i] = block[i] }
  }

  for first in 0..64 by 8 {
    var block = [no_lanes; 8]
    for i in 0..8 { block[i] = result[first + i] }
    transpose_block(edit block, 1, low_bits)
    for i in 0..8 { result[first + i] = block[i] }
  }
}

// Transposes an eight-by-eight matrix whose items are `width` bits wide.
inline fn transpose_block(edit block: [Plane; 8], width: Size, low_halves: [u64; 3]) {
  require 1 <= width <= 8

  for level in 0..3 {
    (distance, mask) = (1 << level, low_halves[level])
    for i in 0..8 {
      if i & distance != 0 { continue }
      (a, b) = (block[i], block[i | distance])
      block[i] = plane_of(k => (a[k] & mask) | ((b[k] <<% (width * distance)) & ~mask))
      block[i | distance] = plane_of(k => ((a[k] >> (width * distance)) & mask) | (b[k] & ~mask))
    }
  }
}
