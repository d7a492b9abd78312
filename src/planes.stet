// A plane is a vector with one bit for each of 512 slots, so one instruction works on them all.
// The logic here also works on several planes that are laid end to end.

pub const plane_size = 512
const word_count = plane_size / 64

pub type Slot = Int where 0 <= it < plane_size

// A slot's bit is in word `slot % 8`, at `slot / 8`. That's where `to_planes` puts it.
pub type Plane = [u64; word_count]

// A 64-bit number for each slot. The first of the planes has all the lowest bits.
pub type Planes = [Plane; 64]

pub const zeros: Plane = [0; word_count]
pub const ones: Plane = [~u64(0); word_count]

pub inline fn vector_of<n>(word: fn(Size) -> u64) -> [u64; n] {
  var vector = [u64(0); n]
  for k in 0..n { vector[k] = word(k) }
  vector
}

pub inline fn plane_of(word: fn(Size) -> u64) -> Plane { vector_of(word) }

pub inline fn both<n>(a: [u64; n], b: [u64; n]) -> [u64; n] { vector_of(k => a[k] & b[k]) }

pub inline fn either<n>(a: [u64; n], b: [u64; n]) -> [u64; n] { vector_of(k => a[k] | b[k]) }

pub inline fn differing<n>(a: [u64; n], b: [u64; n]) -> [u64; n] { vector_of(k => a[k] ^ b[k]) }

pub inline fn without<n>(a: [u64; n], b: [u64; n]) -> [u64; n] { vector_of(k => a[k] & ~b[k]) }

pub inline fn opposite<n>(a: [u64; n]) -> [u64; n] { vector_of(k => ~a[k]) }

// Takes each bit from `if_set` or `if_clear`, as that bit of `choice` says.
pub inline fn pick<n>(choice: [u64; n], if_set: [u64; n], if_clear: [u64; n]) -> [u64; n] {
  vector_of(k => (choice[k] & if_set[k]) | (~choice[k] & if_clear[k]))
}

// Takes each bit from the one of four that a two-bit number picks. Its low bit comes first.
pub inline fn one_of_four<n>(bits: [[u64; n]; 2], choice: fn(Size) -> [u64; n]) -> [u64; n] {
  pick(bits[1], pick(bits[0], choice(3), choice(2)), pick(bits[0], choice(1), choice(0)))
}

pub inline fn is_zero(plane: Plane) -> Bool {
  var words: u8 = 0
  for k in 0..word_count {
    words |= if plane[k] != 0 { u8(1) << k } else { 0 }
  }

  words == 0
}

// Turns a number for each slot into planes. Each word makes a 64-by-64 matrix of bits, which is
// transposed by swapping its bytes, and then the bits in each.
pub inline fn to_planes(number: fn(Slot) -> u64, edit planes: Planes) {
  for first in 0..8 {
    var block = [zeros; 8]
    for i in 0..8 {
      block[i] = plane_of(k => number(word_count * (first + 8 * i) + k))
    }

    transpose_block(edit block, 8, low_bytes)
    for i in 0..8 { planes[first + 8 * i] = block[i] }
  }

  transpose_bits(edit planes)
}

// The same, with one copy of the code for all its callers.
pub simd fn column_to_planes(numbers: [u64], edit planes: Planes) {
  require numbers.size >= plane_size

  to_planes(slot => numbers[slot], edit planes)
}

// The same, for numbers below 256.
pub inline fn bytes_to_planes(byte: fn(Slot) -> u64) -> [Plane; 8] {
  var block = [zeros; 8]
  for i in 0..64 {
    block[i % 8] = either(block[i % 8], plane_of(k => byte(word_count * i + k) <<% (i / 8 * 8)))
  }

  transpose_block(edit block, 1, low_bits)
  block
}

// Turns planes back into a number for each slot. It uses them up.
pub inline fn from_planes(edit planes: Planes, visit: fn(Slot, u64)) {
  transpose_bits(edit planes)
  for first in 0..8 {
    var block = [zeros; 8]
    for i in 0..8 { block[i] = planes[first + 8 * i] }
    transpose_block(edit block, 8, low_bytes)
    for i in 0..8 {
      for k in 0..word_count { visit(word_count * (first + 8 * i) + k, block[i][k]) }
    }
  }
}

// The lower half of each run of two, four and eight bits or bytes.
const low_bits: [u64; 3] = [0x5555_5555_5555_5555, 0x3333_3333_3333_3333, 0x0f0f_0f0f_0f0f_0f0f]
const low_bytes: [u64; 3] = [0x00ff_00ff_00ff_00ff, 0x0000_ffff_0000_ffff, 0x0000_0000_ffff_ffff]

simd fn transpose_bits(edit planes: Planes) {
  for first in 0..64 by 8 {
    var block = [zeros; 8]
    for i in 0..8 { block[i] = planes[first + i] }
    transpose_block(edit block, 1, low_bits)
    for i in 0..8 { planes[first + i] = block[i] }
  }
}

// Transposes an eight-by-eight matrix whose items are `width` bits wide.
inline fn transpose_block(edit block: [Plane; 8], width: Size, low_halves: [u64; 3]) {
  require 1 <= width <= 8

  for level in 0..3 {
    (distance, mask) = (1 << level, low_halves[level])
    for i in 0..8 {
      if i & distance != 0 { continue }
      (a, b) = (block[i], block[i | distance])
      block[i] = plane_of(k => (a[k] & mask) | ((b[k] <<% (width * distance)) & ~mask))
      block[i | distance] = plane_of(k => ((a[k] >> (width * distance)) & mask) | (b[k] & ~mask))
    }
  }
}
