// A plane is a vector with one bit for each of 512 slots, so one instruction works on them all.
// The logic here also works on several planes that are laid end to end.

part proofs/transposing

pub const plane_size = 512
const word_count = plane_size / 64

pub type Slot = Int where 0 <= it < plane_size

// A slot's bit is in word `slot % 8`, at `slot / 8`. That's where `to_planes` puts it.
pub type Plane = [u64; word_count]

// A 64-bit number for each slot. The first of the planes has all the lowest bits.
pub type Planes = [Plane; 64]

pub const zeros: Plane = [0; word_count]
pub const ones: Plane = [~u64(0); word_count]

// Says whether a slot's bit is set. In planes that are laid end to end, the slots' numbers run on.
pub spec fn is_set(words: [u64], slot: Int) -> Bool {
  opaque
  word = word_count * (slot / plane_size) + slot % word_count
  0 <= slot and word < words.size and has_bit(words[word], slot % plane_size / word_count)
}

// Returns a slot's number, from planes that each have one of its bits, with the lowest first.
pub spec fn number_in<n>(planes: [[u64; n]], slot: Int) -> u64 {
  opaque

  claim every bit in 0..64 {
    has_bit(result, bit) == (bit < planes.size and is_set(planes[bit], slot))
  }

  claim planes.size >= 64 or result < 1 << planes.size

  if planes.size == 0 { return 0 }
  (number_in(planes[1..], slot) <<% 1) | u64(Int(is_set(planes[0], slot)))
}

pub spec fn two_bits<n>(planes: [[u64; n]; 2], slot: Int) -> Int {
  Int(is_set(planes[0], slot)) + 2 * Int(is_set(planes[1], slot))
}

pub proof fn same_bits(a: u64, b: u64) {
  require every bit in 0..64 { has_bit(a, bit) == has_bit(b, bit) }
  claim a == b by bits
}

pub spec fn low_part(number: u64, bits: Int) -> u64 {
  if 0 <= bits < 64 { number & ((u64(1) << bits) - 1) } else { number }
}

pub inline fn vector_of<n>(word: fn(Size) -> u64) -> [u64; n] {
  var vector = [u64(0); n]
  for k in 0..n { vector[k] = word(k) }
  vector
}

pub inline fn plane_of(word: fn(Size) -> u64) -> Plane { vector_of(word) }

pub inline fn both<n>(a: [u64; n], b: [u64; n]) -> [u64; n] {
  claim every slot: Int {
    is_set(result, slot) == (is_set(a, slot) and is_set(b, slot))
  }

  vector_of(k => a[k] & b[k])
}

pub inline fn either<n>(a: [u64; n], b: [u64; n]) -> [u64; n] {
  claim every slot: Int { is_set(result, slot) == (is_set(a, slot) or is_set(b, slot)) }

  vector_of(k => a[k] | b[k])
}

pub inline fn differing<n>(a: [u64; n], b: [u64; n]) -> [u64; n] {
  claim every slot: Int { is_set(result, slot) == (is_set(a, slot) != is_set(b, slot)) }

  vector_of(k => a[k] ^ b[k])
}

pub inline fn without<n>(a: [u64; n], b: [u64; n]) -> [u64; n] {
  claim every slot: Int {
    is_set(result, slot) == (is_set(a, slot) and not is_set(b, slot))
  }

  vector_of(k => a[k] & ~b[k])
}

pub inline fn opposite(plane: Plane) -> Plane {
  claim every slot in 0..plane_size { is_set(result, slot) != is_set(plane, slot) }

  vector_of(k => ~plane[k])
}

// Takes each bit from `if_set` or `if_clear`, as that bit of `choice` says.
pub inline fn pick<n>(choice: [u64; n], if_set: [u64; n], if_clear: [u64; n]) -> [u64; n] {
  claim every slot: Int {
    is_set(result, slot)
      == if is_set(choice, slot) { is_set(if_set, slot) } else { is_set(if_clear, slot) }
  }

  vector_of(k => (choice[k] & if_set[k]) | (~choice[k] & if_clear[k]))
}

// Takes each bit from the one of four that a two-bit number picks. Its low bit comes first.
pub inline fn one_of_four<n>(bits: [[u64; n]; 2], choice: fn(Size) -> [u64; n]) -> [u64; n] {
  pick(bits[1], pick(bits[0], choice(3), choice(2)), pick(bits[0], choice(1), choice(0)))
}

pub inline fn is_zero(plane: Plane) -> Bool {
  claim result == (plane == zeros)

  var words: u8 = 0
  for k in 0..word_count {
    words |= if plane[k] != 0 { u8(1) << k } else { 0 }
  }

  words == 0
}

// Says whether these planes have this number in this slot.
pub spec fn holds_number(planes: Planes, slot: Int, number: u64) -> Bool {
  opaque
  every bit in 0..64 { is_set(planes[bit], slot) == has_bit(number, bit) }
}

// Turns a number for each slot into planes. Each word makes a 64-by-64 matrix of bits, which is
// transposed by swapping its bytes, and then the bits in each.
pub simd fn to_planes(numbers: [u64], edit planes: Planes) {
  require numbers.size >= plane_size
  claim every slot in 0..plane_size { holds_number(planes, slot, numbers[slot]) }

  for first in 0..8 {
    var block = [zeros; 8]
    for i in 0..8 {
      invariant every j in 0..i { is_row_of(block[j], first + 8 * j, numbers) }

      block[i] = plane_of(k => numbers[word_count * (first + 8 * i) + k])
    }

    transpose_block(edit block, 8, low_bytes)

    for i in 0..8 {
      invariant every row in 0..64 {
        if row % 8 < first or (row % 8 == first and row / 8 < i) {
          has_bytes_of(planes[row], row, numbers)
        }
      }

      planes[first + 8 * i] = block[i]
    }
  }

  spec halfway = planes
  transpose_bits(edit planes)
  prove every slot in 0..plane_size { holds_number(planes, slot, numbers[slot]) } by {
    bytes_then_bits(numbers, halfway, planes, slot)
  }
}

// The same, for numbers below 256.
pub inline fn bytes_to_planes(bytes: [u64]) -> [Plane; 8] {
  require bytes.size >= plane_size
  claim every slot in 0..plane_size {
    every bit in 0..8 { is_set(result[bit], slot) == has_bit(bytes[slot], bit) }
  }

  var block = [zeros; 8]
  for i in 0..64 {
    invariant every j in 0..8 {
      every k in 0..8 {
        every bit in 0..64 {
          has_bit(block[j][k], bit)
            == (bit / 8 * 8 + j < i and has_bit(bytes[8 * (bit / 8 * 8 + j) + k], bit % 8))
        }
      }
    }

    block[i % 8] =
      either(block[i % 8], plane_of(k => (bytes[word_count * i + k] & 0xff) <<% (i / 8 * 8)))
  }

  transpose_block(edit block, 1, low_bits)
  block
}

// Turns planes back into a number for each slot. It uses them up.
pub simd fn from_planes(edit planes: Planes, edit numbers: [u64; plane_size]) {
  claim every slot in 0..plane_size { holds_number(old planes, slot, numbers[slot]) }

  transpose_bits(edit planes)
  for first in 0..8 {
    var block = [zeros; 8]
    for i in 0..8 { block[i] = planes[first + 8 * i] }
    spec rows = block
    transpose_block(edit block, 8, low_bytes)
    for i in 0..8 {
      invariant every slot in 0..plane_size {
        if slot / 8 % 8 < first or (slot / 8 % 8 == first and slot / 64 < i) {
          holds_number(old planes, slot, numbers[slot])
        }
      }

      for k in 0..word_count {
        invariant every slot in 0..plane_size {
          if slot / 8 % 8 < first
              or (slot / 8 % 8 == first and slot < word_count * (first + 8 * i) + k) {
            holds_number(old planes, slot, numbers[slot])
          }
        }

        proof bits_then_bytes(old planes, rows, block[i], first, i, k)
        numbers[word_count * (first + 8 * i) + k] = block[i][k]
      }
    }
  }
}

// The lower half of each run of two, four and eight bits or bytes.
const low_bits: [u64; 3] = [0x5555_5555_5555_5555, 0x3333_3333_3333_3333, 0x0f0f_0f0f_0f0f_0f0f]
const low_bytes: [u64; 3] = [0x00ff_00ff_00ff_00ff, 0x0000_ffff_0000_ffff, 0x0000_0000_ffff_ffff]

simd fn transpose_bits(edit planes: Planes) {
  claim every row in 0..64 { has_bits_transposed(planes[row], old planes, row) }

  for first in 0..64 by 8 {
    invariant every row in 0..first { has_bits_transposed(planes[row], old planes, row) }
    invariant every row in first..64 { planes[row] == (old planes)[row] }

    var block = [zeros; 8]
    for i in 0..8 { block[i] = planes[first + i] }
    transpose_block(edit block, 1, low_bits)
    for i in 0..8 { planes[first + i] = block[i] }
  }
}

// Transposes an eight-by-eight matrix whose items are `width` bits wide.
inline fn transpose_block(edit block: [Plane; 8], width: Size, low_halves: [u64; 3]) {
  require 1 <= width <= 8
  claim if width == 1 and low_halves == low_bits {
    every i in 0..8 { is_column_of_bits(block[i], i, old block) }
  } by bits

  claim if width == 8 and low_halves == low_bytes {
    every i in 0..8 { is_column_of_bytes(block[i], i, old block) }
  } by bits

  for level in 0..3 {
    (distance, mask) = (1 << level, low_halves[level])
    for i in 0..8 {
      if i & distance != 0 { continue }
      (a, b) = (block[i], block[i | distance])
      block[i] = plane_of(k => (a[k] & mask) | ((b[k] <<% (width * distance)) & ~mask))
      block[i | distance] = plane_of(k => ((a[k] >> (width * distance)) & mask) | (b[k] & ~mask))
    }
  }
}
