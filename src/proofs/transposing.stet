// Why swapping bytes and then bits transposes a 64-by-64 matrix. A row of it is a plane.
part of planes

spec fn is_column_of_bits(plane: Plane, i: Int, block: [Plane; 8]) -> Bool {
  0 <= i < 8 and every k in 0..8 {
    every bit in 0..64 {
      has_bit(plane[k], bit) == has_bit(block[bit % 8][k], bit / 8 * 8 + i)
    }
  }
}

spec fn is_column_of_bytes(plane: Plane, i: Int, block: [Plane; 8]) -> Bool {
  0 <= i < 8 and every k in 0..8 {
    every bit in 0..64 {
      has_bit(plane[k], bit) == has_bit(block[bit / 8][k], 8 * i + bit % 8)
    }
  }
}

spec fn is_row_of(plane: Plane, row: Int, numbers: [u64]) -> Bool {
  0 <= row < 64
    and numbers.size >= plane_size
    and every k in 0..8 { plane[k] == numbers[8 * row + k] }
}

// The row is as it should be once the bytes have been swapped.
spec fn has_bytes_of(plane: Plane, row: Int, numbers: [u64]) -> Bool {
  opaque
  0 <= row < 64 and numbers.size >= plane_size and every k in 0..8 {
    every bit in 0..64 {
      has_bit(plane[k], bit)
        == has_bit(numbers[8 * (row % 8 + bit / 8 * 8) + k], row / 8 * 8 + bit % 8)
    }
  }
}

spec fn has_bits_transposed(plane: Plane, before: Planes, row: Int) -> Bool {
  opaque
  0 <= row < 64 and every k in 0..8 {
    every bit in 0..64 {
      has_bit(plane[k], bit) == has_bit(before[row / 8 * 8 + bit % 8][k], bit / 8 * 8 + row % 8)
    }
  }
}

proof fn bytes_then_bits(numbers: [u64], halfway: Planes, planes: Planes, slot: Int) {
  require 0 <= slot < plane_size, numbers.size >= plane_size
  require every row in 0..64 { has_bytes_of(halfway[row], row, numbers) }
  require every row in 0..64 { has_bits_transposed(planes[row], halfway, row) }
  claim holds_number(planes, slot, numbers[slot])

  prove every bit in 0..64 { is_set(planes[bit], slot) == has_bit(numbers[slot], bit) } by {
    row = bit / 8 * 8 + slot / 8 % 8
    at = slot / 8 / 8 * 8 + bit % 8
    prove is_set(planes[bit], slot) == has_bit(halfway[row][slot % 8], at)
  }
}

proof fn bits_then_bytes(
  planes: Planes,
  rows: [Plane; 8],
  plane: Plane,
  first: Int,
  i: Int,
  k: Int,
) {
  require 0 <= first < 8, 0 <= k < 8, is_column_of_bytes(plane, i, rows)
  require every j in 0..8 { has_bits_transposed(rows[j], planes, first + 8 * j) }
  claim holds_number(planes, 8 * (first + 8 * i) + k, plane[k])

  slot = 8 * (first + 8 * i) + k
  prove every bit in 0..64 { is_set(planes[bit], slot) == has_bit(plane[k], bit) } by {
    at = 8 * i + bit % 8
    prove has_bit(plane[k], bit) == has_bit(rows[bit / 8][k], at)
  }
}
