// Why adding and comparing a bit at a time gives each lane's sum and order.
part of counters

proof fn one_more_bit(number: u64, i: Int) {
  require 0 <= i < 63
  claim low_part(number, i + 1) == low_part(number, i) + (Int(has_bit(number, i)) << i) by bits
}

pub proof fn fits_in_bits(number: u64, width: Int) {
  require 0 <= width < 63, number < 1 << width
  claim low_part(number, width) == number
  claim every bit in width..64 { not has_bit(number, bit) }
}

spec fn carries(a: u64, b: u64, bit: Int) -> Bool { has_bit((a +% b) ^ a ^ b, bit) }

spec fn is_added_up_to(
  done: Int,
  bits: [Lanes],
  carry: Lanes,
  before: [Lanes],
  amounts: [Lanes],
  lane: Int,
) -> Bool {
  opaque
  (a, b) = (number_in(before, lane), number_in(amounts, lane))
  is_set(carry, lane) == carries(a, b, done) and every bit, plane in bits {
    is_set(plane, lane) == has_bit(if bit < done { a +% b } else { a }, bit)
  }
}

proof fn nothing_added(bits: [Lanes], amounts: [Lanes], lane: Int) {
  require 0 <= lane < lane_count, bits.size < 63
  claim is_added_up_to(0, bits, no_lanes, bits, amounts, lane)
}

proof fn full_adder(a: u64, b: u64, i: Int) {
  require 0 <= i < 63
  claim not carries(a, b, 0) by bits
  claim has_bit(a +% b, i) == (has_bit(a, i) != (has_bit(b, i) != carries(a, b, i))) by bits
  claim carries(a, b, i + 1)
    == if has_bit(b, i) != carries(a, b, i) { has_bit(a, i) } else { carries(a, b, i) } by bits
}

proof fn adds_one_bit(
  i: Int,
  bits: [Lanes],
  carry: Lanes,
  next_bits: [Lanes],
  next_carry: Lanes,
  before: [Lanes],
  amounts: [Lanes],
  lane: Int,
) {
  require 0 <= i < bits.size < 63,
    next_bits.size == bits.size,
    is_added_up_to(i, bits, carry, before, amounts, lane)
  require every other in 0..bits.size { other == i or next_bits[other] == bits[other] }

  spec is_changed = (i < amounts.size and is_set(amounts[i], lane)) != is_set(carry, lane)

  require is_set(next_bits[i], lane) == (is_set(bits[i], lane) != is_changed)
  require is_set(next_carry, lane)
    == if is_changed { is_set(bits[i], lane) } else { is_set(carry, lane) }

  claim is_added_up_to(i + 1, next_bits, next_carry, before, amounts, lane)

  full_adder(number_in(before, lane), number_in(amounts, lane), i)
  unfold is_added_up_to(i, bits, carry, before, amounts, lane)
}

proof fn all_added(
  done: Int,
  width: Int,
  bits: [Lanes],
  carry: Lanes,
  before: [Lanes],
  amounts: [Lanes],
  lane: Int,
) {
  spec (a, b) = (number_in(before, lane), number_in(amounts, lane))

  require 0 <= width <= done <= bits.size < 63,
    a + b < 1 << width,
    is_added_up_to(done, bits, carry, before, amounts, lane)

  claim number_in(bits, lane) == a + b

  prove a +% b == a + b
  fits_in_bits(a, width)
  fits_in_bits(a +% b, width)
  unfold is_added_up_to(done, bits, carry, before, amounts, lane)
  planes.same_bits(number_in(bits, lane), a +% b)
}

spec fn is_above(number: u64, limit: u64, bits: Int) -> Bool {
  low_part(number, bits) > low_part(limit, bits)
}

proof fn compares_one_bit(number: u64, limit: u64, i: Int) {
  require 0 <= i < 63
  claim is_above(number, limit, i + 1)
    == if has_bit(limit, i) {
      is_above(number, limit, i) and has_bit(number, i)
    } else {
      is_above(number, limit, i) or has_bit(number, i)
    } by bits
}
