// A number for each lane, such as the steps that it has taken.
import ./lane_masks { Lane, Lanes, has_lane, lane_count, no_lanes }
import ./planes { both, differing, either, is_set, low_part, number_in, pick }

part proofs/adding

// The numbers are in binary, with a plane for each bit and the lowest first.
pub type Counter { pub readonly bits: List<Lanes> }
  claim @bits.size < 63
  claim every method { @bits.size == old @bits.size }

pub spec fn Counter.at(self, lane: Int) -> u64 { number_in(@bits, lane) }

pub fn Counter.new(width: Size) -> Counter {
  require width < 63
  claim result.bits.size == width

  Counter { bits: List.filled(width, no_lanes) }
}

pub inline fn Counter.clear(edit self) {
  claim every lane in 0..lane_count { @at(lane) == 0 } by {
    lane_masks.no_lane_is_set()
    planes.same_bits(@at(lane), 0)
  }

  for edit plane in @bits { plane = no_lanes }
}

pub fn Counter.get(self, lane: Lane) -> Int {
  claim result == @at(lane)

  var number = 0
  for i, plane in @bits {
    invariant number == low_part(@at(lane), i)

    proof one_more_bit(@at(lane), i)
    number += Int(has_lane(plane, lane)) << i
  }

  proof fits_in_bits(@at(lane), @bits.size)
  number
}

// Adds each lane's own amount. The sums have to fit in `width` bits, and in the counter.
pub inline fn Counter.add<n>(edit self, amounts: [Lanes; n], width: Size) {
  require n <= @bits.size, width <= @bits.size
  claim every lane in 0..lane_count {
    sum = (old self).at(lane) + number_in(amounts, lane)
    if sum < 1 << width { @at(lane) == sum }
  }

  var carry = no_lanes
  prove every lane in 0..lane_count {
    is_added_up_to(0, @bits, carry, old @bits, amounts, lane)
  } by {
    nothing_added(@bits, amounts, lane)
  }

  for i in 0..n {
    invariant every lane in 0..lane_count {
      is_added_up_to(i, @bits, carry, old @bits, amounts, lane)
    }

    spec (bits, carried) = (@bits, carry)
    changed = differing(amounts[i], carry)
    carry = pick(changed, @bits[i], carry)
    @bits[i] = differing(@bits[i], changed)
    prove every lane in 0..lane_count {
      is_added_up_to(i + 1, @bits, carry, old @bits, amounts, lane)
    } by {
      adds_one_bit(i, bits, carried, @bits, carry, old @bits, amounts, lane)
    }
  }

  for i in n..max(n, width) {
    invariant every lane in 0..lane_count {
      is_added_up_to(i, @bits, carry, old @bits, amounts, lane)
    }

    spec (bits, carried) = (@bits, carry)
    plane = copy @bits[i]
    @bits[i] = differing(plane, carry)
    carry = both(plane, carry)
    prove every lane in 0..lane_count {
      is_added_up_to(i + 1, @bits, carry, old @bits, amounts, lane)
    } by {
      adds_one_bit(i, bits, carried, @bits, carry, old @bits, amounts, lane)
    }
  }

  prove every lane in 0..lane_count {
    if (old self).at(lane) + number_in(amounts, lane) < 1 << width {
      @at(lane) == (old self).at(lane) + number_in(amounts, lane)
    }
  } by {
    all_added(max(n, width), width, @bits, carry, old @bits, amounts, lane)
  }
}

// The limit has to fit in the counter.
pub inline fn Counter.above(self, limit: u32) -> Lanes {
  claim every lane in 0..lane_count {
    if limit < 1 << @bits.size { is_set(result, lane) == (@at(lane) > limit) }
  }

  var lanes = no_lanes, rest = limit
  for _i, plane in @bits {
    invariant u64(rest) == u64(limit) >> _i

    lanes = if rest & 1 == 1 { both(lanes, plane) } else { either(lanes, plane) }
    prove every lane in 0..lane_count {
      is_set(lanes, lane) == is_above(@at(lane), limit, _i + 1)
    } by {
      compares_one_bit(@at(lane), limit, _i)
    }

    rest >>= 1
  }

  prove every lane in 0..lane_count {
    if limit < 1 << @bits.size { is_set(lanes, lane) == (@at(lane) > limit) }
  } by {
    fits_in_bits(@at(lane), @bits.size)
    fits_in_bits(limit, @bits.size)
  }

  lanes
}
