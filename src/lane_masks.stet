// Sets of a fleet's lanes. A mask is a plane for each squad, end to end.
import ./planes { Plane, Slot, both, is_set, plane_of, plane_size, vector_of }

part proofs/counting

// With more than one, the processor can work on a squad while it waits for another, and a rule's
// jumps and lookups serve more worlds.
pub const squad_count = 2
pub const lane_count = squad_count * plane_size

pub type SquadIndex = Int where 0 <= it < squad_count
pub type Lane = Int where 0 <= it < lane_count

const plane_words = plane_size / 64
pub const word_count = lane_count / 64

pub type Lanes = [u64; word_count]

pub const no_lanes: Lanes = [0; word_count]
pub const all_lanes: Lanes = [~u64(0); word_count]

pub inline fn lane_at(squad: SquadIndex, slot: Slot) -> Lane { plane_size * squad + slot }

// This is where `to_planes` puts a lane.
inline fn lane_in(word: Size, bit: Size) -> Size {
  plane_size * (word / plane_words) + plane_words * bit + word % plane_words
}

pub inline fn plane_in(lanes: Lanes, squad: SquadIndex) -> Plane {
  claim every slot in 0..plane_size {
    is_set(result, slot) == is_set(lanes, plane_size * squad + slot)
  }

  plane_of(k => lanes[plane_words * squad + k])
}

pub inline fn put_plane(edit lanes: Lanes, squad: SquadIndex, plane: Plane) {
  claim every lane in 0..lane_count {
    is_set(lanes, lane)
      == if lane / plane_size == squad {
        is_set(plane, lane % plane_size)
      } else {
        is_set(old lanes, lane)
      }
  }

  for k in 0..plane_words { lanes[plane_words * squad + k] = plane[k] }
}

pub inline fn lanes_of(plane: fn(SquadIndex) -> Plane) -> Lanes { joined(plane(0), plane(1)) }

inline fn joined(first: Plane, second: Plane) -> Lanes {
  claim every lane in 0..lane_count {
    is_set(result, lane)
      == is_set(if lane / plane_size == 0 { first } else { second }, lane % plane_size)
  }

  var lanes = no_lanes
  put_plane(edit lanes, 0, first)
  put_plane(edit lanes, 1, second)
  lanes
}

pub inline fn is_empty(lanes: Lanes) -> Bool {
  claim if result { lanes == no_lanes }

  var any = planes.zeros
  for squad in 0..squad_count { any = planes.either(any, plane_in(lanes, squad)) }
  planes.is_zero(any)
}

pub inline fn has_lane(lanes: Lanes, lane: Lane) -> Bool {
  claim result == is_set(lanes, lane)

  word = plane_words * (lane / plane_size) + lane % plane_words
  (lanes[word] >> (lane % plane_size / plane_words)) & 1 == 1
}

pub inline fn count_lanes(lanes: Lanes) -> Size {
  claim result == count_below(lanes, lane_count)
  claim result > 0 or lanes == no_lanes

  counts: Lanes = vector_of(k => u64(lanes[k].count_ones()))
  var count: u64 = 0
  for k in 0..word_count {
    invariant count == count_by_words(lanes, k, lane_count)
    invariant count > 0 or every done in 0..k { lanes[done] == 0 }

    proof counts_one_more_word(lanes, k)
    count += counts[k]
  }

  proof words_hold_each_lane_once(lanes, lane_count)
  Int(count)
}

pub spec fn count_below(lanes: Lanes, end: Int) -> Int {
  opaque
  if end <= 0 { 0 } else { count_below(lanes, end - 1) + Int(is_set(lanes, end - 1)) }
}

// Hands out each of some lanes once.
pub type LaneQueue { pub readonly waiting: Lanes, word: Size = 0 }
  claim @word <= word_count and every done in 0..@word { @waiting[done] == 0 }

pub inline fn LaneQueue.of(lanes: Lanes) -> LaneQueue {
  claim result.waiting == lanes

  LaneQueue { waiting: lanes }
}

pub inline fn LaneQueue.next(edit self) -> Lane? {
  claim if result is some(lane) {
    is_without(@waiting, old @waiting, lane)
  } else {
    @waiting == no_lanes and old @waiting == no_lanes
  }

  while @word < word_count {
    rest = @waiting[@word]
    if rest != 0 {
      @waiting[@word] = rest & (rest - 1)
      proof clears_one_lane(@waiting, old @waiting, @word)
      return lane_in(@word, rest.trailing_zeros())
    }

    @word += 1
  }

  none
}

// Says whether this lane has been taken out, and no other.
pub spec fn is_without(after: Lanes, before: Lanes, gone: Int) -> Bool {
  is_set(before, gone) and every lane in 0..lane_count {
    is_set(after, lane) == (is_set(before, lane) and lane != gone)
  }
}

// Returns the lanes below `count` whose numbers are at most the limit.
pub inline fn lanes_at_most(count: Size, number: fn(Lane) -> u64, limit: u64) -> Lanes {
  both(
    lanes_below(count),
    lanes_of(squad => {
      var plane = planes.zeros
      for bit in 0..min(count.ceil_div(plane_words), 64) {
        numbers = plane_of(k => number(lane_at(squad, plane_words * bit + k)))
        plane = plane_of(k => plane[k] | (if numbers[k] <= limit { u64(1) << bit } else { 0 }))
      }

      plane
    }),
  )
}

pub fn lanes_below(count: Size) -> Lanes {
  claim every lane in 0..lane_count { is_set(result, lane) == (lane < count) }

  var lanes = all_lanes
  if count >= lane_count { return lanes }

  for word in 0..word_count {
    invariant every done in 0..word {
      every bit in 0..64 { has_bit(lanes[done], bit) == (lane_in(done, bit) < count) }
    }

    bits = max(count - lane_in(word, 0), 0).ceil_div(plane_words)
    if bits < 64 { lanes[word] = (u64(1) << bits) - 1 }
  }

  lanes
}

pub proof fn no_lane_is_set() {
  claim every lane in 0..lane_count { not is_set(no_lanes, lane) and is_set(all_lanes, lane) }
}
