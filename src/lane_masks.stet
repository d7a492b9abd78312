// Sets of SIMD lanes. A row of 64 bytes is one AVX-512 vector, or two of AVX2's.
import masks { Lane64 }

pub const lane_count = 64

pub type Lane = Lane64

// A set of lanes, with a bit for each.
pub type Lanes = u64

// A byte for each lane.
pub type ByteRow = [u8; lane_count]

pub inline fn only_lane(lane: Lane) -> Lanes { u64(1) << lane }

pub inline fn has_lane(lanes: Lanes, lane: Lane) -> Bool { lanes & only_lane(lane) != 0 }

pub inline fn with_lane(lanes: Lanes, lane: Lane, is_in: Bool) -> Lanes {
  (lanes & ~only_lane(lane)) | (u64(Int(is_in)) << lane)
}

pub inline fn each_lane(lanes: Lanes, visit: fn(Lane)) {
  var rest = lanes
  while rest != 0 {
    visit(rest.trailing_zeros())
    rest &= rest - 1
  }
}
