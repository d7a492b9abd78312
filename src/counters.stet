// A 32-bit counter for each lane, for the steps or the rounds that it has left.
import masks { bitmask_x64 }
import ./lane_masks { ByteRow, Lane, Lanes, has_lane, lane_count }

// A lane's count is its `ready` plus its `reserve`. Counting down only touches the row of bytes,
// which is a quarter of the work, and that's topped up when a lane's byte runs dry.
pub type Counters { ready: ByteRow, reserve: [u32; lane_count], with_reserve: Lanes }

const max_ready: u32 = 255

pub fn Counters.new() -> Counters {
  Counters { ready: [0; lane_count], reserve: [0; lane_count], with_reserve: 0 }
}

pub inline fn Counters.get(self, lane: Lane) -> u32 { @reserve[lane] + @ready[lane] }

pub inline fn Counters.set(edit self, lanes: Lanes, count: u32) {
  ready = u8(min(count, max_ready))
  reserve = count - ready
  for k in 0..lane_count {
    @ready[k] = if has_lane(lanes, k) { ready } else { @ready[k] }
  }

  for k in 0..lane_count {
    @reserve[k] = if has_lane(lanes, k) { reserve } else { @reserve[k] }
  }

  @with_reserve = if reserve > 0 { @with_reserve | lanes } else { @with_reserve & ~lanes }
}

// Takes one from each of these lanes' counts, and returns the lanes that had one to give.
pub inline fn Counters.count_down(edit self, lanes: Lanes) -> Lanes {
  dry = lanes & bitmask_x64(k => @ready[k] == 0)
  able = (lanes & ~dry) | (dry & @with_reserve)
  if dry & @with_reserve != 0 { @top_up() }
  for k in 0..lane_count {
    @ready[k] = if has_lane(able, k) { @ready[k] -% 1 } else { @ready[k] }
  }

  able
}

simd fn Counters.top_up(edit self) {
  for k in 0..lane_count {
    count = @get(k)
    ready = min(count, max_ready)
    @ready[k] = u8(ready)
    @reserve[k] = count - ready
  }

  @with_reserve = bitmask_x64(k => @reserve[k] != 0)
}
