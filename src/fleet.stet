// Sixty-four robots, each in its own world and its own SIMD lane. An action takes a mask, and
// leaves the other lanes as they were.
import masks { bitmask_x64 }
import ./lane_masks { ByteRow, Lane, Lanes, has_lane, lane_count, with_lane }
import ./program { Sensor }
import ./world { World, side }

// A world's bitmask is cut into its eight bytes, one for each row of the grid, and
// `grid[row][lane]` is one of those. So a lane is a byte wide, and a vector holds eight times as
// many worlds.
type Grids = [ByteRow; side]

// What takes one bit for each robot is kept as Lanes, so the whole fleet turns or senses in a few
// ordinary instructions. The arrays of four are in Direction's order.
pub type Fleet {
  open: Grids = [[0; lane_count]; side],  // the squares that aren't walls
  tokens: Grids = [[0; lane_count]; side],
  rows: ByteRow = [0; lane_count],
  columns: ByteRow = [0; lane_count],  // only the bit for the robot's column is set
  facing: [Lanes; 4] = [0; 4],
  blocked: [Lanes; 4] = [0; 4],
  on_token: Lanes = 0,
  with_tokens_left: Lanes = 0,
}

const north = 0
const east = 1
const south = 2
const west = 3

type QuarterTurns = Int where 0 <= it < 4

pub fn Fleet.new() -> Fleet { Fleet {} }

// Puts a world in a lane. Call `look_around` before that robot senses or acts.
pub inline fn Fleet.load(edit self, lane: Lane, world: World) {
  for row in 0..side {
    @open[row][lane] = u8.wrap(~world.walls >> (side * row))
    @tokens[row][lane] = u8.wrap(world.tokens >> (side * row))
  }

  @rows[lane] = u8(world.start / side)
  @columns[lane] = u8(1) << (world.start % side)
  for way in 0..4 {
    @facing[way] = with_lane(@facing[way], lane, Int(world.facing) == way)
  }

  @with_tokens_left = with_lane(@with_tokens_left, lane, world.tokens != 0)
}

// Works out what's around each robot. Nothing is open beyond an edge, since a row that's off the
// grid is never picked, and a column's bit is shifted out of its byte.
pub inline fn Fleet.look_around(edit self) {
  var above = [u8(0); lane_count], level = [u8(0); lane_count], below = [u8(0); lane_count]
  var tokens = [u8(0); lane_count]
  for row in 0..side {
    for k in 0..lane_count {
      above[k] = if @rows[k] == u8(row + 1) { @open[row][k] } else { above[k] }
      level[k] = if @rows[k] == u8(row) { @open[row][k] } else { level[k] }
      below[k] = if @rows[k] == u8.wrap(row - 1) { @open[row][k] } else { below[k] }
      tokens[k] = if @rows[k] == u8(row) { @tokens[row][k] } else { tokens[k] }
    }
  }

  @blocked[north] = bitmask_x64(k => above[k] & @columns[k] == 0)
  @blocked[east] = bitmask_x64(k => level[k] & (@columns[k] <<% 1) == 0)
  @blocked[south] = bitmask_x64(k => below[k] & @columns[k] == 0)
  @blocked[west] = bitmask_x64(k => level[k] & (@columns[k] >> 1) == 0)
  @on_token = bitmask_x64(k => tokens[k] & @columns[k] != 0)
}

// Returns the lanes where the sensor says yes.
pub inline fn Fleet.sense(self, sensor: Sensor) -> Lanes {
  match sensor {
    :wall_ahead => @walled_after(0)
    :wall_right => @walled_after(1)
    :wall_left => @walled_after(3)
    :token_here => @on_token
    :tokens_remain => @with_tokens_left
  }
}

// Returns the lanes whose robots would face a wall after turning right this far.
inline fn Fleet.walled_after(self, turns: QuarterTurns) -> Lanes {
  var walled: Lanes = 0
  for way in 0..4 { walled |= @facing[way] & @blocked[(way + turns) % 4] }
  walled
}

pub inline fn Fleet.turn_right(edit self, lanes: Lanes, turns: QuarterTurns) {
  before = @facing
  for way in 0..4 {
    @facing[way] = (before[way] & ~lanes) | (before[(way + 4 - turns) % 4] & lanes)
  }
}

// Returns the lanes that crashed. Those robots stay where they were.
pub inline fn Fleet.move(edit self, lanes: Lanes) -> Lanes {
  crashed = lanes & @walled_after(0)
  var going = copy @facing
  for way in 0..4 { going[way] &= lanes & ~crashed }
  for k in 0..lane_count {
    var row = @rows[k], column = @columns[k]
    row = if has_lane(going[north], k) { row -% 1 } else { row }
    row = if has_lane(going[south], k) { row +% 1 } else { row }
    column = if has_lane(going[east], k) { column <<% 1 } else { column }
    column = if has_lane(going[west], k) { column >> 1 } else { column }
    (@rows[k], @columns[k]) = (row, column)
  }

  @look_around()
  crashed
}

pub inline fn Fleet.take_tokens(edit self, lanes: Lanes) {
  if lanes & @on_token == 0 { return }

  var taken = [u8(0); lane_count], left = [u8(0); lane_count]
  for k in 0..lane_count {
    taken[k] = if has_lane(lanes, k) { @columns[k] } else { 0 }
  }

  for row in 0..side {
    for k in 0..lane_count {
      @tokens[row][k] &= if @rows[k] == u8(row) { ~taken[k] } else { 0xff }
      left[k] |= @tokens[row][k]
    }
  }

  @on_token &= ~lanes
  @with_tokens_left = bitmask_x64(k => left[k] != 0)
}
