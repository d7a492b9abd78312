// Worlds that are waiting to be run, laid out in columns so that vector code can fill them.
import ./lane_masks { lane_count }
import ./world { Direction, World }

// The generator adds this many worlds at a time, so a batch has room to overflow by as much.
pub const group_size = 64

pub type Column = [u64; lane_count + group_size]

pub data Batch {
  walls: Column = [0; lane_count + group_size],
  tokens: Column = [0; lane_count + group_size],
  robots: Column = [0; lane_count + group_size],  // as `packed_robot` returns them
  numbers: Column = [0; lane_count + group_size],
  size: Size = 0,
}

// The low six bits are the robot's square, and the next two are its direction.
pub inline fn packed_robot(start: u64, facing: u64) -> u64 { start | (facing <<% 6) }

pub inline fn Batch.is_full(self) -> Bool { @size >= lane_count }

pub fn Batch.world(self, at: Size) -> World {
  World {
    walls: @walls[at],
    tokens: @tokens[at],
    start: Int(@robots[at] % 64),
    facing: Direction.all[Int(@robots[at] / 64)],
  }
}

pub fn Batch.push(edit self, world: World) {
  @walls[@size] = world.walls
  @tokens[@size] = world.tokens
  @robots[@size] = packed_robot(u64(world.start), u64(Int(world.facing)))
  @size += 1
}

pub inline fn Batch.push_from(edit self, other: Batch, at: Size) {
  @walls[@size] = other.walls[at]
  @tokens[@size] = other.tokens[at]
  @robots[@size] = other.robots[at]
  @numbers[@size] = other.numbers[at]
  @size += 1
}

pub inline fn Batch.copy_world(edit self, from: Size, to: Size) {
  @walls[to] = @walls[from]
  @tokens[to] = @tokens[from]
  @robots[to] = @robots[from]
  @numbers[to] = @numbers[from]
}

// Drops the first `lane_count` worlds, and keeps any overflow.
pub fn Batch.keep_overflow(edit self) {
  @size = max(@size - lane_count, 0)
  @walls.copy_items(lane_count, 0, group_size)
  @tokens.copy_items(lane_count, 0, group_size)
  @robots.copy_items(lane_count, 0, group_size)
  @numbers.copy_items(lane_count, 0, group_size)
}
