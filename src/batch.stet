// Worlds that are waiting to be run, laid out in columns so that vector code can fill them.
import masks { clear_first_set_bit, first_set_bit }
import ./exercise { Exercise }
import ./lane_masks { Lane, lane_count }
import ./world { Direction, World }

part proofs/filling_gaps

// The generator adds this many worlds at a time, so a batch has room to overflow by as much.
pub const group_size = 64

pub type Column = [u64; lane_count + group_size]

pub data Batch {
  walls: Column = [0; lane_count + group_size],
  tokens: Column = [0; lane_count + group_size],
  robots: Column = [0; lane_count + group_size],  // as `packed_robot` returns them
  numbers: Column = [0; lane_count + group_size],
  size: Size = 0,
}

// The low six bits are the robot's square, and the next two are its direction.
pub inline fn packed_robot(start: u64, facing: u64) -> u64 { start | (facing <<% 6) }

pub inline fn unpacked(walls: u64, tokens: u64, robot: u64) -> World {
  World { walls, tokens, start: Int(robot % 64), facing: Direction.all[Int(robot / 64 % 4)] }
}

pub spec fn is_fair_world(exercise: Exercise, walls: u64, tokens: u64, robot: u64) -> Bool {
  opaque
  exercise.is_kept_by(unpacked(walls, tokens, robot))
}

// Says whether every world in the batch keeps the exercise's promise.
pub spec fn Batch.is_fair(self, exercise: Exercise) -> Bool {
  @size <= lane_count + group_size and every at in 0..@size { @is_fair_at(exercise, at) }
}

pub spec fn Batch.world_in(self, lane: Int) -> World {
  at = lane.floor_mod(lane_count)
  unpacked(@walls[at], @tokens[at], @robots[at])
}

// Lists the worlds that a run would load, which leaves out any overflow.
pub spec fn Batch.worlds(self) -> [World] {
  opaque

  claim result.size == min(@size, lane_count)
  claim every lane, world in result { world == @world_in(lane) }

  range_list(0, min(@size, lane_count)).map(lane => @world_in(lane))
}

pub spec fn Batch.is_fair_at(self, exercise: Exercise, at: Int) -> Bool {
  0 <= at < lane_count + group_size
    and is_fair_world(exercise, @walls[at], @tokens[at], @robots[at])
}

pub inline fn Batch.is_full(self) -> Bool { @size >= lane_count }

pub fn Batch.world(self, at: Size) -> World { unpacked(@walls[at], @tokens[at], @robots[at]) }

pub fn Batch.push(edit self, world: World, number: Size) {
  claim @size == old @size + 1
  claim every lane in 0..min(@size, lane_count) {
    @world_in(lane) == if lane == old @size { world } else { (old self).world_in(lane) }
  }

  claim every exercise: Exercise {
    if (old self).is_fair(exercise) and exercise.is_kept_by(world) { @is_fair(exercise) }
  }

  @walls[@size] = world.walls
  @tokens[@size] = world.tokens
  @robots[@size] = packed_robot(u64(world.start), u64(Int(world.facing)))
  @numbers[@size] = u64(number)
  @size += 1
}

pub inline fn Batch.push_from(edit self, other: Batch, at: Lane) {
  claim @size == old @size + 1
  claim every lane in 0..min(@size, lane_count) {
    @world_in(lane)
      == if lane == old @size { other.world_in(at) } else { (old self).world_in(lane) }
  }

  claim every exercise: Exercise {
    if (old self).is_fair(exercise) and other.is_fair_at(exercise, at) { @is_fair(exercise) }
  }

  @walls[@size] = other.walls[at]
  @tokens[@size] = other.tokens[at]
  @robots[@size] = other.robots[at]
  @numbers[@size] = other.numbers[at]
  @size += 1
}

// Adds the worlds that have been written just past the end, if their bits are set. The gaps between
// them are filled from the last ones.
pub inline fn Batch.add_marked(edit self, marked: u64) {
  require @size < lane_count
  claim every exercise: Exercise {
    if (old self).is_fair(exercise) and (old self).are_fair_past_end(exercise, marked) {
      @is_fair(exercise)
    }
  }

  count = marked.count_ones()
  var gaps = ~marked, last = if count == group_size { 0 } else { marked >> count << count }
  proof as_many_gaps_as_last(marked, count)
  while last != 0 and gaps != 0 {
    invariant every exercise: Exercise {
      if (old self).is_fair(exercise) and (old self).are_fair_past_end(exercise, marked) {
        @is_fair(exercise) and @are_fair_past_end(exercise, ~gaps)
      }
    }

    proof one_gap_fewer(gaps, last, count)
    @copy_world(@size + first_set_bit(last), @size + first_set_bit(gaps))
    last = clear_first_set_bit(last)
    gaps = clear_first_set_bit(gaps)
  }

  proof no_gaps_left(gaps, count)
  @size += count
}

pub spec fn Batch.are_fair_past_end(self, exercise: Exercise, marked: u64) -> Bool {
  every at in @size..@size + group_size {
    if has_bit(marked, at - @size) { @is_fair_at(exercise, at) }
  }
}

inline fn Batch.copy_world(edit self, from: Size, to: Size) {
  @walls[to] = @walls[from]
  @tokens[to] = @tokens[from]
  @robots[to] = @robots[from]
  @numbers[to] = @numbers[from]
}

// Drops the first `lane_count` worlds, and keeps any overflow.
pub fn Batch.keep_overflow(edit self) {
  claim @size == max(old @size - lane_count, 0)
  claim every exercise: Exercise {
    if (old self).is_fair(exercise) { @is_fair(exercise) }
  }

  @size = max(@size - lane_count, 0)
  @walls.copy_items(lane_count, 0, group_size)
  @tokens.copy_items(lane_count, 0, group_size)
  @robots.copy_items(lane_count, 0, group_size)
  @numbers.copy_items(lane_count, 0, group_size)
}
