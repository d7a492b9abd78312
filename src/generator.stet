// Makes the same worlds as Exercise.generate, 512 at a time.
//
// Each slot has a random stream, and they all try for a world together. A slot whose try has no
// token carries on with its stream, and the others are given the next worlds to make. So worlds
// come out a little out of order, each with its number.
import masks { bitmask_x16, clear_first_set_bit, first_set_bit }
import ./batch { Batch, group_size, is_fair_world, unpacked }
import ./drafts { is_draft, rotated }
import ./exercise { Exercise }
import ./floods
import ./lane_masks { lane_count }
import ./planes { Planes, holds_number, from_planes, ones, plane_size, to_planes, zeros }
import ./rows { put_row, row_of, row_size }
import ./streams { Streams }
import ./world { Squares, beside, edge, is_in }

part proofs/generating

type Column = [u64; plane_size]

const row_count = plane_size / row_size

// Corridors' streams are started this many at a time.
const spare_count = 2 * group_size

pub type Generator {
  streams: [Streams; row_count] = [Streams.new(); row_count],
  numbers: Column = [0; plane_size],
  walls: Column = [0; plane_size],
  tokens: Column = [0; plane_size],  // A slot that has any has finished its world.
  robots: Column = [0; plane_size],
  wall_planes: Planes = [zeros; 64],  // These three are only for the floods to work in.
  reached: Planes = [zeros; 64],
  squares: Column = [0; plane_size],
  spares: [Streams; spare_count / row_size] = [Streams.new(); spare_count / row_size],
  first_spare: Size = spare_count,  // It's the stream for `next_number`.
  first_unread: Size = plane_size,
  pub readonly exercise: Exercise,
  seed: u64,
  next_number: u64,
  end: u64,
  worlds_left: Int,
}
  claim every slot in @first_unread..plane_size {
    @tokens[slot] == 0 or is_fair_world(@exercise, @walls[slot], @tokens[slot], @robots[slot])
  }

  claim every method { @exercise == old @exercise }

// Returns a generator of the worlds whose numbers are in first..end.
pub fn Generator.new(exercise: Exercise, seed: u64, first: Int, end: Int) -> Generator {
  require 0 <= first <= end
  claim result.exercise == exercise

  var generator = Generator {
    exercise,
    seed,
    next_number: u64(first) + plane_size,
    end: u64(end),
    worlds_left: end - first,
  }

  for slot in 0..plane_size { generator.numbers[slot] = u64(first) + u64(slot) }
  streams.start_in_order(edit generator.streams, seed, u64(first))
  generator
}

// Adds worlds until the batch is full, or there are no more.
pub simd fn Generator.fill(edit self, edit batch: Batch) {
  // Every world has a token, has none out of reach, and keeps its exercise's promise.
  claim if (old batch).is_fair(@exercise) { batch.is_fair(@exercise) }

  while not batch.is_full() and @worlds_left > 0 {
    if @first_unread == plane_size {
      @try_for_worlds()
      @first_unread = 0
    }

    before = batch.size
    if @exercise == :corridor { @add_one_by_one(edit batch) } else { @add_together(edit batch) }
    @worlds_left -= batch.size - before
    @first_unread += group_size
  }
}

simd fn Generator.try_for_worlds(edit self) {
  proved require @first_unread == plane_size
  claim @is_finished()

  match @exercise {
    :corridor => @draw(:corridor)
    :room => @draw(:room)
    :cave => {
      @draw(:cave)
      @finish_caves()
    }
    :wild => {
      @draw(:wild)
      @finish_wild_worlds()
    }
  }
}

spec fn Generator.is_finished(self) -> Bool {
  every slot in 0..plane_size {
    @tokens[slot] == 0 or is_fair_world(@exercise, @walls[slot], @tokens[slot], @robots[slot])
  }
}

spec fn Generator.is_drafted(self, exercise: Exercise) -> Bool {
  @first_unread == plane_size and every slot in 0..plane_size {
    is_draft(exercise, @walls[slot], @tokens[slot], @robots[slot])
  }
}

// The slots that have finished a world first start the streams for their next, but a corridor's has
// already been given one. The exercise is passed in so that each gets its own copy of the loop.
inline fn Generator.draw(edit self, exercise: Exercise) {
  proved require @first_unread == plane_size
  claim @is_drafted(exercise)

  for row in 0..row_count {
    at = row * row_size
    var current = copy @streams[row]
    tokens = row_of(k => @tokens[at + k])
    if exercise != :corridor {
      current.restart(@seed, row_of(k => @numbers[at + k]), k => tokens[k] != 0)
    }

    tried = drafts.for_exercise(exercise, edit current)
    @streams[row] = current
    put_row(edit @walls, at, tried.walls)
    put_row(edit @tokens, at, tried.tokens)
    put_row(edit @robots, at, tried.robots)
  }
}

// Keeps the walls that are joined to the edge, and the tokens that are beside them or on it.
simd fn Generator.finish_caves(edit self) {
  proved require @exercise == :cave and @is_drafted(:cave)
  claim @is_finished()

  floods.remove_islands(edit @walls)
  for square in 0..64 {
    @reached[square] = if square == 0 { ones } else { zeros }
  }

  prove every slot in 0..plane_size { holds_number(@reached, slot, rotated(1, @robots[slot])) } by {
    all_start_at_top_left(@reached, slot)
  }

  spec joined = @walls
  @find_reachable_squares()
  for slot in 0..plane_size {
    @tokens[slot] &= @squares[slot] & (edge | beside(@walls[slot]))
    proof cave_is_fair(
      (old @walls)[slot],
      @walls[slot],
      @tokens[slot],
      @robots[slot],
      @squares[slot],
    )
  }
}

simd fn Generator.finish_wild_worlds(edit self) {
  proved require @exercise == :wild and @is_drafted(:wild)
  claim @is_finished()

  for slot in 0..plane_size { @squares[slot] = rotated(1, @robots[slot]) }
  to_planes(@squares, edit @reached)
  @find_reachable_squares()
  for slot in 0..plane_size {
    invariant every done in 0..slot {
      @tokens[done] == 0 or is_fair_world(:wild, @walls[done], @tokens[done], @robots[done])
    }

    @tokens[slot] &= @squares[slot]
    proof wild_world_is_fair(@walls[slot], @tokens[slot], @robots[slot], @squares[slot])
  }
}

// Sets each slot's `squares`, from its robot's own square in `reached`.
inline fn Generator.find_reachable_squares(edit self) {
  proved require @first_unread == plane_size
  proved require every slot in 0..plane_size {
    holds_number(@reached, slot, rotated(1, @robots[slot]))
  }

  claim every slot in 0..plane_size { can_reach(@walls[slot], @robots[slot], @squares[slot]) }

  to_planes(@walls, edit @wall_planes)
  floods.spread_walks(edit @reached, @wall_planes)
  spec found = @reached
  from_planes(edit @reached, edit @squares)
  prove every slot in 0..plane_size { can_reach(@walls[slot], @robots[slot], @squares[slot]) } by {
    flood_is_reachable(
      old @reached,
      @wall_planes,
      found,
      slot,
      @walls[slot],
      @robots[slot],
      @squares[slot],
    )
  }
}

// Copies a group of slots to the end of the batch, and then fills the gaps from the last of them.
// The slots that had a world are given the next numbers.
inline fn Generator.add_together(edit self, edit batch: Batch) {
  require batch.size < lane_count, @first_unread + group_size <= plane_size
  claim if (old batch).is_fair(@exercise) { batch.is_fair(@exercise) }

  (from, to) = (@first_unread, batch.size)
  var finished: u64 = 0
  for at in 0..group_size by row_size {
    invariant every i in 0..64 {
      if has_bit(finished, i) { i < at }
    }

    invariant batch.are_fair_past_end(@exercise, finished)

    (tokens, numbers) = (row_of(k => @tokens[from + at + k]), row_of(k => @numbers[from + at + k]))
    put_row(edit batch.walls, to + at, row_of(k => @walls[from + at + k]))
    put_row(edit batch.tokens, to + at, tokens)
    put_row(edit batch.robots, to + at, row_of(k => @robots[from + at + k]))
    put_row(edit batch.numbers, to + at, numbers)

    free = u64(bitmask_x16(k => tokens[k] != 0))
    wanted = u64(bitmask_x16(k => numbers[k] < @end))
    proof bits_are_added(finished, free, wanted, at)
    finished |= (free & wanted) << at
    first = @next_number
    @next_number += u64(free.count_ones())
    next = row_of(k => first + u64((free & ((u64(1) << k) - 1)).count_ones()))
    put_row(edit @numbers, from + at, row_of(k => if tokens[k] != 0 {
      next[k]
    } else {
      numbers[k]
    }))
  }

  batch.add_marked(finished)
}

// Only about one try in five makes a corridor. So it's quicker to copy just the slots that did, and
// hand each of them its next stream.
inline fn Generator.add_one_by_one(edit self, edit batch: Batch) {
  require batch.size < lane_count, @first_unread + group_size <= plane_size
  claim if (old batch).is_fair(@exercise) { batch.is_fair(@exercise) }

  from = @first_unread
  var free: u64 = 0
  for at in 0..group_size by row_size {
    tokens = row_of(k => @tokens[from + at + k])
    in_row = u64(bitmask_x16(k => tokens[k] != 0))
    free |= in_row << at
  }

  if @first_spare + free.count_ones() > spare_count {
    streams.start_in_order(edit @spares, @seed, @next_number)
    @first_spare = 0
  }

  var size = batch.size, spare = @first_spare, number = @next_number
  while free != 0 {
    invariant every i in 0..64 {
      if has_bit(free, i) { @tokens[from + i] != 0 }
    }

    slot = from + first_set_bit(free)
    batch.walls[size] = @walls[slot]
    batch.tokens[size] = @tokens[slot]
    batch.robots[size] = @robots[slot]
    batch.numbers[size] = @numbers[slot]
    size += Int(@numbers[slot] < @end)
    @numbers[slot] = number
    @streams[slot / row_size].copy_one(slot % row_size, @spares[spare / row_size], spare % row_size)
    spare += 1
    number += 1
    free = clear_first_set_bit(free)
  }

  (batch.size, @first_spare, @next_number) = (size, spare, number)
}
