// Makes the same worlds as Exercise.generate, 512 at a time.
//
// Each slot has a random stream, and they all try for a world together. A slot whose try has no
// token carries on with its stream, and the others are given the next worlds to make. So worlds
// come out a little out of order, each with its number.
import masks { bitmask_x16 }
import ./batch { Batch, group_size }
import ./drafts { Drafts, rotated }
import ./exercise { Exercise }
import ./floods
import ./lane_masks { lane_count }
import ./planes { Planes, from_planes, ones, plane_size, to_planes, zeros }
import ./rows { row_of, row_size }
import ./streams { Streams }
import ./world { Squares, beside, edge }

type Column = [u64; plane_size]

const row_count = plane_size / row_size

// Corridors' streams are started this many at a time.
const spare_count = 2 * group_size

pub type Generator {
  streams: [Streams; row_count] = [Streams.new(); row_count],
  numbers: Column = [0; plane_size],
  walls: Column = [0; plane_size],
  tokens: Column = [0; plane_size],  // A slot that has any has finished its world.
  robots: Column = [0; plane_size],
  wall_planes: Planes = [zeros; 64],  // These three are only for the floods to work in.
  reached: Planes = [zeros; 64],
  squares: Column = [0; plane_size],
  spares: [Streams; spare_count / row_size] = [Streams.new(); spare_count / row_size],
  first_spare: Size = spare_count,  // It's the stream for `next_number`.
  first_unread: Size = plane_size,
  exercise: Exercise,
  seed: u64,
  next_number: u64,
  end: u64,
  worlds_left: Int,
}

// Returns a generator of the worlds whose numbers are in first..end.
pub fn Generator.new(exercise: Exercise, seed: u64, first: Int, end: Int) -> Generator {
  require 0 <= first <= end

  var generator = Generator {
    exercise,
    seed,
    next_number: u64(first) + plane_size,
    end: u64(end),
    worlds_left: end - first,
  }

  for slot in 0..plane_size { generator.numbers[slot] = u64(first) + u64(slot) }
  streams.start_in_order(edit generator.streams, seed, u64(first))
  generator
}

// Adds worlds until the batch is full, or there are no more.
pub simd fn Generator.fill(edit self, edit batch: Batch) {
  while not batch.is_full() and @worlds_left > 0 {
    if @first_unread == plane_size {
      @try_for_worlds()
      @first_unread = 0
    }

    before = batch.size
    if @exercise == :corridor { @add_one_by_one(edit batch) } else { @add_together(edit batch) }
    @worlds_left -= batch.size - before
    @first_unread += group_size
  }
}

simd fn Generator.try_for_worlds(edit self) {
  match @exercise {
    :corridor => @draw(false, drafts.corridors)
    :room => @draw(true, drafts.rooms)
    :cave => {
      @draw(true, drafts.caves)
      @finish_caves()
    }
    :wild => {
      @draw(true, drafts.wild_worlds)
      @finish_wild_worlds()
    }
  }
}

// With `restarts`, the slots that have finished a world first start the streams for their next.
inline fn Generator.draw(edit self, restarts: Bool, drafts_from: fn(edit Streams) -> Drafts) {
  for row in 0..row_count {
    at = row * row_size
    var current = copy @streams[row]
    tokens = row_of(k => @tokens[at + k])
    if restarts {
      current.restart(@seed, row_of(k => @numbers[at + k]), k => tokens[k] != 0)
    }

    tried = drafts_from(edit current)
    @streams[row] = current
    for k in 0..row_size { @walls[at + k] = tried.walls[k] }
    for k in 0..row_size { @tokens[at + k] = tried.tokens[k] }
    for k in 0..row_size { @robots[at + k] = tried.robots[k] }
  }
}

// Keeps the walls that are joined to the edge, and the tokens that are beside them or on it.
simd fn Generator.finish_caves(edit self) {
  floods.remove_islands(edit @walls)
  for square in 0..64 {
    @reached[square] = if square == 0 { ones } else { zeros }
  }

  @keep_reachable_tokens(walls => edge | beside(walls))
}

simd fn Generator.finish_wild_worlds(edit self) {
  for slot in 0..plane_size { @squares[slot] = rotated(1, @robots[slot]) }
  to_planes(@squares, edit @reached)
  @keep_reachable_tokens(_ => ~u64(0))
}

// Each robot's own square has to be in `reached`.
inline fn Generator.keep_reachable_tokens(edit self, token_places: fn(Squares) -> Squares) {
  to_planes(@walls, edit @wall_planes)
  floods.spread_walks(edit @reached, @wall_planes)
  from_planes(edit @reached, edit @squares)
  for slot in 0..plane_size { @tokens[slot] &= @squares[slot] & token_places(@walls[slot]) }
}

// Copies a group of slots to the end of the batch, and then fills the gaps from the last of them.
// The slots that had a world are given the next numbers.
inline fn Generator.add_together(edit self, edit batch: Batch) {
  require batch.size < lane_count, @first_unread + group_size <= plane_size

  (from, to) = (@first_unread, batch.size)
  var finished: u64 = 0
  for at in 0..group_size by row_size {
    (tokens, numbers) = (row_of(k => @tokens[from + at + k]), row_of(k => @numbers[from + at + k]))
    for k in 0..row_size { batch.walls[to + at + k] = @walls[from + at + k] }
    for k in 0..row_size { batch.tokens[to + at + k] = tokens[k] }
    for k in 0..row_size { batch.robots[to + at + k] = @robots[from + at + k] }
    for k in 0..row_size { batch.numbers[to + at + k] = numbers[k] }

    free = u64(bitmask_x16(k => tokens[k] != 0))
    finished |= (free & u64(bitmask_x16(k => numbers[k] < @end))) << at
    first = @next_number
    @next_number += u64(free.count_ones())
    next = row_of(k => first + u64((free & ((u64(1) << k) - 1)).count_ones()))
    renumbered = row_of(k => if tokens[k] != 0 { next[k] } else { numbers[k] })
    for k in 0..row_size { @numbers[from + at + k] = renumbered[k] }
  }

  count = finished.count_ones()
  var gaps = ~finished, last = if count == group_size { 0 } else { finished >> count << count }
  while last != 0 and gaps != 0 {
    batch.copy_world(to + last.trailing_zeros(), to + gaps.trailing_zeros())
    last &= last - 1
    gaps &= gaps - 1
  }

  batch.size += count
}

// Only about one try in five makes a corridor. So it's quicker to copy just the slots that did, and
// hand each of them its next stream.
inline fn Generator.add_one_by_one(edit self, edit batch: Batch) {
  require batch.size < lane_count, @first_unread + group_size <= plane_size

  from = @first_unread
  var free: u64 = 0
  for at in 0..group_size by row_size {
    tokens = row_of(k => @tokens[from + at + k])
    free |= u64(bitmask_x16(k => tokens[k] != 0)) << at
  }

  if @first_spare + free.count_ones() > spare_count {
    streams.start_in_order(edit @spares, @seed, @next_number)
    @first_spare = 0
  }

  var size = batch.size, spare = @first_spare, number = @next_number
  while free != 0 {
    slot = from + free.trailing_zeros()
    batch.walls[size] = @walls[slot]
    batch.tokens[size] = @tokens[slot]
    batch.robots[size] = @robots[slot]
    batch.numbers[size] = @numbers[slot]
    size += Int(@numbers[slot] < @end)
    @numbers[slot] = number
    @streams[slot / row_size].copy_one(slot % row_size, @spares[spare / row_size], spare % row_size)
    spare += 1
    number += 1
    free &= free - 1
  }

  (batch.size, @first_spare, @next_number) = (size, spare, number)
}
