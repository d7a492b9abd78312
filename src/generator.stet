// Makes the same worlds as Exercise.generate, 512 at a time.
//
// Each slot has a random stream, and they all try for a world together. A slot whose try has no
// token carries on with its stream, and the others are given the next worlds to make. So worlds
// come out a little out of order, each with its number.
import masks { bitmask_x16 }
import ./batch { Batch, group_size, packed_robot }
import ./exercise { Exercise }
import ./floods
import ./lane_masks { lane_count }
import ./planes { Planes, ones, from_planes, plane_size, zeros, to_planes }
import ./rows { Row, row_of, row_size }
import ./streams { Streams }
import ./world { Direction, Squares, beside, east_column, edge, west_column }

type Column = [u64; plane_size]

const north_row: Squares = 0xff
const south_row: Squares = 0xff << 56

const row_count = plane_size / row_size

pub type Generator {
  streams: [Streams; row_count] = [Streams.new(); row_count],
  numbers: Column = [0; plane_size],
  walls: Column = [0; plane_size],
  tokens: Column = [1; plane_size],  // A slot that has any is due to start on a new world.
  robots: Column = [0; plane_size],
  wall_planes: Planes = [zeros; 64],  // These two are only for the floods to work in.
  reached: Planes = [zeros; 64],
  first_unread: Size = plane_size,
  exercise: Exercise,
  seed: u64,
  next_number: u64,
  end: u64,
  worlds_left: Int,
}

// Returns a generator of the worlds whose numbers are in first..end.
pub fn Generator.new(exercise: Exercise, seed: u64, first: Int, end: Int) -> Generator {
  require 0 <= first <= end

  var generator = Generator {
    exercise,
    seed,
    next_number: u64(first) + plane_size,
    end: u64(end),
    worlds_left: end - first,
  }

  for slot in 0..plane_size { generator.numbers[slot] = u64(first) + u64(slot) }
  generator
}

// Adds worlds until the batch is full, or there are no more.
pub simd fn Generator.fill(edit self, edit batch: Batch) {
  while not batch.is_full() and @worlds_left > 0 {
    if @first_unread == plane_size {
      @try_for_worlds()
      @first_unread = 0
    }

    @add_finished(edit batch)
  }
}

simd fn Generator.try_for_worlds(edit self) {
  match @exercise {
    :corridor => @draw(corridors)
    :room => @draw(rooms)
    :cave => {
      @draw(caves)
      @finish_caves()
    }
    :wild => {
      @draw(wild_worlds)
      @finish_wild_worlds()
    }
  }
}

data Drafts { walls: Row, tokens: Row, robots: Row }

// `drafts_from` has to draw the same numbers as Exercise.generate, in the same order.
inline fn Generator.draw(edit self, drafts_from: fn(edit Streams) -> Drafts) {
  for row in 0..row_count {
    at = row * row_size
    var streams = copy @streams[row]
    tokens = row_of(k => @tokens[at + k])
    streams.restart(@seed, row_of(k => @numbers[at + k]), k => tokens[k] != 0)
    drafts = drafts_from(edit streams)
    @streams[row] = streams
    for k in 0..row_size { @walls[at + k] = drafts.walls[k] }
    for k in 0..row_size { @tokens[at + k] = drafts.tokens[k] }
    for k in 0..row_size { @robots[at + k] = drafts.robots[k] }
  }
}

inline fn rooms(edit streams: Streams) -> Drafts {
  starts = streams.bits(6)
  robots = packed_robots(starts, streams.bits(2))
  Drafts { walls: [0; row_size], tokens: scattered(edit streams), robots }
}

inline fn caves(edit streams: Streams) -> Drafts {
  starts = [u64(0); row_size]
  walls = walls_around(starts, edit streams)
  robots = packed_robots(starts, [u64(Int(Direction.east)); row_size])
  Drafts { walls, tokens: scattered(edit streams), robots }
}

inline fn wild_worlds(edit streams: Streams) -> Drafts {
  starts = streams.bits(6)
  walls = walls_around(starts, edit streams)
  robots = packed_robots(starts, streams.bits(2))
  Drafts { walls, tokens: scattered(edit streams), robots }
}

inline fn corridors(edit streams: Streams) -> Drafts {
  starts = streams.bits(6)
  walls = walls_around(starts, edit streams)
  facing = streams.bits(2)
  lengths = streams.bits(3)

  // A move rotates a mask by `stride`, and mustn't come back in on the far side. The line of sight
  // grows by one square, then two and then four.
  here = row_of(k => rotated(1, starts[k]))
  stride = row_of(k => by_direction(facing[k], 56, 1, 8, 63))
  far_side = row_of(k => by_direction(facing[k], south_row, west_column, north_row, east_column))
  open = row_of(k => ~walls[k] & ~far_side[k])
  two_open = row_of(k => open[k] & rotated(open[k], stride[k]))
  four_open = row_of(k => two_open[k] & rotated(two_open[k], stride[k] *% 2))
  var seen = row_of(k => here[k] | (open[k] & rotated(here[k], stride[k])))
  seen = row_of(k => seen[k] | (two_open[k] & rotated(seen[k], stride[k] *% 2)))
  seen = row_of(k => seen[k] | (four_open[k] & rotated(seen[k], stride[k] *% 4)))
  far_end = row_of(k => seen[k] & rotated(here[k], stride[k] *% lengths[k]))

  // A corridor that's too short is dropped before any tokens are drawn.
  before = streams
  tokens = scattered(edit streams)
  streams.replace_where(k => far_end[k] == 0, before)
  Drafts {
    walls,
    tokens: row_of(k => if far_end[k] == 0 { 0 } else { tokens[k] & seen[k] }),
    robots: packed_robots(starts, facing),
  }
}

inline fn packed_robots(starts: Row, facing: Row) -> Row {
  row_of(k => packed_robot(starts[k], facing[k]))
}

inline fn walls_around(starts: Row, edit streams: Streams) -> Row {
  walls = scattered(edit streams)
  row_of(k => walls[k] & ~rotated(1, starts[k]))
}

inline fn by_direction(facing: u64, north: u64, east: u64, south: u64, west: u64) -> u64 {
  vertical = if facing > 1 { south } else { north }
  horizontal = if facing > 1 { west } else { east }
  if facing & 1 == 0 { vertical } else { horizontal }
}

inline fn rotated(squares: Squares, places: u64) -> Squares {
  squares.rotate_left(Int(places % 64))
}

// Like the plain `scattered`, but it draws for the most halvings, and then drops the spare draws.
inline fn scattered(edit streams: Streams) -> Row {
  var squares = streams.next()
  halvings = streams.bits(2)
  var ahead = copy streams
  for count in u64(0)..3 {
    half = ahead.next()
    squares = row_of(k => if halvings[k] > count { squares[k] & half[k] } else { squares[k] })
    streams.replace_where(k => halvings[k] > count, ahead)
  }

  squares
}

// Keeps the walls that are joined to the edge, and the tokens that are beside them or on it.
simd fn Generator.finish_caves(edit self) {
  for at in 0..plane_size by floods.worlds_at_once {
    floods.remove_islands(edit @walls[at..at + floods.worlds_at_once])
  }

  for square in 0..64 {
    @reached[square] = if square == 0 { ones } else { zeros }
  }

  @keep_reachable_tokens(walls => edge | beside(walls))
}

simd fn Generator.finish_wild_worlds(edit self) {
  to_planes(slot => rotated(1, @robots[slot]), edit @reached)
  @keep_reachable_tokens(_ => ~u64(0))
}

// Each robot's own square has to be in `reached`.
inline fn Generator.keep_reachable_tokens(edit self, token_places: fn(Squares) -> Squares) {
  to_planes(slot => @walls[slot], edit @wall_planes)
  floods.spread_walks(edit @reached, @wall_planes)
  from_planes(
    edit @reached,
    (slot, squares) => @tokens[slot] &= squares & token_places(@walls[slot]),
  )
}

// Copies a group of slots to the end of the batch, and then fills the gaps from the last of them.
// The slots that had a world are given the next numbers.
inline fn Generator.add_finished(edit self, edit batch: Batch) {
  require batch.size < lane_count, @first_unread + group_size <= plane_size

  (from, to) = (@first_unread, batch.size)
  var finished: u64 = 0
  for at in 0..group_size by row_size {
    (tokens, numbers) = (row_of(k => @tokens[from + at + k]), row_of(k => @numbers[from + at + k]))
    for k in 0..row_size { batch.walls[to + at + k] = @walls[from + at + k] }
    for k in 0..row_size { batch.tokens[to + at + k] = tokens[k] }
    for k in 0..row_size { batch.robots[to + at + k] = @robots[from + at + k] }
    for k in 0..row_size { batch.numbers[to + at + k] = numbers[k] }

    free = u64(bitmask_x16(k => tokens[k] != 0))
    finished |= (free & u64(bitmask_x16(k => numbers[k] < @end))) << at
    next = row_of(k => @next_number +% u64((free & ((u64(1) << k) - 1)).count_ones()))
    renumbered = row_of(k => if tokens[k] != 0 { next[k] } else { numbers[k] })
    for k in 0..row_size { @numbers[from + at + k] = renumbered[k] }
    @next_number += u64(free.count_ones())
  }

  count = finished.count_ones()
  var gaps = ~finished, last = if count == group_size { 0 } else { finished >> count << count }
  while last != 0 {
    batch.copy_world(to + last.trailing_zeros(), to + gaps.trailing_zeros())
    last &= last - 1
    gaps &= gaps -% 1
  }

  batch.size += count
  @worlds_left -= count
  @first_unread += group_size
}
