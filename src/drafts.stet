// One try at a world from each of a row of streams. Each exercise's function has to draw the same
// numbers as Exercise.generate, in the same order.
import ./batch { is_fair_world, packed_robot, unpacked }
import ./exercise { Exercise }
import ./rows { Row, row_of, row_size }
import ./streams { Streams }
import ./world {
  Direction, Squares, World, only, shifted, east_column, is_in, side, straight_ahead, west_column,
}

part proofs/drafting

// A try has failed if it has no tokens. Caves and wild worlds still need their floods.
pub data Drafts { walls: Row, tokens: Row, robots: Row }

const north_row: Squares = 0xff
const south_row: Squares = 0xff << 56

pub spec fn is_draft(exercise: Exercise, walls: Squares, tokens: Squares, robot: u64) -> Bool {
  match exercise {
    :corridor | :room => tokens == 0 or is_fair_world(exercise, walls, tokens, robot)
    :cave => robot == packed_robot(0, u64(Int(Direction.east))) and not is_in(walls, 0)
    :wild => not is_in(walls, robot % 64)
  }
}

pub spec fn Drafts.are_for(self, exercise: Exercise) -> Bool {
  every k in 0..row_size { is_draft(exercise, @walls[k], @tokens[k], @robots[k]) }
}

pub inline fn for_exercise(exercise: Exercise, edit streams: Streams) -> Drafts {
  claim result.are_for(exercise)

  match exercise {
    :corridor => corridors(edit streams)
    :room => rooms(edit streams)
    :cave => caves(edit streams)
    :wild => wild_worlds(edit streams)
  }
}

inline fn rooms(edit streams: Streams) -> Drafts {
  claim result.are_for(:room) by { every_room_is_fair() }

  starts = streams.bits(6)
  robots = packed_robots(starts, streams.bits(2))
  Drafts { walls: [0; row_size], tokens: scattered(edit streams), robots }
}

inline fn caves(edit streams: Streams) -> Drafts {
  claim result.are_for(:cave)

  starts = [u64(0); row_size]
  walls = walls_around(starts, edit streams)
  robots = packed_robots(starts, [u64(Int(Direction.east)); row_size])
  Drafts { walls, tokens: scattered(edit streams), robots }
}

inline fn wild_worlds(edit streams: Streams) -> Drafts {
  claim result.are_for(:wild)

  starts = streams.bits(6)
  walls = walls_around(starts, edit streams)
  robots = packed_robots(starts, streams.bits(2))
  Drafts { walls, tokens: scattered(edit streams), robots }
}

inline fn corridors(edit streams: Streams) -> Drafts {
  claim result.are_for(:corridor)

  starts = streams.bits(6)
  walls = walls_around(starts, edit streams)
  facing = streams.bits(2)
  lengths = streams.bits(3)
  here = row_of(k => rotated(1, starts[k]))
  seen = row_of(k => line_of_sight(walls[k], here[k], facing[k]))
  far_end = row_of(k => seen[k] & rotated(here[k], stride(facing[k]) *% lengths[k]))

  // A corridor that's too short is dropped before any tokens are drawn.
  before = streams
  tokens = scattered(edit streams)
  streams.replace_where(k => far_end[k] == 0, before)
  kept = row_of(k => if far_end[k] == 0 { 0 } else { tokens[k] & seen[k] })
  robots = packed_robots(starts, facing)
  prove every k in 0..row_size { is_draft(:corridor, walls[k], kept[k], robots[k]) } by {
    prove seen[k] == line_of_sight(walls[k], rotated(1, starts[k]), facing[k])
    prove kept[k] & ~seen[k] == 0
    corridor_is_fair(walls[k], kept[k], starts[k], facing[k])
  }

  Drafts { walls, tokens: kept, robots }
}

// A move rotates a mask by this many places.
inline fn stride(facing: u64) -> u64 { by_direction(facing, 56, 1, 8, 63) }

// A move mustn't come back in on the far side. The line grows by one square, then two and then
// four.
inline fn line_of_sight(walls: Squares, here: Squares, facing: u64) -> Squares {
  places = stride(facing)
  open = ~walls & ~by_direction(facing, south_row, west_column, north_row, east_column)
  two_open = open & rotated(open, places)
  four_open = two_open & rotated(two_open, places *% 2)
  var seen = here | (open & rotated(here, places))
  seen |= two_open & rotated(seen, places *% 2)
  seen | (four_open & rotated(seen, places *% 4))
}

inline fn packed_robots(starts: Row, facing: Row) -> Row {
  claim every k in 0..row_size { result[k] == packed_robot(starts[k], facing[k]) }

  row_of(k => packed_robot(starts[k], facing[k]))
}

inline fn walls_around(starts: Row, edit streams: Streams) -> Row {
  claim every k in 0..row_size { not is_in(result[k], starts[k] % 64) }

  walls = scattered(edit streams)
  row_of(k => walls[k] & ~rotated(1, starts[k]))
}

inline fn by_direction(facing: u64, north: u64, east: u64, south: u64, west: u64) -> u64 {
  vertical = if facing > 1 { south } else { north }
  horizontal = if facing > 1 { west } else { east }
  if facing & 1 == 0 { vertical } else { horizontal }
}

pub inline fn rotated(squares: Squares, places: u64) -> Squares {
  squares.rotate_left(Int(places % 64))
}

// Like the plain `scattered`, but it draws for the most halvings, and then drops the spare draws.
inline fn scattered(edit streams: Streams) -> Row {
  var squares = streams.next()
  halvings = streams.bits(2)
  var ahead = copy streams
  for count in u64(0)..3 {
    half = ahead.next()
    squares = row_of(k => if halvings[k] > count { squares[k] & half[k] } else { squares[k] })
    streams.replace_where(k => halvings[k] > count, ahead)
  }

  squares
}
