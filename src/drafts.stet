// One try at a world from each of a row of streams. Each exercise's function has to draw the same
// numbers as Exercise.generate, in the same order.
import ./batch { packed_robot }
import ./rows { Row, row_of, row_size }
import ./streams { Streams }
import ./world { Direction, Squares, east_column, west_column }

// A try has failed if it has no tokens. Caves and wild worlds still need their floods.
pub data Drafts { walls: Row, tokens: Row, robots: Row }

const north_row: Squares = 0xff
const south_row: Squares = 0xff << 56

pub inline fn rooms(edit streams: Streams) -> Drafts {
  starts = streams.bits(6)
  robots = packed_robots(starts, streams.bits(2))
  Drafts { walls: [0; row_size], tokens: scattered(edit streams), robots }
}

pub inline fn caves(edit streams: Streams) -> Drafts {
  starts = [u64(0); row_size]
  walls = walls_around(starts, edit streams)
  robots = packed_robots(starts, [u64(Int(Direction.east)); row_size])
  Drafts { walls, tokens: scattered(edit streams), robots }
}

pub inline fn wild_worlds(edit streams: Streams) -> Drafts {
  starts = streams.bits(6)
  walls = walls_around(starts, edit streams)
  robots = packed_robots(starts, streams.bits(2))
  Drafts { walls, tokens: scattered(edit streams), robots }
}

pub inline fn corridors(edit streams: Streams) -> Drafts {
  starts = streams.bits(6)
  walls = walls_around(starts, edit streams)
  facing = streams.bits(2)
  lengths = streams.bits(3)

  // A move rotates a mask by `stride`, and mustn't come back in on the far side. The line of sight
  // grows by one square, then two and then four.
  here = row_of(k => rotated(1, starts[k]))
  stride = row_of(k => by_direction(facing[k], 56, 1, 8, 63))
  far_side = row_of(k => by_direction(facing[k], south_row, west_column, north_row, east_column))
  open = row_of(k => ~walls[k] & ~far_side[k])
  two_open = row_of(k => open[k] & rotated(open[k], stride[k]))
  four_open = row_of(k => two_open[k] & rotated(two_open[k], stride[k] *% 2))
  var seen = row_of(k => here[k] | (open[k] & rotated(here[k], stride[k])))
  seen = row_of(k => seen[k] | (two_open[k] & rotated(seen[k], stride[k] *% 2)))
  seen = row_of(k => seen[k] | (four_open[k] & rotated(seen[k], stride[k] *% 4)))
  far_end = row_of(k => seen[k] & rotated(here[k], stride[k] *% lengths[k]))

  // A corridor that's too short is dropped before any tokens are drawn.
  before = streams
  tokens = scattered(edit streams)
  streams.replace_where(k => far_end[k] == 0, before)
  Drafts {
    walls,
    tokens: row_of(k => if far_end[k] == 0 { 0 } else { tokens[k] & seen[k] }),
    robots: packed_robots(starts, facing),
  }
}

inline fn packed_robots(starts: Row, facing: Row) -> Row {
  row_of(k => packed_robot(starts[k], facing[k]))
}

inline fn walls_around(starts: Row, edit streams: Streams) -> Row {
  walls = scattered(edit streams)
  row_of(k => walls[k] & ~rotated(1, starts[k]))
}

inline fn by_direction(facing: u64, north: u64, east: u64, south: u64, west: u64) -> u64 {
  vertical = if facing > 1 { south } else { north }
  horizontal = if facing > 1 { west } else { east }
  if facing & 1 == 0 { vertical } else { horizontal }
}

pub inline fn rotated(squares: Squares, places: u64) -> Squares {
  squares.rotate_left(Int(places % 64))
}

// Like the plain `scattered`, but it draws for the most halvings, and then drops the spare draws.
inline fn scattered(edit streams: Streams) -> Row {
  var squares = streams.next()
  halvings = streams.bits(2)
  var ahead = copy streams
  for count in u64(0)..3 {
    half = ahead.next()
    squares = row_of(k => if halvings[k] > count { squares[k] & half[k] } else { squares[k] })
    streams.replace_where(k => halvings[k] > count, ahead)
  }

  squares
}
