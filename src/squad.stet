// 512 robots, each in its own world and its own one-bit SIMD lane. An action takes a mask, and
// leaves the other lanes as they were.
//
// Color the grid like a chessboard, and every move changes a robot's color. A squad only attends
// to the robots on one color at a time, which halves the squares that it has to look through.
import ./batch { Batch }
import ./lane_masks { SquadIndex, lane_at }
import ./planes {
  Plane, Planes, ones, both, bytes_to_planes, differing, either, zeros, opposite, pick, one_of_four,
  to_planes, without,
}
import ./world { side }

// It's (row + column) % 2.
pub type Color = Int where 0 <= it < 2

// Each of these is a number in binary, with the lowest bit first. Directions go as in Direction.
pub data Robots {
  column: [Plane; 3] = [zeros; 3],
  row: [Plane; 3] = [zeros; 3],
  facing: [Plane; 2] = [zeros; 2],
}

pub type Squad {
  walls: Planes = [zeros; 64],
  tokens: Planes = [zeros; 64],
  with_tokens_on: [Plane; 2] = [zeros; 2],  // by color
  pub readonly robots: Robots = Robots {},
}

pub fn Squad.new() -> Squad { Squad {} }

// Loads this squad's share of a batch. If it has no walls, `find_walls` has to be told so too.
pub simd fn Squad.load(edit self, batch: Batch, index: SquadIndex, has_walls: Bool) {
  if has_walls { to_planes(batch.walls[lane_at(index, 0)..], edit @walls) }

  to_planes(batch.tokens[lane_at(index, 0)..], edit @tokens)
  bits = bytes_to_planes(batch.robots[lane_at(index, 0)..])
  @robots = Robots {
    column: [bits[0], bits[1], bits[2]],
    row: [bits[3], bits[4], bits[5]],
    facing: [bits[6], bits[7]],
  }

  for color in 0..2 {
    var any = zeros
    for i in 0..32 { any = either(any, @tokens[square_of(color, i / 4, i % 4)]) }
    @with_tokens_on[color] = any
  }
}

pub inline fn Squad.on_second_color(self) -> Plane { differing(@robots.row[0], @robots.column[0]) }

pub inline fn Squad.with_tokens_left(self) -> Plane {
  either(@with_tokens_on[0], @with_tokens_on[1])
}

// A row has four pairs of squares, and each pair has one square of each color.
inline fn square_of(color: Color, row: Size, pair: Size) -> Size {
  require row < side, pair < 4

  side * row + 2 * pair + ((row & 1) ^ color)
}

// Returns the lanes that have a token under the robot, and those that have one anywhere else. Like
// `find_walls`, it only means anything for the robots on this color.
pub inline fn Squad.find_tokens(self, color: Color) -> (Plane, Plane) {
  (rows, pairs) = (@robots.in_each_row(), @robots.in_each_pair())
  var in_row = [zeros; 4], elsewhere = @with_tokens_on[1 - color]
  for row in 0..side {
    var any = zeros
    for pair in 0..4 {
      tokens = copy @tokens[square_of(color, row, pair)]
      any = either(any, tokens)
      in_row[pair] = if row == 0 { tokens } else { pick(rows[row], tokens, in_row[pair]) }
    }

    elsewhere = either(elsewhere, without(any, rows[row]))
  }

  for pair in 0..4 {
    elsewhere = either(elsewhere, without(in_row[pair], pairs[pair]))
  }

  (one_of(pairs, pair => in_row[pair]), elsewhere)
}

// Returns the lanes that have a wall ahead, to the right, behind and to the left.
pub inline fn Squad.find_walls(self, color: Color, has_walls: Bool) -> [Plane; 4] {
  by_direction = if has_walls { @walls_by_direction(1 - color) } else { @robots.at_edges() }
  var walls = [zeros; 4]
  for turns in 0..4 {
    walls[turns] = one_of_four(@robots.facing, way => by_direction[(way + turns) % 4])
  }

  walls
}

// `color` is that of the squares beside the robots. Beyond an edge, every lane has a wall.
inline fn Squad.walls_by_direction(self, color: Color) -> [Plane; 4] {
  (rows, pairs) = (@robots.in_each_row(), @robots.in_each_pair())
  var in_row = [ones; 1 + 4 + 1], north = rows[0], south = rows[side - 1]
  for row in 0..side {
    in_column = one_of(pairs, pair => @walls[square_of(color, row, pair)])
    if row + 1 < side { north = pick(rows[row + 1], in_column, north) }
    if row > 0 { south = pick(rows[row - 1], in_column, south) }
    for pair in 0..4 {
      walls = copy @walls[square_of(color, row, pair)]
      in_row[1 + pair] = if row == 0 { walls } else { pick(rows[row], walls, in_row[1 + pair]) }
    }
  }

  // One of the squares to the east and west is in the robot's own pair.
  is_east_in_pair = @robots.column[0]
  partner = one_of(pairs, pair => in_row[1 + pair])
  east = pick(is_east_in_pair, one_of(pairs, pair => in_row[2 + pair]), partner)
  west = pick(is_east_in_pair, partner, one_of(pairs, pair => in_row[pair]))
  [north, east, south, west]
}

inline fn Robots.at_edges(self) -> [Plane; 4] {
  [equal_to(@row, 0), equal_to(@column, side - 1), equal_to(@row, side - 1), equal_to(@column, 0)]
}

// The lanes' robots have to be on this color.
pub inline fn Squad.take_tokens(edit self, color: Color, lanes: Plane) {
  (rows, pairs) = (@robots.in_each_row(), @robots.in_each_pair())
  var any = [zeros; 4]
  for pair in 0..4 {
    taking = both(lanes, pairs[pair])
    for row in 0..side {
      square = square_of(color, row, pair)
      left = without(@tokens[square], both(taking, rows[row]))
      any[pair] = either(any[pair], left)
      @tokens[square] = left
    }
  }

  @with_tokens_on[color] = either(either(any[0], any[1]), either(any[2], any[3]))
}

// Turns each robot right by its own number of quarter turns, and then moves those in `moving`. One
// that goes through a wall or an edge is no longer anywhere in particular.
pub inline fn Squad.turn_and_move(edit self, turns: [Plane; 2], moving: Plane) {
  is_across = differing(@robots.facing[0], turns[0])
  carry = both(@robots.facing[0], turns[0])
  is_south_or_west = differing(differing(@robots.facing[1], turns[1]), carry)
  is_north_or_west = opposite(differing(is_across, is_south_or_west))
  @robots.facing[0] = is_across
  @robots.facing[1] = is_south_or_west
  step(edit @robots.column, both(moving, is_across), is_north_or_west)
  step(edit @robots.row, without(moving, is_across), is_north_or_west)
}

// Adds one to the numbers in these lanes, or takes one away.
inline fn step(edit bits: [Plane; 3], lanes: Plane, is_downward: Plane) {
  var carry = lanes
  for i in 0..3 {
    before = copy bits[i]
    bits[i] = differing(before, carry)
    carry = both(carry, differing(before, is_downward))
  }
}

pub inline fn Robots.differing_from(self, other: Robots) -> Plane {
  var lanes = zeros
  for i in 0..3 {
    lanes = either(lanes, differing(@column[i], other.column[i]))
  }

  for i in 0..3 { lanes = either(lanes, differing(@row[i], other.row[i])) }
  for i in 0..2 {
    lanes = either(lanes, differing(@facing[i], other.facing[i]))
  }

  lanes
}

// Each lane has to be in just one of the choices, and takes its bit from that one's plane.
inline fn one_of(choices: [Plane; 4], plane: fn(Size) -> Plane) -> Plane {
  var chosen = plane(0)
  for i in 1..4 { chosen = pick(choices[i], plane(i), chosen) }
  chosen
}

inline fn Robots.in_each_row(self) -> [Plane; side] {
  var rows = [zeros; side]
  for row in 0..side { rows[row] = equal_to(@row, row) }
  rows
}

inline fn Robots.in_each_pair(self) -> [Plane; 4] {
  var pairs = [zeros; 4]
  for pair in 0..4 { pairs[pair] = equal_to([@column[1], @column[2]], pair) }
  pairs
}

inline fn equal_to<n>(bits: [Plane; n], number: Size) -> Plane {
  var lanes = if number & 1 == 1 { bits[0] } else { opposite(bits[0]) }
  for i in 1..n {
    lanes = if (number >> i) & 1 == 1 { both(lanes, bits[i]) } else { without(lanes, bits[i]) }
  }

  lanes
}
