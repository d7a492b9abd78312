// 512 robots, each in its own world and its own one-bit SIMD lane. An action takes a mask, and
// leaves the other lanes as they were.
//
// Color the grid like a chessboard, and every move changes a robot's color. The fleet only attends
// to the robots on one color at a time, which halves the squares that it has to look through.
import ./batch { Batch }
import ./planes {
  Plane, Planes, all_lanes, both, bytes_to_planes, differing, either, no_lanes, opposite, pick,
  to_planes, without,
}
import ./world { side }

// It's (row + column) % 2.
pub type Color = Int where 0 <= it < 2

// Each of these is a number in binary, with the lowest bit first. Directions go as in Direction.
pub data Robots {
  column: [Plane; 3] = [no_lanes; 3],
  row: [Plane; 3] = [no_lanes; 3],
  facing: [Plane; 2] = [no_lanes; 2],
}

pub type Fleet {
  walls: Planes = [no_lanes; 64],
  tokens: Planes = [no_lanes; 64],
  with_tokens_on: [Plane; 2] = [no_lanes; 2],  // by color
  pub readonly robots: Robots = Robots {},
}

// What the robots on one color can see. It means nothing in the other lanes.
pub data View {
  walls: [Plane; 4] = [no_lanes; 4],  // ahead, right, behind and left
  token_here: Plane = no_lanes,
  token_elsewhere: Plane = no_lanes,
  other_token_on_color: Plane = no_lanes,
}

pub fn Fleet.new() -> Fleet { Fleet {} }

pub simd fn Fleet.load(edit self, batch: Batch) {
  to_planes(lane => batch.walls[lane], edit @walls)
  to_planes(lane => batch.tokens[lane], edit @tokens)
  bits = bytes_to_planes(lane => batch.robots[lane])
  @robots = Robots {
    column: [bits[0], bits[1], bits[2]],
    row: [bits[3], bits[4], bits[5]],
    facing: [bits[6], bits[7]],
  }

  for color in 0..2 {
    var any = no_lanes
    for i in 0..32 { any = either(any, @tokens[square_of(color, i / 4, i % 4)]) }
    @with_tokens_on[color] = any
  }
}

pub inline fn Fleet.on_second_color(self) -> Plane { differing(@robots.row[0], @robots.column[0]) }

pub inline fn Fleet.with_tokens_left(self) -> Plane {
  either(@with_tokens_on[0], @with_tokens_on[1])
}

// A row has four pairs of squares, and each pair has one square of each color.
inline fn square_of(color: Color, row: Size, pair: Size) -> Size {
  require row < side, pair < 4

  side * row + 2 * pair + ((row & 1) ^ color)
}

pub inline fn Fleet.look(self, color: Color) -> View {
  (token_here, other_token_on_color) = @find_tokens(color)
  View {
    walls: @find_walls(1 - color),
    token_here,
    token_elsewhere: either(other_token_on_color, @with_tokens_on[1 - color]),
    other_token_on_color,
  }
}

// Returns the lanes that have a token under the robot, and those that have another on this color.
inline fn Fleet.find_tokens(self, color: Color) -> (Plane, Plane) {
  (rows, pairs) = (@robots.in_each_row(), @robots.in_each_pair())
  var in_row = [no_lanes; 4], others = no_lanes
  for pair in 0..4 {
    in_row[pair] = @robots.for_row(row => @tokens[square_of(color, row, pair)])
    others = either(others, without(in_row[pair], pairs[pair]))
  }

  for row in 0..side {
    var any = no_lanes
    for pair in 0..4 { any = either(any, @tokens[square_of(color, row, pair)]) }
    others = pick(rows[row], others, either(others, any))
  }

  (@robots.for_pair(pair => in_row[pair]), others)
}

// `color` is that of the squares beside the robots. Beyond an edge, every lane has a wall.
inline fn Fleet.find_walls(self, color: Color) -> [Plane; 4] {
  var in_column = [all_lanes; side + 2], in_row = [all_lanes; 4 + 2]
  for row in 0..side {
    in_column[row + 1] = @robots.for_pair(pair => @walls[square_of(color, row, pair)])
  }

  for pair in 0..4 {
    in_row[pair + 1] = @robots.for_row(row => @walls[square_of(color, row, pair)])
  }

  // One of the squares to the east and west is in the robot's own pair.
  is_east_of_pair = @robots.column[0]
  partner = @robots.for_pair(pair => in_row[pair + 1])
  by_direction = [
    @robots.for_row(row => in_column[row]),
    pick(is_east_of_pair, @robots.for_pair(pair => in_row[pair + 2]), partner),
    @robots.for_row(row => in_column[row + 2]),
    pick(is_east_of_pair, partner, @robots.for_pair(pair => in_row[pair])),
  ]

  var walls = [no_lanes; 4]
  for turns in 0..4 {
    walls[turns] = one_of_four(@robots.facing, way => by_direction[(way + turns) % 4])
  }

  walls
}

pub inline fn Fleet.take_tokens(edit self, color: Color, view: View, lanes: Plane) {
  (rows, pairs) = (@robots.in_each_row(), @robots.in_each_pair())
  for pair in 0..4 {
    taking = both(lanes, pairs[pair])
    for row in 0..side {
      square = square_of(color, row, pair)
      @tokens[square] = without(@tokens[square], both(taking, rows[row]))
    }
  }

  // The view means nothing for a robot that's on the other color, but then it takes nothing.
  @with_tokens_on[color] = pick(lanes, view.other_token_on_color, @with_tokens_on[color])
}

// Turns each robot right by its own number of quarter turns, and then moves those in `moving`.
// Returns the lanes that crashed, whose robots are no longer anywhere in particular.
pub inline fn Fleet.turn_and_move(
  edit self,
  view: View,
  turns: [Plane; 2],
  moving: Plane,
) -> Plane {
  [low, high] = @robots.facing
  facing = [differing(low, turns[0]), differing(differing(high, turns[1]), both(low, turns[0]))]
  is_north_or_west = opposite(differing(facing[0], facing[1]))
  @robots = Robots {
    column: stepped(@robots.column, both(moving, facing[0]), is_north_or_west),
    row: stepped(@robots.row, without(moving, facing[0]), is_north_or_west),
    facing,
  }

  both(moving, one_of_four(turns, way => view.walls[way]))
}

// Adds one to the numbers in these lanes, or takes one away.
inline fn stepped(bits: [Plane; 3], lanes: Plane, is_downward: Plane) -> [Plane; 3] {
  var result = bits, carry = lanes
  for i in 0..3 {
    result[i] = differing(bits[i], carry)
    carry = both(carry, differing(bits[i], is_downward))
  }

  result
}

pub inline fn Robots.differing_from(self, other: Robots) -> Plane {
  var lanes = no_lanes
  for i in 0..3 {
    lanes = either(lanes, differing(@column[i], other.column[i]))
  }

  for i in 0..3 { lanes = either(lanes, differing(@row[i], other.row[i])) }
  for i in 0..2 {
    lanes = either(lanes, differing(@facing[i], other.facing[i]))
  }

  lanes
}

// Gives each lane its bit of the plane for its robot's row.
inline fn Robots.for_row(self, plane: fn(Size) -> Plane) -> Plane { one_of(@in_each_row(), plane) }

inline fn Robots.for_pair(self, plane: fn(Size) -> Plane) -> Plane {
  one_of(@in_each_pair(), plane)
}

// Each lane has to be in just one of the choices.
inline fn one_of<n>(choices: [Plane; n], plane: fn(Size) -> Plane) -> Plane {
  var chosen = plane(0)
  for i in 1..n { chosen = pick(choices[i], plane(i), chosen) }
  chosen
}

inline fn one_of_four(bits: [Plane; 2], plane: fn(Size) -> Plane) -> Plane {
  pick(bits[1], pick(bits[0], plane(3), plane(2)), pick(bits[0], plane(1), plane(0)))
}

inline fn Robots.in_each_row(self) -> [Plane; side] {
  var rows = [no_lanes; side]
  for row in 0..side {
    rows[row] =
      both(both(matching(@row[0], row & 1), matching(@row[1], row & 2)), matching(@row[2], row & 4))
  }

  rows
}

inline fn Robots.in_each_pair(self) -> [Plane; 4] {
  var pairs = [no_lanes; 4]
  for pair in 0..4 {
    pairs[pair] = both(matching(@column[1], pair & 1), matching(@column[2], pair & 2))
  }

  pairs
}

inline fn matching(plane: Plane, bit: Int) -> Plane {
  if bit != 0 { plane } else { opposite(plane) }
}
