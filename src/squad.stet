// 512 robots, each in its own world and its own one-bit SIMD lane. An action takes a mask, and
// leaves the other lanes as they were.
//
// Color the grid like a chessboard, and every move changes a robot's color. A squad only attends
// to the robots on one color at a time, which halves the squares that it has to look through.
import ./batch { Batch, unpacked }
import ./interpreter { Robot }
import ./meaning { after_action, is_blocked, sees_wall, turned }
import ./lane_masks { SquadIndex, lane_at }
import ./planes {
  Plane, Planes, ones, both, bytes_to_planes, differing, either, zeros, opposite, pick, one_of_four,
  holds_number, is_set, number_in, plane_size, same_bits, two_bits, to_planes, without,
}
import ./world { Direction, Squares, is_in, only, side }

part proofs/squads

// It's (row + column) % 2.
pub type Color = Int where 0 <= it < 2

// Each of these is a number in binary, with the lowest bit first. Directions go as in Direction.
pub data Robots {
  column: [Plane; 3] = [zeros; 3],
  row: [Plane; 3] = [zeros; 3],
  facing: [Plane; 2] = [zeros; 2],
}

pub type Squad {
  walls: Planes = [zeros; 64],
  tokens: Planes = [zeros; 64],
  with_tokens_on: [Plane; 2] = [zeros; 2],  // by color
  pub readonly robots: Robots = Robots {},
}
  claim every color in 0..2 { finds_color(@with_tokens_on[color], @tokens, color) }

// These say what the planes hold for one slot.
pub spec fn Squad.robot(self, slot: Int) -> Robot {
  Robot {
    square: @robots.square(slot),
    facing: @robots.direction(slot),
    tokens_left: number_in(@tokens, slot),
  }
}

pub spec fn Squad.walls_of(self, slot: Int, has_walls: Bool) -> Squares {
  if has_walls { number_in(@walls, slot) } else { 0 }
}

pub spec fn Robots.square(self, slot: Int) -> Int {
  opaque

  claim result == side * value_of(@row, slot) + value_of(@column, slot) and 0 <= result < 64

  side * value_of(@row, slot) + value_of(@column, slot)
}

pub spec fn Robots.direction(self, slot: Int) -> Direction {
  claim Int(result) == two_bits(@facing, slot)

  Direction.all[two_bits(@facing, slot)]
}

pub spec fn color_of(square: Int) -> Int { (square / side + square % side) % 2 }

pub fn Squad.new() -> Squad { Squad {} }

// Loads this squad's share of a batch. If it has no walls, `find_walls` has to be told so too.
pub simd fn Squad.load(edit self, batch: Batch, index: SquadIndex, has_walls: Bool) {
  claim every slot in 0..plane_size {
    lane = plane_size * index + slot
    @robot(slot)
        == Robot.at_start(unpacked(batch.walls[lane], batch.tokens[lane], batch.robots[lane]))
      and @walls_of(slot, has_walls) == if has_walls { batch.walls[lane] } else { 0 }
  } by {
    lane = plane_size * index + slot
    if has_walls { number_is_held(@walls, slot, batch.walls[lane]) }
    robot_is_unpacked(@robots, slot, batch.robots[lane])
  }

  if has_walls { to_planes(batch.walls[lane_at(index, 0)..], edit @walls) }

  to_planes(batch.tokens[lane_at(index, 0)..], edit @tokens)
  bits = bytes_to_planes(batch.robots[lane_at(index, 0)..])
  @robots = Robots {
    column: [bits[0], bits[1], bits[2]],
    row: [bits[3], bits[4], bits[5]],
    facing: [bits[6], bits[7]],
  }

  for color in 0..2 { @with_tokens_on[color] = any_on(color, @tokens) }
}

inline fn any_on(color: Color, tokens: Planes) -> Plane {
  claim finds_color(result, tokens, color)

  var any = zeros
  for i in 0..32 {
    proof finds_one_more(any, tokens, low_squares(color, 2 * i), square_of(color, i / 4, i % 4))
    proof next_in_order(color, i / 4, i % 4)
    any = either(any, tokens[square_of(color, i / 4, i % 4)])
  }

  any
}

pub inline fn Squad.on_second_color(self) -> Plane {
  claim every slot in 0..plane_size {
    is_set(result, slot) == (color_of(@robots.square(slot)) == 1)
  }

  differing(@robots.row[0], @robots.column[0])
}

pub inline fn Squad.with_tokens_left(self) -> Plane {
  claim every slot in 0..plane_size { is_set(result, slot) == (@robot(slot).tokens_left != 0) } by {
    either_color(@with_tokens_on, @tokens, slot)
  }

  either(@with_tokens_on[0], @with_tokens_on[1])
}

// A row has four pairs of squares, and each pair has one square of each color.
inline fn square_of(color: Color, row: Size, pair: Size) -> Size {
  require row < side, pair < 4
  claim result / 2 == 4 * row + pair and color_of(result) == color

  side * row + 2 * pair + ((row & 1) ^ color)
}

// Returns the lanes that have a token under the robot, and those that have one anywhere else. Like
// `find_walls`, it only means anything for the robots on this color.
pub inline fn Squad.find_tokens(self, color: Color) -> (Plane, Plane) {
  claim every slot in 0..plane_size {
    robot = @robot(slot)
    if color_of(robot.square) == color {
      is_set(result.0, slot) == is_in(robot.tokens_left, robot.square)
        and is_set(result.1, slot) == (robot.tokens_left & ~only(robot.square) != 0)
    }
  } by {
    tokens_are_found(@tokens, @robots, color, slot)
  }

  (rows, pairs) = (@robots.in_each_row(), @robots.in_each_pair())
  var in_row = [zeros; 4], elsewhere = @with_tokens_on[1 - color]

  for row in 0..side {
    invariant has_own_rows(in_row, @tokens, @robots, color, row)

    tokens = row_of_color(@tokens, color, row)
    any = either(either(tokens[0], tokens[1]), either(tokens[2], tokens[3]))
    in_row = if row == 0 { tokens } else { pick_row(rows[row], tokens, in_row) }
    elsewhere = either(elsewhere, without(any, rows[row]))
    prove every slot in 0..plane_size {
      is_set(elsewhere, slot) == is_off_row(@tokens, @robots, color, row + 1, slot)
    } by {
      one_more_row(@tokens, @robots, color, row, slot)
    }
  }

  for pair in 0..4 {
    invariant every slot in 0..plane_size {
      is_set(elsewhere, slot)
        == (is_off_row(@tokens, @robots, color, side, slot)
          or is_along_row(@tokens, @robots, color, pair, slot))
    }

    elsewhere = either(elsewhere, without(in_row[pair], pairs[pair]))
  }

  (one_of(pairs, in_row), elsewhere)
}

// Returns the lanes that have a wall ahead, to the right, behind and to the left.
pub inline fn Squad.find_walls(self, color: Color, has_walls: Bool) -> [Plane; 4] {
  claim every slot in 0..plane_size {
    every turns in 0..4 {
      if color_of(@robots.square(slot)) == color {
        is_set(result[turns], slot) == sees_wall(@robot(slot), turns, @walls_of(slot, has_walls))
      }
    }
  }

  by_direction = if has_walls { @walls_by_direction(1 - color) } else { @robots.at_edges() }
  var walls = [zeros; 4]
  for turns in 0..4 {
    walls[turns] = one_of_four(@robots.facing, way => by_direction[(way + turns) % 4])
  }

  walls
}

// `color` is that of the squares beside the robots. Beyond an edge, every lane has a wall.
inline fn Squad.walls_by_direction(self, color: Color) -> [Plane; 4] {
  claim every slot in 0..plane_size {
    if color_of(@robots.square(slot)) != color {
      are_blocked(result, slot, @robots.square(slot), number_in(@walls, slot))
    }
  }

  (rows, pairs) = (@robots.in_each_row(), @robots.in_each_pair())
  var in_row = [ones; 4], north = rows[0], south = rows[side - 1]
  for row in 0..side {
    invariant has_own_rows(in_row, @walls, @robots, color, row)
    invariant every slot in 0..plane_size {
      is_set(north, slot) == is_wall_in_column(@walls, @robots, color, -1, row, slot)
    }

    invariant every slot in 0..plane_size {
      is_set(south, slot) == is_wall_in_column(@walls, @robots, color, 1, row, slot)
    }

    walls = row_of_color(@walls, color, row)
    in_column = one_of(pairs, walls)
    if row + 1 < side { north = pick(rows[row + 1], in_column, north) }
    if row > 0 { south = pick(rows[row - 1], in_column, south) }
    in_row = if row == 0 { walls } else { pick_row(rows[row], walls, in_row) }
  }

  // One of the squares to the east and west is in the robot's own pair.
  is_east_in_pair = @robots.column[0]
  partner = one_of(pairs, in_row)
  east = pick(is_east_in_pair, one_of(pairs, [in_row[1], in_row[2], in_row[3], ones]), partner)
  west = pick(is_east_in_pair, partner, one_of(pairs, [ones, in_row[0], in_row[1], in_row[2]]))
  prove every slot in 0..plane_size {
    if color_of(@robots.square(slot)) != color {
      are_blocked([north, east, south, west], slot, @robots.square(slot), number_in(@walls, slot))
    }
  } by {
    prove is_set(ones, slot)
    prove is_set(east, slot) == is_wall_in_row(@walls, @robots, color, 1, slot)
    prove is_set(west, slot) == is_wall_in_row(@walls, @robots, color, -1, slot)
    walls_are_found([north, east, south, west], @walls, @robots, color, slot)
  }

  [north, east, south, west]
}

// Returns the planes of one row's squares of this color.
inline fn row_of_color(squares: Planes, color: Color, row: Size) -> [Plane; 4] {
  require row < side
  claim every pair in 0..4 { result[pair] == squares[square_of(color, row, pair)] }

  var planes = [zeros; 4]
  for pair in 0..4 { planes[pair] = squares[square_of(color, row, pair)] }
  planes
}

inline fn pick_row(choice: Plane, if_set: [Plane; 4], if_clear: [Plane; 4]) -> [Plane; 4] {
  claim every pair in 0..4 { result[pair] == pick(choice, if_set[pair], if_clear[pair]) }

  var planes = [zeros; 4]
  for pair in 0..4 { planes[pair] = pick(choice, if_set[pair], if_clear[pair]) }
  planes
}

inline fn Robots.at_edges(self) -> [Plane; 4] {
  claim every slot in 0..plane_size { are_blocked(result, slot, @square(slot), 0) }

  [equal_to(@row, 0), equal_to(@column, side - 1), equal_to(@row, side - 1), equal_to(@column, 0)]
}

// The lanes' robots have to be on this color.
pub inline fn Squad.take_tokens(edit self, color: Color, lanes: Plane) {
  claim @walls == old @walls and @robots == old @robots
  claim every slot in 0..plane_size {
    robot = (old self).robot(slot)
    if not is_set(lanes, slot) {
      @robot(slot) == robot
    } else {
      color_of(robot.square) != color or @robot(slot) == after_action(robot, :take_token)
    }
  } by {
    token_is_taken(old @tokens, @tokens, @robots, color, lanes, slot)
  }

  (rows, pairs) = (@robots.in_each_row(), @robots.in_each_pair())
  var any = [zeros; 4]
  prove every slot in 0..plane_size { not is_set(zeros, slot) }
  for pair in 0..4 {
    invariant every other in 0..pair {
      finds_left(any[other], side, other, old @tokens, @robots, color, lanes)
    }

    invariant every square in 0..64 {
      is_taken_if(square % side / 2 < pair, @tokens, old @tokens, square, @robots, color, lanes)
    }

    taking = both(lanes, pairs[pair])
    var in_pair = zeros
    for row in 0..side {
      invariant finds_left(in_pair, row, pair, old @tokens, @robots, color, lanes)
      invariant every square in 0..64 {
        is_taken_if(
          square % side / 2 < pair or (square % side / 2 == pair and square / side < row),
          @tokens,
          old @tokens,
          square,
          @robots,
          color,
          lanes,
        )
      }

      square = square_of(color, row, pair)
      left = without(@tokens[square], both(taking, rows[row]))
      in_pair = either(in_pair, left)
      @tokens[square] = left
    }

    any[pair] = in_pair
  }

  proof other_color_is_left(@with_tokens_on[1 - color], old @tokens, @tokens, @robots, color, lanes)
  @with_tokens_on[color] = either(either(any[0], any[1]), either(any[2], any[3]))
  proof pairs_find_color(@with_tokens_on[color], any, old @tokens, @tokens, @robots, color, lanes)
}

// Turns each robot right by its own number of quarter turns, and then moves those in `moving`. One
// that goes through a wall or an edge is no longer anywhere in particular.
pub inline fn Squad.turn_and_move(edit self, turns: [Plane; 2], moving: Plane) {
  claim @walls == old @walls
  claim every slot in 0..plane_size {
    robot = turned((old self).robot(slot), two_bits(turns, slot))
    if not is_set(moving, slot) {
      @robot(slot) == robot
    } else {
      sees_wall(robot, 0, 0) or @robot(slot) == after_action(robot, :move)
    }
  } by {
    robot_has_moved(
      old @robots,
      @robots,
      (old self).robot(slot),
      two_bits(turns, slot),
      is_set(moving, slot),
      slot,
    )
  }

  is_across = differing(@robots.facing[0], turns[0])
  carry = both(@robots.facing[0], turns[0])
  is_south_or_west = differing(differing(@robots.facing[1], turns[1]), carry)
  is_north_or_west = opposite(differing(is_across, is_south_or_west))
  @robots.facing[0] = is_across
  @robots.facing[1] = is_south_or_west
  step(edit @robots.column, both(moving, is_across), is_north_or_west)
  step(edit @robots.row, without(moving, is_across), is_north_or_west)
}

// Adds one to the numbers in these lanes, or takes one away.
inline fn step(edit bits: [Plane; 3], lanes: Plane, is_downward: Plane) {
  claim every slot in 0..plane_size {
    change = if not is_set(lanes, slot) { 0 } else if is_set(is_downward, slot) { 7 } else { 1 }
    value_of(bits, slot) == (value_of(old bits, slot) + change) % 8
  }

  first_carry = both(lanes, differing(bits[0], is_downward))
  second_carry = both(first_carry, differing(bits[1], is_downward))
  bits = [
    differing(bits[0], lanes),
    differing(bits[1], first_carry),
    differing(bits[2], second_carry),
  ]
}

pub inline fn Robots.differing_from(self, other: Robots) -> Plane {
  claim every slot in 0..plane_size {
    is_set(result, slot)
      or (@square(slot) == other.square(slot) and @direction(slot) == other.direction(slot))
  }

  either(
    either(any_differing(@column, other.column), any_differing(@row, other.row)),
    any_differing(@facing, other.facing),
  )
}

inline fn any_differing<n>(a: [Plane; n], b: [Plane; n]) -> Plane {
  claim every slot in 0..plane_size {
    is_set(result, slot) or every i in 0..n { is_set(a[i], slot) == is_set(b[i], slot) }
  }

  var lanes = zeros
  for i in 0..n { lanes = either(lanes, differing(a[i], b[i])) }

  lanes
}

// Each lane has to be in just one of the choices, and takes its bit from that one's plane.
inline fn one_of(choices: [Plane; 4], planes: [Plane; 4]) -> Plane {
  pick(choices[3], planes[3], pick(choices[2], planes[2], pick(choices[1], planes[1], planes[0])))
}

inline fn Robots.in_each_row(self) -> [Plane; side] {
  claim every row in 0..side {
    every slot in 0..plane_size { is_set(result[row], slot) == (value_of(@row, slot) == row) }
  }

  var rows = [zeros; side]
  for row in 0..side { rows[row] = equal_to(@row, row) }

  rows
}

inline fn Robots.in_each_pair(self) -> [Plane; 4] {
  claim every pair in 0..4 {
    every slot in 0..plane_size {
      is_set(result[pair], slot) == (value_of(@column, slot) / 2 == pair)
    }
  }

  (low, high) = (@column[1], @column[2])
  [without(opposite(low), high), without(low, high), without(high, low), both(low, high)]
}

inline fn equal_to(bits: [Plane; 3], number: Size) -> Plane {
  require number < 8
  claim every slot in 0..plane_size { is_set(result, slot) == (value_of(bits, slot) == number) }

  low = if number % 2 == 1 { bits[0] } else { opposite(bits[0]) }
  two = if number % 4 >= 2 { both(low, bits[1]) } else { without(low, bits[1]) }
  if number >= 4 { both(two, bits[2]) } else { without(two, bits[2]) }
}
