// Why a squad's planes see and do just what each slot's robot would.
part of squad

pub spec fn value_of(bits: [Plane; 3], slot: Int) -> Int {
  opaque

  claim 0 <= result < 8

  Int(is_set(bits[0], slot)) + 2 * Int(is_set(bits[1], slot)) + 4 * Int(is_set(bits[2], slot))
}

proof fn number_is_held(planes: Planes, slot: Int, number: u64) {
  require holds_number(planes, slot, number)
  claim number_in(planes, slot) == number

  unfold holds_number(planes, slot, number)
  same_bits(number_in(planes, slot), number)
}

spec fn bits_from(number: u64, first: Int) -> Int {
  Int(has_bit(number, first)) + 2 * Int(has_bit(number, first + 1))
}

proof fn robot_is_unpacked(robots: Robots, slot: Int, packed: u64) {
  require every i in 0..3 {
    is_set(robots.column[i], slot) == has_bit(packed, i)
      and is_set(robots.row[i], slot) == has_bit(packed, i + 3)
  }

  require every i in 0..2 { is_set(robots.facing[i], slot) == has_bit(packed, i + 6) }
  claim robots.square(slot) == packed % 64 and Int(robots.direction(slot)) == packed / 64 % 4

  prove packed % 64
    == bits_from(packed, 0) + 4 * bits_from(packed, 2) + 16 * bits_from(packed, 4) by bits
}

// The squares of one color that are numbered below `end`.
spec fn low_squares(color: Int, end: Int) -> Squares {
  planes.low_part(if color == 0 { 0xaa55_aa55_aa55_aa55 } else { 0x55aa_55aa_55aa_55aa }, end)
}

// Says whether the plane has the slots with a token on any of these squares.
spec fn finds(plane: Plane, tokens: Planes, squares: Squares) -> Bool {
  opaque
  every slot in 0..plane_size {
    is_set(plane, slot) == (number_in(tokens, slot) & squares != 0)
  }
}

spec fn finds_color(plane: Plane, tokens: Planes, color: Int) -> Bool {
  finds(plane, tokens, low_squares(color, 64))
}

proof fn finds_one_more(plane: Plane, tokens: Planes, squares: Squares, square: Int) {
  require finds(plane, tokens, squares), 0 <= square < 64
  claim finds(either(plane, tokens[square]), tokens, squares | only(square))

  prove every slot in 0..plane_size {
    is_set(either(plane, tokens[square]), slot)
      == (number_in(tokens, slot) & (squares | only(square)) != 0)
  } by {
    has_one_more(number_in(tokens, slot), squares, square)
  }
}

proof fn has_one_more(tokens: Squares, squares: Squares, square: Int) {
  require 0 <= square < 64
  claim (tokens & (squares | only(square)) != 0)
    == (tokens & squares != 0 or has_bit(tokens, square)) by bits
}

proof fn next_in_order(color: Color, row: Int, pair: Int) {
  require 0 <= row < 8, 0 <= pair < 4
  claim low_squares(color, 8 * row + 2 * pair) | only(square_of(color, row, pair))
    == low_squares(color, 8 * row + 2 * pair + 2) by bits
}

proof fn either_color(with_tokens_on: [Plane; 2], tokens: Planes, slot: Int) {
  require 0 <= slot < plane_size,
    every color in 0..2 { finds_color(with_tokens_on[color], tokens, color) }
  claim (is_set(with_tokens_on[0], slot) or is_set(with_tokens_on[1], slot))
    == (number_in(tokens, slot) != 0)

  unfold finds(with_tokens_on[0], tokens, low_squares(0, 64))
  unfold finds(with_tokens_on[1], tokens, low_squares(1, 64))
}

// Says whether each robot in the first `done` rows has the planes of its own row.
spec fn has_own_rows(
  in_row: [Plane; 4],
  squares: Planes,
  robots: Robots,
  color: Color,
  done: Int,
) -> Bool {
  every slot in 0..plane_size {
    every pair in 0..4 {
      if value_of(robots.row, slot) < done {
        is_set(in_row[pair], slot)
          == is_set(squares[square_of(color, value_of(robots.row, slot), pair)], slot)
      }
    }
  }
}

// The squares of the other color, and those of this one in the first `done` rows but for `own_row`.
spec fn off_row(color: Int, own_row: Int, done: Int) -> Squares {
  require 0 <= own_row < 8

  low_squares(1 - color, 64) | (low_squares(color, 8 * done) & ~(u64(0xff) <<% (8 * own_row)))
}

spec fn is_off_row(tokens: Planes, robots: Robots, color: Color, done: Int, slot: Int) -> Bool {
  opaque
  number_in(tokens, slot) & off_row(color, value_of(robots.row, slot), done) != 0
}

spec fn is_along(tokens: Squares, color: Color, row: Int, own_pair: Int, done: Int) -> Bool {
  require 0 <= row < 8

  (done > 0 and own_pair != 0 and has_bit(tokens, square_of(color, row, 0)))
    or (done > 1 and own_pair != 1 and has_bit(tokens, square_of(color, row, 1)))
    or (done > 2 and own_pair != 2 and has_bit(tokens, square_of(color, row, 2)))
    or (done > 3 and own_pair != 3 and has_bit(tokens, square_of(color, row, 3)))
}

spec fn is_along_row(tokens: Planes, robots: Robots, color: Color, done: Int, slot: Int) -> Bool {
  is_along(
    number_in(tokens, slot),
    color,
    value_of(robots.row, slot),
    value_of(robots.column, slot) / 2,
    done,
  )
}

proof fn off_row_grows(tokens: Squares, color: Color, own_row: Int, row: Int) {
  require 0 <= own_row < 8, 0 <= row < 8
  claim (tokens & off_row(color, own_row, row + 1) != 0)
    == (tokens & off_row(color, own_row, row) != 0
      or (row != own_row and is_along(tokens, color, row, 4, 4))) by bits
}

proof fn one_more_row(tokens: Planes, robots: Robots, color: Color, row: Int, slot: Int) {
  require 0 <= row < 8
  claim is_off_row(tokens, robots, color, row + 1, slot)
    == (is_off_row(tokens, robots, color, row, slot)
      or (row != value_of(robots.row, slot)
        and is_along(number_in(tokens, slot), color, row, 4, 4)))

  off_row_grows(number_in(tokens, slot), color, value_of(robots.row, slot), row)
}

proof fn off_or_along(tokens: Squares, color: Color, row: Int, pair: Int) {
  require 0 <= row < 8, 0 <= pair < 4
  claim (tokens & ~only(square_of(color, row, pair)) != 0)
    == (tokens & off_row(color, row, 8) != 0 or is_along(tokens, color, row, pair, 4)) by bits
}

proof fn tokens_are_found(tokens: Planes, robots: Robots, color: Color, slot: Int) {
  spec square = robots.square(slot)
  claim if color_of(square) == color {
    square == square_of(color, value_of(robots.row, slot), value_of(robots.column, slot) / 2)
      and (number_in(tokens, slot) & ~only(square) != 0)
        == (is_off_row(tokens, robots, color, side, slot)
          or is_along_row(tokens, robots, color, 4, slot))
  }

  off_or_along(
    number_in(tokens, slot),
    color,
    value_of(robots.row, slot),
    value_of(robots.column, slot) / 2,
  )
}

spec fn are_blocked(by_direction: [Plane; 4], slot: Int, square: Int, walls: Squares) -> Bool {
  every way: Direction {
    is_set(by_direction[Int(way)], slot) == is_blocked(square, way, walls)
  }
}

// Says whether there's an edge that many rows down, or a wall in one of the first `done` rows.
spec fn is_wall_in_column(
  walls: Planes,
  robots: Robots,
  color: Color,
  rows: Int,
  done: Int,
  slot: Int,
) -> Bool {
  row = value_of(robots.row, slot) + rows
  not (0 <= row < side)
    or (row < done
      and is_set(walls[square_of(color, row, value_of(robots.column, slot) / 2)], slot))
}

spec fn is_wall_in_row(
  walls: Planes,
  robots: Robots,
  color: Color,
  columns: Int,
  slot: Int,
) -> Bool {
  column = value_of(robots.column, slot) + columns
  not (0 <= column < side)
    or is_set(walls[square_of(color, value_of(robots.row, slot), column / 2)], slot)
}

proof fn wall_beside(walls: Squares, color: Color, row: Int, column: Int, way: Direction) {
  require 0 <= row < side, 0 <= column < side, color_of(side * row + column) != color

  spec (next_row, next_column) = (row + way.rows, column + way.columns)
  claim is_blocked(side * row + column, way, walls)
    == (not (0 <= next_row < side and 0 <= next_column < side)
      or has_bit(walls, square_of(color, next_row, next_column / 2)))
}

proof fn walls_are_found(
  by_direction: [Plane; 4],
  walls: Planes,
  robots: Robots,
  color: Color,
  slot: Int,
) {
  require color_of(robots.square(slot)) != color
  require is_set(by_direction[0], slot) == is_wall_in_column(walls, robots, color, -1, side, slot)
  require is_set(by_direction[1], slot) == is_wall_in_row(walls, robots, color, 1, slot)
  require is_set(by_direction[2], slot) == is_wall_in_column(walls, robots, color, 1, side, slot)
  require is_set(by_direction[3], slot) == is_wall_in_row(walls, robots, color, -1, slot)
  claim are_blocked(by_direction, slot, robots.square(slot), number_in(walls, slot))

  (row, column) = (value_of(robots.row, slot), value_of(robots.column, slot))
  wall_beside(number_in(walls, slot), color, row, column, :north)
  wall_beside(number_in(walls, slot), color, row, column, :east)
  wall_beside(number_in(walls, slot), color, row, column, :south)
  wall_beside(number_in(walls, slot), color, row, column, :west)
  prove is_set(by_direction[0], slot)
    == is_blocked(robots.square(slot), :north, number_in(walls, slot))
  prove is_set(by_direction[1], slot)
    == is_blocked(robots.square(slot), :east, number_in(walls, slot))
}

// Once a square of this color is done, it has lost the token of any robot that takes in its pair.
spec fn is_taken_if(
  is_done: Bool,
  tokens: Planes,
  before: Planes,
  square: Int,
  robots: Robots,
  color: Color,
  lanes: Plane,
) -> Bool {
  0 <= square < 64
    and if is_done and color_of(square) == color {
      every slot in 0..plane_size {
        is_set(tokens[square], slot)
          == (is_set(before[square], slot)
            and not (is_set(lanes, slot) and robots.square(slot) / 2 == square / 2))
      }
    } else {
      tokens[square] == before[square]
    }
}

// Says whether the plane has the slots with a token left in this pair, in the first `done` rows.
spec fn finds_left(
  plane: Plane,
  done: Int,
  pair: Int,
  before: Planes,
  robots: Robots,
  color: Color,
  lanes: Plane,
) -> Bool {
  0 <= pair < 4 and done <= side and every slot in 0..plane_size {
    is_set(plane, slot)
      == is_left_in_pair(done, pair, before, robots, color, is_set(lanes, slot), slot)
  }
}

spec fn is_left_in_pair(
  done: Int,
  pair: Int,
  before: Planes,
  robots: Robots,
  color: Color,
  takes: Bool,
  slot: Int,
) -> Bool {
  require 0 <= pair < 4, done <= side

  if done <= 0 { return false }
  square = square_of(color, done - 1, pair)
  is_left_in_pair(done - 1, pair, before, robots, color, takes, slot)
    or (is_set(before[square], slot) and not (takes and robots.square(slot) / 2 == square / 2))
}

spec fn is_in_pair(tokens: Squares, color: Color, pair: Int, done: Int) -> Bool {
  opaque

  require 0 <= pair < 4

  any row in 0..8 { row < done and has_bit(tokens, square_of(color, row, pair)) }
}

proof fn left_in_pair(
  done: Int,
  pair: Int,
  before: Planes,
  tokens: Planes,
  robots: Robots,
  color: Color,
  lanes: Plane,
  slot: Int,
) {
  require 0 <= pair < 4, done <= side, 0 <= slot < plane_size
  require every square in 0..64 {
    is_taken_if(true, tokens, before, square, robots, color, lanes)
  }

  claim is_left_in_pair(done, pair, before, robots, color, is_set(lanes, slot), slot)
    == is_in_pair(number_in(tokens, slot), color, pair, done)

  if done > 0 {
    left_in_pair(done - 1, pair, before, tokens, robots, color, lanes, slot)
    prove is_taken_if(true, tokens, before, square_of(color, done - 1, pair), robots, color, lanes)
  }
}

proof fn four_pairs(tokens: Squares, color: Color) {
  claim (tokens & low_squares(color, 64) != 0)
    == (is_in_pair(tokens, color, 0, 8)
      or is_in_pair(tokens, color, 1, 8)
      or is_in_pair(tokens, color, 2, 8)
      or is_in_pair(tokens, color, 3, 8)) by bits
}

proof fn pairs_find_color(
  plane: Plane,
  by_pair: [Plane; 4],
  before: Planes,
  tokens: Planes,
  robots: Robots,
  color: Color,
  lanes: Plane,
) {
  require plane == either(either(by_pair[0], by_pair[1]), either(by_pair[2], by_pair[3]))
  require every pair in 0..4 {
    finds_left(by_pair[pair], side, pair, before, robots, color, lanes)
  }

  require every square in 0..64 {
    is_taken_if(true, tokens, before, square, robots, color, lanes)
  }

  claim finds_color(plane, tokens, color)

  prove every slot in 0..plane_size {
    is_set(plane, slot) == (number_in(tokens, slot) & low_squares(color, 64) != 0)
  } by {
    prove every pair in 0..4 {
      is_set(by_pair[pair], slot) == is_in_pair(number_in(tokens, slot), color, pair, 8)
    } by {
      left_in_pair(side, pair, before, tokens, robots, color, lanes, slot)
    }

    four_pairs(number_in(tokens, slot), color)
  }
}

proof fn token_is_taken(
  before: Planes,
  tokens: Planes,
  robots: Robots,
  color: Color,
  lanes: Plane,
  slot: Int,
) {
  require 0 <= slot < plane_size,
    every square in 0..64 {
      is_taken_if(true, tokens, before, square, robots, color, lanes)
    }

  claim is_set(lanes, slot) or number_in(tokens, slot) == number_in(before, slot)
  claim if is_set(lanes, slot) and color_of(robots.square(slot)) == color {
    number_in(tokens, slot) == number_in(before, slot) & ~only(robots.square(slot))
  }

  if not is_set(lanes, slot) {
    same_bits(number_in(tokens, slot), number_in(before, slot))
  } else if color_of(robots.square(slot)) == color {
    all_but_one(number_in(before, slot), robots.square(slot))
    prove every square in 0..64 {
      is_set(tokens[square], slot)
        == (is_set(before[square], slot) and square != robots.square(slot))
    } by {
      one_of_each_color(square, robots.square(slot))
    }

    same_bits(number_in(tokens, slot), number_in(before, slot) & ~only(robots.square(slot)))
  }
}

proof fn one_of_each_color(a: Int, b: Int) {
  require 0 <= a < 64, 0 <= b < 64
  claim (a == b) == (a / 2 == b / 2 and color_of(a) == color_of(b)) by bits
}

proof fn all_but_one(squares: Squares, square: Int) {
  require 0 <= square < 64
  claim every other in 0..64 {
    has_bit(squares & ~only(square), other) == (has_bit(squares, other) and other != square)
  } by bits
}

proof fn same_on_color(a: Squares, b: Squares, color: Color) {
  require every square in 0..64 {
    color_of(square) != color or has_bit(a, square) == has_bit(b, square)
  }

  claim a & low_squares(color, 64) == b & low_squares(color, 64) by bits
}

proof fn other_color_is_left(
  plane: Plane,
  before: Planes,
  tokens: Planes,
  robots: Robots,
  color: Color,
  lanes: Plane,
) {
  require finds_color(plane, before, 1 - color),
    every square in 0..64 {
      is_taken_if(true, tokens, before, square, robots, color, lanes)
    }

  claim finds_color(plane, tokens, 1 - color)

  squares = low_squares(1 - color, 64)
  prove every slot in 0..plane_size {
    number_in(tokens, slot) & squares == number_in(before, slot) & squares
  } by {
    same_on_color(number_in(tokens, slot), number_in(before, slot), 1 - color)
  }
}

proof fn robot_has_moved(
  before: Robots,
  after: Robots,
  robot: Robot,
  turns: Int,
  moves: Bool,
  slot: Int,
) {
  spec way = (two_bits(before.facing, slot) + turns) % 4
  spec change = if not moves { 0 } else if way == 0 or way == 3 { 7 } else { 1 }

  require 0 <= turns < 4,
    robot.square == before.square(slot),
    robot.facing == before.direction(slot)
  require two_bits(after.facing, slot) == way
  require value_of(after.column, slot)
    == (value_of(before.column, slot) + if way % 2 == 1 { change } else { 0 }) % 8
  require value_of(after.row, slot)
    == (value_of(before.row, slot) + if way % 2 == 0 { change } else { 0 }) % 8

  claim after.direction(slot) == turned(robot, turns).facing
  claim moves or after.square(slot) == robot.square
  claim not moves
    or sees_wall(turned(robot, turns), 0, 0)
    or after.square(slot) == meaning.square_ahead(turned(robot, turns))
}
