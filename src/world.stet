// An eight-by-eight world, held as bitmasks.

part proofs/walks

pub const side = 8

// Squares are numbered from the top left, so the one at a row and column is side * row + column.
pub type Square = Int where 0 <= it < side * side

// A set of squares, with a bit for each.
pub type Squares = u64

// North is up. The cases go clockwise, and the columns give the change that one move makes.
pub table Direction | rows: Int | columns: Int | arrow: Str {
  north             | -1        | 0            | "^"
  east              | 0         | 1            | ">"
  south             | 1         | 0            | "v"
  west              | 0         | -1           | "<"
}

// A wall fills a whole square. Everything outside the grid counts as a wall too.
pub data World { walls: Squares, tokens: Squares, start: Square, facing: Direction }

pub const edge: Squares = 0xff81_8181_8181_81ff
pub const west_column: Squares = 0x0101_0101_0101_0101
pub const east_column: Squares = 0x8080_8080_8080_8080

pub fn only(square: Square) -> Squares { u64(1) << square }

pub fn has(squares: Squares, square: Square) -> Bool { (squares >> square) & 1 == 1 }

// Moves each square one place. Those that would leave the grid are dropped.
pub inline fn shifted(squares: Squares, direction: Direction) -> Squares {
  claim every square in 0..64 {
    is_in(result, square)
      == (0 <= square % side - direction.columns < side
        and is_in(squares, square - side * direction.rows - direction.columns))
  }

  match direction {
    :north => squares >> side
    :east => (squares & ~east_column) <<% 1
    :south => squares <<% side
    :west => (squares & ~west_column) >> 1
  }
}

// Returns the squares that share a side with one of these.
pub fn beside(squares: Squares) -> Squares {
  claim every square in 0..64 {
    is_in(result, square)
      == (is_in(squares, square - side)
        or is_in(squares, square + side)
        or (square % side > 0 and is_in(squares, square - 1))
        or (square % side < side - 1 and is_in(squares, square + 1)))
  } by bits

  shifted(squares, :north)
    | shifted(squares, :east)
    | shifted(squares, :south)
    | shifted(squares, :west)
}

// Returns the same world, with no wall or token on this square.
pub fn World.cleared(self, square: Square) -> World {
  World { ..self, walls: @walls & ~only(square), tokens: @tokens & ~only(square) }
}

// Returns the squares that the robot can walk to.
pub fn World.reachable(self) -> Squares {
  claim can_walk_to_all(self, result, 63)
  claim if is_in(@walls, @start) { result == 0 }

  // It misses none.
  claim is_enclosed(result, @walls) and (is_in(@walls, @start) or is_in(result, @start))

  var reached = only(@start) & ~@walls
  for moves in 0..63 {
    invariant reached == 0 or reached.count_ones() > moves

    further = reached | (beside(reached) & ~@walls)
    proof one_more_move(self, reached, further, moves)
    if further == reached { break }
    reached = further
  }

  proof nothing_or_everything(reached, @walls)
  reached
}

// Returns the tokens that the robot can't walk to. If it's inside a wall, that's all of them.
pub fn World.tokens_out_of_reach(self) -> Squares {
  claim can_walk_to_every_token(self) == (result == 0 and not is_in(@walls, @start))
  claim if is_in(@walls, @start) { result == @tokens }

  reached = @reachable()
  proof reachable_is_exact(self, reached)
  @tokens & ~reached
}

pub spec fn can_walk_to_every_token(world: World) -> Bool {
  not is_in(world.walls, world.start) and can_walk_to_all(world, world.tokens, 63)
}

pub spec fn can_walk_to_all(world: World, squares: Squares, moves: Int) -> Bool {
  opaque
  every square in 0..64 {
    if is_in(squares, square) { can_walk(world, square, moves) }
  }
}

// Says whether the robot can get to a square in at most that many moves, without touching a wall
// or crossing an edge.
pub spec fn can_walk(world: World, to: Int, moves: Int) -> Bool {
  if not (0 <= to < 64) or is_in(world.walls, to) or moves < 0 { return false }
  to == world.start
    or can_walk(world, to - side, moves - 1)
    or can_walk(world, to + side, moves - 1)
    or (to % side > 0 and can_walk(world, to - 1, moves - 1))
    or (to % side < side - 1 and can_walk(world, to + 1, moves - 1))
}

// Returns the robot's square, and those that it passes in that many moves straight on, or
// until it's blocked.
pub spec fn straight_ahead(world: World, moves: Int) -> Squares {
  if moves <= 0 { return only(world.start) }
  passed = straight_ahead(world, moves - 1)
  passed | (shifted(passed, world.facing) & ~world.walls)
}

// An island is some walls that touch neither the edge nor any other wall, even by a corner.
pub spec fn has_no_islands(walls: Squares) -> Bool {
  opaque
  every island: Squares { not is_island(island, walls) }
}

pub spec fn is_island(island: Squares, walls: Squares) -> Bool {
  island != 0 and island & edge == 0 and around(island) & walls == island
}

// Returns these squares, and those that share a side or a corner with one of them.
pub spec fn around(squares: Squares) -> Squares {
  wide = squares | shifted(squares, :east) | shifted(squares, :west)
  wide | shifted(wide, :north) | shifted(wide, :south)
}

// Says whether a robot that's in this area can never walk out of it.
pub spec fn is_enclosed(area: Squares, walls: Squares) -> Bool {
  opaque
  beside(area) & ~walls & ~area == 0
}

pub spec fn is_in(squares: Squares, square: Int) -> Bool {
  0 <= square < 64 and (squares >> square) & 1 == 1
}
