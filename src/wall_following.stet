// Why a robot that keeps its left hand on the wall passes every token in a cave.
//
// Each try of a way forward leads to the next, and no two lead to the same one. So the robot has no
// pose twice until it's back at its first. By then its hand has drawn a closed curve. Any walls
// inside that would be an island, so the curve is the whole outline of where the robot can walk.
import ./exercise { Exercise }
import ./interpreter { Robot }
import ./meaning { after_action, is_blocked, sees_wall, turned }
import ./solving
import ./world {
  Direction, Squares, World, around, beside, edge, has_no_islands, is_in, is_island, only, shifted,
  side,
}

// A pose is a square and a direction. This is a set of them.
pub spec data Poses { north: Squares = 0, east: Squares = 0, south: Squares = 0, west: Squares = 0 }

pub const pose_count = 4 * 64

pub spec fn Poses.size(self) -> Int {
  claim 0 <= result <= pose_count

  @north.count_ones() + @east.count_ones() + @south.count_ones() + @west.count_ones()
}

// The robot turns right if it's blocked. Otherwise it moves, takes and turns left.
pub spec fn after_try(robot: Robot, walls: Squares) -> Robot {
  if sees_wall(robot, 0, walls) { return turned(robot, 1) }
  turned(after_action(after_action(robot, :move), :take_token), 3)
}

// Says whether the robot has come by these poses from the top left corner, and taken their tokens.
pub spec fn is_trail(trail: Poses, robot: Robot, cave: World) -> Bool {
  opaque
  so_far = trail.with(robot)
  trail.onward(cave.walls).plus(Poses { north: 1 }) == so_far
    and trail.is_apart_from(pose_of(robot))
    and so_far.squares() & (cave.walls | robot.tokens_left) == 0
    and robot.tokens_left & ~cave.tokens == 0
}

pub spec fn Poses.with(self, robot: Robot) -> Poses { @plus(pose_of(robot)) }

pub proof fn trail_begins(robot: Robot, cave: World) {
  require Exercise.cave.is_kept_by(cave)
  require robot == Robot { square: 0, facing: :north, tokens_left: cave.tokens & ~only(0) }
  claim is_trail(Poses {}, robot, cave)

  unfold Exercise.cave.is_kept_by(cave)
  unfold is_trail(Poses {}, robot, cave)
}

// While there's a token left, each try is from a new pose.
pub proof fn trail_goes_on(trail: Poses, robot: Robot, cave: World) {
  require Exercise.cave.is_kept_by(cave), is_trail(trail, robot, cave)

  spec (next, longer) = (after_try(robot, cave.walls), trail.with(robot))
  claim longer.size() > trail.size()
  claim next.tokens_left == 0 or is_trail(longer, next, cave)

  unfold is_trail(trail, robot, cave)
  unfold is_trail(longer, next, cave)
  grows(trail, robot)
  try_leads_onward(robot, cave.walls)
  only_one_leads_to_each(trail, pose_of(robot), cave.walls)
  trail_grows(
    trail.onward(cave.walls),
    longer,
    pose_of(next),
    cave.walls,
    robot.tokens_left,
    next.tokens_left,
  )
  if not longer.is_apart_from(pose_of(next)) {
    comes_round(trail.onward(cave.walls), longer, next)
    outline_passes_every_token(longer, cave)
  }
}

spec fn pose_of(robot: Robot) -> Poses {
  match robot.facing {
    :north => Poses { north: only(robot.square) }
    :east => Poses { east: only(robot.square) }
    :south => Poses { south: only(robot.square) }
    :west => Poses { west: only(robot.square) }
  }
}

spec fn Poses.plus(self, other: Poses) -> Poses {
  Poses {
    north: @north | other.north,
    east: @east | other.east,
    south: @south | other.south,
    west: @west | other.west,
  }
}

spec fn Poses.common(self, other: Poses) -> Poses {
  Poses {
    north: @north & other.north,
    east: @east & other.east,
    south: @south & other.south,
    west: @west & other.west,
  }
}

spec fn Poses.is_apart_from(self, other: Poses) -> Bool { @common(other).squares() == 0 }

spec fn Poses.squares(self) -> Squares { @north | @east | @south | @west }

// Returns the poses that a try leads to from these.
spec fn Poses.onward(self, walls: Squares) -> Poses {
  opaque
  Poses {
    north: arriving(@west, @east, :east, walls),
    east: arriving(@north, @south, :south, walls),
    south: arriving(@east, @west, :west, walls),
    west: arriving(@south, @north, :north, walls),
  }
}

// A robot has either just turned from a wall on its left, or moved in from that side.
spec fn arriving(turning: Squares, moving: Squares, right: Direction, walls: Squares) -> Squares {
  ~walls & ((turning & ~shifted(~walls, right)) | shifted(moving & ~walls, right))
}

spec fn is_open_beside(square: Int, way: Direction, walls: Squares) -> Bool {
  match way {
    :north => square >= side and not is_in(walls, square - side)
    :east => square % side < side - 1 and not is_in(walls, square + 1)
    :south => square + side < 64 and not is_in(walls, square + side)
    :west => square % side > 0 and not is_in(walls, square - 1)
  }
}

spec fn follows_at(next: Poses, poses: Poses, walls: Squares, square: Int) -> Bool {
  if is_in(walls, square) { return not is_in(next.squares(), square) }
  north = if is_open_beside(square, :west, walls) {
    is_in(poses.east, square - 1)
  } else {
    is_in(poses.west, square)
  }

  east = if is_open_beside(square, :north, walls) {
    is_in(poses.south, square - side)
  } else {
    is_in(poses.north, square)
  }

  south = if is_open_beside(square, :east, walls) {
    is_in(poses.west, square + 1)
  } else {
    is_in(poses.east, square)
  }

  west = if is_open_beside(square, :south, walls) {
    is_in(poses.north, square + side)
  } else {
    is_in(poses.south, square)
  }

  is_in(next.north, square) == north
    and is_in(next.east, square) == east
    and is_in(next.south, square) == south
    and is_in(next.west, square) == west
}

proof fn onward_at(poses: Poses, walls: Squares, square: Int) {
  claim not (0 <= square < 64) or follows_at(poses.onward(walls), poses, walls, square)

  unfold poses.onward(walls)
}

spec fn Poses.matches_at(self, other: Poses, square: Int) -> Bool {
  is_in(@north, square) == is_in(other.north, square)
    and is_in(@east, square) == is_in(other.east, square)
    and is_in(@south, square) == is_in(other.south, square)
    and is_in(@west, square) == is_in(other.west, square)
}

proof fn same_by_squares(a: Poses, b: Poses) {
  require every square in 0..64 { a.matches_at(b, square) }
  claim a == b

  same_squares(a.north, b.north)
  same_squares(a.east, b.east)
  same_squares(a.south, b.south)
  same_squares(a.west, b.west)
}

pub proof fn same_squares(a: Squares, b: Squares) {
  claim (a == b) == every square in 0..64 { is_in(a, square) == is_in(b, square) } by bits
}

pub proof fn only_has(square: Int) {
  require 0 <= square < 64
  claim every other in 0..64 { is_in(only(square), other) == (other == square) }
}

proof fn grows(trail: Poses, robot: Robot) {
  require trail.is_apart_from(pose_of(robot))
  claim trail.with(robot).size() > trail.size()

  longer = trail.with(robot)
  match robot.facing {
    :north => world.more_squares(trail.north, longer.north)
    :east => world.more_squares(trail.east, longer.east)
    :south => world.more_squares(trail.south, longer.south)
    :west => world.more_squares(trail.west, longer.west)
  }
}

proof fn try_leads_onward(robot: Robot, walls: Squares) {
  require pose_of(robot).squares() & (walls | robot.tokens_left) == 0

  spec next = after_try(robot, walls)
  claim pose_of(robot).onward(walls) == pose_of(next)
  claim pose_of(next).squares() & (walls | next.tokens_left) == 0
  claim next.tokens_left & ~robot.tokens_left == 0

  try_by_squares(robot, walls)
  only_has(robot.square)
  only_has(next.square)
  prove not is_in(walls, robot.square)
  prove pose_of(robot).squares() == only(robot.square)
    and pose_of(next).squares() == only(next.square)
  stays_clear(only(next.square), walls, robot.tokens_left)
  prove every square in 0..64 {
    pose_of(robot).onward(walls).matches_at(pose_of(next), square)
  } by {
    onward_at(pose_of(robot), walls, square)
    cases robot.facing
  }

  same_by_squares(pose_of(robot).onward(walls), pose_of(next))
}

proof fn stays_clear(here: Squares, walls: Squares, tokens: Squares) {
  claim if here & walls == 0 { here & (walls | (tokens & ~here)) == 0 } by bits
  claim if here & (walls | tokens) == 0 { here & walls == 0 } by bits
}

proof fn try_by_squares(robot: Robot, walls: Squares) {
  spec next = after_try(robot, walls)
  claim if is_open_beside(robot.square, robot.facing, walls) {
    next.square == robot.square + side * robot.facing.rows + robot.facing.columns
      and Int(next.facing) == (Int(robot.facing) + 3) % 4
      and next.tokens_left == robot.tokens_left & ~only(next.square)
      and only(next.square) & walls == 0
  } else {
    next.square == robot.square
      and Int(next.facing) == (Int(robot.facing) + 1) % 4
      and next.tokens_left == robot.tokens_left
  }

  unfold is_blocked(robot.square, robot.facing, walls)
  cases robot.facing
}

proof fn only_one_leads_to_each(these: Poses, others: Poses, walls: Squares) {
  require these.is_apart_from(others)

  spec (first, second) = (these.onward(walls), others.onward(walls))
  claim first.is_apart_from(second)
  claim these.plus(others).onward(walls) == first.plus(second)

  prove every square in 0..64 { not is_in(these.common(others).squares(), square) }
  prove every square in 0..64 {
    first.common(second).matches_at(Poses {}, square)
      and these.plus(others).onward(walls).matches_at(first.plus(second), square)
  } by {
    onward_at(these, walls, square)
    onward_at(others, walls, square)
    onward_at(these.plus(others), walls, square)
  }

  same_by_squares(first.common(second), Poses {})
  same_by_squares(these.plus(others).onward(walls), first.plus(second))
}

proof fn trail_grows(
  later: Poses,
  all: Poses,
  next: Poses,
  walls: Squares,
  before: Squares,
  after: Squares,
) {
  require later.plus(Poses { north: 1 }) == all, after & ~before == 0
  require all.squares() & (walls | before) == 0, next.squares() & (walls | after) == 0
  claim later.plus(next).plus(Poses { north: 1 }) == all.plus(next) by bits
  claim all.plus(next).squares() & (walls | after) == 0 by bits
}

proof fn comes_round(later: Poses, all: Poses, robot: Robot) {
  require later.plus(Poses { north: 1 }) == all
  require later.is_apart_from(pose_of(robot)), not all.is_apart_from(pose_of(robot))
  claim pose_of(robot) == Poses { north: 1 }
}

spec fn Poses.is_outline(self, walls: Squares) -> Bool {
  @onward(walls) == self and @north & 1 == 1
}

// Says whether the outline runs along the west side of a square.
spec fn runs_west_of(outline: Poses, walls: Squares, square: Int) -> Bool {
  if is_in(walls, square) { return square % side > 0 and is_in(outline.east, square - 1) }
  is_in(outline.west, square) and not is_open_beside(square, :west, walls)
}

spec fn runs_north_of(outline: Poses, walls: Squares, square: Int) -> Bool {
  if is_in(walls, square) { return is_in(outline.south, square - side) }
  is_in(outline.north, square) and not is_open_beside(square, :north, walls)
}

// Returns those of the first squares that have an odd number of the outline's sides to their west.
spec fn inside_of(outline: Poses, walls: Squares, end: Int) -> Squares {
  opaque

  require 0 <= end <= 64
  claim every square in 0..64 {
    is_in(result, square) == (square < end and is_inside(outline, walls, square))
  }

  if end == 0 { return 0 }
  inside_of(outline, walls, end - 1)
    | if is_inside(outline, walls, end - 1) { only(end - 1) } else { 0 }
}

spec fn is_inside(outline: Poses, walls: Squares, square: Int) -> Bool {
  opaque
  if square < 0 { return false }
  runs_west_of(outline, walls, square)
    != (square % side > 0 and is_inside(outline, walls, square - 1))
}

// Going north, too, changes sides just where the outline is crossed.
proof fn crossing_north(outline: Poses, walls: Squares, square: Int) {
  require outline.is_outline(walls), 0 <= square < 64
  claim is_inside(outline, walls, square)
    == (runs_north_of(outline, walls, square) != is_inside(outline, walls, square - side))

  unfold is_inside(outline, walls, square)
  unfold is_inside(outline, walls, square - side)
  corner_of_outline(outline, walls, square)
  if square % side > 0 { crossing_north(outline, walls, square - 1) }
}

// An even number of the outline's sides meet at a square's top left corner.
proof fn corner_of_outline(outline: Poses, walls: Squares, square: Int) {
  require outline.is_outline(walls), 0 <= square < 64
  claim (runs_west_of(outline, walls, square) != runs_north_of(outline, walls, square))
    == ((square >= side and runs_west_of(outline, walls, square - side))
      != (square % side > 0 and runs_north_of(outline, walls, square - 1)))

  around_corner(outline, walls, square)
}

proof fn around_corner(outline: Poses, walls: Squares, square: Int) {
  require outline.is_outline(walls), 0 <= square < 64
  claim follows_at(outline, outline, walls, square)
  claim square < 1 or follows_at(outline, outline, walls, square - 1)
  claim square < side or follows_at(outline, outline, walls, square - side)
  claim square < side + 1 or follows_at(outline, outline, walls, square - side - 1)

  onward_at(outline, walls, square)
  onward_at(outline, walls, square - 1)
  onward_at(outline, walls, square - side)
  onward_at(outline, walls, square - side - 1)
}

proof fn crossing_east_edge(outline: Poses, walls: Squares, square: Int) {
  require outline.is_outline(walls), 0 <= square < 64, square % side == side - 1
  claim is_inside(outline, walls, square) == is_in(outline.east, square)

  crossing_north(outline, walls, square)
  around_corner(outline, walls, square)
  unfold is_inside(outline, walls, square - side)
  if square >= side { crossing_east_edge(outline, walls, square - side) }
}

proof fn crossing_south_edge(outline: Poses, walls: Squares, square: Int) {
  require outline.is_outline(walls), 64 - side <= square < 64
  claim is_inside(outline, walls, square) == is_in(outline.south, square)

  unfold is_inside(outline, walls, square)
  around_corner(outline, walls, square)
  if square % side > 0 { crossing_south_edge(outline, walls, square - 1) }
}

// Says how a square's side of the outline goes with those of the squares to its north and west.
spec fn fits_at(outline: Poses, walls: Squares, inside: Squares, square: Int) -> Bool {
  (row, column) = (square / side, square % side)
  is_in(inside, square)
      == (runs_west_of(outline, walls, square) != (column > 0 and is_in(inside, square - 1)))
    and is_in(inside, square)
      == (runs_north_of(outline, walls, square) != is_in(inside, square - side))
    and (column < side - 1 or is_in(inside, square) == is_in(outline.east, square))
    and (row < side - 1 or is_in(inside, square) == is_in(outline.south, square))
    and follows_at(outline, outline, walls, square)
}

proof fn inside_fits(outline: Poses, walls: Squares, square: Int) {
  require outline.is_outline(walls)
  claim not (0 <= square < 64) or fits_at(outline, walls, inside_of(outline, walls, 64), square)

  if not (0 <= square < 64) { return }

  unfold is_inside(outline, walls, square)
  unfold is_inside(outline, walls, square - side)
  onward_at(outline, walls, square)
  crossing_north(outline, walls, square)
  if square % side == side - 1 { crossing_east_edge(outline, walls, square) }
  if square >= 64 - side { crossing_south_edge(outline, walls, square) }
}

// Walls that touch, even by a corner, are on the same side of the outline.
proof fn walls_stay_together(outline: Poses, walls: Squares, square: Int) {
  require outline.is_outline(walls), 0 <= square < 64

  spec island = inside_of(outline, walls, 64) & walls
  claim is_in(around(island) & walls, square) == is_in(island, square)
  claim not is_in(island & edge, square)

  inside_fits(outline, walls, square - side - 1)
  inside_fits(outline, walls, square - side)
  inside_fits(outline, walls, square - side + 1)
  inside_fits(outline, walls, square - 1)
  inside_fits(outline, walls, square)
  inside_fits(outline, walls, square + 1)
  inside_fits(outline, walls, square + side - 1)
  inside_fits(outline, walls, square + side)
  inside_fits(outline, walls, square + side + 1)
  cases square
}

// With no walls inside, the robot can't leave, and the outline is wherever there's a wall beside
// it.
proof fn outline_is_whole(outline: Poses, walls: Squares, square: Int) {
  spec inside = inside_of(outline, walls, 64)

  require outline.is_outline(walls), 0 <= square < 64, inside & walls == 0

  claim not is_in(beside(inside) & ~walls & ~inside, square)
  claim if is_in(inside, square) and (is_in(edge, square) or is_in(beside(walls), square)) {
    is_in(outline.north, square)
      or is_in(outline.east, square)
      or is_in(outline.south, square)
      or is_in(outline.west, square)
  }

  prove every other in 0..64 { not is_in(inside & walls, other) }
  prove every other in 0..64 { not (is_in(inside, other) and is_in(walls, other)) }
  inside_fits(outline, walls, square)
  inside_fits(outline, walls, square + 1)
  inside_fits(outline, walls, square + side)
  cases square
}

proof fn outline_passes_every_token(outline: Poses, cave: World) {
  require Exercise.cave.is_kept_by(cave), outline.is_outline(cave.walls)
  claim cave.tokens & ~outline.squares() == 0

  (walls, inside) = (cave.walls, inside_of(outline, cave.walls, 64))
  prove every square in 0..64 {
    is_in(around(inside & walls) & walls, square) == is_in(inside & walls, square)
      and not is_in(inside & walls & edge, square)
  } by {
    walls_stay_together(outline, walls, square)
  }

  same_squares(around(inside & walls) & walls, inside & walls)
  same_squares(inside & walls & edge, 0)
  unfold Exercise.cave.is_kept_by(cave)
  unfold has_no_islands(walls)
  prove not is_island(inside & walls, walls)
  prove inside & walls == 0

  prove every square in 0..64 {
    not is_in(beside(inside) & ~walls & ~inside, square)
      and not is_in(inside & (edge | beside(walls)) & ~outline.squares(), square)
  } by {
    outline_is_whole(outline, walls, square)
  }

  same_squares(beside(inside) & ~walls & ~inside, 0)
  same_squares(inside & (edge | beside(walls)) & ~outline.squares(), 0)
  inside_fits(outline, walls, 0)
  solving.enclosed_areas_have_the_tokens(cave, inside)
  world.subset_by_squares(cave.tokens, inside)
}
