// Why each try leads to one new pose, until the trail comes round.
part of wall_following

spec fn pose_of(robot: Robot) -> Poses {
  match robot.facing {
    :north => Poses { north: only(robot.square) }
    :east => Poses { east: only(robot.square) }
    :south => Poses { south: only(robot.square) }
    :west => Poses { west: only(robot.square) }
  }
}

spec fn Poses.plus(self, other: Poses) -> Poses {
  Poses {
    north: @north | other.north,
    east: @east | other.east,
    south: @south | other.south,
    west: @west | other.west,
  }
}

spec fn Poses.common(self, other: Poses) -> Poses {
  Poses {
    north: @north & other.north,
    east: @east & other.east,
    south: @south & other.south,
    west: @west & other.west,
  }
}

spec fn Poses.is_apart_from(self, other: Poses) -> Bool { @common(other).squares() == 0 }

spec fn Poses.squares(self) -> Squares { @north | @east | @south | @west }

// Returns the poses that a try leads to from these.
spec fn Poses.onward(self, walls: Squares) -> Poses {
  opaque
  Poses {
    north: arriving(@west, @east, :east, walls),
    east: arriving(@north, @south, :south, walls),
    south: arriving(@east, @west, :west, walls),
    west: arriving(@south, @north, :north, walls),
  }
}

// A robot has either just turned from a wall on its left, or moved in from that side.
spec fn arriving(turning: Squares, moving: Squares, right: Direction, walls: Squares) -> Squares {
  ~walls & ((turning & ~shifted(~walls, right)) | shifted(moving & ~walls, right))
}

spec fn is_open_beside(square: Int, way: Direction, walls: Squares) -> Bool {
  match way {
    :north => square >= side and not is_in(walls, square - side)
    :east => square % side < side - 1 and not is_in(walls, square + 1)
    :south => square + side < 64 and not is_in(walls, square + side)
    :west => square % side > 0 and not is_in(walls, square - 1)
  }
}

spec fn follows_at(next: Poses, poses: Poses, walls: Squares, square: Int) -> Bool {
  if is_in(walls, square) { return not is_in(next.squares(), square) }
  north = if is_open_beside(square, :west, walls) {
    is_in(poses.east, square - 1)
  } else {
    is_in(poses.west, square)
  }

  east = if is_open_beside(square, :north, walls) {
    is_in(poses.south, square - side)
  } else {
    is_in(poses.north, square)
  }

  south = if is_open_beside(square, :east, walls) {
    is_in(poses.west, square + 1)
  } else {
    is_in(poses.east, square)
  }

  west = if is_open_beside(square, :south, walls) {
    is_in(poses.north, square + side)
  } else {
    is_in(poses.south, square)
  }

  is_in(next.north, square) == north
    and is_in(next.east, square) == east
    and is_in(next.south, square) == south
    and is_in(next.west, square) == west
}

proof fn onward_at(poses: Poses, walls: Squares, square: Int) {
  claim not (0 <= square < 64) or follows_at(poses.onward(walls), poses, walls, square)

  unfold poses.onward(walls)
}

spec fn Poses.matches_at(self, other: Poses, square: Int) -> Bool {
  is_in(@north, square) == is_in(other.north, square)
    and is_in(@east, square) == is_in(other.east, square)
    and is_in(@south, square) == is_in(other.south, square)
    and is_in(@west, square) == is_in(other.west, square)
}

proof fn same_by_squares(a: Poses, b: Poses) {
  require every square in 0..64 { a.matches_at(b, square) }
  claim a == b

  same_squares(a.north, b.north)
  same_squares(a.east, b.east)
  same_squares(a.south, b.south)
  same_squares(a.west, b.west)
}

pub proof fn same_squares(a: Squares, b: Squares) {
  claim (a == b) == every square in 0..64 { is_in(a, square) == is_in(b, square) } by bits
}

pub proof fn only_has(square: Int) {
  require 0 <= square < 64
  claim every other in 0..64 { is_in(only(square), other) == (other == square) }
}

proof fn grows(trail: Poses, robot: Robot) {
  require trail.is_apart_from(pose_of(robot))
  claim trail.with(robot).size() > trail.size()

  longer = trail.with(robot)
  match robot.facing {
    :north => world.more_squares(trail.north, longer.north)
    :east => world.more_squares(trail.east, longer.east)
    :south => world.more_squares(trail.south, longer.south)
    :west => world.more_squares(trail.west, longer.west)
  }
}

proof fn try_leads_onward(robot: Robot, walls: Squares) {
  require pose_of(robot).squares() & (walls | robot.tokens_left) == 0

  spec next = after_try(robot, walls)
  claim pose_of(robot).onward(walls) == pose_of(next)
  claim pose_of(next).squares() & (walls | next.tokens_left) == 0
  claim next.tokens_left & ~robot.tokens_left == 0

  try_by_squares(robot, walls)
  only_has(robot.square)
  only_has(next.square)
  prove not is_in(walls, robot.square)
  prove pose_of(robot).squares() == only(robot.square)
    and pose_of(next).squares() == only(next.square)
  stays_clear(only(next.square), walls, robot.tokens_left)
  prove every square in 0..64 {
    pose_of(robot).onward(walls).matches_at(pose_of(next), square)
  } by {
    onward_at(pose_of(robot), walls, square)
  }

  same_by_squares(pose_of(robot).onward(walls), pose_of(next))
}

proof fn stays_clear(here: Squares, walls: Squares, tokens: Squares) {
  claim if here & walls == 0 { here & (walls | (tokens & ~here)) == 0 } by bits
  claim if here & (walls | tokens) == 0 { here & walls == 0 } by bits
}

proof fn try_by_squares(robot: Robot, walls: Squares) {
  spec next = after_try(robot, walls)
  claim if is_open_beside(robot.square, robot.facing, walls) {
    next.square == robot.square + side * robot.facing.rows + robot.facing.columns
      and Int(next.facing) == (Int(robot.facing) + 3) % 4
      and next.tokens_left == robot.tokens_left & ~only(next.square)
      and only(next.square) & walls == 0
  } else {
    next.square == robot.square
      and Int(next.facing) == (Int(robot.facing) + 1) % 4
      and next.tokens_left == robot.tokens_left
  }
}

proof fn only_one_leads_to_each(these: Poses, others: Poses, walls: Squares) {
  require these.is_apart_from(others)

  spec (first, second) = (these.onward(walls), others.onward(walls))
  claim first.is_apart_from(second)
  claim these.plus(others).onward(walls) == first.plus(second)

  prove every square in 0..64 { not is_in(these.common(others).squares(), square) }
  prove every square in 0..64 {
    first.common(second).matches_at(Poses {}, square)
      and these.plus(others).onward(walls).matches_at(first.plus(second), square)
  } by {
    onward_at(these, walls, square)
    onward_at(others, walls, square)
    onward_at(these.plus(others), walls, square)
  }

  same_by_squares(first.common(second), Poses {})
  same_by_squares(these.plus(others).onward(walls), first.plus(second))
}

proof fn trail_grows(
  later: Poses,
  all: Poses,
  next: Poses,
  walls: Squares,
  before: Squares,
  after: Squares,
) {
  require later.plus(Poses { north: 1 }) == all, after & ~before == 0
  require all.squares() & (walls | before) == 0, next.squares() & (walls | after) == 0
  claim later.plus(next).plus(Poses { north: 1 }) == all.plus(next) by bits
  claim all.plus(next).squares() & (walls | after) == 0 by bits
}

proof fn comes_round(later: Poses, all: Poses, robot: Robot) {
  require later.plus(Poses { north: 1 }) == all
  require later.is_apart_from(pose_of(robot)), not all.is_apart_from(pose_of(robot))
  claim pose_of(robot) == Poses { north: 1 }
}
