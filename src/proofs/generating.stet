// Why a cave or a wild world keeps its promise, once its flood is done.
part of generator

// Says whether a robot that isn't inside a wall can walk to each of these squares.
spec fn can_reach(walls: Squares, robot: u64, squares: Squares) -> Bool {
  opaque
  is_in(walls, robot % 64) or every area: Squares {
    if world.is_enclosed(area, walls) and is_in(area, robot % 64) { squares & ~area == 0 }
  }
}

proof fn all_start_at_top_left(starts: Planes, slot: Int) {
  require 0 <= slot < plane_size
  require every square in 0..64 {
    starts[square] == if square == 0 { ones } else { zeros }
  }

  claim holds_number(starts, slot, 1)
}

proof fn flood_is_reachable(
  starts: Planes,
  wall_planes: Planes,
  found: Planes,
  slot: Int,
  walls: Squares,
  robot: u64,
  squares: Squares,
) {
  require 0 <= slot < plane_size, holds_number(starts, slot, rotated(1, robot))
  require holds_number(wall_planes, slot, walls), holds_number(found, slot, squares)
  require every square in 0..64 {
    floods.is_walked_to(found[square], square, starts, wall_planes)
  }

  claim can_reach(walls, robot, squares)

  prove every area: Squares {
    if world.is_enclosed(area, walls) and is_in(area, robot % 64) { squares & ~area == 0 }
  } by {
    floods.found_squares_are_inside(starts, wall_planes, found, slot, walls, squares, area)
  }
}

proof fn tokens_are_in_reach(walls: Squares, tokens: Squares, robot: u64, squares: Squares) {
  require not is_in(walls, robot % 64), can_reach(walls, robot, squares), tokens & ~squares == 0
  claim world.can_walk_to_every_token(unpacked(walls, tokens, robot))

  reached = unpacked(walls, tokens, robot).reachable()
  unfold can_reach(walls, robot, squares)
  prove squares & ~reached == 0
  world.reachable_is_exact(unpacked(walls, tokens, robot), reached)
}

proof fn wild_world_is_fair(walls: Squares, tokens: Squares, robot: u64, squares: Squares) {
  require not is_in(walls, robot % 64), can_reach(walls, robot, squares), tokens & ~squares == 0
  claim tokens == 0 or is_fair_world(:wild, walls, tokens, robot)

  tokens_are_in_reach(walls, tokens, robot, squares)
}

proof fn cave_is_fair(
  drafted: Squares,
  walls: Squares,
  tokens: Squares,
  robot: u64,
  squares: Squares,
) {
  require is_draft(:cave, drafted, 0, robot), floods.is_joined_part(walls, drafted)
  require can_reach(walls, robot, squares), tokens & ~(squares & (edge | beside(walls))) == 0
  claim tokens == 0 or is_fair_world(:cave, walls, tokens, robot)

  tokens_are_in_reach(walls, tokens, robot, squares)
}

proof fn bits_are_added(mask: u64, row: u64, wanted: u64, at: Int) {
  require 0 <= at <= 48, row < 1 << 16
  claim every i in 0..64 {
    if has_bit(mask | ((row & wanted) << at), i) {
      has_bit(mask, i) or (at <= i < at + 16 and has_bit(row, i - at))
    }
  }
}
