// Why a flood finds just the squares that a robot can walk to.
part of world

// Says whether one move leads from the first square to the second.
pub spec fn are_neighbors(from: Int, to: Int) -> Bool {
  0 <= from < 64
    and 0 <= to < 64
    and (from == to - side
      or from == to + side
      or (to % side > 0 and from == to - 1)
      or (to % side < side - 1 and from == to + 1))
}

pub proof fn spare_moves(world: World, to: Int, moves: Int, more: Int) {
  require can_walk(world, to, moves), moves <= more
  decreases moves
  claim can_walk(world, to, more)

  if to != world.start {
    from = previous_square(world, to, moves)
    spare_moves(world, from, moves - 1, more - 1)
  }
}

// Returns the square that a walk comes from.
pub spec fn previous_square(world: World, to: Int, moves: Int) -> Int {
  require can_walk(world, to, moves), to != world.start
  claim are_neighbors(result, to) and can_walk(world, result, moves - 1)

  if can_walk(world, to - side, moves - 1) { return to - side }
  if can_walk(world, to + side, moves - 1) { return to + side }
  if to % side > 0 and can_walk(world, to - 1, moves - 1) { to - 1 } else { to + 1 }
}

proof fn one_more_move(world: World, reached: Squares, further: Squares, moves: Int) {
  require 0 <= moves < 63, can_walk_to_all(world, reached, moves)
  require further == reached | (beside(reached) & ~world.walls)
  claim can_walk_to_all(world, further, moves + 1)
  claim if is_in(reached, world.start) { is_in(further, world.start) }
  claim if further == reached {
    can_walk_to_all(world, reached, 63) and is_enclosed(reached, world.walls)
  } else {
    reached != 0 and further.count_ones() > reached.count_ones()
  }

  unfold can_walk_to_all(world, reached, moves)

  prove every square in 0..64 {
    if is_in(reached, square) { can_walk(world, square, 63) }
  } by {
    spare_moves(world, square, moves, 63)
  }

  grows(reached, further, world.walls)
}

proof fn grows(reached: Squares, further: Squares, walls: Squares) {
  require further == reached | (beside(reached) & ~walls)
  claim every square in 0..64 {
    if is_in(reached, square) { is_in(further, square) }
  }

  claim if further == reached {
    is_enclosed(reached, walls)
  } else {
    reached != 0 and further.count_ones() > reached.count_ones()
  }

  prove reached & ~further == 0

  if further != reached { more_squares(reached, further) }
  unfold is_enclosed(reached, walls)
}

pub proof fn more_squares(fewer: Squares, more: Squares) {
  require fewer & ~more == 0, fewer != more
  claim more.count_ones() > fewer.count_ones()
}

proof fn nothing_or_everything(area: Squares, walls: Squares) {
  claim if area == 0 or area.count_ones() == 64 { is_enclosed(area, walls) }
}

pub proof fn stays_inside(area: Squares, walls: Squares, from: Int, to: Int) {
  require is_enclosed(area, walls), are_neighbors(from, to)
  claim if is_in(area, from) and not is_in(walls, to) { is_in(area, to) }
}

pub proof fn walk_stays_inside(world: World, area: Squares, to: Int, moves: Int) {
  require is_enclosed(area, world.walls), is_in(area, world.start), can_walk(world, to, moves)
  decreases moves
  claim is_in(area, to)

  if to != world.start {
    from = previous_square(world, to, moves)
    walk_stays_inside(world, area, from, moves - 1)
  }
}

pub proof fn reachable_is_exact(world: World, reached: Squares) {
  require can_walk_to_all(world, reached, 63), is_enclosed(reached, world.walls)
  require is_in(world.walls, world.start) or is_in(reached, world.start)
  claim can_walk_to_every_token(world)
    == (not is_in(world.walls, world.start) and world.tokens & ~reached == 0)

  subset_by_squares(world.tokens, reached)
  if can_walk_to_every_token(world) {
    prove every square in 0..64 {
      if is_in(world.tokens, square) { is_in(reached, square) }
    } by {
      walk_stays_inside(world, reached, square, 63)
    }
  }
}

pub proof fn subset_by_squares(part: Squares, whole: Squares) {
  claim (part & ~whole == 0) == every square in 0..64 {
    if is_in(part, square) { is_in(whole, square) }
  } by bits
}

pub proof fn straight_walks_stay_inside(world: World, area: Squares, moves: Int) {
  require is_enclosed(area, world.walls), is_in(area, world.start)
  claim straight_ahead(world, moves) & ~area == 0

  if moves > 0 {
    straight_walks_stay_inside(world, area, moves - 1)
    step_stays_inside(straight_ahead(world, moves - 1), world.facing, area, world.walls)
  }
}

proof fn step_stays_inside(from: Squares, facing: Direction, area: Squares, walls: Squares) {
  require is_enclosed(area, walls), from & ~area == 0
  claim (from | (shifted(from, facing) & ~walls)) & ~area == 0
}

// Walls make no island if each is added on the edge, or against one that was there already.
pub proof fn growth_makes_no_islands(walls: Squares, more: Squares) {
  require has_no_islands(walls), walls & ~more == 0, more & ~(around(walls) | edge) == 0
  claim has_no_islands(more)

  prove every island: Squares { not is_island(island, more) } by {
    part_of_island(walls, more, island)
  }
}

proof fn part_of_island(walls: Squares, more: Squares, island: Squares) {
  require walls & ~more == 0, more & ~(around(walls) | edge) == 0, is_island(island, more)
  claim is_island(island & walls, walls) by bits
}

// When the walls that are joined to the edge can spread no further, any others make an island.
pub proof fn spreading_from_edge(walls: Squares, joined: Squares, further: Squares) {
  require has_no_islands(joined), joined & ~walls == 0, walls & edge & ~joined == 0
  require further == walls & around(joined)
  claim has_no_islands(further) and further & ~walls == 0 and walls & edge & ~further == 0
  claim if further == joined and joined != walls { not has_no_islands(walls) }

  growth_makes_no_islands(joined, further)
  if further == joined and joined != walls { prove is_island(walls & ~joined, walls) by bits }
}

pub proof fn no_area_is_enclosed_without_walls(area: Squares) {
  claim if is_enclosed(area, 0) { area == 0 or ~area == 0 }
}
