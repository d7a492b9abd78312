// Why rooms and corridors need no flood.
part of drafts

proof fn every_room_is_fair() {
  claim every tokens: Squares {
    every robot: u64 { is_draft(:room, 0, tokens, robot) }
  } by {
    room_is_fair(tokens, robot)
  }
}

proof fn room_is_fair(tokens: Squares, robot: u64) {
  claim is_draft(:room, 0, tokens, robot)

  room = unpacked(0, tokens, robot)
  reached = room.reachable()
  world.no_area_is_enclosed_without_walls(reached)
}

proof fn corridor_is_fair(walls: Squares, tokens: Squares, start: u64, facing: u64) {
  require start < 64, facing < 4, not is_in(walls, start)
  require tokens & ~line_of_sight(walls, rotated(1, start), facing) == 0
  claim is_draft(:corridor, walls, tokens, packed_robot(start, facing))

  corridor = unpacked(walls, tokens, packed_robot(start, facing))
  prove corridor.start == start and corridor.facing == Direction.all[Int(facing)]
  prove rotated(1, start) == only(corridor.start)
  sight_is_straight_ahead(corridor, facing)
  reached = corridor.reachable()
  world.straight_walks_stay_inside(corridor, reached, side - 1)
  world.reachable_is_exact(corridor, reached)
  unfold is_fair_world(:corridor, walls, tokens, packed_robot(start, facing))
}

spec fn one_further(passed: Squares, facing: Direction, walls: Squares) -> Squares {
  passed | (shifted(passed, facing) & ~walls)
}

spec fn three_further(passed: Squares, facing: Direction, walls: Squares) -> Squares {
  one_further(one_further(one_further(passed, facing, walls), facing, walls), facing, walls)
}

spec fn seven_further(passed: Squares, facing: Direction, walls: Squares) -> Squares {
  one_further(three_further(three_further(passed, facing, walls), facing, walls), facing, walls)
}

proof fn doubling_goes_seven_squares(walls: Squares, here: Squares) {
  claim line_of_sight(walls, here, 0) == seven_further(here, :north, walls) by bits
  claim line_of_sight(walls, here, 1) == seven_further(here, :east, walls) by bits
  claim line_of_sight(walls, here, 2) == seven_further(here, :south, walls) by bits
  claim line_of_sight(walls, here, 3) == seven_further(here, :west, walls) by bits
}

proof fn sight_is_straight_ahead(corridor: World, facing: u64) {
  require facing == Int(corridor.facing)
  claim line_of_sight(corridor.walls, only(corridor.start), facing) == straight_ahead(corridor, 7)

  doubling_goes_seven_squares(corridor.walls, only(corridor.start))
}
