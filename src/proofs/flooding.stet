// Why the floods in many worlds add nothing that they shouldn't.
part of floods

proof fn walk_on(there: Plane, from: Int, here: Plane, to: Int, starts: Planes, walls: Planes) {
  require 0 <= to < 64, is_walked_to(here, to, starts, walls)
  require there == zeros or (are_neighbors(from, to) and is_walked_to(there, from, starts, walls))
  claim is_walked_to(either(here, without(there, walls[to])), to, starts, walls)
}

// Reads one slot's answer out of the planes.
pub proof fn found_squares_are_inside(
  starts: Planes,
  walls: Planes,
  reached: Planes,
  slot: Int,
  its_walls: Squares,
  found: Squares,
  area: Squares,
) {
  require 0 <= slot < plane_size, is_enclosed(area, its_walls)
  require holds_number(walls, slot, its_walls), holds_number(reached, slot, found)
  require every square in 0..64 {
    if is_set(starts[square], slot) { is_in(area, square) }
  }

  require every square in 0..64 { is_walked_to(reached[square], square, starts, walls) }
  claim found & ~area == 0

  prove every from in 0..64 {
    every to in 0..64 {
      if are_neighbors(from, to) and is_in(area, from) and not is_set(walls[to], slot) {
        is_in(area, to)
      }
    }
  } by {
    world.stays_inside(area, its_walls, from, to)
  }

  prove every square in 0..64 {
    if is_in(found, square) { is_in(area, square) }
  }
}

spec fn are_joined_parts(joined: Plane, i: Int, walls: [Squares]) -> Bool {
  0 <= i < 8
    and walls.size == 64
    and every k in 0..8 { is_joined_part(joined[k], walls[8 * i + k]) }
}

proof fn joins_more(joined: Squares, further: Squares, walls: Squares) {
  require is_joined_part(joined, walls), further & ~walls == 0
  require further & ~(around(joined) | edge) == 0, joined & walls & ~further == 0
  claim is_joined_part(further, walls)

  world.growth_makes_no_islands(joined, further)
}
