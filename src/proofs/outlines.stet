// Why a trail that has come round is the whole outline of a cave's open squares.
part of wall_following

spec fn Poses.is_outline(self, walls: Squares) -> Bool {
  @onward(walls) == self and @north & 1 == 1
}

// Says whether the outline runs along the west side of a square.
spec fn runs_west_of(outline: Poses, walls: Squares, square: Int) -> Bool {
  if is_in(walls, square) { return square % side > 0 and is_in(outline.east, square - 1) }
  is_in(outline.west, square) and not is_open_beside(square, :west, walls)
}

spec fn runs_north_of(outline: Poses, walls: Squares, square: Int) -> Bool {
  if is_in(walls, square) { return is_in(outline.south, square - side) }
  is_in(outline.north, square) and not is_open_beside(square, :north, walls)
}

// Returns those of the first squares that have an odd number of the outline's sides to their west.
spec fn inside_of(outline: Poses, walls: Squares, end: Int) -> Squares {
  opaque

  require 0 <= end <= 64
  claim every square in 0..64 {
    is_in(result, square) == (square < end and is_inside(outline, walls, square))
  }

  if end == 0 { return 0 }
  inside_of(outline, walls, end - 1)
    | if is_inside(outline, walls, end - 1) { only(end - 1) } else { 0 }
}

spec fn is_inside(outline: Poses, walls: Squares, square: Int) -> Bool {
  opaque
  if square < 0 { return false }
  runs_west_of(outline, walls, square)
    != (square % side > 0 and is_inside(outline, walls, square - 1))
}

// Going north, too, changes sides just where the outline is crossed.
proof fn crossing_north(outline: Poses, walls: Squares, square: Int) {
  require outline.is_outline(walls), 0 <= square < 64
  claim is_inside(outline, walls, square)
    == (runs_north_of(outline, walls, square) != is_inside(outline, walls, square - side))

  corner_of_outline(outline, walls, square)
  if square % side > 0 { crossing_north(outline, walls, square - 1) }
}

// An even number of the outline's sides meet at a square's top left corner.
proof fn corner_of_outline(outline: Poses, walls: Squares, square: Int) {
  require outline.is_outline(walls), 0 <= square < 64
  claim (runs_west_of(outline, walls, square) != runs_north_of(outline, walls, square))
    == ((square >= side and runs_west_of(outline, walls, square - side))
      != (square % side > 0 and runs_north_of(outline, walls, square - 1)))

  around_corner(outline, walls, square)
}

proof fn around_corner(outline: Poses, walls: Squares, square: Int) {
  require outline.is_outline(walls), 0 <= square < 64
  claim follows_at(outline, outline, walls, square)
  claim square < 1 or follows_at(outline, outline, walls, square - 1)
  claim square < side or follows_at(outline, outline, walls, square - side)
  claim square < side + 1 or follows_at(outline, outline, walls, square - side - 1)

  onward_at(outline, walls, square)
  onward_at(outline, walls, square - 1)
  onward_at(outline, walls, square - side)
  onward_at(outline, walls, square - side - 1)
}

proof fn crossing_east_edge(outline: Poses, walls: Squares, square: Int) {
  require outline.is_outline(walls), 0 <= square < 64, square % side == side - 1
  claim is_inside(outline, walls, square) == is_in(outline.east, square)

  crossing_north(outline, walls, square)
  around_corner(outline, walls, square)
  if square >= side { crossing_east_edge(outline, walls, square - side) }
}

proof fn crossing_south_edge(outline: Poses, walls: Squares, square: Int) {
  require outline.is_outline(walls), 64 - side <= square < 64
  claim is_inside(outline, walls, square) == is_in(outline.south, square)

  around_corner(outline, walls, square)
  if square % side > 0 { crossing_south_edge(outline, walls, square - 1) }
}

// Says how a square's side of the outline goes with those of the squares to its north and west.
spec fn fits_at(outline: Poses, walls: Squares, inside: Squares, square: Int) -> Bool {
  (row, column) = (square / side, square % side)
  is_in(inside, square)
      == (runs_west_of(outline, walls, square) != (column > 0 and is_in(inside, square - 1)))
    and is_in(inside, square)
      == (runs_north_of(outline, walls, square) != is_in(inside, square - side))
    and (column < side - 1 or is_in(inside, square) == is_in(outline.east, square))
    and (row < side - 1 or is_in(inside, square) == is_in(outline.south, square))
    and follows_at(outline, outline, walls, square)
}

proof fn inside_fits(outline: Poses, walls: Squares, square: Int) {
  require outline.is_outline(walls)
  claim not (0 <= square < 64) or fits_at(outline, walls, inside_of(outline, walls, 64), square)

  if not (0 <= square < 64) { return }

  onward_at(outline, walls, square)
  crossing_north(outline, walls, square)
  if square % side == side - 1 { crossing_east_edge(outline, walls, square) }
  if square >= 64 - side { crossing_south_edge(outline, walls, square) }
}

// Walls that touch, even by a corner, are on the same side of the outline.
proof fn walls_stay_together(outline: Poses, walls: Squares, square: Int) {
  require outline.is_outline(walls), 0 <= square < 64

  spec island = inside_of(outline, walls, 64) & walls
  claim is_in(around(island) & walls, square) == is_in(island, square)
  claim not is_in(island & edge, square)

  inside_fits(outline, walls, square - side - 1)
  inside_fits(outline, walls, square - side)
  inside_fits(outline, walls, square - side + 1)
  inside_fits(outline, walls, square - 1)
  inside_fits(outline, walls, square)
  inside_fits(outline, walls, square + 1)
  inside_fits(outline, walls, square + side - 1)
  inside_fits(outline, walls, square + side)
  inside_fits(outline, walls, square + side + 1)
}

// With no walls inside, the robot can't leave, and the outline is wherever there's a wall beside
// it.
proof fn outline_is_whole(outline: Poses, walls: Squares, square: Int) {
  spec inside = inside_of(outline, walls, 64)

  require outline.is_outline(walls), 0 <= square < 64, inside & walls == 0

  claim not is_in(beside(inside) & ~walls & ~inside, square)
  claim if is_in(inside, square) and (is_in(edge, square) or is_in(beside(walls), square)) {
    is_in(outline.north, square)
      or is_in(outline.east, square)
      or is_in(outline.south, square)
      or is_in(outline.west, square)
  }

  prove every other in 0..64 { not is_in(inside & walls, other) }
  prove every other in 0..64 { not (is_in(inside, other) and is_in(walls, other)) }
  inside_fits(outline, walls, square)
  inside_fits(outline, walls, square + 1)
  inside_fits(outline, walls, square + side)
  cases square
}

proof fn outline_passes_every_token(outline: Poses, cave: World) {
  require Exercise.cave.is_kept_by(cave), outline.is_outline(cave.walls)
  claim cave.tokens & ~outline.squares() == 0

  (walls, inside) = (cave.walls, inside_of(outline, cave.walls, 64))
  prove every square in 0..64 {
    is_in(around(inside & walls) & walls, square) == is_in(inside & walls, square)
      and not is_in(inside & walls & edge, square)
  } by {
    walls_stay_together(outline, walls, square)
  }

  same_squares(around(inside & walls) & walls, inside & walls)
  same_squares(inside & walls & edge, 0)
  unfold Exercise.cave.is_kept_by(cave)
  prove not is_island(inside & walls, walls)

  prove every square in 0..64 {
    not is_in(beside(inside) & ~walls & ~inside, square)
      and not is_in(inside & (edge | beside(walls)) & ~outline.squares(), square)
  } by {
    outline_is_whole(outline, walls, square)
  }

  same_squares(beside(inside) & ~walls & ~inside, 0)
  same_squares(inside & (edge | beside(walls)) & ~outline.squares(), 0)
  inside_fits(outline, walls, 0)
  solvability_proof.enclosed_areas_have_the_tokens(cave, inside)
  world.subset_by_squares(cave.tokens, inside)
}
