// The kinds of world that homework can be set in, and how they're generated.
import masks { first_set_bit }
import random
import ./world {
  Direction, Square, Squares, World, beside, can_walk_to_every_token, edge, has_no_islands, only,
  shifted, side, straight_ahead,
}

pub table Exercise | promise: Str {
  corridor         | "Every token is under the robot or straight ahead, before the first wall."
  room             | "There are no walls, apart from the edge."
  cave             | "Following the wall from the top left corner passes every token."
  wild             | "Walls can be anywhere, but the robot can walk to every token."
}

// The promises, as README.md words them.
pub spec fn Exercise.is_kept_by(self, world: World) -> Bool {
  opaque

  claim if result { world.tokens != 0 and can_walk_to_every_token(world) }

  world.tokens != 0 and can_walk_to_every_token(world) and match self {
    :corridor => world.tokens & ~straight_ahead(world, side - 1) == 0
    :room => world.walls == 0
    :cave => world.start == 0
      and world.facing == :east
      and has_no_islands(world.walls)
      and world.tokens & ~(edge | beside(world.walls)) == 0
    :wild => true
  }
}

// Says whether it's fair to mark homework in this world.
pub fn Exercise.allows(self, world: World) -> Bool {
  claim result == @is_kept_by(world)

  @misfit(world) is none
}

// Why an exercise doesn't allow a world.
pub type Misfit =
  | wrong_start  // a cave's robot isn't in the top left corner, facing east
  | wall_in_room(Square)
  | island(Square)
  | out_of_reach(token: Square)
  | off_the_corridor(token: Square)
  | away_from_walls(token: Square)
  | no_token

// Returns the first thing that's wrong. Having no token comes last, since it names no square.
pub fn Exercise.misfit(self, world: World) -> Misfit? {
  claim (result is none) == @is_kept_by(world)

  if self == :room and first_of(world.walls) is some(wall) { return :wall_in_room(wall) }
  if self == :cave {
    if world.start != 0 or world.facing != :east { return :wrong_start }
    if first_of(world.walls & ~joined_to_edge(world.walls)) is some(wall) { return :island(wall) }
  }

  if first_of(world.tokens_out_of_reach()) is some(token) { return :out_of_reach(token) }

  // In a room or a wild world, a token can be on any square that can be reached.
  if first_of(world.tokens & ~@token_places(world)) is some(token) {
    return if self == :corridor { :off_the_corridor(token) } else { :away_from_walls(token) }
  }

  if world.tokens == 0 { :no_token } else { none }
}

fn first_of(squares: Squares) -> Square? { Square.of(first_set_bit(squares)) }

// Following the wall takes far longer in this cave than in nearly any that's generated. README.md
// has a drawing of it.
pub const winding_cave = World {
  walls: 0x104a_2491_4a28_5204,
  tokens: 0xefb5_db6e_b5d7_adfb,
  start: 0,
  facing: :east,
}

// Returns the world with this number. It depends on nothing else, so any core can make it. The
// marker uses the faster module generator, and the tests check that it makes just these worlds.
pub fn Exercise.generate(self, seed: u64, number: Size) -> World {
  claim @allows(result)
  claim @is_kept_by(result)

  var rng = random.stream(seed, number)
  loop {
    var draft = @layout(edit rng)
    places = @token_places(draft)

    // Most random corridors are a square or two long, so the longer ones are favored.
    if self == :corridor and places.count_ones() <= rng.below(side) { continue }
    draft.tokens = scattered(edit rng) & places & draft.reachable()
    if @allows(draft) { return draft }
  }
}

// Places the walls and the robot.
fn Exercise.layout(self, edit rng: random.Rng) -> World {
  if self == :cave {
    walls = joined_to_edge(scattered(edit rng) & ~only(0))
    return World { walls, tokens: 0, start: 0, facing: :east }
  }

  start = rng.below(64)
  walls = if self == :room { 0 } else { scattered(edit rng) & ~only(start) }
  World { walls, tokens: 0, start, facing: Direction.all[rng.below(4)] }
}

fn Exercise.token_places(self, world: World) -> Squares {
  match self {
    :corridor => line_of_sight(world)
    :cave => edge | beside(world.walls)
    :room | :wild => ~world.walls
  }
}

// Picks a half, a quarter, an eighth or a sixteenth of the squares, since some mistakes only show
// in a crowded world, and some in a bare one.
fn scattered(edit rng: random.Rng) -> Squares {
  var squares = rng.next()
  for _ in 0..rng.below(4) { squares &= rng.next() }
  squares
}

// Returns the robot's square, and those in front of it as far as the first wall.
fn line_of_sight(world: World) -> Squares {
  claim result == straight_ahead(world, side - 1)

  var seen: Squares = 0, next = only(world.start)
  for moves in 0..side {
    invariant seen | next == straight_ahead(world, moves)
    invariant moves == 0 or seen == straight_ahead(world, moves - 1)
    invariant shifted(seen, world.facing) & ~world.walls & ~(seen | next) == 0

    prove straight_ahead(world, moves + 1)
      == seen | next | (shifted(seen | next, world.facing) & ~world.walls)
    seen |= next
    next = shifted(next, world.facing) & ~world.walls
  }

  seen
}

// Leaves out the islands, which a robot that follows the outer wall would never reach. Walls that
// meet at a corner are joined, since the robot can't pass between them.
fn joined_to_edge(walls: Squares) -> Squares {
  claim (result == walls) == has_no_islands(walls)
  claim result & ~walls == 0

  var joined = walls & edge
  loop {
    // It spreads from all of the edge's walls, and only ever to walls that touch those it has.
    invariant has_no_islands(joined) and joined & ~walls == 0 and walls & edge & ~joined == 0

    wide = joined | shifted(joined, :east) | shifted(joined, :west)
    further = walls & (wide | shifted(wide, :north) | shifted(wide, :south))
    proof world.spreading_from_edge(walls, joined, further)
    if further == joined { return joined }
    joined = further
  }
}
