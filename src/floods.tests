import ./drawings { drawn }
import ./planes { plane_size, to_planes }
import ./world { Squares, World, only }

// Only one slot has anything to do, so no other can keep the flood going for it.
fn in_last_slot(squares: Squares) -> Planes {
  var planes = [zeros; 64]
  to_planes(List.filled(plane_size - 1, u64(0)) + [squares], edit planes)
  planes
}

fn expect_plain_walks(world: World) {
  var reached = in_last_slot(only(world.start) & ~world.walls)
  spread_walks(edit reached, in_last_slot(world.walls))
  expect reached == in_last_slot(world.reachable())
}

test "a robot reaches the squares that the plain flood finds" (world: World) {
  expect_plain_walks(world)
}

test "it does in a maze that winds up and down, from either end" {
  maze = drawn(".#...#../{".#.#.#.#/".repeat(6)}...#...#")
  expect_plain_walks(World { ..maze, start: each(0, 7, 56) })
}

test "walls are joined by their corners, and islands aren't" {
  joined = drawn("/..#.#/.#.#.#/.#...#/.#..#/.#/.#/.#").walls
  island = drawn("//////....##").walls
  var walls = [u64(0); worlds_at_once]
  walls[worlds_at_once - 1] = joined | island
  remove_islands(edit walls)
  expect walls[worlds_at_once - 1] == joined
}

test "a wall at the end of a row isn't joined to the start of the next" {
  var walls = [drawn("//.......#/.#/#.....#").walls; worlds_at_once]
  remove_islands(edit walls)
  expect walls[0] == drawn("//.......#/.#/#").walls
}
