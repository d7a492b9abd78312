import ./drawings { drawn }
import ../test/limits { modest_steps }

test "a winding cave takes the right answer more than a modest limit, but not the default" {
  cave = drawn(">/o....##/....#..#/..#...#/.#..#.#/#....#/.#..#")
  expect Exercise.cave.allows(cave)
  expect interpreter.run(cave_answer, cave, modest_steps).outcome == :out_of_steps
  expect interpreter.run(cave_answer, cave, default_steps).outcome == :collected
}
