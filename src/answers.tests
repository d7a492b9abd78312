import ./drawings { drawn }

test "a winding cave takes the right answer more than 500 steps, but not the default" {
  cave = drawn(">/o....##/....#..#/..#...#/.#..#.#/#....#/.#..#")
  expect Exercise.cave.allows(cave)
  expect interpreter.run(cave_answer, cave, 500).outcome == :out_of_steps
  expect interpreter.run(cave_answer, cave, default_steps).outcome == :collected
}
