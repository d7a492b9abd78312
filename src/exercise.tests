import ./answers { cave_answer, corridor_answer, room_answer }
import ./drawings { drawn }
import ./interpreter

const readme: [u8] = embed "../README.md"

test "no exercise allows a world with a token out of reach, or with none" {
  exercise = each(Exercise.all)
  expect exercise.allows(drawn(">o"))
  expect not exercise.allows(drawn(each(">", ">#o/#")))
}

test "each exercise keeps its promise" {
  expect Exercise.corridor.allows(drawn("/.v#/.o/.#"))
  expect not Exercise.corridor.allows(drawn(each(">#o", "o>", ">/o", ".......>/o")))
  expect Exercise.room.allows(drawn("/.v//.....o"))
  expect not Exercise.room.allows(drawn(">o//..#"))
  expect Exercise.cave.allows(drawn(">.#/...#/...o"))
  expect not Exercise.cave.allows(drawn(each(">o//..#", ">/.o", ".>o", "vo")))
  expect Exercise.wild.allows(drawn("/.v/..#/.....o"))
}

test "a world that doesn't fit is told why, with the first square at fault" {
  cases: List<(Exercise, Str, Misfit?)> = [
    (:cave, ".>o", :wrong_start),
    (:cave, "vo", :wrong_start),
    (:cave, ">o.#///...#.#", :island(27)),
    (:cave, ">.#/...#/...o", none),            // Walls are joined by a corner,
    (:cave, ">.#/.o.o", :away_from_walls(9)),  // but a token has to share a side with one.
    (:cave, ">#o/##", :out_of_reach(2)),
    (:cave, ">//..#", :island(18)),
    (:room, ">o//..##", :wall_in_room(18)),
    (:corridor, ">o#o", :off_the_corridor(3)),
    (:corridor, "o>o", :off_the_corridor(0)),
    (:wild, ">o#o/..##.#/....#", none),
    (:wild, ">o#o#/...#", :out_of_reach(3)),
    (:wild, ">#", :no_token),
  ]
  for (exercise, drawing, expected) in cases { expect exercise.misfit(drawn(drawing)) == expected }
}

// A model of `is_kept_by`, which a test can't run. It states the conditions all at once, and shares
// only its floods with `misfit`.
fn is_fair(exercise: Exercise, world: World) -> Bool {
  world.tokens != 0 and world.tokens & ~world.reachable() == 0 and match exercise {
    :corridor => world.tokens & ~line_of_sight(world) == 0
    :room => world.walls == 0
    :cave => world.start == 0
      and world.facing == :east
      and joined_to_edge(world.walls) == world.walls
      and world.tokens & ~(edge | beside(world.walls)) == 0
    :wild => true
  }
}

test "a world has a misfit just when it isn't fair" (seed: u64, wall: Square, token: Square) {
  for maker in Exercise.all {
    fair = maker.generate(seed, 0)
    walled = World { ..fair, walls: fair.walls | only(wall) }
    for world in [fair, walled, World { ..fair, tokens: only(token) }, fair.cleared(token)] {
      for exercise in Exercise.all {
        expect (exercise.misfit(world) is none) == is_fair(exercise, world)
        expect exercise.allows(world) == is_fair(exercise, world)
      }
    }
  }
}

test "a learner is given the promise that README.md gives the mentor" {
  exercise = each(Exercise.all)
  text = readme.utf8_lossy()
  row = text.lines().first_where(line => line.starts_with("| `{exercise.name}`"))
    else panic("the exercise has no row")
  expect row.split('|').list()[2].trim().starts_with(exercise.promise)
}

test "a right answer collects every token" (seed: u64) {
  (exercise, answer) = each(
    (Exercise.corridor, corridor_answer),
    (Exercise.room, room_answer),
    (Exercise.cave, cave_answer),
  )
  for number in 0..20 {
    expect interpreter.run(answer, exercise.generate(seed, number), 10_000).outcome == :collected
  }
}

test "worlds are varied" {
  exercise = each(Exercise.all)
  worlds = List.filled_by(1000, number => exercise.generate(1, number))
  expect Set.of(worlds).size > 950
  expect worlds.any(world => world.tokens == only(world.start)) or exercise != :corridor
  expect worlds.any(world => world.tokens.count_ones() == 1)
  expect worlds.any(world => world.tokens.count_ones() >= 5)
  expect worlds.any(world => world.walls.count_ones() > 25) or exercise == :room
  expect exercise.generate(2, 0) != worlds[0]
}

test "corridors of every length are common" {
  lengths = List.filled_by(1000, n => line_of_sight(Exercise.corridor.generate(1, n)).count_ones())
  for length in 1..=side { expect 40 < lengths.count(found => found == length) < 250 }
}
