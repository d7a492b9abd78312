import ./drawings { drawn }
import ./exercise { Exercise }
import ./interpreter { Outcome }
import ../test/limits { TightLimit, modest_steps }
import ./quickest { fewest_steps }
import ../test/random_programs { any_program }
import ./stripping { settings_for, stripped_drawing }

test "the failure that ends up simplest wins, wherever it started" {
  expect stripped_drawing("move; take", :wild, [">#/o", ">.o/####"]) == drawn(">.o")
  expect stripped_drawing("move; take", :wild, [">o"]) is none
}

test "the simplest failure that can be solved within the limit wins" {
  statements = program.parse("move\nmove")
  (far, near) = (drawn(">#/o/o/o/o/o/o/o"), drawn(">.#/.o"))
  failures =
    [far, near].filter_map(world => { Failure.of(world, interpreter.run(statements, world, 2)) })

  // The first is stripped to its last token, which takes 9 steps, and the second takes 4.
  (max_steps, expected) = each((u32(9), drawn(">#///////o")), (u32(8), near), (u32(4), near))
  expect simplest(statements, Settings { ..settings_for(:wild), max_steps }, failures)?.world
    == expected
  expect simplest(statements, Settings { ..settings_for(:wild), max_steps: 3 }, failures) is none
}

test "the last check accepts the true ending, and no other" (seed: u64, claimed: Outcome) {
  statements = any_program(seed).statements
  world = Exercise.wild.generate(seed, 0)
  ending = interpreter.run(statements, world, modest_steps)
  for steps in [ending.steps, modest_steps - 1, modest_steps] {
    failure = Failure.of(world, Ending { outcome: claimed, steps }) else return
    expect interpreter_agrees(statements, failure, modest_steps) == (failure.ending == ending)
  }
}

test "a world that can be solved is found, though it isn't among the simplest failures" {
  statements = program.parse("move")
  settings = Settings { exercise: :wild, world_count: 2000, seed: 1, max_steps: 1 }
  marks = marking.mark(code.compile(statements), settings)
  expect simplest(statements, settings, marks.simplest_failures()) is none

  shown = of_generated(statements, settings, marks)?.world else panic("there's no example")
  expect shown.tokens == world.only(shown.start)
}

test "at a tight limit, an example can be solved, and there's one if any failure can be" (
  seed: u64,
  exercise: Exercise,
  max_steps: TightLimit,
) {
  statements = any_program(seed).statements
  settings = Settings { exercise, world_count: 100, seed, max_steps }
  marks = marking.mark(code.compile(statements), settings)
  if of_generated(statements, settings, marks) is some(shown) {
    expect fewest_steps(shown.world, max_steps) is not none
    expect interpreter.run(statements, shown.world, max_steps) == shown.ending
    return
  }

  for number in 0..settings.world_count {
    tried = exercise.generate(seed, number)
    expect interpreter.run(statements, tried, max_steps).outcome == :collected
      or fewest_steps(tried, max_steps) is none
  }
}
