import random
import ./drawings { drawn }
import ./exercise { Exercise }
import ../test/limits { modest_steps }
import ./quickest { fewest_steps }

fn needs_just(world: World, steps: u32) -> Bool {
  finds_solution(world, steps) and not finds_solution(world, steps - 1)
}

test "the tests' modest limit needs no search" { expect modest_steps >= enough_steps }

test "each move, turn and take is a step" {
  expect needs_just(World { ..drawn(">"), tokens: 1 }, 1)
  expect needs_just(drawn(">......o"), 8)
  expect needs_just(drawn("o>"), 4)
  expect needs_just(drawn(">#o"), 8)
}

test "the nearest token isn't always the one to take first" {
  expect needs_just(drawn("o.>o...o"), 16)  // Going east first would take 17.
  expect needs_just(drawn("o.^o...o"), 15)
}

test "a room that's full of tokens is solved in the fewest steps" {
  // That's 64 takes, 63 moves and 14 turns.
  expect finds_solution(World { ..drawn(">"), tokens: ~0 }, 141)
  expect not finds_solution(World { ..drawn(">"), tokens: ~0 }, 134)
}

// Leaves at most that many tokens, so that the model can try everything.
fn thinned(world: World, token_count: Int, seed: u64) -> World {
  var rng = random.new(seed), tokens = world.tokens
  while tokens.count_ones() > token_count { tokens &= ~only(rng.below(64)) }
  World { ..world, tokens }
}

test "a solution is found at just the limits that have one" (seed: u64, exercise: Exercise) {
  world = thinned(exercise.generate(seed, 0), 6, seed)
  steps = fewest_steps(world, modest_steps) else panic("every world can be solved")
  expect needs_just(world, steps)
  for max_steps in [1, steps / 2, steps + 1, 2 * steps, enough_steps - 1] {
    expect finds_solution(world, max_steps) == (max_steps >= steps)
  }
}

test "a search that's too narrow never calls a world impossible" (seed: u64, exercise: Exercise) {
  world = thinned(exercise.generate(seed, 0), 5, seed)
  steps = fewest_steps(world, modest_steps) else panic("every world can be solved")
  expect search(world, steps, 1) != :impossible
}

test "any world is solved just below the limit where the proof takes over" (
  seed: u64,
  exercise: Exercise,
) {
  expect finds_solution(exercise.generate(seed, 0), enough_steps - 1)
}
