// A world where a program goes wrong.
import ./interpreter { Ending }
import ./world { World, can_walk_to_every_token }

pub type Failure { pub readonly world: World, pub readonly ending: Ending }
  // Nobody is shown a world with a token that's out of reach, or with nothing to collect.
  claim can_walk_to_every_token(@world) and @world.tokens != 0
  claim @ending.outcome != :collected

// Returns none if nothing went wrong.
pub fn Failure.of(world: World, ending: Ending) -> Failure? {
  proved require can_walk_to_every_token(world) and world.tokens != 0
  claim (result is none) == (ending.outcome == :collected)
  claim if result is some(failure) { failure.world == world and failure.ending == ending }

  if ending.outcome == :collected { none } else { Failure { world, ending } }
}

// The simplest failure has the fewest walls and tokens, and then the fewest steps.
pub fn Failure.complexity(self) -> (Int, u32) {
  (@world.walls.count_ones() + @world.tokens.count_ones(), @ending.steps)
}
