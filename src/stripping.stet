// Makes a failing world simpler, by taking away the walls and tokens that don't matter.
import ./code { Code }
import ./failure { Failure }
import ./lanes { Machine }
import ./marking { Settings, is_real }
import ./world { World, has }

pub fn strip(code: Code, settings: Settings, failure: Failure) -> Failure {
  // Stripping never changes what kind of failure it is, or leaves the exercise.
  claim result.ending.outcome == failure.ending.outcome
  claim if settings.exercise.is_kept_by(failure.world) {
    settings.exercise.is_kept_by(result.world)
  }

  claim if is_real(failure, code.source, settings) { is_real(result, code.source, settings) }

  var machine = Machine.new(code, settings.max_steps), current = failure
  while strip_one(edit machine, code, settings, current) is some(simpler) { current = simpler }

  current
}

// Tries the world without each of its walls and tokens. There are at most 64 of those, so they all
// run at once. Of the worlds that still fail in the same way, it returns the quickest.
fn strip_one(edit machine: Machine, code: Code, settings: Settings, failure: Failure) -> Failure? {
  proved require machine.is_for(code, settings.max_steps)
  claim machine.is_for(code, settings.max_steps)
  claim if result is some(simpler) {
    simpler.ending.outcome == failure.ending.outcome and is_real(simpler, code.source, settings)
  }

  var candidates = List<World>()
  for square in 0..64 {
    invariant every candidate in candidates { settings.exercise.is_kept_by(candidate) }

    if not has(failure.world.walls | failure.world.tokens, square) { continue }
    candidate = failure.world.cleared(square)
    if settings.exercise.allows(candidate) { candidates.push(candidate) }
  }

  var best: Failure? = none
  for i, ending in machine.endings(code, candidates) {
    if ending.outcome != failure.ending.outcome { continue }
    if best is some(quicker) and quicker.ending.steps <= ending.steps { continue }
    best = Failure.of(candidates[i], ending)
  }

  best
}
