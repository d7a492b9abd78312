// Makes a failing world simpler, by taking away the walls and tokens that don't matter.
import parallel
import ./blame
import ./code { Code }
import ./failure { Failure }
import ./interpreter { Ending }
import ./lanes { Machine }
import ./marking { Marks, Settings, is_real }
import ./program { Statement }
import ./solver { finds_solution }
import ./solving { can_be_solved, enough_steps }
import ./world { World, has }

// Picks the generated world to show.
pub fn example(statements: [Statement], settings: Settings, marks: Marks) -> Failure? {
  proved require marks.has_real_failures(statements, settings)
  claim if result is some(shown) {
    is_real(shown, statements, settings) and can_be_solved(shown.world, settings.max_steps)
  }

  claim if settings.max_steps >= enough_steps {
    (result is none) == marks.simplest_failures().is_empty()
  }

  failures = marks.simplest_failures()
  if failures.is_empty() { return none }
  if simplest(statements, settings, failures) is some(shown) { return shown }

  // With a very tight limit, the few worlds that can be solved may not be among the simplest.
  again = marking.mark(code.compile(statements), settings, :only_solvable)
  simplest(statements, settings, again.simplest_failures())
}

// Strips each of the failures. Of those that can then be solved within the limit, it returns the
// simplest.
pub fn simplest(statements: [Statement], settings: Settings, failures: [Failure]) -> Failure? {
  proved require every failure in failures { is_real(failure, statements, settings) }
  claim if failures.is_empty() { result is none }
  claim if settings.max_steps >= enough_steps { (result is none) == failures.is_empty() }
  claim if result is some(shown) { is_real(shown, statements, settings) }
  claim if result is some(shown) {
    interpreter.run(statements, shown.world, settings.max_steps) == shown.ending
  }

  // There's a program that solves the world, within the steps that this one was allowed.
  claim if result is some(shown) { can_be_solved(shown.world, settings.max_steps) }

  compiled = code.compile(statements)
  stripped = parallel.map(failures, failure => strip(compiled, settings, failure))
  solvable = stripped.filter(failure => finds_solution(failure.world, settings.max_steps))
  best = try solvable.min_by(failure => failure.complexity())

  // The claims hold without the next check.
  prove is_real(best, statements, settings)
  double_check(statements, best, settings.max_steps)
  best
}

// This is for what no proof covers, such as the processor.
pub fn double_check(statements: [Statement], shown: Failure, max_steps: u32) {
  if not interpreter_agrees(statements, shown, max_steps) {
    panic("the lanes and the plain interpreter disagree")
  }
}

// A robot that comes round with nothing changed is sure to use up all of its steps.
fn interpreter_agrees(statements: [Statement], failure: Failure, max_steps: u32) -> Bool {
  is_endless = failure.ending == Ending { outcome: :out_of_steps, steps: max_steps }
    and blame.first_endless_loop(statements, failure.world, max_steps) is not none
  is_endless or interpreter.run(statements, failure.world, max_steps) == failure.ending
}

fn strip(code: Code, settings: Settings, failure: Failure) -> Failure {
  // Stripping never changes what kind of failure it is, or leaves the exercise.
  claim result.ending.outcome == failure.ending.outcome
  claim if settings.exercise.is_kept_by(failure.world) {
    settings.exercise.is_kept_by(result.world)
  }

  claim if is_real(failure, code.source, settings) { is_real(result, code.source, settings) }

  var machine = Machine.new(code, settings.max_steps), current = failure
  while strip_one(edit machine, code, settings, current) is some(simpler) { current = simpler }

  current
}

// Tries the world without each of its walls and tokens. There are at most 64 of those, so they all
// run at once. Of the worlds that still fail in the same way, it returns the quickest.
fn strip_one(edit machine: Machine, code: Code, settings: Settings, failure: Failure) -> Failure? {
  proved require machine.is_for(code, settings.max_steps)
  claim machine.is_for(code, settings.max_steps)
  claim if result is some(simpler) {
    simpler.ending.outcome == failure.ending.outcome and is_real(simpler, code.source, settings)
  }

  var candidates = List<World>()
  for square in 0..64 {
    invariant every candidate in candidates { settings.exercise.is_kept_by(candidate) }

    if not has(failure.world.walls | failure.world.tokens, square) { continue }
    candidate = failure.world.cleared(square)
    if settings.exercise.allows(candidate) { candidates.push(candidate) }
  }

  var best: Failure? = none
  for i, ending in machine.endings(code, candidates) {
    if ending.outcome != failure.ending.outcome { continue }
    if best is some(quicker) and quicker.ending.steps <= ending.steps { continue }
    best = Failure.of(candidates[i], ending)
  }

  best
}
