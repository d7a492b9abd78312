// Picks the failure that a report shows.
import parallel
import ./blame
import ./code
import ./failure { Failure }
import ./given_worlds { are_endings }
import ./interpreter { Ending }
import ./marking { Marks, Settings, is_real }
import ./meaning { outcome_of }
import ./program { Statement }
import ./solution_search { finds_solution }
import ./solvability_proof { can_be_solved, enough_steps }
import ./stripping
import ./world { World }

// Picks the generated world to show.
pub fn of_generated(statements: [Statement], settings: Settings, marks: Marks) -> Failure? {
  proved require marks.has_real_failures(statements, settings)
  claim if result is some(shown) {
    is_real(shown, statements, settings) and can_be_solved(shown.world, settings.max_steps)
  }

  claim if settings.max_steps >= enough_steps {
    (result is none) == marks.simplest_failures().is_empty()
  }

  failures = marks.simplest_failures()
  if failures.is_empty() { return none }
  if simplest(statements, settings, failures) is some(shown) { return shown }

  // With a very tight limit, the few worlds that can be solved may not be among the simplest.
  again = marking.mark(code.compile(statements), settings, :only_solvable)
  simplest(statements, settings, again.simplest_failures())
}

// Strips each of the failures. Of those that can then be solved within the limit, it returns the
// simplest.
pub fn simplest(statements: [Statement], settings: Settings, failures: [Failure]) -> Failure? {
  proved require every failure in failures { is_real(failure, statements, settings) }
  claim if failures.is_empty() { result is none }
  claim if settings.max_steps >= enough_steps { (result is none) == failures.is_empty() }
  claim if result is some(shown) { is_real(shown, statements, settings) }

  // There's a program that solves the world, within the steps that this one was allowed.
  claim if result is some(shown) { can_be_solved(shown.world, settings.max_steps) }

  compiled = code.compile(statements)
  stripped = parallel.map(failures, failure => stripping.strip(compiled, settings, failure))
  solvable = stripped.filter(failure => finds_solution(failure.world, settings.max_steps))
  best = try solvable.min_by(failure => failure.complexity())

  // The claims hold without the next check.
  prove is_real(best, statements, settings)
  double_check(statements, best, settings.max_steps)
  best
}

// Returns the first world that the program fails in and that can be solved within the limit, with
// nothing stripped, and its index.
pub fn of_drawn(
  statements: [Statement],
  settings: Settings,
  worlds: [World],
  endings: [Ending],
) -> (Size, Failure)? {
  proved require every world in worlds { settings.exercise.is_kept_by(world) }
  proved require are_endings(endings, statements, settings, worlds)
  claim every i in 0..(result?.0 else worlds.size) {
    i < worlds.size
      and (outcome_of(statements, worlds[i], settings.max_steps) == :collected
        or not finds_solution(worlds[i], settings.max_steps))
  }

  claim if result is some((index, shown)) {
    worlds.get(index) == shown.world
      and is_real(shown, statements, settings)
      and can_be_solved(shown.world, settings.max_steps)
  }

  for index, world in worlds {
    failure = Failure.of(world, endings[index]) else continue
    if not finds_solution(world, settings.max_steps) { continue }
    double_check(statements, failure, settings.max_steps)
    return (index, failure)
  }

  none
}

// This is for what no proof covers, such as the processor.
fn double_check(statements: [Statement], shown: Failure, max_steps: u32) {
  if not interpreter_agrees(statements, shown, max_steps) {
    panic("the lanes and the plain interpreter disagree")
  }
}

// A robot that comes round with nothing changed is sure to use up all of its steps.
fn interpreter_agrees(statements: [Statement], failure: Failure, max_steps: u32) -> Bool {
  is_endless = failure.ending == Ending { outcome: :out_of_steps, steps: max_steps }
    and blame.first_endless_loop(statements, failure.world, max_steps) is not none
  is_endless or interpreter.run(statements, failure.world, max_steps) == failure.ending
}
