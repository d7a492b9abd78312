// Marks a program in just the worlds that it's given, and picks the one to show.
import ./code
import ./failure { Failure }
import ./interpreter { Ending }
import ./lanes { Machine }
import ./marking { Marks, Settings, is_real }
import ./meaning { is_ending, outcome_of }
import ./program { Statement }
import ./solver { finds_solution }
import ./solving { can_be_solved }
import ./stripping
import ./world { World }

// Returns the counts, and how the program ends in each world.
pub fn mark(statements: [Statement], settings: Settings, worlds: [World]) -> (Marks, List<Ending>) {
  proved require every world in worlds { settings.exercise.is_kept_by(world) }
  claim result.0.are_right(statements, settings) and result.0.worlds == worlds
  claim are_endings(result.1, statements, settings, worlds)

  compiled = code.compile(statements)
  var machine = Machine.new(compiled, settings.max_steps)
  endings = machine.endings(compiled, worlds)
  (Marks.of(worlds, endings, proof_only(statements), proof_only(settings)), endings)
}

pub spec fn are_endings(
  endings: [Ending],
  statements: [Statement],
  settings: Settings,
  worlds: [World],
) -> Bool {
  endings.size == worlds.size
    and every i, ending in endings { is_ending(ending, statements, worlds[i], settings.max_steps) }
}

// Returns the first world that the program fails in and that can be solved within the limit, with
// nothing stripped, and its index.
pub fn first_failure(
  statements: [Statement],
  settings: Settings,
  worlds: [World],
  endings: [Ending],
) -> (Size, Failure)? {
  proved require every world in worlds { settings.exercise.is_kept_by(world) }
  proved require are_endings(endings, statements, settings, worlds)
  claim every i in 0..(result?.0 else worlds.size) {
    i < worlds.size
      and (outcome_of(statements, worlds[i], settings.max_steps) == :collected
        or not finds_solution(worlds[i], settings.max_steps))
  }

  claim if result is some((index, shown)) {
    worlds.get(index) == shown.world
      and is_real(shown, statements, settings)
      and can_be_solved(shown.world, settings.max_steps)
  }

  for index, world in worlds {
    failure = Failure.of(world, endings[index]) else continue
    if not finds_solution(world, settings.max_steps) { continue }
    stripping.double_check(statements, failure, settings.max_steps)
    return (index, failure)
  }

  none
}
