// Marks a program in just the worlds that it's given.
import ./code
import ./interpreter { Ending }
import ./lanes { Machine }
import ./marking { Marks, Settings }
import ./meaning { is_ending }
import ./program { Statement }
import ./world { World }

// Returns the counts, and how the program ends in each world.
pub fn mark(statements: [Statement], settings: Settings, worlds: [World]) -> (Marks, List<Ending>) {
  proved require every world in worlds { settings.exercise.is_kept_by(world) }
  claim result.0.are_right(statements, settings) and result.0.worlds == worlds
  claim are_endings(result.1, statements, settings, worlds)

  compiled = code.compile(statements)
  var machine = Machine.new(compiled, settings.max_steps)
  endings = machine.endings(compiled, worlds)
  (Marks.of(worlds, endings, proof_only(statements), proof_only(settings)), endings)
}

pub spec fn are_endings(
  endings: [Ending],
  statements: [Statement],
  settings: Settings,
  worlds: [World],
) -> Bool {
  endings.size == worlds.size
    and every i, ending in endings { is_ending(ending, statements, worlds[i], settings.max_steps) }
}
