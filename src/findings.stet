// Marks a program in generated or drawn worlds, and gathers all that its report is made from.
import ./code
import ./example
import ./failure { Failure }
import ./given_worlds
import ./interpreter { Ending }
import ./marking { Marks, Settings }
import ./program { Statement }
import ./world { World }
import ./world_io { Drawn }

pub data Findings {
  marks: Marks,
  in_file: FileResults?,  // only for drawn worlds
  example: Example?,
}

// How the program ended in each world of a file.
pub data FileResults { file_name: Text, endings: List<Ending> }

// The failure that's shown. A drawn world has its number in its file.
pub data Example { failure: Failure, number: Int? = none }

// If there are drawn worlds, they're the only ones that are tried.
pub fn Findings.of(statements: [Statement], settings: Settings, drawn: Drawn?) -> Findings {
  proved require if drawn is some(file) {
    every world in file.worlds { settings.exercise.is_kept_by(world) }
  }

  claim result.marks.are_right(statements, settings)
  claim if drawn is some(file) { result.marks.worlds == file.worlds }

  match drawn {
    some(file) => in_drawn_worlds(statements, settings, file)
    none => in_generated_worlds(statements, settings)
  }
}

pub fn Findings.shown_world(self) -> World? { @example?.failure.world }

fn in_generated_worlds(statements: [Statement], settings: Settings) -> Findings {
  claim result.marks.are_right(statements, settings)

  marks = marking.mark(code.compile(statements), settings)
  shown = example.of_generated(statements, settings, marks)
  Findings { marks, in_file: none, example: shown.map(failure => Example { failure }) }
}

fn in_drawn_worlds(statements: [Statement], settings: Settings, file: Drawn) -> Findings {
  proved require every world in file.worlds { settings.exercise.is_kept_by(world) }
  claim result.marks.are_right(statements, settings) and result.marks.worlds == file.worlds

  (marks, endings) = given_worlds.mark(statements, settings, file.worlds)
  shown = example.of_drawn(statements, settings, file.worlds, endings)
  Findings {
    marks,
    in_file: FileResults { file_name: file.file_name, endings },
    example: shown.map(((index, failure)) => Example { failure, number: index + 1 }),
  }
}
