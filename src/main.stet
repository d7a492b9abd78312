// robot-marker [OPTIONS] [FILE]
import cli
import io
import system
import ./code
import ./decoding
import ./exercise { Exercise }
import ./given_worlds
import ./marking { Marks, Settings, WorldCount, default_steps }
import ./meaning { outcome_of }
import ./program { Statement }
import ./replay
import ./report
import ./stripping
import ./world { World }
import ./world_io

// As a u32, a value that's negative or too large would be told that the range starts at 0.
type StepOption = Int where 1 <= it <= 4_294_967_295, "must be from 1 to 4294967295"

// Runs a robot program in many worlds, and shows the simplest one where it goes wrong.
data Options {
  file: cli.File?,
  exercise: Exercise = :cave,         // the kind of world to try
  worlds: WorldCount = 10_000,        // how many worlds to try
  steps: StepOption = default_steps,  // how many steps the robot gets in each
  seed: u64 = 1,                      // another seed gives other worlds
  drawn: cli.File?,                   // try just the worlds that are drawn in this file
  save: cli.File?,                    // add the world that's shown to this file
}

Options is cli.Cli {
  file as "FILE", exercise as "-e --exercise", drawn as "--in FILE", save as "--save FILE"
}

const not_marked: u8 = 2

fn exit_code(
  marks: Marks,
  _statements: ProofOnly<List<Statement>>,
  _settings: ProofOnly<Settings>,
) -> u8 {
  proved require marks.are_right(_statements, _settings)

  spec outcomes = marks.worlds.map(world => outcome_of(_statements, world, _settings.max_steps))
  claim (result == 0) == every outcome in outcomes { outcome == :collected }
  claim (result == 1) == (outcomes.has(:crashed) or outcomes.has(:left_tokens))
  claim result == 0 or result == 1 or (result == 3 and outcomes.has(:out_of_steps))

  if marks.count(:crashed) > 0 or marks.count(:left_tokens) > 0 { return 1 }
  if marks.count(:out_of_steps) > 0 { 3 } else { 0 }
}

type InUtf16 {}

InUtf16 is Shown {
  fn text(self) -> LogLine { "this program is in UTF-16. Save it as UTF-8" }
}

// Reads standard input if there's no file.
fn read_source(file: cli.File?) -> Text {
  decoding.text_of(io.reader_or_stdin(file?.path()).read_all()) else fail InUtf16 {}
}

// The counts, the text of the report, and the world that it shows.
data Marked { marks: Marks, text: Text, shown: World? = none }

fn mark_generated(source: Str, statements: [Statement], settings: Settings) -> Marked {
  claim result.marks.are_right(statements, settings)

  marks = marking.mark(code.compile(statements), settings)
  var text = report.summary(marks, settings.exercise)
  if stripping.example(statements, settings, marks) is some(failure) {
    text.add("\n{replay.text(source, statements, failure)}")
    return Marked { marks, text, shown: failure.world }
  }

  Marked { marks, text }
}

fn mark_drawn(
  source: Str,
  statements: [Statement],
  settings: Settings,
  worlds: [World],
  file_name: Str,
) -> Marked {
  proved require every world in worlds { settings.exercise.is_kept_by(world) }
  claim result.marks.are_right(statements, settings) and result.marks.worlds == worlds

  (marks, endings) = given_worlds.mark(statements, settings, worlds)
  var text = "{report.summary(marks, settings.exercise, file_name)}\n{report.each_world(endings)}"
  if given_worlds.first_failure(statements, settings, worlds, endings) is some((index, failure)) {
    text.add("\n{replay.text(source, statements, failure, index + 1)}")
    return Marked { marks, text, shown: failure.world }
  }

  Marked { marks, text }
}

fn give_up(message: Str) -> u8 {
  io.report(not_marked, "robot-marker: {system.unquoted_line(message)}")
}

fn main() -> u8 {
  options = cli.read<Options>("robot-marker") catch e { return cli.report(e) }
  source = read_source(options.file) catch e { return give_up("{e}") }
  statements = program.parse(source) catch e {
    return give_up("line {e.line}: {e.problem.message}")
  }

  settings = Settings {
    exercise: options.exercise,
    world_count: options.worlds,
    seed: options.seed,
    max_steps: u32(options.steps),
  }

  (drawn, save_file) = world_io.open(options.drawn, options.save, settings.exercise) catch refusal {
    return give_up(refusal.message)
  }

  var marked = if drawn is some(given) {
    mark_drawn(source, statements, settings, given.worlds, given.file_name)
  } else {
    mark_generated(source, statements, settings)
  }

  if marked.shown is none and marked.marks.count(:collected) < marked.marks.total() {
    marked.text.add("\n{report.no_example(settings.max_steps)}")
  }

  if take save_file is some(target) {
    saved = target.save(marked.shown) catch refusal { return give_up(refusal.message) }
    if saved is some(entry) { marked.text.add("\n{report.saved_as(entry)}") }
  }

  io.with_stdout(add => add(marked.text)) catch e {
    return give_up("the report was cut short: {e}")
  }

  exit_code(marked.marks, proof_only(statements), proof_only(settings))
}
