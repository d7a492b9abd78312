// robot-marker [OPTIONS] [FILE]
import cli
import io
import system
import ./decoding
import ./exercise { Exercise }
import ./findings { Findings }
import ./marking { Marks, Settings, WorldCount, default_steps }
import ./meaning { outcome_of }
import ./program { Statement }
import ./report
import ./world_io { Refusal }

// As a u32, a value that's negative or too large would be told that the range starts at 0.
type StepOption = Int where 1 <= it <= 4_294_967_295, "must be from 1 to 4294967295"

// Runs a robot program in many worlds, and shows the simplest one where it goes wrong.
data Options {
  file: cli.File?,
  exercise: Exercise = :cave,         // the kind of world to try
  worlds: WorldCount = 10_000,        // how many worlds to try
  steps: StepOption = default_steps,  // how many steps the robot gets in each
  seed: u64 = 1,                      // another seed gives other worlds
  drawn: cli.File?,                   // try just the worlds that are drawn in this file
  save: cli.File?,                    // add the world that's shown to this file
}

Options is cli.Cli {
  file as "FILE", exercise as "-e --exercise", drawn as "--in FILE", save as "--save FILE"
}

fn Options.settings(self) -> Settings {
  Settings { exercise: @exercise, world_count: @worlds, seed: @seed, max_steps: u32(@steps) }
}

const not_marked: u8 = 2

fn main() -> u8 {
  options = cli.read<Options>("robot-marker") catch e { return cli.report(e) }
  mark_homework(options) catch refusal {
    io.report(not_marked, "robot-marker: {system.unquoted_line(refusal.message)}")
  }
}

// Returns the exit code, or fails with a Refusal.
fn mark_homework(options: Options) -> u8 {
  settings = options.settings()
  (source, statements) = read_program(options.file)
  (drawn, save_file) = world_io.open(options.drawn, options.save, settings.exercise)

  found = Findings.of(statements, settings, drawn)
  var text = report.of(found, source, statements, settings)
  if take save_file is some(file) and file.save(found.shown_world()) is some(entry) {
    text.add("\n{report.saved_as(entry)}")
  }

  print_report(text)
  exit_code(found.marks, proof_only(statements), proof_only(settings))
}

// Reads standard input if there's no file.
fn read_program(file: cli.File?) -> (Text, List<Statement>) {
  bytes = (io.reader_or_stdin(file?.path()).read_all()) catch e { fail Refusal { message: "{e}" } }
  source = decoding.text_of(bytes)
    else fail Refusal { message: "this program is in UTF-16. Save it as UTF-8" }
  statements = program.parse(source) catch e {
    fail Refusal { message: "line {e.line}: {e.problem.message}" }
  }

  (source, statements)
}

fn print_report(text: Str) {
  io.with_stdout(add => add(text)) catch e {
    fail Refusal { message: "the report was cut short: {e}" }
  }
}

fn exit_code(
  marks: Marks,
  _statements: ProofOnly<List<Statement>>,
  _settings: ProofOnly<Settings>,
) -> u8 {
  proved require marks.are_right(_statements, _settings)

  spec outcomes = marks.worlds.map(world => outcome_of(_statements, world, _settings.max_steps))
  claim (result == 0) == every outcome in outcomes { outcome == :collected }
  claim (result == 1) == (outcomes.has(:crashed) or outcomes.has(:left_tokens))
  claim result == 0 or result == 1 or (result == 3 and outcomes.has(:out_of_steps))

  if marks.count(:crashed) > 0 or marks.count(:left_tokens) > 0 { return 1 }
  if marks.count(:out_of_steps) > 0 { 3 } else { 0 }
}
