// robot-marker [OPTIONS] [FILE]
import cli
import file_details
import io
import system
import ./code
import ./decoding
import ./exercise { Exercise }
import ./given_worlds
import ./marking { Marks, Settings, WorldCount, default_steps }
import ./meaning { outcome_of }
import ./program { Statement }
import ./replay
import ./report
import ./stripping
import ./world { World }
import ./world_file { Mistake, Place }

// As a u32, a value that's negative or too large would be told that the range starts at 0.
type StepOption = Int where 1 <= it <= 4_294_967_295, "must be from 1 to 4294967295"

// Runs a robot program in many worlds, and shows the simplest one where it goes wrong.
data Options {
  file: cli.File?,
  exercise: Exercise = :cave,         // the kind of world to try
  worlds: WorldCount = 10_000,        // how many worlds to try
  steps: StepOption = default_steps,  // how many steps the robot gets in each
  seed: u64 = 1,                      // another seed gives other worlds
  drawn: cli.File?,                   // try just the worlds that are drawn in this file
  save: cli.File?,                    // add the world that's shown to this file
}

Options is cli.Cli {
  file as "FILE", exercise as "-e --exercise", drawn as "--in FILE", save as "--save FILE"
}

const not_marked: u8 = 2

fn exit_code(
  marks: Marks,
  _statements: ProofOnly<List<Statement>>,
  _settings: ProofOnly<Settings>,
) -> u8 {
  proved require marks.are_right(_statements, _settings)

  spec outcomes = marks.worlds.map(world => outcome_of(_statements, world, _settings.max_steps))
  claim (result == 0) == every outcome in outcomes { outcome == :collected }
  claim (result == 1) == (outcomes.has(:crashed) or outcomes.has(:left_tokens))
  claim result == 0 or result == 1 or (result == 3 and outcomes.has(:out_of_steps))

  if marks.count(:crashed) > 0 or marks.count(:left_tokens) > 0 { return 1 }
  if marks.count(:out_of_steps) > 0 { 3 } else { 0 }
}

type InUtf16 {}

InUtf16 is Shown {
  fn text(self) -> LogLine { "this program is in UTF-16. Save it as UTF-8" }
}

// Reads standard input if there's no file.
fn read_source(file: cli.File?) -> Text {
  decoding.text_of(io.reader_or_stdin(file?.path()).read_all()) else fail InUtf16 {}
}

fn read_worlds(file: cli.File, exercise: Exercise) -> List<World> {
  claim if succeeds {
    every world in result { exercise.is_kept_by(world) }
  }

  bytes = io.read(file.path()) catch e { fail unreadable(e) }
  worlds = world_file.parse(bytes, exercise)
  if worlds.is_empty() {
    fail Mistake { message: "this file has no worlds. Draw one as eight lines of eight squares" }
  }

  worlds
}

fn unreadable(e: io.Error) -> Mistake { Mistake { message: "this file can't be read: {e.reason}" } }

const not_ordinary = Mistake { message: "worlds can only be saved in an ordinary file" }

// Any other trouble with the file shows when it's read.
fn is_pipe_or_device(file: cli.File) -> Bool {
  stat = io.stat(file.path()) catch _ { return false }
  stat?.kind is some(:pipe | :socket | :char_device | :block_device)
}

// What the file to save in held when it was last read.
type Saved { bytes: List<u8> = [], worlds: List<World> = [] }

// The file may be blank, or not there yet.
fn Saved.read_from(edit self, file: cli.File, exercise: Exercise) {
  bytes = (file_details.open_regular_file(file.path()).read_all()) catch e {
    if e.reason is :not_file { fail not_ordinary }
    if e.reason is not :missing | :not_folder { fail unreadable(e) }
    []
  }

  @set(bytes, exercise)
}

// A large file takes seconds to parse, so that's only done again if it has changed.
fn Saved.set(edit self, bytes: [u8], exercise: Exercise) {
  if bytes == @bytes { return }
  @worlds = world_file.parse(bytes, exercise)
  @bytes = copy bytes
}

// Goes by the file as it is now, since anything may have become of it during the marking. Returns
// none if there's no world to save.
fn save(file: cli.File, exercise: Exercise, take saved: Saved, shown: World?) -> Place? {
  saved.read_from(file, exercise)
  world = try shown

  // A world that's there needs no right to write.
  var place = Place.of(world, saved.worlds)
  if not place.is_new { return place }

  // Another run may be saving too, so the file is read again while others wait.
  io.update(file.path(), contents => {
    held = contents else []
    saved.set(held, exercise)
    place = Place.of(world, saved.worlds)
    saved = Saved {}  // This makes room for the longer copy.
    if place.is_new { world_file.with_world(held, world) } else { copy held }
  }) catch io.Error(e) {
    fail Mistake { message: "this file can't be written: {e.reason}" }
  }

  place
}

// The counts, the text of the report, and the world that it shows.
data Marked { marks: Marks, text: Text, shown: World? = none }

fn mark_generated(source: Str, statements: [Statement], settings: Settings) -> Marked {
  claim result.marks.are_right(statements, settings)

  marks = marking.mark(code.compile(statements), settings)
  var text = report.summary(marks, settings.exercise)
  if stripping.example(statements, settings, marks) is some(failure) {
    text.add("\n{replay.text(source, statements, failure)}")
    return Marked { marks, text, shown: failure.world }
  }

  Marked { marks, text }
}

fn mark_drawn(
  source: Str,
  statements: [Statement],
  settings: Settings,
  worlds: [World],
  file_name: Str,
) -> Marked {
  proved require every world in worlds { settings.exercise.is_kept_by(world) }
  claim result.marks.are_right(statements, settings) and result.marks.worlds == worlds

  (marks, endings) = given_worlds.mark(statements, settings, worlds)
  var text = "{report.summary(marks, settings.exercise, file_name)}\n{report.each_world(endings)}"
  if given_worlds.first_failure(statements, settings, worlds, endings) is some((index, failure)) {
    text.add("\n{replay.text(source, statements, failure, index + 1)}")
    return Marked { marks, text, shown: failure.world }
  }

  Marked { marks, text }
}

fn refuse(file: cli.File, mistake: Mistake) -> u8 {
  place = if mistake.line is some(line) { ", line {line}" } else { "" }
  give_up("{file.text()}{place}: {mistake.message}")
}

fn give_up(message: Str) -> u8 {
  io.report(not_marked, "robot-marker: {system.unquoted_line(message)}")
}

fn main() -> u8 {
  options = cli.read<Options>("robot-marker") catch e { return cli.report(e) }
  source = read_source(options.file) catch e { return give_up("{e}") }
  statements = program.parse(source) catch e {
    return give_up("line {e.line}: {e.problem.message}")
  }

  settings = Settings {
    exercise: options.exercise,
    world_count: options.worlds,
    seed: options.seed,
    max_steps: u32(options.steps),
  }

  // Both files are checked before anything is marked.
  var drawn = List<World>(), saved = Saved {}
  if options.drawn is some(file) {
    // Reading a pipe can wait for ever, and the refusal of one to save in mustn't wait for that.
    if options.save is some(target) and is_pipe_or_device(file) and is_pipe_or_device(target) {
      return refuse(target, not_ordinary)
    }

    drawn = read_worlds(file, settings.exercise) catch mistake { return refuse(file, mistake) }
  }

  if options.save is some(file) {
    saved.read_from(file, settings.exercise) catch mistake { return refuse(file, mistake) }
  }

  var marked = if options.drawn is some(file) {
    mark_drawn(source, statements, settings, drawn, file.text())
  } else {
    mark_generated(source, statements, settings)
  }

  if marked.shown is none and marked.marks.count(:collected) < marked.marks.total() {
    marked.text.add("\n{report.no_example(settings.max_steps)}")
  }

  if options.save is some(file) {
    place = save(file, settings.exercise, saved, marked.shown) catch mistake {
      return refuse(file, mistake)
    }

    if place is some(found) { marked.text.add("\n{report.saved_as(found, file.text())}") }
  }

  io.with_stdout(add => add(marked.text)) catch e {
    return give_up("the report was cut short: {e}")
  }

  exit_code(marked.marks, proof_only(statements), proof_only(settings))
}
