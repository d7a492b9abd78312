// Compares the vector code with the plain generator and interpreter, one world at a time.
//
// Stet runs tests and scripts without vector instructions, so test/vectors.sh also builds this as
// the marker is built. Its argument is how many random programs to try.
import parallel
import random
import /src/batch { Batch }
import /src/code
import /src/exercise { Exercise }
import /src/failure { Failure }
import /src/generator { Generator }
import /src/interpreter { Ending, Outcome }
import /src/lane_masks { has_lane, lane_count }
import /src/lanes { Machine }
import /src/marking { Settings }
import /src/program { Statement }
import ./limits { modest_steps }
import ./random_programs { any_count, any_patient_program, any_program }
import ./tried_worlds { tried_world }

data Difference { seed: u64, what: Text }

// Each trial is allowed about this many of the plain interpreter's steps.
const steps_per_trial = 3_000_000

// Returns how the program ended in each world.
fn trial(seed: u64, is_tight: Bool) -> List<Ending> {
  sample = if seed % 4 == 0 { any_program(seed) } else { any_patient_program(seed) }
  var rng = random.stream(seed, 1)
  exercise = Exercise.all[rng.below(Exercise.all.size)]
  lowest: u32 = if is_tight { 1 } else { modest_steps }
  var max_steps = lowest + any_count(edit rng, if is_tight { 9 } else { 20 })

  // Often the limit is just enough for the first world, or one too few.
  first = interpreter.run(sample.statements, exercise.generate(seed, 0), max_steps)
  if first.steps > lowest and rng.chance(0.5) { max_steps = first.steps - u32(rng.below(2)) }

  steps_per_world = Int(first.steps) + Int(max_steps) / 8 + Int(is_tight)
  world_count = min(steps_per_trial / steps_per_world, 3 * lane_count + 99)
  settings = Settings { exercise, world_count, seed, max_steps }
  endings = List.filled_by(world_count, number => {
    interpreter.run(sample.statements, exercise.generate(seed, number), max_steps)
  })

  compare_lanes(sample.statements, settings, endings)
  compare_marks(sample.statements, settings, endings)
  endings
}

fn compare_lanes(statements: [Statement], settings: Settings, endings: [Ending]) {
  Settings { exercise, world_count, seed, max_steps, .. } = settings
  compiled = code.compile(statements)
  var generator = Generator.new(exercise, seed, 0, world_count), batch = Batch {}
  var machine = Machine.new(compiled, max_steps), numbers = List<Int>()
  loop {
    generator.fill(edit batch)
    if batch.size == 0 { break }

    screened = machine.screen(compiled, batch)
    outcomes = machine.run(compiled, batch)
    for lane in 0..min(batch.size, lane_count) {
      number = Int(batch.numbers[lane])
      numbers.push(number)
      if batch.world(lane) != exercise.generate(seed, number) {
        fail Difference { seed, what: "world {number} isn't the plain generator's" }
      }

      (found, expected) = (machine.ending(outcomes, lane), endings[number])
      if found != expected {
        fail Difference { seed, what: "world {number} gave {found}, not {expected}" }
      }

      ways = Outcome.all.filter(way => has_lane(screened.lanes(way), lane))
      if ways != (if has_lane(screened.undecided, lane) { [] } else { [expected.outcome] }) {
        fail Difference { seed, what: "world {number} was screened as {ways}, not {expected}" }
      }
    }

    batch.keep_overflow()
  }

  if numbers.sorted() != List.filled_by(world_count, number => number) {
    fail Difference { seed, what: "a world was left out, or made twice" }
  }
}

fn compare_marks(statements: [Statement], settings: Settings, take endings: List<Ending>) {
  // A marking's last world may not be the generator's.
  last = settings.world_count - 1
  endings[last] = interpreter.run(statements, tried_world(settings, last), settings.max_steps)

  seed = settings.seed
  marks = marking.mark(code.compile(statements), settings)
  for outcome in Outcome.all {
    if marks.count(outcome) != endings.count(ending => ending.outcome == outcome) {
      fail Difference { seed, what: "the count of {outcome} is wrong" }
    }
  }

  var failures = List<Failure>()
  for number, ending in endings {
    world = tried_world(settings, number)
    if Failure.of(world, ending) is some(failure) { failures.push(failure) }
  }

  failures.sort_by(failure => failure.complexity())
  if marks.simplest_failures() != failures.first_items(32) {
    fail Difference { seed, what: "the simplest failures weren't kept" }
  }
}

// Returns the most steps that a robot took before it ended in each way.
fn longest_runs(endings: [Ending]) -> List<u32> {
  Outcome.all.map(way => {
    endings.filter(ending => ending.outcome == way).map(ending => ending.steps).max() else 0
  })
}

fn main() -> u8 {
  count = Env.args().first()?.to_int() else 100
  runs = parallel.filled_by(count, seed => {
    _ = trial(u64(seed), is_tight: true)
    longest_runs(trial(u64(seed), is_tight: false))
  }) catch e {
    Console.print("With seed {e.seed}, {e.what}.")
    return 1
  }

  // The trials would show little if every robot stopped early.
  for way in Outcome.all {
    long_runs = runs.count(longest => longest[Int(way)] > 10_000)
    Console.print("{long_runs} programs {way.words} after more than 10,000 steps.")
    if long_runs < count / 1000 { return 1 }
  }

  0
}
