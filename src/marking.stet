// Runs a program in all of an exercise's worlds, and counts how it ends.
import parallel
import ./code { Code }
import ./exercise { Exercise }
import ./failure { Failure }
import ./interpreter { Outcome }
import ./lanes
import ./world { World }

pub type WorldCount = Int where it >= 1, "must be at least 1"

// A walk round a tree of 64 squares takes 126 moves, each after two turns at most, and 64 takes.
// That's 442 steps, so any solvable world can be solved within the limit.
pub type StepLimit = u32 where it >= 500, "must be at least 500, so that every world can be solved"

pub data Settings { exercise: Exercise, world_count: WorldCount, seed: u64, max_steps: StepLimit }

pub type Marks {
  counts: [Size; 4] = [0; 4],
  pub readonly simplest_failures: List<Failure> = [],  // simplest first, and ties in world order
}

// The simplest failure doesn't always strip down the furthest, so several are kept.
const failures_kept = 32

// Lanes stand idle at the end of a batch, so it's many times the size of a fleet. Only a batch on
// each core is in memory at a time.
const batch_size = 2048

// The number is fixed, so that the marks don't depend on how many cores there are.
const part_count = 64

pub fn mark(code: Code, settings: Settings) -> Marks {
  parallel.fold(
    settings.world_count.ceil_div(batch_size),
    part_count,
    Marks {},
    (edit marks, batch) => marks.add(mark_batch(code, settings, batch * batch_size)),
    (edit marks, take part) => marks.add(part),
  )
}

// Returns the number of worlds where the program ended this way.
pub fn Marks.count(self, outcome: Outcome) -> Size { @counts[Int(outcome)] }

fn mark_batch(code: Code, settings: Settings, first: Size) -> Marks {
  var worlds = List<World>()
  for number in first..min(first + batch_size, settings.world_count) {
    worlds.push(settings.exercise.generate(settings.seed, number))
  }

  var marks = Marks {}
  for i, ending in lanes.run(code, worlds, settings.max_steps) {
    marks.counts[Int(ending.outcome)] += 1
    if Failure.of(worlds[i], ending) is some(failure) { marks.keep_if_simple(failure) }
  }

  marks
}

fn Marks.add(edit self, other: Marks) {
  for i, count in other.counts { @counts[i] += count }
  for failure in other.simplest_failures { @keep_if_simple(failure) }
}

fn Marks.keep_if_simple(edit self, failure: Failure) {
  rank = @simplest_failures.partition_point(kept => kept.complexity() <= failure.complexity())
  @simplest_failures.insert(rank, failure)
  @simplest_failures.truncate(failures_kept)
}
