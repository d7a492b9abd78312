// Runs a program in all of an exercise's worlds, and counts how it ends.
import parallel
import ./batch { Batch }
import ./code { Code }
import ./exercise { Exercise }
import ./failure { Failure }
import ./generator { Generator }
import ./interpreter { Ending, Outcome }
import ./lanes { Machine }
import ./planes { Plane, both, count_lanes, each_lane, lane_count, lanes_where }

pub type WorldCount = Int where it >= 1, "must be at least 1"

// A walk round a tree of 64 squares takes 126 moves, each after two turns at most, and 64 takes.
// That's 442 steps, so any solvable world can be solved within the limit.
pub type StepLimit = u32 where it >= 500, "must be at least 500, so that every world can be solved"

pub data Settings { exercise: Exercise, world_count: WorldCount, seed: u64, max_steps: StepLimit }

pub type Marks {
  counts: [Size; 4] = [0; 4],
  simplest: List<Failed> = [],  // in the order of their ranks
}

// A failure in the world with this number. Its clutter is its count of walls and tokens.
data Failed { number: Size, clutter: Int, ending: Ending }

// Failures rank as in Failure.complexity, and ties are in world order.
fn Failed.rank(self) -> (Int, u32, Size) { (@clutter, @ending.steps, @number) }

// The simplest failure doesn't always strip down the furthest, so several are kept.
const failures_kept = 32

// The worlds are cut into parts for the cores to share. The marks don't depend on where.
const max_parts = 64
const min_part_size = 8 * lane_count

pub fn mark(code: Code, settings: Settings) -> Marks {
  part_size = max(settings.world_count.ceil_div(max_parts), min_part_size)
  parallel.fold(
    settings.world_count.ceil_div(part_size),
    max_parts,
    Marks {},
    (edit marks, part) => {
      first = part * part_size
      marks.add(
        mark_part(code, settings, first, first + min(part_size, settings.world_count - first))
      )
    },
    (edit marks, take part) => marks.add(part),
  )
}

// Returns the number of worlds where the program ended this way.
pub fn Marks.count(self, outcome: Outcome) -> Size { @counts[Int(outcome)] }

// Returns the simplest failures, simplest first. Their worlds are made again by the plain
// generator, whose worlds are proved to be solvable.
pub fn Marks.simplest_failures(self, settings: Settings) -> List<Failure> {
  @simplest.filter_map(failed => {
    Failure.of(settings.exercise.generate(settings.seed, failed.number), failed.ending)
  })
}

fn mark_part(code: Code, settings: Settings, first: Int, end: Int) -> Marks {
  var generator = Generator.new(settings.exercise, settings.seed, first, end)
  var machine = Machine.new(code, settings.max_steps), marks = Marks {}, batch = Batch {}
  loop {
    generator.fill(edit batch)
    if batch.size == 0 { return marks }

    outcomes = machine.run(code, batch)
    for outcome in Outcome.all {
      marks.counts[Int(outcome)] += count_lanes(outcomes.lanes(outcome))
    }

    each_lane(both(outcomes.failed(), marks.simple_enough(batch)), lane => {
      clutter = (batch.walls[lane] | batch.tokens[lane]).count_ones()
      ending = machine.ending(outcomes, lane)
      marks.keep_if_simple(Failed { number: Int(batch.numbers[lane]), clutter, ending })
    })

    batch.keep_overflow()
  }
}

// Returns the lanes whose worlds are bare enough that a failure there might be kept.
simd fn Marks.simple_enough(self, batch: Batch) -> Plane {
  most = @simplest.get(failures_kept - 1)?.clutter else 64
  lanes_where(lane => (batch.walls[lane] | batch.tokens[lane]).count_ones() <= most)
}

fn Marks.add(edit self, other: Marks) {
  for i, count in other.counts { @counts[i] += count }
  for failed in other.simplest { @keep_if_simple(failed) }
}

fn Marks.keep_if_simple(edit self, failed: Failed) {
  if @simplest.get(failures_kept - 1) is some(last) and last.rank() < failed.rank() { return }
  @simplest.insert(@simplest.partition_point(kept => kept.rank() < failed.rank()), failed)
  @simplest.truncate(failures_kept)
}
