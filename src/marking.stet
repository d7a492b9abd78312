// Runs a program in all of an exercise's worlds, and counts how it ends.
import parallel
import ./batch { Batch }
import ./code { Code }
import ./exercise { Exercise }
import ./failure { Failure }
import ./generator { Generator }
import ./interpreter { Ending, Outcome }
import ./lane_masks { LaneQueue, Lanes, count_lanes, is_empty, lane_count, lanes_at_most, no_lanes }
import ./lanes { Machine, Outcomes }
import ./planes { both, either, without }

pub type WorldCount = Int where it >= 1, "must be at least 1"

// `stripping.simplest` claims that this is enough to solve the world that's shown.
pub type StepLimit = u32 where it >= 500, "must be at least 500, so that every world can be solved"

pub data Settings { exercise: Exercise, world_count: WorldCount, seed: u64, max_steps: StepLimit }

pub type Marks {
  counts: [Size; 4] = [0; 4],
  simplest: List<Failed> = [],  // in the order of their ranks
}

// A failure in the world with this number. Its clutter is its count of walls and tokens.
data Failed { number: Size, clutter: Int, ending: Ending }

// Failures rank as in Failure.complexity, and ties are in world order.
fn Failed.rank(self) -> (Int, u32, Size) { (@clutter, @ending.steps, @number) }

// The simplest failure doesn't always strip down the furthest, so several are kept.
const failures_kept = 32

// The worlds are cut into parts for the cores to share. The marks don't depend on where.
const max_parts = 64
const min_part_size = 8 * lane_count

pub fn mark(code: Code, settings: Settings) -> Marks {
  part_size = max(settings.world_count.ceil_div(max_parts), min_part_size)
  parallel.fold(
    settings.world_count.ceil_div(part_size),
    max_parts,
    Marks {},
    (edit marks, part) => {
      first = part * part_size
      marks.add(
        mark_part(code, settings, first, first + min(part_size, settings.world_count - first))
      )
    },
    (edit marks, take part) => marks.add(part),
  )
}

// Returns the number of worlds where the program ended this way.
pub fn Marks.count(self, outcome: Outcome) -> Size { @counts[Int(outcome)] }

// Returns the simplest failures, simplest first. Their worlds are made again by the plain
// generator, whose worlds are proved to be solvable.
pub fn Marks.simplest_failures(self, settings: Settings) -> List<Failure> {
  @simplest.filter_map(failed => {
    Failure.of(settings.exercise.generate(settings.seed, failed.number), failed.ending)
  })
}

// Most worlds are only screened, since their outcomes are all that's needed. The rest are set aside
// until there's a batch of them to run in full.
fn mark_part(code: Code, settings: Settings, first: Int, end: Int) -> Marks {
  var generator = Generator.new(settings.exercise, settings.seed, first, end)
  var machine = Machine.new(code, settings.max_steps), marks = Marks {}
  var batch = Batch {}, set_aside = Batch {}

  // The first batch shows how simple a failure has to be, and whether there are endless loops.
  var should_screen = false, has_screening_failed = false
  loop {
    invariant machine.is_for(code, settings.max_steps)

    generator.fill(edit batch)
    if batch.size == 0 { break }

    if should_screen {
      outcomes = machine.screen(code, batch)
      unsettled = either(outcomes.undecided, marks.could_keep(batch, outcomes))
      marks.add_counts(outcomes, unsettled)
      var queue = LaneQueue.of(unsettled)
      while queue.next() is some(lane) {
        invariant machine.is_for(code, settings.max_steps)

        set_aside.push_from(batch, lane)
        if set_aside.is_full() { marks.run_in_full(edit machine, code, edit set_aside) }
      }

      batch.keep_overflow()
      has_screening_failed = count_lanes(outcomes.undecided) > lane_count / 2
    } else {
      marks.run_in_full(edit machine, code, edit batch)
    }

    should_screen = not has_screening_failed
  }

  marks.run_in_full(edit machine, code, edit set_aside)
  marks
}

// Marks the batch's worlds, and removes them from it.
fn Marks.run_in_full(edit self, edit machine: Machine, code: Code, edit batch: Batch) {
  proved require machine.is_for(code, machine.max_steps)
  claim machine.is_for(code, old machine.max_steps)

  outcomes = machine.run(code, batch)
  @add_counts(outcomes, no_lanes)
  var queue = LaneQueue.of(@could_keep(batch, outcomes))
  while queue.next() is some(lane) {
    clutter = (batch.walls[lane] | batch.tokens[lane]).count_ones()
    ending = machine.ending(outcomes, lane)
    @keep_if_simple(Failed { number: Int(batch.numbers[lane]), clutter, ending })
  }

  batch.keep_overflow()
}

simd fn Marks.add_counts(edit self, outcomes: Outcomes, left_out: Lanes) {
  for outcome in Outcome.all {
    @counts[Int(outcome)] += count_lanes(without(outcomes.lanes(outcome), left_out))
  }
}

// Returns the lanes that failed in a world that's bare enough to be among the simplest.
simd fn Marks.could_keep(self, batch: Batch, outcomes: Outcomes) -> Lanes {
  if is_empty(outcomes.failed()) { return no_lanes }

  most = u64(@simplest.get(failures_kept - 1)?.clutter else 64)
  bare = lanes_at_most(
    batch.size,
    lane => u64((batch.walls[lane] | batch.tokens[lane]).count_ones()),
    most,
  )
  both(outcomes.failed(), bare)
}

fn Marks.add(edit self, other: Marks) {
  for i, count in other.counts { @counts[i] += count }
  for failed in other.simplest { @keep_if_simple(failed) }
}

fn Marks.keep_if_simple(edit self, failed: Failed) {
  if @simplest.get(failures_kept - 1) is some(last) and last.rank() < failed.rank() { return }
  @simplest.insert(@simplest.partition_point(kept => kept.rank() < failed.rank()), failed)
  @simplest.truncate(failures_kept)
}
