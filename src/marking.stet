// Runs a program in all of an exercise's worlds, and counts how it ends.
import parallel
import ./batch { Batch }
import ./code { Code }
import ./exercise { Exercise }
import ./failure { Failure }
import ./interpreter { Ending, Outcome }
import ./lane_masks {
  LaneQueue, Lanes, count_below, count_lanes, is_empty, lane_count, lanes_at_most, no_lanes,
}
import ./lanes { Machine, Outcomes }
import ./meaning { is_ending, outcome_of }
import ./planes { both, either, is_set, without }
import ./program { Statement }
import ./solution_search { finds_solution }
import ./supply { Supply }
import ./world { World }

part proofs/tallies

// A world's number, and each outcome's count, is a Size.
pub type WorldCount = Int where 1 <= it <= 1 << 56, "must be from 1 to 72057594037927936"

pub type StepLimit = u32 where it >= 1

// The module answers proves that this is enough for the right answers in examples/.
pub const default_steps: StepLimit = 10_000

// What the mentor asked for.
pub data Settings { exercise: Exercise, world_count: WorldCount, seed: u64, max_steps: StepLimit }

// Which failures may be kept among the simplest. The others are still counted.
pub type Keeping = any_failure | only_solvable

fn Keeping.admits(self, failure: Failure, max_steps: u32) -> Bool {
  self == :any_failure or finds_solution(failure.world, max_steps)
}

pub type Marks {
  keeping: Keeping = :any_failure,
  counts: [Size; 4] = [0; 4],
  simplest: List<Failed> = [],                                   // in the order of their ranks
  pub readonly worlds: ProofOnly<List<World>> = proof_only([]),  // as they were generated or drawn
}

// A failure in the world with this number.
data Failed { number: Size, failure: Failure }

// Ties are in world order.
fn Failed.rank(self) -> ((Int, u32), Size) { (@failure.complexity(), @number) }

// Says whether every world keeps the exercise's promise, and is counted under the outcome that the
// program means, and whether the failures that were kept are real.
pub spec fn Marks.are_right(self, statements: [Statement], settings: Settings) -> Bool {
  every world in @worlds { settings.exercise.is_kept_by(world) }
    and every way: Outcome {
      @count(way) == tally(@worlds, statements, settings.max_steps, way)
    }
    and @has_real_failures(statements, settings)
}

pub spec fn tally(worlds: [World], statements: [Statement], max_steps: Int, way: Outcome) -> Int {
  opaque
  worlds.count(world => outcome_of(statements, world, max_steps) == way)
}

pub spec fn Marks.has_real_failures(self, statements: [Statement], settings: Settings) -> Bool {
  every failed in @simplest { is_real(failed.failure, statements, settings) }
}

// Says whether the program fails in just this way, in a world that keeps the exercise's promise.
pub spec fn is_real(failure: Failure, statements: [Statement], settings: Settings) -> Bool {
  is_ending(failure.ending, statements, failure.world, settings.max_steps)
    and settings.exercise.is_kept_by(failure.world)
}

// The simplest failure doesn't always strip down the furthest, so several are kept.
const failures_kept = 32

// The worlds are cut into parts for the cores to share. The marks don't depend on where.
const max_parts = 64
const min_part_size = 8 * lane_count

pub fn mark(code: Code, settings: Settings, keeping: Keeping = :any_failure) -> Marks {
  claim result.are_right(code.source, settings)
  claim result.worlds.size == settings.world_count

  part_size = max(settings.world_count.ceil_div(max_parts), min_part_size)
  parts = parallel.filled_by(settings.world_count.ceil_div(part_size), part => {
    first = part * part_size
    mark_part(code, settings, keeping, first, first + min(part_size, settings.world_count - first))
  })

  var marks = Marks { keeping }
  for part in parts {
    proof tallies_add_up(marks.worlds, part.worlds, code.source, settings.max_steps)
    marks.add(part)
  }

  // Nothing proves that the generator makes as many worlds as it's asked for.
  if marks.total() != settings.world_count { panic("a world was left out, or counted twice") }
  proof each_world_has_one_outcome(marks.worlds, code.source, settings.max_steps)
  marks
}

// Counts worlds that have already been run. It keeps none of the failures.
pub fn Marks.of(
  worlds: [World],
  endings: [Ending],
  _statements: ProofOnly<List<Statement>>,
  _settings: ProofOnly<Settings>,
) -> Marks {
  proved require endings.size == worlds.size
  proved require every i, world in worlds {
    _settings.exercise.is_kept_by(world)
      and endings[i].outcome == outcome_of(_statements, world, _settings.max_steps)
  }

  claim result.are_right(_statements, _settings) and result.worlds == worlds

  var counts: [Size; 4] = [0; 4]
  for ending in endings { counts[Int(ending.outcome)] += 1 }

  Marks { counts, worlds: proof_only(worlds) }
}

// Returns the number of worlds where the program ended this way.
pub fn Marks.count(self, outcome: Outcome) -> Size { @counts[Int(outcome)] }

pub fn Marks.total(self) -> Int { @counts[0] + @counts[1] + @counts[2] + @counts[3] }

// Returns the simplest failures, simplest first.
pub fn Marks.simplest_failures(self) -> List<Failure> { @simplest.map(failed => failed.failure) }

// A part goes through these in order. Its batches are run in full, except while it's screening.
type Stage =
  | first_batch  // shows how simple a failure has to be, and whether there are endless loops
  | screening
  | past_screening  // Screening left most of a batch undecided, so it isn't worth doing.

// Most worlds are only screened, since their outcomes are all that's needed. The rest are set aside
// until there's a batch of them to run in full.
fn mark_part(code: Code, settings: Settings, keeping: Keeping, first: Int, end: Int) -> Marks {
  claim result.are_right(code.source, settings)

  var machine = Machine.new(code, settings.max_steps), marks = Marks { keeping }
  var supply = Supply.new(settings, first, end), batch = Batch {}, set_aside = Batch {}
  var stage = Stage.first_batch
  loop {
    // Each world so far has been counted, or is waiting among those set aside.
    invariant every way: Outcome {
      marks.count_with(set_aside, code, settings, way)
        == tally(marks.worlds, code.source, settings.max_steps, way)
    }

    supply.fill(edit batch)
    if batch.size == 0 { break }

    proof fair_worlds(batch, settings.exercise)
    proof tallies_add_up(marks.worlds, batch.worlds(), code.source, settings.max_steps)
    marks.worlds = proof_only(marks.worlds + batch.worlds())
    if stage == :screening {
      undecided = marks.screen(edit machine, code, settings, batch, edit set_aside)
      if undecided > lane_count / 2 { stage = :past_screening }
    } else {
      marks.run_in_full(edit machine, code, settings, batch)
      if stage == :first_batch { stage = :screening }
    }

    batch.keep_overflow()
  }

  marks.run_in_full(edit machine, code, settings, set_aside)
  marks
}

// Counts the batch's worlds that are settled by screening, and sets the rest aside. Returns how
// many were undecided.
inline fn Marks.screen(
  edit self,
  edit machine: Machine,
  code: Code,
  settings: Settings,
  batch: Batch,
  edit set_aside: Batch,
) -> Size {
  proved require machine.is_for(code, settings.max_steps), @has_real_failures(code.source, settings)
  proved require batch.is_fair(settings.exercise), set_aside.is_fair(settings.exercise)
  proved require set_aside.size < lane_count
  claim machine.is_for(code, settings.max_steps) and @has_real_failures(code.source, settings)
  claim set_aside.is_fair(settings.exercise) and set_aside.size < lane_count
  claim @worlds == old @worlds and every way: Outcome {
    @count_with(set_aside, code, settings, way)
      == (old self).count_with(old set_aside, code, settings, way)
        + tally(batch.worlds(), code.source, settings.max_steps, way)
  }

  outcomes = machine.screen(code, batch)
  unsettled = either(outcomes.undecided, @could_keep(batch, outcomes))
  @add_counts(outcomes, unsettled)
  proof counted_or_left_out(outcomes, unsettled, code, batch, settings.max_steps, lane_count)

  var queue = LaneQueue.of(unsettled)
  loop {
    invariant every lane in batch.size..lane_count { not is_set(queue.waiting, lane) }
    invariant @worlds == old @worlds and every way: Outcome {
      @count_with(set_aside, code, settings, way)
          + tally_lanes(batch, queue.waiting, code, settings.max_steps, way, lane_count)
        == (old self).count_with(old set_aside, code, settings, way)
          + tally(batch.worlds(), code.source, settings.max_steps, way)
    }

    spec (before, waiting) = (set_aside, queue.waiting)
    lane = queue.next() else break
    proof one_fewer_is_waiting(
      batch, queue.waiting, waiting, lane, code, settings.max_steps, lane_count,
    )
    set_aside.push_from(batch, lane)
    proof one_more_world(set_aside, before, batch.world_in(lane), code, settings.max_steps)
    if set_aside.is_full() {
      @run_in_full(edit machine, code, settings, set_aside)
      set_aside.size = 0
      proof no_worlds(code.source, settings.max_steps)
    }
  }

  proof none_are_waiting(batch, code, settings.max_steps, lane_count)
  count_lanes(outcomes.undecided)
}

// Counts the batch's worlds, and keeps the simplest failures among them.
fn Marks.run_in_full(
  edit self,
  edit machine: Machine,
  code: Code,
  settings: Settings,
  batch: Batch,
) {
  proved require machine.is_for(code, settings.max_steps), @has_real_failures(code.source, settings)
  proved require batch.is_fair(settings.exercise)
  claim machine.is_for(code, settings.max_steps) and @has_real_failures(code.source, settings)
  claim @worlds == old @worlds and every way: Outcome {
    @count(way) == old @count(way) + tally(batch.worlds(), code.source, settings.max_steps, way)
  }

  outcomes = machine.run(code, batch)
  @add_counts(outcomes, no_lanes)
  proof all_are_counted(outcomes, code, batch, settings.max_steps)
  proof fair_worlds(batch, settings.exercise)

  var queue = LaneQueue.of(@could_keep(batch, outcomes))
  while queue.next() is some(lane) {
    ending = machine.ending(outcomes, lane)
    proof lanes.ending_is_right(machine, outcomes, code, batch, lane, ending)
    failure = Failure.of(batch.world(lane), ending) else continue
    if @keeping.admits(failure, settings.max_steps) {
      @keep_if_simple(Failed { number: Int(batch.numbers[lane]), failure })
    }
  }
}

simd fn Marks.add_counts(edit self, outcomes: Outcomes, left_out: Lanes) {
  claim @simplest == old @simplest and @worlds == old @worlds
  claim every way: Outcome {
    @count(way) == old @count(way) + count_below(without(outcomes.lanes(way), left_out), lane_count)
  }

  for way in Outcome.all {
    @counts[Int(way)] += count_lanes(without(outcomes.lanes(way), left_out))
  }
}

// Returns the lanes that failed in a world that's bare enough to be among the simplest.
simd fn Marks.could_keep(self, batch: Batch, outcomes: Outcomes) -> Lanes {
  claim every lane in 0..lane_count {
    if is_set(result, lane) { is_set(outcomes.failed(), lane) }
  }

  if is_empty(outcomes.failed()) { return no_lanes }

  most = u64(@simplest.get(failures_kept - 1)?.failure.complexity().0 else 64)
  bare = lanes_at_most(
    batch.size,
    lane => u64((batch.walls[lane] | batch.tokens[lane]).count_ones()),
    most,
  )
  both(outcomes.failed(), bare)
}

fn Marks.add(edit self, other: Marks) {
  claim @worlds == old @worlds + other.worlds
  claim every way: Outcome { @count(way) == old @count(way) + other.count(way) }
  claim every failed in @simplest { (old @simplest).has(failed) or other.simplest.has(failed) }

  for failed in other.simplest { @keep_if_simple(failed) }

  for i, count in other.counts { @counts[i] += count }
  @worlds = proof_only(@worlds + other.worlds)
}

fn Marks.keep_if_simple(edit self, failed: Failed) {
  claim @counts == old @counts and @worlds == old @worlds
  claim every kept in @simplest { kept == failed or (old @simplest).has(kept) }

  if @simplest.get(failures_kept - 1) is some(last) and last.rank() < failed.rank() { return }
  @simplest.insert(@simplest.partition_point(kept => kept.rank() < failed.rank()), failed)
  @simplest.truncate(failures_kept)
}
