// Why each world is counted once, whether it's screened or set aside.
part of marking

// Returns what a count will be, once these worlds have been run too.
spec fn Marks.count_with(
  self,
  set_aside: Batch,
  code: Code,
  settings: Settings,
  way: Outcome,
) -> Int {
  @count(way) + tally(set_aside.worlds(), code.source, settings.max_steps, way)
}

// Counts those of the lanes below `end` whose worlds end this way.
spec fn tally_lanes(
  batch: Batch,
  lanes: Lanes,
  code: Code,
  max_steps: Int,
  way: Outcome,
  end: Int,
) -> Int {
  opaque
  if end <= 0 { return 0 }
  tally_lanes(batch, lanes, code, max_steps, way, end - 1) + Int(
    is_set(lanes, end - 1) and outcome_of(code.source, batch.world_in(end - 1), max_steps) == way
  )
}

proof fn no_worlds(statements: [Statement], max_steps: Int) {
  claim every way: Outcome { tally([], statements, max_steps, way) == 0 }
}

proof fn tallies_add_up(first: [World], second: [World], statements: [Statement], max_steps: Int) {
  claim every way: Outcome {
    tally(first + second, statements, max_steps, way)
      == tally(first, statements, max_steps, way) + tally(second, statements, max_steps, way)
  }
}

proof fn each_world_has_one_outcome(worlds: [World], statements: [Statement], max_steps: Int) {
  decreases worlds.size
  claim worlds.size
    == tally(worlds, statements, max_steps, :collected)
      + tally(worlds, statements, max_steps, :crashed)
      + tally(worlds, statements, max_steps, :left_tokens)
      + tally(worlds, statements, max_steps, :out_of_steps)

  if worlds.size == 0 {} else {
    each_world_has_one_outcome(worlds[..worlds.size - 1], statements, max_steps)
  }
}

proof fn fair_worlds(batch: Batch, exercise: Exercise) {
  require batch.is_fair(exercise)
  claim every lane, world in batch.worlds() { exercise.is_kept_by(world) } by {
    prove batch.is_fair_at(exercise, lane)
  }
}

proof fn one_more_world(after: Batch, before: Batch, world: World, code: Code, max_steps: Int) {
  require after.size == before.size + 1, after.size <= lane_count
  require every lane in 0..after.size {
    after.world_in(lane) == if lane == before.size { world } else { before.world_in(lane) }
  }

  claim every way: Outcome {
    tally(after.worlds(), code.source, max_steps, way)
      == tally(before.worlds(), code.source, max_steps, way)
        + Int(outcome_of(code.source, world, max_steps) == way)
  }

  prove after.worlds()[..before.size] == before.worlds()
}

proof fn counted_or_left_out(
  outcomes: Outcomes,
  left_out: Lanes,
  code: Code,
  batch: Batch,
  max_steps: Int,
  end: Int,
) {
  require outcomes.are_right(code, batch, max_steps), 0 <= end <= lane_count
  require every lane in 0..lane_count {
    if is_set(left_out, lane) { lane < batch.size } else { not is_set(outcomes.undecided, lane) }
  }

  spec worlds = batch.worlds()[..min(end, batch.size)]
  claim every way: Outcome {
    count_below(without(outcomes.lanes(way), left_out), end)
        + tally_lanes(batch, left_out, code, max_steps, way, end)
      == tally(worlds, code.source, max_steps, way)
  }

  if end == 0 { return }

  counted_or_left_out(outcomes, left_out, code, batch, max_steps, end - 1)
}

proof fn all_are_counted(outcomes: Outcomes, code: Code, batch: Batch, max_steps: Int) {
  require outcomes.are_right(code, batch, max_steps), outcomes.undecided == no_lanes
  claim every way: Outcome {
    count_below(without(outcomes.lanes(way), no_lanes), lane_count)
      == tally(batch.worlds(), code.source, max_steps, way)
  }

  counted_or_left_out(outcomes, no_lanes, code, batch, max_steps, lane_count)
  none_are_waiting(batch, code, max_steps, lane_count)
}

proof fn none_are_waiting(batch: Batch, code: Code, max_steps: Int, end: Int) {
  require 0 <= end <= lane_count
  claim every way: Outcome { tally_lanes(batch, no_lanes, code, max_steps, way, end) == 0 }

  if end > 0 { none_are_waiting(batch, code, max_steps, end - 1) }
}

proof fn one_fewer_is_waiting(
  batch: Batch,
  after: Lanes,
  before: Lanes,
  gone: Int,
  code: Code,
  max_steps: Int,
  end: Int,
) {
  require lane_masks.is_without(after, before, gone), 0 <= gone, 0 <= end <= lane_count
  claim every way: Outcome {
    tally_lanes(batch, before, code, max_steps, way, end)
      == tally_lanes(batch, after, code, max_steps, way, end)
        + Int(gone < end and outcome_of(code.source, batch.world_in(gone), max_steps) == way)
  }

  if end > 0 {
    one_fewer_is_waiting(batch, after, before, gone, code, max_steps, end - 1)
  }
}
