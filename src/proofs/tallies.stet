// Why each world is counted once, whether it's screened or set aside.
part of marking

// Returns what a count will be, once these worlds have been run too.
spec fn Marks.count_with(
  self,
  set_aside: Batch,
  code: Code,
  settings: Settings,
  way: Outcome,
) -> Int {
  @count(way) + tally(set_aside.worlds(), code.source, settings.max_steps, way)
}

// Counts those of the lanes below `end` whose worlds end this way.
spec fn tally_lanes(
  batch: Batch,
  lanes: Lanes,
  code: Code,
  max_steps: Int,
  way: Outcome,
  end: Int,
) -> Int {
  opaque
  if end <= 0 { return 0 }
  tally_lanes(batch, lanes, code, max_steps, way, end - 1) + Int(
    is_set(lanes, end - 1) and outcome_of(code.source, batch.world_in(end - 1), max_steps) == way
  )
}

proof fn no_worlds(statements: [Statement], max_steps: Int) {
  claim every way: Outcome { tally([], statements, max_steps, way) == 0 } by {
    unfold tally([], statements, max_steps, way)
  }
}

proof fn tallies_add_up(first: [World], second: [World], statements: [Statement], max_steps: Int) {
  claim every way: Outcome {
    tally(first + second, statements, max_steps, way)
      == tally(first, statements, max_steps, way) + tally(second, statements, max_steps, way)
  } by {
    unfold tally(first + second, statements, max_steps, way)
    unfold tally(first, statements, max_steps, way)
    unfold tally(second, statements, max_steps, way)
  }
}

proof fn tallies_the_last(worlds: [World], statements: [Statement], max_steps: Int) {
  require worlds.size > 0

  spec last = worlds.size - 1
  claim every way: Outcome {
    tally(worlds, statements, max_steps, way)
      == tally(worlds[..last], statements, max_steps, way)
        + Int(outcome_of(statements, worlds[last], max_steps) == way)
  } by {
    prove worlds == worlds[..last] + [worlds[last]]
    tallies_add_up(worlds[..last], [worlds[last]], statements, max_steps)
    unfold tally([worlds[last]], statements, max_steps, way)
  }
}

proof fn each_world_has_one_outcome(worlds: [World], statements: [Statement], max_steps: Int) {
  decreases worlds.size
  claim worlds.size
    == tally(worlds, statements, max_steps, :collected)
      + tally(worlds, statements, max_steps, :crashed)
      + tally(worlds, statements, max_steps, :left_tokens)
      + tally(worlds, statements, max_steps, :out_of_steps)

  if worlds.size == 0 {
    no_worlds(statements, max_steps)
  } else {
    each_world_has_one_outcome(worlds[..worlds.size - 1], statements, max_steps)
    tallies_the_last(worlds, statements, max_steps)
  }
}

proof fn fair_worlds(batch: Batch, exercise: Exercise) {
  require batch.is_fair(exercise)
  claim every lane, world in batch.worlds() { exercise.is_kept_by(world) } by {
    prove batch.is_fair_at(exercise, lane)
    unfold is_fair_world(exercise, batch.walls[lane], batch.tokens[lane], batch.robots[lane])
  }
}

proof fn one_more_world(after: Batch, before: Batch, world: World, code: Code, max_steps: Int) {
  require after.size == before.size + 1, after.size <= lane_count
  require every lane in 0..after.size {
    after.world_in(lane) == if lane == before.size { world } else { before.world_in(lane) }
  }

  claim every way: Outcome {
    tally(after.worlds(), code.source, max_steps, way)
      == tally(before.worlds(), code.source, max_steps, way)
        + Int(outcome_of(code.source, world, max_steps) == way)
  }

  prove after.worlds()[..before.size] == before.worlds()

  tallies_the_last(after.worlds(), code.source, max_steps)
}

proof fn only_worlds_have_outcomes(outcomes: Outcomes, code: Code, batch: Batch, max_steps: Int) {
  require outcomes.are_right(code, batch, max_steps)
  claim every lane in batch.size..lane_count {
    not is_set(outcomes.undecided, lane) and not is_set(outcomes.failed(), lane)
  } by {
    unfold outcomes.are_right(code, batch, max_steps)
    prove not is_set(outcomes.lanes(:crashed), lane)
    prove not is_set(outcomes.lanes(:left_tokens), lane)
    prove not is_set(outcomes.lanes(:out_of_steps), lane)
  }
}

proof fn counted_or_left_out(
  outcomes: Outcomes,
  left_out: Lanes,
  code: Code,
  batch: Batch,
  max_steps: Int,
  end: Int,
) {
  require outcomes.are_right(code, batch, max_steps), 0 <= end <= lane_count
  require every lane in 0..lane_count {
    if is_set(left_out, lane) { lane < batch.size } else { not is_set(outcomes.undecided, lane) }
  }

  spec worlds = batch.worlds()[..min(end, batch.size)]
  claim every way: Outcome {
    count_below(without(outcomes.lanes(way), left_out), end)
        + tally_lanes(batch, left_out, code, max_steps, way, end)
      == tally(worlds, code.source, max_steps, way)
  } by {
    unfold count_below(without(outcomes.lanes(way), left_out), end)
    unfold tally_lanes(batch, left_out, code, max_steps, way, end)
  }

  no_worlds(code.source, max_steps)
  if end == 0 { return }

  counted_or_left_out(outcomes, left_out, code, batch, max_steps, end - 1)
  unfold outcomes.are_right(code, batch, max_steps)
  if end <= batch.size {
    tallies_the_last(worlds, code.source, max_steps)
    prove worlds[..end - 1] == batch.worlds()[..end - 1]
  }
}

proof fn all_are_counted(outcomes: Outcomes, code: Code, batch: Batch, max_steps: Int) {
  require outcomes.are_right(code, batch, max_steps), outcomes.undecided == no_lanes
  claim every way: Outcome {
    count_below(without(outcomes.lanes(way), no_lanes), lane_count)
      == tally(batch.worlds(), code.source, max_steps, way)
  }

  lane_masks.no_lane_is_set()
  counted_or_left_out(outcomes, no_lanes, code, batch, max_steps, lane_count)
  none_are_waiting(batch, code, max_steps, lane_count)
}

proof fn none_are_waiting(batch: Batch, code: Code, max_steps: Int, end: Int) {
  require 0 <= end <= lane_count
  claim every way: Outcome { tally_lanes(batch, no_lanes, code, max_steps, way, end) == 0 } by {
    unfold tally_lanes(batch, no_lanes, code, max_steps, way, end)
  }

  lane_masks.no_lane_is_set()
  if end > 0 { none_are_waiting(batch, code, max_steps, end - 1) }
}

proof fn one_fewer_is_waiting(
  batch: Batch,
  after: Lanes,
  before: Lanes,
  gone: Int,
  code: Code,
  max_steps: Int,
  end: Int,
) {
  require lane_masks.is_without(after, before, gone), 0 <= gone, 0 <= end <= lane_count
  claim every way: Outcome {
    tally_lanes(batch, before, code, max_steps, way, end)
      == tally_lanes(batch, after, code, max_steps, way, end)
        + Int(gone < end and outcome_of(code.source, batch.world_in(gone), max_steps) == way)
  } by {
    unfold tally_lanes(batch, before, code, max_steps, way, end)
    unfold tally_lanes(batch, after, code, max_steps, way, end)
  }

  if end > 0 {
    one_fewer_is_waiting(batch, after, before, gone, code, max_steps, end - 1)
  }
}

pub proof fn counted_if_it_happens(marks: Marks, statements: [Statement], settings: Settings) {
  require marks.are_right(statements, settings)
  claim every way: Outcome {
    (marks.count(way) == 0)
      == every world in marks.worlds { outcome_of(statements, world, settings.max_steps) != way }
  } by {
    unfold tally(marks.worlds, statements, settings.max_steps, way)
  }
}
