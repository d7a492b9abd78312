// Why each part of a turn keeps every lane on track. Each lemma hands a lane to one in standings.
part of lanes

// What stays the same for a whole batch.
spec data Terms { batch: Batch, is_exact: Bool, is_watching: Bool }

spec fn Machine.standing(self, race: Race, color: Color, lane: Int) -> Standing {
  Standing {
    is_running: is_set(race.running, lane),
    has_halted: is_set(race.halted, lane),
    has_crashed: is_set(race.crashed, lane),
    is_used: @fleet.uses(lane),
    walls: @fleet.walls(lane),
    robot: @fleet.robot(lane),
    spot: @control.waiting[color].spot_of(lane),
    next_spot: @control.waiting[1 - color].spot_of(lane),
    left: @control.rounds_left.left(lane),
    counted: @steps.at(lane),
    own: @lookouts[color].sighting(lane),
    other: @lookouts[1 - color].sighting(lane),
  }
}

spec fn Machine.trial(self, race: Race, terms: Terms, lane: Int) -> Trial {
  Trial {
    code: @control.code,
    world: terms.batch.world_in(lane),
    has_world: lane < terms.batch.size,
    max_steps: @max_steps,
    is_exact: terms.is_exact,
    is_watching: terms.is_watching,
    places: @control.rulebook.places,
    most_steps: race.most_steps,
  }
}

spec fn Machine.order(
  self,
  code: Code,
  color: Int,
  deeds: Deeds,
  is_exact: Bool,
  is_watching: Bool,
  most_steps: Int,
  lane: Int,
) -> Order {
  Order {
    code,
    color,
    deed: deeds.at(lane),
    steps: if is_exact { number_in(@control.steps, lane) } else { 0 },
    seen: seen_by(@control.readings, lane)[..fixed_reading_count],
    is_exact,
    is_watching,
    most_steps,
    max_steps: @max_steps,
  }
}

spec fn Machine.is_on_track(self, race: Race, terms: Terms, color: Color, phase: Phase) -> Bool {
  opaque

  claim if result { @is_settled(race, terms) } by { unfold @is_settled(race, terms) }

  every lane in 0..lane_count {
    @trial(race, terms, lane).holds(@standing(race, color, lane), color, phase)
  }
}

spec fn Machine.is_settled(self, race: Race, terms: Terms) -> Bool {
  opaque
  (every lane in 0..lane_count {
    @trial(race, terms, lane).is_settled(@standing(race, 0, lane))
  })
    or (every lane in 0..lane_count {
      @trial(race, terms, lane).is_settled(@standing(race, 1, lane))
    })
}

spec fn Machine.has_started(self, batch: Batch, lane: Int) -> Bool {
  lane >= batch.size
    or @standing(Race { running: no_lanes }, 0, lane)
      .is_at_start(batch.world_in(lane), @control.code)
}

spec fn has_forgotten(
  lookouts: [Lookout; 2],
  before: [Lookout; 2],
  is_forgotten: Bool,
  lane: Int,
) -> Bool {
  every color in 0..2 {
    lookouts[color].sighting(lane).is_watched
      == (before[color].sighting(lane).is_watched and not is_forgotten)
  }
}

proof fn all_start_on_track(machine: Machine, race: Race, terms: Terms) {
  require every lane in 0..lane_count { machine.has_started(terms.batch, lane) }
  require race == Race { running: lanes_below(terms.batch.size) }
  claim machine.is_on_track(race, terms, 0, :begun)

  lane_masks.no_lane_is_set()
  prove every lane in 0..lane_count {
    machine.trial(race, terms, lane).holds(machine.standing(race, 0, lane), 0, :begun)
  } by {
    starts_on_track(machine.trial(race, terms, lane), machine.standing(race, 0, lane))
  }
}

proof fn skipping_the_lookout(machine: Machine, race: Race, terms: Terms, color: Color) {
  require machine.is_on_track(race, terms, color, :begun)
  claim machine.is_on_track(race, terms, color, :watched)

  prove every lane in 0..lane_count {
    machine.trial(race, terms, lane).holds(machine.standing(race, color, lane), color, :watched)
  } by {
    standing = machine.standing(race, color, lane)
    is_watched(machine.trial(race, terms, lane), standing, standing, color, false)
  }
}

proof fn skipping_the_rest(machine: Machine, race: Race, terms: Terms, color: Color) {
  require machine.is_on_track(race, terms, color, :watched)
  claim machine.is_on_track(race, terms, color, :ready)

  all_are_ready(machine, machine, race, no_lanes, terms, color)
}

proof fn all_are_watched(
  before: Machine,
  race_before: Race,
  after: Machine,
  race: Race,
  repeating: Lanes,
  terms: Terms,
  color: Color,
) {
  require before.is_on_track(race_before, terms, color, :begun), terms.is_watching
  require race == Race { ..race_before, running: without(race_before.running, repeating) }
  require repeating == before.lookouts[color].repeating(before.fleet, before.control, color)
  require after.fleet == before.fleet,
    after.control == before.control,
    after.steps == before.steps,
    after.max_steps == before.max_steps
  require after.lookouts[1 - color] == before.lookouts[1 - color]
  require after.lookouts[color] == before.lookouts[color]
    or after.lookouts[color].then == lookout.memory_of(before.fleet, before.control, color)
  claim after.is_on_track(race, terms, color, :watched)

  prove every lane in 0..lane_count {
    after.trial(race, terms, lane).holds(after.standing(race, color, lane), color, :watched)
  } by {
    is_watched(
      before.trial(race_before, terms, lane),
      before.standing(race_before, color, lane),
      after.standing(race, color, lane),
      color,
      is_set(repeating, lane),
    )
  }
}

proof fn all_are_ready(
  before: Machine,
  after: Machine,
  race: Race,
  held: Lanes,
  terms: Terms,
  color: Color,
) {
  require before.is_on_track(race, terms, color, :watched), after.control.follows_on(before.control)
  require after.fleet == before.fleet,
    after.control.rounds_left == before.control.rounds_left,
    after.steps == before.steps,
    after.max_steps == before.max_steps
  require every index in 0..2 { after.lookouts[index].then == before.lookouts[index].then }
  require every lane in 0..lane_count {
    has_forgotten(after.lookouts, before.lookouts, is_set(held, lane), lane)
  }

  require every lane in 0..lane_count {
    control.is_held_back(
      after.control.waiting, before.control.waiting, color, race.running, held, lane,
    )
  }

  claim after.is_on_track(race, terms, color, :ready)

  prove every lane in 0..lane_count {
    after.trial(race, terms, lane).holds(after.standing(race, color, lane), color, :ready)
  } by {
    is_ready(
      before.trial(race, terms, lane),
      after.trial(race, terms, lane),
      before.standing(race, color, lane),
      after.standing(race, color, lane),
      color,
      is_set(held, lane),
    )
  }
}

// Says whether only the Control has changed, and the most steps that a robot may have taken.
spec fn Machine.has_only_decided(self, race: Race, ready: Machine, race_before: Race) -> Bool {
  @fleet == ready.fleet
    and @lookouts == ready.lookouts
    and @steps == ready.steps
    and @max_steps == ready.max_steps
    and @control.code == ready.control.code
    and ready.control.rulebook.places.is_prefix_of(@control.rulebook.places)
    and race == Race { ..race_before, most_steps: race.most_steps }
    and race.most_steps >= race_before.most_steps
}

proof fn giving_up(
  ready: Machine,
  race_before: Race,
  decided: Machine,
  race: Race,
  terms: Terms,
  color: Color,
) {
  require ready.is_on_track(race_before, terms, color, :ready),
    decided.has_only_decided(race, ready, race_before)
  claim decided.is_settled(race, terms)

  prove every lane in 0..lane_count {
    decided.trial(race, terms, lane).is_settled(decided.standing(race, 0, lane))
  }
}

proof fn all_take_a_turn(
  ready: Machine,
  race_before: Race,
  looked: Control,
  decided: Machine,
  race_decided: Race,
  deeds: Deeds,
  after: Machine,
  race: Race,
  terms: Terms,
  color: Color,
) {
  spec (code, most_steps) = (ready.control.code, race_decided.most_steps)

  require ready.is_on_track(race_before, terms, color, :ready),
    decided.has_only_decided(race_decided, ready, race_before)
  require looked.code == code,
    looked.waiting == ready.control.waiting,
    looked.rounds_left == ready.control.rounds_left
  require every lane in 0..lane_count {
    if ready.fleet.uses(lane) and color_of(ready.fleet.robot(lane).square) == color {
      looked.has_readings_of(ready.fleet, lane)
    }
  }

  require decided.control.has_decided(
    looked,
    color,
    race_before.running,
    terms.is_exact,
    deeds,
    most_steps - race_before.most_steps,
  )
  require terms.is_exact or most_steps <= ready.max_steps
  require after.control == decided.control,
    after.max_steps == decided.max_steps,
    race.most_steps == most_steps
  require every lane in 0..lane_count {
    after.standing(race, 1 - color, lane).is_after(
      decided.standing(race_decided, 1 - color, lane),
      decided.order(code, color, deeds, terms.is_exact, terms.is_watching, most_steps, lane),
    )
  }

  claim after.is_on_track(race, terms, 1 - color, :begun)

  prove every lane in 0..lane_count {
    after.trial(race, terms, lane).holds(after.standing(race, 1 - color, lane), 1 - color, :begun)
  } by {
    standing = ready.standing(race_before, color, lane)
    effect = decided.control.effect(color, deeds, terms.is_exact, lane)
    order = decided.order(code, color, deeds, terms.is_exact, terms.is_watching, most_steps, lane)
    seen = seen_by(looked.readings, lane)

    prove order.seen == seen[..fixed_reading_count]
    prove decided.standing(race_decided, 1 - color, lane) == standing.decided(effect)
    prove not standing.is_used
        or color_of(standing.robot.square) != color
        or standing.has_seen(seen, code) by {
      unfold looked.has_readings_of(ready.fleet, lane)
    }

    takes_a_turn(
      ready.trial(race_before, terms, lane),
      after.trial(race, terms, lane),
      decided.control,
      standing,
      seen,
      effect,
      order,
      after.standing(race, 1 - color, lane),
      color,
    )
  }
}

proof fn takes_a_turn(
  earlier: Trial,
  trial: Trial,
  decided: Control,
  ready: Standing,
  seen: [Bool],
  effect: Effect,
  order: Order,
  after: Standing,
  color: Int,
) {
  spec outlook = Outlook { spot: ready.spot, next_spot: ready.next_spot, left: ready.left, seen }

  require earlier.holds(ready, color, :ready), trial.follows_on(earlier), trial.gives(order, color)
  require decided.code == trial.code, decided.rulebook.places == trial.places
  require not ready.is_used
    or color_of(ready.robot.square) != color
    or ready.has_seen(seen, trial.code)
  require decided.is_effect(
    effect,
    outlook,
    ready.is_running,
    trial.is_exact,
    trial.most_steps - earlier.most_steps,
  )
  require order.deed == effect.deed,
    order.steps == effect.steps,
    seen.size >= fixed_reading_count,
    order.seen == seen[..fixed_reading_count],
    after.is_after(ready.decided(effect), order)

  claim trial.holds(after, 1 - color, :begun)

  stays_settled(earlier, trial, ready, ready)
  if not ready.is_running { return }

  keeps_going(earlier, trial, ready, color, :ready)

  if ready.spot == nowhere or ready.spot % 2 == 1 {
    resting_lane_waits(trial, ready, effect, order, after, color)
    return
  }

  situation_is_possible(trial, ready, seen, color)
  control.rule_is_right(decided, ready.spot / 2, ready.situation(seen))
  rule = decided.rule_at(ready.spot / 2, seen) else never

  ready_lane_follows_its_rule(earlier, trial, Move {
    ready,
    seen,
    rule,
    effect,
    order,
    after,
    color,
  })
}

proof fn outcomes_are_right(machine: Machine, race: Race, terms: Terms, outcomes: Outcomes) {
  require machine.is_settled(race, terms),
    outcomes.crashed == race.crashed,
    outcomes.undecided == race.running
  require every lane in 0..lane_count {
    (has_halted, has_tokens) =
      (is_set(race.halted, lane), machine.fleet.robot(lane).tokens_left != 0)
    is_set(outcomes.collected, lane) == (has_halted and not has_tokens)
      and is_set(outcomes.left_tokens, lane) == (has_halted and has_tokens)
      and is_set(outcomes.out_of_steps, lane)
        == (lane < terms.batch.size
          and not (has_halted or is_set(race.crashed, lane) or is_set(race.running, lane)))
  }

  claim outcomes.are_right(machine.control.code, terms.batch, machine.max_steps)
  claim if terms.is_exact and race.running == no_lanes { machine.has_right_steps(terms.batch) }

  lane_masks.no_lane_is_set()
  prove every lane in 0..lane_count {
    (trial, outcome) = (
      machine.trial(race, terms, lane),
      outcome_of(machine.control.code.source, terms.batch.world_in(lane), machine.max_steps),
    )
    is_decided = trial.has_world and not is_set(race.running, lane)
    (trial.has_world or not is_set(race.running, lane))
      and (every way: Outcome {
        is_set(outcomes.lanes(way), lane) == (is_decided and way == outcome)
      })
      and (not is_decided
        or not terms.is_exact
        or machine.steps_for(outcome, lane)
          == steps_of(trial.code.source, trial.world, trial.max_steps))
  } by {
    unfold machine.trial(race, terms, lane).is_settled(machine.standing(race, 0, lane))
    unfold machine.trial(race, terms, lane).is_settled(machine.standing(race, 1, lane))
  }
}

pub proof fn ending_is_right(
  machine: Machine,
  outcomes: Outcomes,
  code: Code,
  batch: Batch,
  lane: Int,
  ending: Ending,
) {
  require machine.is_for(code, machine.max_steps),
    outcomes.are_right(code, batch, machine.max_steps),
    machine.has_right_steps(batch)
  require 0 <= lane < lane_count,
    is_set(outcomes.lanes(ending.outcome), lane),
    ending.steps == machine.steps_for(ending.outcome, lane)
  claim lane < batch.size
    and is_ending(ending, code.source, batch.world_in(lane), machine.max_steps)
}
