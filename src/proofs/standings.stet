// Why one lane's outcome and steps are right, however the other lanes fare.
part of lanes

// All that the machine holds for one lane. `own` is from the lookout for this turn's color.
spec data Standing {
  is_running: Bool,
  has_halted: Bool,
  has_crashed: Bool,
  is_used: Bool,
  walls: Squares,
  robot: Robot,
  spot: Int,
  next_spot: Int,
  left: List<Int>,
  counted: Int,
  own: Sighting,
  other: Sighting,
}

// What that's judged against.
spec data Trial {
  code: Code,
  world: World,
  has_world: Bool,
  max_steps: Int,
  is_exact: Bool,
  is_watching: Bool,
  places: List<Place>,
  most_steps: Int,
}

// In a turn, the lookout has its say, some robots may be held back, and then the rest are ready.
spec type Phase = begun | watched | ready

spec fn Trial.arena(self) -> Arena { Arena { code: @code, walls: @world.walls } }

spec fn Trial.place(self, spot: Int) -> Place { @places.get(spot / 2) else Place { at: 0 } }

spec fn Standing.any_spot(self) -> Int { max(@spot, @next_spot) }

spec fn Trial.state(self, standing: Standing) -> State {
  @place(standing.any_spot()).state(standing.robot, standing.left)
}

spec fn Trial.holds(self, standing: Standing, color: Int, phase: Phase) -> Bool {
  @is_settled(standing) and (not standing.is_running or @is_going(standing, color, phase))
}

// A robot that has stopped has the outcome that the program means, and its steps if they're
// counted.
spec fn Trial.is_settled(self, standing: Standing) -> Bool {
  opaque
  if not @has_world {
    return not (standing.is_running or standing.has_halted or standing.has_crashed)
  }

  if not standing.is_used { return false }
  if standing.is_running { return not (standing.has_halted or standing.has_crashed) }

  (outcome, steps) =
    (outcome_of(@code.source, @world, @max_steps), steps_of(@code.source, @world, @max_steps))
  if not (standing.has_halted or standing.has_crashed) {
    return outcome == :out_of_steps and steps == @max_steps
  }

  standing.has_halted != standing.has_crashed
    and outcome
      == (if standing.has_crashed { :crashed } else { meaning.outcome_at_end(standing.robot) })
    and (not @is_exact or (standing.counted == steps and steps <= min(@most_steps, @max_steps)))
}

// One that's still running is somewhere that the code gets to, within the limit.
spec fn Trial.is_going(self, standing: Standing, color: Int, phase: Phase) -> Bool {
  opaque
  is_held = phase == :ready
    and standing.spot == nowhere
    and standing.next_spot > 0
    and standing.next_spot % 2 == 1
    and color_of(standing.robot.square) == color
    and not standing.own.is_watched
    and not standing.other.is_watched
  is_waiting = standing.spot >= 0
    and standing.next_spot == nowhere
    and color_of(standing.robot.square) == (color + standing.spot) % 2
  (is_held or is_waiting)
    and standing.walls == @world.walls
    and standing.any_spot() / 2 < @places.size
    and @has_got_to(@state(standing), @place(standing.any_spot()).steps, standing.counted)
    and @is_behind(standing.own, standing, phase != :begun)
    and @is_behind(standing.other, standing, standing.spot % 2 == 0)
}

// A place's own steps aren't counted until the robot leaves it.
spec fn Trial.has_got_to(self, state: State, uncounted: Int, counted: Int) -> Bool {
  opaque
  any steps: Count { @has_got_to_in(state, uncounted, counted, steps) }
}

spec fn Trial.has_got_to_in(
  self,
  state: State,
  uncounted: Int,
  counted: Int,
  steps: Count,
) -> Bool {
  @arena().reaches(start_of(@code, @world), state, steps.value + uncounted)
    and 0 <= steps.value <= min(@most_steps, @max_steps)
    and (not @is_exact or counted == steps.value)
}

// What a lookout remembers is from before the robot's latest rule, unless it's allowed to be new.
spec fn Trial.is_behind(self, sighting: Sighting, standing: Standing, may_be_new: Bool) -> Bool {
  if not sighting.is_watched { return true }
  is_new = sighting.spot / 2 == standing.any_spot() / 2
    and sighting.robot == standing.robot
    and sighting.left == standing.left
  @is_watching
    and 0 <= sighting.spot
    and sighting.spot / 2 < @places.size
    and ((may_be_new and is_new)
      or @has_left(
        @place(sighting.spot).state(sighting.robot, sighting.left),
        @state(standing),
        standing.robot.tokens_left,
      ))
}

spec fn Trial.has_left(self, then: State, now: State, tokens: Squares) -> Bool {
  opaque
  @arena().comes_before(then, now)
    and tokens & ~then.robot.tokens_left == 0
    and execution.makes_no_difference(@code, then.robot.tokens_left, tokens)
}

// Says whether this is the same trial, with more places found and perhaps more steps taken.
spec fn Trial.follows_on(self, earlier: Trial) -> Bool {
  self == Trial { ..earlier, places: @places, most_steps: @most_steps }
    and earlier.places.is_prefix_of(@places)
    and @most_steps >= earlier.most_steps
}

proof fn stays_settled(trial: Trial, later: Trial, before: Standing, after: Standing) {
  require trial.is_settled(before), later.follows_on(trial)
  require after.is_running == before.is_running,
    after.has_halted == before.has_halted,
    after.has_crashed == before.has_crashed
  require not before.is_used or after.is_used
  require not trial.has_world or not before.has_halted or after.robot == before.robot
  require not trial.is_exact
    or not (before.has_halted or before.has_crashed)
    or after.counted == before.counted
  claim later.is_settled(after)
}

proof fn keeps_going(trial: Trial, later: Trial, standing: Standing, color: Int, phase: Phase) {
  require trial.is_going(standing, color, phase), later.follows_on(trial)
  claim later.is_going(standing, color, phase)
}

proof fn starts_on_track(trial: Trial, standing: Standing) {
  require trial.places.size > 0,
    trial.places[0].is_on_from(trial.code, 0),
    trial.most_steps == 0,
    trial.max_steps >= 0
  require standing.is_running == trial.has_world, not standing.has_halted, not standing.has_crashed
  require not trial.has_world or standing.is_at_start(trial.world, trial.code)
  claim trial.holds(standing, 0, :begun)

  if trial.has_world {
    place = trial.places[0]
    prove place.is_on_in(trial.code, 0, Situation {
      walls: trial.world.walls,
      robot: standing.robot,
      rounds: standing.left,
      seen: [],
    })

    prove trial.has_got_to_in(trial.state(standing), place.steps, standing.counted, Count {
      value: 0,
    })
  }
}

spec fn Standing.is_at_start(self, world: World, code: Code) -> Bool {
  @is_used
    and @walls == world.walls
    and @robot == Robot.at_start(world)
    and @counted == 0
    and @spot == color_of(world.start)
    and @next_spot == nowhere
    and not @own.is_watched
    and not @other.is_watched
    and @left.size == code.counter_widths.size
    and every rounds in @left { rounds == 0 }
}

spec fn Standing.sighting(self, is_watched: Bool) -> Sighting {
  Sighting { is_watched, spot: @spot, robot: @robot, left: @left }
}

proof fn is_watched(
  trial: Trial,
  before: Standing,
  after: Standing,
  color: Int,
  is_repeating: Bool,
) {
  require trial.holds(before, color, :begun)
  require after
    == Standing { ..before, is_running: before.is_running and not is_repeating, own: after.own }
  require after.own == before.own
    or (trial.is_watching and after.own == before.sighting(after.own.is_watched))
  require not is_repeating
    or (before.own.is_watched
      and (before.own.spot < 0 or before.spot < 0 or before.own.is_like(before.sighting(true))))
  claim trial.holds(after, color, :watched)

  unfold trial.is_going(before, color, :begun)
  if before.is_running and is_repeating {
    state = trial.state(before)
    then = trial.place(before.own.spot).state(before.own.robot, before.own.left)
    if trial.place(before.spot).takes_token {
      execution.subsets(
        before.robot.tokens_left, then.robot.tokens_left, before.own.robot.tokens_left,
        before.robot.square,
      )
    }

    execution.repeating_never_finishes(trial.arena(), then, state)
    never_finishing_runs_out(trial, state, trial.place(before.spot).steps, before.counted)
  }
}

spec fn Trial.runs_out(self) -> Bool {
  outcome_of(@code.source, @world, @max_steps) == :out_of_steps
    and steps_of(@code.source, @world, @max_steps) == @max_steps
}

proof fn never_finishing_runs_out(trial: Trial, state: State, uncounted: Int, counted: Int) {
  require trial.has_got_to(state, uncounted, counted), trial.arena().never_finishes(state)
  claim trial.runs_out()

  prove every steps: Count {
    if trial.has_got_to_in(state, uncounted, counted, steps) { trial.runs_out() }
  } by {
    execution.going_on_for_ever(
      trial.code,
      trial.world,
      state,
      steps.value + uncounted,
      trial.max_steps,
    )
  }
}

spec fn Standing.forgotten(self, is_forgotten: Bool) -> Standing {
  Standing {
    ..self,
    own: Sighting { ..@own, is_watched: @own.is_watched and not is_forgotten },
    other: Sighting { ..@other, is_watched: @other.is_watched and not is_forgotten },
  }
}

proof fn is_ready(
  trial: Trial,
  later: Trial,
  before: Standing,
  after: Standing,
  color: Int,
  is_held: Bool,
) {
  require trial.holds(before, color, :watched), later.follows_on(trial), 0 <= color < 2
  require after
    == Standing { ..before.forgotten(is_held), spot: after.spot, next_spot: after.next_spot }
  require not before.is_running
    or before.spot < 0
    or before.next_spot != nowhere
    or if is_held {
      before.spot % 2 == 0 and after.spot == nowhere and after.next_spot == before.spot + 1
    } else {
      after.spot == before.spot and after.next_spot == nowhere
    }

  claim later.holds(after, color, :ready)

  stays_settled(trial, later, before, after)
}

// What one lane is told to do, and what it saw.
spec data Order {
  code: Code,
  color: Int,
  deed: Deed,
  steps: Int,
  seen: List<Bool>,
  is_exact: Bool,
  is_watching: Bool,
  most_steps: Int,
  max_steps: Int,
}

spec fn takes_what_matters(code: Code, takes: Bool, seen: [Bool]) -> Bool {
  takes
    and sees(seen, rules.token_here)
    and (code.steers_by_token_here or not sees(seen, rules.token_elsewhere))
}

spec fn Standing.is_after(self, before: Standing, order: Order) -> Bool {
  opaque
  Deed { turns, takes, moves, stops } = order.deed
  finds_token = takes and (not order.code.asks_about_tokens or sees(order.seen, rules.token_here))
  crashes = moves and sees(order.seen, turns)
  in_time = Standing {
    ..before.forgotten(order.is_watching and takes_what_matters(order.code, takes, order.seen)),
    is_running: before.is_running and not (crashes or stops),
    has_halted: before.has_halted or (stops and turns % 2 == 0),
    has_crashed: before.has_crashed or crashes,
    is_used: @is_used,
    walls: @walls,
    robot: @robot,
    counted: @counted,
  }

  too_slow = Standing { ..in_time, is_running: false, has_halted: false, has_crashed: false }
  sum = before.counted + order.steps
  has_acted = @is_used
    and @walls == before.walls
    and fleet.has_acted(@robot, before.robot, order.color, finds_token, turns, moves)
  (has_acted or not before.is_used)
    and if not order.is_exact {
      self == in_time
    } else if sum <= min(order.most_steps, order.max_steps + 64) {
      @counted == sum and self == if sum > order.max_steps { too_slow } else { in_time }
    } else {
      self == in_time or self == too_slow
    }
}

spec fn Trial.gives(self, order: Order, color: Int) -> Bool {
  order.code == @code
    and order.color == color
    and 0 <= color < 2
    and order.is_exact == @is_exact
    and order.is_watching == @is_watching
    and order.most_steps == @most_steps
    and order.max_steps == @max_steps
    and (@is_exact or @most_steps <= @max_steps)
}

// Returns the standing for the next turn, once the Control has had its say.
spec fn Standing.decided(self, effect: Effect) -> Standing {
  Standing {
    ..self,
    spot: effect.next_spot,
    next_spot: nowhere,
    left: effect.left,
    own: @other,
    other: @own,
  }
}

proof fn resting_lane_waits(
  trial: Trial,
  ready: Standing,
  effect: Effect,
  order: Order,
  after: Standing,
  color: Int,
) {
  require trial.holds(ready, color, :ready),
    ready.is_running,
    trial.gives(order, color),
    ready.spot == nowhere or ready.spot % 2 == 1
  require effect == control.no_effect(
    if ready.spot == nowhere { ready.next_spot } else { ready.spot - 1 },
    ready.left,
  )
  require after.is_after(ready.decided(effect), order), order.deed == no_deed(), order.steps == 0
  claim trial.holds(after, 1 - color, :begun)
}

spec fn Standing.situation(self, seen: [Bool]) -> Situation {
  Situation { walls: @walls, robot: @robot, rounds: @left, seen }
}

spec fn Standing.has_seen(self, seen: [Bool], code: Code) -> Bool {
  seen.size == rules.reading_count_for(@left.size) and every reading, is_seen in seen {
    is_seen == rules.true_reading(reading, code, @walls, @robot, @left)
  }
}

proof fn situation_is_possible(trial: Trial, ready: Standing, seen: [Bool], color: Int) {
  require trial.is_going(ready, color, :ready), ready.spot >= 0, ready.has_seen(seen, trial.code)
  claim ready.situation(seen).is_possible(trial.code, trial.place(ready.spot))

  (state, uncounted) = (trial.state(ready), trial.place(ready.spot).steps)
  prove every steps: Count {
    if trial.has_got_to_in(state, uncounted, ready.counted, steps) { trial.arena().is_tidy(state) }
  } by {
    execution.stays_tidy(
      trial.arena(),
      start_of(trial.code, trial.world),
      state,
      steps.value + uncounted,
    )
  }
}

// A robot that's ready, with the rule that it has been given.
spec data Move {
  ready: Standing,
  seen: List<Bool>,
  rule: Rule,
  effect: Effect,
  order: Order,
  after: Standing,
  color: Int,
}

spec fn Trial.allows(self, turn: Move) -> Bool {
  Move { ready, seen, rule, effect, order, after, color } = turn
  @holds(ready, color, :ready)
    and ready.is_running
    and ready.spot >= 0
    and ready.spot % 2 == 0
    and @gives(order, color)
    and ready.has_seen(seen, @code)
    and order.seen == seen[..fixed_reading_count]
    and rule.steps < 64
    and rule.is_right(@code, @places, @place(ready.spot), ready.situation(seen))
    and effect.is_of(rule, ready.left, @is_exact)
    and order.deed == effect.deed
    and order.steps == effect.steps
    and after.is_after(ready.decided(effect), order)
}

spec fn Move.done(self) -> Robot { after_deeds(@ready.robot, @rule.turns, @rule.takes_token) }

spec fn Move.crashes(self) -> Bool {
  @rule.next is :move(_) and sees_wall(@done(), 0, @ready.walls)
}

// Says what the machine has made of a rule, for a robot that had taken this many steps.
spec fn Trial.has_carried_out(self, turn: Move, steps: Int) -> Bool {
  Move { ready, rule, after, .. } = turn
  total = steps + plans.steps_of(rule)
  if not after.is_used { return false }
  if total > @max_steps {
    return not (after.is_running or after.has_halted or after.has_crashed)
  }

  (not @is_exact or after.counted == total)
    and after.has_crashed == turn.crashes()
    and after.has_halted == (rule.next == :halt)
    and after.is_running == not (turn.crashes() or plans.stops(rule.next))
    and (rule.next != :halt or after.robot.tokens_left == turn.done().tokens_left)
    and (not after.is_running
      or (after.walls == ready.walls
        and after.spot == control.spot_for(rule.next)
        and after.next_spot == nowhere
        and after.left == rules.after_changes(ready.left, rule.changes)
        and after.robot
          == (if rule.next is :move(_) { after_action(turn.done(), :move) } else { turn.done() })))
}

proof fn rule_is_carried_out(trial: Trial, turn: Move, steps: Int) {
  require trial.allows(turn),
    0 <= steps <= trial.max_steps,
    steps + plans.steps_of(turn.rule) <= trial.most_steps
  require not trial.is_exact or turn.ready.counted == steps
  claim trial.has_carried_out(turn, steps)

  Move { ready, rule, effect, order, after, color, .. } = turn
  prove trial.has_world and ready.is_used and not ready.has_halted and not ready.has_crashed by {
    unfold trial.is_settled(ready)
  }

  prove color_of(ready.robot.square) == color
  prove sees(order.seen, rule.turns) == sees_wall(turn.done(), 0, ready.walls)
  prove sees(order.seen, rules.token_here)
    == (trial.code.asks_about_tokens and is_in(ready.robot.tokens_left, ready.robot.square))
  finds_token =
    rule.takes_token and (not trial.code.asks_about_tokens or sees(order.seen, rules.token_here))
  fleet.here_or_elsewhere(ready.robot.tokens_left, ready.robot.square)
  prove after_deeds(ready.robot, order.deed.turns, finds_token)
    == after_deeds(ready.robot, order.deed.turns, rule.takes_token)
  moving_changes_color(turn.done(), ready.walls)
}

proof fn moving_changes_color(robot: Robot, walls: Squares) {
  claim sees_wall(robot, 0, walls)
    or (not sees_wall(robot, 0, 0)
      and color_of(after_action(robot, :move).square) == 1 - color_of(robot.square))
}

proof fn ready_lane_follows_its_rule(earlier: Trial, trial: Trial, turn: Move) {
  require earlier.is_going(turn.ready, turn.color, :ready),
    trial.follows_on(earlier),
    trial.allows(turn)
  require earlier.most_steps + plans.steps_of(turn.rule) <= trial.most_steps
  claim trial.holds(turn.after, 1 - turn.color, :begun)

  (state, uncounted) = (earlier.state(turn.ready), earlier.place(turn.ready.spot).steps)
  prove every steps: Count {
    if earlier.has_got_to_in(state, uncounted, turn.ready.counted, steps) {
      trial.holds(turn.after, 1 - turn.color, :begun)
    }
  } by {
    rule_is_carried_out(trial, turn, steps.value)
    if plans.stops(turn.rule.next) or turn.crashes() {
      last_rule(trial, turn, steps.value)
    } else {
      next_rule(trial, turn, steps.value)
    }
  }
}

spec fn Trial.is_after_steps(self, turn: Move, steps: Int) -> Bool {
  place = @place(turn.ready.spot)
  @allows(turn)
    and @has_carried_out(turn, steps)
    and turn.ready.walls == @world.walls
    and 0 <= steps <= @max_steps
    and steps + plans.steps_of(turn.rule) <= @most_steps
    and @arena().reaches(
      start_of(@code, @world),
      place.state(turn.ready.robot, turn.ready.left),
      steps + place.steps,
    )
}

proof fn last_rule(trial: Trial, turn: Move, steps: Int) {
  require trial.is_after_steps(turn, steps), plans.stops(turn.rule.next) or turn.crashes()
  claim trial.is_settled(turn.after) and not turn.after.is_running

  Move { ready, seen, rule, after, .. } = turn
  place = trial.place(ready.spot)
  state = place.state(ready.robot, ready.left)
  unfold rule.is_right(trial.code, trial.places, place, ready.situation(seen))
  if rule.next == :spin {
    execution.going_on_for_ever(
      trial.code,
      trial.world,
      state,
      steps + place.steps,
      trial.max_steps,
    )
  } else {
    outcome: Outcome = if turn.crashes() { :crashed } else { meaning.outcome_at_end(turn.done()) }
    finishing(trial, state, steps + place.steps, outcome, rule.steps - place.steps)
  }
}

proof fn finishing(trial: Trial, state: State, steps: Int, outcome: Outcome, more: Int) {
  require trial.arena().reaches(start_of(trial.code, trial.world), state, steps),
    trial.arena().finishes(state, outcome, more),
    trial.max_steps >= 0

  spec is_so = if steps + more > trial.max_steps {
    trial.runs_out()
  } else {
    outcome_of(trial.code.source, trial.world, trial.max_steps) == outcome
      and steps_of(trial.code.source, trial.world, trial.max_steps) == steps + more
  }

  claim is_so

  prove every last: State {
    if trial.arena().finishes_at(state, outcome, more, last) { is_so }
  } by {
    execution.reaches_on(trial.arena(), start_of(trial.code, trial.world), state, last, steps, more)
    if steps + more > trial.max_steps {
      execution.taking_too_long(trial.code, trial.world, last, steps + more, trial.max_steps)
    } else {
      execution.finishing_in_time(trial.code, trial.world, last, steps + more, trial.max_steps)
    }
  }
}

proof fn next_rule(trial: Trial, turn: Move, steps: Int) {
  require trial.is_after_steps(turn, steps), not plans.stops(turn.rule.next), not turn.crashes()
  claim trial.holds(turn.after, 1 - turn.color, :begun)

  Move { ready, seen, rule, effect, order, after, color } = turn
  (place, next_spot) = (trial.place(ready.spot), control.spot_for(rule.next))
  (next_place, total) = (trial.place(next_spot), steps + rule.steps)
  robot = if rule.next is :move(_) { after_action(turn.done(), :move) } else { turn.done() }
  (from, to) = (
    place.state(ready.robot, ready.left),
    next_place.state(robot, rules.after_changes(ready.left, rule.changes)),
  )
  prove next_spot / 2 < trial.places.size
    and (rule.takes_token or not place.takes_token)
    and trial.arena().reaches(from, to, rule.steps - place.steps + next_place.steps)
    and trial.arena().comes_before(from, to)

  execution.reaches_on(
    trial.arena(),
    start_of(trial.code, trial.world),
    from,
    to,
    steps + place.steps,
    rule.steps - place.steps + next_place.steps,
  )
  prove trial.has_world
  if total > trial.max_steps {
    execution.taking_too_long(
      trial.code,
      trial.world,
      to,
      total + next_place.steps,
      trial.max_steps,
    )
  } else {
    prove after.any_spot() == next_spot and trial.state(after) == to

    is_forgotten =
      trial.is_watching and takes_what_matters(trial.code, rule.takes_token, order.seen)
    prove after.own == ready.forgotten(is_forgotten).other
      and after.other == ready.forgotten(is_forgotten).own

    unfold trial.is_going(ready, color, :ready)
    if after.own.is_watched { falls_behind(trial, turn, after.own) }
    if after.other.is_watched { falls_behind(trial, turn, after.other) }
    moving_changes_color(turn.done(), ready.walls)
    prove color_of(after.robot.square) == (1 - color + after.spot) % 2
  }
}

proof fn falls_behind(trial: Trial, turn: Move, sighting: Sighting) {
  spec (ready, after) = (turn.ready, turn.after)

  require sighting.is_watched,
    trial.is_behind(sighting, ready, true),
    ready.has_seen(turn.seen, trial.code),
    turn.order.seen == turn.seen[..fixed_reading_count]
  require trial.arena().comes_before(trial.state(ready), trial.state(after)),
    after.robot.tokens_left == turn.done().tokens_left
  require turn.rule.takes_token or not trial.place(ready.any_spot()).takes_token
  require not takes_what_matters(trial.code, turn.rule.takes_token, turn.order.seen)

  claim trial.is_behind(sighting, after, false)

  then = trial.place(sighting.spot).state(sighting.robot, sighting.left)
  (tokens, fewer) = (ready.robot.tokens_left, after.robot.tokens_left)
  fleet.here_or_elsewhere(tokens, ready.robot.square)
  prove turn.order.seen[rules.token_here]
    == rules.true_reading(rules.token_here, trial.code, ready.walls, ready.robot, ready.left)
  prove turn.order.seen[rules.token_elsewhere]
    == rules.true_reading(rules.token_elsewhere, trial.code, ready.walls, ready.robot, ready.left)
  prove fewer & ~tokens == 0 and execution.makes_no_difference(trial.code, tokens, fewer)
  if trial.has_left(then, trial.state(ready), tokens) {
    execution.comes_before_in_turn(trial.arena(), then, trial.state(ready), trial.state(after))
    execution.subsets(fewer, tokens, then.robot.tokens_left, 0)
  } else {
    prove then == trial.state(ready)
      and (then.robot.tokens_left == tokens or then.robot.tokens_left == fewer)
  }
}
