// Why following a path through the code gives a rule that's right.
part of rules

spec fn Place.has_passed(self, before: Place, instruction: Instruction) -> Bool {
  if instruction is :jump(to) { return self == Place { ..before, at: to } }
  :act(action) = instruction else return false
  turns = if action == :turn_left { 3 } else { Int(action == :turn_right) }
  action != :move
    and @at == before.at + 1
    and @steps == before.steps + 1
    and @turns == (before.turns + turns) % 4
    and @takes_token == (before.takes_token or action == :take_token)
}

proof fn passing_is_next(arena: Arena, before: Place, after: Place, robot: Robot, rounds: [Int]) {
  require after.has_passed(before, arena.instruction(before.state(robot, rounds)))
  claim arena.next(before.state(robot, rounds)) == after.state(robot, rounds)
  claim arena.next_steps(before.state(robot, rounds)) == after.steps - before.steps
}

proof fn passing_goes_on(code: Code, at: Int, before: Place, after: Place) {
  require before.is_on_from(code, at),
    before.at < code.instructions.size,
    after.has_passed(before, code.instructions[before.at])
  claim after.is_on_from(code, at)

  prove every now: Situation { after.is_on_in(code, at, now) } by {
    passing_is_next(now.arena(code), before, after, now.robot, now.rounds)
    from = State { at, robot: now.robot, rounds: now.rounds }
    execution.reaches_one_more(
      now.arena(code),
      from,
      before.state(now.robot, now.rounds),
      before.steps,
    )
  }
}

spec fn has_put(changes: [Change], before: [Change], change: Change) -> Bool {
  opaque
  are_distinct(changes)
    and changes.has(change)
    and (every other in changes { other == change or before.has(other) })
    and (every other in before { other.counter() == change.counter() or changes.has(other) })
}

pub proof fn is_the_change(changes: [Change], change: Change) {
  require are_distinct(changes), changes.has(change)
  claim change_in(changes, change.counter()) == change
}

proof fn putting_sets_rounds(
  changes: [Change],
  before: [Change],
  change: Change,
  left: [Int],
  widths: [Size],
) {
  require has_put(changes, before, change), all_fit(before, left, widths), change.fits(left, widths)
  claim all_fit(changes, left, widths)
  claim after_changes(left, changes) == after_changes(left, before)
    .with_item_at(change.counter(), after_change(left[change.counter()], change))

  is_the_change(changes, change)
}

spec fn Path.knows(self, wanted: Size?, answer: Bool) -> Bool {
  if wanted is some(reading) { @known.has(Condition { reading, answer }) } else { not answer }
}

spec fn Path.lacks(self, reading: Size, stop: Stop) -> Bool {
  (every condition in @known { condition.reading != reading })
    and stop == if @known.size < @max_known { :needs(reading) } else { :pauses }
}

spec fn Path.goes_round(self, counter: Size, change: Change) -> Bool {
  change.counter() == counter and match (change_in(@changes, counter), change) {
    (none, :spend(_, rounds)) => rounds == 1 and @knows(has_a_round(counter), true)
    (some(:start(_, left)), :start(_, rounds)) => rounds == left - 1
    (some(:spend(_, spent)), :spend(_, rounds)) =>
      rounds == spent + 1 and rounds <= many_rounds and @knows(has_many_rounds(counter), true)
    else => false
  }
}

spec fn Path.has_no_rounds(self, counter: Size) -> Bool {
  if change_in(@changes, counter) is some(change) {
    change is :start(_, 0)
  } else {
    @knows(has_a_round(counter), false)
  }
}

spec fn Path.has_advanced(self, before: Path, code: Code) -> Bool {
  instruction = code.instructions.get(before.place.at) else return false
  kept = @origin == before.origin and @known == before.known and @max_known == before.max_known
  kept
    and before.place.steps < max_rule_steps
    and (@asked_at == before.asked_at or @asked_at == before.asked_at + [before.asking()])
    and match instruction {
      :act(_) | :jump(_) =>
        @place.has_passed(before.place, instruction) and @changes == before.changes
      :ask(question, exit) => @changes == before.changes and any is_yes: Bool {
        before.knows(before.place.reading_for(question), is_yes != question.is_negated)
          and @place.is_moved(before.place, if is_yes { before.place.at + 1 } else { exit }, 1)
      }
      :set_rounds(counter, rounds) => @place.is_moved(before.place, before.place.at + 1, 0)
        and has_put(@changes, before.changes, :start(counter, rounds))
      :next_round(counter, exit) => (before.has_no_rounds(counter)
          and @place.is_moved(before.place, exit, 0)
          and @changes == before.changes)
        or (@place.is_moved(before.place, before.place.at + 1, 1)
          and any change: Change { @begins_round(before, counter, change) })
      :halt => false
    }
}

spec fn Path.begins_round(self, before: Path, counter: Size, change: Change) -> Bool {
  before.goes_round(counter, change) and has_put(@changes, before.changes, change)
}

spec fn Place.is_moved(self, before: Place, to: Int, steps: Int) -> Bool {
  @at == to
    and @steps == before.steps + steps
    and @turns == before.turns
    and @takes_token == before.takes_token
}

spec fn Path.asking(self) -> (Place, [Change]) { (Place { ..@place, steps: 0 }, @changes) }

// A path that hasn't left its origin yet is always given the reading that it needs. So a rule never
// pauses before it has done something.
spec fn Path.is_fresh(self, code: Code) -> Bool {
  @changes.size == 0
    and @place.steps < max_rule_steps
    and @known.size <= 1
    and (@known.size == 0 or @place.needed_reading(code) == @known[0].reading)
}

spec fn Place.needed_reading(self, code: Code) -> Int {
  match code.instructions.get(@at) {
    some(:ask(question, _)) => @reading_for(question) else -1
    some(:next_round(counter, _)) => first_reading_of(counter)
    else => -1
  }
}

spec fn Path.is_stopped_by(self, stop: Stop, code: Code) -> Bool {
  match stop {
    :needs(reading) =>
      not @is_fresh(code) or (@known.size == 0 and @place.needed_reading(code) == reading)
    :pauses => not @is_fresh(code)
    :moves => code.instructions.get(@place.at) == :act(:move) and @place.steps < max_rule_steps
    :halts => code.instructions.get(@place.at) == :halt
    :spins => @asked_at.has(@asking())
  }
}

// What's true of a path, whichever robot follows it.
spec fn Path.is_sound(self, code: Code) -> Bool {
  @max_known >= 2
    and @place.steps <= max_rule_steps
    and (@place.takes_token or not @origin.takes_token)
    and are_distinct(@changes)
    and every change in @changes {
      change is :start(_, _) or change.counter() < (code.depths.get(@place.at) else 0)
    }
}

spec fn Path.state(self, now: Situation) -> State {
  @place.state(now.robot, after_changes(now.rounds, @changes))
}

spec fn Path.applies(self, code: Code, now: Situation) -> Bool {
  now.is_possible(code, @origin) and meets(now.seen, @known)
}

// Says whether a robot in this situation really gets as far as the path says.
spec fn Path.tells(self, code: Code, now: Situation) -> Bool {
  opaque
  (arena, from) = (now.arena(code), @origin.state(now.robot, now.rounds))
  all_fit(@changes, now.rounds, code.counter_widths)
    and arena.reaches(from, @state(now), @place.steps - @origin.steps)
    and (@is_fresh(code) or arena.comes_before(from, @state(now)))
    and every asked in @asked_at {
      arena.comes_before(asked.0.state(now.robot, after_changes(now.rounds, asked.1)), @state(now))
    }
}

spec fn Path.is_true(self, code: Code) -> Bool {
  opaque
  @is_sound(code) and every now: Situation {
    if @applies(code, now) { @tells(code, now) }
  }
}

proof fn new_path_is_true(path: Path, code: Code) {
  require path.place == path.origin, path.place.steps < max_rule_steps, path.max_known >= 2
  require path.known.size == 0, path.changes.size == 0, path.asked_at.size == 0
  claim path.is_true(code)

  prove every now: Situation { path.tells(code, now) }
}

proof fn advancing_is_true(before: Path, after: Path, code: Code) {
  require before.is_true(code), after.has_advanced(before, code)
  claim after.is_true(code)

  prove every now: Situation {
    if after.applies(code, now) { after.tells(code, now) }
  } by {
    advancing_is_next(before, after, code, now)
    next_is_told(before, after, code, now)
  }
}

spec fn Path.is_next_of(self, before: Path, code: Code, now: Situation) -> Bool {
  all_fit(@changes, now.rounds, code.counter_widths)
    and @state(now) == now.arena(code).next(before.state(now))
    and @place.steps - before.place.steps == now.arena(code).next_steps(before.state(now))
}

proof fn next_is_told(before: Path, after: Path, code: Code, now: Situation) {
  require before.tells(code, now),
    after.is_next_of(before, code, now),
    after.origin == before.origin
  require not now.arena(code).is_finished(before.state(now))
  require after.asked_at == before.asked_at or after.asked_at == before.asked_at + [before.asking()]
  claim after.tells(code, now)

  (arena, from) = (now.arena(code), before.origin.state(now.robot, now.rounds))
  execution.reaches_one_more(
    arena,
    from,
    before.state(now),
    before.place.steps - before.origin.steps,
  )
  execution.reaches_next(arena, before.state(now))
  prove every asked in before.asked_at {
    arena.comes_before(
      asked.0.state(now.robot, after_changes(now.rounds, asked.1)),
      after.state(now),
    )
  } by {
    earlier = asked.0.state(now.robot, after_changes(now.rounds, asked.1))
    execution.comes_before_all_after(
      arena,
      earlier,
      before.state(now),
      after.state(now),
      arena.next_steps(before.state(now)),
    )
  }
}

proof fn known_readings_are_true(
  path: Path,
  code: Code,
  now: Situation,
  reading: Size,
  answer: Bool,
) {
  require path.applies(code, now), path.knows(reading, answer)
  claim answer == true_reading(reading, code, now.walls, now.robot, now.rounds)
}

proof fn answers_are_true(
  path: Path,
  code: Code,
  now: Situation,
  question: Question,
  answer: Bool,
) {
  require path.applies(code, now), path.knows(path.place.reading_for(question), answer)
  require code.asks_about_tokens or question.sensor is not :token_here | :tokens_remain
  claim meaning.says_yes(path.state(now).robot, question, now.walls)
    == (answer != question.is_negated)

  if path.place.reading_for(question) is some(reading) {
    known_readings_are_true(path, code, now, reading, answer)
  }
}

proof fn advancing_is_next(before: Path, after: Path, code: Code, now: Situation) {
  require before.is_sound(code),
    before.applies(code, now),
    before.tells(code, now),
    after.has_advanced(before, code)
  claim after.is_next_of(before, code, now)

  (arena, state) = (now.arena(code), before.state(now))
  instruction = code.instructions[before.place.at]
  prove all_fit(before.changes, now.rounds, code.counter_widths) and arena.is_tidy(state) by {
    execution.stays_tidy(
      arena,
      before.origin.state(now.robot, now.rounds),
      state,
      before.place.steps - before.origin.steps,
    )
  }

  if instruction is :act(_) | :jump(_) {
    passing_is_next(arena, before.place, after.place, now.robot, state.rounds)
  }

  if instruction is :ask(question, _) {
    if before.knows(before.place.reading_for(question), true) {
      answers_are_true(before, code, now, question, true)
    }

    if before.knows(before.place.reading_for(question), false) {
      answers_are_true(before, code, now, question, false)
    }
  }

  if instruction is :set_rounds(counter, rounds) {
    starting_is_next(before, after, code, now, counter, rounds)
  }

  if instruction is :next_round(counter, exit) {
    prove every change: Change {
      if after.begins_round(before, counter, change)
          and after.place.is_moved(before.place, before.place.at + 1, 1) {
        after.is_next_of(before, code, now)
      }
    } by {
      round_is_next(before, after, code, now, counter, exit, change)
    }

    if before.has_no_rounds(counter) {
      if change_in(before.changes, counter) is none {
        known_readings_are_true(before, code, now, has_a_round(counter), false)
      }
    }
  }
}

proof fn starting_is_next(
  before: Path,
  after: Path,
  code: Code,
  now: Situation,
  counter: Size,
  rounds: u32,
) {
  require code.instructions.get(before.place.at) == :set_rounds(counter, rounds),
    before.is_sound(code)
  require all_fit(before.changes, now.rounds, code.counter_widths),
    now.arena(code).is_tidy(before.state(now))
  require after.place.is_moved(before.place, before.place.at + 1, 0),
    has_put(after.changes, before.changes, :start(counter, rounds))
  claim after.is_next_of(before, code, now)

  execution.is_well_placed_at(code, before.place.at)

  putting_sets_rounds(
    after.changes,
    before.changes,
    :start(counter, rounds),
    now.rounds,
    code.counter_widths,
  )
}

proof fn round_is_next(
  before: Path,
  after: Path,
  code: Code,
  now: Situation,
  counter: Size,
  exit: Size,
  change: Change,
) {
  require code.instructions.get(before.place.at) == :next_round(counter, exit),
    before.applies(code, now)
  require all_fit(before.changes, now.rounds, code.counter_widths),
    now.arena(code).is_tidy(before.state(now))
  require after.place.is_moved(before.place, before.place.at + 1, 1),
    after.begins_round(before, counter, change)
  claim after.is_next_of(before, code, now)

  execution.is_well_placed_at(code, before.place.at)

  putting_sets_rounds(after.changes, before.changes, change, now.rounds, code.counter_widths)
}

// Says whether this is the rule for a path that has stopped.
spec fn Rule.ends(self, path: Path, stop: Stop, code: Code, places: [Place]) -> Bool {
  @conditions.size == 0
    and @turns == path.place.turns
    and @takes_token == path.place.takes_token
    and @steps == path.place.steps + Int(stop == :moves)
    and @changes == path.changes.filter(change => change is not :start(_, 0))
    and match @next {
      :move(number) => stop == :moves
        and places.get(number) is some(place)
        and place.is_on_from(code, path.place.at + 1)
      :stay(number) => stop == :pauses and places.get(number) == Place { at: path.place.at }
      :halt => stop == :halts
      :spin => stop == :spins
    }
}

proof fn one_rule_is_right(path: Path, stop: Stop, rule: Rule, code: Code, places: [Place]) {
  require path.is_true(code), path.is_stopped_by(stop, code), rule.ends(path, stop, code, places)
  claim are_right([rule], code, places, path.origin, path.known)

  prove every now: Situation {
    if path.applies(code, now) { rule.is_right(code, places, path.origin, now) }
  } by {
    ending_is_right(path, stop, rule, code, places, now)
  }
}

proof fn empty_starts_change_nothing(changes: [Change], left: [Int], widths: [Size]) {
  require all_fit(changes, left, widths)

  spec fewer = changes.filter(change => change is not :start(_, 0))
  claim all_fit(fewer, left, widths) and after_changes(left, fewer) == after_changes(left, changes)

  prove every counter in 0..left.size {
    after_changes(left, fewer)[counter] == after_changes(left, changes)[counter]
  }
}

proof fn ending_is_right(
  path: Path,
  stop: Stop,
  rule: Rule,
  code: Code,
  places: [Place],
  now: Situation,
) {
  require path.tells(code, now), path.is_stopped_by(stop, code), rule.ends(path, stop, code, places)
  require path.place.takes_token or not path.origin.takes_token
  claim rule.is_right(code, places, path.origin, now)

  (arena, from, state) =
    (now.arena(code), path.origin.state(now.robot, now.rounds), path.state(now))
  steps = path.place.steps - path.origin.steps
  empty_starts_change_nothing(path.changes, now.rounds, code.counter_widths)
  if stop == :halts { execution.finishes_here(arena, from, state, steps) }
  if stop == :spins {
    execution.coming_round_never_finishes(arena, state)
    execution.never_finishes_from_earlier(arena, from, state, steps)
  }

  if rule.next is :move(number) {
    execution.reaches_one_more(arena, from, state, steps)
    moved = arena.next(state)
    unfold arena.next(state)
    if sees_wall(state.robot, 0, now.walls) {
      execution.finishes_here(arena, from, moved, steps + 1)
    } else {
      place = places[number]
      prove place.is_on_in(code, moved.at, Situation {
        ..now,
        robot: moved.robot,
        rounds: moved.rounds,
      })

      to = place.state(moved.robot, moved.rounds)
      execution.reaches_on(arena, from, moved, to, steps + 1, place.steps)
      execution.comes_before_all_after(arena, from, moved, to, place.steps)
    }
  }
}
