// What it is for a place's rules to be right.
part of rules

// All that a robot's rule can depend on. `seen` has its readings.
pub spec data Situation { walls: Squares, robot: Robot, rounds: List<Int>, seen: List<Bool> }

pub spec fn sees(seen: [Bool], reading: Int) -> Bool { seen.get(reading) else false }

// Where a counter's two readings begin. It's kept apart from `has_a_round`, which it checks.
pub spec fn first_reading_of(counter: Int) -> Int { fixed_reading_count + 2 * counter }

pub spec fn reading_count_for(counter_count: Int) -> Int { first_reading_of(counter_count) }

// A reading after the fixed ones says whether this counter has at least that many rounds left.
pub spec fn counter_of(reading: Int) -> Int { (reading - fixed_reading_count) / 2 }

pub spec fn rounds_needed_for(reading: Int) -> Int {
  if (reading - fixed_reading_count) % 2 == 0 { 1 } else { many_rounds }
}

// How many of the first readings are set by looking around.
pub spec fn looked_at_count(wants_tokens: Bool) -> Int {
  if wants_tokens { sensor_reading_count } else { wall_reading_count }
}

// The lanes only look for tokens if the program asks about them.
pub spec fn true_reading(
  reading: Int,
  code: Code,
  walls: Squares,
  robot: Robot,
  rounds: [Int],
) -> Bool {
  if reading < wall_reading_count { return sees_wall(robot, reading, walls) }
  if reading >= fixed_reading_count {
    return (rounds.get(counter_of(reading)) else 0) >= rounds_needed_for(reading)
  }

  code.asks_about_tokens and sees_token(reading, robot)
}

pub spec fn sees_token(reading: Int, robot: Robot) -> Bool {
  (reading == token_here and is_in(robot.tokens_left, robot.square))
    or (reading == token_anywhere and robot.tokens_left != 0)
    or (reading == token_elsewhere and robot.tokens_left & ~only(robot.square) != 0)
}

pub spec fn Situation.is_possible(self, code: Code, place: Place) -> Bool {
  opaque
  @arena(code).is_tidy(place.state(@robot, @rounds))
    and @seen.size == reading_count_for(@rounds.size)
    and every reading, is_seen in @seen {
      is_seen == true_reading(reading, code, @walls, @robot, @rounds)
    }
}

pub spec fn Situation.arena(self, code: Code) -> Arena { Arena { code, walls: @walls } }

pub spec fn after_deeds(robot: Robot, turns: Int, takes_token: Bool) -> Robot {
  meaning.turned(if takes_token { after_action(robot, :take_token) } else { robot }, turns)
}

// Returns the state of a robot that's waiting here, once it has done what the place says it has.
pub spec fn Place.state(self, robot: Robot, rounds: [Int]) -> State {
  State { at: @at, robot: after_deeds(robot, @turns, @takes_token), rounds }
}

// Says whether any robot that's at this instruction goes on to this place.
pub spec fn Place.is_on_from(self, code: Code, at: Int) -> Bool {
  opaque
  every now: Situation { @is_on_in(code, at, now) }
}

pub spec fn Place.is_on_in(self, code: Code, at: Int, now: Situation) -> Bool {
  now.arena(code).reaches(
    State { at, robot: now.robot, rounds: now.rounds },
    @state(now.robot, now.rounds),
    @steps,
  )
}

pub spec fn change_in(changes: [Change], counter: Int) -> Change? {
  opaque

  claim if result is some(change) {
    change.counter() == counter and changes.has(change)
  } else {
    every other in changes { other.counter() != counter }
  }

  changes.first_where(change => change.counter() == counter)
}

pub spec fn are_distinct(changes: [Change]) -> Bool {
  every j in 0..changes.size {
    every i in 0..j { changes[i].counter() != changes[j].counter() }
  }
}

pub spec fn after_change(left: Int, change: Change?) -> Int {
  match change {
    none => left
    some(:start(_, rounds)) => rounds
    some(:spend(_, rounds)) => left - rounds
  }
}

pub spec fn after_changes(rounds: [Int], changes: [Change]) -> [Int] {
  opaque

  claim result.size == rounds.size
  claim every counter in 0..rounds.size {
    result[counter] == after_change(rounds[counter], change_in(changes, counter))
  }

  range_list(0, rounds.size)
    .map(counter => after_change(rounds.get(counter) else 0, change_in(changes, counter)))
}

// The lanes' counters can only make changes like these.
pub spec fn Change.fits(self, left: [Int], widths: [Size]) -> Bool {
  @counter() < min(left.size, widths.size) and @fits_one(left[@counter()], widths[@counter()])
}

pub spec fn Change.fits_one(self, left: Int, width: Size) -> Bool {
  match self {
    :start(_, rounds) => left == 0 and rounds < 1 << width
    :spend(_, rounds) => rounds <= left and rounds <= many_rounds
  }
}

pub spec fn all_fit(changes: [Change], left: [Int], widths: [Size]) -> Bool {
  opaque
  are_distinct(changes) and every change in changes { change.fits(left, widths) }
}

pub spec fn meets(seen: [Bool], conditions: [Condition]) -> Bool {
  every condition in conditions { sees(seen, condition.reading) == condition.answer }
}

pub spec fn is_chosen(rules: [Rule], index: Int, seen: [Bool]) -> Bool {
  opaque
  0 <= index < rules.size
    and meets(seen, rules[index].conditions)
    and every i in 0..index { not meets(seen, rules[i].conditions) }
}

// Says whether the rule does just what the code does, to a robot in this situation.
pub spec fn Rule.is_right(
  self,
  code: Code,
  places: [Place],
  origin: Place,
  now: Situation,
) -> Bool {
  opaque
  (arena, from) = (now.arena(code), origin.state(now.robot, now.rounds))
  (robot, steps) = (after_deeds(now.robot, @turns, @takes_token), @steps - origin.steps)
  if origin.takes_token and not @takes_token { return false }
  if not all_fit(@changes, now.rounds, code.counter_widths) { return false }
  if @next is :move(_) and sees_wall(robot, 0, now.walls) {
    return arena.finishes(from, :crashed, steps)
  }

  match @next {
    :halt => arena.finishes(from, meaning.outcome_at_end(robot), steps)
    :spin => arena.never_finishes(from)
    :move(number) | :stay(number) => {
      place = places.get(number) else return false
      moved = if @next is :move(_) { after_action(robot, :move) } else { robot }
      to = place.state(moved, after_changes(now.rounds, @changes))
      arena.reaches(from, to, steps + place.steps) and arena.comes_before(from, to)
    }
  }
}

// Says whether there's a rule for every robot that meets the `known` conditions, and it's right.
pub spec fn are_right(
  rules: [Rule],
  code: Code,
  places: [Place],
  origin: Place,
  known: [Condition],
) -> Bool {
  opaque
  are_complete(rules) and every now: Situation {
    every index, rule in rules {
      if now.is_possible(code, origin)
          and meets(now.seen, known)
          and is_chosen(rules, index, now.seen) {
        rule.is_right(code, places, origin, now)
      }
    }
  }
}

pub spec fn are_complete(rules: [Rule]) -> Bool {
  rules.size > 0
    and rules[rules.size - 1].conditions.size == 0
    and every rule in rules { rule.steps <= max_rule_steps }
}

pub proof fn more_places(
  rules: [Rule],
  code: Code,
  places: [Place],
  more: [Place],
  origin: Place,
  known: [Condition],
) {
  require are_right(rules, code, places, origin, known), places.is_prefix_of(more)
  claim are_right(rules, code, more, origin, known)
}

spec fn Rule.adds_condition(self, other: Rule, condition: Condition) -> Bool {
  @conditions == other.conditions + [condition]
    and self == Rule { ..other, conditions: @conditions }
}

spec fn is_split(rules: [Rule], condition: Condition, first: [Rule], rest: [Rule]) -> Bool {
  rules.size == first.size + rest.size
    and (every i in 0..first.size { rules[i].adds_condition(first[i], condition) })
    and (every i in first.size..rules.size { rules[i] == rest[i - first.size] })
}

proof fn split_rules_are_right(
  rules: [Rule],
  condition: Condition,
  first: [Rule],
  rest: [Rule],
  code: Code,
  places: [Place],
  origin: Place,
  known: [Condition],
) {
  spec opposite = Condition { ..condition, answer: not condition.answer }

  require is_split(rules, condition, first, rest)
  require are_right(first, code, places, origin, known + [condition])
  require are_right(rest, code, places, origin, known + [opposite])

  claim are_right(rules, code, places, origin, known)

  unfold are_right(first, code, places, origin, known + [condition])
  unfold are_right(rest, code, places, origin, known + [opposite])
}
