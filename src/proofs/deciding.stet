// Why each running robot follows the right rule for its place, once in each of its turns.
part of control

spec fn are_right_plans(plans: [Plan], code: Code, places: [Place]) -> Bool {
  opaque
  plans.size <= places.size
    and every number, plan in plans { are_right(plan.rules, code, places, places[number], []) }
}

proof fn one_more_plan(plans: [Plan], plan: Plan, code: Code, places: [Place], more: [Place]) {
  require are_right_plans(plans, code, places), places.is_prefix_of(more), plans.size < more.size
  require are_right(plan.rules, code, more, more[plans.size], [])
  claim are_right_plans(plans + [plan], code, more)

  prove every number, earlier in plans {
    are_right(earlier.rules, code, more, more[number], [])
  } by {
    rules.more_places(earlier.rules, code, places, more, places[number], [])
  }
}

// Nothing sets `never_true`, or the readings of tokens if the program doesn't ask about them.
spec fn are_unused(readings: [Lanes], code: Code) -> Bool {
  readings.size >= fixed_reading_count
    and readings[rules.never_true] == no_lanes
    and (code.asks_about_tokens or every reading in rules.token_here..=rules.token_elsewhere {
      readings[reading] == no_lanes
    })
}

// Says whether this is a later moment of the same Control.
pub spec fn Control.follows_on(self, earlier: Control) -> Bool {
  @code == earlier.code
    and @rounds_left.is_laid_out_as(earlier.rounds_left)
    and earlier.rulebook.places.is_prefix_of(@rulebook.places)
}

spec fn have_same_spots(a: [Waiting; 2], b: [Waiting; 2]) -> Bool {
  every lane in 0..lane_count {
    a[0].spot_of(lane) == b[0].spot_of(lane) and a[1].spot_of(lane) == b[1].spot_of(lane)
  }
}

pub spec fn Control.has_readings_of(self, fleet: Fleet, lane: Int) -> Bool {
  opaque
  @readings.size == rules.reading_count_for(@rounds_left.left(lane).size)
    and every reading, is_seen in seen_by(@readings, lane) {
      is_seen == rules.true_reading(
        reading,
        @code,
        fleet.walls(lane),
        fleet.robot(lane),
        @rounds_left.left(lane),
      )
    }
}

proof fn readings_are_true(control: Control, fleet: Fleet, lane: Int) {
  require 0 <= lane < lane_count,
    fleet.shows(control.readings, 0, rules.looked_at_count(control.code.asks_about_tokens), lane)
  claim control.has_readings_of(fleet, lane)

  lane_masks.no_lane_is_set()
  prove every reading, is_seen in seen_by(control.readings, lane) {
    is_seen == rules.true_reading(
      reading,
      control.code,
      fleet.walls(lane),
      fleet.robot(lane),
      control.rounds_left.left(lane),
    )
  } by {
    if reading >= fixed_reading_count {
      rounds.readings_of_rounds(control.rounds_left, control.readings, reading, lane)
    }
  }
}

// A robot that's ready may be put to rest for the next turn. The others stay where they are.
pub spec fn is_held_back(
  after: [Waiting; 2],
  before: [Waiting; 2],
  color: Color,
  running: Lanes,
  held: Lanes,
  lane: Int,
) -> Bool {
  (spot, later) = (before[color].spot_of(lane), before[1 - color].spot_of(lane))
  if not is_set(running, lane) or spot < 0 or later != nowhere { return true }
  if is_set(held, lane) {
    spot % 2 == 0
      and after[color].spot_of(lane) == nowhere
      and after[1 - color].spot_of(lane) == spot + 1
  } else {
    after[color].spot_of(lane) == spot and after[1 - color].spot_of(lane) == nowhere
  }
}

// What one lane knows as a turn begins.
pub spec data Outlook { spot: Int, next_spot: Int, left: List<Int>, seen: List<Bool> }

pub spec fn Control.outlook(self, color: Color, lane: Int) -> Outlook {
  Outlook {
    spot: @waiting[color].spot_of(lane),
    next_spot: @waiting[1 - color].spot_of(lane),
    left: @rounds_left.left(lane),
    seen: seen_by(@readings, lane),
  }
}

// What a turn does to one lane.
pub spec data Effect { deed: Deed, steps: Int, next_spot: Int, left: List<Int> }

pub spec fn no_effect(next_spot: Int, left: [Int]) -> Effect {
  Effect { deed: no_deed(), steps: 0, next_spot, left }
}

pub spec fn spot_for(next: Next) -> Int {
  match next {
    :move(place) => 2 * place
    :stay(place) => 2 * place + 1
    :halt | :spin => nowhere
  }
}

pub spec fn Effect.is_of(self, rule: Rule, left: [Int], wants_steps: Bool) -> Bool {
  @deed == deed_of(rule)
    and @steps == (if wants_steps { steps_of(rule) } else { 0 })
    and (plans.stops(rule.next)
      or (@next_spot == spot_for(rule.next) and @left == after_changes(left, rule.changes)))
}

pub spec fn Control.has_plan(self, place: Int) -> Bool { 0 <= place < @plans.size }

pub spec fn Control.rule_at(self, place: Int, seen: [Bool]) -> Rule? {
  opaque
  plan = @plans.get(place) else return none
  first_met(plan.rules, seen)
}

pub spec fn Control.is_effect(
  self,
  effect: Effect,
  outlook: Outlook,
  is_running: Bool,
  wants_steps: Bool,
  most_steps: Int,
) -> Bool {
  opaque
  if not is_running { return effect.deed == no_deed() and effect.steps == 0 }
  if outlook.spot == nowhere { return effect == no_effect(outlook.next_spot, outlook.left) }
  if outlook.spot < 0 or outlook.next_spot != nowhere { return true }
  if outlook.spot % 2 == 1 { return effect == no_effect(outlook.spot - 1, outlook.left) }

  @has_plan(outlook.spot / 2)
    and if @rule_at(outlook.spot / 2, outlook.seen) is some(rule)
        and all_fit(rule.changes, outlook.left, @code.counter_widths) {
          effect.is_of(rule, outlook.left, wants_steps) and steps_of(rule) <= most_steps
        } else {
          true
        }
}

pub spec fn Control.effect(
  self,
  color: Color,
  deeds: Deeds,
  wants_steps: Bool,
  lane: Int,
) -> Effect {
  Effect {
    deed: deeds.at(lane),
    steps: if wants_steps { number_in(@steps, lane) } else { 0 },
    next_spot: @waiting[1 - color].spot_of(lane),
    left: @rounds_left.left(lane),
  }
}

pub spec fn Control.has_decided(
  self,
  before: Control,
  color: Color,
  running: Lanes,
  wants_steps: Bool,
  deeds: Deeds,
  most_steps: Int,
) -> Bool {
  (every reading in 0..fixed_reading_count {
    @readings.get(reading) == before.readings.get(reading)
  })
    and every lane in 0..lane_count {
      @waiting[color].spot_of(lane) == nowhere
        and @is_effect(
          @effect(color, deeds, wants_steps, lane),
          before.outlook(color, lane),
          is_set(running, lane),
          wants_steps,
          most_steps,
        )
    }
}

pub proof fn rule_is_right(control: Control, place: Int, now: Situation) {
  require control.has_plan(place)
  claim place < control.rulebook.places.size
  claim if now.is_possible(control.code, control.rulebook.places[place]) {
    control.rule_at(place, now.seen) is some(rule)
      and rule.steps < 1 << steps_width
      and rule.is_right(control.code, control.rulebook.places, control.rulebook.places[place], now)
  }

  (places, found) = (control.rulebook.places, control.plans[place].rules)
  unfold are_right(found, control.code, places, places[place], [])
  plans.first_met_is_chosen(found, now.seen)
}

// All that following a plan changes.
spec data Effects { deeds: Deeds, steps: Steps, next: Waiting, rounds: Rounds }

spec fn Effects.on(self, lane: Int) -> Effect {
  Effect {
    deed: @deeds.at(lane),
    steps: number_in(@steps, lane),
    next_spot: @next.spot_of(lane),
    left: @rounds.left(lane),
  }
}

spec fn Effects.is_as_in(self, before: Effects, lane: Int) -> Bool {
  @on(lane) == before.on(lane) and @rounds.is_settled_in(lane) == before.rounds.is_settled_in(lane)
}

spec fn Effects.follows_in(
  self,
  before: Effects,
  rule: Rule?,
  wants_steps: Bool,
  lane: Int,
) -> Bool {
  opaque
  found = rule else return @is_as_in(before, lane)
  left = before.rounds.left(lane)
  before.on(lane) != no_effect(nowhere, left)
    or not before.rounds.can_make(found.changes, lane)
    or @on(lane).is_of(found, left, wants_steps)
}

// Says whether each of these lanes has followed the first of the rules that it meets.
spec fn Effects.follow(
  self,
  before: Effects,
  choices: [Rule],
  readings: [Lanes],
  lanes: Lanes,
  wants_steps: Bool,
) -> Bool {
  opaque
  every lane in 0..lane_count {
    @follows_in(before, rule_for(choices, readings, lanes, lane), wants_steps, lane)
  }
}

spec fn are_undecided(undecided: Lanes, choices: [Rule], readings: [Lanes], lanes: Lanes) -> Bool {
  every lane in 0..lane_count {
    is_set(undecided, lane)
      == (is_set(lanes, lane) and rule_for(choices, readings, lanes, lane) is none)
  }
}

proof fn no_lanes_left(
  now: Effects,
  first: Effects,
  groups: [Group],
  done: Int,
  readings: [Lanes],
  lanes: Lanes,
  wants_steps: Bool,
) {
  require 0 <= done <= groups.size,
    are_undecided(no_lanes, rules_in(groups[..done]), readings, lanes)
  require now.follow(first, rules_in(groups[..done]), readings, lanes, wants_steps)
  claim now.follow(first, rules_in(groups), readings, lanes, wants_steps)

  prove every lane in 0..lane_count {
    rule_for(rules_in(groups), readings, lanes, lane)
      == rule_for(rules_in(groups[..done]), readings, lanes, lane)
  } by {
    if is_set(lanes, lane) {
      plans.later_groups_come_too_late(groups, done, seen_by(readings, lane))
    }
  }
}

spec fn is_sent_on(
  next: Waiting,
  next_before: Waiting,
  rounds: Rounds,
  rounds_before: Rounds,
  group: Group,
  is_chosen: Bool,
  lane: Int,
) -> Bool {
  rounds.has_changed(rounds_before, group.changes, is_chosen, lane)
    and if is_chosen {
      next_before.spot_of(lane) != nowhere or next.spot_of(lane) == spot_for(group.next)
    } else {
      next.spot_of(lane) == next_before.spot_of(lane)
    }
}

proof fn one_more_group(
  after: Effects,
  before: Effects,
  first: Effects,
  groups: [Group],
  done: Int,
  readings: [Lanes],
  undecided: Lanes,
  left: Lanes,
  lanes: Lanes,
  wants_steps: Bool,
) {
  require 0 <= done < groups.size, before.rounds.widths == first.rounds.widths
  require before.follow(first, rules_in(groups[..done]), readings, lanes, wants_steps),
    are_undecided(left, rules_in(groups[..done]), readings, lanes)
  require after.follow(before, groups[done].rules(), readings, left, wants_steps),
    are_undecided(undecided, groups[done].rules(), readings, left)
  claim after.follow(first, rules_in(groups[..done + 1]), readings, lanes, wants_steps)
  claim are_undecided(undecided, rules_in(groups[..done + 1]), readings, lanes)

  unfold before.follow(first, rules_in(groups[..done]), readings, lanes, wants_steps)
  prove every lane in 0..lane_count {
    rule = rule_for(rules_in(groups[..done + 1]), readings, lanes, lane)
    after.follows_in(first, rule, wants_steps, lane)
      and is_set(undecided, lane) == (is_set(lanes, lane) and rule is none)
  } by {
    plans.one_more_group(groups, done, seen_by(readings, lane))
  }
}

// A turn, with the Control as it was when that began.
spec data Turn { control: Control, color: Color, running: Lanes, wants_steps: Bool }

spec fn Turn.waiting(self) -> Waiting { @control.waiting[@color] }

// Says whether the lanes at the first `done` spots have had their turn, and no others.
spec fn Turn.is_done_to(self, done: Int, effects: Effects, most_steps: Int) -> Bool {
  opaque
  every lane in 0..lane_count { @is_done_in(lane, done, effects, most_steps) }
}

spec fn Turn.is_done_in(self, lane: Int, done: Int, effects: Effects, most_steps: Int) -> Bool {
  opaque
  outlook = @control.outlook(@color, lane)
  if is_set(@running, lane) and outlook.spot == in_several_spots { return true }
  if is_set(@running, lane) and @has_passed(outlook.spot, done) {
    @control.is_effect(effects.on(lane), outlook, true, @wants_steps, most_steps)
  } else {
    effects.on(lane) == no_effect(outlook.next_spot, outlook.left)
      and effects.rounds.is_settled_in(lane)
  }
}

spec fn Turn.has_passed(self, spot: Int, done: Int) -> Bool {
  any i in 0..min(done, @waiting().spots.size) { @waiting().spots[i] == spot }
}

spec fn Turn.is_at(self, lanes: Lanes, index: Int) -> Bool {
  0 <= index < @waiting().spots.size and every lane in 0..lane_count {
    spot = @waiting().spot_of(lane)
    if is_set(@running, lane) {
      spot == in_several_spots or is_set(lanes, lane) == (spot == @waiting().spots[index])
    } else {
      not is_set(lanes, lane)
    }
  }
}

proof fn nothing_gathered(turn: Turn) {
  spec effects = Effects {
    deeds: Deeds {},
    steps: [no_lanes; steps_width],
    next: turn.control.waiting[1 - turn.color],
    rounds: turn.control.rounds_left,
  }

  claim turn.is_done_to(0, effects, 0)

  prove every lane in 0..lane_count { turn.is_done_in(lane, 0, effects, 0) } by {
    lane_masks.no_lane_is_set()
    rounds.settled_in_every_lane(effects.rounds, lane)
    planes.same_bits(number_in(effects.steps, lane), 0)
  }
}

proof fn resting_spot_is_done(
  turn: Turn,
  index: Int,
  lanes: Lanes,
  before: Effects,
  next: Waiting,
  most_steps: Int,
) {
  require turn.is_done_to(index, before, most_steps),
    turn.is_at(lanes, index),
    turn.waiting().spots[index] % 2 == 1
  require every lane in 0..lane_count {
    if not is_set(lanes, lane) {
      next.spot_of(lane) == before.next.spot_of(lane)
    } else {
      before.next.spot_of(lane) != nowhere or next.spot_of(lane) == turn.waiting().spots[index] - 1
    }
  }

  spec after = Effects { ..before, next }
  claim turn.is_done_to(index + 1, after, most_steps)

  unfold turn.is_done_to(index, before, most_steps)
}

proof fn ready_spot_is_done(
  turn: Turn,
  index: Int,
  lanes: Lanes,
  before: Effects,
  most_before: Int,
  after: Effects,
  most_steps: Int,
) {
  require turn.is_done_to(index, before, most_before),
    turn.is_at(lanes, index),
    turn.waiting().spots[index] % 2 == 0

  spec place = turn.waiting().spots[index] / 2

  require turn.control.has_plan(place),
    most_steps >= max(most_before, turn.control.plans[place].most_steps)
  require after.follow(
    before,
    turn.control.plans[place].rules,
    turn.control.readings,
    lanes,
    turn.wants_steps,
  )
  require before.rounds.widths == turn.control.code.counter_widths

  claim turn.is_done_to(index + 1, after, most_steps)

  plan = turn.control.plans[place]
  unfold turn.is_done_to(index, before, most_before)
  prove every lane in 0..lane_count { turn.is_done_in(lane, index + 1, after, most_steps) } by {
    outlook = turn.control.outlook(turn.color, lane)
    rule = rule_for(plan.rules, turn.control.readings, lanes, lane)
    prove after.follows_in(before, rule, turn.wants_steps, lane)
    if is_set(turn.running, lane) and outlook.spot == turn.waiting().spots[index] {
      prove not turn.has_passed(outlook.spot, index) and turn.has_passed(outlook.spot, index + 1)
      prove turn.control.rule_at(place, outlook.seen) == rule
    }
  }
}

proof fn changes_leave_no_debts(changes: [rules.Change], left: [Int], widths: [Size]) {
  require all_fit(changes, left, widths), not rounds.has_debts(left)
  claim not rounds.has_debts(after_changes(left, changes))
}

proof fn all_spots_are_done(turn: Turn, effects: Effects, most_steps: Int, after: Control) {
  require turn.is_done_to(turn.waiting().spots.size, effects, most_steps)
  require after.plans == turn.control.plans, after.code == turn.control.code
  require after.waiting[1 - turn.color] == effects.next,
    not turn.wants_steps or after.steps == effects.steps
  require every lane in 0..lane_count {
    rounds.has_debts(effects.rounds.left(lane))
      or after.rounds_left.left(lane) == effects.rounds.left(lane)
  }

  claim every lane in 0..lane_count {
    after.is_effect(
      after.effect(turn.color, effects.deeds, turn.wants_steps, lane),
      turn.control.outlook(turn.color, lane),
      is_set(turn.running, lane),
      turn.wants_steps,
      most_steps,
    )
  } by {
    outlook = turn.control.outlook(turn.color, lane)
    prove turn.has_passed(outlook.spot, turn.waiting().spots.size) == (outlook.spot >= 0)
    rounds.settled_has_no_debts(turn.control.rounds_left, lane)
    prove after.rule_at(outlook.spot / 2, outlook.seen)
      == turn.control.rule_at(outlook.spot / 2, outlook.seen)

    if after.rule_at(outlook.spot / 2, outlook.seen) is some(rule)
        and all_fit(rule.changes, outlook.left, after.code.counter_widths) {
      changes_leave_no_debts(rule.changes, outlook.left, after.code.counter_widths)
    }
  }
}
