// Why each lane follows the first rule whose conditions it meets.
part of plans

// What one robot does in a turn.
pub spec data Deed { turns: Int, takes: Bool, moves: Bool, stops: Bool }

pub spec fn no_deed() -> Deed { Deed { turns: 0, takes: false, moves: false, stops: false } }

pub spec fn Deeds.at(self, lane: Int) -> Deed {
  opaque
  Deed {
    turns: two_bits(@turns, lane),
    takes: is_set(@taking, lane),
    moves: is_set(@moving, lane),
    stops: is_set(@stopping, lane),
  }
}

pub spec fn deed_of(rule: Rule) -> Deed {
  turns = if stops(rule.next) { Int(rule.next == :spin) } else { rule.turns }
  Deed { turns, takes: rule.takes_token, moves: rule.next is :move(_), stops: stops(rule.next) }
}

pub spec fn steps_of(rule: Rule) -> Int {
  if rule.next == :spin { 0 } else { rule.steps }
}

pub spec fn goes_on(rule: Rule?) -> Bool { rule is some(found) and not stops(found.next) }

// Says whether a robot that had done nothing has now done what its rule says. With no rule, it's
// left as it was.
pub spec fn has_done(
  deed: Deed,
  steps: Int,
  before: Deed,
  steps_before: Int,
  rule: Rule?,
  wants_steps: Bool,
) -> Bool {
  found = rule else return deed == before and steps == steps_before
  before != no_deed()
    or steps_before != 0
    or (deed == deed_of(found) and steps == if wants_steps { steps_of(found) } else { 0 })
}

// The same, but that it has yet to move.
spec fn has_begun(
  deed: Deed,
  steps: Int,
  before: Deed,
  steps_before: Int,
  rule: Rule?,
  wants_steps: Bool,
) -> Bool {
  found = rule else return deed == before and steps == steps_before
  before != no_deed()
    or (deed == Deed { ..deed_of(found), moves: false }
      and (steps_before != 0 or steps == if wants_steps { steps_of(found) } else { 0 }))
}

pub spec fn seen_by(readings: [Lanes], lane: Int) -> [Bool] {
  opaque

  claim result.size == readings.size
  claim every reading in 0..readings.size { result[reading] == is_set(readings[reading], lane) }

  readings.map(lanes => is_set(lanes, lane))
}

pub spec fn first_met(rules: [Rule], seen: [Bool]) -> Rule? {
  opaque

  claim if result is some(rule) { rules.has(rule) }
  claim rules.size > 0 or result is none

  last = rules.last() else return none
  if first_met(rules[..rules.size - 1], seen) is some(earlier) { return earlier }
  if meets(seen, last.conditions) { last } else { none }
}

pub spec fn rule_for(rules: [Rule], readings: [Lanes], undecided: Lanes, lane: Int) -> Rule? {
  if is_set(undecided, lane) { first_met(rules, seen_by(readings, lane)) } else { none }
}

proof fn first_met_so_far(rules: [Rule], done: Int, seen: [Bool]) {
  require 0 <= done < rules.size
  claim if first_met(rules[..done], seen) is some(rule) {
    first_met(rules[..done + 1], seen) == rule
  } else if meets(seen, rules[done].conditions) {
    first_met(rules[..done + 1], seen) == rules[done]
  } else {
    first_met(rules[..done + 1], seen) is none
  }
}

pub proof fn first_met_in_either(first: [Rule], second: [Rule], seen: [Bool]) {
  decreases second.size
  claim first_met(first + second, seen)
    == if first_met(first, seen) is none { first_met(second, seen) } else { first_met(first, seen) }

  if second.size == 0 {} else { first_met_in_either(first, second[..second.size - 1], seen) }
}

pub spec fn index_of_first_met(list: [Rule], seen: [Bool]) -> Int {
  list.find_where(rule => meets(seen, rule.conditions)) else list.size
}

pub proof fn first_met_is_chosen(list: [Rule], seen: [Bool]) {
  require list.size > 0, list[list.size - 1].conditions.size == 0

  spec index = index_of_first_met(list, seen)
  claim index < list.size
    and rules.is_chosen(list, index, seen)
    and first_met(list, seen) == list[index]

  none_met(list, index, seen)
}

proof fn none_met(rules: [Rule], count: Int, seen: [Bool]) {
  require 0 <= count <= rules.size, every i in 0..count { not meets(seen, rules[i].conditions) }
  claim first_met(rules[..count], seen) is none

  if count > 0 { none_met(rules, count - 1, seen) }
}

pub spec fn Group.rules(self) -> [Rule] {
  opaque

  claim result.size == @branches.size
    and every i in 0..@branches.size { result[i] == @branches[i].rule }

  @branches.map(branch => branch.rule)
}

pub spec fn rules_in(groups: [Group]) -> [Rule] {
  opaque

  claim groups.size > 0 or result.size == 0

  last = groups.last() else return []
  rules_in(groups[..groups.size - 1]) + last.rules()
}

// A lane's rule is from the first group that has one for it.
pub proof fn one_more_group(groups: [Group], done: Int, seen: [Bool]) {
  require 0 <= done < groups.size

  spec earlier = first_met(rules_in(groups[..done]), seen)
  claim first_met(rules_in(groups[..done + 1]), seen)
    == if earlier is none { first_met(groups[done].rules(), seen) } else { earlier }

  first_met_in_either(rules_in(groups[..done]), groups[done].rules(), seen)
}

pub proof fn later_groups_come_too_late(groups: [Group], done: Int, seen: [Bool]) {
  require 0 <= done <= groups.size, first_met(rules_in(groups[..done]), seen) is not none
  decreases groups.size - done
  claim first_met(rules_in(groups), seen) == first_met(rules_in(groups[..done]), seen)

  if done < groups.size {
    one_more_group(groups, done, seen)
    later_groups_come_too_late(groups, done + 1, seen)
  }
}

spec fn has_added_if(choice: Flag, lanes: Lanes, before: Lanes, others: Lanes) -> Bool {
  (choice != flag(true) or lanes == either(before, others))
    and (choice != flag(false) or lanes == before)
}

spec fn Test.is_for(self, condition: Condition) -> Bool {
  @reading == condition.reading and @is_negated == flag(not condition.answer)
}

spec fn are_tests_of(first: Test, others: [Test], conditions: [Condition]) -> Bool {
  last = conditions.last() else Condition { reading: rules.never_true, answer: false }
  first.is_for(last)
    and others.size == max(conditions.size - 1, 0)
    and every i, other in others { other.is_for(conditions[i]) }
}

spec fn Test.passes(self, seen: [Bool]) -> Bool { sees(seen, @reading) == (@is_negated == 0) }

spec fn Branch.passes_tests(self, others: Int, seen: [Bool]) -> Bool {
  @first_test.passes(seen)
    and every i in 0..min(others, @other_tests.size) { @other_tests[i].passes(seen) }
}

proof fn steps_are_added(before: Steps, steps: Steps, branch: Branch, takers: Lanes, lane: Int) {
  require 0 <= lane < lane_count,
    every i in 0..steps_width { has_added_if(branch.steps[i], steps[i], before[i], takers) }

  claim if not is_set(takers, lane) {
    number_in(steps, lane) == number_in(before, lane)
  } else {
    number_in(before, lane) != 0 or number_in(steps, lane) == steps_of(branch.rule)
  }

  if not is_set(takers, lane) {
    planes.same_bits(number_in(steps, lane), number_in(before, lane))
  } else if number_in(before, lane) == 0 {
    counters.fits_in_bits(u64(steps_of(branch.rule)), steps_width)
    prove every bit in 0..64 { not has_bit(number_in(before, lane), bit) }
    planes.same_bits(number_in(steps, lane), u64(steps_of(branch.rule)))
  }
}
