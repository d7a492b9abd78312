// A place's rules, laid out so that a mask of lanes can follow them with few jumps.
import ./counters
import ./lane_masks { Lanes, lane_count, no_lanes, word_count }
import ./planes { both, differing, either, is_set, number_in, two_bits, vector_of, without }
import ./rules { Change, Condition, Next, Rule, meets, sees, steps_width }

part proofs/following

// A yes or a no, as a word of ones or zeros that can be combined with a whole plane.
pub type Flag = u64

fn flag(is_true: Bool) -> Flag {
  if is_true { ~u64(0) } else { 0 }
}

// Adds the others to these lanes, if the flag is set. It goes word by word, so that the lanes stay
// in registers.
inline fn add_if(choice: Flag, edit lanes: Lanes, others: Lanes) {
  claim has_added_if(choice, lanes, old lanes, others)

  for k in 0..word_count { lanes[k] |= choice & others[k] }
}

inline fn remove(edit lanes: Lanes, others: Lanes) {
  claim lanes == without(old lanes, others)

  for k in 0..word_count { lanes[k] &= ~others[k] }
}

// Its rules only lead to places whose numbers are below `place_count`.
pub type Plan {
  pub readonly groups: List<Group>,
  pub readonly most_steps: Size,
  pub readonly place_count: Size,
  pub readonly rules: ProofOnly<List<Rule>>,
}
  claim @rules == rules_in(@groups)
  claim every rule in @rules { rule.next == :spin or rule.steps <= @most_steps }

// Rules in a row that change the same counters and go on to the same place. A rule that stops the
// robot can be in any group, since it doesn't matter what happens to that lane afterward.
pub type Group {
  pub readonly branches: List<Branch>,
  pub readonly changes: List<Change>,
  pub readonly next: Next,
  moves: Flag,
}
  claim @moves == flag(@next is :move(_))
  claim every branch in @branches {
    stops(branch.rule.next) or (branch.rule.next == @next and branch.rule.changes == @changes)
  }

// The rest of a rule.
pub type Branch {
  first_test: Test,
  other_tests: List<Test>,
  turns: [Flag; 2],
  takes_token: Flag,
  stops: Flag,
  steps: [Flag; steps_width],
  pub readonly rule: ProofOnly<Rule>,
}
  claim are_tests_of(@first_test, @other_tests, @rule.conditions)
  claim @turns == [flag(deed_of(@rule).turns % 2 == 1), flag(deed_of(@rule).turns >= 2)]
  claim @takes_token == flag(@rule.takes_token) and @stops == flag(stops(@rule.next))
  claim steps_of(@rule) < 1 << steps_width
    and every bit in 0..steps_width { @steps[bit] == flag(has_bit(u64(steps_of(@rule)), bit)) }

data Test { reading: u32, is_negated: Flag }

pub fn Plan.of(in_order: [Rule]) -> Plan {
  proved require every rule in in_order { rule.steps < 1 << steps_width }
  claim result.rules == in_order

  var groups = List<Group>(), most_steps: Size = 0, place_count: Size = 0
  for _done, rule in in_order {
    invariant rules_in(groups) == in_order[.._done]

    if not (groups.last() is some(last) and last.can_hold(rule)) {
      groups.push(Group { branches: [], changes: [], next: :halt, moves: flag(false) })
    }

    groups[groups.size - 1].add(rule)
    if rule.next is :move(next) | :stay(next) { place_count = max(place_count, next + 1) }
    if rule.next != :spin { most_steps = max(most_steps, rule.steps) }
  }

  Plan { groups, most_steps, place_count, rules: proof_only(in_order) }
}

pub fn stops(next: Next) -> Bool { next is :halt | :spin }

fn Group.can_hold(self, rule: Rule) -> Bool {
  stops(@next) or stops(rule.next) or (@next == rule.next and @changes == rule.changes)
}

fn Group.add(edit self, rule: Rule) {
  proved require @can_hold(rule) and rule.steps < 1 << steps_width
  claim @rules() == (old self).rules() + [rule]

  @branches.push(Branch.of(rule))
  if not stops(rule.next) {
    (@changes, @next, @moves) = (copy rule.changes, rule.next, flag(rule.next is :move(_)))
  }
}

fn Branch.of(rule: Rule) -> Branch {
  proved require rule.steps < 1 << steps_width
  claim result.rule == rule

  turns = if stops(rule.next) { Int(rule.next == :spin) } else { rule.turns }
  var tests = rule.conditions.map(condition => Test.of(condition))
  var steps: [Flag; steps_width] = [0; steps_width]

  // A robot that spins has no step count, and this way it adds nothing to the plan's `most_steps`.
  count = if rule.next == :spin { 0 } else { u64(rule.steps) }
  for bit in 0..steps_width { steps[bit] = flag((count >> bit) & 1 == 1) }

  Branch {
    first_test: tests.pop() else Test.of(Condition { reading: rules.never_true, answer: false }),
    other_tests: tests,
    turns: [flag(turns % 2 == 1), flag(turns >= 2)],
    takes_token: flag(rule.takes_token),
    stops: flag(stops(rule.next)),
    steps,
    rule: proof_only(rule),
  }
}

fn Test.of(condition: Condition) -> Test {
  claim result.is_for(condition)

  Test { reading: u32(condition.reading), is_negated: flag(not condition.answer) }
}

// What the robots do in one turn. The turns are in binary, with the low bit first.
pub data Deeds {
  turns: [Lanes; 2] = [no_lanes; 2],
  taking: Lanes = no_lanes,
  moving: Lanes = no_lanes,
  stopping: Lanes = no_lanes,
}

// How many steps that takes them, in binary too.
pub type Steps = [Lanes; steps_width]

// It doesn't matter which way a robot faces once it stops, so its turns say whether it spins.
pub inline fn Deeds.halting(self) -> Lanes { without(@stopping, @turns[0]) }

// Gives each undecided lane the deeds of the first rule whose conditions it meets, if there is one.
// Returns those of them that don't stop.
pub inline fn Group.follow(
  self,
  readings: [Lanes],
  wants_steps: Bool,
  edit undecided: Lanes,
  edit deeds: Deeds,
  edit steps: Steps,
) -> Lanes {
  proved require readings.get(rules.never_true) == no_lanes
  claim every lane in 0..lane_count {
    rule = rule_for(@rules(), readings, old undecided, lane)
    is_set(undecided, lane) == (is_set(old undecided, lane) and rule is none)
      and has_done(
        deeds.at(lane),
        number_in(steps, lane),
        (old deeds).at(lane),
        number_in(old steps, lane),
        rule,
        wants_steps,
      )
      and if (old deeds).at(lane) == no_deed() or rule is none {
        is_set(result, lane) == goes_on(rule)
      }
  }

  var lanes = no_lanes
  add_if(flag(true), edit lanes, undecided)
  proof lane_masks.no_lane_is_set()
  for _done, branch in @branches {
    invariant every lane in 0..lane_count {
      rule = rule_for(@rules()[.._done], readings, old undecided, lane)
      is_set(undecided, lane) == (is_set(old undecided, lane) and rule is none)
        and has_begun(
          deeds.at(lane),
          number_in(steps, lane),
          (old deeds).at(lane),
          number_in(old steps, lane),
          rule,
          wants_steps,
        )
    }

    spec (left, deeds_before, steps_before) = (undecided, deeds, steps)
    takers = branch.takers(readings, undecided)
    remove(edit undecided, takers)
    deeds.add(branch, takers)
    if wants_steps { add_steps(edit steps, branch, takers) }
    prove every lane in 0..lane_count {
      rule = rule_for(@rules()[.._done + 1], readings, old undecided, lane)
      is_set(undecided, lane) == (is_set(old undecided, lane) and rule is none)
        and has_begun(
          deeds.at(lane),
          number_in(steps, lane),
          (old deeds).at(lane),
          number_in(old steps, lane),
          rule,
          wants_steps,
        )
    } by {
      first_met_so_far(@rules(), _done, seen_by(readings, lane))
    }
  }

  spec begun = deeds
  remove(edit lanes, undecided)
  remove(edit lanes, deeds.stopping)
  add_if(@moves, edit deeds.moving, lanes)
  prove @rules()[..@branches.size] == @rules()
  prove every lane in 0..lane_count {
    deeds.at(lane) == Deed {
      ..begun.at(lane),
      moves: begun.at(lane).moves or (@next is :move(_) and is_set(lanes, lane)),
    } and begun.at(lane).stops == is_set(deeds.stopping, lane)
  } by {
    lane_masks.no_lane_is_set()
    unfold deeds.at(lane)
    unfold begun.at(lane)
  }

  lanes
}

inline fn Deeds.add(edit self, branch: Branch, takers: Lanes) {
  claim every lane in 0..lane_count {
    if not is_set(takers, lane) {
      @at(lane) == (old self).at(lane)
    } else {
      (old self).at(lane) != no_deed() or @at(lane) == Deed { ..deed_of(branch.rule), moves: false }
    }
  } by {
    // A lane's deed is its bit of each mask.
    unfold @at(lane)
    unfold (old self).at(lane)
  }

  add_if(branch.turns[0], edit @turns[0], takers)
  add_if(branch.turns[1], edit @turns[1], takers)
  add_if(branch.takes_token, edit @taking, takers)
  add_if(branch.stops, edit @stopping, takers)
}

inline fn add_steps(edit steps: Steps, branch: Branch, takers: Lanes) {
  claim every lane in 0..lane_count {
    if not is_set(takers, lane) {
      number_in(steps, lane) == number_in(old steps, lane)
    } else {
      number_in(old steps, lane) != 0 or number_in(steps, lane) == steps_of(branch.rule)
    }
  } by {
    steps_are_added(old steps, steps, branch, takers, lane)
  }

  for bit in 0..steps_width { add_if(branch.steps[bit], edit steps[bit], takers) }
}

// Returns the lanes among `undecided` that meet the rule's conditions.
inline fn Branch.takers(self, readings: [Lanes], undecided: Lanes) -> Lanes {
  proved require readings.get(rules.never_true) == no_lanes
  claim every lane in 0..lane_count {
    is_set(result, lane)
      == (is_set(undecided, lane) and meets(seen_by(readings, lane), @rule.conditions))
  }

  var lanes = @first_test.passing(readings, undecided)
  if not @other_tests.is_empty() {
    for _done, other in @other_tests {
      invariant every lane in 0..lane_count {
        is_set(lanes, lane)
          == (is_set(undecided, lane) and @passes_tests(_done, seen_by(readings, lane)))
      }

      lanes = other.passing(readings, lanes)
    }
  }

  lanes
}

inline fn Test.passing(self, readings: [Lanes], lanes: Lanes) -> Lanes {
  proved require @is_negated == flag(true) or @is_negated == flag(false)
  claim every lane in 0..lane_count {
    is_set(result, lane) == (is_set(lanes, lane) and @passes(seen_by(readings, lane)))
  }

  reading = copy readings[@reading]
  flipped: Lanes = vector_of(_ => @is_negated)
  proof lane_masks.no_lane_is_set()
  both(lanes, differing(reading, flipped))
}
