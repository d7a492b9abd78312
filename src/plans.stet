// A place's rules, laid out so that a mask of lanes can follow them with few jumps.
import ./lane_masks { Lanes, no_lanes }
import ./planes { both, differing, vector_of, without }
import ./rules { Change, Condition, Next, Rule, steps_width }

// A yes or a no, as a word of ones or zeros that can be combined with a whole plane.
pub type Flag = u64

fn flag(is_set: Bool) -> Flag {
  if is_set { ~u64(0) } else { 0 }
}

// Its rules only lead to places whose numbers are below `place_count`.
pub data Plan { groups: List<Group> = [], most_steps: Size = 0, place_count: Size = 0 }

// Rules in a row that change the same counters and go on to the same place. A rule that stops the
// robot can be in any group, since it doesn't matter what happens to that lane afterward.
pub data Group {
  branches: List<Branch> = [],
  changes: List<Change> = [],
  next: Next,
  moves: Flag = 0,
}

// The rest of a rule.
pub data Branch {
  first_test: Test,
  other_tests: List<Test>,
  turns: [Flag; 2],
  takes_token: Flag,
  stops: Flag,
  steps: [Flag; steps_width],
}

pub data Test { reading: u32, is_negated: Flag }

pub fn Plan.of(in_order: [Rule]) -> Plan {
  var plan = Plan {}
  for rule in in_order {
    if not (plan.groups.last() is some(last) and last.can_hold(rule)) {
      plan.groups.push(Group { next: rule.next })
    }

    edit group = plan.groups[plan.groups.size - 1]
    group.branches.push(Branch.of(rule))
    if not stops(rule.next) { (group.changes, group.next) = (copy rule.changes, rule.next) }
    if rule.next is :move(next) | :stay(next) { plan.place_count = max(plan.place_count, next + 1) }
    if rule.next is :move(_) { group.moves = flag(true) }
    if rule.next != :spin { plan.most_steps = max(plan.most_steps, rule.steps) }
  }

  plan
}

fn stops(next: Next) -> Bool { next is :halt | :spin }

fn Group.can_hold(self, rule: Rule) -> Bool {
  stops(@next) or stops(rule.next) or (@next == rule.next and @changes == rule.changes)
}

fn Branch.of(rule: Rule) -> Branch {
  turns = if stops(rule.next) { Int(rule.next == :spin) } else { rule.turns }
  var tests = rule.conditions.map(condition => Test.of(condition))
  var steps: [Flag; steps_width] = [0; steps_width]

  // A robot that spins has no step count, and this way it adds nothing to the plan's `most_steps`.
  for bit in 0..steps_width {
    steps[bit] = flag(rule.next != :spin and (rule.steps >> bit) & 1 == 1)
  }

  Branch {
    first_test: tests.pop() else Test.of(Condition { reading: rules.never_true, answer: false }),
    other_tests: tests,
    turns: [flag(turns & 1 != 0), flag(turns & 2 != 0)],
    takes_token: flag(rule.takes_token),
    stops: flag(stops(rule.next)),
    steps,
  }
}

fn Test.of(condition: Condition) -> Test {
  Test { reading: u32(condition.reading), is_negated: flag(not condition.answer) }
}

// What the robots do in one turn. The turns are in binary, with the low bit first.
pub data Deeds {
  turns: [Lanes; 2] = [no_lanes; 2],
  taking: Lanes = no_lanes,
  moving: Lanes = no_lanes,
  stopping: Lanes = no_lanes,
}

// How many steps that takes them, in binary too.
pub type Steps = [Lanes; steps_width]

// It doesn't matter which way a robot faces once it stops, so its turns say whether it spins.
pub inline fn Deeds.halting(self) -> Lanes { without(@stopping, @turns[0]) }

// Returns the lanes among `undecided` that meet the rule's conditions.
pub inline fn Branch.takers(self, readings: [Lanes], undecided: Lanes) -> Lanes {
  var lanes = @first_test.passing(readings, undecided)
  if not @other_tests.is_empty() {
    for other in @other_tests { lanes = other.passing(readings, lanes) }
  }

  lanes
}

inline fn Test.passing(self, readings: [Lanes], lanes: Lanes) -> Lanes {
  reading = copy readings[@reading]
  flipped: Lanes = vector_of(_ => @is_negated)
  both(lanes, differing(reading, flipped))
}
