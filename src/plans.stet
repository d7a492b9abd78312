// A place's rules, laid out so that a mask of lanes can follow them with few jumps.
import ./planes { Plane, both, no_lanes, plane_of, without }
import ./rules { Change, Condition, Next, Rule, steps_width }

// A yes or a no, as a word of ones or zeros that can be combined with a whole plane.
type Flag = u64

fn flag(is_set: Bool) -> Flag {
  if is_set { ~u64(0) } else { 0 }
}

// Its rules only lead to places whose numbers are below `place_count`.
pub data Plan { groups: List<Group> = [], most_steps: Size = 0, place_count: Size = 0 }

// Rules in a row that change the same counters and go on to the same place. A rule that stops the
// robot can be in any group, since it doesn't matter what happens to that lane afterward.
pub data Group { branches: List<Branch> = [], changes: List<Change> = [], next: Next }

// The rest of a rule.
pub type Branch {
  first_test: Test,
  other_tests: List<Test>,
  turns: [Flag; 2],
  takes_token: Flag,
  halts: Flag,
  spins: Flag,
  steps: [Flag; steps_width],
}

data Test { reading: u32, is_negated: Flag }

pub fn Plan.of(in_order: [Rule]) -> Plan {
  var plan = Plan {}
  for rule in in_order {
    if not (plan.groups.last() is some(last) and last.can_hold(rule)) {
      plan.groups.push(Group { next: rule.next })
    }

    edit group = plan.groups[plan.groups.size - 1]
    group.branches.push(Branch.of(rule))
    if not stops(rule.next) { (group.changes, group.next) = (copy rule.changes, rule.next) }
    if rule.next is :move(next) | :stay(next) { plan.place_count = max(plan.place_count, next + 1) }
    if rule.next != :spin { plan.most_steps = max(plan.most_steps, rule.steps) }
  }

  plan
}

fn stops(next: Next) -> Bool { next is :halt | :spin }

fn Group.can_hold(self, rule: Rule) -> Bool {
  stops(@next) or stops(rule.next) or (@next == rule.next and @changes == rule.changes)
}

fn Branch.of(rule: Rule) -> Branch {
  var tests = rule.conditions.map(condition => Test.of(condition))
  var steps: [Flag; steps_width] = [0; steps_width]

  // A robot that spins has no step count, and this way it adds nothing to the plan's `most_steps`.
  for bit in 0..steps_width {
    steps[bit] = flag(rule.next != :spin and (rule.steps >> bit) & 1 == 1)
  }

  Branch {
    first_test: tests.pop() else Test.of(Condition { reading: rules.never_true, answer: false }),
    other_tests: tests,
    turns: [flag(rule.turns & 1 != 0), flag(rule.turns & 2 != 0)],
    takes_token: flag(rule.takes_token),
    halts: flag(rule.next == :halt),
    spins: flag(rule.next == :spin),
    steps,
  }
}

fn Test.of(condition: Condition) -> Test {
  Test { reading: u32(condition.reading), is_negated: flag(not condition.answer) }
}

// What the robots do in one turn. The numbers are in binary, with the lowest bit first.
pub data Deeds {
  turns: [Plane; 2] = [no_lanes; 2],
  taking: Plane = no_lanes,
  moving: Plane = no_lanes,
  halting: Plane = no_lanes,
  spinning: Plane = no_lanes,
  steps: [Plane; steps_width] = [no_lanes; steps_width],
}

// Finds the lanes among `undecided` that follow one of the group's rules, and notes their deeds.
// Returns those lanes, and takes them out of `undecided`.
pub inline fn Group.follow(
  self,
  readings: [Plane],
  edit undecided: Plane,
  edit deeds: Deeds,
) -> Plane {
  before = copy undecided
  for branch in @branches {
    var lanes = branch.first_test.passing(readings, undecided)
    if not branch.other_tests.is_empty() {
      for other in branch.other_tests { lanes = other.passing(readings, lanes) }
    }

    undecided = without(undecided, lanes)
    for bit in 0..2 { add_if(edit deeds.turns[bit], lanes, branch.turns[bit]) }
    for bit in 0..steps_width { add_if(edit deeds.steps[bit], lanes, branch.steps[bit]) }
    add_if(edit deeds.taking, lanes, branch.takes_token)
    add_if(edit deeds.halting, lanes, branch.halts)
    add_if(edit deeds.spinning, lanes, branch.spins)
  }

  followers = without(before, undecided)
  going_on = without(without(followers, deeds.halting), deeds.spinning)
  if @next is :move(_) { deeds.moving = planes.either(deeds.moving, going_on) }
  going_on
}

inline fn Test.passing(self, readings: [Plane], lanes: Plane) -> Plane {
  reading = copy readings[@reading]
  both(lanes, plane_of(k => reading[k] ^ @is_negated))
}

inline fn add_if(edit total: Plane, lanes: Plane, is_wanted: Flag) {
  for k in 0..8 { total[k] |= is_wanted & lanes[k] }
}
