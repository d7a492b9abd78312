// Runs one program in many worlds at once, one in each lane of a Fleet.
//
// Each place in the program has a mask of the lanes that are waiting there. In a turn, that place's
// rules split its mask by what the robots can see, and then all the robots turn, take and move
// together. A finished robot is in no mask.
//
// Turns are for the fleet's two colors in turn. So a robot that doesn't move rests for the next
// one.
import hint
import ./batch { Batch }
import ./code { Code }
import ./counters { Counter }
import ./fleet { Color, Fleet, View }
import ./interpreter { Ending, Outcome }
import ./lookout { Lookout }
import ./planes {
  Lane, Plane, both, either, has_lane, count_lanes, is_empty, lane_count, lanes_below, no_lanes,
  without,
}
import ./plans { Deeds, Plan }
import ./rounds { Rounds }
import ./rules { Rulebook, steps_width }
import ./waiting { Waiting, place_of, ready_at, resting_at }
import ./world { World }

// Returns how the program ends in each world.
pub fn run(code: Code, worlds: [World], max_steps: u32) -> List<Ending> {
  var machine = Machine.new(code, max_steps), endings = List<Ending>()
  for chunk in worlds.chunks(lane_count) {
    var batch = Batch {}
    for world in chunk { batch.push(world) }
    outcomes = machine.run(code, batch)
    for lane in 0..chunk.size { endings.push(machine.ending(outcomes, lane)) }
  }

  endings
}

// The lanes that ended in each way.
pub data Outcomes {
  collected: Plane,
  crashed: Plane,
  left_tokens: Plane,
  out_of_steps: Plane,
  undecided: Plane,
}

pub inline fn Outcomes.lanes(self, outcome: Outcome) -> Plane {
  match outcome {
    :collected => @collected
    :crashed => @crashed
    :left_tokens => @left_tokens
    :out_of_steps => @out_of_steps
  }
}

pub inline fn Outcomes.failed(self) -> Plane {
  either(either(@crashed, @left_tokens), @out_of_steps)
}

// A machine is for one program, which has to be passed to each call of `run`.
pub type Machine {
  fleet: Fleet,
  view: View = View {},
  rulebook: Rulebook,
  plans: List<Plan> = [],     // for the first of the rulebook's places
  places_in_reach: Size = 1,  // A robot may be at any of this many.
  readings: List<Plane>,
  waiting: [Waiting; 2],  // for the next turn of each color
  rounds_left: Rounds,
  lookouts: [Lookout; 2],           // for each color's turns
  has_spotted_loops: Bool = false,  // Until then, screening does without the lookouts.
  steps: Counter,
  max_steps: u32,
}

pub fn Machine.new(code: Code, max_steps: u32) -> Machine {
  rounds_left = Rounds.new(code.counter_widths)
  Machine {
    fleet: Fleet.new(),
    readings: List.filled(rules.reading_count(code), no_lanes),
    waiting: [Waiting.new(1), Waiting.new(1)],
    rulebook: Rulebook.new(code),
    lookouts: [Lookout.new(rounds_left.bits), Lookout.new(rounds_left.bits)],
    rounds_left,

    // A robot is stopped as soon as a rule has taken it past the limit.
    steps: Counter.new((u64(max_steps) + (1 << steps_width)).bit_width()),
    max_steps,
  }
}

// Returns how a lane ended in the latest run.
pub fn Machine.ending(self, outcomes: Outcomes, lane: Lane) -> Ending {
  outcome = Outcome.all.first_where(way => has_lane(outcomes.lanes(way), lane))
    else panic("the lane had no world")
  Ending {
    outcome,
    steps: if outcome == :out_of_steps { @max_steps } else { u32(@steps.get(lane)) },
  }
}

// Runs the batch's worlds, apart from any overflow.
pub simd fn Machine.run(edit self, code: Code, batch: Batch) -> Outcomes {
  @take_turns(code, batch, true)
}

// Like `run`, but quicker. It doesn't count steps, and leaves a lane undecided if its robot might
// be near the limit, or is one of the last few still going.
pub simd fn Machine.screen(edit self, code: Code, batch: Batch) -> Outcomes {
  @take_turns(code, batch, false)
}

// It's quicker to run this many stragglers again, with those from other batches, than to wait.
const max_stragglers = lane_count / 32

inline fn Machine.take_turns(edit self, code: Code, batch: Batch, is_exact: Bool) -> Outcomes {
  loaded = lanes_below(min(batch.size, lane_count))
  @start(batch, loaded)

  var running = loaded, halted = no_lanes, crashed = no_lanes, turn: Size = 0
  var most_steps = 0  // No robot has taken more.
  while count_lanes(running) > (if is_exact { 0 } else { max_stragglers }) {
    color = turn & 1
    if is_exact or @has_spotted_loops {
      running = without(running, @in_endless_loops(turn, running))
    }

    if @plans.size < @places_in_reach { @add_plans(code) }
    @take_readings(color)
    (deeds, turn_steps) = @follow_plans(color, running)
    most_steps += turn_steps
    if not is_exact and most_steps > @max_steps { break }

    @fleet.take_tokens(color, @view, deeds.taking)
    @note_tokens_taken(code, @view, deeds.taking)
    crashing = @fleet.turn_and_move(@view, deeds.turns, deeds.moving)
    halted = either(halted, deeds.halting)
    crashed = either(crashed, crashing)
    running = without(running, either(either(crashing, deeds.halting), deeds.spinning))
    if is_exact {
      too_slow = @count_steps(deeds, most_steps)
      running = without(running, too_slow)
      halted = without(halted, too_slow)
      crashed = without(crashed, too_slow)
    }

    turn += 1
  }

  Outcomes {
    collected: without(halted, @fleet.with_tokens_left()),
    crashed,
    left_tokens: both(halted, @fleet.with_tokens_left()),
    out_of_steps: without(loaded, either(either(halted, crashed), running)),
    undecided: running,
  }
}

// Returns the lanes that have gone past the limit.
inline fn Machine.count_steps(edit self, deeds: Deeds, most_steps: Int) -> Plane {
  @steps.add(deeds.steps, min(u64(most_steps).bit_width(), @steps.bits.size))
  if most_steps > @max_steps { @steps.above(@max_steps) } else { no_lanes }
}

inline fn Machine.start(edit self, batch: Batch, loaded: Plane) {
  @fleet.load(batch)
  @steps.clear()
  @rounds_left.clear()
  for edit reading in @readings { reading = no_lanes }
  for edit spots in @waiting { spots.clear() }
  for edit lookout in @lookouts { lookout.clear() }
  @waiting[0].add(ready_at(rules.start), without(loaded, @fleet.on_second_color()))
  @waiting[0].add(resting_at(rules.start), both(loaded, @fleet.on_second_color()))
}

// A lookout only spots a loop that the robot was already in when it last remembered, and that
// fits before it next does. So one remembers often, and the other leaves long gaps.
inline fn Machine.in_endless_loops(edit self, turn: Size, running: Plane) -> Plane {
  color = turn & 1
  edit lookout = @lookouts[color]
  lanes = lookout.repeating(@fleet.robots, @waiting[color], @rounds_left.bits)
  if is_due(turn) {
    lookout.remember(@fleet.robots, @waiting[color], @rounds_left.bits)
  }

  if not @has_spotted_loops { @has_spotted_loops = not is_empty(both(lanes, running)) }
  lanes
}

inline fn is_due(turn: Size) -> Bool {
  if turn & 1 == 0 { turn >= 4 and u64(turn).is_power_of_two() } else { turn == 9 or turn == 97 }
}

// Going over the same squares again takes no more tokens. So a program that never asks whether
// there's one here can only be changed by the robot taking its last.
inline fn Machine.note_tokens_taken(edit self, code: Code, view: View, taking: Plane) {
  took = both(taking, view.token_here)
  changed = if code.asks_token_here { took } else { without(took, view.token_elsewhere) }
  for color in 0..2 { @lookouts[color].forget(changed) }
}

// Returns what the robots do, and the most steps that any of them can have taken.
inline fn Machine.follow_plans(edit self, color: Color, running: Plane) -> (Deeds, Size) {
  var deeds = Deeds {}, most_steps: Size = 0
  for i in 0..@waiting[color].spots.size {
    spot = @waiting[color].spots[i]
    var undecided = both(@waiting[color].at(spot), running)
    if spot == resting_at(place_of(spot)) {
      @waiting[1 - color].add(ready_at(place_of(spot)), undecided)
      continue
    }

    if is_empty(undecided) { continue }

    plan = @plans[place_of(spot)]
    most_steps = max(most_steps, plan.most_steps)
    @places_in_reach = max(@places_in_reach, plan.place_count)
    for group in plan.groups {
      lanes = group.follow(@readings, edit undecided, edit deeds)
      match group.next {
        :move(place) => @waiting[1 - color].add(ready_at(place), lanes)
        :stay(place) => @waiting[1 - color].add(resting_at(place), lanes)
        :halt | :spin => {}
      }

      for change in group.changes { @rounds_left.add(change, lanes) }
    }
  }

  @waiting[color].clear()
  @rounds_left.settle(edit @readings)
  (deeds, most_steps)
}

// Plans are only worked out as robots come near them, since a program may be very long.
fn Machine.add_plans(edit self, code: Code) {
  hint.no_inline()
  while @plans.size < @places_in_reach {
    plan = Plan.of(@rulebook.rules_at(code, @plans.size))
    for edit spots in @waiting { spots.grow_to(plan.place_count) }
    @plans.push(plan)
  }
}

simd fn Machine.take_readings(edit self, color: Color) {
  hint.no_inline()
  view = @fleet.look(color)
  edit readings = @readings[..rules.never_true]
  for turns in 0..4 { readings[turns] = view.walls[turns] }
  readings[rules.token_here] = view.token_here
  readings[rules.token_anywhere] = either(view.token_here, view.token_elsewhere)
  readings[rules.token_elsewhere] = view.token_elsewhere
  @view = view
}
