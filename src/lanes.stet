// Runs one program in many worlds at once, one in each lane of a Fleet.
//
// The robots on the grid's two colors take turns. In a turn they look around, the program's rules
// decide what each does, and they all take, turn and move together. A robot that doesn't move rests
// until its color's next turn.
import ./batch { Batch }
import ./code { Code }
import ./control { Control }
import ./counters { Counter }
import ./fleet { Fleet }
import ./interpreter { Ending, Outcome }
import ./lane_masks {
  Lane, Lanes, count_lanes, has_lane, is_empty, lane_count, lanes_below, no_lanes,
}
import ./lookout { Lookout }
import ./planes { both, either, one_of_four, without }
import ./plans { Deeds }
import ./rules { steps_width }
import ./world { World }

// The lanes that ended in each way.
pub data Outcomes {
  collected: Lanes,
  crashed: Lanes,
  left_tokens: Lanes,
  out_of_steps: Lanes,
  undecided: Lanes,
}

pub inline fn Outcomes.lanes(self, outcome: Outcome) -> Lanes {
  match outcome {
    :collected => @collected
    :crashed => @crashed
    :left_tokens => @left_tokens
    :out_of_steps => @out_of_steps
  }
}

pub inline fn Outcomes.failed(self) -> Lanes {
  either(either(@crashed, @left_tokens), @out_of_steps)
}

// A machine is for one program, which has to be passed to each call of `run`.
pub type Machine {
  fleet: Fleet,  // Vectors come first, which keeps each of them in one cache line.
  control: Control,
  lookouts: [Lookout; 2],           // for each color's turns
  has_spotted_loops: Bool = false,  // Until then, screening does without the lookouts.
  steps: Counter,
  max_steps: u32,
}

pub fn Machine.new(code: Code, max_steps: u32) -> Machine {
  (fleet, control) = (Fleet.new(), Control.new(code))
  Machine {
    lookouts: [Lookout.new(fleet, control), Lookout.new(fleet, control)],
    fleet,
    control,

    // A robot is stopped as soon as a rule has taken it past the limit.
    steps: Counter.new((u64(max_steps) + (1 << steps_width)).bit_width()),
    max_steps,
  }
}

// Returns how the program ends in each world.
pub fn Machine.endings(edit self, code: Code, worlds: [World]) -> List<Ending> {
  var endings = List<Ending>(), batch = Batch {}
  for chunk in worlds.chunks(lane_count) {
    batch.size = 0
    for world in chunk { batch.push(world) }
    outcomes = @run(code, batch)
    for lane in 0..chunk.size { endings.push(@ending(outcomes, lane)) }
  }

  endings
}

// Returns how a lane ended in the latest run.
pub fn Machine.ending(self, outcomes: Outcomes, lane: Lane) -> Ending {
  outcome = Outcome.all.first_where(way => has_lane(outcomes.lanes(way), lane))
    else panic("the lane had no world")
  Ending {
    outcome,
    steps: if outcome == :out_of_steps { @max_steps } else { u32(@steps.get(lane)) },
  }
}

// Runs the batch's worlds, apart from any overflow.
pub simd fn Machine.run(edit self, code: Code, batch: Batch) -> Outcomes {
  @take_turns(code, batch, true)
}

// Like `run`, but quicker. It doesn't count steps, and leaves a lane undecided if its robot might
// be near the limit, or is one of the last few still going.
pub simd fn Machine.screen(edit self, code: Code, batch: Batch) -> Outcomes {
  @take_turns(code, batch, false)
}

// It's quicker to run this many stragglers again, with those from other batches, than to wait.
const max_stragglers = lane_count / 16

inline fn Machine.take_turns(edit self, code: Code, batch: Batch, is_exact: Bool) -> Outcomes {
  loaded = lanes_below(batch.size)
  @start(batch, loaded)

  is_watching = is_exact or @has_spotted_loops
  var running = loaded, halted = no_lanes, crashed = no_lanes, turn: Size = 0
  var deeds = Deeds {}, most_steps = 0  // No robot has taken more.
  while count_lanes(running) > (if is_exact { 0 } else { max_stragglers }) {
    color = turn & 1
    if is_watching { running = without(running, @in_endless_loops(turn, running)) }

    // A robot that's held back looks just like one in an endless loop.
    if @control.is_spread_out(color) { @stop_watching(@control.hold_back_leaders(color, running)) }

    @control.look(code, @fleet, color)
    most_steps += @control.decide(code, color, running, is_exact, edit deeds)
    if not is_exact and most_steps > @max_steps { break }

    // The fleet has less to do if nobody takes, so leave out those known to have nothing to take.
    taking = if code.asks_about_tokens {
      both(deeds.taking, @control.readings[rules.token_here])
    } else {
      deeds.taking
    }

    if is_watching { @note_tokens_taken(code, deeds.taking) }
    crashing = both(deeds.moving, one_of_four(deeds.turns, turns => @control.readings[turns]))
    halted = either(halted, deeds.halting())
    crashed = either(crashed, crashing)
    running = without(running, either(crashing, deeds.stopping))
    if is_exact {
      too_slow = @count_steps(most_steps)
      running = without(running, too_slow)
      halted = without(halted, too_slow)
      crashed = without(crashed, too_slow)
    }

    @fleet.act(color, taking, deeds.turns, deeds.moving)
    turn += 1
  }

  Outcomes {
    collected: without(halted, @fleet.with_tokens_left()),
    crashed,
    left_tokens: both(halted, @fleet.with_tokens_left()),
    out_of_steps: without(loaded, either(either(halted, crashed), running)),
    undecided: running,
  }
}

// Returns the lanes that have gone past the limit.
inline fn Machine.count_steps(edit self, most_steps: Int) -> Lanes {
  @steps.add(@control.steps, min(u64(most_steps).bit_width(), @steps.bits.size))
  if most_steps > @max_steps { @steps.above(@max_steps) } else { no_lanes }
}

inline fn Machine.start(edit self, batch: Batch, loaded: Lanes) {
  @fleet.load(batch)
  @steps.clear()
  @control.start(loaded, @fleet.on_second_color())
  for edit lookout in @lookouts { lookout.clear() }
}

inline fn Machine.in_endless_loops(edit self, turn: Size, running: Lanes) -> Lanes {
  color = turn & 1
  edit lookout = @lookouts[color]
  lanes = lookout.repeating(@fleet, @control, color)
  if is_due(turn) { lookout.remember(@fleet, @control, color) }

  if not @has_spotted_loops { @has_spotted_loops = not is_empty(both(lanes, running)) }
  lanes
}

// A lookout only spots a loop that the robot was already in when it last remembered, and that fits
// before it next does. The first doubles its gaps, so it spots any loop in the end. The second
// begins with a gap that fits a lap of most caves, and then goes halfway between the first's.
inline fn is_due(turn: Size) -> Bool {
  if turn & 1 == 0 { return turn >= 4 and u64(turn).is_power_of_two() }
  turn == 9 or (turn > 96 and turn % 3 == 1 and u64(turn / 3).is_power_of_two())
}

// Going over the same squares again takes no more tokens. So unless the program steers by whether
// there's one here, only the robot taking its last can change where it goes.
inline fn Machine.note_tokens_taken(edit self, code: Code, taking: Lanes) {
  took = both(taking, @control.readings[rules.token_here])
  changed = if code.steers_by_token_here {
    took
  } else {
    without(took, @control.readings[rules.token_elsewhere])
  }

  @stop_watching(changed)
}

inline fn Machine.stop_watching(edit self, lanes: Lanes) {
  for color in 0..2 { @lookouts[color].forget(lanes) }
}
