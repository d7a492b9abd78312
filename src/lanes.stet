// Runs one program in many worlds at once, one in each lane of a Fleet.
//
// The robots on the grid's two colors take turns. In a turn they look around, the program's rules
// decide what each does, and they all take, turn and move together. A robot that doesn't move rests
// until its color's next turn.
import ./batch { Batch }
import ./code { Code }
import ./control { Control, Effect, Outlook }
import ./counters { Counter }
import ./execution { Arena, Count, State, start_of }
import ./fleet { Fleet }
import ./interpreter { Ending, Outcome, Robot }
import ./lane_masks {
  Lane, Lanes, count_lanes, has_lane, is_empty, lane_count, lanes_below, no_lanes,
}
import ./lookout { Lookout, Sighting }
import ./meaning { after_action, is_ending, outcome_of, sees_wall, steps_of }
import ./planes { both, either, is_set, number_in, one_of_four, without }
import ./plans { Deed, Deeds, no_deed, seen_by }
import ./rules { Place, Rule, Situation, after_deeds, fixed_reading_count, sees, steps_width }
import ./squad { Color, color_of }
import ./waiting { nowhere }
import ./world { Squares, World, is_in }

part proofs/standings, proofs/turns

// The lanes that ended in each way.
pub data Outcomes {
  collected: Lanes,
  crashed: Lanes,
  left_tokens: Lanes,
  out_of_steps: Lanes,
  undecided: Lanes,
}

pub inline fn Outcomes.lanes(self, outcome: Outcome) -> Lanes {
  match outcome {
    :collected => @collected
    :crashed => @crashed
    :left_tokens => @left_tokens
    :out_of_steps => @out_of_steps
  }
}

pub inline fn Outcomes.failed(self) -> Lanes {
  either(either(@crashed, @left_tokens), @out_of_steps)
}

// Says whether each of the batch's worlds is undecided, or else has the outcome that the program
// means, and no other. A lane with no world has none.
pub spec fn Outcomes.are_right(self, code: Code, batch: Batch, max_steps: Int) -> Bool {
  opaque
  every lane in 0..lane_count {
    if lane >= batch.size or is_set(@undecided, lane) {
      (lane < batch.size or not is_set(@undecided, lane))
        and every way: Outcome { not is_set(@lanes(way), lane) }
    } else {
      every way: Outcome {
        is_set(@lanes(way), lane)
          == (way == outcome_of(code.source, batch.world_in(lane), max_steps))
      }
    }
  }
}

// A machine is for one program, which has to be passed to each call of `run`.
pub type Machine {
  fleet: Fleet,  // Vectors come first, which keeps each of them in one cache line.
  control: Control,
  lookouts: [Lookout; 2],           // for each color's turns
  has_spotted_loops: Bool = false,  // Until then, screening does without the lookouts.
  steps: Counter,
  pub readonly max_steps: u32,
}
  claim @max_steps + (1 << steps_width) < 1 << @steps.bits.size
  claim every color in 0..2 {
    @lookouts[color].then.rounds.is_laid_out_as(@control.rounds_left)
  }
  claim every method {
    @control.code == old @control.code and @max_steps == old @max_steps
  }

pub spec fn Machine.is_for(self, code: Code, max_steps: Int) -> Bool {
  @control.code == code and @max_steps == max_steps
}

pub fn Machine.new(code: Code, max_steps: u32) -> Machine {
  claim result.is_for(code, max_steps)

  (fleet, control) = (Fleet.new(), Control.new(code))
  Machine {
    lookouts: [Lookout.new(fleet, control), Lookout.new(fleet, control)],
    fleet,
    control,

    // A robot is stopped as soon as a rule has taken it past the limit.
    steps: Counter.new((u64(max_steps) + (1 << steps_width)).bit_width()),
    max_steps,
  }
}

// Returns how the program ends in each world.
pub fn Machine.endings(edit self, code: Code, worlds: [World]) -> List<Ending> {
  proved require @is_for(code, @max_steps)

  // Every world's outcome and step count are exactly what the program means.
  claim result.size == worlds.size
  claim every i, ending in result { is_ending(ending, code.source, worlds[i], @max_steps) }

  var endings = List<Ending>(), batch = Batch {}
  while endings.size < worlds.size {
    invariant every i, ending in endings { is_ending(ending, code.source, worlds[i], @max_steps) }

    first = endings.size
    batch.size = 0
    for lane in 0..min(worlds.size - first, lane_count) {
      invariant batch.size == lane
        and every done in 0..lane { batch.world_in(done) == worlds[first + done] }

      batch.push(worlds[first + lane], first + lane)
    }

    outcomes = @run(code, batch)
    for lane in 0..batch.size {
      invariant endings.size == first + lane

      ending = @ending(outcomes, lane)
      endings.push(ending)
    }
  }

  endings
}

// Returns how a lane ended in the latest run.
pub fn Machine.ending(self, outcomes: Outcomes, lane: Lane) -> Ending {
  claim is_set(outcomes.lanes(result.outcome), lane)
    and result.steps == @steps_for(result.outcome, lane)

  outcome = Outcome.all.first_where(way => has_lane(outcomes.lanes(way), lane))
    else panic("the lane had no world")
  Ending {
    outcome,
    steps: if outcome == :out_of_steps { @max_steps } else { u32(@steps.get(lane)) },
  }
}

pub spec fn Machine.steps_for(self, outcome: Outcome, lane: Int) -> Int {
  if outcome == :out_of_steps { @max_steps } else { @steps.at(lane) }
}

pub spec fn Machine.has_right_steps(self, batch: Batch) -> Bool {
  opaque
  every lane in 0..min(batch.size, lane_count) {
    (source, world) = (@control.code.source, batch.world_in(lane))
    @steps_for(outcome_of(source, world, @max_steps), lane) == steps_of(source, world, @max_steps)
  }
}

// Runs the batch's worlds, apart from any overflow.
pub simd fn Machine.run(edit self, code: Code, batch: Batch) -> Outcomes {
  proved require @is_for(code, @max_steps)
  claim result.are_right(code, batch, @max_steps) and result.undecided == no_lanes
  claim @has_right_steps(batch)

  @take_turns(code, batch, true)
}

// Like `run`, but quicker. It doesn't count steps, and leaves a lane undecided if its robot might
// be near the limit, or is one of the last few still going.
pub simd fn Machine.screen(edit self, code: Code, batch: Batch) -> Outcomes {
  proved require @is_for(code, @max_steps)
  claim result.are_right(code, batch, @max_steps)

  @take_turns(code, batch, false)
}

// It's quicker to run this many stragglers again, with those from other batches, than to wait.
const max_stragglers = lane_count / 16

// How far a batch has got. A lane that's in none of these has run out of steps, or has no world.
data Race {
  running: Lanes,
  halted: Lanes = no_lanes,
  crashed: Lanes = no_lanes,
  most_steps: Int = 0,  // No robot has taken more.
}

inline fn Machine.take_turns(edit self, code: Code, batch: Batch, is_exact: Bool) -> Outcomes {
  proved require @is_for(code, @max_steps)
  claim result.are_right(code, batch, @max_steps)
  claim if is_exact { result.undecided == no_lanes and @has_right_steps(batch) }

  loaded = lanes_below(batch.size)
  is_watching = is_exact or @has_spotted_loops
  spec terms = Terms { batch, is_exact, is_watching }
  var race = Race { running: loaded }, deeds = Deeds {}, turn: Size = 0
  @start(batch, loaded)
  proof all_start_on_track(self, race, terms)
  while count_lanes(race.running) > (if is_exact { 0 } else { max_stragglers }) {
    // Each robot is at a point of the run that the program means, or has ended as that does.
    invariant @is_for(code, old @max_steps) and @is_on_track(race, terms, turn % 2, :begun)

    color = turn % 2
    proof skipping_the_lookout(self, race, terms, color)
    if is_watching { @stop_endless_loops(turn, edit race, proof_only(terms)) }
    proof skipping_the_rest(self, race, terms, color)
    if may_hold_back(code, turn) and @control.is_spread_out(color) {
      @hold_back_leaders(color, race, proof_only(terms))
    }

    spec (ready, race_before) = (self, race)
    @control.look(code, @fleet, color)
    spec looked = @control
    race.most_steps += @control.decide(code, color, race.running, is_exact, edit deeds)
    if not is_exact and race.most_steps > @max_steps {
      proof giving_up(ready, race_before, self, race, terms, color)
      break
    }

    spec (decided, race_decided) = (self, race)
    @carry_out(code, color, deeds, is_exact, is_watching, edit race)
    proof all_take_a_turn(
      ready, race_before, looked, decided, race_decided, deeds, self, race, terms, color,
    )
    turn += 1
  }

  Race { running, halted, crashed, .. } = race
  outcomes = Outcomes {
    collected: without(halted, @fleet.with_tokens_left()),
    crashed,
    left_tokens: both(halted, @fleet.with_tokens_left()),
    out_of_steps: without(loaded, either(either(halted, crashed), running)),
    undecided: running,
  }

  proof outcomes_are_right(self, race, terms, outcomes)
  outcomes
}

inline fn Machine.start(edit self, batch: Batch, loaded: Lanes) {
  proved require loaded == lanes_below(batch.size)
  claim every lane in 0..lane_count { @has_started(batch, lane) }

  @fleet.load(batch)
  @steps.clear()
  @control.start(loaded, @fleet.on_second_color())
  @lookouts[0].clear()
  @lookouts[1].clear()
}

// Has the robots do what was decided, and stops those that have finished.
inline fn Machine.carry_out(
  edit self,
  code: Code,
  color: Color,
  deeds: Deeds,
  is_exact: Bool,
  is_watching: Bool,
  edit race: Race,
) {
  claim @control == old @control and race.most_steps == old race.most_steps
  claim every lane in 0..lane_count {
    @standing(race, 1 - color, lane).is_after(
      (old self).standing(old race, 1 - color, lane),
      (old self).order(code, color, deeds, is_exact, is_watching, old race.most_steps, lane),
    )
  } by {
    unfold deeds.at(lane)
  }

  // The fleet has less to do if nobody takes, so leave out those known to have nothing to take.
  taking = if code.asks_about_tokens {
    both(deeds.taking, @control.readings[rules.token_here])
  } else {
    deeds.taking
  }

  if is_watching {
    note_tokens_taken(edit @lookouts, code, deeds.taking, @control.readings)
  }

  crashing = both(deeds.moving, walls_ahead(deeds.turns, @control.readings))
  race.halted = either(race.halted, deeds.halting())
  race.crashed = either(race.crashed, crashing)
  race.running = without(race.running, either(crashing, deeds.stopping))
  if is_exact {
    too_slow = count_steps(edit @steps, @control.steps, race.most_steps, @max_steps)
    race.running = without(race.running, too_slow)
    race.halted = without(race.halted, too_slow)
    race.crashed = without(race.crashed, too_slow)
  }

  @fleet.act(color, taking, deeds.turns, deeds.moving)
}

// Returns the lanes whose robots face a wall, once they've turned.
inline fn walls_ahead(turns: [Lanes; 2], readings: [Lanes]) -> Lanes {
  claim every lane in 0..lane_count {
    is_set(result, lane) == sees(seen_by(readings, lane), planes.two_bits(turns, lane))
  }

  one_of_four(turns, count => readings[count])
}

// Returns the lanes that have gone past the limit.
inline fn count_steps(
  edit steps: Counter,
  taken: plans.Steps,
  most_steps: Int,
  max_steps: u32,
) -> Lanes {
  proved require max_steps + (1 << steps_width) < 1 << steps.bits.size
  claim steps.bits.size == old steps.bits.size
  claim every lane in 0..lane_count {
    sum = (old steps).at(lane) + number_in(taken, lane)
    if sum <= min(most_steps, max_steps + (1 << steps_width)) {
      steps.at(lane) == sum and is_set(result, lane) == (sum > max_steps)
    }
  }

  width = u64(most_steps).bit_width()
  steps.add(taken, min(width, steps.bits.size))
  if most_steps > max_steps { steps.above(max_steps) } else { no_lanes }
}

inline fn Machine.stop_endless_loops(
  edit self,
  turn: Size,
  edit race: Race,
  _terms: ProofOnly<Terms>,
) {
  proved require _terms.is_watching and @is_on_track(race, _terms, turn % 2, :begun)
  claim @is_on_track(race, _terms, turn % 2, :watched)

  color = turn % 2
  edit lookout = @lookouts[color]
  lanes = lookout.repeating(@fleet, @control, color)
  if is_due(turn) { lookout.remember(@fleet, @control, color) }

  if not @has_spotted_loops { @has_spotted_loops = not is_empty(both(lanes, race.running)) }
  race.running = without(race.running, lanes)
  proof all_are_watched(old self, old race, self, race, lanes, _terms, color)
}

// The lookouts can't watch robots that keep being held back. So that only goes on for about as long
// as it takes to go through the program once.
inline fn may_hold_back(code: Code, turn: Size) -> Bool { turn < code.instructions.size }

// A robot that's held back looks just like one in an endless loop.
inline fn Machine.hold_back_leaders(edit self, color: Color, race: Race, _terms: ProofOnly<Terms>) {
  proved require @is_on_track(race, _terms, color, :watched)
  claim @is_on_track(race, _terms, color, :ready)

  held = @control.hold_back_leaders(color, race.running)
  stop_watching(edit @lookouts, held)
  proof all_are_ready(old self, self, race, held, _terms, color)
}

// Says whether this turn's lookout remembers the lanes afresh. A lookout only spots a loop that the
// robot was already in when it last remembered, and that fits before it next does.
inline fn is_due(turn: Size) -> Bool {
  if turn & 1 == 0 { is_first_lookout_due(turn) } else { is_second_lookout_due(turn) }
}

// The first has the even turns, and remembers at 4, 8, 16 and so on. Its gaps keep doubling, so it
// spots any loop in the end.
inline fn is_first_lookout_due(turn: Size) -> Bool { turn >= 4 and u64(turn).is_power_of_two() }

// The second has the odd turns. Its first gap, between these two, fits a lap of most caves.
const lap_start = 9
const lap_end = 97

// After that, it remembers halfway between the first's turns. Halfway between two powers of two is
// 3 times a smaller one, as 96 is 3 * 32, and it takes the odd turn after: 97, 193, 385 and so on.
inline fn is_second_lookout_due(turn: Size) -> Bool {
  turn == lap_start or (turn >= lap_end and turn % 3 == 1 and u64(turn / 3).is_power_of_two())
}

// Going over the same squares again takes no more tokens. So unless the program steers by whether
// there's one here, only the robot taking its last can change where it goes.
inline fn note_tokens_taken(
  edit lookouts: [Lookout; 2],
  code: Code,
  taking: Lanes,
  readings: [Lanes],
) {
  claim every color in 0..2 { lookouts[color].then == (old lookouts)[color].then }
  claim every lane in 0..lane_count {
    has_forgotten(
      lookouts,
      old lookouts,
      takes_what_matters(code, is_set(taking, lane), seen_by(readings, lane)),
      lane,
    )
  }

  took = both(taking, readings[rules.token_here])
  changed = if code.steers_by_token_here {
    took
  } else {
    without(took, readings[rules.token_elsewhere])
  }

  stop_watching(edit lookouts, changed)
}

inline fn stop_watching(edit lookouts: [Lookout; 2], lanes: Lanes) {
  claim every color in 0..2 { lookouts[color].then == (old lookouts)[color].then }
  claim every lane in 0..lane_count {
    has_forgotten(lookouts, old lookouts, is_set(lanes, lane), lane)
  }

  lookouts[0].forget(lanes)
  lookouts[1].forget(lanes)
}
