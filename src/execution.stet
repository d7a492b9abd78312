// What compiled code does, an instruction at a time. None of this is built. It stands between the
// meaning of a program and the rules that the lanes follow, and both are proved to agree with it.
import ./code { Code, Instruction, is_block, is_statement, size_of, size_of_block }
import ./interpreter { Outcome, Robot }
import ./meaning {
  Progress, after_action, after_block, after_program, after_rounds, after_statement, crashes,
  outcome_at_end, outcome_of, says_yes, steps_of,
}
import ./program { Statement }
import ./world { Squares, World, is_in, only }

part proofs/runs, proofs/simulation, proofs/endless

// All that stays the same while a robot runs.
pub spec data Arena { code: Code, walls: Squares }

// All that changes. `rounds` has the rounds that are left in each counter.
pub spec data State { at: Int, robot: Robot, rounds: List<Int> }

pub spec data Count { value: Int }

pub spec fn start_of(code: Code, world: World) -> State {
  State { at: 0, robot: Robot.at_start(world), rounds: no_rounds(code.counter_widths.size) }
}

pub spec fn no_rounds(count: Int) -> [Int] {
  claim result.size == max(count, 0) and every rounds in result { rounds == 0 }

  if count <= 0 { [] } else { no_rounds(count - 1) + [0] }
}

// Every crash leads here.
pub spec fn wreck() -> State {
  State { at: -1, robot: Robot { square: 0, facing: :north, tokens_left: 0 }, rounds: [] }
}

pub spec fn Arena.instruction(self, state: State) -> Instruction {
  @code.instructions.get(state.at) else :halt
}

pub spec fn Arena.is_finished(self, state: State) -> Bool { @instruction(state) == :halt }

pub spec fn State.outcome(self) -> Outcome {
  if self == wreck() { :crashed } else { outcome_at_end(@robot) }
}

pub spec fn State.rounds_in(self, counter: Int) -> Int { @rounds.get(counter) else 0 }

pub spec fn with_rounds(rounds: [Int], counter: Int, left: Int) -> [Int] {
  if 0 <= counter < rounds.size { rounds.with_item_at(counter, left) } else { rounds }
}

// Carries out one instruction. A robot that has finished stays as it is.
pub spec fn Arena.next(self, state: State) -> State {
  opaque
  at = state.at + 1
  match @instruction(state) {
    :act(action) => if crashes(state.robot, action, @walls) {
      wreck()
    } else {
      State { ..state, at, robot: after_action(state.robot, action) }
    }
    :ask(question, exit) => State {
      ..state,
      at: if says_yes(state.robot, question, @walls) { at } else { exit },
    }
    :set_rounds(counter, rounds) => State {
      ..state,
      at,
      rounds: with_rounds(state.rounds, counter, rounds),
    }
    :next_round(counter, exit) => if state.rounds_in(counter) <= 0 {
      State { ..state, at: exit }
    } else {
      State {
        ..state,
        at,
        rounds: with_rounds(state.rounds, counter, state.rounds_in(counter) - 1),
      }
    }
    :jump(to) => State { ..state, at: to }
    :halt => state
  }
}

// Returns 1 if the next instruction counts as a step.
pub spec fn Arena.next_steps(self, state: State) -> Int {
  match @instruction(state) {
    :act(_) | :ask(_, _) => 1
    :next_round(counter, _) => Int(state.rounds_in(counter) > 0)
    :set_rounds(_, _) | :jump(_) | :halt => 0
  }
}

pub spec fn Arena.after(self, state: State, instructions: Int) -> State {
  opaque

  decreases instructions

  if instructions <= 0 { state } else { @after(@next(state), instructions - 1) }
}

pub spec fn Arena.steps_in(self, state: State, instructions: Int) -> Int {
  opaque

  decreases instructions
  claim result >= 0

  if instructions <= 0 {
    0
  } else {
    @next_steps(state) + @steps_in(@next(state), instructions - 1)
  }
}

// Says whether a robot gets from one state to the other in just that many steps.
pub spec fn Arena.reaches(self, from: State, to: State, steps: Int) -> Bool {
  opaque

  claim if result { steps >= 0 }

  any count: Count { @reaches_by(from, to, steps, count) }
}

pub spec fn Arena.reaches_by(self, from: State, to: State, steps: Int, count: Count) -> Bool {
  count.value >= 0 and @after(from, count.value) == to and @steps_in(from, count.value) == steps
}

pub spec fn Arena.finishes(self, from: State, outcome: Outcome, steps: Int) -> Bool {
  opaque
  any last: State { @finishes_at(from, outcome, steps, last) }
}

pub spec fn Arena.finishes_at(
  self,
  from: State,
  outcome: Outcome,
  steps: Int,
  last: State,
) -> Bool {
  @reaches(from, last, steps) and @is_finished(last) and last.outcome() == outcome
}

// Says whether it gets there by at least one instruction.
pub spec fn Arena.comes_before(self, earlier: State, later: State) -> Bool {
  opaque
  not @is_finished(earlier) and any count: Count { @comes_by(earlier, later, count) }
}

pub spec fn Arena.comes_by(self, earlier: State, later: State, count: Count) -> Bool {
  count.value > 0 and @after(earlier, count.value) == later
}

pub spec fn Arena.never_finishes(self, state: State) -> Bool {
  opaque
  every count: Count { not @is_finished_by(state, count) }
}

pub spec fn Arena.is_finished_by(self, state: State, count: Count) -> Bool {
  count.value >= 0 and @is_finished(@after(state, count.value))
}

// A counter is 0 whenever its repeat isn't running.
pub spec fn Arena.is_tidy(self, state: State) -> Bool {
  opaque
  depth = @code.depths.get(state.at) else return state == wreck()
  state.rounds.size == @code.counter_widths.size
    and every counter, left in state.rounds { left >= 0 and (counter < depth or left == 0) }
}

// The next three are the ways that the lanes find out how a program ends.
pub proof fn finishing_in_time(code: Code, world: World, last: State, steps: Int, max_steps: Int) {
  spec arena = Arena { code, walls: world.walls }

  require arena.reaches(start_of(code, world), last, steps),
    arena.is_finished(last),
    steps <= max_steps

  claim outcome_of(code.source, world, max_steps) == last.outcome()
  claim steps_of(code.source, world, max_steps) == steps

  program_runs(code, world, max_steps)
  if outcome_of(code.source, world, max_steps) == :out_of_steps {
    finish_comes_last(arena, start_of(code, world), last, steps, max_steps)
  } else {
    only_one_finish(
      arena,
      start_of(code, world),
      last,
      steps,
      last_state(code, world, max_steps),
      steps_of(code.source, world, max_steps),
    )
  }
}

pub proof fn taking_too_long(code: Code, world: World, state: State, steps: Int, max_steps: Int) {
  spec arena = Arena { code, walls: world.walls }

  require arena.reaches(start_of(code, world), state, steps), steps > max_steps >= 0

  claim outcome_of(code.source, world, max_steps) == :out_of_steps
  claim steps_of(code.source, world, max_steps) == max_steps

  program_runs(code, world, max_steps)
  if outcome_of(code.source, world, max_steps) != :out_of_steps {
    finish_comes_last(
      arena,
      start_of(code, world),
      last_state(code, world, max_steps),
      steps_of(code.source, world, max_steps),
      max_steps,
    )
  }
}

pub proof fn going_on_for_ever(code: Code, world: World, state: State, steps: Int, max_steps: Int) {
  spec arena = Arena { code, walls: world.walls }

  require arena.reaches(start_of(code, world), state, steps),
    arena.never_finishes(state),
    max_steps >= 0

  claim outcome_of(code.source, world, max_steps) == :out_of_steps
  claim steps_of(code.source, world, max_steps) == max_steps

  program_runs(code, world, max_steps)
  if outcome_of(code.source, world, max_steps) != :out_of_steps {
    no_finish_on_the_way(
      arena,
      start_of(code, world),
      state,
      steps,
      last_state(code, world, max_steps),
      steps_of(code.source, world, max_steps),
    )
  }
}
