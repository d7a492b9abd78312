// Why a program's instructions do what the program means.
part of execution

// Says whether the code gets as far as `last` does, from a state that has `budget` steps left. If
// the robot isn't stopped on the way, it's at `end` with these rounds.
spec fn Arena.simulates(
  self,
  from: State,
  budget: Int,
  last: Progress,
  end: Int,
  rounds: [Int],
) -> Bool {
  opaque
  last.steps_left >= 0 and match last.stopped {
    none => @reaches(from, State { at: end, robot: last.robot, rounds }, budget - last.steps_left)
    some(:crashed) => @reaches(from, wreck(), budget - last.steps_left)
    some(:out_of_steps) => last.steps_left == 0 and @outlasts(from, budget)
    some(_) => false
  }
}

spec fn Arena.has_free_counters(self, rounds: [Int], depth: Int) -> Bool {
  rounds.size == @code.counter_widths.size
    and depth >= 0
    and every counter in depth..rounds.size { rounds[counter] == 0 }
}

proof fn simulates_nothing(arena: Arena, at: Int, now: Progress, rounds: [Int]) {
  require now.stopped is none, now.steps_left >= 0

  spec state = State { at, robot: now.robot, rounds }
  claim arena.simulates(state, now.steps_left, now, at, rounds)
}

proof fn simulates_from_earlier(
  arena: Arena,
  a: State,
  b: State,
  steps: Int,
  budget: Int,
  last: Progress,
  end: Int,
  rounds: [Int],
) {
  require arena.reaches(a, b, steps), arena.simulates(b, budget - steps, last, end, rounds)
  claim arena.simulates(a, budget, last, end, rounds)

  rest = budget - steps - last.steps_left
  if last.stopped is none {
    reaches_on(arena, a, b, State { at: end, robot: last.robot, rounds }, steps, rest)
  }

  if last.stopped == :crashed { reaches_on(arena, a, b, wreck(), steps, rest) }
  if last.stopped == :out_of_steps { outlasts_from_earlier(arena, a, b, steps, budget - steps) }
}

proof fn simulates_one_more(
  arena: Arena,
  from: State,
  budget: Int,
  last: Progress,
  end: Int,
  rounds: [Int],
) {
  require arena.simulates(arena.next(from), budget - arena.next_steps(from), last, end, rounds)
  claim arena.simulates(from, budget, last, end, rounds)

  reaches_next(arena, from)
  simulates_from_earlier(
    arena,
    from,
    arena.next(from),
    arena.next_steps(from),
    budget,
    last,
    end,
    rounds,
  )
}

proof fn simulates_stop(arena: Arena, from: State, now: Progress, end: Int, rounds: [Int]) {
  require now.steps_left == 0, arena.next_steps(from) == 1
  claim arena.simulates(from, 0, Progress { ..now, stopped: :out_of_steps }, end, rounds)

  reaches_next(arena, from)
}

proof fn simulates_in_turn(
  arena: Arena,
  from: State,
  budget: Int,
  middle: Progress,
  at: Int,
  held: [Int],
  last: Progress,
  end: Int,
  rounds: [Int],
) {
  spec halfway = State { at, robot: middle.robot, rounds: held }

  require arena.simulates(from, budget, middle, at, held)
  require if middle.stopped is none {
    arena.simulates(halfway, middle.steps_left, last, end, rounds)
  } else {
    last == middle
  }

  claim arena.simulates(from, budget, last, end, rounds)

  if middle.stopped is none {
    simulates_from_earlier(
      arena,
      from,
      halfway,
      budget - middle.steps_left,
      budget,
      last,
      end,
      rounds,
    )
  }
}

proof fn simulates_jump(
  arena: Arena,
  from: State,
  budget: Int,
  last: Progress,
  at: Int,
  to: Int,
  rounds: [Int],
) {
  require arena.simulates(from, budget, last, at, rounds),
    code.jumps(arena.code.instructions, at, to)
  claim arena.simulates(from, budget, last, to, rounds) and last.steps_left >= 0

  if last.stopped is none {
    state = State { at, robot: last.robot, rounds }
    simulates_nothing(arena, to, last, rounds)
    simulates_one_more(arena, state, last.steps_left, last, to, rounds)
  }

  simulates_in_turn(arena, from, budget, last, at, rounds, last, to, rounds)
}

// Runs a block from the statement at `first` on.
proof fn block_runs(
  arena: Arena,
  at: Int,
  statements: [Statement],
  first: Int,
  depth: Int,
  now: Progress,
  rounds: [Int],
) {
  require is_block(arena.code.instructions, at, statements, depth), 0 <= first <= statements.size
  require now.stopped is none, now.steps_left >= 0, arena.has_free_counters(rounds, depth)
  decreases (now.steps_left, 2 + statements.size - first)

  spec from = State { at: at + size_of_block(statements[..first]), robot: now.robot, rounds }
  spec last = after_block(statements[first..], arena.walls, now)
  claim arena.simulates(from, now.steps_left, last, at + size_of_block(statements), rounds)

  if first == statements.size {} else {
    statement_runs(arena, from.at, statements[first], depth, now, rounds)
    middle = after_statement(statements[first], arena.walls, now)
    between = from.at + size_of(statements[first])

    if middle.stopped is none {
      block_runs(arena, at, statements, first + 1, depth, middle, rounds)
    }

    simulates_in_turn(
      arena,
      from,
      now.steps_left,
      middle,
      between,
      rounds,
      last,
      at + size_of_block(statements),
      rounds,
    )
  }
}

proof fn statement_runs(
  arena: Arena,
  at: Int,
  statement: Statement,
  depth: Int,
  now: Progress,
  rounds: [Int],
) {
  require is_statement(arena.code.instructions, at, statement, depth)
  require now.stopped is none, now.steps_left >= 0, arena.has_free_counters(rounds, depth)
  decreases (now.steps_left, 1)

  spec from = State { at, robot: now.robot, rounds }
  spec last = after_statement(statement, arena.walls, now)
  spec end = at + size_of(statement)
  claim arena.simulates(from, now.steps_left, last, end, rounds)

  next = Progress { ..now, steps_left: now.steps_left - 1 }
  if statement.kind is :repeat_loop(count, body) {
    rounds_run(arena, at + 1, count, body, depth, now, rounds)
  } else if now.steps_left == 0 {
    simulates_stop(arena, from, now, end, rounds)
    return
  } else if statement.kind is :branch(question, if_yes, if_no) {
    if says_yes(now.robot, question, arena.walls) {
      block_runs(arena, at + 1, if_yes, 0, depth, next, rounds)
      if if_no.size > 0 {
        simulates_jump(
          arena,
          arena.next(from),
          next.steps_left,
          last,
          at + 1 + size_of_block(if_yes),
          end,
          rounds,
        )
      }
    } else {
      block_runs(arena, end - size_of_block(if_no), if_no, 0, depth, next, rounds)
    }
  } else if statement.kind is :while_loop(question, body)
      and says_yes(now.robot, question, arena.walls) {
    middle = after_block(body, arena.walls, next)
    block_runs(arena, at + 1, body, 0, depth, next, rounds)
    simulates_jump(arena, arena.next(from), next.steps_left, middle, end - 1, at, rounds)
    if middle.stopped is none { statement_runs(arena, at, statement, depth, middle, rounds) }

    simulates_in_turn(
      arena,
      arena.next(from),
      next.steps_left,
      middle,
      at,
      rounds,
      last,
      end,
      rounds,
    )
  } else if last.stopped is none {}

  simulates_one_more(arena, from, now.steps_left, last, end, rounds)
}

// Runs the last `left` rounds of a repeat, whose `next_round` is at `at`.
proof fn rounds_run(
  arena: Arena,
  at: Int,
  left: Int,
  body: [Statement],
  depth: Int,
  now: Progress,
  rounds: [Int],
) {
  spec end = at + 2 + size_of_block(body)

  require code.counts_rounds(arena.code.instructions, at, depth, end),
    code.jumps(arena.code.instructions, end - 1, at)
  require is_block(arena.code.instructions, at + 1, body, depth + 1), left >= 0, depth < rounds.size
  require now.stopped is none, now.steps_left >= 0, arena.has_free_counters(rounds, depth)
  decreases (now.steps_left, 0)

  spec from = State { at, robot: now.robot, rounds: with_rounds(rounds, depth, left) }
  spec last = after_rounds(left, body, arena.walls, now)
  claim arena.simulates(from, now.steps_left, last, end, rounds)

  unfold after_rounds(left, body, arena.walls, now)
  if left == 0 {} else if now.steps_left == 0 {
    simulates_stop(arena, from, now, end, rounds)
    return
  } else {
    next = Progress { ..now, steps_left: now.steps_left - 1 }
    fewer = with_rounds(rounds, depth, left - 1)
    middle = after_block(body, arena.walls, next)
    block_runs(arena, at + 1, body, 0, depth + 1, next, fewer)
    simulates_jump(arena, arena.next(from), next.steps_left, middle, end - 1, at, fewer)
    if middle.stopped is none { rounds_run(arena, at, left - 1, body, depth, middle, rounds) }

    simulates_in_turn(
      arena,
      arena.next(from),
      next.steps_left,
      middle,
      at,
      fewer,
      last,
      end,
      rounds,
    )
  }

  simulates_one_more(arena, from, now.steps_left, last, end, rounds)
}

pub proof fn is_well_placed_at(compiled: Code, at: Int) {
  require 0 <= at < compiled.instructions.size
  claim code.is_well_placed(compiled.instructions[at], at, compiled.depths, compiled.counter_widths)
}

// Returns the state that a robot finishes in, if it doesn't run out of steps.
spec fn last_state(compiled: Code, world: World, max_steps: Int) -> State {
  last = after_program(compiled.source, world, max_steps)
  if last.stopped is not none { return wreck() }
  State { ..start_of(compiled, world), at: size_of_block(compiled.source), robot: last.robot }
}

proof fn program_runs(compiled: Code, world: World, max_steps: Int) {
  require max_steps >= 0

  spec arena = Arena { code: compiled, walls: world.walls }
  spec start = start_of(compiled, world)
  spec finish = last_state(compiled, world, max_steps)
  spec outcome = outcome_of(compiled.source, world, max_steps)
  spec steps = steps_of(compiled.source, world, max_steps)
  claim if outcome == :out_of_steps {
    steps == max_steps and arena.outlasts(start, max_steps)
  } else {
    steps <= max_steps
      and arena.reaches(start, finish, steps)
      and arena.is_finished(finish)
      and finish.outcome() == outcome
  }

  block_runs(
    arena,
    0,
    compiled.source,
    0,
    0,
    Progress { robot: start.robot, steps_left: max_steps },
    start.rounds,
  )
}
