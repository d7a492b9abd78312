// Why more steps make no difference to a program that didn't run out of them.
import ./interpreter { Ending }
import ./meaning { Progress, after_block, after_rounds, after_statement, is_ending }
import ./program { Statement }
import ./world { Squares, World }

pub proof fn higher_limits_end_alike(
  ending: Ending,
  statements: [Statement],
  world: World,
  low: Int,
  high: Int,
) {
  require is_ending(ending, statements, world, low), ending.outcome != :out_of_steps, low <= high
  claim is_ending(ending, statements, world, high)

  start = Progress { robot: interpreter.Robot.at_start(world), steps_left: low }
  block_is_alike(statements, world.walls, start, high - low)
}

spec fn with_more(now: Progress, more: Int) -> Progress {
  Progress { ..now, steps_left: now.steps_left + more }
}

// Says whether the extra steps are just left over, unless the robot ran out without them.
spec fn are_alike(without: Progress, given_more: Progress, more: Int) -> Bool {
  without.stopped == :out_of_steps or given_more == with_more(without, more)
}

proof fn block_is_alike(statements: [Statement], walls: Squares, now: Progress, more: Int) {
  require more >= 0
  decreases (max(now.steps_left, 0), 2 + statements.size)
  claim are_alike(
    after_block(statements, walls, now),
    after_block(statements, walls, with_more(now, more)),
    more,
  )

  if statements.size > 0 and now.stopped is none {
    next = after_statement(statements[0], walls, now)
    statement_is_alike(statements[0], walls, now, more)
    block_is_alike(statements[1..], walls, next, more)
  }
}

proof fn statement_is_alike(statement: Statement, walls: Squares, now: Progress, more: Int) {
  require more >= 0
  decreases (max(now.steps_left, 0), 1)
  claim are_alike(
    after_statement(statement, walls, now),
    after_statement(statement, walls, with_more(now, more)),
    more,
  )

  next = Progress { ..now, steps_left: now.steps_left - 1 }
  match statement.kind {
    :act(_) => {}
    :branch(_, if_yes, if_no) => if now.steps_left > 0 {
      block_is_alike(if_yes, walls, next, more)
      block_is_alike(if_no, walls, next, more)
    }
    :while_loop(_, body) => if now.steps_left > 0 {
      block_is_alike(body, walls, next, more)
      statement_is_alike(statement, walls, after_block(body, walls, next), more)
      unfold after_statement(statement, walls, after_block(body, walls, next))
    }
    :repeat_loop(rounds, body) => rounds_are_alike(rounds, body, walls, now, more)
  }
}

proof fn rounds_are_alike(
  rounds: Int,
  body: [Statement],
  walls: Squares,
  now: Progress,
  more: Int,
) {
  require more >= 0
  decreases (max(now.steps_left, 0), 0)
  claim are_alike(
    after_rounds(rounds, body, walls, now),
    after_rounds(rounds, body, walls, with_more(now, more)),
    more,
  )

  if rounds > 0 and now.steps_left > 0 {
    next = Progress { ..now, steps_left: now.steps_left - 1 }
    block_is_alike(body, walls, next, more)
    rounds_are_alike(rounds - 1, body, walls, after_block(body, walls, next), more)
  }
}
