// What a program means, in the words of README.md. The plain interpreter and the lanes are both
// proved to agree with `is_ending`, which is never built.
import ./interpreter { Ending, Outcome, Robot }
import ./program { Action, Question, Statement }
import ./world { Direction, Squares, World, is_in, only, side }

// Says whether this is how the program ends in this world.
pub spec fn is_ending(
  ending: Ending,
  statements: [Statement],
  world: World,
  max_steps: Int,
) -> Bool {
  ending.outcome == outcome_of(statements, world, max_steps)
    and ending.steps == steps_of(statements, world, max_steps)
}

pub spec fn outcome_of(statements: [Statement], world: World, max_steps: Int) -> Outcome {
  opaque
  last = after_program(statements, world, max_steps)
  last.stopped else outcome_at_end(last.robot)
}

pub spec fn steps_of(statements: [Statement], world: World, max_steps: Int) -> Int {
  opaque
  max_steps - after_program(statements, world, max_steps).steps_left
}

pub spec fn after_program(statements: [Statement], world: World, max_steps: Int) -> Progress {
  after_block(statements, world.walls, Progress {
    robot: Robot.at_start(world),
    steps_left: max_steps,
  })
}

pub spec fn outcome_at_end(robot: Robot) -> Outcome {
  if robot.tokens_left == 0 { :collected } else { :left_tokens }
}

// A robot is stopped early by a crash, or by needing a step that it hasn't got.
pub spec data Progress { robot: Robot, steps_left: Int, stopped: Outcome? = none }

pub spec fn after_block(statements: [Statement], walls: Squares, now: Progress) -> Progress {
  opaque

  decreases (max(now.steps_left, 0), 2 + statements.size)
  claim result.steps_left <= now.steps_left

  if statements.size == 0 or now.stopped is not none { return now }
  after_block(statements[1..], walls, after_statement(statements[0], walls, now))
}

pub spec fn after_statement(statement: Statement, walls: Squares, now: Progress) -> Progress {
  opaque

  decreases (max(now.steps_left, 0), 1)
  claim result.steps_left <= now.steps_left

  if now.stopped is not none { return now }
  if statement.kind is :repeat_loop(rounds, body) { return after_rounds(rounds, body, walls, now) }
  if now.steps_left <= 0 { return Progress { ..now, stopped: :out_of_steps } }

  next = Progress { ..now, steps_left: now.steps_left - 1 }
  match statement.kind {
    :act(action) => if crashes(now.robot, action, walls) {
      Progress { ..next, stopped: :crashed }
    } else {
      Progress { ..next, robot: after_action(now.robot, action) }
    }
    :branch(question, if_yes, if_no) => if says_yes(now.robot, question, walls) {
      after_block(if_yes, walls, next)
    } else {
      after_block(if_no, walls, next)
    }
    :while_loop(question, body) => if says_yes(now.robot, question, walls) {
      after_statement(statement, walls, after_block(body, walls, next))
    } else {
      next
    }
    :repeat_loop(_, _) => never
  }
}

pub spec fn after_rounds(
  rounds: Int,
  body: [Statement],
  walls: Squares,
  now: Progress,
) -> Progress {
  opaque

  decreases (max(now.steps_left, 0), 0)
  claim result.steps_left <= now.steps_left

  if rounds <= 0 or now.stopped is not none { return now }
  if now.steps_left <= 0 { return Progress { ..now, stopped: :out_of_steps } }

  next = Progress { ..now, steps_left: now.steps_left - 1 }
  after_rounds(rounds - 1, body, walls, after_block(body, walls, next))
}

pub spec fn crashes(robot: Robot, action: Action, walls: Squares) -> Bool {
  action == :move and sees_wall(robot, 0, walls)
}

pub spec fn after_action(robot: Robot, action: Action) -> Robot {
  match action {
    :move => Robot { ..robot, square: square_ahead(robot) }
    :turn_left => turned(robot, 3)
    :turn_right => turned(robot, 1)
    :take_token => Robot { ..robot, tokens_left: robot.tokens_left & ~only(robot.square) }
  }
}

pub spec fn says_yes(robot: Robot, question: Question, walls: Squares) -> Bool {
  question.is_negated != match question.sensor {
    :wall_ahead => sees_wall(robot, 0, walls)
    :wall_right => sees_wall(robot, 1, walls)
    :wall_left => sees_wall(robot, 3, walls)
    :token_here => is_in(robot.tokens_left, robot.square)
    :tokens_remain => robot.tokens_left != 0
  }
}

// Returns the robot after that many quarter turns to the right.
pub spec fn turned(robot: Robot, turns: Int) -> Robot {
  claim Int(result.facing) == (Int(robot.facing) + turns).floor_mod(4)

  Robot { ..robot, facing: Direction.all[(Int(robot.facing) + turns).floor_mod(4)] }
}

// Says whether the robot would face a wall or the edge, after that many quarter turns to the right.
pub spec fn sees_wall(robot: Robot, turns: Int, walls: Squares) -> Bool {
  is_blocked(robot.square, turned(robot, turns).facing, walls)
}

pub spec fn is_blocked(square: Int, way: Direction, walls: Squares) -> Bool {
  opaque
  (row, column) = (square / side + way.rows, square % side + way.columns)
  not (0 <= row < side and 0 <= column < side) or is_in(walls, side * row + column)
}

// This only matters if the way isn't blocked.
pub spec fn square_ahead(robot: Robot) -> Int {
  (robot.square + side * robot.facing.rows + robot.facing.columns).floor_mod(side * side)
}
