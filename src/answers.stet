// The right answers in examples/, and why each passes in every world of its exercise.
import ./exercise { Exercise }
import ./interpreter { Outcome, Robot }
import ./marking { Marks, Settings, default_steps }
import ./meaning {
  Progress, after_action, after_block, after_statement, outcome_of, sees_wall, square_ahead,
}
import ./program { Action, Question, Sensor, Statement }
import ./wall_following { Poses, is_trail, pose_count }
import ./world { Direction, Squares, World, is_in, only, shifted, side, straight_ahead }

part proofs/corridor_answer, proofs/room_answer, proofs/cave_answer

pub const corridor_source: [u8] = embed "../examples/corridor.robot"
pub const room_source: [u8] = embed "../examples/room.robot"
pub const cave_source: [u8] = embed "../examples/cave.robot"

pub const corridor_answer = parsed(corridor_source)
pub const room_answer = parsed(room_source)
pub const cave_answer = parsed(cave_source)

fn parsed(source: [u8]) -> List<Statement> {
  program.parse(source.utf8_lossy()) catch _ { panic("an example has a mistake") }
}

spec fn is_right_answer(statements: [Statement], exercise: Exercise) -> Bool {
  match exercise {
    :corridor => statements == corridor_answer
    :room => statements == room_answer
    :cave => statements == cave_answer
    :wild => false
  }
}

pub proof fn right_answers_collect_every_token(
  statements: [Statement],
  exercise: Exercise,
  world: World,
  max_steps: Int,
) {
  require is_right_answer(statements, exercise),
    exercise.is_kept_by(world),
    max_steps >= default_steps
  claim outcome_of(statements, world, max_steps) == :collected

  match exercise {
    :corridor => walking_on_passes(corridor_answer, world, max_steps)
    :room => sweeping_passes(room_answer, world, max_steps)
    :cave => following_the_wall_passes(cave_answer, world, max_steps)
    :wild => {}
  }
}

// `mark` claims that its marks are right, whatever the seed and the number of worlds.
pub proof fn right_answers_always_pass(marks: Marks, statements: [Statement], settings: Settings) {
  require is_right_answer(statements, settings.exercise), settings.max_steps >= default_steps
  require marks.are_right(statements, settings)
  claim every way: Outcome { way == :collected or marks.count(way) == 0 }

  prove every world in marks.worlds {
    outcome_of(statements, world, settings.max_steps) == :collected
  } by {
    right_answers_collect_every_token(statements, settings.exercise, world, settings.max_steps)
  }
}

spec fn is_act(statement: Statement, action: Action) -> Bool { statement.kind == :act(action) }

spec fn is_while(statement: Statement, sensor: Sensor, is_negated: Bool, size: Int) -> Bool {
  statement.kind is :while_loop(question, body)
    and question == Question { sensor, is_negated }
    and body.size == size
}

spec fn body_of(statement: Statement) -> [Statement] {
  match statement.kind {
    :act(_) => []
    :branch(_, if_yes, _) => if_yes
    :while_loop(_, body) | :repeat_loop(_, body) => body
  }
}

// Returns how things stand after the statements from this one on.
spec fn after_rest(statements: [Statement], at: Int, walls: Squares, now: Progress) -> Progress {
  require 0 <= at <= statements.size

  after_block(statements[at..], walls, now)
}

proof fn next_statement(statements: [Statement], at: Int, walls: Squares, now: Progress) {
  require 0 <= at < statements.size, now.stopped is none

  spec next = after_statement(statements[at], walls, now)
  claim after_rest(statements, at, walls, now) == after_rest(statements, at + 1, walls, next)
  claim at > 0 or after_block(statements, walls, now) == after_rest(statements, 1, walls, next)
  claim at + 1 < statements.size or after_rest(statements, at, walls, now) == next
}

spec fn spent(now: Progress, steps: Int, robot: Robot) -> Progress {
  Progress { robot, steps_left: now.steps_left - steps }
}

// Returns how things stand after an action that's known not to crash.
spec fn acts(
  statements: [Statement],
  at: Int,
  action: Action,
  walls: Squares,
  now: Progress,
) -> Progress {
  require 0 <= at < statements.size, is_act(statements[at], action)
  require now.stopped is none, now.steps_left > 0, not meaning.crashes(now.robot, action, walls)
  claim result == spent(now, 1, after_action(now.robot, action))
  claim after_rest(statements, at, walls, now) == after_rest(statements, at + 1, walls, result)
  claim at > 0 or after_block(statements, walls, now) == after_rest(statements, 1, walls, result)
  claim at + 1 < statements.size or after_rest(statements, at, walls, now) == result

  proof next_statement(statements, at, walls, now)
  proof unfold after_statement(statements[at], walls, now)

  after_statement(statements[at], walls, now)
}

spec fn has_collected(last: Progress) -> Bool {
  last.stopped is none and last.robot.tokens_left == 0
}

proof fn takes_one(robot: Robot) {
  claim every square in 0..64 {
    is_in(after_action(robot, :take_token).tokens_left, square)
      == (is_in(robot.tokens_left, square) and square != robot.square)
  }
}
