// The right answers in examples/, and why each passes in every world of its exercise.
import ./exercise { Exercise }
import ./interpreter { Robot }
import ./marking { default_steps }
import ./meaning {
  Progress, after_action, after_block, after_statement, outcome_of, sees_wall, turned,
}
import ./program { Action, Question, Sensor, Statement }
import ./wall_following { Poses, after_try, is_trail, pose_count }
import ./world { Squares, World }

part proofs/cave_answer

const cave_source: [u8] = embed "../examples/cave.robot"

pub const cave_answer = parsed(cave_source)

fn parsed(source: [u8]) -> List<Statement> {
  program.parse(source.utf8_lossy()) catch _ { panic("an example has a mistake") }
}

pub proof fn cave_answer_passes(cave: World, max_steps: Int) {
  require Exercise.cave.is_kept_by(cave), max_steps >= default_steps
  claim outcome_of(cave_answer, cave, max_steps) == :collected

  prove is_cave_answer(cave_answer)

  following_the_wall_passes(cave_answer, cave, max_steps)
}

spec fn is_act(statement: Statement, action: Action) -> Bool { statement.kind == :act(action) }

spec fn is_while(statement: Statement, sensor: Sensor, is_negated: Bool, size: Int) -> Bool {
  statement.kind is :while_loop(question, body)
    and question == Question { sensor, is_negated }
    and body.size == size
}

spec fn body_of(statement: Statement) -> [Statement] {
  match statement.kind {
    :act(_) => []
    :branch(_, if_yes, _) => if_yes
    :while_loop(_, body) | :repeat_loop(_, body) => body
  }
}

// Returns how things stand after the statements from this one on.
spec fn after_rest(statements: [Statement], at: Int, walls: Squares, now: Progress) -> Progress {
  require 0 <= at <= statements.size

  after_block(statements[at..], walls, now)
}

proof fn next_statement(statements: [Statement], at: Int, walls: Squares, now: Progress) {
  require 0 <= at < statements.size, now.stopped is none

  spec next = after_statement(statements[at], walls, now)
  claim after_rest(statements, at, walls, now) == after_rest(statements, at + 1, walls, next)
  claim at > 0 or after_block(statements, walls, now) == after_rest(statements, 1, walls, next)
  claim at + 1 < statements.size or after_rest(statements, at, walls, now) == next

  meaning.first_statement(statements[at..], walls, now)
  prove statements[at..][1..] == statements[at + 1..] and statements[0..] == statements
  unfold after_block(statements[at + 1..], walls, next)
}

spec fn spent(now: Progress, steps: Int, robot: Robot) -> Progress {
  Progress { robot, steps_left: now.steps_left - steps }
}

// Returns how things stand after an action that's known not to crash.
spec fn acts(
  statements: [Statement],
  at: Int,
  action: Action,
  walls: Squares,
  now: Progress,
) -> Progress {
  require 0 <= at < statements.size, is_act(statements[at], action)
  require now.stopped is none, now.steps_left > 0, not meaning.crashes(now.robot, action, walls)
  claim result == spent(now, 1, after_action(now.robot, action))
  claim after_rest(statements, at, walls, now) == after_rest(statements, at + 1, walls, result)
  claim at > 0 or after_block(statements, walls, now) == after_rest(statements, 1, walls, result)
  claim at + 1 < statements.size or after_rest(statements, at, walls, now) == result

  proof next_statement(statements, at, walls, now)
  proof unfold after_statement(statements[at], walls, now)

  after_statement(statements[at], walls, now)
}

spec fn has_collected(last: Progress) -> Bool {
  last.stopped is none and last.robot.tokens_left == 0
}
