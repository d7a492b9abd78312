// The plain interpreter, which defines what a program does. It follows the statements in one world,
// by rows and columns.
import ./meaning { Progress, after_block, after_rounds, after_statement, is_ending }
import ./program { Action, Question, Statement }
import ./world { Direction, Square, Squares, World, has, only, side }

pub table Outcome | words: Str {
  collected       | "collected every token"
  crashed         | "crashed"
  left_tokens     | "left tokens behind"
  out_of_steps    | "ran out of steps"
}

// A step is one action, one question or one round of a repeat. A move that crashes is a step too.
pub data Ending { outcome: Outcome, steps: u32 }

pub data Robot { square: Square, facing: Direction, tokens_left: Squares }

pub type Event =
  | acted(Action)
  | crashed
  | asked_if(answer: Bool)
  | asked_while(answer: Bool)
  | began_round(round: Size, rounds: u32)  // The first round is 1.

// Steps are counted from 1, and `robot` is how the step left it.
pub data Step { number: u32, line: Size, event: Event, robot: Robot }

pub fn Robot.at_start(world: World) -> Robot {
  Robot { square: world.start, facing: world.facing, tokens_left: world.tokens }
}

pub fn run(statements: [Statement], world: World, max_steps: u32) -> Ending {
  claim is_ending(result, statements, world, max_steps)

  follow(statements, world, max_steps, _ => {})
}

// Runs a program, and passes each step to `watch`.
pub fn follow(statements: [Statement], world: World, max_steps: u32, watch: fn(Step)) -> Ending {
  claim is_ending(result, statements, world, max_steps)

  var state = Run { walls: world.walls, max_steps, robot: Robot.at_start(world), steps: 0 }
  state.block(statements, watch) catch outcome { return Ending { outcome, steps: state.steps } }
  outcome: Outcome = if state.robot.tokens_left == 0 { :collected } else { :left_tokens }
  Ending { outcome, steps: state.steps }
}

// The methods fail with an Outcome if the robot stops before the end of the program.
type Run { walls: Squares, max_steps: u32, robot: Robot, steps: u32 }
  claim @steps <= @max_steps
  claim every method { @walls == old @walls and @max_steps == old @max_steps }

spec fn Run.progress(self, stopped: Outcome?) -> Progress {
  Progress { robot: @robot, steps_left: @max_steps - @steps, stopped }
}

fn Run.block(edit self, statements: [Statement], watch: fn(Step)) {
  spec meant = after_block(statements, old @walls, (old self).progress(none))
  claim if fails outcome { meant == @progress(outcome) } else { meant == @progress(none) }

  for _at, statement in statements {
    invariant meant == after_block(statements[_at..], @walls, @progress(none))

    @statement(statement, watch)
  }
}

fn Run.statement(edit self, statement: Statement, watch: fn(Step)) {
  spec meant = after_statement(statement, old @walls, (old self).progress(none))
  claim if fails outcome { meant == @progress(outcome) } else { meant == @progress(none) }

  line = statement.line
  match statement.kind {
    :act(action) => {
      event = @act(action)
      watch(@step(line, event))
      if event == :crashed { fail Outcome.crashed }
    }
    :branch(question, if_yes, if_no) => {
      answer = @ask(question)
      watch(@step(line, :asked_if(answer)))
      if answer { @block(if_yes, watch) } else { @block(if_no, watch) }
    }
    :while_loop(question, body) => loop {
      invariant meant == after_statement(statement, @walls, @progress(none))

      proof unfold after_statement(statement, @walls, @progress(none)) 2
      answer = @ask(question)
      watch(@step(line, :asked_while(answer)))
      if not answer { break }
      @block(body, watch)
    }
    :repeat_loop(rounds, body) => for done in 0..Int(rounds) {
      invariant meant == after_rounds(rounds - done, body, @walls, @progress(none))

      proof unfold after_rounds(rounds - done, body, @walls, @progress(none)) 2
      @count_step()
      watch(@step(line, :began_round(done + 1, rounds)))
      @block(body, watch)
    }
  }
}

fn Run.act(edit self, action: Action) -> Event {
  claim fails == (old @steps == @max_steps)
  claim if fails outcome { outcome == :out_of_steps and self == old self }
  claim if succeeds {
    @steps == old @steps + 1
      and (result == :crashed) == meaning.crashes(old @robot, action, @walls)
      and @robot
        == if result == :crashed { old @robot } else { meaning.after_action(old @robot, action) }
  }

  @count_step()
  match action {
    :move => @robot.square = @open_neighbor(@robot.facing) else return :crashed
    :turn_left => @robot.facing = left_of(@robot.facing)
    :turn_right => @robot.facing = right_of(@robot.facing)
    :take_token => @robot.tokens_left &= ~only(@robot.square)
  }

  :acted(action)
}

fn Run.ask(edit self, question: Question) -> Bool {
  claim fails == (old @steps == @max_steps) and @robot == old @robot
  claim if fails outcome { outcome == :out_of_steps and self == old self }
  claim if succeeds {
    @steps == old @steps + 1 and result == meaning.says_yes(@robot, question, @walls)
  }

  @count_step()
  reading = match question.sensor {
    :wall_ahead => @open_neighbor(@robot.facing) is none
    :wall_left => @open_neighbor(left_of(@robot.facing)) is none
    :wall_right => @open_neighbor(right_of(@robot.facing)) is none
    :token_here => has(@robot.tokens_left, @robot.square)
    :tokens_remain => @robot.tokens_left != 0
  }

  reading != question.is_negated
}

fn Run.count_step(edit self) {
  if @steps == @max_steps { fail Outcome.out_of_steps }
  @steps += 1
}

fn Run.step(self, line: Size, event: Event) -> Step {
  Step { number: @steps, line, event, robot: @robot }
}

// Returns the square next to the robot, unless it's a wall or off the grid.
fn Run.open_neighbor(self, direction: Direction) -> Square? {
  claim (result is none) == meaning.is_blocked(@robot.square, direction, @walls)
  claim if result is some(next) {
    next == @robot.square + side * direction.rows + direction.columns
  }

  row = @robot.square / side + direction.rows
  column = @robot.square % side + direction.columns
  if not (0 <= row < side and 0 <= column < side) { return none }
  square = side * row + column
  if has(@walls, square) { none } else { square }
}

pub table left_of(direction: Direction) -> Direction {
  :north => :west
  :east  => :north
  :south => :east
  :west  => :south
}

pub table right_of(direction: Direction) -> Direction {
  :north => :east
  :east  => :south
  :south => :west
  :west  => :north
}
