// Works out which line is responsible for a failure.
import ./failure { Failure }
import ./interpreter { Robot, Step, follow }
import ./marking { default_steps }
import ./program { Statement }
import ./world { Square, Squares, World, has }

pub type Cause =
  | crash
  | walked_off(token: Square)
  | ended_early
  | endless_loop(same_as_step: u32)
  | endless_later  // a loop that only comes round after the limit
  | too_slow

// `step` is the one at which the mistake shows, or else the last that was allowed. Only a program
// with no statements has no line.
pub data Blame { cause: Cause, line: Size?, step: u32 }

pub fn find(statements: [Statement], failure: Failure) -> Blame {
  (world, steps) = (failure.world, failure.ending.steps)
  match failure.ending.outcome {
    :crashed => Blame {
      cause: :crash,
      line: last_step(statements, world, steps)?.line,
      step: steps,
    }
    :left_tokens => {
      tokens_left = last_step(statements, world, steps)?.robot.tokens_left else world.tokens
      first_walk_off(statements, world, steps, tokens_left)
        else Blame { cause: :ended_early, line: statements.last()?.line, step: steps }
    }
    :out_of_steps => why_still_going(statements, world, steps)
    :collected => panic("a Failure is never a success")
  }
}

// A tight limit can stop the robot before an endless loop shows, so this looks at least as far as
// the default limit would.
fn why_still_going(statements: [Statement], world: World, steps: u32) -> Blame {
  if first_endless_loop(statements, world, max(steps, default_steps)) is some(endless) {
    if endless.step <= steps { return endless }
    return Blame { cause: :endless_later, line: endless.line, step: steps }
  }

  line = busiest_loop(statements, world, steps) else last_step(statements, world, steps)?.line
  Blame { cause: :too_slow, line, step: steps }
}

fn last_step(statements: [Statement], world: World, steps: u32) -> Step? {
  var last: Step? = none
  _ = follow(statements, world, steps, step => last = step)
  last
}

// Finds the first move away from a token that's never taken.
fn first_walk_off(
  statements: [Statement],
  world: World,
  steps: u32,
  never_taken: Squares,
) -> Blame? {
  var found: Blame? = none, previous = world.start
  _ = follow(statements, world, steps, step => {
    if found is none and step.robot.square != previous and has(never_taken, previous) {
      found = Blame { cause: :walked_off(previous), line: step.line, step: step.number }
    }

    previous = step.robot.square
  })

  found
}

// A loop usually shows long before the limit, which may be billions of steps. So this tries a short
// run first, and then ever longer ones.
pub fn first_endless_loop(statements: [Statement], world: World, max_steps: u32) -> Blame? {
  var steps = min(max_steps, 64)
  loop {
    found = endless_loop_within(statements, world, steps)
    if found is not none or steps == max_steps { return found }
    steps += min(steps, max_steps - steps)
  }
}

// A robot remembers nothing. So if a while begins two of its rounds with the robot and the tokens
// just the same, it will go on doing so for ever.
fn endless_loop_within(statements: [Statement], world: World, steps: u32) -> Blame? {
  var found: Blame? = none, rounds_by_line = Map<Size, Map<Robot, u32>>()
  _ = follow(statements, world, steps, step => {
    if found is not none { return }
    :asked_while(goes_round) = step.event else return
    edit rounds = rounds_by_line.get_or_insert(step.line, Map())
    if not goes_round {
      rounds.clear()
    } else if rounds.get(step.robot) is some(earlier) {
      found = Blame { cause: :endless_loop(earlier), line: step.line, step: step.number }
    } else {
      rounds[step.robot] = step.number
    }
  })

  found
}

// Returns the line of the loop that went round most often. A repeat's rounds all count as soon as
// it begins, so one that's under way includes those that remain.
fn busiest_loop(statements: [Statement], world: World, steps: u32) -> Size? {
  var rounds_by_line = Map<Size, Int>()
  _ = follow(statements, world, steps, step => {
    match step.event {
      :asked_while(true) => rounds_by_line.increment(step.line)
      :began_round(1, rounds) => rounds_by_line.get_or_insert(step.line, 0) += rounds
      else => {}
    }
  })

  rounds_by_line.entry_list().max_by(entry => entry.value)?.key
}
