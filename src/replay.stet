// Shows a learner one failure: the world, the steps that matter and the responsible line.
import printf
import ./blame { Blame }
import ./failure { Failure }
import ./interpreter { Robot, Step }
import ./picture { Frame, square_name }
import ./program { Statement }
import ./world { Squares, has, only }

// A replay has the first few steps, and those that lead up to the mistake.
const opening_steps = 3
const closing_steps = 9

// The listing shows this many lines on each side of the responsible one.
const context_lines = 12

// A world from a file has its number there.
pub fn text(source: Str, statements: [Statement], failure: Failure, number: Int? = none) -> Text {
  verdict = blame.find(statements, failure)
  world = failure.world
  lines = source.lines()
  var robot = Robot.at_start(world), trail = only(world.start), rows = ""
  _ = interpreter.follow(statements, world, verdict.step, step => {
    if step.number <= opening_steps or Int(verdict.step) - step.number < closing_steps {
      rows.add(step_row(step, robot, lines[step.line - 1], verdict))
    } else if step.number == opening_steps + 1 {
      rows.add("{"...".pad_start(step_width(verdict) + 3)}\n")
    }

    robot = step.robot
    trail |= only(robot.square)
  })

  var frames: List<Frame> = [
    Frame { title: "At the start", walls: world.walls, robot: Robot.at_start(world) },
  ]
  if verdict.step > 0 {
    frames.push(Frame { title: "After step {verdict.step}", walls: world.walls, robot, trail })
  }

  name = if number is some(place) { "world {place}," } else { "the simplest world found" }
  var sections: List<Text> = [
    "Here is {name} where it {failure.ending.outcome.words}.\n",
    "{picture.side_by_side(frames)}    {picture.legend}\n",
  ]
  if verdict.step > 0 {
    sections.push("   {"step".pad_start(step_width(verdict))}  line\n{rows}")
  }

  if verdict.line is some(line) { sections.push(listing(lines, line)) }
  sections.push("{explanation(verdict, robot)}\n")
  sections.join("\n")
}

fn step_width(verdict: Blame) -> Size { max("{verdict.step}".size, 4) }

fn marker(is_responsible: Bool) -> Str {
  if is_responsible { "=> " } else { "   " }
}

fn step_row(step: Step, before: Robot, source_line: Str, verdict: Blame) -> Text {
  result = match step.event {
    :acted(:move) => "to {square_name(step.robot.square)}"
    :acted(:turn_left | :turn_right) => "faces {step.robot.facing.name}"
    :acted(:take_token) => if has(before.tokens_left, before.square) {
      "got one"
    } else {
      "nothing here"
    }
    :crashed => "CRASH"
    :asked_if(answer) | :asked_while(answer) => if answer { "yes" } else { "no" }
    :began_round(round, _) => "round {round}"
  }

  mark = marker(step.number == verdict.step and verdict.line == step.line)
  number = "{step.number}".pad_start(step_width(verdict))
  words = program.words_of(source_line).pad_end(24)
  "{mark}{number}  {"{step.line}".pad_start(4)}  {words} {result}\n"
}

fn listing(lines: [Str], responsible: Size) -> Text {
  first = max(responsible - context_lines, 1)
  last = min(responsible + context_lines, lines.size)
  var result = if first > 1 { "    ...\n" } else { "" }
  width = max("{last}".size, 4)
  for number in first..=last {
    // A comment could hold codes that take over the mentor's terminal.
    shown = printf.replace_control_chars(lines[number - 1].replace("\t", "    "))
    row = "{marker(number == responsible)}{"{number}".pad_start(width)} | {shown}"
    result.add("{row.trim_end()}\n")
  }

  if last < lines.size { result.add("    ...\n") }
  result
}

fn explanation(verdict: Blame, robot: Robot) -> Text {
  line = verdict.line else return "The program has no commands, so the robot takes nothing."
  reason = match verdict.cause {
    :crash =>
      "the robot moves {robot.facing.name} from {square_name(robot.square)}, and hits a wall."
    :walked_off(token) =>
      "the robot walks away from the token on {square_name(token)}, and never takes it."
    :ended_early => "the program ends after this, with {tokens_on(robot.tokens_left)}."
    :endless_loop(earlier) =>
      "this loop never ends. At step {verdict.step}, everything is as it was at step {earlier}."
    :endless_later => "{still_going(verdict)} More wouldn't help, since this loop would never end."
    :too_slow => "{still_going(verdict)} It might end if it had more."
  }

  "Line {line}: {reason}"
}

fn still_going(verdict: Blame) -> Text {
  "the program is still going after {Int(verdict.step).with_noun("step")}."
}

fn tokens_on(tokens: Squares) -> Text {
  var names = List<Text>()
  for square in 0..64 {
    if has(tokens, square) { names.push(square_name(square)) }
  }

  "{if names.size == 1 { "a token" } else { "tokens" }} still on {names.join(", ")}"
}
