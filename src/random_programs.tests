// Makes up programs for tests.
import random
import ./program { Action, Question, Sensor, Statement }

pub data Sample { source: Text, statements: List<Statement> }

// Returns a program's text, with the statements that it stands for.
pub fn any_program(seed: u64) -> Sample {
  var writer = Writer { rng: random.new(seed) }
  statements = writer.block(4)
  Sample { source: writer.lines.join("\n"), statements }
}

type Writer { rng: random.Rng, lines: List<Text> = [] }

fn Writer.block(edit self, depth: Int) -> List<Statement> {
  var statements = List<Statement>()
  for _ in 0..@rng.below(depth + 4) { statements.push(@statement(depth)) }
  statements
}

fn Writer.statement(edit self, depth: Int) -> Statement {
  line = @lines.size + 1
  choice = @rng.below(if depth > 0 { 10 } else { 6 })
  if choice < 4 { return @action(Action.all[choice]) }

  // Without many of these, nearly every program would crash at once.
  if choice < 6 {
    @lines.push("if not wall ahead")
    step = @action(:move)
    @lines.push("end")
    is_clear = Question { sensor: :wall_ahead, is_negated: true }
    return Statement { line, kind: :branch(is_clear, [step], []) }
  }

  kind: program.Kind = if choice == 6 {
    :while_loop(@question("while"), @block(depth - 1))
  } else if choice == 7 {
    rounds = u32(@rng.below(if @rng.chance(0.25) { 40 } else { 6 }))
    @lines.push("repeat {rounds}")
    :repeat_loop(rounds, @block(depth - 1))
  } else {
    question = @question("if")
    if_yes = @block(depth - 1)
    if choice == 9 { @lines.push("else") }
    :branch(question, if_yes, if choice == 9 { @block(depth - 1) } else { [] })
  }

  @lines.push("end")
  Statement { line, kind }
}

fn Writer.action(edit self, action: Action) -> Statement {
  @lines.push(action.words)
  Statement { line: @lines.size, kind: :act(action) }
}

fn Writer.question(edit self, keyword: Str) -> Question {
  sensor = Sensor.all[@rng.below(Sensor.all.size)]
  is_negated = @rng.chance(0.5)
  @lines.push("{keyword} {if is_negated { "not " } else { "" }}{sensor.words}")
  Question { sensor, is_negated }
}
