// Makes up programs for tests.
import random
import /src/program { Action, Question, Sensor, Statement }

pub data Sample { source: Text, statements: List<Statement> }

// Returns a program's text, with the statements that it stands for.
pub fn any_program(seed: u64) -> Sample {
  var writer = Writer { rng: random.new(seed) }
  statements = writer.block(4)
  Sample { source: writer.lines.join("\n"), statements }
}

// Returns one that tends to run for longer. It seldom crashes, its repeats go up to the largest
// count, and it may have hundreds of lines.
pub fn any_patient_program(seed: u64) -> Sample {
  var writer = Writer { rng: random.new(seed), is_patient: true }, statements = List<Statement>()
  for _ in 0..1 << writer.rng.below(4) { statements.append(writer.block(writer.rng.between(1, 4))) }
  Sample { source: writer.lines.join("\n"), statements }
}

// Returns a number of up to that many bits. It's often next to a power of two, where a carry or a
// borrow goes furthest.
pub fn any_count(edit rng: random.Rng, max_width: Int) -> u32 {
  power = 1 << rng.between(1, max_width)
  count = if rng.chance(0.5) { rng.below(power) } else { power + rng.between(-1, 1) }
  u32.of(count) else u32.max_value()
}

type Writer { rng: random.Rng, is_patient: Bool = false, lines: List<Text> = [] }

fn Writer.block(edit self, depth: Int) -> List<Statement> {
  var statements = List<Statement>()
  for _ in 0..@rng.below(depth + 4) { statements.push(@statement(depth)) }
  statements
}

fn Writer.statement(edit self, depth: Int) -> Statement {
  line = @lines.size + 1
  choice = @rng.below(if depth > 0 { 10 } else { 6 })
  looks_first = @is_patient and choice == Int(Action.move) and @rng.chance(0.9)
  if choice < 4 and not looks_first { return @action(Action.all[choice]) }

  // Without many of these, nearly every program would crash at once.
  if choice < 6 {
    @lines.push("if not wall ahead")
    step = @action(:move)
    @lines.push("end")
    is_clear = Question { sensor: :wall_ahead, is_negated: true }
    return Statement { line, kind: :branch(is_clear, [step], []) }
  }

  kind: program.Kind = if choice == 6 {
    :while_loop(@question("while"), @block(depth - 1))
  } else if choice == 7 {
    rounds = @rounds()
    @lines.push("repeat {rounds}")
    :repeat_loop(rounds, @block(depth - 1))
  } else {
    question = @question("if")
    if_yes = @block(depth - 1)
    if choice == 9 { @lines.push("else") }
    :branch(question, if_yes, if choice == 9 { @block(depth - 1) } else { [] })
  }

  @lines.push("end")
  Statement { line, kind }
}

fn Writer.rounds(edit self) -> u32 {
  if @is_patient and @rng.chance(0.5) {
    max_width = if @rng.chance(0.2) { 32 } else { 12 }
    return any_count(edit @rng, max_width)
  }

  u32(@rng.below(if @rng.chance(0.25) { 40 } else { 6 }))
}

fn Writer.action(edit self, action: Action) -> Statement {
  @lines.push(action.words)
  Statement { line: @lines.size, kind: :act(action) }
}

fn Writer.question(edit self, keyword: Str) -> Question {
  sensor = Sensor.all[@rng.below(Sensor.all.size)]
  is_negated = @rng.chance(0.5)
  @lines.push("{keyword} {if is_negated { "not " } else { "" }}{sensor.words}")
  Question { sensor, is_negated }
}
