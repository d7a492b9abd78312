import random
import ./drawings { drawn }
import ./exercise { Exercise }
import ../test/random_programs { Sample, any_count, any_patient_program, any_program }
import ./sources { statements_of }

fn blamed(source: Str, drawing: Str) -> Blame? {
  statements = statements_of(source)
  start = drawn(drawing)
  find(statements, try Failure.of(start, interpreter.run(statements, start, 100)))
}

test "a crash is the fault of its move" {
  expect blamed("move; move; move", ">o#") == Blame { cause: :crash, line: 2, step: 2 }
}

test "a token that's left is the fault of the first move away from it" {
  expect blamed("move; move; move; take", ">ooo")
    == Blame { cause: :walked_off(1), line: 2, step: 2 }
}

test "leaving a token is no fault if the robot comes back for it" {
  expect blamed("move; move; repeat 2; turn left; end; move; take", ">o.o")
    == Blame { cause: :ended_early, line: 7, step: 8 }
}

test "a token that's never passed is the fault of the last statement" {
  expect blamed("take; while not wall ahead; take; move; end", ">o#")
    == Blame { cause: :ended_early, line: 2, step: 5 }
  expect blamed("", ">o") == Blame { cause: :ended_early, line: none, step: 0 }
}

test "the loop that never ends is blamed, and not one inside or around it" {
  expect blamed("while tokens remain; while not wall ahead; move; end; end", ">o#")
    == Blame { cause: :endless_loop(5), line: 1, step: 7 }
  expect blamed("while tokens remain; move; while token here; turn left; end; end", ">o")
    == Blame { cause: :endless_loop(3), line: 3, step: 11 }
}

test "a loop that ends each time isn't called endless" {
  expect blamed("repeat 99; while wall ahead; turn right; end; turn left; end", "^o")?.cause
    == :too_slow
}

test "a loop is found on the last step that's allowed, and not after it" {
  rounds: u32 = each(62, 63, 126, 700)
  statements = program.parse("while tokens remain\nrepeat {rounds}\nend\nend")
  expect first_endless_loop(statements, drawn(">o"), rounds + 1) is none
  expect first_endless_loop(statements, drawn(">o"), rounds + 2)
    == Blame { cause: :endless_loop(1), line: 1, step: rounds + 2 }
}

test "a loop that comes round after the limit is endless if it does so within 10,000 steps" {
  (rounds, cause, line, step) = each(
    (98, Cause.endless_loop(1), 1, u32(100)),
    (99, Cause.endless_later, 1, u32(100)),
    (9998, Cause.endless_later, 1, u32(100)),
    (9999, Cause.too_slow, 2, u32(100)),
  )
  expect blamed("while tokens remain; repeat {rounds}; end; end", ">o")
    == Blame { cause, line, step }
}

test "a slow program is the fault of its busiest loop, or else of where it had got to" {
  expect blamed("repeat 2; repeat 999; end; end", ">o")
    == Blame { cause: :too_slow, line: 2, step: 100 }
  expect blamed("take;".repeat(101), ">o") == Blame { cause: :too_slow, line: 100, step: 100 }
}

test "a repeat's remaining rounds count once it has begun, and a tie goes to the first loop" {
  (source, line) = each(
    ("repeat 60; end; repeat 60; end", 1),
    ("repeat 60; end; repeat 61; end", 3),
    ("repeat 100; end; repeat 999; end", 1),
    ("repeat 99; end; repeat 999; end", 3),
    ("repeat 150; repeat 75; end; end", 1),
    ("repeat 149; repeat 75; end; end", 2),
  )
  expect blamed(source, ">o") == Blame { cause: :too_slow, line, step: 100 }
}

test "a loop that's called endless doesn't end with more steps" (seed: u64) {
  statements = any_program(seed).statements
  start = Exercise.wild.generate(seed, 0)
  failure = Failure.of(start, interpreter.run(statements, start, 100)) else return
  if find(statements, failure).cause is :endless_loop(_) | :endless_later {
    expect interpreter.run(statements, start, 20_000).outcome == :out_of_steps
  }
}

test "a repeat that's meant to go on for ever is blamed, whatever goes round inside it" (
  seed: u64,
  exercise: Exercise,
) {
  statements = program.parse("take\nrepeat 1000000\n{any_program(seed).source}\nend")
  start = exercise.generate(seed, 0)
  failure = Failure.of(start, interpreter.run(statements, start, 1000)) else panic("it can't pass")
  verdict = find(statements, failure)
  if verdict.cause == :too_slow { expect verdict.line == 2 }
}

// Returns each loop that has gone round, in the order that they first did. Its score is the rounds
// that it has begun, and for a repeat, those that are still to come.
fn loop_scores(sample: Sample, start: World, max_steps: u32) -> List<(Size, Int)> {
  var begun = Map<Size, Int>(), to_come = Map<Size, Int>()
  lines = sample.source.lines()
  _ = follow(sample.statements, start, max_steps, step => {
    if step.event is :asked_while(true) { begun.increment(step.line) }
    if lines[step.line - 1].strip_prefix("repeat ")?.to_int() is some(count) {
      begun.increment(step.line)
      left = to_come.get(step.line) else 0
      to_come[step.line] = if left == 0 { count - 1 } else { left - 1 }
    }
  })

  begun.map((line, rounds) => (line, rounds + (to_come.get(line) else 0)))
}

test "the busiest loop is the first with the most rounds, counting a repeat's that are to come" (
  seed: u64,
  exercise: Exercise,
) {
  var rng = random.stream(seed, 1)
  sample = if rng.chance(0.5) { any_program(seed) } else { any_patient_program(seed) }
  (start, max_steps) = (exercise.generate(seed, 0), any_count(edit rng, 10))
  scores = loop_scores(sample, start, max_steps)
  expect busiest_loop(sample.statements, start, max_steps)
    == scores.first_where(score => scores.all(other => other.1 <= score.1))?.0
}
