import ./drawings { drawn }
import ./sources { statements_of }

fn ending(source: Str, drawing: Str, max_steps: u32 = 100) -> (Outcome, u32) {
  result = run(statements_of(source), drawn(drawing), max_steps)
  (result.outcome, result.steps)
}

test "a program has to end with every token taken" {
  expect ending("move; take", ">o") == (:collected, 2)
  expect ending("move", ">o") == (:left_tokens, 1)
  expect ending("", ">o") == (:left_tokens, 0)
  expect ending("take; move; take; take", ">oo") == (:left_tokens, 4)
}

test "walls and all four edges crash the robot, even after the last token" {
  expect ending("move; take; move; move", ">o#") == (:crashed, 3)
  expect ending("move", each("^", "/<", ".......>", "///////v")) == (:crashed, 1)
}

test "left and right are the robot's own" {
  expect ending("turn left; move; take", each("/o^", ".o/.>", "/.vo", "/.</.o")) == (:collected, 3)
  expect ending("turn right; move; take", each("/.^o", "/.>/.o", "/ov", ".o/.<")) == (:collected, 3)
}

test "each sensor looks in its own place" {
  (question, yes, no) = each(
    ("wall ahead", "/.>#", ".#/#>/.#"),
    ("wall left", ".#/.>", "/#>#/.#"),
    ("wall right", "/.>/.#", ".#/#>#"),
    ("wall left", ">", "v"),
    ("tokens remain", ">.o", ">"),
  )
  expect ending("if {question}; take; end", yes).1 == 2
  expect ending("if {question}; take; end", no).1 == 1
  expect ending("if not {question}; take; end", yes).1 == 1
  expect ending("if not {question}; take; end", no).1 == 2
}

test "a token that's been taken is no longer there" {
  expect ending("move; while token here; take; end", ">oo") == (:left_tokens, 4)
}

test "questions and rounds are steps, but else and end aren't" {
  expect ending("if wall ahead; take; else; move; take; end", ">o") == (:collected, 3)
  expect ending("while tokens remain; move; take; end", ">.o") == (:collected, 7)
  expect ending("repeat 2; repeat 3; move; end; end; take", ">.....o") == (:collected, 15)
  expect ending("repeat 0; move; end", ">#") == (:collected, 0)
}

test "the last step that's allowed counts in full" {
  expect ending("move; take", ">o", max_steps: 2) == (:collected, 2)
  expect ending("move; move", ">o", max_steps: 2) == (:left_tokens, 2)
  expect ending("move; move", ">o#", max_steps: 2) == (:crashed, 2)
  expect ending("move; move", ">o#", max_steps: 1) == (:out_of_steps, 1)
}

test "empty loops run out of steps" {
  expect ending(each("while wall left; end", "repeat 4294967295; end"), ">") == (:out_of_steps, 100)
}

test "a watcher sees each step once" {
  source = "repeat 2\nif wall ahead\nend\nwhile token here\nend\nmove\nend"
  var seen = List<(u32, Size, Event, Square)>()
  _ = follow(program.parse(source), drawn(">.#"), 100, step => {
    seen.push((step.number, step.line, step.event, step.robot.square))
  })

  expect seen == [
    (1, 1, :began_round(1, 2), 0),
    (2, 2, :asked_if(false), 0),
    (3, 4, :asked_while(false), 0),
    (4, 6, :acted(:move), 1),
    (5, 1, :began_round(2, 2), 1),
    (6, 2, :asked_if(true), 1),
    (7, 4, :asked_while(false), 1),
    (8, 6, :crashed, 1),
  ]
}
