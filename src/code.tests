import ./sources { statements_of }

fn compiled(source: Str) -> Code { compile(statements_of(source)) }

const wall_ahead = Question { sensor: :wall_ahead }

test "an if only jumps over an else that's there" {
  expect compiled("if wall ahead; move; end").instructions
    == [:ask(wall_ahead, 2), :act(:move), :halt]
  expect compiled("if wall ahead; else; move; end").instructions
    == [:ask(wall_ahead, 2), :jump(3), :act(:move), :halt]
}

test "a loop jumps back to its test" {
  expect compiled("while wall ahead; end").instructions == [:ask(wall_ahead, 2), :jump(0), :halt]
  expect compiled("repeat 3; end").instructions
    == [:set_rounds(0, 3), :next_round(0, 3), :jump(1), :halt]
}

test "repeats share a counter unless they're nested" {
  expect compiled("repeat 8; end; repeat 2; end").counter_widths == [4]
  expect compiled("repeat 2; if wall left; repeat 7; end; end; end").counter_widths == [2, 3]
}

test "a program only steers by a token if it does more than take it" {
  expect not compiled("while tokens remain; if token here; take; end; end").steers_by_token_here
  source =
    each("if token here; take; move", "if token here; take; else; move", "if token here; move")
  expect compiled("{source}; end").steers_by_token_here
}
