// How a program's instructions are laid out. The module execution shows that they do what it means.
part of code

pub spec fn size_of_block(statements: [Statement]) -> Int {
  claim result >= 0

  statements.sum(statement => size_of(statement))
}

pub spec fn size_of(statement: Statement) -> Int {
  opaque

  claim result >= 1

  match statement.kind {
    :act(_) => 1
    :branch(_, if_yes, if_no) =>
      1 + size_of_block(if_yes) + Int(if_no.size > 0) + size_of_block(if_no)
    :while_loop(_, body) => 2 + size_of_block(body)
    :repeat_loop(_, body) => 3 + size_of_block(body)
  }
}

pub spec fn is_program(code: [Instruction], statements: [Statement]) -> Bool {
  is_block(code, 0, statements, 0) and code.get(size_of_block(statements)) == :halt
}

// Says whether the instructions from `at` on are those of these statements, inside `depth` repeats.
pub spec fn is_block(code: [Instruction], at: Int, statements: [Statement], depth: Int) -> Bool {
  opaque
  every i in 0..statements.size {
    is_statement(code, at + size_of_block(statements[..i]), statements[i], depth)
  }
}

pub spec fn is_statement(code: [Instruction], at: Int, statement: Statement, depth: Int) -> Bool {
  opaque
  end = at + size_of(statement)
  match statement.kind {
    :act(action) => code.get(at) == :act(action)
    :branch(question, if_yes, if_no) => asks(code, at, question, end - size_of_block(if_no))
      and is_block(code, at + 1, if_yes, depth)
      and (if_no.size == 0 or jumps(code, at + 1 + size_of_block(if_yes), end))
      and is_block(code, end - size_of_block(if_no), if_no, depth)
    :while_loop(question, body) => asks(code, at, question, end)
      and is_block(code, at + 1, body, depth)
      and jumps(code, end - 1, at)
    :repeat_loop(rounds, body) => (code.get(at) is some(:set_rounds(counter, count))
        and counter == depth
        and count == rounds)
      and counts_rounds(code, at + 1, depth, end)
      and is_block(code, at + 2, body, depth + 1)
      and jumps(code, end - 1, at + 1)
  }
}

pub spec fn asks(code: [Instruction], at: Int, question: Question, exit: Int) -> Bool {
  code.get(at) is some(:ask(asked, target)) and asked == question and target == exit
}

pub spec fn jumps(code: [Instruction], at: Int, to: Int) -> Bool {
  code.get(at) is some(:jump(target)) and target == to
}

pub spec fn counts_rounds(code: [Instruction], at: Int, counter: Int, exit: Int) -> Bool {
  code.get(at) is some(:next_round(used, target)) and used == counter and target == exit
}

// Each repeat has the counter for its depth, which is wide enough, and is only left by its exit.
pub spec fn is_well_formed(code: [Instruction], depths: [Int], widths: [Size]) -> Bool {
  opaque
  depths.get(0) == 0 and every at in 0..code.size { is_well_placed(code[at], at, depths, widths) }
}

pub spec fn is_well_placed(
  instruction: Instruction,
  at: Int,
  depths: [Int],
  widths: [Size],
) -> Bool {
  0 <= at < depths.size - 1 and match instruction {
    :act(_) => depths[at + 1] == depths[at]
    :ask(_, exit) =>
      depths[at + 1] == depths[at] and exit < depths.size and depths[exit] == depths[at]
    :set_rounds(counter, rounds) => depths[at] == counter
      and depths[at + 1] == counter + 1
      and counter < widths.size
      and rounds.bit_width() <= widths[counter]
    :next_round(counter, exit) => depths[at] == counter + 1
      and depths[at + 1] == counter + 1
      and counter < widths.size
      and exit < depths.size
      and depths[exit] == counter
    :jump(to) => to < depths.size and depths[to] == depths[at]
    :halt => true
  }
}

pub spec fn has_token_flags(code: [Instruction], asks_at_all: Bool, steers: Bool) -> Bool {
  every at in 0..code.size { fits_token_flags(code, at, asks_at_all, steers) }
}

pub spec fn fits_token_flags(
  code: [Instruction],
  at: Int,
  asks_at_all: Bool,
  steers: Bool,
) -> Bool {
  some(:ask(question, exit)) = code.get(at) else return true
  only_takes = not question.is_negated and exit == at + 2 and code.get(at + 1) == :act(:take_token)
  match question.sensor {
    :token_here => asks_at_all and (steers or only_takes)
    :tokens_remain => asks_at_all
    else => true
  }
}

spec fn Draft.is_at_depth(self, depth: Int) -> Bool {
  @depths.size == @instructions.size + 1
    and @depths[@instructions.size] == depth
    and depth <= @counter_widths.size
    and every width in @counter_widths { width <= 32 }
}

// Says whether this is an earlier draft with that many more instructions, which are well placed.
spec fn Draft.adds_to(self, earlier: Draft, count: Int, depth: Int) -> Bool {
  start = earlier.instructions.size
  @is_at_depth(depth)
    and earlier.is_at_depth(depth)
    and count >= 0
    and @instructions.size == start + count
    and @counter_widths.size >= earlier.counter_widths.size
    and (every at in 0..start { @instructions[at] == earlier.instructions[at] })
    and (every at in 0..start + 1 { @depths[at] == earlier.depths[at] })
    and (every i in 0..earlier.counter_widths.size {
      @counter_widths[i] >= earlier.counter_widths[i]
    })
    and (every at in start..@instructions.size {
      is_well_placed(@instructions[at], at, @depths, @counter_widths)
    })
}

proof fn one_more_statement(
  first: Draft,
  before: Draft,
  after: Draft,
  statements: [Statement],
  depth: Int,
) {
  spec last = statements.size - 1

  require last >= 0, before.adds_to(first, size_of_block(statements[..last]), depth)
  require after.adds_to(before, size_of(statements[last]), depth)
  require is_block(before.instructions, first.instructions.size, statements[..last], depth)
  require is_statement(after.instructions, before.instructions.size, statements[last], depth)

  claim after.adds_to(first, size_of_block(statements), depth)
  claim is_block(after.instructions, first.instructions.size, statements, depth)

  start = first.instructions.size
  same_block(before.instructions, after.instructions, start, statements[..last], depth)
}

proof fn finished_draft(body: [Instruction], draft: Draft, statements: [Statement]) {
  require is_block(body, 0, statements, 0), body.size == size_of_block(statements)
  require draft.instructions == body + [:halt]
  claim is_program(draft.instructions, statements)

  same_block(body, draft.instructions, 0, statements, 0)
}

spec fn are_same_between(a: [Instruction], b: [Instruction], from: Int, to: Int) -> Bool {
  every at in from..to { a.get(at) == b.get(at) }
}

// A block doesn't depend on the instructions around it.
proof fn same_block(
  a: [Instruction],
  b: [Instruction],
  at: Int,
  statements: [Statement],
  depth: Int,
) {
  require is_block(a, at, statements, depth),
    are_same_between(a, b, at, at + size_of_block(statements))
  decreases 2 * size_of_block(statements) + 1
  claim is_block(b, at, statements, depth)

  prove every i in 0..statements.size {
    is_statement(b, at + size_of_block(statements[..i]), statements[i], depth)
  } by {
    same_statement(a, b, at + size_of_block(statements[..i]), statements[i], depth)
  }
}

proof fn same_statement(
  a: [Instruction],
  b: [Instruction],
  at: Int,
  statement: Statement,
  depth: Int,
) {
  require is_statement(a, at, statement, depth), are_same_between(a, b, at, at + size_of(statement))
  decreases 2 * size_of(statement)
  claim is_statement(b, at, statement, depth)
}
