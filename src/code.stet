// Flattens a program into instructions, so that a robot's place in it is just a number.
import ./program { Action, Question, Statement }

part proofs/compiling

// An instruction goes on to the next one, unless it jumps. Each `exit` is further on in the code.
pub type Instruction =
  | act(Action)
  | ask(Question, exit: Size)  // jumps if the answer is no
  | set_rounds(counter: Size, rounds: u32)
  | next_round(counter: Size, exit: Size)  // jumps if no rounds are left
  | jump(to: Size)
  | halt

// Repeats need separate counters only if one is inside the other. A counter's width is in bits.
pub type Code {
  pub readonly instructions: List<Instruction>,
  pub readonly counter_widths: List<Size>,
  pub readonly steers_by_token_here: Bool,
  pub readonly asks_about_tokens: Bool,
  pub readonly source: ProofOnly<List<Statement>>,
  pub readonly depths: ProofOnly<List<Int>>,  // how many repeats are running at each instruction
}
  claim is_program(@instructions, @source)
  claim is_well_formed(@instructions, @depths, @counter_widths)
  claim every width in @counter_widths { width <= 32 }
  claim has_token_flags(@instructions, @asks_about_tokens, @steers_by_token_here)

pub fn compile(statements: [Statement]) -> Code {
  claim result.source == statements

  var draft = Draft {}
  draft.add_block(statements, 0)
  spec body = draft.instructions
  draft.push(:halt, 0)
  proof finished_draft(body, draft, statements)

  Draft { instructions, counter_widths, depths } = take draft
  var asks_about_tokens = false, steers_by_token_here = false
  for at, instruction in instructions {
    invariant every done in 0..at {
      fits_token_flags(instructions, done, asks_about_tokens, steers_by_token_here)
    }

    :ask(question, exit) = instruction else continue
    if question.sensor is :token_here | :tokens_remain { asks_about_tokens = true }

    // Many learners look before they take, which only makes a difference to the steps.
    only_takes =
      not question.is_negated and exit == at + 2 and instructions[at + 1] == :act(:take_token)
    if question.sensor == :token_here and not only_takes { steers_by_token_here = true }
  }

  Code {
    instructions,
    counter_widths,
    steers_by_token_here,
    asks_about_tokens,
    source: proof_only(statements),
    depths,
  }
}

// It has the depth of the instruction that's to come, too.
type Draft {
  instructions: List<Instruction> = [],
  counter_widths: List<Size> = [],
  depths: ProofOnly<List<Int>> = proof_only([0]),
}

fn Draft.add_block(edit self, statements: [Statement], free_counter: Size) {
  proved require @is_at_depth(free_counter)
  claim @adds_to(old self, size_of_block(statements), free_counter)
  claim is_block(@instructions, old @instructions.size, statements, free_counter)

  for _done, statement in statements {
    // The statements so far are laid out one after another.
    invariant is_block(@instructions, old @instructions.size, statements[.._done], free_counter)

    spec before = self
    @add_statement(statement, free_counter)
    proof one_more_statement(old self, before, self, statements[.._done + 1], free_counter)
  }
}

fn Draft.add_statement(edit self, statement: Statement, free_counter: Size) {
  proved require @is_at_depth(free_counter)
  claim @adds_to(old self, size_of(statement), free_counter)
  claim is_statement(@instructions, old @instructions.size, statement, free_counter)

  match statement.kind {
    :act(action) => @push(:act(action), free_counter)
    :branch(question, if_yes, if_no) => {
      start = @reserve(free_counter)
      @add_block(if_yes, free_counter)
      spec with_yes = @instructions
      past_else = if if_no.is_empty() { none } else { @reserve(free_counter) }
      exit = @instructions.size
      @add_block(if_no, free_counter)
      spec with_no = @instructions
      @instructions[start] = :ask(question, exit)
      if past_else is some(at) { @instructions[at] = :jump(@instructions.size) }
      proof same_block(with_yes, @instructions, start + 1, if_yes, free_counter)
      proof same_block(with_no, @instructions, exit, if_no, free_counter)
    }
    :while_loop(question, body) => {
      start = @reserve(free_counter)
      @add_block(body, free_counter)
      @push(:jump(start), free_counter)
      @instructions[start] = :ask(question, @instructions.size)
    }
    :repeat_loop(rounds, body) => {
      if free_counter == @counter_widths.size { @counter_widths.push(0) }
      @counter_widths[free_counter] = max(@counter_widths[free_counter], rounds.bit_width())
      @push(:set_rounds(free_counter, rounds), free_counter + 1)
      start = @reserve(free_counter + 1)
      @add_block(body, free_counter + 1)
      @push(:jump(start), free_counter)
      @instructions[start] = :next_round(free_counter, @instructions.size)
    }
  }
}

// Leaves room for an instruction whose target isn't known yet.
fn Draft.reserve(edit self, next_depth: Size) -> Size {
  @push(:halt, next_depth)
  @instructions.size - 1
}

fn Draft.push(edit self, instruction: Instruction, next_depth: Size) {
  @instructions.push(instruction)
  @depths = proof_only(@depths + [next_depth])
}
