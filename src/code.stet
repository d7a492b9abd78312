// Flattens a program into instructions, so that a robot's place in it is just a number.
import ./program { Action, Question, Statement }

// An instruction goes on to the next one, unless it jumps. Each `exit` is further on in the code.
pub type Instruction =
  | act(Action)
  | ask(Question, exit: Size)  // jumps if the answer is no
  | set_rounds(counter: Size, rounds: u32)
  | next_round(counter: Size, exit: Size)  // jumps if no rounds are left
  | jump(to: Size)
  | halt

// Repeats need separate counters only if one is inside the other. A counter's width is in bits.
pub type Code {
  pub readonly instructions: List<Instruction>,
  pub readonly counter_widths: List<Size>,
  pub readonly steers_by_token_here: Bool = false,
  pub readonly asks_about_tokens: Bool = false,
}

pub fn compile(statements: [Statement]) -> Code {
  var code = Code { instructions: [], counter_widths: [] }
  code.add_block(statements, 0)
  code.instructions.push(:halt)
  for at in 0..code.instructions.size {
    :ask(question, exit) = code.instructions[at] else continue
    if question.sensor is :token_here | :tokens_remain { code.asks_about_tokens = true }

    // Many learners look before they take, which only makes a difference to the steps.
    only_takes =
      not question.is_negated and exit == at + 2 and code.instructions[at + 1] == :act(:take_token)
    if question.sensor == :token_here and not only_takes { code.steers_by_token_here = true }
  }

  code
}

fn Code.add_block(edit self, statements: [Statement], free_counter: Size) {
  for statement in statements {
    match statement.kind {
      :act(action) => @instructions.push(:act(action))
      :branch(question, if_yes, if_no) => {
        start = @reserve()
        @add_block(if_yes, free_counter)
        past_else = if if_no.is_empty() { none } else { @reserve() }
        @instructions[start] = :ask(question, @instructions.size)
        @add_block(if_no, free_counter)
        if past_else is some(at) { @instructions[at] = :jump(@instructions.size) }
      }
      :while_loop(question, body) => {
        start = @reserve()
        @add_block(body, free_counter)
        @instructions.push(:jump(start))
        @instructions[start] = :ask(question, @instructions.size)
      }
      :repeat_loop(rounds, body) => {
        if free_counter == @counter_widths.size { @counter_widths.push(0) }
        @counter_widths[free_counter] = max(@counter_widths[free_counter], rounds.bit_width())
        @instructions.push(:set_rounds(free_counter, rounds))
        start = @reserve()
        @add_block(body, free_counter + 1)
        @instructions.push(:jump(start))
        @instructions[start] = :next_round(free_counter, @instructions.size)
      }
    }
  }
}

// Leaves room for an instruction whose target isn't known yet.
fn Code.reserve(edit self) -> Size {
  @instructions.push(:halt)
  @instructions.size - 1
}
