// The learners' language, and its parser. README.md describes it.
import unicode

pub table Action | words: Str {
  move           | "move"
  turn_left      | "turn left"
  turn_right     | "turn right"
  take_token     | "take"
}

pub table Sensor | words: Str {
  wall_ahead     | "wall ahead"
  wall_left      | "wall left"
  wall_right     | "wall right"
  token_here     | "token here"
  tokens_remain  | "tokens remain"
}

pub data Question { sensor: Sensor, is_negated: Bool = false }

// Lines are counted from 1.
pub data Statement { line: Size, kind: Kind }

pub type Kind =
  | act(Action)
  | branch(Question, if_yes: List<Statement>, if_no: List<Statement>)
  | while_loop(Question, body: List<Statement>)
  | repeat_loop(rounds: u32, body: List<Statement>)

pub table Problem  | message: Str {
  unknown_command  | "this isn't a command. The commands are move, turn left, turn right, take, if, else, while, repeat and end"
  more_after_move  | "move goes one square, and has nothing after it. To go further, put it inside a repeat"
  more_after_take  | "take has nothing after it: write just take"
  more_after_else  | "else has a line to itself. Put what follows on the next line, and give each if its own end"
  more_after_end   | "end has a line to itself: write just end"
  bad_turn         | "write turn left or turn right, with nothing after it. Each is a quarter turn"
  unknown_question | "ask about wall ahead, wall left, wall right, token here or tokens remain"
  bad_count        | "repeat needs a whole number from 0 to 4294967295, as in: repeat 3"
  missing_end      | "this line needs an end further down"
  stray_end        | "this end has no if, while or repeat to close"
  stray_else       | "this else has no if of its own"
  too_deep         | "more than 200 ifs and loops are inside each other here"
}

pub data SyntaxError { line: Size, problem: Problem }

// This keeps the recursion here, and in all that walks a program, well within the stack.
const max_nesting = 200

data Line { number: Size, words: Text }

pub fn parse(source: Str) -> List<Statement> {
  var lines = significant_lines(source)
  statements = parse_block(edit lines, 0)
  if lines.first() is some(extra) {
    problem: Problem = if extra.words == "end" { :stray_end } else { :stray_else }
    fail SyntaxError { line: extra.number, problem }
  }

  statements
}

// Returns a line in lower case, with single spaces and no comment.
pub fn words_of(line: Str) -> Text {
  (code, _) = line.cut('#')
  unicode.words(code.lower_ascii()).join(" ")
}

fn significant_lines(source: Str) -> Deque<Line> {
  var lines = Deque<Line>()
  for index, text in source.lines() {
    words = words_of(text)
    if not words.is_empty() { lines.push_back(Line { number: index + 1, words }) }
  }

  lines
}

// Stops at an `end` or an `else`, and leaves it for the caller.
fn parse_block(edit lines: Deque<Line>, depth: Size) -> List<Statement> {
  var statements = List<Statement>()
  while not is_next(lines, "end") and not is_next(lines, "else") {
    line = lines.pop_front() else break
    statements.push(Statement { line: line.number, kind: parse_kind(line, edit lines, depth) })
  }

  statements
}

fn parse_kind(line: Line, edit lines: Deque<Line>, depth: Size) -> Kind {
  if Action.all.first_where(action => action.words == line.words) is some(action) {
    return :act(action)
  }

  (keyword, after) = line.words.cut(' ')
  rest = after else ""
  if keyword is not "if" | "while" | "repeat" { fail line.error(problem_with(keyword)) }
  if depth >= max_nesting { fail line.error(:too_deep) }

  kind: Kind = match keyword {
    "if" => {
      question = parse_question(rest) else fail line.error(:unknown_question)
      if_yes = parse_block(edit lines, depth + 1)
      var if_no = List<Statement>()
      if skip(edit lines, "else") { if_no = parse_block(edit lines, depth + 1) }
      :branch(question, if_yes, if_no)
    }
    "while" => {
      question = parse_question(rest) else fail line.error(:unknown_question)
      :while_loop(question, parse_block(edit lines, depth + 1))
    }
    else => {
      rounds = parse_rounds(rest) else fail line.error(:bad_count)
      :repeat_loop(rounds, parse_block(edit lines, depth + 1))
    }
  }

  if skip(edit lines, "end") { return kind }
  stray = lines.first() else fail line.error(:missing_end)
  fail stray.error(:stray_else)
}

// Says what's wrong with a line that isn't an action, and doesn't open, divide or close a block.
table problem_with(first_word: Str) -> Problem {
  "move" => :more_after_move
  "take" => :more_after_take
  "else" => :more_after_else
  "end"  => :more_after_end
  "turn" => :bad_turn
  _      => :unknown_command
}

fn parse_question(words: Str) -> Question? {
  sensor = try Sensor.all.first_where(sensor => sensor.words == words.trim_prefix("not "))
  Question { sensor, is_negated: words.starts_with("not ") }
}

fn parse_rounds(digits: Str) -> u32? { u32.of(try digits.to_u64()) }

fn is_next(lines: Deque<Line>, words: Str) -> Bool {
  lines.first() is some(line) and line.words == words
}

fn skip(edit lines: Deque<Line>, words: Str) -> Bool {
  is_next(lines, words) and lines.pop_front() is not none
}

fn Line.error(self, problem: Problem) -> SyntaxError { SyntaxError { line: @number, problem } }
