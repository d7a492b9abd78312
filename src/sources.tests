// The robot programs that tests share, and a short way to write others.
import ./program { Statement }

// Lets a test write a program on one line, with semicolons for its line breaks.
pub fn in_lines(one_line: Str) -> Text { one_line.replace(";", "\n") }

pub fn statements_of(one_line: Str) -> List<Statement> { program.parse(in_lines(one_line)) }
