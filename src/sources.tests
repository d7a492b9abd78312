// The examples that tests share, and a short way to write other programs. The right answers are in
// the module answers.
import ./program { Statement }

pub const hasty_source: [u8] = embed "../examples/hasty.robot"

const lesson_file: [u8] = embed "../examples/lesson.txt"
pub const lesson = lesson_file.utf8_lossy()

// Lets a test write a program on one line, with semicolons for its line breaks.
pub fn in_lines(one_line: Str) -> Text { one_line.replace(";", "\n") }

pub fn statements_of(one_line: Str) -> List<Statement> { program.parse(in_lines(one_line)) }
