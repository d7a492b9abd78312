import ../test/random_programs { any_program }

test "case, spacing and comments don't matter, and blank lines are counted" {
  expect parse("# Wanjiru\r\n\r\n\tTurn   LEFT  # again\r\n")
    == [Statement { line: 3, kind: :act(:turn_left) }]
  expect parse("").is_empty()
}

test "any kind of space will do, such as the no-break spaces of a web page" {
  space = each("\u{a0}", "\u{2003}", "\u{202f}", "\u{3000}")
  source = "repeat 2\n  turn left # again\n \nend "
  expect parse(source.replace(" ", space)) == parse(source)
}

test "a program reads back as it was written" (seed: u64) {
  sample = any_program(seed)
  expect parse(sample.source) == sample.statements
}

test "each mistake is reported at its line" {
  (source, line, problem) = each(
    ("move\njump", 2, Problem.unknown_command),
    ("move 3", 1, Problem.unknown_command),
    ("turn", 1, Problem.unknown_command),
    ("if\nend", 1, Problem.unknown_question),
    ("while not not wall ahead\nend", 1, Problem.unknown_question),
    ("repeat -1\nend", 1, Problem.bad_count),
    ("repeat\nend", 1, Problem.bad_count),
    ("repeat 4294967296\nend", 1, Problem.bad_count),
    ("repeat 2\nif wall left\nend", 1, Problem.missing_end),
    ("move\nend", 2, Problem.stray_end),
    ("else", 1, Problem.stray_else),
    ("while wall left\nelse\nend", 2, Problem.stray_else),
    ("if wall left\nelse\nelse\nend", 3, Problem.stray_else),
  )
  expect (parse(source).size catch error {
    expect error == SyntaxError { line, problem }
    -1
  }) == -1
}

test "blocks nest 200 deep, and no deeper" {
  expect parse("repeat 1\n".repeat(200) + "end\n".repeat(200)).size == 1
  expect parse("repeat 1\n".repeat(201)) fails SyntaxError { line: 201, problem: :too_deep }
}

test "a damaged program is read or refused" (seed: u64, position: u16, byte: u8) {
  var bytes = copy any_program(seed).source.bytes
  bytes.insert(Int(position) % (bytes.size + 1), byte)
  source = bytes.utf8_lossy()
  _ = parse(source) catch error { expect 1 <= error.line <= source.lines().size }
}
