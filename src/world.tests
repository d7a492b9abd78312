import ./drawings { drawn }

test "a token has to be on the robot's side of the walls" {
  expect drawn(">#o/...").tokens_out_of_reach() == 0
  expect drawn(">#o/#..").tokens_out_of_reach() != 0
  expect drawn(">#/#o").tokens_out_of_reach() != 0
}

test "the robot can't get round an edge to the next row" {
  expect drawn("......#>/o......#").tokens_out_of_reach() != 0
  expect drawn("#......o/<#/#").tokens_out_of_reach() != 0
}

test "neither the robot nor a token can be inside a wall" {
  expect World { ..drawn(">o"), walls: 0b01 }.tokens_out_of_reach() != 0
  expect World { ..drawn(">o"), walls: 0b10 }.tokens_out_of_reach() != 0
}

test "a long winding path is followed to its end" {
  expect drawn(">/#######././.#######/./#######./o").tokens_out_of_reach() == 0
}

// A search that goes a square at a time.
fn plain_reachable(walls: Squares, start: Square) -> Squares {
  var found: Squares = 0, waiting: List<(Int, Int)> = [(start / side, start % side)]
  while waiting.pop() is some((row, column)) {
    if not (0 <= row < side and 0 <= column < side) { continue }
    square = side * row + column
    if has(walls, square) or has(found, square) { continue }
    found |= only(square)
    waiting.extend([(row - 1, column), (row + 1, column), (row, column - 1), (row, column + 1)])
  }

  found
}

test "flooding finds the same squares as a plain search" (a: u64, b: u64, start: Square) {
  walls = (a *% 0x9e37_79b9_7f4a_7c15) & (b *% 0xbf58_476d_1ce4_e5b9)
  expect World { walls, tokens: 0, start, facing: :east }.reachable()
    == plain_reachable(walls, start)
}
