// Lets a test draw a world.
import ./world { Direction, World }

// Reads rows that are separated by slashes, from the top left. A wall is #, a token is o, and the
// robot is an arrow. What isn't drawn is empty.
pub fn drawn(rows: Str) -> World {
  var result = World { walls: 0, tokens: 0, start: 0, facing: :east }
  for row, symbols in rows.split('/').list() {
    for column, symbol in symbols.bytes {
      square = world.side * row + column
      if symbol == '#' { result.walls |= world.only(square) }
      if symbol == 'o' { result.tokens |= world.only(square) }
      for direction in Direction.all {
        if symbol == direction.arrow[0] {
          result = World { ..result, start: square, facing: direction }
        }
      }
    }
  }

  result
}

// Writes such a drawing out in full, as the eight lines that a file of worlds would have.
pub fn in_full(rows: Str) -> Text {
  var text = ""
  for row in 0..8 {
    symbols = (rows.split('/').get(row) else "").pad_end(8, '.')
    text.add("{symbols.chars.map(symbol => "{symbol}").join(" ")}\n")
  }

  text
}
