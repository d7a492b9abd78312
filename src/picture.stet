// Draws worlds in plain ASCII, which any terminal can show.
import ./interpreter { Robot }
import ./world { Square, Squares, has, side }

pub const legend = "^ > v < robot    o token    # wall    * been here"

pub data Frame { title: Text, walls: Squares, robot: Robot, trail: Squares = 0 }

const letters = "ABCDEFGH"
const frame_width = 34

// Names a square as the pictures label it, as in C1.
pub fn square_name(square: Square) -> Text { "{Char(letters[square % side])}{square / side + 1}" }

pub fn side_by_side(frames: [Frame]) -> Text {
  drawings = frames.map(frame => frame.lines())
  var text = ""
  for i in 0..drawings[0].size {
    line = drawings.map(drawing => drawing[i].pad_end(frame_width)).join("")
    text.add("  {line.trim_end()}\n")
  }

  text
}

fn Frame.lines(self) -> List<Text> {
  border = "  +{"-".repeat(3 * side)}+"
  var lines: List<Text> = [
    "  {@title}",
    "    {letters.chars.map(letter => "{letter}").join("  ")}",
    border,
  ]
  for row in 0..side {
    cells = List.filled_by(side, column => @cell(side * row + column).pad_end(2))
    lines.push("{row + 1} | {cells.join(" ")}|")
  }

  lines.push(border)
  lines
}

// A file of worlds has the same symbols.
pub fn Frame.cell(self, square: Square) -> Text {
  has_token = has(@robot.tokens_left, square)
  if square == @robot.square {
    return @robot.facing.arrow + if has_token { "o" } else { "" }
  }

  if has_token { return "o" }
  if has(@walls, square) { return "#" }
  if has(@trail, square) { "*" } else { "." }
}
