// The file of worlds that a mentor draws. README.md describes it.
import unicode
import ./decoding
import ./exercise { Exercise, Misfit }
import ./interpreter { Robot }
import ./picture { Frame, square_name }
import ./world { Direction, Square, Squares, World, only, side }

// Lines are counted from 1. A mistake in the file as a whole has none.
pub data Mistake { line: Size? = none, message: Text }

// What's drawn on one square.
data Cell { is_wall: Bool = false, has_token: Bool = false, robot: Direction? = none }

// Returns the file's worlds, or fails at its first mistake. A blank file has none.
pub fn parse(bytes: [u8], exercise: Exercise) -> List<World> {
  claim if succeeds {
    every world in result { exercise.is_kept_by(world) }
  }

  text = decoding.text_of(bytes)
    else fail Mistake { message: "this file is in UTF-16. Save it as UTF-8" }
  lines = text.lines()
  var worlds = List<World>(), first = 0
  for end in 0..=lines.size {
    if end < lines.size and not is_blank(lines[end]) { continue }
    if first < end {
      worlds.push(parse_world(lines[first..end], first + 1, exercise))
    }

    first = end + 1
  }

  worlds
}

// Returns what a file should hold, once this world has been added to its end.
pub fn with_world(held: [u8], world: World) -> List<u8> {
  claim result.starts_with(held)

  // After a CR, the first LF only completes that line end. So it takes two to leave a blank line.
  gap = if held.is_empty() { "" } else if held.ends_with("\n") { "\n" } else { "\n\n" }
  concat([held, gap, drawing_of(world)])
}

fn drawing_of(world: World) -> Text {
  frame = Frame { title: "", walls: world.walls, robot: Robot.at_start(world) }
  var text = ""
  for row in 0..side {
    text.add("{List.filled_by(side, column => frame.cell(side * row + column)).join(" ")}\n")
  }

  text
}

fn is_blank(line: Str) -> Bool { line.chars.all(char => char.is_space()) }

// Checks the rows, and then the whole world, which begins on that line.
fn parse_world(rows: [Str], line: Size, exercise: Exercise) -> World {
  claim if succeeds { exercise.is_kept_by(result) }

  var cells = List<Cell>()
  for index, row in rows { cells.append(parse_row(row, line + index)) }
  if rows.size != side {
    advice = if rows.size > side { "between worlds" } else { "only between worlds" }
    count = rows.size.with_noun("row")
    fail Mistake {
      line,
      message: "this world has {count}, and needs 8. Leave blank lines {advice}",
    }
  }

  world = assemble(cells, line)
  if exercise.misfit(world) is some(misfit) {
    advice = advice_for(misfit, world)
    fail Mistake { line, message: "this world doesn't fit the {exercise.name} exercise: {advice}" }
  }

  world
}

fn parse_row(row: Str, line: Size) -> List<Cell> {
  var cells = List<Cell>()
  for word in unicode.words(row) {
    cell = parse_cell(word.lower_ascii()) else fail Mistake { line, message: not_a_square(word) }
    cells.push(cell)
  }

  if cells.size != side {
    fail Mistake { line, message: "this row has {cells.size.with_noun("square")}, and needs 8" }
  }

  cells
}

fn parse_cell(word: Str) -> Cell? {
  match word {
    "." => Cell {}
    "#" => Cell { is_wall: true }
    "o" => Cell { has_token: true }
    else => {
      facing = try Direction.all.first_where(way => way.arrow == word.trim_suffix("o"))
      Cell { robot: facing, has_token: word.ends_with("o") }
    }
  }
}

// Puts a world's 64 cells together.
fn assemble(cells: [Cell], line: Size) -> World {
  var walls: Squares = 0, tokens: Squares = 0, robot: (Square, Direction)? = none
  for square in 0..side * side {
    cell = cells[square]
    if cell.is_wall { walls |= only(square) }
    if cell.has_token { tokens |= only(square) }
    facing = cell.robot else continue
    if robot is some((earlier, _)) {
      places = "{square_name(earlier)} and another on {square_name(square)}"
      fail Mistake { line, message: "this world has a robot on {places}. Keep just one" }
    }

    robot = (square, facing)
  }

  (start, facing) = robot
    else fail Mistake { line, message: "this world has no robot. Draw one as ^, >, v or <" }
  World { walls, tokens, start, facing }
}

// The wrong file could have a word that fills the screen.
const max_quoted_bytes = 20

fn not_a_square(word: Str) -> Text {
  quoted = if word.size > max_quoted_bytes { "{word.first_bytes(max_quoted_bytes)}…" } else { word }
  "\"{quoted}\" isn't a square. Put spaces between squares, and write each as . # o ^ > v or <, "
    + "or as ^o >o vo or <o for a robot on a token"
}

fn advice_for(misfit: Misfit, world: World) -> Text {
  match misfit {
    :wrong_start => {
      pose = "{square_name(world.start)}, facing {world.facing.name}"
      "the robot is on {pose}. Draw it as > in the top left corner"
    }
    :wall_in_room(wall) => "there's a wall on {square_name(wall)}. Remove every wall"
    :island(wall) =>
      "the wall on {square_name(wall)} isn't joined to the edge. Join it or remove it"
    :out_of_reach(token) =>
      "the robot can't reach the token on {square_name(token)}. Open a way to it, or move it"
    :off_the_corridor(token) => "move the token on {square_name(token)} under the robot, or straight ahead before the first wall"
    :away_from_walls(token) => "move the token on {square_name(token)} to a square that shares a side with a wall or the edge"
    :no_token => "it has no token. Draw at least one, as o"
  }
}
