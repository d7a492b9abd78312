import ./drawings { drawn }
import ./example
import ./exercise { Exercise }
import ./interpreter
import ../test/limits { modest_steps }
import ./program { Statement }
import ../test/random_programs { any_program }
import ./sources { statements_of }
import ./world { Direction, side }

pub fn settings_for(exercise: Exercise) -> Settings {
  Settings { exercise, world_count: 1, seed: 0, max_steps: modest_steps }
}

fn stripped(statements: [Statement], exercise: Exercise, worlds: [World]) -> Failure? {
  failures =
    worlds.filter_map(world => Failure.of(world, interpreter.run(statements, world, modest_steps)))
  example.simplest(statements, settings_for(exercise), failures)
}

pub fn stripped_drawing(source: Str, exercise: Exercise, drawings: [Str]) -> World? {
  statements = statements_of(source)
  stripped(statements, exercise, drawings.map(drawing => drawn(drawing)))?.world
}

test "only the wall that's hit and one token are left" {
  expect stripped_drawing("move; move", :wild, [">.#.#/.o.#/##..#"]) == drawn(">.#/.o")
}

test "a token that's collected goes, and the one that's missed stays" {
  expect stripped_drawing("move; take", :corridor, [">oo#/.#"]) == drawn(">.o")
}

test "a cave keeps the walls that hold its token" {
  expect stripped_drawing("", :cave, [">.#..#/..#/..o"]) == drawn(">.#/..#/..o")
}

// Writes a program that goes to every square that it can, and comes back facing the same way.
fn tour(world: World, row: Int, column: Int, heading: Int, edit seen: Set<Int>) -> Text {
  var source = "take\n"
  seen.add(side * row + column)
  for turns in 0..4 {
    way = Direction.all[(heading + turns) % 4]
    (next_row, next_column) = (row + way.rows, column + way.columns)
    square = side * next_row + next_column
    is_inside = 0 <= next_row < side and 0 <= next_column < side
    if is_inside and not has(world.walls, square) and not seen.has(square) {
      source.add("move\n{tour(world, next_row, next_column, Int(way), edit seen)}")
      source.add("turn left\nturn left\nmove\nturn left\nturn left\n")
    }

    source.add("turn right\n")
  }

  source
}

// Replaces the turns between two moves with the shortest way round.
fn with_short_turns(source: Str) -> Text {
  var result = "", turns = 0
  for line in source.lines() {
    if line == "turn right" {
      turns += 1
      continue
    }

    if line == "turn left" {
      turns += 3
      continue
    }

    if line == "move" {
      result.add(if turns % 4 == 3 { "turn left\n" } else { "turn right\n".repeat(turns % 4) })
      turns = 0
    }

    result.add("{line}\n")
  }

  result
}

fn is_solved_by_a_tour(world: World) -> Bool {
  var seen = Set<Int>()
  source = tour(world, world.start / side, world.start % side, Int(world.facing), edit seen)
  interpreter.run(program.parse(with_short_turns(source)), world, modest_steps).outcome
    == :collected
}

test "a stripped world is solvable, fails the same way, and has nothing to spare" (
  seed: u64,
  exercise: Exercise,
) {
  statements = any_program(seed).statements
  original = exercise.generate(seed, 0)
  outcome = interpreter.run(statements, original, modest_steps).outcome
  failure = stripped(statements, exercise, [original])
  expect (failure is none) == (outcome == :collected)

  shown = failure?.world else return
  expect interpreter.run(statements, shown, modest_steps).outcome == outcome
  expect exercise.allows(shown) and is_solved_by_a_tour(shown)
  expect shown == World {
    ..original,
    walls: original.walls & shown.walls,
    tokens: original.tokens & shown.tokens,
  }

  for square in 0..64 {
    smaller = shown.cleared(square)
    expect smaller == shown
      or not exercise.allows(smaller)
      or interpreter.run(statements, smaller, modest_steps).outcome != outcome
  }
}
