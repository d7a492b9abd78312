// Flood fills in 512 worlds at once, with a plane for each square.
//
// A pass goes down or up the grid, and fills each row from the one that it has just done. So it
// takes only a few passes, even in a winding world.
import ./planes { Plane, Planes, both, differing, either, is_zero, zeros, opposite }
import ./world { Square, edge, has, side }

type Line = [Plane; side]
type Column = Int where 0 <= it < side

// Adds the squares that a robot can walk to from those that it has reached.
pub simd fn spread_walks(edit reached: Planes, walls: Planes) {
  flood(edit reached, square => opposite(walls[square]), (line, column) => line[column])
}

// Finds the walls that are joined to the edge, if only by their corners.
pub simd fn join_to_edge(edit joined: Planes, walls: Planes) {
  for square in 0..64 {
    joined[square] = if has(edge, square) { walls[square] } else { zeros }
  }

  flood(
    edit joined,
    square => walls[square],
    (line, column) => {
      either(line[column], either(line[max(column - 1, 0)], line[min(column + 1, side - 1)]))
    },
  )
}

// `touches` says where a line's filled squares touch a column of the next line.
inline fn flood(
  edit filled: Planes,
  can_fill: fn(Square) -> Plane,
  touches: fn(Line, Column) -> Plane,
) {
  var passes = 0
  loop {
    var previous = [zeros; side], changed = zeros
    for i in 0..side {
      row = if passes % 2 == 0 { i } else { side - 1 - i }
      var line = [zeros; side], open = [zeros; side]
      for column in 0..side {
        before = filled[side * row + column]
        open[column] = can_fill(side * row + column)
        line[column] = either(before, both(touches(previous, column), open[column]))
        changed = either(changed, differing(before, line[column]))
      }

      for column in 1..side {
        mirrored = side - 1 - column
        line[column] = either(line[column], both(line[column - 1], open[column]))
        line[mirrored] = either(line[mirrored], both(line[mirrored + 1], open[mirrored]))
      }

      for column in 0..side { filled[side * row + column] = line[column] }
      previous = line
    }

    // One pass says nothing about the other direction.
    passes += 1
    if passes > 1 and is_zero(changed) { return }
  }
}
