// Flood fills in many worlds at once.
import ./planes { Planes, differing, either, is_zero, plane_of, without, zeros }
import ./world { Squares, edge, side }

// Adds the squares that a robot can walk to from those that it has reached. There's a plane for
// each square.
//
// A pass goes down or up the grid, and fills each row from the one that it has just done. So it
// takes only a few passes, even in a winding world.
pub simd fn spread_walks(edit reached: Planes, walls: Planes) {
  var passes = 0
  loop {
    var previous = [zeros; side], changed = zeros
    for i in 0..side {
      first = side * (if passes % 2 == 0 { i } else { side - 1 - i })
      var line = [zeros; side]
      for column in 0..side {
        before = reached[first + column]
        line[column] = either(before, without(previous[column], walls[first + column]))
        changed = either(changed, differing(before, line[column]))
      }

      for east in 1..side {
        west = side - 1 - east
        line[east] = either(line[east], without(line[east - 1], walls[first + east]))
        line[west] = either(line[west], without(line[west + 1], walls[first + west]))
      }

      for column in 0..side { reached[first + column] = line[column] }
      previous = line
    }

    // One pass says nothing about the other direction.
    passes += 1
    if passes > 1 and is_zero(changed) { return }
  }
}

// This many worlds' walls fit in the registers.
const worlds_at_once = 64

// Leaves only the walls that are joined to the edge, if only by their corners.
pub simd fn remove_islands(edit walls: [Squares]) {
  require walls.size % worlds_at_once == 0

  for at in 0..walls.size by worlds_at_once {
    remove_some_islands(edit walls[at..at + worlds_at_once])
  }
}

inline fn remove_some_islands(edit walls: [Squares]) {
  require walls.size == worlds_at_once

  var joined = [zeros; 8]
  for i in 0..8 {
    joined[i] = plane_of(k => grown(walls[8 * i + k] & edge, walls[8 * i + k]))
  }

  loop {
    var changed = zeros
    for i in 0..8 {
      joined[i] = plane_of(k => grown(joined[i][k], walls[8 * i + k]))
    }

    for i in 0..8 {
      further = plane_of(k => grown(joined[i][k], walls[8 * i + k]))
      changed = either(changed, differing(further, joined[i]))
      joined[i] = further
    }

    if is_zero(changed) { break }
  }

  for i in 0..8 {
    for k in 0..8 { walls[8 * i + k] = joined[i][k] }
  }
}

// What's shifted round to the next row lands on the edge, whose walls are all joined anyway.
inline fn grown(joined: Squares, walls: Squares) -> Squares {
  wide = joined | (joined <<% 1) | (joined >> 1)
  walls & (wide | (wide <<% side) | (wide >> side))
}
