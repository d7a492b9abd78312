// Flood fills in many worlds at once.
import ./planes {
  Plane, Planes, is_set, holds_number, plane_size, differing, either, is_zero, plane_of, without,
  zeros,
}
import ./world { Squares, are_neighbors, around, edge, has_no_islands, is_enclosed, is_in, side }

part proofs/flooding

// Adds the squares that a robot can walk to from those that it has reached. There's a plane for
// each square.
//
// A pass goes down or up the grid, and fills each row from the one that it has just done. So it
// takes only a few passes, even in a winding world.
pub simd fn spread_walks(edit reached: Planes, walls: Planes) {
  claim every square in 0..64 { is_walked_to(reached[square], square, old reached, walls) }

  spec starts = reached

  var passes = 0
  loop {
    invariant every square in 0..64 { is_walked_to(reached[square], square, starts, walls) }

    var previous = [zeros; side], changed = zeros
    for i in 0..side {
      invariant every column in 0..side {
        if i == 0 {
          previous[column] == zeros
        } else {
          is_walked_to(
            previous[column],
            side * (if passes % 2 == 0 { i - 1 } else { side - i }) + column,
            starts,
            walls,
          )
        }
      }

      first = side * (if passes % 2 == 0 { i } else { side - 1 - i })
      var line = [zeros; side]
      for column in 0..side {
        invariant every done in 0..column { is_walked_to(line[done], first + done, starts, walls) }

        before = reached[first + column]
        spec from = first + column + if passes % 2 == 0 { -side } else { side }
        proof walk_on(previous[column], from, before, first + column, starts, walls)
        line[column] = either(before, without(previous[column], walls[first + column]))
        changed = either(changed, differing(before, line[column]))
      }

      for east in 1..side {
        invariant every column in 0..side {
          is_walked_to(line[column], first + column, starts, walls)
        }

        west = side - 1 - east
        proof walk_on(line[east - 1], first + east - 1, line[east], first + east, starts, walls)
        line[east] = either(line[east], without(line[east - 1], walls[first + east]))
        proof walk_on(line[west + 1], first + west + 1, line[west], first + west, starts, walls)
        line[west] = either(line[west], without(line[west + 1], walls[first + west]))
      }

      for column in 0..side { reached[first + column] = line[column] }

      previous = line
    }

    // One pass says nothing about the other direction.
    passes += 1
    if passes > 1 and is_zero(changed) { return }
  }
}

// This many worlds' walls fit in the registers.
const worlds_at_once = 64

// Leaves only the walls that are joined to the edge, if only by their corners.
pub simd fn remove_islands(edit walls: [Squares]) {
  require walls.size % worlds_at_once == 0
  claim every i in 0..walls.size { is_joined_part(walls[i], (old walls)[i]) }

  for at in 0..walls.size by worlds_at_once {
    invariant every i in at..walls.size { walls[i] == (old walls)[i] }

    remove_some_islands(edit walls[at..at + worlds_at_once])
  }
}

inline fn remove_some_islands(edit walls: [Squares]) {
  require walls.size == worlds_at_once
  claim every i in 0..walls.size { is_joined_part(walls[i], (old walls)[i]) }

  var joined = [zeros; 8]
  for i in 0..8 {
    joined[i] = plane_of(k => grown(walls[8 * i + k] & edge, walls[8 * i + k]))
  }

  loop {
    invariant every j in 0..8 { are_joined_parts(joined[j], j, walls) }

    var changed = zeros
    for i in 0..8 {
      joined[i] = plane_of(k => grown(joined[i][k], walls[8 * i + k]))
    }

    for i in 0..8 {
      further = plane_of(k => grown(joined[i][k], walls[8 * i + k]))
      changed = either(changed, differing(further, joined[i]))
      joined[i] = further
    }

    if is_zero(changed) { break }
  }

  for i in 0..8 {
    for k in 0..8 { walls[8 * i + k] = joined[i][k] }
  }
}

// What's shifted round to the next row lands on the edge, whose walls are all joined anyway.
inline fn grown(joined: Squares, walls: Squares) -> Squares {
  claim if is_joined_part(joined, walls) { is_joined_part(result, walls) }

  wide = joined | (joined <<% 1) | (joined >> 1)
  further = walls & (wide | (wide <<% side) | (wide >> side))
  prove further & ~(around(joined) | edge) == 0 and joined & walls & ~further == 0 by bits
  proof if is_joined_part(joined, walls) { joins_more(joined, further, walls) }
  further
}

// Says whether a robot in each of the plane's slots can walk to this square: it's in every enclosed
// area that has the starts.
pub spec fn is_walked_to(plane: Plane, square: Int, starts: Planes, walls: Planes) -> Bool {
  opaque
  every slot in 0..plane_size {
    every area: Squares {
      if is_set(plane, slot) and encloses(area, slot, starts, walls) { is_in(area, square) }
    }
  }
}

pub spec fn encloses(area: Squares, slot: Int, starts: Planes, walls: Planes) -> Bool {
  opaque
  has_starts = every square in 0..64 {
    if is_set(starts[square], slot) { is_in(area, square) }
  }

  has_starts and every from in 0..64 {
    every to in 0..64 {
      if are_neighbors(from, to) and is_in(area, from) and not is_set(walls[to], slot) {
        is_in(area, to)
      }
    }
  }
}

pub spec fn is_joined_part(joined: Squares, walls: Squares) -> Bool {
  opaque
  joined & ~walls == 0 and has_no_islands(joined)
}
