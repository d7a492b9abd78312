// A slow model of solution_search, which tries every action at every step.
import ./world { Direction, World, has, only, side }

// Returns the fewest steps that collect every token, unless that's more than `max_steps`.
pub fn fewest_steps(start: World, max_steps: u32) -> u32? {
  var seen = Set.of([start]), worlds: List<World> = [start]
  for steps in u32(0)..=max_steps {
    if worlds.any(now => now.tokens == 0) { return steps }

    var later = List<World>()
    for next in worlds.flat_map(now => after_each_action(now)) {
      if not seen.has(next) { later.push(next) }
      seen.add(next)
    }

    worlds = later
  }

  none
}

fn after_each_action(now: World) -> List<World> {
  var result: List<World> = [
    World { ..now, tokens: now.tokens & ~only(now.start) },
    World { ..now, facing: Direction.all[(Int(now.facing) + 1) % 4] },
    World { ..now, facing: Direction.all[(Int(now.facing) + 3) % 4] },
  ]
  (row, column) = (now.start / side + now.facing.rows, now.start % side + now.facing.columns)
  if 0 <= row < side and 0 <= column < side and not has(now.walls, side * row + column) {
    result.push(World { ..now, start: side * row + column })
  }

  result
}
