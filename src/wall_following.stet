// Why a robot that keeps its left hand on the wall passes every token in a cave.
//
// Each try of a way forward leads to the next, and no two lead to the same one. So the robot has no
// pose twice until it's back at its first. By then its hand has drawn a closed curve. Any walls
// inside that would be an island, so the curve is the whole outline of where the robot can walk.
import ./exercise { Exercise }
import ./interpreter { Robot }
import ./meaning { after_action, sees_wall, turned }
import ./solvability_proof
import ./world {
  Direction, Squares, World, around, beside, edge, is_in, is_island, only, shifted, side,
}

part proofs/trails, proofs/outlines

// A pose is a square and a direction. This is a set of them.
pub spec data Poses { north: Squares = 0, east: Squares = 0, south: Squares = 0, west: Squares = 0 }

pub const pose_count = 4 * 64

pub spec fn Poses.size(self) -> Int {
  claim 0 <= result <= pose_count

  @north.count_ones() + @east.count_ones() + @south.count_ones() + @west.count_ones()
}

// The robot turns right if it's blocked. Otherwise it moves, takes and turns left.
pub spec fn after_try(robot: Robot, walls: Squares) -> Robot {
  if sees_wall(robot, 0, walls) { return turned(robot, 1) }
  turned(after_action(after_action(robot, :move), :take_token), 3)
}

// Says whether the robot has come by these poses from the top left corner, and taken their tokens.
pub spec fn is_trail(trail: Poses, robot: Robot, cave: World) -> Bool {
  opaque
  so_far = trail.with(robot)
  trail.onward(cave.walls).plus(Poses { north: 1 }) == so_far
    and trail.is_apart_from(pose_of(robot))
    and so_far.squares() & (cave.walls | robot.tokens_left) == 0
    and robot.tokens_left & ~cave.tokens == 0
}

pub spec fn Poses.with(self, robot: Robot) -> Poses { @plus(pose_of(robot)) }

pub proof fn trail_begins(robot: Robot, cave: World) {
  require Exercise.cave.is_kept_by(cave)
  require robot == Robot { square: 0, facing: :north, tokens_left: cave.tokens & ~only(0) }
  claim is_trail(Poses {}, robot, cave)

  unfold Exercise.cave.is_kept_by(cave)
}

// While there's a token left, each try is from a new pose.
pub proof fn trail_goes_on(trail: Poses, robot: Robot, cave: World) {
  require Exercise.cave.is_kept_by(cave), is_trail(trail, robot, cave)

  spec (next, longer) = (after_try(robot, cave.walls), trail.with(robot))
  claim longer.size() > trail.size()
  claim next.tokens_left == 0 or is_trail(longer, next, cave)

  unfold is_trail(trail, robot, cave)
  grows(trail, robot)
  try_leads_onward(robot, cave.walls)
  only_one_leads_to_each(trail, pose_of(robot), cave.walls)
  trail_grows(
    trail.onward(cave.walls),
    longer,
    pose_of(next),
    cave.walls,
    robot.tokens_left,
    next.tokens_left,
  )
  if not longer.is_apart_from(pose_of(next)) {
    comes_round(trail.onward(cave.walls), longer, next)
    outline_passes_every_token(longer, cave)
  }
}
