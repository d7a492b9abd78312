// The corridor's answer takes from each square in turn, as far as the first wall.
part of answers

spec fn is_corridor_answer(statements: [Statement]) -> Bool {
  statements.size == 2 and is_act(statements[0], :take_token) and walks_on(statements[1])
}

spec fn walks_on(going: Statement) -> Bool {
  body = body_of(going)
  is_while(going, :wall_ahead, true, 2) and is_act(body[0], :move) and is_act(body[1], :take_token)
}

proof fn walking_on_passes(statements: [Statement], corridor: World, max_steps: Int) {
  require is_corridor_answer(statements), Exercise.corridor.is_kept_by(corridor)
  require max_steps > 3 * side
  claim outcome_of(statements, corridor, max_steps) == :collected

  start = Progress { robot: Robot.at_start(corridor), steps_left: max_steps }
  taken = acts(statements, 0, :take_token, corridor.walls, start)
  next_statement(statements, 1, corridor.walls, taken)
  walks_to_the_end(statements[1], corridor, 0, taken)
}

// Says whether the robot is at the front of these squares, so that only its move can add to them.
spec fn is_front(robot: Robot, passed: Squares, walls: Squares) -> Bool {
  only(robot.square) & ~passed == 0
    and shifted(passed & ~only(robot.square), robot.facing) & ~walls & ~passed == 0
}

proof fn moves_the_front(robot: Robot, passed: Squares, walls: Squares) {
  require is_front(robot, passed, walls)

  spec (next, way) = (after_action(robot, :move), Int(robot.facing))
  spec further = passed | (shifted(passed, robot.facing) & ~walls)
  claim if sees_wall(robot, 0, walls) {
    further == passed
  } else {
    further == passed | only(next.square)
      and is_front(next, further, walls)
      and gap(next.square, way) < gap(robot.square, way)
  }

  ahead = if sees_wall(robot, 0, walls) { 0 } else { only(next.square) }
  square_in_front(robot, walls)
  front_moves_on(passed, only(robot.square), ahead, robot.facing, walls)
}

proof fn square_in_front(robot: Robot, walls: Squares) {
  spec found = shifted(only(robot.square), robot.facing) & ~walls
  spec ahead = if sees_wall(robot, 0, walls) { 0 } else { only(square_ahead(robot)) }
  claim found == ahead

  prove every square in 0..64 { is_in(found, square) == is_in(ahead, square) }
}

proof fn front_moves_on(
  passed: Squares,
  here: Squares,
  ahead: Squares,
  way: Direction,
  walls: Squares,
) {
  require here & ~passed == 0, shifted(here, way) & ~walls == ahead
  require shifted(passed & ~here, way) & ~walls & ~passed == 0
  claim passed | (shifted(passed, way) & ~walls) == passed | ahead
  claim shifted((passed | ahead) & ~ahead, way) & ~walls & ~(passed | ahead) == 0
}

proof fn walks_to_the_end(going: Statement, corridor: World, moves: Int, now: Progress) {
  spec (passed, walls) = (straight_ahead(corridor, moves), corridor.walls)

  require walks_on(going), now.stopped is none, now.robot.facing == corridor.facing
  require 0 <= moves, moves + gap(now.robot.square, Int(corridor.facing)) < side
  require now.steps_left > 3 * (side - 1 - moves)
  require now.robot.tokens_left & (passed | ~straight_ahead(corridor, side - 1)) == 0
  require is_front(now.robot, passed, walls)
  decreases side - moves

  claim has_collected(after_statement(going, corridor.walls, now))

  moves_the_front(now.robot, passed, walls)
  if sees_wall(now.robot, 0, walls) {
    goes_no_further(corridor, moves, side - 1)
    return
  }

  body = body_of(going)
  taken = acts(body, 1, :take_token, walls, acts(body, 0, :move, walls, spent(now, 1, now.robot)))
  walks_to_the_end(going, corridor, moves + 1, taken)
}

proof fn goes_no_further(corridor: World, moves: Int, more: Int) {
  require 0 <= moves <= more, straight_ahead(corridor, moves + 1) == straight_ahead(corridor, moves)
  decreases more
  claim straight_ahead(corridor, more) == straight_ahead(corridor, moves)

  if more > moves { goes_no_further(corridor, moves, more - 1) }
}
