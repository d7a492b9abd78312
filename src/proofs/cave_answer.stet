// The cave's answer tries each pose at most once, and a try takes at most five steps.
part of answers

spec fn is_cave_answer(statements: [Statement]) -> Bool {
  statements.size == 2 and is_act(statements[0], :take_token) and follows_wall(statements[1])
}

spec fn follows_wall(outer: Statement) -> Bool {
  body = body_of(outer)
  is_while(outer, :tokens_remain, false, 4)
    and is_act(body[0], :turn_left)
    and is_while(body[1], :wall_ahead, false, 1)
    and is_act(body_of(body[1])[0], :turn_right)
    and is_act(body[2], :move)
    and is_act(body[3], :take_token)
}

proof fn following_the_wall_passes(statements: [Statement], cave: World, max_steps: Int) {
  require is_cave_answer(statements),
    Exercise.cave.is_kept_by(cave),
    max_steps >= 5 * pose_count + 3
  claim outcome_of(statements, cave, max_steps) == :collected

  start = Progress { robot: Robot.at_start(cave), steps_left: max_steps }
  taken = acts(statements, 0, :take_token, cave.walls, start)
  next_statement(statements, 1, cave.walls, taken)
  if taken.robot.tokens_left == 0 { return }

  trying = acts(body_of(statements[1]), 0, :turn_left, cave.walls, spent(taken, 1, taken.robot))
  wall_following.trail_begins(trying.robot, cave)
  tries_until_done(statements[1], cave, Poses {}, trying)
}

// The robot is about to ask whether there's a wall ahead.
proof fn tries_until_done(outer: Statement, cave: World, trail: Poses, now: Progress) {
  require follows_wall(outer), Exercise.cave.is_kept_by(cave), is_trail(trail, now.robot, cave)
  require now.stopped is none, now.robot.tokens_left != 0
  require now.steps_left >= 5 * (pose_count - trail.size())
  decreases pose_count - trail.size()
  claim has_collected(
    after_statement(outer, cave.walls, after_rest(body_of(outer), 1, cave.walls, now))
  )

  (body, walls) = (body_of(outer), cave.walls)
  wall_following.trail_goes_on(trail, now.robot, cave)
  next_statement(body, 1, walls, now)
  asked = spent(now, 1, now.robot)
  if sees_wall(now.robot, 0, walls) {
    trying = acts(body_of(body[1]), 0, :turn_right, walls, asked)
    tries_until_done(outer, cave, trail.with(now.robot), trying)
    return
  }

  taken = acts(body, 3, :take_token, walls, acts(body, 2, :move, walls, asked))
  if taken.robot.tokens_left == 0 { return }

  trying = acts(body, 0, :turn_left, walls, spent(taken, 1, taken.robot))
  tries_until_done(outer, cave, trail.with(now.robot), trying)
}
