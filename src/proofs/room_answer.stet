// The room's answer finds a corner, and then clears one line of squares after another.
part of answers

spec fn is_room_answer(statements: [Statement]) -> Bool {
  statements.size == 2 and finds_corner(statements[0]) and clears_lines(statements[1])
}

spec fn finds_corner(twice: Statement) -> Bool {
  body = body_of(twice)
  is_twice(twice, 2) and goes_to_wall(body[0]) and is_act(body[1], :turn_right)
}

spec fn goes_to_wall(going: Statement) -> Bool {
  is_while(going, :wall_ahead, true, 1) and is_act(body_of(going)[0], :move)
}

spec fn clears_lines(outer: Statement) -> Bool {
  body = body_of(outer)
  is_while(outer, :tokens_remain, false, 4)
    and clears_line(body[0])
    and is_act(body[1], :turn_right)
    and moves_if_it_can(body[2])
    and is_act(body[3], :turn_left)
}

spec fn clears_line(twice: Statement) -> Bool {
  body = body_of(twice)
  is_twice(twice, 3)
    and sweeps(body[0])
    and is_act(body[1], :turn_right)
    and is_act(body[2], :turn_right)
}

spec fn sweeps(going: Statement) -> Bool {
  body = body_of(going)
  is_while(going, :wall_ahead, true, 2) and is_act(body[0], :take_token) and is_act(body[1], :move)
}

spec fn moves_if_it_can(choice: Statement) -> Bool {
  choice.kind is :branch(question, if_yes, if_no)
    and question == Question { sensor: :wall_ahead, is_negated: true }
    and if_yes.size == 1
    and is_act(if_yes[0], :move)
    and if_no.size == 0
}

spec fn is_twice(statement: Statement, size: Int) -> Bool {
  statement.kind is :repeat_loop(rounds, body) and rounds == 2 and body.size == size
}

// Counts the squares between this one and the edge, that many quarter turns right of north.
spec fn gap(square: Int, way: Int) -> Int {
  opaque

  require 0 <= square < 64
  claim 0 <= result < side

  match way.floor_mod(4) {
    0 => square / side
    1 => side - 1 - square % side
    2 => side - 1 - square / side
    _ => square % side
  }
}

proof fn gaps_of(square: Int, way: Int) {
  require 0 <= square < 64
  claim gap(square, way) + gap(square, way + 2) == side - 1
  claim gap(square, way + 1) + gap(square, way + 3) == side - 1
}

spec fn faces(now: Progress, way: Int) -> Bool {
  now.stopped is none and Int(now.robot.facing) == way.floor_mod(4)
}

proof fn open_floor(now: Progress, way: Int) {
  require faces(now, way)

  spec (here, next) = (now.robot.square, square_ahead(now.robot))
  claim sees_wall(now.robot, 0, 0) == (gap(here, way) == 0)
  claim if gap(here, way) > 0 {
    gap(next, way) == gap(here, way) - 1 and gap(next, way + 1) == gap(here, way + 1)
  }

  claim every square in 0..64 {
    (square == here)
      == (gap(square, way) == gap(here, way) and gap(square, way + 1) == gap(here, way + 1))
  }
}

// Says whether the robot has gone straight on to the edge, in at most three steps a square.
spec fn is_at_edge(last: Progress, now: Progress, way: Int) -> Bool {
  (here, there) = (now.robot.square, last.robot.square)
  faces(last, way)
    and gap(there, way) == 0
    and gap(there, way + 1) == gap(here, way + 1)
    and last.steps_left >= now.steps_left - 3 * gap(here, way) - 1
}

proof fn reaches_edge(going: Statement, now: Progress, way: Int) {
  require goes_to_wall(going), faces(now, way), now.steps_left > 3 * gap(now.robot.square, way)
  decreases gap(now.robot.square, way)
  claim is_at_edge(after_statement(going, 0, now), now, way)

  open_floor(now, way)
  if gap(now.robot.square, way) == 0 { return }
  reaches_edge(going, acts(body_of(going), 0, :move, 0, spent(now, 1, now.robot)), way)
}

proof fn sweeps_to_edge(going: Statement, now: Progress, way: Int) {
  require sweeps(going), faces(now, way), now.steps_left > 3 * gap(now.robot.square, way)
  decreases gap(now.robot.square, way)

  spec (here, last) = (now.robot.square, after_statement(going, 0, now))
  claim is_at_edge(last, now, way)
  claim every square in 0..64 {
    if is_in(last.robot.tokens_left, square) {
      is_in(now.robot.tokens_left, square)
        and not (gap(square, way + 1) == gap(here, way + 1)
          and 0 < gap(square, way) <= gap(here, way))
    }
  }

  open_floor(now, way)
  if gap(here, way) == 0 { return }

  taken = acts(body_of(going), 0, :take_token, 0, spent(now, 1, now.robot))
  takes_one(now.robot)
  sweeps_to_edge(going, acts(body_of(going), 1, :move, 0, taken), way)
}

proof fn goes_twice(twice: Statement, size: Int, now: Progress) {
  require is_twice(twice, size), now.stopped is none, now.steps_left > 0

  spec once = after_block(body_of(twice), 0, spent(now, 1, now.robot))
  claim if once.stopped is none and once.steps_left > 0 {
    after_statement(twice, 0, now) == after_block(body_of(twice), 0, spent(once, 1, once.robot))
  }
}

proof fn reaches_corner(twice: Statement, now: Progress, way: Int) {
  require finds_corner(twice), faces(now, way), now.steps_left >= 50

  spec last = after_statement(twice, 0, now)
  claim faces(last, way + 2) and last.steps_left >= now.steps_left - 50
  claim gap(last.robot.square, way + 2) == side - 1 and gap(last.robot.square, way + 3) == side - 1

  body = body_of(twice)
  goes_twice(twice, 2, now)
  first = spent(now, 1, now.robot)
  reaches_edge(body[0], first, way)
  once = acts(body, 1, :turn_right, 0, after_statement(body[0], 0, first))

  second = spent(once, 1, once.robot)
  next_statement(body, 0, 0, second)
  reaches_edge(body[0], second, way + 1)
  gaps_of(once.robot.square, way)
}

// One round of the sweep takes all but the far end of the line, and turns round.
proof fn sweeps_and_turns(twice: Statement, now: Progress, way: Int) {
  require clears_line(twice), faces(now, way), now.steps_left >= 24
  require gap(now.robot.square, way) == side - 1

  spec (here, last) = (now.robot.square, after_block(body_of(twice), 0, now))
  claim faces(last, way + 2) and last.steps_left >= now.steps_left - 24
  claim gap(last.robot.square, way) == 0 and gap(last.robot.square, way + 1) == gap(here, way + 1)
  claim every square in 0..64 {
    if is_in(last.robot.tokens_left, square) {
      is_in(now.robot.tokens_left, square)
        and (gap(square, way + 1) != gap(here, way + 1) or gap(square, way) == 0)
    }
  }

  body = body_of(twice)
  sweeps_to_edge(body[0], now, way)
  prove last == acts(
    body,
    2,
    :turn_right,
    0,
    acts(body, 1, :turn_right, 0, after_statement(body[0], 0, now)),
  )
}

proof fn sweeps_both_ways(twice: Statement, now: Progress, way: Int) {
  require clears_line(twice), faces(now, way), now.steps_left >= 50
  require gap(now.robot.square, way) == side - 1

  spec (here, last) = (now.robot.square, after_statement(twice, 0, now))
  claim faces(last, way) and last.steps_left >= now.steps_left - 50
  claim gap(last.robot.square, way) == side - 1
    and gap(last.robot.square, way + 1) == gap(here, way + 1)
  claim every square in 0..64 {
    if is_in(last.robot.tokens_left, square) {
      is_in(now.robot.tokens_left, square) and gap(square, way + 1) != gap(here, way + 1)
    }
  } by {
    gaps_of(square, way)
  }

  goes_twice(twice, 3, now)
  sweeps_and_turns(twice, spent(now, 1, now.robot), way)
  once = after_block(body_of(twice), 0, spent(now, 1, now.robot))
  sweeps_and_turns(twice, spent(once, 1, once.robot), way + 2)
}

// The robot is at the start of a line, and any tokens are on it or to its right.
proof fn clears_the_rest(outer: Statement, now: Progress, way: Int) {
  spec lines_left = gap(now.robot.square, way + 1)

  require clears_lines(outer), faces(now, way), now.steps_left > 55 * (lines_left + 1)
  require gap(now.robot.square, way) == side - 1
  require every square in 0..64 {
    if is_in(now.robot.tokens_left, square) { gap(square, way + 1) <= lines_left }
  }

  decreases gap(now.robot.square, way + 1)

  claim has_collected(after_statement(outer, 0, now))

  unfold after_statement(outer, 0, now)
  if now.robot.tokens_left == 0 { return }

  (body, asked) = (body_of(outer), spent(now, 1, now.robot))
  next_statement(body, 0, 0, asked)
  sweeps_both_ways(body[0], asked, way)
  sideways = acts(body, 1, :turn_right, 0, after_statement(body[0], 0, asked))
  next_statement(body, 2, 0, sideways)
  open_floor(sideways, way + 1)
  unfold after_statement(body[2], 0, sideways)
  looked = spent(sideways, 1, sideways.robot)
  if lines_left == 0 {
    unfold after_block([], 0, looked)
    world.subset_by_squares(looked.robot.tokens_left, 0)
    unfold after_statement(outer, 0, acts(body, 3, :turn_left, 0, looked))
  } else {
    next = acts(body, 3, :turn_left, 0, acts(body_of(body[2]), 0, :move, 0, looked))
    clears_the_rest(outer, next, way)
  }
}

proof fn sweeping_passes(statements: [Statement], room: World, max_steps: Int) {
  require is_room_answer(statements), Exercise.room.is_kept_by(room), max_steps > 50 + 55 * side
  claim outcome_of(statements, room, max_steps) == :collected

  start = Progress { robot: Robot.at_start(room), steps_left: max_steps }
  next_statement(statements, 0, 0, start)
  reaches_corner(statements[0], start, Int(room.facing))
  cornered = after_statement(statements[0], 0, start)
  clears_the_rest(statements[1], cornered, Int(room.facing) + 2)
}
