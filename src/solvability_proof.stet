// Why any world whose tokens can be walked to can be solved within `enough_steps`.
//
// A walk round a tree of 64 squares takes 126 moves, each after two turns at most, and 64 takes.
import masks { first_set_bit }
import ./interpreter { Ending, Robot }
import ./meaning { Progress, after_action, after_block, is_ending }
import ./program { Action, Statement }
import ./world { Squares, World, are_neighbors, beside, can_walk_to_every_token, is_in, only, side }

pub const enough_steps = 126 * 3 + 64

pub spec data Solution { statements: List<Statement>, ending: Ending }

// Says whether some program collects every token in this world, within that many steps.
pub spec fn can_be_solved(world: World, max_steps: Int) -> Bool {
  opaque
  any solution: Solution { is_solution(solution, world, max_steps) }
}

pub spec fn is_solution(solution: Solution, world: World, max_steps: Int) -> Bool {
  solution.ending.outcome == :collected
    and is_ending(solution.ending, solution.statements, world, max_steps)
}

pub proof fn walkable_worlds_can_be_solved(world: World, max_steps: u32) {
  require can_walk_to_every_token(world), max_steps >= enough_steps
  claim can_be_solved(world, max_steps)

  tour_goes_everywhere(world, [world.start], only(world.start), max_steps)
}

spec fn is_route(route: [Int], walls: Squares) -> Bool {
  route.size > 0 and every i in 1..route.size {
    are_neighbors(route[i - 1], route[i]) and not is_in(walls, route[i])
  }
}

spec fn passes(route: [Int], squares: Squares) -> Bool {
  every square in 0..64 {
    if is_in(squares, square) { route.has(square) }
  }
}

// Each square is added to the tour by going there and back from a neighbor.
proof fn tour_goes_everywhere(world: World, route: [Int], visited: Squares, max_steps: u32) {
  require can_walk_to_every_token(world), max_steps >= enough_steps
  require is_route(route, world.walls), route[0] == world.start, passes(route, visited)
  require is_in(visited, world.start),
    visited & world.walls == 0,
    route.size < 2 * visited.count_ones()
  decreases 64 - visited.count_ones()
  claim can_be_solved(world, max_steps)

  frontier = beside(visited) & ~world.walls & ~visited
  if frontier == 0 {
    enclosed_areas_have_the_tokens(world, visited)
    route_is_solution(world, route, max_steps)
  } else {
    to = first_set_bit(frontier)
    from = neighbor_in(visited, to)
    at = route.find(from) else never
    one_more_square(visited, to, world.walls)
    there_and_back(route, at, to, world.walls, visited)
    tour_goes_everywhere(world, with_detour(route, at, to), visited | only(to), max_steps)
  }
}

pub proof fn enclosed_areas_have_the_tokens(start: World, area: Squares) {
  require can_walk_to_every_token(start),
    is_in(area, start.start),
    beside(area) & ~start.walls & ~area == 0
  claim every square in 0..64 {
    if is_in(start.tokens, square) { is_in(area, square) }
  } by {
    world.walk_stays_inside(start, area, square, 63)
  }
}

spec fn neighbor_in(squares: Squares, to: Int) -> Int {
  require 0 <= to < 64, is_in(beside(squares), to)
  claim is_in(squares, result) and are_neighbors(result, to) and are_neighbors(to, result)

  if is_in(squares, to - side) { return to - side }
  if is_in(squares, to + side) { return to + side }
  if to % side > 0 and is_in(squares, to - 1) { to - 1 } else { to + 1 }
}

proof fn one_more_square(squares: Squares, added: Int, walls: Squares) {
  require 0 <= added < 64, not is_in(squares, added), not is_in(walls, added), squares & walls == 0
  claim (squares | only(added)).count_ones() > squares.count_ones()
    and (squares | only(added)) & walls == 0
  claim every square in 0..64 {
    is_in(squares | only(added), square) == (is_in(squares, square) or square == added)
  }
}

spec fn with_detour(route: [Int], at: Int, to: Int) -> [Int] {
  require 0 <= at < route.size

  route[..at + 1] + [to] + route[at..]
}

proof fn there_and_back(route: [Int], at: Int, to: Int, walls: Squares, visited: Squares) {
  require is_route(route, walls), 0 <= at < route.size, passes(route, visited)
  require are_neighbors(route[at], to),
    are_neighbors(to, route[at]),
    not is_in(walls, to),
    not is_in(walls, route[at])

  spec longer = with_detour(route, at, to)
  claim is_route(longer, walls) and longer[0] == route[0] and longer.size == route.size + 2
  claim passes(longer, visited) and longer.has(to)
}

// The quarter turns to the right that point the robot at a neighbor.
spec fn turns_to(robot: Robot, to: Int) -> Int {
  way = if to == robot.square - side {
    0
  } else if to == robot.square + 1 {
    1
  } else if to == robot.square + side {
    2
  } else {
    3
  }

  (way - Int(robot.facing)).floor_mod(4)
}

// That's at least how many steps the robot needs to follow the route, and take what it finds.
spec fn work_left(route: [Int], robot: Robot) -> Int {
  if route.size <= 1 { return robot.tokens_left.count_ones() }
  turns = turns_to(robot, route[1])
  robot.tokens_left.count_ones() + (if turns == 3 { 1 } else { turns }) + 1 + 3 * (route.size - 2)
}

spec fn next_action(route: [Int], robot: Robot) -> Action? {
  if is_in(robot.tokens_left, robot.square) { return :take_token }
  if route.size <= 1 { return none }
  match turns_to(robot, route[1]) {
    0 => :move
    3 => :turn_left
    else => :turn_right
  }
}

spec fn route_after(route: [Int], action: Action) -> [Int] {
  if action == :move and route.size > 0 { route[1..] } else { route }
}

// Returns a program of at most that many actions.
spec fn program_for(route: [Int], robot: Robot, steps: Int) -> [Statement] {
  opaque
  if steps <= 0 { return [] }
  action = next_action(route, robot) else return []
  rest = program_for(route_after(route, action), after_action(robot, action), steps - 1)
  [Statement { line: 1, kind: :act(action) }] + rest
}

spec fn is_on_course(route: [Int], robot: Robot, walls: Squares) -> Bool {
  is_route(route, walls) and route[0] == robot.square and passes(route, robot.tokens_left)
}

proof fn one_token_fewer(tokens: Squares, square: Int) {
  require is_in(tokens, square)
  claim (tokens & ~only(square)).count_ones() < tokens.count_ones()
  claim every other in 0..64 {
    if is_in(tokens & ~only(square), other) { is_in(tokens, other) }
  }
}

proof fn action_makes_progress(route: [Int], robot: Robot, walls: Squares, action: Action) {
  require is_on_course(route, robot, walls), next_action(route, robot) == action
  claim not meaning.crashes(robot, action, walls)
  claim is_on_course(route_after(route, action), after_action(robot, action), walls)
  claim 0
    <= work_left(route_after(route, action), after_action(robot, action))
    < work_left(route, robot)

  if action == :take_token { one_token_fewer(robot.tokens_left, robot.square) }
}

proof fn program_collects(route: [Int], now: Progress, walls: Squares) {
  require is_on_course(route, now.robot, walls), now.stopped is none
  require work_left(route, now.robot) <= now.steps_left
  decreases now.steps_left

  spec last = after_block(program_for(route, now.robot, now.steps_left), walls, now)
  claim last.stopped is none and last.robot.tokens_left == 0 and last.steps_left >= 0

  if next_action(route, now.robot) is some(action) {
    action_makes_progress(route, now.robot, walls, action)
    next = Progress { robot: after_action(now.robot, action), steps_left: now.steps_left - 1 }

    program_collects(route_after(route, action), next, walls)
  } else {
    world.subset_by_squares(now.robot.tokens_left, 0)
  }
}

proof fn route_is_solution(world: World, route: [Int], max_steps: u32) {
  require is_on_course(route, Robot.at_start(world), world.walls),
    route.size < 128,
    max_steps >= enough_steps
  claim can_be_solved(world, max_steps)

  start = Progress { robot: Robot.at_start(world), steps_left: max_steps }
  program_collects(route, start, world.walls)
  statements = program_for(route, start.robot, max_steps)
  steps = max_steps - after_block(statements, world.walls, start).steps_left
  solution = Solution { statements, ending: Ending { outcome: :collected, steps: u32(steps) } }
  unfold meaning.outcome_of(statements, world, max_steps)
  unfold meaning.steps_of(statements, world, max_steps)
  prove is_solution(solution, world, max_steps)
  unfold can_be_solved(world, max_steps)
}
