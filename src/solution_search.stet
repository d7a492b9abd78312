// Searches for a way to solve a world within a tight step limit.
import masks { first_set_bit }
import ./interpreter { Robot }
import ./program { Action, Statement }
import ./solvability_proof { can_be_solved, enough_steps }
import ./world {
  Direction, Square, Squares, World, beside, can_walk_to_every_token, has, only, shifted, side,
  west_column,
}

// A yes is always right. So is a no, unless the world is too crowded for the widest search.
pub fn finds_solution(world: World, max_steps: u32) -> Bool {
  proved require can_walk_to_every_token(world)
  claim if result { can_be_solved(world, max_steps) }
  claim if max_steps >= enough_steps { result }

  if max_steps >= enough_steps {
    proof solvability_proof.walkable_worlds_can_be_solved(world, max_steps)
    return true
  }

  // Nothing is proved of the search, so the plain interpreter tries what it found.
  actions = solution(world, max_steps) else return false
  statements = actions.map(action => Statement { line: 1, kind: :act(action) })
  ending = interpreter.run(statements, world, max_steps)
  if ending.outcome != :collected { panic("the search's solution doesn't work") }

  true
}

// How many robots a search follows at once. With many tokens, there are far too many routes to try
// them all. Most worlds are settled by the narrowest search, which is the quickest.
const widths = [8, 512, 32_768]

// A question uses a step and changes nothing, so the quickest program has only actions.
fn solution(world: World, max_steps: u32) -> List<Action>? {
  for width in widths {
    match search(world, max_steps, width) {
      :found(actions) => return actions
      :impossible => return none
      :too_narrow => {}
    }
  }

  none
}

type Search = found(List<Action>) | impossible | too_narrow

// A robot, with its last action and the place in the layer before of the robot that took it.
data Node { robot: Robot, steps_needed: Int, action: Action, parent: Size }

// A beam search. Each layer has the most promising robots that have taken one more step.
fn search(world: World, max_steps: u32, width: Size) -> Search {
  var robots: List<Robot> = [Robot.at_start(world)], seen = Set.of(robots)
  var layers = List<List<Node>>(), has_dropped_any = false
  while not robots.is_empty() {
    if robots[0].tokens_left == 0 { return :found(actions_of_first(layers)) }

    var layer = List<Node>()
    for parent, before in robots {
      for action in Action.all {
        robot = after(before, action, world.walls) else continue
        if seen.has(robot) { continue }
        steps_needed = least_steps(robot, world.walls)
        if layers.size + 1 + steps_needed > max_steps { continue }
        seen.add(robot)
        layer.push(Node { robot, steps_needed, action, parent })
      }
    }

    layer.sort_by_int(node => node.steps_needed)
    if layer.size > width { has_dropped_any = true }
    layer.truncate(width)
    robots = layer.map(node => node.robot)
    layers.push(layer)
  }

  if has_dropped_any { :too_narrow } else { :impossible }
}

fn actions_of_first(layers: [List<Node>]) -> List<Action> {
  var actions = List<Action>(), at = 0
  for layer in reverse layers {
    actions.push(layer[at].action)
    at = layer[at].parent
  }

  actions.reversed()
}

// Returns none for a crash, or a waste. It never helps to take nothing, or leave a token for later.
fn after(robot: Robot, action: Action, walls: Squares) -> Robot? {
  if (action == :take_token) != has(robot.tokens_left, robot.square) { return none }
  match action {
    :move => {
      ahead = shifted(only(robot.square), robot.facing) & ~walls
      Robot { ..robot, square: try Square.of(first_set_bit(ahead)) }
    }
    :turn_left => Robot { ..robot, facing: interpreter.left_of(robot.facing) }
    :turn_right => Robot { ..robot, facing: interpreter.right_of(robot.facing) }
    :take_token => Robot { ..robot, tokens_left: robot.tokens_left & ~only(robot.square) }
  }
}

// No program can take the robot's tokens in fewer steps than this.
fn least_steps(robot: Robot, walls: Squares) -> Int {
  robot.tokens_left.count_ones() + least_moves(robot, walls) + least_turns(robot, walls)
}

// A route is no shorter than the shortest tree that joins the robot and its tokens.
fn least_moves(robot: Robot, walls: Squares) -> Int {
  var joined = only(robot.square), moves = 0
  while robot.tokens_left & ~joined != 0 {
    waiting = robot.tokens_left & ~joined
    var reached = beside(joined) & ~walls
    if reached & waiting != 0 {
      moves += (reached & waiting).count_ones()
      joined |= reached & waiting
      continue
    }

    moves += 1
    while reached & waiting == 0 {
      reached |= beside(reached) & ~walls
      moves += 1
    }

    joined |= only(first_set_bit(reached & waiting))
  }

  moves
}

// Of the tokens that aren't straight ahead, those that share no row or column need a turn each.
fn least_turns(robot: Robot, walls: Squares) -> Int {
  var waiting = robot.tokens_left, ahead = only(robot.square), turns = 0
  while ahead != 0 {
    waiting &= ~ahead
    ahead = shifted(ahead, robot.facing) & ~walls
  }

  while Square.of(first_set_bit(waiting)) is some(token) {
    waiting &= ~((u64(0xff) << (token / side * side)) | (west_column << (token % side)))
    turns += 1
  }

  turns
}
