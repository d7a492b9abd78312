// Why a robot that comes round never finishes, even if it took some tokens on the way.
//
// Run the same lap again with only the tokens that were left. The robot goes the same way, and this
// time it takes nothing, so it comes back to just where it was.
part of execution

// Says whether having fewer tokens, in this way, can't change where a robot goes.
pub spec fn makes_no_difference(code: Code, tokens: Squares, fewer: Squares) -> Bool {
  not code.asks_about_tokens
    or if code.steers_by_token_here { fewer == tokens } else { fewer != 0 or tokens == 0 }
}

pub spec fn State.with_tokens(self, tokens_left: Squares) -> State {
  State { ..self, robot: Robot { ..@robot, tokens_left } }
}

pub proof fn repeating_never_finishes(arena: Arena, earlier: State, later: State) {
  require arena.comes_before(earlier, later), later == earlier.with_tokens(later.robot.tokens_left)
  require makes_no_difference(arena.code, earlier.robot.tokens_left, later.robot.tokens_left)
  claim arena.never_finishes(later)

  prove every n: Count {
    if arena.comes_by(earlier, later, n) { arena.comes_before(later, later) }
  } by {
    lap_again(arena, earlier, n.value)
  }

  coming_round_never_finishes(arena, later)
}

proof fn tokens_only_go(arena: Arena, state: State, count: Int) {
  decreases count
  claim arena.after(state, count).robot.tokens_left & ~state.robot.tokens_left == 0

  if count > 0 { tokens_only_go(arena, arena.next(state), count - 1) }
}

proof fn next_takes_at_most(arena: Arena, state: State) {
  claim arena.next(state).robot.tokens_left & ~state.robot.tokens_left == 0
}

pub proof fn subsets(a: Squares, b: Squares, c: Squares, square: Int) {
  require a & ~b == 0, b & ~c == 0, 0 <= square < 64
  claim a & ~c == 0 and (a != c or b == c) and (c != 0 or b == 0) and (b != 0 or a == 0) by bits
  claim not is_in(a, square) or is_in(c, square) by bits
  claim b != c & ~only(square) or (a & ~only(square) == a and not is_in(a, square)) by bits
}

proof fn lap_again(arena: Arena, state: State, count: Int) {
  spec last = arena.after(state, count)
  spec left = last.robot.tokens_left

  require count > 0,
    not arena.is_finished(last),
    makes_no_difference(arena.code, state.robot.tokens_left, left)
  decreases (count, 0)

  claim arena.comes_before(state.with_tokens(left), last)

  if arena.is_finished(state) { finished_stays(arena, state, count) }
  next = arena.next(state)
  tokens_only_go(arena, next, count - 1)
  next_takes_at_most(arena, state)
  subsets(left, next.robot.tokens_left, state.robot.tokens_left, state.robot.square)
  prove code.fits_token_flags(
    arena.code.instructions, state.at, arena.code.asks_about_tokens,
    arena.code.steers_by_token_here,
  )
  if misses_a_token(arena, state, left) {
    // It looks before it takes, so now it skips the take.
    unfold arena.next(state)
    subsets(left, arena.next(next).robot.tokens_left, state.robot.tokens_left, state.robot.square)
    rest_of_lap(arena, state.with_tokens(left), arena.next(next), count - 2)
  } else {
    same_next(arena, state, left)
    rest_of_lap(arena, state.with_tokens(left), next, count - 1)
  }
}

spec fn misses_a_token(arena: Arena, state: State, left: Squares) -> Bool {
  arena.instruction(state) is :ask(question, _)
    and question.sensor == :token_here
    and is_in(state.robot.tokens_left, state.robot.square)
    and not is_in(left, state.robot.square)
}

proof fn same_next(arena: Arena, state: State, left: Squares) {
  require not misses_a_token(arena, state, left),
    arena.next(state) != wreck(),
    left & ~arena.next(state).robot.tokens_left == 0
  require arena.instruction(state) is not :ask(_, _)
    or makes_no_difference(arena.code, state.robot.tokens_left, left)
  require code.fits_token_flags(
    arena.code.instructions, state.at, arena.code.asks_about_tokens,
    arena.code.steers_by_token_here,
  )
  claim arena.next(state.with_tokens(left)) == arena.next(state).with_tokens(left)

  subsets(left, arena.next(state).robot.tokens_left, state.robot.tokens_left, state.robot.square)
}

proof fn rest_of_lap(arena: Arena, again: State, state: State, count: Int) {
  spec last = arena.after(state, count)
  spec left = last.robot.tokens_left

  require count >= 0,
    not arena.is_finished(last),
    makes_no_difference(arena.code, state.robot.tokens_left, left)
  require not arena.is_finished(again), arena.next(again) == state.with_tokens(left)
  decreases (count, 1)

  claim arena.comes_before(again, last)

  reaches_next(arena, again)
  if count == 0 {} else {
    lap_again(arena, state, count)
    comes_before_in_turn(arena, again, state.with_tokens(left), last)
  }
}

pub proof fn comes_before_in_turn(arena: Arena, a: State, b: State, c: State) {
  require arena.comes_before(a, b), arena.comes_before(b, c)
  claim arena.comes_before(a, c)

  prove every n: Count {
    if arena.comes_by(b, c, n) { arena.comes_before(a, c) }
  } by {
    comes_before_all_after(arena, a, b, c, arena.steps_in(b, n.value))
  }
}
