// How the pieces of a run fit together.
part of execution

proof fn runs_add_up(arena: Arena, state: State, first: Int, second: Int) {
  require first >= 0, second >= 0
  decreases first
  claim arena.after(state, first + second) == arena.after(arena.after(state, first), second)
  claim arena.steps_in(state, first + second)
    == arena.steps_in(state, first) + arena.steps_in(arena.after(state, first), second)

  if first > 0 { runs_add_up(arena, arena.next(state), first - 1, second) }
}

proof fn finished_stays(arena: Arena, state: State, count: Int) {
  require arena.is_finished(state)
  decreases count
  claim arena.after(state, count) == state and arena.steps_in(state, count) == 0

  if count > 0 { finished_stays(arena, state, count - 1) }
}

pub proof fn reaches_next(arena: Arena, state: State) {
  claim arena.reaches(state, arena.next(state), arena.next_steps(state))
  claim arena.is_finished(state) or arena.comes_before(state, arena.next(state))

  unfold arena.after(state, 1) 2
}

pub proof fn reaches_on(arena: Arena, a: State, b: State, c: State, first: Int, second: Int) {
  require arena.reaches(a, b, first), arena.reaches(b, c, second)
  claim arena.reaches(a, c, first + second)

  prove every m: Count {
    every n: Count {
      if arena.reaches_by(a, b, first, m) and arena.reaches_by(b, c, second, n) {
        arena.reaches(a, c, first + second)
      }
    }
  } by {
    runs_add_up(arena, a, m.value, n.value)
  }
}

pub proof fn comes_before_all_after(arena: Arena, a: State, b: State, c: State, steps: Int) {
  require arena.comes_before(a, b), arena.reaches(b, c, steps)
  claim arena.comes_before(a, c)

  prove every m: Count {
    every n: Count {
      if arena.comes_by(a, b, m) and arena.reaches_by(b, c, steps, n) { arena.comes_before(a, c) }
    }
  } by {
    runs_add_up(arena, a, m.value, n.value)
  }
}

// Takes a run one instruction further.
pub proof fn reaches_one_more(arena: Arena, from: State, state: State, steps: Int) {
  require arena.reaches(from, state, steps)
  claim arena.reaches(from, arena.next(state), steps + arena.next_steps(state))
  claim arena.is_finished(state) or arena.comes_before(from, arena.next(state))

  reaches_next(arena, state)
  reaches_on(arena, from, state, arena.next(state), steps, arena.next_steps(state))
  prove every n: Count {
    if arena.reaches_by(from, state, steps, n) and not arena.is_finished(state) {
      arena.comes_before(from, arena.next(state))
    }
  } by {
    if arena.is_finished(from) { finished_stays(arena, from, n.value) }
    runs_add_up(arena, from, n.value, 1)
  }
}

// Says whether a robot goes on for more than that many steps.
spec fn Arena.outlasts(self, from: State, steps: Int) -> Bool {
  opaque
  any count: Count { @outlasts_by(from, steps, count) }
}

spec fn Arena.outlasts_by(self, from: State, steps: Int, count: Count) -> Bool {
  count.value >= 0 and @steps_in(from, count.value) > steps
}

proof fn outlasts_from_earlier(arena: Arena, a: State, b: State, first: Int, second: Int) {
  require arena.reaches(a, b, first), arena.outlasts(b, second)
  claim arena.outlasts(a, first + second)

  prove every m: Count {
    every n: Count {
      if arena.reaches_by(a, b, first, m) and arena.outlasts_by(b, second, n) {
        arena.outlasts(a, first + second)
      }
    }
  } by {
    runs_add_up(arena, a, m.value, n.value)
  }
}

// Every state of a run is on the way to its finish.
proof fn on_the_way(arena: Arena, from: State, finish: Int, other: Int) {
  require finish >= 0, other >= 0, arena.is_finished(arena.after(from, finish))
  claim arena.steps_in(from, other) <= arena.steps_in(from, finish)
  claim arena.after(arena.after(from, other), max(finish - other, 0)) == arena.after(from, finish)
}

proof fn finish_comes_last(arena: Arena, from: State, last: State, steps: Int, more: Int) {
  require arena.reaches(from, last, steps), arena.is_finished(last), steps <= more
  claim not arena.outlasts(from, more)

  prove every m: Count {
    every n: Count {
      if arena.reaches_by(from, last, steps, m) { not arena.outlasts_by(from, more, n) }
    }
  } by {
    on_the_way(arena, from, m.value, n.value)
  }
}

proof fn only_one_finish(
  arena: Arena,
  from: State,
  a: State,
  a_steps: Int,
  b: State,
  b_steps: Int,
) {
  require arena.reaches(from, a, a_steps), arena.is_finished(a)
  require arena.reaches(from, b, b_steps), arena.is_finished(b)
  claim a == b and a_steps == b_steps

  prove every m: Count {
    every n: Count {
      if arena.reaches_by(from, a, a_steps, m) and arena.reaches_by(from, b, b_steps, n) {
        a == b and a_steps == b_steps
      }
    }
  } by {
    on_the_way(arena, from, m.value, n.value)
    on_the_way(arena, from, n.value, m.value)
  }
}

proof fn no_finish_on_the_way(
  arena: Arena,
  from: State,
  state: State,
  steps: Int,
  last: State,
  last_steps: Int,
) {
  require arena.reaches(from, state, steps),
    arena.never_finishes(state),
    arena.reaches(from, last, last_steps)
  claim not arena.is_finished(last)

  prove every m: Count {
    every n: Count {
      if arena.reaches_by(from, last, last_steps, m) and arena.reaches_by(from, state, steps, n) {
        not arena.is_finished(last)
      }
    }
  } by {
    on_the_way(arena, from, m.value, n.value)
  }
}

pub proof fn finishes_here(arena: Arena, from: State, last: State, steps: Int) {
  require arena.reaches(from, last, steps), arena.is_finished(last)
  claim arena.finishes(from, last.outcome(), steps)
}

pub proof fn never_finishes_from_earlier(arena: Arena, from: State, state: State, steps: Int) {
  require arena.reaches(from, state, steps), arena.never_finishes(state)
  claim arena.never_finishes(from)

  prove every n: Count { not arena.is_finished_by(from, n) } by {
    (last, last_steps) = (arena.after(from, n.value), arena.steps_in(from, n.value))
    no_finish_on_the_way(arena, from, state, steps, last, last_steps)
  }
}

pub proof fn coming_round_never_finishes(arena: Arena, state: State) {
  require arena.comes_before(state, state)
  claim arena.never_finishes(state)

  prove every lap: Count {
    every n: Count {
      if arena.comes_by(state, state, lap) { not arena.is_finished_by(state, n) }
    }
  } by {
    no_finish_in_laps(arena, state, lap.value, n.value)
  }
}

proof fn no_finish_in_laps(arena: Arena, state: State, lap: Int, count: Int) {
  require lap > 0, count >= 0, arena.after(state, lap) == state, not arena.is_finished(state)
  decreases count
  claim not arena.is_finished(arena.after(state, count))

  if count >= lap {
    runs_add_up(arena, state, lap, count - lap)
    no_finish_in_laps(arena, state, lap, count - lap)
  } else if arena.is_finished(arena.after(state, count)) {
    runs_add_up(arena, state, count, lap - count)
    finished_stays(arena, arena.after(state, count), lap - count)
  }
}

pub proof fn stays_tidy(arena: Arena, from: State, to: State, steps: Int) {
  require arena.is_tidy(from), arena.reaches(from, to, steps)
  claim arena.is_tidy(to)

  prove every n: Count {
    if arena.reaches_by(from, to, steps, n) { arena.is_tidy(to) }
  } by {
    tidy_after(arena, from, n.value)
  }
}

proof fn tidy_after(arena: Arena, state: State, count: Int) {
  require arena.is_tidy(state)
  decreases count
  claim arena.is_tidy(arena.after(state, count))

  if count > 0 { tidy_after(arena, arena.next(state), count - 1) }
}
