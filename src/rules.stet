// Works out in advance what a program does between one move and the next.
//
// A robot that stays on its square can only ever see a few things. So from each place where it can
// be in the program, there are only a few paths to its next move. A rule is one of those: the
// readings that send a robot down it, and all that it does on the way.
import ./code { Code, Instruction }
import ./execution { Arena, State }
import ./interpreter { Robot }
import ./meaning { after_action, sees_wall }
import ./program { Question }
import ./world { Squares, is_in, only }

part proofs/right_rules, proofs/paths

pub type QuarterTurns = Int where 0 <= it < 4

// What can be known of a robot before its rule starts. These number the rules' readings, of which
// the first four are whether it would face a wall after turning right that many times.
pub const wall_reading_count = 4
pub const token_here = wall_reading_count
pub const token_anywhere = token_here + 1
pub const token_elsewhere = token_here + 2

// Those are all that a robot learns by looking around.
pub const sensor_reading_count = token_elsewhere + 1
pub const never_true = sensor_reading_count

// Every program has the readings above. After them come two for each of its repeats' counters.
pub const fixed_reading_count = never_true + 1

pub inline fn has_a_round(counter: Size) -> Size { fixed_reading_count + 2 * counter }

pub inline fn has_many_rounds(counter: Size) -> Size { has_a_round(counter) + 1 }

pub fn reading_count(code: Code) -> Size { has_a_round(code.counter_widths.size) }

// A rule can go round a repeat this many times without knowing just how many rounds are left.
pub const many_rounds_width = 3
pub const many_rounds: u32 = 1 << many_rounds_width

// A rule's steps fit in this many bits.
pub const steps_width = 6
const max_rule_steps = (1 << steps_width) - 1

pub data Condition { reading: Size, answer: Bool }

// A counter is 0 whenever its repeat isn't running, so that's what `start` finds there.
pub type Change = start(counter: Size, rounds: u32) | spend(counter: Size, rounds: u32)

// Places are numbered in the order that they're found.
pub type Next =
  | move(place: Size)
  | stay(place: Size)
  | halt
  | spin  // goes round a loop for ever, without moving

pub data Rule {
  conditions: List<Condition> = [],
  turns: QuarterTurns = 0,
  takes_token: Bool = false,
  changes: List<Change> = [],
  steps: Size = 0,
  next: Next,
}

// Where a robot is in the code, and what it has done since it last moved or stayed.
pub data Place { at: Size, turns: QuarterTurns = 0, takes_token: Bool = false, steps: Size = 0 }

// The places that have been found. A place's rules are only worked out when they're asked for,
// since a program may be very long.
pub type Rulebook { pub readonly places: List<Place> = [], place_numbers: Map<Place, Size> = Map() }
  claim every place, number in @place_numbers { @places.get(number) == place }
  claim every place in @places { place.steps < max_rule_steps }

pub const start = 0

// Each reading that a path needs can double the rules. So past the places that homework has, a
// robot stays where it is after a few, and carries on at its next turn.
pub const homework_places = 32
const few_readings = 2

pub fn Rulebook.new(code: Code) -> Rulebook {
  claim result.places.size == 1 and result.places[start].is_on_from(code, 0)

  var book = Rulebook {}
  _ = book.number_of(place_from(code, 0))
  book
}

// Returns how far down the code a place is.
pub fn Rulebook.position(self, number: Size) -> Size { @places[number].at }

// A robot follows the first of these whose conditions it meets, and the last has no conditions.
pub fn Rulebook.rules_at(edit self, code: Code, number: Size) -> List<Rule> {
  claim (old @places).is_prefix_of(@places) and number < @places.size
  claim are_right(result, code, @places, @places[number], [])

  max_known = if number < homework_places { Int.max_value() } else { few_readings }
  place = @places[number]
  path = Path { origin: proof_only(place), place, max_known }
  proof new_path_is_true(path, code)
  @rules_along(code, path)
}

fn Rulebook.number_of(edit self, place: Place) -> Size {
  proved require place.steps < max_rule_steps
  claim (old @places).is_prefix_of(@places) and @places.get(result) == place
  claim @places.size <= old @places.size + 1

  if @place_numbers.get(place) is some(number) { return number }
  @place_numbers[place] = @places.size
  @places.push(place)
  @places.size - 1
}

// Runs ahead through turns, takes and jumps, so that moves that go on alike lead to one place.
fn place_from(code: Code, at: Size) -> Place {
  claim result.is_on_from(code, at) and result.steps < max_rule_steps

  var place = Place { at }
  while place.steps < max_rule_steps / 2 {
    spec before = place
    if not place.pass(code.instructions[place.at]) { break }
    proof passing_goes_on(code, at, before, place)
  }

  place
}

// Carries out an instruction, and returns true, if it's one that depends on nothing.
fn Place.pass(edit self, instruction: Instruction) -> Bool {
  claim result == (instruction is :act(:turn_left | :turn_right | :take_token) | :jump(_))
  claim if result { @has_passed(old self, instruction) } else { self == old self }

  match instruction {
    :act(:turn_left) => @turns = (@turns + 3) % 4
    :act(:turn_right) => @turns = (@turns + 1) % 4
    :act(:take_token) => @takes_token = true
    :jump(to) => {
      @at = to
      return true
    }
    else => return false
  }

  @step_to(@at + 1)
  true
}

fn Place.step_to(edit self, at: Size) {
  @at = at
  @steps += 1
}

// A way through the code from a place, as far as it has been followed.
type Path {
  origin: ProofOnly<Place>,
  place: Place,
  max_known: Int,
  known: List<Condition> = [],
  changes: List<Change> = [],                  // at most one for each counter
  asked_at: List<(Place, List<Change>)> = [],  // with no steps in the places
}

// Why a path can't be followed any further.
type Stop = needs(reading: Size) | moves | halts | spins | pauses

fn Rulebook.rules_along(edit self, code: Code, take path: Path) -> List<Rule> {
  proved require path.is_true(code)
  claim (old @places).is_prefix_of(@places)
  claim are_right(result, code, @places, path.origin, path.known)

  var ahead = path
  stop = ahead.follow(code)
  spec stopped = ahead
  next: Next = match stop {
    :needs(reading) => return @rules_either_way(code, ahead, reading)
    :moves => {
      ahead.place.step_to(ahead.place.at + 1)
      :move(@number_of(place_from(code, ahead.place.at)))
    }
    :pauses => :stay(@number_of(Place { at: ahead.place.at }))
    :halts => :halt
    :spins => :spin
  }

  Place { turns, takes_token, steps, .. } = ahead.place
  changes = ahead.changes.filter(change => change is not :start(_, 0))
  rule = Rule { turns, takes_token, changes, steps, next }
  proof one_rule_is_right(stopped, stop, rule, code, @places)
  [rule]
}

fn Rulebook.rules_either_way(edit self, code: Code, path: Path, reading: Size) -> List<Rule> {
  proved require path.is_true(code) and path.is_stopped_by(:needs(reading), code)
  claim (old @places).is_prefix_of(@places)
  claim are_right(result, code, @places, path.origin, path.known)

  (yes, no) = (Condition { reading, answer: true }, Condition { reading, answer: false })
  if_yes = @rules_along(code, path.knowing(yes))
  if_no = @rules_along(code, path.knowing(no))

  // Only the rules that come first need the condition, so those are the fewer.
  (condition, first, rest) = if if_yes.size < if_no.size {
    (yes, if_yes, if_no)
  } else {
    (no, if_no, if_yes)
  }

  spec others = rest
  rules = with_condition(first, condition) + rest
  proof split_rules_are_right(
    rules, condition, first, others, code, @places, path.origin, path.known,
  )
  rules
}

fn with_condition(rules: [Rule], condition: Condition) -> List<Rule> {
  claim result.size == rules.size
  claim every i in 0..rules.size { result[i].adds_condition(rules[i], condition) }

  rules.map(rule => Rule { ..rule, conditions: rule.conditions + [condition] })
}

fn Path.knowing(self, condition: Condition) -> Path { Path { ..self, known: @known + [condition] } }

fn Path.follow(edit self, code: Code) -> Stop {
  proved require @is_true(code)
  claim @is_true(code) and @is_stopped_by(result, code)
  claim @origin == old @origin and @known == old @known

  loop {
    spec before = self
    @advance(code) catch stop { return stop }
    proof advancing_is_true(before, self, code)
  }
}

// Carries out one instruction, or fails with a Stop.
fn Path.advance(edit self, code: Code) {
  proved require @is_sound(code)
  claim if succeeds { @has_advanced(old self, code) }
  claim if fails stop { self == old self and @is_stopped_by(stop, code) }

  if @place.steps == max_rule_steps { fail Stop.pauses }

  instruction = code.instructions[@place.at]
  match instruction {
    :act(:move) => fail Stop.moves
    :act(_) | :jump(_) => _ = @place.pass(instruction)
    :ask(question, exit) => {
      answer = @answer(@place.reading_for(question)) != question.is_negated
      state = (Place { ..@place, steps: 0 }, copy @changes)
      if @asked_at.has(state) { fail Stop.spins }
      @asked_at.push(state)
      @place.step_to(if answer { @place.at + 1 } else { exit })
    }
    :set_rounds(counter, rounds) => {
      put(edit @changes, :start(counter, rounds))
      @place.at += 1
    }
    :next_round(counter, exit) => if @next_round(counter, code.counter_widths[counter])
        is some(change) {
      put(edit @changes, change)
      @place.step_to(@place.at + 1)
    } else {
      @place.at = exit
    }
    :halt => fail Stop.halts
  }
}

// Returns none if the sensor is sure to say no.
fn Place.reading_for(self, question: Question) -> Size? {
  match question.sensor {
    :wall_ahead => @turns
    :wall_right => (@turns + 1) % 4
    :wall_left => (@turns + 3) % 4
    :token_here => if @takes_token { none } else { token_here }
    :tokens_remain => if @takes_token { token_elsewhere } else { token_anywhere }
  }
}

fn Path.answer(self, wanted: Size?) -> Bool {
  claim if succeeds { @knows(wanted, result) }
  claim if fails stop { wanted is some(reading) and @lacks(reading, stop) }

  reading = wanted else return false
  if @known.first_where(known => known.reading == reading) is some(condition) {
    return condition.answer
  }

  fail if @known.size < @max_known { Stop.needs(reading) } else { Stop.pauses }
}

// Returns what a repeat's counter becomes in its next round, or none if it has no rounds left.
fn Path.next_round(self, counter: Size, width: Size) -> Change? {
  claim if succeeds {
    if result is some(change) { @goes_round(counter, change) } else { @has_no_rounds(counter) }
  }

  claim if fails stop {
    stop is :needs(_) | :pauses and (@changes.size > 0 or @lacks(has_a_round(counter), stop))
  }

  match change_to(@changes, counter) {
    none => if @answer(has_a_round(counter)) { :spend(counter, 1) } else { none }
    some(:start(_, 0)) => none
    some(:start(_, rounds)) => :start(counter, rounds - 1)
    some(:spend(_, rounds)) => {
      may_have_many = width > many_rounds_width and rounds < many_rounds
      if not (may_have_many and @answer(has_many_rounds(counter))) { fail Stop.pauses }
      :spend(counter, rounds + 1)
    }
  }
}

fn change_to(changes: [Change], counter: Size) -> Change? {
  claim result == change_in(changes, counter)

  changes.first_where(change => change.counter() == counter)
}

fn put(edit changes: List<Change>, change: Change) {
  proved require are_distinct(changes)
  claim has_put(changes, old changes, change)

  if changes.find_where(other => other.counter() == change.counter()) is some(i) {
    changes[i] = change
  } else {
    changes.push(change)
  }
}

pub inline fn Change.counter(self) -> Size {
  match self {
    :start(counter, _) | :spend(counter, _) => counter
  }
}
