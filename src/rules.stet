// Works out in advance what a program does between one move and the next.
//
// A robot that stays on its square can only ever see a few things. So from each place where it can
// be in the program, there are only a few paths to its next move. A rule is one of those: the
// readings that send a robot down it, and all that it does on the way.
import ./code { Code, Instruction }
import ./program { Question }

pub type QuarterTurns = Int where 0 <= it < 4

// What can be known of a robot before its rule starts. These number the rules' readings, of which
// the first four are whether it would face a wall after turning right that many times.
pub const token_here = 4
pub const token_anywhere = 5
pub const token_elsewhere = 6
pub const never_true = 7

pub inline fn has_a_round(counter: Size) -> Size { 8 + 2 * counter }

pub inline fn has_many_rounds(counter: Size) -> Size { has_a_round(counter) + 1 }

pub fn reading_count(code: Code) -> Size { has_a_round(code.counter_widths.size) }

// A rule can go round a repeat this many times without knowing just how many rounds are left.
pub const many_rounds_width = 3
const many_rounds: u32 = 1 << many_rounds_width

// A rule's steps fit in this many bits.
pub const steps_width = 6
const max_rule_steps = (1 << steps_width) - 1

pub data Condition { reading: Size, answer: Bool }

// A counter is 0 whenever its repeat isn't running, so that's what `start` finds there.
pub type Change = start(counter: Size, rounds: u32) | spend(counter: Size, rounds: u32)

// Places are numbered in the order that they're found.
pub type Next =
  | move(place: Size)
  | stay(place: Size)
  | halt
  | spin  // goes round a loop for ever, without moving

pub data Rule {
  conditions: List<Condition> = [],
  turns: QuarterTurns = 0,
  takes_token: Bool = false,
  changes: List<Change> = [],
  steps: Size = 0,
  next: Next,
}

// Where a robot is in the code, and what it has done since it last moved or stayed.
data Place { at: Size, turns: QuarterTurns = 0, takes_token: Bool = false, steps: Size = 0 }

// The places that have been found. A place's rules are only worked out when they're asked for,
// since a program may be very long.
pub type Rulebook { places: List<Place> = [], place_numbers: Map<Place, Size> = Map() }

pub const start = 0

// Each reading that a path needs can double the rules. So past the places that homework has, a
// robot stays where it is after a few, and carries on at its next turn.
pub const homework_places = 32
const few_readings = 2

pub fn Rulebook.new(code: Code) -> Rulebook {
  var book = Rulebook {}
  _ = book.number_of(place_from(code, 0))
  book
}

// Returns how far down the code a place is.
pub fn Rulebook.position(self, number: Size) -> Size { @places[number].at }

// A robot follows the first of these whose conditions it meets, and the last has no conditions.
pub fn Rulebook.rules_at(edit self, code: Code, number: Size) -> List<Rule> {
  max_known = if number < homework_places { Int.max_value() } else { few_readings }
  @rules_along(code, Path { place: @places[number], max_known })
}

fn Rulebook.number_of(edit self, place: Place) -> Size {
  if @place_numbers.get(place) is some(number) { return number }
  @place_numbers[place] = @places.size
  @places.push(place)
  @places.size - 1
}

// Runs ahead through turns, takes and jumps, so that moves that go on alike lead to one place.
fn place_from(code: Code, at: Size) -> Place {
  var place = Place { at }
  while place.steps < max_rule_steps / 2 and place.pass(code.instructions[place.at]) {}
  place
}

// Carries out an instruction, and returns true, if it's one that depends on nothing.
fn Place.pass(edit self, instruction: Instruction) -> Bool {
  match instruction {
    :act(:turn_left) => @turns = (@turns + 3) % 4
    :act(:turn_right) => @turns = (@turns + 1) % 4
    :act(:take_token) => @takes_token = true
    :jump(to) => {
      @at = to
      return true
    }
    else => return false
  }

  @step_to(@at + 1)
  true
}

fn Place.step_to(edit self, at: Size) {
  @at = at
  @steps += 1
}

// A way through the code from a place, as far as it has been followed.
type Path {
  place: Place,
  max_known: Int,
  known: List<Condition> = [],
  changes: List<Change> = [],                  // at most one for each counter
  asked_at: List<(Place, List<Change>)> = [],  // with no steps in the places
}

// Why a path can't be followed any further.
type Stop = needs(reading: Size) | moves | halts | spins | pauses

fn Rulebook.rules_along(edit self, code: Code, take path: Path) -> List<Rule> {
  var ahead = path
  next: Next = match ahead.follow(code) {
    :needs(reading) => {
      if_yes = @rules_along(code, ahead.knowing(Condition { reading, answer: true }))
      if_no = @rules_along(code, ahead.knowing(Condition { reading, answer: false }))

      // Only the rules that come first need the condition, so those are the fewer.
      if if_yes.size < if_no.size {
        return with_condition(if_yes, Condition { reading, answer: true }) + if_no
      }

      return with_condition(if_no, Condition { reading, answer: false }) + if_yes
    }
    :moves => :move(@number_of(place_from(code, ahead.place.at)))
    :pauses => :stay(@number_of(Place { at: ahead.place.at }))
    :halts => :halt
    :spins => :spin
  }

  Place { turns, takes_token, steps, .. } = ahead.place
  changes = ahead.changes.filter(change => change is not :start(_, 0))
  [Rule { turns, takes_token, changes, steps, next }]
}

fn with_condition(rules: [Rule], condition: Condition) -> List<Rule> {
  rules.map(rule => Rule { ..rule, conditions: rule.conditions + [condition] })
}

fn Path.knowing(self, condition: Condition) -> Path { Path { ..self, known: @known + [condition] } }

fn Path.follow(edit self, code: Code) -> Stop {
  loop {
    @advance(code) catch stop { return stop }
  }
}

// Carries out one instruction, or fails with a Stop.
fn Path.advance(edit self, code: Code) {
  if @place.steps == max_rule_steps { fail Stop.pauses }

  instruction = code.instructions[@place.at]
  match instruction {
    :act(:move) => {
      @place.step_to(@place.at + 1)
      fail Stop.moves
    }
    :act(_) | :jump(_) => _ = @place.pass(instruction)
    :ask(question, exit) => {
      answer = @answer(@reading_for(question)) != question.is_negated
      state = (Place { ..@place, steps: 0 }, copy @changes)
      if @asked_at.has(state) { fail Stop.spins }
      @asked_at.push(state)
      @place.step_to(if answer { @place.at + 1 } else { exit })
    }
    :set_rounds(counter, rounds) => {
      @put(:start(counter, rounds))
      @place.at += 1
    }
    :next_round(counter, exit) => if @begin_round(counter, code.counter_widths[counter]) {
      @place.step_to(@place.at + 1)
    } else {
      @place.at = exit
    }
    :halt => fail Stop.halts
  }
}

// Returns none if the sensor is sure to say no.
fn Path.reading_for(self, question: Question) -> Size? {
  match question.sensor {
    :wall_ahead => @place.turns
    :wall_right => (@place.turns + 1) % 4
    :wall_left => (@place.turns + 3) % 4
    :token_here => if @place.takes_token { none } else { token_here }
    :tokens_remain => if @place.takes_token { token_elsewhere } else { token_anywhere }
  }
}

fn Path.answer(self, wanted: Size?) -> Bool {
  reading = wanted else return false
  if @known.first_where(known => known.reading == reading) is some(condition) {
    return condition.answer
  }

  fail if @known.size < @max_known { Stop.needs(reading) } else { Stop.pauses }
}

// Returns false if the repeat has no rounds left.
fn Path.begin_round(edit self, counter: Size, width: Size) -> Bool {
  match @changes.first_where(change => change.counter() == counter) {
    none => {
      if not @answer(has_a_round(counter)) { return false }
      @put(:spend(counter, 1))
    }
    some(:start(_, 0)) => return false
    some(:start(_, rounds)) => @put(:start(counter, rounds - 1))
    some(:spend(_, rounds)) => {
      may_have_many = width > many_rounds_width and rounds < many_rounds
      if not (may_have_many and @answer(has_many_rounds(counter))) { fail Stop.pauses }
      @put(:spend(counter, rounds + 1))
    }
  }

  true
}

fn Path.put(edit self, change: Change) {
  if @changes.find_where(other => other.counter() == change.counter()) is some(i) {
    @changes[i] = change
  } else {
    @changes.push(change)
  }
}

pub inline fn Change.counter(self) -> Size {
  match self {
    :start(counter, _) | :spend(counter, _) => counter
  }
}
