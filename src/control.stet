// Where each lane's robot is in the program, and so what it does next.
//
// Each place has a mask of the lanes that are waiting there, and its rules split that mask by what
// the robots can see. A finished robot is in no mask.
import ./code { Code }
import ./fleet { Fleet }
import ./lane_masks { Lanes, is_empty, lane_count, no_lanes, word_count }
import ./planes { both, either, is_set, number_in, without }
import ./plans {
  Deed, Deeds, Group, Plan, Steps, deed_of, first_met, no_deed, rule_for, rules_in, seen_by,
  steps_of,
}
import ./rounds { Rounds }
import ./rules {
  Next, Place, Rule, Rulebook, Situation, after_changes, all_fit, are_right, fixed_reading_count,
  steps_width,
}
import ./squad { Color, color_of }
import ./waiting { Waiting, in_several_spots, nowhere, place_of, ready_at, resting_at }

part proofs/deciding

pub type Control {
  pub readonly steps: Steps = [no_lanes; steps_width],
  pub readonly readings: List<Lanes>,
  pub readonly waiting: [Waiting; 2],  // for the next turn of each color
  pub readonly rounds_left: Rounds,
  pub readonly rulebook: Rulebook,
  plans: List<Plan> = [],     // for the first of the rulebook's places
  places_in_reach: Size = 1,  // A robot may be at any of this many.
  pub readonly code: ProofOnly<Code>,
}
  claim are_right_plans(@plans, @code, @rulebook.places)
  claim @rulebook.places.get(rules.start) is some(first) and first.is_on_from(@code, 0)
  claim @rounds_left.widths == @code.counter_widths and @rounds_left.is_settled()
  claim @rounds_left.are_shown_by(@readings) and are_unused(@readings, @code)
  claim every method { @follows_on(old self) }

pub fn Control.new(code: Code) -> Control {
  claim result.code == code

  (readings, rounds_left) =
    (List.filled(rules.reading_count(code), no_lanes), Rounds.new(code.counter_widths))
  rulebook = Rulebook.new(code)
  proof rounds.cleared_rounds(rounds_left, readings)
  Control {
    readings,
    waiting: [Waiting.new(1), Waiting.new(1)],
    rounds_left,
    rulebook,
    code: proof_only(code),
  }
}

// Puts these lanes at the start of the program. Those on the second color rest until its turn.
pub inline fn Control.start(edit self, lanes: Lanes, on_second_color: Lanes) {
  claim every lane in 0..lane_count {
    if is_set(lanes, lane) {
      @waiting[0].spot_of(lane) == Int(is_set(on_second_color, lane))
        and @waiting[1].spot_of(lane) == nowhere
        and every left in @rounds_left.left(lane) { left == 0 }
    }
  }

  proof rounds.other_readings_can_change(@rounds_left, @readings, @readings)
  @rounds_left.clear()
  for edit reading in @readings { reading = no_lanes }
  proof rounds.cleared_rounds(@rounds_left, @readings)
  @waiting[0].clear()
  @waiting[1].clear()
  @waiting[0].add(ready_at(rules.start), without(lanes, on_second_color))
  @waiting[0].add(resting_at(rules.start), both(lanes, on_second_color))
}

// Takes the readings of walls and tokens, for the robots on this color.
pub inline fn Control.look(edit self, code: Code, fleet: Fleet, color: Color) {
  proved require code == @code
  claim @waiting == old @waiting
    and @rounds_left == old @rounds_left
    and @rulebook.places == old @rulebook.places
  claim every lane in 0..lane_count {
    if fleet.uses(lane) and color_of(fleet.robot(lane).square) == color {
      @has_readings_of(fleet, lane)
    }
  } by {
    readings_are_true(self, fleet, lane)
  }

  fleet.look(color, code.asks_about_tokens, edit @readings)
}

// Each spot where robots wait costs a pass over all the lanes, in every turn. Holding robots back
// costs turns, so this many spots are put up with. The number only affects the speed.
const max_spots_together = 8

// In a long program, the robots can spread over so many places that each has a mask to itself.
pub inline fn Control.is_spread_out(self, color: Color) -> Bool {
  @places_in_reach > rules.homework_places and @waiting[color].spots.size > max_spots_together
}

// In instructions. That's more than homework has.
const max_lead = 64

// Has the robots that are far down the code rest, so that the others catch up. Returns their lanes.
pub simd fn Control.hold_back_leaders(edit self, color: Color, running: Lanes) -> Lanes {
  claim @rounds_left == old @rounds_left
  claim every lane in 0..lane_count {
    is_held_back(@waiting, old @waiting, color, running, result, lane)
  }

  var rear = Int.max_value(), held = no_lanes
  for spot in @waiting[color].spots {
    if is_empty(both(@waiting[color].at(spot), running)) { continue }
    rear = min(rear, @rulebook.position(place_of(spot)))
  }

  proof lane_masks.no_lane_is_set()
  for i in 0..@waiting[color].spots.size {
    spot = @waiting[color].spots[i]
    place = place_of(spot)
    if spot == resting_at(place) or @rulebook.position(place) - max_lead <= rear { continue }

    lanes = both(@waiting[color].remove(spot), running)
    if not is_empty(lanes) { @waiting[1 - color].add(resting_at(place), lanes) }
    held = either(held, lanes)
  }

  held
}

// Sets what the running robots on this color do in their turn, and returns the most steps that any
// of them takes. Each one's own steps are only set if they're wanted.
pub inline fn Control.decide(
  edit self,
  code: Code,
  color: Color,
  running: Lanes,
  wants_steps: Bool,
  edit deeds: Deeds,
) -> Size {
  proved require code == @code
  claim @has_decided(old self, color, running, wants_steps, deeds, result)

  if @plans.size < @places_in_reach { @add_plans(code) }
  if wants_steps {
    @follow_with_steps(color, running, edit deeds)
  } else {
    @follow_without_steps(color, running, edit deeds)
  }
}

// Plans are only worked out as robots come near them, since a program may be very long.
fn Control.add_plans(edit self, code: Code) {
  proved require code == @code
  claim @readings == old @readings
    and @rounds_left == old @rounds_left
    and have_same_spots(@waiting, old @waiting)

  while @plans.size < @places_in_reach {
    spec places = @rulebook.places
    found = @rulebook.rules_at(code, @plans.size)
    plan = Plan.of(found)
    proof one_more_plan(@plans, plan, code, places, @rulebook.places)
    @waiting[0].grow_to(plan.place_count)
    @waiting[1].grow_to(plan.place_count)
    @plans.push(plan)
  }
}

// These are functions of their own so that they have all the registers.
simd fn Control.follow_with_steps(
  edit self,
  color: Color,
  running: Lanes,
  edit deeds: Deeds,
) -> Size {
  claim @has_decided(old self, color, running, true, deeds, result)

  @follow_plans(color, running, true, edit deeds)
}

simd fn Control.follow_without_steps(
  edit self,
  color: Color,
  running: Lanes,
  edit deeds: Deeds,
) -> Size {
  claim @has_decided(old self, color, running, false, deeds, result)

  @follow_plans(color, running, false, edit deeds)
}

// The deeds are gathered in variables of its own, so that they stay in registers.
inline fn Control.follow_plans(
  edit self,
  color: Color,
  running: Lanes,
  wants_steps: Bool,
  edit deeds: Deeds,
) -> Size {
  claim @has_decided(old self, color, running, wants_steps, deeds, result)

  var gathered = Deeds {}, steps = [no_lanes; steps_width], most_steps: Size = 0
  spec this_turn = Turn { control: self, color, running, wants_steps }
  proof nothing_gathered(this_turn)
  for i in 0..@waiting[color].spots.size {
    invariant @waiting[color] == (old @waiting)[color]
    invariant @rounds_left.is_laid_out_as(old @rounds_left) and @rounds_left.are_shown_by(@readings)
    invariant this_turn.is_done_to(
      i,
      Effects { deeds: gathered, steps, next: @waiting[1 - color], rounds: @rounds_left },
      most_steps,
    )

    spec (before, most_before) = (
      Effects { deeds: gathered, steps, next: @waiting[1 - color], rounds: @rounds_left },
      most_steps,
    )
    spot = @waiting[color].spots[i]
    var undecided = both(@waiting[color].at(spot), running)
    spec here = undecided
    if spot == resting_at(place_of(spot)) {
      @waiting[1 - color].add(ready_at(place_of(spot)), undecided)
      proof resting_spot_is_done(this_turn, i, here, before, @waiting[1 - color], most_steps)
      continue
    }

    plan = @plans[place_of(spot)]
    most_steps = max(most_steps, plan.most_steps)
    @places_in_reach = max(@places_in_reach, plan.place_count)
    follow_plan(
      plan,
      @readings,
      wants_steps,
      edit undecided,
      edit gathered,
      edit steps,
      edit @waiting[1 - color],
      edit @rounds_left,
    )
    spec after = Effects { deeds: gathered, steps, next: @waiting[1 - color], rounds: @rounds_left }
    proof ready_spot_is_done(this_turn, i, here, before, most_before, after, most_steps)
  }

  spec effects = Effects { deeds: gathered, steps, next: @waiting[1 - color], rounds: @rounds_left }
  copy_words(gathered, edit deeds)
  if wants_steps { @steps = steps }
  @waiting[color].clear()
  @rounds_left.settle(edit @readings)

  proof all_spots_are_done(this_turn, effects, most_steps, self)
  most_steps
}

// This does what `deeds = gathered` would. But copying the record whole has the compiler keep
// `gathered` in memory, and then load and store it for each rule, as `stet asm` shows.
inline fn copy_words(gathered: Deeds, edit deeds: Deeds) {
  claim deeds == gathered

  for k in 0..word_count {
    deeds.turns[0][k] = gathered.turns[0][k]
    deeds.turns[1][k] = gathered.turns[1][k]
    deeds.taking[k] = gathered.taking[k]
    deeds.moving[k] = gathered.moving[k]
    deeds.stopping[k] = gathered.stopping[k]
  }
}

// Has each undecided lane follow its rule, and wait in `next` if it goes on.
inline fn follow_plan(
  plan: Plan,
  readings: [Lanes],
  wants_steps: Bool,
  edit undecided: Lanes,
  edit deeds: Deeds,
  edit steps: Steps,
  edit next: Waiting,
  edit rounds: Rounds,
) {
  proved require readings.get(rules.never_true) == no_lanes and rounds.are_shown_by(readings)
  spec first = Effects { deeds: old deeds, steps: old steps, next: old next, rounds: old rounds }
  claim rounds.is_laid_out_as(old rounds) and rounds.are_shown_by(readings)
  claim Effects { deeds, steps, next, rounds }.follow(
    first,
    plan.rules,
    readings,
    old undecided,
    wants_steps,
  )

  for _done, group in plan.groups {
    invariant Effects { deeds, steps, next, rounds }.follow(
      first,
      rules_in(plan.groups[.._done]),
      readings,
      old undecided,
      wants_steps,
    )

    spec (before, left) = (Effects { deeds, steps, next, rounds }, undecided)
    if is_empty(undecided) {
      proof no_lanes_left(before, first, plan.groups, _done, readings, old undecided, wants_steps)
      return
    }

    lanes = group.follow(readings, wants_steps, edit undecided, edit deeds, edit steps)
    send_on(group, lanes, edit next, edit rounds)
    spec after = Effects { deeds, steps, next, rounds }
    proof one_more_group(
      after,
      before,
      first,
      plan.groups,
      _done,
      readings,
      undecided,
      left,
      old undecided,
      wants_steps,
    )
  }
}

inline fn send_on(group: Group, lanes: Lanes, edit next: Waiting, edit rounds: Rounds) {
  claim rounds.is_laid_out_as(old rounds)
  claim every readings: List<Lanes> {
    if (old rounds).are_shown_by(readings) { rounds.are_shown_by(readings) }
  }

  claim every lane in 0..lane_count {
    is_sent_on(next, old next, rounds, old rounds, group, is_set(lanes, lane), lane)
  }

  if is_empty(lanes) { return }
  match group.next {
    :move(place) => next.add(ready_at(place), lanes)
    :stay(place) => next.add(resting_at(place), lanes)
    :halt | :spin => {}
  }

  rounds.add_all(group.changes, lanes)
}
