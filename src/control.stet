// Where each lane's robot is in the program, and so what it does next.
//
// Each place has a mask of the lanes that are waiting there, and its rules split that mask by what
// the robots can see. A finished robot is in no mask.
import ./code { Code }
import ./lane_masks { Lanes, is_empty, no_lanes, word_count }
import ./planes { both, either, without }
import ./plans { Deeds, Plan, Steps }
import ./rounds { Rounds }
import ./rules { Rulebook, steps_width }
import ./squad { Color }
import ./waiting { Waiting, place_of, ready_at, resting_at }

pub type Control {
  pub readonly steps: Steps = [no_lanes; steps_width],
  pub readings: List<Lanes>,           // The caller sets those of walls and tokens.
  pub readonly waiting: [Waiting; 2],  // for the next turn of each color
  pub readonly rounds_left: Rounds,
  rulebook: Rulebook,
  plans: List<Plan> = [],     // for the first of the rulebook's places
  places_in_reach: Size = 1,  // A robot may be at any of this many.
}

pub fn Control.new(code: Code) -> Control {
  Control {
    readings: List.filled(rules.reading_count(code), no_lanes),
    waiting: [Waiting.new(1), Waiting.new(1)],
    rounds_left: Rounds.new(code.counter_widths),
    rulebook: Rulebook.new(code),
  }
}

// Puts these lanes at the start of the program. Those on the second color rest until its turn.
pub inline fn Control.start(edit self, lanes: Lanes, on_second_color: Lanes) {
  @rounds_left.clear()
  for edit reading in @readings { reading = no_lanes }
  for edit spots in @waiting { spots.clear() }
  @waiting[0].add(ready_at(rules.start), without(lanes, on_second_color))
  @waiting[0].add(resting_at(rules.start), both(lanes, on_second_color))
}

// In a long program, the robots can spread over so many places that each has a mask to itself.
pub inline fn Control.is_spread_out(self, color: Color) -> Bool {
  @places_in_reach > rules.homework_places and @waiting[color].spots.size > 8
}

// In instructions. That's more than homework has.
const max_lead = 64

// Has the robots that are far down the code rest, so that the others catch up. Returns their lanes.
pub simd fn Control.hold_back_leaders(edit self, color: Color, running: Lanes) -> Lanes {
  var rear = Int.max_value(), held = no_lanes
  for spot in @waiting[color].spots {
    if is_empty(both(@waiting[color].at(spot), running)) { continue }
    rear = min(rear, @rulebook.position(place_of(spot)))
  }

  for i in 0..@waiting[color].spots.size {
    spot = @waiting[color].spots[i]
    place = place_of(spot)
    if spot == resting_at(place) or @rulebook.position(place) - max_lead <= rear { continue }

    lanes = both(@waiting[color].remove(spot), running)
    if not is_empty(lanes) { @waiting[1 - color].add(resting_at(place), lanes) }
    held = either(held, lanes)
  }

  held
}

// Sets what the running robots on this color do in their turn, and returns the most steps that any
// of them takes. Each one's own steps are only set if they're wanted.
pub inline fn Control.decide(
  edit self,
  code: Code,
  color: Color,
  running: Lanes,
  wants_steps: Bool,
  edit deeds: Deeds,
) -> Size {
  if @plans.size < @places_in_reach { @add_plans(code) }
  if wants_steps {
    @follow_with_steps(color, running, edit deeds)
  } else {
    @follow_without_steps(color, running, edit deeds)
  }
}

// Plans are only worked out as robots come near them, since a program may be very long.
fn Control.add_plans(edit self, code: Code) {
  while @plans.size < @places_in_reach {
    plan = Plan.of(@rulebook.rules_at(code, @plans.size))
    for edit spots in @waiting { spots.grow_to(plan.place_count) }
    @plans.push(plan)
  }
}

// These are functions of their own so that they have all the registers.
simd fn Control.follow_with_steps(
  edit self,
  color: Color,
  running: Lanes,
  edit deeds: Deeds,
) -> Size {
  @follow_plans(color, running, true, edit deeds)
}

simd fn Control.follow_without_steps(
  edit self,
  color: Color,
  running: Lanes,
  edit deeds: Deeds,
) -> Size {
  @follow_plans(color, running, false, edit deeds)
}

// The deeds are gathered in variables of its own, so that they stay in registers.
inline fn Control.follow_plans(
  edit self,
  color: Color,
  running: Lanes,
  wants_steps: Bool,
  edit deeds: Deeds,
) -> Size {
  var gathered = Deeds {}, steps = [no_lanes; steps_width], most_steps: Size = 0
  for i in 0..@waiting[color].spots.size {
    spot = @waiting[color].spots[i]
    var undecided = both(@waiting[color].at(spot), running)
    if spot == resting_at(place_of(spot)) {
      @waiting[1 - color].add(ready_at(place_of(spot)), undecided)
      continue
    }

    plan = @plans[place_of(spot)]
    most_steps = max(most_steps, plan.most_steps)
    @places_in_reach = max(@places_in_reach, plan.place_count)
    for group in plan.groups {
      if is_empty(undecided) { break }

      lanes = group.follow(@readings, wants_steps, edit undecided, edit gathered, edit steps)
      if is_empty(lanes) { continue }
      match group.next {
        :move(place) => @waiting[1 - color].add(ready_at(place), lanes)
        :stay(place) => @waiting[1 - color].add(resting_at(place), lanes)
        :halt | :spin => {}
      }

      @rounds_left.add_all(group.changes, lanes)
    }
  }

  for k in 0..word_count {
    deeds.turns[0][k] = gathered.turns[0][k]
    deeds.turns[1][k] = gathered.turns[1][k]
    deeds.taking[k] = gathered.taking[k]
    deeds.moving[k] = gathered.moving[k]
    deeds.stopping[k] = gathered.stopping[k]
  }

  if wants_steps { @steps = steps }
  @waiting[color].clear()
  @rounds_left.settle(edit @readings)
  most_steps
}
