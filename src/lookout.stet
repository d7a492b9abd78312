// Spots the robots that are in an endless loop, so that they needn't use up their steps.
//
// A robot remembers nothing. So if it comes back to the same place in the program, on the same
// square, facing the same way and with the same rounds left, it will go round again, unless a token
// that it took on the way makes a difference. The caller says when one might have.
import ./control { Control }
import ./fleet { Fleet, Positions }
import ./interpreter { Robot }
import ./lane_masks { Lanes, all_lanes, lane_count, no_lanes, squad_count }
import ./planes { both, differing, either, is_set, without }
import ./rounds { Rounds }
import ./squad { Color, Robots }
import ./waiting { Waiting }

// How the lanes were at the start of an earlier turn. A lookout is for just one color's turns.
pub type Lookout {
  positions: Positions,
  watched: Lanes = no_lanes,
  spots: List<Size> = [],
  waiting: List<Lanes> = [],  // at each of the spots
  rounds_left: List<Lanes>,
  pub readonly then: ProofOnly<Memory>,
}
  claim @then.fleet.is_at(@positions)
    and @then.rounds.is_settled()
    and @rounds_left == @then.rounds.bits
  claim are_spots_of(@then.waiting, @spots, @waiting)

// All that a lookout's fields were copied from.
pub spec data Memory { fleet: Fleet, waiting: Waiting, rounds: Rounds }

// How one lane was.
pub spec data Sighting { is_watched: Bool, spot: Int, robot: Robot, left: List<Int> }

pub spec fn Memory.sighting(self, is_watched: Bool, lane: Int) -> Sighting {
  Sighting {
    is_watched,
    spot: @waiting.spot_of(lane),
    robot: @fleet.robot(lane),
    left: @rounds.left(lane),
  }
}

pub spec fn Lookout.sighting(self, lane: Int) -> Sighting {
  @then.sighting(is_set(@watched, lane), lane)
}

pub spec fn memory_of(fleet: Fleet, control: Control, color: Color) -> Memory {
  Memory { fleet, waiting: control.waiting[color], rounds: control.rounds_left }
}

// Says whether only the tokens can have changed.
pub spec fn Sighting.is_like(self, other: Sighting) -> Bool {
  @spot == other.spot
    and @left == other.left
    and @robot.square == other.robot.square
    and @robot.facing == other.robot.facing
}

spec fn are_spots_of(all: Waiting, spots: [Size], waiting: [Lanes]) -> Bool {
  waiting.size == spots.size and every i, spot in spots {
    every lane in 0..lane_count { all.is_telling(waiting[i], spot, lane) }
  }
}

pub fn Lookout.new(fleet: Fleet, control: Control) -> Lookout {
  claim result.then.rounds == control.rounds_left

  var positions = [Robots {}; squad_count]
  fleet.save_positions(edit positions)
  Lookout {
    positions,
    rounds_left: control.rounds_left.bits,
    then: proof_only(memory_of(fleet, control, 0)),
  }
}

pub simd fn Lookout.remember(edit self, fleet: Fleet, control: Control, color: Color) {
  claim @then == memory_of(fleet, control, color)

  fleet.save_positions(edit @positions)
  @watched = all_lanes
  @spots.clear()
  @waiting.clear()
  for spot in control.waiting[color].spots {
    invariant are_spots_of(control.waiting[color], @spots, @waiting)

    @spots.push(spot)
    @waiting.push(control.waiting[color].at(spot))
  }

  @rounds_left.copy_from(control.rounds_left.bits)
  @then = proof_only(memory_of(fleet, control, color))
}

pub inline fn Lookout.clear(edit self) {
  claim @then == old @then and every lane in 0..lane_count { not @sighting(lane).is_watched }

  @watched = no_lanes
}

pub inline fn Lookout.forget(edit self, lanes: Lanes) {
  claim @then == old @then and every lane in 0..lane_count {
    @sighting(lane).is_watched == ((old self).sighting(lane).is_watched and not is_set(lanes, lane))
  }

  @watched = without(@watched, lanes)
}

// Returns the lanes that are just as they were.
pub inline fn Lookout.repeating(self, fleet: Fleet, control: Control, color: Color) -> Lanes {
  proved require @then.rounds.is_laid_out_as(control.rounds_left)
  claim every lane in 0..lane_count {
    (then, now) = (@sighting(lane), memory_of(fleet, control, color).sighting(true, lane))
    not is_set(result, lane)
      or (then.is_watched and (then.spot < 0 or now.spot < 0 or then.is_like(now)))
  } by {
    rounds.same_bits_have_same_rounds(@then.rounds, control.rounds_left, lane)
  }

  var lanes = no_lanes
  for i, spot in @spots {
    invariant every lane in 0..lane_count {
      (then, now) = (@then.waiting.spot_of(lane), control.waiting[color].spot_of(lane))
      not is_set(lanes, lane) or then < 0 or now < 0 or then == now
    }

    lanes = either(lanes, both(@waiting[i], control.waiting[color].at(spot)))
  }

  spec at_same_spots = lanes
  for i, bits in @rounds_left {
    invariant every lane in 0..lane_count {
      not is_set(lanes, lane)
        or (is_set(at_same_spots, lane) and every done in 0..i {
          is_set(@rounds_left[done], lane) == is_set(control.rounds_left.bits[done], lane)
        })
    }

    lanes = without(lanes, differing(bits, control.rounds_left.bits[i]))
  }

  without(both(lanes, @watched), fleet.moved_from(@positions))
}
