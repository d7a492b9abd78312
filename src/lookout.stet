// Spots the robots that are in an endless loop, so that they needn't use up their steps.
//
// A robot remembers nothing. So if it comes back to the same place in the program, on the same
// square, facing the same way and with the same rounds left, it will go round again, unless a token
// that it took on the way makes a difference. The caller says when one might have.
import ./control { Control }
import ./fleet { Fleet, Positions }
import ./lane_masks { Lanes, all_lanes, no_lanes, squad_count }
import ./planes { both, differing, either, without }
import ./squad { Color, Robots }

// How the lanes were at the start of an earlier turn. A lookout is for just one color's turns.
pub type Lookout {
  positions: Positions = [Robots {}; squad_count],
  watched: Lanes = no_lanes,
  spots: List<Size> = [],
  waiting: List<Lanes> = [],  // at each of the spots
  rounds_left: List<Lanes>,
}

pub fn Lookout.new(control: Control) -> Lookout {
  Lookout { rounds_left: control.rounds_left.bits }
}

pub simd fn Lookout.remember(edit self, fleet: Fleet, control: Control, color: Color) {
  fleet.save_positions(edit @positions)
  @watched = all_lanes
  @spots.clear()
  @waiting.clear()
  for spot in control.waiting[color].spots {
    @spots.push(spot)
    @waiting.push(control.waiting[color].at(spot))
  }

  @rounds_left.copy_from(control.rounds_left.bits)
}

pub inline fn Lookout.clear(edit self) { @watched = no_lanes }

pub inline fn Lookout.forget(edit self, lanes: Lanes) { @watched = without(@watched, lanes) }

// Returns the lanes that are just as they were.
pub inline fn Lookout.repeating(self, fleet: Fleet, control: Control, color: Color) -> Lanes {
  var lanes = no_lanes
  for i, spot in @spots {
    lanes = either(lanes, both(@waiting[i], control.waiting[color].at(spot)))
  }

  for i, bits in @rounds_left {
    lanes = without(lanes, differing(bits, control.rounds_left.bits[i]))
  }

  without(both(lanes, @watched), fleet.moved_from(@positions))
}
