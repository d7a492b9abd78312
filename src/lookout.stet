// Spots the robots that are in an endless loop, so that they needn't use up their steps.
//
// A robot remembers nothing. So if it comes back to the same place in the program, on the same
// square, facing the same way and with the same rounds left, it will go round again, unless a token
// that it took on the way makes a difference. The caller says when one might have.
import ./fleet { Robots }
import ./planes { Plane, both, differing, either, no_lanes, without }
import ./waiting { Waiting }

// How the lanes were at the start of an earlier turn.
pub type Lookout {
  robots: Robots = Robots {},
  watched: Plane = no_lanes,
  spots: List<Size> = [],
  waiting: List<Plane> = [],  // for each of the spots
  rounds_left: List<Plane>,   // every counter's bits
}

pub fn Lookout.new(rounds_left: [Plane]) -> Lookout { Lookout { rounds_left: copy rounds_left } }

pub inline fn Lookout.remember(edit self, robots: Robots, waiting: Waiting, rounds_left: [Plane]) {
  @robots = robots
  @watched = planes.all_lanes
  @spots.clear()
  @waiting.clear()
  for spot in waiting.spots {
    @spots.push(spot)
    @waiting.push(waiting.at(spot))
  }

  @rounds_left.copy_from(rounds_left)
}

pub inline fn Lookout.clear(edit self) { @watched = no_lanes }

pub inline fn Lookout.forget(edit self, lanes: Plane) { @watched = without(@watched, lanes) }

// Returns the lanes that are just as they were.
pub inline fn Lookout.repeating(
  self,
  robots: Robots,
  waiting: Waiting,
  rounds_left: [Plane],
) -> Plane {
  var lanes = no_lanes
  for i, spot in @spots { lanes = either(lanes, both(@waiting[i], waiting.at(spot))) }

  for i, plane in @rounds_left { lanes = without(lanes, differing(plane, rounds_left[i])) }
  without(both(lanes, @watched), robots.differing_from(@robots))
}
