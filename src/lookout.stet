// Spots the robots that are in an endless loop, so that they needn't use up their steps.
//
// A robot remembers nothing. So if it comes back to the same place in the program, on the same
// square, facing the same way and with the same rounds left, it will go round again, unless a token
// that it took on the way makes a difference. The caller says when one might have.
import ./counters { Counter }
import ./fleet { Robots }
import ./planes { Plane, both, differing, either, no_lanes, without }
import ./waiting { Waiting }

// How the lanes were at the start of an earlier turn.
pub type Lookout {
  robots: Robots = Robots {},
  watched: Plane = no_lanes,
  places: List<Size> = [],
  waiting: List<Plane> = [],  // for each of the places
  rounds_left: List<Plane>,   // every counter's bits
}

pub fn Lookout.new(rounds_left: [Counter]) -> Lookout {
  Lookout { rounds_left: rounds_left.flat_map(counter => counter.bits) }
}

pub inline fn Lookout.remember(
  edit self,
  robots: Robots,
  waiting: Waiting,
  rounds_left: [Counter],
) {
  @robots = robots
  @watched = planes.all_lanes
  @places.clear()
  @waiting.clear()
  for place in waiting.places {
    @places.push(place)
    @waiting.push(waiting.at(place))
  }

  @rounds_left.clear()
  for counter in rounds_left { @rounds_left.extend(counter.bits) }
}

pub inline fn Lookout.clear(edit self) { @watched = no_lanes }

pub inline fn Lookout.forget(edit self, lanes: Plane) { @watched = without(@watched, lanes) }

// Returns the lanes that are just as they were.
pub inline fn Lookout.repeating(
  self,
  robots: Robots,
  waiting: Waiting,
  rounds_left: [Counter],
) -> Plane {
  var lanes = no_lanes
  for i, place in @places { lanes = either(lanes, both(@waiting[i], waiting.at(place))) }

  var at: Size = 0
  for counter in rounds_left {
    for plane in counter.bits {
      lanes = without(lanes, differing(plane, @rounds_left[at]))
      at += 1
    }
  }

  without(both(lanes, @watched), robots.differing_from(@robots))
}
