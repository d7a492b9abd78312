// The lanes that are waiting at each place in a program.
import ./lane_masks { Lanes, no_lanes }
import ./planes { either }

// Each place has two spots. The robots at the second rest for a turn, and then go to the first.
pub inline fn ready_at(place: Size) -> Size { 2 * place }

pub inline fn resting_at(place: Size) -> Size { 2 * place + 1 }

pub inline fn place_of(spot: Size) -> Size { spot / 2 }

// `spots` lists those that have been added to, so that a turn can skip the rest. What `lanes`
// holds for any other spot is left over from before.
pub type Waiting { pub readonly spots: List<Size>, is_listed: List<Bool>, lanes: List<Lanes> }

pub fn Waiting.new(place_count: Size) -> Waiting {
  var waiting = Waiting { spots: [], is_listed: [], lanes: [] }
  waiting.grow_to(place_count)
  waiting
}

pub fn Waiting.grow_to(edit self, place_count: Size) {
  @is_listed.grow_to(2 * place_count, false)
  @lanes.grow_to(2 * place_count, no_lanes)
}

pub inline fn Waiting.at(self, spot: Size) -> Lanes {
  if @is_listed[spot] { @lanes[spot] } else { no_lanes }
}

pub inline fn Waiting.add(edit self, spot: Size, lanes: Lanes) {
  if @is_listed[spot] {
    @lanes[spot] = either(@lanes[spot], lanes)
  } else {
    @lanes[spot] = lanes
    @is_listed[spot] = true
    @spots.push(spot)
  }
}

pub inline fn Waiting.clear(edit self) {
  for spot in @spots { @is_listed[spot] = false }
  @spots.clear()
}

// Returns a listed spot's lanes, and leaves it with none.
pub inline fn Waiting.remove(edit self, spot: Size) -> Lanes {
  replace(edit @lanes[spot], no_lanes)
}
