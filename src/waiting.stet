// The lanes that are waiting at each place in a program.
import ./planes { Plane, either, no_lanes }

// `places` lists those that have been added to, so that a turn can skip the rest. What `lanes`
// holds for any other place is left over from before.
pub type Waiting { pub readonly places: List<Size>, is_listed: List<Bool>, lanes: List<Plane> }

pub fn Waiting.new(place_count: Size) -> Waiting {
  var waiting = Waiting { places: [], is_listed: [], lanes: [] }
  waiting.grow_to(place_count)
  waiting
}

pub fn Waiting.grow_to(edit self, place_count: Size) {
  @is_listed.grow_to(place_count, false)
  @lanes.grow_to(place_count, no_lanes)
}

pub inline fn Waiting.at(self, place: Size) -> Plane {
  if @is_listed[place] { @lanes[place] } else { no_lanes }
}

pub inline fn Waiting.add(edit self, place: Size, lanes: Plane) {
  if @is_listed[place] {
    @lanes[place] = either(@lanes[place], lanes)
  } else {
    @lanes[place] = lanes
    @is_listed[place] = true
    @places.push(place)
  }
}

pub inline fn Waiting.clear(edit self) {
  for place in @places { @is_listed[place] = false }
  @places.clear()
}
