// The lanes that are waiting at each place in a program.
import ./lane_masks { Lanes, lane_count, no_lanes }
import ./planes { either, is_set }

// Each place has two spots. The robots at the second rest for a turn, and then go to the first.
pub inline fn ready_at(place: Size) -> Size { 2 * place }

pub inline fn resting_at(place: Size) -> Size { 2 * place + 1 }

pub inline fn place_of(spot: Size) -> Size { spot / 2 }

// `spots` lists those that have been added to, so that a turn can skip the rest. What `lanes`
// holds for any other spot is left over from before.
pub type Waiting { pub readonly spots: List<Size>, is_listed: List<Bool>, lanes: List<Lanes> }
  claim @lanes.size == @is_listed.size
  claim every spot in @spots { @is_listed.get(spot) == true }
  claim every spot, is_listed in @is_listed { not is_listed or @spots.has(spot) }
  claim every j in 0..@spots.size {
    every i in 0..j { @spots[i] != @spots[j] }
  }

pub const nowhere = -1
pub const in_several_spots = -2

// Returns the one spot where a lane is waiting, or else `nowhere` or `in_several_spots`.
pub spec fn Waiting.spot_of(self, lane: Int) -> Int {
  opaque

  claim result >= in_several_spots and (result < 0 or @spots.has(result))
  claim result == in_several_spots or @has_only(result, lane)

  spot = @spots.first_where(spot => @has(spot, lane)) else return nowhere
  if @has_only(spot, lane) { spot } else { in_several_spots }
}

pub spec fn Waiting.has(self, spot: Int, lane: Int) -> Bool {
  @is_listed.get(spot) == true and is_set(@lanes[spot], lane)
}

pub spec fn Waiting.has_only(self, spot: Int, lane: Int) -> Bool {
  every other: Size { @has(other, lane) == (other == spot) }
}

pub fn Waiting.new(place_count: Size) -> Waiting {
  var waiting = Waiting { spots: [], is_listed: [], lanes: [] }
  waiting.grow_to(place_count)
  waiting
}

pub fn Waiting.grow_to(edit self, place_count: Size) {
  claim @spots == old @spots
  claim every lane in 0..lane_count { @spot_of(lane) == (old self).spot_of(lane) }

  @is_listed.grow_to(2 * place_count, false)
  @lanes.grow_to(2 * place_count, no_lanes)
}

pub inline fn Waiting.at(self, spot: Size) -> Lanes {
  claim every lane in 0..lane_count { @is_telling(result, spot, lane) }

  if @is_listed[spot] { @lanes[spot] } else { no_lanes }
}

// Says whether these lanes show if this one is at that spot.
pub spec fn Waiting.is_telling(self, lanes: Lanes, spot: Int, lane: Int) -> Bool {
  @spot_of(lane) == in_several_spots or is_set(lanes, lane) == (@spot_of(lane) == spot)
}

pub inline fn Waiting.add(edit self, spot: Size, lanes: Lanes) {
  claim every lane in 0..lane_count {
    if not is_set(lanes, lane) {
      @spot_of(lane) == (old self).spot_of(lane)
    } else {
      (old self).spot_of(lane) != nowhere or @spot_of(lane) == spot
    }
  } by {
    if not is_set(lanes, lane) { same_spots(old self, self, lane) }
  }

  if @is_listed[spot] {
    @lanes[spot] = either(@lanes[spot], lanes)
  } else {
    @lanes[spot] = lanes
    @is_listed[spot] = true
    @spots.push(spot)
  }
}

pub inline fn Waiting.clear(edit self) {
  claim every lane in 0..lane_count { @spot_of(lane) == nowhere }

  for spot in @spots { @is_listed[spot] = false }

  @spots.clear()
}

// Returns a listed spot's lanes, and leaves it with none.
pub inline fn Waiting.remove(edit self, spot: Size) -> Lanes {
  proved require @spots.has(spot)
  claim @spots == old @spots
  claim every lane in 0..lane_count {
    was = (old self).spot_of(lane)
    (old self).is_telling(result, spot, lane)
      and (was == in_several_spots or @spot_of(lane) == if was == spot { nowhere } else { was })
  } by {
    lane_masks.no_lane_is_set()
  }

  replace(edit @lanes[spot], no_lanes)
}

proof fn same_spots(a: Waiting, b: Waiting, lane: Int) {
  require every spot: Size { a.has(spot, lane) == b.has(spot, lane) }
  claim a.spot_of(lane) == b.spot_of(lane)
}
