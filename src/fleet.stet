// All the robots that run together, as squads that share each mask.
import ./batch { Batch }
import ./interpreter { Robot }
import ./lane_masks { Lanes, SquadIndex, lane_count, lanes_of, plane_in, put_plane, squad_count }
import ./meaning { after_action, sees_wall }
import ./planes { either, is_set, plane_size, two_bits }
import ./rules { after_deeds, sees_token, sensor_reading_count, wall_reading_count }
import ./squad { Color, Robots, Squad, color_of }
import ./world { Squares }

pub type Fleet {
  squads: [Squad; squad_count] = [Squad.new(); squad_count],
  squads_in_use: Size = 0,
  has_walls: Bool = false,
}
  claim @squads_in_use <= squad_count

pub type Positions = [Robots; squad_count]

// These say what the fleet holds for one lane.
pub spec fn Fleet.uses(self, lane: Int) -> Bool { 0 <= lane < plane_size * @squads_in_use }

pub spec fn Fleet.robot(self, lane: Int) -> Robot {
  opaque
  @squads[squad_of(lane)].robot(lane.floor_mod(plane_size))
}

pub spec fn Fleet.walls(self, lane: Int) -> Squares {
  opaque
  @squads[squad_of(lane)].walls_of(lane.floor_mod(plane_size), @has_walls)
}

pub spec fn Fleet.is_at(self, positions: Positions) -> Bool {
  every index in 0..squad_count { positions[index] == @squads[index].robots }
}

spec fn squad_of(lane: Int) -> Int { (lane / plane_size).floor_mod(squad_count) }

pub fn Fleet.new() -> Fleet { Fleet {} }

pub inline fn Fleet.load(edit self, batch: Batch) {
  claim every lane in 0..min(batch.size, lane_count) {
    @uses(lane)
      and @robot(lane) == Robot.at_start(batch.world_in(lane))
      and @walls(lane) == batch.walls[lane]
  }

  @squads_in_use = min(batch.size.ceil_div(plane_size), squad_count)
  @has_walls = batch.walls[..batch.size].any(walls => walls != 0)
  for index in 0..@squads_in_use {
    invariant every lane in 0..min(batch.size, plane_size * index) {
      @robot(lane) == Robot.at_start(batch.world_in(lane)) and @walls(lane) == batch.walls[lane]
    }

    spec before = self
    @squads[index].load(batch, index, @has_walls)
    proof other_squads_are_alone(before, self, index)
    prove every lane in plane_size * index..min(batch.size, plane_size * (index + 1)) {
      @robot(lane) == Robot.at_start(batch.world_in(lane)) and @walls(lane) == batch.walls[lane]
    } by {
      is_in_squad(self, index, lane)
    }
  }
}

pub inline fn Fleet.on_second_color(self) -> Lanes {
  claim every lane in 0..lane_count {
    is_set(result, lane) == (color_of(@robot(lane).square) == 1)
  } by {
    is_in_squad(self, lane / plane_size, lane)
  }

  lanes_of(index => @squads[index].on_second_color())
}

pub inline fn Fleet.with_tokens_left(self) -> Lanes {
  claim every lane in 0..lane_count { is_set(result, lane) == (@robot(lane).tokens_left != 0) } by {
    is_in_squad(self, lane / plane_size, lane)
  }

  lanes_of(index => @squads[index].with_tokens_left())
}

pub inline fn Fleet.save_positions(self, edit positions: Positions) {
  claim @is_at(positions)

  for index in 0..squad_count { positions[index] = @squads[index].robots }
}

pub inline fn Fleet.moved_from(self, positions: Positions) -> Lanes {
  claim every earlier: Fleet {
    every lane in 0..lane_count {
      if earlier.is_at(positions) and not is_set(result, lane) {
        @robot(lane).square == earlier.robot(lane).square
          and @robot(lane).facing == earlier.robot(lane).facing
      }
    }
  } by {
    is_in_squad(self, lane / plane_size, lane)
    is_in_squad(earlier, lane / plane_size, lane)
  }

  lanes_of(index => @squads[index].robots.differing_from(positions[index]))
}

// Says whether a lane has these readings, of walls or of tokens.
pub spec fn Fleet.shows(self, readings: [Lanes], first: Int, end: Int, lane: Int) -> Bool {
  0 <= first and end <= readings.size and every reading in first..end {
    is_set(readings[reading], lane)
      == if reading < wall_reading_count {
        sees_wall(@robot(lane), reading, @walls(lane))
      } else {
        sees_token(reading, @robot(lane))
      }
  }
}

// Sets the readings of walls, and of tokens if they're wanted, for the robots on this color.
pub simd fn Fleet.look(self, color: Color, wants_tokens: Bool, edit readings: [Lanes]) {
  require readings.size >= sensor_reading_count
  spec count = rules.looked_at_count(wants_tokens)
  claim every reading in count..readings.size { readings[reading] == (old readings)[reading] }
  claim every lane in 0..lane_count {
    if @uses(lane) and color_of(@robot(lane).square) == color { @shows(readings, 0, count, lane) }
  }

  for index in 0..@squads_in_use {
    invariant every lane in 0..plane_size * index {
      if color_of(@robot(lane).square) == color { @shows(readings, 0, count, lane) }
    }

    @look_for_walls(index, color, edit readings[..wall_reading_count])
    if wants_tokens {
      @look_for_tokens(index, color, edit readings[..sensor_reading_count])
    }
  }
}

inline fn Fleet.look_for_walls(self, index: SquadIndex, color: Color, edit readings: [Lanes]) {
  require readings.size == wall_reading_count
  claim every lane in 0..lane_count {
    @has_looked(readings, old readings, 0, wall_reading_count, index, color, lane)
  } by {
    is_in_squad(self, lane / plane_size, lane)
  }

  walls = @squads[index].find_walls(color, @has_walls)
  for turns in 0..wall_reading_count {
    invariant every reading in 0..wall_reading_count {
      every lane in 0..lane_count {
        is_set(readings[reading], lane)
          == if reading < turns and lane / plane_size == index {
            is_set(walls[reading], lane % plane_size)
          } else {
            is_set((old readings)[reading], lane)
          }
      }
    }

    put_plane(edit readings[turns], index, walls[turns])
  }
}

inline fn Fleet.look_for_tokens(self, index: SquadIndex, color: Color, edit readings: [Lanes]) {
  require readings.size == sensor_reading_count
  claim every reading in 0..wall_reading_count { readings[reading] == (old readings)[reading] }
  claim every lane in 0..lane_count {
    @has_looked(
      readings,
      old readings,
      wall_reading_count,
      sensor_reading_count,
      index,
      color,
      lane,
    )
  } by {
    here_or_elsewhere(@robot(lane).tokens_left, @robot(lane).square)
  }

  (here, elsewhere) = @squads[index].find_tokens(color)
  put_plane(edit readings[rules.token_here], index, here)
  put_plane(edit readings[rules.token_anywhere], index, either(here, elsewhere))
  put_plane(edit readings[rules.token_elsewhere], index, elsewhere)
}

spec fn Fleet.has_looked(
  self,
  readings: [Lanes],
  before: [Lanes],
  first: Int,
  end: Int,
  index: Int,
  color: Color,
  lane: Int,
) -> Bool {
  0 <= first
    and end <= readings.size == before.size
    and if lane / plane_size == index {
      color_of(@robot(lane).square) != color or @shows(readings, first, end, lane)
    } else {
      every reading in first..end {
        is_set(readings[reading], lane) == is_set(before[reading], lane)
      }
    }
}

// Says whether a robot has done this. Only one on this color can take, and one that leaves the grid
// is no longer anywhere in particular.
pub spec fn has_acted(
  after: Robot,
  before: Robot,
  color: Int,
  takes: Bool,
  turns: Int,
  moves: Bool,
) -> Bool {
  opaque
  if takes and color_of(before.square) != color { return true }
  robot = after_deeds(before, turns, takes)
  if moves {
    sees_wall(robot, 0, 0) or after == after_action(robot, :move)
  } else {
    after == robot
  }
}

pub spec fn Fleet.has_acted(
  self,
  before: Fleet,
  color: Int,
  taking: Lanes,
  turns: [Lanes; 2],
  moving: Lanes,
  lane: Int,
) -> Bool {
  @walls(lane) == before.walls(lane)
    and has_acted(
      @robot(lane),
      before.robot(lane),
      color,
      is_set(taking, lane),
      two_bits(turns, lane),
      is_set(moving, lane),
    )
}

// Has the robots on this color take, turn and move.
pub simd fn Fleet.act(edit self, color: Color, taking: Lanes, turns: [Lanes; 2], moving: Lanes) {
  claim every lane in 0..lane_count {
    if (old self).uses(lane) {
      @uses(lane) and @has_acted(old self, color, taking, turns, moving, lane)
    }
  }

  for index in 0..@squads_in_use {
    invariant every later in index..squad_count { @squads[later] == (old @squads)[later] }

    spec before = self
    edit squad = @squads[index]
    if not planes.is_zero(plane_in(taking, index)) {
      squad.take_tokens(color, plane_in(taking, index))
    }

    spec halfway = @squads[index]
    squad.turn_and_move(
      [plane_in(turns[0], index), plane_in(turns[1], index)],
      plane_in(moving, index),
    )

    proof other_squads_are_alone(before, self, index)
    prove every lane in plane_size * index..plane_size * (index + 1) {
      @has_acted(old self, color, taking, turns, moving, lane)
    } by {
      is_in_squad(self, index, lane)
      is_in_squad(old self, index, lane)
      slot = lane % plane_size
      prove plane_size * index + slot == lane and not is_set(planes.zeros, slot)
      prove is_set(plane_in(taking, index), slot) == is_set(taking, lane)
      prove is_set(plane_in(moving, index), slot) == is_set(moving, lane)
      prove two_bits([plane_in(turns[0], index), plane_in(turns[1], index)], slot)
        == two_bits(turns, lane)
    }
  }
}

proof fn is_in_squad(fleet: Fleet, index: Int, lane: Int) {
  require 0 <= lane < lane_count, index == lane / plane_size
  claim fleet.robot(lane) == fleet.squads[index].robot(lane % plane_size)
  claim fleet.walls(lane) == fleet.squads[index].walls_of(lane % plane_size, fleet.has_walls)
}

proof fn other_squads_are_alone(before: Fleet, after: Fleet, index: Int) {
  require after.has_walls == before.has_walls,
    0 <= index <= squad_count,
    every other in 0..index { after.squads[other] == before.squads[other] }
  claim every lane in 0..plane_size * index {
    after.robot(lane) == before.robot(lane) and after.walls(lane) == before.walls(lane)
  }
}

pub proof fn here_or_elsewhere(tokens: Squares, square: Int) {
  require 0 <= square < 64
  claim (tokens != 0) == (world.is_in(tokens, square) or tokens & ~world.only(square) != 0) by bits
  claim world.is_in(tokens, square) or tokens & ~world.only(square) == tokens by bits
}
