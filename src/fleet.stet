// All the robots that run together, as squads that share each mask.
import ./batch { Batch }
import ./lane_masks { Lanes, lanes_of, plane_in, put_plane, squad_count }
import ./planes { either }
import ./rules
import ./squad { Color, Robots, Squad }

pub type Fleet {
  squads: [Squad; squad_count] = [Squad.new(); squad_count],
  squads_in_use: Size = 0,
  has_walls: Bool = false,
}

pub type Positions = [Robots; squad_count]

pub fn Fleet.new() -> Fleet { Fleet {} }

pub inline fn Fleet.load(edit self, batch: Batch) {
  @squads_in_use = min(batch.size.ceil_div(planes.plane_size), squad_count)
  @has_walls = batch.walls[..batch.size].any(walls => walls != 0)
  for index in 0..@squads_in_use { @squads[index].load(batch, index, @has_walls) }
}

pub inline fn Fleet.on_second_color(self) -> Lanes {
  lanes_of(index => @squads[index].on_second_color())
}

pub inline fn Fleet.with_tokens_left(self) -> Lanes {
  lanes_of(index => @squads[index].with_tokens_left())
}

pub inline fn Fleet.save_positions(self, edit positions: Positions) {
  for index in 0..squad_count { positions[index] = @squads[index].robots }
}

pub inline fn Fleet.moved_from(self, positions: Positions) -> Lanes {
  lanes_of(index => @squads[index].robots.differing_from(positions[index]))
}

// Sets the readings of walls, and of tokens if they're wanted, for the robots on this color.
pub simd fn Fleet.look(self, color: Color, wants_tokens: Bool, edit readings: [Lanes]) {
  require readings.size > rules.token_elsewhere

  for index in 0..@squads_in_use {
    squad = @squads[index]
    walls = squad.find_walls(color, @has_walls)
    for turns in 0..4 { put_plane(edit readings[turns], index, walls[turns]) }
    if not wants_tokens { continue }

    (here, elsewhere) = squad.find_tokens(color)
    put_plane(edit readings[rules.token_here], index, here)
    put_plane(edit readings[rules.token_anywhere], index, either(here, elsewhere))
    put_plane(edit readings[rules.token_elsewhere], index, elsewhere)
  }
}

// Has the robots on this color take, turn and move.
pub simd fn Fleet.act(edit self, color: Color, taking: Lanes, turns: [Lanes; 2], moving: Lanes) {
  for index in 0..@squads_in_use {
    edit squad = @squads[index]
    if not planes.is_zero(plane_in(taking, index)) {
      squad.take_tokens(color, plane_in(taking, index))
    }

    squad.turn_and_move(
      [plane_in(turns[0], index), plane_in(turns[1], index)],
      plane_in(moving, index),
    )
  }
}
