// Simulates a pizza oven with a stone floor, for a game that trains cooks.

import ./src/chamber { Chamber, step_milliseconds }
import ./src/geometry { Point }
import ./src/layout { BadLayout, Layout }
import ./src/stone { Stone }

// The side of each square in a FloorMap, in millimeters.
export const tile_size = stone.tile_size

pub type Milliseconds = Int where 0 <= it

// The stone's surface, as square tiles that cover the floor's bounding rectangle.
pub data FloorMap {
  columns: Size,
  rows: Size,
  // In degrees Celsius, row by row from the door to the back, and from left to right in each row.
  temperatures: List<F64>,
}

pub type Oven {
  layout: Layout,
  chamber: Chamber,
  stone: Stone,
  // Time that has passed, but doesn't yet add up to a step.
  leftover_milliseconds: Int where 0 <= it < step_milliseconds = 0,
}

// Returns an empty oven that's fully heated, with its door closed.
export fn Oven.new(layout: Layout) -> Oven fails BadLayout {
  if layout.problem() is some(problem) { fail problem }
  chamber = Chamber.new(layout)
  Oven { layout, stone: Stone.new(layout, chamber), chamber }
}

export fn Oven.open_door(edit self) { @chamber.is_door_open = true }

export fn Oven.close_door(edit self) { @chamber.is_door_open = false }

// Lets time pass. It makes no difference how the time is divided among calls.
export fn Oven.advance(edit self, milliseconds: Milliseconds) {
  odd_time = @leftover_milliseconds + milliseconds % step_milliseconds
  steps = milliseconds / step_milliseconds + odd_time / step_milliseconds
  @leftover_milliseconds = odd_time % step_milliseconds

  for _ in 0..steps {
    @stone.finish_step(edit @chamber)
    @chamber.finish_step()
  }
}

// Returns the temperature of the air and the dome, in degrees Celsius.
export fn Oven.air_temperature(self) -> F64 { @chamber.temperature }

// Returns the temperature of the stone's surface in degrees Celsius, or none off the floor.
export fn Oven.floor_temperature(self, point: Point) -> F64? {
  if @layout.floor.has(point) { @stone.temperature_at(point) } else { none }
}

export fn Oven.floor_map(self) -> FloorMap {
  FloorMap { columns: @stone.columns, rows: @stone.rows, temperatures: @stone.temperatures() }
}
