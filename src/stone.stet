// The stone floor, as a grid of square tiles. Each has a thin surface, which a pizza chills
// quickly, over a core that refills the surface and is itself slow to recover. That core is the
// stone's memory.
//
// The grid is always a rectangle, so the stone of a round floor continues under the walls.

import ./chamber { Chamber, step_seconds }
import ./geometry { Point }
import ./layout { Exposure, Layout }

// In millimeters.
pub const tile_size = 20
const tile_area = F64(tile_size * tile_size) / 1e6

const conductivity = 1.2           // W/K per m
const capacity_per_volume = 1.8e6  // J/K per m³
const surface_thickness = 0.005
const surface_capacity = capacity_per_volume * surface_thickness  // J/K per m²
const surface_to_core = 150.0                                     // W/K per m²

// The share of the difference between two neighboring cores that crosses over in one step.
const spread_per_step = conductivity / capacity_per_volume * step_seconds / tile_area

type Tile { surface: F64, core: F64, exposure: Exposure }

pub type Stone {
  pub readonly columns: Size,
  pub readonly rows: Size,
  // Row by row, from the door to the back.
  tiles: List<Tile>,
  core_capacity: F64,  // J/K per m²
}

// Returns a stone that has soaked in the chamber's heat.
pub fn Stone.new(layout: Layout, chamber: Chamber) -> Stone {
  bounds = layout.floor.bounds()
  columns = bounds.width.ceil_div(tile_size)
  rows = bounds.depth.ceil_div(tile_size)

  var tiles = List<Tile>()
  for row in 0..rows {
    for column in 0..columns {
      exposure = layout.exposure(Point { x: middle(column), y: middle(row) })
      soaked = chamber.temperature_above(exposure)
      tiles.push(Tile { surface: soaked, core: soaked, exposure })
    }
  }

  core_thickness = F64(layout.stone_thickness) / 1e3 - surface_thickness
  Stone { columns, rows, tiles, core_capacity: capacity_per_volume * core_thickness }
}

// Returns the surface's temperature at a point of the floor.
pub fn Stone.temperature_at(self, point: Point) -> F64 {
  // A point on the right or the back wall belongs to the tile that ends there.
  column = min(point.x / tile_size, @columns - 1)
  row = min(point.y / tile_size, @rows - 1)
  @tiles[row * @columns + column].surface
}

// Returns the surface's temperature at each tile, row by row.
pub fn Stone.temperatures(self) -> List<F64> { @tiles.map(tile => tile.surface) }

pub fn Stone.step(edit self, edit chamber: Chamber) {
  for edit tile in @tiles {
    from_above = chamber.heat(tile.exposure, tile.surface, tile_area)
    from_core = surface_to_core * (tile.core - tile.surface) * step_seconds
    tile.surface += (from_above + from_core) / surface_capacity
    tile.core -= from_core / @core_capacity
  }

  for row in 0..@rows {
    for column in 0..@columns {
      index = row * @columns + column
      if column > 0 { @spread(index - 1, index) }
      if row > 0 { @spread(index - @columns, index) }
    }
  }
}

fn Stone.spread(edit self, first: Size, second: Size) {
  moved = (@tiles[first].core - @tiles[second].core) * spread_per_step
  @tiles[first].core -= moved
  @tiles[second].core += moved
}

// Returns the coordinate of the middle of a row or a column.
fn middle(line: Int) -> Int { line * tile_size + tile_size / 2 }
