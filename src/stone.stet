// The stone floor, as a grid of square tiles. Each has a thin surface, which a pizza chills
// quickly, over its part of the stone's body. The body refills the surface and is itself slow to
// recover, so it's the stone's memory. It's also what the floor burner heats.
//
// The grid is always a rectangle, so the stone of a round floor continues under the walls.

import math { tau }
import ./chamber { Chamber, step_seconds }
import ./geometry { Disc, Floor, Point, Square, center_is_in_bounds, is_within }
import ./layout { Exposure, Layout }
import ./rounding { rounding_stays_within }

// In millimeters.
pub const tile_size = 20
const tile_area = F64(tile_size * tile_size) / 1e6

const conductivity = 1.2           // W/K per m
const capacity_per_volume = 1.8e6  // J/K per m³
const surface_thickness = 0.005
const surface_capacity = capacity_per_volume * surface_thickness  // J/K per m²
const surface_to_crust = 42.0                                     // W/K per m²
const surface_to_body = 150.0                                     // W/K per m²

// The share of the difference between two neighboring tiles' bodies that crosses over in one step.
const spread_per_step = conductivity / capacity_per_volume * step_seconds / tile_area

// What covers a tile is found at this many points along each of its sides.
const samples_per_side = 4
const sample_share = 1.0 / F64(samples_per_side * samples_per_side)

// These bounds are only for the proofs about the floor burner, which need a tile's rise in one step
// to be finite and above 0. They follow from a layout's ranges, with room to spare in some, so a
// wider range for `Length`, `StoneThickness` or `FloorDial` may have to move them. `stet prove`
// fails if so.
const max_tiles = 62_500          // The largest floor is 250 tiles each way.
const min_body_capacity = 1000.0  // The thinnest stone, of 10 mm, has 9000 J/K per m².
const max_body_capacity = 1e6     // The thickest, of 500 mm, has 891,000.
const min_joules = 0.01           // A burner of 1 W offers 0.1 J in a step.
const max_joules = 1e20           // The most watts that an Int holds offer about 1e18.
const min_rise = 1e-12            // Within those bounds, the least rise is 4e-10 degrees.
const max_rise = 1e24             // The greatest is 2.5e20.
const max_limit = 600.0           // This is the floor dial's highest setting.

internal type Tile {
  surface: F64,
  body: F64,
  exposure: Exposure,
  // The share that pizzas have covered in this step, and the joules that they've drawn, per m² of
  // tile. The tile only changes when the step finishes, so it doesn't matter which pizza is first.
  covered: F64 = 0.0,
  drawn: F64 = 0.0,
}

// The tiles that one wedge rests on, each with the share of it that the wedge covers.
pub type Footprint { shares: Map<Size, F64> }

// The stone under one wedge, averaged over its area.
pub data Patch { area: F64, temperature: F64, exposure: Exposure }

pub type Stone {
  pub readonly columns: Size,
  pub readonly rows: Size,
  // Row by row, from the door to the back.
  tiles: List<Tile>,
  body_capacity: F64,  // J/K per m²
}
  claim @tiles.size == @rows * @columns
  claim 1 <= @tiles.size <= max_tiles and min_body_capacity <= @body_capacity <= max_body_capacity
  claim every method { @rows == old @rows and @columns == old @columns }

pub spec fn Stone.covers(self, floor: Floor) -> Bool {
  @columns * tile_size >= floor.bounds().width and @rows * tile_size >= floor.bounds().depth
}

// It's as it was, or else only its body has changed, upward and not past the limit.
spec fn Tile.is_only_warmed_up_to(self, limit: F64, earlier: Tile) -> Bool {
  identical(self, earlier)
    or (identical(self, Tile { ..earlier, body: @body }) and earlier.body <= @body <= limit)
}

pub spec fn Stone.is_only_warmed_up_to(self, limit: F64, earlier: Stone) -> Bool {
  @tiles.size == earlier.tiles.size
    and every i, tile in @tiles { tile.is_only_warmed_up_to(limit, earlier.tiles[i]) }
}

// Returns a stone that has soaked in the chamber's heat.
pub fn Stone.new(layout: Layout, chamber: Chamber) -> Stone {
  claim result.covers(layout.floor)

  bounds = layout.floor.bounds()
  columns = bounds.width.ceil_div(tile_size)
  rows = bounds.depth.ceil_div(tile_size)

  var tiles = List<Tile>()
  for row in 0..rows {
    for column in 0..columns {
      exposure = layout.exposure(Point { x: middle(column), y: middle(row) })
      soaked = chamber.temperature_with_draft(exposure)
      tiles.push(Tile { surface: soaked, body: soaked, exposure })
    }
  }

  body_thickness = F64(layout.stone_thickness) / 1e3 - surface_thickness
  Stone { columns, rows, tiles, body_capacity: capacity_per_volume * body_thickness }
}

// Returns the surface's temperature at a point of the floor.
pub fn Stone.temperature_at(self, point: Point) -> F64 {
  // A point on the right or the back wall belongs to the tile that ends there.
  column = min(point.x / tile_size, @columns - 1)
  row = min(point.y / tile_size, @rows - 1)
  @tiles[row * @columns + column].surface
}

// Returns the surface's temperature at each tile, row by row.
pub fn Stone.temperatures(self) -> List<F64> { @tiles.map(tile => tile.surface) }

// Returns the points of a tile, given its position in `temperatures`.
pub fn Stone.area_of(self, tile: Size) -> Square {
  (left, front) = (tile % @columns * tile_size, tile / @columns * tile_size)
  Square { left, front, right: left + tile_size - 1, back: front + tile_size - 1 }
}

pub spec fn Stone.tile_under(self, disc: Disc) -> Int {
  disc.y / tile_size * @columns + disc.x / tile_size
}

// The tiles leave no gaps, so trying each of them tries every place on the floor.
pub proof fn Stone.has_tile_under(self, disc: Disc, floor: Floor) {
  claim if @covers(floor) and is_within(disc, floor) {
    0 <= @tile_under(disc) < @rows * @columns and @area_of(@tile_under(disc)).has_center_of(disc)
  }

  center_is_in_bounds(disc, floor)
}

// Divides a disc on the floor into `count` equal wedges. The first begins at `degrees`, which are
// measured from the x axis toward the y axis, and the others follow in that direction.
pub fn Stone.footprints(self, disc: Disc, degrees: Int, count: Size) -> List<Footprint> {
  footprints_on_grid(@columns, disc, degrees, count)
}

// This isn't given the tiles, so a proof can see that heating them leaves a footprint up to date.
pub fn footprints_on_grid(columns: Size, disc: Disc, degrees: Int, count: Size) -> List<Footprint> {
  require count > 0

  claim result.size == count

  var footprints = List.filled(count, Footprint { shares: Map() })
  spacing = tile_size / samples_per_side
  radius = disc.diameter.ceil_div(2)
  for down in (disc.y - radius) / spacing..(disc.y + radius).ceil_div(spacing) {
    for across in (disc.x - radius) / spacing..(disc.x + radius).ceil_div(spacing) {
      dx = (F64(across) + 0.5) * F64(spacing) - F64(disc.x)
      dy = (F64(down) + 0.5) * F64(spacing) - F64(disc.y)
      if (dx * dx + dy * dy).sqrt() >= F64(disc.diameter) / 2.0 { continue }

      turns = dy.atan2(dx) / tau - F64(degrees) / 360.0
      wedge = (turns * F64(count)).floor().to_int() else panic("an angle is finite")
      tile = down / samples_per_side * columns + across / samples_per_side
      footprints[wedge.floor_mod(count)].shares.get_or_insert(tile, 0.0) += sample_share
    }
  }

  footprints
}

pub fn Stone.patch(self, footprint: Footprint) -> Patch {
  var total = 0.0, temperature = 0.0, glow = 0.0, draft = 0.0
  for index, share in footprint.shares {
    tile = @tiles[index]
    total += share
    temperature += share * tile.surface
    glow += share * tile.exposure.glow
    draft += share * tile.exposure.draft
  }

  Patch {
    area: total * tile_area,
    temperature: temperature / total,
    exposure: Exposure { glow: glow / total, draft: draft / total },
  }
}

// Heats a crust for one step, and returns the joules that each square meter of it gained. Meanwhile
// it shades the stone from the chamber.
pub fn Stone.heat(edit self, footprint: Footprint, crust: F64) -> F64 {
  var total = 0.0, given = 0.0
  for index, share in footprint.shares {
    edit tile = @tiles[index]
    drawn = share * surface_to_crust * (tile.surface - crust) * step_seconds
    tile.covered += share
    tile.drawn += drawn
    total += share
    given += drawn
  }

  given / total
}

pub fn Stone.finish_step(edit self, edit chamber: Chamber) {
  for edit tile in @tiles {
    bare = 1.0 - tile.covered
    from_above = bare * chamber.heat(tile.exposure, tile.surface, bare * tile_area)
    from_body = surface_to_body * (tile.body - tile.surface) * step_seconds
    tile.surface += (from_above + from_body - tile.drawn) / surface_capacity
    tile.body -= from_body / @body_capacity
    (tile.covered, tile.drawn) = (0.0, 0.0)
  }

  for row in 0..@rows {
    for column in 0..@columns {
      index = row * @columns + column
      if column > 0 { @spread(index - 1, index) }
      if row > 0 { @spread(index - @columns, index) }
    }
  }
}

// Takes in heat from below. Each tile's body is offered an equal share of `joules`. It takes no
// more than brings it to `limit`, and no other gets what it leaves. Returns how much of the offer
// was taken, from 0 to 1.
pub fn Stone.absorb_into_body(edit self, joules: F64, limit: F64) -> F64 {
  proved require min_joules <= joules <= max_joules, 0.0 <= limit <= max_limit

  claim @is_only_warmed_up_to(limit, old self)
  claim 0.0 <= result <= 1.0

  rise = joules / (F64(@tiles.size) * tile_area * @body_capacity)
  var shares = 0.0
  for done, edit tile in @tiles {
    invariant 0.0 <= shares <= F64(done)

    share = tile.absorb_into_body(rise, limit)
    proof rounding_stays_within(shares, share, done)
    shares += share
  }

  shares / F64(@tiles.size)
}

// Returns how much of the rise it took, from 0 to 1.
fn Tile.absorb_into_body(edit self, rise: F64, limit: F64) -> F64 {
  proved require min_rise <= rise <= max_rise, 0.0 <= limit <= max_limit

  claim @is_only_warmed_up_to(limit, old self)
  claim 0.0 <= result <= 1.0

  if not (@body < limit) { return 0.0 }
  share = min((limit - @body) / rise, 1.0)
  @body = min(@body + rise, limit)
  share
}

fn Stone.spread(edit self, first: Size, second: Size) {
  moved = (@tiles[first].body - @tiles[second].body) * spread_per_step
  @tiles[first].body -= moved
  @tiles[second].body += moved
}

// Returns the coordinate of the middle of a row or a column.
fn middle(line: Int) -> Int { line * tile_size + tile_size / 2 }
