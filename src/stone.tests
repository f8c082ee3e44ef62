import math { pi }
import ./input { Rectangle }
import ./recipe { max_wedges }
import ./samples { at, is_near, small_deck }

fn soaked(layout: input.Layout) -> Stone {
  checked = layout.checked()
  Stone.new(checked, Chamber.new(checked))
}

test "a chilled body draws heat from its four neighbors alike, and none is lost" {
  var chamber = Chamber.new(small_deck().checked()), stone = soaked(small_deck())
  chilled = 5 * stone.columns + 5
  stone.tiles[chilled].body = 200.0
  stone.finish_step(edit chamber)

  for neighbor in [chilled - 1, chilled + 1, chilled - stone.columns, chilled + stone.columns] {
    expect is_near(stone.tiles[neighbor].body, 300.0 - 0.01666, 1e-4)
  }

  var missing = 0.0
  for tile in stone.tiles {
    missing += (300.0 - tile.body) * stone.body_capacity + (300.0 - tile.surface) * surface_capacity
  }

  expect is_near(missing, 100.0 * stone.body_capacity, 1e-3)
}

test "a point reads the tile that it's in, even on a wall" {
  var stone = soaked(small_deck())
  for index, edit tile in stone.tiles { tile.surface = F64(index) }
  expect [at(0, 0), at(19, 19), at(20, 0), at(0, 20), at(640, 640)].map(
    x => stone.temperature_at(x)
  ) == [0.0, 0.0, 1.0, 32.0, 1023.0]
}

test "wedges go round from the x axis toward the y axis, starting at the given angle" {
  var stone = soaked(small_deck())

  // Each quarter of the floor has its own temperature, in that order.
  for index, edit tile in stone.tiles {
    (is_right, is_back) = (index % 32 >= 16, index / 32 >= 16)
    tile.surface = if is_back {
      if is_right { 0.0 } else { 1.0 }
    } else if is_right {
      3.0
    } else {
      2.0
    }
  }

  turns = each(0..4)
  footprints = stone.footprints(Disc { x: 320, y: 320, diameter: 300 }, 90 * turns, 4)
  for index, footprint in footprints {
    expect stone.patch(footprint).temperature == F64((index + turns) % 4)
  }
}

type Offset = Int where 0 <= it < 20

test "each thin wedge of the smallest pizza rests on the stone" (
  x: Offset,
  y: Offset,
  degrees: u16,
) {
  stone = soaked(small_deck())
  var area = 0.0
  for footprint in stone.footprints(Disc { x: 50 + x, y: 50 + y, diameter: 100 }, degrees, 32) {
    expect not footprint.shares.is_empty()
    area += stone.patch(footprint).area
  }

  expect is_near(area / (pi * 0.05 * 0.05), 1.0, 0.04)
}

// An empty footprint would turn the whole oven's heat to NaN. The points where the stone is felt
// repeat every 5 mm and the wedges every 45 degrees, so these are all the ways that it can lie.
test "however the smallest pizza lies, none of its wedges misses the stone" {
  stone = soaked(small_deck())
  for offset in 0..25 {
    disc = Disc { x: 50 + offset % 5, y: 50 + offset / 5, diameter: 100 }
    for degrees in 0..45 {
      expect stone.footprints(disc, degrees, max_wedges).all(wedge => not wedge.shares.is_empty())
    }
  }
}

type Degrees = Int where 0 <= it < 360
type WedgeCount = Int where 1 <= it <= max_wedges

test "each footprint has the area and the centroid of its sector" (
  x: Offset,
  y: Offset,
  degrees: Degrees,
  count: WedgeCount,
) {
  sides = Rectangle { width: 1300, depth: 900 }
  stone = soaked(input.Layout { ..small_deck(), floor: :rectangular(sides) })
  disc = Disc { x: 850 + x, y: 410 + y, diameter: 801 }
  half_angle = pi / F64(count)
  for wedge, footprint in stone.footprints(disc, degrees, count) {
    var tiles = 0.0, across = 0.0, down = 0.0
    for tile, share in footprint.shares {
      tiles += share
      across += share * F64(tile % 65 * 20 + 10 - disc.x)
      down += share * F64(tile / 65 * 20 + 10 - disc.y)
    }

    // The stone only knows a place to within half a tile.
    bearing = F64(degrees).to_radians() + F64(2 * wedge + 1) * half_angle
    distance = 2.0 / 3.0 * 400.5 * half_angle.sin() / half_angle
    expect is_near(across / tiles, distance * bearing.cos(), 10.0)
    expect is_near(down / tiles, distance * bearing.sin(), 10.0)

    // Each straight edge can be out by half of the 5 mm between the points that are felt.
    expect is_near(tiles * 400.0, half_angle * 400.5 * 400.5, 2.0 * 400.5 * 2.5)
  }
}

test "a pizza that touches all four walls stays on the grid" {
  side = each(100, 101, 119, 120, 122)
  sides = Rectangle { width: side, depth: side }
  stone = soaked(input.Layout { ..small_deck(), floor: :rectangular(sides) })
  disc = Disc { x: side / 2, y: side / 2, diameter: side / 2 * 2 }
  expect is_near(stone.patch(stone.footprints(disc, 0, 1)[0]).temperature, 300.0, 1e-9)
}

test "the stone loses what a crust gains, and only where it's covered" {
  var chamber = Chamber.new(small_deck().checked()), stone = soaked(small_deck())
  footprint = stone.footprints(Disc { x: 320, y: 320, diameter: 300 }, 0, 1)[0]
  gained = stone.heat(footprint, 100.0) * stone.patch(footprint).area
  stone.finish_step(edit chamber)

  var lost = 0.0
  for index, tile in stone.tiles {
    expect (tile.surface < 300.0) == footprint.shares.has(index)
    lost += (300.0 - tile.surface) * surface_capacity * tile_area
  }

  expect gained > 50.0 and is_near(lost, gained, 1e-6)
}

test "covered stone gets nothing from the chamber" {
  var chamber = Chamber.new(small_deck().checked()), stone = soaked(small_deck())
  for edit tile in stone.tiles { (tile.surface, tile.body) = (200.0, 200.0) }
  _ = stone.heat(stone.footprints(Disc { x: 320, y: 320, diameter: 300 }, 0, 8)[0], 200.0)
  stone.finish_step(edit chamber)
  expect stone.temperature_at(at(410, 350)) == 200.0 and stone.temperature_at(at(230, 350)) > 200.0
}
