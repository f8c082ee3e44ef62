// Finds the best free place for a pizza. The stone is compared tile by tile, but room is looked for
// millimeter by millimeter, so that a pizza that only just fits is never turned away.

import ./geometry { Disc, Floor, Length, Square, are_apart, is_within, remoteness }
import ./stone { Stone, tile_size }

// A floor, and all that stands on it.
pub data Space { floor: Floor, obstacles: List<Disc> }

pub spec fn Space.is_free(self, place: Disc) -> Bool {
  is_within(place, @floor) and every obstacle in @obstacles { are_apart(obstacle, place) }
}

// The first place's tile has the lower cost, or the same and the place is no nearer the middle.
pub spec fn is_no_worse(
  first: Disc,
  second: Disc,
  costs: [Int],
  stone: Stone,
  floor: Floor,
) -> Bool {
  costs.get(stone.tile_under(first)) is some(first_cost)
    and costs.get(stone.tile_under(second)) is some(second_cost)
    and first_cost <= second_cost
    and (first_cost < second_cost or remoteness(first, floor) >= remoteness(second, floor))
}

// Returns the free place whose stone is closest to the `ideal` temperature, or none if there's no
// room. Many tiles may be equally close, and then `tie_break` chooses among all of their places.
pub fn Space.best_place(self, diameter: Length, ideal: Int, stone: Stone) -> Disc? {
  proved require stone.covers(@floor)

  claim if result is some(place) { place.diameter == diameter and @is_free(place) }
  claim every place: Disc {
    if place.diameter == diameter and @is_free(place) { result is not none }
  }

  spec tile_costs = mismatches(stone.temperatures(), stone.columns, diameter, ideal)

  claim every place: Disc {
    if place.diameter == diameter and @is_free(place) {
      result is some(best) and is_no_worse(best, place, tile_costs, stone, @floor)
    }
  }

  costs = mismatches(stone.temperatures(), stone.columns, diameter, ideal)

  // With the most promising tiles first, few of the others have to be searched.
  var tiles = List.filled_by(costs.size, tile => tile)
  tiles.sort_by(tile => (costs[tile], -@floor.farthest_in(stone.area_of(tile))))

  prove every tile in 0..stone.rows * stone.columns { tiles.has(tile) }
  prove every disc: Disc {
    if is_within(disc, @floor) {
      tiles.has(stone.tile_under(disc))
        and stone.area_of(stone.tile_under(disc)).has_center_of(disc)
    }
  } by {
    stone.has_tile_under(disc, @floor)
  }

  var best: Disc? = none, best_cost = 0
  for done, tile in tiles {
    invariant if best is some(found) {
      found.diameter == diameter
        and @is_free(found)
        and costs.get(stone.tile_under(found)) == best_cost
    }

    invariant every disc: Disc {
      if disc.diameter == diameter
          and @is_free(disc)
          and tiles[..done].has(stone.tile_under(disc)) {
        best is some(found) and is_no_worse(found, disc, costs, stone, @floor)
      }
    }

    // Pass over a tile if not even its outer corner could match the best so far.
    (area, cost) = (stone.area_of(tile), costs[tile])
    if best is some(found)
        and (best_cost, -@floor.from_middle(found.x, found.y)) < (cost, -@floor.farthest_in(area)) {
      continue
    }

    place = @free_place_among(area, diameter) else continue
    if best is some(found)
        and (best_cost, tie_break(@floor, found)) < (cost, tie_break(@floor, place)) {
      continue
    }

    (best, best_cost) = (place, cost)
  }

  best
}

// Orders places that are equally good: farthest from the floor's middle first, then the back, then
// the left. Filling the corners first tends to leave room for more. If the back came first, the
// third pizza on a deck for four would nestle between the other two, and use up both front places.
fn tie_break(floor: Floor, place: Disc) -> (Int, Int, Int) {
  (-floor.from_middle(place.x, place.y), -place.y, place.x)
}

spec fn Space.is_candidate(self, place: Disc, centers: Square, diameter: Length) -> Bool {
  place.diameter == diameter and centers.has_center_of(place) and @is_free(place)
}

fn Space.free_place_among(self, centers: Square, diameter: Length) -> Disc? {
  claim if result is some(place) { @is_candidate(place, centers, diameter) }
  claim every place: Disc {
    if @is_candidate(place, centers, diameter) {
      result is some(best) and remoteness(best, @floor) >= remoteness(place, @floor)
    }
  }

  // Most tiles are either deep inside an obstacle's reach or far from it, so settle those first.
  if @obstacles.any(obstacle => obstacle.blocks_all(centers, diameter)) { return none }
  nearby = @obstacles.filter(obstacle => obstacle.blocks_any(centers, diameter))

  var free = List<Disc>()
  for y in centers.front..centers.back + 1 {
    for x in centers.left..centers.right + 1 {
      invariant every disc in free { @is_candidate(disc, centers, diameter) }
      invariant every disc: Disc {
        if @is_candidate(disc, centers, diameter) and (disc.y < y or disc.y == y and disc.x < x) {
          free.has(disc)
        }
      }

      place = Disc { x, y, diameter }
      if @floor.holds(place) and not nearby.any(obstacle => obstacle.overlaps(place)) {
        free.push(place)
      }
    }
  }

  free.min_by(place => tie_break(@floor, place))
}

// For a pizza in the middle of each tile, returns how far the stone under it is from `ideal`, as
// the mean square in whole degrees. Squares count against stone that's only right on average, and
// whole numbers make equal places tie exactly.
pub fn mismatches(temperatures: [F64], columns: Size, diameter: Length, ideal: Int) -> List<Int> {
  // Running totals give the sum over any run of tiles by one subtraction.
  var totals: List<Int> = [0]
  for index, temperature in temperatures {
    degrees = temperature.round().to_int() else panic("the stone's temperature is finite")
    totals.push(totals[index] + (degrees - ideal) * (degrees - ideal))
  }

  // How many tiles the pizza covers to each side of its center, by distance from its middle row.
  reach = diameter / (2 * tile_size)
  half_widths = List.filled_by(reach + 1, away => {
    (diameter * diameter / (4 * tile_size * tile_size) - away * away).isqrt()
  })

  rows = temperatures.size / columns
  List.filled_by(temperatures.size, index => {
    (row, column) = (index / columns, index % columns)
    var sum = 0, count = 0
    for covered in max(row - reach, 0)..min(row + reach + 1, rows) {
      half_width = half_widths[(covered - row).abs()]
      start = covered * columns + max(column - half_width, 0)
      end = covered * columns + min(column + half_width + 1, columns)
      sum += totals[end] - totals[start]
      count += end - start
    }

    sum / count
  })
}
