import random
import ./chamber { Chamber }
import ./geometry { Rectangle }
import ./layout { Fire, Layout }
import ./recipe { IdealFloor }
import ./samples { small_deck }

// These are slow, plain versions of the rules, which share nothing with the search.
fn is_plainly_free(space: Space, x: Int, y: Int, diameter: Int) -> Bool {
  (px, py, radius) = (F64(x), F64(y), F64(diameter) / 2.0)
  is_on_floor = match space.floor {
    :rectangular(sides) =>
      radius <= px <= F64(sides.width) - radius and radius <= py <= F64(sides.depth) - radius
    :round(across) => {
      middle = F64(across) / 2.0
      distance(px - middle, py - middle) + radius <= middle
    }
  }

  is_on_floor and space.obstacles.all(other => {
    distance(px - F64(other.x), py - F64(other.y)) >= radius + F64(other.diameter) / 2.0
  })
}

fn plain_mismatch(temperatures: [F64], columns: Int, tile: Int, diameter: Int, ideal: Int) -> Int {
  var sum = 0.0, count = 0.0
  for other, temperature in temperatures {
    across = F64(other % columns - tile % columns)
    down = F64(other / columns - tile / columns)
    if 20.0 * distance(across, down) <= F64(diameter) / 2.0 {
      sum += (temperature.round() - F64(ideal)).powi(2)
      count += 1.0
    }
  }

  (sum / count).floor().to_int() else panic("a pizza covers its own tile")
}

fn plain_rank(sides: Rectangle, x: Int, y: Int) -> (F64, Int, Int) {
  (-distance(F64(x) - F64(sides.width) / 2.0, F64(y) - F64(sides.depth) / 2.0), -y, x)
}

fn distance(dx: F64, dy: F64) -> F64 { (dx * dx + dy * dy).sqrt() }

fn random_disc(edit rng: random.Rng) -> Disc {
  Disc { x: rng.below(300), y: rng.below(300), diameter: 100 + rng.below(40) }
}

test "the search agrees with trying every point" (seed: u32, is_round: Bool) {
  var rng = random.new(seed)
  sides = Rectangle { width: 150 + rng.below(150), depth: 150 + rng.below(150) }
  floor: Floor = if is_round { :round(sides.width) } else { :rectangular(sides) }
  space = Space { floor, obstacles: List.filled_by(rng.below(4), _ => random_disc(edit rng)) }
  (diameter, ideal) = (100 + rng.below(40), 300 + rng.below(150))

  // The fires are only here to heat the stone unevenly. Weak ones leave many ties, and cold ones
  // leave nothing else.
  extra_heat = each(0, 1, 50)
  fires = List.filled_by(2, _ => Fire { place: random_disc(edit rng), extra_heat, reach: 150 })
  expect_plain_best(space, fires, diameter, ideal)
}

test "the search agrees with trying every point, on a floor of the usual size" {
  var rng = random.new(each(0..3))
  sides = Rectangle { width: 900 + rng.below(300), depth: 640 + rng.below(300) }
  floor: Floor = if each(false, true) { :round(sides.width) } else { :rectangular(sides) }
  obstacles = [Disc { x: 150 + rng.below(600), y: 150, diameter: 300 }]

  // With no extra heat, the ties between the back corners go to the left.
  place = Disc { x: rng.below(sides.width), y: sides.depth, diameter: 200 }
  fire = Fire { place, extra_heat: each(0, 40), reach: 900 }
  (diameter, ideal) = (300 + rng.below(201), 300 + rng.below(100))
  expect_plain_best(Space { floor, obstacles }, [fire], diameter, ideal)
}

fn expect_plain_best(space: Space, fires: List<Fire>, diameter: Length, ideal: Int) {
  layout = Layout { ..small_deck().checked(), floor: space.floor, fires }
  stone = Stone.new(layout, Chamber.new(layout))
  temperatures = stone.temperatures()
  costs = List.filled_by(
    temperatures.size,
    tile => plain_mismatch(temperatures, stone.columns, tile, diameter, ideal),
  )

  sides = space.floor.bounds()
  var free = List<Disc>()
  for y in 0..=sides.depth {
    for x in 0..=sides.width {
      if is_plainly_free(space, x, y, diameter) { free.push(Disc { x, y, diameter }) }
    }
  }

  best = free.min_by(place => {
    cost = costs[place.y / 20 * stone.columns + place.x / 20]
    (cost, plain_rank(sides, place.x, place.y))
  })

  expect space.best_place(diameter, ideal, stone) == best
}

// Each tile has a temperature of its own, from ice to the hottest fire, so none can be left out
// unnoticed. The plain score is slow, so it's worked out for the corners and a few other tiles.
fn expect_plain_scores(seed: u32, columns: Size, rows: Size, diameter: Length, ideal: IdealFloor) {
  var rng = random.new(seed)
  temperatures = List.filled_by(columns * rows, _ => 1200.0 * rng.float())
  costs = mismatches(temperatures, columns, diameter, ideal)

  var tiles: List<Int> = [0, columns - 1, costs.size - columns, costs.size - 1]
  tiles.push(rows / 2 * columns + columns / 2)
  for _ in 0..5 { tiles.push(rng.below(costs.size)) }
  for tile in tiles {
    expect costs[tile] == plain_mismatch(temperatures, columns, tile, diameter, ideal)
  }
}

type Tiles = Int where 5 <= it <= 75

test "a score counts all the stone under the pizza, against any ideal" (
  seed: u32,
  columns: Tiles,
  rows: Tiles,
  diameter: Length,
  ideal: IdealFloor,
) {
  expect_plain_scores(seed, columns, rows, diameter, ideal)
}

test "the score of each usual pizza counts all the stone under it" {
  expect_plain_scores(1, 55, 45, diameter: 300 + 10 * each(0..=20), ideal: each(0, 230, 420, 1200))
}

test "a score on the largest floor counts all the stone under the pizza" {
  expect_plain_scores(1, 250, 250, diameter: each(100, 5000), ideal: 300)
}
