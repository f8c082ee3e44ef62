import random
import ./chamber { Chamber }
import ./geometry { Rectangle }
import ./layout { Fire, Layout }
import ./samples { deck }

// These are slow, plain versions of the rules, which share nothing with the search.
fn is_plainly_free(space: Space, x: Int, y: Int, diameter: Int) -> Bool {
  (px, py, radius) = (F64(x), F64(y), F64(diameter) / 2.0)
  is_on_floor = match space.floor {
    :rectangular(sides) =>
      radius <= px <= F64(sides.width) - radius and radius <= py <= F64(sides.depth) - radius
    :round(across) => {
      middle = F64(across) / 2.0
      distance(px - middle, py - middle) + radius <= middle
    }
  }

  is_on_floor and space.obstacles.all(other => {
    distance(px - F64(other.x), py - F64(other.y)) >= radius + F64(other.diameter) / 2.0
  })
}

fn plain_mismatch(stone: Stone, tile: Int, diameter: Int, ideal: Int) -> Int {
  var sum = 0.0, count = 0.0
  for other, temperature in stone.temperatures() {
    across = F64(other % stone.columns - tile % stone.columns)
    down = F64(other / stone.columns - tile / stone.columns)
    if 20.0 * distance(across, down) <= F64(diameter) / 2.0 {
      sum += (temperature.round() - F64(ideal)).powi(2)
      count += 1.0
    }
  }

  (sum / count).floor().to_int() else panic("a pizza covers its own tile")
}

fn plain_rank(sides: Rectangle, x: Int, y: Int) -> (F64, Int, Int) {
  (-distance(F64(x) - F64(sides.width) / 2.0, F64(y) - F64(sides.depth) / 2.0), -y, x)
}

fn distance(dx: F64, dy: F64) -> F64 { (dx * dx + dy * dy).sqrt() }

fn random_disc(edit rng: random.Rng) -> Disc {
  Disc { x: rng.below(300), y: rng.below(300), diameter: 100 + rng.below(40) }
}

test "the search agrees with trying every point" (seed: u32, is_round: Bool) {
  var rng = random.new(seed)
  sides = Rectangle { width: 150 + rng.below(150), depth: 150 + rng.below(150) }
  floor: Floor = if is_round { :round(sides.width) } else { :rectangular(sides) }
  space = Space { floor, obstacles: List.filled_by(rng.below(4), _ => random_disc(edit rng)) }
  (diameter, ideal) = (100 + rng.below(40), 300 + rng.below(150))

  // The fires are only here to heat the stone unevenly. Weak ones leave many ties, and cold ones
  // leave nothing else.
  extra_heat = each(0, 1, 50)
  fires = List.filled_by(2, _ => Fire { place: random_disc(edit rng), extra_heat, reach: 150 })
  layout = Layout { ..deck(), floor, fires }
  stone = Stone.new(layout, Chamber.new(layout))
  costs =
    List.filled_by(stone.columns * stone.rows, tile => plain_mismatch(stone, tile, diameter, ideal))

  var free = List<Disc>()
  for y in 0..300 {
    for x in 0..300 {
      if is_plainly_free(space, x, y, diameter) { free.push(Disc { x, y, diameter }) }
    }
  }

  best = free.min_by(place => {
    cost = costs[place.y / 20 * stone.columns + place.x / 20]
    (cost, plain_rank(floor.bounds(), place.x, place.y))
  })

  expect space.best_place(diameter, ideal, stone) == best
}
