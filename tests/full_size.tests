// Compares the oven with its plain version at the chain's usual sizes, and at the largest. The
// usual ones are decks of a meter or so, doors as wide, and pizzas of 300 to 500 mm.

import random
import ../src/input { Circle, Fire, Floor, Layout, Recipe, Rectangle, Topping }
import ../src/samples { at, margherita, top_heated_deck }
import ./twins { Twins }

// Generated numbers lean toward the ends of their ranges, and these are spread evenly.
fn between(edit rng: random.Rng, least: Int, most: Int) -> Int {
  least + rng.below(most - least + 1)
}

fn usual_layout(edit rng: random.Rng, is_round: Bool) -> Layout {
  width = between(edit rng, 800, 1400)
  depth = if is_round { width } else { between(edit rng, 600, 1400) }
  fires = List.filled_by(rng.below(4), _ => Fire {
    place: Circle {
      x: width / 2 + between(edit rng, -200, 200),
      y: depth - between(edit rng, 60, 100),
      diameter: between(edit rng, 100, 400),
    },
    extra_heat: between(edit rng, 0, 100),
    reach: between(edit rng, 100, 1500),
  })

  Layout {
    floor: if is_round { :round(width) } else { :rectangular(Rectangle { width, depth }) },
    stone_thickness: between(edit rng, 10, 100),
    door_width: between(edit rng, 300, width),
    fires,
    thermostat: between(edit rng, 250, 600),
    spare_watts: between(edit rng, 0, 12_000),
    room_temperature: between(edit rng, 0, 60),
    floor_watts: rng.below(2) * between(edit rng, 1, 12_000),
    floor_dial: between(edit rng, 200, 600),
  }
}

fn usual_recipe(edit rng: random.Rng) -> Recipe {
  wedges = between(edit rng, 1, 32)
  Recipe {
    ..margherita(),
    diameter: between(edit rng, 300, 500),
    thickness: between(edit rng, 1, 20),
    toppings: List.filled_by(wedges, _ => Topping {
      grams: between(edit rng, 0, 1000 / wedges),
      moisture: between(edit rng, 0, 100),
    }),
    start_temperature: between(edit rng, 0, 60),
    ideal_floor: between(edit rng, 200, 600),
  }
}

test "the heat agrees with a plain version in ovens of the usual size" (seed: u32, is_round: Bool) {
  var rng = random.new(seed)
  var twins = Twins.new(usual_layout(edit rng, is_round))
  for _ in 0..3 {
    if twins.load(usual_recipe(edit rng)) is some(id) {
      twins.oven.turn(id, rng.below(360))
      twins.oven.move(id, at(rng.below(1400), rng.below(1400))) catch _ {}
    }

    twins.wait(between(edit rng, 100, 1000), :open)
    twins.wait(between(edit rng, 100, 1000), :shut)
    if rng.below(2) == 0 {
      twins.set_dials(top: between(edit rng, 100, 600), floor: between(edit rng, 0, 600))
    }
  }
}

// The rushes above are too short to boil a topping, or to leave much of a cold spot.
test "the heat agrees with a plain version through whole bakes of the usual size" {
  fire = Fire { place: Circle { x: 1100, y: 850, diameter: 350 }, extra_heat: 30, reach: 900 }
  floor = Floor.rectangular(Rectangle { width: 1100, depth: 850 })
  var twins = Twins.new(Layout { ..top_heated_deck(), floor, door_width: 1000, fires: [fire] })
  toppings = [30, 60, 120, 240].map(grams => Topping { grams, moisture: 65 })
  for diameter in [500, 400] {
    expect twins.load(Recipe { ..margherita(), diameter, toppings }) is not none
    twins.wait(10_000, :open)
  }

  twins.wait(300_000, :shut)
  wedges = twins.oven.take_out(1).wedges
  expect wedges[0].topping_water == 0.0 and wedges[3].topping_water > 0.0
  twins.wait(30_000, :open)
  twins.wait(30_000, :shut)
}

// The air falls to the dial, is held there, is pushed above it by the floor, and climbs to it.
test "the heat agrees with a plain version while the cook works both dials" {
  fire = Fire { place: Circle { x: 900, y: 640, diameter: 200 }, extra_heat: 40, reach: 400 }
  var twins =
    Twins.new(Layout { ..top_heated_deck(), fires: [fire], floor_watts: 60_000, floor_dial: 0 })
  expect twins.load(margherita()) is not none
  for (top, floor, expected_side) in [(280, 300, 0), (280, 500, 1), (600, 0, -1)] {
    twins.set_dials(top, floor)
    twins.wait(5000, :open)
    twins.wait(150_000, :shut)
    air = twins.oven.air_temperature()
    expect (air > F64(top), air < F64(top)) == (expected_side > 0, expected_side < 0)
  }
}

// A cap on any of these would change the heat.
test "the heat agrees with a plain version when everything is as large as it can be" {
  (fire_diameter, diameter) = each((5000, 3000), (100, 5000))
  place = Circle { x: 5000, y: 5000, diameter: fire_diameter }
  var twins = Twins.new(Layout {
    floor: :rectangular(Rectangle { width: 5000, depth: 5000 }),
    stone_thickness: 500,
    door_width: 5000,
    fires: [Fire { place, extra_heat: 100, reach: 5000 }],
    thermostat: 600,
    spare_watts: 100_000,
    room_temperature: 60,
    floor_watts: 1_000_000,
    floor_dial: 0,
  })

  toppings = List.filled_by(32, wedge => Topping { grams: 200 * wedge, moisture: 100 - wedge })
  recipe = Recipe { ..margherita(), diameter, thickness: 100, toppings, start_temperature: 60 }
  expect twins.load(recipe) is not none
  twins.wait(1000, :open)
  twins.set_dials(top: 100, floor: 600)
  twins.wait(300, :shut)
}
