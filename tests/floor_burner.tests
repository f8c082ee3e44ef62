// What the floor burner does, on a deck of the usual size.

import ../oven { Oven }
import ../src/energy { body_temperatures }
import ../src/input { Circle, Fire, Layout, Recipe, Rectangle }
import ../src/samples { at, deck, fire_at, is_near, margherita }
import ./helpers { all_round_to, bases, rounds_to, serve, stone_at, tops }

test "the floor burner browns the base more, and its cold spot recovers sooner" {
  var oven = Oven.new(deck())
  pizza = serve(edit oven, margherita(), at(450, 320), 400)
  expect pizza.doneness == :ready
  expect all_round_to(bases(pizza), 52.85) and all_round_to(tops(pizza), 57.90)
  expect rounds_to(stone_at(oven, 450, 320), 251.12)

  // This is specified to 0.1%. It varies by 4 J with whether the body evens out before the burner.
  expect is_near(oven.floor_joules() / 144_464.0, 1.0, 0.001)
  oven.advance(300_000)
  expect rounds_to(stone_at(oven, 450, 320), 299.90)
}

test "with no floor watts, the floor dial does nothing" {
  var oven = Oven.new(Layout { ..deck(floor_dial: each(300, 600)), floor_watts: 0 })
  pizza = serve(edit oven, margherita(), at(450, 320), 400)
  expect all_round_to(bases(pizza), 41.55) and rounds_to(stone_at(oven, 450, 320), 226.68)
  oven.advance(300_000)
  expect rounds_to(stone_at(oven, 450, 320), 269.50) and oven.floor_joules() == 0.0
}

test "a floor that has warmed up bakes thick dough, which otherwise burns on top" {
  var oven = Oven.new(deck(floor_dial: 340))
  expect oven.floor_map().temperatures.all(temperature => temperature == 300.0)
  expect oven.floor_joules() == 0.0
  oven.advance(60_000)
  expect rounds_to(stone_at(oven, 450, 320), 302.19) and oven.floor_joules() == 180_000.0
  oven.advance(1_740_000)
  expect rounds_to(stone_at(oven, 450, 320), 329.39) and oven.air_temperature() == 300.0
  expect is_near(oven.floor_joules(), 2_603_137.0, 0.5)

  thick = Recipe { ..margherita(), thickness: 12 }
  pizza = serve(edit oven, thick, at(450, 320), 360)
  expect pizza.doneness == :ready
  expect all_round_to(bases(pizza), 41.92) and all_round_to(tops(pizza), 38.04)

  var unheated = Oven.new(Layout { ..deck(floor_dial: 340), floor_watts: 0 })
  unheated.advance(1_800_000)
  var patient = copy unheated
  expect serve(edit unheated, thick, at(450, 320), 360).doneness == :underdone
  burnt = serve(edit patient, thick, at(450, 320), 500)
  expect burnt.doneness == :burnt and all_round_to(bases(burnt), 20.90)
}

test "a floor that gives the air more than the walls lose keeps it above the top dial" {
  var oven = Oven.new(deck(floor_dial: 380))
  oven.set_top_dial(250)
  oven.advance(3_600_000)
  expect rounds_to(oven.air_temperature(), 282.20) and rounds_to(stone_at(oven, 450, 320), 353.77)
  expect is_near(oven.floor_joules(), 9_801_844.0, 0.5)
}

test "the watts are shared over the whole floor map, even behind a wall" {
  var oven = Oven.new(Layout {
    ..deck(floor_dial: 600),
    floor: each(:round(401), :rectangular(Rectangle { width: 401, depth: 419 })),
  })

  // The body of each of the 21 by 21 tiles holds 18 J/K.
  oven.advance(100)
  expect oven.floor_joules() == 300.0
  expect body_temperatures(oven.stone)
    .all(body => is_near(body, 300.0 + 300.0 / 441.0 / 18.0, 1e-9))
}

test "stone that a fire keeps above the floor dial gets nothing, and no other gets its share" {
  fire = Fire { place: Circle { x: 900, y: 320, diameter: 400 }, extra_heat: 50, reach: 300 }
  var oven = Oven.new(Layout { ..deck(floor_dial: 350), fires: [fire] })
  below = oven.floor_map().temperatures.count(temperature => temperature < 350.0)
  oven.advance(100)
  expect below < 1200 and is_near(oven.floor_joules(), 300.0 * F64(below) / 1440.0, 1e-9)
}

test "the floor burner warms the air, so a fire can take stone above both dials" {
  fire = Fire { ..fire_at(450, 590), extra_heat: 100, reach: 300 }
  layout = Layout { ..deck(floor_dial: 400), fires: [fire], thermostat: 150, floor_watts: 6000 }
  var oven = Oven.new(layout)
  expect rounds_to(stone_at(oven, 450, 520), 279.58)
  oven.advance(3_600_000)
  expect rounds_to(stone_at(oven, 450, 520), 514.70) and rounds_to(oven.air_temperature(), 274.18)
}

test "the meter never rounds up past what the watts allow" {
  floor_watts = each(1, 7, 333)
  var oven = Oven.new(Layout { ..deck(floor_dial: 600), floor_watts, stone_thickness: 500 })
  for step in 1..=1000 {
    oven.advance(100)
    expect oven.floor_joules() == F64(floor_watts * step * 100) / 1000.0
  }
}

test "the weakest burner under the most stone, and the strongest under the least, don't panic" {
  (side, stone_thickness, floor_watts, joules) =
    each((5000, 500, 1, 0.1), (100, 10, Int.max_value(), 27_000.0))

  layout = Layout { ..deck(floor_dial: 600), floor: :round(side), door_width: 100 }
  var oven = Oven.new(Layout { ..layout, stone_thickness, floor_watts })
  oven.advance(100)
  expect is_near(oven.floor_joules(), joules, 1e-9)
}
