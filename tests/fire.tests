// Where a fire's heat goes and where it comes from.

import ../oven { Oven }
import ../src/input { Fire, Layout, Recipe, Topping }
import ../src/recipe { Doneness }
import ../src/samples {
  at, deck, dome, eight_wedges, fire_at, is_near, margherita, top_heated_deck,
}
import ./helpers { bake, bases, look, opened, rounds_to, serve, stone_at, tops }

test "the air starts at the thermostat, and the stone near a fire starts hotter" {
  oven = Oven.new(Layout { ..deck(), fires: [fire_at(450, 590)] })
  expect oven.air_temperature() == 300.0 and oven.floor_temperature(at(10, 10)) == 300.0
  for (y, degrees) in [(520, 383.90), (320, 351.99)] {
    expect rounds_to(stone_at(oven, 450, y), degrees)
  }
}

test "the floor starts hotter near the fire, and has no temperature behind a wall" {
  oven = Oven.new(dome())
  expect stone_at(oven, 500, 100) == 400.0 and is_near(stone_at(oven, 500, 790), 514.0, 1.0)
  expect oven.floor_temperature(each(at(20, 20), at(-1, 500), at(500, 1001))) is none
}

test "beside a fire, a pizza is only ever ready if it's turned" {
  is_turned = each(false, true)
  var oven = opened(dome())
  id = oven.load(eight_wedges(), at(500, 500))
  bake(edit oven, 50)
  if is_turned { oven.turn(id, 180) }
  while look(oven, id).doneness == :underdone { bake(edit oven, 1) }
  expect look(oven, id).doneness == if is_turned { Doneness.ready } else { Doneness.burnt }
}

// Returns the air's temperature after five pizzas, with no watts to make up for them.
fn air_after_rush(fires: [Fire]) -> F64 {
  var oven = Oven.new(Layout { ..top_heated_deck(), fires, spare_watts: 0 })
  for _ in 0..5 { _ = serve(edit oven, margherita(), at(450, 380), 200) }
  oven.air_temperature()
}

test "a fire has no heat of its own, so an oven with one cools faster in a rush" {
  expect air_after_rush([fire_at(450, 590)]) < air_after_rush([]) - 5.0
}

test "beside a fire, a pizza in one wedge is ready when the same pizza in eight is burnt" {
  (wedges, grams, doneness, darkest_base, darkest_top) =
    each((1, 160, Doneness.ready, 57.87, 51.02), (8, 20, Doneness.burnt, 73.26, 67.68))

  toppings = List.filled(wedges, Topping { grams, moisture: 65 })
  var oven = Oven.new(Layout { ..deck(), fires: [fire_at(450, 590)] })
  pizza = serve(edit oven, Recipe { ..margherita(), toppings }, at(450, 380), 210)
  expect pizza.doneness == doneness
  expect bases(pizza).max() is some(base) and rounds_to(base, darkest_base)
  expect tops(pizza).max() is some(top) and rounds_to(top, darkest_top)
}
