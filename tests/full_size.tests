// Bakes at the chain's usual sizes: decks of a meter or so, doors as wide, and pizzas of 300 to
// 500 mm.

import ../oven { Oven }
import ../src/input { Floor, Layout, Recipe, Rectangle, Topping }
import ../src/input_samples { quartered, wide_deck }
import ../src/samples { at, is_near }

test "the best place goes by all the stone under the pizza, and by the recipe's own ideal" {
  var oven = Oven.new(wide_deck())
  oven.open_door()
  ids = [at(150, 490), at(750, 490)].map(center => oven.load(quartered(), center))
  oven.close_door()
  oven.advance(400_000)
  oven.open_door()
  for id in ids { _ = oven.take_out(id) }

  expect oven.best_place(Recipe { ..quartered(), diameter: 400 }) == at(380, 200)
  expect oven.best_place(Recipe { ..quartered(), diameter: 200, ideal_floor: 230 }) == at(100, 499)
}

test "a large pizza's topping is spread over all of it" {
  toppings = List.filled(4, Topping { grams: 90, moisture: 65 })
  var oven = Oven.new(wide_deck())
  oven.open_door()
  id = oven.load(Recipe { ..quartered(), diameter: 450, toppings }, at(450, 320))
  oven.close_door()
  oven.advance(400_000)

  pizza = oven.pizza(id) else panic("it's in the oven")
  expect pizza.doneness == :ready
  for wedge in pizza.wedges {
    expect is_near(wedge.base, 40.73, 0.005) and is_near(wedge.top, 57.89, 0.005)
    expect is_near(wedge.topping_water, 17.63, 0.005)
  }
}

test "a door as wide as the deck drains the air in a minute" {
  var oven = Oven.new(Layout { ..wide_deck(), door_width: 900 })
  oven.open_door()
  oven.advance(60_000)
  expect is_near(oven.air_temperature(), 266.24, 0.005)
}

test "every wider door loses more heat" {
  floor = Floor.rectangular(Rectangle { width: 5000, depth: 100 })
  var narrower = 300.0
  for door_width in 100..=5000 by 100 {
    var oven = Oven.new(Layout { ..wide_deck(), floor, door_width, spare_watts: 0 })
    oven.open_door()
    oven.advance(100)
    expect oven.air_temperature() < narrower
    narrower = oven.air_temperature()
  }
}
