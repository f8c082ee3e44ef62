// How a pizza dries and browns, and when it's ready.

import ../oven { Oven }
import ../src/input { Recipe, Topping }
import ../src/pizza { WedgeReport }
import ../src/recipe { Doneness }
import ../src/samples { at, deck, eight_wedges, is_near, margherita, small_deck, top_heated_deck }
import ./helpers { all_round_to, bake, bases, look, opened, rounds_to, serve, tops }

test "on a deck, a pizza is ready in six or seven minutes, and burnt in ten" {
  var oven = opened(small_deck())
  id = oven.load(eight_wedges(), at(320, 320))
  var seen = List<Doneness>()
  for seconds in [240, 150, 210] {
    bake(edit oven, seconds)
    seen.push(look(oven, id).doneness)
  }

  expect seen == [:underdone, :ready, :burnt]
}

test "one wet wedge keeps the whole pizza from being ready" {
  var recipe = eight_wedges(), oven = opened(small_deck())
  recipe.toppings[5] = Topping { grams: 50, moisture: 90 }
  recipe.base.least = 30.0  // A heavy topping also chills its crust, but this is about its top.
  id = oven.load(recipe, at(320, 320))
  bake(edit oven, 390)

  report = look(oven, id)
  expect report.doneness == :underdone
  for index, wedge in report.wedges {
    expect wedge.base_doneness == :ready and (wedge.top_doneness == :ready) == (index != 5)
  }
}

// Returns how the first wedge of a pizza is after baking alone in the middle of a deck.
fn first_wedge(recipe: Recipe, seconds: Size) -> WedgeReport {
  var oven = Oven.new(small_deck())
  serve(edit oven, recipe, at(320, 320), seconds).wedges[0]
}

test "water boils out of a topping, once it's hot" {
  expect is_near(first_wedge(eight_wedges(), 30).topping_water, 13.0, 1e-9)
  expect 5.0 < first_wedge(eight_wedges(), 300).topping_water < 10.0
}

test "a thick crust, or a cold one, browns later" {
  usual = first_wedge(eight_wedges(), 150).base
  expect first_wedge(Recipe { ..eight_wedges(), thickness: 8 }, 150).base < usual - 3.0
  expect first_wedge(Recipe { ..eight_wedges(), start_temperature: 4 }, 150).base < usual - 0.5
}

test "a large pizza's topping is spread over all of it" {
  toppings = List.filled(4, Topping { grams: 90, moisture: 65 })
  var oven = Oven.new(top_heated_deck())
  pizza = serve(edit oven, Recipe { ..margherita(), diameter: 450, toppings }, at(450, 320), 400)
  expect pizza.doneness == :ready
  expect all_round_to(bases(pizza), 40.73) and all_round_to(tops(pizza), 57.89)
  expect all_round_to(pizza.wedges.map(wedge => wedge.topping_water), 17.63)
}

test "an even pizza on even stone browns as unevenly as README.md says" {
  (diameter, wedges, grams, palest, darkest) =
    each((300, 8, 20, 52.54, 53.18), (100, 32, 1, 52.70, 65.93))

  toppings = List.filled(wedges, Topping { grams, moisture: 65 })
  var oven = Oven.new(deck())
  pizza = serve(edit oven, Recipe { ..margherita(), diameter, toppings }, at(450, 320), 400)
  sorted = bases(pizza).sorted()
  expect rounds_to(sorted[0], palest) and rounds_to(sorted[wedges - 1], darkest)
}

test "browning stops at 100, so a recipe that allows 100 never burns" {
  (most_top, doneness) = each((100.0, Doneness.ready), (99.9, Doneness.burnt))
  var oven = Oven.new(deck()), recipe = margherita()
  (recipe.base.most, recipe.top.most) = (100.0, most_top)
  pizza = serve(edit oven, recipe, at(450, 320), 900)
  expect bases(pizza) == List.filled(4, 100.0) and tops(pizza) == List.filled(4, 100.0)
  expect pizza.doneness == doneness
}
