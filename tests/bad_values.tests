// What a game is told when a number is out of range. hosts/c/test_oven.c tries them from C.

import ../oven { Oven }
import ../src/input { Recipe }
import ../src/input_samples { quartered }
import ../src/samples { at, is_near, wide_deck }

test "frozen dough is refused whether or not the door is open, and uses up no id" {
  var oven = Oven.new(wide_deck())
  frozen = Recipe { ..quartered(), start_temperature: -18 }
  expect oven.load(frozen, at(450, 320)) fails :bad_recipe(:start_temperature)
  oven.open_door()
  expect oven.load(frozen, each(at(450, 320), at(0, 0))) fails :bad_recipe(:start_temperature)
  expect oven.best_place(frozen) fails :bad_recipe(:start_temperature)

  expect oven.best_place(quartered()) == at(150, 490)
  expect oven.load(quartered(), at(150, 490)) == 1
}

test "of several bad fields in a recipe, the first is named" {
  var oven = Oven.new(wide_deck()), recipe = quartered()
  (recipe.toppings[2].moisture, recipe.toppings[3].moisture) = (101, 101)
  recipe.top.most = 0.0 / 0.0
  expect oven.load(recipe, at(450, 320)) fails :bad_recipe(:topping_moisture(2))
  recipe.toppings[3].grams = -1
  expect oven.load(recipe, at(450, 320)) fails :bad_recipe(:topping_moisture(2))

  topping = recipe.toppings[3]
  recipe.toppings = quartered().toppings
  expect oven.load(recipe, at(450, 320)) fails :bad_recipe(:top_limits)
  recipe.toppings = List.filled(each(0, 33), each(recipe.toppings[0], topping))
  expect oven.load(recipe, at(450, 320)) fails :bad_recipe(:wedge_count)
}

test "no room and a bad diameter are different answers" {
  oven = Oven.new(wide_deck())
  expect oven.best_place(Recipe { ..quartered(), diameter: each(700, 5000) }) is none
  expect oven.best_place(Recipe { ..quartered(), diameter: each(5001, 99) }) fails :bad_recipe(
    :diameter
  )
}

test "a time that's out of range is refused, and no time passes or is lost" {
  var oven = Oven.new(wide_deck())
  oven.open_door()
  id = oven.load(quartered(), at(450, 320))
  oven.close_door()
  var undisturbed = copy oven

  oven.advance(50)
  for milliseconds in [-1, 3_600_001, 1_800_000_000_000] {
    expect oven.advance(milliseconds) fails :bad_milliseconds
  }

  oven.advance(399_950)
  undisturbed.advance(400_000)
  expect oven.pizza(id) == undisturbed.pizza(id) and oven.floor_map() == undisturbed.floor_map()

  pizza = oven.pizza(id) else panic("it's in the oven")
  expect pizza.doneness == :ready
  for wedge in pizza.wedges {
    expect is_near(wedge.base, 41.55, 0.005) and is_near(wedge.top, 57.89, 0.005)
  }
}
