// What a game is told when a number is out of range. hosts/c/test_oven.c tries them from C.

import ../oven { Oven }
import ../src/input { Circle, Fire, Layout, Recipe, Rectangle, Topping }
import ../src/samples { at, deck, margherita, top_heated_deck }
import ./helpers { all_round_to, bases, look, opened, tops }

test "frozen dough is refused whether or not the door is open, and uses up no id" {
  var oven = Oven.new(top_heated_deck())
  frozen = Recipe { ..margherita(), start_temperature: -18 }
  expect oven.load(frozen, at(450, 320)) fails :bad_recipe(:start_temperature)
  oven.open_door()
  expect oven.load(frozen, each(at(450, 320), at(0, 0))) fails :bad_recipe(:start_temperature)
  expect oven.best_place(frozen) fails :bad_recipe(:start_temperature)

  expect oven.best_place(margherita()) == at(150, 490)
  expect oven.load(margherita(), at(150, 490)) == 1
}

test "of several bad fields in a recipe, the first is named" {
  var oven = Oven.new(top_heated_deck()), recipe = margherita()
  (recipe.toppings[2].moisture, recipe.toppings[3].moisture) = (101, 101)
  recipe.top.most = 0.0 / 0.0
  expect oven.load(recipe, at(450, 320)) fails :bad_recipe(:topping_moisture(2))
  recipe.toppings[3].grams = -1
  expect oven.load(recipe, at(450, 320)) fails :bad_recipe(:topping_moisture(2))

  topping = recipe.toppings[3]
  recipe.toppings = margherita().toppings
  expect oven.load(recipe, at(450, 320)) fails :bad_recipe(:top_limits)
  recipe.toppings = List.filled(each(0, 33), each(recipe.toppings[0], topping))
  expect oven.load(recipe, at(450, 320)) fails :bad_recipe(:wedge_count)
}

test "no room and a bad diameter are different answers" {
  oven = Oven.new(top_heated_deck())
  expect oven.best_place(Recipe { ..margherita(), diameter: each(700, 5000) }) is none
  expect oven.best_place(Recipe { ..margherita(), diameter: each(5001, 99) }) fails :bad_recipe(
    :diameter
  )
}

test "a layout's first bad field is named, before a door that's too wide" {
  fires = [(100, 300), (800, 99)].map(((x, reach)) => Fire {
    place: Circle { x, y: 590, diameter: 100 },
    extra_heat: 30,
    reach,
  })

  var layout = Layout { ..top_heated_deck(), door_width: 1000, thermostat: 601, fires }
  expect Oven.new(layout) fails :out_of_range(:fire_reach(1))
  layout.fires[1].reach = 100
  expect Oven.new(layout) fails :out_of_range(:thermostat)
  layout.thermostat = 600
  expect Oven.new(layout) fails :door_too_wide
  layout.door_width = 900
  expect Oven.new(layout) succeeds
}

test "the floor burner's fields are named after the others, and before a door that's too wide" {
  var layout = Layout { ..deck(floor_dial: 601), room_temperature: 61, floor_watts: -1 }
  expect Oven.new(layout) fails :out_of_range(:room_temperature)
  layout.room_temperature = 20
  expect Oven.new(layout) fails :out_of_range(:floor_watts)
  layout.floor_watts = 0
  expect Oven.new(Layout { ..layout, door_width: each(400, 1000) }) fails :out_of_range(:floor_dial)
  layout.floor_dial = 600
  expect Oven.new(layout) succeeds
}

test "a fire that's off the floor is only reported once every value is in range" {
  fire = Fire { place: Circle { x: 901, y: 0, diameter: 100 }, extra_heat: 30, reach: 100 }
  var layout = Layout { ..top_heated_deck(), fires: [fire, fire] }
  expect Oven.new(layout) fails :fire_off_floor(0)
  layout.fires[1].place.x = -1
  expect Oven.new(layout) fails :out_of_range(:fire_x(1))
  layout.fires[0].reach = 0
  expect Oven.new(layout) fails :out_of_range(:fire_reach(0))
}

test "a time that's out of range is refused, and no time passes or is lost" {
  var oven = opened(top_heated_deck())
  id = oven.load(margherita(), at(450, 320))
  oven.close_door()
  var undisturbed = copy oven

  oven.advance(50)
  for milliseconds in [-1, 3_600_001, 1_800_000_000_000] {
    expect oven.advance(milliseconds) fails :bad_milliseconds
  }

  oven.advance(399_950)
  undisturbed.advance(400_000)
  expect oven.pizza(id) == undisturbed.pizza(id) and oven.floor_map() == undisturbed.floor_map()

  pizza = look(oven, id)
  expect pizza.doneness == :ready
  expect all_round_to(bases(pizza), 41.55) and all_round_to(tops(pizza), 57.89)

  oven.advance(3_600_000)
  expect oven.pizza(id)?.doneness == :burnt
}

test "a dial's setting that's out of range is refused, and the dial is named" {
  var oven = Oven.new(deck())
  expect oven.set_top_dial(each(99, 601)) fails :bad_top_dial
  expect oven.set_floor_dial(each(-1, 601)) fails :bad_floor_dial
  expect (oven.top_dial(), oven.floor_dial()) == (300, 300)

  oven.set_top_dial(100)
  oven.set_floor_dial(0)
  expect (oven.top_dial(), oven.floor_dial()) == (100, 0)
  expect oven.air_temperature() == 300.0
  expect oven.floor_map().temperatures.all(temperature => temperature == 300.0)
}

// If the heat ran away, the search for a place would panic. A small oven has little air to steady
// it, and this one only just has room for a pizza beside its fire.
test "values at the ends of their ranges bake for the longest time without a panic" {
  (thermostat, room_temperature) = each((600, 0), (100, 60))
  var oven = Oven.new(Layout {
    floor: :rectangular(Rectangle { width: 121, depth: 121 }),
    stone_thickness: 10,
    door_width: 121,
    fires: [Fire { place: Circle { x: 121, y: 121, diameter: 100 }, extra_heat: 100, reach: 5000 }],
    thermostat,
    spare_watts: each(0, Int.max_value()),
    room_temperature,
    floor_watts: each(0, Int.max_value()),
    floor_dial: 600,
  })

  toppings = [Topping { grams: each(0, Int.max_value()), moisture: each(0, 100) }]
  recipe = Recipe { ..margherita(), diameter: 100, thickness: 1, toppings, start_temperature: 0 }
  oven.open_door()
  id = oven.load(recipe, at(50, 50))
  oven.close_door()
  oven.advance(3_600_000)
  oven.open_door()
  _ = oven.take_out(id)

  expect oven.floor_map().temperatures.all(temperature => 0.0 <= temperature <= 1200.0)
  expect oven.best_place(Recipe { ..recipe, ideal_floor: 1200 }) == at(50, 50)
}
