// Where a whole oven sends the next pizza. src/placement.tests checks the search itself.

import ../oven { Oven }
import ../src/geometry { Point }
import ../src/input { Layout, Recipe, Rectangle }
import ../src/samples {
  at, deck, dome, eight_wedges, is_near, margherita, small_deck, top_heated_deck,
}
import ./helpers { bake, opened, stone_at }

// Loads a new oven at the best place until there's no room, and returns where the pizzas lie.
fn fill(layout: Layout, recipe: Recipe) -> List<Point> {
  var oven = opened(layout)
  while oven.best_place(recipe) is some(center) { _ = oven.load(recipe, center) }
  oven.all_pizzas().map(pizza => pizza.place.center())
}

test "on an even floor, the best places fill a deck without wasting room" {
  (across, deep) = (each(1..=4), each(1..=3))
  sides = Rectangle { width: 320 * across, depth: 320 * deep }
  layout = Layout { ..small_deck(), floor: :rectangular(sides), door_width: 320 }
  centers = fill(layout, Recipe { ..eight_wedges(), diameter: 320 })
  expect centers.size == across * deep
}

type UsualDiameter = Int where 200 <= it <= 400
type Slack = Int where 0 <= it <= 20

// With five across or more, one may nestle between two others. See NOTES.md.
test "the best places fill a small deck, whatever the size of the pizzas" (
  diameter: UsualDiameter,
  slack: Slack,
) {
  (across, deep) = (each(2..=4), each(2..=4))

  // A center is a whole millimeter, so an odd pizza stays half of one from each wall.
  margin = slack + diameter % 2
  sides = Rectangle { width: diameter * across + margin, depth: diameter * deep + margin }
  layout = Layout { ..small_deck(), floor: :rectangular(sides) }
  centers = fill(layout, Recipe { ..eight_wedges(), diameter })
  expect centers.size == across * deep
}

test "equally good places go against the walls, even where those don't line up with the tiles" {
  layout = Layout { ..small_deck(), floor: :rectangular(Rectangle { width: 810, depth: 410 }) }
  centers = fill(layout, Recipe { ..eight_wedges(), diameter: 200 })

  corners = [at(100, 310), at(710, 310), at(100, 100), at(710, 100)]
  between = [at(300, 310), at(510, 310), at(300, 100), at(510, 100)]
  expect centers == corners[..] + between
}

test "a pizza with an odd diameter needs a spare millimeter" {
  recipe = Recipe { ..margherita(), diameter: 305 }
  tight = Layout { ..deck(), floor: :rectangular(Rectangle { width: 610, depth: 610 }) }
  expect fill(tight, recipe) == [at(153, 457), at(457, 153)]

  roomy = Layout { ..deck(), floor: :rectangular(Rectangle { width: 611, depth: 611 }) }
  expect fill(roomy, recipe) == [at(153, 458), at(458, 458), at(153, 153), at(458, 153)]
}

test "a gap is found even if only one point in it will do" {
  var oven =
    opened(Layout { ..small_deck(), floor: :rectangular(Rectangle { width: 906, depth: 302 }) })
  recipe = Recipe { ..eight_wedges(), diameter: 302 }
  _ = oven.load(recipe, at(151, 151))
  _ = oven.load(recipe, at(755, 151))
  expect oven.best_place(recipe) == at(453, 151)
  expect oven.best_place(Recipe { ..recipe, diameter: each(303, 5000) }) is none
}

test "the best place avoids cold spots, unless the recipe wants cooler stone" {
  var oven = opened(small_deck())
  ids = [at(150, 490), at(490, 490), at(150, 150)].map(center => oven.load(eight_wedges(), center))
  bake(edit oven, 120)
  for id in ids { _ = oven.take_out(id) }

  hot = oven.best_place(eight_wedges()) else panic("the oven is empty")
  expect hot.x >= 440 and hot.y <= 200
  cool = oven.best_place(Recipe { ..eight_wedges(), ideal_floor: 250 }) else panic("it's empty")
  expect is_near(stone_at(oven, cool.x, cool.y), 253.0, 2.0)
}

test "a recipe that wants more heat is sent closer to the fire" {
  oven = Oven.new(dome())
  places = [400, 440, 600].filter_map(ideal_floor => oven.best_place(Recipe {
    ..eight_wedges(),
    ideal_floor,
  }))

  [mild, hot, fierce] = places.map(center => stone_at(oven, center.x, center.y)) else {
    panic("the oven is empty")
  }

  expect mild == 400.0 and is_near(hot, 440.0, 15.0) and fierce > 480.0
}

test "the best place goes by all the stone under the pizza, and by the recipe's own ideal" {
  var oven = opened(top_heated_deck(), [at(150, 490), at(750, 490)])
  bake(edit oven, 400)
  for id in [1, 2] { _ = oven.take_out(id) }

  expect oven.best_place(Recipe { ..margherita(), diameter: 400 }) == at(380, 200)
  expect oven.best_place(Recipe { ..margherita(), diameter: 200, ideal_floor: 230 }) == at(100, 499)
}
