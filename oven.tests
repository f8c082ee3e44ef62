import ./src/input { Rectangle, Topping }
import ./src/recipe { Doneness }
import ./src/samples { at, dome, eight_wedges, is_near, small_deck }
import ./tests/helpers { bake, look, opened, serve, stone_at }

test "an oven that can't be built is refused" {
  expect Oven.new(Layout { ..small_deck(), door_width: 700 }) fails :door_too_wide
}

test "an idle oven stays at its thermostat" {
  var oven = Oven.new(small_deck())
  oven.advance(20_000)
  expect oven.air_temperature() == 300.0
  expect oven.floor_map().temperatures.all(temperature => temperature == 300.0)
}

test "the floor starts hotter near the fire, and has no temperature behind a wall" {
  oven = Oven.new(dome())
  expect stone_at(oven, 500, 100) == 400.0 and is_near(stone_at(oven, 500, 790), 514.0, 1.0)
  expect oven.floor_temperature(each(at(20, 20), at(-1, 500), at(500, 1001))) is none
}

test "the map covers a floor whose sides aren't a whole number of tiles" {
  map = Oven.new(Layout {
    ..small_deck(),
    floor: :rectangular(Rectangle { width: 401, depth: 119 }),
  }).floor_map()

  expect (map.columns, map.rows, map.temperatures.size) == (21, 6, 126)
}

test "an open door cools the air and the front of the floor, and they recover when it's shut" {
  var oven = opened(small_deck())
  oven.advance(30_000)
  chilled = stone_at(oven, 320, 50)
  expect oven.air_temperature() < 299.0 and chilled < stone_at(oven, 320, 600) - 5.0

  oven.close_door()
  oven.advance(30_000)
  expect oven.air_temperature() == 300.0 and stone_at(oven, 320, 50) > chilled + 3.0
}

// Returns how the first wedge of a pizza is after baking alone in the middle of a deck.
fn first_wedge(recipe: Recipe, seconds: Size) -> pizza.WedgeReport {
  var oven = Oven.new(small_deck())
  serve(edit oven, recipe, at(320, 320), seconds).wedges[0]
}

test "a pizza goes only where it's clear of the walls, the fire and the others" {
  var oven = opened(dome())
  first = oven.load(eight_wedges(), at(350, 400))
  expect oven.load(
    eight_wedges(),
    each(at(150, 150), at(-1, 500), at(500, Int.max_value())),
  ) fails :off_floor
  expect oven.load(eight_wedges(), at(650, 701)) fails :hits_fire(0)
  expect oven.load(eight_wedges(), at(649, 400)) fails :hits_pizza(1)
  expect oven.all_pizzas().map(pizza => pizza.id) == [first]

  expect oven.load(eight_wedges(), at(650, 400)) == 2
    and oven.load(eight_wedges(), at(650, 700)) == 3
}

test "nothing can be handled through a closed door" {
  var oven = opened(small_deck())
  id = oven.load(eight_wedges(), at(150, 150))
  oven.close_door()
  expect oven.load(eight_wedges(), at(450, 450)) fails :door_closed
  expect oven.turn(id, 90) fails :door_closed
  expect oven.move(id, at(450, 450)) fails :door_closed
  expect oven.take_out(id) fails :door_closed
}

test "a pizza that's taken out frees its place, but not its id" {
  var oven = opened(small_deck())
  first = oven.load(eight_wedges(), at(320, 320))
  expect oven.take_out(first).place == Disc { x: 320, y: 320, diameter: 300 }
  expect oven.load(eight_wedges(), at(320, 320)) != first
  expect oven.pizza(first) is none
  expect oven.turn(first, 90) fails :no_such_pizza
  expect oven.move(first, at(320, 320)) fails :no_such_pizza
  expect oven.take_out(first) fails :no_such_pizza
}

test "handling a pizza or the door neither warms the oven nor loses time" {
  var quiet = opened(Layout { ..small_deck(), spare_watts: 0 })
  id = quiet.load(eight_wedges(), at(160, 480))
  quiet.advance(20_070)

  var busy = copy quiet
  visitor = busy.load(eight_wedges(), at(480, 160))
  busy.turn(visitor, 90)
  busy.move(visitor, at(480, 480))
  _ = busy.take_out(visitor)
  busy.close_door()
  busy.open_door()

  // These make up one more step, if the 70 ms were kept.
  chilled = quiet.air_temperature()
  quiet.advance(30)
  busy.advance(30)
  expect busy.air_temperature() == quiet.air_temperature() and quiet.air_temperature() < chilled
  expect busy.floor_map() == quiet.floor_map() and look(busy, id) == look(quiet, id)
}

test "on a deck, a pizza is ready in six or seven minutes, and burnt in ten" {
  var oven = opened(small_deck())
  id = oven.load(eight_wedges(), at(320, 320))
  var seen = List<Doneness>()
  for seconds in [240, 150, 210] {
    bake(edit oven, seconds)
    seen.push(look(oven, id).doneness)
  }

  expect seen == [:underdone, :ready, :burnt]
}

test "one wet wedge keeps the whole pizza from being ready" {
  var recipe = eight_wedges(), oven = opened(small_deck())
  recipe.toppings[5] = Topping { grams: 50, moisture: 90 }
  recipe.base.least = 30.0  // A heavy topping also chills its crust, but this is about its top.
  id = oven.load(recipe, at(320, 320))
  bake(edit oven, 390)

  report = look(oven, id)
  expect report.doneness == :underdone
  for index, wedge in report.wedges {
    expect wedge.base_doneness == :ready and (wedge.top_doneness == :ready) == (index != 5)
  }
}

test "water boils out of a topping, once it's hot" {
  expect is_near(first_wedge(eight_wedges(), 30).topping_water, 13.0, 1e-9)
  expect 5.0 < first_wedge(eight_wedges(), 300).topping_water < 10.0
}

test "a thick crust, or a cold one, browns later" {
  usual = first_wedge(eight_wedges(), 150).base
  expect first_wedge(Recipe { ..eight_wedges(), thickness: 8 }, 150).base < usual - 3.0
  expect first_wedge(Recipe { ..eight_wedges(), start_temperature: 4 }, 150).base < usual - 0.5
}

test "a pizza leaves a cold spot, which fades slowly and gives the next one a pale base" {
  var oven = opened(small_deck())
  first = oven.load(eight_wedges(), at(160, 480))
  bake(edit oven, 390)
  _ = oven.take_out(first)
  chilled = stone_at(oven, 160, 480)
  expect chilled < 250.0 and stone_at(oven, 480, 160) > 299.0

  var rested = copy oven
  bake(edit rested, 300)
  expect chilled + 15.0 < stone_at(rested, 160, 480) < 285.0

  on_cold = oven.load(eight_wedges(), at(160, 480))
  on_fresh = oven.load(eight_wedges(), at(480, 160))
  bake(edit oven, 390)
  expect look(oven, on_fresh).doneness == :ready
  expect look(oven, on_cold).wedges.all(wedge => wedge.base_doneness == :underdone)
}

test "a thicker stone holds more heat, so it's chilled less and browns the base more" {
  bakes = [10, 20, 30, 60, 500].map(stone_thickness => {
    var oven = opened(Layout { ..small_deck(), stone_thickness })
    id = oven.load(eight_wedges(), at(320, 320))
    bake(edit oven, 200)
    (stone_at(oven, 320, 320), look(oven, id).wedges[0].base)
  })

  for i in 1..bakes.size {
    expect bakes[i].0 > bakes[i - 1].0 + 2.0 and bakes[i].1 > bakes[i - 1].1 + 0.2
  }
}

test "pizzas compete for a weak burner" {
  var alone = opened(Layout { ..small_deck(), spare_watts: 600 })
  id = alone.load(eight_wedges(), at(160, 480))
  var crowded = copy alone
  for center in [at(480, 480), at(160, 160), at(480, 160)] {
    _ = crowded.load(eight_wedges(), center)
  }

  bake(edit alone, 300)
  bake(edit crowded, 300)
  expect crowded.air_temperature() < alone.air_temperature() - 30.0
  expect look(crowded, id).wedges[0].top < look(alone, id).wedges[0].top - 10.0
}

test "an open door leaves the wedges that face it pale" {
  var oven = opened(small_deck())
  id = oven.load(eight_wedges(), at(320, 200))
  oven.advance(300_000)
  wedges = look(oven, id).wedges
  expect wedges[5].top < wedges[1].top / 2.0
}

test "turns add up, in either direction and of any size" {
  var oven = opened(small_deck())
  id = oven.load(eight_wedges(), at(320, 320))
  for (degrees, angle) in [
    (90, 90),
    (-100, 350),
    (730, 0),
    (Int.max_value(), 7),
    (Int.min_value(), 359),
  ] {
    oven.turn(id, degrees)
    expect look(oven, id).angle == angle
  }
}

test "a quarter turn keeps each wedge's browning, and brings two others to the fire" {
  var oven = opened(dome())
  id = oven.load(eight_wedges(), at(500, 500))
  bake(edit oven, 45)
  before = look(oven, id).wedges
  expect before.find_max_by(wedge => wedge.top) is some(1 | 2)

  oven.turn(id, 90)
  expect look(oven, id).wedges == before

  bake(edit oven, 15)
  after = look(oven, id).wedges
  expect List.filled_by(8, i => after[i].base - before[i].base).find_max_by(gain => gain)
    is some(0 | 7)
}

test "a pizza bakes by its place and angle, however it came by them" {
  var direct = opened(dome())
  id = direct.load(eight_wedges(), at(500, 500))
  direct.turn(id, 135)

  var roundabout = opened(dome())
  _ = roundabout.load(eight_wedges(), at(400, 350))
  roundabout.turn(id, 200)
  is_moved_last = each(false, true)
  if not is_moved_last { roundabout.move(id, at(500, 500)) }
  roundabout.turn(id, -65)
  if is_moved_last { roundabout.move(id, at(500, 500)) }

  bake(edit direct, 45)
  bake(edit roundabout, 45)
  expect look(roundabout, id) == look(direct, id) and roundabout.floor_map() == direct.floor_map()

  // The fire is at 90 degrees, which is where the last two wedges meet.
  expect look(direct, id).wedges.find_max_by(wedge => wedge.top) is some(6 | 7)
}

test "beside a fire, a pizza is only ever ready if it's turned" {
  is_turned = each(false, true)
  var oven = opened(dome())
  id = oven.load(eight_wedges(), at(500, 500))
  bake(edit oven, 50)
  if is_turned { oven.turn(id, 180) }
  while look(oven, id).doneness == :underdone { bake(edit oven, 1) }
  expect look(oven, id).doneness == if is_turned { Doneness.ready } else { Doneness.burnt }
}

test "a pizza can move across its own place, but not onto another's" {
  var oven = opened(small_deck())
  id = oven.load(eight_wedges(), at(150, 150))
  _ = oven.load(eight_wedges(), at(490, 150))
  oven.move(id, at(190, 150))
  expect oven.move(id, at(191, 150)) fails :hits_pizza(2)
  expect oven.move(id, at(149, 150)) fails :off_floor
  expect look(oven, id).place.center() == at(190, 150)
}

test "a pizza that's moved to fresh stone keeps its history, and its base browns faster" {
  var stayed = opened(small_deck())
  id = stayed.load(eight_wedges(), at(160, 480))
  stayed.turn(id, 30)
  bake(edit stayed, 200)

  var moved = copy stayed
  moved.move(id, at(480, 160))
  expect look(moved, id).wedges == look(stayed, id).wedges and look(moved, id).angle == 30

  bake(edit stayed, 100)
  bake(edit moved, 100)
  expect look(moved, id).wedges[0].base > look(stayed, id).wedges[0].base + 3.0
  expect stone_at(moved, 160, 480) > stone_at(stayed, 160, 480)
    and stone_at(moved, 480, 160) < 270.0
}

test "on an even floor, the best places fill a deck without wasting room" {
  (across, deep) = (each(1..=4), each(1..=3))
  sides = Rectangle { width: 320 * across, depth: 320 * deep }
  var oven = opened(Layout { ..small_deck(), floor: :rectangular(sides), door_width: 320 })
  recipe = Recipe { ..eight_wedges(), diameter: 320 }
  while oven.best_place(recipe) is some(center) { _ = oven.load(recipe, center) }
  expect oven.all_pizzas().size == across * deep
}

type UsualDiameter = Int where 200 <= it <= 400
type Slack = Int where 0 <= it <= 20

// With five across or more, one may nestle between two others. See NOTES.md.
test "the best places fill a small deck, whatever the size of the pizzas" (
  diameter: UsualDiameter,
  slack: Slack,
) {
  (across, deep) = (each(2..=4), each(2..=4))

  // A center is a whole millimeter, so an odd pizza stays half of one from each wall.
  margin = slack + diameter % 2
  sides = Rectangle { width: diameter * across + margin, depth: diameter * deep + margin }
  var oven = opened(Layout { ..small_deck(), floor: :rectangular(sides) })
  recipe = Recipe { ..eight_wedges(), diameter }
  while oven.best_place(recipe) is some(center) { _ = oven.load(recipe, center) }
  expect oven.all_pizzas().size == across * deep
}

test "equally good places go against the walls, even where those don't line up with the tiles" {
  var oven =
    opened(Layout { ..small_deck(), floor: :rectangular(Rectangle { width: 810, depth: 410 }) })
  recipe = Recipe { ..eight_wedges(), diameter: 200 }
  while oven.best_place(recipe) is some(center) { _ = oven.load(recipe, center) }

  corners = [at(100, 310), at(710, 310), at(100, 100), at(710, 100)]
  between = [at(300, 310), at(510, 310), at(300, 100), at(510, 100)]
  expect oven.all_pizzas().map(pizza => pizza.place.center()) == corners[..] + between
}

test "a gap is found even if only one point in it will do" {
  var oven =
    opened(Layout { ..small_deck(), floor: :rectangular(Rectangle { width: 906, depth: 302 }) })
  recipe = Recipe { ..eight_wedges(), diameter: 302 }
  _ = oven.load(recipe, at(151, 151))
  _ = oven.load(recipe, at(755, 151))
  expect oven.best_place(recipe) == at(453, 151)
  expect oven.best_place(Recipe { ..recipe, diameter: each(303, 5000) }) is none
}

test "the best place avoids cold spots, unless the recipe wants cooler stone" {
  var oven = opened(small_deck())
  ids = [at(150, 490), at(490, 490), at(150, 150)].map(center => oven.load(eight_wedges(), center))
  bake(edit oven, 120)
  for id in ids { _ = oven.take_out(id) }

  hot = oven.best_place(eight_wedges()) else panic("the oven is empty")
  expect hot.x >= 440 and hot.y <= 200
  cool = oven.best_place(Recipe { ..eight_wedges(), ideal_floor: 250 }) else panic("it's empty")
  expect is_near(stone_at(oven, cool.x, cool.y), 253.0, 2.0)
}

test "a recipe that wants more heat is sent closer to the fire" {
  oven = Oven.new(dome())
  places = [400, 440, 600].filter_map(ideal_floor => oven.best_place(Recipe {
    ..eight_wedges(),
    ideal_floor,
  }))

  [mild, hot, fierce] = places.map(center => stone_at(oven, center.x, center.y)) else {
    panic("the oven is empty")
  }

  expect mild == 400.0 and is_near(hot, 440.0, 15.0) and fierce > 480.0
}
