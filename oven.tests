// Building an oven, and loading, turning, moving and taking out pizzas. Each other subject has a
// file in tests/.

import ./src/input { Rectangle }
import ./src/samples { at, deck, dome, eight_wedges, fire_at, margherita, small_deck }
import ./tests/helpers { bake, look, opened, stone_at }

test "an oven that can't be built is refused" {
  expect Oven.new(Layout { ..small_deck(), door_width: 700 }) fails :door_too_wide
}

test "a door that's too wide is reported before a fire that's off the floor, and fires in order" {
  var layout = Layout { ..deck(), door_width: 901, fires: [fire_at(901, 0), fire_at(0, 641)] }
  expect Oven.new(layout) fails :door_too_wide
  layout.door_width = 900
  expect Oven.new(layout) fails :fire_off_floor(0)
  layout.fires[0] = fire_at(900, 0)
  expect Oven.new(layout) fails :fire_off_floor(1)
  layout.fires[1] = fire_at(0, 640)
  expect Oven.new(layout) succeeds
}

test "an idle oven stays at its thermostat" {
  var oven = Oven.new(small_deck())
  oven.advance(20_000)
  expect oven.air_temperature() == 300.0
  expect oven.floor_map().temperatures.all(temperature => temperature == 300.0)
}

test "the map covers a floor whose sides aren't a whole number of tiles" {
  map = Oven.new(Layout {
    ..small_deck(),
    floor: :rectangular(Rectangle { width: 401, depth: 119 }),
  }).floor_map()

  expect (map.columns, map.rows, map.temperatures.size) == (21, 6, 126)
}

test "a pizza goes only where it's clear of the walls, the fire and the others" {
  var oven = opened(dome())
  first = oven.load(eight_wedges(), at(350, 400))
  expect oven.load(
    eight_wedges(),
    each(at(150, 150), at(-1, 500), at(500, Int.max_value())),
  ) fails :off_floor
  expect oven.load(eight_wedges(), at(650, 701)) fails :hits_fire(0)
  expect oven.load(eight_wedges(), at(649, 400)) fails :hits_pizza(1)
  expect oven.all_pizzas().map(pizza => pizza.id) == [first]

  expect oven.load(eight_wedges(), at(650, 400)) == 2
    and oven.load(eight_wedges(), at(650, 700)) == 3
}

test "nothing can be handled through a closed door" {
  var oven = opened(small_deck())
  id = oven.load(eight_wedges(), at(150, 150))
  oven.close_door()
  expect oven.load(eight_wedges(), at(450, 450)) fails :door_closed
  expect oven.turn(id, 90) fails :door_closed
  expect oven.move(id, at(450, 450)) fails :door_closed
  expect oven.take_out(id) fails :door_closed
}

fn with_two_fires_and_two_pizzas() -> Oven {
  layout = Layout { ..deck(), fires: [fire_at(450, 590), fire_at(600, 590)] }
  opened(layout, [at(450, 300), at(150, 150)])
}

test "of all that's in the way, a wall is named first, then the first fire, then the first pizza" {
  var oven = with_two_fires_and_two_pizzas()
  expect oven.load(margherita(), at(450, 500)) fails :off_floor
  expect oven.move(2, at(450, 500)) fails :off_floor
  expect oven.load(margherita(), at(520, 450)) fails :hits_fire(0)
  expect oven.move(2, at(520, 450)) fails :hits_fire(0)
  expect oven.load(margherita(), at(680, 450)) fails :hits_fire(1)
  expect oven.move(2, at(680, 450)) fails :hits_fire(1)
  expect oven.load(margherita(), at(300, 200)) fails :hits_pizza(1)
}

test "a shut door is reported before an unknown id, and that before a bad place" {
  var oven = with_two_fires_and_two_pizzas()
  expect oven.move(9, at(-1, -1)) fails :no_such_pizza

  oven.close_door()
  expect oven.move(9, at(-1, -1)) fails :door_closed
  expect oven.turn(9, 90) fails :door_closed
  expect oven.take_out(9) fails :door_closed
  expect oven.load(margherita(), at(-1, -1)) fails :door_closed
}

test "a pizza that's taken out frees its place, but not its id" {
  var oven = opened(small_deck())
  first = oven.load(eight_wedges(), at(320, 320))
  expect oven.take_out(first).place == Disc { x: 320, y: 320, diameter: 300 }
  expect oven.load(eight_wedges(), at(320, 320)) != first
  expect oven.pizza(first) is none
  expect oven.turn(first, 90) fails :no_such_pizza
  expect oven.move(first, at(320, 320)) fails :no_such_pizza
  expect oven.take_out(first) fails :no_such_pizza
}

test "handling a pizza or the door neither warms the oven nor loses time" {
  var quiet = opened(Layout { ..small_deck(), spare_watts: 0 })
  id = quiet.load(eight_wedges(), at(160, 480))
  quiet.advance(20_070)

  var busy = copy quiet
  visitor = busy.load(eight_wedges(), at(480, 160))
  busy.turn(visitor, 90)
  busy.move(visitor, at(480, 480))
  _ = busy.take_out(visitor)
  busy.close_door()
  busy.open_door()

  // These make up one more step, if the 70 ms were kept.
  chilled = quiet.air_temperature()
  quiet.advance(30)
  busy.advance(30)
  expect busy.air_temperature() == quiet.air_temperature() and quiet.air_temperature() < chilled
  expect busy.floor_map() == quiet.floor_map() and look(busy, id) == look(quiet, id)
}

test "turns add up, in either direction and of any size" {
  var oven = opened(small_deck())
  id = oven.load(eight_wedges(), at(320, 320))
  for (degrees, angle) in [
    (90, 90),
    (-100, 350),
    (730, 0),
    (Int.max_value(), 7),
    (Int.min_value(), 359),
  ] {
    oven.turn(id, degrees)
    expect look(oven, id).angle == angle
  }
}

test "a quarter turn keeps each wedge's browning, and brings two others to the fire" {
  var oven = opened(dome())
  id = oven.load(eight_wedges(), at(500, 500))
  bake(edit oven, 45)
  before = look(oven, id).wedges
  expect before.find_max_by(wedge => wedge.top) is some(1 | 2)

  oven.turn(id, 90)
  expect look(oven, id).wedges == before

  bake(edit oven, 15)
  after = look(oven, id).wedges
  expect List.filled_by(8, i => after[i].base - before[i].base).find_max_by(gain => gain)
    is some(0 | 7)
}

test "a pizza bakes by its place and angle, however it came by them" {
  var direct = opened(dome())
  id = direct.load(eight_wedges(), at(500, 500))
  direct.turn(id, 135)

  var roundabout = opened(dome())
  _ = roundabout.load(eight_wedges(), at(400, 350))
  roundabout.turn(id, 200)
  is_moved_last = each(false, true)
  if not is_moved_last { roundabout.move(id, at(500, 500)) }
  roundabout.turn(id, -65)
  if is_moved_last { roundabout.move(id, at(500, 500)) }

  bake(edit direct, 45)
  bake(edit roundabout, 45)
  expect look(roundabout, id) == look(direct, id) and roundabout.floor_map() == direct.floor_map()

  // The fire is at 90 degrees, which is where the last two wedges meet.
  expect look(direct, id).wedges.find_max_by(wedge => wedge.top) is some(6 | 7)
}

test "a pizza can move across its own place, but not onto another's" {
  var oven = opened(small_deck())
  id = oven.load(eight_wedges(), at(150, 150))
  _ = oven.load(eight_wedges(), at(490, 150))
  oven.move(id, at(190, 150))
  expect oven.move(id, at(191, 150)) fails :hits_pizza(2)
  expect oven.move(id, at(149, 150)) fails :off_floor
  expect look(oven, id).place.center() == at(190, 150)
}

test "a pizza that's moved to fresh stone keeps its history, and its base browns faster" {
  var stayed = opened(small_deck())
  id = stayed.load(eight_wedges(), at(160, 480))
  stayed.turn(id, 30)
  bake(edit stayed, 200)

  var moved = copy stayed
  moved.move(id, at(480, 160))
  expect look(moved, id).wedges == look(stayed, id).wedges and look(moved, id).angle == 30

  bake(edit stayed, 100)
  bake(edit moved, 100)
  expect look(moved, id).wedges[0].base > look(stayed, id).wedges[0].base + 3.0
  expect stone_at(moved, 160, 480) > stone_at(stayed, 160, 480)
    and stone_at(moved, 480, 160) < 270.0
}
