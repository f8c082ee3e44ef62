// What an open door does to the air, the stone and the pizzas. rush.tests tries it in any oven.

import ../oven { Oven }
import ../src/input { Circle, Fire, Floor, Layout, Rectangle }
import ../src/samples { at, deck, eight_wedges, small_deck, top_heated_deck }
import ./helpers { Door, each_rounds_to, look, opened, rounds_to, stone_at, tops, wait }

test "an open door cools the air and the front of the floor, and they recover when it's shut" {
  var oven = opened(small_deck())
  oven.advance(30_000)
  chilled = stone_at(oven, 320, 50)
  expect oven.air_temperature() < 299.0 and chilled < stone_at(oven, 320, 600) - 5.0

  oven.close_door()
  oven.advance(30_000)
  expect oven.air_temperature() == 300.0 and stone_at(oven, 320, 50) > chilled + 3.0
}

test "a door that's left open beside a pizza cools the air, and chills the front of the floor" {
  var oven = opened(deck(), [at(450, 160)])
  oven.advance(60_000)
  expect rounds_to(oven.air_temperature(), 292.46)
  expect rounds_to(stone_at(oven, 450, 10), 272.78)
}

test "a door as wide as the deck drains the air in a minute" {
  var oven = opened(Layout { ..top_heated_deck(), door_width: 900 })
  oven.advance(60_000)
  expect rounds_to(oven.air_temperature(), 266.87)
}

test "every wider door loses more heat" {
  floor = Floor.rectangular(Rectangle { width: 5000, depth: 100 })
  var narrower = 300.0
  for door_width in 100..=5000 by 100 {
    var oven = opened(Layout { ..top_heated_deck(), floor, door_width, spare_watts: 0 })
    oven.advance(100)
    expect oven.air_temperature() < narrower
    narrower = oven.air_temperature()
  }
}

test "an open door leaves the wedges that face it pale" {
  var oven = opened(small_deck())
  id = oven.load(eight_wedges(), at(320, 200))
  oven.advance(300_000)
  wedges = look(oven, id).wedges
  expect wedges[5].top < wedges[1].top / 2.0
}

// Returns a very hot oven that's full of cold pizzas, after a wait.
fn hot_oven(door_width: Int, door: Door, milliseconds: Int) -> Oven {
  fire = Fire { place: Circle { x: 450, y: 540, diameter: 200 }, extra_heat: 100, reach: 1500 }
  centers = [at(150, 150), at(450, 150), at(750, 150), at(150, 490), at(750, 490)]
  var oven = opened(Layout { ..deck(), door_width, fires: [fire], thermostat: 600 }, centers)
  wait(edit oven, milliseconds, door)
  oven
}

test "in a hot, full oven, an open door cools the air, and a wider one cools it more" {
  (door_width, door, after_a_step, after_ten_seconds) = each(
    (400, Door.shut, 599.05, 532.48),
    (400, Door.open, 598.95, 525.07),
    (600, Door.open, 598.90, 520.67),
    (900, Door.open, 598.82, 514.27),
  )

  expect rounds_to(hot_oven(door_width, door, 100).air_temperature(), after_a_step)
  expect rounds_to(hot_oven(door_width, door, 10_000).air_temperature(), after_ten_seconds)
}

test "the draft keeps heat from the wedges that are nearest the door" {
  pizza = look(hot_oven(400, :open, milliseconds: 100), 1)
  expect each_rounds_to(tops(pizza), [0.15, 0.20, 0.08, 0.03])
}

// Returns a deck with no spare watts, after a minute in which each step had the door one way for
// 99 ms, and another for its last.
fn after_a_minute(mostly: Door, at_the_end: Door) -> Oven {
  var oven = Oven.new(Layout { ..deck(), spare_watts: 0 })
  for _ in 0..600 {
    wait(edit oven, 99, mostly)
    wait(edit oven, 1, at_the_end)
  }

  oven
}

test "each step goes by the door as it is at its end" {
  shut = after_a_minute(mostly: :open, at_the_end: :shut)
  expect shut.air_temperature() == 300.0 and stone_at(shut, 450, 10) == 300.0

  open = after_a_minute(mostly: :shut, at_the_end: :open)
  expect rounds_to(open.air_temperature(), 274.60) and rounds_to(stone_at(open, 450, 10), 281.91)

  var left_open = opened(Layout { ..deck(), spare_watts: 0 })
  left_open.advance(60_000)
  expect open.air_temperature() == left_open.air_temperature()
  expect open.floor_map() == left_open.floor_map()
}
