// What an open door does to the air.

import ../oven { Oven }
import ../src/input { Circle, Fire, Layout }
import ../src/samples { at, deck }
import ./helpers { Door, each_rounds_to, look, opened, rounds_to, stone_at, tops, wait }

// Returns a very hot oven that's full of cold pizzas, after a wait.
fn hot_oven(door_width: Int, door: Door, milliseconds: Int) -> Oven {
  fire = Fire { place: Circle { x: 450, y: 540, diameter: 200 }, extra_heat: 100, reach: 1500 }
  centers = [at(150, 150), at(450, 150), at(750, 150), at(150, 490), at(750, 490)]
  var oven = opened(Layout { ..deck(), door_width, fires: [fire], thermostat: 600 }, centers)
  wait(edit oven, milliseconds, door)
  oven
}

test "in a hot, full oven, an open door cools the air, and a wider one cools it more" {
  (door_width, door, after_a_step, after_ten_seconds) = each(
    (400, Door.shut, 599.05, 532.48),
    (400, Door.open, 598.95, 525.07),
    (600, Door.open, 598.90, 520.67),
    (900, Door.open, 598.82, 514.27),
  )

  expect rounds_to(hot_oven(door_width, door, 100).air_temperature(), after_a_step)
  expect rounds_to(hot_oven(door_width, door, 10_000).air_temperature(), after_ten_seconds)
}

test "the draft keeps heat from the wedges that are nearest the door" {
  pizza = look(hot_oven(400, :open, milliseconds: 100), 1)
  expect each_rounds_to(tops(pizza), [0.15, 0.20, 0.08, 0.03])
}

test "a door that's left open beside a pizza cools the air, and chills the front of the floor" {
  var oven = opened(deck(), [at(450, 160)])
  oven.advance(60_000)
  expect rounds_to(oven.air_temperature(), 292.46)
  expect rounds_to(stone_at(oven, 450, 10), 272.78)
}
