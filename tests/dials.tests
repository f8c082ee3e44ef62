// What the cook's dials do, on a deck of the usual size.

import ../oven { Oven }
import ../src/input { Layout }
import ../src/samples { at, deck, is_near, top_heated_deck }
import ./helpers { opened, rounds_to, stone_at }

test "with the top dial turned down, the air cools through the walls until it's there" {
  var oven = Oven.new(top_heated_deck())
  oven.set_top_dial(250)
  expect oven.top_dial() == 250 and oven.air_temperature() == 300.0
  oven.advance(100)
  expect is_near(oven.air_temperature(), 299.965, 1e-9)
  oven.advance(59_900)
  expect rounds_to(oven.air_temperature(), 281.88) and rounds_to(stone_at(oven, 450, 320), 297.87)
  oven.advance(540_000)
  expect oven.air_temperature() == 250.0 and rounds_to(stone_at(oven, 450, 320), 278.80)
}

test "with the top dial turned up, the top burner only adds what the spare watts allow" {
  var oven = Oven.new(top_heated_deck())
  var weak = Oven.new(Layout { ..top_heated_deck(), spare_watts: 0 })
  oven.set_top_dial(350)
  oven.advance(60_000)
  expect rounds_to(oven.air_temperature(), 323.14)
  oven.advance(540_000)
  expect oven.air_temperature() == 350.0 and rounds_to(stone_at(oven, 450, 320), 325.27)

  weak.set_top_dial(350)
  weak.advance(60_000)
  expect weak.air_temperature() == 300.0
}

test "with no spare watts, hot stone raises the air to a higher top dial, which lowers the meter" {
  (top_dial, floor_watts, air, kilowatt_hours) =
    each((300, 3000, 300.39, 2.73), (400, 3000, 400.0, 1.06), (400, 0, 300.0, 0.0))

  var oven = Oven.new(Layout { ..deck(floor_dial: 400), spare_watts: 0, floor_watts })
  oven.set_top_dial(top_dial)
  oven.advance(3_600_000)
  expect rounds_to(oven.air_temperature(), air)
  expect rounds_to(oven.floor_joules() / 3.6e6, kilowatt_hours)
}

test "a round oven loses as much through its walls as the square around it" {
  var oven = Oven.new(Layout { ..top_heated_deck(), floor: :round(each(410, 1000)) })
  oven.set_top_dial(100)
  oven.advance(100)
  expect is_near(oven.air_temperature(), 299.965, 1e-9)
}

test "hot stone pushes the air back above a low top dial, once the door is shut" {
  var oven = Oven.new(Layout { ..top_heated_deck(), door_width: 900, stone_thickness: 100 })
  oven.set_top_dial(180)
  oven.open_door()
  for _ in 0..600 {
    if oven.air_temperature() > 180.0 { oven.advance(1000) }
  }

  expect oven.air_temperature() <= 180.0
  oven.close_door()
  oven.advance(60_000)
  expect oven.air_temperature() > 181.0
}

test "the floor burner only heats while the floor dial is above the stone" {
  var oven = Oven.new(deck(floor_dial: 200))
  oven.advance(600_000)
  expect oven.floor_temperature(at(450, 320)) == 300.0 and oven.floor_joules() == 0.0
  for degrees in [600, 0] {
    oven.set_floor_dial(degrees)
    oven.advance(10_000)
  }

  expect oven.floor_joules() == 30_000.0
  expect rounds_to(oven.air_temperature(), 300.0) and rounds_to(stone_at(oven, 450, 320), 300.24)
}

test "with no floor burner, the floor dial can be set, and has no effect" {
  var oven = Oven.new(top_heated_deck())
  oven.set_floor_dial(600)
  oven.advance(10_000)
  expect oven.floor_dial() == 600 and oven.floor_joules() == 0.0
  expect oven.floor_map() == Oven.new(top_heated_deck()).floor_map()
}

test "each step goes by the dials as they are at its end" {
  var steady = opened(deck(floor_dial: 0), [at(450, 320)])
  var fiddled = copy steady

  steady.set_top_dial(250)
  steady.set_floor_dial(400)
  steady.advance(100)
  fiddled.set_top_dial(600)
  fiddled.advance(99)
  fiddled.set_top_dial(250)
  fiddled.set_floor_dial(400)
  fiddled.advance(1)
  expect fiddled.air_temperature() == steady.air_temperature() and steady.air_temperature() < 300.0
  expect fiddled.floor_joules() == 300.0 and steady.floor_joules() == 300.0
}
