import ./src/geometry { Rectangle }
import ./src/samples { at, deck, dome, is_near }

fn Oven.stone_at(self, x: Int, y: Int) -> F64 {
  @floor_temperature(at(x, y)) else panic("the tests ask about points on the floor")
}

test "an oven that can't be built is refused" {
  expect Oven.new(Layout { ..deck(), door_width: 700 }) fails :door_too_wide
}

test "an idle oven stays at its thermostat" {
  var oven = Oven.new(deck())
  oven.advance(20_000)
  expect oven.air_temperature() == 300.0
  expect oven.floor_map().temperatures.all(temperature => temperature == 300.0)
}

test "the floor starts hotter near the fire, and has no temperature behind a wall" {
  oven = Oven.new(dome())
  expect oven.stone_at(500, 100) == 400.0 and is_near(oven.stone_at(500, 790), 514.0, 1.0)
  expect oven.floor_temperature(each(at(20, 20), at(-1, 500), at(500, 1001))) is none
}

test "the map covers a floor whose sides aren't a whole number of tiles" {
  map = Oven.new(Layout { ..deck(), floor: :rectangular(Rectangle { width: 401, depth: 119 }) })
    .floor_map()
  expect (map.columns, map.rows, map.temperatures.size) == (21, 6, 126)
}

test "an open door cools the air and the front of the floor, and they recover when it's shut" {
  var oven = Oven.new(deck())
  oven.open_door()
  oven.advance(30_000)
  chilled = oven.stone_at(320, 50)
  expect oven.air_temperature() < 299.0 and chilled < oven.stone_at(320, 600) - 5.0

  oven.close_door()
  oven.advance(30_000)
  expect oven.air_temperature() == 300.0 and oven.stone_at(320, 50) > chilled + 3.0
}
