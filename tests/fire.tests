// Where a fire's heat goes and where it comes from, on a deck of the usual size.

import ../oven { Oven }
import ../src/input { Circle, Fire, Layout }
import ../src/samples { at, deck, is_near, margherita, top_heated_deck }

const fire = Fire { place: Circle { x: 450, y: 590, diameter: 100 }, extra_heat: 30, reach: 500 }

test "the air starts at the thermostat, and the stone near a fire starts hotter" {
  oven = Oven.new(Layout { ..deck(), fires: [fire] })
  expect oven.air_temperature() == 300.0 and oven.floor_temperature(at(10, 10)) == 300.0
  for (y, degrees) in [(520, 383.90), (320, 351.99)] {
    expect oven.floor_temperature(at(450, y)) is some(stone) and is_near(stone, degrees, 0.005)
  }
}

// Returns the air's temperature after five pizzas, with no watts to make up for them.
fn air_after_rush(fires: [Fire]) -> F64 {
  var oven = Oven.new(Layout { ..top_heated_deck(), fires, spare_watts: 0 })
  oven.open_door()
  for _ in 0..5 {
    id = oven.load(margherita(), at(450, 380))
    oven.close_door()
    oven.advance(200_000)
    oven.open_door()
    _ = oven.take_out(id)
  }

  oven.air_temperature()
}

test "a fire has no heat of its own, so an oven with one cools faster in a rush" {
  expect air_after_rush([fire]) < air_after_rush([]) - 5.0
}
