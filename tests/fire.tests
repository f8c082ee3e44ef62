// Where a fire's heat goes and where it comes from, on a deck of the usual size.

import ../oven { Oven }
import ../src/input { Circle, Fire, Layout }
import ../src/samples { at, deck, margherita, top_heated_deck }
import ./helpers { rounds_to, serve, stone_at }

const fire = Fire { place: Circle { x: 450, y: 590, diameter: 100 }, extra_heat: 30, reach: 500 }

test "the air starts at the thermostat, and the stone near a fire starts hotter" {
  oven = Oven.new(Layout { ..deck(), fires: [fire] })
  expect oven.air_temperature() == 300.0 and oven.floor_temperature(at(10, 10)) == 300.0
  for (y, degrees) in [(520, 383.90), (320, 351.99)] {
    expect rounds_to(stone_at(oven, 450, y), degrees)
  }
}

// Returns the air's temperature after five pizzas, with no watts to make up for them.
fn air_after_rush(fires: [Fire]) -> F64 {
  var oven = Oven.new(Layout { ..top_heated_deck(), fires, spare_watts: 0 })
  for _ in 0..5 { _ = serve(edit oven, margherita(), at(450, 380), 200) }
  oven.air_temperature()
}

test "a fire has no heat of its own, so an oven with one cools faster in a rush" {
  expect air_after_rush([fire]) < air_after_rush([]) - 5.0
}
