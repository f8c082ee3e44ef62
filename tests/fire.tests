// Where a fire's heat goes and where it comes from, on a deck of the usual size.

import ../oven { Oven }
import ../src/input { Circle, Fire, Layout }
import ../src/input_samples { heated_deck }
import ../src/samples { at, is_near }

const fire = Fire { place: Circle { x: 450, y: 590, diameter: 100 }, extra_heat: 30, reach: 500 }

test "the air starts at the thermostat, and the stone near a fire starts hotter" {
  oven = Oven.new(Layout { ..heated_deck(300), fires: [fire] })
  expect oven.air_temperature() == 300.0 and oven.floor_temperature(at(10, 10)) == 300.0
  for (y, degrees) in [(520, 383.90), (320, 351.99)] {
    expect oven.floor_temperature(at(450, y)) is some(stone) and is_near(stone, degrees, 0.005)
  }
}
