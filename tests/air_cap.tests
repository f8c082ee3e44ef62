// The cap on the air, which an oven with no floor burner has until its top dial is turned.

import ../oven { Oven }
import ../src/input { Circle, Fire, Layout }
import ../src/samples { at, top_heated_deck }
import ./helpers { bake, opened }

// Returns an oven in which a pizza that's far hotter than the air has just been moved away from the
// fire. For a few seconds, it gives the air more than the walls lose.
fn with_glowing_pizza(floor_watts: Int) -> Oven {
  fire = Fire { place: Circle { x: 900, y: 320, diameter: 100 }, extra_heat: 100, reach: 600 }
  layout = Layout { ..top_heated_deck(), fires: [fire], thermostat: 600, spare_watts: 20_000 }
  var oven = opened(Layout { ..layout, floor_watts }, [at(700, 320)])
  bake(edit oven, 600)
  oven.move(1, at(150, 320))
  oven.close_door()
  oven
}

test "with no floor burner, the air never goes above its cap" {
  var oven = with_glowing_pizza(floor_watts: 0)
  for _ in 0..20 {
    // No step sees these, so they don't lift the cap.
    oven.set_top_dial(300)
    oven.set_top_dial(600)
    oven.advance(100)
    expect oven.air_temperature() == 600.0
  }
}

test "a glowing pizza that's put back only pushes the air up if there's a floor burner" {
  floor_watts = each(0, 1)
  var oven = with_glowing_pizza(floor_watts)
  oven.open_door()
  _ = oven.take_out(1)
  bake(edit oven, 60)
  expect oven.air_temperature() == 600.0

  oven.put_back(1)
  oven.close_door()
  oven.advance(500)
  expect oven.air_temperature() >= 600.0 and (oven.air_temperature() > 600.0) == (floor_watts > 0)
}

test "with a floor burner, or once the cap is lifted, the same pizza pushes the air up" {
  floor_watts = each(0, 1)
  var oven = with_glowing_pizza(floor_watts)
  if floor_watts == 0 { oven.set_top_dial(599) }
  oven.advance(100)
  oven.set_top_dial(600)
  oven.advance(500)
  expect oven.air_temperature() > 600.1
}
