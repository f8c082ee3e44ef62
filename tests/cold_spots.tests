// The heat that pizzas take from the stone and the air, and what that does to other pizzas.

import ../oven { Oven }
import ../src/input { Layout }
import ../src/samples { at, eight_wedges, small_deck }
import ./helpers { bake, look, opened, stone_at }

test "a pizza leaves a cold spot, which fades slowly and gives the next one a pale base" {
  var oven = opened(small_deck())
  first = oven.load(eight_wedges(), at(160, 480))
  bake(edit oven, 390)
  _ = oven.take_out(first)
  chilled = stone_at(oven, 160, 480)
  expect chilled < 250.0 and stone_at(oven, 480, 160) > 299.0

  var rested = copy oven
  bake(edit rested, 300)
  expect chilled + 15.0 < stone_at(rested, 160, 480) < 285.0

  on_cold = oven.load(eight_wedges(), at(160, 480))
  on_fresh = oven.load(eight_wedges(), at(480, 160))
  bake(edit oven, 390)
  expect look(oven, on_fresh).doneness == :ready
  expect look(oven, on_cold).wedges.all(wedge => wedge.base_doneness == :underdone)
}

test "a thicker stone holds more heat, so it's chilled less and browns the base more" {
  bakes = [10, 20, 30, 60, 500].map(stone_thickness => {
    var oven = opened(Layout { ..small_deck(), stone_thickness })
    id = oven.load(eight_wedges(), at(320, 320))
    bake(edit oven, 200)
    (stone_at(oven, 320, 320), look(oven, id).wedges[0].base)
  })

  for i in 1..bakes.size {
    expect bakes[i].0 > bakes[i - 1].0 + 2.0 and bakes[i].1 > bakes[i - 1].1 + 0.2
  }
}

test "pizzas compete for a weak burner" {
  var alone = opened(Layout { ..small_deck(), spare_watts: 600 })
  id = alone.load(eight_wedges(), at(160, 480))
  var crowded = copy alone
  for center in [at(480, 480), at(160, 160), at(480, 160)] {
    _ = crowded.load(eight_wedges(), center)
  }

  bake(edit alone, 300)
  bake(edit crowded, 300)
  expect crowded.air_temperature() < alone.air_temperature() - 30.0
  expect look(crowded, id).wedges[0].top < look(alone, id).wedges[0].top - 10.0
}
