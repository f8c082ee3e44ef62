// What a game is told when a number is out of range. hosts/c/test_oven.c tries them from C.

import ../oven { Oven }
import ../src/samples { at, is_near, quartered, wide_deck }

test "a time that's out of range is refused, and no time passes or is lost" {
  var oven = Oven.new(wide_deck())
  oven.open_door()
  id = oven.load(quartered(), at(450, 320))
  oven.close_door()
  var undisturbed = copy oven

  oven.advance(50)
  for milliseconds in [-1, 3_600_001, 1_800_000_000_000] {
    expect oven.advance(milliseconds) fails :bad_milliseconds
  }

  oven.advance(399_950)
  undisturbed.advance(400_000)
  expect oven.pizza(id) == undisturbed.pizza(id) and oven.floor_map() == undisturbed.floor_map()

  pizza = oven.pizza(id) else panic("it's in the oven")
  expect pizza.doneness == :ready
  for wedge in pizza.wedges {
    expect is_near(wedge.base, 41.55, 0.005) and is_near(wedge.top, 57.89, 0.005)
  }
}
