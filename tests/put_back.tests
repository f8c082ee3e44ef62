// Putting back a pizza that came out too soon, on a deck of the usual size.

import ../oven { Oven }
import ../src/geometry { Point }
import ../src/input { Recipe, Topping }
import ../src/pizza { PizzaReport }
import ../src/samples { at, deck, is_near, margherita }

// Returns an open oven with a margherita at each place. Their ids count from 1.
fn loaded_at(centers: [Point]) -> Oven {
  var oven = Oven.new(deck())
  oven.open_door()
  for center in centers { _ = oven.load(margherita(), center) }
  oven
}

fn Oven.wait(edit self, seconds: Int) {
  @close_door()
  @advance(seconds * 1000)
  @open_door()
}

fn Oven.look(self, id: Int) -> PizzaReport { @pizza(id) else panic("it's in the oven") }

fn Oven.ids(self) -> List<Int> { @all_pizzas().map(pizza => pizza.id) }

fn Oven.has_floor_at(self, degrees: F64) -> Bool {
  @floor_temperature(at(450, 320)) is some(stone) and is_near(stone, degrees, 0.005)
}

fn is_browned_evenly(pizza: PizzaReport, base: F64, top: F64) -> Bool {
  pizza.wedges.all(wedge => is_near(wedge.base, base, 0.005) and is_near(wedge.top, top, 0.005))
}

fn expect_near(actual: [F64], expected: [F64], tolerance: F64 = 0.005) {
  expect actual.size == expected.size
  for index, value in actual { expect is_near(value, expected[index], tolerance) }
}

test "a pizza that's put back at once bakes exactly as one that stayed in" {
  var oven = loaded_at([at(450, 320)]), stayed = loaded_at([at(450, 320)])
  oven.wait(250)
  pale = oven.take_out(1)
  expect pale.doneness == :underdone and is_browned_evenly(pale, base: 31.19, top: 23.85)
  expect pale.wedges.all(wedge => is_near(wedge.topping_water, 16.36, 0.005))

  oven.put_back(1)
  expect oven.look(1) == pale
  oven.wait(150)
  expect oven.look(1).doneness == :ready and oven.has_floor_at(251.12)
  expect is_browned_evenly(oven.look(1), base: 52.85, top: 57.90)

  stayed.wait(400)
  expect oven.all_pizzas() == stayed.all_pizzas() and oven.floor_map() == stayed.floor_map()
}

test "while a pizza is out it neither bakes nor cools, and its stone recovers" {
  var oven = loaded_at([at(450, 320)])
  oven.wait(250)
  pale = oven.take_out(1)
  expect oven.has_floor_at(253.93)
  oven.wait(60)
  expect oven.ids().is_empty() and oven.pizza(1) is none and oven.has_floor_at(285.97)

  oven.put_back(1)
  expect oven.look(1) == pale
  oven.wait(150)
  expect oven.look(1).doneness == :ready and oven.has_floor_at(256.66)
  expect is_browned_evenly(oven.look(1), base: 58.41, top: 57.90)
}

test "a pizza goes back where it last lay, at its angle, with each wedge's own history" {
  toppings = [32, 40, 48, 56].map(grams => Topping { grams, moisture: 65 })
  var oven = loaded_at([])
  id = oven.load(Recipe { ..margherita(), toppings }, at(450, 320))
  oven.wait(200)
  oven.turn(id, 90)
  oven.move(id, at(200, 400))
  oven.wait(50)
  _ = oven.take_out(id)
  oven.wait(20)
  oven.put_back(id)

  back = oven.look(id)
  expect back.place.center() == at(200, 400) and back.angle == 90
  expect_near(back.wedges.map(wedge => wedge.top), [35.48, 23.85, 16.16, 10.97])

  oven.wait(100)
  baked = oven.look(id)
  expect baked.doneness == :burnt
  expect_near(baked.wedges.map(wedge => wedge.base), [54.80, 54.60, 53.10, 54.13])

  // These are specified to 0.1, and seem to have been rounded twice, as from 44.4847 to 44.485.
  expect_near(baked.wedges.map(wedge => wedge.top), [65.53, 44.49, 30.66, 21.32], tolerance: 0.0055)
}

test "a pizza that's put back keeps its turn in the list, and uses no new id" {
  var oven = loaded_at([at(150, 480), at(450, 480)])
  id = each(1, 2)
  _ = oven.take_out(id)
  expect oven.load(margherita(), at(750, 480)) == 3
  oven.put_back(id)
  expect oven.ids() == [1, 2, 3] and oven.load(margherita(), at(450, 160)) == 4
}

test "only the pizza that was taken out last can go back, and only while it's out" {
  var oven = loaded_at([at(150, 480), at(450, 480)])
  expect oven.put_back(1) fails :no_such_pizza
  _ = oven.take_out(1)
  _ = oven.take_out(2)
  for id in [1, 0, -1, 3] { expect oven.put_back(id) fails :no_such_pizza }

  oven.put_back(2)
  for id in [2, 1] { expect oven.put_back(id) fails :no_such_pizza }
  expect oven.ids() == [2]

  _ = oven.take_out(2)
  oven.put_back(2)
  expect oven.ids() == [2]
}

test "a shut door is reported first, and no wait or refusal forgets the pizza" {
  var oven = loaded_at([at(450, 320)])
  _ = oven.take_out(1)
  oven.close_door()
  for id in [1, 7] { expect oven.put_back(id) fails :door_closed }

  oven.wait(3600)
  expect oven.turn(1, 90) fails :no_such_pizza
  expect oven.move(1, at(200, 400)) fails :no_such_pizza
  expect oven.take_out(1) fails :no_such_pizza

  oven.put_back(1)
  for wedge in oven.look(1).wedges {
    expect wedge.base == 0.0 and wedge.top == 0.0 and is_near(wedge.topping_water, 26.0, 1e-9)
  }
}

test "a pizza can't go back onto another, and is remembered until that one is moved away" {
  var oven = loaded_at([at(450, 320), at(150, 320)])
  oven.wait(10)
  pale = oven.take_out(1)
  oven.move(2, at(151, 320))
  expect oven.load(margherita(), at(749, 320)) == 3

  before = oven.all_pizzas()
  expect oven.put_back(1) fails :hits_pizza(2)
  expect oven.put_back(2) fails :no_such_pizza
  oven.close_door()
  expect oven.put_back(1) fails :door_closed
  oven.open_door()
  expect oven.all_pizzas() == before

  // They may touch it.
  oven.move(2, at(150, 320))
  expect oven.put_back(1) fails :hits_pizza(3)
  oven.move(3, at(750, 320))
  oven.put_back(1)
  expect oven.look(1) == pale and oven.ids() == [1, 2, 3]
}

test "a place isn't kept for a pizza that's out, and taking out the next one forgets it" {
  var oven = loaded_at([])
  center = oven.best_place(margherita()) else panic("the oven is empty")
  _ = oven.take_out(oven.load(margherita(), center))
  expect oven.best_place(margherita()) == center and oven.load(margherita(), center) == 2
  expect oven.put_back(1) fails :hits_pizza(2)
  _ = oven.take_out(2)
  expect oven.put_back(1) fails :no_such_pizza
}
