// Putting back a pizza that came out too soon, on a deck of the usual size.

import ../oven { Oven }
import ../src/input { Recipe, Topping }
import ../src/samples { at, deck, is_near, margherita }
import ./helpers {
  all_round_to, bake, bases, each_rounds_to, look, opened, rounds_to, stone_at, tops,
}

fn Oven.ids(self) -> List<Int> { @all_pizzas().map(pizza => pizza.id) }

test "a pizza that's put back at once bakes exactly as one that stayed in" {
  var oven = opened(deck(), [at(450, 320)]), stayed = opened(deck(), [at(450, 320)])
  bake(edit oven, 250)
  pale = oven.take_out(1)
  expect pale.doneness == :underdone
  expect all_round_to(bases(pale), 31.19) and all_round_to(tops(pale), 23.85)
  expect pale.wedges.all(wedge => rounds_to(wedge.topping_water, 16.36))

  oven.put_back(1)
  expect look(oven, 1) == pale
  bake(edit oven, 150)
  expect look(oven, 1).doneness == :ready and rounds_to(stone_at(oven, 450, 320), 251.12)
  expect all_round_to(bases(look(oven, 1)), 52.85) and all_round_to(tops(look(oven, 1)), 57.90)

  bake(edit stayed, 400)
  expect oven.all_pizzas() == stayed.all_pizzas() and oven.floor_map() == stayed.floor_map()
}

test "while a pizza is out it neither bakes nor cools, and its stone recovers" {
  var oven = opened(deck(), [at(450, 320)])
  bake(edit oven, 250)
  pale = oven.take_out(1)
  expect rounds_to(stone_at(oven, 450, 320), 253.93)
  bake(edit oven, 60)
  expect oven.ids().is_empty()
    and oven.pizza(1) is none
    and rounds_to(stone_at(oven, 450, 320), 285.97)

  oven.put_back(1)
  expect look(oven, 1) == pale
  bake(edit oven, 150)
  expect look(oven, 1).doneness == :ready and rounds_to(stone_at(oven, 450, 320), 256.66)
  expect all_round_to(bases(look(oven, 1)), 58.41) and all_round_to(tops(look(oven, 1)), 57.90)
}

test "a pizza goes back where it last lay, at its angle, with each wedge's own history" {
  toppings = [32, 40, 48, 56].map(grams => Topping { grams, moisture: 65 })
  var oven = opened(deck())
  id = oven.load(Recipe { ..margherita(), toppings }, at(450, 320))
  bake(edit oven, 200)
  oven.turn(id, 90)
  oven.move(id, at(200, 400))
  bake(edit oven, 50)
  _ = oven.take_out(id)
  bake(edit oven, 20)
  oven.put_back(id)

  back = look(oven, id)
  expect back.place.center() == at(200, 400) and back.angle == 90
  expect each_rounds_to(tops(back), [35.48, 23.85, 16.16, 10.97])

  bake(edit oven, 100)
  baked = look(oven, id)
  expect baked.doneness == :burnt
  expect each_rounds_to(bases(baked), [54.80, 54.60, 53.10, 54.13])
  expect each_rounds_to(tops(baked), [65.53, 44.48, 30.66, 21.31])
}

test "a pizza that's put back keeps its turn in the list, and uses no new id" {
  var oven = opened(deck(), [at(150, 480), at(450, 480)])
  id = each(1, 2)
  _ = oven.take_out(id)
  expect oven.load(margherita(), at(750, 480)) == 3
  oven.put_back(id)
  expect oven.ids() == [1, 2, 3] and oven.load(margherita(), at(450, 160)) == 4
}

test "only the pizza that was taken out last can go back, and only while it's out" {
  var oven = opened(deck(), [at(150, 480), at(450, 480)])
  expect oven.put_back(1) fails :no_such_pizza
  _ = oven.take_out(1)
  _ = oven.take_out(2)
  for id in [1, 0, -1, 3] { expect oven.put_back(id) fails :no_such_pizza }

  oven.put_back(2)
  for id in [2, 1] { expect oven.put_back(id) fails :no_such_pizza }
  expect oven.ids() == [2]

  _ = oven.take_out(2)
  oven.put_back(2)
  expect oven.ids() == [2]
}

test "a shut door is reported first, and no wait or refusal forgets the pizza" {
  var oven = opened(deck(), [at(450, 320)])
  _ = oven.take_out(1)
  oven.close_door()
  for id in [1, 7] { expect oven.put_back(id) fails :door_closed }

  bake(edit oven, 3600)
  expect oven.turn(1, 90) fails :no_such_pizza
  expect oven.move(1, at(200, 400)) fails :no_such_pizza
  expect oven.take_out(1) fails :no_such_pizza

  oven.put_back(1)
  for wedge in look(oven, 1).wedges {
    expect wedge.base == 0.0 and wedge.top == 0.0 and is_near(wedge.topping_water, 26.0, 1e-9)
  }
}

test "a pizza can't go back onto another, and is remembered until that one is moved away" {
  var oven = opened(deck(), [at(450, 320), at(150, 320)])
  bake(edit oven, 10)
  pale = oven.take_out(1)
  oven.move(2, at(151, 320))
  expect oven.load(margherita(), at(749, 320)) == 3

  before = oven.all_pizzas()
  expect oven.put_back(1) fails :hits_pizza(2)
  expect oven.put_back(2) fails :no_such_pizza
  oven.close_door()
  expect oven.put_back(1) fails :door_closed
  oven.open_door()
  expect oven.all_pizzas() == before

  // They may touch it.
  oven.move(2, at(150, 320))
  expect oven.put_back(1) fails :hits_pizza(3)
  oven.move(3, at(750, 320))
  oven.put_back(1)
  expect look(oven, 1) == pale and oven.ids() == [1, 2, 3]
}

test "a place isn't kept for a pizza that's out, and taking out the next one forgets it" {
  var oven = opened(deck())
  center = oven.best_place(margherita()) else panic("the oven is empty")
  _ = oven.take_out(oven.load(margherita(), center))
  expect oven.best_place(margherita()) == center and oven.load(margherita(), center) == 2
  expect oven.put_back(1) fails :hits_pizza(2)
  _ = oven.take_out(2)
  expect oven.put_back(1) fails :no_such_pizza
}
