// What the tests of a whole oven share, for working it and for reading it.

import ../oven { Oven }
import ../src/geometry { Point }
import ../src/input { Layout, Recipe }
import ../src/pizza { PizzaId, PizzaReport }
import ../src/samples { at, is_near, margherita }

// Returns a new oven with its door open, and a margherita at each place. Their ids count from 1.
pub fn opened(layout: Layout, margheritas: [Point] = []) -> Oven {
  var oven = Oven.new(layout)
  oven.open_door()
  for center in margheritas { _ = oven.load(margherita(), center) }
  oven
}

pub type Door = open | shut

// Lets time pass with the door open or shut, and then leaves it open for the cook. That takes one
// call of `advance`, or else one for each frame, as in a game.
pub fn wait(edit oven: Oven, milliseconds: Int, door: Door, frame_milliseconds: Int? = none) {
  match door {
    :open => oven.open_door()
    :shut => oven.close_door()
  }

  if frame_milliseconds is some(frame) {
    for _ in 0..milliseconds / frame { oven.advance(frame) }
    oven.advance(milliseconds % frame)
  } else {
    oven.advance(milliseconds)
  }

  oven.open_door()
}

pub fn bake(edit oven: Oven, seconds: Int) { wait(edit oven, seconds * 1000, :shut) }

// Loads a pizza, bakes it and takes it out. This leaves the door shut.
pub fn serve(edit oven: Oven, recipe: Recipe, center: Point, seconds: Int) -> PizzaReport {
  oven.open_door()
  id = oven.load(recipe, center)
  bake(edit oven, seconds)
  pizza = oven.take_out(id)
  oven.close_door()
  pizza
}

pub fn look(oven: Oven, id: PizzaId) -> PizzaReport {
  oven.pizza(id) else panic("the tests look at pizzas that are in the oven")
}

pub fn stone_at(oven: Oven, x: Int, y: Int) -> F64 {
  oven.floor_temperature(at(x, y)) else panic("the tests ask about points on the floor")
}

pub fn bases(pizza: PizzaReport) -> List<F64> { pizza.wedges.map(wedge => wedge.base) }
pub fn tops(pizza: PizzaReport) -> List<F64> { pizza.wedges.map(wedge => wedge.top) }

// The tests' figures are given to two decimal places.
pub fn rounds_to(actual: F64, figure: F64) -> Bool { is_near(actual, figure, 0.005) }

pub fn all_round_to(actual: [F64], figure: F64) -> Bool {
  actual.all(value => rounds_to(value, figure))
}

pub fn each_rounds_to(actual: [F64], figures: [F64]) -> Bool {
  actual.size == figures.size and every i, value in actual { rounds_to(value, figures[i]) }
}
