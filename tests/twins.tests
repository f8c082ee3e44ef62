// Works an oven and its plain version side by side, and compares them after each change.

import ../oven { Oven }
import ../src/input { Layout, Recipe }
import ../src/pizza { PizzaId }
import ./helpers { Door, opened, wait }
import ./plain { PlainOven }

pub type Twins {
  // Turn, move, take out and put back pizzas directly in this. The plain version learns where they
  // lie at each wait.
  pub oven: Oven,
  plain: PlainOven,
}

// The door is open, except during a wait with it shut.
pub fn Twins.new(layout: Layout) -> Twins {
  twins = Twins { oven: opened(layout), plain: PlainOven.new(layout) }
  twins.expect_to_match()
  twins
}

// Loads a pizza at the best place, or returns none if there's no room.
pub fn Twins.load(edit self, recipe: Recipe) -> PizzaId? {
  id = @oven.load(recipe, try @oven.best_place(recipe))
  @plain.load(id, recipe)
  @expect_to_match()
  id
}

// A dial that's left out stays as it is.
pub fn Twins.set_dials(edit self, top: Int? = none, floor: Int? = none) {
  if top is some(degrees) {
    @oven.set_top_dial(degrees)
    @plain.top_dial = degrees
  }

  if floor is some(degrees) {
    @oven.set_floor_dial(degrees)
    @plain.floor_dial = degrees
  }

  @expect_to_match()
}

pub fn Twins.wait(edit self, milliseconds: Int, door: Door, frame_milliseconds: Int? = none) {
  wait(edit @oven, milliseconds, door, frame_milliseconds)
  @plain.wait(milliseconds, is_open: door is :open, reports: @oven.all_pizzas())
  @expect_to_match()
}

pub fn Twins.expect_to_match(self) { @plain.expect_to_match(@oven) }
