// One step of time for all that's in the oven, and what a run of steps comes to.

import ./chamber { Chamber }
import ./floor_burner { FloorBurner }
import ./pizza { Pizza }
import ./stone { Stone }

pub fn step(
  edit pizzas: List<Pizza>,
  edit stone: Stone,
  edit chamber: Chamber,
  edit floor_burner: FloorBurner,
) {
  for edit pizza in pizzas { pizza.bake(edit stone, edit chamber) }
  stone.finish_step(edit chamber)
  floor_burner.heat(edit stone)
  chamber.finish_step()
}

// All that a step reads or changes. This and what follows are only used by claims.
pub data Contents { pizzas: List<Pizza>, stone: Stone, chamber: Chamber, floor_burner: FloorBurner }

// This is none if a step wouldn't return.
pub spec fn after_steps(contents: Contents?, steps: Int) -> Contents? {
  if steps <= 0 { contents } else { after_step(try after_steps(contents, steps - 1)) }
}

fn after_step(contents: Contents) -> Contents? {
  var next = copy contents
  step(edit next.pizzas, edit next.stone, edit next.chamber, edit next.floor_burner)
  next
}

pub proof fn steps_add_up(contents: Contents?, early: Int, late: Int) {
  require early >= 0, late >= 0

  claim identical(
    after_steps(after_steps(contents, early), late),
    after_steps(contents, early + late),
  )

  if late > 0 { steps_add_up(contents, early, late - 1) }
}
