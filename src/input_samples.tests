// The shared samples, in the form that a game passes them in.

import ./input { Limits, Recipe, Topping }
import ./recipe
import ./samples

pub fn margherita() -> Recipe { recipe_input(samples.margherita()) }

// The margherita in README.md.
pub fn quartered() -> Recipe {
  toppings = List.filled(4, Topping { grams: 40, moisture: 65 })
  Recipe { ..margherita(), toppings, ideal_floor: 300 }
}

pub fn recipe_input(checked: recipe.Recipe) -> Recipe {
  Recipe {
    diameter: checked.diameter,
    thickness: checked.thickness,
    toppings: checked.toppings.map(each => Topping { grams: each.grams, moisture: each.moisture }),
    start_temperature: checked.start_temperature,
    ideal_floor: checked.ideal_floor,
    base: Limits { least: checked.base.least, most: checked.base.most },
    top: Limits { least: checked.top.least, most: checked.top.most },
  }
}
