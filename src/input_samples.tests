// The shared samples, in the form that a game passes them in.

import ./input { Circle, Fire, Layout, Limits, Recipe, Rectangle, Topping }
import ./layout
import ./recipe
import ./samples

pub fn deck() -> Layout { layout_input(samples.deck()) }
pub fn dome() -> Layout { layout_input(samples.dome()) }

// A deck of the chain's usual size.
pub fn wide_deck() -> Layout {
  Layout { ..deck(), floor: :rectangular(Rectangle { width: 900, depth: 640 }) }
}

// The same, with a floor burner.
pub fn heated_deck(floor_dial: Int) -> Layout {
  Layout { ..wide_deck(), floor_watts: 3000, floor_dial }
}

pub fn margherita() -> Recipe { recipe_input(samples.margherita()) }

// The margherita in README.md.
pub fn quartered() -> Recipe {
  toppings = List.filled(4, Topping { grams: 40, moisture: 65 })
  Recipe { ..margherita(), toppings, ideal_floor: 300 }
}

fn layout_input(checked: layout.Layout) -> Layout {
  Layout {
    floor: match checked.floor {
      :rectangular(sides) => :rectangular(Rectangle { width: sides.width, depth: sides.depth })
      :round(diameter) => :round(diameter)
    },
    stone_thickness: checked.stone_thickness,
    door_width: checked.door_width,
    fires: checked.fires.map(fire => Fire {
      place: Circle { x: fire.place.x, y: fire.place.y, diameter: fire.place.diameter },
      extra_heat: fire.extra_heat,
      reach: fire.reach,
    }),
    thermostat: checked.thermostat,
    spare_watts: checked.spare_watts,
    room_temperature: checked.room_temperature,
    floor_watts: checked.floor_watts,
    floor_dial: checked.floor_dial,
  }
}

pub fn recipe_input(checked: recipe.Recipe) -> Recipe {
  Recipe {
    diameter: checked.diameter,
    thickness: checked.thickness,
    toppings: checked.toppings.map(each => Topping { grams: each.grams, moisture: each.moisture }),
    start_temperature: checked.start_temperature,
    ideal_floor: checked.ideal_floor,
    base: Limits { least: checked.base.least, most: checked.base.most },
    top: Limits { least: checked.top.least, most: checked.top.most },
  }
}
