// Ovens and recipes that the tests share. Each is in the form that a game passes in, and the tests
// of the modules behind the oven call `checked` on it.

import ./geometry { Point }
import ./input { Circle, Fire, Layout, Limits, Recipe, Rectangle, Topping }

pub fn at(x: Int, y: Int) -> Point { Point { x, y } }

pub fn is_near(actual: F64, expected: F64, tolerance: F64) -> Bool {
  (actual - expected).abs() <= tolerance
}

// The deck in README.md, which is of the chain's usual size.
pub fn deck(floor_dial: Int = 300) -> Layout {
  Layout {
    floor: :rectangular(Rectangle { width: 900, depth: 640 }),
    stone_thickness: 30,
    door_width: 400,
    fires: [],
    thermostat: 300,
    spare_watts: 3000,
    room_temperature: 20,
    floor_watts: 3000,
    floor_dial,
  }
}

// The same deck, with no floor burner.
pub fn top_heated_deck() -> Layout { Layout { ..deck(), floor_watts: 0, floor_dial: 0 } }

// This has no floor burner either, and has room for two 300 mm pizzas across and two deep.
pub fn small_deck() -> Layout {
  Layout { ..top_heated_deck(), floor: :rectangular(Rectangle { width: 640, depth: 640 }) }
}

// A small fire, for a deck.
pub fn fire_at(x: Int, y: Int) -> Fire {
  Fire { place: Circle { x, y, diameter: 100 }, extra_heat: 30, reach: 500 }
}

// A round oven, with a fire at the back.
pub fn dome() -> Layout {
  Layout {
    floor: :round(1000),
    stone_thickness: 40,
    door_width: 400,
    fires: [Fire { place: Circle { x: 500, y: 900, diameter: 200 }, extra_heat: 30, reach: 500 }],
    thermostat: 400,
    spare_watts: 5000,
    room_temperature: 20,
    floor_watts: 0,
    floor_dial: 0,
  }
}

// The margherita in README.md, which has four wedges.
pub fn margherita() -> Recipe {
  Recipe {
    diameter: 300,
    thickness: 3,
    toppings: List.filled(4, Topping { grams: 40, moisture: 65 }),
    start_temperature: 20,
    ideal_floor: 300,
    base: Limits { least: 40.0, most: 70.0 },
    top: Limits { least: 35.0, most: 65.0 },
  }
}

// The same pizza in eight wedges, with an ideal floor that suits the dome.
pub fn eight_wedges() -> Recipe {
  toppings = List.filled(8, Topping { grams: 20, moisture: 65 })
  Recipe { ..margherita(), toppings, ideal_floor: 420 }
}
