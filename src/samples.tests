// Ovens and recipes that the tests share.

import ./geometry { Disc, Point, Rectangle }
import ./layout { Fire, Layout }
import ./recipe { Limits, Recipe, Topping }

pub fn at(x: Int, y: Int) -> Point { Point { x, y } }

pub fn is_near(actual: F64, expected: F64, tolerance: F64) -> Bool {
  (actual - expected).abs() <= tolerance
}

// An evenly heated oven, with room for two 300 mm pizzas across and two deep.
pub fn deck() -> Layout {
  Layout {
    floor: :rectangular(Rectangle { width: 640, depth: 640 }),
    stone_thickness: 30,
    door_width: 400,
    fires: [],
    thermostat: 300,
    spare_watts: 3000,
    room_temperature: 20,
    floor_watts: 0,
    floor_dial: 0,
  }
}

// A round oven, with a fire at the back.
pub fn dome() -> Layout {
  Layout {
    floor: :round(1000),
    stone_thickness: 40,
    door_width: 400,
    fires: [Fire { place: Disc { x: 500, y: 900, diameter: 200 }, extra_heat: 30, reach: 500 }],
    thermostat: 400,
    spare_watts: 5000,
    room_temperature: 20,
    floor_watts: 0,
    floor_dial: 0,
  }
}

pub fn margherita() -> Recipe {
  Recipe {
    diameter: 300,
    thickness: 3,
    toppings: List.filled(8, Topping { grams: 20, moisture: 65 }),
    start_temperature: 20,
    ideal_floor: 420,
    base: Limits { least: 40.0, most: 70.0 },
    top: Limits { least: 35.0, most: 65.0 },
  }
}
