// What the floor burner does, on a deck of the usual size.

import ../oven { Oven }
import ../src/energy { cores }
import ../src/input { Circle, Fire, Layout, Recipe, Rectangle, Topping }
import ../src/pizza { PizzaReport }
import ../src/samples { at, deck, is_near, margherita }

fn Oven.has_floor_at(self, degrees: F64) -> Bool {
  @floor_temperature(at(450, 320)) is some(stone) and is_near(stone, degrees, 0.005)
}

// Bakes a pizza in the middle of the deck, and takes it out.
fn Oven.serve(edit self, recipe: Recipe, seconds: Int) -> PizzaReport {
  @open_door()
  id = @load(recipe, at(450, 320))
  @close_door()
  @advance(seconds * 1000)
  @open_door()
  pizza = @take_out(id)
  @close_door()
  pizza
}

fn has_bases_of(pizza: PizzaReport, browning: F64) -> Bool {
  pizza.wedges.all(wedge => is_near(wedge.base, browning, 0.005))
}

fn has_tops_of(pizza: PizzaReport, browning: F64) -> Bool {
  pizza.wedges.all(wedge => is_near(wedge.top, browning, 0.005))
}

test "the floor burner browns the base more, and its cold spot recovers sooner" {
  var oven = Oven.new(deck())
  pizza = oven.serve(margherita(), 400)
  expect pizza.doneness == :ready and has_bases_of(pizza, 52.85) and has_tops_of(pizza, 57.90)
  expect oven.has_floor_at(251.12)

  // This is specified to 0.1%. It varies by 4 J with whether the cores even out before the burner.
  expect is_near(oven.floor_joules() / 144_464.0, 1.0, 0.001)
  oven.advance(300_000)
  expect oven.has_floor_at(299.90)
}

test "an even pizza on even stone browns as unevenly as README.md says" {
  (diameter, wedges, grams, palest, darkest) =
    each((300, 8, 20, 52.54, 53.18), (100, 32, 1, 52.70, 65.93))

  toppings = List.filled(wedges, Topping { grams, moisture: 65 })
  var oven = Oven.new(deck())
  pizza = oven.serve(Recipe { ..margherita(), diameter, toppings }, 400)
  bases = pizza.wedges.map(wedge => wedge.base).sorted()
  expect is_near(bases[0], palest, 0.005) and is_near(bases[wedges - 1], darkest, 0.005)
}

test "with no floor watts, the floor dial does nothing" {
  var oven = Oven.new(Layout { ..deck(floor_dial: each(300, 600)), floor_watts: 0 })
  expect has_bases_of(oven.serve(margherita(), 400), 41.55) and oven.has_floor_at(226.68)
  oven.advance(300_000)
  expect oven.has_floor_at(269.50) and oven.floor_joules() == 0.0
}

test "a floor that has warmed up bakes thick dough, which otherwise burns on top" {
  var oven = Oven.new(deck(floor_dial: 340))
  expect oven.floor_map().temperatures.all(temperature => temperature == 300.0)
  expect oven.floor_joules() == 0.0
  oven.advance(60_000)
  expect oven.has_floor_at(302.19) and oven.floor_joules() == 180_000.0
  oven.advance(1_740_000)
  expect oven.has_floor_at(329.39) and oven.air_temperature() == 300.0
  expect is_near(oven.floor_joules(), 2_603_137.0, 0.5)

  thick = Recipe { ..margherita(), thickness: 12 }
  pizza = oven.serve(thick, 360)
  expect pizza.doneness == :ready and has_bases_of(pizza, 41.92) and has_tops_of(pizza, 38.04)

  var unheated = Oven.new(Layout { ..deck(floor_dial: 340), floor_watts: 0 })
  unheated.advance(1_800_000)
  var patient = copy unheated
  expect unheated.serve(thick, 360).doneness == :underdone
  burnt = patient.serve(thick, 500)
  expect burnt.doneness == :burnt and has_bases_of(burnt, 20.90)
}

test "a floor that gives the air more than the walls lose keeps it above the top dial" {
  var oven = Oven.new(deck(floor_dial: 380))
  oven.set_top_dial(250)
  oven.advance(3_600_000)
  expect is_near(oven.air_temperature(), 282.20, 0.005) and oven.has_floor_at(353.77)
  expect is_near(oven.floor_joules(), 9_801_844.0, 0.5)
}

test "the watts are shared over the whole floor map, even behind a wall" {
  var oven = Oven.new(Layout {
    ..deck(floor_dial: 600),
    floor: each(:round(401), :rectangular(Rectangle { width: 401, depth: 419 })),
  })

  // Each of the 21 by 21 cores holds 18 J/K.
  oven.advance(100)
  expect oven.floor_joules() == 300.0
  expect cores(oven.stone).all(core => is_near(core, 300.0 + 300.0 / 441.0 / 18.0, 1e-9))
}

test "stone that a fire keeps above the floor dial gets nothing, and no other gets its share" {
  fire = Fire { place: Circle { x: 900, y: 320, diameter: 400 }, extra_heat: 50, reach: 300 }
  var oven = Oven.new(Layout { ..deck(floor_dial: 350), fires: [fire] })
  below = oven.floor_map().temperatures.count(temperature => temperature < 350.0)
  oven.advance(100)
  expect below < 1200 and is_near(oven.floor_joules(), 300.0 * F64(below) / 1440.0, 1e-9)
}

test "the meter never rounds up past what the watts allow" {
  floor_watts = each(1, 7, 333)
  var oven = Oven.new(Layout { ..deck(floor_dial: 600), floor_watts, stone_thickness: 500 })
  for step in 1..=1000 {
    oven.advance(100)
    expect oven.floor_joules() == F64(floor_watts * step * 100) / 1000.0
  }
}

test "the weakest burner under the most stone, and the strongest under the least, don't panic" {
  (side, stone_thickness, floor_watts, joules) =
    each((5000, 500, 1, 0.1), (100, 10, Int.max_value(), 27_000.0))

  layout = Layout { ..deck(floor_dial: 600), floor: :round(side), door_width: 100 }
  var oven = Oven.new(Layout { ..layout, stone_thickness, floor_watts })
  oven.advance(100)
  expect is_near(oven.floor_joules(), joules, 1e-9)
}
