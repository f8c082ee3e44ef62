import ./samples { eight_wedges, is_near }

const no_heat = Heat { temperature: 20.0, joules: 0.0 }
const fierce = Heat { temperature: 400.0, joules: 1400.0 }

fn raw(topping: Topping) -> Wedge { Wedge.new(eight_wedges().checked(), topping, 0.01) }

fn baked(topping: Topping, below: Heat, above: Heat) -> Wedge {
  var wedge = raw(topping)
  for _ in 0..900 { wedge.bake(below, above) }
  wedge
}

test "a layer warms to the boil, stays there until it's dry, and then gets hotter" {
  var layer = Layer { temperature: 20.0, water: 1.0, solids: 1.0 }
  layer.absorb(5886.0 * 80.0)
  expect layer.temperature == 100.0 and layer.water == 1.0

  layer.absorb(1.13e6)
  expect is_near(layer.temperature, 100.0, 1e-9) and is_near(layer.water, 0.5, 1e-9)

  layer.absorb(1.13e6 + 1700.0 * 30.0)
  expect is_near(layer.temperature, 130.0, 1e-9) and layer.water == 0.0

  layer.absorb(-1700.0 * 50.0)
  expect is_near(layer.temperature, 80.0, 1e-9) and layer.water == 0.0
}

test "the stone browns the base, and the dome the top" {
  from_below = baked(Topping { grams: 20, moisture: 65 }, fierce, no_heat)
  expect from_below.base > 30.0 and from_below.top == 0.0

  from_above = baked(Topping { grams: 20, moisture: 65 }, no_heat, fierce)

  // The topping takes 40 s to boil, and then browns by about 0.45 a second for the other 50.
  expect from_above.base == 0.0 and is_near(from_above.top, 24.0, 2.0)
}

test "a wet topping browns later than a dry one of the same weight" {
  wet = baked(Topping { grams: 20, moisture: 90 }, fierce, fierce)
  dry = baked(Topping { grams: 20, moisture: 40 }, fierce, fierce)
  expect wet.top < dry.top / 2.0
  expect wet.topping.water < raw(Topping { grams: 20, moisture: 90 }).topping.water - 0.2
}

test "browning begins at 120 degrees, quickens with heat, and ends at charcoal" {
  expect [20.0, 120.0, 210.0, 300.0].map(face => brown(10.0, face)) == [10.0, 10.0, 10.1, 10.4]
  expect brown(99.9, 1000.0) == 100.0
}
