// One wedge of a pizza, as a layer of crust under a layer of topping. Every amount is for a square
// meter of it. A wedge doesn't know where it is, so all that it remembers goes wherever it does.

import ./chamber { step_seconds }
import ./recipe { Browning, Recipe, Topping }

const boiling_point = 100.0
const boiling_heat = 2.26e6    // J per kg
const water_capacity = 4186.0  // J/K per kg
const solid_capacity = 1700.0  // J/K per kg

const dough_density = 1100.0  // kg per m³
const dough_moisture = 0.4
const crust_to_topping = 30.0  // W/K per m²

// This share of the dough's solids heats up with the topping, so a bare wedge still has a top.
const upper_dough_share = 0.25

// A face is hotter than the layer behind it, by this share of the way to what's heating it.
const base_lead = 0.35
const dry_top_lead = 0.42

// This much water in the topping halves the top's lead, in kg per m².
const soggy_water = 2.0

// A face browns by the square of how far it's above the first temperature. When that's by the
// second, it browns by 1 each second.
const browning_onset = 120.0
const browning_scale = 90.0

pub type Layer { pub readonly temperature: F64, pub readonly water: F64, solids: F64 }

pub type Wedge {
  pub readonly crust: Layer,
  pub readonly topping: Layer,
  pub readonly base: Browning = 0.0,
  pub readonly top: Browning = 0.0,
}

// What heats one face for one step: its temperature, and the joules that it gives.
pub data Heat { temperature: F64, joules: F64 }

// `area` is the wedge's, in square meters.
pub fn Wedge.new(recipe: Recipe, topping: Topping, area: F64) -> Wedge {
  temperature = F64(recipe.start_temperature)
  dough = dough_density * F64(recipe.thickness) / 1e3
  flour = dough * (1.0 - dough_moisture)
  load = F64(topping.grams) / 1e3 / area
  moisture = F64(topping.moisture) / 100.0

  Wedge {
    crust: Layer {
      temperature,
      water: dough * dough_moisture,
      solids: flour * (1.0 - upper_dough_share),
    },
    topping: Layer {
      temperature,
      water: load * moisture,
      solids: load * (1.0 - moisture) + flour * upper_dough_share,
    },
  }
}

pub fn Wedge.bake(edit self, below: Heat, above: Heat) {
  claim @base >= old @base and @top >= old @top

  downward = crust_to_topping * (@topping.temperature - @crust.temperature) * step_seconds
  @crust.absorb(below.joules + downward)
  @topping.absorb(above.joules - downward)

  top_lead = dry_top_lead / (1.0 + @topping.water / soggy_water)
  @base = brown(@base, @crust.face_temperature(below, base_lead))
  @top = brown(@top, @topping.face_temperature(above, top_lead))
}

// Heat beyond the boiling point goes into steam, for as long as there's water.
fn Layer.absorb(edit self, joules: F64) {
  @temperature += joules / @capacity()
  if @temperature <= boiling_point { return }

  surplus = (@temperature - boiling_point) * @capacity()
  boiled = min(surplus / boiling_heat, @water)
  @water -= boiled
  @temperature = boiling_point + (surplus - boiled * boiling_heat) / @capacity()
}

fn Layer.capacity(self) -> F64 { @solids * solid_capacity + @water * water_capacity }

fn Layer.face_temperature(self, heat: Heat, lead: F64) -> F64 {
  @temperature + (heat.temperature - @temperature) * lead
}

// Returns a face's browning after one more step. Nothing is darker than charcoal.
fn brown(browning: Browning, temperature: F64) -> Browning {
  claim result >= browning

  if temperature > browning_onset {
    pace = (temperature - browning_onset) / browning_scale
    min(browning + pace * pace * step_seconds, 100.0)
  } else {
    browning
  }
}
