// A pizza in the oven: its wedges, and where they lie.

import math { pi }
import ./chamber { Chamber }
import ./geometry { Disc }
import ./recipe { Browning, Doneness, Limits, Recipe, combine }
import ./stone { Footprint, Stone, footprints_on_grid }
import ./wedge { Heat, Wedge }

// An oven never gives out the same one twice.
pub type PizzaId = Int
pub type Angle = Int where 0 <= it < 360

pub data WedgeReport {
  base: Browning,
  top: Browning,
  base_doneness: Doneness,
  top_doneness: Doneness,
  // The water that's left in the topping, in grams.
  topping_water: F64,
}

pub data PizzaReport {
  id: PizzaId,
  place: Disc,
  // Where the first wedge begins, in degrees from the x axis toward the y axis. The others follow
  // it in that direction.
  angle: Angle,
  // Burnt if any base or top is burnt, ready if all are ready, and otherwise underdone.
  doneness: Doneness,
  // In the order of the recipe's toppings, however the pizza has been turned.
  wedges: List<WedgeReport>,
}

pub type Pizza {
  pub readonly id: PizzaId,
  pub readonly recipe: Recipe,
  pub readonly place: Disc,
  pub readonly angle: Angle = 0,
  pub readonly wedges: List<Wedge>,
  // What each wedge rests on.
  footprints: List<Footprint>,
}
  // No wedge is ever lost, so none can be left out when the pizza is judged.
  claim @wedges.size == @recipe.toppings.size
  // Nor is any left out when it's baked.
  claim @footprints.size == @wedges.size

// The wedges draw their heat from where the pizza's place and angle say that they are.
pub spec fn Pizza.is_heated_where_it_lies(self, columns: Size) -> Bool {
  identical(@footprints, footprints_on_grid(columns, @place, @angle, @wedges.size))
}

pub spec fn Pizza.is_raw(self) -> Bool {
  every wedge in @wedges { wedge.base == 0.0 and wedge.top == 0.0 }
}

// It's made to the same recipe as `earlier`, and no face of any wedge is paler.
pub spec fn Pizza.is_no_paler_than(self, earlier: Pizza) -> Bool {
  identical(@recipe, earlier.recipe)
    and @wedges.size == earlier.wedges.size
    and every i in 0..@wedges.size {
      @wedges[i].base >= earlier.wedges[i].base and @wedges[i].top >= earlier.wedges[i].top
    }
}

// It's the same pizza as `earlier`, with the same heat, water and browning in each wedge.
pub spec fn Pizza.has_history_of(self, earlier: Pizza) -> Bool {
  @id == earlier.id and identical(@recipe, earlier.recipe) and identical(@wedges, earlier.wedges)
}

pub spec fn Pizza.is_described_by(self, report: PizzaReport) -> Bool {
  report.id == @id
    and report.place == @place
    and report.angle == @angle
    and report.wedges.size == @wedges.size
    and every i, wedge in @wedges {
      identical(report.wedges[i].base, wedge.base)
        and identical(report.wedges[i].top, wedge.top)
        and is_verdict_on(report.wedges[i].base_doneness, wedge.base, @recipe.base)
        and is_verdict_on(report.wedges[i].top_doneness, wedge.top, @recipe.top)
    }
    and (report.doneness is :ready) == every wedge in @wedges {
      @recipe.base.least <= wedge.base <= @recipe.base.most
        and @recipe.top.least <= wedge.top <= @recipe.top.most
    }
    and (report.doneness is :burnt) == any wedge in @wedges {
      wedge.base > @recipe.base.most or wedge.top > @recipe.top.most
    }
}

spec fn is_verdict_on(doneness: Doneness, browning: Browning, limits: Limits) -> Bool {
  match doneness {
    :underdone => browning < limits.least
    :ready => limits.least <= browning <= limits.most
    :burnt => browning > limits.most
  }
}

pub fn Pizza.new(id: PizzaId, recipe: Recipe, place: Disc, stone: Stone) -> Pizza {
  claim result.is_raw()

  wedges = recipe.toppings.map(topping => Wedge.new(recipe, topping, wedge_area(recipe)))
  Pizza { id, recipe, place, wedges, footprints: stone.footprints(place, 0, wedges.size) }
}

// Turns the pizza about its center, by any number of degrees in either direction.
pub fn Pizza.turn(edit self, degrees: Int, stone: Stone) {
  @angle = (@angle + degrees.floor_mod(360)) % 360
  @footprints = stone.footprints(@place, @angle, @wedges.size)
}

pub fn Pizza.move(edit self, place: Disc, stone: Stone) {
  @place = place
  @footprints = stone.footprints(@place, @angle, @wedges.size)
}

// Bakes for one step.
pub fn Pizza.bake(edit self, edit stone: Stone, edit chamber: Chamber) {
  claim @is_no_paler_than(old self)
  claim @id == old @id and @place == old @place and @angle == old @angle
  claim identical(@footprints, old @footprints)

  for index, footprint in @footprints {
    edit wedge = @wedges[index]
    patch = stone.patch(footprint)
    below = Heat {
      temperature: patch.temperature,
      joules: stone.heat(footprint, wedge.crust.temperature),
    }

    above = Heat {
      temperature: chamber.temperature_with_draft(patch.exposure),
      joules: chamber.heat(patch.exposure, wedge.topping.temperature, patch.area),
    }

    wedge.bake(below, above)
  }
}

pub fn Pizza.report(self) -> PizzaReport {
  claim @is_described_by(result)

  wedges = @wedges.map(wedge => report_wedge(wedge, @recipe))
  var doneness = Doneness.ready
  for wedge in wedges {
    doneness = combine(doneness, combine(wedge.base_doneness, wedge.top_doneness))
  }

  PizzaReport { id: @id, place: @place, angle: @angle, doneness, wedges }
}

fn report_wedge(wedge: Wedge, recipe: Recipe) -> WedgeReport {
  WedgeReport {
    base: wedge.base,
    top: wedge.top,
    base_doneness: recipe.base.judge(wedge.base),
    top_doneness: recipe.top.judge(wedge.top),
    topping_water: wedge.topping.water * wedge_area(recipe) * 1e3,
  }
}

fn wedge_area(recipe: Recipe) -> F64 {
  radius = F64(recipe.diameter) / 2e3
  pi * radius * radius / F64(recipe.toppings.size)
}
