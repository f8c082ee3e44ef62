// What a game passes in, and the checks that turn it into the types that the oven works with.
//
// A call from C aborts if an argument breaks its type's range, so the types here have none. oven.h
// gives each range from the comments.

import ./geometry { Length }
import ./layout { Percent, RoomTemperature }
import ./recipe { Browning, DoughThickness, Grams, IdealFloor, max_wedges }

// The least and the most browning that may be served. Both are included. 0 is raw, about 50 is
// golden, and 100 is charcoal.
pub data Limits {
  // 0 to 100.
  least: F64,
  // 0 to 100, and no less than the least.
  most: F64,
}

// All that's on one wedge: the sauce, the cheese and the rest.
pub data Topping {
  // 0 or more.
  grams: Int,
  // 0 to 100. The percentage of that weight that's water.
  moisture: Int,
}

pub data Recipe {
  // 100 to 5000 millimeters.
  diameter: Int,
  // 1 to 100 millimeters, of raw dough.
  thickness: Int,
  // 1 to 32 of them, one for each wedge, so the two halves of a pizza can differ.
  toppings: List<Topping>,
  // 0 to 60 degrees Celsius. The pizza's temperature as it goes in.
  start_temperature: Int,
  // 0 to 1200 degrees Celsius. The stone's temperature that suits it best.
  ideal_floor: Int,
  base: Limits,
  top: Limits,
}

// The first field of a recipe that's out of range. A topping is named by its position in the list,
// from 0, and all of its fields come before the next topping's.
pub type RecipeField =
  | diameter
  | thickness
  | wedge_count
  | topping_grams(Size)
  | topping_moisture(Size)
  | start_temperature
  | ideal_floor
  | base_limits
  | top_limits

// The ranges are spelled out, so that a slip in a type can't change the claims too.
spec fn Recipe.is_wrong_in(self, field: RecipeField) -> Bool {
  match field {
    :diameter => not (100 <= @diameter <= 5000)
    :thickness => not (1 <= @thickness <= 100)
    :wedge_count => not (1 <= @toppings.size <= 32)
    :topping_grams(i) => i < @toppings.size and @toppings[i].grams < 0
    :topping_moisture(i) => i < @toppings.size and not (0 <= @toppings[i].moisture <= 100)
    :start_temperature => not (0 <= @start_temperature <= 60)
    :ideal_floor => not (0 <= @ideal_floor <= 1200)
    :base_limits => not (0.0 <= @base.least <= @base.most <= 100.0)
    :top_limits => not (0.0 <= @top.least <= @top.most <= 100.0)
  }
}

// The field's position in the recipe, then the topping's in the list, then the field's in that.
spec fn RecipeField.order(self) -> (Int, Int, Int) {
  match self {
    :diameter => (0, 0, 0)
    :thickness => (1, 0, 0)
    :wedge_count => (2, -1, 0)
    :topping_grams(i) => (2, i, 0)
    :topping_moisture(i) => (2, i, 1)
    :start_temperature => (3, 0, 0)
    :ideal_floor => (4, 0, 0)
    :base_limits => (5, 0, 0)
    :top_limits => (6, 0, 0)
  }
}

pub spec fn Recipe.is_in_range(self) -> Bool {
  every field: RecipeField { not @is_wrong_in(field) }
}

pub spec fn Recipe.is_first_wrong_in(self, field: RecipeField) -> Bool {
  @is_wrong_in(field) and every other: RecipeField {
    if @is_wrong_in(other) { field.order() <= other.order() }
  }
}

// No value has been adjusted.
pub spec fn Recipe.is_kept_in(self, kept: recipe.Recipe) -> Bool {
  kept.diameter == @diameter
    and kept.thickness == @thickness
    and kept.toppings.size == @toppings.size
    and every i, topping in @toppings {
      kept.toppings[i].grams == topping.grams and kept.toppings[i].moisture == topping.moisture
    }
    and kept.start_temperature == @start_temperature
    and kept.ideal_floor == @ideal_floor
    and identical((kept.base.least, kept.base.most), (@base.least, @base.most))
    and identical((kept.top.least, kept.top.most), (@top.least, @top.most))
}

pub fn Recipe.checked(self) -> recipe.Recipe fails RecipeField {
  claim never panics
  claim succeeds == @is_in_range()
  claim if succeeds { @is_kept_in(result) }
  claim if fails field { @is_first_wrong_in(field) }

  diameter = Length.of(@diameter) else fail :diameter
  thickness = DoughThickness.of(@thickness) else fail :thickness
  if not (1 <= @toppings.size <= max_wedges) { fail :wedge_count }

  var toppings = List<recipe.Topping>()
  for index, topping in @toppings {
    grams = Grams.of(topping.grams) else fail :topping_grams(index)
    moisture = Percent.of(topping.moisture) else fail :topping_moisture(index)
    toppings.push(recipe.Topping { grams, moisture })
  }

  start_temperature = RoomTemperature.of(@start_temperature) else fail :start_temperature
  ideal_floor = IdealFloor.of(@ideal_floor) else fail :ideal_floor
  base = @base.checked() else fail :base_limits
  top = @top.checked() else fail :top_limits
  recipe.Recipe { diameter, thickness, toppings, start_temperature, ideal_floor, base, top }
}

fn Limits.checked(self) -> recipe.Limits? {
  (least, most) = (try Browning.of(@least), try Browning.of(@most))
  if least <= most { recipe.Limits { least, most } } else { none }
}
