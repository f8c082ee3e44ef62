// What a game passes in, and the checks that turn it into the types that the oven works with.
//
// A call from C aborts if an argument breaks its type's range, so the types here have none. oven.h
// gives each range from the comments.

import ./geometry { Coordinate, Disc, Length }
import ./layout { FloorDial, LayoutField, Percent, RoomTemperature, StoneThickness, TopDial, Watts }
import ./recipe { Browning, DoughThickness, Grams, IdealFloor, max_wedges }

pub data Rectangle {
  // 100 to 5000 millimeters.
  width: Int,
  // 100 to 5000 millimeters.
  depth: Int,
}

// The floor's outline. A round one has a diameter of 100 to 5000 millimeters, and touches the lines
// x = 0 and y = 0.
pub type Floor = rectangular(Rectangle) | round(Int)

// Where a fire stands. Its center has to be on the floor.
pub data Circle {
  // 0 to 5000 millimeters.
  x: Int,
  // 0 to 5000 millimeters.
  y: Int,
  // 100 to 5000 millimeters.
  diameter: Int,
}

// A fire or a burner that stands on the floor. No pizza can go there, and what's near it is hotter.
pub data Fire {
  place: Circle,
  // 0 to 100. How much hotter it is at the fire's edge, as a percentage of how far the oven is
  // above the room.
  extra_heat: Int,
  // 100 to 5000 millimeters. How far from the fire's edge the extra heat has faded to nothing.
  reach: Int,
}

pub data Layout {
  floor: Floor,
  // 10 to 500 millimeters. Thicker stone holds more heat.
  stone_thickness: Int,
  // 100 to 5000 millimeters. The door is in the middle of the front, where y is 0.
  door_width: Int,
  fires: List<Fire>,
  // 100 to 600 degrees Celsius. Where the top dial starts, and so do the air and the dome.
  thermostat: Int,
  // 0 or more. The top burner's power for baking, beyond what keeps an empty, closed oven hot.
  // Include any fire's, since a fire has no heat of its own.
  spare_watts: Int,
  // 0 to 60 degrees Celsius.
  room_temperature: Int,
  // 0 or more. The power of the burner under the stone. With 0, there's no such burner.
  floor_watts: Int,
  // 0 to 600 degrees Celsius. The floor burner heats the stone's body up to this.
  floor_dial: Int,
}

// The ranges are spelled out here and for a recipe, so that a slip in a type can't change the
// claims too.
spec fn Layout.is_wrong_in(self, field: LayoutField) -> Bool {
  match field {
    :floor_width => @floor is :rectangular(sides) and not (100 <= sides.width <= 5000)
    :floor_depth => @floor is :rectangular(sides) and not (100 <= sides.depth <= 5000)
    :floor_diameter => @floor is :round(diameter) and not (100 <= diameter <= 5000)
    :stone_thickness => not (10 <= @stone_thickness <= 500)
    :door_width => not (100 <= @door_width <= 5000)
    :fire_x(i) => i < @fires.size and not (0 <= @fires[i].place.x <= 5000)
    :fire_y(i) => i < @fires.size and not (0 <= @fires[i].place.y <= 5000)
    :fire_diameter(i) => i < @fires.size and not (100 <= @fires[i].place.diameter <= 5000)
    :fire_extra_heat(i) => i < @fires.size and not (0 <= @fires[i].extra_heat <= 100)
    :fire_reach(i) => i < @fires.size and not (100 <= @fires[i].reach <= 5000)
    :thermostat => not (100 <= @thermostat <= 600)
    :spare_watts => @spare_watts < 0
    :room_temperature => not (0 <= @room_temperature <= 60)
    :floor_watts => @floor_watts < 0
    :floor_dial => not (0 <= @floor_dial <= 600)
  }
}

// The field's position in the layout, then the fire's in the list, then the field's in that.
spec fn order_in_layout(field: LayoutField) -> (Int, Int, Int) {
  match field {
    :floor_width | :floor_diameter => (0, 0, 0)
    :floor_depth => (0, 0, 1)
    :stone_thickness => (1, 0, 0)
    :door_width => (2, 0, 0)
    :fire_x(i) => (3, i, 0)
    :fire_y(i) => (3, i, 1)
    :fire_diameter(i) => (3, i, 2)
    :fire_extra_heat(i) => (3, i, 3)
    :fire_reach(i) => (3, i, 4)
    :thermostat => (4, 0, 0)
    :spare_watts => (5, 0, 0)
    :room_temperature => (6, 0, 0)
    :floor_watts => (7, 0, 0)
    :floor_dial => (8, 0, 0)
  }
}

pub spec fn Layout.is_in_range(self) -> Bool {
  every field: LayoutField { not @is_wrong_in(field) }
}

pub spec fn Layout.is_first_wrong_in(self, field: LayoutField) -> Bool {
  @is_wrong_in(field) and every other: LayoutField {
    if @is_wrong_in(other) { order_in_layout(field) <= order_in_layout(other) }
  }
}

// The door is no wider than the floor, and each fire's center is on it.
pub spec fn Layout.fits_together(self) -> Bool {
  match @floor {
    :rectangular(sides) => @door_width <= sides.width
      and every fire in @fires { fire.place.x <= sides.width and fire.place.y <= sides.depth }
    :round(across) => @door_width <= across and every fire in @fires {
      (dx, dy) = (2 * fire.place.x - across, 2 * fire.place.y - across)
      dx * dx + dy * dy <= across * across
    }
  }
}

// No value has been adjusted.
pub spec fn Layout.is_kept_in(self, kept: layout.Layout) -> Bool {
  @floor.is_kept_in(kept.floor)
    and kept.stone_thickness == @stone_thickness
    and kept.door_width == @door_width
    and kept.fires.size == @fires.size
    and every i, fire in @fires { fire.is_kept_in(kept.fires[i]) }
    and kept.thermostat == @thermostat
    and kept.spare_watts == @spare_watts
    and kept.room_temperature == @room_temperature
    and kept.floor_watts == @floor_watts
    and kept.floor_dial == @floor_dial
}

spec fn Floor.is_kept_in(self, kept: geometry.Floor) -> Bool {
  match self {
    :rectangular(sides) =>
      kept is :rectangular(same) and same.width == sides.width and same.depth == sides.depth
    :round(diameter) => kept is :round(same) and same == diameter
  }
}

spec fn Fire.is_kept_in(self, kept: layout.Fire) -> Bool {
  kept.place.x == @place.x
    and kept.place.y == @place.y
    and kept.place.diameter == @place.diameter
    and kept.extra_heat == @extra_heat
    and kept.reach == @reach
}

pub fn Layout.checked(self) -> layout.Layout fails LayoutField {
  claim never panics
  claim succeeds == @is_in_range()
  claim if succeeds { @is_kept_in(result) }
  claim if fails field { @is_first_wrong_in(field) }

  floor = @floor.checked()
  stone_thickness = StoneThickness.of(@stone_thickness) else fail :stone_thickness
  door_width = Length.of(@door_width) else fail :door_width

  var fires = List<layout.Fire>()
  for index, fire in @fires { fires.push(fire.checked(index)) }

  thermostat = TopDial.of(@thermostat) else fail :thermostat
  spare_watts = Watts.of(@spare_watts) else fail :spare_watts
  room_temperature = RoomTemperature.of(@room_temperature) else fail :room_temperature
  floor_watts = Watts.of(@floor_watts) else fail :floor_watts
  floor_dial = FloorDial.of(@floor_dial) else fail :floor_dial
  layout.Layout {
    floor,
    stone_thickness,
    door_width,
    fires,
    thermostat,
    spare_watts,
    room_temperature,
    floor_watts,
    floor_dial,
  }
}

fn Floor.checked(self) -> geometry.Floor fails LayoutField {
  match self {
    :rectangular(sides) => {
      width = Length.of(sides.width) else fail :floor_width
      depth = Length.of(sides.depth) else fail :floor_depth
      :rectangular(geometry.Rectangle { width, depth })
    }
    :round(diameter) => :round(Length.of(diameter) else fail :floor_diameter)
  }
}

fn Fire.checked(self, index: Size) -> layout.Fire fails LayoutField {
  x = Coordinate.of(@place.x) else fail :fire_x(index)
  y = Coordinate.of(@place.y) else fail :fire_y(index)
  diameter = Length.of(@place.diameter) else fail :fire_diameter(index)
  extra_heat = Percent.of(@extra_heat) else fail :fire_extra_heat(index)
  reach = Length.of(@reach) else fail :fire_reach(index)
  layout.Fire { place: Disc { x, y, diameter }, extra_heat, reach }
}

// The least and the most browning that may be served. Both are included. 0 is raw, about 50 is
// golden, and 100 is charcoal.
pub data Limits {
  // 0 to 100.
  least: F64,
  // 0 to 100, and no less than the least.
  most: F64,
}

// All that's on one wedge: the sauce, the cheese and the rest.
pub data Topping {
  // 0 or more.
  grams: Int,
  // 0 to 100. The percentage of that weight that's water.
  moisture: Int,
}

pub data Recipe {
  // 100 to 5000 millimeters.
  diameter: Int,
  // 1 to 100 millimeters, of raw dough.
  thickness: Int,
  // 1 to 32 of them, one for each wedge, so the two halves of a pizza can differ.
  toppings: List<Topping>,
  // 0 to 60 degrees Celsius. The pizza's temperature as it goes in.
  start_temperature: Int,
  // 0 to 1200 degrees Celsius. The stone's temperature that suits it best.
  ideal_floor: Int,
  base: Limits,
  top: Limits,
}

// The first field of a recipe that's out of range. A topping is named by its position in the list,
// from 0, and all of its fields come before the next topping's.
pub type RecipeField =
  | diameter
  | thickness
  | wedge_count
  | topping_grams(Size)
  | topping_moisture(Size)
  | start_temperature
  | ideal_floor
  | base_limits
  | top_limits

spec fn Recipe.is_wrong_in(self, field: RecipeField) -> Bool {
  match field {
    :diameter => not (100 <= @diameter <= 5000)
    :thickness => not (1 <= @thickness <= 100)
    :wedge_count => not (1 <= @toppings.size <= 32)
    :topping_grams(i) => i < @toppings.size and @toppings[i].grams < 0
    :topping_moisture(i) => i < @toppings.size and not (0 <= @toppings[i].moisture <= 100)
    :start_temperature => not (0 <= @start_temperature <= 60)
    :ideal_floor => not (0 <= @ideal_floor <= 1200)
    :base_limits => not (0.0 <= @base.least <= @base.most <= 100.0)
    :top_limits => not (0.0 <= @top.least <= @top.most <= 100.0)
  }
}

// The field's position in the recipe, then the topping's in the list, then the field's in that.
spec fn order_in_recipe(field: RecipeField) -> (Int, Int, Int) {
  match field {
    :diameter => (0, 0, 0)
    :thickness => (1, 0, 0)
    :wedge_count => (2, -1, 0)
    :topping_grams(i) => (2, i, 0)
    :topping_moisture(i) => (2, i, 1)
    :start_temperature => (3, 0, 0)
    :ideal_floor => (4, 0, 0)
    :base_limits => (5, 0, 0)
    :top_limits => (6, 0, 0)
  }
}

pub spec fn Recipe.is_in_range(self) -> Bool {
  every field: RecipeField { not @is_wrong_in(field) }
}

pub spec fn Recipe.is_first_wrong_in(self, field: RecipeField) -> Bool {
  @is_wrong_in(field) and every other: RecipeField {
    if @is_wrong_in(other) { order_in_recipe(field) <= order_in_recipe(other) }
  }
}

// No value has been adjusted.
pub spec fn Recipe.is_kept_in(self, kept: recipe.Recipe) -> Bool {
  kept.diameter == @diameter
    and kept.thickness == @thickness
    and kept.toppings.size == @toppings.size
    and every i, topping in @toppings {
      kept.toppings[i].grams == topping.grams and kept.toppings[i].moisture == topping.moisture
    }
    and kept.start_temperature == @start_temperature
    and kept.ideal_floor == @ideal_floor
    and identical((kept.base.least, kept.base.most), (@base.least, @base.most))
    and identical((kept.top.least, kept.top.most), (@top.least, @top.most))
}

pub fn Recipe.checked(self) -> recipe.Recipe fails RecipeField {
  claim never panics
  claim succeeds == @is_in_range()
  claim if succeeds { @is_kept_in(result) }
  claim if fails field { @is_first_wrong_in(field) }

  diameter = Length.of(@diameter) else fail :diameter
  thickness = DoughThickness.of(@thickness) else fail :thickness
  if not (1 <= @toppings.size <= max_wedges) { fail :wedge_count }

  var toppings = List<recipe.Topping>()
  for index, topping in @toppings {
    grams = Grams.of(topping.grams) else fail :topping_grams(index)
    moisture = Percent.of(topping.moisture) else fail :topping_moisture(index)
    toppings.push(recipe.Topping { grams, moisture })
  }

  start_temperature = RoomTemperature.of(@start_temperature) else fail :start_temperature
  ideal_floor = IdealFloor.of(@ideal_floor) else fail :ideal_floor
  base = @base.checked() else fail :base_limits
  top = @top.checked() else fail :top_limits
  recipe.Recipe { diameter, thickness, toppings, start_temperature, ideal_floor, base, top }
}

fn Limits.checked(self) -> recipe.Limits? {
  (least, most) = (try Browning.of(@least), try Browning.of(@most))
  if least <= most { recipe.Limits { least, most } } else { none }
}
