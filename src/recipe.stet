// What goes on a pizza, and what counts as done.

import ./geometry { Length }
import ./layout { Percent, RoomTemperature }

// 0 is raw, about 50 is golden, and 100 is charcoal.
pub type Browning = F64 where 0.0 <= it <= 100.0

// The least and the most browning that may be served. Both are included.
pub data Limits { least: Browning, most: Browning } where least <= most

// All that's on one wedge: the sauce, the cheese and the rest.
pub data Topping {
  grams: Int where 0 <= it,
  // The share of that weight that's water.
  moisture: Percent,
}

// With more than this, a wedge of the smallest pizza could miss the points where the stone is felt.
export const max_wedges = 32

pub data Recipe {
  // In millimeters.
  diameter: Length,
  // Of the raw dough, in millimeters.
  thickness: Int where 1 <= it <= 100,
  // One for each wedge, so the two halves of a pizza can differ.
  toppings: List<Topping> where 1 <= it.size <= max_wedges,
  // The pizza's temperature as it goes in, in degrees Celsius.
  start_temperature: RoomTemperature,
  // The stone's temperature that suits it best, in degrees Celsius.
  ideal_floor: Int where 0 <= it <= 1200,
  base: Limits,
  top: Limits,
}

pub type Doneness = underdone | ready | burnt

// Judges the base or the top of one wedge.
pub fn Limits.judge(self, browning: Browning) -> Doneness {
  if browning > @most { :burnt } else if browning < @least { :underdone } else { :ready }
}

// Judges two parts as a whole. Burnt comes first, since no more baking can mend it.
pub table combine(first: Doneness, second: Doneness) -> Doneness {
  :burnt | _      => :burnt
  _      | :burnt => :burnt
  :ready | :ready => :ready
  _      | _      => :underdone
}
