// What goes on a pizza, and what counts as done. input.stet says what each field means.

import ./geometry { Length }
import ./layout { Percent, RoomTemperature }

pub type Grams = Int where 0 <= it
pub type DoughThickness = Int where 1 <= it <= 100
pub type IdealFloor = Int where 0 <= it <= 1200

// 0 is raw, about 50 is golden, and 100 is charcoal.
pub type Browning = F64 where 0.0 <= it <= 100.0

pub data Limits { least: Browning, most: Browning } where least <= most

pub data Topping { grams: Grams, moisture: Percent }

// With more than this, a wedge of the smallest pizza could miss the points where the stone is felt.
export const max_wedges = 32

pub data Recipe {
  diameter: Length,
  thickness: DoughThickness,
  toppings: List<Topping> where 1 <= it.size <= max_wedges,
  start_temperature: RoomTemperature,
  ideal_floor: IdealFloor,
  base: Limits,
  top: Limits,
}

pub type Doneness = underdone | ready | burnt

// Judges the base or the top of one wedge.
pub fn Limits.judge(self, browning: Browning) -> Doneness {
  if browning > @most { :burnt } else if browning < @least { :underdone } else { :ready }
}

// Judges two parts as a whole. Burnt comes first, since no more baking can mend it.
pub table combine(first: Doneness, second: Doneness) -> Doneness {
  :burnt | _      => :burnt
  _      | :burnt => :burnt
  :ready | :ready => :ready
  _      | _      => :underdone
}
