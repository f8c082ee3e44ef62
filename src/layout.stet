// How an oven is built, and what that means for each point of its floor. input.stet says what each
// field means.

import ./geometry { Disc, Floor, Length, Point }

// The proofs in stone.stet have bounds that follow from `FloorDial` and `StoneThickness`, so a
// wider range here may have to move them.

// These are in degrees Celsius.
pub type TopDial = Int where 100 <= it <= 600
pub type FloorDial = Int where 0 <= it <= 600
pub type RoomTemperature = Int where 0 <= it <= 60

pub type StoneThickness = Int where 10 <= it <= 500
pub type Watts = Int where 0 <= it
pub type Percent = Int where 0 <= it <= 100

pub data Fire { place: Disc, extra_heat: Percent, reach: Length }

pub data Layout {
  floor: Floor,
  stone_thickness: StoneThickness,
  door_width: Length,
  fires: List<Fire>,
  thermostat: TopDial,
  spare_watts: Watts,
  room_temperature: RoomTemperature,
  floor_watts: Watts,
  floor_dial: FloorDial,
}

// The first field of a layout that's out of range. A fire is named by its position in the list,
// from 0, and all of its fields come before the next fire's.
pub type LayoutField =
  | floor_width
  | floor_depth
  | floor_diameter
  | stone_thickness
  | door_width
  | fire_x(Size)
  | fire_y(Size)
  | fire_diameter(Size)
  | fire_extra_heat(Size)
  | fire_reach(Size)
  | thermostat
  | spare_watts
  | room_temperature
  | floor_watts
  | floor_dial

// A fire is named by its position in the layout's list.
pub type BadLayout = door_too_wide | fire_off_floor(Size) | out_of_range(LayoutField)

// What a point on the floor faces, besides the dome.
pub data Exposure {
  // The fires' extra heat, from 0 to 1.
  glow: F64,
  // The share of the sky that's cold room air while the door is open, from 0 to 1.
  draft: F64,
}

const draft_at_door = 0.5

// Returns why an oven can't be built this way, if it can't.
pub fn Layout.problem(self) -> BadLayout? {
  if @door_width > @floor.bounds().width { return :door_too_wide }

  // A fire may be set partway into a wall, so only its center has to be on the floor.
  :fire_off_floor(try @fires.find_where(fire => not @floor.has(fire.place.center())))
}

pub fn Layout.exposure(self, point: Point) -> Exposure {
  // Only the strongest fire counts, so a row of burners is as hot as one, over a longer stretch.
  var glow = 0.0
  for fire in @fires { glow = max(glow, fire.glow(point)) }

  // A wider door lets the cold further in.
  width = F64(@door_width)
  beside_door = (F64(point.x) - F64(@floor.bounds().width) / 2.0).abs() - width / 2.0
  from_door = length(max(beside_door, 0.0), F64(point.y))
  Exposure { glow, draft: draft_at_door * fade(from_door / width) }
}

fn Fire.glow(self, point: Point) -> F64 {
  from_center = length(F64(point.x) - F64(@place.x), F64(point.y) - F64(@place.y))
  from_edge = from_center - F64(@place.diameter) / 2.0
  F64(@extra_heat) / 100.0 * fade(from_edge / F64(@reach))
}

// Falls smoothly from 1 to 0 as the distance goes from 0 to 1.
fn fade(distance: F64) -> F64 {
  t = distance.clamp(0.0, 1.0)
  1.0 - t * t * (3.0 - 2.0 * t)
}

fn length(dx: F64, dy: F64) -> F64 { (dx * dx + dy * dy).sqrt() }
