// The air and the dome, which share one temperature. The stone and the toppings draw on it, the
// open door drains it, and the top burner makes up what it can.
//
// Here and in the other modules about heat, floats are in degrees Celsius, joules, seconds, meters
// and kilograms. A method that's named `heat` gives heat to something else, and one that's named
// `absorb` takes it in.

import ./layout { Exposure, Layout, TopDial }

// Time passes in steps of this size. It's short enough that nothing overshoots the temperature that
// it's heading for, even on the thinnest pizza beside the hottest fire.
pub const step_milliseconds = 100
pub const step_seconds = F64(step_milliseconds) / 1000.0

const capacity_per_floor_area = 12_000.0  // J/K per m²
const door_loss_per_width = 30.0          // W/K per m
const wall_loss_per_floor_area = 15.0     // W/K per m²
const convection = 15.0                   // W/K per m²
const radiation = 0.85 * 5.67e-8          // An emissivity, times the Stefan-Boltzmann constant.

// These bounds are only for the proofs about the door, which need floats that are finite and a
// capacity that isn't 0. Each is a round number outside what a layout can give, so a wider range
// for `Length`, or other constants above, may have to move them. `stet prove` fails if so.
const min_capacity = 100.0   // The smallest floor, of 0.01 m², has 120 J/K.
const max_capacity = 1e6     // The largest, of 25 m², has 300,000.
const max_door_loss = 200.0  // The widest door, of 5 m, loses 150 W/K.

pub type Chamber {
  pub readonly temperature: F64,
  pub is_door_open: Bool = false,
  pub top_dial: TopDial,
  // An oven with no floor burner starts with its air capped at the layout's thermostat. Heat that
  // would push the air above the cap is lost. The first step that finds the top dial at another
  // setting lifts the cap for good.
  cap: TopDial?,
  room: F64,
  spare_watts: F64,
  capacity: F64,
  door_loss: F64,
  wall_loss: F64,
  // The heat that has been given out in this step. The temperature only changes when the step
  // finishes, so it doesn't matter who is served first.
  given: F64 = 0.0,
}
  claim if @cap is some(cap) { not (@temperature > F64(cap)) }
  claim min_capacity <= @capacity <= max_capacity and 0.0 <= @door_loss <= max_door_loss

pub spec fn Chamber.is_capped_at(self, degrees: Int) -> Bool {
  @cap is some(cap) and cap == degrees
}

pub spec fn Chamber.differs_only_in_door(self, earlier: Chamber) -> Bool {
  identical(self, Chamber { ..earlier, is_door_open: @is_door_open })
}

pub spec fn Chamber.differs_only_in_dial(self, earlier: Chamber) -> Bool {
  identical(self, Chamber { ..earlier, top_dial: @top_dial })
}

pub fn Chamber.new(layout: Layout) -> Chamber {
  bounds = layout.floor.bounds()
  Chamber {
    temperature: F64(layout.thermostat),
    top_dial: layout.thermostat,
    cap: if layout.floor_watts == 0 { layout.thermostat } else { none },
    room: F64(layout.room_temperature),
    spare_watts: F64(layout.spare_watts),
    capacity: capacity_per_floor_area * F64(bounds.width * bounds.depth) / 1e6,
    door_loss: door_loss_per_width * F64(layout.door_width) / 1e3,
    wall_loss: wall_loss_per_floor_area * F64(bounds.width * bounds.depth) / 1e6,
  }
}

// Returns the temperature of all that a surface sees above it, with the fires and the draft.
pub fn Chamber.temperature_with_draft(self, exposure: Exposure) -> F64 {
  sheltered = @temperature_without_draft(exposure)
  sheltered + (@room - sheltered) * @draft(exposure)
}

// Heats `area` of a surface for one step, and returns the joules that each square meter gained. The
// air gives what it would with the door shut, and what the draft keeps from the surface goes out of
// the door.
pub fn Chamber.heat(edit self, exposure: Exposure, surface: F64, area: F64) -> F64 {
  offered = transfer(from: @temperature_without_draft(exposure), to: surface)
  @given += offered * area

  draft = @draft(exposure)
  (1.0 - draft) * offered - draft * transfer(from: surface, to: @room)
}

pub fn Chamber.finish_step(edit self) {
  // The spare watts are what's left once the burner has made up for the walls.
  burner_full = @temperature_after(@spare_watts)
  burner_off = @temperature_after(-@wall_loss * (@temperature - @room))

  // The burner brings the air as near to the dial as it can.
  uncapped = min(burner_full, max(F64(@top_dial), burner_off))

  // The cap holds until a step finds the top dial at another setting.
  if @cap != @top_dial { @cap = none }
  @temperature = if @cap is some(cap) { min(uncapped, F64(cap)) } else { uncapped }
  @given = 0.0
}

// Returns where this step would leave the air, if the burner and the walls came to so many watts.
fn Chamber.temperature_after(self, watts: F64) -> F64 {
  lost = if @is_door_open { @door_loss * (@temperature - @room) } else { 0.0 }
  @temperature + ((watts - lost) * step_seconds - @given) / @capacity
}

// Returns what `temperature_with_draft` would with the door shut. The fires still count.
fn Chamber.temperature_without_draft(self, exposure: Exposure) -> F64 {
  @temperature + exposure.glow * max(@temperature - @room, 0.0)
}

fn Chamber.draft(self, exposure: Exposure) -> F64 {
  if @is_door_open { exposure.draft } else { 0.0 }
}

// Returns the joules that cross a square meter of air in one step.
fn transfer(from: F64, to: F64) -> F64 {
  (radiation * (radiance(from) - radiance(to)) + convection * (from - to)) * step_seconds
}

fn radiance(celsius: F64) -> F64 {
  kelvin = celsius + 273.15
  (kelvin * kelvin) * (kelvin * kelvin)
}

// What follows is only here to be proved. It compares two chambers through the calls that make up a
// step, which are any number of `heat` and then one `finish_step`.

// Their doors may be of different widths, and each may be open or shut.
spec fn Chamber.is_alike_but_for_door(self, other: Chamber) -> Bool {
  identical(self, Chamber { ..other, is_door_open: @is_door_open, door_loss: @door_loss })
}

// Its door is open, and the other's is shut or no wider.
spec fn Chamber.is_as_open_as(self, other: Chamber) -> Bool {
  @is_door_open and (not other.is_door_open or @door_loss >= other.door_loss)
}

pub proof fn wider_door_loses_no_less(wide: Layout, narrow: Layout) {
  require wide.door_width >= narrow.door_width

  claim Chamber.new(wide).door_loss >= Chamber.new(narrow).door_loss
}

// The air gives a surface just the same, whatever the door and the draft are.
pub fn giving_ignores_the_door(
  one: Chamber,
  other: Chamber,
  exposure: Exposure,
  other_draft: F64,
  surface: F64,
  area: F64,
) -> ProofOnly<Bool> {
  proved require one.is_alike_but_for_door(other)

  claim result

  var first = copy one, second = copy other
  _ = first.heat(exposure, surface, area)
  _ = second.heat(Exposure { ..exposure, draft: other_draft }, surface, area)
  proof_only(first.is_alike_but_for_door(second))
}

// Air that's above the room's temperature never ends a step hotter for an open or a wider door.
pub fn door_never_warms_the_air(open: Chamber, other: Chamber) -> ProofOnly<Bool> {
  proved require open.is_alike_but_for_door(other) and open.is_as_open_as(other)
  proved require open.temperature > open.room

  claim result

  // The order holds with the top burner at full power.
  proof open.ends_no_hotter_than(other, open.spare_watts)

  // It also holds with that burner off, and `finish_step` only picks among those and the dial.
  proof open.ends_no_hotter_than(other, -open.wall_loss * (open.temperature - open.room))

  var first = copy open, second = copy other
  first.finish_step()
  second.finish_step()
  proof_only(not (first.temperature > second.temperature))
}

// No rounding along the way can reverse the order.
proof fn Chamber.ends_no_hotter_than(self, other: Chamber, watts: F64) {
  require @is_alike_but_for_door(other) and @is_as_open_as(other) and @temperature > @room

  claim not (@temperature_after(watts) > other.temperature_after(watts))

  spec lost = @door_loss * (@temperature - @room)
  spec other_lost = if other.is_door_open { other.door_loss * (@temperature - @room) } else { 0.0 }
  prove not (other_lost > lost)
  prove not (watts - lost > watts - other_lost)
  prove not ((watts - lost) * step_seconds > (watts - other_lost) * step_seconds)

  spec gain = (watts - lost) * step_seconds - @given
  spec other_gain = (watts - other_lost) * step_seconds - @given
  prove not (gain > other_gain)
  prove not (gain / @capacity > other_gain / @capacity)
  prove not (@temperature + gain / @capacity > @temperature + other_gain / @capacity)
  prove identical(@temperature_after(watts), @temperature + gain / @capacity)
  prove identical(other.temperature_after(watts), @temperature + other_gain / @capacity)
}
