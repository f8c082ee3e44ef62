// The air and the dome, which share one temperature. The stone and the toppings draw on it, the
// open door drains it, and the top burner makes up what it can.
//
// Here and in the other modules about heat, floats are in degrees Celsius, joules, seconds, meters
// and kilograms.

import ./layout { Exposure, Layout, TopDial }

// Time passes in steps of this size. It's short enough that nothing overshoots the temperature that
// it's heading for, even on the thinnest pizza beside the hottest fire.
pub const step_milliseconds = 100
pub const step_seconds = F64(step_milliseconds) / 1000.0

const capacity_per_floor_area = 12_000.0  // J/K per m²
const door_loss_per_width = 30.0          // W/K per m
const wall_loss_per_floor_area = 15.0     // W/K per m²
const convection = 15.0                   // W/K per m²
const radiation = 0.85 * 5.67e-8          // An emissivity, times the Stefan-Boltzmann constant.

pub type Chamber {
  pub readonly temperature: F64,
  pub is_door_open: Bool = false,
  pub top_dial: TopDial,
  // An oven with no floor burner has to bake just as it did before there were dials, until a step
  // finds its top dial turned. Until then this is the dial's setting, and the air can't go above
  // it.
  fixed_setting: TopDial?,
  room: F64,
  spare_watts: F64,
  capacity: F64,
  door_loss: F64,
  wall_loss: F64,
  // The heat that has been given out in this step. The temperature only changes when the step
  // finishes, so it doesn't matter who is served first.
  given: F64 = 0.0,
}
  claim if @fixed_setting is some(setting) { not (@temperature > F64(setting)) }

pub spec fn Chamber.is_capped_at(self, setting: Int) -> Bool {
  @fixed_setting is some(fixed) and fixed == setting
}

pub spec fn Chamber.differs_only_in_door(self, earlier: Chamber) -> Bool {
  identical(self, Chamber { ..earlier, is_door_open: @is_door_open })
}

pub spec fn Chamber.differs_only_in_dial(self, earlier: Chamber) -> Bool {
  identical(self, Chamber { ..earlier, top_dial: @top_dial })
}

pub fn Chamber.new(layout: Layout) -> Chamber {
  bounds = layout.floor.bounds()
  Chamber {
    temperature: F64(layout.thermostat),
    top_dial: layout.thermostat,
    fixed_setting: if layout.floor_watts == 0 { layout.thermostat } else { none },
    room: F64(layout.room_temperature),
    spare_watts: F64(layout.spare_watts),
    capacity: capacity_per_floor_area * F64(bounds.width * bounds.depth) / 1e6,
    door_loss: door_loss_per_width * F64(layout.door_width) / 1e3,
    wall_loss: wall_loss_per_floor_area * F64(bounds.width * bounds.depth) / 1e6,
  }
}

// Returns the temperature of all that a surface sees above it, with the fires and the draft.
pub fn Chamber.temperature_above(self, exposure: Exposure) -> F64 {
  heat = @temperature_with_glow(exposure)
  heat + (@room - heat) * @draft(exposure)
}

// Heats `area` of a surface for one step, and returns the joules that each square meter gained.
pub fn Chamber.heat(edit self, exposure: Exposure, surface: F64, area: F64) -> F64 {
  draft = @draft(exposure)
  gained = (1.0 - draft) * transfer(from: @temperature_with_glow(exposure), to: surface)
  @given += gained * area
  gained - draft * transfer(from: surface, to: @room)
}

pub fn Chamber.finish_step(edit self) {
  if @fixed_setting != @top_dial { @fixed_setting = none }

  // The spare watts are what's left once the burner has made up for the walls.
  burner_full = @temperature_after(@spare_watts)
  burner_off = @temperature_after(-@wall_loss * (@temperature - @room))

  // The burner brings the air as near to the dial as it can.
  dial = F64(@top_dial)
  nearest = if @fixed_setting is none { max(dial, burner_off) } else { dial }
  @temperature = min(burner_full, nearest)
  @given = 0.0
}

// Returns where this step would leave the air, if the burner and the walls came to so many watts.
fn Chamber.temperature_after(self, watts: F64) -> F64 {
  lost = if @is_door_open { @door_loss * (@temperature - @room) } else { 0.0 }
  @temperature + ((watts - lost) * step_seconds - @given) / @capacity
}

fn Chamber.temperature_with_glow(self, exposure: Exposure) -> F64 {
  @temperature + exposure.glow * max(@temperature - @room, 0.0)
}

fn Chamber.draft(self, exposure: Exposure) -> F64 {
  if @is_door_open { exposure.draft } else { 0.0 }
}

// Returns the joules that cross a square meter of air in one step.
fn transfer(from: F64, to: F64) -> F64 {
  (radiation * (radiance(from) - radiance(to)) + convection * (from - to)) * step_seconds
}

fn radiance(celsius: F64) -> F64 {
  kelvin = celsius + 273.15
  (kelvin * kelvin) * (kelvin * kelvin)
}
