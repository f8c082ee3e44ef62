// The burner under the stone, with its dial and its meter.

import ./chamber { step_milliseconds, step_seconds }
import ./layout { FloorDial, Layout, Watts }
import ./stone { Stone }

pub type FloorBurner {
  pub dial: FloorDial,
  // With none, the oven has no floor burner.
  watts: Watts,
  // How many steps at full power would give all the heat that it has given. A running total of
  // joules could round up past what the watts allow, but this grows by at most 1 in each step.
  full_steps: F64 = 0.0,
}

pub spec fn FloorBurner.differs_only_in_dial(self, earlier: FloorBurner) -> Bool {
  identical(self, FloorBurner { ..earlier, dial: @dial })
}

pub fn FloorBurner.new(layout: Layout) -> FloorBurner {
  FloorBurner { dial: layout.floor_dial, watts: layout.floor_watts }
}

// Heats the stone for one step.
pub fn FloorBurner.heat(edit self, edit stone: Stone) {
  if @watts == 0 { return }
  @full_steps += stone.heat_cores(F64(@watts) * step_seconds, F64(@dial))
}

// Returns the joules that it has given so far.
pub fn FloorBurner.joules(self) -> F64 { F64(@watts) * @full_steps / F64(1000 / step_milliseconds) }
