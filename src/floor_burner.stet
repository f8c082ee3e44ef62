// The burner under the stone, with its dial and its meter.

import ./chamber { step_milliseconds, step_seconds }
import ./layout { FloorDial, Layout, Watts }
import ./stone { Stone, rounding_stays_within }

// How many steps of baking there have been. This is only kept for claims.
pub spec data Age { steps: Int }

// The claims about the meter hold for this many steps, which is over three million years.
pub const lifetime_steps = 1 << 50

pub type FloorBurner {
  pub dial: FloorDial,
  // With none, the oven has no floor burner.
  pub readonly watts: Watts,
  // How many steps at full power would give all the heat that it has given. A running total of
  // joules could round up past what the watts allow, but this grows by at most 1 in each step.
  full_steps: F64 = 0.0,
  pub readonly age: ProofOnly<Age> = proof_only(Age { steps: 0 }),
}
  claim @age.steps >= 0
  claim if @age.steps <= lifetime_steps { 0.0 <= @full_steps <= F64(@age.steps) }

pub spec fn FloorBurner.differs_only_in_dial(self, earlier: FloorBurner) -> Bool {
  identical(self, FloorBurner { ..earlier, dial: @dial })
}

pub fn FloorBurner.new(layout: Layout) -> FloorBurner {
  FloorBurner { dial: layout.floor_dial, watts: layout.floor_watts }
}

// Heats the stone for one step.
pub fn FloorBurner.heat(edit self, edit stone: Stone) {
  // It never cools any stone, or heats it past the dial.
  claim stone.is_only_warmed_up_to(F64(@dial), old stone)
  claim if @watts == 0 { identical(stone, old stone) }
  claim @age.steps == old @age.steps + 1 and @dial == old @dial and @watts == old @watts

  offered = F64(@watts) * step_seconds
  taken = if @watts == 0 { 0.0 } else { stone.absorb_into_body(offered, F64(@dial)) }
  proof rounding_stays_within(@full_steps, taken, @age.steps)

  (@full_steps, @age) = (@full_steps + taken, proof_only(Age { steps: @age.steps + 1 }))
}

// Returns the joules that it has given so far.
pub fn FloorBurner.joules(self) -> F64 {
  claim if @age.steps <= lifetime_steps { 0.0 <= result <= F64(@watts) * F64(@age.steps) / 10.0 }

  F64(@watts) * @full_steps / F64(1000 / step_milliseconds)
}
