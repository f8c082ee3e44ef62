// The burner under the stone, with its dial and its meter.

import ./chamber { step_milliseconds, step_seconds }
import ./layout { FloorDial, Layout, Watts }
import ./rounding { max_fractions, rounding_stays_within }
import ./stone { Stone }

// This is a spec type so that the count can't overflow.
pub spec data StepCount { count: Int }

// The claims about the meter hold for this many steps, which is over three million years. The
// meter adds up a fraction for each step, so that's as far as its rounding is proved.
pub const lifetime_steps = max_fractions

pub type FloorBurner {
  pub dial: FloorDial,
  // With none, the oven has no floor burner.
  pub readonly watts: Watts,
  // How many steps at full power would give all the heat that it has given. A running total of
  // joules could round up past what the watts allow, but this grows by at most 1 in each step.
  full_steps: F64 = 0.0,
  // How many steps the whole oven has baked. Only claims read this, and it isn't built. It's kept
  // here because the claim below bounds the meter by it, and every step calls `heat` once, even in
  // an oven with no floor burner.
  pub readonly steps_baked: ProofOnly<StepCount> = proof_only(StepCount { count: 0 }),
}
  claim @steps_baked.count >= 0
  claim if @steps_baked.count <= lifetime_steps { 0.0 <= @full_steps <= F64(@steps_baked.count) }

pub spec fn FloorBurner.differs_only_in_dial(self, earlier: FloorBurner) -> Bool {
  identical(self, FloorBurner { ..earlier, dial: @dial })
}

pub fn FloorBurner.new(layout: Layout) -> FloorBurner {
  FloorBurner { dial: layout.floor_dial, watts: layout.floor_watts }
}

// Heats the stone for one step.
pub fn FloorBurner.heat(edit self, edit stone: Stone) {
  // It never cools any stone, or heats it past the dial.
  claim stone.is_only_warmed_up_to(F64(@dial), old stone)
  claim if @watts == 0 { identical(stone, old stone) }
  claim @steps_baked.count == old @steps_baked.count + 1
    and @dial == old @dial
    and @watts == old @watts

  offered = F64(@watts) * step_seconds
  taken = if @watts == 0 { 0.0 } else { stone.absorb_into_body(offered, F64(@dial)) }
  proof rounding_stays_within(@full_steps, taken, @steps_baked.count)

  @full_steps += taken
  @steps_baked = proof_only(StepCount { count: @steps_baked.count + 1 })
}

// Returns the joules that it has given so far.
pub fn FloorBurner.joules(self) -> F64 {
  claim if @steps_baked.count <= lifetime_steps {
    0.0 <= result <= F64(@watts) * F64(@steps_baked.count) / 10.0
  }

  F64(@watts) * @full_steps / F64(1000 / step_milliseconds)
}
