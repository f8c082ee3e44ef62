// Rules that span several calls of an oven. Each is a function that makes those calls, and claims
// that the rule held. They're only here to be proved, and nothing calls them.

part of oven

// A pizza that's taken out can always go straight back. That leaves just the same oven, but for
// forgetting any that was out before.
pub fn putting_back_undoes_taking_out(oven: Oven, id: PizzaId) -> ProofOnly<Bool> {
  require oven.chamber.is_door_open and oven.pizzas.any(pizza => pizza.id == id)

  claim succeeds and result

  var after = copy oven
  _ = after.take_out(id)
  after.put_back(id)
  proof_only(identical(after, Oven { ..oven, last_out: none }))
}

pub type Milliseconds = Int where 0 <= it <= max_milliseconds

spec fn Oven.steps_in(self, milliseconds: Int) -> Int {
  (@leftover_milliseconds + milliseconds) / step_milliseconds
}

// Two calls of `advance` leave just the same oven as one call for their total, so the frame rate
// makes no difference.
pub fn time_may_be_divided(
  oven: Oven,
  first: Milliseconds,
  second: Milliseconds,
) -> ProofOnly<Bool> {
  require first + second <= max_milliseconds

  claim succeeds and result

  var divided = copy oven, whole = copy oven
  divided.advance(first)
  proof baking.steps_add_up(oven.contents(), oven.steps_in(first), divided.steps_in(second))

  divided.advance(second)
  whole.advance(first + second)
  proof_only(identical(divided, whole))
}

// Nor does it matter where a wait is divided if it's too long for one call.
pub fn long_wait_may_be_divided(
  oven: Oven,
  first: Milliseconds,
  second: Milliseconds,
  other_first: Milliseconds,
  other_second: Milliseconds,
) -> ProofOnly<Bool> {
  require first + second == other_first + other_second

  claim succeeds and result

  var one = copy oven, other = copy oven
  one.advance(first)
  other.advance(other_first)
  proof baking.steps_add_up(oven.contents(), oven.steps_in(first), one.steps_in(second))
  proof baking.steps_add_up(
    oven.contents(),
    oven.steps_in(other_first),
    other.steps_in(other_second),
  )

  one.advance(second)
  other.advance(other_second)
  proof_only(identical(one, other))
}
