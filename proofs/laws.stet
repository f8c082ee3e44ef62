// Rules that span several calls of an oven. Each is a function that makes those calls, and claims
// that the rule held. They're only here to be proved, and nothing calls them.

part of oven

// A pizza that's taken out can always go straight back. That leaves just the same oven, but for
// forgetting any that was out before.
pub fn putting_back_undoes_taking_out(oven: Oven, id: PizzaId) -> ProofOnly<Bool> {
  require oven.chamber.is_door_open and oven.pizzas.any(pizza => pizza.id == id)

  claim succeeds and result

  var after = copy oven
  _ = after.take_out(id)
  after.put_back(id)
  proof_only(identical(after, Oven { ..oven, last_out: none }))
}

pub type Milliseconds = Int where 0 <= it <= max_milliseconds

spec fn Oven.steps_in(self, milliseconds: Int) -> Int {
  (@leftover_milliseconds + milliseconds) / step_milliseconds
}

// A wait leaves just the same oven wherever it's divided, even if it's too long for one call, so
// the frame rate makes no difference. If `other_second` is 0, the other oven makes only one call,
// so dividing a wait is also the same as not dividing it.
pub fn time_may_be_divided(
  oven: Oven,
  first: Milliseconds,
  second: Milliseconds,
  other_first: Milliseconds,
  other_second: Milliseconds,
) -> ProofOnly<Bool> {
  require first + second == other_first + other_second

  claim succeeds and result

  var one = copy oven, other = copy oven
  one.advance(first)
  other.advance(other_first)
  proof baking.steps_add_up(oven.contents(), oven.steps_in(first), one.steps_in(second))
  proof baking.steps_add_up(
    oven.contents(),
    oven.steps_in(other_first),
    other.steps_in(other_second),
  )

  one.advance(second)
  if other_second > 0 { other.advance(other_second) }
  proof_only(identical(one, other))
}
