// The terms that the claims in oven.stet use. None of this is built, and it's kept apart from the
// code that it checks, so that one slip can't change both.

part of oven

// Browning never reverses, in the oven or out of it. The layout stays the same, and the next id
// never goes back.
//
// Each export that edits an oven claims this, and test/header.sh fails if one doesn't. A `claim
// every method` would be shorter, but oven.h lists one as not proved even when it is.
spec fn Oven.carries_on_from(self, earlier: Oven) -> Bool {
  identical(@layout, earlier.layout)
    and @next_id >= earlier.next_id
    and every after in @pizzas { earlier.has_no_darker_past_of(after) }
    and if @last_out is some(after) { earlier.has_no_darker_past_of(after) }
}

// If it has that pizza, whether in or out, no face of it is darker than in `after`.
spec fn Oven.has_no_darker_past_of(self, after: Pizza) -> Bool {
  every before in @pizzas {
    if after.id == before.id { after.is_no_paler_than(before) }
  } and if @last_out is some(before) and after.id == before.id { after.is_no_paler_than(before) }
}

// The disc is on the floor, and in no fire.
spec fn is_clear(place: Disc, layout: layout.Layout) -> Bool {
  is_within(place, layout.floor) and every fire in layout.fires { are_apart(fire.place, place) }
}

// A pizza could go there, if the one that's `moving` were lifted.
spec fn Oven.has_room(self, center: Point, diameter: Length, moving: PizzaId?) -> Bool {
  place = Disc.at(center, diameter) else return false
  is_clear(place, @layout)
    and every pizza in @pizzas { pizza.id == moving or are_apart(pizza.place, place) }
}

// What the refusal says is true of putting a new pizza at that place, or the one that's `moving`.
spec fn Oven.is_fair(
  self,
  refusal: Refusal,
  center: Point,
  diameter: Length,
  moving: PizzaId?,
) -> Bool {
  place = Disc.at(center, diameter)
  match refusal {
    :door_closed => not @chamber.is_door_open
    :no_such_pizza | :bad_recipe(_) | :bad_milliseconds | :bad_top_dial | :bad_floor_dial => false
    :off_floor => not (place is some(disc) and is_within(disc, @layout.floor))
    :hits_fire(index) => place is some(disc)
      and @layout.fires.get(index) is some(fire)
      and not are_apart(fire.place, disc)
    :hits_pizza(id) => place is some(disc)
      and id != moving
      and any pizza in @pizzas { pizza.id == id and not are_apart(pizza.place, disc) }
  }
}

// The stone, the air, the door, the dials, the meter and the time are all as they were.
spec fn Oven.differs_only_in_pizzas(self, earlier: Oven) -> Bool {
  identical(self, Oven { ..earlier, pizzas: @pizzas, next_id: @next_id })
}

// Nothing but the door has changed.
spec fn Oven.differs_only_in_door(self, earlier: Oven) -> Bool {
  identical(self, Oven { ..earlier, chamber: @chamber })
    and @chamber.differs_only_in_door(earlier.chamber)
}

// The pizza with this id has its whole history, and the other pizzas and the stone are untouched.
spec fn Oven.has_only_handled(self, id: PizzaId, earlier: Oven) -> Bool {
  identical(self, Oven { ..earlier, pizzas: @pizzas })
    and @pizzas.size == earlier.pizzas.size
    and every i, before in earlier.pizzas {
      if before.id == id {
        @pizzas[i].has_history_of(before)
      } else {
        identical(@pizzas[i], before)
      }
    }
}

spec fn Oven.contents(self) -> Contents? {
  Contents { pizzas: @pizzas, stone: @stone, chamber: @chamber, floor_burner: @floor_burner }
}

// An oven with no floor burner starts like this, and stays so until a step of baking finds its top
// dial at another setting. `new` and `advance` claim that, and the other exports claim not to
// change the cap.
spec fn Oven.has_capped_air(self) -> Bool { @chamber.is_capped_at(@layout.thermostat) }

// The floor burner keeps the oven's only count of steps, since its own claims need one.
spec fn Oven.steps_baked(self) -> Int { @floor_burner.steps_baked.count }
