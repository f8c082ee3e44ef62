// Simulates a pizza oven with a stone floor, for a game that trains cooks. The game can call each
// `export fn` here. The terms in their claims are defined in proofs/terms.stet, and the rules that
// span several calls are in proofs/laws.stet.

part proofs/terms, proofs/laws

import ./src/baking { Contents, after_steps }
import ./src/chamber { Chamber, step_milliseconds }
import ./src/floor_burner { FloorBurner, lifetime_steps }
import ./src/geometry { Disc, Length, Point, are_apart, is_within }
import ./src/input { Layout, Recipe, RecipeField }
import ./src/layout { BadLayout, FloorDial, TopDial }
import ./src/pizza { Pizza, PizzaId, PizzaReport }
import ./src/placement { Space, is_no_worse, mismatches }
import ./src/stone { Stone }

// The side of each square in a FloorMap, in millimeters.
export const tile_size = stone.tile_size

// The most time that one call of `advance` takes, which is an hour.
export const max_milliseconds = 3_600_000

// Why an action was refused. A refused action changes nothing. A fire is named by its position in
// the layout's list.
pub type Refusal =
  | door_closed
  | no_such_pizza
  | off_floor
  | hits_fire(Size)
  | hits_pizza(PizzaId)
  | bad_recipe(RecipeField)
  | bad_milliseconds
  | bad_top_dial
  | bad_floor_dial

// The stone's surface, as square tiles that cover the floor's bounding rectangle.
pub data FloorMap {
  columns: Size,
  rows: Size,
  // In degrees Celsius, row by row from the door to the back, and from left to right in each row.
  temperatures: List<F64>,
}

pub type Oven {
  layout: layout.Layout,
  chamber: Chamber,
  stone: Stone,
  floor_burner: FloorBurner,
  // In the order that they were first loaded.
  pizzas: List<Pizza> = [],
  // The pizza that was taken out last, just as it came out, unless it has been put back.
  last_out: Pizza? = none,
  next_id: PizzaId = 1,
  // Time that has passed, but doesn't yet add up to a step.
  leftover_milliseconds: Int where 0 <= it < step_milliseconds = 0,
}
  // Pizzas never overlap each other, a fire or a wall.
  claim every i in 0..@pizzas.size {
    every j in 0..@pizzas.size { i == j or are_apart(@pizzas[i].place, @pizzas[j].place) }
  }
  claim every pizza in @pizzas { is_clear(pizza.place, @layout) }
  claim every pizza in @pizzas { pizza.place.diameter == pizza.recipe.diameter }
  claim @stone.covers(@layout.floor)
  claim @floor_burner.watts == @layout.floor_watts

  // Each wedge is heated where it lies now, whatever turns and moves brought it there.
  claim every pizza in @pizzas { pizza.is_heated_where_it_lies(@stone.columns) }

  // An id names one pizza, and is never used again.
  claim every i in 0..@pizzas.size {
    every j in 0..i { @pizzas[j].id < @pizzas[i].id }
  }
  claim every pizza in @pizzas { pizza.id < @next_id }

  // The pizza that's out isn't also in, and only another pizza can keep it from its place.
  claim if @last_out is some(out) {
    out.id < @next_id and every pizza in @pizzas { pizza.id != out.id }
  }
  claim if @last_out is some(out) {
    is_clear(out.place, @layout)
      and out.place.diameter == out.recipe.diameter
      and out.is_heated_where_it_lies(@stone.columns)
  }

// Returns an empty oven that has soaked at its top dial, with its door closed. The stone is hotter
// near a fire, but the floor burner only adds heat as time passes. A value that's out of range is
// reported before any other reason.
export fn Oven.new(layout: Layout) -> Oven fails BadLayout {
  claim succeeds == (layout.is_in_range() and layout.fits_together())
  claim if fails problem {
    if problem is :out_of_range(field) {
      layout.is_first_wrong_in(field)
    } else {
      layout.is_in_range()
    }
  }

  claim if succeeds {
    layout.is_kept_in(result.layout)
      and result.pizzas.is_empty()
      and result.last_out is none
      and not result.chamber.is_door_open
      and result.leftover_milliseconds == 0
      and result.steps_baked() == 0
      and result.top_dial() == layout.thermostat
      and result.floor_dial() == layout.floor_dial
      and result.has_capped_air() == (layout.floor_watts == 0)
  }

  checked = layout.checked() catch field { fail :out_of_range(field) }
  if checked.problem() is some(problem) { fail problem }
  chamber = Chamber.new(checked)
  Oven {
    layout: checked,
    stone: Stone.new(checked, chamber),
    chamber,
    floor_burner: FloorBurner.new(checked),
  }
}

export fn Oven.open_door(edit self) {
  // Browning never reverses.
  claim @carries_on_from(old self)

  claim @chamber.is_door_open and @differs_only_in_door(old self)

  @chamber.is_door_open = true
}

export fn Oven.close_door(edit self) {
  // Browning never reverses.
  claim @carries_on_from(old self)

  claim not @chamber.is_door_open and @differs_only_in_door(old self)

  @chamber.is_door_open = false
}

// Sets the top dial to 100 to 600 degrees Celsius, and refuses any other number. The door may be
// open or shut. Heat only follows as time passes.
export fn Oven.set_top_dial(edit self, degrees: Int) fails Refusal {
  // Browning never reverses.
  claim @carries_on_from(old self)

  claim succeeds == (100 <= degrees <= 600)
  claim if fails refusal { refusal is :bad_top_dial and identical(self, old self) }
  claim if succeeds { @top_dial() == degrees }

  // No temperature and no pizza changes, and nor does anything else.
  claim identical(self, Oven { ..old self, chamber: @chamber })
    and @chamber.differs_only_in_dial(old @chamber)

  @chamber.top_dial = TopDial.of(degrees) else fail :bad_top_dial
}

// Sets the floor dial to 0 to 600 degrees Celsius, and refuses any other number. The door may be
// open or shut. Heat only follows as time passes, and only if there's a floor burner.
export fn Oven.set_floor_dial(edit self, degrees: Int) fails Refusal {
  // Browning never reverses.
  claim @carries_on_from(old self)

  claim succeeds == (0 <= degrees <= 600)
  claim if fails refusal { refusal is :bad_floor_dial and identical(self, old self) }
  claim if succeeds { @floor_dial() == degrees }

  // No temperature and no pizza changes, and nor does anything else.
  claim identical(self, Oven { ..old self, floor_burner: @floor_burner })
    and @floor_burner.differs_only_in_dial(old @floor_burner)

  @floor_burner.dial = FloorDial.of(degrees) else fail :bad_floor_dial
}

// Puts a raw pizza on the stone, at an angle of 0. A bad recipe is reported before any other
// reason.
export fn Oven.load(edit self, recipe: Recipe, center: Point) -> PizzaId fails Refusal {
  // Browning never reverses.
  claim @carries_on_from(old self)

  claim succeeds
    == (recipe.is_in_range()
      and old (@chamber.is_door_open and @has_room(center, recipe.diameter, none)))

  claim if fails { identical(self, old self) }
  claim if fails refusal {
    if recipe.is_in_range() {
      @is_fair(refusal, center, recipe.diameter, none)
    } else {
      refusal is :bad_recipe(field) and recipe.is_first_wrong_in(field)
    }
  }

  claim @differs_only_in_pizzas(old self)

  claim if succeeds {
    @pizzas.last() is some(pizza)
      and pizza.id == result
      and result == old @next_id
      and pizza.place.center() == center
      and pizza.angle == 0
      and pizza.is_raw()
      and recipe.is_kept_in(pizza.recipe)
      and identical(@pizzas[..@pizzas.size - 1], old @pizzas)
  }

  checked = recipe.checked() catch field { fail :bad_recipe(field) }
  if not @chamber.is_door_open { fail :door_closed }
  place = @free_place(center, checked.diameter)

  id = @next_id
  @next_id += 1
  @pizzas.push(Pizza.new(id, checked, place, @stone))
  id
}

// Turns a pizza where it lies. Positive degrees go from the x axis toward the y axis.
export fn Oven.turn(edit self, id: PizzaId, degrees: Int) fails Refusal {
  // Browning never reverses.
  claim @carries_on_from(old self)

  claim succeeds == old (@chamber.is_door_open and @pizzas.any(pizza => pizza.id == id))
  claim if fails { identical(self, old self) }
  claim @has_only_handled(id, old self)

  claim every i, before in old @pizzas {
    if succeeds and before.id == id {
      @pizzas[i].angle == (before.angle + degrees).floor_mod(360)
        and @pizzas[i].place == before.place
    }
  }

  index = @reach(id)
  @pizzas[index].turn(degrees, @stone)
}

// Lifts a pizza to another place, without turning it. Nothing is checked along the way there.
export fn Oven.move(edit self, id: PizzaId, center: Point) fails Refusal {
  // Browning never reverses.
  claim @carries_on_from(old self)

  claim succeeds
    == old (@chamber.is_door_open and any pizza in @pizzas {
      pizza.id == id and @has_room(center, pizza.place.diameter, id)
    })

  claim if fails { identical(self, old self) }
  claim if fails refusal {
    every pizza in @pizzas {
      if pizza.id == id { @is_fair(refusal, center, pizza.place.diameter, id) }
    }
  }

  claim @has_only_handled(id, old self)

  claim every i, before in old @pizzas {
    if succeeds and before.id == id {
      @pizzas[i].place.center() == center and @pizzas[i].angle == before.angle
    }
  }

  index = @reach(id)
  place = @free_place(center, @pizzas[index].place.diameter, moving: id)
  @pizzas[index].move(place, @stone)
}

// Takes a pizza out, and returns how it turned out. It can be put back until another is taken out.
export fn Oven.take_out(edit self, id: PizzaId) -> PizzaReport fails Refusal {
  // Browning never reverses.
  claim @carries_on_from(old self)

  claim succeeds == old (@chamber.is_door_open and @pizzas.any(pizza => pizza.id == id))
  claim if fails { identical(self, old self) }
  claim identical(self, Oven { ..old self, pizzas: @pizzas, last_out: @last_out })

  claim every i, pizza in old @pizzas {
    if succeeds and pizza.id == id {
      pizza.is_described_by(result)
        and identical(@last_out, pizza)
        and identical(@pizzas, (old @pizzas)[..i] + (old @pizzas)[i + 1..])
    }
  }

  pizza = @pizzas.remove(@reach(id))
  report = pizza.report()
  @last_out = pizza
  report
}

// Puts back the pizza that was taken out last, just where it lay and as it came out. A shut door is
// reported first, then any other id, and then a pizza that's now in the way.
export fn Oven.put_back(edit self, id: PizzaId) fails Refusal {
  // Browning never reverses.
  claim @carries_on_from(old self)

  claim succeeds
    == old (@chamber.is_door_open
      and @last_out is some(out)
      and out.id == id
      and every pizza in @pizzas { are_apart(pizza.place, out.place) })

  claim if fails { identical(self, old self) }
  claim if fails refusal {
    if not @chamber.is_door_open {
      refusal is :door_closed
    } else if @last_out is some(out) and out.id == id {
      refusal is :hits_pizza(_) and @is_fair(refusal, out.place.center(), out.place.diameter, none)
    } else {
      refusal is :no_such_pizza
    }
  }

  claim identical(self, Oven { ..old self, pizzas: @pizzas, last_out: @last_out })

  // It's the very one that came out, and the others are untouched.
  claim if succeeds {
    @last_out is none and any i in 0..@pizzas.size {
      identical(old @last_out, @pizzas[i])
        and identical(@pizzas[..i] + @pizzas[i + 1..], old @pizzas)
    }
  }

  if not @chamber.is_door_open { fail :door_closed }
  pizza = @last_out else fail :no_such_pizza
  if pizza.id != id { fail :no_such_pizza }

  // It lay there before, and walls and fires don't move, so only a pizza can be in its way.
  if @pizza_in_way(pizza.place) is some(other) { fail :hits_pizza(other) }

  // An id names one pizza, so each is only compared with itself.
  prove @has_no_darker_past_of(pizza)
  prove every other in @pizzas { @has_no_darker_past_of(other) }

  @pizzas.insert(@pizzas.partition_point(other => other.id < id), pizza)
  @last_out = none
}

// Lets 0 to 3,600,000 milliseconds pass, and refuses any other number. It makes no difference how
// the time is divided among calls, so make a longer wait of several.
export fn Oven.advance(edit self, milliseconds: Int) fails Refusal {
  // Browning never reverses.
  claim @carries_on_from(old self)

  claim succeeds == (0 <= milliseconds <= 3_600_000)
  claim if fails refusal { refusal is :bad_milliseconds and identical(self, old self) }

  spec time = old @leftover_milliseconds + milliseconds

  // No time is lost: it bakes for each whole step, and keeps the rest for the next call.
  claim if succeeds { @leftover_milliseconds == time % step_milliseconds }
  claim if succeeds {
    @steps_baked() == (old self).steps_baked() + time / step_milliseconds
  }

  claim if succeeds {
    identical(after_steps((old self).contents(), time / step_milliseconds), @contents())
  }

  // The pizza that's out neither bakes nor cools, and isn't forgotten.
  claim identical(@last_out, old @last_out)

  // The air stays capped for as long as the top dial is at the layout's thermostat.
  spec stays_capped =
    (old self).has_capped_air() and (old self).top_dial() == old @layout.thermostat

  claim if stays_capped { @has_capped_air() }

  claim @next_id == old @next_id and @chamber.is_door_open == old @chamber.is_door_open
  claim @top_dial() == (old self).top_dial() and @floor_dial() == (old self).floor_dial()
  claim @pizzas.size == old @pizzas.size
  claim every i, before in old @pizzas {
    @pizzas[i].id == before.id
      and @pizzas[i].place == before.place
      and @pizzas[i].angle == before.angle
  }

  if not (0 <= milliseconds <= max_milliseconds) { fail :bad_milliseconds }

  unbaked = @leftover_milliseconds + milliseconds
  steps = unbaked / step_milliseconds
  @leftover_milliseconds = unbaked % step_milliseconds

  for done in 0..steps {
    // What has baked so far depends only on the number of steps.
    invariant identical(after_steps((old self).contents(), done), @contents())

    // Each step counts itself, which is what the meter's claim goes by.
    invariant @steps_baked() == (old self).steps_baked() + done

    baking.step(edit @pizzas, edit @stone, edit @chamber, edit @floor_burner)
  }
}

// Returns how a pizza is doing, or none if it isn't in the oven.
export fn Oven.pizza(self, id: PizzaId) -> PizzaReport? {
  claim (result is not none) == @pizzas.any(pizza => pizza.id == id)
  claim every pizza in @pizzas {
    if pizza.id == id { result is some(report) and pizza.is_described_by(report) }
  }

  @pizzas[try @find(id)].report()
}

// Returns how every pizza in the oven is doing, in the order that they were first loaded.
export fn Oven.all_pizzas(self) -> List<PizzaReport> {
  claim result.size == @pizzas.size
  claim every i, pizza in @pizzas { pizza.is_described_by(result[i]) }

  @pizzas.map(pizza => pizza.report())
}

// Returns the center of the free place whose stone is closest all over to the recipe's ideal
// temperature, or none if the pizza fits nowhere. Ties go to the place that's farthest from the
// floor's middle, which tends to leave room for more. It only fails with bad_recipe.
export fn Oven.best_place(self, recipe: Recipe) -> Point? fails Refusal {
  // A bad recipe is refused, and never answered with a place or with no room.
  claim succeeds == recipe.is_in_range()
  claim if fails refusal {
    refusal is :bad_recipe(field) and recipe.is_first_wrong_in(field)
  }

  claim if succeeds and result is some(center) { @has_room(center, recipe.diameter, none) }
  claim every center: Point {
    if succeeds and @has_room(center, recipe.diameter, none) { result is not none }
  }

  spec costs =
    mismatches(@stone.temperatures(), @stone.columns, recipe.diameter, recipe.ideal_floor)

  // No free place has better stone, or stone that's as good and farther from the middle.
  claim every center: Point {
    if succeeds and @has_room(center, recipe.diameter, none) {
      result is some(chosen)
        and Disc.at(chosen, recipe.diameter) is some(best)
        and Disc.at(center, recipe.diameter) is some(other)
        and is_no_worse(best, other, costs, @stone, @layout.floor)
    }
  }

  checked = recipe.checked() catch field { fail :bad_recipe(field) }
  obstacles = @layout.fires.map(fire => fire.place) + @pizzas.map(pizza => pizza.place)
  space = Space { floor: @layout.floor, obstacles }
  space.best_place(checked.diameter, checked.ideal_floor, @stone)?.center()
}

// Returns the top dial's setting, in degrees Celsius.
export fn Oven.top_dial(self) -> Int { @chamber.top_dial }

// Returns the floor dial's setting, in degrees Celsius.
export fn Oven.floor_dial(self) -> Int { @floor_burner.dial }

// Returns the joules that the floor burner has given the stone since the oven was built. The top
// burner isn't counted, so this is no measure of all the fuel that's used.
export fn Oven.floor_joules(self) -> F64 {
  // It's never more than the watts allow in the time that has passed, at ten steps to a second.
  claim if @steps_baked() <= lifetime_steps {
    0.0 <= result <= F64(@layout.floor_watts) * F64(@steps_baked()) / 10.0
  }

  @floor_burner.joules()
}

// Returns the temperature of the air and the dome, in degrees Celsius. With no floor burner, it's
// capped at the layout's thermostat until a step of baking finds the top dial at another setting.
export fn Oven.air_temperature(self) -> F64 {
  claim identical(result, @chamber.temperature)

  // It's never above its cap.
  claim if @has_capped_air() { not (result > F64(@layout.thermostat)) }

  @chamber.temperature
}

// Returns the temperature of the stone's surface in degrees Celsius, or none off the floor.
export fn Oven.floor_temperature(self, point: Point) -> F64? {
  if @layout.floor.has(point) { @stone.temperature_at(point) } else { none }
}

export fn Oven.floor_map(self) -> FloorMap {
  FloorMap { columns: @stone.columns, rows: @stone.rows, temperatures: @stone.temperatures() }
}

fn Oven.find(self, id: PizzaId) -> Size? { @pizzas.find_where(pizza => pizza.id == id) }

// Returns the position in the list of a pizza that the cook wants to handle.
fn Oven.reach(self, id: PizzaId) -> Size fails Refusal {
  if not @chamber.is_door_open { fail :door_closed }
  @find(id) else fail :no_such_pizza
}

// Returns the disc that a pizza would cover, or fails with what's in its way. One that's `moving`
// isn't in its own way.
fn Oven.free_place(self, center: Point, diameter: Length, moving: PizzaId? = none) -> Disc
    fails Refusal {
  claim succeeds == @has_room(center, diameter, moving)
  claim if succeeds { result == Disc.at(center, diameter) }
  claim if fails refusal { @is_fair(refusal, center, diameter, moving) }

  place = Disc.at(center, diameter) else fail :off_floor
  if not @layout.floor.holds(place) { fail :off_floor }
  if @layout.fires.find_where(fire => fire.place.overlaps(place)) is some(index) {
    fail :hits_fire(index)
  }

  if @pizza_in_way(place, moving) is some(other) { fail :hits_pizza(other) }
  place
}

// Of the pizzas that overlap a place, returns the one that was loaded first.
fn Oven.pizza_in_way(self, place: Disc, moving: PizzaId? = none) -> PizzaId? {
  @pizzas.first_where(pizza => pizza.id != moving and pizza.place.overlaps(place))?.id
}
