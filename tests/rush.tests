// Plays generated rushes, in any oven and with any recipes that the types allow, and checks what
// must hold of the heat.

import ../oven { Oven }
import ../src/energy { body_temperatures, joules_by_part }
import ../src/input { Circle, Fire, Layout, Limits, Rectangle }
import ../src/layout { FloorDial, Percent, RoomTemperature, StoneThickness, TopDial, Watts }
import ../src/pizza { PizzaReport }
import ../src/recipe { Recipe, Topping }
import ../src/samples { at, eight_wedges, is_near }
import ./helpers { Door, opened, wait }
import ./twins { Twins }

// Floors are small here so that many rushes can be tried. hosts/c/test_oven.c runs the largest.
type Side = Int where 200 <= it <= 400
type Diameter = Int where 100 <= it <= 200
type Id = Int where 1 <= it <= 3
type Milliseconds = Int where 0 <= it <= 20_000

data Build {
  is_round: Bool,
  width: Side,
  depth: Side,
  stone_thickness: StoneThickness,
  extra_heat: Percent,
  thermostat: TopDial,
  spare_watts: Watts,
  room_temperature: RoomTemperature,
  floor_watts: Watts,
  floor_dial: FloorDial,
}

type Action =
  | load(Recipe, Diameter)
  | turn(Id, Int)
  | move(Id, u8, u8)
  | take_out(Id)
  | put_back(Id)
  | wait(Milliseconds, Door)
  | set_top_dial(TopDial)
  | set_floor_dial(FloorDial)

fn without_top_dial(actions: [Action]) -> List<Action> {
  actions.filter(action => action is not :set_top_dial(_))
}

// The door is as wide as it can be, and the fire is set into the back wall.
fn Build.layout(self) -> Layout {
  depth = if @is_round { @width } else { @depth }
  place = Circle { x: @width / 2, y: depth - 1, diameter: 100 }
  Layout {
    floor: if @is_round {
      :round(@width)
    } else {
      :rectangular(Rectangle { width: @width, depth })
    },
    stone_thickness: @stone_thickness,
    door_width: @width,
    fires: [Fire { place, extra_heat: @extra_heat, reach: 400 }],
    thermostat: @thermostat,
    spare_watts: @spare_watts,
    room_temperature: @room_temperature,
    floor_watts: @floor_watts,
    floor_dial: @floor_dial,
  }
}

fn Build.oven(self) -> Oven { opened(@layout()) }

// Recipes are generated in the type that has their ranges. This returns one as a game passes it in.
fn recipe_input(checked: Recipe) -> input.Recipe {
  input.Recipe {
    diameter: checked.diameter,
    thickness: checked.thickness,
    toppings: checked.toppings.map(topping => input.Topping {
      grams: topping.grams,
      moisture: topping.moisture,
    }),
    start_temperature: checked.start_temperature,
    ideal_floor: checked.ideal_floor,
    base: Limits { least: checked.base.least, most: checked.base.most },
    top: Limits { least: checked.top.least, most: checked.top.most },
  }
}

// A refused action is part of any rush.
fn act(edit oven: Oven, action: Action, frame_milliseconds: Int? = none) {
  match action {
    :load(base, diameter) => {
      recipe = recipe_input(Recipe { ..base, diameter })
      if oven.best_place(recipe) is some(center) { expect oven.load(recipe, center) succeeds }
    }
    :turn(id, degrees) => oven.turn(id, degrees) catch _ {}
    :move(id, x, y) => oven.move(id, at(50 + Int(x), 50 + Int(y))) catch _ {}
    :take_out(id) => { _ = oven.take_out(id) } catch _ {}
    :put_back(id) => oven.put_back(id) catch _ {}
    :wait(milliseconds, door) => wait(edit oven, milliseconds, door, frame_milliseconds)
    :set_top_dial(degrees) => expect oven.set_top_dial(degrees) succeeds
    :set_floor_dial(degrees) => expect oven.set_floor_dial(degrees) succeeds
  }
}

test "the frame rate makes no difference" (build: Build, actions: List<Action>, frame: u8) {
  var smooth = build.oven(), jerky = build.oven()
  for action in actions {
    act(edit smooth, action, frame_milliseconds: Int(frame) + 1)
    act(edit jerky, action)
  }

  expect_alike(smooth, jerky)
}

fn expect_alike(one: Oven, other: Oven) {
  expect one.all_pizzas() == other.all_pizzas() and one.floor_map() == other.floor_map()
  expect one.air_temperature() == other.air_temperature()
  expect one.floor_joules() == other.floor_joules()
}

// Generated actions seldom load enough pizzas for one to be in another's way.
fn Build.crowded_oven(self) -> Oven {
  var oven = @oven()
  for _ in 0..3 { act(edit oven, :load(eight_wedges().checked(), 100)) }

  oven
}

test "taking pizzas out and putting them straight back changes no bake" (
  build: Build,
  actions: List<Action>,
) {
  var calm = build.crowded_oven(), anxious = build.crowded_oven()
  for action in actions {
    // Each peek forgets the pizza that was out, so only the calm cook could put that back.
    if action is :put_back(_) { continue }
    for pizza in anxious.all_pizzas() {
      _ = anxious.take_out(pizza.id)
      anxious.put_back(pizza.id)
    }

    act(edit calm, action)
    act(edit anxious, action)
    expect_alike(calm, anxious)
  }
}

test "the last pizza out can go back as it was, after any action that leaves its place free" (
  build: Build,
  first_out: Id,
  actions: List<Action>,
) {
  var oven = build.crowded_oven(), last_out: PizzaReport? = none
  for action in [Action.take_out(first_out)][..] + actions {
    if action is :take_out(id) and oven.pizza(id) is some(pizza) { last_out = pizza }
    act(edit oven, action)
    if action is :put_back(id) and last_out?.id == id and oven.pizza(id) is not none {
      last_out = none
    }

    for id in 0..=oven.next_id {
      var trial = copy oven
      others = oven.all_pizzas()
      if not (last_out is some(pizza) and pizza.id == id) {
        expect trial.put_back(id) fails :no_such_pizza
        continue
      }

      pizza = last_out else panic("it has this id")
      if others.first_where(other => other.place.overlaps(pizza.place)) is some(obstacle) {
        expect trial.put_back(id) fails :hits_pizza(named) and named == obstacle.id
      } else {
        trial.put_back(id)
        expect trial.all_pizzas() == (others + [pizza]).sorted_by(each => each.id)
      }
    }
  }
}

test "nothing gets colder than ice or hotter than the fire, and no topping gets wetter" (
  build: Build,
  actions: List<Action>,
) {
  var oven = Build { ..build, floor_watts: 0 }.oven()
  hottest =
    F64(build.thermostat + (build.thermostat - build.room_temperature) * build.extra_heat / 100 + 1)
  for action in without_top_dial(actions) {
    earlier = oven.all_pizzas()
    act(edit oven, action)
    expect 0.0 <= oven.air_temperature() <= F64(build.thermostat)
    expect oven.floor_map().temperatures.all(temperature => 0.0 <= temperature <= hottest)

    for before in earlier {
      after = oven.pizza(before.id) else continue
      for index, wedge in after.wedges {
        expect 0.0 <= wedge.topping_water <= before.wedges[index].topping_water
      }
    }
  }
}

test "whatever the dials do, nothing gets colder than ice or hotter than the hottest fire" (
  build: Build,
  actions: List<Action>,
) {
  var oven = build.oven()
  for action in actions {
    act(edit oven, action)
    expect 0.0 <= oven.air_temperature() <= 1200.0
    expect oven.floor_map().temperatures.all(temperature => 0.0 <= temperature <= 1200.0)
  }
}

fn joules_in(oven: Oven) -> List<F64> {
  joules_by_part(oven.layout, oven.chamber, oven.stone, oven.pizzas)
}

test "with both burners off and the door closed, the oven loses just what its pizzas gain" (
  build: Build,
  actions: List<Action>,
) {
  var oven = Build { ..build, spare_watts: 0, floor_watts: 0 }.oven()
  for action in without_top_dial(actions) {
    act(edit oven, action)
    before = joules_in(oven)
    act(edit oven, :wait(2000, :shut))

    var gained = 0.0, held = 0.0
    for index, joules in joules_in(oven) {
      gained += joules - before[index]
      held += joules.abs()
    }

    // A topping may weigh tons, so the rounding grows with the heat that's held.
    expect is_near(gained, 0.0, 1e-6 + held * 1e-13)
  }
}

// Each step is compared with the same step in a copy whose floor dial is at 0.
test "the meter shows what the floor burner adds, which is within its watts and its dial" (
  build: Build,
  actions: List<Action>,
) {
  var oven = build.oven(), milliseconds = 0
  for action in actions {
    act(edit oven, action)
    if action is :wait(waited, _) { milliseconds += waited }

    var unheated = copy oven
    unheated.set_floor_dial(0)
    unheated.advance(100)
    oven.advance(100)
    milliseconds += 100

    without = joules_in(unheated)
    var added = 0.0
    for index, joules in joules_in(oven) { added += joules - without[index] }
    metered = oven.floor_joules() - unheated.floor_joules()
    expect is_near(metered, added, 1e-6 + oven.floor_joules() * 1e-12)
    expect oven.floor_joules() <= F64(build.floor_watts) * F64(milliseconds / 100) / 10.0

    unheated_bodies = body_temperatures(unheated.stone)
    for index, body in body_temperatures(oven.stone) {
      expect unheated_bodies[index] <= body <= max(unheated_bodies[index], F64(oven.floor_dial()))
    }

    expect oven.floor_map() == unheated.floor_map() and oven.all_pizzas() == unheated.all_pizzas()
    expect oven.air_temperature() == unheated.air_temperature()
  }
}

// Returns where one more step would leave the air.
fn air_after_step(oven: Oven, door: Door) -> F64 {
  var trial = copy oven
  wait(edit trial, 100, door)
  trial.air_temperature()
}

// The oven's next step leaves the air at `usual`, and at `airier` with so many more millimeters of
// open door.
fn expect_only_door_loss(oven: Oven, millimeters: Int, usual: F64, airier: F64) {
  above_room = oven.air_temperature() - F64(oven.layout.room_temperature)
  if above_room > 0.0 { expect airier <= usual }

  // In a step, each millimeter takes 0.003 J/K. The air holds 0.012 J/K for each mm² of floor.
  bounds = oven.layout.floor.bounds()
  loss = above_room * 0.003 * F64(millimeters) / (0.012 * F64(bounds.width * bounds.depth))

  // The top burner may make some of that up, unless it's already doing all that it can.
  expect (usual - airier).abs() <= loss.abs() + 1e-9
  if max(usual, airier) < F64(oven.top_dial()) { expect is_near(usual - airier, loss, 1e-9) }
}

test "whatever is in the oven, an open door costs the air its own loss, and never warms it" (
  build: Build,
  actions: List<Action>,
) {
  var oven = build.crowded_oven()
  for action in [Action.wait(0, :shut)][..] + actions {
    act(edit oven, action)
    (shut, open) = (air_after_step(oven, :shut), air_after_step(oven, :open))
    expect_only_door_loss(oven, build.width, usual: shut, airier: open)
  }
}

type NarrowDoor = Int where 100 <= it < 200

test "whatever is in the oven, a wider door costs the air its extra loss, and never warms it" (
  build: Build,
  door_width: NarrowDoor,
  actions: List<Action>,
) {
  var wide = build.oven(), narrow = opened(Layout { ..build.layout(), door_width })
  for action in List.filled(3, Action.load(eight_wedges().checked(), 100)) + actions {
    // The doors are shut as time passes, so that the step that's tried starts from the same heat.
    shut = if action is :wait(milliseconds, _) { Action.wait(milliseconds, :shut) } else { action }
    act(edit wide, shut)
    act(edit narrow, shut)
    expect_alike(wide, narrow)

    (usual, airier) = (air_after_step(narrow, :open), air_after_step(wide, :open))
    expect_only_door_loss(wide, build.width - door_width, usual, airier)
  }
}

// Time passes as it would in a game at about 60 frames a second.
fn Twins.act(edit self, action: Action) {
  match action {
    :load(base, diameter) => _ = @load(recipe_input(Recipe { ..base, diameter }))
    :turn(_, _) | :move(_, _, _) | :take_out(_) | :put_back(_) => {
      act(edit @oven, action)
      @expect_to_match()
    }
    :wait(milliseconds, door) => @wait(milliseconds, door, frame_milliseconds: 16)
    :set_top_dial(degrees) => @set_dials(top: degrees)
    :set_floor_dial(degrees) => @set_dials(floor: degrees)
  }
}

test "the heat agrees with a plain version" (build: Build, actions: List<Action>) {
  var twins = Twins.new(build.layout())
  for action in actions { twins.act(action) }
}

// Generated rushes are mostly too short to boil a topping dry, or to turn one pizza twice.
test "the heat agrees with a plain version through a whole rush" {
  build = Build {
    is_round: each(false, true),
    width: 390,
    depth: 330,
    stone_thickness: each(12, 45),
    extra_heat: 25,
    thermostat: 380,
    spare_watts: 900,
    room_temperature: 25,
    floor_watts: each(0, 700),
    floor_dial: 410,
  }

  toppings = [(0, 0), (2, 30), (6, 65), (9, 90), (14, 50)].map(((grams, moisture)) => Topping {
    grams,
    moisture,
  })

  uneven = Recipe { ..eight_wedges().checked(), toppings, thickness: 2, start_temperature: 5 }
  handling: List<Action> = [
    :load(uneven, 141),
    :load(eight_wedges().checked(), 110),
    :turn(1, 100),
    :turn(1, 33),
    :take_out(2),
    :move(1, 120, 45),
    :load(uneven, 100),
    :turn(3, -70),
    :take_out(1),
    :put_back(1),
  ]

  actions = handling.flat_map(action => [action, :wait(3_030, :open), :wait(14_020, :shut)])
  var twins = Twins.new(build.layout())
  for action in actions { twins.act(action) }

  [first, third] = twins.oven.all_pizzas() else panic("two are left")
  expect first.place.center() == at(170, 95) and (first.angle, third.angle) == (133, 290)
  expect first.wedges[1].topping_water == 0.0 and first.wedges[4].topping_water > 0.0
  expect first.wedges.all(wedge => wedge.base > 5.0 and wedge.top > 1.0)
}
