import ./baking
import ./energy { joules_by_part }
import ./floor_burner { FloorBurner }
import ./geometry { Rectangle }
import ./layout { Fire, Layout }
import ./recipe { Topping }
import ./samples { dome, eight_wedges, is_near, small_deck }

// An oven with one pizza in it.
data Bake { pizzas: List<Pizza>, stone: Stone, chamber: Chamber, floor_burner: FloorBurner }

fn Bake.new(layout: Layout, recipe: Recipe, place: Disc) -> Bake {
  chamber = Chamber.new(layout)
  stone = Stone.new(layout, chamber)
  pizza = Pizza.new(1, recipe, place, stone)
  Bake { pizzas: [pizza], stone, chamber, floor_burner: FloorBurner.new(layout) }
}

fn Bake.step(edit self) {
  baking.step(edit @pizzas, edit @stone, edit @chamber, edit @floor_burner)
}

fn Bake.wedges(self) -> [Wedge] { @pizzas[0].wedges }

fn Bake.joules(self, layout: Layout) -> F64 {
  joules_by_part(layout, @chamber, @stone, @pizzas).sum()
}

test "with the burner off and the door closed, no heat is made or lost" {
  layout = Layout { ..each(small_deck().checked(), dome().checked()), spare_watts: 0 }
  var bake = Bake.new(layout, eight_wedges().checked(), Disc { x: 403, y: 451, diameter: 300 })
  before = bake.joules(layout)
  for _ in 0..2000 { bake.step() }

  expect bake.wedges().all(wedge => wedge.top > 10.0)
  expect is_near(bake.joules(layout), before, 0.01)
}

test "the thinnest bare pizza heats up steadily beside the hottest fire" {
  fire = Fire { place: Disc { x: 150, y: 50, diameter: 100 }, extra_heat: 100, reach: 5000 }
  layout = Layout {
    floor: :rectangular(Rectangle { width: 200, depth: 100 }),
    stone_thickness: 10,
    door_width: 100,
    fires: [fire],
    thermostat: 600,
    spare_watts: Int.max_value(),
    room_temperature: 0,
    floor_watts: 0,
    floor_dial: 0,
  }

  toppings = [Topping { grams: 0, moisture: 0 }]
  recipe = Recipe { ..eight_wedges().checked(), diameter: 100, thickness: 1, toppings }
  var bake = Bake.new(layout, recipe, Disc { x: 50, y: 50, diameter: 100 })
  for _ in 0..3000 {
    earlier = bake.wedges()[0].topping.temperature
    bake.step()
    expect earlier - 0.01 < bake.wedges()[0].topping.temperature <= 1200.0
  }

  expect bake.wedges()[0].top == 100.0 and bake.wedges()[0].base == 100.0
}
