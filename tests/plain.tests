// A slow, plain version of the heat, for the tests to compare the oven with. It shares no code and
// no constant with src/, so a change to the physics has to be made in both. It keeps no footprints,
// and has every flow in watts.

import math { pi, tau }
import ../oven { Oven }
import ../src/input { Layout, Recipe }
import ../src/pizza { PizzaReport }
import ../src/samples { at, is_near }

const rounding = 1e-6
const seconds = 0.1
const tile_area = 0.02 * 0.02

data Cell { surface: F64, body: F64, glow: F64, draft: F64 }

// A crust or a topping. Its kilograms are for a square meter.
data Food { temperature: F64, water: F64, solids: F64, browning: F64 = 0.0 }
data Slice { crust: Food, topping: Food }

pub type PlainOven {
  layout: Layout,
  width: Int,
  depth: Int,
  columns: Int,
  cells: List<Cell>,
  air: F64,
  pub top_dial: Int,
  pub floor_dial: Int,
  floor_joules: F64 = 0.0,
  is_air_capped: Bool,
  // Every pizza that was ever loaded. One that's out is left as it is, until it's reported again.
  pizzas: Map<Int, List<Slice>> = Map(),
  milliseconds: Int = 0,
}

pub fn PlainOven.new(layout: Layout) -> PlainOven {
  (width, depth) = match layout.floor {
    :rectangular(sides) => (sides.width, sides.depth)
    :round(across) => (across, across)
  }

  (columns, rows) = ((width + 19) / 20, (depth + 19) / 20)
  (air, room, door) = (F64(layout.thermostat), F64(layout.room_temperature), F64(layout.door_width))
  cells = List.filled_by(columns * rows, index => {
    (x, y) = (F64(index % columns * 20 + 10), F64(index / columns * 20 + 10))
    var glow = 0.0
    for fire in layout.fires {
      gap = (x - F64(fire.place.x)).hypot(y - F64(fire.place.y)) - F64(fire.place.diameter) / 2.0
      glow = max(glow, F64(fire.extra_heat) / 100.0 * falloff(gap / F64(fire.reach)))
    }

    nearest_in_doorway = x.clamp((F64(width) - door) / 2.0, (F64(width) + door) / 2.0)
    soaked = air + glow * (air - room)
    draft = falloff((x - nearest_in_doorway).hypot(y) / door) / 2.0
    Cell { surface: soaked, body: soaked, glow, draft }
  })

  PlainOven {
    layout,
    width,
    depth,
    columns,
    cells,
    air,
    top_dial: layout.thermostat,
    floor_dial: layout.floor_dial,
    is_air_capped: layout.floor_watts == 0,
  }
}

pub fn PlainOven.load(edit self, id: Int, recipe: Recipe) {
  (temperature, dough) = (F64(recipe.start_temperature), 1.1 * F64(recipe.thickness))
  @pizzas[id] = recipe.toppings.map(topping => {
    weight = F64(topping.grams) / 1000.0 / slice_area(recipe.diameter, recipe.toppings.size)
    water = weight * F64(topping.moisture) / 100.0
    Slice {
      crust: Food { temperature, water: 0.4 * dough, solids: 0.45 * dough },
      topping: Food { temperature, water, solids: max(weight - water, 0.0) + 0.15 * dough },
    }
  })
}

// Only the ids, places and angles of the reports are read, and those are proved.
pub fn PlainOven.wait(edit self, milliseconds: Int, is_open: Bool, reports: [PizzaReport]) {
  points = reports.map(report => @points_under(report))
  @milliseconds += milliseconds
  while @milliseconds >= 100 {
    @milliseconds -= 100
    @step(is_open, reports, points)
  }
}

pub fn PlainOven.expect_to_match(self, oven: Oven) {
  expect (oven.top_dial(), oven.floor_dial()) == (@top_dial, @floor_dial)
  expect is_near(oven.air_temperature(), @air, rounding)
  expect is_near(oven.floor_joules(), @floor_joules, rounding + @floor_joules * 1e-9)
  map = oven.floor_map()
  expect map.columns == @columns and map.temperatures.size == @cells.size
  for index, cell in @cells {
    expect is_near(map.temperatures[index], cell.surface, rounding)
    corner = at(index % @columns * 20, index / @columns * 20)
    if oven.floor_temperature(corner) is some(felt) { expect felt == map.temperatures[index] }
  }

  for report in oven.all_pizzas() {
    slices = @pizzas.get(report.id) else panic("each pizza is loaded in both")
    for index, slice in slices {
      wedge = report.wedges[index]
      grams = slice.topping.water * slice_area(report.place.diameter, slices.size) * 1000.0
      expect is_near(wedge.base, slice.crust.browning, rounding)
      expect is_near(wedge.top, slice.topping.browning, rounding)
      expect is_near(wedge.topping_water, grams, rounding + grams * 1e-9)
    }
  }
}

// For each wedge, returns the cell under each point of a 5 mm grid that it covers.
fn PlainOven.points_under(self, report: PizzaReport) -> List<List<Int>> {
  count = report.wedges.size
  var points = List.filled(count, List<Int>())
  for y in 0..@depth by 5 {
    for x in 0..@width by 5 {
      (dx, dy) = (F64(x - report.place.x) + 2.5, F64(y - report.place.y) + 2.5)
      if 4.0 * (dx * dx + dy * dy) >= F64(report.place.diameter).powi(2) { continue }

      // This has to round as the oven does, since a point can be right between two wedges.
      turns = dy.atan2(dx) / tau - F64(report.angle) / 360.0
      wedge = (turns * F64(count)).floor().to_int() else panic("an angle is finite")
      points[wedge.floor_mod(count)].push(y / 20 * @columns + x / 20)
    }
  }

  points
}

fn PlainOven.step(edit self, is_open: Bool, reports: [PizzaReport], points: [List<List<Int>>]) {
  before = copy @cells
  (air, room) = (@air, F64(@layout.room_temperature))
  var bare = List.filled(before.size, 1.0)

  // The stone and the pizzas draw from the air just what they would with the door shut.
  var drawn = 0.0

  for number, report in reports {
    edit slices = @pizzas.get(report.id) else panic("each pizza is loaded in both")
    for index, edit slice in slices {
      under = points[number][index]
      var stone = 0.0, glow = 0.0, draft = 0.0
      for cell in under {
        stone += before[cell].surface / F64(under.size)
        glow += before[cell].glow / F64(under.size)
        if is_open { draft += before[cell].draft / F64(under.size) }
        bare[cell] -= 1.0 / 16.0
        taken = 42.0 * (before[cell].surface - slice.crust.temperature) / 16.0
        @cells[cell].surface -= taken * seconds / 9000.0
      }

      sky = air + glow * max(air - room, 0.0)
      from_sky = (1.0 - draft) * flow(sky, slice.topping.temperature)
      from_room = draft * flow(room, slice.topping.temperature)
      upward = 30.0 * (slice.crust.temperature - slice.topping.temperature)
      drawn += flow(sky, slice.topping.temperature) * F64(under.size) * tile_area / 16.0

      slice.crust.warm(42.0 * (stone - slice.crust.temperature) - upward)
      slice.topping.warm(from_sky + from_room + upward)
      slice.crust.brown(stone, lead: 0.35)
      slice.topping.brown(
        sky * (1.0 - draft) + room * draft,
        lead: 0.84 / (2.0 + slice.topping.water),
      )
    }
  }

  body_capacity = 1800.0 * F64(@layout.stone_thickness - 5)
  for index, cell in before {
    draft = if is_open { cell.draft } else { 0.0 }
    sky = air + cell.glow * max(air - room, 0.0)
    from_sky = bare[index] * (1.0 - draft) * flow(sky, cell.surface)
    from_room = bare[index] * draft * flow(room, cell.surface)
    from_body = 150.0 * (cell.body - cell.surface)
    drawn += bare[index] * flow(sky, cell.surface) * tile_area
    @cells[index].surface += (from_sky + from_room + from_body) * seconds / 9000.0
    @cells[index].body -= from_body * seconds / body_capacity
  }

  // The body evens out one pair of cells at a time, in the oven's order. Doing them all at once
  // differs by 0.01 degrees after two minutes beside a fire, which would need a much looser
  // comparison.
  for index in 0..@cells.size {
    for neighbor in [if index % @columns > 0 { index - 1 } else { -1 }, index - @columns] {
      if neighbor < 0 { continue }
      moved = (@cells[neighbor].body - @cells[index].body) * 1.2 / 1.8e6 * seconds / tile_area
      @cells[neighbor].body -= moved
      @cells[index].body += moved
    }
  }

  share = F64(@layout.floor_watts) / F64(@cells.size)
  for edit cell in @cells {
    watts_to_dial = (F64(@floor_dial) - cell.body) * body_capacity * tile_area / seconds
    watts = watts_to_dial.clamp(0.0, share)
    cell.body += watts * seconds / (body_capacity * tile_area)
    @floor_joules += watts * seconds
  }

  if is_open { drawn += 0.03 * F64(@layout.door_width) * (air - room) }
  square_meters = F64(@width * @depth) / 1e6
  watts_per_degree = 12_000.0 * square_meters / seconds
  walls = 15.0 * square_meters * (air - room)

  // The top burner gives what would leave the air at the dial, but has only so much, and can't
  // cool.
  wanted = (F64(@top_dial) - air) * watts_per_degree + drawn + walls
  top_burner = min(max(wanted, 0.0), walls + F64(@layout.spare_watts))
  @air += (top_burner - walls - drawn) / watts_per_degree

  // Capped air loses any heat that would take it above the thermostat. A step at another setting of
  // the top dial lifts the cap for good.
  if @top_dial != @layout.thermostat { @is_air_capped = false }
  if @is_air_capped { @air = min(@air, F64(@layout.thermostat)) }
}

fn Food.warm(edit self, watts: F64) {
  var above_boiling = (@temperature - 100.0) * @capacity() + watts * seconds
  boiled = (above_boiling / 2.26e6).clamp(0.0, @water)
  @water -= boiled
  above_boiling -= boiled * 2.26e6
  @temperature = 100.0 + above_boiling / @capacity()
}

fn Food.capacity(self) -> F64 { 1700.0 * @solids + 4186.0 * @water }

fn Food.brown(edit self, source: F64, lead: F64) {
  face = source * lead + @temperature * (1.0 - lead)
  @browning = min(@browning + (max(face - 120.0, 0.0) / 90.0).powi(2) * seconds, 100.0)
}

// The watts that cross a square meter of air.
fn flow(from: F64, to: F64) -> F64 {
  0.85 * 5.67e-8 * ((from + 273.15).powi(4) - (to + 273.15).powi(4)) + 15.0 * (from - to)
}

fn falloff(t: F64) -> F64 {
  if t <= 0.0 { 1.0 } else if t >= 1.0 { 0.0 } else { (1.0 - t).powi(2) * (1.0 + 2.0 * t) }
}

fn slice_area(diameter: Int, count: Int) -> F64 {
  pi / 4.0 * (F64(diameter) / 1000.0).powi(2) / F64(count)
}
