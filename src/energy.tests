// Counts the heat in an oven, for the tests that none is made or lost.

import ./chamber { Chamber }
import ./layout { Layout }
import ./pizza { Pizza }
import ./stone { Stone }

// The joules in each part of the oven, counted from the boiling point. The capacities are worked
// out from the layout, and not read from the oven. Water is counted as owing the heat that will
// boil it, so that steam carries none away.
pub fn joules_by_part(
  layout: Layout,
  chamber: Chamber,
  stone: Stone,
  pizzas: [Pizza],
) -> List<F64> {
  bounds = layout.floor.bounds()
  var parts: List<F64> = [0.012 * F64(bounds.width * bounds.depth) * (chamber.temperature - 100.0)]

  // Each millimeter of a tile's thickness holds 0.72 J/K, and the top 5 are its surface.
  body_thickness = F64(layout.stone_thickness - 5)
  for tile in stone.tiles {
    parts.push(0.72 * (5.0 * (tile.surface - 100.0) + body_thickness * (tile.body - 100.0)))
  }

  for pizza in pizzas {
    for index, wedge in pizza.wedges {
      area = stone.patch(pizza.footprints[index]).area
      for layer in [wedge.crust, wedge.topping] {
        sensible = (1700.0 * layer.solids + 4186.0 * layer.water) * (layer.temperature - 100.0)
        parts.push((sensible - 2.26e6 * layer.water) * area)
      }
    }
  }

  parts
}

// The temperature of each tile's body, which a game can't read.
pub fn body_temperatures(stone: Stone) -> List<F64> { stone.tiles.map(tile => tile.body) }
