# Cold Spots in the Pizza Oven
A library for C that bakes pizzas on a stone floor that remembers where the last ones sat. A game
gives it the oven's layout, the recipes and the cook's actions. It draws heat from the stone, boils
water out of the toppings and browns each wedge from above and below. It returns doneness, floor
temperatures and the best free place for the next pizza.

## Try it
    stet release oven.stet --lib c -o out
    cc -O2 -iquote out hosts/c/rush.c out/oven_rt.c out/liboven.a -pthread -o out/rush
    out/rush

In this demo two cooks work the same rush, and it draws the floor that each leaves behind. The rookie
keeps using one spot, and each base comes out paler than the last.

## Calling it
This bakes one pizza, and builds in the same way as the demo.
```c
#include <stdio.h>
#include "oven.h"

int main(void) {
  oven_Layout layout = {
    .floor = {.kind = oven_Floor_rectangular, .rectangular = {.width = 900, .depth = 640}},
    .stone_thickness = 30, .door_width = 400,
    .thermostat = 300, .spare_watts = 3000, .room_temperature = 20,
  };
  oven_Topping wedges[] = {{.grams = 40, .moisture = 65}, {40, 65}, {40, 65}, {40, 65}};
  oven_Recipe recipe = {
    .diameter = 300, .thickness = 3, .toppings = {.data = wedges, .size = 4},
    .start_temperature = 20, .ideal_floor = 300,
    .base = {.least = 40, .most = 70}, .top = {.least = 35, .most = 65},
  };

  oven_OvenOrBadLayout built = oven_Oven_new(&layout);
  if (built.kind != oven_OvenOrBadLayout_ok) return 1;
  oven_Oven *oven = &built.ok;

  oven_PointOrNoneOrRefusal best = oven_Oven_best_place(oven, &recipe);
  if (best.kind != oven_PointOrNoneOrRefusal_ok) return 1;  // best.failed.bad_recipe names a field.
  if (!best.ok.is_some) return 1;                           // There's no room.
  oven_Point place = best.ok.value;

  oven_Oven_open_door(oven);
  oven_IntOrRefusal id = oven_Oven_load(oven, &recipe, &place);
  if (id.kind != oven_IntOrRefusal_ok) return 1;
  oven_Oven_close_door(oven);

  if (oven_Oven_advance(oven, 400 * 1000).kind != oven_NothingOrRefusal_ok) return 1;

  oven_PizzaReportOrNone pizza = oven_Oven_pizza(oven, id.ok);
  puts(pizza.value.doneness == oven_Doneness_ready ? "Ready!" : "Not ready.");
  printf("The stone is down to %.0f C.\n", oven_Oven_floor_temperature(oven, &place).value);
  oven_drop_PizzaReportOrNone(&pizza);
  oven_drop_Oven(oven);
}
```

| `oven_Oven_…` | What it does |
|-|-|
| `new` | Builds a heated oven with a rectangular or round floor, and any number of fires |
| `open_door`, `close_door` | An open door drains the air, and chills the front of the floor |
| `load`, `turn`, `move`, `take_out` | Handle a pizza through the open door, or say why they can't |
| `advance` | Lets 0 to 3,600,000 milliseconds pass, and refuses any other number |
| `pizza`, `all_pizzas` | Report place, angle and doneness, with each wedge's browning and water |
| `floor_temperature`, `floor_map`, `air_temperature` | Report the heat |
| `best_place` | Finds the free place whose stone is closest to the recipe's ideal temperature |

Lengths are in millimeters, with x from the left wall and y from the door. Temperatures are in
degrees Celsius. Browning runs from 0 (raw) through about 50 (golden) to 100 (charcoal). out/oven.h
gives each field's meaning and range. Free the oven, reports and maps with their `oven_drop_…`
functions, and don't use an oven on one thread while another changes it.

Any position, turn or id is safe to pass. A layout or a recipe with a value that's out of range is
refused, and the refusal names the field.

A full oven that's a meter across takes about 0.5 ms for each second of baking, and 1 ms to find a
place. The largest, at 5 m with 2,500 pizzas of 32 wedges, takes about 60 ms, 200 ms and 30 MB.
Give `advance` the time since the last call, and make a wait of over an hour from several calls.

## How sure it is
**Proved,** for every call that returns:
- Pizzas never overlap each other, a fire or a wall.
- Browning never reverses.
- A pizza is called ready exactly when every wedge is within the recipe's limits for both base and
  top, and burnt exactly when a base or a top is over its limit. Each wedge's base and top are
  reported with their true browning, and judged by the same limits.
- With the door open, a pizza can be loaded at or moved to any free place, and any pizza in the oven
  can be turned or taken out.
- A refused action changes nothing. If a pizza can't be loaded, or one in the oven can't be moved,
  the reason that's given is true.
- A pizza goes in with no browning, at an angle of 0, and with an id that its oven has never used.
- Turning or moving a pizza gives it the angle or the place that was asked for, and keeps each
  wedge's heat, water and browning. The stone under each wedge is then looked up again.
- Handling a pizza leaves the other pizzas, the stone, the air, the door and the time as they were.
  Opening or closing the door changes only the door.
- The frame rate makes no difference. `advance` runs one step of baking for each 100 ms, and keeps
  the rest for the next call, so two calls leave exactly the same oven as one for their total.
- The best place is free, and there is one whenever the pizza fits anywhere.
- No free place has a better score for its stone than the best place. Of those with the same score,
  none is farther from the floor's middle.

A place is centered on a whole millimeter, so a pizza with an odd diameter needs a little spare room.

The proofs are about the Stet source. They don't show that a call returns, and they don't cover the
C that calls it. The oven.h that `stet release` writes lists the claims as proved, with their limits.
The one from `stet build` lists them all as not proved, since that command doesn't prove claims.

**Only tested:**
- All that a step of baking does: cold spots and their recovery, the stone's thickness, fires, the
  door, boiling and the pace of browning. The same goes for the temperatures and water that are
  reported. These are compared with a slow, plain version in tests/plain.tests, on floors of up to
  400 mm. That has the same physics, and the constants in both are plausible, and not measured.
- That the stone that's looked up for a wedge is really under it, and is what heats it.
- That a closed oven with no burner neither makes nor loses heat.
- That a place's score says how close its stone is to the recipe's ideal. It's worked out on 20 mm
  tiles, so the best place can reach a little way onto a cold spot.
- Which layouts are refused, and which reason is given when a turn or a take-out is refused or an id
  is unknown.
- From C: the largest oven, values that are out of range, leaks, and threads that read one oven.

**Checked at run time:** the ranges of what C passes in, and the library's own indexes and sums.
