# Cold Spots in the Pizza Oven
This is a library for a game in C that trains cooks to work a pizza oven during a rush. It bakes pizzas
on a stone floor that remembers where the last ones sat.

The game keeps the controls and the pictures, and gives the library the oven's layout, the recipes and
the cook's actions. The library draws heat from the stone, boils water out of the toppings and browns
each wedge from above and below. It returns each pizza's doneness, the floor's temperatures and the
best free place for the next pizza.

## Bake a pizza
This program builds a deck oven, and bakes a margherita in it for 400 seconds. Save it as bake.c in
this folder.
```c
#include <stdio.h>
#include "oven.h"

int main(void) {
  oven_Layout layout = {
    .floor = {.kind = oven_Floor_rectangular, .rectangular = {.width = 900, .depth = 640}},
    .stone_thickness = 30, .door_width = 400,
    .thermostat = 300, .spare_watts = 3000, .room_temperature = 20,
    .floor_watts = 3000, .floor_dial = 300,  // Leave these out for no floor burner.
  };
  oven_Topping wedges[] = {{.grams = 40, .moisture = 65}, {40, 65}, {40, 65}, {40, 65}};
  oven_Recipe recipe = {
    .diameter = 300, .thickness = 3, .toppings = {.data = wedges, .size = 4},
    .start_temperature = 20, .ideal_floor = 300,
    .base = {.least = 40, .most = 70}, .top = {.least = 35, .most = 65},
  };

  oven_OvenOrBadLayout built = oven_Oven_new(&layout);
  if (built.kind != oven_OvenOrBadLayout_ok) return 1;
  oven_Oven *oven = &built.ok;

  oven_PointOrNoneOrRefusal best = oven_Oven_best_place(oven, &recipe);
  if (best.kind != oven_PointOrNoneOrRefusal_ok) return 1;  // best.failed.bad_recipe names a field.
  if (!best.ok.is_some) return 1;                           // There's no room.
  oven_Point place = best.ok.value;

  oven_Oven_open_door(oven);
  oven_IntOrRefusal id = oven_Oven_load(oven, &recipe, &place);
  if (id.kind != oven_IntOrRefusal_ok) return 1;
  oven_Oven_close_door(oven);

  if (oven_Oven_advance(oven, 400 * 1000).kind != oven_NothingOrRefusal_ok) return 1;

  oven_PizzaReportOrNone pizza = oven_Oven_pizza(oven, id.ok);
  puts(pizza.value.doneness == oven_Doneness_ready ? "Ready!" : "Not ready.");
  printf("The stone is down to %.0f C.\n", oven_Oven_floor_temperature(oven, &place).value);
  oven_drop_PizzaReportOrNone(&pizza);
  oven_drop_Oven(oven);
}
```

Then build the library, and compile and run the program.
```sh
stet release oven.stet --lib c -o out
cc -O2 -iquote out bake.c out/oven_rt.c out/liboven.a -pthread -o out/bake
out/bake
```

It prints this:
```text
Ready!
The stone is down to 251 C.
```

For a longer demo, compile hosts/c/rush.c in place of bake.c. Two cooks work the same rush, and it
draws the floor that each leaves behind. The rookie keeps using one spot, and each base comes out paler
than the last. Then the veteran works 40 orders on a deck, and gets 10 of them ready with the floor
burner off, and all 40 with it on.

## The calls
| `oven_Oven_…` | What it does |
|-|-|
| `new` | Builds a heated oven with a rectangular or round floor, and any number of fires |
| `open_door`, `close_door` | An open door drains the air, and chills the front of the floor |
| `set_top_dial`, `set_floor_dial` | Set a dial at any time, to 100 to 600 °C for the top and 0 to 600 for the floor |
| `top_dial`, `floor_dial`, `floor_joules` | Report the dials, and the heat that the floor burner has given so far |
| `load`, `turn`, `move`, `take_out` | Handle a pizza through the open door, or say why they can't |
| `put_back` | Puts back the pizza that was taken out last, given its id, or says why it can't |
| `advance` | Lets 0 to 3,600,000 milliseconds pass, and refuses any other number |
| `pizza`, `all_pizzas` | Report place, angle and doneness, with each wedge's browning and water |
| `floor_temperature`, `floor_map`, `air_temperature` | Report the heat |
| `best_place` | Finds the free place whose stone is closest to the recipe's ideal temperature |

Lengths are in millimeters, with x from the left wall and y from the door. Temperatures are in
degrees Celsius. Browning runs from 0 (raw) through about 50 (golden) to 100 (charcoal). out/oven.h
gives each field's meaning and range.

Free the oven, reports and maps with their `oven_drop_…` functions. Don't use an oven on one thread
while another changes it.

### Bad values
Any number is safe to pass, with no need for `oven_TRY`. One that's out of its range is never adjusted
to fit. It's refused before any other reason is looked for, and nothing changes.

| Call | `failed.kind` | The field |
|-|-|-|
| `new` | `oven_BadLayout_out_of_range` | `failed.out_of_range.kind`, an `oven_LayoutField_…` |
| `load`, `best_place` | `oven_Refusal_bad_recipe` | `failed.bad_recipe.kind`, an `oven_RecipeField_…` |
| `advance` | `oven_Refusal_bad_milliseconds` | |
| `set_top_dial` | `oven_Refusal_bad_top_dial` | |
| `set_floor_dial` | `oven_Refusal_bad_floor_dial` | |

A field of a fire or a topping comes with its position in the list, from 0, as in
`failed.bad_recipe.topping_moisture`. Of several bad fields, the first in oven.h's order is named.
`best_place` has three answers, as the example shows: a bad recipe, no room, or a place.

Good pointers, true list sizes and a known kind of floor are still your duty.

### Time and speed
Give `advance` the time since the last call. It bakes in steps of 100 ms, and keeps what's left over for
the next call. Make a wait of over an hour from several calls.

A full oven that's a meter across takes about 0.5 ms for each second of baking, and 1 ms to find a
place. The largest, at 5 m with 2,500 pizzas of 32 wedges, takes about 60 ms, 200 ms and 30 MB. In that
oven, an hour takes nearly four minutes.

## How the oven behaves
[NOTES.md](NOTES.md) has the rules that always hold, and the smaller ones that aren't here.

### The burners and their dials
The top dial and the air start at the layout's `thermostat`. So does the stone, whatever the floor dial
says, except near a fire, where it starts hotter. The stone is a thin surface over a thicker body. As
time passes, the floor burner warms that body toward the floor dial, as fast as its watts allow.

Hot stone can keep the air above the top dial, since the top burner can do no less than go off. But an
oven with no floor burner starts with its air capped at the thermostat, and heat that would push the
air above the cap is lost. The first step of baking that finds the top dial at another setting lifts
the cap for good, even if the dial is then turned back.

The spare watts limit only what the top burner adds once it has made up for the walls. Even with none,
hot stone can raise the air.

**The floor dial is no ceiling on the stone.** The air or a fire can take the stone higher, and a fire
gets hotter when the floor burner warms the air.

### The meter
**The meter, `floor_joules`, is no measure of all the fuel that's used.** It counts only the floor
burner, so a higher top dial can lower it. Give the example's deck no spare watts and a floor dial of
400, and after an hour the meter reads 2.73 kWh. With the top dial at 400 too, it reads 1.06.

### Fires
**A fire has no heat of its own.** What it gives the stone and the pizzas comes from the air, so an oven
with a fire cools faster in a rush. Include the fire's watts in the layout's `spare_watts`.

### The door
An open door takes heat from the air, and a wider one takes more. Its draft also chills the stone and
the pizzas at the front, but that saves the air nothing. The air gives them what it would with the
door shut, and the difference goes out of the door.

### Wedges and browning
A wedge browns evenly, by the average of its heat, so **use eight wedges or more beside a fire.** With
fewer, a pizza can be called ready when its fire side would have burnt.

**An even pizza on even stone still browns unevenly,** since its wedges lie differently on the 20 mm
tiles that the stone is kept in. The smaller the wedges, the worse it is, so narrow limits could fail a
pizza through no fault of the cook. These are the bases after 400 s in the middle of the example's deck:

| Pizza | Palest | Darkest |
|-|-|-|
| A usual one: 300 mm, in eight wedges of 20 g | 52.54 | 53.18 |
| The smallest: 100 mm, in 32 wedges of 1 g | 52.70 | 65.93 |

The gap can be wider at another place or angle. For the same reason, a mirrored oven needn't bake an
exactly mirrored pizza.

### Places
The best place is the free one whose stone is closest all over to the recipe's ideal temperature, which
needn't be the hottest. That's worked out on the 20 mm tiles, so the best place can reach a little way
onto a cold spot. A tie goes to the place that's farthest from the floor's middle, then to the back,
and then to the left.

A place is centered on a whole millimeter, so a pizza with an odd diameter can't quite touch a straight
wall, and needs a little spare room.

### Putting a pizza back
A pizza that's put back goes just where it lay, at the same angle, and bakes on from how it came out.
**However long it's out, it neither bakes nor cools.** Only one is remembered, so taking out another
forgets it for good. Its place isn't kept for it, and `best_place` may suggest it for the next pizza.

`put_back` is refused with `oven_Refusal_door_closed`, then with `oven_Refusal_no_such_pizza` for any
other id, and then with `oven_Refusal_hits_pizza` if another pizza is in the way. In that case the cook
can move that one, and try again. In a full oven there's nowhere to move it, so **the game must hold
back the next order itself** while a pizza that's out may still go back.

## What is proved
These hold for every call that returns. The proofs are about the Stet source. They don't show that a
call returns, and they don't cover the C that calls it.

The oven.h that `stet release` writes lists the claims as proved, with their limits. The one from
`stet build` lists them all as not proved, since that command doesn't prove claims.

### Layouts, recipes and refusals
- A layout, a recipe or a time is refused as out of range exactly when it is, before any other
  reason. The field that's named is the first that's wrong, and checking a layout or a recipe never
  panics. Good values are kept just as they were given. That baking goes by them is only tested.
- A layout that's in range is built exactly when its door is no wider than the floor and each fire's
  center is on the floor.
- A refused action changes nothing. If a pizza can't be loaded, or one in the oven can't be moved,
  the reason that's given is true.

### Handling pizzas
- Pizzas never overlap each other, a fire or a wall.
- With the door open, a pizza whose recipe is in range can be loaded at any free place, and any
  pizza in the oven can be moved to a free place, turned or taken out.
- A pizza goes in with no browning, at an angle of 0, and with an id that its oven has never used.
- A turn adds its degrees to the pizza's angle, and a move puts it at the place that was asked for.
  Both keep each wedge's heat, water and browning, and look up the stone under each wedge again.
- No pizza is in the oven twice, and they're listed in the order that they were first loaded.
- Handling a pizza leaves the others in the oven, the stone, the air, the door, the dials, the meter
  and the time as they were.

### Browning and doneness
- Browning never reverses, even in a pizza that comes out and goes back.
- A pizza is called ready exactly when every wedge is within the recipe's limits for both base and
  top, and burnt exactly when a base or a top is over its limit. Each wedge's base and top are
  reported with their true browning, and judged by the same limits.

### Putting back
- The pizza that was taken out last is remembered, unchanged, until it goes back or another comes out.
- A pizza can be put back exactly when the door is open, it's the one that's remembered, and no other
  is in its way. A refusal gives the first of those that's wrong.
- A pizza that's put back is the very one that came out, with the same id, recipe, place, angle, heat,
  water and browning.
- A pizza that's taken out can always go straight back. That leaves exactly the same oven, except
  that any pizza that was out before is forgotten.

### The best place
- The best place is free, and there is one whenever the recipe is in range and the pizza fits
  anywhere. A bad recipe is always refused, and never answered with no room.
- Each place gets a score for its stone, and no free place scores better than the best place. Of those
  with the same score, none is farther from the floor's middle. The scoring itself is only tested.

### Time
- The frame rate makes no difference. `advance` bakes in whole steps and keeps the rest of the time
  for the next call, so the oven ends up exactly the same however a wait is divided.

### The door and the air
- Opening or closing the door changes only the door.
- The air gives a surface, or takes from it, the same heat whatever the door and the draft are. If it
  heats the same surfaces in a step, and is above the room's temperature, it never ends that step hotter
  with the door open than shut, or with a wider door than a narrower one. That the door makes no
  difference to which surfaces it heats is only tested.
- An oven with no floor burner starts with its air capped at the thermostat, and the air never goes
  above the cap. The cap stays for as long as no time passes with the top dial at another setting.

### The dials and the floor burner
- A dial's setting is refused exactly when it's out of range, and the refusal names that dial.
  Otherwise the dial reads as it was set, and nothing else changes: no temperature and no pizza.
  Passing time turns neither dial.
- The floor burner's meter is never negative, and never more than its watts allow in the time that
  has passed, for an oven's first three million years.
- The floor burner's own heat goes only into the stone's body, and never cools it or takes it past
  the floor dial. With 0 watts it changes no stone.

## What is only tested
### The physics
That a step of baking is 100 ms is only tested, and so is all that a step does. That includes cold
spots and their recovery, the stone's thickness, fires, the door, both burners and their dials, the
walls, boiling and the pace of browning. The same goes for the heat and water that an oven or a pizza
starts with, and that are reported.

These are compared with a slow, plain version in tests/plain.tests, on small floors, on ones of a meter
or so with wide doors and pizzas of 300 to 500 mm, and for a second on the largest. That version has
the same physics. **The constants in both are plausible, and not measured.** They're tuned to give
familiar baking times.

The tests also check these things:
- The stone that's looked up for a wedge is really under it, and is what heats it.
- The floor burner gives the heat that it should, and its meter is the heat that the stone really got.
- In a whole oven, an open door or a wider one costs the air just its own loss, and never warms air
  that's above the room's temperature.
- A step that finds the top dial at another setting lifts the cap on the air, and nothing else does.
- A closed oven with no spare watts and no floor burner, whose top dial stays at the thermostat,
  neither makes nor loses heat.

### Choosing a place
- A place's score says how close all the stone under the pizza is to the recipe's ideal.
- A tie between places that are equally far from the middle goes to the back, and then the left.

### Reasons and panics
- The tests check which reason is given when a layout that's in range is refused, when a turn or a
  take-out is refused, or when a move is given an unknown id. They also check which is given when a load
  or a move has several, and which fire or pizza is named when several are in the way.
- Values that are in range never cause a panic while building, loading, baking or finding a place.

### Calls from C
The tests in C try the largest oven, both ends of each range, and threads that read one oven, and they
look for leaks. The example above is also built and run.

## What is checked at run time
The library checks the kind of floor that C passes in, and its own indexes and sums, as it runs.
