# Notes

## Open questions
None.

## Rules that must always hold
1. Pizzas never overlap each other, a fire or a wall.
2. Browning never reverses, even in a pizza that comes out and goes back.
3. Turning or moving a pizza carries each wedge's history with it, and each wedge is then heated
   where it lies.
4. A pizza is called ready exactly when every wedge meets the recipe's limits for both base and top.
5. The place that's suggested for the next pizza is free, and I'm never told that there's no room
   when there is.
6. The heat that a pizza gets is taken from the oven, and the stone stays cold where it sat until it
   has had time to recover. Heat only moves as time passes, so no action gives any back.
7. The same actions at the same times bake the same pizzas, whatever the game's frame rate, and no
   action loses time.
8. No number in a layout, a recipe, a time or a dial's setting aborts the game. It's refused exactly
   when it's out of range, the field or dial that's named really is wrong, and the refusal changes
   nothing.
9. I'm never told that there's no room when the trouble is my recipe.
10. The best place is judged by all the stone under the pizza, against the recipe's own ideal.
11. A topping is spread over its wedge's true area.
12. A wider door loses more heat. Whatever is in the oven, while the air is above the room's
    temperature, a step with the door open never leaves it hotter than the same step with the door
    shut. Nor does a wider door leave it hotter than a narrower one.
13. The floor burner's meter is the heat that the stone really got from it, apart from rounding.
    That's never more than its watts allow in the time that has passed, and it never cools any stone
    or heats it past the floor dial.
14. Setting a dial changes no temperature and no pizza. Heat only follows as time passes.
15. An oven with no floor burner, whose top dial is left alone, gives the answers that it gave before
    there were dials, as quickly, apart from rule 20.
16. With no floor burner and the top dial left alone, the air never goes above that dial.
17. Taking a pizza out and putting it back, with no time or action between, changes nothing about how
    any pizza bakes.
18. A pizza that's put back is the very one that came out, and is never in the oven twice.
19. A game that never puts a pizza back gets the answers that it got before it could, apart from
    rule 20.
20. With the door open, the air gives the stone and the pizzas, or takes from them, just what it would
    with the door shut, and the door's own loss comes on top of that. The draft still chills the front,
    and the difference goes out of the door.
21. An oven whose door is shut whenever time passes gives the answers that it gave before rule 20.
22. Putting a pizza back is refused if another is in its way. It's still remembered, and never goes
    back anywhere else.

## Other rules
- No value is adjusted to fit its range. One that's out of range is reported before any other reason,
  such as a closed door or a door that's too wide.
- Of several bad fields, the first in its struct in oven.h is named. Fires and toppings are taken one
  at a time, from position 0, and the number of wedges comes before any topping.
- Limits are bad if either is out of range or isn't a number, or if the least is above the most. The
  refusal only names the base or the top.
- `advance` takes 0 to 3,600,000 ms in one call, and refuses anything else at once.
- The heat constants are plausible values, tuned to give familiar baking times, and not measured.
- A recipe's limits are a least and a most browning, for the base and for the top. Wet toppings delay
  the top's browning, but have no limit of their own.
- Pizzas may touch each other, a fire or a wall. Their centers are whole millimeters, so one with an
  odd diameter can't quite touch a straight wall.
- Actions take no time, and nothing blocks the peel's way to a free place. The game decides how long
  the door stays open.
- The pizza that was taken out last can be put back by its id, any number of times. Only taking out
  another forgets it. It goes back where it lay, at the angle it had, with the same recipe and the heat,
  water and browning that it came out with.
- A pizza that's out neither bakes nor cools, isn't reported, and can't be turned, moved or taken out.
  Its place isn't kept for it, so another can be loaded or moved there, and `best_place` may suggest it.
- Putting back is refused first for a shut door, then for any id but the remembered pizza's, and then
  for a pizza that's in the way. Of several in the way, the one that was loaded first is named.
- Pizzas are listed in the order that they were first loaded.
- A pizza with any burnt base or top is called burnt, even if other parts are still raw.
- A wedge browns evenly, by the average of its heat, so fewer wedges show less unevenness. A pizza
  may have just one, and can then be ready where the same pizza in eight would be burnt.
- Browning stops at 100, so a recipe that allows 100 never burns.
- Baking advances in steps of 100 ms. Time that's left over is kept for the next call. Each step goes
  by the door, the dials and the pizzas as they are at its end, so a door that's opened and shut
  between two steps costs no heat.
- The floor burner heats the stone's body, and the heat reaches the surface from there. Its watts are
  shared evenly over all that the floor map covers, under pizzas and fires too. A part whose body is
  below the floor dial gets its share, or as much as brings it to the dial. No part gets another's.
- A new oven's temperatures don't depend on the floor dial.
- The top burner heats only the air. Below the top dial it makes up for the walls at any heat, and the
  spare watts limit only what it adds beyond that. So even with none, hot stone can raise the air.
- The meter counts only the floor burner.
- Above the top dial, the top burner is off, and the walls take 15 W from the air for each square
  meter of floor and each degree that it's above the room. At the dial, the burner holds the air there
  if it can, but a floor that gives more than the walls lose pushes the air above it.
- The top dial counts as left alone until a step of baking finds it at another setting than the
  layout's. Until then, in an oven with no floor burner, heat that would push the air above the
  layout's setting is lost. The air has no other ceiling.
- A fire's extra heat follows the air, and not the top dial.
- The best place is the free one whose stone is closest all over to the recipe's ideal temperature,
  and not the hottest. A tie goes to the place that's farthest from the floor's middle, to the
  millimeter, and then to the back and to the left.
- The stone is kept in 20 mm tiles. A place's stone is judged from the tile that holds its center, to
  the whole degree, so the best place can reach a little way onto a cold spot.
- The best place goes by the stone as it is now. It doesn't plan for later pizzas, so on a deck for
  five or more across it may waste room.
- Where two fires reach, only the stronger counts. A fire may be set into a wall, as long as its
  center is on the floor.
- A round oven holds and loses as much heat as the square around it, and its floor map covers that
  square.
- The door is in the middle of the front, and no wider than the floor.
- The dough is 40% water, and nothing goes in frozen.
