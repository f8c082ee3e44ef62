# Notes

## Open questions
- SPEC.md doesn't say what makes a free place the *best*. The hottest stone is usually next to the
  fire, where a pizza burns, so each recipe names the floor temperature that it wants, and the best
  place is the one whose stone is closest to that all over.
- SPEC.md gives no measurements. The heat constants are plausible values, tuned to give familiar
  baking times. They should be compared with the chain's own ovens before cooks learn timings here.
- "The recipe's limits for both base and top" are taken to be a least and a most browning for each.
  Wet toppings delay the top's browning, but have no limit of their own.
- SPEC.md doesn't say how fine the simulation has to be, how full an oven should get, or what bad
  input should do. REVIEWS.md lists nine such choices, each with a case that shows it.

## Rules that must always hold
1. Pizzas never overlap each other, a fire or a wall.
2. Browning never reverses.
3. Turning or moving a pizza carries each wedge's history with it, and each wedge is then heated
   where it lies.
4. A pizza is called ready exactly when every wedge meets the recipe's limits for both base and top.
5. The place that's suggested for the next pizza is free, and I'm never told that there's no room
   when there is.
6. The heat that a pizza gets is taken from the oven, and the stone stays cold where it sat until it
   has had time to recover. Heat only moves as time passes, so no action gives any back.
7. The same actions at the same times bake the same pizzas, whatever the game's frame rate, and no
   action loses time.

## Other rules
- Pizzas may touch each other, a fire or a wall. Their centers are whole millimeters.
- Actions take no time, and nothing blocks the peel's way to a free place. The game decides how long
  the door stays open.
- A pizza that's taken out can't be put back.
- A pizza with any burnt base or top is called burnt, even if other parts are still raw.
- A wedge browns evenly, by the average of its heat, so fewer wedges show less unevenness.
- Browning stops at 100, so a recipe that allows 100 never burns.
- Baking advances in steps of 100 ms. Time that's left over is kept for the next call. Each step goes
  by the door and the pizzas as they are at its end.
- The stone is kept in 20 mm tiles. A place's stone is judged from the tile that holds its center, to
  the whole degree. A tie goes to the place that's farthest from the floor's middle, to the
  millimeter, and then to the back and to the left.
- The best place goes by the stone as it is now. It doesn't plan for later pizzas, so on a deck for
  five or more across it may waste room.
- Where two fires reach, only the stronger counts. A fire may be set into a wall, as long as its
  center is on the floor.
- A round oven holds as much heat as the square around it, and its floor map covers that square.
- The door is in the middle of the front, and no wider than the floor.
- The dough is 40% water, and nothing goes in frozen.
