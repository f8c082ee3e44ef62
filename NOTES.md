# Notes

## Open questions
- SPEC.md doesn't say what makes a free place the *best*. The hottest stone is usually next to the
  fire, where a pizza burns, so each recipe names the floor temperature that it wants, and the best
  place is the one whose stone is closest to that all over.
- SPEC.md gives no measurements. The heat constants are plausible values, tuned to give familiar
  baking times. They should be compared with the chain's own ovens before cooks learn timings here.
- "The recipe's limits for both base and top" are taken to be a least and a most browning for each.
  Wet toppings delay the top's browning, but have no limit of their own.

## Rules that must always hold
1. Pizzas never overlap each other, a fire or a wall.
2. Browning never reverses.
3. Turning or moving a pizza carries each wedge's history with it.
4. A pizza is called ready exactly when every wedge meets the recipe's limits for both base and top.
5. The place that's suggested for the next pizza is free, and I'm never told that there's no room
   when there is.
6. The heat that a pizza gets is taken from the oven, and the stone stays cold where it sat until it
   has had time to recover.
7. The same actions at the same times bake the same pizzas, whatever the game's frame rate.
