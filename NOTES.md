# Notes

## Open questions
None.

## Rules that must always hold
1. Pizzas never overlap each other, a fire or a wall.
2. Browning never reverses, even in a pizza that comes out and goes back.
3. Turning or moving a pizza carries each wedge's history with it, and each wedge is then heated
   where it lies.
4. A pizza is called ready exactly when every wedge meets the recipe's limits for both base and top.
5. A topping is spread over its wedge's true area.
6. The best place is free, and is judged by all the stone under the pizza, against the recipe's own
   ideal. A game is never told that there's no room when there is.
7. No number in a layout, a recipe, a time or a dial's setting aborts the game. It's refused exactly
   when it's out of range, the field or dial that's named really is wrong, and the refusal changes
   nothing. So a bad recipe is never answered with no room.
8. The same actions at the same times bake the same pizzas, whatever the game's frame rate, and no
   action loses time.
9. The heat that a pizza gets is taken from the oven, and the stone stays cold where it sat until it
   has had time to recover.
10. Heat only moves as time passes. No action gives any back, and setting a dial changes no
    temperature and no pizza.
11. With the door open, the air gives the stone and the pizzas, or takes from them, just what it would
    with the door shut. The draft still chills the front, and the difference goes out of the door. The
    door's own loss comes on top of that, and a wider door loses more. So whatever is in the oven, air
    that's above the room's temperature never ends a step hotter with the door open than shut, or with
    a wider door than a narrower one.
12. An oven with no floor burner starts with its air capped at the layout's thermostat. The air never
    goes above that cap, and heat that would push it higher is lost. The first step of baking that
    finds the top dial at another setting lifts the cap for good. The air has no other cap.
13. The floor burner's meter is the heat that the stone really got from it, apart from rounding.
    That's never more than its watts allow in the time that has passed, and it never cools any stone
    or heats it past the floor dial.
14. A pizza that's put back is the very one that came out, and is never in the oven twice. With no time
    or action between, taking it out and putting it back changes nothing about how any pizza bakes. If
    another is in its way it's refused and still remembered, and it never goes back anywhere else.

## Other rules
**Bad values**
- In naming the first bad field, fires and toppings are taken one at a time, from position 0, and the
  number of wedges comes before any topping.
- Limits are bad if either is out of range or isn't a number, or if the least is above the most. The
  refusal only names the base or the top.

**The oven**
- The door is in the middle of the front.
- A round oven holds and loses as much heat as the square around it, and its floor map covers that
  square.
- A fire may be set into a wall. Where two fires reach, only the stronger counts. A fire's extra heat
  follows the air, and not the top dial.
- The top burner heats only the air, and below the top dial it makes up for the walls at any heat.
  Above that dial it's off, and the walls take 15 W from the air for each square meter of floor and
  each degree that it's above the room. At the dial, the burner holds the air there if it can.
- The floor burner's heat reaches the surface from the stone's body. Its watts are shared evenly over
  all that the floor map covers, under pizzas and fires too. A part whose body is below the floor dial
  gets its share, or as much as brings it to the dial. No part gets another's.

**Time**
- Actions take no time, and the game decides how long the door stays open.
- Each step goes by the door, the dials and the pizzas as they are at its end, so a door that's opened
  and shut between two steps costs no heat.

**Pizzas**
- Pizzas may touch each other, a fire or a wall, and nothing blocks the peel's way to a free place.
- The dough is 40% water, and nothing goes in frozen.
- Wet toppings delay the top's browning, but have no limit of their own.
- Browning stops at 100, so a recipe that allows 100 never burns.
- A pizza that's out isn't reported, and can't be turned, moved or taken out. It can come out and go
  back any number of times. Of several in its way, the one that was loaded first is named.

**The best place**
- A place's stone is judged from the tile that holds its center, to the whole degree. For a tie, its
  distance from the floor's middle is measured to the millimeter.
- The best place goes by the stone as it is now. It doesn't plan for later pizzas, so on a deck for
  five or more across it may waste room.
