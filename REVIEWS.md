# Reviews

## 2027-01-09
I read the code and its claims against SPEC.md, and called the release from C. I tried:
- 11,000 random ovens under the address sanitizer, with values at the edges of their ranges, wild
  ids, turns and positions, and the caller's lists freed after each call. None panicked or leaked.
- Filling 790 evenly hot floors by `best_place`, against trying every millimeter.
- `best_place` through 36 rushes, against the stone that's really under each free place.
- Changing one thing at a time: the stone, the dough, the number of wedges and the floor's shape.
- README's example, its demo and its timings, and ovens left alone for hours and for days.

### Bugs
1. **A tie for the best place doesn't go to the place that's farthest from the floor's middle.**
   NOTES.md and oven.h say that it does, to leave room for more pizzas. On a fresh 810 × 410 mm deck
   with no fire, load 200 mm pizzas at each best place. All the stone is equally hot, so the sixth
   should go to (300, 310), against the back wall, and eight should fit. It went to (299, 290), 20 mm
   off the wall, and only seven fit. A 1016 mm square took 15 pizzas of 254 mm, and not 16. The rule
   was broken on 277 of the 790 floors. **Fixed,** and the rule is now proved.

### For the owner to decide
Each of these could be what you want, so I didn't count it as a bug. **Since decided:** 2 and 4 are
to be refused, and the others stay as they are. NOTES.md gives the rules.
1. **Should the best place plan for a full oven?** The rule for ties is only a rule of thumb. It puts
   eight 300 mm pizzas on a 1500 × 600 mm deck that has room for ten, since the fifth nestles between
   two corner ones. The alternative is to prefer rows. Now that the rule is followed exactly, 100 of
   the 790 floors take more pizzas, and 66 take fewer. A 1510 × 610 mm deck went from ten to eight.
2. **Should `advance` refuse a very long time?** It accepts any. Eight hours take 7 s in an oven a
   meter across, so a game that passes a clock's reading by mistake would hang for days. I stopped
   such a call after 10 s. SPEC.md gives no limit, and any limit would refuse some real waits.
3. **Should a pizza have a least number of wedges?** Each wedge is judged by its average, and there's
   one for each topping in the recipe. After 100 s beside the demo's fire, a pizza with one wedge is
   ready, with a base of 65. With eight, the same pizza is burnt, with bases from 51 to 84.
4. **Should a bad recipe or layout be refused, and not abort the game?** Frozen dough at -18 °C
   aborts it unless the call is inside `oven_TRY`. So does any other value that's out of its range.
5. **Are whole millimeters fine enough?** A pizza with an odd diameter can't touch a straight wall.
   So a 610 mm (24 inch) square deck takes two 305 mm (12 inch) pizzas, where a real one takes four.
6. **Are 20 mm tiles fine enough for the best place?** It can reach a little way onto a cold spot when
   wholly fresh stone is free. Its stone was on average under 1 °C further from the ideal than the
   true best's, and at worst 7 °C.
7. **Should a round oven hold less heat than a square one?** Its stone and its air go on behind the
   walls, so it bakes exactly as the square around it does, with 27% more of each than it should have.
8. **Should a very quick opening of the door cost heat?** Only the door's state at each 100 ms counts.
   One that was open for 99 ms of every 100, for a minute, cost nothing.
9. **Should charcoal ever be ready?** Browning stops at 100, so a recipe whose upper limits are 100 is
   still ready after an hour.

## 2027-01-09, after the floor burner, the dials and putting back
I read the code and its claims against SPEC.md and the last three tickets, and called the release
from C. I tried:
- 6,000 random layouts under the address sanitizer, with 150 actions in each that was built, values at
  the ends of their ranges, and wild ids, turns, places and dials. I kept my own list of the pizzas,
  and checked 14,000 put-backs and 7,000 blocked ones against it. A twin oven, with its time divided
  differently and its pizzas taken out and put straight back, baked the same pizzas bit for bit.
- 300 random rushes against the build from before the dials, and 300 against the one from before
  putting back. The answers were the same bit for bit, and the speed was the same within noise.
- The meter against heat worked out by hand, floor watts from 0 to the most that C can pass, both
  dials beside a fire, and changing only the door's width, the wedges or the pizza's place.
- README's example, its demo and its timings, and a door left open for 200 hours.

### Bugs
I found none.

### For the owner to decide
Each of these could be what you want. The deck and the margherita are those in README's example.
**Since decided:** the oven stays as it is in all five. README.md describes each.
1. **Should the place of a pizza that's out be kept for it?** This is NOTES.md's open question, but in
   a full oven its way out, moving the other pizza, doesn't work. Bake six margheritas for 250 s, take
   one out, and load the next order at the best place, which is the gap. Putting back is refused, and
   no move of the new pizza frees the place. Taking any pizza out to make room forgets the first for
   good. The game has to hold back the order itself, or `put_back` could take another place.
2. **Should the floor burner be able to heat stone past its dial by way of a fire?** Rule 13 says that
   it never heats stone past the floor dial, and directly it doesn't. But it warms the air, and a
   fire's extra heat follows the air. Give the deck a top dial of 150, a floor dial of 400, 6000 floor
   watts, and a 100 mm fire at (450, 590) with an extra heat of 100 and a reach of 300. In an hour the
   stone at (450, 520) goes from 280 °C to 515, above both dials. With no floor burner it stays under 280.
3. **Should a fire give the oven heat?** It has no watts of its own, and what it gives to the stone and
   the pizzas is taken from the air. So an oven with a fire cools faster in a rush. With no spare or
   floor watts, five margheritas of 200 s each at (450, 380) leave the air at 271 °C. With that fire,
   at a reach of 500, they leave it at 246. Neither README.md nor NOTES.md says so.
4. **Should an even pizza on even stone brown evenly?** Its wedges differ by how they lie on the 20 mm
   tiles, and more so when they're small. After 400 s in the middle of the deck, a margherita's bases
   run from 52.5 to 53.2 in eight wedges, and from 51.3 to 54.2 in 32. Those of a 100 mm one run from
   56.5 to 58.9, and from 52.7 to 65.9. Narrow limits could fail a small pizza through no fault of the cook.
5. **Should a pizza that has been out for long bake as if it were still hot?** The ticket asks for
   this, and README.md says so. It does reward a bad habit: a margherita that's pulled at 250 s and
   put back an hour later has darker bases after 100 s more (52.5) than one that stayed in (45.7).

## 2027-01-09, where the last review didn't look
I read the code against SPEC.md and the tickets, and called the release from C. I tried:
- 150 ovens of the usual size, changing one value of the layout or the recipe at a time, to see which
  way the browning went. I also mirrored them, turned the pizza, reordered and repeated the fires, and
  loaded in another order. Apart from that, I compared the air of full ovens with the door open and shut.
- 2,256 best places among pizzas of mixed sizes, on round and rectangular floors, against trying every
  millimeter. In 949 the tie had to go to the back or the left, and all were right. Beside six fires,
  the best place's stone was within 2 °C of the best that I found, as a root mean square from the ideal.
- One rush in different hosts: C99, C++, `-ffast-math`, other rounding modes, floating-point traps,
  eight threads with small stacks and an oven each, and an oven that's moved by `memcpy` between
  actions. The answers were the same bit for bit, and so were those from `stet build`.
- A shift of 46,000 pizzas in one oven, whose memory stayed under 400 KB. The largest floor with
  10,000 fires, a ring of fires or a 5 m pizza, where no call took a second.
- Floors that aren't a whole number of tiles, and the smallest pizza in 32 wedges at every angle.

### Bugs
I found none in the library, and one wrong sentence in README.md. The deck and the margherita here
and below are those in its example.
1. **README.md says that the stone starts at the thermostat's heat, but near a fire it doesn't.** Give
   the deck a 100 mm fire at (450, 590), with an extra heat of 30 and a reach of 500. By README.md, the
   new floor is at 300 °C. It's at 384 at (450, 520), and at 352 in the middle. The library's answer
   looks like the right one, since a test asks for it, so README.md should say that a fire adds to it.
   **Fixed.**

### For the owner to decide
**Since decided:** 2 is fixed, and the oven stays as it is in 1 and 3. README.md describes those.
1. **Should the air rise to a higher top dial with no spare watts?** NOTES.md says that below the dial
   it rises only as they allow, but the floor burner's heat raises it too. Give the deck 0 spare watts
   and a floor dial of 400, and wait for an hour. With the top dial at 300, the air is at 300.4 °C and
   the meter at 2.7 kWh. With it at 400, the air is at 400 and the meter at only 1.1 kWh, since below
   its dial the top burner makes up for the walls at any heat, unmetered. A game that scores cooks by
   the meter would reward turning the top dial up. If that's meant, NOTES.md's line needs the exception.
2. **Should opening the door ever leave the air hotter?** README.md says that it drains the air, and
   rule 12 that a wider door loses more heat. But the draft also keeps cold pizzas from drawing on the
   air, and in a very hot, full oven that can count for more. Give the deck a thermostat of 600, and a
   200 mm fire at (450, 540) with an extra heat of 100 and a reach of 1500. Load five margheritas at
   the best places, and wait 10 s. The air is at 532.6 °C with the door shut, 534.2 with it open, and
   535.7 with a 600 mm door open. The stone and the front pizzas do get less heat. I never saw this
   at 300 °C, and at 450 it was at most 0.3 °C.
3. **Should a mirrored oven bake a mirrored pizza?** With four wedges it did, but with eight the
   browning differed by up to 2 points, on floors that are a whole number of tiles wide. That's more
   of the last review's question 4, and matters only for narrow limits.
