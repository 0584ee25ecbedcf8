# Reviews

## 2027-01-08, at 5e2f2a3
I found two bugs, and have two questions for the owner. A place is (meters east, meters south).

### What I tried
- The built game in a terminal: bad options, no terminal, resizing down to 1 by 1, a held key on
  320 by 90, the boxes, and starting over twice.
- README's opening with blind nudges, on herds 1 to 50 in each paddock. Outside Home the best was
  614 points, so rule 13 holds. Forty herds left alone in each paddock sent none through.
- 320 days of random orders, drawn at random sizes. None panicked, and every herd settled.
- A cow and her calf alone, with random wings. All 158,000 pairs from random places met again.
- About 1,000 days of pressing a herd forward and then leaving it, which found bug 1.

### Bug 1: among other cattle, a cow can stand at the water's edge for a minute and not go to her calf
**Input.** Use a `Session`, since the timing is exact: herd 85 in Lagoon, on 80 by 24. Give the keys
of `Player.open` in src/view.tests before the first tick. Press right after each 120 ticks, 14
times. After 120 more, at 2:00 until dusk, press left 30 times to take the riders away. Watch
animal 150, the `!` at the lagoon's southwest corner.

**The right answer.** She walks to her calf, which she can see 5 to 8 m north of her on the same
shore. She's calm, and no rider is within 40 m. SPEC.md has a separated cow try to rejoin her calf,
and NOTES.md says that cattle walk around water and don't collide.

**What it did.** From 1:40 to 0:40 she stayed at (45.999, 25.598), to the millimeter, facing
southeast into the water and away from her calf. Two to five cattle were within 1.7 m of her. The
status line kept counting her as looking for a calf, and she rejoined it by 0:30.

**How often.** With those keys on herds 1 to 100, some `!` with no rider near stayed within 0.3 m of
one spot for 30 seconds or more in 23 days in Lagoon, and in 11 in Thicket. Two more to try are
animal 111 of herd 72 in Lagoon, and animal 161 of herd 13 in Thicket.

It may be related that 2 of 117,000 lone cows that I set down against an edge stayed there for all
of 200 seconds. Both were in the narrow crook between the fence and a wing. I didn't get that by the
keys.

### Bug 2, a small one: the screen shows a gap where a wing shuts the gate
**Input.** `--herd 1` on 80 by 24, paused. Press `4`, right three times and down three times, and
then `5`, right three times and up three times. The tips are at (58, 20) and (58, 22).

**The right answer.** The north wing shuts the gate from 18 to 20 south, so it's drawn from its
gatepost to its `4`. The only way through is between the two tips.

**What it did.** Down the fence it draws `█`, open ground, `4`, `5`, `█`. The one opening that's
shown is the part that the north wing shuts.

### For the owner to decide
1. **Should `x` put a wing back when cattle are in its way?** NOTES.md asks this already, and it
   turns out to be the usual case just when the ticket wants the key. In Home, with README's opening
   and a nudge every 12 seconds, `x` was refused on one wing or both for 63% of the time that 180 or
   more were through, over herds 1 to 50. With herd 1, at 196 through and 1:00 to go, both wings say
   "There are cattle in the way." Cattle inside the funnel block it, as well as strays behind it.
2. **Should the player be told when a wing pens a calf away from its mother?** README names this
   gap, and its hints do run the wings to the boundary. In Home, with the north tip at (52, 0) and a
   calf behind that wing, its mother comes back through the gate and waits by the tip. The day can't
   be finished until the wing is moved, and the status line has no word for that.
