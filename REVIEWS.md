# Reviews

## 2027-01-08, at 5e2f2a3
I found two bugs, and have two questions for the owner. A place is (meters east, meters south).

### What I tried
- The built game in a terminal: bad options, no terminal, resizing down to 1 by 1, a held key on
  320 by 90, the boxes, and starting over twice.
- README's opening with blind nudges, on herds 1 to 50 in each paddock. Outside Home the best was
  614 points, so rule 13 holds. Forty herds left alone in each paddock sent none through.
- 320 days of random orders, drawn at random sizes. None panicked, and every herd settled.
- A cow and her calf alone, with random wings. All 158,000 pairs from random places met again.
- About 1,000 days of pressing a herd forward and then leaving it, which found bug 1.

### Bug 1: among other cattle, a cow can stand at the water's edge for a minute and not go to her calf
**Input.** Use a `Session`, since the timing is exact: herd 85 in Lagoon, on 80 by 24. Give the keys
of `Player.open` in src/view.tests before the first tick. Press right after each 120 ticks, 14
times. After 120 more, at 2:00 until dusk, press left 30 times to take the riders away. Watch
animal 150, the `!` at the lagoon's southwest corner.

**The right answer.** She walks to her calf, which she can see 5 to 8 m north of her on the same
shore. She's calm, and no rider is within 40 m. SPEC.md has a separated cow try to rejoin her calf,
and NOTES.md says that cattle walk around water and don't collide.

**What it did.** From 1:40 to 0:40 she stayed at (45.999, 25.598), to the millimeter, facing
southeast into the water and away from her calf. Two to five cattle were within 1.7 m of her. The
status line kept counting her as looking for a calf, and she rejoined it by 0:30.

**How often.** With those keys on herds 1 to 100, some `!` with no rider near stayed within 0.3 m of
one spot for 30 seconds or more in 23 days in Lagoon, and in 11 in Thicket. Two more to try are
animal 111 of herd 72 in Lagoon, and animal 161 of herd 13 in Thicket.

It may be related that 2 of 117,000 lone cows that I set down against an edge stayed there for all
of 200 seconds. Both were in the narrow crook between the fence and a wing. I didn't get that by the
keys.

### Bug 2, a small one: the screen shows a gap where a wing shuts the gate
**Input.** `--herd 1` on 80 by 24, paused. Press `4`, right three times and down three times, and
then `5`, right three times and up three times. The tips are at (58, 20) and (58, 22).

**The right answer.** The north wing shuts the gate from 18 to 20 south, so it's drawn from its
gatepost to its `4`. The only way through is between the two tips.

**What it did.** Down the fence it draws `█`, open ground, `4`, `5`, `█`. The one opening that's
shown is the part that the north wing shuts.

### For the owner to decide
1. **Should `x` put a wing back when cattle are in its way?** NOTES.md asks this already, and it
   turns out to be the usual case just when the ticket wants the key. In Home, with README's opening
   and a nudge every 12 seconds, `x` was refused on one wing or both for 63% of the time that 180 or
   more were through, over herds 1 to 50. With herd 1, at 196 through and 1:00 to go, both wings say
   "There are cattle in the way." Cattle inside the funnel block it, as well as strays behind it.
2. **Should the player be told when a wing pens a calf away from its mother?** README names this
   gap, and its hints do run the wings to the boundary. In Home, with the north tip at (52, 0) and a
   calf behind that wing, its mother comes back through the gate and waits by the tip. The day can't
   be finished until the wing is moved, and the status line has no word for that.

## 2027-01-08, at d1d52e0
I found two new bugs, both on the screen, and that bug 1 reaches further than was known. The numbers
go on from the review above, whose bugs and questions are all still open.

### What I tried
- The built game in a terminal: Ctrl-Z and `fg`, Ctrl-C in a box, a paste, stray keys, the other
  code for an arrow, the fast clock against a real one, and screens from 40 by 12 to 120 by 40.
- Rule 12, against the program at b63a7c3. All 100 days of random orders in Home ended with the same
  tally, calm, score and fingerprint of the herd.
- Rule 13's blind nudges, on 240 days with herds from 51 to 9,999. The best was 740 points.
- 600 days of pressing a herd and then leaving it, in all four paddocks and with six settings of the
  wings. I watched for cows who stayed apart from their calves, or whose `!` was wrong. None
  panicked, and in Home no calm cow stayed apart for a minute.

### Bug 1 again: a cow stalls at the fence too, and there she didn't look around and wasn't a `!`
**Input.** A `Session` with herd 9017 in Corner, on 80 by 24. Before the first tick press `4`, down
twice and left three times, and `5`, up twice and left three times. Post the riders as `Player.open`
does. Press right after each 80 ticks, 20 times. After 40 more, press `x` and left 30 times. Watch
animal 170.

**The right answer.** NOTES.md has her look around once her calf has been out of sight for six
seconds. She'd see it, over 5 m off on open ground, and go to it as a `!`.

**What it did.** From 2:11 to 1:31 she stood at (57.999, 17.928), calm, among other cattle and with
no rider within 35 m. She didn't turn around, and wasn't a `!`. Her calf was 6 to 10 m behind her,
unseen for over 42 seconds.

So try a cure at the fence and the wings as well. With `--herd 9` in Thicket, the wings as they
start and the same riders, nudged 21 times, animal 193 stood against the south wing for 30 seconds.

### Bug 3: the south wing is drawn at the boundary when it's 2 m short, and cattle get out there
**Input.** Herd 18 in Home, in a `Session` on 80 by 24. Give the keys of `Player.open`, which leave
the south tip at (44, 40), and press right after each 120 ticks. Then play the day again, with `5`,
down and `0` added to the opening, which puts that tip at (44, 41.999).

**The right answer.** An open gap looks unlike a shut one, since README's hints tell the player to
run a wing to the boundary. The north tip's gap of 2 m does show, as a row of grass above the `4`.

**What it did.** The two openings give the same screen, in every cell and color, with the `5` on the
field's last row. In the first day, animal 197 walks through the unseen gap at 3:23, and is left in
the southeast corner. That day ends at dusk with 199 through and 1,974 points. The second ends with
all 200 and 2,034.

**How often.** With that opening, cattle were lost through the gap on 5 of herds 1 to 40. In Corner,
whose hint is to run the south wing to the boundary, it starts at (52, 40) and looks as if it's
there already. The press that shuts the gap changes nothing on the screen. The gap does show on 80
by 25, 100 by 30 and 120 by 40.

### Bug 4, a small one: a refusal that's repeated can vanish at once
**Input.** `--herd 1 --paddock lagoon`, paused. Press `4` and left five times, which brings "The
wing can't cross the lagoon." Press left again 2.9 seconds later.

**The right answer.** The second refusal is explained for a few seconds, as the first was.

**What it did.** A tenth of a second after that press, the status line said "The herd is grazing.",
as it does after a move that worked.

### For the owner to decide
3. **Is a search around the thicket too slow in a crowd?** NOTES.md has a cow always go clockwise,
   and she does, but among other cattle the long way can take a quarter of the day. In 27 of my 200
   days in Thicket, a calm cow with no rider near was still searching after a minute apart. One that
   I followed set out from the southwest corner, with her calf east of the brush. She went by the
   north side, and saw it after about 70 seconds.

## Since those reviews
All four bugs are fixed, and the owner has settled the three questions, as NOTES.md now says. The
rule 12 that's named above has been dropped, and another has its number.
