# Notes

## Rules that must always hold
Each holds in every paddock, unless it names some.

1. The tally is exactly the number of cattle now beyond the gate, even when some turn back.
2. No animal is lost. None gets past the fence except by the gate, passes through a wing, or is ever
   in water or brush or steps across either. No wing touches water or brush.
3. An animal responds only to the riders and cattle within its own field of view. It does just what
   it would if the rest, including all that the thicket hides from it, weren't there.
4. An animal walks forward from a rider behind its shoulder, turns back from one ahead of it, and
   follows the companions that it sees.
5. A separated cow tries to rejoin her calf, and never stalls, however many cattle are around her.
   To stall is to stay within half a meter of one spot for 15 seconds, while she's calm, no rider is
   within 11 m, her calf is over 5 m off, and no wing pens one from the other.
6. Too much pressure makes the herd circle, and calm work scores better than rough work.
7. The whole herd can be brought through before dusk, and it doesn't get there by itself. In Corner,
   Lagoon and Thicket, careful work by the keys alone can do that for 1,800 points or more, and
   README's opening, with `0` nudged east every 12 seconds without looking, scores under 1,000.
8. Moving a post never changes the shape that its beat has wherever there's room for it. A rider and
   his beat stay in the near paddock, and a beat reaches at most 14 m along each axis.
9. A wing that's been put back stands exactly as it did when the day began. `x` on a wing leaves the
   other wing, the posts, the beats and the clock as they were.
10. Every cell of the near paddock that holds cattle shows one of them, with a mark that's true of
    it, unless a rider's number is there.
11. On 80 by 24 or more, a wing looks shut at the boundary just when it is.
12. The status line's count of penned cattle is exact. An animal is penned when it's in the near
    paddock, between the fence and a wing whose tip is at the boundary.

## Other rules

### The ground
- The field is 80 m by 42 m. It, the fence, the riders' first posts and each numbered herd are the
  same in every paddock.
- In meters east of the west edge and south of the north edge, the gateposts are at 18 and 24 south
  in Home and Lagoon, 30 and 36 in Corner, and 6 and 12 in Thicket. Lagoon has water from 46 to 50
  east and 16 to 26 south, and Thicket has brush from 46 to 52 east and 18 to 28 south. Both include
  their edges.

### Cattle
- An animal sees all around but for 60 degrees behind it, and not along a line that touches the
  brush. So nobody sees a rider who's in it. Fences and other cattle hide nothing.
- An animal follows only the companions that it sees within 7 m and that aren't coming toward it.
- If several riders are near, the nearest that it sees decides whether it turns back. It finishes a
  turn once it has begun one.
- A circling animal can't be steered.
- Cattle steer away from each other but don't collide, so in a pressed herd several share one cell
  of the screen.
- Cattle follow a wing that's in their way, and move clear of the gate once they're through.

### Cows and calves
- Twenty of the two hundred are calves. A calf drifts toward its mother when it sees her within
  12 m.
- A cow is separated if her calf is over 5 m away, or behind the fence, a wing, water or brush. If
  she can't see it, she goes by where she last saw it. So one whose calf has just slipped behind the
  brush isn't a `!` at once.
- She looks around when it has been out of sight for six seconds. In Thicket she turns one circle
  after each six seconds, and walks on in between. If she has looked around there, and has come to
  where she last saw her calf or has no way to that spot, she goes clockwise around the brush until
  she sees it, and is a `!` meanwhile.
- A cow who's looking around or going to her calf doesn't give way to other cattle, or balk at the
  gate, unless a rider is pressing her. A rider turns her back like any animal.
- A circling cow doesn't seek her calf until she settles.

### Orders
- The gauchos pass over the wings.
- A post stops at the west edge, and 1 m from the fence and the north and south edges. So does the
  end of a beat, along each axis by itself, and the rider rides what's drawn.
- `w`, `a`, `s` and `d` work on the beat as it's drawn, and what's then drawn becomes its shape,
  along both axes. If the edge keeps the end from moving at all, nothing changes, and the status
  line says "The beat is at the edge of the paddock." `x` clears the beat for good.
- Under `0`, each rider takes or refuses an order by himself. If one beat is at the edge and another
  at its longest, the status line tells of the edge.
- A wing is straight. A move that would make it touch water or brush brings "The wing can't cross
  the lagoon." or "The wing can't cross the thicket." That comes after the other refusals, but
  before cattle in the way.
- With a wing chosen, `x` puts it back at once, whether the day is running, fast or paused, but not
  while a box is open. The wing stays chosen. That clears an earlier notice, even if the wing was
  there already.
- `x` carries the tip back in a straight line. If an animal is in or on the triangle between the
  gatepost, the tip and where the tip began, the wing doesn't move at all. Water and brush never
  stop it, since it's put down clear of them.
- A notice's three seconds go by the player's watch, and start afresh with each refused press. A
  later order can clear or replace it sooner.

### The screen
- A cow who seeks her calf is a `!`, even if she's uneasy or can't see a rider, but a circling cow
  is drawn as circling. Any other animal is marked as blind only if it's calm, and sees none of the
  chosen riders whose rings it's in.
- A wing's tip that's on the line between two rows is drawn in the one toward its gatepost.
- An animal that shares a cell with a wing is drawn in reverse. At the wing's tip, even on the
  fence, it takes the place of the number until it leaves. Elsewhere the fence hides an animal
  that's just beyond it.
- With 16 colors, the near paddock is black.
- Water and brush look unlike each other, the grass and every animal, even without color. They hide
  no rider, post or beat. A ring's dots are drawn over them.
- While any cattle are penned, the status line says "N penned behind a wing. Move its tip off the
  boundary.", where N counts both wings. A refusal, circling and uneasy cattle come before that, and
  cows looking for calves come after.

### Days and paddocks
- A best score lasts until the program ends. A finished day of 0 points is a best too.
- The day stands still while `p` lists the paddocks. Choosing one starts a fresh day with the same
  herd number, even if it's the paddock that you're in. Esc goes back to the day or its results. A
  new herd keeps the paddock.
- `--paddock` with any other name than the four exits with 2, and names them.
