# Notes

## Open questions about the spec
None.

## Rules that must always hold
Each holds in every paddock.

1. The tally is exactly the number of cattle now beyond the gate, even when some turn back.
2. No animal is lost, and none gets past the fence except by the gate, or passes through a wing.
3. An animal responds only to the riders and cattle within its own field of view.
4. An animal walks forward from a rider behind its shoulder, turns back from one ahead of it, and
   follows the companions that it sees.
5. A separated cow tries to rejoin her calf.
6. Too much pressure makes the herd circle, and calm work scores better than rough work.
7. The whole herd can be brought through before dusk, and it doesn't get there by itself.
8. Moving a post never changes the shape that its beat has wherever there's room for it. A rider and
   his beat stay in the near paddock, and a beat reaches at most 14 m along each axis.
9. Every cell of the near paddock that holds cattle shows one of them, with a mark that's true of
   it, unless a rider's number is there.
10. No animal is ever in water or brush, or steps across either, and no wing touches them.
11. An animal does just what it would if all that the thicket hides from it weren't there.
12. No cow stalls, however many cattle are around her. To stall is to stay within half a meter of
    one spot for 15 seconds, while she's calm, no rider is within 11 m, her calf is over 5 m off,
    and no wing pens one from the other.
13. In Corner, Lagoon and Thicket, careful work by the keys alone can bring all two hundred through
    for 1,800 points or more. README's opening, with `0` nudged east every 12 seconds without
    looking, scores under 1,000 there.
14. A wing that's been put back stands exactly as it did when the day began.
15. `x` on a wing leaves the other wing, the posts, the beats and the clock as they were.
16. On 80 by 24 or more, a wing looks shut at the boundary just when it is.
17. The status line's count of penned cattle is exact. An animal is penned when it's in the near
    paddock, between the fence and a wing whose tip is at the boundary.

## Other rules
- The field, the fence, the riders' first posts and each numbered herd are the same in every
  paddock. In meters east of the west edge and south of the north edge, the gateposts are at 18 and
  24 south in Home and Lagoon, 30 and 36 in Corner, and 6 and 12 in Thicket. Lagoon has water from
  46 to 50 east and 16 to 26 south, and Thicket has brush from 46 to 52 east and 18 to 28 south.
  Both include their edges.
- Cattle walk around water and brush as they follow a wing. Riders pass through.
- An animal sees all around but for 60 degrees behind it, and not along a line that touches the
  brush. So nobody sees a rider who's in it. Water, fences and other cattle hide nothing.
- It heeds riders within 11 m and cattle within 12 m. A cow knows her own calf at any distance. The
  field is 80 m by 42 m.
- An animal follows only the companions that it sees within 7 m and that aren't coming toward it.
- If several riders are near, the nearest that it sees decides whether it turns back. It finishes a
  turn once it has begun one.
- Twenty of the two hundred are calves. A cow is separated if hers is over 5 m away, or behind the
  fence, a wing, water or brush. She looks around when it has been out of sight for six seconds.
- A cow who can't see her calf goes by where she last saw it. So one whose calf has just slipped
  behind the brush isn't a `!` at once.
- In Thicket she turns one circle after each six seconds, and walks on in between. If she has looked
  around, and has come to where she last saw her calf or has no way there, she goes clockwise around
  the brush until she sees it, and is a `!` meanwhile.
- A rider turns her back like any animal, and can hold her off while he stays. She keeps trying.
- A calf drifts toward its mother when it sees her within 12 m.
- A circling animal can't be steered, and a circling cow doesn't seek her calf until she settles.
  Till then she's drawn as circling like the rest, and not as a `!`.
- A cow who seeks her calf is a `!`, even if she's uneasy or can't see a rider. Any other animal is
  marked as blind only if it's calm, and sees none of the chosen riders whose rings it's in.
- Cattle steer away from each other but don't collide, so in a pressed herd several share one cell
  of the screen. But a cow who's looking around or going to her calf doesn't give way to them, or
  balk at the gate, unless a rider is pressing her.
- A wing is drawn unbroken from its gatepost to its number. A tip that's on the line between two
  rows is drawn in the one toward its gatepost.
- An animal that shares a cell with a wing is drawn in reverse. At the wing's tip, even on the
  fence, it takes the place of the number until it leaves. Elsewhere the fence hides an animal
  that's just beyond it.
- With 16 colors, no animal is drawn on ground of its own hue, bright or dark. The near paddock is
  black there. With 256, the fresh pasture is green all day.
- Cattle balk at the gate, and move clear of it once they're through.
- The gauchos stay on the near side of the fence. They pass over the wings.
- A post stops at the west edge, and 1 m from the fence and the north and south edges. So does the
  end of a beat, along each axis by itself, and the rider rides what's drawn.
- `w`, `a`, `s` and `d` work on the beat as it's drawn, and what's then drawn becomes its shape,
  along both axes. If the edge keeps the end from moving at all, nothing changes, and the status
  line says "The beat is at the edge of the paddock." `x` clears the beat for good.
- Under `0`, each rider takes or refuses an order by himself. If one beat is at the edge and another
  at its longest, the status line tells of the edge.
- A wing is straight and at most 24 m long, stays in the near paddock, and doesn't pass the middle
  of its gate. Its tip starts 6 m west of its post and 4 m out from the gate.
- Each refused press shows its notice for three seconds by the player's watch, unless a later order
  clears or replaces it.
- A move that would make a wing touch water or brush brings "The wing can't cross the lagoon." or
  "The wing can't cross the thicket." That comes after the other refusals, but before cattle in the
  way.
- With a wing chosen, `x` puts it back at once, whether the day is running, fast or paused, but not
  while a box is open. The wing stays chosen. That clears an earlier notice, even if the wing was
  there already.
- `x` carries the tip back in a straight line. If an animal is in or on the triangle between the
  gatepost, the tip and where the tip began, the wing doesn't move at all. Water and brush never
  stop it, since it's put down clear of them.
- Water and brush look unlike each other, the grass and every animal, even without color. They hide
  no animal, rider, post or beat. A ring's dots are drawn over them.
- While any cattle are penned, the status line says "N penned behind a wing. Move its tip off the
  boundary.", where N counts both wings. A refusal, circling and uneasy cattle come before that, and
  cows looking for calves come after.
- The day ends as soon as all two hundred are through. Each paddock has its own best score, from
  finished days only, which lasts until the program ends. A finished day of 0 points is a best too.
- The day stands still while `p` lists the paddocks. Choosing one starts a fresh day with the same
  herd number, even if it's the paddock that you're in. Esc goes back to the day or its results.
  Starting over and a new herd keep the paddock.
- `--paddock` with any other name than the four exits with 2, and names them.
