# Notes

## Open questions about the spec
- An animal responds only to what it sees, yet a separated cow tries to rejoin her calf. What if she
  can't see it? Here she doesn't hear it or know where it is. She goes by where she last saw it.
- May the gauchos ride through the gate? Here they stay on the near side of the fence.

## Rules that must always hold
1. The tally is exactly the number of cattle now beyond the gate, even when some turn back.
2. No animal is lost, and none gets past the fence except by the gate, or passes through a wing.
3. An animal responds only to the riders and cattle within its own field of view.
4. An animal walks forward from a rider behind its shoulder, turns back from one ahead of it, and
   follows the companions that it sees.
5. A separated cow tries to rejoin her calf.
6. Too much pressure makes the herd circle, and calm work scores better than rough work.
7. The whole herd can be brought through before dusk, and it doesn't get there by itself.
