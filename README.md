# One Gate on the Pampas

A game for the terminal. You have three gauchos, two fence wings and five minutes of daylight to
ease two hundred cattle through one gate.

    stet build
    tmp/main              # a random herd
    tmp/main --herd 3     # the same herd every time

It's best on a color terminal of 80 by 24 or more.

## Playing
Each arrow is an animal, and points the way it faces. The pale ring around a rider is where cattle
feel him. Come behind an animal's shoulder and it walks on. Come ahead of it and it turns back.
Right on its tail you're in its blind spot, and it's drawn in blue. The rest follow those they see.
Yellow cattle are uneasy, and red ones are circling, so back off. A `!` is a cow who's looking for
her calf (`>`), and she'll come back through the gate for it.

| Key | What it does |
|-|-|
| `1` `2` `3`, `0` | choose a rider, or all three |
| `4` `5` | choose the north or the south wing |
| arrows | move the rider's post, or the wing's tip |
| `w` `a` `s` `d`, `x` | stretch a beat out from the post, or clear it |
| space, `f` | pause, which still takes orders, or run the day four times as fast |
| `?`, `q` | help, and quit or start over |

To begin, open both wings into a wide funnel. Post the riders in an arc behind the herd, each with
a beat across its back, and then press `0` and nudge them east a step at a time. Roll a wing up to
free the strays behind it, and ride along the boundary to get one out of a corner.

Each head beyond the gate is worth 2 to 10 points, by how calm you kept the herd. Finishing early
adds a little. Anything over 2,000 is fine work.

## What's proved
- The tally is the number of cattle beyond the gate, and the herd is always two hundred head.
- An animal changes sides only between the gateposts, and no step of its crosses a wing.
- An animal's next move is the same with or without a rider or another animal that it can't see.
  The angles of its field of view are only tested.
- More cattle or more calm never scores less. A whole herd that's through at dusk beats one that's
  13 points less calm, however fast that was. How stress lowers the calm is only tested.
- A beat is short, and on the near side of the fence.

## What's only tested
- Cattle walk on, turn back, follow, keep their distance, circle and settle, and a cow finds her
  calf around the wings and through the gate.
- A wing can't be swung over an animal.
- On a few sample herds, steady work gets them all through, rough work scores far less, and a herd
  that's left alone doesn't make the trip.
- The screen, including the tally that it shows, and the keys.

Indexes and arithmetic that aren't proved safe are checked at run time.
