# One Gate on the Pampas

A game for the terminal. You have three gauchos, two fence wings and five minutes of daylight to
ease two hundred cattle through one gate.

    stet build
    tmp/main                    # a random herd
    tmp/main --herd 3           # the same herd every time
    tmp/main --paddock lagoon   # or home, corner or thicket

It's best on a terminal of 80 by 24 or more. It needs no color, but its font has to have the marks
below.

## Playing
Each arrow is an animal, and points the way it faces. The pale, dotted ring around a rider is where
cattle feel him. Come behind an animal's shoulder and it walks on. Come ahead and it turns back.
Right on its tail you're in its blind spot. The rest follow those they see. If cattle are uneasy or
circling, back off. A `!` is a cow who's looking for her calf, and she'll come back through the gate
for it.

| The animal | Grown | Calf | Color |
|-|-|-|-|
| is calm | `→` | `>` | white |
| can't see your rider | `⇨` | `▷` | blue |
| is uneasy | `⇒` | `⊃` | yellow, and underlined |
| is circling | `➡` | `►` | red |

| Key | What it does |
|-|-|
| `1` `2` `3`, `0` | choose a rider, or all three |
| `4` `5` | choose the north or the south wing |
| arrows | move the rider's post, or the wing's tip |
| `w` `a` `s` `d`, `x` | stretch a beat out from the post, or clear it |
| `x`, with a wing chosen | put the wing back where it began the day, unless cattle are in its way |
| space, `f` | pause, which still takes orders, or run the day four times as fast |
| `p` | list the paddocks and your best in each, and start a fresh day in one |
| `?`, `q` | help, and quit or start over |

To begin in Home, open both wings into a wide funnel. Post the riders in an arc behind the herd,
each with a beat across its back, and then press `0` and nudge them east a step at a time. Roll a
wing up to free the strays behind it, and ride along the boundary to get one out of a corner. A wing
that's run to the boundary pens any cattle behind it, and the status line counts them. A beat that's
squeezed against an edge springs back as its post moves away.

Each head beyond the gate is worth 2 to 10 points, by how calm you kept the herd. Finishing early
adds a little. Anything over 2,000 is fine work.

## The paddocks
Cattle walk around water (`≈`) and brush (`#`), and no wing can cross either. Riders pass through.
Cattle see across water, but not through brush. Outside Home, nudging blindly will stampede them.

| Paddock | The ground | A hint |
|-|-|-|
| Home | open, with the gate straight ahead | Begin as above. |
| Corner | the gate is far to the south | Run the north wing out long, and the south wing to the boundary. Swing the arc around to the northwest, and push toward the gate, not the fence. |
| Lagoon | water lies before the gate | Open both wings to the boundary, and keep well back while the herd parts around the water. Once nearly half are through, narrow the funnel and follow them in, on longer beats. |
| Thicket | the gate is far to the north, with brush to the south of the way in | Run the north wing to the boundary. Push the herd north first, and then east along the top of the brush, keeping where they can see you. Roll up the south wing for the last strays. |

## What's proved
All of this holds in every paddock. Which key gives which order, and what the screen shows, are only
tested.

- **The tally** is the number of cattle beyond the gate. The day ends just when they're all through
  or it's dusk.
- **No animal is lost.** The herd is always two hundred head, and each cow keeps her own calf. An
  animal passes the fence only between the gateposts, and never steps across a wing.
- **Water and brush.** No animal is ever in either, or steps across either, and no wing touches
  them. That a new herd starts clear of them is checked as each day begins.
- **Sight.** Every animal does just what it would if the riders and cattle that it can't see weren't
  there, and it can't see through the thicket. It sees a rider where he is, and not at his post. Of
  the cattle in view, it notices just those within 12 m, and a cow notices her calf at any distance.
  The angles of its field of view, and what it does about what it sees, are only tested.
- **A wing** is at most 24 m long, stays in the near paddock and doesn't pass the middle of its
  gate. It's never swung over an animal. A move is refused only if it would break these limits, or
  the game finds cattle, water or brush in the way.
- **Putting a wing back** leaves it exactly as it began the day, with its tip 6 m west of its post
  and 4 m out from the gate, and clears any notice. If the game finds cattle in the way, the wing
  stays, and there's a notice. Either way the other wing, the posts, the beats, the cattle and the
  clock are as they were.
- **What's in the way** of a wing, a step or an animal's view is never missed. That the game finds
  nothing there when the way is clear is only tested. So it isn't proved that a wing with a clear
  way will move, or go back.
- **An animal counts as penned** just when it's in the near paddock, between the fence and a wing
  whose tip is at the boundary. That the status line adds them up is only tested.
- **A rider** and his beat stay on the near side of the fence, and the beat reaches at most 14 m
  along each axis. Moving a post never changes its beat's shape: only an edge holds the end back,
  and the beat is as it was once the post is back. That he rides it, and how it's stretched and
  cleared, are only tested.
- **The score** is 2 to 10 points a head, and up to 200 more for finishing early. With the rest the
  same, more cattle, more calm or more daylight left never scores less. If the calm is the same, and
  at least 50%, finishing three seconds sooner scores more. Getting the whole herd through beats any
  day whose calm is lower by 13 or more, as 90% beats 77%, however fast that day was. Every animal's
  stress is added up all day, but how that total becomes the calm is only tested.
- **A paddock's best score** counts only the days that were finished there. Starting over or
  changing paddocks lowers no best score, and starting over keeps the paddock.

## What's only tested
- Cattle walk on, turn back, follow, keep their distance, balk at the gate, circle and settle. They
  heed riders within 11 m, and never leap. They walk around water and brush, and see across water.
- Where each paddock's gate is.
- A calf goes to its mother. A cow finds her calf around the wings and through the gate, alone, in
  a whole herd and with riders about. A rider who stands in her way holds her off until he leaves.
  She goes around water and brush however the wings are set, short of penning her, and searches
  behind the thicket. She doesn't stall in a crowd, by a wing, the fence, water or brush.
- A rider gets to his post and rides his beat, at no more than a trot.
- On a few sample herds, steady work gets them all through, rough work scores far less, and a herd
  that's left alone doesn't make the trip. Four whole days in Home end just as recorded.
- With herd 1 in each of the other paddocks, a player who follows the hint by the keys gets them all
  through for 1,800 or more, and one who nudges east every 12 seconds scores under 1,000.
- The screen, including the tally and the scores that it shows, the keys, `--herd` and `--paddock`.
  No water, brush, wing or wing's number hides an animal, and each animal's mark is true of it. On
  any terminal, no two marks are alike, and a rider's ring shows. The help's marks are the field's.
  With 16 colors, no animal stands on its own hue, and with 256 the pasture is green.
- On 80 by 24 or more, a wing looks shut at the boundary just when it is, and is drawn unbroken from
  its gatepost to its number. Each refusal is shown for three seconds.

## What's checked at run time
The proofs don't rule out a crash. Indexes and arithmetic that aren't proved safe are checked as the
game runs, and so is the calm's range of 0 to 100.
