# One Gate on the Pampas

This is a herding game for the terminal. You have three gauchos, two movable fence wings and five
minutes of daylight to ease two hundred cattle through one gate. Cattle that are pressed too hard
begin to circle, so calm, steady work scores best.

    stet build
    tmp/main                    # a random herd
    tmp/main --herd 3           # the same herd every time
    tmp/main --paddock lagoon   # or home, corner or thicket

It's best on a terminal of 80 by 24 or more. It needs no color, but its font has to have the marks
below.

## Your first day
You give each rider a *post*, and a *beat* to ride to and fro from it. Each *wing* is a length of
fence that swings from a gatepost. This day opens the wings into a funnel, and pushes the herd into
it with an arc of riders.

    tmp/main --herd 1

Press Enter to close the help, and then space at once to pause. Give these opening orders, where
`↑`×6 means six presses of the up arrow.

| Keys | What they do |
|-|-|
| `4` `↑`×6 `←`×4 | They open the north side of the funnel. |
| `5` `↓`×6 `←`×4 | They open its south side. |
| `1` `→`×5 `↓`×2 `wwwwddd` | They give Fierro the north end of the arc. |
| `3` `→`×5 `↑`×2 `ssssddd` | They give Sombra its south end. |
| `2` `→`×4 `↑`×3 `ssssss` | They give Cruz a beat across the back of the herd. |
| `0` | It chooses all three riders. |

Press space to ride on. Then nudge the riders east by pressing `→` once every 12 seconds, when the
clock shows 4:48, 4:36, 4:24 and so on. The day scores about 2,000 points. If your timing is exact,
the last animal goes through at 0:53, with the herd 100% calm, for 2,034. If it's a second or so
out, a stray may be left at dusk.

## Playing
Each arrow is an animal, and points the way it faces. The pale, dotted ring around a rider is where
cattle feel him. Come behind an animal's shoulder and it walks on. Come ahead and it turns back.
Right on its tail you're in its blind spot. The rest follow those they see. If cattle are uneasy or
circling, back off. A `!` is a cow who's looking for her calf, and she'll come back through the gate
for it.

| The animal | Grown | Calf | Color |
|-|-|-|-|
| is calm | `→` | `>` | white |
| can't see your rider | `⇨` | `▷` | blue |
| is uneasy | `⇒` | `⊃` | yellow, and underlined |
| is circling | `➡` | `►` | red |

| Key | What it does |
|-|-|
| `1` `2` `3`, `0` | choose a rider, or all three |
| `4` `5` | choose the north or the south wing |
| arrows | move the rider's post, or the wing's tip |
| `w` `a` `s` `d`, `x` | stretch a beat out from the post, or clear it |
| `x`, with a wing chosen | put the wing back where it began the day, unless cattle are in its way |
| space, `f` | pause, which still takes orders, or run the day four times as fast |
| `p` | list the paddocks and your best in each, and start a fresh day in one |
| `?`, `q` | help, and quit or start over |

Roll a wing up to its gatepost to free the strays behind it, and ride along the boundary to get one
out of a corner. A wing that's run to the boundary pens any cattle behind it, and the status line
counts them. A beat that's squeezed against an edge springs back as its post moves away.

Each head beyond the gate is worth 2 to 10 points, by how calm you kept the herd. Finishing early
adds a little. Anything over 2,000 is fine work.

## The paddocks
Cattle walk around water (`≈`) and brush (`#`), and no wing can cross either. Riders pass through.
Cattle see across water, but not through brush. Outside Home, nudging blindly will stampede them.

| Paddock | The ground | A hint |
|-|-|-|
| Home | open, with the gate straight ahead | Play it as in your first day. |
| Corner | the gate is far to the south | Run the north wing out long, and the south wing to the boundary. Swing the arc around to the northwest, and push toward the gate, not the fence. |
| Lagoon | water lies before the gate | Open both wings to the boundary, and keep well back while the herd parts around the water. Once nearly half are through, narrow the funnel and follow them in, on longer beats. |
| Thicket | the gate is far to the north, with brush to the south of the way in | Run the north wing to the boundary. Push the herd north first, and then east along the top of the brush, keeping where they can see you. Roll up the south wing for the last strays. |

## What's proved
These rules are proved for every herd and every paddock.

- **The tally is exact.** It's the number of cattle beyond the gate. The day ends just when they're
  all through or it's dusk.
- **No animal is lost.** The herd is always two hundred head, and each cow keeps her own calf. An
  animal passes the fence only between the gateposts, and never steps across a wing.
- **Cattle and wings stay out of water and brush.** No animal steps into either or across it, and no
  wing touches either.
- **Only what an animal sees can move it.** It does just what it would if the riders and cattle that
  it can't see weren't there, and it can't see through the thicket. It sees a rider where he is, and
  not at his post. Of the cattle in view, it notices just those within 12 m, and a cow notices her
  calf at any distance.
- **A wing keeps to its limits.** It's at most 24 m long, stays in the near paddock and doesn't pass
  the middle of its gate. It's never swung over an animal. A move is refused only if it would break
  these limits, or the game finds cattle, water or brush in the way.
- **A wing that's put back stands exactly as it began the day,** with its tip 6 m west of its post
  and 4 m out from the gate, and any notice is cleared. If the game finds cattle in the way, the
  wing stays, and there's a notice. Either way the other wing, the posts, the beats, the cattle and
  the clock are as they were.
- **The game never misses what's in the way** of a wing, a step or an animal's view.
- **An animal counts as penned** just when it's in the near paddock, between the fence and a wing
  whose tip is at the boundary.
- **A rider and his beat stay on the near side of the fence.** The beat reaches at most 14 m along
  each axis. Moving a post never changes its beat's shape: only an edge holds the end back, and the
  beat is as it was once the post is back.
- **Better work never scores less.** A day scores 2 to 10 points a head, and up to 200 more for
  finishing early. With the rest the same, more cattle, more calm or more daylight left never lowers
  the score. If the calm is the same, and at least 50%, finishing three seconds sooner raises it.
- **Calm work beats rough work.** Getting the whole herd through beats any day whose calm is lower
  by 13 or more, as 90% beats 77%, however fast that day was. Every animal's stress is added up all
  day.
- **A paddock's best score counts only the days that were finished there.** Starting over or
  changing paddocks lowers no best score, and starting over keeps the paddock.

## What's only tested
Tests check these rules on chosen or random cases.

- **A clear way is found to be clear.** So a wing with nothing in its way does move, or go back.
- **Cattle act on what they see.** Their shoulders and blind spots are at the right angles. They
  walk on, turn back, follow, keep their distance, balk at the gate, circle and settle. They heed
  riders within 11 m, and never leap. They walk around water and brush, and see across water.
- **A cow finds her calf,** and a calf goes to its mother. She goes through the gate and around
  wings, water and brush, unless a wing pens one from the other, and she searches behind the
  thicket. She doesn't stall, even in a crowd. A rider who stands in her way holds her off until he
  leaves.
- **A rider follows his orders.** He gets to his post and rides his beat, at no more than a trot,
  and the beat is stretched and cleared as he's told.
- **Steady work wins.** On a few sample herds it gets them all through, rough work scores far less,
  and a herd that's left alone doesn't make the trip. Four whole days in Home end just as recorded,
  and so does the first day above.
- **The other paddocks need care.** With herd 1 in each, a player who follows the hint by the keys
  gets them all through for 1,800 or more. One who plays the first day's keys scores under 1,000.
- **The calm follows from the total stress.** It halves for each 30 seconds that the whole herd
  spends at full stress.
- **The keys and the options do what this page says,** and each paddock's gate is where it says.
- **The screen is true of the game.** That includes the tally, the scores and the count of penned
  cattle. No water, brush, wing or wing's number hides an animal, and each animal's mark is true of
  it. Each refused order is explained for three seconds. On 80 by 24 or more, a wing looks shut at
  the boundary just when it is, and is drawn unbroken from its gatepost to its number.
- **The marks can be read on any terminal.** No two are alike, a rider's ring shows, and the help's
  marks are the field's. With 16 colors, no animal stands on its own hue, bright or dark, and with
  256 the pasture is green all day.

## What's checked at run time
The proofs don't rule out a crash. Indexes and arithmetic that aren't proved safe are checked as the
game runs, and so is the calm's range of 0 to 100. As each day begins, the game checks that the new
herd is clear of water and brush.
