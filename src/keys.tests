import ./fences { Wing }
import ./field { at }
import ./paddock { Paddock }
import ./player { Player, down, left, right, up }

const edge_notice = "The beat is at the edge of the paddock."

test "the arrows move the chosen rider's post, and wasd his beat" {
  var player = Player.new()
  expect player.press("1{right}{right}{down}ssd").contains("Fierro")
  expect player.app.drive.riders.map(rider => rider.post)
    == [at(7.0, 9.0), at(3.0, 21.0), at(3.0, 35.0)]
  expect player.app.drive.riders[0].beat_end() == at(9.0, 13.0)
  _ = player.press("wa")
  expect player.app.drive.riders[0].beat_end() == at(7.0, 11.0)
  _ = player.press("x")
  expect player.app.drive.riders[0].beat_end() == at(7.0, 9.0)
}

test "0 gives an order to all three riders" {
  var player = Player.new()
  _ = player.press("0{up}")
  expect player.app.drive.riders.map(rider => rider.post.y) == [5000, 19_000, 33_000]
}

test "a beat stops at the fence, and springs back as its post moves away" {
  var player = Player.new()
  expect player.beat_after(:cruz, " 2ddddd{right.repeat(25)}") == (at(53.0, 21.0), at(57.0, 21.0))
  expect player.beat_after(:cruz, right.repeat(2)) == (at(57.0, 21.0), at(57.0, 21.0))
  expect player.beat_after(:cruz, left.repeat(27)) == (at(3.0, 21.0), at(13.0, 21.0))
  expect player.press("").contains("2·········○")
}

test "a beat stops when the edge stops its post" {
  var player = Player.new()
  expect player.beat_after(:cruz, " 2ddddd{left.repeat(7)}") == (at(0.0, 21.0), at(10.0, 21.0))
}

test "the keys work on a squeezed beat as it's drawn" {
  (key, end) = each(("a", 5.0), ("x", 3.0), ("d", 13.0))
  var player = Player.new()
  expect player.press(" 2ddddd{right.repeat(25)}{key}").contains(edge_notice) == (key == "d")
  expect player.beat_after(:cruz, left.repeat(25)) == (at(3.0, 21.0), at(end, 21.0))
}

test "the edge squeezes a beat along each axis by itself" {
  var player = Player.new()
  expect player.beat_after(:fierro, " 1wwwdd{up.repeat(3)}") == (at(3.0, 1.0), at(7.0, 1.0))
  expect player.beat_after(:fierro, down.repeat(3)) == (at(3.0, 7.0), at(7.0, 1.0))
}

test "a beat can't be stretched past the edge, and the player is told" {
  var player = Player.new()
  expect not player.press(" 1www").contains(edge_notice)
  expect player.press("w").contains(edge_notice)
  expect player.beat_after(:fierro, down.repeat(3)) == (at(3.0, 13.0), at(3.0, 7.0))
}

test "a beat that's too long is refused, and wasd on a wing only clears the notice" {
  var player = Player.new()
  expect player.beat_after(:cruz, " 2ddddddd") == (at(3.0, 21.0), at(17.0, 21.0))
  expect player.status().contains("The herd is grazing.")
  (riders, fences) = (player.app.drive.riders, player.app.drive.fences)
  expect player.status("d").contains("A beat can't be any longer.")
  expect player.status("4").contains("A beat can't be any longer.")
  for key in ["w", "a", "s", "d"] {
    expect player.status(key).contains("The herd is grazing.")
    expect player.app.drive.riders == riders and player.app.drive.fences == fences
  }
}

test "the arrows move a wing, and a refusal is explained for a few seconds" {
  var player = Player.new()
  _ = player.press("5{left}{down}")
  expect player.app.drive.fences.tip(:south) == at(50.0, 30.0)
  expect player.press(right.repeat(5)).contains("this side of the fence")
  expect not player.wait(31).contains("this side of the fence")
}

test "the arrows can't carry a wing into the herd" {
  var player = Player.new()
  expect not player.press("4{left.repeat(7)}").contains("cattle in the way")
  expect player.press(down).contains("cattle in the way")
  expect player.app.drive.fences.tip(:north) == at(38.0, 14.0)
}

test "the arrows can roll a wing right up to its gatepost" {
  var player = Player.new()
  _ = player.press("4{down.repeat(2)}{right.repeat(3)}")
  expect player.app.drive.fences.tip(:north) == at(58.0, 18.0)
}

test "a wing runs along the boundary only as far as it reaches" {
  var player = Player.new()
  keys = " 5{right.repeat(3)}{down.repeat(7)}{left.repeat(7)}"
  expect player.tip_after(:south, keys) == at(44.0, 41.999)
  expect player.status().contains("The herd is grazing.")
  expect player.tip_after(:south, left) == at(44.0, 41.999)
  expect player.status().contains("The wing won't reach any further.")
}

test "in Corner the wings start from its gateposts, and stop at the middle of its gate" {
  var player = Player.new(:corner)
  fences = player.app.drive.fences
  expect (fences.tip(:north), fences.tip(:south)) == (at(52.0, 26.0), at(52.0, 40.0))
  expect not player.press(" 5{up.repeat(3)}").contains("The wing can't")
  expect player.press(up).contains("The wing can't pass the middle of the gate.")
  expect player.app.drive.fences.tip(:south) == at(52.0, 34.0)
}

test "a wing can't be laid on the corner of the lagoon" {
  var player = Player.new(:lagoon)
  expect not player.press(" 4{left.repeat(4)}").contains("The wing can't")
  expect player.press(left).contains("The wing can't cross the lagoon.")
  expect player.app.drive.fences.tip(:north) == at(44.0, 14.0)
}

test "a wing can't be laid on the corner of the thicket" {
  var player = Player.new(:thicket)
  expect player.press(" 5{down}").contains("The wing can't cross the thicket.")
  expect player.app.drive.fences.tip(:south) == at(52.0, 16.0)
}

test "x puts back only the chosen wing, and the arrows go on from there" {
  var player = Player.new()
  expect player.tip_after(:north, " 4{up.repeat(6)}{left.repeat(4)}") == at(44.0, 2.0)
  expect player.tip_after(:south, "5{down.repeat(6)}{left.repeat(4)}") == at(44.0, 40.0)
  expect player.tip_after(:south, "x") == at(52.0, 28.0)
  expect player.app.drive.fences.tip(:north) == at(44.0, 2.0)
  expect player.tip_after(:north, "4x") == at(52.0, 14.0)
  expect player.tip_after(:north, left) == at(50.0, 14.0)
}

test "x puts a wing back exactly from the boundary, and a second x changes nothing" {
  var player = Player.new()
  expect player.tip_after(:south, " 5{down.repeat(7)}") == at(52.0, 41.999)
  expect player.tip_after(:south, "x") == at(52.0, 28.0)
  screen = player.press("")
  expect player.press("x") == screen and screen.contains("The herd is grazing.")
  expect player.is_starting(1, :home)
}

test "x puts back a wing that's rolled up" {
  var player = Player.new()
  expect player.tip_after(:north, " 4{right.repeat(3)}{down.repeat(2)}") == at(58.0, 18.0)
  expect player.tip_after(:north, "x") == at(52.0, 14.0)
}

test "x puts a wing back by its own paddock's gate" {
  var corner = Player.new(:corner), thicket = Player.new(:thicket)
  expect corner.tip_after(:south, " 5{up.repeat(3)}") == at(52.0, 34.0)
  expect corner.tip_after(:south, "x") == at(52.0, 40.0)
  expect thicket.tip_after(:north, " 4{up}{left.repeat(2)}") == at(48.0, 0.0)
  expect thicket.tip_after(:north, "x") == at(52.0, 2.0)
}

test "x puts back a wing whose tip is beyond the thicket" {
  var player = Player.new(:thicket)
  expect player.tip_after(:south, " 5{right}{down.repeat(9)}{left.repeat(2)}") == at(50.0, 34.0)
  expect player.tip_after(:south, "x") == at(52.0, 16.0)
}

type Presses = Int where 1 <= it <= 12

test "wherever the arrows take a wing, x restores the day's start or tells of cattle in the way" (
  paddock: Paddock,
  wing: Wing,
  moves: [(Step, Presses); 6],
) {
  var player = Player.new(paddock)
  fresh = player.press(" {Int(wing) + 4}")
  for (step, times) in moves {
    _ = player.press([up, left, down, right][Int(step)].repeat(times))
  }

  tip = player.app.drive.fences.tip(wing)
  screen = player.press("x")
  if screen.contains("There are cattle in the way.") {
    // Only a wing that reaches west of 46 m can be among a new herd.
    expect tip.x < 46_000 and player.app.drive.fences.tip(wing) == tip
  } else {
    expect screen == fresh and player.is_starting(1, paddock)
  }
}

test "putting a wing back clears a notice at once" {
  var player = Player.new(:lagoon)
  expect player.press(" 4{left.repeat(5)}").contains("The wing can't cross the lagoon.")
  expect player.app.drive.fences.tip(:north) == at(44.0, 14.0)
  expect player.press("x").contains("The herd is grazing.")
  expect player.app.drive.fences.tip(:north) == at(52.0, 14.0)
}

test "x clears a notice even if the wing is there already, but not if a rider is chosen" {
  var player = Player.new(:thicket)
  expect player.press(" 5{down}2x").contains("The wing can't cross the thicket.")
  expect player.press("5x").contains("The herd is grazing.") and player.is_starting(1, :thicket)
}

test "x on a wing leaves the beats, and x on riders leaves the wings" {
  var player = Player.new()
  beat = (at(3.0, 21.0), at(9.0, 21.0))
  expect player.beat_after(:cruz, " 2ddd") == beat
  expect player.beat_after(:cruz, "4{up.repeat(3)}x") == beat
  expect player.beat_after(:cruz, "{up.repeat(3)}{each("0", "2")}x") == (beat.0, beat.0)
  expect player.app.drive.fences.tip(:north) == at(52.0, 8.0)
}

test "x does nothing while a box is open, and works while the day runs" {
  (open, close) = each(("?", "\r"), ("p", "\x1b"), ("q", "\x1b"))
  (pace, ticks) = each((" ", 20), (" f", 80))
  var player = Player.new()
  expect player.tip_after(:north, " 4{up.repeat(3)}") == at(52.0, 8.0)
  expect player.tip_after(:north, "{open}x{close}") == at(52.0, 8.0)
  _ = player.press(pace)
  _ = player.wait(20)
  expect player.tip_after(:north, "x") == at(52.0, 14.0)
  expect player.app.drive.ticks_left == 3000 - ticks
  _ = player.wait(20)
  expect player.app.drive.ticks_left == 3000 - 2 * ticks
}

test "x does nothing behind the day's results" {
  set_time_limit(120s)
  var player = Player.new()
  _ = player.press("4{up}")
  player.run_to_end()
  expect player.press("").contains("Herd 1: Dusk")
  expect player.tip_after(:north, "x") == at(52.0, 12.0)
}

// Whether an animal is in the triangle of (58, 18), (52, 2) and (52, 14).
fn Player.has_cattle_in_the_way(self) -> Bool {
  @app.drive.herd.cattle.any(animal => {
    (west, north) = (58_000 - animal.spot.x, 18_000 - animal.spot.y)
    west <= 6000 and 4 * west <= 6 * north <= 16 * west
  })
}

test "x doesn't swing a wing over cattle, says so, and works once they've gone" {
  set_time_limit(120s)
  var player = Player.new()
  player.open()
  expect player.tip_after(:north, "4{right.repeat(4)}0") == at(52.0, 2.0)
  while player.app.is_running() and player.app.drive.herd.tally() < 20 { player.nudge() }
  expect player.has_cattle_in_the_way()
  expect player.press("4x").contains("There are cattle in the way.")
  expect player.app.drive.fences.tip(:north) == at(52.0, 2.0)

  _ = player.press("0")
  while player.app.is_running() and player.has_cattle_in_the_way() { player.nudge() }

  expect not player.press("4x").contains("cattle in the way")
  expect player.app.drive.fences.tip(:north) == at(52.0, 14.0)
}

test "space stops the day, and f hurries it" {
  var player = Player.new()
  expect player.press(" ").contains("PAUSED") and player.wait(10).contains("5:00")
  expect player.press(" f").contains("FAST") and player.wait(10).contains("4:56")
}

test "a pause is shown before a fast pace, and starting over ends both and chooses Cruz" {
  var player = Player.new()
  expect player.status(" f").ends_with("PAUSED") and player.status(" ").ends_with("FAST")
  expect player.tip_after(:south, "5{down.repeat(2)}x") == at(52.0, 28.0)
  expect player.press(" qr").contains("5:00 until dusk")
  expect player.status() == "Cruz  The herd is grazing."
  expect player.wait(10).contains("4:59 until dusk")
}
