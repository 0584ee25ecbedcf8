import ./animal { Animal }
import ./fan { Fan }
import ./field { Spot, meter }

// Only this module's tests may write a Drive's herd. See `set_down` in herd.tests.
pub fn set_down(edit drive: Drive, animal: Animal) { herd.set_down(edit drive.herd, animal) }

type Manner = steady | rough

// A player who pushes the herd straight at the gate.
fn Drive.give_orders(edit self, manner: Manner) {
  usual = Fan { aim: @fences.paddock.gate(), angles: [0.9, 0.0, -0.9], half_beat: 4.0, gap: 6.5 }
  fan = match manner {
    :steady => usual.eased_for(@herd.cattle)
    :rough => Fan { ..usual, gap: 3.0 }
  }

  for index, (post, end) in fan.beats(@herd.cattle) {
    edit rider = @riders[index]
    (east, south) = meters_between(rider.post, post)
    rider.move_post(east, south)
    (end_east, end_south) = meters_between(rider.beat_end(), end)
    rider.stretch_beat(end_east, end_south) catch _ {}
  }
}

// Once the funnel is empty, the wings only trap the strays behind them.
fn Drive.roll_up_idle_wings(edit self) {
  gate = @fences.paddock.gate()
  if @herd.cattle.any(
    animal => not animal.spot.is_beyond_gate() and @fences.allow(animal.spot, gate)
  ) {
    return
  }

  for wing in Wing.all { @move_wing(wing, @fences.gatepost(wing)) }
}

fn meters_between(from: Spot, to: Spot) -> (i8, i8) {
  (i8((to.x - from.x) / meter), i8((to.y - from.y) / meter))
}

// Opens the wings into a funnel, and gives new orders every three seconds. It also keeps a tally of
// its own, as someone would who sat on a gatepost.
fn played(seed: Int, manner: Manner) -> Drive {
  var drive = Drive.new(seed), counted = 0
  drive.move_wing(:north, at(45.0, 3.0))
  drive.move_wing(:south, at(45.0, 39.0))
  for tick in 0..day_ticks {
    if tick % 30 == 0 {
      drive.give_orders(manner)
      drive.roll_up_idle_wings()
    }

    before = drive.herd.cattle.map(animal => animal.spot)
    drive.tick()
    for id, animal in drive.herd.cattle {
      if before[id].x < 58_000 <= animal.spot.x { counted += 1 }
      if animal.spot.x < 58_000 <= before[id].x { counted -= 1 }

      // No animal leaps, and its heading keeps a length of 1, which the angles of sight rely on.
      expect before[id].is_within(241, animal.spot)
      expect (animal.heading.length() - 1.0).abs() < 1e-9
    }

    expect drive.herd.tally() == counted
  }

  drive
}

// This changes if any animal ends the day a millimeter from where it did. Take the fingerprints
// below afresh when cattle are meant to behave differently.
fn Drive.fingerprint(self) -> Int {
  @herd.cattle.sum(animal => (animal.id + 1) * (animal.spot.x + 3 * animal.spot.y))
}

test "steady work brings the whole herd through before dusk" {
  set_time_limit(120s)
  (seed, fingerprint) = each((1, 2_644_968_309), (2, 2_639_727_852))
  drive = played(seed, :steady)
  expect drive.ending() == :all_through and drive.calm() >= 85 and drive.score() > 1800
  expect drive.fingerprint() == fingerprint
}

test "the same orders at close quarters upset the herd, and score far less" {
  set_time_limit(120s)
  (seed, fingerprint) = each((1, 2_367_806_076), (2, 2_139_778_878))
  drive = played(seed, :rough)
  expect drive.calm() < 70 and drive.score() < 1500
  expect drive.fingerprint() == fingerprint
}

test "with no orders, dusk falls on a herd that's still on the near side" {
  set_time_limit(120s)
  var drive = Drive.new(1, each(Paddock.all))
  for _ in 0..2999 { drive.tick() }
  expect drive.ending() is none
  drive.tick()
  expect drive.ending() == :dusk and drive.herd.tally() < 20
}

test "cattle heed a rider where he is, and not at the post that he's riding to" {
  var sent = Drive.new(1), left_alone = Drive.new(1)
  sent.riders[each(0..3)].move_post(28, 0)
  for _ in 0..3 {
    sent.tick()
    left_alone.tick()
  }

  expect sent.riders != left_alone.riders and sent.herd == left_alone.herd

  for _ in 0..60 { sent.tick() }
  expect sent.herd.cattle.any(animal => animal.mood() is not :calm)
}

test "the calm halves for each 30 seconds that the whole herd spends at full stress" {
  (seconds, calm) = each((0, 100), (15, 71), (30, 50), (60, 25), (300, 0))
  expect Drive { ..Drive.new(1), strain: F64(seconds * 10 * 200) }.calm() == calm
}
