import ./field { Spot, direction, meter }

// A player who fans the riders out behind the herd, each on a beat across the line to the gate, and
// `gap` meters from the hindmost animal before him.
fn Drive.give_orders(edit self, gap: F64) {
  gate = at(58.0, 21.0)
  waiting = @herd.cattle.map(animal => animal.spot).filter(spot => not spot.is_beyond_gate())
  middle = field.middle_of(waiting) else return
  for index, angle in [0.9, 0.0, -0.9] {
    back = gate.direction_to(middle).rotate(direction(angle))
    hindmost = waiting.max_by(spot => middle.offset_to(spot).dot(back)) else return
    station = middle.moved(back * (middle.offset_to(hindmost).dot(back) + gap))
    across = back.perpendicular() * 4.0
    edit rider = @riders[index]
    (east, south) = meters_between(rider.post, station.moved(across))
    rider.move_post(east, south)
    (end_east, end_south) = meters_between(rider.beat_end, station.moved(-across))
    _ = rider.stretch_beat(end_east, end_south)
  }
}

fn meters_between(from: Spot, to: Spot) -> (i8, i8) {
  (i8((to.x - from.x) / meter), i8((to.y - from.y) / meter))
}

// Opens the wings into a funnel, and gives new orders every three seconds. It also keeps a tally of
// its own, as someone would who sat on a gatepost.
fn played(seed: Int, gap: F64) -> Drive {
  var drive = Drive.new(seed), counted = 0
  drive.move_wing(:north, -8, -12)
  drive.move_wing(:south, -8, 12)
  for tick in 0..day_ticks {
    if tick % 30 == 0 { drive.give_orders(gap) }
    before = drive.herd.cattle.map(animal => animal.spot.x)
    drive.tick()
    for id, animal in drive.herd.cattle {
      if before[id] < 58_000 <= animal.spot.x { counted += 1 }
      if animal.spot.x < 58_000 <= before[id] { counted -= 1 }
    }

    expect drive.herd.tally() == counted
  }

  drive
}

test "steady work brings the whole herd through before dusk" {
  set_time_limit(120s)
  drive = played(each(1, 2), 7.0)
  expect drive.ending() == :all_through and drive.calm() >= 85 and drive.score() > 1800
}

test "the same orders at close quarters upset the herd, and score far less" {
  set_time_limit(120s)
  drive = played(each(1, 2), 4.0)
  expect drive.calm() < 70 and drive.score() < 1500
}

test "with no orders, dusk falls on a herd that's still on the near side" {
  set_time_limit(120s)
  var drive = Drive.new(1)
  for _ in 0..2999 { drive.tick() }
  expect drive.ending() is none
  drive.tick()
  expect drive.ending() == :dusk and drive.herd.tally() < 20
}
