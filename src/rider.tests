import ./field { at }

fn Rider.ride(edit self, ticks: Int) -> List<Spot> {
  var trail = List<Spot>()
  for _ in 0..ticks {
    @tick()
    trail.push(@spot)
  }

  trail
}

test "a rider rides to a new post, and stands there" {
  var rider = Rider.new(at(5.0, 21.0))
  rider.move_post(20, -4)
  expect rider.ride(10).all(spot => spot.x < 12 * meter)
  expect rider.ride(60).last_items(20).all(spot => spot == at(25.0, 17.0))
}

test "a rider goes to and fro on his beat until it's cleared" {
  var rider = Rider.new(at(5.0, 21.0))
  rider.stretch_beat(0, 6)
  trail = rider.ride(130)
  expect trail.count(spot => spot == at(5.0, 27.0)) == 3
  expect trail.all(spot => spot.x == 5 * meter and 21 * meter <= spot.y <= 27 * meter)

  rider.clear_beat()
  expect rider.ride(40).last_items(10).all(spot => spot == at(5.0, 21.0))
}

test "a beat is short, and moves with its post as far as the fence" {
  var rider = Rider.new(at(5.0, 21.0))
  rider.stretch_beat(0, 14)
  expect rider.stretch_beat(0, 1) fails :beat_too_long
  rider.move_post(100, -2)
  expect (rider.post, rider.beat_end()) == (at(57.0, 19.0), at(57.0, 33.0))
}

test "a rider rides a squeezed beat as far as the edge, and all of it once there's room" {
  var rider = Rider.new(at(45.0, 21.0))
  rider.stretch_beat(10, 0)
  rider.move_post(8, 0)
  squeezed = rider.ride(200).last_items(100).map(spot => spot.x)
  expect squeezed.min() == 53_000 and squeezed.max() == 57_000

  rider.move_post(-8, 0)
  expect (rider.post, rider.beat_end()) == (at(45.0, 21.0), at(55.0, 21.0))
  whole = rider.ride(200).last_items(100).map(spot => spot.x)
  expect whole.min() == 45_000 and whole.max() == 55_000
}

type Order = move_post(i8, i8) | stretch_beat(i8, i8) | clear_beat | ride(u8)

test "whatever his orders, a rider never outruns a trot, and ends up on his beat" (
  orders: List<Order>,
) {
  var rider = Rider.new(at(50.0, 21.0))
  for order in orders {
    var last = rider.spot
    match order {
      :move_post(east, south) => rider.move_post(east, south)
      :stretch_beat(east, south) => rider.stretch_beat(east, south) catch _ {}
      :clear_beat => rider.clear_beat()
      :ride(ticks) => for spot in rider.ride(ticks) {
        expect last.is_within(601, spot)
        last = spot
      }
    }

    expect rider.spot == last
  }

  trail = rider.ride(400)
  expect trail.has(rider.post) and trail.has(rider.beat_end())
}
