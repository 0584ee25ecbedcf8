import ./animal { Mood }

test "a new herd is two hundred head, all on the near side" (seed: Int) {
  var rng = random.new(seed)
  herd = Herd.new(edit rng)
  expect herd.cattle.size == 200 and herd.tally() == 0
}

test "the tally rises when an animal goes through, and falls when it comes back" {
  var rng = random.new(1)
  going = Animal { id: 0, spot: at(57.95, 21.0), heading: direction(0.0), speed: 1.0 }
  var herd = Herd { cattle: [going] }
  herd.tick([], Fences.new(), edit rng)
  expect herd.tally() == 1

  herd.cattle[0].heading = direction(tau / 2.0)
  herd.tick([], Fences.new(), edit rng)
  expect herd.tally() == 0
}

fn Herd.after_ticks(take self, ticks: Int, riders: [Spot]) -> Herd {
  var rng = random.new(1)
  for _ in 0..ticks { @tick(riders, Fences.new(), edit rng) }
  self
}

test "a rider two meters off frightens an animal only if it sees him" {
  herd = Herd { cattle: [Animal { id: 0, spot: at(25.0, 20.0), heading: direction(0.0) }] }
  expect herd.after_ticks(10, [at(23.0, 20.0)]) == herd.after_ticks(10, [])
  expect herd.after_ticks(10, [at(25.0, 22.0)]).cattle[0].stress > 0.1
}

test "a herd that's left alone drifts, but stays on the near side" {
  var rng = random.new(1)
  start = Herd.new(edit rng)
  var herd = copy start
  for _ in 0..300 { herd.tick([], Fences.new(), edit rng) }
  expect herd.tally() == 0
  expect herd.cattle.count(animal => animal.spot.distance_to(start.cattle[animal.id].spot) > 0.5)
    > 100
}

test "twenty cows each start with a calf of their own at their side" (seed: Int) {
  var rng = random.new(seed)
  cattle = Herd.new(edit rng).cattle
  expect cattle.count(cow => cow.kind is :cow(calf) and cattle[calf.id].kind == :calf(cow.id)) == 20
  expect not cattle.any(animal => animal.misses_calf(Fences.new()))
}

// The cow starts out believing that her calf is at her side.
fn separated_pair(cow: Spot, calf: Spot, angle: F64) -> Herd {
  heading = direction(angle)
  Herd {
    cattle: [
      Animal { id: 0, spot: cow, heading, kind: :cow(CalfMemory { id: 1, last_seen: cow }) },
      Animal { id: 1, spot: calf, heading, kind: :calf(0) },
    ],
  }
}

fn is_reunited_within(seconds: Int, take herd: Herd, fences: Fences) -> Bool {
  var rng = random.new(1)
  for _ in 0..seconds * 10 {
    herd.tick([], fences, edit rng)
    (cow, calf) = (herd.cattle[0].spot, herd.cattle[1].spot)
    if cow.distance_to(calf) < 5.0 and fences.allow(cow, calf) { return true }
  }

  false
}

test "a cow finds her calf anywhere, even back through the gate and around a wing" {
  var fences = Fences.new()
  fences.move_tip(:north, at(43.0, 8.0), [])
  spots = [
    at(10.0, 30.0),
    at(55.0, 12.0),
    at(55.0, 15.0),
    at(55.0, 17.5),
    at(57.0, 27.0),
    at(59.0, 27.0),
    at(75.0, 4.0),
  ]
  (cow, calf) = (each(spots), each(spots))
  expect is_reunited_within(120, separated_pair(cow, calf, each(0.0, 2.0, 4.0)), fences)
}

// Returns how fast the cattle are going around the middle of the herd, in meters a second.
fn Herd.swirl(self) -> F64 {
  middle = field.middle_of(@cattle.map(animal => animal.spot)) else panic("no cattle")
  total =
    @cattle.sum(animal => middle.direction_to(animal.spot).cross(animal.heading) * animal.speed)
  total.abs() / F64(head_count)
}

fn Herd.count(self, mood: Mood) -> Size { @cattle.count(animal => animal.mood() == mood) }

test "riders who crowd the herd make it circle, and it settles once they back off" {
  var rng = random.new(each(1, 2))
  var herd = Herd.new(edit rng)
  for _ in 0..250 {
    herd.tick([at(26.0, 17.0), at(26.0, 25.0), at(36.0, 21.0)], Fences.new(), edit rng)
  }

  expect herd.count(:circling) > 150 and herd.swirl() > 1.0

  for _ in 0..300 { herd.tick([], Fences.new(), edit rng) }
  expect herd.count(:calm) == 200 and herd.swirl() < 0.3
}

test "riders at the edge of the flight zone leave the herd calm" {
  var rng = random.new(1)
  var herd = Herd.new(edit rng)
  for _ in 0..150 {
    herd.tick([at(9.0, 21.0), at(13.0, 8.0), at(13.0, 34.0)], Fences.new(), edit rng)
    expect herd.count(:calm) == 200
  }
}
