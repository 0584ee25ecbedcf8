test "a new herd is two hundred head, all on the near side" (seed: Int) {
  var rng = random.new(seed)
  herd = Herd.new(edit rng)
  expect herd.cattle.size == 200 and herd.tally() == 0
}

test "the tally rises when an animal goes through, and falls when it comes back" {
  var rng = random.new(1)
  going = Animal { id: 0, spot: at(57.95, 21.0), heading: direction(0.0), speed: 1.0 }
  var herd = Herd { cattle: [going] }
  herd.tick([], Fences.new(), edit rng)
  expect herd.tally() == 1

  herd.cattle[0].heading = direction(tau / 2.0)
  herd.tick([], Fences.new(), edit rng)
  expect herd.tally() == 0
}

test "a herd that's left alone drifts, but stays on the near side" {
  var rng = random.new(1)
  start = Herd.new(edit rng)
  var herd = copy start
  for _ in 0..300 { herd.tick([], Fences.new(), edit rng) }
  expect herd.tally() == 0
  expect herd.cattle.count(animal => animal.spot.distance_to(start.cattle[animal.id].spot) > 0.5)
    > 100
}
