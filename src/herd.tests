import ./animal { Mood }
import ./cattle { cow_and_calf, steer_at }
import ./paddock { Paddock }
import ./wings { any_fences }

// Puts this animal in the place of the one with its number.
//
// A herd's cattle are readonly outside this module, so that nothing but a tick can move them. So
// are a Drive's herd and an App's drive, and only a module's own tests may write such a field.
// That's why drive.tests and app.tests each have a `set_down` that passes the animal on.
pub fn set_down(edit herd: Herd, animal: Animal) { herd.cattle[animal.id] = animal }

test "a new herd is two hundred head, all on the near side" (seed: Int) {
  var rng = random.new(seed)
  herd = Herd.new(edit rng)
  expect herd.cattle.size == 200 and herd.tally() == 0
}

// No herd can start further east than this, whatever its scatter.
expect 31.0 + F64(head_count - 1).sqrt() + 0.4 < 46.0

test "the tally rises when an animal goes through, and falls when it comes back" {
  var rng = random.new(1)
  going = Animal { ..steer_at(at(57.95, 21.0)), speed: 1.0 }
  var herd = Herd { cattle: [going] }
  herd.tick([], Fences.new(), edit rng)
  expect herd.tally() == 1

  herd.cattle[0].heading = direction(tau / 2.0)
  herd.tick([], Fences.new(), edit rng)
  expect herd.tally() == 0
}

test "in Corner the fence stops an animal at 21 south, and one that passes at 33 is counted" {
  var rng = random.new(1)
  (y, tally) = each((21.0, 0), (33.0, 1))
  going = Animal { ..steer_at(at(57.95, y)), speed: 1.0 }
  var herd = Herd { cattle: [going] }
  herd.tick([], Fences.new(:corner), edit rng)
  expect herd.tally() == tally

  herd.cattle[0].heading = direction(tau / 2.0)
  herd.tick([], Fences.new(:corner), edit rng)
  expect herd.tally() == 0
}

fn Herd.after_ticks(take self, ticks: Int, riders: [Spot]) -> Herd {
  var rng = random.new(1)
  for _ in 0..ticks { @tick(riders, Fences.new(), edit rng) }
  self
}

test "a rider two meters off frightens an animal only if it sees him" {
  herd = Herd { cattle: [steer_at(at(25.0, 20.0))] }
  expect herd.after_ticks(10, [at(23.0, 20.0)]) == herd.after_ticks(10, [])
  expect herd.after_ticks(10, [at(25.0, 22.0)]).cattle[0].stress > 0.1
}

test "a herd that's left alone drifts, but stays on the near side" {
  var rng = random.new(1)
  start = Herd.new(edit rng)
  var herd = copy start
  for _ in 0..300 { herd.tick([], Fences.new(), edit rng) }
  expect herd.tally() == 0
  expect herd.cattle.count(animal => animal.spot.distance_to(start.cattle[animal.id].spot) > 0.5)
    > 100
}

test "twenty cows each start with a calf of their own at their side" (seed: Int) {
  var rng = random.new(seed)
  cattle = Herd.new(edit rng).cattle
  expect cattle.count(cow => cow.kind is :cow(calf) and cattle[calf.id].kind == :calf(cow.id)) == 20
  expect not cattle.any(animal => animal.misses_calf(Fences.new()))
}

// The cow starts out believing that her calf is at her side, unless `last_seen` says otherwise.
fn herd_of_two(cow: Spot, calf: Spot, angle: F64, last_seen: Spot? = none) -> Herd {
  pair = cow_and_calf(cow, calf, last_seen else cow, direction(angle))
  Herd { cattle: [pair.0, pair.1] }
}

// This goes by where the calves are, and not by what their mothers believe.
fn Herd.separated_cows(self, fences: Fences) -> List<Size> {
  @cattle.filter_map(calf => {
    :calf(mother) = calf.kind else return none
    cow = @cattle[mother].spot
    if cow.distance_to(calf.spot) < 5.0 and fences.allow(cow, calf.spot) { none } else { mother }
  })
}

// Whether every cow has reached her calf by then.
fn is_reunited_within(seconds: Int, take herd: Herd, fences: Fences, riders: [Spot] = []) -> Bool {
  var rng = random.new(1), searching = herd.cattle.map(animal => animal.id)
  for _ in 0..seconds * 10 {
    herd.tick(riders, fences, edit rng)
    separated = herd.separated_cows(fences)
    expect herd.cattle.all(
      animal => fences.paddock.obstacle_between(animal.spot, animal.spot) is none
    )
    searching.retain(id => separated.has(id))
    if searching.is_empty() { return true }
  }

  false
}

test "a cow finds her calf anywhere, even back through the gate and around a wing" {
  var fences = Fences.new()
  fences.move_tip(:north, at(43.0, 8.0), [])
  spots = [
    at(10.0, 30.0),
    at(55.0, 12.0),
    at(55.0, 15.0),
    at(55.0, 17.5),
    at(57.0, 27.0),
    at(59.0, 27.0),
    at(75.0, 4.0),
  ]
  (cow, calf) = (each(spots), each(spots))
  expect is_reunited_within(120, herd_of_two(cow, calf, each(0.0, 2.0, 4.0)), fences)
}

test "a cow finds her calf by way of the gate, wherever that is" {
  fences = Fences.new(each(Paddock.all))
  spots = [at(30.0, 21.0), at(56.0, 1.0), at(56.0, 41.0), at(60.0, 21.0), at(75.0, 4.0)]
  expect is_reunited_within(120, herd_of_two(each(spots), each(spots), 2.0), fences)
}

test "a cow goes around the lagoon to a calf that's within 5 m" {
  (fences, calf) = (Fences.new(:lagoon), at(50.4, 21.0))
  var rng = random.new(1), herd = herd_of_two(at(45.6, 21.0), calf, 0.0)
  herd.tick([], fences, edit rng)
  expect herd.cattle[0].seeks_calf(fences)
  expect is_reunited_within(59, herd, fences)
}

test "a cow whose calf isn't where she last saw it looks behind the thicket" {
  fences = Fences.new(:thicket)
  angle = F64(each(0..12)) * 0.52
  var herd = herd_of_two(at(44.0, 23.0), at(54.0, 23.0), angle, last_seen: at(44.0, 24.0))
  expect is_reunited_within(90, herd, fences)

  // She's marked as seeking it, though she hasn't yet left the spot where it was.
  var rng = random.new(1)
  for _ in 0..90 { herd.tick([], fences, edit rng) }
  expect herd.cattle[0].seeks_calf(fences)
}

// She sees it from the south, and loses it again on her way back to the mouth of the funnel.
test "a cow doesn't give up her way to the gate when the thicket hides her calf again" {
  var fences = Fences.new(:thicket)
  fences.move_tip(:north, at(36.0, 2.0), [])
  fences.move_tip(:south, at(38.0, 14.0), [])
  herd = herd_of_two(at(54.153, 28.623), at(77.488, 38.266), F64(each(0..12)) * 0.52)
  expect is_reunited_within(120, herd, fences)
}

test "a cow finds her calf anywhere in any paddock, however the wings are set" (
  paddock: Paddock,
  seed: Int,
) {
  var rng = random.new(seed)
  fences = any_fences(paddock, edit rng, may_pen: false)
  spots = List
    .filled_by(20, _ => at(36.0 + rng.float() * 30.0, rng.float() * 42.0))
    .filter(spot => fences.allow(spot, spot))
  expect is_reunited_within(150, herd_of_two(spots[0], spots[1], rng.float() * tau), fences)
}

// Returns a whole herd, whose cows or else whose calves have been set down along the far pasture.
fn parted_at_the_gate(seed: Int, cows_are_through: Bool) -> Herd {
  var rng = random.new(seed)
  var herd = Herd.new(edit rng), y = 0.0
  for edit animal in herd.cattle {
    if (if cows_are_through { animal.kind is :cow(_) } else { animal.kind is :calf(_) }) {
      y += 2.0
      animal.spot = at(66.0, y)
    }
  }

  herd
}

test "in a whole herd with riders about it, every cow finds her calf across the fence" {
  set_time_limit(120s)
  herd = parted_at_the_gate(each(1, 2), each(true, false))
  riders = [at(9.0, 21.0), at(16.0, 4.0), at(46.0, 38.0)]
  expect herd.separated_cows(Fences.new()).size == 20
  expect is_reunited_within(90, herd, Fences.new(), riders)
}

test "in a whole herd, every cow finds her calf across the fence in the other paddocks too" {
  set_time_limit(120s)
  fences = Fences.new(each(Paddock.corner, Paddock.lagoon, Paddock.thicket))
  expect is_reunited_within(120, parted_at_the_gate(1, each(true, false)), fences)
}

test "cows who turn back for their calves come off the tally" {
  set_time_limit(120s)
  herd = parted_at_the_gate(1, true)
  expect herd.tally() == 20 and herd.after_ticks(450, []).tally() == 0
}

test "a rider can hold a cow off her calf, but she goes to it once he's gone" {
  rider = at(30.0, 20.0)
  held = herd_of_two(at(15.0, 20.0), at(45.0, 20.0), 0.0).after_ticks(150, [rider])
  expect held.cattle[0].spot.x < 24_000
  expect is_reunited_within(40, held, Fences.new())
}

// Returns how fast the cattle are going around the middle of the herd, in meters a second.
fn Herd.swirl(self) -> F64 {
  middle = field.middle_of(@cattle.map(animal => animal.spot)) else panic("no cattle")
  total =
    @cattle.sum(animal => middle.direction_to(animal.spot).cross(animal.heading) * animal.speed)
  total.abs() / F64(head_count)
}

fn Herd.count(self, mood: Mood) -> Size { @cattle.count(animal => animal.mood() == mood) }

test "riders who crowd the herd make it circle, and it settles once they back off" {
  var rng = random.new(each(1, 2))
  var herd = Herd.new(edit rng)
  for _ in 0..250 {
    herd.tick([at(26.0, 17.0), at(26.0, 25.0), at(36.0, 21.0)], Fences.new(), edit rng)
  }

  expect herd.count(:circling) > 150 and herd.swirl() > 1.0

  for _ in 0..300 { herd.tick([], Fences.new(), edit rng) }
  expect herd.count(:calm) == 200 and herd.swirl() < 0.3
}

test "riders at the edge of the flight zone leave the herd calm" {
  var rng = random.new(1)
  var herd = Herd.new(edit rng)
  for _ in 0..150 {
    herd.tick([at(9.0, 21.0), at(13.0, 8.0), at(13.0, 34.0)], Fences.new(), edit rng)
    expect herd.count(:calm) == 200
  }
}
