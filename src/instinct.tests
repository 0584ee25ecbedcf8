import ./animal { CalfMemory, Kind }
import ./cattle { cow_and_calf, east, facing, steer_at }
import ./field { at }
import ./paddock { Paddock }

// Returns the spot at this distance from an animal, and at this angle from its heading.
fn beside(animal: Animal, meters: F64, degrees: Int) -> Spot {
  animal.spot.moved(animal.heading.rotate(facing(degrees)) * meters)
}

// Lets one animal move, while all else stands still.
fn after_ticks(
  ticks: Int,
  start: Animal,
  riders: [Spot],
  cattle: [Animal],
  paddock: Paddock = :home,
) -> Animal {
  var animal = start
  for _ in 0..ticks {
    animal = next(animal, riders, cattle, Fences.new(paddock), 0.0)
  }

  animal
}

test "a rider behind the shoulder sends an animal forward" {
  steer = steer_at(at(25.0, 20.0))
  rider = beside(steer, each(5.0, 8.0, 10.0), each(92, 110, 130, 145) * each(-1, 1))
  moved = after_ticks(15, steer, [rider], [])
  expect moved.spot.x > after_ticks(15, steer, [], []).spot.x + 100 and moved.heading.x > 0.5
}

test "a rider ahead of the shoulder turns an animal back" {
  steer = Animal { ..steer_at(at(25.0, 20.0)), speed: each(0.0, 1.0) }
  rider = beside(steer, each(5.0, 8.0, 10.0), each(0, 30, 60, 88) * each(-1, 1))
  moved = after_ticks(25, steer, [rider], [])
  expect moved.spot.x < steer.spot.x and moved.heading.x < -0.5
}

type Degrees = Int where 0 <= it < 360
type PastShoulder = Int where 92 <= it <= 145
type BeforeShoulder = Int where -88 <= it <= 88
type WorkingDistance = Int where 5 * meter <= it <= 10 * meter

// Returns how many meters an animal has gained the way that it first faced.
fn progress(start: Animal, end: Animal) -> F64 { start.spot.offset_to(end.spot).dot(start.heading) }

test "an animal walks on and turns back whichever way it faces" (
  degrees: Degrees,
  behind: PastShoulder,
  ahead: BeforeShoulder,
  distance: WorkingDistance,
) {
  steer = steer_at(at(25.0, 20.0), facing(degrees))
  meters = F64(distance) / F64(meter)
  grazed = progress(steer, after_ticks(15, steer, [], []))
  for side in [-1, 1] {
    driven = after_ticks(15, steer, [beside(steer, meters, side * behind)], [])
    expect progress(steer, driven) > grazed + 0.1 and driven.heading.dot(steer.heading) > 0.5
  }

  turned = after_ticks(25, steer, [beside(steer, meters, ahead)], [])
  expect progress(steer, turned) < 0.0 and turned.heading.dot(steer.heading) < -0.5
}

test "cows and calves heed riders and follow companions, as steers do" {
  kind = each(Kind.calf(9), Kind.cow(CalfMemory { id: 9, last_seen: at(25.0, 21.0) }))
  steer = steer_at(at(25.0, 20.0))
  other = Animal { ..steer, kind }
  leader = walking(25.0, 23.0, 90.0)
  rider = beside(steer, 7.0, each(30, 120))
  expect after_ticks(25, other, [rider], []).spot == after_ticks(25, steer, [rider], []).spot
  expect after_ticks(25, other, [], [leader]).spot == after_ticks(25, steer, [], [leader]).spot
}

test "an animal finishes turning back even if the rider goes" {
  steer = steer_at(at(25.0, 20.0))
  begun = after_ticks(1, steer, [beside(steer, 8.0, 20)], [])
  expect after_ticks(15, begun, [], []).heading.x < -0.5
}

test "a rider in the blind spot or outside the flight zone is ignored" {
  steer = steer_at(at(25.0, 20.0))
  rider = each(
    beside(steer, 2.0, 180),
    beside(steer, 6.0, 155),
    beside(steer, 12.0, 0),
    beside(steer, 12.0, 120),
  )
  expect after_ticks(20, steer, [rider], []) == after_ticks(20, steer, [], [])
}

test "an animal that's pressed against the fence walks along it" {
  steer = steer_at(at(57.5, 5.0))
  var moved = steer
  for _ in 0..40 {
    moved = after_ticks(1, moved, [beside(moved, 6.0, -130)], [])
  }

  expect not moved.spot.is_beyond_gate() and moved.spot.y > steer.spot.y + 1000
}

test "an animal that wants to go on walks around water and brush" {
  (paddock, far_side, north) =
    each((Paddock.lagoon, 50_000, 16_000), (Paddock.thicket, 52_000, 18_000))
  var steer = steer_at(at(43.0, each(19.0, 21.0, 25.0)))
  for _ in 0..300 {
    gait.walk(edit steer, east, Fences.new(paddock))
    expect not (46_000 <= steer.spot.x <= far_side and north <= steer.spot.y <= north + 10_000)
  }

  expect steer.spot.x > far_side
}

test "a rider across the lagoon turns a steer back, and one behind or in the thicket does nothing" {
  steer = steer_at(at(53.0, 23.0), -east)
  rider = at(each(45.0, 51.0), 23.0)
  expect after_ticks(25, steer, [rider], [], :lagoon).heading.x > 0.5
  expect after_ticks(25, steer, [rider], [], :thicket) == after_ticks(25, steer, [], [], :thicket)
}

test "a panic spreads across the lagoon, but not through the thicket" {
  steer = steer_at(at(45.5, 23.0))
  frightened = Animal { ..walking(52.2, 23.0, 0.0), stress: 1.0 }
  expect after_ticks(5, steer, [], [frightened], :lagoon).stress > 0.0
  expect after_ticks(5, steer, [], [frightened], :thicket)
    == after_ticks(5, steer, [], [], :thicket)
}

fn walking(x: F64, y: F64, degrees: F64) -> Animal {
  Animal { ..steer_at(at(x, y), direction(degrees.to_radians()), id: 1), speed: 1.0 }
}

test "an animal follows a companion that it sees, and not one in its blind spot" {
  steer = steer_at(at(25.0, 20.0))
  expect after_ticks(30, steer, [], [walking(25.0, 23.0, 90.0)]).spot.y > steer.spot.y + 1000
  expect after_ticks(30, steer, [], [walking(22.0, 20.0, 180.0)]) == after_ticks(30, steer, [], [])
}

test "an animal follows only a companion that's within 7 m, and isn't coming toward it" {
  steer = steer_at(at(25.0, 20.0))
  (y, degrees, is_followed) = each((26.9, 90.0, true), (27.1, 90.0, false), (23.0, -90.0, false))
  walker = walking(25.0, y, degrees)
  stander = Animal { ..walker, speed: 0.0 }
  expect (after_ticks(1, steer, [], [walker]) != after_ticks(1, steer, [], [stander]))
    == is_followed
}

test "an animal moves off from a close neighbor, and toward a distant one" {
  steer = steer_at(at(25.0, 20.0))
  close = steer_at(at(25.0, 20.5), id: 1)
  distant = steer_at(at(25.0, 30.0), id: 1)
  expect after_ticks(50, steer, [], [close]).spot.distance_to(close.spot) > 1.0
  expect after_ticks(100, steer, [], [distant]).spot.distance_to(distant.spot) < 8.0
}

test "a cow heads for where she last saw her calf, and not for where it is" {
  (cow, calf) = cow_and_calf(at(25.0, 20.0), at(20.0, 20.0), last_seen: at(40.0, 20.0))
  expect after_ticks(30, cow, [], [calf]).spot.x > 28_000

  // In time she looks around, sees it and comes back.
  expect after_ticks(200, cow, [], [calf]).spot.distance_to(calf.spot) < 5.0
}

test "a cow makes for her calf even while a rider drives her on, and her companions go on" {
  (start, calf) = cow_and_calf(at(25.0, 20.0), at(25.0, 32.0))
  var cow = start
  var nearest = cow.spot.distance_to(calf.spot)
  for _ in 0..80 {
    leader = Animal { ..steer_at(cow.spot.moved(east * 3.0), id: 2), speed: 1.0 }
    cow = after_ticks(1, cow, [beside(cow, 8.0, -130)], [leader, calf])
    nearest = min(nearest, cow.spot.distance_to(calf.spot))
  }

  expect nearest < 5.0
}

test "a cow looks around once her calf has been out of sight for six seconds" {
  (cow, _) = cow_and_calf(at(25.0, 20.0), at(27.0, 20.0))
  expect after_ticks(60, cow, [], []).heading == east
  expect after_ticks(61, cow, [], []).heading != east
}

// The neighbor is company enough, so nothing but its mother draws the calf away.
test "a calf goes to its own mother, and to no other cow" {
  (mother, calf) = cow_and_calf(at(25.0, 26.0), at(25.0, 20.0))
  neighbor = steer_at(at(27.0, 19.0), id: 2)
  expect after_ticks(100, calf, [], [neighbor, mother]).spot.distance_to(mother.spot) < 3.0

  stranger = Animal { ..mother, id: 3 }
  expect after_ticks(100, calf, [], [neighbor, stranger]).spot.distance_to(stranger.spot) > 5.5
}

table middle_of_gate(paddock: Paddock) -> F64 {
  :home    => 21.0
  :corner  => 33.0
  :lagoon  => 21.0
  :thicket => 9.0
}

test "an animal that's through the gate moves on, and leaves it clear" {
  paddock = each(Paddock.all)
  expect after_ticks(150, steer_at(at(58.5, middle_of_gate(paddock))), [], [], paddock).spot.x
    > 63_000
}

test "a rider who comes along the boundary gets a stray out of a corner" {
  corner = at(57.9, 41.9)
  var stray = steer_at(corner, direction(F64(each(0..12)) * 0.52))
  for x in 47..=57 { stray = after_ticks(20, stray, [at(F64(x), 41.0)], []) }
  expect stray.spot.distance_to(corner) > 6.0 and stray.mood() is :calm
}

test "an animal heeds a rider as far as 11 m, and a companion as far as 12 m" {
  steer = steer_at(at(25.0, 20.0))
  degrees = each(0, 60, -120)
  alone = after_ticks(1, steer, [], [])
  expect after_ticks(1, steer, [beside(steer, 10.99, degrees)], []) != alone
  expect after_ticks(1, steer, [beside(steer, 11.01, degrees)], []) == alone

  companion = steer_at(beside(steer, 11.99, degrees), id: 1)
  stranger = steer_at(beside(steer, 12.01, degrees), id: 1)
  expect after_ticks(1, steer, [], [companion]) != alone
  expect after_ticks(1, steer, [], [stranger]) == alone
}

test "the nearest rider that an animal sees decides whether it turns back" {
  steer = steer_at(at(25.0, 20.0))
  (ahead, behind, turns) = each((7.0, 8.0, true), (8.0, 7.0, false))
  riders = [beside(steer, ahead, 30), beside(steer, 3.0, 180), beside(steer, behind, -120)]
  for listed in [copy riders[..], riders.reversed()] {
    expect (after_ticks(1, steer, listed, []).turning_back is not none) == turns
  }
}

test "an animal balks at the gate, unless a rider sends it through" {
  paddock = each(Paddock.all)
  steer = steer_at(at(57.0, middle_of_gate(paddock)))
  expect after_ticks(200, steer, [], [], paddock).spot.x <= steer.spot.x
  expect after_ticks(30, steer, [beside(steer, 6.0, 130)], [], paddock).spot.is_beyond_gate()
}

test "the pressure of two riders adds up" {
  steer = steer_at(at(25.0, 20.0))
  expect after_ticks(1, steer, [beside(steer, 4.5, 120)], []).stress == 0.0
  expect after_ticks(1, steer, [beside(steer, 3.0, 120)], []).stress > 0.0
  expect after_ticks(1, steer, [beside(steer, 8.0, 120), beside(steer, 8.0, -120)], []).stress
    == 0.0
  expect after_ticks(1, steer, [beside(steer, 6.0, 120), beside(steer, 6.0, -120)], []).stress > 0.0
}

test "a circling animal can't be steered" {
  steer = Animal { ..steer_at(at(25.0, 20.0)), stress: 1.0, pivot: at(25.0, 24.0) }
  rider = beside(steer, 8.0, each(0, 60, 120, -120))
  circled = after_ticks(20, steer, [], []).spot
  expect circled.distance_to(steer.spot) > 1.0
    and after_ticks(20, steer, [rider], []).spot == circled
}

test "a circling cow doesn't seek her calf until she settles" {
  steer = Animal { ..steer_at(at(25.0, 20.0)), stress: 1.0, pivot: at(25.0, 24.0) }
  (mother, calf) = cow_and_calf(steer.spot, at(45.0, 20.0))
  cow = Animal { ..steer, kind: mother.kind }
  expect after_ticks(90, cow, [], [calf]).spot == after_ticks(90, steer, [], []).spot
  expect after_ticks(400, cow, [], [calf]).spot.distance_to(calf.spot) < 5.0
}
