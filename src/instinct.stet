// What an animal does about what it sees. Each instinct gives an urge, which is a velocity in
// meters a second. An animal usually follows their sum, but circling, turning back and a cow's
// search for her calf can each take over. `decide` says when.
import ./animal { Animal, Sight, Turn, unseen_cattle_are_not_noticed }
import ./fences { Fences }
import ./field { Spot, Vector, direction, meter, middle_of, tick_seconds }
import ./gait
import ./search

// An animal's personal space. A rider who's further off than this many meters doesn't move it.
pub const flight_zone = 11.0

// These are in meters, from one animal to another.
const elbow_room = 1.7
const following_range = 7.0

// An animal takes this much pressure calmly. That's one rider at 4.4 m, or two at 7.7 m.
const tolerated_pressure = 0.6

// That of one rider at 2.75 m.
const startling_pressure = 0.75

// These are the stress that's gained each second, for each unit of its cause.
const excess_rate = 0.4  // pressure beyond what's tolerated
const shock_rate = 5.0   // one rider's pressure beyond what startles
const alarm_rate = 0.8   // stress that's still to be caught from a neighbor

// An animal catches at most this share of a neighbor's stress.
const alarm_share = 0.88

// This much stress fades each second.
const settling_rate = 0.04

const turn_ticks = 14

// Returns the animal a tick later. `whim`, from -1 to 1, is which way it feels like wandering.
pub fn next(animal: Animal, riders: [Spot], cattle: [Animal], fences: Fences, whim: F64) -> Animal {
  react(animal, animal.look(riders, cattle, fences.paddock), fences, whim)
}

// Whether `moved` is just what the animal would become if all that it can't see were taken away.
pub spec fn is_move_by_sight(
  animal: Animal,
  moved: Animal,
  riders: [Spot],
  cattle: [Animal],
  fences: Fences,
  whim: F64,
) -> Bool {
  seen_riders = riders.filter(rider => animal.can_see(rider, fences.paddock))
  seen_cattle = cattle.filter(other => animal.can_see(other.spot, fences.paddock))
  max(riders.size, cattle.size) <= Size.max_items()
    and next(animal, seen_riders, seen_cattle, fences, whim) returns _
    and identical(moved, next(animal, seen_riders, seen_cattle, fences, whim))
}

// It follows that two fields that differ only in what an animal can't see move it in the same way.
pub proof fn only_what_is_seen_counts(
  animal: Animal,
  riders: [Spot],
  cattle: [Animal],
  fences: Fences,
  whim: F64,
) {
  claim if next(animal, riders, cattle, fences, whim) returns moved {
    is_move_by_sight(animal, moved, riders, cattle, fences, whim)
  }

  seen_riders = riders.filter(rider => animal.can_see(rider, fences.paddock))
  seen_cattle = cattle.filter(other => animal.can_see(other.spot, fences.paddock))
  unseen_cattle_are_not_noticed(animal, cattle, fences.paddock)
  prove identical(
    animal.look(riders, cattle, fences.paddock),
    animal.look(seen_riders, seen_cattle, fences.paddock),
  )
}

fn react(before: Animal, sight: Sight, fences: Fences, whim: F64) -> Animal {
  claim result.is_still(before)
  claim result.spot == before.spot or fences.allow(before.spot, result.spot)

  var animal = before
  search.watch_calf(edit animal, sight, fences)
  animal.stress = next_stress(animal, sight)
  animal.pivot = next_pivot(animal, sight)
  animal.turning_back = turn_back(animal, sight)

  match decide(animal, sight, fences, whim) {
    :walk(urge) => gait.walk(edit animal, urge, fences)
    :seek_calf(urge) => gait.walk_straight(edit animal, urge, fences)
  }

  animal
}

type Intent = walk(Vector) | seek_calf(Vector)

fn decide(animal: Animal, sight: Sight, fences: Fences, whim: F64) -> Intent {
  if animal.pivot is some(pivot) {
    return :walk(circle(animal, pivot) + keep_apart(animal, sight))
  }

  if animal.turning_back is some(turn) { return :walk(turn.heading) }

  // A cow whom no rider is pressing heeds only her calf, since other urges could cancel that one.
  calf_urge = search.seek_calf(animal, fences)
  if calf_urge is some(urge) and not is_pressed(animal, sight) { return :seek_calf(urge) }

  // If she is pressed, her calf still takes the place of her companions.
  sum = yield_to_riders(animal, sight)
    + (calf_urge else companionship(animal, sight))
    + keep_apart(animal, sight)
    + mind_the_gate(animal.spot, fences.paddock.gate())
    + graze(animal, whim)
  :walk(sum)
}

fn is_pressed(animal: Animal, sight: Sight) -> Bool {
  sight.riders.any(rider => pressure(animal, rider) > 0.0)
}

// This rises from 0 at the edge of the flight zone to 1 at the animal itself.
fn pressure(animal: Animal, rider: Spot) -> F64 {
  max(1.0 - animal.spot.distance_to(rider) / flight_zone, 0.0)
}

// Stress builds under too much pressure and fades without it. It also spreads from more frightened
// neighbors, but weakens at each step, so a herd that's left alone always settles.
fn next_stress(animal: Animal, sight: Sight) -> F64 {
  excess = max(sight.riders.sum(rider => pressure(animal, rider)) - tolerated_pressure, 0.0)
  var alarm = 0.0
  for other in sight.cattle {
    if other.stress > animal.stress and animal.spot.distance_to(other.spot) < following_range {
      alarm = max(alarm, other.stress * alarm_share - animal.stress)
    }
  }

  // A little too close leaves the player time to notice, and riding into the herd doesn't.
  shock = sight.riders.sum(rider => max(pressure(animal, rider) - startling_pressure, 0.0))
  change = excess * excess_rate + shock * shock_rate + alarm * alarm_rate - settling_rate
  (animal.stress + change * tick_seconds).clamp(0.0, 1.0)
}

// A frightened animal circles around the middle of the cattle that it sees. If some of those are
// circling already, it falls in with them, so that small eddies merge into one mill.
fn next_pivot(animal: Animal, sight: Sight) -> Spot? {
  if animal.mood() is not :circling { return none }

  var pivots = sight.cattle.filter_map(other => other.pivot)
  if animal.pivot is some(own) { pivots.push(own) }
  middle_of(pivots) else middle_of(sight.cattle.map(other => other.spot)) else animal.spot
}

fn circle(animal: Animal, pivot: Spot) -> Vector {
  offset = animal.spot.offset_to(pivot)
  inward = offset.normalize() else animal.heading
  inward.perpendicular() * 2.0 + inward * 0.3 + offset * 0.02
}

// An animal finishes a turn once it has begun one. Otherwise it would stop as soon as the rider had
// slipped behind its shoulder, and walk on past him.
fn turn_back(animal: Animal, sight: Sight) -> Turn? {
  if animal.turning_back is some(turn) and turn.ticks_left > 0 {
    return Turn { ..turn, ticks_left: turn.ticks_left - 1 }
  }

  rider = try sight.riders.min_by(spot => animal.spot.distance_to(spot))
  if pressure(animal, rider) == 0.0 or animal.bearing_of(rider) is not :ahead_of_shoulder {
    return none
  }

  back = rider.direction_to(animal.spot) * 0.5 - animal.heading
  Turn { heading: back.normalize_or_zero(), ticks_left: turn_ticks }
}

fn yield_to_riders(animal: Animal, sight: Sight) -> Vector {
  var total = Vector.zero()
  for rider in sight.riders {
    force = pressure(animal, rider)
    if force > 0.0 and animal.bearing_of(rider) is :behind_shoulder {
      total += (animal.heading + rider.direction_to(animal.spot) * 0.25) * (0.5 + force)
    }
  }

  total
}

fn companionship(animal: Animal, sight: Sight) -> Vector {
  follow(animal, sight) + keep_company(animal, sight) + stay_by_mother(animal, sight)
}

fn stay_by_mother(animal: Animal, sight: Sight) -> Vector {
  :calf(mother_id) = animal.kind else return Vector.zero()
  mother = sight.cattle.first_where(other => other.id == mother_id) else return Vector.zero()
  if animal.spot.distance_to(mother.spot) < 1.5 * elbow_room { return Vector.zero() }
  animal.spot.direction_to(mother.spot) * 0.4
}

// An animal goes after companions who are walking away from it, a little more slowly than they do.
// So a movement spreads back through the herd, and dies out unless a rider keeps it up.
fn follow(animal: Animal, sight: Sight) -> Vector {
  var total = Vector.zero(), weight = 0.3
  for other in sight.cattle {
    if animal.spot.distance_to(other.spot) > following_range { continue }
    toward = animal.spot.direction_to(other.spot)
    if toward.dot(other.heading) < 0.0 { continue }
    total += other.heading.mix(toward, 0.3) * other.speed * other.speed
    weight += other.speed
  }

  total / weight * 0.9
}

// An animal that's left by itself ambles toward the nearest companion.
fn keep_company(animal: Animal, sight: Sight) -> Vector {
  nearest =
    sight.cattle.min_by(other => animal.spot.distance_to(other.spot)) else return Vector.zero()
  if animal.spot.distance_to(nearest.spot) < 2.0 * elbow_room { return Vector.zero() }
  animal.spot.direction_to(nearest.spot) * 0.3
}

fn keep_apart(animal: Animal, sight: Sight) -> Vector {
  var total = Vector.zero()
  for other in sight.cattle {
    closeness = 1.0 - animal.spot.distance_to(other.spot) / elbow_room
    if closeness > 0.0 {
      total += other.spot.direction_to(animal.spot) * closeness * 2.2
    }
  }

  total
}

// Cattle balk at a narrow gap, so it takes a rider or a leader to get them into it. Once they're
// through, the fresh grass draws them on, which leaves room for the rest.
fn mind_the_gate(spot: Spot, gate: Spot) -> Vector {
  if not spot.is_within(8 * meter, gate) { return Vector.zero() }
  Vector { x: if spot.is_beyond_gate() { 0.4 } else { -0.15 }, y: 0.0 }
}

fn graze(animal: Animal, whim: F64) -> Vector { animal.heading.rotate(direction(whim)) * 0.08 }
