// How an animal's body follows its urge. It turns at a limited rate, and walks the way it faces.
import ./animal { Animal }
import ./fences { Fences }
import ./field { Vector, direction, tick_seconds }

const top_speed = 2.4     // meters a second
const speeding_up = 2.0   // meters a second, each second
const slowing_down = 0.8  // the same
const turn_rate = 3.0     // radians a second
const look_ahead = 0.9    // meters

// Takes one tick's step. `urge` is the velocity that the animal would like.
pub fn walk(edit animal: Animal, urge: Vector, fences: Fences) {
  claim animal.spot == old animal.spot or fences.allow(old animal.spot, animal.spot)

  way = open_way(animal, urge.normalize() else animal.heading, look_ahead, fences)
  steer(edit animal, way, urge.length())
  step(edit animal, animal.heading, fences)
}

// The same, for an animal that has chosen its own way. It doesn't shy from a fence, so it can turn
// right around beside one, or take a narrow gap. It brushes past whatever it runs into.
pub fn walk_straight(edit animal: Animal, urge: Vector, fences: Fences) {
  claim animal.spot == old animal.spot or fences.allow(old animal.spot, animal.spot)

  steer(edit animal, urge.normalize() else animal.heading, urge.length())
  step(edit animal, open_way(animal, animal.heading, animal.speed * tick_seconds, fences), fences)
}

fn steer(edit animal: Animal, way: Vector, wanted_speed: F64) {
  strength = min(wanted_speed, top_speed)
  turn(edit animal, way, min(strength, 1.0))

  change = strength * max(animal.heading.dot(way), 0.0) - animal.speed
  animal.speed += change.clamp(-slowing_down * tick_seconds, speeding_up * tick_seconds)
}

fn step(edit animal: Animal, way: Vector, fences: Fences) {
  next = animal.spot.moved(way * animal.speed * tick_seconds)
  if fences.allow(animal.spot, next) { animal.spot = next } else { animal.speed = 0.0 }
}

// Eases into the turn, so that a slight pull to one side bends the animal's path only slowly.
fn turn(edit animal: Animal, toward: Vector, haste: F64) {
  angle = animal.heading.cross(toward).atan2(animal.heading.dot(toward))
  limit = turn_rate * haste * tick_seconds
  animal.heading = animal.heading.rotate(direction((angle / 4.0).clamp(-limit, limit)))
}

// Returns the direction nearest to `wanted` that has no fence within `reach` meters. This is what
// makes cattle follow a wing to the gate, and walk around water and brush.
fn open_way(animal: Animal, wanted: Vector, reach: F64, fences: Fences) -> Vector {
  easier_side = if wanted.cross(animal.heading) < 0.0 { -1.0 } else { 1.0 }
  for degrees in 0..=180 by 20 {
    for side in [easier_side, -easier_side] {
      way = wanted.rotate(direction(side * F64(degrees).to_radians()))
      ahead = animal.spot.moved(way * reach)
      if fences.allow(animal.spot, ahead) and not ahead.is_on_boundary() { return way }
    }
  }

  wanted
}
