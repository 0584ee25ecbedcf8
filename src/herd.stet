// All the cattle, and the tally of those beyond the gate.
import math { tau }
import random { Rng }
import ./animal { Animal, CalfMemory }
import ./fences { Fences, Wing }
import ./field { Spot, at, direction, fence_x, meter }
import ./geometry { segments_meet }
import ./instinct

pub const head_count = 200
const calf_count = 20

// A new herd is west of any water or brush. This is checked as each animal is placed, since the
// prover can't follow a cosine.
type StartingSpot = Spot where it.x < 46 * meter

pub type Herd { pub readonly cattle: List<Animal> }

// Returns a herd that's grazing in the middle of the near paddock.
pub fn Herd.new(edit rng: Rng) -> Herd {
  claim result.cattle.size == 200
  claim every animal in result.cattle { animal.spot.x < 46_000 }

  var cattle = List<Animal>()
  for id in 0..head_count {
    // A sunflower's spiral spreads them evenly, and a little scatter hides the pattern.
    offset = direction(F64(id) * 2.39996) * F64(id).sqrt() + direction(rng.float() * tau) * 0.4
    spot: StartingSpot = at(31.0, 21.0).moved(offset)
    cattle.push(Animal { id, spot, heading: direction(rng.float() * tau) })
  }

  for _ in 0..calf_count { make_pair(edit cattle, edit rng) }

  Herd { cattle }
}

// Makes a cow and her calf of two neighbors that aren't paired yet.
fn make_pair(edit cattle: [Animal], edit rng: Rng) {
  claim every i in 0..cattle.size { cattle[i].spot == (old cattle)[i].spot }

  var unpaired = cattle.filter(animal => animal.kind is :steer)
  cow = unpaired.swap_remove(rng.below(unpaired.size))
  calf = unpaired.min_by(animal => animal.spot.distance_to(cow.spot))
    else panic("there are fewer pairs than half the herd")
  cattle[cow.id].kind = :cow(CalfMemory { id: calf.id, last_seen: calf.spot })
  cattle[calf.id].kind = :calf(cow.id)
}

// This is counted afresh each time, so an animal that turns back can't leave it wrong.
pub fn Herd.tally(self) -> Size {
  claim result == @cattle.count(animal => animal.spot.x >= fence_x)

  @cattle.count(animal => animal.spot.is_beyond_gate())
}

// Moves every animal at once: each sees the others as they were before this tick.
pub fn Herd.tick(edit self, riders: [Spot], fences: Fences, edit rng: Rng) {
  claim @cattle.size == (old @cattle).size
  claim every i in 0..@cattle.size { is_fair_step((old @cattle)[i], @cattle[i], fences) }
  claim moved_by_sight(old @cattle, @cattle, riders, fences, old rng)

  // Nor can anything unseen reach an animal by way of its later whims.
  claim identical(rng, after_whims(old rng, @cattle.size))

  var moved = List<Animal>()
  for i, animal in @cattle {
    invariant moved.size == i and identical(rng, after_whims(old rng, i))

    whim = draw_whim(edit rng)
    moved.push(instinct.next(animal, riders, @cattle, fences, whim))
    proof instinct.only_what_is_seen_counts(animal, riders, @cattle, fences, whim)
  }

  @cattle = moved
}

fn draw_whim(edit rng: Rng) -> F64 { rng.float() * 2.0 - 1.0 }

// This is `draw_whim` for claims, which can't edit a generator.
fn whim_and_rest(take rng: Rng) -> (F64, Rng) {
  whim = draw_whim(edit rng)
  (whim, rng)
}

spec fn after_whims(rng: Rng, count: Int) -> Rng {
  if count <= 0 { rng } else { whim_and_rest(after_whims(rng, count - 1)).1 }
}

// Each animal has done just what it would have in a field that held only what it could see, on a
// whim that came from the generator alone.
pub spec fn moved_by_sight(
  before: [Animal],
  after: [Animal],
  riders: [Spot],
  fences: Fences,
  rng: Rng,
) -> Bool {
  after.size <= before.size and every i in 0..after.size {
    whim = whim_and_rest(after_whims(rng, i)).0
    instinct.is_move_by_sight(before[i], after[i], riders, before, fences, whim)
  }
}

// It's the same animal, it has changed sides only between the gateposts, and it has crossed no
// wing, water or brush.
pub spec fn is_fair_step(before: Animal, after: Animal, fences: Fences) -> Bool {
  (from, to) = (before.spot, after.spot)
  kept_its_side = (from.x < fence_x) == (to.x < fence_x)
  (north, south) = (fences.paddock.gate_north, fences.paddock.gate_south)
  is_in_gateway = north < from.y < south and north < to.y < south
  missed_wings = every wing: Wing {
    not segments_meet(from, to, fences.gatepost(wing), fences.tip(wing))
  }

  missed_obstacle = fences.paddock.obstacle_between(from, to) is none
  after.is_still(before)
    and (kept_its_side or is_in_gateway)
    and (from == to or (missed_wings and missed_obstacle))
}
