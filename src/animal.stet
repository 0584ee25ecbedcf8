// One animal, and what it can see.
import ./fences { Fences }
import ./field { Spot, Vector, meter }
import ./geometry { Corner }
import ./paddock { Paddock }

// The blind spot reaches 30 degrees to each side of the tail. This is the cosine of that.
const blind_spot_edge = 0.8660254037844386

// Cattle pay no attention to companions that are further off than this.
const companion_range = 12 * meter

// A cow is separated from a calf that's further off than this.
const calf_range = 5 * meter

pub data Animal {
  id: Size,
  spot: Spot,
  heading: Vector,    // a unit vector
  speed: F64 = 0.0,   // in meters a second
  stress: F64 = 0.0,  // from 0 to 1
  kind: Kind = :steer,
  turning_back: Turn? = none,
  pivot: Spot? = none,  // what it's circling around
}

pub type Mood = calm | uneasy | circling

pub type Kind = steer | cow(CalfMemory) | calf(mother: Size)

// What a cow knows of her calf.
pub data CalfMemory {
  id: Size,
  last_seen: Spot,
  ticks_unseen: Size = 0,
  search: Corner? = none,  // the corner of the thicket that she'll look behind next
}

pub data Turn { heading: Vector, ticks_left: Size }

// Where something is, from an animal's point of view.
pub type Bearing = ahead_of_shoulder | behind_shoulder | blind_spot

// All that an animal knows of riders and other cattle. Only `look` can make one.
pub type Sight { pub readonly riders: List<Spot>, pub readonly cattle: List<Animal> }

pub fn Animal.mood(self) -> Mood {
  if @stress >= 0.6 { :circling } else if @stress >= 0.25 { :uneasy } else { :calm }
}

// It has the same number, and the same calf or mother.
pub spec fn Animal.is_still(self, before: Animal) -> Bool {
  has_same_kin = match before.kind {
    :cow(calf) => @kind is :cow(now) and now.id == calf.id
    :steer | :calf(_) => @kind == before.kind
  }

  @id == before.id and has_same_kin
}

pub fn Animal.bearing_of(self, spot: Spot) -> Bearing {
  offset = @spot.offset_to(spot)
  ahead = offset.dot(@heading)
  if ahead >= 0.0 { return :ahead_of_shoulder }
  if -ahead > blind_spot_edge * offset.length() { :blind_spot } else { :behind_shoulder }
}

pub fn Animal.can_see(self, spot: Spot, paddock: Paddock) -> Bool {
  // Nothing is seen through the thicket, or in it.
  claim if paddock.hides(@spot, spot) { not result }
  claim if paddock is :thicket and not paddock.is_open_ground(spot) { not result }

  @bearing_of(spot) is not :blind_spot and not paddock.hides(@spot, spot)
}

// Whether this is a cow who believes that her calf is far off, behind something or lost.
pub fn Animal.misses_calf(self, fences: Fences) -> Bool {
  :cow(calf) = @kind else return false
  if calf.search is not none { return true }
  not (@spot.is_within(calf_range, calf.last_seen) and fences.allow(@spot, calf.last_seen))
}

// A circling cow may miss her calf, but doesn't seek it until she settles.
pub fn Animal.seeks_calf(self, fences: Fences) -> Bool {
  @mood() is not :circling and @misses_calf(fences)
}

// A cow knows her calf at any distance, but only where she can see it.
fn Animal.notices(self, other: Animal, paddock: Paddock) -> Bool {
  is_own_calf = @kind is :cow(calf) and calf.id == other.id
  is_companion = other.id != @id and @spot.is_within(companion_range, other.spot)
  (is_own_calf or is_companion) and @can_see(other.spot, paddock)
}

pub fn Animal.look(self, riders: [Spot], cattle: [Animal], paddock: Paddock) -> Sight {
  claim every rider in result.riders { riders.has(rider) and @can_see(rider, paddock) }
  claim every rider in riders {
    if @can_see(rider, paddock) { result.riders.has(rider) }
  }

  claim every other in result.cattle { @can_see(other.spot, paddock) }
  claim identical(result.cattle, cattle.filter(other => @should_heed(other, paddock)))

  Sight {
    riders: riders.filter(rider => @can_see(rider, paddock)),
    cattle: cattle.filter(other => @notices(other, paddock)),
  }
}

// Of the cattle in view, an animal heeds just those within 12 m, and a cow her own calf too.
spec fn Animal.should_heed(self, other: Animal, paddock: Paddock) -> Bool {
  (east, south) = (other.spot.x - @spot.x, other.spot.y - @spot.y)
  if not @can_see(other.spot, paddock) { return false }
  if @kind is :cow(calf) and calf.id == other.id { return true }
  other.id != @id and east * east + south * south <= 12_000 * 12_000
}

pub proof fn unseen_cattle_are_not_noticed(animal: Animal, cattle: [Animal], paddock: Paddock) {
  claim identical(
    cattle
      .filter(other => animal.can_see(other.spot, paddock))
      .filter(other => animal.notices(other, paddock)),
    cattle.filter(other => animal.notices(other, paddock)),
  )

  if cattle.size > 0 {
    unseen_cattle_are_not_noticed(animal, cattle[..cattle.size - 1], paddock)
  }
}
