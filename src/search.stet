// How a cow keeps track of her calf, and what she wants to do when they're parted. She goes to
// where she last saw it, looks around if it stays out of sight, and at last searches behind the
// thicket.
import ./animal { Animal, CalfMemory, Sight }
import ./fences { Fences }
import ./field { Spot, Vector, ticks_per_second }
import ./geometry { Corner }
import ./paddock { Paddock }
import ./route

// A cow looks around when her calf has been out of sight for this long.
const patience_ticks = 6 * ticks_per_second

// Her patience, and then the time that it takes her to turn a full circle.
const round_ticks = patience_ticks + 22

// A cow who's searching aims this many meters clear of the thicket's corners.
const search_room = 0.7

const seeking_speed = 1.4  // meters a second

pub fn watch_calf(edit animal: Animal, sight: Sight, fences: Fences) {
  :cow(memory) = animal.kind else return
  animal.kind = :cow(match sight.cattle.first_where(other => other.id == memory.id) {
    some(calf) => CalfMemory { id: memory.id, last_seen: calf.spot }
    none => CalfMemory {
      ..memory,
      ticks_unseen: memory.ticks_unseen + 1,
      search: next_search(animal, memory, fences),
    }
  })
}

// If a cow has looked around, and has come to where she last saw her calf or has no way there, it
// must be behind the thicket. So she goes around that, from the nearest corner.
fn next_search(cow: Animal, calf: CalfMemory, fences: Fences) -> Corner? {
  cover = try fences.paddock.cover()
  if calf.search is some(corner) {
    return if cover.is_off(corner, cow.spot) { corner.next() } else { corner }
  }

  if calf.ticks_unseen < round_ticks { return none }
  if cow.misses_calf(fences) and route.can_plan(fences, cover, cow.spot, calf.last_seen) {
    return none
  }

  Corner.all.min_by(corner => cover.outside(corner, 0.0).distance_to(calf.last_seen))
}

// Returns a cow's urge to look around for her calf or to go to it, if she has one.
pub fn seek_calf(animal: Animal, fences: Fences) -> Vector? {
  :cow(calf) = animal.kind else return none
  if is_looking_around(calf, fences.paddock) { return animal.heading.perpendicular() }
  if not animal.misses_calf(fences) { return none }
  goal = where_to_look(calf, fences.paddock)
  animal.spot.direction_to(route.waypoint(fences, animal.spot, goal)) * seeking_speed
}

// On open ground a calf can only be in her blind spot, so she turns until she sees it. Where it may
// be hidden, she turns once in each round, and walks on in between.
fn is_looking_around(calf: CalfMemory, paddock: Paddock) -> Bool {
  ticks = if paddock.cover() is none { calf.ticks_unseen } else { calf.ticks_unseen % round_ticks }
  ticks > patience_ticks
}

fn where_to_look(calf: CalfMemory, paddock: Paddock) -> Spot {
  (some(cover), some(corner)) = (paddock.cover(), calf.search) else return calf.last_seen
  cover.outside(corner, search_room)
}
