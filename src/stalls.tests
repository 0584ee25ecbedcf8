// Helpers for tests that watch for a cow who stalls. They go by where her calf is, and not by what
// she believes.
import ./animal { Animal }
import ./fences { Fences, Wing }
import ./field { Spot }

// Where each cow has been, a tick at a time, for as long as she's been calm, over 11 m from every
// rider and over 5 m from her calf.
pub type Watch { trails: Map<Size, List<Spot>> = Map() }

pub fn Watch.new() -> Watch { Watch {} }

// Call this after each tick. Returns a cow who has stalled: she has kept within half a meter of one
// spot for 15 seconds of her trail, and no wing pens her from her calf.
pub fn Watch.find_stall(edit self, cattle: [Animal], riders: [Spot], fences: Fences) -> Animal? {
  for cow in cattle {
    :cow(memory) = cow.kind else continue
    calf = cattle[memory.id].spot
    is_free = cow.mood() is :calm and not riders.any(rider => rider.is_within(11_000, cow.spot))
    edit trail = @trails.get_or_insert(cow.id, [])
    if is_free and not cow.spot.is_within(5000, calf) {
      trail.push(cow.spot)
    } else {
      trail.clear()
    }

    is_standing = trail.size >= 150 and fits_in_square_meter(trail.last_items(150))
    if is_standing and pen_of(cow.spot, fences) == pen_of(calf, fences) { return cow }
  }

  none
}

pub fn Watch.has_been_apart_for(self, seconds: Int) -> Bool {
  @trails.any((_, trail) => trail.size >= 10 * seconds)
}

// All that's within half a meter of one spot does.
fn fits_in_square_meter(spots: [Spot]) -> Bool {
  spots.all(a => spots.all(b => a.x - b.x <= 1000 and a.y - b.y <= 1000))
}

// Returns the wing that pens this spot: its tip is at the boundary, and it stands to the west.
pub fn pen_of(spot: Spot, fences: Fences) -> Wing? {
  Wing.all.first_where(wing => {
    (post, tip) = (fences.gatepost(wing), fences.tip(wing))
    share = F64(spot.y - post.y) / F64(tip.y - post.y)
    tip.y is 0 | 41_999 and 0.0 < F64(58_000 - spot.x) < share * F64(58_000 - tip.x)
  })
}
