// The places that tests put a wing's tip.
import random { Rng }
import ./fences { Fences, Wing }
import ./field { Spot, Vector, at }
import ./paddock { Paddock }

// Returns every place that the arrows can take a tip, if no cattle are in the way. The south edge
// stops a tip a millimeter short, so steps from there reach places that are off the 2 m grid.
pub fn tip_places(paddock: Paddock, wing: Wing) -> List<Spot> {
  var fences = Fences.new(paddock)
  var found: List<Spot> = [fences.tip(wing)], done = 0
  while found.get(done) is some(place) {
    done += 1
    for (x, y) in [(0.0, -2.0), (-2.0, 0.0), (0.0, 2.0), (2.0, 0.0)] {
      fences.move_tip(wing, place.moved(Vector { x, y }), []) catch _ { continue }
      found.push_unique(fences.tip(wing))
    }
  }

  found
}

// Puts each tip at one of its places. One that's on the boundary makes a pen.
pub fn any_fences(paddock: Paddock, edit rng: Rng, may_pen: Bool = true) -> Fences {
  var fences = Fences.new(paddock)
  for wing in Wing.all {
    places = tip_places(paddock, wing).filter(place => may_pen or not place.is_on_boundary())
    fences.move_tip(wing, places[rng.below(places.size)], [])
  }

  fences
}

test "the places include every one on the 2 m grid that a tip may stand at" {
  (paddock, wing) = (each(Paddock.all), each(Wing.all))
  places = tip_places(paddock, wing)
  var fences = Fences.new(paddock)
  for x in 34..=58 by 2 {
    for y in 0..=42 by 2 {
      fences.move_tip(wing, at(F64(x), F64(y)), []) catch _ { continue }
      expect places.has(fences.tip(wing))
    }
  }
}
