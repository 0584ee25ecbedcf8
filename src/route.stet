// How a cow gets to a spot: by the gate if it's across the fence, and around whatever is in the
// way. She has two ways of going around.
//
// - In a paddock with water or brush she plans the shortest way, since the way around a wing may
//   lead into that ground, or the other way about. Each leg of a plan has to be clear.
// - In an open paddock, or if no plan gets her there, she just aims past the tip of the wing that's
//   in her way. That line needn't be clear, since she brushes along whatever she runs into.
import ./fences { Fences, Wing }
import ./field { Spot, fence_x, meter }
import ./geometry { Corner, Rectangle, segments_meet }
import ./paddock { Paddock }

// A plan turns this many meters clear of each corner and each wing's tip. It's little, since the
// one may be close to the other.
const turning_room = 0.1

// With no plan, she aims this many meters past a tip.
const overshoot = 1.5

// Returns where to head for next, to reach `goal`.
pub fn waypoint(fences: Fences, from: Spot, goal: Spot) -> Spot {
  target = gate_or_goal(fences.paddock, from, goal)
  obstacle = fences.paddock.obstacle else return aim_past_wing(fences, from, target)
  plan_around(fences, obstacle.area, from, target) else aim_past_wing(fences, from, target)
}

// Whether she can plan a way around this area and the wings, to `goal` or the gate before it.
pub fn can_plan(fences: Fences, area: Rectangle, from: Spot, goal: Spot) -> Bool {
  plan_around(fences, area, from, gate_or_goal(fences.paddock, from, goal)) is not none
}

// If `goal` is across the fence, she first lines up with the gate, and then goes straight through.
fn gate_or_goal(paddock: Paddock, from: Spot, goal: Spot) -> Spot {
  if from.is_beyond_gate() == goal.is_beyond_gate() { return goal }

  own_side = if from.is_beyond_gate() { meter } else { -meter }
  is_lined_up = paddock.is_level_with_gate(from) and (from.x - fence_x).abs() < 3 * meter
  Spot { x: if is_lined_up { fence_x - own_side } else { fence_x + own_side }, y: paddock.gate().y }
}

// Returns a spot in line with the wing that's in the way and past its tip, or else `target`.
fn aim_past_wing(fences: Fences, from: Spot, target: Spot) -> Spot {
  is_north = from.y < fences.paddock.gate().y
  nearest_first: [Wing; 2] = if is_north { [:north, :south] } else { [:south, :north] }
  for wing in nearest_first {
    (post, tip) = (fences.gatepost(wing), fences.tip(wing))
    if segments_meet(from, target, post, tip) {
      return tip.moved(post.direction_to(tip) * overshoot)
    }
  }

  target
}

// Returns the end of the first leg of the shortest way to `target`, if there's a way.
fn plan_around(fences: Fences, area: Rectangle, from: Spot, target: Spot) -> Spot? {
  if fences.allow(from, target) { return target }

  // This works back from the target, and takes the turning point that's nearest to it each time.
  turns = Corner.all.map(corner => area.outside(corner, turning_room))
    + Wing.all.flat_map(wing => turns_at_tip(fences, wing))
  var open = turns.map(spot => (spot, leg(fences, spot, target)))
  var way: Spot? = none, shortest = F64.infinity()
  while open.find_min_by(turn => turn.1) is some(nearest) {
    (spot, rest) = open.swap_remove(nearest)
    length = leg(fences, from, spot) + rest
    if length < shortest { (way, shortest) = (spot, length) }
    for edit turn in open { turn.1 = min(turn.1, leg(fences, turn.0, spot) + rest) }
  }

  way
}

// Returns a turning point just past the tip on each side. If a cow is pressed against the wing, a
// leg to a point in line with it can touch the wing by rounding, and so be left out of her plan.
fn turns_at_tip(fences: Fences, wing: Wing) -> List<Spot> {
  tip = fences.tip(wing)
  out = fences.gatepost(wing).direction_to(tip) * turning_room
  [tip.moved(out + out.perpendicular()), tip.moved(out - out.perpendicular())]
}

// Returns the length of a straight walk, which is endless if something is in the way.
fn leg(fences: Fences, from: Spot, to: Spot) -> F64 {
  if fences.allow(from, to) { from.distance_to(to) } else { F64.infinity() }
}
