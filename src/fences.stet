// What stands in an animal's way: the fence, a movable wing on each gatepost, and any water or
// brush.
import ./field { Spot, fence_x, meter }
import ./geometry { Corner, Rectangle, is_in_triangle, segments_meet }
import ./paddock { Paddock }
import ./refusal { Refusal }

const max_wing_length = 24 * meter

// On her way around water or brush, a cow aims this many meters clear of each corner and each
// wing's tip. It's little, since the one may be close to the other.
const corner_room = 0.1

pub type Wing = north | south

pub type Fences { pub readonly paddock: Paddock, north_tip: Spot, south_tip: Spot }
  claim can_reach(@paddock, :north, @north_tip) and can_reach(@paddock, :south, @south_tip)
  claim stays_clear(@paddock, :north, @north_tip) and stays_clear(@paddock, :south, @south_tip)

// A wing is at most 24 m long, stays in the near paddock and doesn't pass the middle of the gate.
pub spec fn can_reach(paddock: Paddock, wing: Wing, tip: Spot) -> Bool {
  (north, south) = (paddock.gate_north, paddock.gate_south)
  (along, is_on_own_half) = match wing {
    :north => (tip.y - north, 2 * tip.y <= north + south)
    :south => (tip.y - south, 2 * tip.y >= north + south)
  }

  out = fence_x - tip.x
  is_on_own_half and out >= 0 and out * out + along * along <= 24_000 * 24_000
}

// No part of the wing touches water or brush.
pub spec fn stays_clear(paddock: Paddock, wing: Wing, tip: Spot) -> Bool {
  post = Spot {
    x: fence_x,
    y: if wing is :north { paddock.gate_north } else { paddock.gate_south },
  }

  paddock.obstacle_between(post, tip) is none
}

// Whether the wing can be carried to `tip` without being swung over an animal, or put down on one.
pub spec fn Fences.swings_clear_of(self, wing: Wing, tip: Spot, animal: Spot) -> Bool {
  not is_in_triangle(animal, @gatepost(wing), @tip(wing), tip)
}

pub fn Fences.new(paddock: Paddock = :home) -> Fences {
  // Each tip starts 6 m west of its own gatepost, and 4 m out from the gate.
  claim result.tip(:north) == Spot { x: 52_000, y: paddock.gate_north - 4000 }
  claim result.tip(:south) == Spot { x: 52_000, y: paddock.gate_south + 4000 }
  claim result.paddock == paddock

  Fences {
    paddock,
    north_tip: starting_tip(paddock, :north),
    south_tip: starting_tip(paddock, :south),
  }
}

pub fn starting_tip(paddock: Paddock, wing: Wing) -> Spot {
  Spot {
    x: fence_x - 6 * meter,
    y: match wing {
      :north => paddock.gate_north - 4 * meter
      :south => paddock.gate_south + 4 * meter
    },
  }
}

pub fn Fences.gatepost(self, wing: Wing) -> Spot {
  Spot {
    x: fence_x,
    y: match wing {
      :north => @paddock.gate_north
      :south => @paddock.gate_south
    },
  }
}

pub fn Fences.tip(self, wing: Wing) -> Spot {
  match wing {
    :north => @north_tip
    :south => @south_tip
  }
}

// Whether an animal can walk straight from one spot to the other.
pub fn Fences.allow(self, from: Spot, to: Spot) -> Bool {
  crosses_fence = from.is_beyond_gate() != to.is_beyond_gate()
  is_in_gateway = @paddock.is_level_with_gate(from) and @paddock.is_level_with_gate(to)
  if crosses_fence and not is_in_gateway { return false }
  if @paddock.obstacle_between(from, to) is not none { return false }
  Wing.all.all(wing => not segments_meet(from, to, @gatepost(wing), @tip(wing)))
}

// Whether this spot is in the near paddock, between the fence and a wing that's run to the
// boundary.
pub fn Fences.is_penned(self, spot: Spot) -> Bool {
  // It's west of the fence, by no more than the wing is at that distance from the gatepost.
  spec west = fence_x - spot.x
  spec north = @paddock.gate_north
  spec south = @paddock.gate_south
  spec by_north = @north_tip.y == 0 and west * north <= (fence_x - @north_tip.x) * (north - spot.y)
  spec by_south = @south_tip.y == 41_999
    and west * (41_999 - south) <= (fence_x - @south_tip.x) * (spot.y - south)
  claim result == (west > 0 and (by_north or by_south))

  not spot.is_beyond_gate() and Wing.all.any(wing => {
    tip = @tip(wing)
    corner = Spot { x: fence_x, y: tip.y }
    tip.is_on_boundary() and is_in_triangle(spot, @gatepost(wing), tip, corner)
  })
}

// Returns where to head for next, to reach `goal` by way of the gate and around what's in
// the way.
pub fn Fences.waypoint(self, from: Spot, goal: Spot) -> Spot {
  target = @target(from, goal)
  if @paddock.obstacle is some(obstacle) and @way_around(obstacle.area, from, target) is some(way) {
    return way
  }

  is_north = from.y < @paddock.gate().y
  nearest_first: [Wing; 2] = if is_north { [:north, :south] } else { [:south, :north] }
  for wing in nearest_first {
    if segments_meet(from, target, @gatepost(wing), @tip(wing)) { return @past_tip(wing) }
  }

  target
}

// Whether a way to `goal` can be found, around this area and the wings.
pub fn Fences.has_way(self, area: Rectangle, from: Spot, goal: Spot) -> Bool {
  @way_around(area, from, @target(from, goal)) is not none
}

// Returns `goal`, or the gate if that has to come first.
fn Fences.target(self, from: Spot, goal: Spot) -> Spot {
  if from.is_beyond_gate() == goal.is_beyond_gate() { return goal }
  way_through_gate(from, @paddock)
}

fn Fences.past_tip(self, wing: Wing) -> Spot {
  @tip(wing).moved(@gatepost(wing).direction_to(@tip(wing)) * 1.5)
}

// Returns a spot just past the tip on each side. One that's in line with the wing wouldn't do,
// since rounding can hide it from a cow who's pressed against the wing.
fn Fences.beside_tip(self, wing: Wing) -> List<Spot> {
  out = @gatepost(wing).direction_to(@tip(wing)) * corner_room
  [@tip(wing).moved(out + out.perpendicular()), @tip(wing).moved(out - out.perpendicular())]
}

// Returns the end of the first leg of the shortest way to `target`, if there's a way. The wings and
// the area are planned for together, since the way around one may lead into another.
fn Fences.way_around(self, area: Rectangle, from: Spot, target: Spot) -> Spot? {
  if @allow(from, target) { return target }

  // This works back from the target, and takes the turning point that's nearest to it each time.
  turns = Corner.all.map(corner => area.outside(corner, corner_room))
    + Wing.all.flat_map(wing => @beside_tip(wing))
  var open = turns.map(spot => (spot, @leg(spot, target)))
  var way: Spot? = none, shortest = F64.infinity()
  while open.find_min_by(turn => turn.1) is some(nearest) {
    (spot, rest) = open.swap_remove(nearest)
    length = @leg(from, spot) + rest
    if length < shortest { (way, shortest) = (spot, length) }
    for edit turn in open { turn.1 = min(turn.1, @leg(turn.0, spot) + rest) }
  }

  way
}

// Returns the length of a straight walk, which is endless if something is in the way.
fn Fences.leg(self, from: Spot, to: Spot) -> F64 {
  if @allow(from, to) { from.distance_to(to) } else { F64.infinity() }
}

// First line up with the gate, and then go straight through it.
fn way_through_gate(from: Spot, paddock: Paddock) -> Spot {
  own_side = if from.is_beyond_gate() { meter } else { -meter }
  is_lined_up = paddock.is_level_with_gate(from) and (from.x - fence_x).abs() < 3 * meter
  Spot { x: if is_lined_up { fence_x - own_side } else { fence_x + own_side }, y: paddock.gate().y }
}

// Carries a wing's free end to `tip`, or fails with a Refusal.
pub fn Fences.move_tip(edit self, wing: Wing, tip: Spot, cattle: [Spot]) {
  claim if fails { self == old self } else { @tip(wing) == tip }
  claim every other: Wing { other == wing or @tip(other) == (old self).tip(other) }
  claim @paddock == old @paddock

  // A wing is never swung over an animal, and no move is refused without cause.
  claim succeeds
    == (can_reach(@paddock, wing, tip)
      and stays_clear(@paddock, wing, tip)
      and every spot in cattle { (old self).swings_clear_of(wing, tip, spot) })

  post = @gatepost(wing)
  is_past_middle = match wing {
    :north => tip.y > @paddock.gate().y
    :south => tip.y < @paddock.gate().y
  }

  if tip.x > fence_x { fail Refusal.wing_past_fence }
  if is_past_middle { fail Refusal.wing_past_middle }
  if not tip.is_within(max_wing_length, post) { fail Refusal.wing_too_long }
  if @paddock.obstacle_between(post, tip) is some(obstacle) { fail Refusal.wing_across(obstacle) }
  if cattle.any(spot => is_in_triangle(spot, post, @tip(wing), tip)) {
    fail Refusal.cattle_in_the_way
  }

  match wing {
    :north => @north_tip = tip
    :south => @south_tip = tip
  }
}
