// What stands in an animal's way: the fence, a movable wing on each gatepost, and any water or
// brush.
import ./field { Spot, fence_x, meter }
import ./geometry { is_in_triangle, segments_meet }
import ./paddock { Paddock }
import ./refusal { Refusal }

const max_wing_length = 24 * meter

pub type Wing = north | south

pub type Fences { pub readonly paddock: Paddock, north_tip: Spot, south_tip: Spot }
  claim can_reach(@paddock, :north, @north_tip) and can_reach(@paddock, :south, @south_tip)
  claim stays_clear(@paddock, :north, @north_tip) and stays_clear(@paddock, :south, @south_tip)

// A wing is at most 24 m long, stays in the near paddock and doesn't pass the middle of the gate.
pub spec fn can_reach(paddock: Paddock, wing: Wing, tip: Spot) -> Bool {
  (north, south) = (paddock.gate_north, paddock.gate_south)
  (along, is_on_own_half) = match wing {
    :north => (tip.y - north, 2 * tip.y <= north + south)
    :south => (tip.y - south, 2 * tip.y >= north + south)
  }

  out = fence_x - tip.x
  is_on_own_half and out >= 0 and out * out + along * along <= 24_000 * 24_000
}

// No part of the wing touches water or brush.
pub spec fn stays_clear(paddock: Paddock, wing: Wing, tip: Spot) -> Bool {
  post = Spot {
    x: fence_x,
    y: if wing is :north { paddock.gate_north } else { paddock.gate_south },
  }

  paddock.obstacle_between(post, tip) is none
}

// Whether the wing can be carried to `tip` without being swung over an animal, or put down on one.
pub spec fn Fences.swings_clear_of(self, wing: Wing, tip: Spot, animal: Spot) -> Bool {
  not is_in_triangle(animal, @gatepost(wing), @tip(wing), tip)
}

pub fn Fences.new(paddock: Paddock = :home) -> Fences {
  // Each tip starts 6 m west of its own gatepost, and 4 m out from the gate.
  claim result.tip(:north) == Spot { x: 52_000, y: paddock.gate_north - 4000 }
  claim result.tip(:south) == Spot { x: 52_000, y: paddock.gate_south + 4000 }
  claim result.paddock == paddock

  Fences {
    paddock,
    north_tip: starting_tip(paddock, :north),
    south_tip: starting_tip(paddock, :south),
  }
}

pub fn starting_tip(paddock: Paddock, wing: Wing) -> Spot {
  Spot {
    x: fence_x - 6 * meter,
    y: match wing {
      :north => paddock.gate_north - 4 * meter
      :south => paddock.gate_south + 4 * meter
    },
  }
}

pub fn Fences.gatepost(self, wing: Wing) -> Spot {
  Spot {
    x: fence_x,
    y: match wing {
      :north => @paddock.gate_north
      :south => @paddock.gate_south
    },
  }
}

pub fn Fences.tip(self, wing: Wing) -> Spot {
  match wing {
    :north => @north_tip
    :south => @south_tip
  }
}

// Whether an animal can walk straight from one spot to the other.
pub fn Fences.allow(self, from: Spot, to: Spot) -> Bool {
  crosses_fence = from.is_beyond_gate() != to.is_beyond_gate()
  is_in_gateway = @paddock.is_level_with_gate(from) and @paddock.is_level_with_gate(to)
  if crosses_fence and not is_in_gateway { return false }
  if @paddock.obstacle_between(from, to) is not none { return false }
  Wing.all.all(wing => not segments_meet(from, to, @gatepost(wing), @tip(wing)))
}

// Whether this spot is in the near paddock, between the fence and a wing that's run to the
// boundary.
pub fn Fences.is_penned(self, spot: Spot) -> Bool {
  // It's west of the fence, by no more than the wing is at that distance from the gatepost.
  spec west = fence_x - spot.x
  spec north = @paddock.gate_north
  spec south = @paddock.gate_south
  spec by_north = @north_tip.y == 0 and west * north <= (fence_x - @north_tip.x) * (north - spot.y)
  spec by_south = @south_tip.y == 41_999
    and west * (41_999 - south) <= (fence_x - @south_tip.x) * (spot.y - south)
  claim result == (west > 0 and (by_north or by_south))

  not spot.is_beyond_gate() and Wing.all.any(wing => {
    tip = @tip(wing)
    corner = Spot { x: fence_x, y: tip.y }
    tip.is_on_boundary() and is_in_triangle(spot, @gatepost(wing), tip, corner)
  })
}

// Carries a wing's free end to `tip`, or fails with a Refusal.
pub fn Fences.move_tip(edit self, wing: Wing, tip: Spot, cattle: [Spot]) {
  claim if fails { self == old self } else { @tip(wing) == tip }
  claim every other: Wing { other == wing or @tip(other) == (old self).tip(other) }
  claim @paddock == old @paddock

  // A wing is never swung over an animal, and no move is refused without cause.
  claim succeeds
    == (can_reach(@paddock, wing, tip)
      and stays_clear(@paddock, wing, tip)
      and every spot in cattle { (old self).swings_clear_of(wing, tip, spot) })

  post = @gatepost(wing)
  is_past_middle = match wing {
    :north => tip.y > @paddock.gate().y
    :south => tip.y < @paddock.gate().y
  }

  if tip.x > fence_x { fail Refusal.wing_past_fence }
  if is_past_middle { fail Refusal.wing_past_middle }
  if not tip.is_within(max_wing_length, post) { fail Refusal.wing_too_long }
  if @paddock.obstacle_between(post, tip) is some(obstacle) { fail Refusal.wing_across(obstacle) }
  if cattle.any(spot => is_in_triangle(spot, post, @tip(wing), tip)) {
    fail Refusal.cattle_in_the_way
  }

  match wing {
    :north => @north_tip = tip
    :south => @south_tip = tip
  }
}
