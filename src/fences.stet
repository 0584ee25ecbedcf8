// What stands in an animal's way: the fence, and a movable wing on each gatepost.
import ./field { Spot, fence_x, gate, gate_north, gate_south, meter }
import ./geometry { is_in_triangle, segments_meet }

const max_wing_length = 24 * meter

pub type Wing = north | south

pub type Refusal = too_long | past_fence | past_middle | cattle_in_the_way

pub type Fences {
  north_tip: Spot = Spot { x: fence_x - 6 * meter, y: gate_north - 4 * meter },
  south_tip: Spot = Spot { x: fence_x - 6 * meter, y: gate_south + 4 * meter },
}
  claim can_reach(:north, @north_tip) and can_reach(:south, @south_tip)

// A wing is at most 24 m long, and stays on its own half of the near paddock.
pub spec fn can_reach(wing: Wing, tip: Spot) -> Bool {
  (along, is_on_own_half) = match wing {
    :north => (tip.y - gate_north, 2 * tip.y <= field.height)
    :south => (tip.y - gate_south, 2 * tip.y >= field.height)
  }

  out = fence_x - tip.x
  is_on_own_half and out >= 0 and out * out + along * along <= 24_000 * 24_000
}

// Whether the wing can be carried to `tip` without being swung over an animal, or put down on one.
pub spec fn Fences.swings_clear_of(self, wing: Wing, tip: Spot, animal: Spot) -> Bool {
  not is_in_triangle(animal, wing.gatepost(), @tip(wing), tip)
}

pub fn Wing.gatepost(self) -> Spot {
  Spot {
    x: fence_x,
    y: match self {
      :north => gate_north
      :south => gate_south
    },
  }
}

pub fn Fences.new() -> Fences { Fences {} }

pub fn Fences.tip(self, wing: Wing) -> Spot {
  match wing {
    :north => @north_tip
    :south => @south_tip
  }
}

// Whether an animal can walk straight from one spot to the other.
pub fn Fences.allow(self, from: Spot, to: Spot) -> Bool {
  crosses_fence = from.is_beyond_gate() != to.is_beyond_gate()
  if crosses_fence and not (from.is_level_with_gate() and to.is_level_with_gate()) { return false }
  Wing.all.all(wing => not segments_meet(from, to, wing.gatepost(), @tip(wing)))
}

// Returns where to head for next, to reach `goal` by way of the gate and around the wings.
pub fn Fences.waypoint(self, from: Spot, goal: Spot) -> Spot {
  target = if from.is_beyond_gate() == goal.is_beyond_gate() {
    goal
  } else {
    way_through_gate(from)
  }

  nearest_first: [Wing; 2] = if from.y < gate.y { [:north, :south] } else { [:south, :north] }
  for wing in nearest_first {
    (post, tip) = (wing.gatepost(), @tip(wing))
    if segments_meet(from, target, post, tip) { return tip.moved(post.direction_to(tip) * 1.5) }
  }

  target
}

// First line up with the gate, and then go straight through it.
fn way_through_gate(from: Spot) -> Spot {
  own_side = if from.is_beyond_gate() { meter } else { -meter }
  is_lined_up = from.is_level_with_gate() and (from.x - fence_x).abs() < 3 * meter
  Spot { x: if is_lined_up { fence_x - own_side } else { fence_x + own_side }, y: gate.y }
}

// Carries a wing's free end to `tip`, or fails with a Refusal.
pub fn Fences.move_tip(edit self, wing: Wing, tip: Spot, cattle: [Spot]) {
  claim if fails { self == old self } else { @tip(wing) == tip }
  claim every other: Wing { other == wing or @tip(other) == (old self).tip(other) }

  // A wing is never swung over an animal, and no move is refused without cause.
  claim succeeds
    == (can_reach(wing, tip)
      and every spot in cattle { (old self).swings_clear_of(wing, tip, spot) })

  post = wing.gatepost()
  is_past_middle = match wing {
    :north => tip.y > gate.y
    :south => tip.y < gate.y
  }

  if tip.x > fence_x { fail Refusal.past_fence }
  if is_past_middle { fail Refusal.past_middle }
  if not tip.is_within(max_wing_length, post) { fail Refusal.too_long }
  if cattle.any(spot => is_in_triangle(spot, post, @tip(wing), tip)) {
    fail Refusal.cattle_in_the_way
  }

  match wing {
    :north => @north_tip = tip
    :south => @south_tip = tip
  }
}
