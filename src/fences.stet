// What stands in an animal's way: the fence, and a movable wing on each gatepost.
import ./field { Spot, fence_x, gate_north, gate_south, meter }
import ./geometry { is_in_triangle, segments_meet }

const max_wing_length = 24 * meter
const gate_middle = (gate_north + gate_south) / 2

pub type Wing = north | south

pub type Refusal = too_long | past_fence | past_middle | cattle_in_the_way

pub type Fences {
  north_tip: Spot = Spot { x: fence_x - 5 * meter, y: gate_north - 3 * meter },
  south_tip: Spot = Spot { x: fence_x - 5 * meter, y: gate_south + 3 * meter },
}

pub fn Wing.gatepost(self) -> Spot {
  Spot {
    x: fence_x,
    y: match self {
      :north => gate_north
      :south => gate_south
    },
  }
}

pub fn Fences.new() -> Fences { Fences {} }

pub fn Fences.tip(self, wing: Wing) -> Spot {
  match wing {
    :north => @north_tip
    :south => @south_tip
  }
}

// Whether an animal can walk straight from one spot to the other.
pub fn Fences.allow(self, from: Spot, to: Spot) -> Bool {
  crosses_fence = from.is_beyond_gate() != to.is_beyond_gate()
  if crosses_fence and not (is_level_with_gate(from) and is_level_with_gate(to)) { return false }
  Wing.all.all(wing => not segments_meet(from, to, wing.gatepost(), @tip(wing)))
}

fn is_level_with_gate(spot: Spot) -> Bool { gate_north < spot.y < gate_south }

// Carries a wing's free end to `tip`, or fails with a Refusal.
pub fn Fences.move_tip(edit self, wing: Wing, tip: Spot, cattle: [Spot]) {
  claim if fails { self == old self } else { @tip(wing) == tip }

  // A wing is never swung over an animal, or put down on one.
  claim if succeeds {
    every spot in cattle {
      not is_in_triangle(spot, wing.gatepost(), (old self).tip(wing), tip)
    }
  }

  post = wing.gatepost()
  is_past_middle = match wing {
    :north => tip.y > gate_middle
    :south => tip.y < gate_middle
  }

  if tip.x > fence_x { fail Refusal.past_fence }
  if is_past_middle { fail Refusal.past_middle }
  if (tip.x - post.x).pow(2) + (tip.y - post.y).pow(2) > max_wing_length.pow(2) {
    fail Refusal.too_long
  }

  if cattle.any(spot => is_in_triangle(spot, post, @tip(wing), tip)) {
    fail Refusal.cattle_in_the_way
  }

  match wing {
    :north => @north_tip = tip
    :south => @south_tip = tip
  }
}
