// A gaucho, who rides to and fro between his post and the end of his beat.
import ./field { Spot, fence_x, meter, tick_seconds }

// How far a beat can reach from its post, along each axis.
const beat_reach = 14 * meter

// These are in meters a second.
const walk = 3.0
const trot = 6.0

// If the beat ends at the post, he stands there.
pub type Rider {
  pub readonly spot: Spot,
  pub readonly post: Spot,
  pub readonly beat_end: Spot,
  is_riding_out: Bool = false,
}
  // A beat is short.
  claim (@beat_end.x - @post.x).abs() <= 14_000 and (@beat_end.y - @post.y).abs() <= 14_000

  // He and all of his beat are on the near side of the fence.
  claim @spot.x < fence_x and @post.x < fence_x and @beat_end.x < fence_x

fn is_short(post: Spot, end: Spot) -> Bool {
  (end.x - post.x).abs() <= beat_reach and (end.y - post.y).abs() <= beat_reach
}

// Returns the spot that's this many meters east and south, stopping at the near paddock's edges.
fn shifted(spot: Spot, east: i8, south: i8) -> Spot {
  Spot {
    x: (spot.x + Int(east) * meter).clamp(0, fence_x - meter),
    y: (spot.y + Int(south) * meter).clamp(meter, field.height - meter),
  }
}

pub fn Rider.new(spot: Spot) -> Rider {
  require not spot.is_beyond_gate()

  Rider { spot, post: spot, beat_end: spot }
}

// The beat moves with the post.
pub fn Rider.move_post(edit self, east: i8, south: i8) {
  @post = shifted(@post, east, south)
  @beat_end = shifted(@beat_end, east, south)
}

// This is `Rider.move_post` for claims, which can't edit a rider.
fn after_moves(take rider: Rider, moves: [(i8, i8)]) -> Rider {
  for (east, south) in moves { rider.move_post(east, south) }
  rider
}

// Wherever a post has been meanwhile, its beat is as it was once the post is back.
pub proof fn a_beat_springs_back(rider: Rider, moves: [(i8, i8)]) {
  claim if after_moves(rider, moves) returns moved and moved.post == rider.post {
    moved.beat_end == rider.beat_end
  }
}

// Returns false if the beat would be too long.
pub fn Rider.stretch_beat(edit self, east: i8, south: i8) -> Bool {
  end = shifted(@beat_end, east, south)
  if not is_short(@post, end) { return false }
  @beat_end = end
  true
}

pub fn Rider.clear_beat(edit self) { @beat_end = @post }

pub fn Rider.tick(edit self) {
  goal = if @is_riding_out { @beat_end } else { @post }
  distance = @spot.distance_to(goal)
  is_catching_up = distance > @post.distance_to(@beat_end) + 2.0
  stride = (if is_catching_up { trot } else { walk }) * tick_seconds
  if distance > stride {
    proof field.a_stride_does_not_overshoot(@spot, goal, stride)
    @spot = @spot.moved(@spot.direction_to(goal) * stride)
  } else {
    @spot = goal
    @is_riding_out = not @is_riding_out
  }
}
