// A gaucho, who rides to and fro between his post and the end of his beat.
import ./field { Spot, fence_x, meter, tick_seconds }
import ./refusal { Refusal }

// How far a beat can reach from its post, along each axis.
const beat_reach = 14 * meter

// These are in meters a second.
const walk = 3.0
const trot = 6.0

// The way from a post to the end of its beat, in millimeters.
data Shape { east: Int = 0, south: Int = 0 }

// If the beat ends at the post, he stands there.
pub type Rider {
  pub readonly spot: Spot,
  pub readonly post: Spot,
  beat: Shape = Shape {},  // as the player gave it, whether or not there's room for it
  is_riding_out: Bool = false,
}
  // A beat is short.
  claim @beat.east.abs() <= 14_000 and @beat.south.abs() <= 14_000

  // He and his post are on the near side of the fence.
  claim @spot.x < fence_x and @post.x < fence_x and is_within_edges(@post)

fn Shape.is_short(self) -> Bool { @east.abs() <= beat_reach and @south.abs() <= beat_reach }

// Returns the spot that's this far east and south, stopping at the near paddock's edges.
fn shifted(spot: Spot, east: Int, south: Int) -> Spot {
  Spot {
    x: (spot.x + east).clamp(0, fence_x - meter),
    y: (spot.y + south).clamp(meter, field.height - meter),
  }
}

fn is_within_edges(spot: Spot) -> Bool { shifted(spot, 0, 0) == spot }

pub fn Rider.new(spot: Spot) -> Rider {
  require is_within_edges(spot)

  Rider { spot, post: spot }
}

// Returns the end of the beat as it's drawn and ridden, which is as much of it as there's room for.
pub fn Rider.beat_end(self) -> Spot {
  // It's short, and on the near side of the fence.
  claim (result.x - @post.x).abs() <= 14_000 and (result.y - @post.y).abs() <= 14_000
  claim result.x < fence_x

  // Along each axis, only an edge keeps it from its shape.
  claim result.x == (@post.x + @beat.east).clamp(0, 57_000)
  claim result.y == (@post.y + @beat.south).clamp(1000, 41_000)

  shifted(@post, @beat.east, @beat.south)
}

pub fn Rider.move_post(edit self, east: i8, south: i8) {
  claim @beat == old @beat

  @post = shifted(@post, Int(east) * meter, Int(south) * meter)
}

// This is `Rider.move_post` for claims, which can't edit a rider.
fn after_moves(take rider: Rider, moves: [(i8, i8)]) -> Rider {
  claim result.beat == (old rider).beat

  for (east, south) in moves { rider.move_post(east, south) }
  rider
}

// Wherever a post has been meanwhile, its beat is as it was once the post is back.
pub proof fn a_beat_springs_back(rider: Rider, moves: [(i8, i8)]) {
  claim if after_moves(rider, moves) returns moved and moved.post == rider.post {
    moved.beat_end() == rider.beat_end()
  }
}

// Moves the end of the beat as it's drawn, or fails with a Refusal.
pub fn Rider.stretch_beat(edit self, east: i8, south: i8) {
  // What's then drawn becomes its shape, and a refusal changes nothing.
  claim if fails {
    self == old self
  } else {
    @beat_end().x == @post.x + @beat.east and @beat_end().y == @post.y + @beat.south
  }

  end = shifted(@beat_end(), Int(east) * meter, Int(south) * meter)
  beat = Shape { east: end.x - @post.x, south: end.y - @post.y }
  if end == @beat_end() { fail Refusal.beat_at_edge }
  if not beat.is_short() { fail Refusal.beat_too_long }
  @beat = beat
}

pub fn Rider.clear_beat(edit self) { @beat = Shape {} }

pub fn Rider.tick(edit self) {
  goal = if @is_riding_out { @beat_end() } else { @post }
  distance = @spot.distance_to(goal)
  is_catching_up = distance > @post.distance_to(@beat_end()) + 2.0
  stride = (if is_catching_up { trot } else { walk }) * tick_seconds
  if distance > stride {
    proof field.a_stride_does_not_overshoot(@spot, goal, stride)
    @spot = @spot.moved(@spot.direction_to(goal) * stride)
  } else {
    @spot = goal
    @is_riding_out = not @is_riding_out
  }
}
