// The ground: a near paddock in the west, fresh pasture in the east, and a fence with one gate
// between them. x grows to the east and y to the south.
//
// Places are whole millimeters, so that which side of a fence something is on is never a matter of
// rounding. Directions and distances, which only steer, are floats in meters.
import vectors { Vec2 }

pub const meter = 1000
pub const width = 80 * meter
pub const height = 42 * meter
pub const fence_x = 58 * meter

// Everything in the field moves once in each tick.
pub const ticks_per_second = 10
pub const tick_seconds = 1.0 / F64(ticks_per_second)

pub type Vector = Vec2<F64>
pub type X = Int where 0 <= it < width
pub type Y = Int where 0 <= it < height
pub data Spot { x: X, y: Y }

// Returns the spot this many meters from the northwest corner, or the nearest that's in the field.
pub fn at(x: F64, y: F64) -> Spot { Spot { x: 0, y: 0 }.moved(Vector { x, y }) }

// Returns the unit vector that's this many radians clockwise from east.
pub fn direction(angle: F64) -> Vector { Vector { x: angle.cos(), y: angle.sin() } }

pub fn middle_of(spots: [Spot]) -> Spot? {
  if spots.is_empty() { return none }
  Spot { x: spots.sum(spot => spot.x) / spots.size, y: spots.sum(spot => spot.y) / spots.size }
}

pub fn Spot.is_beyond_gate(self) -> Bool { @x >= fence_x }

pub fn Spot.offset_to(self, other: Spot) -> Vector {
  Vector { x: F64(other.x - @x), y: F64(other.y - @y) } / F64(meter)
}

pub fn Spot.distance_to(self, other: Spot) -> F64 { @offset_to(other).length() }

pub fn Spot.is_within(self, reach: Int, other: Spot) -> Bool {
  (east, south) = (other.x - @x, other.y - @y)
  east * east + south * south <= reach * reach
}

// Returns a unit vector, or zero if the two spots are the same.
pub fn Spot.direction_to(self, other: Spot) -> Vector { @offset_to(other).normalize_or_zero() }

pub fn Spot.is_on_boundary(self) -> Bool {
  @x == 0 or @y == 0 or @x == width - 1 or @y == height - 1
}

// The boundary of the field stops whatever moves against it.
pub fn Spot.moved(self, offset: Vector) -> Spot {
  Spot {
    x: (F64(@x) + offset.x * F64(meter)).round().to_int_clamped(0, width - 1),
    y: (F64(@y) + offset.y * F64(meter)).round().to_int_clamped(0, height - 1),
  }
}

// However its floats round, a stride toward a further spot doesn't end east of both spots.
pub proof fn a_stride_does_not_overshoot(from: Spot, to: Spot, stride: F64) {
  require 0.01 <= stride < from.distance_to(to)

  claim from.moved(from.direction_to(to) * stride).x <= max(from.x, to.x)

  (east, distance) = (from.offset_to(to).x, from.distance_to(to))
  step = from.direction_to(to) * stride
  prove 0.01 <= distance <= 200.0
  prove -80.0 <= east <= 80.0
  a_shorter_step_keeps_within(from.offset_to(to), stride)
  prove if east >= 0.0 { F64(from.x) + step.x * F64(meter) <= F64(to.x) + 0.1 }
  prove if east <= 0.0 { F64(from.x) + step.x * F64(meter) <= F64(from.x) + 0.1 }
  rounds_to_at_most(F64(from.x) + step.x * F64(meter), if east >= 0.0 { to.x } else { from.x })
}

proof fn a_shorter_step_keeps_within(offset: Vector, stride: F64) {
  require -80.0 <= offset.x <= 80.0 and 0.01 <= stride < offset.length() <= 200.0

  spec step = offset.normalize_or_zero() * stride
  claim if offset.x >= 0.0 { -1e-6 <= step.x <= offset.x + 1e-6 }
  claim if offset.x <= 0.0 { offset.x - 1e-6 <= step.x <= 1e-6 }
}

proof fn rounds_to_at_most(x: F64, limit: X) {
  require -1e6 <= x <= F64(limit) + 0.1

  claim x.round().to_int_clamped(0, width - 1) <= limit
}

expect at(1.0, 2.0).distance_to(at(4.0, 6.0)) == 5.0
expect at(-3.0, 99.0) == Spot { x: 0, y: height - 1 }
expect at(58.0, 0.0).is_beyond_gate() and not at(57.999, 0.0).is_beyond_gate()
