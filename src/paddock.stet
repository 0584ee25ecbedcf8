// The paddocks that a day can be played in. The field and the fence are the same in each.
import ./field { Spot, Y, fence_x, meter }
import ./geometry { Rectangle }

// Ground that cattle walk around, and that no wing may touch. Riders pass through it.
pub table Obstacle | area: Rectangle {
  water            | Rectangle { west: 46 * meter, east: 50 * meter, north: 16 * meter, south: 26 * meter }
  brush            | Rectangle { west: 46 * meter, east: 52 * meter, north: 18 * meter, south: 28 * meter }
}

pub table Paddock | title: Str | gate_north: Y | gate_south: Y | obstacle: Obstacle? {
  home            | "Home"     | 18 * meter    | 24 * meter    | none
  corner          | "Corner"   | 30 * meter    | 36 * meter    | none
  lagoon          | "Lagoon"   | 18 * meter    | 24 * meter    | :water
  thicket         | "Thicket"  | 6 * meter     | 12 * meter    | :brush
}

// Returns the middle of the gate.
pub fn Paddock.gate(self) -> Spot { Spot { x: fence_x, y: (@gate_north + @gate_south) / 2 } }

pub fn Paddock.is_level_with_gate(self, spot: Spot) -> Bool { @gate_north < spot.y < @gate_south }

// Returns the water or brush that the straight line between two spots touches.
pub fn Paddock.obstacle_between(self, from: Spot, to: Spot) -> Obstacle? {
  spec lagoon = Rectangle { west: 46_000, east: 50_000, north: 16_000, south: 26_000 }
  spec thicket = Rectangle { west: 46_000, east: 52_000, north: 18_000, south: 28_000 }
  claim (result == :water) == (self is :lagoon and lagoon.touches(from, to))
  claim (result == :brush) == (self is :thicket and thicket.touches(from, to))

  obstacle = try @obstacle
  if obstacle.area.touches(from, to) { obstacle } else { none }
}

// Returns the ground that cattle can't see through. Brush hides, and water doesn't.
pub fn Paddock.cover(self) -> Rectangle? {
  if @obstacle == :brush { Obstacle.brush.area } else { none }
}

pub fn Paddock.hides(self, from: Spot, to: Spot) -> Bool {
  claim result == (@obstacle_between(from, to) == :brush)

  @cover() is some(cover) and cover.touches(from, to)
}

pub spec fn Paddock.is_open_ground(self, spot: Spot) -> Bool {
  obstacle = @obstacle else return true
  area = obstacle.area
  not (area.west <= spot.x <= area.east and area.north <= spot.y <= area.south)
}
