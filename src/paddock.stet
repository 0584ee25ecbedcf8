// The paddocks that a day can be played in. The field and the fence are the same in each.
import ./field { Spot, Y, fence_x, meter }

pub table Paddock | title: Str | gate_north: Y | gate_south: Y {
  home            | "Home"     | 18 * meter    | 24 * meter
  corner          | "Corner"   | 30 * meter    | 36 * meter
}

// Returns the middle of the gate.
pub fn Paddock.gate(self) -> Spot { Spot { x: fence_x, y: (@gate_north + @gate_south) / 2 } }

pub fn Paddock.is_level_with_gate(self, spot: Spot) -> Bool { @gate_north < spot.y < @gate_south }
