// The animals that tests begin with. Each is calm and stands still, and faces east by default.
import ./animal { Animal, CalfMemory }
import ./field { Spot, Vector, direction }

pub const east = Vector { x: 1.0, y: 0.0 }

// Returns the heading that's this many degrees clockwise from east.
pub fn facing(degrees: Int) -> Vector { direction(F64(degrees).to_radians()) }

pub fn steer_at(spot: Spot, heading: Vector = east, id: Size = 0) -> Animal {
  Animal { id, spot, heading }
}

// Returns a cow, who is animal 0, and her calf, which is animal 1. She knows where it is, unless
// `last_seen` says otherwise.
pub fn cow_and_calf(
  cow: Spot,
  calf: Spot,
  last_seen: Spot? = none,
  heading: Vector = east,
) -> (Animal, Animal) {
  memory = CalfMemory { id: 1, last_seen: last_seen else calf }
  (
    Animal { id: 0, spot: cow, heading, kind: :cow(memory) },
    Animal { id: 1, spot: calf, heading, kind: :calf(0) },
  )
}
