// The proofs say that nothing is missed. These tests say that nothing is found where it isn't.

// Every spot of a 4 by 4 grid, which has flat triangles, shared ends and segments of no length.
fn grid() -> List<Spot> { List.filled_by(16, i => Spot { x: i % 4, y: i / 4 }) }

// Two convex shapes are apart if one ends before the other begins, in some direction.
fn are_apart(first: [Spot], second: [Spot]) -> Bool {
  for east in -3..=3 {
    for south in -3..=3 {
      if first.all(a => second.all(b => (b.x - a.x) * east + (b.y - a.y) * south > 0)) {
        return true
      }
    }
  }

  false
}

test "segments meet, and a spot is in a triangle, just when no line parts them" {
  (a, b) = (each(grid()), each(grid()))
  for c in grid() {
    for d in grid() {
      expect segments_meet(a, b, c, d) == not are_apart([a, b], [c, d])
      expect is_in_triangle(a, b, c, d) == not are_apart([a], [b, c, d])
    }
  }
}

test "a segment touches a rectangle just when no line parts them" {
  (west, east, north, south) = (each(0, 1), each(2, 3), each(0, 1), each(2, 3))
  corners = [west, east].flat_map(x => [north, south].map(y => Spot { x, y }))
  for a in grid() {
    for b in grid() {
      expect Rectangle { west, east, north, south }.touches(a, b) == not are_apart([a, b], corners)
    }
  }
}
