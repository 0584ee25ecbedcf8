// Exact tests on lines, triangles and rectangles.
import ./field { Spot, Vector, X, Y }

// This is positive on one side of the line from a to b, negative on the other, and 0 on it.
fn side(a: Spot, b: Spot, spot: Spot) -> Int {
  (b.x - a.x) * (spot.y - a.y) - (b.y - a.y) * (spot.x - a.x)
}

fn are_on_one_side(a: Spot, b: Spot, c: Spot, d: Spot) -> Bool {
  (side(a, b, c) > 0 and side(a, b, d) > 0) or (side(a, b, c) < 0 and side(a, b, d) < 0)
}

fn ranges_overlap(a: Int, b: Int, c: Int, d: Int) -> Bool {
  min(a, b) <= max(c, d) and min(c, d) <= max(a, b)
}

// Whether the segment from a to b crosses or touches the one from c to d.
pub fn segments_meet(a: Spot, b: Spot, c: Spot, d: Spot) -> Bool {
  ranges_overlap(a.x, b.x, c.x, d.x)
    and ranges_overlap(a.y, b.y, c.y, d.y)
    and not are_on_one_side(a, b, c, d)
    and not are_on_one_side(c, d, a, b)
}

// No crossing is missed: the segments meet if the point that's s/n of the way along the first is
// also t/n of the way along the second.
pub proof fn a_shared_point_is_found(a: Spot, b: Spot, c: Spot, d: Spot, s: Int, t: Int, n: Int) {
  require n > 0 and 0 <= s <= n and 0 <= t <= n
  require a.x * (n - s) + b.x * s == c.x * (n - t) + d.x * t
  require a.y * (n - s) + b.y * s == c.y * (n - t) + d.y * t

  claim segments_meet(a, b, c, d)

  // The shared point is on each line, and its side is a weighted average of the other's two ends'.
  prove side(a, b, c) * (n - t) + side(a, b, d) * t == 0
  prove side(c, d, a) * (n - s) + side(c, d, b) * s == 0  // the same, for the other line

  equal_averages(0, 0, side(a, b, c), side(a, b, d), s, t, n)
  equal_averages(side(c, d, a), side(c, d, b), 0, 0, s, t, n)
  equal_averages(a.x, b.x, c.x, d.x, s, t, n)
  equal_averages(a.y, b.y, c.y, d.y, s, t, n)
}

proof fn equal_averages(a: Int, b: Int, c: Int, d: Int, s: Int, t: Int, n: Int) {
  require n > 0 and 0 <= s <= n and 0 <= t <= n
  require a * (n - s) + b * s == c * (n - t) + d * t

  // This can't call `ranges_overlap`, since a lemma's numbers may not fit in 64 bits.
  claim min(a, b) <= max(c, d) and min(c, d) <= max(a, b)
}

// Whether the spot is inside the triangle or on its edge. The triangle may be flat.
pub fn is_in_triangle(spot: Spot, a: Spot, b: Spot, c: Spot) -> Bool {
  is_inside = are_on_one_side(a, b, c, spot)
    and are_on_one_side(b, c, a, spot)
    and are_on_one_side(c, a, b, spot)
  is_inside
    or segments_meet(a, b, spot, spot)
    or segments_meet(b, c, spot, spot)
    or segments_meet(c, a, spot, spot)
}

// No point of a triangle is missed: any weighted average of its corners is found to be in it.
pub proof fn a_point_of_a_triangle_is_found(
  spot: Spot,
  a: Spot,
  b: Spot,
  c: Spot,
  u: Int,
  v: Int,
  w: Int,
) {
  require u >= 0 and v >= 0 and w >= 0 and u + v + w > 0
  require spot.x * (u + v + w) == a.x * u + b.x * v + c.x * w
  require spot.y * (u + v + w) == a.y * u + b.y * v + c.y * w

  claim is_in_triangle(spot, a, b, c)

  // The spot makes a triangle with each edge, whose share of the area is the far corner's weight.
  n = u + v + w
  area = side(a, b, c)
  signs_agree(side(a, b, spot), n, area, w)
  signs_agree(side(b, c, spot), n, area, u)
  signs_agree(side(c, a, spot), n, area, v)

  if w == 0 {
    a_shared_point_is_found(a, b, spot, spot, v, 0, n)
  } else if u == 0 {
    a_shared_point_is_found(b, c, spot, spot, w, 0, n)
  } else if v == 0 {
    a_shared_point_is_found(c, a, spot, spot, u, 0, n)
  } else if area == 0 {
    // The triangle is flat, so the spot is on its longest edge.
    an_average_is_in_range(spot.x, a.x, b.x, c.x, u, v, w)
    an_average_is_in_range(spot.y, a.y, b.y, c.y, u, v, w)
  }
}

proof fn signs_agree(part: Int, n: Int, whole: Int, weight: Int) {
  require n > 0 and weight >= 0 and part * n == whole * weight

  claim if weight > 0 { (part > 0) == (whole > 0) and (part < 0) == (whole < 0) }
}

proof fn an_average_is_in_range(mean: Int, a: Int, b: Int, c: Int, u: Int, v: Int, w: Int) {
  require u >= 0 and v >= 0 and w >= 0 and u + v + w > 0
  require mean * (u + v + w) == a * u + b * v + c * w

  claim mean >= a or mean >= b or mean >= c
  claim mean <= a or mean <= b or mean <= c
}

// Its sides run with the field's, and are part of it.
pub data Rectangle { west: X, east: X, north: Y, south: Y } where west < east and north < south

// These go clockwise.
pub table Corner | east: F64 | south: F64 {
  northwest      | -1.0      | -1.0
  northeast      | 1.0       | -1.0
  southeast      | 1.0       | 1.0
  southwest      | -1.0      | 1.0
}

pub fn Corner.next(self) -> Corner { Corner.all[(Int(self) + 1) % 4] }

// Returns the spot that's this many meters out from a corner, along each axis.
pub fn Rectangle.outside(self, corner: Corner, meters: F64) -> Spot {
  spot = Spot {
    x: if corner.east > 0.0 { @east } else { @west },
    y: if corner.south > 0.0 { @south } else { @north },
  }

  spot.moved(Vector { x: corner.east, y: corner.south } * meters)
}

// Whether the spot is outside both of the sides that meet at a corner, and so has both in view.
pub fn Rectangle.is_off(self, corner: Corner, spot: Spot) -> Bool {
  offset = @outside(corner, 0.0).offset_to(spot)
  offset.x * corner.east > 0.0 and offset.y * corner.south > 0.0
}

// Whether any part of the segment from a to b is inside the rectangle or on its edge.
pub fn Rectangle.touches(self, a: Spot, b: Spot) -> Bool {
  (northwest, northeast) = (Spot { x: @west, y: @north }, Spot { x: @east, y: @north })
  (southwest, southeast) = (Spot { x: @west, y: @south }, Spot { x: @east, y: @south })

  // If each diagonal is on one side of the line, it's the same side, since they cross.
  ranges_overlap(a.x, b.x, @west, @east)
    and ranges_overlap(a.y, b.y, @north, @south)
    and not (are_on_one_side(a, b, northwest, southeast)
      and are_on_one_side(a, b, northeast, southwest))
}

// No touch is missed: it's found if the point that's s/n of the way from a to b is in the
// rectangle.
pub proof fn a_point_of_a_rectangle_is_found(area: Rectangle, a: Spot, b: Spot, s: Int, n: Int) {
  require n > 0 and 0 <= s <= n
  require area.west * n <= a.x * (n - s) + b.x * s <= area.east * n
  require area.north * n <= a.y * (n - s) + b.y * s <= area.south * n

  claim area.touches(a, b)
}
