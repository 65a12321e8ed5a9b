part of plate

// A gap that's longer than the radii along one axis is longer than them in the plane.
proof fn one_axis_is_enough(along: Int, across: Int, radii: Int) {
  require 0 <= radii, 2_000_000 * along > radii or 2_000_000 * along < -radii
  claim square(2_000_000 * along) + square(2_000_000 * across) > square(radii)
}

proof fn far_holes_are_clear(spot: RoundedSpot, diameter: Diameter, other: Hole, far: Int) {
  spec at = spot.position()

  require diameter.units + other.diameter.units < far * 2_000_000

  claim if meets(at, diameter.units, other) { is_in_square(other.center, spot.x, spot.y, far) }

  diameters = diameter.units + other.diameter.units
  (dx, dy) = (at.x - other.center.x * at.over, at.y - other.center.y * at.over)
  if other.center.x + far < spot.x or other.center.x - far > spot.x {
    one_axis_is_enough(dx, dy, diameters * at.over)
  }

  if other.center.y + far < spot.y or other.center.y - far > spot.y {
    one_axis_is_enough(dy, dx, diameters * at.over)
  }
}

proof fn a_shared_center(spot: RoundedSpot, diameter: Diameter, other: Hole) {
  spec at = spot.position()
  claim if at.is_on(other.center) {
    other.center.x == spot.x and other.center.y == spot.y and meets(at, diameter.units, other)
  }
}

// What a hole finds doesn't depend on how its position's fractions are written.
pub proof fn judged_alike(a: Position, b: Position, diameter_units: Int, other: Hole) {
  require a.over > 0, b.over > 0, a.is_same_as(b)
  claim a.is_on(other.center) == b.is_on(other.center)
  claim meets(a, diameter_units, other) == meets(b, diameter_units, other)

  (a_x, a_y) = (a.x - other.center.x * a.over, a.y - other.center.y * a.over)
  (b_x, b_y) = (b.x - other.center.x * b.over, b.y - other.center.y * b.over)
  diameters = diameter_units + other.diameter.units
  squares_alike(2_000_000 * a_x, a.over, 2_000_000 * b_x, b.over)
  squares_alike(2_000_000 * a_y, a.over, 2_000_000 * b_y, b.over)
  squares_alike(diameters * a.over, a.over, diameters * b.over, b.over)
}

proof fn squares_alike(a: Int, over: Int, b: Int, over2: Int) {
  require over > 0, over2 > 0, a * over2 == b * over
  claim square(a) * square(over2) == square(b) * square(over)
  claim square(over) > 0 and square(over2) > 0
}
