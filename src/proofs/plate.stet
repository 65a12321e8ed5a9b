part of plate

// A gap that's longer than the radii along one axis is longer than them in the plane.
proof fn one_axis_is_enough(along: Int, across: Int, radii: Int) {
  require 0 <= radii, 2_000_000 * along > radii or 2_000_000 * along < -radii
  claim square(2_000_000 * along) + square(2_000_000 * across) > square(radii)
}

proof fn beyond_reach(n: Int, over: Int, whole: Int, center: Int, diameters: Int, far: Int) {
  require over > 0, is_floor(whole, n, over), 0 <= diameters < far * 2_000_000
  require center + far < whole or center - far > whole
  claim 2_000_000 * (n - center * over) > diameters * over
    or 2_000_000 * (n - center * over) < -(diameters * over)

  mul_monotonic(diameters + 1, far * 2_000_000, over)
  if center + far < whole {
    mul_monotonic(center + far, whole, over)
  } else {
    mul_monotonic(whole + 1, center - far, over)
  }
}

proof fn far_holes_are_clear(
  at: Position,
  x: Int,
  y: Int,
  diameter: Diameter,
  other: Hole,
  far: Int,
) {
  require at.over > 0, is_floor(x, at.x, at.over), is_floor(y, at.y, at.over)
  require diameter.units + other.diameter.units < far * 2_000_000
  claim if meets(at, diameter, other) {
    x - far <= other.center.x <= x + far and y - far <= other.center.y <= y + far
  }

  diameters = diameter.units + other.diameter.units
  (dx, dy) = (at.x - other.center.x * at.over, at.y - other.center.y * at.over)
  if other.center.x + far < x or other.center.x - far > x {
    beyond_reach(at.x, at.over, x, other.center.x, diameters, far)
    one_axis_is_enough(dx, dy, diameters * at.over)
  }

  if other.center.y + far < y or other.center.y - far > y {
    beyond_reach(at.y, at.over, y, other.center.y, diameters, far)
    one_axis_is_enough(dy, dx, diameters * at.over)
  }
}

proof fn a_shared_center(at: Position, x: Int, y: Int, diameter: Diameter, other: Hole) {
  require at.over > 0, is_floor(x, at.x, at.over), is_floor(y, at.y, at.over)
  claim if at.is_on(other.center) {
    other.center.x == x and other.center.y == y and meets(at, diameter, other)
  }
}

// What a hole finds doesn't depend on how its position's fractions are written.
pub proof fn judged_alike(a: Position, b: Position, diameter: Diameter, other: Hole) {
  require a.over > 0, b.over > 0, a.is_same_as(b)
  claim a.is_on(other.center) == b.is_on(other.center)
  claim meets(a, diameter, other) == meets(b, diameter, other)

  (a_x, a_y) = (a.x - other.center.x * a.over, a.y - other.center.y * a.over)
  (b_x, b_y) = (b.x - other.center.x * b.over, b.y - other.center.y * b.over)
  diameters = diameter.units + other.diameter.units
  zero_alike(a_x, a.over, b_x, b.over)
  zero_alike(a_y, a.over, b_y, b.over)
  squares_alike(2_000_000 * a_x, a.over, 2_000_000 * b_x, b.over)
  squares_alike(2_000_000 * a_y, a.over, 2_000_000 * b_y, b.over)
  squares_alike(diameters * a.over, a.over, diameters * b.over, b.over)
  order_alike(
    square(2_000_000 * a_x),
    square(2_000_000 * a_y),
    square(diameters * a.over),
    square(a.over),
    square(2_000_000 * b_x),
    square(2_000_000 * b_y),
    square(diameters * b.over),
    square(b.over),
  )
}

proof fn zero_alike(a: Int, over: Int, b: Int, over2: Int) {
  require over > 0, over2 > 0, a * over2 == b * over
  claim (a == 0) == (b == 0)
}

proof fn squares_alike(a: Int, over: Int, b: Int, over2: Int) {
  require over > 0, over2 > 0, a * over2 == b * over
  claim square(a) * square(over2) == square(b) * square(over)
  claim square(over) > 0 and square(over2) > 0

  multiply_both_sides(a * over2, b * over, a * over2)
  multiply_both_sides(a * over2, b * over, b * over)
}

proof fn order_alike(x: Int, y: Int, r: Int, over: Int, x2: Int, y2: Int, r2: Int, over2: Int) {
  require over > 0, over2 > 0
  require x * over2 == x2 * over, y * over2 == y2 * over, r * over2 == r2 * over
  claim (x + y <= r) == (x2 + y2 <= r2)

  if x + y <= r { mul_monotonic(x + y, r, over2) } else { mul_monotonic(r + 1, x + y, over2) }
  if x2 + y2 <= r2 {
    mul_monotonic(x2 + y2, r2, over)
  } else {
    mul_monotonic(r2 + 1, x2 + y2, over)
  }
}
