part of plate

// A gap that's longer than the radii along one axis is longer than them in the plane.
proof fn one_axis_is_enough(along: Int, across: Int, radii: Int) {
  require 0 <= radii, 2_000_000 * along > radii or 2_000_000 * along < -radii
  claim square(2_000_000 * along) + square(2_000_000 * across) > square(radii)
}

proof fn beyond_reach(n: Int, over: Int, whole: Int, center: Int, diameters: Int, far: Int) {
  require over > 0, is_floor(whole, n, over), 0 <= diameters < far * 2_000_000
  require center + far < whole or center - far > whole
  claim 2_000_000 * (n - center * over) > diameters * over
    or 2_000_000 * (n - center * over) < -(diameters * over)

  mul_monotonic(diameters + 1, far * 2_000_000, over)
  if center + far < whole {
    mul_monotonic(center + far, whole, over)
  } else {
    mul_monotonic(whole + 1, center - far, over)
  }
}

proof fn far_holes_are_clear(
  at: Position,
  x: Int,
  y: Int,
  diameter: Diameter,
  other: Hole,
  far: Int,
) {
  require at.over > 0, is_floor(x, at.x, at.over), is_floor(y, at.y, at.over)
  require diameter.units + other.diameter.units < far * 2_000_000
  claim if meets(at, diameter, other) {
    x - far <= other.center.x <= x + far and y - far <= other.center.y <= y + far
  }

  diameters = diameter.units + other.diameter.units
  (dx, dy) = (at.x - other.center.x * at.over, at.y - other.center.y * at.over)
  if other.center.x + far < x or other.center.x - far > x {
    beyond_reach(at.x, at.over, x, other.center.x, diameters, far)
    one_axis_is_enough(dx, dy, diameters * at.over)
  }

  if other.center.y + far < y or other.center.y - far > y {
    beyond_reach(at.y, at.over, y, other.center.y, diameters, far)
    one_axis_is_enough(dy, dx, diameters * at.over)
  }
}

proof fn a_shared_center(at: Position, x: Int, y: Int, diameter: Diameter, other: Hole) {
  require at.over > 0, is_floor(x, at.x, at.over), is_floor(y, at.y, at.over)
  claim if at.is_on(other.center) {
    other.center.x == x and other.center.y == y and meets(at, diameter, other)
  }
}
