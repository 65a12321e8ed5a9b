part of wall

proof fn squares_rise(a: Int, b: Int) {
  require 0 <= a < b
  claim square(a) < square(b)
}

proof fn wider_reaches_farther(offset: Position, width: Int, more: Int) {
  require offset.over > 0, width >= 0, more >= 0
  claim if more > 0 { excess(offset, width + more) < excess(offset, width) }

  if more > 0 {
    squares_rise(width * offset.over, (width + more) * offset.over)
  }
}

// An offset that's long enough along one axis is long enough in the plane.
pub proof fn Drilling.clears_along_an_axis(self, offset: Position, diameter: Int, far: Int) {
  require offset.over > 0, @diameter >= 0, @wall >= 0, diameter >= 0
  require @diameter + diameter + 2 * @wall < 2_000_000 * far
  require max(max(offset.x, -offset.x), max(offset.y, -offset.y)) >= far * offset.over
  claim @clears(offset, diameter)

  width = @diameter + diameter + 2 * @wall
  longer = max(max(offset.x, -offset.x), max(offset.y, -offset.y))
  squares_rise(width * offset.over, 2_000_000 * longer)
  prove square(2_000_000 * longer) <= square(2_000_000 * offset.x) + square(2_000_000 * offset.y)
  prove excess(offset, width) > 0
  wider_reaches_farther(offset, @diameter + diameter, 2 * @wall)
}

pub proof fn NewHole.far_circles_are_clear(self, circle: Hole, far: Int) {
  require @diameter.units + circle.diameter.units + 2 * @wall.units < 2_000_000 * far
  claim @drilling().is_outside(circle)
    or (@x - far <= circle.center.x <= @x + far and @y - far <= circle.center.y <= @y + far)

  center = circle.center
  if not (@x - far <= center.x <= @x + far and @y - far <= center.y <= @y + far) {
    offset = @spot.position().offset_from(center)
    @drilling().clears_along_an_axis(offset, circle.diameter.units, far)
  }
}
