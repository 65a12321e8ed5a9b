part of wall

proof fn squares_rise(a: Int, b: Int) {
  require 0 <= a < b
  claim square(a) < square(b)
}

proof fn wider_reaches_farther(offset: Position, width: Int, more: Int) {
  require offset.over > 0, width >= 0, more >= 0
  claim if more > 0 { excess(offset, width + more) < excess(offset, width) }
}

// An offset that's long enough along one axis is long enough in the plane.
pub proof fn Drilling.clears_along_an_axis(self, offset: Position, diameter: Int, far: Int) {
  require offset.over > 0, @diameter >= 0, @wall >= 0, diameter >= 0
  require @diameter + diameter + 2 * @wall < 2_000_000 * far
  require max(max(offset.x, -offset.x), max(offset.y, -offset.y)) >= far * offset.over
  claim @clears(offset, diameter)

  width = @diameter + diameter + 2 * @wall
  longer = max(max(offset.x, -offset.x), max(offset.y, -offset.y))
  squares_rise(width * offset.over, 2_000_000 * longer)
}

pub proof fn NewHole.far_circles_are_clear(self, circle: Circle, far: Int) {
  require @diameter.units + circle.diameter.units + 2 * @wall.units < 2_000_000 * far
  claim @drilling().is_outside(circle) or is_in_square(circle.center, @center.x, @center.y, far)

  if not is_in_square(circle.center, @center.x, @center.y, far) {
    offset = @center.position().offset_from(circle.center)
    @drilling().clears_along_an_axis(offset, circle.diameter.units, far)
  }
}

// Offset a is no longer than offset b.
pub spec fn is_no_longer(a: Position, b: Position) -> Bool {
  opaque
  (square(a.x) + square(a.y)) * square(b.over) <= (square(b.x) + square(b.y)) * square(a.over)
}

pub proof fn longer_offsets_exceed_too(a: Position, b: Position, width: Int) {
  require a.over > 0, b.over > 0, is_no_longer(a, b)
  claim if excess(a, width) > 0 { excess(b, width) > 0 }
  claim if excess(a, width) >= 0 { excess(b, width) >= 0 }

  compare_through(
    4_000_000_000_000 * (square(a.x) + square(a.y)),
    square(a.over),
    4_000_000_000_000 * (square(b.x) + square(b.y)),
    square(b.over),
    square(width),
  )
}

proof fn compare_through(a: Int, a_over: Int, b: Int, b_over: Int, limit: Int) {
  require a_over > 0, b_over > 0, a * b_over <= b * a_over
  claim if a > limit * a_over { b > limit * b_over }
  claim if a >= limit * a_over { b >= limit * b_over }
}

pub proof fn Drilling.clears_longer_offsets(self, a: Position, b: Position, diameter: Int) {
  require a.over > 0, b.over > 0, is_no_longer(a, b), @clears(a, diameter)
  claim @clears(b, diameter)

  longer_offsets_exceed_too(a, b, @diameter + diameter)
  longer_offsets_exceed_too(a, b, @diameter + diameter + 2 * @wall)
}

// How a hole fares doesn't depend on how its position's fractions are written.

pub spec fn Drilling.is_same_as(self, other: Drilling) -> Bool {
  @at.over > 0
    and other.at.over > 0
    and @at.is_same_as(other.at)
    and @diameter == other.diameter
    and @wall == other.wall
}

pub proof fn exceed_alike(a: Position, b: Position, width: Int) {
  require a.over > 0, b.over > 0, a.is_same_as(b)
  claim (excess(a, width) > 0) == (excess(b, width) > 0)
  claim (excess(a, width) < 0) == (excess(b, width) < 0)

  longer_offsets_exceed_too(a, b, width)
  longer_offsets_exceed_too(b, a, width)
}

pub proof fn offsets_alike(a: Position, b: Position, point: Point) {
  require a.is_same_as(b)
  claim a.offset_from(point).is_same_as(b.offset_from(point))
}

pub proof fn Drilling.fares_alike(self, other: Drilling, circle: Circle) {
  require @is_same_as(other)
  claim @is_outside(circle) == other.is_outside(circle)
  claim @is_inside(circle) == other.is_inside(circle)

  (a, b) = (@at.offset_from(circle.center), other.at.offset_from(circle.center))
  exceed_alike(a, b, @diameter + circle.diameter.units)
  exceed_alike(a, b, @diameter + circle.diameter.units + 2 * @wall)
  exceed_alike(a, b, circle.diameter.units - @diameter)
  exceed_alike(a, b, circle.diameter.units - @diameter - 2 * @wall)
}
