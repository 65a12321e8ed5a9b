part of placement

// Lagrange's identity, for two steps of one length.
proof fn dot_and_cross_make_a_turn(ux: Int, uy: Int, vx: Int, vy: Int) {
  require ux * ux + uy * uy == vx * vx + vy * vy
  claim square(ux * vx + uy * vy) + square(ux * vy - uy * vx) == square(ux * ux + uy * uy)
}

proof fn a_step_has_length(x: Int, y: Int) {
  require x != 0 or y != 0
  claim x * x + y * y > 0
}

// A turn by the angle from the step u to the step v takes the end of u to the end of v.
proof fn the_step_follows(placement: Placement, a: Point, b: Point, p: Point, q: Point) {
  spec ux = if placement.side == :flipped { a.x - b.x } else { b.x - a.x }
  spec uy = b.y - a.y

  require placement.turn.is_at(
    ux * (q.x - p.x) + uy * (q.y - p.y),
    ux * (q.y - p.y) - uy * (q.x - p.x),
  )
  require placement.denominator.value() == ux * ux + uy * uy
  require placement.image(a).is_on(p)

  claim placement.image(b).is_on(q)
}

// Points that land on whole numbers keep their distance, so the index of distances misses none.
pub proof fn Placement.joins_equal_distances(self, a: Point, b: Point, p: Point, q: Point) {
  require @image(a).is_on(p), @image(b).is_on(q)
  claim distance_squared(a, b) == distance_squared(p, q)

  over = @denominator.value()
  @keeps_distances(a, b)
  scaled_step(@image(a).x - @image(b).x, @image(a).y - @image(b).y, p.x - q.x, p.y - q.y, over)
}

proof fn scaled_step(long_x: Int, long_y: Int, x: Int, y: Int, over: Int) {
  require long_x == x * over, long_y == y * over
  claim square(long_x) + square(long_y) == (square(x) + square(y)) * square(over)
}

// The same placement takes every point to the same position.
pub proof fn Placement.lands_alike(self, other: Placement, point: Point) {
  require @is_same_as(other)
  claim @image(point).is_same_as(other.image(point))

  x = if @side == :flipped { -point.x } else { point.x }
  (cos, sin, over) = (@turn.x.value(), @turn.y.value(), @denominator.value())
  (cos2, sin2, over2) = (other.turn.x.value(), other.turn.y.value(), other.denominator.value())
  same_sum(cos, -sin, @shift.x.value(), over, cos2, -sin2, other.shift.x.value(), over2, x, point.y)
  same_sum(sin, cos, @shift.y.value(), over, sin2, cos2, other.shift.y.value(), over2, x, point.y)
}

proof fn same_sum(
  a: Int,
  b: Int,
  c: Int,
  over: Int,
  a2: Int,
  b2: Int,
  c2: Int,
  over2: Int,
  x: Int,
  y: Int,
) {
  require a * over2 == a2 * over, b * over2 == b2 * over
  claim ((a * x + b * y + c) * over2 == (a2 * x + b2 * y + c2) * over) == (c * over2 == c2 * over)
}

// On each side, just one placement takes a to p and b to q.
pub proof fn Placement.is_fixed_by(self, other: Placement, a: Point, b: Point, p: Point, q: Point) {
  require a != b, @side == other.side
  require @image(a).is_on(p), @image(b).is_on(q), other.image(a).is_on(p), other.image(b).is_on(q)
  claim @is_same_as(other)

  (ux, uy) = (if @side == :flipped { a.x - b.x } else { b.x - a.x }, b.y - a.y)
  (vx, vy) = (q.x - p.x, q.y - p.y)
  (cos, sin, over) = (@turn.x.value(), @turn.y.value(), @denominator.value())
  (cos2, sin2, over2) = (other.turn.x.value(), other.turn.y.value(), other.denominator.value())
  @turns_step(a, b, p, q)
  other.turns_step(a, b, p, q)
  same_ratio(cos, over, cos2, over2, ux * vx + uy * vy, ux * ux + uy * uy)
  same_ratio(sin, over, sin2, over2, ux * vy - uy * vx, ux * ux + uy * uy)
}

proof fn Placement.turns_step(self, a: Point, b: Point, p: Point, q: Point) {
  spec ux = if @side == :flipped { a.x - b.x } else { b.x - a.x }
  spec uy = b.y - a.y
  spec over = @denominator.value()

  require @image(a).is_on(p), @image(b).is_on(q)

  claim @turn.x.value() * (ux * ux + uy * uy) == (ux * (q.x - p.x) + uy * (q.y - p.y)) * over
  claim @turn.y.value() * (ux * ux + uy * uy) == (ux * (q.y - p.y) - uy * (q.x - p.x)) * over

  step_gives_turn(ux, uy, q.x - p.x, q.y - p.y, @turn.x.value(), @turn.y.value(), over)
}

proof fn step_gives_turn(ux: Int, uy: Int, vx: Int, vy: Int, cos: Int, sin: Int, over: Int) {
  require cos * ux - sin * uy == vx * over, sin * ux + cos * uy == vy * over
  claim cos * (ux * ux + uy * uy) == (ux * vx + uy * vy) * over
  claim sin * (ux * ux + uy * uy) == (ux * vy - uy * vx) * over
}

// Two fractions that both equal top / bottom are equal.
proof fn same_ratio(a: Int, over: Int, a2: Int, over2: Int, top: Int, bottom: Int) {
  require bottom > 0, a * bottom == top * over, a2 * bottom == top * over2
  claim a * over2 == a2 * over
}

pub proof fn Placement.right_angles_are_whole(self) {
  spec cos = @turn.x.value()
  spec sin = @turn.y.value()
  claim if sin == 0 { max(cos, -cos) == @denominator.value() }
  claim if cos == 0 { max(sin, -sin) == @denominator.value() }
}
