part of placement

// The search is proved to find every usable Placement, and a Placement's numbers are fractions.
// This shows that no other is missed: a placement by any real angle and shift that lines up two
// whole-number centers is one of those.
//
// The prover has no real numbers, so this works with their digits, to any number of places.

// A real placement's cosine, sine and shift, each multiplied by the scale and rounded either way.
pub spec data Sketch { side: Side, cos: Int, sin: Int, shift_x: Int, shift_y: Int, scale: Int }

pub spec fn is_within(n: Int, limit: Int) -> Bool { -limit <= n <= limit }

// The squares of a cosine and a sine add up to 1. Rounding moves each number by less than 1, and so
// moves this sum by less than 4 * scale + 2.
pub spec fn Sketch.is_rigid(self) -> Bool {
  is_within(@cos * @cos + @sin * @sin - @scale * @scale, 6 * @scale)
}

// The real placement takes a exactly to p. Rounding moves each coordinate by less than
// |a.x| + |a.y| + 1, and those have 64 bits.
pub spec fn Sketch.takes(self, a: Point, p: Point) -> Bool {
  x = if @side == :flipped { -a.x } else { a.x }
  is_within(@cos * x - @sin * a.y + @shift_x - p.x * @scale, 1 << 65)
    and is_within(@sin * x + @cos * a.y + @shift_y - p.y * @scale, 1 << 65)
}

// The two differ by at most 2^131 / scale in each number. If that's so at every fine scale, they
// don't differ at all.
pub spec fn Sketch.is_near(self, exact: Placement) -> Bool {
  over = exact.denominator.value()
  @side == exact.side
    and is_within(@cos * over - exact.turn.x.value() * @scale, (1 << 131) * over)
    and is_within(@sin * over - exact.turn.y.value() * @scale, (1 << 131) * over)
    and is_within(@shift_x * over - exact.shift.x.value() * @scale, (1 << 131) * over)
    and is_within(@shift_y * over - exact.shift.y.value() * @scale, (1 << 131) * over)
}

// The two pairs are the same distance apart, so `Placement.joining` gives a Placement that takes
// one to the other. And the real placement is that one.
pub proof fn Sketch.is_rational(self, a: Point, b: Point, p: Point, q: Point) {
  require a != b, @is_rigid(), @takes(a, p), @takes(b, q), @scale >= 1 << 136
  claim distance_squared(a, b) == distance_squared(p, q)
  claim every exact: Placement {
    if exact.side == @side and exact.image(a).is_on(p) and exact.image(b).is_on(q) {
      @is_near(exact)
    }
  }

  (ux, uy) = (if @side == :flipped { a.x - b.x } else { b.x - a.x }, b.y - a.y)
  (vx, vy) = (q.x - p.x, q.y - p.y)
  lengths_agree(
    ux,
    uy,
    vx,
    vy,
    @cos,
    @sin,
    @scale,
    @cos * ux - @sin * uy - vx * @scale,
    @sin * ux + @cos * uy - vy * @scale,
  )
  prove every exact: Placement {
    if exact.side == @side and exact.image(a).is_on(p) and exact.image(b).is_on(q) {
      @is_near(exact)
    }
  } by {
    @stays_near(exact, a, b, p, q)
  }
}

// The limits above aren't too tight for any rounding to meet. This shows it for fractions, which
// come as close as you like to any real placement.
pub proof fn Sketch.allows_for_rounding(self, exact: Placement, a: Point, p: Point) {
  spec over = exact.denominator.value()
  spec cos_error = @cos * over - exact.turn.x.value() * @scale
  spec sin_error = @sin * over - exact.turn.y.value() * @scale
  spec x_error = @shift_x * over - exact.shift.x.value() * @scale
  spec y_error = @shift_y * over - exact.shift.y.value() * @scale

  require @scale >= 1, @side == exact.side, exact.image(a).is_on(p)
  require is_within(cos_error, over), is_within(sin_error, over)
  require is_within(x_error, over), is_within(y_error, over)

  claim @is_rigid() and @takes(a, p)

  (cos, sin) = (exact.turn.x.value(), exact.turn.y.value())
  x = if @side == :flipped { -a.x } else { a.x }
  rounding_stays_rigid(cos, sin, over, @cos, @sin, @scale)
  rounding_stays_close(
    cos,
    -sin,
    exact.shift.x.value(),
    over,
    @cos,
    -@sin,
    @shift_x,
    @scale,
    x,
    a.y,
    p.x,
  )
  rounding_stays_close(
    sin,
    cos,
    exact.shift.y.value(),
    over,
    @sin,
    @cos,
    @shift_y,
    @scale,
    x,
    a.y,
    p.y,
  )
}

proof fn rounding_stays_rigid(cos: Int, sin: Int, over: Int, cos2: Int, sin2: Int, scale: Int) {
  require over > 0, scale >= 1, cos * cos + sin * sin == over * over
  require is_within(cos2 * over - cos * scale, over), is_within(sin2 * over - sin * scale, over)
  claim is_within(cos2 * cos2 + sin2 * sin2 - scale * scale, 6 * scale)

  (cos_error, sin_error) = (cos2 * over - cos * scale, sin2 * over - sin * scale)
  stretch = cos2 * cos2 + sin2 * sin2 - scale * scale
  along = cos * cos_error + sin * sin_error
  prove stretch * (over * over) == 2 * along * scale + cos_error * cos_error + sin_error * sin_error
  product_is_within(cos, over, cos_error, over)
  product_is_within(sin, over, sin_error, over)
  product_is_within(cos_error, over, cos_error, over)
  product_is_within(sin_error, over, sin_error, over)
}

proof fn rounding_stays_close(
  a: Int,
  b: Int,
  c: Int,
  over: Int,
  a2: Int,
  b2: Int,
  c2: Int,
  scale: Int,
  x: Int,
  y: Int,
  target: Int,
) {
  require over > 0, a * x + b * y + c == target * over, is_within(x, 1 << 63), is_within(y, 1 << 63)
  require is_within(a2 * over - a * scale, over),
    is_within(b2 * over - b * scale, over),
    is_within(c2 * over - c * scale, over)
  claim is_within(a2 * x + b2 * y + c2 - target * scale, 1 << 65)

  product_is_within(a2 * over - a * scale, over, x, 1 << 63)
  product_is_within(b2 * over - b * scale, over, y, 1 << 63)
}

proof fn product_is_within(a: Int, a_limit: Int, b: Int, b_limit: Int) {
  require is_within(a, a_limit), is_within(b, b_limit)
  claim is_within(a * b, a_limit * b_limit)
}

// The squared lengths of the steps u and v are whole numbers that differ by less than 1.
proof fn lengths_agree(
  ux: Int,
  uy: Int,
  vx: Int,
  vy: Int,
  cos: Int,
  sin: Int,
  scale: Int,
  miss_x: Int,
  miss_y: Int,
) {
  require is_within(ux, 1 << 64),
    is_within(uy, 1 << 64),
    is_within(vx, 1 << 64),
    is_within(vy, 1 << 64)
  require miss_x == cos * ux - sin * uy - vx * scale, is_within(miss_x, 1 << 66)
  require miss_y == sin * ux + cos * uy - vy * scale, is_within(miss_y, 1 << 66)
  require is_within(cos * cos + sin * sin - scale * scale, 6 * scale), scale >= 1 << 136
  claim ux * ux + uy * uy == vx * vx + vy * vy

  (u, v) = (ux * ux + uy * uy, vx * vx + vy * vy)
  stretch = cos * cos + sin * sin - scale * scale
  along = vx * miss_x + vy * miss_y
  missed = miss_x * miss_x + miss_y * miss_y
  prove (u - v) * scale * scale == 2 * along * scale + missed - stretch * u
  product_is_within(vx, 1 << 64, miss_x, 1 << 66)
  product_is_within(vy, 1 << 64, miss_y, 1 << 66)
  product_is_within(miss_x, 1 << 66, miss_x, 1 << 66)
  product_is_within(miss_y, 1 << 66, miss_y, 1 << 66)
  product_is_within(stretch, 6 * scale, u, 1 << 129)
  nothing_is_left(u - v, scale)
}

proof fn nothing_is_left(gap: Int, scale: Int) {
  require scale >= 1 << 136, is_within(gap * scale * scale, (1 << 135) * scale)
  claim gap == 0
}

proof fn Sketch.stays_near(self, exact: Placement, a: Point, b: Point, p: Point, q: Point) {
  require a != b, @takes(a, p), @takes(b, q)
  require exact.side == @side, exact.image(a).is_on(p), exact.image(b).is_on(q)
  claim @is_near(exact)

  over = exact.denominator.value()
  (ax, bx) = if @side == :flipped { (-a.x, -b.x) } else { (a.x, b.x) }
  cos = @cos * over - exact.turn.x.value() * @scale
  sin = @sin * over - exact.turn.y.value() * @scale
  shift_x = @shift_x * over - exact.shift.x.value() * @scale
  shift_y = @shift_y * over - exact.shift.y.value() * @scale
  @lands_near(exact, a, p)
  @lands_near(exact, b, q)
  two_points_pin_it_down(cos, sin, shift_x, shift_y, over, ax, a.y, bx, b.y)
}

// The difference of the two placements takes a point almost to (0, 0).
proof fn Sketch.lands_near(self, exact: Placement, a: Point, p: Point) {
  spec over = exact.denominator.value()
  spec x = if @side == :flipped { -a.x } else { a.x }
  spec cos = @cos * over - exact.turn.x.value() * @scale
  spec sin = @sin * over - exact.turn.y.value() * @scale

  require @takes(a, p), exact.side == @side, exact.image(a).is_on(p)

  claim is_within(
    cos * x - sin * a.y + (@shift_x * over - exact.shift.x.value() * @scale),
    (1 << 65) * over,
  )
  claim is_within(
    sin * x + cos * a.y + (@shift_y * over - exact.shift.y.value() * @scale),
    (1 << 65) * over,
  )

  // Each miss is the sketch's own, times the denominator.
  product_is_within(@cos * x - @sin * a.y + @shift_x - p.x * @scale, 1 << 65, over, over)
  product_is_within(@sin * x + @cos * a.y + @shift_y - p.y * @scale, 1 << 65, over, over)
}

proof fn two_points_pin_it_down(
  cos: Int,
  sin: Int,
  dx: Int,
  dy: Int,
  over: Int,
  ax: Int,
  ay: Int,
  bx: Int,
  by: Int,
) {
  require ax != bx or ay != by, is_within(ax, 1 << 63), is_within(ay, 1 << 63)
  require is_within(cos * ax - sin * ay + dx, (1 << 65) * over),
    is_within(sin * ax + cos * ay + dy, (1 << 65) * over)
  require is_within(cos * bx - sin * by + dx, (1 << 65) * over),
    is_within(sin * bx + cos * by + dy, (1 << 65) * over)
  claim is_within(cos, (1 << 66) * over) and is_within(sin, (1 << 66) * over)
  claim is_within(dx, (1 << 131) * over) and is_within(dy, (1 << 131) * over)

  a_step_pins_the_turn(cos, sin, bx - ax, by - ay, (1 << 66) * over)
  a_step_pins_the_turn(sin, -cos, bx - ax, by - ay, (1 << 66) * over)
  product_is_within(cos, (1 << 66) * over, ax, 1 << 63)
  product_is_within(cos, (1 << 66) * over, ay, 1 << 63)
  product_is_within(sin, (1 << 66) * over, ax, 1 << 63)
  product_is_within(sin, (1 << 66) * over, ay, 1 << 63)
}

proof fn a_step_pins_the_turn(cos: Int, sin: Int, x: Int, y: Int, limit: Int) {
  require x != 0 or y != 0, is_within(cos * x - sin * y, limit), is_within(sin * x + cos * y, limit)
  claim is_within(cos, limit)

  // This is x times the first amount plus y times the second, and a whole number is at most its
  // square.
  prove is_within(cos * (x * x + y * y), limit * (x * x + y * y)) by {
    product_is_within(cos * x - sin * y, limit, x, x * x)
    product_is_within(sin * x + cos * y, limit, y, y * y)
  }
}
