part of segment

// Why one point of a segment decides for all of them.

spec fn Segment.along(self, at: Position) -> Int {
  opaque
  (@to.x - @from.x) * at.offset_from(@from).x + (@to.y - @from.y) * at.offset_from(@from).y
}

spec fn Segment.squared_length(self) -> Int {
  opaque
  (@to.x - @from.x) * (@to.x - @from.x) + (@to.y - @from.y) * (@to.y - @from.y)
}

spec fn Segment.nearest_share(self, at: Position) -> Share {
  (along, whole) = (@along(at), @squared_length() * at.over)
  if along <= 0 {
    Share { done: 0, whole: 1 }
  } else if along >= whole {
    Share { done: 1, whole: 1 }
  } else {
    Share { done: along, whole }
  }
}

// An offset grows when a step that doesn't go against it is added.
proof fn adding_lengthens(x: Int, y: Int, more_x: Int, more_y: Int) {
  require x * more_x + y * more_y >= 0
  claim square(x) + square(y) <= square(x + more_x) + square(y + more_y)
}

// b is a plus some amount of the step, over their common denominator.
proof fn a_step_lengthens(a: Position, b: Position, across: Int, up: Int, amount: Int) {
  require b.x * a.over == a.x * b.over + amount * across
  require b.y * a.over == a.y * b.over + amount * up
  require b.over > 0, amount * (a.x * across + a.y * up) >= 0
  claim is_no_longer(a, b)

  adding_lengthens(a.x * b.over, a.y * b.over, amount * across, amount * up)
}

// Between the ends the slope is 0. At an end, it has the sign of any way back along the segment.
proof fn stepping_away(along: Int, whole: Int, best: Share, other: Share, slope: Int) {
  require other.is_valid(), slope == along * best.whole - whole * best.done
  require (best.done == 0 and best.whole == 1 and along <= 0)
    or (best.done == 1 and best.whole == 1 and along >= whole)
    or (best.done == along and best.whole == whole)
  claim (best.done * other.whole - other.done * best.whole) * slope >= 0
}

proof fn Segment.no_point_is_nearer(self, at: Position, share: Share) {
  require at.over > 0, share.is_valid()
  claim is_no_longer(@offset_at(@nearest_share(at), at), @offset_at(share, at))

  (across, up) = (@to.x - @from.x, @to.y - @from.y)
  best = @nearest_share(at)
  (near, other) = (@offset_at(best, at), @offset_at(share, at))
  ahead = best.done * share.whole - share.done * best.whole
  slope = near.x * across + near.y * up
  stepping_away(@along(at), @squared_length() * at.over, best, share, slope)
  amount = ahead * at.over * at.over
  prove other.y * near.over == near.y * other.over + amount * up
  a_step_lengthens(near, other, across, up, amount)
}

proof fn Segment.the_nearest_point_decides(self, drilling: Drilling) {
  spec at = drilling.at
  spec nearest = @offset_at(@nearest_share(at), at)

  require at.over > 0

  claim @is_spared_by(drilling) == drilling.clears(nearest, 0)

  prove every share: Share {
    if share.is_valid() and drilling.clears(nearest, 0) {
      drilling.clears(@offset_at(share, at), 0)
    }
  } by {
    @no_point_is_nearer(at, share)
    drilling.clears_longer_offsets(nearest, @offset_at(share, at), 0)
  }
}

// Why the shortcuts that use the rounded position are safe.

// Along one axis, the offset from a point between two ends is at least that from the nearer end.
proof fn beyond_both_ends(start: Int, step: Int, over: Int, share: Share, far: Int) {
  spec offset = start * share.whole - step * share.done * over

  require share.is_valid()

  claim if start >= far * over and start - step * over >= far * over {
    offset >= far * (over * share.whole)
  }

  claim if -start >= far * over and step * over - start >= far * over {
    -offset >= far * (over * share.whole)
  }
}

proof fn beyond_rounding(numerator: Int, over: Int, rounded: Int, end: Int, far: Int) {
  require over > 0, is_floor(rounded, numerator, over)
  claim if end + far < rounded { numerator - end * over >= far * over }
  claim if end - far > rounded { end * over - numerator >= far * over }
}

pub proof fn Segment.is_spared_beyond(self, bounds: Bounds, hole: NewHole, far: Int) {
  spec is_far = bounds.is_beyond(hole.center.x, hole.center.y, far)

  require bounds.holds(@from), bounds.holds(@to)
  require hole.diameter.units + 2 * hole.wall.units < 2_000_000 * far

  claim if is_far { @is_spared_by(hole.drilling()) }

  at = hole.center.position()
  (share, start) = (@nearest_share(at), at.offset_from(@from))
  if is_far {
    beyond_rounding(at.x, at.over, hole.center.x, @from.x, far)
    beyond_rounding(at.x, at.over, hole.center.x, @to.x, far)
    beyond_rounding(at.y, at.over, hole.center.y, @from.y, far)
    beyond_rounding(at.y, at.over, hole.center.y, @to.y, far)
    beyond_both_ends(start.x, @to.x - @from.x, at.over, share, far)
    beyond_both_ends(start.y, @to.y - @from.y, at.over, share, far)
    offset = @offset_at(share, at)
    hole.drilling().clears_along_an_axis(offset, 0, far)
    @the_nearest_point_decides(hole.drilling())
  }
}

spec fn Segment.axis_length(self) -> Int {
  max(@to.x - @from.x, @from.x - @to.x) + max(@to.y - @from.y, @from.y - @to.y)
}

// Moving by the margin along both axes changes the leftness by at most margin * axis_length.
spec fn Segment.has_square_on(self, side: Int, x: Int, y: Int, margin: Int) -> Bool {
  leftness = @leftness(Position { x, y, over: 1 })
  if side > 0 { leftness > margin * @axis_length() } else { -leftness > margin * @axis_length() }
}

proof fn a_short_step_crosses_little(across: Int, up: Int, x: Int, y: Int, limit: Int) {
  spec most = limit * (max(across, -across) + max(up, -up))

  require -limit <= x <= limit, -limit <= y <= limit

  claim -most <= across * y - up * x <= most
}

proof fn Segment.rounding_costs_a_unit(self, at: Position, x: Int, y: Int, margin: Int) {
  spec least = (margin - 1) * @axis_length() * at.over

  require at.over > 0, is_floor(x, at.x, at.over), is_floor(y, at.y, at.over)

  claim if @has_square_on(1, x, y, margin) { @leftness(at) > least }
  claim if @has_square_on(-1, x, y, margin) { -@leftness(at) > least }

  (across, up) = (@to.x - @from.x, @to.y - @from.y)
  (rest_x, rest_y) = (at.x - x * at.over, at.y - y * at.over)
  rounded = @leftness(Position { x, y, over: 1 })
  prove @leftness(at) == rounded * at.over + (across * rest_y - up * rest_x)

  // What rounding drops is less than a unit along each axis.
  a_short_step_crosses_little(across, up, rest_x, rest_y, at.over)
}

proof fn Segment.is_spared_beside_its_line(self, hole: NewHole, far: Int) {
  spec is_far = @has_square_on(1, hole.center.x, hole.center.y, far + 1)
    or @has_square_on(-1, hole.center.x, hole.center.y, far + 1)

  require hole.diameter.units + 2 * hole.wall.units < 2_000_000 * far

  claim if is_far { @is_spared_by(hole.drilling()) }

  at = hole.center.position()
  (across, up, share) = (@to.x - @from.x, @to.y - @from.y, @nearest_share(at))
  offset = @offset_at(share, at)
  if is_far {
    @rounding_costs_a_unit(at, hole.center.x, hole.center.y, far + 1)
    prove across * offset.y - up * offset.x == @leftness(at) * share.whole
    prove max(@leftness(at), -@leftness(at)) * share.whole > far * offset.over * @axis_length()
    if max(max(offset.x, -offset.x), max(offset.y, -offset.y)) < far * offset.over {
      a_short_step_crosses_little(across, up, offset.x, offset.y, far * offset.over)

      // So short an offset couldn't take the hole that far from the line.
      prove false
    }

    hole.drilling().clears_along_an_axis(offset, 0, far)
    @the_nearest_point_decides(hole.drilling())
  }
}

pub spec fn Segment.straddles(self, y: Int) -> Bool { (@from.y <= y) != (@to.y <= y) }

pub proof fn Segment.rounding_settles_the_ray(self, at: Position, x: Int, y: Int) {
  require at.over > 0, is_floor(x, at.x, at.over), is_floor(y, at.y, at.over)
  claim @passes_right_of(at)
    == (@straddles(y) and if @from.y < @to.y { @leftness(at) > 0 } else { @leftness(at) < 0 })
  claim if @from.x > x and @to.x > x { @passes_right_of(at) == @straddles(y) }
  claim if @from.x <= x and @to.x <= x { not @passes_right_of(at) }
  claim if @has_square_on(1, x, y, 1) { @leftness(at) > 0 }
  claim if @has_square_on(-1, x, y, 1) { @leftness(at) < 0 }

  (start, end) = (at.offset_from(@from), at.offset_from(@to))
  prove (start.x >= 0) == (@from.x <= x) and (end.x >= 0) == (@to.x <= x)
  prove (start.y >= 0) == (@from.y <= y) and (end.y >= 0) == (@to.y <= y)
  prove @leftness(at) * at.over == start.x * end.y - start.y * end.x
  @rounding_costs_a_unit(at, x, y, 1)
}

// Nor does a segment care how a position's fractions are written.

proof fn signs_alike(a: Int, a_over: Int, b: Int, b_over: Int) {
  require a_over > 0, b_over > 0, a * b_over == b * a_over
  claim (a > 0) == (b > 0) and (a < 0) == (b < 0)
}

pub proof fn Segment.judges_alike(self, one: Drilling, other: Drilling) {
  require one.is_same_as(other)
  claim @is_spared_by(one) == @is_spared_by(other)
  claim @passes_right_of(one.at) == @passes_right_of(other.at)

  (a, b) = (one.at, other.at)
  prove every share: Share {
    if share.is_valid() {
      one.clears(@offset_at(share, a), 0) == other.clears(@offset_at(share, b), 0)
    }
  } by {
    exceed_alike(@offset_at(share, a), @offset_at(share, b), one.diameter)
    exceed_alike(@offset_at(share, a), @offset_at(share, b), one.diameter + 2 * one.wall)
  }

  offsets_alike(a, b, @from)
  offsets_alike(a, b, @to)
  signs_alike(@leftness(a), a.over, @leftness(b), b.over)
}
