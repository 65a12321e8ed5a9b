// One straight side of a polygon.
import ./exact { Position, Spot, Vector, square }
import ./measures { Point }
import ./rounded_spot { RoundedSpot, is_floor }
import ./wall { Drilling, NewHole, exceed_alike, is_no_longer, offsets_alike }

part proofs/segment

// The smallest upright rectangle around something.
pub data Bounds { left: Int, right: Int, bottom: Int, top: Int }

pub spec fn Bounds.holds(self, point: Point) -> Bool {
  @left <= point.x <= @right and @bottom <= point.y <= @top
}

pub fn Bounds.around(points: [Point]) -> Bounds {
  require not points.is_empty()
  claim every point in points { result.holds(point) }

  var bounds = Bounds {
    left: points[0].x,
    right: points[0].x,
    bottom: points[0].y,
    top: points[0].y,
  }

  for point in points {
    bounds.left = min(bounds.left, point.x)
    bounds.right = max(bounds.right, point.x)
    bounds.bottom = min(bounds.bottom, point.y)
    bounds.top = max(bounds.top, point.y)
  }

  bounds
}

fn Bounds.overlaps(self, other: Bounds) -> Bool {
  @left <= other.right and other.left <= @right and @bottom <= other.top and other.bottom <= @top
}

pub spec fn Bounds.is_beyond(self, x: Int, y: Int, far: Int) -> Bool {
  @right + far < x or @left - far > x or @top + far < y or @bottom - far > y
}

// Returns true if the hole is so far away that it's clear of everything in the rectangle.
pub fn Bounds.is_far_from(self, hole: NewHole) -> Bool {
  @right + hole.reach < hole.center.x
    or @left - hole.reach > hole.center.x
    or @top + hole.reach < hole.center.y
    or @bottom - hole.reach > hole.center.y
}

pub data Segment { from: Point, to: Point }

// The point of a segment that's done / whole of the way along it.
pub spec data Share { done: Int, whole: Int }

pub spec fn Share.is_valid(self) -> Bool { 0 <= @done <= @whole and @whole > 0 }

// The step to the position from that point.
pub spec fn Segment.offset_at(self, share: Share, at: Position) -> Position {
  opaque
  start = at.offset_from(@from)
  Position {
    x: start.x * share.whole - (@to.x - @from.x) * share.done * at.over,
    y: start.y * share.whole - (@to.y - @from.y) * share.done * at.over,
    over: at.over * share.whole,
  }
}

// The hole leaves its wall to every point of the segment.
pub spec fn Segment.is_spared_by(self, drilling: Drilling) -> Bool {
  opaque
  every share: Share {
    if share.is_valid() { drilling.clears(@offset_at(share, drilling.at), 0) }
  }
}

// This is above 0 to the left of the segment's line, and below 0 to the right.
pub spec fn Segment.leftness(self, at: Position) -> Int {
  opaque
  (@to.x - @from.x) * at.offset_from(@from).y - (@to.y - @from.y) * at.offset_from(@from).x
}

// One end is above the position and the other isn't, and the segment passes to its right.
pub spec fn Segment.passes_right_of(self, at: Position) -> Bool {
  opaque
  (start, end) = (at.offset_from(@from), at.offset_from(@to))
  (start.y >= 0 and end.y < 0 and @leftness(at) > 0)
    or (start.y < 0 and end.y >= 0 and @leftness(at) < 0)
}

pub fn Segment.bounds(self) -> Bounds {
  Bounds {
    left: min(@from.x, @to.x),
    right: max(@from.x, @to.x),
    bottom: min(@from.y, @to.y),
    top: max(@from.y, @to.y),
  }
}

fn Segment.step(self) -> Vector { Vector.between(@from, @to) }

// Returns 1 if the spot is to the left of the segment's line, -1 if it's to the right, and 0 on it.
fn Segment.side_of(self, spot: Spot) -> Int {
  claim result == @leftness(spot.position()).sign()

  leftness = @step().cross(spot.offset_from(@from).numerator)
  prove leftness.value() == @leftness(spot.position())
  leftness.sign()
}

// Products of two numbers up to this, and their sums, fit in an i128.
const largest_factor: i128 = 1 << 62

// Returns the side, as above, of every point that's within the margin of (x, y) along both axes. It
// returns 0 if they aren't all on one side, or if it would take big integers to tell.
fn Segment.side_of_square(self, x: i128, y: i128, margin: i128) -> Int {
  require margin >= 0
  claim -1 <= result <= 1
  claim if result != 0 { @has_square_on(result, x, y, margin) }

  (across, up) = (i128(@to.x) - @from.x, i128(@to.y) - @from.y)
  (dx, dy) = (x - @from.x, y - @from.y)
  length = across.abs() + up.abs()
  if max(max(length, margin), max(dx.abs(), dy.abs())) > largest_factor { return 0 }

  cross = across * dy - up * dx
  if cross > margin * length { 1 } else if cross < -margin * length { -1 } else { 0 }
}

fn Segment.reaches_line_of(self, other: Segment) -> Bool {
  other.side_of(Spot.at(@from)) * other.side_of(Spot.at(@to)) <= 0
}

// Returns true if the segments have a point in common.
pub fn Segment.meets(self, other: Segment) -> Bool {
  @bounds().overlaps(other.bounds()) and @reaches_line_of(other) and other.reaches_line_of(self)
}

pub fn Segment.has(self, point: Point) -> Bool { @meets(Segment { from: point, to: point }) }

// Returns true if the segment crosses a ray that goes right from the spot. An end that's level with
// the ray counts as below it.
pub fn Segment.crosses_ray(self, spot: RoundedSpot) -> Bool {
  claim result == @passes_right_of(spot.position())

  (x, y) = (spot.x, spot.y)
  proof @rounding_settles_the_ray(spot.position(), x, y)
  if (@from.y <= y) == (@to.y <= y) { return false }
  if @from.x > x and @to.x > x { return true }
  if @from.x <= x and @to.x <= x { return false }
  var side = @side_of_square(x, y, 1)
  if side == 0 { side = @side_of(spot.exact) }
  side == if @from.y < @to.y { 1 } else { -1 }
}

// Returns the step to the spot from the segment's nearest point.
fn Segment.offset_of(self, spot: Spot) -> Spot {
  claim result.position() == @offset_at(@nearest_share(spot.position()), spot.position())

  (step, offset) = (@step(), spot.offset_from(@from))
  along = step.dot(offset.numerator)
  spec at = spot.position()
  prove along.value() == @along(at)
  if along.sign() <= 0 { return offset }

  whole = step.dot(step).mul(spot.denominator)
  prove whole.value() == @squared_length() * at.over
  if along.compare(whole) >= 0 { return spot.offset_from(@to) }

  // The nearest point is along / whole of the way.
  numerator = offset.numerator.scaled(whole).sub(step.scaled(along).scaled(spot.denominator))
  Spot { numerator, denominator: spot.denominator.mul(whole) }
}

// Returns true if the hole leaves its wall to every point of the segment.
pub fn Segment.is_clear_of(self, hole: NewHole) -> Bool {
  claim result == @is_spared_by(hole.drilling())

  proof @the_nearest_point_decides(hole.drilling())
  proof @is_spared_beyond(@bounds(), hole, hole.reach)
  proof @is_spared_beside_its_line(hole, hole.reach)
  @bounds().is_far_from(hole)
    or @side_of_square(hole.center.x, hole.center.y, hole.reach + 1) != 0
    or hole.clears(@offset_of(hole.center.exact), 0)
}
