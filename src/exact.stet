// Plane geometry with no rounding. Products of coordinates outgrow 128 bits, so these are big
// integers.
import big { Integer }
import ./measures { Point, units_per_radius }

pub data Vector { x: Integer, y: Integer }

pub spec fn Vector.is_at(self, x: Int, y: Int) -> Bool { @x.value() == x and @y.value() == y }

pub fn Vector.to(point: Point) -> Vector {
  claim result.is_at(point.x, point.y)

  Vector { x: Integer.from_int(point.x), y: Integer.from_int(point.y) }
}

pub fn Vector.between(from: Point, to: Point) -> Vector {
  claim result.is_at(to.x - from.x, to.y - from.y)

  Vector { x: Integer.from_i128(i128(to.x) - from.x), y: Integer.from_i128(i128(to.y) - from.y) }
}

pub fn Vector.add(self, other: Vector) -> Vector {
  Vector { x: @x.add(other.x), y: @y.add(other.y) }
}

pub fn Vector.sub(self, other: Vector) -> Vector {
  Vector { x: @x.sub(other.x), y: @y.sub(other.y) }
}

pub fn Vector.scaled(self, factor: Integer) -> Vector {
  Vector { x: @x.mul(factor), y: @y.mul(factor) }
}

pub fn Vector.dot(self, other: Vector) -> Integer {
  claim result.value() == @x.value() * other.x.value() + @y.value() * other.y.value()

  @x.mul(other.x).add(@y.mul(other.y))
}

pub fn Vector.cross(self, other: Vector) -> Integer { @x.mul(other.y).sub(@y.mul(other.x)) }

// Multiplies as complex numbers do, which adds the angles and multiplies the lengths.
pub fn Vector.times(self, other: Vector) -> Vector {
  Vector { x: @x.mul(other.x).sub(@y.mul(other.y)), y: @x.mul(other.y).add(@y.mul(other.x)) }
}

pub spec fn square(n: Int) -> Int {
  opaque
  n * n
}

pub spec fn distance_squared(a: Point, b: Point) -> Int { square(a.x - b.x) + square(a.y - b.y) }

pub fn squared_distance(a: Point, b: Point) -> Integer {
  claim result.value() == distance_squared(a, b)

  step = Vector.between(a, b)
  step.dot(step)
}

// A point whose coordinates are fractions, which need not be in lowest terms.
pub data Spot { numerator: Vector, denominator: Integer } where denominator.sign() > 0

pub fn Spot.at(point: Point) -> Spot {
  claim result.position() == Position { x: point.x, y: point.y, over: 1 }

  Spot { numerator: Vector.to(point), denominator: Integer.from_int(1) }
}

// Returns the step from one point to the other.
pub fn Spot.between(from: Point, to: Point) -> Spot {
  claim result.position() == Position { x: to.x - from.x, y: to.y - from.y, over: 1 }

  Spot { numerator: Vector.between(from, to), denominator: Integer.from_int(1) }
}

// A spot as the claims see it: the point (x / over, y / over).
pub spec data Position { x: Int, y: Int, over: Int }

pub spec fn Spot.position(self) -> Position {
  Position { x: @numerator.x.value(), y: @numerator.y.value(), over: @denominator.value() }
}

pub spec fn Position.is_on(self, point: Point) -> Bool {
  @x == point.x * @over and @y == point.y * @over
}

pub spec fn Position.is_same_as(self, other: Position) -> Bool {
  @x * other.over == other.x * @over and @y * other.over == other.y * @over
}

pub fn Spot.is_at(self, point: Point) -> Bool {
  claim result == @position().is_on(point)

  target = Vector.to(point).scaled(@denominator)
  proof @numerator.x.equals_by_value(target.x)
  proof @numerator.y.equals_by_value(target.y)
  @numerator == target
}

pub spec fn Position.offset_from(self, point: Point) -> Position {
  Position { x: @x - point.x * @over, y: @y - point.y * @over, over: @over }
}

// Returns the step from the point to the spot.
pub fn Spot.offset_from(self, point: Point) -> Spot {
  claim result.position() == @position().offset_from(point)

  Spot {
    numerator: @numerator.sub(Vector.to(point).scaled(@denominator)),
    denominator: @denominator,
  }
}

// This is above 0 if the offset is longer than the radius of a circle that's this many millionths
// wide, and 0 if it's as long.
pub spec fn excess(offset: Position, width: Int) -> Int {
  opaque
  square(2_000_000 * offset.x) + square(2_000_000 * offset.y) - square(width * offset.over)
}

// Compares the offset's length with the radius of a circle that's this many millionths wide. Every
// exact test of a distance against a diameter comes down to this one.
pub fn compare_with_radius(offset: Spot, width: i128) -> Int {
  claim (result > 0) == (excess(offset.position(), width) > 0)
  claim (result < 0) == (excess(offset.position(), width) < 0)

  // Both are multiplied by the denominator and by units_per_radius, and then squared.
  length_squared =
    offset.numerator.dot(offset.numerator).mul_int(units_per_radius * units_per_radius)
  radius = Integer.from_i128(width).mul(offset.denominator)
  prove excess(offset.position(), width) == length_squared.value() - square(radius.value())
  length_squared.compare(radius.mul(radius))
}
