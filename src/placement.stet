// A way to lay the bracket down: flip it or not, turn it about its origin, and then shift it.
import big { Integer }
import ./exact { Position, Spot, Vector, distance_squared, square, squared_distance }
import ./measures { Point }

part proofs/placement, proofs/any_angle

// A flipped bracket is turned over from left to right, so x becomes -x.
pub type Side = face_up | flipped

// The turn's cosine and sine, and the shift, are fractions over one denominator.
pub type Placement {
  pub readonly side: Side,
  pub readonly turn: Vector,
  pub readonly shift: Vector,
  pub readonly denominator: Integer,
}
  claim @denominator.value() > 0
  claim square(@turn.x.value()) + square(@turn.y.value()) == square(@denominator.value())

// Where a point of the bracket lands, by the textbook formula.
pub spec fn Placement.image(self, point: Point) -> Position {
  (cos, sin) = (@turn.x.value(), @turn.y.value())
  x = if @side == :flipped { -point.x } else { point.x }
  Position {
    x: cos * x - sin * point.y + @shift.x.value(),
    y: sin * x + cos * point.y + @shift.y.value(),
    over: @denominator.value(),
  }
}

// Placements are the same if their sides are, and their turns and shifts are equal as fractions.
pub spec fn Placement.is_same_as(self, other: Placement) -> Bool {
  opaque
  (over, other_over) = (@denominator.value(), other.denominator.value())
  @side == other.side
    and @turn.x.value() * other_over == other.turn.x.value() * over
    and @turn.y.value() * other_over == other.turn.y.value() * over
    and @shift.x.value() * other_over == other.shift.x.value() * over
    and @shift.y.value() * other_over == other.shift.y.value() * over
}

pub spec fn Placement.is_below_180(self) -> Bool {
  @turn.y.value() > 0 or (@turn.y.value() == 0 and @turn.x.value() > 0)
}

// The order of ties: face up first, and then by angle. From 0 up to 180 degrees the cosine falls,
// and from 180 up to 360 it rises.
pub spec fn Placement.is_earlier_than(self, other: Placement) -> Bool {
  opaque
  cos = @turn.x.value() * other.denominator.value()
  other_cos = other.turn.x.value() * @denominator.value()
  if @side != other.side {
    @side == :face_up
  } else if @is_below_180() {
    not other.is_below_180() or cos > other_cos
  } else {
    not other.is_below_180() and cos < other_cos
  }
}

// A placement never stretches or skews the bracket.
pub proof fn Placement.keeps_distances(self, a: Point, b: Point) {
  claim square(@image(a).x - @image(b).x) + square(@image(a).y - @image(b).y)
    == distance_squared(a, b) * square(@denominator.value())
}

fn Side.apply(self, point: Point) -> Vector {
  vector = Vector.to(point)
  match self {
    :face_up => vector
    :flipped => Vector { x: vector.x.neg(), y: vector.y }
  }
}

// Returns the placement on this side that takes a to p, and b to q.
pub fn Placement.joining(side: Side, a: Point, b: Point, p: Point, q: Point) -> Placement {
  require a != b, squared_distance(a, b) == squared_distance(p, q)
  claim result.side == side and result.image(a).is_on(p) and result.image(b).is_on(q)

  // The two steps have one length, so their dot and cross products, over its square, are the
  // cosine and the sine of the angle between them. No square root is needed.
  start = side.apply(a)
  from = side.apply(b).sub(start)
  onto = Vector.between(p, q)
  turn = Vector { x: from.dot(onto), y: from.cross(onto) }
  denominator = from.dot(from)
  shift = Vector.to(p).scaled(denominator).sub(turn.times(start))

  spec ux = from.x.value()
  spec uy = from.y.value()
  spec vx = onto.x.value()
  spec vy = onto.y.value()
  prove ux == if side == :flipped { a.x - b.x } else { b.x - a.x }
  prove uy == b.y - a.y and vx == q.x - p.x and vy == q.y - p.y
  prove ux * ux + uy * uy == distance_squared(a, b)
  prove vx * vx + vy * vy == distance_squared(p, q)
  proof dot_and_cross_make_a_turn(ux, uy, vx, vy)
  proof a_step_has_length(ux, uy)
  placement = Placement { side, turn, shift, denominator }
  proof the_step_follows(placement, a, b, p, q)
  placement
}

// Returns where a point of the bracket lands on the plate.
pub fn Placement.place(self, point: Point) -> Spot {
  claim result.position() == @image(point)

  Spot { numerator: @turn.times(@side.apply(point)).add(@shift), denominator: @denominator }
}

fn Placement.is_180_or_more(self) -> Bool {
  @turn.y.negative or (@turn.y.is_zero() and @turn.x.negative)
}

// Compares the sides, and then the turns, exactly.
pub fn Placement.comes_before(self, other: Placement) -> Bool {
  claim result == @is_earlier_than(other)

  if @side != other.side { return @side == :face_up }
  if @turn == other.turn and @denominator == other.denominator { return false }
  if @is_180_or_more() != other.is_180_or_more() { return other.is_180_or_more() }
  order = @turn.x.mul(other.denominator).compare(other.turn.x.mul(@denominator))
  if @is_180_or_more() { order < 0 } else { order > 0 }
}

// Returns the counterclockwise turn, from 0 to 360. It's approximate, so no match depends on it.
pub fn Placement.degrees(self) -> F64 {
  cos = @turn.x.divide_to_float(@denominator) else panic("a cosine is from -1 to 1")
  sin = @turn.y.divide_to_float(@denominator) else panic("a sine is from -1 to 1")
  angle = sin.atan2(cos).to_degrees()
  if angle < 0.0 { angle + 360.0 } else { angle }
}
