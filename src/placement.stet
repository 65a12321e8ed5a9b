// A way to lay the bracket down: flip it or not, turn it about its origin, and then shift it.
import big { Integer }
import ./exact { Spot, Vector, squared_distance }
import ./holes { Point }

// A flipped bracket is turned over from left to right, so x becomes -x.
pub type Side = face_up | flipped

// The turn's cosine and sine, and the shift, are fractions over one denominator.
pub type Placement {
  pub readonly side: Side,
  pub readonly turn: Vector,
  pub readonly shift: Vector,
  pub readonly denominator: Integer,
}

fn Side.apply(self, point: Point) -> Vector {
  vector = Vector.to(point)
  match self {
    :face_up => vector
    :flipped => Vector { x: vector.x.neg(), y: vector.y }
  }
}

// Returns the placement on this side that takes a to p, and b to q.
pub fn Placement.joining(side: Side, a: Point, b: Point, p: Point, q: Point) -> Placement {
  require a != b, squared_distance(a, b) == squared_distance(p, q)

  // The two steps have one length, so their dot and cross products, over its square, are the
  // cosine and the sine of the angle between them. No square root is needed.
  start = side.apply(a)
  from = side.apply(b).sub(start)
  onto = Vector.to(q).sub(Vector.to(p))
  turn = Vector { x: from.dot(onto), y: from.cross(onto) }
  denominator = from.dot(from)
  shift = Vector.to(p).scaled(denominator).sub(turn.times(start))
  Placement { side, turn, shift, denominator }
}

// Returns where a point of the bracket lands on the plate.
pub fn Placement.place(self, point: Point) -> Spot {
  Spot { numerator: @turn.times(@side.apply(point)).add(@shift), denominator: @denominator }
}

// Returns the counterclockwise turn, from 0 to 360. It's approximate, so no match depends on it.
pub fn Placement.degrees(self) -> F64 {
  cos = @turn.x.divide_to_float(@denominator) else panic("a cosine is from -1 to 1")
  sin = @turn.y.divide_to_float(@denominator) else panic("a sine is from -1 to 1")
  angle = sin.atan2(cos).to_degrees()
  if angle < 0.0 { angle + 360.0 } else { angle }
}
