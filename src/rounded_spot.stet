// Whole numbers that settle most questions about a spot, and are much quicker than its fractions.
import big { Integer }
import ./exact { Position, Spot }
import ./measures { Point, units_per_radius }

// x and y are the exact spot's coordinates, rounded down.
pub type RoundedSpot { pub readonly exact: Spot, pub readonly x: i128, pub readonly y: i128 }
  claim is_floor(@x, @exact.position().x, @exact.position().over)
  claim is_floor(@y, @exact.position().y, @exact.position().over)

pub spec fn RoundedSpot.position(self) -> Position { @exact.position() }

pub spec fn is_floor(whole: Int, numerator: Int, over: Int) -> Bool {
  whole * over <= numerator < (whole + 1) * over
}

// Rounds a coordinate down. An i128 holds any position that a placement can reach from 64 bits.
fn floor(numerator: Integer, denominator: Integer) -> i128 {
  require denominator.sign() > 0
  claim is_floor(result, numerator.value(), denominator.value())

  division = numerator.div_rem_floor(denominator) else panic("the denominator is positive")
  division.quotient.to_i128() else panic("a placed point is within 2^66 of the origin")
}

pub fn RoundedSpot.new(take exact: Spot) -> RoundedSpot {
  claim result.position() == (old exact).position()

  x = floor(exact.numerator.x, exact.denominator)
  y = floor(exact.numerator.y, exact.denominator)
  RoundedSpot { exact, x, y }
}

pub fn RoundedSpot.at(point: Point) -> RoundedSpot {
  RoundedSpot { exact: Spot.at(point), x: point.x, y: point.y }
}

pub fn RoundedSpot.is_at(self, point: Point) -> Bool {
  claim result == @position().is_on(point)

  point.x == @x and point.y == @y and @exact.is_at(point)
}

// Returns a whole number that's more than the radius of a circle that's this many millionths wide.
// So such a circle around a spot can only touch the points that are near it, by this distance.
pub fn reach(width: i128) -> i128 { width / units_per_radius + 1 }

// Returns true if the point is within this distance of (x, y) along both axes.
pub fn RoundedSpot.is_near(self, point: Point, distance: i128) -> Bool {
  // This is mostly asked of each hole in a column, where it's y that rules them out. The sums are
  // on the spot's side, so that they're the same for each hole.
  @y - distance <= point.y <= @y + distance and @x - distance <= point.x <= @x + distance
}
