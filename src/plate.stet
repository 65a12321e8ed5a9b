// What one of the bracket's holes finds when it lands on the plate.
import big { Integer }
import ./exact { Spot, Vector, floor }
import ./holes { Diameter, Hole, Length, Pattern }

// How much two diameters may differ and still be compatible.
pub type Tolerance = Length where it >= 0, "can't be negative"

pub type Landing = lines_up(Hole) | needs_drilling | breaks_in

// The holes are sorted from left to right, so that a spot's neighbors can be found by bisection.
pub type Plate { pub readonly holes: List<Hole>, widest: Length }

// Dividing a diameter's millionths by this gives its radius.
const units_per_radius = 2_000_000

pub fn Plate.new(pattern: Pattern) -> Plate {
  var widest: Length = 0
  for hole in pattern.holes { widest = max(widest, hole.diameter) }
  Plate { holes: pattern.holes.sorted_by(hole => (hole.center.x, hole.center.y)), widest }
}

// Returns the holes whose centers are within this distance of the vertical line at x.
pub fn Plate.strip(self, x: i128, distance: i128) -> [Hole] {
  start = @holes.partition_point(hole => hole.center.x + distance < x)
  end = @holes.partition_point(hole => hole.center.x - distance <= x)
  @holes[start..end]
}

pub fn are_compatible(a: Diameter, b: Diameter, tolerance: Tolerance) -> Bool {
  (a.units - b.units).abs() <= tolerance.units
}

// Returns true if a hole of this diameter at the spot would overlap or touch the other.
fn would_meet(spot: Spot, diameter: Diameter, other: Hole) -> Bool {
  // The gap and the radii are both multiplied by the denominator and by units_per_radius.
  gap = spot.numerator.sub(Vector.to(other.center).scaled(spot.denominator))
    .scaled(Integer.from_int(units_per_radius))
  radii = Integer.from_int(diameter.units).add_int(other.diameter.units).mul(spot.denominator)
  gap.dot(gap).compare(radii.mul(radii)) <= 0
}

// Returns a whole number that's more than the two radii together. Holes can't meet if their
// centers, rounded down, are farther apart than this along either axis.
fn reach(a: Length, b: Length) -> i128 { (i128(a.units) + b.units) / units_per_radius + 1 }

pub fn Plate.landing(self, spot: Spot, diameter: Diameter, tolerance: Tolerance) -> Landing {
  // A spot that's beyond 128 bits is out of every hole's reach.
  x = floor(spot.numerator.x, spot.denominator) else return :needs_drilling
  y = floor(spot.numerator.y, spot.denominator) else return :needs_drilling

  longest_reach = reach(diameter, @widest)
  var meets_a_hole = false
  for hole in @strip(x, longest_reach) {
    center = hole.center
    if center.y + longest_reach < y or center.y - longest_reach > y { continue }

    // A match needs no drilling, so it wins even if another hole overlaps it.
    if center.x == x and center.y == y and spot.is_at(center) {
      if are_compatible(diameter, hole.diameter, tolerance) { return :lines_up(hole) }
    }

    meets_a_hole = meets_a_hole or would_meet(spot, diameter, hole)
  }

  if meets_a_hole { :breaks_in } else { :needs_drilling }
}
