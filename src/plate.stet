// What one of the bracket's holes finds when it lands on the plate.
import big { Integer }
import ./exact { Position, Spot, Vector, floor, is_floor, square }
import ./holes { Diameter, Hole, Length, Pattern, has_distinct_centers }

part proofs/plate

// How much two diameters may differ and still be compatible.
pub type Tolerance = Length where it >= 0, "can't be negative"

pub type Landing = lines_up(Hole) | needs_drilling | breaks_in

// The spec's rule for a match, of a hole at this position with one that's in the plate.
pub spec fn is_match(at: Position, diameter: Diameter, tolerance: Tolerance, other: Hole) -> Bool {
  at.is_on(other.center)
    and -tolerance.units <= diameter.units - other.diameter.units <= tolerance.units
}

// Two holes meet if twice the distance between their centers is at most the sum of their diameters.
// Both sides are squared, and counted in millionths.
pub spec fn meets(at: Position, diameter: Diameter, other: Hole) -> Bool {
  (dx, dy) = (at.x - other.center.x * at.over, at.y - other.center.y * at.over)
  square(2_000_000 * dx) + square(2_000_000 * dy)
    <= square((diameter.units + other.diameter.units) * at.over)
}

// The holes are sorted from left to right, so that a spot's neighbors can be found by bisection.
pub type Plate { pub readonly holes: List<Hole>, widest: Length }
  claim every j in 0..@holes.size {
    every i in 0..j { @holes[i].center.x <= @holes[j].center.x }
  }
  claim every hole in @holes { hole.diameter <= @widest }
  claim has_distinct_centers(@holes)

// Dividing a diameter's millionths by this gives its radius.
const units_per_radius = 2_000_000

pub fn Plate.new(pattern: Pattern) -> Plate {
  claim is_permutation(result.holes, pattern.holes)

  var widest: Length = 0
  for hole in pattern.holes { widest = max(widest, hole.diameter) }
  Plate { holes: pattern.holes.sorted_by(hole => (hole.center.x, hole.center.y)), widest }
}

// Returns the holes whose centers are within this distance of the vertical line at x.
pub fn Plate.strip(self, x: i128, distance: i128) -> [Hole] {
  require distance >= 0
  claim every hole in @holes {
    if x - distance <= hole.center.x <= x + distance { result.has(hole) }
  }

  claim every hole in result { @holes.has(hole) }
  claim has_distinct_centers(result)

  start = @holes.partition_point(hole => hole.center.x + distance < x)
  end = @holes.partition_point(hole => hole.center.x - distance <= x)
  prove every i in end..@holes.size { @holes[i].center.x - distance > x }
  @holes[start..end]
}

pub fn are_compatible(a: Diameter, b: Diameter, tolerance: Tolerance) -> Bool {
  (a.units - b.units).abs() <= tolerance.units
}

// Returns true if a hole of this diameter at the spot would overlap or touch the other.
fn would_meet(spot: Spot, diameter: Diameter, other: Hole) -> Bool {
  claim result == meets(spot.position(), diameter, other)

  // The gap and the radii are both multiplied by the denominator and by units_per_radius.
  gap = spot.numerator.sub(Vector.to(other.center).scaled(spot.denominator))
    .scaled(Integer.from_int(units_per_radius))
  radii = Integer.from_int(diameter.units).add_int(other.diameter.units).mul(spot.denominator)
  gap.is_no_longer_than(radii)
}

// Returns a whole number that's more than the two radii together. Holes can't meet if their
// centers, rounded down, are farther apart than this along either axis.
fn reach(a: Length, b: Length) -> i128 { (i128(a.units) + b.units) / units_per_radius + 1 }

pub fn Plate.landing(self, spot: Spot, diameter: Diameter, tolerance: Tolerance) -> Landing {
  spec at = spot.position()
  claim (result is :lines_up(_)) == any hole in @holes { is_match(at, diameter, tolerance, hole) }
  claim if result is :lines_up(hole) {
    @holes.has(hole) and is_match(at, diameter, tolerance, hole)
  }

  claim (result is :needs_drilling) == every hole in @holes { not meets(at, diameter, hole) }

  x = floor(spot.numerator.x, spot.denominator)
  y = floor(spot.numerator.y, spot.denominator)

  longest_reach = reach(diameter, @widest)
  var meets_a_hole = false
  nearby = @strip(x, longest_reach)
  prove every hole in @holes {
    if meets(at, diameter, hole) {
      nearby.has(hole) and y - longest_reach <= hole.center.y <= y + longest_reach
    }
  } by {
    far_holes_are_clear(at, x, y, diameter, hole, longest_reach)
  }

  prove every hole in @holes {
    if at.is_on(hole.center) {
      hole.center.x == x and hole.center.y == y and meets(at, diameter, hole)
    }
  } by {
    a_shared_center(at, x, y, diameter, hole)
  }

  for index, hole in nearby {
    invariant every seen in nearby[..index] { not is_match(at, diameter, tolerance, seen) }
    invariant meets_a_hole == any seen in nearby[..index] { meets(at, diameter, seen) }

    center = hole.center
    if center.y + longest_reach < y or center.y - longest_reach > y { continue }

    // A match needs no drilling, so it wins even if another hole overlaps it.
    if center.x == x and center.y == y and spot.is_at(center) {
      if are_compatible(diameter, hole.diameter, tolerance) { return :lines_up(hole) }
    }

    meets_a_hole = meets_a_hole or would_meet(spot, diameter, hole)
  }

  if meets_a_hole { :breaks_in } else { :needs_drilling }
}
