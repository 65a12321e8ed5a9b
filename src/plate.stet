// What one of the bracket's holes finds when it lands on the plate.
import ./exact { Position, Spot, compare_with_radius, square }
import ./hole_map { HoleMap }
import ./measures {
  Allowance, Diameter, Hole, Length, Point, has_distinct_centers, is_in_square, units_per_radius,
}
import ./pattern { Pattern }
import ./rounded_spot { RoundedSpot, reach }
import ./shapes { Shape }
import ./wall { NewHole }

part proofs/plate

// One of the bracket's holes, where a placement puts it. It lines up by its own diameter. If it
// doesn't, it's the drill that has to be clear.
pub data PlacedHole { center: RoundedSpot, diameter: Diameter, drill_size: Diameter }

pub type Landing = lines_up(Hole) | needs_drilling | breaks_in

// The spec's rule for a match, of a hole at this position with one that's in the plate.
pub spec fn is_match(at: Position, diameter: Diameter, tolerance: Allowance, other: Hole) -> Bool {
  at.is_on(other.center)
    and -tolerance.units <= diameter.units - other.diameter.units <= tolerance.units
}

// Two holes meet if twice the distance between their centers is at most the sum of their diameters.
// Both sides are squared, and counted in a Length's units, which are millionths.
pub spec fn meets(at: Position, diameter_units: Int, other: Hole) -> Bool {
  (dx, dy) = (at.x - other.center.x * at.over, at.y - other.center.y * at.over)
  square(2_000_000 * dx) + square(2_000_000 * dy)
    <= square((diameter_units + other.diameter.units) * at.over)
}

pub type Plate {
  pub readonly outline: Shape?,
  pub readonly no_drill: List<Shape>,
  map: HoleMap,
  groups: List<Group>,
}
  claim has_distinct_centers(@holes())
  claim every hole in @holes() {
    any group in @groups { group.holes().has(hole) }
  }
  claim every group in @groups {
    every hole in group.holes() { @holes().has(hole) }
  }

// The plate's holes of about one size. A landing has to look as far as the widest hole could reach,
// so with a single list, one wide hole would have it look at all the narrow ones.
type Group { map: HoleMap, widest: Length }
  claim every hole in @holes() { hole.diameter <= @widest }

fn Group.holes(self) -> [Hole] { @map.holes }

// This goes up by one each time that the radius doubles.
fn size_class(hole: Hole) -> Int { (hole.diameter.units / units_per_radius).bit_width() }

fn Group.new(holes: [Hole]) -> Group {
  claim is_permutation(result.holes(), holes)

  var widest: Length = 0
  for hole in holes { widest = max(widest, hole.diameter) }
  Group { map: HoleMap(holes), widest }
}

fn group_by_size(holes: [Hole]) -> List<Group> {
  claim every hole in holes {
    any group in result { group.holes().has(hole) }
  }

  claim every group in result {
    every hole in group.holes() { holes.has(hole) }
  }

  holes.group_by(size_class).values().map(class => Group.new(class))
}

pub fn Plate.new(pattern: Pattern) -> Plate {
  claim is_permutation(result.holes(), pattern.holes)
  claim result.outline == pattern.outline and result.no_drill == pattern.no_drill

  Plate {
    map: HoleMap(pattern.holes),
    outline: pattern.outline,
    no_drill: pattern.no_drill,
    groups: group_by_size(pattern.holes),
  }
}

// Returns the holes from left to right, and then from bottom to top.
pub fn Plate.holes(self) -> [Hole] { @map.holes }

// Returns the holes whose centers are within this distance of the point along both axes, and maybe
// others. They're in no set order.
pub fn Plate.holes_near(self, point: Point, distance: i128) -> [Hole] {
  @map.near(point.x, point.y, distance)
}

pub fn are_compatible(a: Diameter, b: Diameter, tolerance: Allowance) -> Bool {
  (a.units - b.units).abs() <= tolerance.units
}

// Returns true if a hole of this diameter at the spot would overlap or touch the other.
fn would_meet(spot: Spot, diameter: Diameter, other: Hole) -> Bool {
  claim result == meets(spot.position(), diameter.units, other)

  width = i128(diameter.units) + other.diameter.units
  compare_with_radius(spot.offset_from(other.center), width) <= 0
}

// Judges a landing against just these holes.
fn Group.landing(self, placed: PlacedHole, tolerance: Allowance) -> Landing {
  spec at = placed.center.position()
  spec drill_units = placed.drill_size.units
  claim (result is :lines_up(_))
    == any hole in @holes() { is_match(at, placed.diameter, tolerance, hole) }
  claim if result is :lines_up(hole) {
    @holes().has(hole) and is_match(at, placed.diameter, tolerance, hole)
  }

  claim (result is :needs_drilling) == every hole in @holes() { not meets(at, drill_units, hole) }

  spot = placed.center
  longest_reach = reach(i128(placed.drill_size.units) + @widest.units)
  var meets_a_hole = false
  nearby = @map.near(spot.x, spot.y, longest_reach)
  prove every hole in @holes() {
    if meets(at, drill_units, hole) {
      nearby.has(hole) and is_in_square(hole.center, spot.x, spot.y, longest_reach)
    }
  } by {
    far_holes_are_clear(spot, placed.drill_size, hole, longest_reach)
  }

  prove every hole in @holes() {
    if at.is_on(hole.center) {
      hole.center.x == spot.x and hole.center.y == spot.y and meets(at, drill_units, hole)
    }
  } by {
    a_shared_center(spot, placed.drill_size, hole)
  }

  for index, hole in nearby {
    invariant every seen in nearby[..index] { not is_match(at, placed.diameter, tolerance, seen) }
    invariant meets_a_hole == any seen in nearby[..index] { meets(at, drill_units, seen) }

    // The lookup may return a whole column or row, and most of that is too far to matter, so this
    // test comes first. Once a hole is met, only a match matters, which is quicker to rule out.
    if not meets_a_hole and not spot.is_near(hole.center, longest_reach) { continue }

    // A match needs no drilling, so it wins even if another hole overlaps it.
    if spot.is_at(hole.center) and are_compatible(placed.diameter, hole.diameter, tolerance) {
      return :lines_up(hole)
    }

    if not meets_a_hole {
      meets_a_hole = would_meet(spot.exact, placed.drill_size, hole)
    }
  }

  if meets_a_hole { :breaks_in } else { :needs_drilling }
}

pub fn Plate.landing(self, placed: PlacedHole, tolerance: Allowance) -> Landing {
  spec at = placed.center.position()
  spec drill_units = placed.drill_size.units
  claim (result is :lines_up(_))
    == any hole in @holes() { is_match(at, placed.diameter, tolerance, hole) }
  claim if result is :lines_up(hole) {
    @holes().has(hole) and is_match(at, placed.diameter, tolerance, hole)
  }

  claim (result is :needs_drilling) == every hole in @holes() { not meets(at, drill_units, hole) }

  var meets_a_hole = false
  for group in @groups {
    match group.landing(placed, tolerance) {
      :lines_up(hole) => return :lines_up(hole)
      :breaks_in => meets_a_hole = true
      :needs_drilling => {}
    }
  }

  if meets_a_hole { :breaks_in } else { :needs_drilling }
}

fn Group.has_walls_for(self, new_hole: NewHole) -> Bool {
  claim result == every hole in @holes() { new_hole.drilling().is_outside(hole) }

  longest_reach = new_hole.reach_to(@widest)
  nearby = @map.near(new_hole.center.x, new_hole.center.y, longest_reach)
  prove every hole in @holes() { nearby.has(hole) or new_hole.drilling().is_outside(hole) } by {
    new_hole.far_circles_are_clear(hole, longest_reach)
  }

  nearby.all(hole => new_hole.is_outside(hole))
}

// Returns true if the new hole leaves its wall to each of the plate's holes.
pub fn Plate.has_walls_for(self, new_hole: NewHole) -> Bool {
  claim result == every hole in @holes() { new_hole.drilling().is_outside(hole) }

  @groups.all(group => group.has_walls_for(new_hole))
}
