// A hole to drill, and the metal that has to be left around it.
import ./exact { Position, Spot, compare_with_radius, excess, square }
import ./measures { Allowance, Circle, Diameter, Length, Point, is_in_square }
import ./rounded_spot { RoundedSpot, reach }

part proofs/wall

// A hole to drill as the claims see it. Its diameter and its wall are in millionths.
pub spec data Drilling { at: Position, diameter: Int, wall: Int }

// The hole doesn't touch a circle at this offset, and the gap between them is at least the wall.
pub spec fn Drilling.clears(self, offset: Position, diameter: Int) -> Bool {
  excess(offset, @diameter + diameter) > 0 and excess(offset, @diameter + diameter + 2 * @wall) >= 0
}

pub spec fn Drilling.is_outside(self, circle: Circle) -> Bool {
  @clears(@at.offset_from(circle.center), circle.diameter.units)
}

// The hole doesn't touch the circle's rim from within, and the gap to it is at least the wall.
pub spec fn Drilling.is_inside(self, circle: Circle) -> Bool {
  (offset, room) = (@at.offset_from(circle.center), circle.diameter.units - @diameter)
  room >= 2 * @wall and excess(offset, room) < 0 and excess(offset, room - 2 * @wall) <= 0
}

pub type NewHole {
  pub readonly center: RoundedSpot,
  pub readonly diameter: Diameter,
  pub readonly wall: Allowance,
  pub readonly reach: i128,  // This includes the wall. It's kept, as each side of a polygon asks.
}
  claim @diameter.units + 2 * @wall.units < 2_000_000 * @reach

pub spec fn NewHole.drilling(self) -> Drilling {
  Drilling { at: @center.position(), diameter: @diameter.units, wall: @wall.units }
}

// The diameter of a hole with its wall on both sides, in millionths.
fn width_with_wall(diameter: Diameter, wall: Allowance) -> i128 {
  i128(diameter.units) + 2 * i128(wall.units)
}

pub fn NewHole.new(take spot: Spot, diameter: Diameter, wall: Allowance) -> NewHole {
  claim result.drilling()
    == Drilling { at: (old spot).position(), diameter: diameter.units, wall: wall.units }

  NewHole {
    center: RoundedSpot(spot),
    diameter,
    wall,
    reach: reach(width_with_wall(diameter, wall)),
  }
}

fn NewHole.width(self) -> i128 { width_with_wall(@diameter, @wall) }

// A circle of this diameter is clear unless its center is this near.
pub fn NewHole.reach_to(self, diameter: Length) -> i128 { reach(@width() + diameter.units) }

// Returns true if there's enough metal between the hole and a circle at this offset from it. A gap
// that equals the wall is enough, unless that's no gap at all.
pub fn NewHole.clears(self, offset: Spot, diameter: Length) -> Bool {
  require diameter >= 0
  claim result == @drilling().clears(offset.position(), diameter.units)

  proof wider_reaches_farther(offset.position(), @diameter.units + diameter.units, 2 * @wall.units)
  order = compare_with_radius(offset, @width() + diameter.units)
  order > 0 or (order == 0 and @wall > 0)
}

pub fn NewHole.is_outside(self, circle: Circle) -> Bool {
  claim result == @drilling().is_outside(circle)

  distance = @reach_to(circle.diameter)
  proof @far_circles_are_clear(circle, distance)
  if not @center.is_near(circle.center, distance) { return true }
  @clears(@center.exact.offset_from(circle.center), circle.diameter)
}

pub fn NewHole.is_inside(self, circle: Circle) -> Bool {
  claim result == @drilling().is_inside(circle)

  room = circle.diameter.units - @width()
  if room < 0 { return false }
  proof wider_reaches_farther(@center.position().offset_from(circle.center), room, 2 * @wall.units)
  order = compare_with_radius(@center.exact.offset_from(circle.center), room)
  order < 0 or (order == 0 and @wall > 0)
}
