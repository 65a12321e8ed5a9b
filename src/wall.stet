// A hole to drill, and the metal that has to be left around it.
import ./exact { Position, Spot, compare_with_radius, excess, floor, is_floor, square }
import ./measures { Allowance, Circle, Diameter, Length, Point, units_per_radius }

part proofs/wall

// A hole to drill as the claims see it. Its diameter and its wall are in millionths.
pub spec data Drilling { at: Position, diameter: Int, wall: Int }

// The hole doesn't touch a circle at this offset, and the gap between them is at least the wall.
pub spec fn Drilling.clears(self, offset: Position, diameter: Int) -> Bool {
  excess(offset, @diameter + diameter) > 0 and excess(offset, @diameter + diameter + 2 * @wall) >= 0
}

pub spec fn Drilling.is_outside(self, circle: Circle) -> Bool {
  @clears(@at.offset_from(circle.center), circle.diameter.units)
}

// The hole doesn't touch the circle's rim from within, and the gap to it is at least the wall.
pub spec fn Drilling.is_inside(self, circle: Circle) -> Bool {
  (offset, room) = (@at.offset_from(circle.center), circle.diameter.units - @diameter)
  room >= 2 * @wall and excess(offset, room) < 0 and excess(offset, room - 2 * @wall) <= 0
}

// x and y are the spot's coordinates, rounded down. They settle most questions with no fractions.
pub type NewHole {
  pub readonly spot: Spot,
  pub readonly diameter: Diameter,
  pub readonly wall: Allowance,
  pub readonly x: i128,
  pub readonly y: i128,
}
  claim is_floor(@x, @spot.position().x, @spot.position().over)
  claim is_floor(@y, @spot.position().y, @spot.position().over)

pub spec fn NewHole.drilling(self) -> Drilling {
  Drilling { at: @spot.position(), diameter: @diameter.units, wall: @wall.units }
}

pub fn NewHole.new(take spot: Spot, diameter: Diameter, wall: Allowance) -> NewHole {
  claim result.drilling()
    == Drilling { at: (old spot).position(), diameter: diameter.units, wall: wall.units }

  x = floor(spot.numerator.x, spot.denominator)
  y = floor(spot.numerator.y, spot.denominator)
  NewHole { spot, diameter, wall, x, y }
}

// The diameter of the hole with its wall on both sides, in millionths.
fn NewHole.width(self) -> i128 { i128(@diameter.units) + 2 * i128(@wall.units) }

// Returns a whole number that's more than the two radii and the wall together. A circle of this
// diameter is clear if its center is farther than that from x or from y.
pub fn NewHole.reach(self, diameter: Length) -> i128 {
  (@width() + diameter.units) / units_per_radius + 1
}

// Returns true if there's enough metal between the hole and a circle at this offset from it. A gap
// that equals the wall is enough, unless that's no gap at all.
pub fn NewHole.clears(self, offset: Spot, diameter: Length) -> Bool {
  require diameter >= 0
  claim result == @drilling().clears(offset.position(), diameter.units)

  proof wider_reaches_farther(offset.position(), @diameter.units + diameter.units, 2 * @wall.units)
  order = compare_with_radius(offset, @width() + diameter.units)
  order > 0 or (order == 0 and @wall > 0)
}

pub fn NewHole.is_outside(self, circle: Circle) -> Bool {
  claim result == @drilling().is_outside(circle)

  reach = @reach(circle.diameter)
  proof @far_circles_are_clear(circle, reach)
  center = circle.center
  if center.x + reach < @x or center.x - reach > @x { return true }
  if center.y + reach < @y or center.y - reach > @y { return true }
  @clears(@spot.offset_from(center), circle.diameter)
}

pub fn NewHole.is_inside(self, circle: Circle) -> Bool {
  claim result == @drilling().is_inside(circle)

  room = circle.diameter.units - @width()
  if room < 0 { return false }
  proof wider_reaches_farther(@spot.position().offset_from(circle.center), room, 2 * @wall.units)
  order = compare_with_radius(@spot.offset_from(circle.center), room)
  order < 0 or (order == 0 and @wall > 0)
}
