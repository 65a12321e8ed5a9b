// A hole to drill, and the metal that has to be left around it.
import big { Integer }
import ./exact { Spot, floor }
import ./holes { Diameter, Hole, Length, units_per_radius }

// The least metal to leave around a new hole.
pub type Wall = Length where it >= 0, "can't be negative"

// x and y are the spot's coordinates, rounded down. They settle most questions with no fractions.
pub type NewHole {
  pub readonly spot: Spot,
  pub readonly diameter: Diameter,
  pub readonly wall: Wall,
  pub readonly x: i128,
  pub readonly y: i128,
}

pub fn NewHole.new(take spot: Spot, diameter: Diameter, wall: Wall) -> NewHole {
  x = floor(spot.numerator.x, spot.denominator)
  y = floor(spot.numerator.y, spot.denominator)
  NewHole { spot, diameter, wall, x, y }
}

// The diameter of the hole with its wall on both sides, in millionths.
fn NewHole.width(self) -> i128 { i128(@diameter.units) + 2 * i128(@wall.units) }

// Returns a whole number that's more than the two radii and the wall together. A circle of this
// diameter is clear if its center is farther than that from x or from y.
pub fn NewHole.reach(self, diameter: Length) -> i128 {
  (@width() + diameter.units) / units_per_radius + 1
}

// Compares the offset's length with the radius of a circle that's this many millionths wide.
fn compare_with_radius(offset: Spot, width: i128) -> Int {
  length = offset.numerator.scaled(Integer.from_int(units_per_radius))
  radius = Integer.from_i128(width).mul(offset.denominator)
  length.dot(length).compare(radius.mul(radius))
}

// Returns true if there's enough metal between the hole and a circle at this offset from it. A gap
// that equals the wall is enough, unless that's no gap at all.
pub fn NewHole.clears(self, offset: Spot, diameter: Length) -> Bool {
  order = compare_with_radius(offset, @width() + diameter.units)
  order > 0 or (order == 0 and @wall > 0)
}

pub fn NewHole.is_outside(self, circle: Hole) -> Bool {
  reach = @reach(circle.diameter)
  center = circle.center
  if center.x + reach < @x or center.x - reach > @x { return true }
  if center.y + reach < @y or center.y - reach > @y { return true }
  @clears(@spot.offset_from(center), circle.diameter)
}

pub fn NewHole.is_inside(self, circle: Hole) -> Bool {
  room = circle.diameter.units - @width()
  if room < 0 { return false }
  order = compare_with_radius(@spot.offset_from(circle.center), room)
  order < 0 or (order == 0 and @wall > 0)
}
