// Points, lengths and circles, which the rest of the program is written in.
pub data Point { x: Int, y: Int }

// The point is within this distance of (x, y) along both axes.
pub spec fn is_in_square(point: Point, x: Int, y: Int, distance: Int) -> Bool {
  x - distance <= point.x <= x + distance and y - distance <= point.y <= y + distance
}

pub spec fn steps_apart(a: Point, b: Point) -> Int {
  max(a.x - b.x, b.x - a.x) + max(a.y - b.y, b.y - a.y)
}

// The length of a path that follows the axes, which is never less than the straight distance.
pub fn grid_distance(a: Point, b: Point) -> i128 {
  (i128(a.x) - b.x).abs() + (i128(a.y) - b.y).abs()
}

// Six places are enough to write a 64th of an inch exactly.
pub type Length = Decimal(6)
pub type Diameter = Length where it > 0

// A tolerance, a wall or an oversize.
pub type Allowance = Length where it >= 0

// Dividing a diameter's millionths by this gives its radius.
pub const units_per_radius = 2_000_000

pub data Circle { center: Point, diameter: Diameter }

// A circle that's cut out of a part. A round outline or no-drill area is just a Circle.
pub type Hole = Circle

// A key for sorting holes. Those with the same x go from bottom to top.
pub fn left_to_right(hole: Hole) -> (Int, Int) { (hole.center.x, hole.center.y) }

pub spec fn has_distinct_centers(holes: [Hole]) -> Bool {
  every i in 0..holes.size {
    every j in 0..i { holes[i].center != holes[j].center }
  }
}
