// The shape of an outline or of a no-drill area, and where a hole lies against it.
import big { Integer }
import ./exact { Vector }
import ./holes { Hole, Point, units_per_radius }
import ./polygon { Polygon }
import ./wall { NewHole }

pub type Shape = circle(Hole) | polygon(Polygon)

// Returns true if the point is inside the shape, or on its edge.
pub fn Shape.covers(self, point: Point) -> Bool {
  match self {
    :circle(circle) => Vector.to(point)
      .sub(Vector.to(circle.center))
      .scaled(Integer.from_int(units_per_radius))
      .is_no_longer_than(Integer.from_int(circle.diameter.units))
    :polygon(polygon) => polygon.covers(point)
  }
}

// Returns true if the hole and its wall are wholly inside the shape.
pub fn Shape.surrounds(self, hole: NewHole) -> Bool {
  match self {
    :circle(circle) => hole.is_inside(circle)
    :polygon(polygon) => polygon.surrounds(hole)
  }
}

// Returns true if the hole and its wall are wholly outside the shape.
pub fn Shape.is_clear_of(self, hole: NewHole) -> Bool {
  match self {
    :circle(circle) => hole.is_outside(circle)
    :polygon(polygon) => polygon.is_clear_of(hole)
  }
}
