// The shape of an outline or of a no-drill area, and where a hole lies against it.
import ./exact { Spot, compare_with_radius }
import ./measures { Circle, Point }
import ./polygon { Polygon }
import ./wall { Drilling, NewHole }

pub type Shape = circle(Circle) | polygon(Polygon)

// The hole is wholly inside the shape, and leaves its wall to the edge.
pub spec fn Shape.has_inside(self, drilling: Drilling) -> Bool {
  opaque
  match self {
    :circle(circle) => drilling.is_inside(circle)
    :polygon(polygon) => polygon.is_around(drilling.at) and polygon.is_spared_by(drilling)
  }
}

// The hole is wholly outside the shape, and leaves its wall to the edge.
pub spec fn Shape.has_outside(self, drilling: Drilling) -> Bool {
  opaque
  match self {
    :circle(circle) => drilling.is_outside(circle)
    :polygon(polygon) => not polygon.is_around(drilling.at) and polygon.is_spared_by(drilling)
  }
}

// Returns true if the point is inside the shape, or on its edge.
pub fn Shape.covers(self, point: Point) -> Bool {
  match self {
    :circle(circle) =>
      compare_with_radius(Spot.between(circle.center, point), circle.diameter.units) <= 0
    :polygon(polygon) => polygon.covers(point)
  }
}

pub fn Shape.surrounds(self, hole: NewHole) -> Bool {
  claim result == @has_inside(hole.drilling())

  match self {
    :circle(circle) => hole.is_inside(circle)
    :polygon(polygon) => polygon.surrounds(hole)
  }
}

pub fn Shape.is_clear_of(self, hole: NewHole) -> Bool {
  claim result == @has_outside(hole.drilling())

  match self {
    :circle(circle) => hole.is_outside(circle)
    :polygon(polygon) => polygon.is_clear_of(hole)
  }
}
