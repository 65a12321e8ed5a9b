import random

fn points(numbers: [Int]) -> List<Point> {
  List.filled_by(numbers.size / 2, at => Point { x: numbers[2 * at], y: numbers[2 * at + 1] })
}

// Returns what's wrong with the polygon, which mustn't depend on where or which way round it
// starts.
fn problem(corners: [Point]) -> Problem? {
  var answers = Set<Problem?>()
  for start in 0..corners.size {
    turned = corners[start..] + corners[..start]
    answers.add(problem_as_given(turned))
    answers.add(problem_as_given(turned.reversed()))
  }

  expect answers.size == 1
  answers.keys()[0]
}

fn problem_as_given(corners: [Point]) -> Problem? {
  _ = Polygon(corners) catch found { return found }
  none
}

test "a polygon may be concave, and have a corner along a straight edge" {
  expect problem(points([0, 0, 9, 0, 0, 9])) is none
  expect problem(points([0, 0, 3, 0, 6, 0, 6, 2, 2, 2, 2, 6, 0, 6])) is none
}

test "a polygon needs three corners, all different" {
  expect problem(points([0, 0, 9, 0])) == :polygon_fields
  expect problem(points([0, 0, 9, 0, 0, 9, 0, 0])) == :repeated_corner
  expect problem(points([0, 0, 2, 2, 4, 0, 4, 4, 2, 2, 0, 4])) == :repeated_corner
}

test "a polygon's sides may not cross, touch or double back" {
  expect problem(points([0, 0, 4, 4, 4, 0, 0, 4])) == :tangled_sides
  expect problem(points([0, 0, 4, 0, 4, 4, 2, 0, 0, 4])) == :tangled_sides
  expect problem(points([0, 0, 4, 4, 2, 2])) == :tangled_sides
  expect problem(points([0, 0, 6, 0, 4, 0, 4, 4])) == :tangled_sides
}

test "the widest polygon doesn't overflow" {
  (least, most) = (Int.min_value(), Int.max_value())
  triangle = Polygon(points([least, least, most, least, most, most]))
  expect triangle.covers(Point { x: 5, y: 5 }) and not triangle.covers(Point { x: 5, y: 6 })
}

// These models find crossings by solving for them, and the inside by adding up angles.
fn cross(origin: Point, a: Point, b: Point) -> Int {
  (a.x - origin.x) * (b.y - origin.y) - (a.y - origin.y) * (b.x - origin.x)
}

fn dot(origin: Point, a: Point, b: Point) -> Int {
  (a.x - origin.x) * (b.x - origin.x) + (a.y - origin.y) * (b.y - origin.y)
}

fn is_between(point: Point, a: Point, b: Point) -> Bool {
  cross(point, a, b) == 0 and dot(point, a, b) <= 0
}

fn is_simple(corners: [Point]) -> Bool {
  for i, a in corners {
    b = corners[(i + 1) % corners.size]
    for j, c in corners {
      d = corners[(j + 1) % corners.size]
      if c != a and c != b and is_between(c, a, b) { return false }

      // The lines meet at t / over of the way along one side, and u / over along the other.
      over = (b.x - a.x) * (d.y - c.y) - (b.y - a.y) * (d.x - c.x)
      (t, u) = (cross(a, c, d) * over.sign(), cross(a, c, b) * over.sign())
      if 0 < t < over.abs() and 0 < u < over.abs() { return false }
    }
  }

  true
}

fn is_covered(point: Point, corners: [Point]) -> Bool {
  var angle = 0.0
  for at, a in corners {
    b = corners[(at + 1) % corners.size]
    if is_between(point, a, b) { return true }
    angle += F64(cross(point, a, b)).atan2(F64(dot(point, a, b)))
  }

  angle.abs() > 3.0
}

test "drawn polygons are accepted, and cover points, just as the models say" (seed: u64) {
  var rng = random.new(seed)
  grid = List.filled_by(25, cell => Point { x: cell % 5 * 2, y: cell / 5 * 2 })
  for _ in 0..20 {
    corners = rng.sample(grid, rng.between(3, 7))
    expect (problem(corners) is none) == is_simple(corners)
    polygon = Polygon(corners) catch _ { continue }
    for x in -1..=9 {
      for y in -1..=9 {
        expect polygon.covers(Point { x, y }) == is_covered(Point { x, y }, corners)
      }
    }
  }
}
