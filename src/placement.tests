fn at(x: Int, y: Int) -> Point { Point { x, y } }

test "a quarter turn is counterclockwise" {
  placement = Placement.joining(:face_up, at(0, 0), at(10, 0), at(5, 5), at(5, 15))
  expect placement.place(at(0, 3)).is_at(at(2, 5))
}

test "flipping puts a third point on the other side of the pair" {
  placement = Placement.joining(:flipped, at(0, 0), at(10, 0), at(5, 5), at(5, 15))
  expect placement.place(at(0, 3)).is_at(at(8, 5))
}

test "a 3-4-5 turn takes some points to whole numbers, and others between them" {
  placement = Placement.joining(:face_up, at(0, 0), at(5, 0), at(0, 0), at(3, 4))
  expect placement.place(at(0, 5)).is_at(at(-4, 3))

  spot = placement.place(at(1, 0))
  expect "({spot.numerator.x}, {spot.numerator.y}) / {spot.denominator}" == "(15, 20) / 25"
  expect not spot.is_at(at(each(0, 1), each(0, 1)))
}

test "the farthest corners don't overflow" {
  (low, high) = (Int.min_value(), Int.max_value())
  placement =
    Placement.joining(:face_up, at(low, low), at(high, high), at(high, low), at(low, high))
  expect placement.place(at(high, low)).is_at(at(high, high))
}

test "a pair lands on its image, and other points keep their distances" (
  side: Side,
  a: Point,
  b: Point,
  other: Point,
) {
  if a == b { return }
  (p, q) = (at(b.y, b.x), at(a.y, a.x))
  placement = Placement.joining(side, a, b, p, q)
  expect placement.place(a).is_at(p)
  expect placement.place(b).is_at(q)

  step = placement.place(other).numerator.sub(placement.place(a).numerator)
  expect step.dot(step) == squared_distance(a, other).mul(placement.denominator.pow(2))
}
