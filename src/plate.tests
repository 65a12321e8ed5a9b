import big { Integer }
import ./exact { Vector }

// Lands a hole at (x / denominator, y / denominator).
fn land(
  plate: Str,
  x: Int,
  y: Int,
  diameter: Diameter,
  denominator: Int = 1,
  tolerance: Allowance = 0,
  oversize: Length = 0,
) -> Landing {
  spot = Spot { numerator: Vector.to(Point { x, y }), denominator: Integer.from_int(denominator) }

  placed = PlacedHole { center: RoundedSpot(spot), diameter, drill_size: diameter + oversize }
  Plate.new(Pattern.parse(plate)).landing(placed, tolerance)
}

test "a hole lines up with one that has its center and its size" {
  expect land("30 0 4\n10 -20 4\n0 0 4", 50, -100, 4, denominator: 5)
    == :lines_up(Hole { center: Point { x: 10, y: -20 }, diameter: 4 })
}

test "a center that's off by a billionth breaks in" {
  expect land("0 0 4", each(-1, 1), 0, 4, denominator: 1_000_000_000) == :breaks_in
}

test "sizes may differ either way by the tolerance, and no more" {
  expect land("0 0 4", 0, 0, 3.5, tolerance: 0.5) is :lines_up(_)
  expect land("0 0 4", 0, 0, 4.5, tolerance: 0.5) is :lines_up(_)
  expect land("0 0 4", 0, 0, 3.499999, tolerance: 0.5) == :breaks_in
  expect land("0 0 4", 0, 0, 4.500001, tolerance: 0.5) == :breaks_in
  expect land("0 0 4", 0, 0, 4.000001) == :breaks_in
}

test "a hole that touches another breaks in, but the thinnest metal between them is enough" {
  (x, y) = (each(-3, 3), each(-4, 4))
  expect land("0 0 6", x, y, 4) == :breaks_in
  expect land("0 0 6", x, y, 3.999999) == :needs_drilling
}

test "it's the drill that breaks in, however much wider than the bracket's hole it is" {
  (x, y) = (each(-30, 30), each(-40, 40))
  expect land("0 0 6", x, y, 4, oversize: 90) == :breaks_in
  expect land("0 0 6", x, y, 4, oversize: 89.999999) == :needs_drilling
}

test "the drill's size neither makes nor spoils a match" {
  expect land("0 0 4\n5 0 4", 0, 0, 4, oversize: 3) is :lines_up(_)
  expect land("0 0 7", 0, 0, 4, oversize: 3) == :breaks_in
}

test "a wide hole is found beyond nearer ones, and one inside it breaks in" {
  expect land("0 0 200\n90 90 2\n95 -90 2", 99, 0, 1) == :breaks_in
  expect land("0 0 200\n-90 90 2\n-95 -90 2", -99, 0, 1) == :breaks_in
}

test "a match holds even where the plate's holes overlap" {
  expect land("0 0 4\n1 0 4\n2 0 4", 1, 0, 4) is :lines_up(_)
  expect land(each("0 0 40\n1 0 4", "1 0 4\n0 0 40"), 1, 0, 4) is :lines_up(_)
}

test "an empty plate needs drilling" { expect land("", 0, 0, 4) == :needs_drilling }

test "the largest numbers don't overflow" {
  plate = "{Int.max_value()} {Int.min_value()} 9e12"
  expect land(plate, Int.max_value() - 9_000_000_000_000, Int.min_value(), 9e12) == :breaks_in
  expect land(plate, Int.max_value() - 9_000_000_000_001, Int.min_value(), 9e12) == :needs_drilling
}

test "no neighbor is missed at the edge of its reach" {
  for x in -30..=30 {
    for y in -30..=30 {
      // The radii add up to 2.8, which is 19.6 sevenths.
      expected: Landing = if 25 * (x * x + y * y) <= 98 * 98 { :breaks_in } else { :needs_drilling }
      expect land("0 0 3.6", x, y, 2, denominator: 7) == expected
    }
  }
}
