import ./measures { Point }

fn strip_of(wide: Int, long: Int) -> List<Hole> {
  List.filled_by(wide * long, at => Hole {
    center: Point { x: at % wide, y: at / wide },
    diameter: 1,
  })
}

test "only a few holes of a strip are looked at, whichever way it's drawn" {
  (wide, long) = each((4, 1000), (1000, 4))
  nearby = HoleMap(strip_of(wide, long)).near(wide / 2, long / 2, 1)
  expect nearby.size == 12
  expect nearby.count(
    hole => (hole.center.x - wide / 2).abs() <= 1 and (hole.center.y - long / 2).abs() <= 1
  ) == 9
}

test "a point that's beside a long strip has no holes near it" {
  expect HoleMap(strip_of(4, 1000)).near(2, each(-2, 1001), 1).is_empty()
}
