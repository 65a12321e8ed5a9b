part of polygon

// A path crosses a level line an odd number of times just if it ends on the other side of it.
proof fn crossings_of_a_path(sides: [Segment], y: Int) {
  require sides.size >= 1, every at in 1..sides.size { sides[at - 1].to == sides[at].from }
  claim (sides.count(side => side.straddles(y)) % 2 == 1)
    == ((sides[0].from.y <= y) != (sides[sides.size - 1].to.y <= y))

  if sides.size > 1 { crossings_of_a_path(sides[..sides.size - 1], y) }
}

// From the left, a ray crosses every side that its line does. From elsewhere, it crosses none.
proof fn Polygon.far_holes_are_clear(self, hole: NewHole, far: Int) {
  spec at = hole.center.position()

  require hole.diameter.units + 2 * hole.wall.units < 2_000_000 * far

  claim if @bounds.is_beyond(hole.center.x, hole.center.y, far) {
    not @is_around(at) and @is_spared_by(hole.drilling())
  }

  if @bounds.is_beyond(hole.center.x, hole.center.y, far) {
    prove every side in @sides { side.is_spared_by(hole.drilling()) } by {
      side.is_spared_beyond(@bounds, hole, far)
    }

    if @bounds.left - far > hole.center.x {
      prove every side in @sides { side.passes_right_of(at) == side.straddles(hole.center.y) } by {
        side.rounding_settles_the_ray(at, hole.center.x, hole.center.y)
      }

      crossings_of_a_path(@sides, hole.center.y)
    } else {
      prove every side in @sides { not side.passes_right_of(at) } by {
        side.rounding_settles_the_ray(at, hole.center.x, hole.center.y)
      }
    }
  }
}
