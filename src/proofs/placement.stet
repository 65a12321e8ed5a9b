part of placement

// Lagrange's identity, for two steps of one length.
proof fn dot_and_cross_make_a_turn(ux: Int, uy: Int, vx: Int, vy: Int) {
  require ux * ux + uy * uy == vx * vx + vy * vy
  claim square(ux * vx + uy * vy) + square(ux * vy - uy * vx) == square(ux * ux + uy * uy)
}

proof fn a_step_has_length(x: Int, y: Int) {
  require x != 0 or y != 0
  claim x * x + y * y > 0
}

// A turn by the angle from the step u to the step v takes the end of u to the end of v.
proof fn the_step_follows(placement: Placement, a: Point, b: Point, p: Point, q: Point) {
  spec ux = if placement.side == :flipped { a.x - b.x } else { b.x - a.x }
  spec uy = b.y - a.y

  require placement.turn.is_at(
    ux * (q.x - p.x) + uy * (q.y - p.y),
    ux * (q.y - p.y) - uy * (q.x - p.x),
  )
  require placement.denominator.value() == ux * ux + uy * uy
  require placement.image(a).is_on(p)

  claim placement.image(b).is_on(q)

  (cos, sin, over) =
    (placement.turn.x.value(), placement.turn.y.value(), placement.denominator.value())
  turn_takes_step(ux, uy, q.x - p.x, q.y - p.y, cos, sin, over)
  prove placement.image(b).x - placement.image(a).x == cos * ux - sin * uy
  prove placement.image(b).y - placement.image(a).y == sin * ux + cos * uy
}

proof fn turn_takes_step(ux: Int, uy: Int, vx: Int, vy: Int, cos: Int, sin: Int, over: Int) {
  require cos == ux * vx + uy * vy, sin == ux * vy - uy * vx, over == ux * ux + uy * uy
  claim cos * ux - sin * uy == vx * over
  claim sin * ux + cos * uy == vy * over
}
