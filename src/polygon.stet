// A polygon whose sides neither cross nor touch, and what's inside it.
import ./exact { Position }
import ./measures { Point }
import ./pattern { Problem }
import ./rounded_spot { RoundedSpot }
import ./segment { Bounds, Segment }
import ./wall { Drilling, NewHole }

part proofs/polygon

// Each side starts at its corner and ends at the next, and the last ends at the first corner.
pub type Polygon { pub readonly sides: List<Segment>, bounds: Bounds }
  claim is_closed(@sides)
  claim every side in @sides { @bounds.holds(side.from) and @bounds.holds(side.to) }

pub spec fn is_closed(sides: [Segment]) -> Bool {
  sides.size >= 3
    and sides[sides.size - 1].to == sides[0].from
    and every at in 1..sides.size { sides[at - 1].to == sides[at].from }
}

// A ray from inside a polygon crosses an odd number of its sides. For a position that's on a side,
// this may say either.
pub spec fn Polygon.is_around(self, at: Position) -> Bool {
  opaque
  @sides.count(side => side.passes_right_of(at)) % 2 == 1
}

pub spec fn Polygon.is_spared_by(self, drilling: Drilling) -> Bool {
  every side in @sides { side.is_spared_by(drilling) }
}

// Returns true if sides have more in common than the corners that neighbors share.
fn is_tangled(sides: [Segment]) -> Bool {
  for at, side in sides {
    next = sides[(at + 1) % sides.size]
    if side.has(next.to) or next.has(side.from) { return true }

    // The last side is the first one's other neighbor.
    end = if at == 0 { sides.size - 1 } else { sides.size }
    for other in at + 2..end {
      if side.meets(sides[other]) { return true }
    }
  }

  false
}

pub fn Polygon.new(corners: [Point]) -> Polygon {
  claim if succeeds {
    result.sides.size == corners.size
      and every at in 0..corners.size { result.sides[at].from == corners[at] }
  }

  if corners.size < 3 { fail Problem.polygon_fields }
  if Set.of(corners).size < corners.size { fail Problem.repeated_corner }
  sides = List.filled_by(corners.size, at => Segment {
    from: corners[at],
    to: corners[(at + 1) % corners.size],
  })

  if is_tangled(sides) { fail Problem.tangled_sides }
  Polygon { sides, bounds: Bounds.around(corners) }
}

fn Polygon.encloses(self, spot: RoundedSpot) -> Bool {
  claim result == @is_around(spot.position())

  @sides.count(side => side.crosses_ray(spot)) % 2 == 1
}

// Returns true if the point is inside the polygon, or on a side.
pub fn Polygon.covers(self, point: Point) -> Bool {
  @encloses(RoundedSpot.at(point)) or @sides.any(side => side.has(point))
}

// Returns true if the hole and its wall are wholly inside the polygon.
pub fn Polygon.surrounds(self, hole: NewHole) -> Bool {
  claim result == (@is_around(hole.center.position()) and @is_spared_by(hole.drilling()))

  @encloses(hole.center) and @sides.all(side => side.is_clear_of(hole))
}

// Returns true if the hole and its wall are wholly outside the polygon.
pub fn Polygon.is_clear_of(self, hole: NewHole) -> Bool {
  claim result == (not @is_around(hole.center.position()) and @is_spared_by(hole.drilling()))

  proof @far_holes_are_clear(hole, hole.reach)
  if @bounds.is_far_from(hole) { return true }
  not @encloses(hole.center) and @sides.all(side => side.is_clear_of(hole))
}
