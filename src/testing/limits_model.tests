// A slow model of outlines, no-drill areas and walls, in the tests' own fractions. It measures
// every gap, with no shortcuts.
import ./cases { Case, Circle }
import ./geometry { Fraction, Laying, Mark, center, lines_up, whole }

pub type Figure = round(Circle) | corners(List<(Int, Int)>)

// The wall is in millionths.
pub data Limits { outline: Figure?, areas: List<Figure>, wall: Int }

fn length(millionths: Int) -> Fraction { whole(millionths).over(whole(1_000_000)) }

fn radius(millionths: Int) -> Fraction { length(millionths).over(whole(2)) }

fn squared_distance(a: Mark, b: Mark) -> Fraction {
  a.x.minus(b.x).squared().plus(a.y.minus(b.y).squared())
}

fn sides(corners: [(Int, Int)]) -> List<(Mark, Mark)> {
  marks = corners.map(((x, y)) => Mark { x: whole(x), y: whole(y) })
  List.filled_by(marks.size, at => (marks[at], marks[(at + 1) % marks.size]))
}

// Works from the triangle's three sides alone. If an angle at the base is obtuse, that end is the
// nearest point. Otherwise the distance is the height.
fn squared_distance_to_side(at: Mark, a: Mark, b: Mark) -> Fraction {
  (to_a, to_b, base) = (squared_distance(at, a), squared_distance(at, b), squared_distance(a, b))
  if to_b.is_above(to_a.plus(base)) { return to_a }
  if to_a.is_above(to_b.plus(base)) { return to_b }
  to_a.minus(to_a.plus(base).minus(to_b).squared().over(base.times(whole(4))))
}

// Adds up how often the sides wind past above the mark.
fn is_wound_around(at: Mark, corners: [(Int, Int)]) -> Bool {
  var turns = 0
  for (a, b) in sides(corners) {
    if at.x.is_above(a.x) == at.x.is_above(b.x) { continue }
    height = a.y.plus(b.y.minus(a.y).times(at.x.minus(a.x)).over(b.x.minus(a.x)))
    if height.is_above(at.y) {
      turns += if a.x.is_above(b.x) { 1 } else { -1 }
    }
  }

  turns != 0
}

pub fn Figure.covers(self, at: Mark) -> Bool {
  match self {
    :round(circle) =>
      not squared_distance(at, center(circle)).is_above(radius(circle.millionths).squared())
    :corners(corners) => is_wound_around(at, corners)
      or sides(corners).any(((a, b)) => squared_distance_to_side(at, a, b) == whole(0))
  }
}

data Drilled { at: Mark, radius: Fraction, wall: Fraction }

// The gap is the distance less the radii. It has to be above nothing, and not below the wall.
fn Drilled.is_far_enough(self, squared: Fraction, other_radius: Fraction) -> Bool {
  radii = @radius.plus(other_radius)
  squared.is_above(radii.squared()) and not radii.plus(@wall).squared().is_above(squared)
}

fn Drilled.is_off_the_sides(self, corners: [(Int, Int)]) -> Bool {
  sides(corners).all(((a, b)) => @is_far_enough(squared_distance_to_side(@at, a, b), whole(0)))
}

fn Drilled.is_outside(self, figure: Figure) -> Bool {
  match figure {
    :round(circle) =>
      @is_far_enough(squared_distance(@at, center(circle)), radius(circle.millionths))
    :corners(corners) => not is_wound_around(@at, corners) and @is_off_the_sides(corners)
  }
}

fn Drilled.is_inside(self, figure: Figure) -> Bool {
  match figure {
    :round(circle) => {
      squared = squared_distance(@at, center(circle))
      room = radius(circle.millionths).minus(@radius)
      not @wall.is_above(room)
        and room.squared().is_above(squared)
        and not squared.is_above(room.minus(@wall).squared())
    }
    :corners(corners) => is_wound_around(@at, corners) and @is_off_the_sides(corners)
  }
}

pub type Verdict = listed | by_outline | by_area | by_wall

pub fn verdict(laying: Laying, case: Case, limits: Limits) -> Verdict {
  var drilled = List<Drilled>()
  for hole in case.bracket {
    at = laying.lay(hole)
    if case.plate.any(other => lines_up(at, hole.millionths, other, case.tolerance)) { continue }
    drill = hole.millionths + case.oversize
    drilled.push(Drilled { at, radius: radius(drill), wall: length(limits.wall) })
  }

  if limits.outline is some(outline) and drilled.any(hole => not hole.is_inside(outline)) {
    :by_outline
  } else if drilled.any(hole => limits.areas.any(area => not hole.is_outside(area))) {
    :by_area
  } else if drilled.any(hole => case.plate.any(other => not hole.is_outside(:round(other)))) {
    :by_wall
  } else {
    :listed
  }
}
