// A slow model of the spec, for coordinates that are too large to try every turn. It lays each
// pair of the bracket's holes on each pair of the plate's, with no index, and keeps a set.
import big { Integer }
import ./cases { Case, Circle }
import ./geometry { Laying, Mark, center, is_apart_from, lines_up, whole }

// Returns the laying that takes a to p and b to q, which are the same distance apart.
fn joining(is_flipped: Bool, a: Circle, b: Circle, p: Circle, q: Circle) -> Laying {
  zero = Mark { x: whole(0), y: whole(0) }
  unturned = Laying { is_flipped, cos: whole(1), sin: whole(0), origin: zero }
  from = step(unturned.lay(a), unturned.lay(b))
  onto = step(center(p), center(q))

  // The turn is one step divided by the other, as complex numbers.
  length_squared = from.x.squared().plus(from.y.squared())
  cos = onto.x.times(from.x).plus(onto.y.times(from.y)).over(length_squared)
  sin = onto.y.times(from.x).minus(onto.x.times(from.y)).over(length_squared)
  turned = Laying { ..unturned, cos, sin }
  Laying { ..turned, origin: step(turned.lay(a), center(p)) }
}

fn step(from: Mark, to: Mark) -> Mark { Mark { x: to.x.minus(from.x), y: to.y.minus(from.y) } }

fn is_listed(laying: Laying, case: Case) -> Bool {
  var drilled = List<Circle>()
  for hole in case.bracket {
    at = laying.lay(hole)
    if case.plate.any(other => lines_up(at, hole.millionths, other, case.tolerance)) { continue }
    if not case.plate.all(other => is_apart_from(at, hole.millionths + case.oversize, other)) {
      return false
    }

    if drilled.any(other => would_merge(laying, hole, other, case.oversize)) { return false }
    drilled.push(hole)
  }

  case.bracket.size - drilled.size >= 2
}

// The holes are apart in the bracket, but touch or overlap where they're drilled on the plate.
fn would_merge(laying: Laying, a: Circle, b: Circle, oversize: Int) -> Bool {
  drilled_b = Circle { x: 0, y: 0, millionths: b.millionths + oversize }
  is_apart_from(center(a), a.millionths, b)
    and not is_apart_from(step(laying.lay(b), laying.lay(a)), a.millionths + oversize, drilled_b)
}

fn squared_length(a: Circle, b: Circle) -> Integer {
  (across, up) = (Integer.from_int(a.x).sub_int(b.x), Integer.from_int(a.y).sub_int(b.y))
  across.pow(2).add(up.pow(2))
}

pub fn layings(case: Case) -> Set<Laying> {
  var tried = Set<Laying>()
  for at, b in case.bracket {
    for a in case.bracket[..at] {
      length = squared_length(a, b)
      for p in case.plate {
        for q in case.plate.filter(q => squared_length(p, q) == length) {
          for is_flipped in [false, true] { tried.add(joining(is_flipped, a, b, p, q)) }
        }
      }
    }
  }

  tried.retain(laying => is_listed(laying, case))
  tried
}
