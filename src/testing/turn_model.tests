// Compares the search with a slow model of the spec. The model knows nothing about pairs: it tries
// every turn that has a rational cosine and sine, with every shift that puts two holes on holes.
import big { Integer }
import random
import ../fit { Fit }
import ../job { Job }
import ../search { find_fits }
import ./jobs { job_from_text }

// Diameters are in tenths.
data Circle { x: Int, y: Int, tenths: Int }

// Centers are at most this far from (0, 0) along each axis.
type Reach = Int where 3 <= it <= 10

// No squared distance, and so no denominator, is above this.
fn largest_denominator(reach: Reach) -> Int { 8 * reach * reach }

// The cosine and the sine, as fractions over the last number, in lowest terms.
const turns: List<(Int, Int, Int)> = rational_turns()

fn rational_turns() -> List<(Int, Int, Int)> {
  var found = List<(Int, Int, Int)>()
  for over in 1..=largest_denominator(10) {
    for cos in -over..=over {
      sin = (over * over - cos * cos).isqrt()
      if cos * cos + sin * sin == over * over and cos.gcd(sin) == 1 {
        found.push((cos, sin, over))
        if sin != 0 { found.push((cos, -sin, over)) }
      }
    }
  }

  found
}

// The numbers are the cosine, the sine, the shift's x and y, and their denominator. The partners
// are the centers that the bracket's holes line up with.
data Answer { is_flipped: Bool, numbers: List<Int>, partners: List<(Int, Int)?> }

fn model(bracket: [Circle], plate: [Circle], tolerance: Int, reach: Reach) -> Set<Answer> {
  var answers = Set<Answer>()
  for is_flipped in [false, true] {
    for (cos, sin, over) in turns {
      if over > largest_denominator(reach) { break }
      turned = bracket.map(hole => {
        x = if is_flipped { -hole.x } else { hole.x }
        Circle { ..hole, x: cos * x - sin * hole.y, y: sin * x + cos * hole.y }
      })

      var shifts = Map<(Int, Int), Int>()
      for anchor in turned {
        for target in plate {
          shifts.increment((target.x * over - anchor.x, target.y * over - anchor.y))
        }
      }

      for (dx, dy), holes_on_holes in shifts {
        if holes_on_holes < 2 { continue }
        moved = turned.map(hole => Circle { ..hole, x: hole.x + dx, y: hole.y + dy })
        if partners(moved, over, plate, tolerance) is some(found) {
          answers.add(Answer { is_flipped, numbers: [cos, sin, dx, dy, over], partners: found })
        }
      }
    }
  }

  answers
}

// Returns none if the placement isn't to be listed. The moved centers are fractions over `over`.
fn partners(moved: [Circle], over: Int, plate: [Circle], tolerance: Int) -> List<(Int, Int)?>? {
  var found = List<(Int, Int)?>()
  for hole in moved {
    partner = plate.first_where(
      other => (other.x * over, other.y * over) == (hole.x, hole.y)
        and (other.tenths - hole.tenths).abs() <= tolerance
    )
    if partner is none and plate.any(other => {
      squared = (other.x * over - hole.x).pow(2) + (other.y * over - hole.y).pow(2)
      400 * squared <= ((other.tenths + hole.tenths) * over).pow(2)
    }) {
      return none
    }

    found.push(partner.map(other => (other.x, other.y)))
  }

  if found.count(partner => partner is not none) >= 2 { found } else { none }
}

fn small(number: Integer) -> Int { number.to_int() else panic("the test's numbers are small") }

fn answer(fit: Fit, job: Job) -> Answer {
  (turn, shift) = (fit.placement.turn, fit.placement.shift)
  common = small(turn.x).gcd(small(turn.y))
  numbers = [turn.x, turn.y, shift.x, shift.y, fit.placement.denominator].map(n => small(n))
  expect numbers.all(number => number % common == 0)
  landings = job.bracket.holes.map(hole => job.landing(fit.placement, hole))
  expect fit.matches == landings.count(landing => landing is :lines_up(_))
  Answer {
    is_flipped: fit.placement.side == :flipped,
    numbers: numbers.map(number => number / common),
    partners: landings.map(landing => if landing is :lines_up(hole) {
      (hole.center.x, hole.center.y)
    } else {
      none
    }),
  }
}

fn file_text(circles: [Circle]) -> Text {
  circles.map(hole => "{hole.x} {hole.y} {hole.tenths}e-1").join("\n")
}

// The sizes are chosen so that holes often match, miss, touch and overlap.
fn random_circles(edit rng: random.Rng, count: Int, reach: Reach) -> List<Circle> {
  sizes = [2, 2, 2, 2, 2, 4, 4, 10, 18, 30]
  width = 2 * reach + 1
  var cells = List.filled_by(width * width, cell => cell)
  rng.shuffle(edit cells)
  cells[..count].map(cell => Circle {
    x: cell % width - reach,
    y: cell / width - reach,
    tenths: sizes[rng.below(sizes.size)],
  })
}

fn compare_with_model(seed: u64, reach: Reach, most_in_bracket: Int, most_in_plate: Int) {
  var rng = random.new(seed)
  bracket = random_circles(edit rng, 2 + rng.below(most_in_bracket - 1), reach)
  plate = random_circles(edit rng, 2 + rng.below(most_in_plate - 1), reach)
  is_tolerant = rng.below(2) == 0
  job = job_from_text(
    file_text(bracket),
    file_text(plate),
    tolerance: if is_tolerant { 0.2 } else { 0 },
  )
  answers = find_fits(job).map(fit => answer(fit, job))
  expected = model(bracket, plate, if is_tolerant { 2 } else { 0 }, reach)
  expect Set.of(answers) == expected
  expect answers.size == expected.size
  expect answers.map(each => -each.partners.count(partner => partner is not none)).is_sorted()
}

test "the search lists just what the model does, once each and best first" (seed: u64) {
  compare_with_model(seed, reach: 3, most_in_bracket: 5, most_in_plate: 14)
}

test "the search lists just what the model does, for wider patterns with more holes" (
  seed: u64,
  reach: Reach,
) {
  compare_with_model(seed, reach, most_in_bracket: 10, most_in_plate: 30)
}
