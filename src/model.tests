// Compares the search with a slow model of the spec. The model knows nothing about pairs: it tries
// every turn that has a rational cosine and sine, with every shift that puts a hole on a hole.
import big { Integer }
import random
import ./holes { Pattern }
import ./plate { Plate }
import ./search { Fit, Job }

// Diameters are in tenths.
data Circle { x: Int, y: Int, tenths: Int }

// Centers are from -3 to 3, so no squared distance, and so no denominator, is above 72.
const largest_denominator = 72

// The cosine and the sine, as fractions over the last number, in lowest terms.
const turns: List<(Int, Int, Int)> = rational_turns()

fn rational_turns() -> List<(Int, Int, Int)> {
  var found = List<(Int, Int, Int)>()
  for over in 1..=largest_denominator {
    for cos in -over..=over {
      for sin in -over..=over {
        if cos * cos + sin * sin == over * over and cos.gcd(sin) == 1 {
          found.push((cos, sin, over))
        }
      }
    }
  }

  found
}

// The numbers are the cosine, the sine, the shift's x and y, and their denominator. The partners
// are the centers that the bracket's holes line up with.
data Answer { is_flipped: Bool, numbers: List<Int>, partners: List<(Int, Int)?> }

fn model(bracket: [Circle], plate: [Circle], tolerance: Int) -> Set<Answer> {
  var answers = Set<Answer>()
  for is_flipped in [false, true] {
    for (cos, sin, over) in turns {
      turned = bracket.map(hole => {
        x = if is_flipped { -hole.x } else { hole.x }
        Circle { ..hole, x: cos * x - sin * hole.y, y: sin * x + cos * hole.y }
      })

      for anchor in turned {
        for target in plate {
          (dx, dy) = (target.x * over - anchor.x, target.y * over - anchor.y)
          moved = turned.map(hole => Circle { ..hole, x: hole.x + dx, y: hole.y + dy })
          if partners(moved, over, plate, tolerance) is some(found) {
            answers.add(Answer { is_flipped, numbers: [cos, sin, dx, dy, over], partners: found })
          }
        }
      }
    }
  }

  answers
}

// Returns none if the placement isn't to be listed. The moved centers are fractions over `over`.
fn partners(moved: [Circle], over: Int, plate: [Circle], tolerance: Int) -> List<(Int, Int)?>? {
  var found = List<(Int, Int)?>()
  for hole in moved {
    partner = plate.first_where(
      other => (other.x * over, other.y * over) == (hole.x, hole.y)
        and (other.tenths - hole.tenths).abs() <= tolerance
    )
    if partner is none and plate.any(other => {
      squared = (other.x * over - hole.x).pow(2) + (other.y * over - hole.y).pow(2)
      400 * squared <= ((other.tenths + hole.tenths) * over).pow(2)
    }) {
      return none
    }

    found.push(partner.map(other => (other.x, other.y)))
  }

  if found.count(partner => partner is not none) >= 2 { found } else { none }
}

fn small(number: Integer) -> Int { number.to_int() else panic("the test's numbers are small") }

fn answer(fit: Fit, job: Job) -> Answer {
  (turn, shift) = (fit.placement.turn, fit.placement.shift)
  common = small(turn.x).gcd(small(turn.y))
  numbers = [turn.x, turn.y, shift.x, shift.y, fit.placement.denominator].map(n => small(n))
  expect numbers.all(number => number % common == 0)
  landings = job.bracket.holes.map(hole => job.landing(fit.placement, hole))
  expect fit.matches == landings.count(landing => landing is :lines_up(_))
  Answer {
    is_flipped: fit.placement.side == :flipped,
    numbers: numbers.map(number => number / common),
    partners: landings.map(landing => if landing is :lines_up(hole) {
      (hole.center.x, hole.center.y)
    } else {
      none
    }),
  }
}

fn pattern(circles: [Circle]) -> Pattern {
  Pattern.parse(circles.map(hole => "{hole.x} {hole.y} {hole.tenths}e-1").join("\n"))
}

// The sizes are chosen so that holes often match, miss, touch and overlap.
fn random_circles(edit rng: random.Rng, count: Int) -> List<Circle> {
  sizes = [2, 2, 2, 2, 2, 4, 4, 10, 18, 30]
  var cells = List.filled_by(49, cell => cell)
  rng.shuffle(edit cells)
  cells[..count].map(cell => Circle {
    x: cell % 7 - 3,
    y: cell / 7 - 3,
    tenths: sizes[rng.below(sizes.size)],
  })
}

test "the search lists just what the model does, once each and best first" (seed: u64) {
  var rng = random.new(seed)
  bracket = random_circles(edit rng, 2 + rng.below(4))
  plate = random_circles(edit rng, 2 + rng.below(13))
  is_tolerant = rng.below(2) == 0
  job = Job {
    bracket: pattern(bracket),
    plate: Plate.new(pattern(plate)),
    tolerance: if is_tolerant { 0.2 } else { 0 },
  }

  answers = job.fits().map(fit => answer(fit, job))
  expected = model(bracket, plate, if is_tolerant { 2 } else { 0 })
  expect Set.of(answers) == expected
  expect answers.size == expected.size
  expect answers.map(each => -each.partners.count(partner => partner is not none)).is_sorted()
}
