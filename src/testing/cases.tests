// Draws a bracket and a plate for the tests. Patterns that are simply random have no distance in
// common unless they're tiny, so these plates are made from turned copies of the bracket.
import decimal
import random

pub data Circle { x: Int, y: Int, millionths: Int }

// The tolerance and the oversize are in millionths too.
pub data Case { bracket: List<Circle>, plate: List<Circle>, tolerance: Int, oversize: Int = 0 }

pub fn length_text(millionths: Int) -> Text { decimal.text(millionths, 6) }

pub fn Case.options(self) -> Text {
  "--tolerance {length_text(@tolerance)} --oversize {length_text(@oversize)}"
}

pub fn file_text(circles: [Circle]) -> Text {
  circles.map(hole => "{hole.x} {hole.y} {length_text(hole.millionths)}\n").join("")
}

// Centers are within about this of each other. Patterns may lie anywhere that 64 bits can reach.
pub table Scale | spread: Int {
  crowded       | 100
  workshop      | 100_000
  vast          | 1_000_000_000_000
  utmost        | 1 << 60
}

data Complex { x: Int, y: Int }

fn Complex.plus(self, other: Complex) -> Complex { Complex { x: @x + other.x, y: @y + other.y } }

fn Complex.times(self, other: Complex) -> Complex {
  Complex { x: @x * other.x - @y * other.y, y: @x * other.y + @y * other.x }
}

fn Complex.maybe_mirrored(self, edit rng: random.Rng) -> Complex {
  if rng.chance(0.5) { Complex { x: @x, y: -@y } } else { self }
}

fn within(edit rng: random.Rng, limit: Int) -> Complex {
  Complex { x: rng.between(-limit, limit), y: rng.between(-limit, limit) }
}

pub fn one_of(edit rng: random.Rng, choices: [Int]) -> Int { choices[rng.below(choices.size)] }

// Most holes have one size. The others are just within a tolerance of it or just outside, or touch
// or just miss one that's a few units away.
fn diameter(edit rng: random.Rng) -> Int {
  if rng.chance(0.6) { return 1_000_000 }
  one_of(edit rng, [1, 750_000, 999_999, 1_250_000, 1_250_001, 2_999_999, 3_000_000, 10_000_000])
}

// Adds a hole unless its center is taken.
fn add(edit circles: List<Circle>, center: Complex, millionths: Int) {
  if circles.any(hole => (hole.x, hole.y) == (center.x, center.y)) { return }
  circles.push(Circle { x: center.x, y: center.y, millionths })
}

// Returns where to put a pattern, which may be near an end of the range of coordinates.
fn corner(edit rng: random.Rng, scale: Scale) -> Complex {
  edge = Int.max_value() - 4 * scale.spread
  Complex { x: one_of(edit rng, [0, 0, edge, -edge]), y: one_of(edit rng, [0, 0, edge, -edge]) }
}

// Both patterns are a few cells of a grid, times two complex numbers. Mirroring either number keeps
// its length, so it turns the pattern, with the centers still whole. If that number is nearly real,
// the turn is so slight that a float can miss it.
pub fn draw_case(seed: u64, scale: Scale) -> Case {
  var rng = random.new(seed)
  short = Complex { x: rng.between(1, 3), y: rng.between(0, 2) }
  longest = scale.spread / 30
  long = Complex {
    x: rng.between(1, longest),
    y: if rng.chance(0.5) { 1 } else { rng.between(0, longest) },
  }

  var cells = List<Circle>()
  for _ in 0..rng.between(3, 12) { add(edit cells, within(edit rng, 3), diameter(edit rng)) }

  var bracket = List<Circle>(), plate = List<Circle>()
  (bracket_corner, plate_corner) = (corner(edit rng, scale), corner(edit rng, scale))
  for cell in cells {
    center = Complex { x: cell.x, y: cell.y }.times(short).times(long).plus(bracket_corner)
    add(edit bracket, nudged(edit rng, center), cell.millionths)
  }

  for _ in 0..rng.between(1, 3) {
    var step = short.maybe_mirrored(edit rng).times(long.maybe_mirrored(edit rng))
    for _ in 0..rng.below(4) { step = step.times(Complex { x: 0, y: 1 }) }
    side = one_of(edit rng, [1, -1])
    start = within(edit rng, scale.spread).plus(plate_corner)
    for cell in rng.sample(cells, rng.between(2, 12)) {
      center = Complex { x: side * cell.x, y: cell.y }.times(step).plus(start)
      millionths = if rng.chance(0.9) { cell.millionths } else { diameter(edit rng) }
      add(edit plate, nudged(edit rng, center), millionths)
    }
  }

  Case { bracket, plate, tolerance: one_of(edit rng, [0, 0, 1, 250_000]) }
}

// Moves some holes a little, so that they land near a hole and not on it.
fn nudged(edit rng: random.Rng, center: Complex) -> Complex {
  if rng.chance(0.15) { center.plus(within(edit rng, 3)) } else { center }
}

// Two far holes line up, and the rest are in a huddle, where the plate has some of them. Gaps in
// the huddle are often none, or just what the oversize takes away, give or take a millionth.
pub fn draw_huddle(seed: u64) -> Case {
  var rng = random.new(seed)
  zoom = one_of(edit rng, [1, 1, 1000, 1 << 36])
  (bracket_corner, plate_corner) = (corner(edit rng, :utmost), corner(edit rng, :utmost))
  from = Complex { x: 3 * zoom, y: 4 * zoom }
  onto = from.maybe_mirrored(edit rng)
  unit = 2_500_000 * zoom

  var cells: List<Complex> = [Complex { x: 40, y: 0 }, Complex { x: 50, y: 30 }]
  for _ in 0..rng.between(2, 5) { cells.push(within(edit rng, 2)) }

  var bracket = List<Circle>(), plate = List<Circle>()
  for at, cell in cells {
    millionths = rng.between(1, 4) * unit + one_of(edit rng, [0, 0, -1, 1])
    add(edit bracket, cell.times(from).plus(bracket_corner), millionths)
    if at < 2 or rng.chance(0.3) {
      add(edit plate, cell.times(onto).plus(plate_corner), millionths)
    }
  }

  rng.shuffle(edit bracket)
  oversize = max(rng.between(0, 3) * unit + one_of(edit rng, [0, -1]), 1)
  Case { bracket, plate, tolerance: 0, oversize }
}

// Every number is at an end of its range, or near zero, so that a sum or a difference may overflow.
pub fn draw_extreme_case(seed: u64) -> Case {
  var rng = random.new(seed)
  bracket = extreme_circles(edit rng, 4)
  plate = extreme_circles(edit rng, 12)
  Case { bracket, plate, tolerance: one_of(edit rng, [0, Int.max_value() - 2, Int.max_value()]) }
}

fn extreme_circles(edit rng: random.Rng, count: Int) -> List<Circle> {
  (least, most) = (Int.min_value(), Int.max_value())
  coordinates = [least, least + 1, 0, 1, most - 1, most]
  var circles = List<Circle>()
  for _ in 0..count {
    center = Complex { x: one_of(edit rng, coordinates), y: one_of(edit rng, coordinates) }
    add(edit circles, center, one_of(edit rng, [1, 1, 1, 2, most]))
  }

  circles
}
