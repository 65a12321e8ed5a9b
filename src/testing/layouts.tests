// Draws a plate with shapes and a wall. The numbers start small and round, so that gaps often equal
// the wall, and are then scaled up and moved, as far as the ends of 64 bits.
import random
import ./cases { Case, Circle, file_text, length_text, one_of }
import ./geometry { center }
import ./limits_model { Figure, Limits }

pub data Layout { case: Case, limits: Limits }

pub table Zoom | factor: Int | length_factor: Int {
  life_size    | 1           | 1
  large        | 1000        | 1000
  vast         | 1 << 36     | 1 << 36
  utmost       | 1 << 56     | 1 << 36
}

// The directions go once around, and each is less than a quarter turn from the last.
const directions: List<(Int, Int)> = [
  (5, 0),
  (4, 3),
  (3, 4),
  (0, 5),
  (-3, 4),
  (-5, 0),
  (-4, -3),
  (0, -5),
  (3, -4),
  (5, -1),
]

// Where the layout's small numbers are put.
data Frame { zoom: Zoom, x: Int, y: Int }

fn Frame.point(self, x: Int, y: Int) -> (Int, Int) {
  (@x + x * @zoom.factor, @y + y * @zoom.factor)
}

fn Frame.circle(self, x: Int, y: Int, diameter: Int) -> Circle {
  (big_x, big_y) = @point(x, y)
  Circle { x: big_x, y: big_y, millionths: diameter * 1_000_000 * @zoom.length_factor }
}

// Returns a circle, a rectangle or a star. Its radius is up to five times the size.
fn draw_figure(edit rng: random.Rng, frame: Frame, x: Int, y: Int, size: Int) -> Figure {
  kind = rng.below(4)
  if kind == 0 {
    return :round(frame.circle(x, y, rng.between(5 * size, 10 * size)))
  }

  var corners = List<(Int, Int)>()
  if kind == 1 {
    (wide, high) = (rng.between(size, 5 * size), rng.between(size, 5 * size))
    for (across, up) in [(1, 0), (1, 1), (-1, 1), (-1, -1), (1, -1)] {
      corners.push(frame.point(x + across * wide, y + up * high))
    }
  } else {
    for (across, up) in directions {
      length = rng.between(1, size)
      corners.push(frame.point(x + across * length, y + up * length))
    }
  }

  :corners(if rng.chance(0.5) { corners.reversed() } else { corners })
}

pub fn draw_layout(seed: u64, zoom: Zoom) -> Layout {
  var rng = random.new(seed)
  edge = Int.max_value() - 40 * zoom.factor
  frame = Frame {
    zoom,
    x: one_of(edit rng, [0, edge, -edge]),
    y: one_of(edit rng, [0, edge, -edge]),
  }

  outline: Figure? = if rng.chance(0.7) { draw_figure(edit rng, frame, 0, 0, 5) } else { none }
  var areas = List<Figure>()
  for _ in 0..rng.below(4) {
    (x, y, size) = (rng.between(-15, 15), rng.between(-15, 15), rng.between(1, 2))
    areas.push(draw_figure(edit rng, frame, x, y, size))
  }

  // A step such as (3, 4) has to be turned to fit this grid, so holes land between whole numbers.
  grid = List.filled_by(25, cell => frame.circle(cell % 5 * 5 - 10, cell / 5 * 5 - 10, 1))
  plate = rng.sample(grid, 12)
    .filter(hole => outline is not some(edge_shape) or edge_shape.covers(center(hole)))
  (far_x, far_y) = [(10, 0), (3, 4), (6, 8), (10, 5)][rng.below(4)]
  var bracket: List<Circle> = [frame.circle(0, 0, 1), frame.circle(far_x, far_y, 1)]
  for row in 0..rng.between(1, 3) {
    bracket.push(frame.circle(rng.between(-6, 9), -2 - 3 * row, rng.between(1, 2)))
  }

  wall = one_of(edit rng, [0, 0, 500_000, 1_000_000, 1_500_000]) * zoom.length_factor
  Layout {
    case: Case { bracket, plate, tolerance: 0 },
    limits: Limits { outline, areas, wall: wall + one_of(edit rng, [0, 0, 1]) },
  }
}

fn figure_text(figure: Figure) -> Text {
  match figure {
    :round(circle) => "circle {file_text([circle])}"
    :corners(corners) => "polygon {corners.map(((x, y)) => "{x} {y}").join("  ")}\n"
  }
}

pub fn Layout.plate_text(self) -> Text {
  var text = @limits.areas.map(area => "nodrill {figure_text(area)}").join("")
  text.add(file_text(@case.plate))
  if @limits.outline is some(outline) { text.add("outline {figure_text(outline)}") }
  text
}

pub fn Layout.options(self) -> Text { "{@case.options()} --wall {length_text(@limits.wall)}" }
