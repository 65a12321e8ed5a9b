// A part's holes and shapes, and the text that describes them.
import ./measures { Circle, Diameter, Hole, Length, Point, has_distinct_centers }
import ./polygon { Polygon }
import ./shapes { Shape }

// With no outline, the part is endless.
pub type Pattern {
  pub readonly holes: List<Hole>,
  pub readonly outline: Shape?,
  pub readonly no_drill: List<Shape>,
}
  claim has_distinct_centers(@holes)

pub table Problem | message: Str {
  wrong_fields    | "expected X Y DIAMETER, with spaces between them"
  bad_coordinate  | "a coordinate must be a whole number that fits in 64 bits"
  bad_diameter    | "a diameter must be above 0 and below 9.2e12, with at most 6 decimal places"
  repeated_center | "an earlier line has a hole with the same center"
  odd_line_break  | "a line must end with LF or CR LF, and not with another kind of line break"
  unknown_shape   | "expected a shape, which is circle or polygon"
  circle_fields   | "expected X Y DIAMETER after circle"
  polygon_fields  | "expected an X and a Y for each of three or more corners after polygon"
  repeated_corner | "the polygon has a repeated corner"
  tangled_sides   | "the polygon's sides cross or touch"
  second_outline  | "an earlier line has an outline, and a file can only have one"
  outside_outline | "the hole's center is outside the outline"
}

pub data InvalidLine { number: Int, problem: Problem }

pub spec fn before_comment(line: Str) -> Str { line.cut('#').0 }

spec fn are_point(x: [u8], y: [u8], point: Point) -> Bool {
  parsed_int(x) == point.x and parsed_int(y) == point.y
}

// The last three words, from this one on, are the circle's X, Y and DIAMETER.
spec fn ends_with_circle(content: Str, first: Size, circle: Circle) -> Bool {
  words = content.word_list()
  words.size == first + 3
    and are_point(words[first], words[first + 1], circle.center)
    and any size: Text {
      size.bytes == words[first + 2]
        and Length.read(size) is some(length)
        and length == circle.diameter
    }
}

pub spec fn describes(content: Str, hole: Hole) -> Bool {
  opaque
  ends_with_circle(content, 0, hole)
}

// The words are the keyword, the kind of shape, and all of its numbers in order.
pub spec fn describes_shape(content: Str, keyword: Str, shape: Shape) -> Bool {
  opaque
  words = content.word_list()
  words.size >= 2 and words[0] == keyword.bytes and match shape {
    :circle(circle) => words[1] == "circle".bytes and ends_with_circle(content, 2, circle)
    :polygon(polygon) => words[1] == "polygon".bytes
      and words.size == 2 + 2 * polygon.sides.size
      and every at, side in polygon.sides {
        are_point(words[2 + 2 * at], words[3 + 2 * at], side.from)
      }
  }
}

type Item = hole(Hole) | outline(Shape) | no_drill(Shape)

fn parse_point(x_text: Str, y_text: Str) -> Point {
  claim if succeeds { are_point(x_text.bytes, y_text.bytes, result) }

  x = x_text.to_int() else fail Problem.bad_coordinate
  y = y_text.to_int() else fail Problem.bad_coordinate
  Point { x, y }
}

fn parse_circle(words: [Str], if_miscounted: Problem) -> Circle {
  [x_text, y_text, diameter_text] = words else fail if_miscounted
  center = parse_point(x_text, y_text)
  length = Length.read(diameter_text) else fail Problem.bad_diameter
  diameter = Diameter.of(length) else fail Problem.bad_diameter
  Circle { center, diameter }
}

fn parse_polygon(words: [Str]) -> Polygon {
  claim if succeeds {
    words.size == 2 * result.sides.size and every at, side in result.sides {
      are_point(words[2 * at].bytes, words[2 * at + 1].bytes, side.from)
    }
  }

  if words.size % 2 != 0 { fail Problem.polygon_fields }
  var corners = List<Point>()
  for at in 0..words.size / 2 { corners.push(parse_point(words[2 * at], words[2 * at + 1])) }
  Polygon(corners)
}

fn parse_shape(words: [Str]) -> Shape {
  match words {
    ["circle", ..] => :circle(parse_circle(words[1..], :circle_fields))
    ["polygon", ..] => :polygon(parse_polygon(words[1..]))
    else => fail Problem.unknown_shape
  }
}

fn parse_item(content: Str) -> Item {
  claim if succeeds {
    match result {
      :hole(hole) => describes(content, hole)
      :outline(shape) => describes_shape(content, "outline", shape)
      :no_drill(shape) => describes_shape(content, "nodrill", shape)
    }
  }

  words = content.words().list()
  match words {
    ["outline", ..] => :outline(parse_shape(words[1..]))
    ["nodrill", ..] => :no_drill(parse_shape(words[1..]))
    else => :hole(parse_circle(words, :wrong_fields))
  }
}

// Returns true if the text goes on after a character at which an editor may start a new line.
fn may_hide_a_hole(text: Str) -> Bool {
  var is_on_new_line = false
  for char in text.chars {
    if is_on_new_line and not char.is_space() { return true }
    if char is '\r' | '\u{b}' | '\u{c}' | '\u{85}' | '\u{2028}' | '\u{2029}' {
      is_on_new_line = true
    }
  }

  false
}

// Reads a hole or a shape from each line, such as "10 -20 4.5" or "nodrill circle 50 50 12.5".
// A # starts a comment.
pub fn Pattern.parse(text: Str) -> Pattern {
  // No hole or shape is dropped, and none is made up.
  spec lines = text.trim_prefix("\u{feff}").lines()
  claim if succeeds {
    every line in lines {
      before_comment(line).is_blank()
        or (any hole in result.holes { describes(before_comment(line), hole) })
        or (result.outline is some(edge) and describes_shape(before_comment(line), "outline", edge))
        or any area in result.no_drill { describes_shape(before_comment(line), "nodrill", area) }
    }
  }

  claim if succeeds {
    every hole in result.holes {
      any line in lines { describes(before_comment(line), hole) }
    }
  }

  claim if succeeds and result.outline is some(edge) {
    any line in lines { describes_shape(before_comment(line), "outline", edge) }
  }

  claim if succeeds {
    every area in result.no_drill {
      any line in lines { describes_shape(before_comment(line), "nodrill", area) }
    }
  }

  var holes = List<Hole>(), line_numbers = Map<Point, Int>()
  var outline: Shape? = none, no_drill = List<Shape>()
  for index, line in text.trim_prefix("\u{feff}").lines() {
    invariant every hole in holes { line_numbers.has(hole.center) }

    number = index + 1
    (content, comment) = line.cut('#')
    if comment is some(words) and may_hide_a_hole(words) {
      fail InvalidLine { number, problem: :odd_line_break }
    }

    if content.is_blank() { continue }
    item = parse_item(content) catch problem { fail InvalidLine { number, problem } }

    // A polygon would take the numbers of the holes after it as more corners.
    if item is not :hole(_) and may_hide_a_hole(content.trim()) {
      fail InvalidLine { number, problem: :odd_line_break }
    }

    match take item {
      :hole(hole) => {
        if line_numbers.has(hole.center) { fail InvalidLine { number, problem: :repeated_center } }
        line_numbers[hole.center] = number
        holes.push(hole)
      }
      :outline(shape) => {
        if outline is not none { fail InvalidLine { number, problem: :second_outline } }
        outline = shape
      }
      :no_drill(shape) => no_drill.push(shape)
    }
  }

  if outline is some(shape) {
    for center, number in line_numbers {
      if not shape.covers(center) { fail InvalidLine { number, problem: :outside_outline } }
    }
  }

  Pattern { holes, outline, no_drill }
}
