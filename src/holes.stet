// A pattern of holes, and the text that describes one.

pub data Point { x: Int, y: Int }

// Six places are enough to write a 64th of an inch exactly.
pub type Length = Decimal(6)
pub type Diameter = Length where it > 0

// Dividing a diameter's millionths by this gives its radius.
pub const units_per_radius = 2_000_000

pub data Hole { center: Point, diameter: Diameter }

pub type Pattern { pub readonly holes: List<Hole> }
  claim has_distinct_centers(@holes)

pub spec fn has_distinct_centers(holes: [Hole]) -> Bool {
  every i in 0..holes.size {
    every j in 0..i { holes[i].center != holes[j].center }
  }
}

pub table Problem | message: Str {
  wrong_fields    | "expected X Y DIAMETER, with spaces between them"
  bad_coordinate  | "a coordinate must be a whole number that fits in 64 bits"
  bad_diameter    | "a diameter must be above 0 and below 9.2e12, with at most 6 decimal places"
  repeated_center | "an earlier line has a hole with the same center"
  odd_line_break  | "a line must end with LF or CR LF, and not with another kind of line break"
}

pub data InvalidLine { number: Int, problem: Problem }

pub spec fn before_comment(line: Str) -> Str { line.cut('#').0 }

// The three words are the hole's X, Y and DIAMETER.
pub spec fn describes(content: Str, hole: Hole) -> Bool {
  words = content.word_list()
  words.size == 3
    and parsed_int(words[0]) == hole.center.x
    and parsed_int(words[1]) == hole.center.y
    and any size: Text {
      size.bytes == words[2] and Length.read(size) is some(length) and length == hole.diameter
    }
}

fn parse_hole(line: Str) -> Hole {
  claim if succeeds { describes(line, result) }

  words = line.words().list()
  [x_text, y_text, diameter_text] = words else fail Problem.wrong_fields
  x = x_text.to_int() else fail Problem.bad_coordinate
  y = y_text.to_int() else fail Problem.bad_coordinate
  length = Length.read(diameter_text) else fail Problem.bad_diameter
  diameter = Diameter.of(length) else fail Problem.bad_diameter
  Hole { center: Point { x, y }, diameter }
}

// Returns true if the comment goes on after a character at which an editor may start a new line.
fn may_hide_a_hole(comment: Str) -> Bool {
  var is_on_new_line = false
  for char in comment.chars {
    if is_on_new_line and not char.is_space() { return true }
    if char is '\r' | '\u{b}' | '\u{c}' | '\u{85}' | '\u{2028}' | '\u{2029}' {
      is_on_new_line = true
    }
  }

  false
}

// Reads a hole from each line, such as "10 -20 4.5". A # starts a comment.
pub fn Pattern.parse(text: Str) -> Pattern {
  // No hole is dropped, and none is made up.
  spec lines = text.trim_prefix("\u{feff}").lines()
  claim if succeeds {
    every line in lines {
      before_comment(line).is_blank()
        or any hole in result.holes { describes(before_comment(line), hole) }
    }
  }

  claim if succeeds {
    every hole in result.holes {
      any line in lines { describes(before_comment(line), hole) }
    }
  }

  var holes = List<Hole>(), centers = Set<Point>()
  for index, line in text.trim_prefix("\u{feff}").lines() {
    invariant every hole in holes { centers.has(hole.center) }

    number = index + 1
    (content, comment) = line.cut('#')
    if comment is some(words) and may_hide_a_hole(words) {
      fail InvalidLine { number, problem: :odd_line_break }
    }

    if content.is_blank() { continue }
    hole = parse_hole(content) catch problem { fail InvalidLine { number, problem } }
    if centers.has(hole.center) { fail InvalidLine { number, problem: :repeated_center } }
    centers.add(hole.center)
    holes.push(hole)
  }

  Pattern { holes }
}
