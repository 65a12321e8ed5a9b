fn hole(x: Int, y: Int, diameter: Diameter) -> Hole { Hole { center: Point { x, y }, diameter } }

test "comments, blank lines, tabs, CR LF and a byte-order mark are allowed" {
  pattern = Pattern.parse("\u{feff}0 0 4\r\n# a comment\n\n  -10\t+20  4.5 # another\n")
  expect pattern.holes == [hole(0, 0, 4), hole(-10, 20, 4.5)]
}

test "a pattern may be empty, and its holes may overlap" {
  expect Pattern.parse("").holes.is_empty()
  expect Pattern.parse("0 0 8\n3 0 4").holes.size == 2
}

test "a line needs exactly three fields" {
  expect Pattern.parse(each("1 2", "1 2 3 4", "1,2,3")) fails InvalidLine {
    number: 1,
    problem: :wrong_fields,
  }
}

test "a center is two whole numbers" {
  expect Pattern.parse(each("1.5 2 3", "1 y 3", "9223372036854775808 0 3")) fails InvalidLine {
    number: 1,
    problem: :bad_coordinate,
  }
}

test "a diameter is above zero, and is never rounded" {
  expect Pattern.parse(
    "1 2 {each("0", "-4", "M4", "4,5", "4.0000001", "1e13")}"
  ) fails InvalidLine { number: 1, problem: :bad_diameter }
}

test "a center is used once, and blank lines count toward a line's number" {
  expect Pattern.parse("1 2 3\n\n1 2 4") fails InvalidLine { number: 3, problem: :repeated_center }
}

test "a comment that ends with CR alone doesn't swallow the holes after it" {
  expect Pattern.parse(
    each("# X Y D\r0 0 4\r9 0 4\r", "0 0 4 # first\r9 0 4\n")
  ) fails InvalidLine { number: 1, problem: :odd_line_break }
  expect Pattern.parse("0 0 4 # first\r\r\n9 0 4 # last\r").holes.size == 2
}

test "a comment that ends with Unicode's line separator doesn't swallow the holes after it" {
  expect Pattern.parse("0 0 4\n50 0 5 # right\u{2028}1 20 6\n") fails InvalidLine {
    number: 2,
    problem: :odd_line_break,
  }

  expect Pattern.parse("0 0 4 # first\u{2028}\n9 0 4").holes.size == 2
}

// Unicode's rules for breaking lines (UAX 14) start a new one after each of these.
table Ending | text: Str {
  lf         | "\n"
  cr_lf      | "\r\n"
  cr         | "\r"
  line_tab   | "\u{b}"
  form_feed  | "\u{c}"
  next_line  | "\u{85}"
  line       | "\u{2028}"
  paragraph  | "\u{2029}"
}

// A line as an editor shows it.
data Row { has_hole: Bool, has_comment: Bool, ending: Ending }

fn expect_read_as_shown(rows: [Row]) {
  var text = "", shown = List<Hole>()
  for at, row in rows {
    if row.has_hole {
      text.add("{at} 0 4")
      shown.push(hole(at, 0, 4))
    }

    if row.has_comment { text.add("# Ø4 – not 9 9 9") }
    text.add(row.ending.text)
  }

  pattern = Pattern.parse(text) catch _ {
    expect rows.any(row => row.ending is not :lf | :cr_lf)
    return
  }

  expect pattern.holes == shown
}

test "a file has just the holes that an editor shows, or is refused for how a line ends" (
  rows: List<Row>,
) {
  expect_read_as_shown(rows)
}

test "a hole after any kind of line break is read, or its file is refused" {
  expect_read_as_shown([
    Row { has_hole: each(false, true), has_comment: each(false, true), ending: each(Ending.all) },
    Row { has_hole: true, has_comment: false, ending: :lf },
  ])
}

test "any holes read back as they were written" (holes: List<Hole>) {
  text = holes.map(hole => "{hole.center.x} {hole.center.y} {hole.diameter}").join("\n")
  if Set.of(holes.map(hole => hole.center)).size == holes.size {
    expect Pattern.parse(text).holes == holes
  } else {
    expect Pattern.parse(text) fails InvalidLine { problem: :repeated_center, .. }
  }
}

test "any text is read or refused without a panic" (text: Text) {
  _ = Pattern.parse(text) catch _ { return }
}

test "shapes may be anywhere among the holes" {
  pattern = Pattern.parse("nodrill circle 1 2 3\n0 0 4\n outline\tcircle 0 -1 9.5 # a disc\n1 0 4")
  expect pattern.holes == [hole(0, 0, 4), hole(1, 0, 4)]
  expect pattern.outline == :circle(Circle { center: Point { x: 0, y: -1 }, diameter: 9.5 })
  expect pattern.no_drill == [:circle(Circle { center: Point { x: 1, y: 2 }, diameter: 3 })]
}

fn expect_refused(shape: Str, problem: Problem) {
  _ = Pattern.parse("0 0 4\n{each("outline", "nodrill")} {shape}") catch e {
    expect e == InvalidLine { number: 2, problem }
    return
  }

  panic("'{shape}' was accepted")
}

test "a shape has to be a known one, with the right numbers" {
  expect_refused(each("", "square 0 0 9", "Circle 0 0 9", "0 0 9"), :unknown_shape)
}

test "a circle takes the same numbers as a hole" {
  (shape, problem) = each(
    ("circle", Problem.circle_fields),
    ("circle 0 0", Problem.circle_fields),
    ("circle 0 0 9 9", Problem.circle_fields),
    ("circle 0.5 0 9", Problem.bad_coordinate),
    ("circle 0 0 0", Problem.bad_diameter),
  )
  expect_refused(shape, problem)
}

test "a file has one outline at most" {
  expect Pattern.parse("outline circle 0 0 9\n\noutline circle 0 0 9") fails InvalidLine {
    number: 3,
    problem: :second_outline,
  }
}

test "a center may be on the outline, but not outside it, wherever the outline is given" {
  expect Pattern.parse("outline circle 0 0 10\n3 -4 1").holes.size == 1
  expect Pattern.parse(
    each("outline circle 0 0 9.999999\n3 -4 1\n9 9 1", "0 0 1\n3 -4 1\noutline circle 0 0 9.999999")
  ) fails InvalidLine { number: 2, problem: :outside_outline }
}

test "a polygon takes three or more pairs of whole numbers, and isn't tangled" {
  (numbers, problem) = each(
    ("", Problem.polygon_fields),
    ("0 0  9 0", Problem.polygon_fields),
    ("0 0  9 0  0 9  5", Problem.polygon_fields),
    ("0 0  9 0  0 9.5", Problem.bad_coordinate),
    ("0 0  9 0  0 9  0 0", Problem.repeated_corner),
    ("0 0  9 9  9 0  0 9", Problem.tangled_sides),
  )
  expect_refused("polygon {numbers}", problem)
}

test "a polygon doesn't take the holes after an odd line break as corners" {
  ending = each("\r", "\u{b}", "\u{c}")
  expect Pattern.parse(
    "nodrill polygon 0 0  50 0  50 50{ending}40 60 30{ending}70 0 40\n"
  ) fails InvalidLine { number: 1, .. }
  expect Pattern.parse("\rnodrill polygon 0 0  50 0  50 50\r\r\n9 9 1").holes.size == 1
}

test "a center may be on a polygon's side or corner, but not in its hollow" {
  outline = "outline polygon 0 0  60 0  60 30  20 30  20 60  0 60\n"
  expect Pattern.parse(outline + "0 0 1\n40 30 1\n20 30 1\n20 45 1\n5 30 1").holes.size == 5
  expect Pattern.parse(outline + each("21 31 1", "61 30 1", "-1 30 1")) fails InvalidLine {
    number: 2,
    problem: :outside_outline,
  }
}
