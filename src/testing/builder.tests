// Does what a builder would: reads the printed text, lays the bracket as README.md says to, and
// looks at each hole. It knows only the two files and the text.
import big { Integer }
import ./cases { Case, Circle, length_text }
import ./geometry { Fraction, Laying, Mark, center, is_apart_from, lines_up, ratio, whole }

fn after(text: Str, prefix: Str) -> Text {
  text.strip_prefix(prefix) else panic("expected '{prefix}' to start '{text}'")
}

fn around(text: Str, separator: Str) -> (Text, Text) {
  (left, some(right)) = text.cut_text(separator) else panic("expected '{separator}' in '{text}'")
  (left, right)
}

// Splits "(x, y)".
fn read_pair(text: Str) -> (Text, Text) {
  (inside, rest) = around(after(text, "("), ")")
  expect rest == ""
  around(inside, ", ")
}

fn read_integer(text: Str) -> Integer {
  Integer.parse_decimal(text) else panic("'{text}' isn't a whole number")
}

// Reads "3" or "-12/5", which has to be in lowest terms.
pub fn read_fraction(text: Str) -> Fraction {
  (top, bottom) = text.cut('/')
  value = ratio(read_integer(top), read_integer(bottom else "1"))
  expect text == if is_whole(value) { "{value.top}" } else { "{value.top}/{value.bottom}" }
  value
}

fn is_whole(value: Fraction) -> Bool { value.bottom.to_int() == 1 }

// Expects a decimal with three places, such as "-2.400", that's the nearest to the exact value.
pub fn expect_nearest(text: Str, exact: Fraction) {
  (units, places) = around(text, ".")
  expect places.size == 3 and units.trim_prefix("-") == "{read_integer(units).abs()}"
  expect text != "-0.000"
  error = ratio(read_integer(units + places), Integer.from_int(1000)).minus(exact)
  expect not error.squared().is_above(whole(1).over(whole(2000)).squared())
}

// Reads a position on the plate, which has decimals just when it isn't in whole numbers.
fn read_mark(text: Str) -> Mark {
  (exact, decimals) = text.cut_text(", about ")
  (x, y) = read_pair(exact)
  mark = Mark { x: read_fraction(x), y: read_fraction(y) }
  expect (decimals is none) == (is_whole(mark.x) and is_whole(mark.y))
  if decimals is some(pair) {
    (about_x, about_y) = read_pair(pair)
    expect_nearest(about_x, mark.x)
    expect_nearest(about_y, mark.y)
  }

  mark
}

fn float(value: Fraction) -> F64 {
  value.top.divide_to_float(value.bottom) else panic("too large")
}

// Returns the cosine and the sine.
fn read_turn(text: Str) -> (Fraction, Fraction) {
  match text {
    "0 degrees" => return (whole(1), whole(0))
    "90 degrees" => return (whole(0), whole(1))
    "180 degrees" => return (whole(-1), whole(0))
    "270 degrees" => return (whole(0), whole(-1))
    else => {}
  }

  (degrees_text, ratios) = around(after(text, "about "), " degrees ")
  (cos_text, sin_text) = read_pair(ratios)
  (cos, sin) = (read_fraction(after(cos_text, "cos ")), read_fraction(after(sin_text, "sin ")))
  expect cos.squared().plus(sin.squared()) == whole(1)
  expect not is_whole(cos)

  // A protractor's mark has to be within half a thousandth of a degree, give or take the floats.
  degrees = degrees_text.to_float() else panic("'{degrees_text}' isn't a number")
  expect degrees_text == degrees.abs().to_fixed(3)
  expect if sin.top.negative { 180.0 <= degrees <= 360.0 } else { 0.0 <= degrees <= 180.0 }
  radians = degrees.to_radians()
  error = (radians.cos() - float(cos)).hypot(radians.sin() - float(sin))
  expect error.to_degrees() <= 0.000_500_001
  (cos, sin)
}

// Does what a hole's line says, and returns true if the hole needed no drilling.
fn follow_line(line: Str, hole: Circle, laying: Laying, case: Case) -> Bool {
  at = laying.lay(hole)
  instruction = after(line, "  ({hole.x}, {hole.y}): ")
  if instruction.strip_prefix("lines up with ") is some(partner) {
    expect read_mark(partner) == at
    expect case.plate.any(other => lines_up(at, hole.millionths, other, case.tolerance))
    return true
  }

  (size, position) = around(after(instruction, "drill "), " at ")
  drill = hole.millionths + case.oversize
  expect size == length_text(drill).trim_end_chars("0").trim_suffix(".")
  expect read_mark(position) == at
  expect case.plate.all(other => is_apart_from(at, drill, other))
  false
}

// The partners are the centers on the plate that the bracket's holes line up with, in its order.
pub data Entry { laying: Laying, partners: List<Mark> }

fn follow_entry(number: Int, text: Str, case: Case) -> Entry {
  lines = text.lines()
  expect lines.size == 3 + case.bracket.size
  (side, turn) = around(after(lines[1], "  "), ", turned ")
  expect side == "face up" or side == "flipped"
  (cos, sin) = read_turn(turn)
  origin = read_mark(after(lines[2], "  origin at "))
  laying = Laying { is_flipped: side == "flipped", cos, sin, origin }

  var partners = List<Mark>()
  for at, hole in case.bracket {
    if follow_line(lines[3 + at], hole, laying, case) { partners.push(laying.lay(hole)) }
  }

  expect partners.size >= 2
  expect lines[0] == "{number}. {partners.size} of {case.bracket.size} holes line up"
  Entry { laying, partners }
}

// Returns 0 for an angle from 0 up to 90 degrees, 1 for the next 90, and so on.
fn quadrant(laying: Laying) -> Int {
  match (laying.cos.top.sign(), laying.sin.top.sign()) {
    (1, 0 | 1) => 0
    (-1 | 0, 1) => 1
    (-1, -1 | 0) => 2
    else => 3
  }
}

fn coordinate(value: Fraction) -> Int { value.top.to_int() else panic("a center fits in 64 bits") }

fn first_two_partners(entry: Entry) -> List<(Int, Int)> {
  entry.partners[..2].map(mark => (coordinate(mark.x), coordinate(mark.y)))
}

fn may_follow(entry: Entry, previous: Entry) -> Bool {
  (now, before) = (entry.laying, previous.laying)
  group = (-entry.partners.size, now.is_flipped, quadrant(now))
  previous_group = (-previous.partners.size, before.is_flipped, quadrant(before))
  if group != previous_group { return previous_group < group }

  if now.cos == before.cos and now.sin == before.sin {
    return first_two_partners(previous) <= first_two_partners(entry)
  }

  // The sine of the difference between the angles mustn't be negative.
  not now.cos.times(before.sin).is_above(now.sin.times(before.cos))
}

// Tries every placement in a whole list, and returns them.
pub fn follow_all(printed: Str, case: Case) -> List<Entry> {
  if printed == "No placements.\n" { return [] }

  parts = printed.split_text("\n\n").list()
  var entries = List<Entry>()
  for number in 1..parts.size { entries.push(follow_entry(number, parts[number], case)) }

  expect parts[0]
    == "{entries.size.with_commas()} placement{if entries.size == 1 { "" } else { "s" }}."
  expect Set.of(entries.map(entry => entry.laying)).size == entries.size
  for at in 1..entries.size { expect may_follow(entries[at], entries[at - 1]) }
  entries
}
