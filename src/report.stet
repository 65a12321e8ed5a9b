// The text that tells the builder how to lay the bracket, and where to drill.
import ./exact { Position, Spot }
import ./holes { Diameter, Hole, Point }
import ./numbers { fraction, rounded, says_exactly, says_nearly }
import ./placement { Placement }
import ./plate { is_match }
import ./search { Fit, Job }

spec fn pair_text(x: [u8], y: [u8]) -> [u8] { "(".bytes + x + ", ".bytes + y + ")".bytes }

// The numbers that are printed for a position. The last two are left out unless has_decimals.
spec data Numerals { x: [u8], y: [u8], has_decimals: Bool, about_x: [u8], about_y: [u8] }

spec fn Numerals.text(self) -> [u8] {
  pair_text(@x, @y)
    + if @has_decimals { ", about ".bytes + pair_text(@about_x, @about_y) } else { [] }
}

spec fn says_position(text: [u8], at: Position) -> Bool {
  any numerals: Numerals {
    text == numerals.text()
      and says_exactly(numerals.x, at.x, at.over)
      and says_exactly(numerals.y, at.y, at.over)
      and (not numerals.has_decimals
        or (says_nearly(numerals.about_x, at.x, at.over)
          and says_nearly(numerals.about_y, at.y, at.over)))
  }
}

fn point_text(point: Point) -> Text {
  claim result.bytes == pair_text(signed_decimal(point.x), signed_decimal(point.y))

  "({point.x}, {point.y})"
}

// Gives the exact position, and unless it's in whole numbers, one that can be measured too.
fn spot_text(spot: Spot) -> Text {
  claim says_position(result.bytes, spot.position())

  over = spot.denominator
  (x, y) = (fraction(spot.numerator.x, over), fraction(spot.numerator.y, over))
  spec exact = Numerals { x: x.bytes, y: y.bytes, has_decimals: false, about_x: [], about_y: [] }
  if not x.has('/') and not y.has('/') {
    text = "({x}, {y})"
    prove text.bytes == exact.text()
    return text
  }

  (about_x, about_y) = (rounded(spot.numerator.x, over), rounded(spot.numerator.y, over))
  text = "({x}, {y}), about ({about_x}, {about_y})"
  prove text.bytes
    == Numerals {
      ..exact,
      has_decimals: true,
      about_x: about_x.bytes,
      about_y: about_y.bytes,
    }.text()

  text
}

fn diameter_text(diameter: Diameter) -> Text { diameter.text().without_trailing_zeros() }

// Says what to do about one of the bracket's holes.
fn instruction(job: Job, placement: Placement, hole: Hole) -> Text {
  spec at = placement.image(hole.center)
  claim if job.lines_up(placement, hole) {
    any partner in job.plate.holes {
      is_match(at, hole.diameter, job.tolerance, partner)
        and result.bytes
          == "lines up with ".bytes
            + pair_text(signed_decimal(partner.center.x), signed_decimal(partner.center.y))
    }
  } else {
    job.is_clear(placement, hole) and any position: Text {
      says_position(position.bytes, at)
        and result == "drill {diameter_text(hole.diameter)} at {position}"
    }
  }

  match job.landing(placement, hole) {
    :lines_up(partner) => "lines up with {point_text(partner.center)}"
    :needs_drilling =>
      "drill {diameter_text(hole.diameter)} at {spot_text(placement.place(hole.center))}"
    :breaks_in => panic("a fit never breaks into a hole")
  }
}

fn turn_text(placement: Placement) -> Text {
  (cos, sin, over) = (placement.turn.x, placement.turn.y, placement.denominator)
  if cos.is_zero() or sin.is_zero() { return "{placement.degrees().to_fixed(0)} degrees" }
  ratios = "cos {fraction(cos, over)}, sin {fraction(sin, over)}"
  "about {placement.degrees().to_fixed(3)} degrees ({ratios})"
}

pub fn heading(found: Int, shown: Int) -> Text {
  if found == 0 { return "No placements.\n" }
  total = found.with_noun("placement", "placements")
  if shown == found { "{total}.\n" } else { "The best {shown.with_commas()} of {total}.\n" }
}

pub fn entry(number: Int, fit: Fit, job: Job) -> Text {
  bracket = job.bracket.holes
  placement = fit.placement
  side = match placement.side {
    :face_up => "face up"
    :flipped => "flipped"
  }

  var text = "\n{number}. {fit.matches} of {bracket.size} holes line up\n"
  text.add("  {side}, turned {turn_text(placement)}\n")
  text.add("  origin at {spot_text(placement.place(Point { x: 0, y: 0 }))}\n")
  for hole in bracket {
    text.add("  {point_text(hole.center)}: {instruction(job, placement, hole)}\n")
  }

  text
}
