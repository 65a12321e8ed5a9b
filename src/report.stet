// The text that tells the builder how to lay the bracket, and where to drill.
import ./exact { Position, Spot }
import ./fit { Fit }
import ./job { Job }
import ./limits { LeftOut }
import ./measures { Diameter, Hole, Point }
import ./numbers { fraction, rounded, says_exactly, says_nearly }
import ./placement { Placement }
import ./plate { is_match }

part proofs/report

fn point_text(point: Point) -> Text {
  claim result.bytes == pair_text(signed_decimal(point.x), signed_decimal(point.y))

  "({point.x}, {point.y})"
}

// Gives the exact position, and unless it's in whole numbers, one that can be measured too.
fn spot_text(spot: Spot) -> Text {
  claim says_position(result.bytes, spot.position())

  over = spot.denominator
  (x, y) = (fraction(spot.numerator.x, over), fraction(spot.numerator.y, over))
  if not x.has('/') and not y.has('/') {
    spec exact = Numerals { x: x.bytes, y: y.bytes, has_decimals: false, about_x: [], about_y: [] }
    text = "({x}, {y})"

    // This names the numerals that the claim says there are.
    prove text.bytes == exact.text()
    return text
  }

  (about_x, about_y) = (rounded(spot.numerator.x, over), rounded(spot.numerator.y, over))
  text = "({x}, {y}), about ({about_x}, {about_y})"
  prove text.bytes
    == Numerals {
      x: x.bytes,
      y: y.bytes,
      has_decimals: true,
      about_x: about_x.bytes,
      about_y: about_y.bytes,
    }.text()

  text
}

fn diameter_text(diameter: Diameter) -> Text { diameter.text().without_trailing_zeros() }

// Says what to do about one of the bracket's holes.
fn instruction(job: Job, placement: Placement, hole: Hole) -> Text {
  spec at = placement.image(hole.center)
  proved require job.bracket.holes.has(hole)
  claim if job.lines_up(placement, hole) {
    any partner in job.plate.holes() {
      is_match(at, hole.diameter, job.tolerance, partner)
        and result.bytes
          == "lines up with ".bytes
            + pair_text(signed_decimal(partner.center.x), signed_decimal(partner.center.y))
    }
  } else {
    job.is_clear(placement, hole) and any position: Text {
      says_position(position.bytes, at)
        and result == "drill {diameter_text(job.drill_size(hole))} at {position}"
    }
  }

  match job.landing(placement, hole) {
    :lines_up(partner) => "lines up with {point_text(partner.center)}"
    :needs_drilling =>
      "drill {diameter_text(job.drill_size(hole))} at {spot_text(placement.place(hole.center))}"
    :breaks_in => panic("a fit never breaks into a hole")
  }
}

fn turn_text(placement: Placement) -> Text {
  claim says_turn(
    result.bytes,
    placement.turn.x.value(),
    placement.turn.y.value(),
    placement.denominator.value(),
  )

  (cos, sin, over) = (placement.turn.x, placement.turn.y, placement.denominator)
  proof placement.right_angles_are_whole()
  if sin.is_zero() {
    return if cos.negative { "180 degrees" } else { "0 degrees" }
  }

  if cos.is_zero() {
    return if sin.negative { "270 degrees" } else { "90 degrees" }
  }

  degrees = placement.degrees().to_fixed(3)
  (cos_text, sin_text) = (fraction(cos, over), fraction(sin, over))
  text = "about {degrees} degrees (cos {cos_text}, sin {sin_text})"
  prove text.bytes
    == TurnNumerals { degrees: degrees.bytes, cos: cos_text.bytes, sin: sin_text.bytes }.text()
  text
}

// Says how to lay the bracket.
fn directions(placement: Placement) -> Text {
  spec turn = placement.turn
  spec shift = placement.shift
  spec over = placement.denominator.value()
  claim any angle: Text {
    any origin: Text {
      says_turn(angle.bytes, turn.x.value(), turn.y.value(), over)
        and says_position(origin.bytes, Position { x: shift.x.value(), y: shift.y.value(), over })
        and result
          == "  {if placement.side == :flipped { "flipped" } else { "face up" }}, turned {angle}\n  origin at {origin}\n"
    }
  }

  side = match placement.side {
    :face_up => "face up"
    :flipped => "flipped"
  }

  origin = placement.place(Point { x: 0, y: 0 })
  "  {side}, turned {turn_text(placement)}\n  origin at {spot_text(origin)}\n"
}

pub fn heading(found: Int, shown: Int) -> Text {
  if found == 0 { return "No placements.\n" }
  total = found.with_noun("placement", "placements")
  if shown == found { "{total}.\n" } else { "The best {shown.with_commas()} of {total}.\n" }
}

// Says why placements were left out, or nothing if none was.
pub fn left_out_line(counts: LeftOut) -> Text {
  claim result.bytes
    == if counts.outline + counts.no_drill + counts.wall_to_hole == 0 {
      []
    } else {
      "Left out: ".bytes
        + decimal_with_commas(counts.outline)
        + " by the outline, ".bytes
        + decimal_with_commas(counts.no_drill)
        + " by no-drill areas, ".bytes
        + decimal_with_commas(counts.wall_to_hole)
        + " by walls to holes.\n".bytes
    }

  if counts == LeftOut {} { return "" }
  "Left out: {counts.outline.with_commas()} by the outline, "
    + "{counts.no_drill.with_commas()} by no-drill areas, "
    + "{counts.wall_to_hole.with_commas()} by walls to holes.\n"
}

pub fn entry(number: Int, fit: Fit, job: Job) -> Text {
  bracket = job.bracket.holes
  var text = "\n{number}. {fit.matches} of {bracket.size} holes line up\n"
  text.add(directions(fit.placement))
  for hole in bracket {
    text.add("  {point_text(hole.center)}: {instruction(job, fit.placement, hole)}\n")
  }

  text
}
