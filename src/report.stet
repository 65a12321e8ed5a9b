// The text that tells the builder how to lay the bracket, and where to drill.
import ./exact { Spot }
import ./holes { Point }
import ./numbers { fraction, rounded }
import ./placement { Placement }
import ./search { Fit, Job }

fn point_text(point: Point) -> Text { "({point.x}, {point.y})" }

// Gives the exact position, and unless it's in whole numbers, one that can be measured too.
fn spot_text(spot: Spot) -> Text {
  (x, y, over) = (spot.numerator.x, spot.numerator.y, spot.denominator)
  exact = "({fraction(x, over)}, {fraction(y, over)})"
  if exact.has('/') { "{exact}, about ({rounded(x, over)}, {rounded(y, over)})" } else { exact }
}

fn turn_text(placement: Placement) -> Text {
  (cos, sin, over) = (placement.turn.x, placement.turn.y, placement.denominator)
  if cos.is_zero() or sin.is_zero() { return "{placement.degrees().to_fixed(0)} degrees" }
  ratios = "cos {fraction(cos, over)}, sin {fraction(sin, over)}"
  "about {placement.degrees().to_fixed(3)} degrees ({ratios})"
}

pub fn heading(found: Int, shown: Int) -> Text {
  if found == 0 { return "No placements.\n" }
  total = found.with_noun("placement", "placements")
  if shown == found { "{total}.\n" } else { "The best {shown.with_commas()} of {total}.\n" }
}

pub fn entry(number: Int, fit: Fit, job: Job) -> Text {
  bracket = job.bracket.holes
  placement = fit.placement
  side = match placement.side {
    :face_up => "face up"
    :flipped => "flipped"
  }

  var text = "\n{number}. {fit.matches} of {bracket.size} holes line up\n"
  text.add("  {side}, turned {turn_text(placement)}\n")
  text.add("  origin at {spot_text(placement.place(Point { x: 0, y: 0 }))}\n")
  for hole in bracket {
    outcome = match job.landing(placement, hole) {
      :lines_up(partner) => "lines up with {point_text(partner.center)}"
      :needs_drilling => {
        diameter = hole.diameter.text().without_trailing_zeros()
        "drill {diameter} at {spot_text(placement.place(hole.center))}"
      }
      :breaks_in => panic("a fit never breaks into a hole")
    }

    text.add("  {point_text(hole.center)}: {outcome}\n")
  }

  text
}
