part of job

// What becomes of a hole doesn't depend on how the placement's fractions are written.
pub proof fn Job.hole_fares_alike(self, one: Placement, other: Placement, hole: Hole) {
  require one.is_same_as(other)
  claim @lines_up(one, hole) == @lines_up(other, hole)
  claim @is_clear(one, hole) == @is_clear(other, hole)

  one.lands_alike(other, hole.center)
  (a, b) = (one.image(hole.center), other.image(hole.center))
  prove every target in @plate.holes() {
    a.is_on(target.center) == b.is_on(target.center)
      and meets(a, @drilled_units(hole), target) == meets(b, @drilled_units(hole), target)
  } by {
    judged_alike(a, b, @drilled_units(hole), target)
  }
}
