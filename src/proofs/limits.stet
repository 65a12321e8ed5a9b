part of limits

// With no wall, keeping clear of the plate's holes is the search's own rule.
proof fn no_wall_needs_no_check(job: Job, placement: Placement) {
  require is_usable(job, placement)
  claim if job.wall == 0 { keeps_walls_to_holes(job, placement) }

  prove every hole in job.bracket.holes {
    if job.wall == 0 and job.is_clear(placement, hole) {
      every other in job.plate.holes() { drilling(job, placement, hole).is_outside(other) }
    }
  }
}

// Why a placement that's within the limits is still listed once: the search may write its fractions
// another way, but the limits don't depend on that.

proof fn shape_judges_alike(shape: Shape, one: Drilling, other: Drilling) {
  require one.is_same_as(other)
  claim shape.has_inside(one) == shape.has_inside(other)
  claim shape.has_outside(one) == shape.has_outside(other)

  match shape {
    :circle(circle) => one.fares_alike(other, circle)
    :polygon(polygon) => {
      prove every side in polygon.sides {
        side.is_spared_by(one) == side.is_spared_by(other)
          and side.passes_right_of(one.at) == side.passes_right_of(other.at)
      } by {
        side.judges_alike(one, other)
      }
    }
  }
}

proof fn limits_judge_alike(job: Job, one: Placement, other: Placement) {
  require one.is_same_as(other)
  claim stays_on_plate(job, one) == stays_on_plate(job, other)
  claim avoids_areas(job, one) == avoids_areas(job, other)
  claim keeps_walls_to_holes(job, one) == keeps_walls_to_holes(job, other)

  prove every hole in job.bracket.holes {
    (a, b) = (drilling(job, one, hole), drilling(job, other, hole))
    job.lines_up(one, hole) == job.lines_up(other, hole)
      and (if job.plate.outline is some(outline) { outline.has_inside(a) == outline.has_inside(b) })
      and (every area in job.plate.no_drill { area.has_outside(a) == area.has_outside(b) })
      and every old_hole in job.plate.holes() { a.is_outside(old_hole) == b.is_outside(old_hole) }
  } by {
    job.hole_fares_alike(one, other, hole)
    one.lands_alike(other, hole.center)
    plate_judges_alike(job, drilling(job, one, hole), drilling(job, other, hole))
  }
}

proof fn plate_judges_alike(job: Job, a: Drilling, b: Drilling) {
  require a.is_same_as(b)
  claim if job.plate.outline is some(outline) { outline.has_inside(a) == outline.has_inside(b) }
  claim every area in job.plate.no_drill { area.has_outside(a) == area.has_outside(b) } by {
    shape_judges_alike(area, a, b)
  }

  claim every hole in job.plate.holes() { a.is_outside(hole) == b.is_outside(hole) } by {
    a.fares_alike(b, hole)
  }

  if job.plate.outline is some(outline) { shape_judges_alike(outline, a, b) }
}

proof fn kept_or_left_out_together(job: Job, fits: [Fit], wanted: Placement) {
  claim times_listed(fits.filter(fit => is_within_limits(job, fit.placement)), wanted)
    == if is_within_limits(job, wanted) { times_listed(fits, wanted) } else { 0 }

  if fits.last() is some(last) {
    kept_or_left_out_together(job, fits[..fits.size - 1], wanted)
    if last.placement.is_same_as(wanted) { limits_judge_alike(job, last.placement, wanted) }
  }
}
