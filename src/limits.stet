// Leaves out the placements that would drill where the plate can't take it, and counts them.
import parallel
import ./fit { Fit, is_right, is_usable, times_listed }
import ./job { Job }
import ./measures { Hole }
import ./merging { are_apart, drills_apart, keeps_holes_apart }
import ./placement { Placement }
import ./search { find_fits }
import ./shapes { Shape }
import ./wall { Drilling, NewHole }

part proofs/limits

// A placement that fails in several ways is counted under the first.
pub type Reason = outline | no_drill | wall_to_hole

pub data LeftOut { outline: Size = 0, no_drill: Size = 0, wall_to_hole: Size = 0 }

pub data Listing { fits: List<Fit>, left_out: LeftOut }

spec fn drilling(job: Job, placement: Placement, hole: Hole) -> Drilling {
  Drilling {
    at: placement.image(hole.center),
    diameter: job.drilled_units(hole),
    wall: job.wall.units,
  }
}

// The three limits. A hole that lines up needs none of them.
pub spec fn stays_on_plate(job: Job, placement: Placement) -> Bool {
  opaque
  every hole in job.bracket.holes {
    job.lines_up(placement, hole)
      or if job.plate.outline is some(outline) {
        outline.has_inside(drilling(job, placement, hole))
      }
  }
}

pub spec fn avoids_areas(job: Job, placement: Placement) -> Bool {
  opaque
  every hole in job.bracket.holes {
    job.lines_up(placement, hole)
      or every area in job.plate.no_drill { area.has_outside(drilling(job, placement, hole)) }
  }
}

pub spec fn keeps_walls_to_holes(job: Job, placement: Placement) -> Bool {
  opaque
  every hole in job.bracket.holes {
    job.lines_up(placement, hole)
      or every other in job.plate.holes() { drilling(job, placement, hole).is_outside(other) }
  }
}

pub spec fn is_within_limits(job: Job, placement: Placement) -> Bool {
  stays_on_plate(job, placement)
    and avoids_areas(job, placement)
    and keeps_walls_to_holes(job, placement)
}

// The listing keeps the fits that are within the limits, in order, and counts each of the others
// under the first limit that it breaks.
pub spec fn Listing.divides(self, job: Job, fits: [Fit]) -> Bool {
  @fits == fits.filter(fit => is_within_limits(job, fit.placement))
    and @left_out.outline == fits.count(fit => not stays_on_plate(job, fit.placement))
    and @left_out.no_drill == fits.count(
      fit => stays_on_plate(job, fit.placement) and not avoids_areas(job, fit.placement)
    )
    and @left_out.wall_to_hole == fits.count(
      fit => stays_on_plate(job, fit.placement)
        and avoids_areas(job, fit.placement)
        and not keeps_walls_to_holes(job, fit.placement)
    )
    and @fits.size + @left_out.outline + @left_out.no_drill + @left_out.wall_to_hole == fits.size
}

fn new_holes(job: Job, placement: Placement) -> List<NewHole> {
  claim every hole in job.bracket.holes {
    job.lines_up(placement, hole)
      or any new_hole in result { new_hole.drilling() == drilling(job, placement, hole) }
  }

  claim every new_hole in result {
    any hole in job.bracket.holes {
      not job.lines_up(placement, hole) and new_hole.drilling() == drilling(job, placement, hole)
    }
  }

  var holes = List<NewHole>()
  for hole in job.bracket.holes {
    if job.landing(placement, hole) is :lines_up(_) { continue }
    holes.push(NewHole(placement.place(hole.center), job.drill_size(hole), job.wall))
  }

  holes
}

fn reason_to_leave_out(job: Job, placement: Placement) -> Reason? {
  proved require is_usable(job, placement)
  claim (result is some(:outline)) == not stays_on_plate(job, placement)
  claim (result is some(:no_drill))
    == (stays_on_plate(job, placement) and not avoids_areas(job, placement))
  claim (result is none) == is_within_limits(job, placement)

  proof no_wall_needs_no_check(job, placement)
  holes = new_holes(job, placement)
  if job.plate.outline is some(outline) and not holes.all(hole => outline.surrounds(hole)) {
    return :outline
  }

  for area in job.plate.no_drill {
    if not holes.all(hole => area.is_clear_of(hole)) { return :no_drill }
  }

  // The search has already left out the holes that would touch one of the plate's.
  if job.wall > 0 and not holes.all(hole => job.plate.has_walls_for(hole)) { return :wall_to_hole }
  none
}

fn sift(job: Job, take fits: List<Fit>) -> Listing {
  proved require every fit in fits { is_usable(job, fit.placement) }
  claim result.divides(job, old fits)

  reasons = parallel.map(fits, fit => reason_to_leave_out(job, fit.placement))
  var kept = List<Fit>(), left_out = LeftOut {}
  for at, fit in take fits {
    match reasons[at] {
      none => kept.push(fit)
      some(:outline) => left_out.outline += 1
      some(:no_drill) => left_out.no_drill += 1
      some(:wall_to_hole) => left_out.wall_to_hole += 1
    }
  }

  Listing { fits: kept, left_out }
}

// Returns the fits that are within the limits, in the search's order.
pub fn listing(job: Job) -> Listing {
  claim result.divides(job, find_fits(job))
  claim every fit in result.fits { is_right(job, fit) and is_within_limits(job, fit.placement) }
  claim every wanted: Placement {
    times_listed(result.fits, wanted)
      == if is_usable(job, wanted) and is_within_limits(job, wanted) { 1 } else { 0 }
  }

  // No drill breaks into another new hole, unless the bracket has no metal between the two either.
  claim every fit in result.fits {
    every a in job.bracket.holes {
      every b in job.bracket.holes {
        if are_apart(a.center, b.center, a.diameter.units + b.diameter.units) {
          job.lines_up(fit.placement, a)
            or job.lines_up(fit.placement, b)
            or drills_apart(job, fit.placement, a, b)
        }
      }
    }
  } by {
    keeps_holes_apart(job, fit.placement, a, b)
  }

  claim if job.plate.outline is none and job.plate.no_drill.is_empty() and job.wall == 0 {
    result.fits == find_fits(job)
  }

  fits = find_fits(job)
  prove every wanted: Placement {
    times_listed(fits.filter(fit => is_within_limits(job, fit.placement)), wanted)
      == if is_within_limits(job, wanted) { times_listed(fits, wanted) } else { 0 }
  } by {
    kept_or_left_out_together(job, fits, wanted)
  }

  if job.plate.outline is none and job.plate.no_drill.is_empty() and job.wall == 0 {
    prove every fit in fits {
      stays_on_plate(job, fit.placement)
        and avoids_areas(job, fit.placement)
        and keeps_walls_to_holes(job, fit.placement)
    } by {
      no_wall_needs_no_check(job, fit.placement)
    }

    return Listing { fits, left_out: LeftOut {} }
  }

  sift(job, fits)
}
