// Leaves out the placements that would drill where the plate can't take it, and counts them.
import parallel
import ./placement { Placement }
import ./search { Fit, Job }
import ./wall { NewHole }

// A placement that fails in several ways is counted under the first.
pub type Reason = outline | no_drill | thin_wall

pub data LeftOut { outline: Size = 0, no_drill: Size = 0, thin_wall: Size = 0 }

pub data Listing { fits: List<Fit>, left_out: LeftOut }

fn new_holes(job: Job, placement: Placement) -> List<NewHole> {
  var holes = List<NewHole>()
  for hole in job.bracket.holes {
    if job.landing(placement, hole) is :lines_up(_) { continue }
    holes.push(NewHole(placement.place(hole.center), hole.diameter, job.wall))
  }

  holes
}

fn reason_to_leave_out(job: Job, placement: Placement) -> Reason? {
  holes = new_holes(job, placement)
  if job.plate.outline is some(outline) and not holes.all(hole => outline.surrounds(hole)) {
    return :outline
  }

  for area in job.plate.no_drill {
    if not holes.all(hole => area.is_clear_of(hole)) { return :no_drill }
  }

  // The search has already left out the holes that would touch one of the plate's.
  if job.wall > 0 and not holes.all(hole => job.plate.has_walls_for(hole)) { return :thin_wall }
  none
}

fn sift(job: Job, take fits: List<Fit>) -> Listing {
  reasons = parallel.map(fits, fit => reason_to_leave_out(job, fit.placement))
  var kept = List<Fit>(), left_out = LeftOut {}
  for at, fit in take fits {
    match reasons[at] {
      none => kept.push(fit)
      some(:outline) => left_out.outline += 1
      some(:no_drill) => left_out.no_drill += 1
      some(:thin_wall) => left_out.thin_wall += 1
    }
  }

  Listing { fits: kept, left_out }
}

// Returns the fits that are within the limits, in the search's order.
pub fn listing(job: Job) -> Listing {
  fits = job.fits()
  if job.plate.outline is none and job.plate.no_drill.is_empty() and job.wall == 0 {
    return Listing { fits, left_out: LeftOut {} }
  }

  sift(job, fits)
}
