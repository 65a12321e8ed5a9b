// Which placements the search has to find. limits.stet may then leave some of them out.
import ./job { Job }
import ./merging { merges_holes }
import ./placement { Placement }

// A usable placement, and how many holes line up. There can be millions, so the landings aren't
// kept, and are worked out again for the fits that are printed.
pub data Fit { placement: Placement, matches: Size }

pub spec fn match_count(job: Job, placement: Placement) -> Int {
  job.bracket.holes.count(hole => job.lines_up(placement, hole))
}

// The spec's rule for listing a placement.
pub spec fn is_usable(job: Job, placement: Placement) -> Bool {
  opaque
  match_count(job, placement) >= 2
    and not merges_holes(job, placement)
    and every hole in job.bracket.holes {
      job.lines_up(placement, hole) or job.is_clear(placement, hole)
    }
}

pub spec fn is_right(job: Job, fit: Fit) -> Bool {
  is_usable(job, fit.placement) and fit.matches == match_count(job, fit.placement)
}

pub spec fn times_listed(fits: [Fit], placement: Placement) -> Int {
  fits.count(fit => fit.placement.is_same_as(placement))
}
