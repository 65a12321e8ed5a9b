// The order of the list: the most matches first, then face up before flipped, and then by angle.
import ./fit { Fit }

pub spec fn has_ties_in_order(fits: [Fit]) -> Bool {
  every i in 1..fits.size {
    if fits[i - 1].matches == fits[i].matches {
      not fits[i].placement.is_earlier_than(fits[i - 1].placement)
    }
  }
}

fn are_ties_sorted(fits: [Fit]) -> Bool {
  claim result == has_ties_in_order(fits)

  for i in 1..fits.size {
    (previous, fit) = (fits[i - 1], fits[i])
    if previous.matches == fit.matches and fit.placement.comes_before(previous.placement) {
      return false
    }
  }

  true
}

// Fits that tie in all three stay in the order that they were given.
pub fn rank(edit fits: List<Fit>) {
  claim is_permutation(fits, old fits)
  claim every i in 1..fits.size { fits[i - 1].matches >= fits[i].matches }
  claim has_ties_in_order(fits)

  // The second sort is stable, so the first one breaks its ties.
  fits.sort_by(fit => (fit.placement.side == :flipped, fit.placement.degrees()))
  fits.sort_by_int(fit => -fit.matches)
  if are_ties_sorted(fits) { return }

  // Some angles were too close for floats to tell apart. Sorting them exactly is slower.
  fits.sort_with((a, b) => a.placement.comes_before(b.placement))
  fits.sort_by_int(fit => -fit.matches)
  if not are_ties_sorted(fits) { panic("an exact sort leaves the ties in order") }
}
