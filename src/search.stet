// Finds the placements. Two matches fix a placement on each side, so it's enough to try every pair
// of the bracket's holes on every pair of the plate's that's the same distance apart.
import big { Integer }
import parallel
import ./exact { distance_squared, square, squared_distance }
import ./fit { Fit, is_right, is_usable, match_count, times_listed }
import ./hole_map { left_to_right }
import ./measures {
  Allowance, Diameter, Hole, Point, has_distinct_centers, is_in_square, steps_apart,
  units_per_radius,
}
import ./merging { are_merging_pairs, merging_pairs, merging_pairs_decide }
import ./pair_index { Pair, PairIndex, times_indexed }
import ./pattern { Pattern }
import ./placement { Placement, Side }
import ./plate { Landing, PlacedHole, Plate, are_compatible, is_match, judged_alike, meets }
import ./ranking { has_ties_in_order, rank }
import ./rounded_spot { RoundedSpot }

part proofs/search

pub data Job {
  bracket: Pattern,
  plate: Plate,
  tolerance: Allowance,     // How much two diameters may differ and still be compatible.
  wall: Allowance = 0,      // The least metal to leave around a new hole.
  oversize: Allowance = 0,  // How much wider a new hole is drilled than the bracket's.
}

pub spec fn Job.lines_up(self, placement: Placement, hole: Hole) -> Bool {
  opaque
  any other in @plate.holes() {
    is_match(placement.image(hole.center), hole.diameter, @tolerance, other)
  }
}

// The diameter that's drilled for one of the bracket's holes, in millionths.
pub spec fn Job.drilled_units(self, hole: Hole) -> Int { hole.diameter.units + @oversize.units }

pub spec fn Job.is_clear(self, placement: Placement, hole: Hole) -> Bool {
  opaque
  every other in @plate.holes() {
    not meets(placement.image(hole.center), @drilled_units(hole), other)
  }
}

pub fn Job.drill_size(self, hole: Hole) -> Diameter {
  claim result.units == @drilled_units(hole)

  hole.diameter + @oversize
}

// Returns what one of the bracket's holes lands on.
pub fn Job.landing(self, placement: Placement, hole: Hole) -> Landing {
  claim (result is :lines_up(_)) == @lines_up(placement, hole)
  claim (result is :needs_drilling) == @is_clear(placement, hole)
  claim if result is :lines_up(other) {
    @plate.holes().has(other)
      and is_match(placement.image(hole.center), hole.diameter, @tolerance, other)
  }

  placed = PlacedHole {
    center: RoundedSpot(placement.place(hole.center)),
    diameter: hole.diameter,
    drill_size: @drill_size(hole),
  }

  @plate.landing(placed, @tolerance)
}

// A job, and what's worked out from its bracket before any placement is tried.
type Search { job: read Job, index: PairIndex, merging_pairs: List<Pair> }
  claim @index.covers(@job.bracket.holes)
  claim are_merging_pairs(@job, @merging_pairs)

fn Search.new(job: Job) -> Search {
  claim identical(result.job, job)

  Search { job, index: PairIndex(job.bracket.holes), merging_pairs: merging_pairs(job) }
}

// Checks the placement against each of the bracket's holes. Every pair of a placement's matches
// suggests it, so to list it once, this only accepts it from its first two.
fn Search.check(self, take placement: Placement, pair: Pair) -> Fit? {
  require pair.second < @job.bracket.holes.size
  claim (result is not none) == (is_usable(@job, old placement) and @job.leads(old placement, pair))
  claim if result is some(fit) { fit.placement == old placement and is_right(@job, fit) }

  var matches = 0, is_drilled = List<Bool>()
  for at, hole in @job.bracket.holes {
    invariant every seen in @job.bracket.holes[..at] {
      @job.lines_up(placement, seen) or @job.is_clear(placement, seen)
    }

    invariant every i in 0..min(at, pair.second + 1) {
      @job.lines_up(placement, @job.bracket.holes[i]) == (i == pair.first or i == pair.second)
    }

    // The merging pairs are judged by this list, once it has every hole.
    invariant is_drilled.size == at and every i in 0..at {
      is_drilled[i] == not @job.lines_up(placement, @job.bracket.holes[i])
    }

    landing = @job.landing(placement, hole)
    if landing is :breaks_in { return none }

    lines_up = landing is :lines_up(_)
    is_in_pair = at == pair.first or at == pair.second
    if at <= pair.second and lines_up != is_in_pair { return none }
    if lines_up { matches += 1 }
    is_drilled.push(not lines_up)
  }

  proof merging_pairs_decide(@job, @merging_pairs, placement, is_drilled)
  if @merging_pairs.any(both => is_drilled[both.first] and is_drilled[both.second]) { return none }

  proof @job.a_leading_pair_is_two_matches(placement, pair)
  Fit { placement, matches }
}

// Tries the pair's first hole on p and its second on q, which are the same distance apart.
fn Search.try_pair(self, side: Side, pair: Pair, p: Hole, q: Hole) -> Fit? {
  claim if result is some(fit) { is_right(@job, fit) }
  claim every wanted: Placement {
    (result is some(fit) and fit.placement.is_same_as(wanted))
      == (wanted.side == side and @job.comes_from(wanted, pair, p, q))
  }

  (a, b) = (@job.bracket.holes[pair.first], @job.bracket.holes[pair.second])
  if not are_compatible(a.diameter, p.diameter, @job.tolerance) { return none }
  if not are_compatible(b.diameter, q.diameter, @job.tolerance) { return none }
  suggested = Placement.joining(side, a.center, b.center, p.center, q.center)
  prove every wanted: Placement {
    (suggested.is_same_as(wanted) and is_usable(@job, suggested) and @job.leads(suggested, pair))
      == (wanted.side == side and @job.comes_from(wanted, pair, p, q))
  } by {
    @job.suggestion_stands_for(suggested, wanted, pair, p, q)
  }

  @check(suggested, pair)
}

// Returns the fits whose first two matches are on p and q.
fn Search.fits_on(self, p: Hole, q: Hole) -> List<Fit> {
  claim every fit in result { is_right(@job, fit) }
  claim every wanted: Placement {
    times_listed(result, wanted)
      == if @job.starts_on(wanted, p) and @job.goes_on_to(wanted, q) { 1 } else { 0 }
  }

  var fits = List<Fit>()
  distance = squared_distance(p.center, q.center)
  prove every wanted: Placement {
    if @job.starts_on(wanted, p) and @job.goes_on_to(wanted, q) {
      times_indexed(@index.pairs, distance, @job.first_match(wanted), @job.second_match(wanted))
        == 1
    }
  } by {
    @job.is_offered(@index, wanted, p, q)
  }

  pairs = @index.pairs.get(distance) else return fits
  for at, pair in pairs {
    invariant every wanted: Placement {
      times_listed(fits, wanted)
        == if @job.starts_on(wanted, p) and @job.goes_on_to(wanted, q) {
          pairs[..at].count(seen => seen.is_at(@job.first_match(wanted), @job.second_match(wanted)))
        } else {
          0
        }
    }

    if @try_pair(:face_up, pair, p, q) is some(fit) { fits.push(fit) }
    if @try_pair(:flipped, pair, p, q) is some(fit) { fits.push(fit) }
  }

  fits
}

// Returns the holes that a second match could be on, if the first is on p. Placements that tie are
// listed in this order.
fn Search.partners(self, p: Hole) -> List<Hole> {
  claim every wanted: Placement {
    if @job.starts_on(wanted, p) { result.count(q => @job.goes_on_to(wanted, q)) == 1 }
  }

  nearby = @job.plate.holes_near(p.center, @index.span)
  prove every wanted: Placement {
    if @job.starts_on(wanted, p) { nearby.count(q => @job.goes_on_to(wanted, q)) == 1 }
  } by {
    @job.goes_on_to_one_hole(@index, wanted, p, nearby)
  }

  var partners = List<Hole>()
  for at, q in nearby {
    invariant every wanted: Placement {
      if @job.starts_on(wanted, p) {
        partners.count(seen => @job.goes_on_to(wanted, seen))
          == nearby[..at].count(seen => @job.goes_on_to(wanted, seen))
      }
    }

    is_partner = @index.has_distance(p.center, q.center)
    prove every wanted: Placement {
      if @job.starts_on(wanted, p) and @job.goes_on_to(wanted, q) { is_partner }
    } by {
      @job.is_offered(@index, wanted, p, q)
    }

    if is_partner { partners.push(q) }
  }

  left_to_right(partners)
}

// Returns the fits whose first match is on p.
fn Search.fits_from(self, p: Hole) -> List<Fit> {
  claim every fit in result { is_right(@job, fit) }
  claim every wanted: Placement {
    times_listed(result, wanted) == if @job.starts_on(wanted, p) { 1 } else { 0 }
  }

  var fits = List<Fit>()
  partners = @partners(p)
  for at, q in partners {
    invariant every wanted: Placement {
      times_listed(fits, wanted)
        == if @job.starts_on(wanted, p) {
          partners[..at].count(seen => @job.goes_on_to(wanted, seen))
        } else {
          0
        }
    }

    fits.append(@fits_on(p, q))
  }

  fits
}

// Returns every fit with two or more matches, most first. Ties go face up first, and then by angle.
pub fn Job.fits(self) -> List<Fit> {
  claim every fit in result { is_right(self, fit) }
  claim every wanted: Placement {
    times_listed(result, wanted) == if is_usable(self, wanted) { 1 } else { 0 }
  }

  claim every i in 1..result.size { result[i - 1].matches >= result[i].matches }
  claim has_ties_in_order(result)

  search = Search(self)
  var fits = List<Fit>()
  for at, found in take parallel.map(@plate.holes(), p => search.fits_from(p)) {
    invariant every wanted: Placement {
      times_listed(fits, wanted) == @plate.holes()[..at].count(p => @starts_on(wanted, p))
    }

    fits.append(found)
  }

  prove every wanted: Placement {
    times_listed(fits, wanted) == if is_usable(self, wanted) { 1 } else { 0 }
  } by {
    @starts_on_one_hole(wanted)
  }

  rank(edit fits)
  fits
}
