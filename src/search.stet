// Finds the placements. Two matches fix a placement on each side, so it's enough to try every pair
// of the bracket's holes on every pair of the plate's that's the same distance apart.
import big { Integer }
import parallel
import ./exact { distance_squared, square }
import ./fit { Fit, is_right, is_usable, match_count, times_listed }
import ./job { Job }
import ./measures { Hole, has_distinct_centers, is_in_square, left_to_right, steps_apart }
import ./merging { are_merging_pairs, merging_pairs, merging_pairs_decide }
import ./pair_index { Pair, PairIndex, times_indexed }
import ./placement { Placement, Side }
import ./plate { are_compatible, is_match, judged_alike }
import ./ranking { has_ties_in_order, rank }

part proofs/search

// A job, and what's worked out from its bracket before any placement is tried.
type Search { job: read Job, index: PairIndex, merging_pairs: List<Pair> }
  claim @index.covers(@job.bracket.holes)
  claim are_merging_pairs(@job, @merging_pairs)

fn Search.new(job: Job) -> Search {
  claim identical(result.job, job)

  Search { job, index: PairIndex(job.bracket.holes), merging_pairs: merging_pairs(job) }
}

// Checks the placement against each of the bracket's holes. Every pair of a placement's matches
// suggests it, so to list it once, this only accepts it from its first two.
fn Search.check(self, take placement: Placement, pair: Pair) -> Fit? {
  require pair.second < @job.bracket.holes.size
  claim (result is not none)
    == (is_usable(@job, old placement) and leads(@job, old placement, pair))
  claim if result is some(fit) { fit.placement == old placement and is_right(@job, fit) }

  var matches = 0, is_drilled = List<Bool>()
  for at, hole in @job.bracket.holes {
    invariant every seen in @job.bracket.holes[..at] {
      @job.lines_up(placement, seen) or @job.is_clear(placement, seen)
    }

    invariant every i in 0..min(at, pair.second + 1) {
      @job.lines_up(placement, @job.bracket.holes[i]) == (i == pair.first or i == pair.second)
    }

    // The merging pairs are judged by this list, once it has every hole.
    invariant is_drilled.size == at and every i in 0..at {
      is_drilled[i] == not @job.lines_up(placement, @job.bracket.holes[i])
    }

    landing = @job.landing(placement, hole)
    if landing is :breaks_in { return none }

    lines_up = landing is :lines_up(_)
    is_in_pair = at == pair.first or at == pair.second
    if at <= pair.second and lines_up != is_in_pair { return none }
    if lines_up { matches += 1 }
    is_drilled.push(not lines_up)
  }

  proof merging_pairs_decide(@job, @merging_pairs, placement, is_drilled)
  if @merging_pairs.any(both => is_drilled[both.first] and is_drilled[both.second]) { return none }

  proof a_leading_pair_is_two_matches(@job, placement, pair)
  Fit { placement, matches }
}

// Tries the pair's first hole on p and its second on q, which are the same distance apart.
fn Search.try_pair(self, side: Side, pair: Pair, p: Hole, q: Hole) -> Fit? {
  claim if result is some(fit) { is_right(@job, fit) }
  claim every wanted: Placement {
    (result is some(fit) and fit.placement.is_same_as(wanted))
      == (wanted.side == side and comes_from(@job, wanted, pair, p, q))
  }

  (a, b) = (@job.bracket.holes[pair.first], @job.bracket.holes[pair.second])
  if not are_compatible(a.diameter, p.diameter, @job.tolerance) { return none }
  if not are_compatible(b.diameter, q.diameter, @job.tolerance) { return none }
  suggested = Placement.joining(side, a.center, b.center, p.center, q.center)
  prove every wanted: Placement {
    (suggested.is_same_as(wanted) and is_usable(@job, suggested) and leads(@job, suggested, pair))
      == (wanted.side == side and comes_from(@job, wanted, pair, p, q))
  } by {
    suggestion_stands_for(@job, suggested, wanted, pair, p, q)
  }

  @check(suggested, pair)
}

// A plate hole that a second match could be on, and the bracket's pairs that would reach it.
data Partner { hole: Hole, pairs: [Pair] }

// Returns the fits whose first match is on p, and whose second is on the partner.
fn Search.fits_on(self, p: Hole, partner: Partner) -> List<Fit> {
  proved require offers_its_pairs(@job, p, partner)
  claim every fit in result { is_right(@job, fit) }
  claim every wanted: Placement {
    times_listed(result, wanted)
      == if starts_on(@job, wanted, p) and goes_on_to(@job, wanted, partner.hole) { 1 } else { 0 }
  }

  var fits = List<Fit>()
  for at, pair in partner.pairs {
    invariant every wanted: Placement {
      times_listed(fits, wanted)
        == if starts_on(@job, wanted, p) and goes_on_to(@job, wanted, partner.hole) {
          times_offered(@job, partner.pairs[..at], wanted)
        } else {
          0
        }
    }

    if @try_pair(:face_up, pair, p, partner.hole) is some(fit) { fits.push(fit) }
    if @try_pair(:flipped, pair, p, partner.hole) is some(fit) { fits.push(fit) }
  }

  fits
}

// Returns the partners of a first match that's on p. Placements that tie are listed in this order.
fn Search.partners(self, p: Hole) -> List<Partner> {
  claim every partner in result { offers_its_pairs(@job, p, partner) }
  claim every wanted: Placement {
    if starts_on(@job, wanted, p) {
      result.count(partner => goes_on_to(@job, wanted, partner.hole)) == 1
    }
  }

  nearby = @job.plate.holes_near(p.center, @index.span)
  prove every wanted: Placement {
    if starts_on(@job, wanted, p) { nearby.count(q => goes_on_to(@job, wanted, q)) == 1 }
  } by {
    goes_on_to_one_hole(@job, @index, wanted, p, nearby)
  }

  var partners = List<Partner>()
  for at, q in nearby {
    invariant every wanted: Placement {
      if starts_on(@job, wanted, p) {
        partners.count(seen => goes_on_to(@job, wanted, seen.hole))
          == nearby[..at].count(seen => goes_on_to(@job, wanted, seen))
      }
    }

    pairs = @index.pairs_for(p.center, q.center)
    prove every wanted: Placement {
      if starts_on(@job, wanted, p) and goes_on_to(@job, wanted, q) {
        times_offered(@job, pairs, wanted) == 1
      }
    } by {
      is_offered(@job, @index, wanted, p, q)
    }

    if not pairs.is_empty() { partners.push(Partner { hole: q, pairs }) }
  }

  partners.sort_by(partner => left_to_right(partner.hole))
  partners
}

// Returns the fits whose first match is on p.
fn Search.fits_from(self, p: Hole) -> List<Fit> {
  claim every fit in result { is_right(@job, fit) }
  claim every wanted: Placement {
    times_listed(result, wanted) == if starts_on(@job, wanted, p) { 1 } else { 0 }
  }

  var fits = List<Fit>()
  partners = @partners(p)
  for at, partner in partners {
    invariant every wanted: Placement {
      times_listed(fits, wanted)
        == if starts_on(@job, wanted, p) {
          partners[..at].count(seen => goes_on_to(@job, wanted, seen.hole))
        } else {
          0
        }
    }

    fits.append(@fits_on(p, partner))
  }

  fits
}

// Returns every fit with two or more matches, most first. Ties go face up first, and then by angle.
pub fn find_fits(job: Job) -> List<Fit> {
  claim every fit in result { is_right(job, fit) }
  claim every wanted: Placement {
    times_listed(result, wanted) == if is_usable(job, wanted) { 1 } else { 0 }
  }

  claim every i in 1..result.size { result[i - 1].matches >= result[i].matches }
  claim has_ties_in_order(result)

  search = Search(job)
  var fits = List<Fit>()
  for at, found in take parallel.map(job.plate.holes(), p => search.fits_from(p)) {
    invariant every wanted: Placement {
      times_listed(fits, wanted) == job.plate.holes()[..at].count(p => starts_on(job, wanted, p))
    }

    fits.append(found)
  }

  prove every wanted: Placement {
    times_listed(fits, wanted) == if is_usable(job, wanted) { 1 } else { 0 }
  } by {
    starts_on_one_hole(job, wanted)
  }

  rank(edit fits)
  fits
}
