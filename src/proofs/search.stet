part of search

// Why each usable placement is listed exactly once: it has a first two matches, each on just one
// hole of the plate. The index offers that pair once for those holes, and the placement that they
// suggest is the same one. Any other pair that suggests it is turned away by the check.

// The pair is the first two of the bracket's holes that line up.
spec fn leads(job: Job, placement: Placement, pair: Pair) -> Bool {
  pair.second < job.bracket.holes.size and every at in 0..=pair.second {
    job.lines_up(placement, job.bracket.holes[at]) == (at == pair.first or at == pair.second)
  }
}

proof fn a_leading_pair_is_two_matches(job: Job, placement: Placement, pair: Pair) {
  require leads(job, placement, pair)
  claim match_count(job, placement) >= 2

  holes = job.bracket.holes
  prove job.lines_up(placement, holes[pair.first]) and job.lines_up(placement, holes[pair.second])
}

// The positions of the first two holes that line up. They mean nothing if fewer than two do.
spec fn first_match(job: Job, placement: Placement) -> Int {
  job.bracket.holes.find_where(hole => job.lines_up(placement, hole)) else 0
}

spec fn second_match(job: Job, placement: Placement) -> Int {
  after = min(first_match(job, placement) + 1, job.bracket.holes.size)
  after + (job.bracket.holes[after..].find_where(hole => job.lines_up(placement, hole)) else 0)
}

proof fn first_two_matches(job: Job, placement: Placement) {
  spec first = first_match(job, placement)
  spec second = second_match(job, placement)

  require is_usable(job, placement)

  claim 0 <= first < second < job.bracket.holes.size
  claim every at in 0..=second {
    job.lines_up(placement, job.bracket.holes[at]) == (at == first or at == second)
  }
}

// The bracket's hole at this position lines up with that one of the plate's.
spec fn joins(job: Job, placement: Placement, at: Int, other: Hole) -> Bool {
  0 <= at < job.bracket.holes.size
    and is_match(
      placement.image(job.bracket.holes[at].center),
      job.bracket.holes[at].diameter,
      job.tolerance,
      other,
    )
}

spec fn starts_on(job: Job, placement: Placement, p: Hole) -> Bool {
  opaque
  is_usable(job, placement) and joins(job, placement, first_match(job, placement), p)
}

spec fn goes_on_to(job: Job, placement: Placement, q: Hole) -> Bool {
  opaque
  joins(job, placement, second_match(job, placement), q)
}

// Trying this pair on p and q is the one step of the search that should find the placement.
spec fn comes_from(job: Job, placement: Placement, pair: Pair, p: Hole, q: Hole) -> Bool {
  starts_on(job, placement, p)
    and goes_on_to(job, placement, q)
    and pair.is_at(first_match(job, placement), second_match(job, placement))
}

proof fn fares_alike(job: Job, one: Placement, other: Placement, pair: Pair) {
  require one.is_same_as(other)
  claim is_usable(job, one) == is_usable(job, other)
  claim leads(job, one, pair) == leads(job, other, pair)

  prove every hole in job.bracket.holes {
    job.lines_up(one, hole) == job.lines_up(other, hole)
      and job.is_clear(one, hole) == job.is_clear(other, hole)
  } by {
    job.hole_fares_alike(one, other, hole)
  }
}

// The placement that a pair suggests passes the check, and is the wanted one, just when the wanted
// one comes from that pair.
proof fn suggestion_stands_for(
  job: Job,
  suggested: Placement,
  wanted: Placement,
  pair: Pair,
  p: Hole,
  q: Hole,
) {
  require joins(job, suggested, pair.first, p), joins(job, suggested, pair.second, q)
  claim (suggested.is_same_as(wanted) and is_usable(job, suggested) and leads(job, suggested, pair))
    == (wanted.side == suggested.side and comes_from(job, wanted, pair, p, q))

  (a, b) = (job.bracket.holes[pair.first], job.bracket.holes[pair.second])
  if wanted.side == suggested.side and comes_from(job, wanted, pair, p, q) {
    suggested.is_fixed_by(wanted, a.center, b.center, p.center, q.center)
    fares_alike(job, suggested, wanted, pair)
  } else if suggested.is_same_as(wanted)
      and is_usable(job, suggested)
      and leads(job, suggested, pair) {
    fares_alike(job, suggested, wanted, pair)
    suggested.lands_alike(wanted, a.center)
    judged_alike(suggested.image(a.center), wanted.image(a.center), a.diameter.units, p)
    judged_alike(suggested.image(b.center), wanted.image(b.center), b.diameter.units, q)
  }
}

// How many of these pairs are the placement's first two matches.
spec fn times_offered(job: Job, pairs: [Pair], placement: Placement) -> Int {
  pairs.count(pair => pair.is_at(first_match(job, placement), second_match(job, placement)))
}

// Each placement that starts on p and goes on to the partner has its pair there, just once.
spec fn offers_its_pairs(job: Job, p: Hole, partner: Partner) -> Bool {
  opaque
  every wanted: Placement {
    if starts_on(job, wanted, p) and goes_on_to(job, wanted, partner.hole) {
      times_offered(job, partner.pairs, wanted) == 1
    }
  }
}

proof fn axis_within_steps(x: Int, y: Int, across: Int, up: Int) {
  require across >= 0, up >= 0, square(x) + square(y) == square(across) + square(up)
  claim -(across + up) <= x <= across + up
}

// The index offers the wanted placement's first two matches, once, for the holes that they're on.
proof fn is_offered(job: Job, index: PairIndex, wanted: Placement, p: Hole, q: Hole) {
  require index.covers(job.bracket.holes), starts_on(job, wanted, p), goes_on_to(job, wanted, q)
  claim -index.span <= p.center.x - q.center.x <= index.span
  claim -index.span <= p.center.y - q.center.y <= index.span
  claim every key: Integer {
    if key.value() == distance_squared(p.center, q.center) {
      times_indexed(index.pairs, key, first_match(job, wanted), second_match(job, wanted)) == 1
    }
  }

  (a, b) = (
    job.bracket.holes[first_match(job, wanted)].center,
    job.bracket.holes[second_match(job, wanted)].center,
  )
  wanted.joins_equal_distances(a, b, p.center, q.center)
  (across, up) = (max(a.x - b.x, b.x - a.x), max(a.y - b.y, b.y - a.y))
  prove square(across) == square(a.x - b.x) and square(up) == square(a.y - b.y)
  axis_within_steps(p.center.x - q.center.x, p.center.y - q.center.y, across, up)
  prove steps_apart(a, b) <= index.span
}

// A hole of the bracket lines up with at most one hole in a list that has no center twice.
proof fn joins_at_most_one(job: Job, placement: Placement, at: Int, holes: [Hole]) {
  require has_distinct_centers(holes)
  claim holes.count(hole => joins(job, placement, at, hole)) <= 1

  if holes.last() is some(last) {
    before = holes[..holes.size - 1]
    joins_at_most_one(job, placement, at, before)
  }
}

proof fn starts_on_one_hole(job: Job, wanted: Placement) {
  claim job.plate.holes().count(p => starts_on(job, wanted, p))
    == if is_usable(job, wanted) { 1 } else { 0 }

  if is_usable(job, wanted) {
    joins_at_most_one(job, wanted, first_match(job, wanted), job.plate.holes())
  }
}

proof fn goes_on_to_one_hole(
  job: Job,
  index: PairIndex,
  wanted: Placement,
  p: Hole,
  nearby: [Hole],
) {
  require index.covers(job.bracket.holes), starts_on(job, wanted, p), has_distinct_centers(nearby)
  require every q in job.plate.holes() {
    if is_in_square(q.center, p.center.x, p.center.y, index.span) { nearby.has(q) }
  }

  claim nearby.count(q => goes_on_to(job, wanted, q)) == 1

  first_two_matches(job, wanted)
  prove any q in job.plate.holes() { goes_on_to(job, wanted, q) }
  prove every q in job.plate.holes() {
    if goes_on_to(job, wanted, q) { nearby.has(q) }
  } by {
    is_offered(job, index, wanted, p, q)
  }

  joins_at_most_one(job, wanted, second_match(job, wanted), nearby)
}
