part of search

// Why each usable placement is listed exactly once: it has a first two matches, each on just one
// hole of the plate. The index offers that pair once for those holes, and the placement that they
// suggest is the same one. Any other pair that suggests it is turned away by the check.

// The pair is the first two of the bracket's holes that line up.
spec fn Job.leads(self, placement: Placement, pair: Pair) -> Bool {
  pair.second < @bracket.holes.size and every at in 0..=pair.second {
    @lines_up(placement, @bracket.holes[at]) == (at == pair.first or at == pair.second)
  }
}

proof fn Job.a_leading_pair_is_two_matches(self, placement: Placement, pair: Pair) {
  require @leads(placement, pair)
  claim match_count(self, placement) >= 2

  holes = @bracket.holes
  prove @lines_up(placement, holes[pair.first]) and @lines_up(placement, holes[pair.second])
}

// The positions of the first two holes that line up. They mean nothing if fewer than two do.
spec fn Job.first_match(self, placement: Placement) -> Int {
  @bracket.holes.find_where(hole => @lines_up(placement, hole)) else 0
}

spec fn Job.second_match(self, placement: Placement) -> Int {
  after = min(@first_match(placement) + 1, @bracket.holes.size)
  after + (@bracket.holes[after..].find_where(hole => @lines_up(placement, hole)) else 0)
}

proof fn Job.first_two_matches(self, placement: Placement) {
  spec first = @first_match(placement)
  spec second = @second_match(placement)

  require is_usable(self, placement)

  claim 0 <= first < second < @bracket.holes.size
  claim every at in 0..=second {
    @lines_up(placement, @bracket.holes[at]) == (at == first or at == second)
  }
}

// The bracket's hole at this position lines up with that one of the plate's.
spec fn Job.joins(self, placement: Placement, at: Int, other: Hole) -> Bool {
  0 <= at < @bracket.holes.size
    and is_match(
      placement.image(@bracket.holes[at].center),
      @bracket.holes[at].diameter,
      @tolerance,
      other,
    )
}

spec fn Job.starts_on(self, placement: Placement, p: Hole) -> Bool {
  opaque
  is_usable(self, placement) and @joins(placement, @first_match(placement), p)
}

spec fn Job.goes_on_to(self, placement: Placement, q: Hole) -> Bool {
  opaque
  @joins(placement, @second_match(placement), q)
}

// Trying this pair on p and q is the one step of the search that should find the placement.
spec fn Job.comes_from(self, placement: Placement, pair: Pair, p: Hole, q: Hole) -> Bool {
  @starts_on(placement, p)
    and @goes_on_to(placement, q)
    and pair.is_at(@first_match(placement), @second_match(placement))
}

pub proof fn Job.hole_fares_alike(self, one: Placement, other: Placement, hole: Hole) {
  require one.is_same_as(other)
  claim @lines_up(one, hole) == @lines_up(other, hole)
  claim @is_clear(one, hole) == @is_clear(other, hole)

  one.lands_alike(other, hole.center)
  (a, b) = (one.image(hole.center), other.image(hole.center))
  prove every target in @plate.holes() {
    a.is_on(target.center) == b.is_on(target.center)
      and meets(a, @drilled_units(hole), target) == meets(b, @drilled_units(hole), target)
  } by {
    judged_alike(a, b, @drilled_units(hole), target)
  }
}

proof fn Job.fares_alike(self, one: Placement, other: Placement, pair: Pair) {
  require one.is_same_as(other)
  claim is_usable(self, one) == is_usable(self, other)
  claim @leads(one, pair) == @leads(other, pair)

  prove every hole in @bracket.holes {
    @lines_up(one, hole) == @lines_up(other, hole)
      and @is_clear(one, hole) == @is_clear(other, hole)
  } by {
    @hole_fares_alike(one, other, hole)
  }
}

// The placement that a pair suggests passes the check, and is the wanted one, just when the wanted
// one comes from that pair.
proof fn Job.suggestion_stands_for(
  self,
  suggested: Placement,
  wanted: Placement,
  pair: Pair,
  p: Hole,
  q: Hole,
) {
  require @joins(suggested, pair.first, p), @joins(suggested, pair.second, q)
  claim (suggested.is_same_as(wanted) and is_usable(self, suggested) and @leads(suggested, pair))
    == (wanted.side == suggested.side and @comes_from(wanted, pair, p, q))

  (a, b) = (@bracket.holes[pair.first], @bracket.holes[pair.second])
  if wanted.side == suggested.side and @comes_from(wanted, pair, p, q) {
    suggested.is_fixed_by(wanted, a.center, b.center, p.center, q.center)
    @fares_alike(suggested, wanted, pair)
  } else if suggested.is_same_as(wanted)
      and is_usable(self, suggested)
      and @leads(suggested, pair) {
    @fares_alike(suggested, wanted, pair)
    suggested.lands_alike(wanted, a.center)
    judged_alike(suggested.image(a.center), wanted.image(a.center), a.diameter.units, p)
    judged_alike(suggested.image(b.center), wanted.image(b.center), b.diameter.units, q)
  }
}

proof fn axis_within_steps(x: Int, y: Int, across: Int, up: Int) {
  require across >= 0, up >= 0, square(x) + square(y) == square(across) + square(up)
  claim -(across + up) <= x <= across + up
}

// The index offers the wanted placement's first two matches, once, for the holes that they're on.
proof fn Job.is_offered(self, index: PairIndex, wanted: Placement, p: Hole, q: Hole) {
  require index.covers(@bracket.holes), @starts_on(wanted, p), @goes_on_to(wanted, q)
  claim -index.span <= p.center.x - q.center.x <= index.span
  claim -index.span <= p.center.y - q.center.y <= index.span
  claim every key: Integer {
    if key.value() == distance_squared(p.center, q.center) {
      times_indexed(index.pairs, key, @first_match(wanted), @second_match(wanted)) == 1
    }
  }

  (a, b) =
    (@bracket.holes[@first_match(wanted)].center, @bracket.holes[@second_match(wanted)].center)
  wanted.joins_equal_distances(a, b, p.center, q.center)
  (across, up) = (max(a.x - b.x, b.x - a.x), max(a.y - b.y, b.y - a.y))
  prove square(across) == square(a.x - b.x) and square(up) == square(a.y - b.y)
  axis_within_steps(p.center.x - q.center.x, p.center.y - q.center.y, across, up)
  prove steps_apart(a, b) <= index.span
}

// A hole of the bracket lines up with at most one hole in a list that has no center twice.
proof fn Job.joins_at_most_one(self, placement: Placement, at: Int, holes: [Hole]) {
  require has_distinct_centers(holes)
  claim holes.count(hole => @joins(placement, at, hole)) <= 1

  if holes.last() is some(last) {
    before = holes[..holes.size - 1]
    @joins_at_most_one(placement, at, before)
  }
}

proof fn Job.starts_on_one_hole(self, wanted: Placement) {
  claim @plate.holes().count(p => @starts_on(wanted, p))
    == if is_usable(self, wanted) { 1 } else { 0 }

  if is_usable(self, wanted) {
    @joins_at_most_one(wanted, @first_match(wanted), @plate.holes())
  }
}

proof fn Job.goes_on_to_one_hole(
  self,
  index: PairIndex,
  wanted: Placement,
  p: Hole,
  nearby: [Hole],
) {
  require index.covers(@bracket.holes), @starts_on(wanted, p), has_distinct_centers(nearby)
  require every q in @plate.holes() {
    if is_in_square(q.center, p.center.x, p.center.y, index.span) { nearby.has(q) }
  }

  claim nearby.count(q => @goes_on_to(wanted, q)) == 1

  @first_two_matches(wanted)
  prove any q in @plate.holes() { @goes_on_to(wanted, q) }
  prove every q in @plate.holes() {
    if @goes_on_to(wanted, q) { nearby.has(q) }
  } by {
    @is_offered(index, wanted, p, q)
  }

  @joins_at_most_one(wanted, @second_match(wanted), nearby)
}
