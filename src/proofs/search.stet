part of search

// The pair is the first two of the bracket's holes that line up.
spec fn Job.leads(self, placement: Placement, pair: Pair) -> Bool {
  pair.second < @bracket.holes.size and every at in 0..=pair.second {
    @lines_up(placement, @bracket.holes[at]) == (at == pair.first or at == pair.second)
  }
}

proof fn Job.a_leading_pair_is_two_matches(self, placement: Placement, pair: Pair) {
  require @leads(placement, pair)
  claim @match_count(placement) >= 2

  holes = @bracket.holes
  prove @lines_up(placement, holes[pair.first]) and @lines_up(placement, holes[pair.second])
  prove holes[..pair.second].count(hole => @lines_up(placement, hole)) >= 1
  prove holes[pair.second..].count(hole => @lines_up(placement, hole)) >= 1
}
