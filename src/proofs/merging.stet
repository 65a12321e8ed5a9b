part of merging

// Why the merging pairs settle whether a placement merges holes, and why the rest stay apart.

proof fn far_holes_are_apart(a: Point, b: Point, diameters: Int) {
  require diameters >= 0
  claim if steps_apart(a, b) * 1_000_000 > diameters { are_apart(a, b, diameters) }

  (across, up) = (max(a.x - b.x, b.x - a.x), max(a.y - b.y, b.y - a.y))
  prove square(across) == square(a.x - b.x) and square(up) == square(a.y - b.y)
}

proof fn merges_either_way(job: Job, a: Hole, b: Hole) {
  claim would_merge(job, a, b) == would_merge(job, b, a)
  claim not would_merge(job, a, a)
}

pub proof fn merging_pairs_decide(
  job: Job,
  pairs: [Pair],
  placement: Placement,
  is_drilled: [Bool],
) {
  spec holes = job.bracket.holes

  require are_merging_pairs(job, pairs), is_drilled.size == holes.size
  require every i in 0..holes.size { is_drilled[i] == not job.lines_up(placement, holes[i]) }

  claim every both in pairs { both.second < holes.size }
  claim merges_holes(job, placement)
    == any both in pairs { is_drilled[both.first] and is_drilled[both.second] }

  prove every i in 0..holes.size {
    every j in 0..holes.size {
      if would_merge(job, holes[i], holes[j]) {
        any both in pairs { both.is_at(min(i, j), max(i, j)) }
      }
    }
  } by {
    merges_either_way(job, holes[i], holes[j])
  }
}

// A placement keeps distances, so holes that would be apart on the bracket are apart on the plate.
pub proof fn keeps_holes_apart(job: Job, placement: Placement, a: Hole, b: Hole) {
  require is_usable(job, placement), job.bracket.holes.has(a), job.bracket.holes.has(b)
  claim if are_apart(a.center, b.center, a.diameter.units + b.diameter.units) {
    job.lines_up(placement, a) or job.lines_up(placement, b) or drills_apart(job, placement, a, b)
  }

  placement.keeps_distances(a.center, b.center)
  prove job.lines_up(placement, a) or job.lines_up(placement, b) or not would_merge(job, a, b)
  scaling_keeps_order(
    distance_squared(a.center, b.center),
    square(job.drilled_units(a) + job.drilled_units(b)),
    placement.denominator.value(),
  )
}

proof fn scaling_keeps_order(distance: Int, diameters: Int, over: Int) {
  require over > 0
  claim if 4_000_000_000_000 * distance > diameters {
    4_000_000_000_000 * (distance * square(over)) > diameters * square(over)
  }
}
