// Two holes that are apart in the bracket merge if an oversize makes them touch or overlap. A
// placement may not drill both.
import ./exact { Spot, compare_with_radius, distance_squared, square }
import ./fit { is_usable }
import ./job { Job }
import ./measures { Hole, Point, grid_distance, steps_apart, units_per_radius }
import ./pair_index { Pair }
import ./placement { Placement }

part proofs/merging

// Holes at these two centers of the bracket, with diameters that add up to this many millionths,
// neither touch nor overlap.
pub spec fn are_apart(a: Point, b: Point, diameters: Int) -> Bool {
  opaque
  4_000_000_000_000 * distance_squared(a, b) > square(diameters)
}

// The holes are apart in the bracket, but wouldn't be if both were drilled.
pub spec fn would_merge(job: Job, a: Hole, b: Hole) -> Bool {
  opaque
  are_apart(a.center, b.center, a.diameter.units + b.diameter.units)
    and not are_apart(a.center, b.center, job.drilled_units(a) + job.drilled_units(b))
}

pub spec fn merges_holes(job: Job, placement: Placement) -> Bool {
  opaque
  any a in job.bracket.holes {
    any b in job.bracket.holes {
      would_merge(job, a, b) and not job.lines_up(placement, a) and not job.lines_up(placement, b)
    }
  }
}

// There's metal on the plate between the holes that are drilled for a and for b.
pub spec fn drills_apart(job: Job, placement: Placement, a: Hole, b: Hole) -> Bool {
  (one, other) = (placement.image(a.center), placement.image(b.center))
  4_000_000_000_000 * (square(one.x - other.x) + square(one.y - other.y))
    > square(job.drilled_units(a) + job.drilled_units(b)) * square(one.over)
}

// The list has just the pairs that would merge.
pub spec fn are_merging_pairs(job: Job, pairs: [Pair]) -> Bool {
  opaque
  holes = job.bracket.holes
  (every pair in pairs {
    pair.second < holes.size and would_merge(job, holes[pair.first], holes[pair.second])
  })
    and every second in 0..holes.size {
      every first in 0..second {
        if would_merge(job, holes[first], holes[second]) {
          any pair in pairs { pair.is_at(first, second) }
        }
      }
    }
}

fn has_metal_between(a: Point, b: Point, diameters: i128) -> Bool {
  require diameters >= 0
  claim result == are_apart(a, b, diameters)

  // The straight distance is at least half of this one, which needs no big integers.
  proof far_holes_are_apart(a, b, diameters)
  if grid_distance(a, b) * units_per_radius > 2 * diameters { return true }

  compare_with_radius(Spot.between(a, b), diameters) > 0
}

// A placement keeps distances, so this is the same wherever the bracket is laid.
fn is_merging_pair(job: Job, a: Hole, b: Hole) -> Bool {
  claim result == would_merge(job, a, b)

  own = i128(a.diameter.units) + b.diameter.units
  drilled = own + 2 * i128(job.oversize.units)
  not has_metal_between(a.center, b.center, drilled) and has_metal_between(a.center, b.center, own)
}

// Returns the pairs of the bracket's holes that can't both be drilled.
pub fn merging_pairs(job: Job) -> List<Pair> {
  claim are_merging_pairs(job, result)

  holes = job.bracket.holes
  var pairs = List<Pair>()
  for second in 0..holes.size {
    for first in 0..second {
      if is_merging_pair(job, holes[first], holes[second]) { pairs.push(Pair { first, second }) }
    }
  }

  pairs
}
