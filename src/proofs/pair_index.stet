part of pair_index

// The index has just the pairs that come before this one.
spec fn is_indexed_up_to(
  pairs: Map<Integer, List<Pair>>,
  span: Int,
  holes: [Hole],
  first: Int,
  second: Int,
) -> Bool {
  every j in 0..holes.size {
    every i in 0..j {
      is_done = j < second or (j == second and i < first)
      (not is_done or steps_apart(holes[i].center, holes[j].center) <= span)
        and every key: Integer {
          is_its_key = key.value() == distance_squared(holes[i].center, holes[j].center)
          times_indexed(pairs, key, i, j) == if is_done and is_its_key { 1 } else { 0 }
        }
    }
  }
}
