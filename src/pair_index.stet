// The pairs of the bracket's holes, indexed by how far apart they are.
import big { Integer }
import ./exact { distance_squared, squared_distance }
import ./measures { Hole, Point, grid_distance, steps_apart }

part proofs/pair_index

// The positions of two of the bracket's holes in its list.
pub data Pair { first: Size, second: Size } where first < second

pub spec fn Pair.is_at(self, first: Int, second: Int) -> Bool {
  @first == first and @second == second
}

// The bracket's pairs by squared distance. No pair is farther apart than the span.
pub data PairIndex { pairs: Map<Integer, List<Pair>>, span: i128 }

// How many times the index has this pair under this key.
pub spec fn times_indexed(
  pairs: Map<Integer, List<Pair>>,
  key: Integer,
  first: Int,
  second: Int,
) -> Int {
  if pairs.get(key) is some(list) { list.count(pair => pair.is_at(first, second)) } else { 0 }
}

pub spec fn PairIndex.covers(self, holes: [Hole]) -> Bool {
  opaque
  every second in 0..holes.size {
    every first in 0..second {
      steps_apart(holes[first].center, holes[second].center) <= @span and every key: Integer {
        if key.value() == distance_squared(holes[first].center, holes[second].center) {
          times_indexed(@pairs, key, first, second) == 1
        }
      }
    }
  }
}

pub fn PairIndex.new(holes: [Hole]) -> PairIndex {
  claim result.covers(holes)

  var pairs = Map<Integer, List<Pair>>(), span: i128 = 0
  for second in 0..holes.size {
    for first in 0..second {
      invariant is_indexed_up_to(pairs, span, holes, first, second)

      (a, b) = (holes[first].center, holes[second].center)
      distance = squared_distance(a, b)
      prove every key: Integer { (key == distance) == (key.value() == distance.value()) } by {
        key.equals_by_value(distance)
      }

      pairs.get_or_insert(distance, []).push(Pair { first, second })
      span = max(span, grid_distance(a, b))
    }
  }

  PairIndex { pairs, span }
}

// Returns the pairs of the bracket's holes that are as far apart as p and q.
pub fn PairIndex.pairs_for(self, p: Point, q: Point) -> [Pair] {
  if (i128(q.x) - p.x).abs() > @span or (i128(q.y) - p.y).abs() > @span { return [] }
  @pairs.get(squared_distance(p, q)) else []
}
