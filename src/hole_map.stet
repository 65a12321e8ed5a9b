// Finds the holes that are near a point, without looking at all of them.
import ./measures { Hole, has_distinct_centers, is_in_square, left_to_right }

type Axis = x | y

fn Axis.of(self, hole: Hole) -> Int {
  match self {
    :x => hole.center.x
    :y => hole.center.y
  }
}

spec fn Axis.orders(self, holes: [Hole]) -> Bool {
  every j in 0..holes.size {
    every i in 0..j { @of(holes[i]) <= @of(holes[j]) }
  }
}

// Bisection narrows the holes down along one axis, which is no help on a plate that's long the
// other way. So they're kept in order along both.
pub type HoleMap {
  pub readonly holes: List<Hole>,
  bottom_to_top: List<Hole>,
  short: Size,  // A strip of up to this many holes is quick enough to look through.
}
  claim Axis.x.orders(@holes) and Axis.y.orders(@bottom_to_top)
  claim is_permutation(@bottom_to_top, @holes)

pub fn HoleMap.new(holes: [Hole]) -> HoleMap {
  claim is_permutation(result.holes, holes)

  HoleMap {
    holes: holes.sorted_by(left_to_right),
    bottom_to_top: holes.sorted_by(hole => hole.center.y),
    short: 2 * holes.size.isqrt(),  // This is two columns of a square grid.
  }
}

// Returns the holes whose centers are within this distance of the middle, along the axis.
inline fn strip(holes: [Hole], axis: Axis, middle: i128, distance: i128, short: Size) -> [Hole] {
  require distance >= 0
  proved require axis.orders(holes)
  claim every hole in holes {
    if middle - distance <= axis.of(hole) <= middle + distance { result.has(hole) }
  }

  claim every hole in result { holes.has(hole) }
  claim if has_distinct_centers(holes) { has_distinct_centers(result) }

  (low, high) = (middle - distance, middle + distance)
  start = holes.partition_point(hole => axis.of(hole) < low)

  // Most strips are short, and then only a few holes need bisecting to find the end.
  is_short = holes.size - start > short and axis.of(holes[start + short]) > high
  rest = if is_short { holes[start..start + short] } else { holes[start..] }
  end = start + rest.partition_point(hole => axis.of(hole) <= high)
  holes[start..end]
}

// Returns the holes whose centers are within this distance of (x, y) along both axes, and maybe
// others. They're in no set order.
pub fn HoleMap.near(self, x: i128, y: i128, distance: i128) -> [Hole] {
  require distance >= 0
  claim every hole in @holes {
    if is_in_square(hole.center, x, y, distance) { result.has(hole) }
  }

  claim every hole in result { @holes.has(hole) }
  claim if has_distinct_centers(@holes) { has_distinct_centers(result) }

  column = strip(@holes, :x, x, distance, @short)
  if column.size <= @short { return column }
  row = strip(@bottom_to_top, :y, y, distance, @short)
  if row.size < column.size { row } else { column }
}
