import ./measures { Allowance }
import ./testing/jobs { job_from_text }

// Returns how many placements are listed, and then how many are left out for each reason.
fn tally(moved: Str, plate: Str, wall: Allowance = 0, oversize: Allowance = 0) -> List<Int> {
  Listing { fits, left_out } = listing(job_from_text(moved, plate, wall: wall, oversize: oversize))
  [fits.size, left_out.outline, left_out.no_drill, left_out.wall_to_hole]
}

// On these two holes, the bracket's third is drilled at (10, 20) or at (10, -20).
const pair = "0 0 4\n30 0 5\n"
const bracket = "0 0 4\n30 0 5\n10 20 6\n"

test "a gap that equals the wall is enough" {
  expect tally(bracket, pair + "16 28 2", wall: 6) == [2, 0, 0, 0]
  expect tally(bracket, pair + "16 28 2", wall: 6.000001) == [1, 0, 0, 1]
}

test "a placement that breaks in isn't counted as left out" {
  expect tally(bracket, pair + "16 28 14", wall: each(0, 1)) == [1, 0, 0, 0]
}

test "holes that line up need no wall, and nor do two new ones" {
  expect tally(pair, pair + "3 0 1", wall: 100) == [2, 0, 0, 0]
  expect tally(bracket + "13 20 3", pair, wall: 10) == [2, 0, 0, 0]
}

test "the widest wall doesn't overflow" {
  expect tally(bracket, pair, wall: 9223372036854.775807) == [0, 0, 0, 2]
}

test "a hole may come as near to a round outline as the wall, but never touch it" {
  // One hole's center is 10 from the circle's, and the other's is 50.
  expect tally(bracket, pair + "outline circle 10 30 106.000001") == [2, 0, 0, 0]
  expect tally(bracket, pair + "outline circle 10 30 106") == [1, 1, 0, 0]
  expect tally(bracket, pair + "outline circle 10 30 110", wall: 2) == [2, 0, 0, 0]
  expect tally(bracket, pair + "outline circle 10 30 110", wall: 2.000001) == [1, 1, 0, 0]
}

test "a hole at the middle of a round outline still has to fit in it" {
  expect tally(bracket, pair + "outline circle 10 20 60", wall: 100) == [0, 2, 0, 0]
}

test "a hole may come as near to a round area as the wall, but never touch it" {
  expect tally(bracket, pair + "nodrill circle 13 24 3.999999") == [2, 0, 0, 0]
  expect tally(bracket, pair + "nodrill circle 13 24 4") == [1, 0, 1, 0]
  expect tally(bracket, pair + "nodrill circle 13 24 2", wall: 1) == [2, 0, 0, 0]
  expect tally(bracket, pair + "nodrill circle 13 24 2", wall: 1.000001) == [1, 0, 1, 0]
  expect tally(bracket, pair + "nodrill circle 10 20 {each(1, 30)}") == [1, 0, 1, 0]
}

test "holes that line up may be in an area, or on the outline" {
  expect tally(pair, pair + "nodrill circle 0 0 100\noutline circle 15 0 30", wall: 1)
    == [2, 0, 0, 0]
}

test "a placement is counted under the first reason that any of its holes fails" {
  // The first hole to drill is too near a hole, the second is in an area, and the third is far off.
  moved = bracket + "20 20 1\n15 60 1"
  (thin, areas) =
    (pair + "10 24 1\n10 -24 1\n", "nodrill circle 20 20 1\nnodrill circle 20 -20 1\n")
  expect tally(moved, thin, wall: 1) == [0, 0, 0, 2]
  expect tally(moved, thin + areas, wall: 1) == [0, 0, 2, 0]
  expect tally(moved, thin + areas + "outline circle 15 0 100", wall: 1) == [0, 2, 0, 0]
}

test "the bracket's shapes have no effect" {
  expect tally(bracket + "outline circle 15 5 32\nnodrill circle 10 0 100", pair) == [2, 0, 0, 0]
}

test "the gap to a polygon is to its nearest side or corner, either way round" {
  // Each of these is 10 from (10, 20): a level side, a sloping one, and a corner.
  corners =
    each("0 30  20 30  10 40", "10 40  20 30  0 30", "20 25  12 31  30 40", "16 28  40 30  20 50")
  expect tally(bracket, pair + "nodrill polygon {corners}", wall: 7) == [2, 0, 0, 0]
  expect tally(bracket, pair + "nodrill polygon {corners}", wall: 7.000001) == [1, 0, 1, 0]
}

test "a hole may not touch a polygon, lie in it or swallow it" {
  corners = each("13 0  20 0  20 40  13 40", "-90 5  90 5  0 90", "10 21  11 21  10 22")
  expect tally(bracket, pair + "nodrill polygon {corners}") == [1, 0, 1, 0]
}

test "a hole may not touch the outline, or lie in its hollow" {
  expect tally(bracket, pair + "outline polygon 0 -24  30 -24  30 24  0 24") == [2, 0, 0, 0]
  expect tally(bracket, pair + "outline polygon 0 -24  30 -24  30 23  0 23") == [1, 1, 0, 0]
  expect tally(bracket, pair + "outline polygon 0 -30  30 -30  30 40  20 40  20 9  1 9  1 40  0 40")
    == [1, 1, 0, 0]
}

test "each limit is measured from the rim of the oversize hole" {
  // Each of these is 7 from the rim of the bracket's own hole at (10, 20).
  (obstacle, counts) = each(
    ("outline circle 10 -30 120", [1, 1, 0, 0]),
    ("outline polygon -9 -40  40 -40  40 30  -9 30", [1, 1, 0, 0]),
    ("nodrill circle 10 31 2", [1, 0, 1, 0]),
    ("nodrill polygon 0 30  20 30  10 40", [1, 0, 1, 0]),
    ("10 31 2", [1, 0, 0, 1]),
  )
  expect tally(bracket, pair + obstacle, wall: 1, oversize: 12) == [2, 0, 0, 0]
  expect tally(bracket, pair + obstacle, wall: 1, oversize: 12.000001) == counts
}

test "an oversize hole that breaks in is rejected, and isn't counted as left out" {
  expect tally(bracket, pair + "10 31 2", oversize: 13.999999) == [2, 0, 0, 0]
  expect tally(bracket, pair + "10 31 2", wall: each(0, 1), oversize: 14) == [1, 0, 0, 0]
}

test "holes that line up aren't opened up" {
  expect tally(pair, pair + "3 0 1\noutline circle 15 0 30", wall: 1, oversize: 100) == [2, 0, 0, 0]
}

test "a placement that merges two holes is rejected, and isn't counted as left out" {
  expect tally(bracket + "17 20 6", pair, oversize: 2) == [0, 0, 0, 0]
  expect tally(bracket + "17 20 6", pair, wall: 100, oversize: 2) == [0, 0, 0, 0]
  expect tally(bracket + "17 20 6", pair + "nodrill circle 10 0 90", oversize: 2) == [0, 0, 0, 0]
}

test "a keyhole may be drilled at any oversize, but the ends of a chain are judged as a pair" {
  expect tally(bracket + "16 20 6", pair, oversize: 30) == [2, 0, 0, 0]
  expect tally(bracket + "14 20 6\n18 20 6", pair, oversize: 1.999999) == [2, 0, 0, 0]
  expect tally(bracket + "14 20 6\n18 20 6", pair, oversize: 2) == [0, 0, 0, 0]
}
