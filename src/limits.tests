import ./holes { Pattern }
import ./plate { Plate }
import ./wall { Wall }

// Returns how many placements are listed, and then how many are left out for each reason.
fn tally(moved: Str, plate: Str, wall: Wall = 0) -> List<Int> {
  Listing { fits, left_out } = listing(Job {
    bracket: Pattern.parse(moved),
    plate: Plate.new(Pattern.parse(plate)),
    tolerance: 0,
    wall,
  })

  [fits.size, left_out.outline, left_out.no_drill, left_out.thin_wall]
}

// On these two holes, the bracket's third is drilled at (10, 20) or at (10, -20).
const pair = "0 0 4\n30 0 5\n"
const bracket = "0 0 4\n30 0 5\n10 20 6\n"

test "a gap that equals the wall is enough" {
  expect tally(bracket, pair + "16 28 2", wall: 6) == [2, 0, 0, 0]
  expect tally(bracket, pair + "16 28 2", wall: 6.000001) == [1, 0, 0, 1]
}

test "a placement that breaks in isn't counted as left out" {
  expect tally(bracket, pair + "16 28 14", wall: each(0, 1)) == [1, 0, 0, 0]
}

test "holes that line up need no wall, and nor do two new ones" {
  expect tally(pair, pair + "3 0 1", wall: 100) == [2, 0, 0, 0]
  expect tally(bracket + "13 20 3", pair, wall: 10) == [2, 0, 0, 0]
}

test "the widest wall doesn't overflow" {
  expect tally(bracket, pair, wall: 9223372036854.775807) == [0, 0, 0, 2]
}
