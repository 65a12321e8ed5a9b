// Worked examples in which a hole has to be told from others in its column or row of the plate.
import server/scenarios { CommandResult }
import ../main { expect_result }

// Returns a plate with holes of diameter 6, at a pitch of 25.
fn perforated(columns: Size, rows: Size) -> Text {
  var plate = ""
  for column in 0..columns {
    for row in 0..rows { plate.add("{25 * column} {25 * row} 6\n") }
  }

  plate
}

test "a perforated plate takes a bracket of eight holes" with scenarios {
  bracket = "0 0 6\n50 0 6\n0 75 6\n50 75 6\n25 112 6\n100 0 6\n100 75 6\n63 37 6\n"
  plate = perforated(8, 8)
  stdout = """
    The best 2 of 1,584 placements.

    1. 6 of 8 holes line up
      face up, turned 0 degrees
      origin at (0, 0)
      (0, 0): lines up with (0, 0)
      (50, 0): lines up with (50, 0)
      (0, 75): lines up with (0, 75)
      (50, 75): lines up with (50, 75)
      (25, 112): drill 6 at (25, 112)
      (100, 0): lines up with (100, 0)
      (100, 75): lines up with (100, 75)
      (63, 37): drill 6 at (63, 37)

    2. 6 of 8 holes line up
      face up, turned 0 degrees
      origin at (0, 25)
      (0, 0): lines up with (0, 25)
      (50, 0): lines up with (50, 25)
      (0, 75): lines up with (0, 100)
      (50, 75): lines up with (50, 100)
      (25, 112): drill 6 at (25, 137)
      (100, 0): lines up with (100, 25)
      (100, 75): lines up with (100, 100)
      (63, 37): drill 6 at (63, 62)

    """
  expect_result(bracket, plate, "--top 2", CommandResult { stdout })
}

test "a perforated plate takes an oversize and a wall" with scenarios {
  bracket = "0 0 6\n50 0 6\n0 75 6\n50 75 6\n25 112 6\n"
  plate = perforated(9, 7)
  stdout = """
    The best 1 of 680 placements.
    Left out: 0 by the outline, 0 by no-drill areas, 464 by walls to holes.

    1. 4 of 5 holes line up
      face up, turned 0 degrees
      origin at (0, 0)
      (0, 0): lines up with (0, 0)
      (50, 0): lines up with (50, 0)
      (0, 75): lines up with (0, 75)
      (50, 75): lines up with (50, 75)
      (25, 112): drill 6.5 at (25, 112)

    """
  expect_result(bracket, plate, "--oversize 0.5 --wall 5.75 --top 1", CommandResult { stdout })
}

test "a new hole may not touch one beside it, but may be in line with far ones" with scenarios {
  bracket = "0 0 4\n30 0 5\n10 20 6\n"
  plate = "0 0 4\n30 0 5\n17 20 8\n3 -20 7.999999\n10 90 8\n90 -20 8\n"
  stdout = """
    1 placement.

    1. 2 of 3 holes line up
      flipped, turned 180 degrees
      origin at (0, 0)
      (0, 0): lines up with (0, 0)
      (30, 0): lines up with (30, 0)
      (10, 20): drill 6 at (10, -20)

    """
  expect_result(bracket, plate, "", CommandResult { stdout })
}

test "a wide hole is met among negative coordinates" with scenarios {
  bracket = "0 0 4\n50 0 5\n25 11 3.5\n"
  plate = "-100 -100 4\n-130 -140 5\n-107 -106 40\n-500 -127 4\n"
  stdout = "No placements.\n"
  expect_result(bracket, plate, "", CommandResult { exit_code: 1, stdout })
}

test "a hole lines up even if its drill would meet an earlier one" with scenarios {
  bracket = "0 0 4\n30 0 5\n10 20 6\n"
  plate = "0 0 4\n30 0 5\n9 19 7.5\n10 20 6\n10 -27 7\n"
  stdout = """
    4 placements.

    1. 3 of 3 holes line up
      face up, turned 0 degrees
      origin at (0, 0)
      (0, 0): lines up with (0, 0)
      (30, 0): lines up with (30, 0)
      (10, 20): lines up with (10, 20)

    2. 2 of 3 holes line up
      flipped, turned 90 degrees
      origin at (30, 30)
      (0, 0): drill 4.5 at (30, 30)
      (30, 0): lines up with (30, 0)
      (10, 20): lines up with (10, 20)

    3. 2 of 3 holes line up
      flipped, turned 180 degrees
      origin at (0, 0)
      (0, 0): lines up with (0, 0)
      (30, 0): lines up with (30, 0)
      (10, 20): drill 6.5 at (10, -20)

    4. 2 of 3 holes line up
      flipped, turned about 306.870 degrees (cos 3/5, sin -4/5)
      origin at (0, 0)
      (0, 0): lines up with (0, 0)
      (30, 0): drill 5.5 at (-18, 24)
      (10, 20): lines up with (10, 20)

    """
  expect_result(bracket, plate, "--oversize 0.5", CommandResult { stdout })
}
