// Worked examples of drilling oversize, and of the holes that it would merge.
import server/scenarios { CommandResult, run_command, write_file }
import ../main { expect_result, with_tool }

test "a drill line gives the bracket's size plus the oversize" with scenarios {
  bracket = "0 0 4\n50 0 5\n25 11 3.5\n"
  plate = "100 100 4\n130 140 5\n"
  stdout = """
    2 placements.

    1. 2 of 3 holes line up
      face up, turned about 53.130 degrees (cos 3/5, sin 4/5)
      origin at (100, 100)
      (0, 0): lines up with (100, 100)
      (50, 0): lines up with (130, 140)
      (25, 11): drill 4 at (531/5, 633/5), about (106.200, 126.600)

    2. 2 of 3 holes line up
      flipped, turned about 233.130 degrees (cos -3/5, sin -4/5)
      origin at (100, 100)
      (0, 0): lines up with (100, 100)
      (50, 0): lines up with (130, 140)
      (25, 11): drill 4 at (619/5, 567/5), about (123.800, 113.400)

    """
  expect_result(bracket, plate, "--oversize 0.5", CommandResult { stdout })
}

test "a 64th of an inch is added exactly" with scenarios {
  bracket = "0 0 0.25\n3 0 0.375\n1 2 0.25\n4 3 0.484375\n"
  plate = "1 1 0.25\n1 4 0.375\n"
  stdout = """
    The best 1 of 2 placements.

    1. 2 of 4 holes line up
      face up, turned 90 degrees
      origin at (1, 1)
      (0, 0): lines up with (1, 1)
      (3, 0): lines up with (1, 4)
      (1, 2): drill 0.265625 at (-1, 2)
      (4, 3): drill 0.5 at (-2, 5)

    """
  expect_result(bracket, plate, "--oversize 0.015625 --top 1", CommandResult { stdout })
}

test "the oversize doesn't make sizes compatible" with scenarios {
  bracket = "0 0 4\n30 0 5\n10 20 6\n"
  plate = "10 10 4.5\n40 10 5.5\n"
  stdout = "No placements.\n"
  expect_result(bracket, plate, "--oversize 0.5", CommandResult { exit_code: 1, stdout })
}

test "the oversize goes with a tolerance, shapes and a wall" with scenarios {
  bracket = "0 0 4\n30 0 5\n10 20 6\n"
  plate = "10 10 3.8\n40 10 5.2\noutline polygon 0 0 60 0 60 50 0 50\nnodrill circle 50 40 8\n"
  stdout = """
    1 placement.
    Left out: 1 by the outline, 0 by no-drill areas, 0 by walls to holes.

    1. 2 of 3 holes line up
      face up, turned 0 degrees
      origin at (10, 10)
      (0, 0): lines up with (10, 10)
      (30, 0): lines up with (40, 10)
      (10, 20): drill 6.6 at (20, 30)

    """
  expect_result(bracket, plate, "--oversize 0.60 --tolerance 0.2 --wall 3", CommandResult {
    stdout,
  })
}

test "an oversize of 0 changes nothing" with scenarios {
  bracket = "0 0 4\n30 0 5\n10 20 6\n"
  plate = "10 10 4\n40 10 5\n"
  stdout = """
    The best 1 of 2 placements.

    1. 2 of 3 holes line up
      face up, turned 0 degrees
      origin at (10, 10)
      (0, 0): lines up with (10, 10)
      (30, 0): lines up with (40, 10)
      (10, 20): drill 6 at (20, 30)

    """
  expect_result(bracket, plate, "--oversize 0 --top 1", CommandResult { stdout })
}

test "--oversize leaves out a placement that only had its wall at the bracket's size"
    with scenarios {
  with_tool(() => {
    write_file("plate", "0 0 4\n50 0 5\n0 30 1\n")
    expect run_command("bracket plate --wall 7 --oversize 2").stdout
      .starts_with("2 placements.\n\n")
    expect run_command("bracket plate --wall 7 --oversize 2.000001").stdout.starts_with("""
      1 placement.
      Left out: 0 by the outline, 0 by no-drill areas, 1 by walls to holes.
      """)
  })
}

test "an oversize may not make two separate holes overlap" with scenarios {
  bracket = "0 0 4\n30 0 5\n10 20 6\n17 20 6\n"
  plate = "0 0 4\n30 0 5\n"
  stdout = "No placements.\n"
  expect_result(bracket, plate, "--oversize 1.5 --wall 3", CommandResult { exit_code: 1, stdout })
}

test "an oversize may not make two separate holes touch" with scenarios {
  bracket = "0 0 4\n30 0 5\n10 20 6\n17 20 6\n"
  plate = "0 0 4\n30 0 5\n"
  stdout = "No placements.\n"
  expect_result(bracket, plate, "--oversize 1", CommandResult { exit_code: 1, stdout })
}

test "the thinnest metal between two oversize holes is enough, whatever the wall" with scenarios {
  bracket = "0 0 4\n30 0 5\n10 20 6\n17 20 6\n"
  plate = "0 0 4\n30 0 5\n"
  stdout = """
    The best 1 of 2 placements.

    1. 2 of 4 holes line up
      face up, turned 0 degrees
      origin at (0, 0)
      (0, 0): lines up with (0, 0)
      (30, 0): lines up with (30, 0)
      (10, 20): drill 6.999999 at (10, 20)
      (17, 20): drill 6.999999 at (17, 20)

    """
  expect_result(bracket, plate, "--oversize 0.999999 --wall 3 --top 1", CommandResult { stdout })
}

test "holes that touch in the bracket may both be drilled oversize" with scenarios {
  bracket = "0 0 4\n30 0 5\n10 20 6\n16 20 6\n"
  plate = "0 0 4\n30 0 5\n"
  stdout = """
    The best 1 of 2 placements.

    1. 2 of 4 holes line up
      face up, turned 0 degrees
      origin at (0, 0)
      (0, 0): lines up with (0, 0)
      (30, 0): lines up with (30, 0)
      (10, 20): drill 7.5 at (10, 20)
      (16, 20): drill 7.5 at (16, 20)

    """
  expect_result(bracket, plate, "--oversize 1.5 --top 1", CommandResult { stdout })
}

test "an oversize may not make the ends of a chain of three holes touch" with scenarios {
  bracket = "0 0 4\n30 0 5\n10 20 6\n14 20 6\n18 20 6\n"
  plate = "0 0 4\n30 0 5\n"
  stdout = "No placements.\n"
  expect_result(bracket, plate, "--oversize 2", CommandResult { exit_code: 1, stdout })
}

test "a placement that merges holes isn't counted under the outline" with scenarios {
  bracket = "0 0 4\n30 0 5\n10 20 6\n17 20 6\n"
  plate = "0 0 4\n30 0 5\n10 20 6\noutline polygon -10 -10 40 -10 40 30 -10 30\n"
  stdout = """
    1 placement.
    Left out: 2 by the outline, 0 by no-drill areas, 0 by walls to holes.

    1. 3 of 4 holes line up
      face up, turned 0 degrees
      origin at (0, 0)
      (0, 0): lines up with (0, 0)
      (30, 0): lines up with (30, 0)
      (10, 20): lines up with (10, 20)
      (17, 20): drill 7.5 at (17, 20)

    """
  expect_result(bracket, plate, "--oversize 1.5", CommandResult { stdout })
}

test "two holes that an oversize would merge are no trouble if they line up" with scenarios {
  bracket = "0 0 4\n30 0 5\n10 20 6\n17 20 6\n"
  plate = "0 0 4\n30 0 5\n10 20 6\n17 20 6\n"
  stdout = """
    3 placements.

    1. 4 of 4 holes line up
      face up, turned 0 degrees
      origin at (0, 0)
      (0, 0): lines up with (0, 0)
      (30, 0): lines up with (30, 0)
      (10, 20): lines up with (10, 20)
      (17, 20): lines up with (17, 20)

    2. 2 of 4 holes line up
      face up, turned 180 degrees
      origin at (27, 40)
      (0, 0): drill 7 at (27, 40)
      (30, 0): drill 8 at (-3, 40)
      (10, 20): lines up with (17, 20)
      (17, 20): lines up with (10, 20)

    3. 2 of 4 holes line up
      flipped, turned 180 degrees
      origin at (0, 40)
      (0, 0): drill 7 at (0, 40)
      (30, 0): drill 8 at (30, 40)
      (10, 20): lines up with (10, 20)
      (17, 20): lines up with (17, 20)

    """
  expect_result(bracket, plate, "--oversize 3", CommandResult { stdout })
}
