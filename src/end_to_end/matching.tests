// Worked examples of the main job: which holes line up, and how the placements are listed.
import server/scenarios { CommandResult, run_command }
import ../main { best, expect_result, with_tool }

test "the placements are printed, best first" with scenarios {
  with_tool(() => {
    result = run_command("bracket plate")
    expect result.exit_code == 0 and result.stderr == ""
    expect result.stdout.starts_with("4 placements.\n{best}\n2. 2 of 3 holes line up\n")
    expect result.stdout.count(": drill ") == 3
  })
}

test "placements with one side and angle go by the plate holes that they match" with scenarios {
  bracket = "0 0 4\n20 0 4\n"
  plate = "0 40 4\n0 0 4\n-50 90 4\n0 20 4\n-50 70 4\n"
  stdout = """
    The best 7 of 12 placements.

    1. 2 of 2 holes line up
      face up, turned 90 degrees
      origin at (-50, 70)
      (0, 0): lines up with (-50, 70)
      (20, 0): lines up with (-50, 90)

    2. 2 of 2 holes line up
      face up, turned 90 degrees
      origin at (0, 0)
      (0, 0): lines up with (0, 0)
      (20, 0): lines up with (0, 20)

    3. 2 of 2 holes line up
      face up, turned 90 degrees
      origin at (0, 20)
      (0, 0): lines up with (0, 20)
      (20, 0): lines up with (0, 40)

    4. 2 of 2 holes line up
      face up, turned 270 degrees
      origin at (-50, 90)
      (0, 0): lines up with (-50, 90)
      (20, 0): lines up with (-50, 70)

    5. 2 of 2 holes line up
      face up, turned 270 degrees
      origin at (0, 20)
      (0, 0): lines up with (0, 20)
      (20, 0): lines up with (0, 0)

    6. 2 of 2 holes line up
      face up, turned 270 degrees
      origin at (0, 40)
      (0, 0): lines up with (0, 40)
      (20, 0): lines up with (0, 20)

    7. 2 of 2 holes line up
      flipped, turned 90 degrees
      origin at (-50, 90)
      (0, 0): lines up with (-50, 90)
      (20, 0): lines up with (-50, 70)

    """
  expect_result(bracket, plate, "--top 7", CommandResult { stdout })
}

test "an origin that's between whole numbers is given exactly, and as a decimal" with scenarios {
  bracket = "1 0 4\n14 0 5\n1 20 3\n"
  plate = "0 0 4\n5 12 5\n"
  stdout = """
    2 placements.

    1. 2 of 3 holes line up
      face up, turned about 67.380 degrees (cos 5/13, sin 12/13)
      origin at (-5/13, -12/13), about (-0.385, -0.923)
      (1, 0): lines up with (0, 0)
      (14, 0): lines up with (5, 12)
      (1, 20): drill 3 at (-240/13, 100/13), about (-18.462, 7.692)

    2. 2 of 3 holes line up
      flipped, turned about 247.380 degrees (cos -5/13, sin -12/13)
      origin at (-5/13, -12/13), about (-0.385, -0.923)
      (1, 0): lines up with (0, 0)
      (14, 0): lines up with (5, 12)
      (1, 20): drill 3 at (240/13, -100/13), about (18.462, -7.692)

    """
  expect_result(bracket, plate, "", CommandResult { stdout })
}

test "--tolerance lets sizes differ by that much" with scenarios {
  with_tool(() => {
    expect run_command("bracket loose --tolerance 0.2").stdout.starts_with("2 placements.\n")
    expect run_command("bracket loose --tolerance 0.199999").exit_code == 1
  })
}

test "a plate's hole may be larger or smaller by the tolerance, but no more" with scenarios {
  bracket = "0 0 4\n30 0 5\n10 20 6\n"
  plate = "0 0 4.25\n30 0 4.75\n10 20 6.250001\n"
  stdout = """
    1 placement.

    1. 2 of 3 holes line up
      flipped, turned 180 degrees
      origin at (0, 0)
      (0, 0): lines up with (0, 0)
      (30, 0): lines up with (30, 0)
      (10, 20): drill 6 at (10, -20)

    """
  expect_result(bracket, plate, "--tolerance 0.25", CommandResult { stdout })
}
