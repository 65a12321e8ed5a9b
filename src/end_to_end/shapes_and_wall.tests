// Worked examples of the wall, outlines and no-drill areas.
import server/scenarios { CommandResult, run_command, write_file }
import ../main { expect_result, with_tool }

test "--wall leaves out what's too near a hole, and the heading goes by the rest" with scenarios {
  with_tool(() => {
    // Face up, the third hole is 20 from the first and 10 from the last, less their radii.
    write_file("plate", "0 0 4\n50 0 5\n0 30 1\n")
    expect run_command("bracket plate --wall 8") == run_command("bracket plate")

    result = run_command("bracket plate --wall 8.000001")
    expect result.exit_code == 0 and result.stdout.starts_with("""
      1 placement.
      Left out: 0 by the outline, 0 by no-drill areas, 1 by walls to holes.

      1. 2 of 3 holes line up
        flipped, turned 180 degrees
      """)

    expect run_command("bracket plate --wall 16.5") == result
    expect run_command("bracket plate --wall 16.500001") == CommandResult {
      exit_code: 1,
      stdout: "No placements.\nLeft out: 0 by the outline, 0 by no-drill areas, 2 by walls to holes.\n",
    }
  })
}

test "a new hole needs its wall to a plate hole that lines up" with scenarios {
  bracket = "0 0 4\n30 0 5\n6 8 6\n"
  plate = "0 0 4\n30 0 5\n"
  stdout = """
    No placements.
    Left out: 0 by the outline, 0 by no-drill areas, 2 by walls to holes.

    """
  expect_result(bracket, plate, "--wall 5.000001", CommandResult { exit_code: 1, stdout })
}

test "a wall of 0.001 leaves out a hole that only its exact position would keep clear"
    with scenarios {
  with_tool(() => {
    write_file("bracket", "0 0 1\n13 0 2\n0 20 3\n")
    write_file("plate", "0 0 1\n5 12 2\n-23 8 6.097\n")
    overlapping = "about (-18.462, 7.692)"
    expect run_command("bracket plate").stdout.contains(overlapping)

    with_wall = run_command("bracket plate --wall 0.001").stdout
    expect with_wall.starts_with("1 placement.\n") and not with_wall.contains(overlapping)
  })
}

test "the bracket may overhang, a keyhole needs no wall, and a notch is fine" with scenarios {
  bracket = """
    outline polygon -5 -5  200 -5  200 200  -5 200
    0 0 4
    30 0 5
    10 20 6
    13 20 3  # a keyhole
    nodrill circle 20 30 100

    """
  plate = "10 10 4\n40 10 5\noutline polygon 0 0  30 0  60 0  60 40  0 40\n60 20 3  # a notch\n"
  stdout = """
    1 placement.
    Left out: 1 by the outline, 0 by no-drill areas, 0 by walls to holes.

    1. 2 of 4 holes line up
      face up, turned 0 degrees
      origin at (10, 10)
      (0, 0): lines up with (10, 10)
      (30, 0): lines up with (40, 10)
      (10, 20): drill 6 at (20, 30)
      (13, 20): drill 3 at (23, 30)

    """
  expect_result(bracket, plate, "--wall 7", CommandResult { stdout })
}

test "a gap to an L's inner corner may equal the wall" with scenarios {
  bracket = "0 0 4\n30 0 5\n7 16 4\n"
  plate = "outline polygon 0 60  20 60  20 30  60 30  60 0  0 0  # an L\n10 10 4\n40 10 5\n"
  stdout = """
    1 placement.
    Left out: 1 by the outline, 0 by no-drill areas, 0 by walls to holes.

    1. 2 of 3 holes line up
      face up, turned 0 degrees
      origin at (10, 10)
      (0, 0): lines up with (10, 10)
      (30, 0): lines up with (40, 10)
      (7, 16): drill 4 at (17, 26)

    """
  expect_result(bracket, plate, "--wall 3", CommandResult { stdout })
}

test "a gap to an L's inner corner may not be a millionth less than the wall" with scenarios {
  bracket = "0 0 4\n30 0 5\n7 16 4\n"
  plate = "outline polygon 0 60  20 60  20 30  60 30  60 0  0 0  # an L\n10 10 4\n40 10 5\n"
  stdout = """
    No placements.
    Left out: 2 by the outline, 0 by no-drill areas, 0 by walls to holes.

    """
  expect_result(bracket, plate, "--wall 3.000001", CommandResult { exit_code: 1, stdout })
}

test "a round plate takes a hole between whole numbers" with scenarios {
  bracket = "0 0 4\n50 0 5\n25 11 3.5\n"
  plate = """
    100 100 4
    130 140 5
    outline circle 100 130 65.5
    nodrill circle 100 100 12.5  # around a hole that lines up
    nodrill polygon 80 140  95 150  90 160

    """
  stdout = """
    1 placement.
    Left out: 1 by the outline, 0 by no-drill areas, 0 by walls to holes.

    1. 2 of 3 holes line up
      face up, turned about 53.130 degrees (cos 3/5, sin 4/5)
      origin at (100, 100)
      (0, 0): lines up with (100, 100)
      (50, 0): lines up with (130, 140)
      (25, 11): drill 3.5 at (531/5, 633/5), about (106.200, 126.600)

    """
  expect_result(bracket, plate, "--wall 3", CommandResult { stdout })
}

test "areas that touch, hold or lie within a hole all keep it out" with scenarios {
  bracket = "0 0 4\n30 0 5\n10 20 6\n"
  plate = """
    0 0 4
    30 0 5
    0 100 4
    30 100 5
    100 0 4
    100 30 5
    nodrill circle 13 24 4  # just touched
    nodrill polygon 0 -30  20 -30  20 -10  0 -10
    nodrill polygon 11 120  12 120  11 121  # smaller than the drill
    nodrill polygon 13 70  20 70  20 90  13 90
    nodrill circle 80 10 30
    nodrill circle 123 14 3.999999

    """
  stdout = """
    1 placement.
    Left out: 0 by the outline, 5 by no-drill areas, 0 by walls to holes.

    1. 2 of 3 holes line up
      flipped, turned 270 degrees
      origin at (100, 0)
      (0, 0): lines up with (100, 0)
      (30, 0): lines up with (100, 30)
      (10, 20): drill 6 at (120, 10)

    """
  expect_result(bracket, plate, "", CommandResult { stdout })
}

test "a perforated plate with a weld gives all three reasons" with scenarios {
  bracket = "0 0 6\n50 0 6\n0 75 6\n50 75 6\n25 112 6\n"
  var plate: Text = """
    outline polygon 0 0  300 0  300 300  0 300
    nodrill polygon -10 120  100 120  100 130  -10 130  # a weld

    """
  for at in 0..144 { plate.add("{12 + at / 12 * 25} {12 + at % 12 * 25} 6\n") }
  stdout = """
    The best 1 of 532 placements.
    Left out: 1,360 by the outline, 144 by no-drill areas, 892 by walls to holes.

    1. 4 of 5 holes line up
      face up, turned 0 degrees
      origin at (12, 37)
      (0, 0): lines up with (12, 37)
      (50, 0): lines up with (62, 37)
      (0, 75): lines up with (12, 112)
      (50, 75): lines up with (62, 112)
      (25, 112): drill 6 at (37, 149)

    """
  expect_result(bracket, plate, "--wall 6 --top 1", CommandResult { stdout })
}
