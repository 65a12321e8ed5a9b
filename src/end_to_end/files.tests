// Worked examples of the files that are accepted, and of what's said about the rest.
import server/scenarios { CommandResult, run_command, write_file }
import ../main { expect_result, refusal, with_tool }

test "a file may have a byte-order mark, tabs, CR LF and no final line break" with scenarios {
  bracket = "\u{feff}# X Y D\r\n0\t0\t4\r\n\r\n30 0 5 # right\r\n10 20 6"
  plate = "0 0 4\n30 0 5\n13 24 4\n"
  stdout = """
    1 placement.

    1. 2 of 3 holes line up
      flipped, turned 180 degrees
      origin at (0, 0)
      (0, 0): lines up with (0, 0)
      (30, 0): lines up with (30, 0)
      (10, 20): drill 6 at (10, -20)

    """
  expect_result(bracket, plate, "--top 9", CommandResult { stdout })
}

test "bad input exits with 2, and says where" with scenarios {
  with_tool(() => {
    expect run_command("bracket absent") == refusal("absent: no such file or folder")

    write_file("bad", "0 0 4\n1 2\n")
    expect run_command(each("bad plate", "bracket bad"))
      == refusal("bad: line 2: expected X Y DIAMETER, with spaces between them")
  })
}

test "a polygon that crosses itself is refused" with scenarios {
  bracket = "0 0 4\n30 0 5\n"
  plate = "10 10 4\n40 10 5\nnodrill polygon 0 20  20 40  20 20  0 40\n"
  expect_result(bracket, plate, "", refusal("plate: line 3: the polygon's sides cross or touch"))
}

test "a hole in an L's hollow is refused" with scenarios {
  bracket = "0 0 4\n30 0 5\n"
  plate = "10 10 4\n40 40 5\noutline polygon 0 0  60 0  60 30  20 30  20 60  0 60\n"
  expect_result(
    bracket,
    plate,
    "",
    refusal("plate: line 2: the hole's center is outside the outline"),
  )
}

test "a repeated center is reported before a hole that's outside the outline" with scenarios {
  bracket = "0 0 4\n30 0 5\n"
  plate = "outline circle 0 0 100\n90 0 4\n0 0 4\n\n0 0 5\n"
  message = "plate: line 5: an earlier line has a hole with the same center"
  expect_result(bracket, plate, "", refusal(message))
}

test "a comment that goes on after CR alone is refused" with scenarios {
  bracket = "0 0 4\n30 0 5\n10 20 6\n"
  plate = "0 0 4\n30 0 5 # right\r10 21 6\n"
  message =
    "plate: line 2: a line must end with LF or CR LF, and not with another kind of line break"
  expect_result(bracket, plate, "", refusal(message))
}
