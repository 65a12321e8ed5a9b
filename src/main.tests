// These tests run the real main on a simulated machine. So do those in end_to_end/, which use the
// helpers here.
import server/scenarios { CommandResult, run_command, start_command, write_file }

// Starts the machine with three small files, which a test may overwrite.
pub fn with_tool(scene: fn()) {
  files = [
    ("bracket", "0 0 4\n50 0 5\n0 20 3\n"),
    ("plate", "100 100 4\n130 140 5\n84 112 3\n"),
    ("loose", "100 100 4.2\n130 140 5\n"),
  ]
  scenarios.run(main, autostart: false, files: files.map(x => (x.0, x.1.bytes)), scene)
}

pub fn refusal(message: Str) -> CommandResult {
  CommandResult { exit_code: 2, stderr: "holematch: {message}\n" }
}

// Runs the command on a bracket and a plate that have this text.
pub fn expect_result(bracket: Str, plate: Str, options: Str, expected: CommandResult) {
  with_tool(() => {
    write_file("bracket", bracket)
    write_file("plate", plate)
    expect run_command("bracket plate {options}".trim()) == expected
  })
}

// The first entry for the files "bracket" and "plate".
pub const best = """

  1. 3 of 3 holes line up
    face up, turned about 53.130 degrees (cos 3/5, sin 4/5)
    origin at (100, 100)
    (0, 0): lines up with (100, 100)
    (50, 0): lines up with (130, 140)
    (0, 20): lines up with (84, 112)

  """

test "the placements are printed, best first" with scenarios {
  with_tool(() => {
    result = run_command("bracket plate")
    expect result.exit_code == 0 and result.stderr == ""
    expect result.stdout.starts_with("4 placements.\n{best}\n2. 2 of 3 holes line up\n")
    expect result.stdout.count(": drill ") == 3
  })
}

test "finding nothing exits with 1" with scenarios {
  with_tool(() => {
    expect run_command("bracket loose")
      == CommandResult { exit_code: 1, stdout: "No placements.\n" }
  })
}

test "--tolerance lets sizes differ by that much" with scenarios {
  with_tool(() => {
    expect run_command("bracket loose --tolerance 0.2").stdout.starts_with("2 placements.\n")
    expect run_command("bracket loose --tolerance 0.199999").exit_code == 1
  })
}

test "bad input exits with 2, and says where" with scenarios {
  with_tool(() => {
    expect run_command("bracket absent") == refusal("absent: no such file or folder")

    write_file("bad", "0 0 4\n1 2\n")
    expect run_command(each("bad plate", "bracket bad"))
      == refusal("bad: line 2: expected X Y DIAMETER, with spaces between them")
  })
}

test "a reader that goes away ends the tool with 141" with scenarios {
  with_tool(() => {
    process = start_command("bracket plate")
    process.close_output()
    expect process.wait_for_exit(1m) == 141
  })
}

const example_bracket: [u8] = embed "../examples/bracket.txt"
const example_plate: [u8] = embed "../examples/plate.txt"

test "the README's example" with scenarios {
  with_tool(() => {
    write_file("bracket", example_bracket)
    write_file("plate", example_plate)
    expect run_command("bracket plate --top 1").stdout == """
      The best 1 of 4 placements.

      1. 3 of 4 holes line up
        face up, turned about 53.130 degrees (cos 3/5, sin 4/5)
        origin at (100, 100)
        (0, 0): lines up with (100, 100)
        (50, 0): lines up with (130, 140)
        (0, 20): lines up with (84, 112)
        (25, 11): drill 3.5 at (531/5, 633/5), about (106.200, 126.600)

      """
  })
}

test "a polygon that crosses itself is refused" with scenarios {
  bracket = "0 0 4\n30 0 5\n"
  plate = "10 10 4\n40 10 5\nnodrill polygon 0 20  20 40  20 20  0 40\n"
  expect_result(bracket, plate, "", refusal("plate: line 3: the polygon's sides cross or touch"))
}

test "a hole in an L's hollow is refused" with scenarios {
  bracket = "0 0 4\n30 0 5\n"
  plate = "10 10 4\n40 40 5\noutline polygon 0 0  60 0  60 30  20 30  20 60  0 60\n"
  expect_result(
    bracket,
    plate,
    "",
    refusal("plate: line 2: the hole's center is outside the outline"),
  )
}
