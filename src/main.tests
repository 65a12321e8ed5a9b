// These tests run the real main on a simulated machine. So do those in end_to_end/, which use the
// helpers here.
import server/scenarios { CommandResult, run_command, start_command, write_file }

// Starts the machine with three small files, which a test may overwrite.
pub fn with_tool(scene: fn()) {
  files = [
    ("bracket", "0 0 4\n50 0 5\n0 20 3\n"),
    ("plate", "100 100 4\n130 140 5\n84 112 3\n"),
    ("loose", "100 100 4.2\n130 140 5\n"),
  ]
  scenarios.run(main, autostart: false, files: files.map(x => (x.0, x.1.bytes)), scene)
}

pub fn refusal(message: Str) -> CommandResult {
  CommandResult { exit_code: 2, stderr: "holematch: {message}\n" }
}

// Runs the command on a bracket and a plate that have this text.
pub fn expect_result(bracket: Str, plate: Str, options: Str, expected: CommandResult) {
  with_tool(() => {
    write_file("bracket", bracket)
    write_file("plate", plate)
    expect run_command("bracket plate {options}".trim()) == expected
  })
}

// The first entry for the files "bracket" and "plate".
pub const best = """

  1. 3 of 3 holes line up
    face up, turned about 53.130 degrees (cos 3/5, sin 4/5)
    origin at (100, 100)
    (0, 0): lines up with (100, 100)
    (50, 0): lines up with (130, 140)
    (0, 20): lines up with (84, 112)

  """

test "finding nothing exits with 1" with scenarios {
  with_tool(() => {
    expect run_command("bracket loose")
      == CommandResult { exit_code: 1, stdout: "No placements.\n" }
  })
}

test "a reader that goes away ends the tool with 141" with scenarios {
  with_tool(() => {
    process = start_command("bracket plate")
    process.close_output()
    expect process.wait_for_exit(1m) == 141
  })
}

const example_bracket: [u8] = embed "../examples/bracket.txt"
const example_plate: [u8] = embed "../examples/plate.txt"
const readme: [u8] = embed "../README.md"

test "the README's example runs as it's shown" with scenarios {
  stdout = """
    The best 1 of 4 placements.

    1. 3 of 4 holes line up
      face up, turned about 53.130 degrees (cos 3/5, sin 4/5)
      origin at (100, 100)
      (0, 0): lines up with (100, 100)
      (50, 0): lines up with (130, 140)
      (0, 20): lines up with (84, 112)
      (25, 11): drill 3.5 at (531/5, 633/5), about (106.200, 126.600)

    """
  with_tool(() => {
    write_file("bracket", example_bracket)
    write_file("plate", example_plate)
    expect run_command("bracket plate --top 1") == CommandResult { stdout }
  })

  expect readme.contains(example_bracket) and readme.contains(example_plate)
  expect readme.contains(stdout)
}
