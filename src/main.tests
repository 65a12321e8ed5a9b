// These tests run the real main on a simulated machine.
import server/scenarios { CommandResult, run_command, start_command, write_file }

pub fn with_tool(scene: fn()) {
  files = [
    ("bracket", "0 0 4\n50 0 5\n0 20 3\n"),
    ("plate", "100 100 4\n130 140 5\n84 112 3\n"),
    ("loose", "100 100 4.2\n130 140 5\n"),
  ]
  scenarios.run(main, autostart: false, files: files.map(x => (x.0, x.1.bytes)), scene)
}

pub fn refusal(message: Str) -> CommandResult {
  CommandResult { exit_code: 2, stderr: "holematch: {message}\n" }
}

// Runs the command on a bracket and a plate that have this text.
pub fn expect_result(bracket: Str, plate: Str, options: Str, expected: CommandResult) {
  with_tool(() => {
    write_file("bracket", bracket)
    write_file("plate", plate)
    expect run_command("bracket plate {options}".trim()) == expected
  })
}

const best = """

  1. 3 of 3 holes line up
    face up, turned about 53.130 degrees (cos 3/5, sin 4/5)
    origin at (100, 100)
    (0, 0): lines up with (100, 100)
    (50, 0): lines up with (130, 140)
    (0, 20): lines up with (84, 112)

  """

test "the placements are printed, best first" with scenarios {
  with_tool(() => {
    result = run_command("bracket plate")
    expect result.exit_code == 0 and result.stderr == ""
    expect result.stdout.starts_with("4 placements.\n{best}\n2. 2 of 3 holes line up\n")
    expect result.stdout.count(": drill ") == 3
  })
}

test "finding nothing exits with 1" with scenarios {
  with_tool(() => {
    expect run_command("bracket loose")
      == CommandResult { exit_code: 1, stdout: "No placements.\n" }
  })
}

test "--top prints only the best, and still counts the rest" with scenarios {
  with_tool(() => {
    expect run_command("bracket plate --top 1")
      == CommandResult { stdout: "The best 1 of 4 placements.\n{best}" }
    expect run_command("bracket plate --top 99") == run_command("bracket plate")
  })
}

test "--tolerance lets sizes differ by that much" with scenarios {
  with_tool(() => {
    expect run_command("bracket loose --tolerance 0.2").stdout.starts_with("2 placements.\n")
    expect run_command("bracket loose --tolerance 0.199999").exit_code == 1
  })
}

test "an option that's given twice takes its last value" with scenarios {
  with_tool(() => {
    write_file("bracket", "0 0 4\n30 0 5\n10 20 6\n")
    write_file("plate", "0 0 4\n30 0 5\n10 27 6\n")
    expect run_command("bracket plate --wall 3 --wall 0").stdout.starts_with("2 placements.\n\n")
    expect run_command("bracket plate --wall 0 --wall 3") == CommandResult {
      stdout: """
        1 placement.
        Left out: 0 by the outline, 0 by no-drill areas, 1 by walls to holes.

        1. 2 of 3 holes line up
          flipped, turned 180 degrees
          origin at (0, 0)
          (0, 0): lines up with (0, 0)
          (30, 0): lines up with (30, 0)
          (10, 20): drill 6 at (10, -20)

        """,
    }
  })
}

test "--wall is written as --tolerance is" with scenarios {
  with_tool(() => {
    result = run_command("bracket plate --wall={each("-1", "x", "0.0000001", "1e13")}")
    expect result.exit_code == 2 and result.stdout == ""
  })
}

test "--oversize is written as --tolerance is, and is named if it isn't" with scenarios {
  with_tool(() => {
    result =
      run_command("bracket plate --oversize={each("-0.000001", "", "x", "0.0000001", "1e13")}")
    expect result.exit_code == 2 and result.stdout == "" and result.stderr.contains("--oversize")

    printed = run_command("bracket plate --oversize 5e-1").stdout
    for size in ["3.5", "4.5", "5.5"] { expect printed.count(": drill {size} at ") == 1 }
    expect run_command("--help").stdout.contains("--oversize LENGTH")
  })
}

test "--oversize may take a bracket's hole up to the largest diameter, and no further"
    with scenarios {
  with_tool(() => {
    // Only the placement that needs no drilling has room.
    expect run_command("bracket plate --oversize 9223372036849.775807")
      == CommandResult { stdout: "1 placement.\n{best}" }
    expect run_command("bracket plate --oversize 9223372036849.775808")
      == refusal("--oversize: adding it to a hole of the bracket gives too large a diameter")

    // It's never added to the plate's holes.
    write_file("empty", "")
    expect run_command("empty plate --oversize 9223372036854.775807").exit_code == 1
  })
}

test "an option's value is checked" with scenarios {
  with_tool(() => {
    option = each("--top 0", "--top x", "--tolerance=-1", "--tolerance 0.0000001")
    result = run_command("bracket plate {option}")
    expect result.exit_code == 2 and result.stdout == ""
  })
}

// Lengths are drawn around 0, around the largest and beyond it, and with up to 8 places.
test "a length is refused just when it breaks a rule that the message gives" (
  step: i8,
  is_negative: Bool,
) with scenarios {
  option = each("--oversize", "--wall", "--tolerance")
  largest = i128(Int.max_value()) * 100
  hundred_millionths = (each(0, largest, 1000 * largest) + i128(step) * each(1, 100)).abs()
  (units, places) = (hundred_millionths / 100_000_000, Int(hundred_millionths % 100_000_000))
  text = "{if is_negative { "-" } else { "" }}{units}.{places.zero_pad(8)}"

  // These are the words for each rule that the text breaks.
  var reasons = List<Text>()
  if is_negative and hundred_millionths > 0 { reasons.extend(["can't be negative", "from 0"]) }
  if hundred_millionths > largest { reasons.push("9223372036854.775807") }
  if places % 100 != 0 { reasons.push("at most 6 decimal places") }

  with_tool(() => {
    write_file("empty", "")
    result = run_command("empty plate {option}={text}")
    if reasons.is_empty() {
      expect result == CommandResult { exit_code: 1, stdout: "No placements.\n" }
    } else {
      expect result.exit_code == 2 and result.stdout == "" and result.stderr.contains(option)
      expect reasons.any(reason => result.stderr.contains(reason))
    }
  })
}

test "bad input exits with 2, and says where" with scenarios {
  with_tool(() => {
    expect run_command("bracket absent") == refusal("absent: no such file or folder")

    write_file("bad", "0 0 4\n1 2\n")
    expect run_command(each("bad plate", "bracket bad"))
      == refusal("bad: line 2: expected X Y DIAMETER, with spaces between them")
  })
}

test "both files have to be named" with scenarios {
  with_tool(() => {
    expect run_command("bracket").exit_code == 2
    expect run_command("--help").stdout.contains("usage")
  })
}

test "a reader that goes away ends the tool with 141" with scenarios {
  with_tool(() => {
    process = start_command("bracket plate")
    process.close_output()
    expect process.wait_for_exit(1m) == 141
  })
}

const example_bracket: [u8] = embed "../examples/bracket.txt"
const example_plate: [u8] = embed "../examples/plate.txt"

test "the README's example" with scenarios {
  with_tool(() => {
    write_file("bracket", example_bracket)
    write_file("plate", example_plate)
    expect run_command("bracket plate --top 1").stdout == """
      The best 1 of 4 placements.

      1. 3 of 4 holes line up
        face up, turned about 53.130 degrees (cos 3/5, sin 4/5)
        origin at (100, 100)
        (0, 0): lines up with (100, 100)
        (50, 0): lines up with (130, 140)
        (0, 20): lines up with (84, 112)
        (25, 11): drill 3.5 at (531/5, 633/5), about (106.200, 126.600)

      """
  })
}

test "a polygon that crosses itself is refused" with scenarios {
  bracket = "0 0 4\n30 0 5\n"
  plate = "10 10 4\n40 10 5\nnodrill polygon 0 20  20 40  20 20  0 40\n"
  expect_result(bracket, plate, "", refusal("plate: line 3: the polygon's sides cross or touch"))
}

test "a hole in an L's hollow is refused" with scenarios {
  bracket = "0 0 4\n30 0 5\n"
  plate = "10 10 4\n40 40 5\noutline polygon 0 0  60 0  60 30  20 30  20 60  0 60\n"
  expect_result(
    bracket,
    plate,
    "",
    refusal("plate: line 2: the hole's center is outside the outline"),
  )
}

test "a negative oversize is refused" with scenarios {
  bracket = "0 0 4\n30 0 5\n10 20 6\n"
  plate = "10 10 4\n40 10 5\n"
  expect_result(
    bracket,
    plate,
    "--oversize -0.5",
    refusal("--oversize: can't be negative (see --help)"),
  )
}

test "too large a sum is refused, even with no placement" with scenarios {
  bracket = "0 0 4\n30 0 9000000000000\n"
  plate = "10 10 4\n40 10 5\n"
  expect_result(
    bracket,
    plate,
    "--oversize 1000000000000",
    refusal("--oversize: adding it to a hole of the bracket gives too large a diameter"),
  )
}

test "a length that's too large is refused with the largest that's allowed" with scenarios {
  with_tool(() => {
    option = each("--oversize", "--wall", "--tolerance")
    result = run_command("bracket plate {option} 9223372036855")
    expect result.exit_code == 2 and result.stdout == ""
    expect result.stderr.contains(option) and result.stderr.contains("9223372036854.775807")
  })
}
