// What the command line accepts, and what it says of the rest.
import server/scenarios { CommandResult, run_command, write_file }
import ../main { best, expect_result, refusal, with_tool }

const length_options = ["--tolerance", "--wall", "--oversize"]

test "both files have to be named" with scenarios {
  with_tool(() => { expect run_command("bracket").exit_code == 2 })
}

test "--help gives the usage, and each option that takes a length" with scenarios {
  with_tool(() => {
    help = run_command("--help").stdout
    expect help.contains("usage")
    for option in length_options { expect help.contains("{option} LENGTH") }
  })
}

test "an option that's given twice takes its last value" with scenarios {
  with_tool(() => {
    write_file("bracket", "0 0 4\n30 0 5\n10 20 6\n")
    write_file("plate", "0 0 4\n30 0 5\n10 27 6\n")
    expect run_command("bracket plate --wall 3 --wall 0").stdout.starts_with("2 placements.\n\n")
    expect run_command("bracket plate --wall 0 --wall 3") == CommandResult {
      stdout: """
        1 placement.
        Left out: 0 by the outline, 0 by no-drill areas, 1 by walls to holes.

        1. 2 of 3 holes line up
          flipped, turned 180 degrees
          origin at (0, 0)
          (0, 0): lines up with (0, 0)
          (30, 0): lines up with (30, 0)
          (10, 20): drill 6 at (10, -20)

        """,
    }
  })
}

test "--top prints only the best, and still counts the rest" with scenarios {
  with_tool(() => {
    expect run_command("bracket plate --top 1")
      == CommandResult { stdout: "The best 1 of 4 placements.\n{best}" }
    expect run_command("bracket plate --top 99") == run_command("bracket plate")
  })
}

test "--top is refused unless it's a whole number from 1 up" with scenarios {
  with_tool(() => {
    result = run_command("bracket plate --top {each("0", "x")}")
    expect result.exit_code == 2 and result.stdout == ""
  })
}

test "a length may be written with an exponent" with scenarios {
  with_tool(() => {
    printed = run_command("bracket plate --oversize 5e-1").stdout
    for size in ["3.5", "4.5", "5.5"] { expect printed.count(": drill {size} at ") == 1 }
  })
}

test "a bad length is refused with its option's name and the reason" with scenarios {
  with_tool(() => {
    option = each(length_options)
    command = "bracket plate {option}{each(" ", "=")}"
    for length in ["-1", "-0.5", "-0.000001"] {
      expect run_command(command + length) == refusal("{option}: can't be negative (see --help)")
    }

    rule = "has to be a number from 0 to 9223372036854.775807, with at most 6 decimal places"
    for length in ["x", "0.0000001", "1e13", "9223372036855"] {
      expect run_command(command + length) == refusal("{option} {rule} (see --help)")
    }

    expect run_command("bracket plate {option}=") == refusal("{option} {rule} (see --help)")
  })
}

// Lengths are drawn around 0, around the largest and beyond it, and with up to 8 places.
test "a length is refused just when it breaks a rule that the message gives" (
  step: i8,
  is_negative: Bool,
) with scenarios {
  option = each(length_options)
  largest = i128(Int.max_value()) * 100
  hundred_millionths = (each(0, largest, 1000 * largest) + i128(step) * each(1, 100)).abs()
  (units, places) = (hundred_millionths / 100_000_000, Int(hundred_millionths % 100_000_000))
  text = "{if is_negative { "-" } else { "" }}{units}.{places.zero_pad(8)}"

  // These are the words for each rule that the text breaks.
  var reasons = List<Text>()
  if is_negative and hundred_millionths > 0 { reasons.extend(["can't be negative", "from 0"]) }
  if hundred_millionths > largest { reasons.push("9223372036854.775807") }
  if places % 100 != 0 { reasons.push("at most 6 decimal places") }

  with_tool(() => {
    write_file("empty", "")
    result = run_command("empty plate {option}={text}")
    if reasons.is_empty() {
      expect result == CommandResult { exit_code: 1, stdout: "No placements.\n" }
    } else {
      expect result.exit_code == 2 and result.stdout == "" and result.stderr.contains(option)
      expect reasons.any(reason => result.stderr.contains(reason))
    }
  })
}

test "--oversize may take a bracket's hole up to the largest diameter, and no further"
    with scenarios {
  with_tool(() => {
    // Only the placement that needs no drilling has room.
    expect run_command("bracket plate --oversize 9223372036849.775807")
      == CommandResult { stdout: "1 placement.\n{best}" }
    expect run_command("bracket plate --oversize 9223372036849.775808")
      == refusal("--oversize: adding it to a hole of the bracket gives too large a diameter")

    // It's never added to the plate's holes.
    write_file("empty", "")
    expect run_command("empty plate --oversize 9223372036854.775807").exit_code == 1
  })
}

test "an oversize that's too large for the bracket is refused, even with no placement"
    with scenarios {
  bracket = "0 0 4\n30 0 9000000000000\n"
  plate = "10 10 4\n40 10 5\n"
  expect_result(
    bracket,
    plate,
    "--oversize 1000000000000",
    refusal("--oversize: adding it to a hole of the bracket gives too large a diameter"),
  )
}
