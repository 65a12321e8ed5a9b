// Runs the command on drawn patterns, and compares what it prints with the slow models.
import server/scenarios { CommandResult, run_command, write_file }
import ../main { with_tool }
import ../testing/builder
import ../testing/cases {
  Case, Circle, Scale, draw_case, draw_extreme_case, draw_huddle, file_text,
}
import ../testing/layouts { Layout, Zoom, draw_layout }
import ../testing/limits_model { Figure, Limits, Verdict, verdict }
import ../testing/pair_model

fn run_case(case: Case, options: Str = "") -> CommandResult {
  write_file("bracket", file_text(case.bracket))
  write_file("plate", file_text(case.plate))
  run_command("bracket plate {case.options()}{options}")
}

test "a builder who follows the printed text gets a bracket that fits" (seed: u64, scale: Scale)
    with scenarios {
  with_tool(() => {
    case = draw_case(seed, scale)
    result = run_case(case)
    entries = builder.follow_all(result.stdout, case)
    expect result.stderr == "" and result.exit_code == if entries.is_empty() { 1 } else { 0 }
  })
}

test "just the model's placements are printed, at any scale" (seed: u64, scale: Scale)
    with scenarios {
  with_tool(() => {
    case = draw_case(seed, scale)
    entries = builder.follow_all(run_case(case).stdout, case)
    expect Set.of(entries.map(entry => entry.laying)) == pair_model.layings(case)
  })
}

test "the largest and smallest numbers give the model's placements" (seed: u64) with scenarios {
  with_tool(() => {
    case = draw_extreme_case(seed)
    entries = builder.follow_all(run_case(case).stdout, case)
    expect Set.of(entries.map(entry => entry.laying)) == pair_model.layings(case)
  })
}

// A grid has many placements with one turn, and the builder checks their order.
test "a strip gives the model's placements in order, whichever way it's drawn" with scenarios {
  with_tool(() => {
    (wide, long) = each((3, 24), (24, 3))
    case = Case {
      bracket: [(0, 0), (3, 3), (6, 0), (1, 1), (-3, 6)].map(((x, y)) => Circle {
        x,
        y,
        millionths: 1_000_000,
      }),
      plate: List.filled_by(wide * long, at => Circle {
        x: at % wide * 3,
        y: at / wide * 3,
        millionths: 1_000_000,
      }),
      tolerance: 0,
    }

    entries = builder.follow_all(run_case(case).stdout, case)
    expect entries.size > 1000
    expect Set.of(entries.map(entry => entry.laying)) == pair_model.layings(case)
  })
}

// Expects the model's placements. Each has to be in the list with no oversize too, with the same
// matches and in the same order. Returns how many of that list are gone.
fn compare_with_oversize(case: Case, oversize: Int) -> Int {
  wider = Case { ..case, oversize }
  entries = builder.follow_all(run_case(wider).stdout, wider)
  expected = pair_model.layings(wider)
  expect entries.size == expected.size

  plain = builder.follow_all(run_case(case).stdout, case)
  expect entries == plain.filter(entry => expected.has(entry.laying))
  plain.size - entries.size
}

const oversizes = [1, 250_000, 2_000_000, 15_000_000]

test "an oversize removes just the placements that it makes break in" (seed: u64, scale: Scale)
    with scenarios {
  with_tool(() => {
    _ = compare_with_oversize(draw_case(seed, scale), oversizes[Int(seed % 4)])
  })
}

// The test above would pass if no drill ever broke in.
test "an oversize does remove some of the drawn placements" with scenarios {
  with_tool(() => {
    var removed = 0
    for seed in 0..20 {
      removed += compare_with_oversize(draw_case(u64(seed), :crowded), 2_000_000)
    }

    expect removed > 0
  })
}

test "huddled holes are drilled oversize just when the model allows it" (seed: u64) with scenarios {
  case = draw_huddle(seed)
  with_tool(() => {
    _ = compare_with_oversize(Case { ..case, oversize: 0 }, case.oversize)
  })
}

// With only the two far holes on the plate, a drill in the huddle has nothing else to break into.
test "the drawn huddles sometimes merge, and sometimes don't" with scenarios {
  with_tool(() => {
    var removed = Set<Int>()
    for seed in 0..40 {
      case = draw_huddle(u64(seed))
      bare = Case { ..case, plate: case.plate[..2], oversize: 0 }
      removed.add(compare_with_oversize(bare, case.oversize))
    }

    expect removed.has(0) and removed.size > 1
  })
}

test "the largest oversize gives the model's placements" (seed: u64) with scenarios {
  with_tool(() => {
    case = draw_extreme_case(seed)
    widest = case.bracket.map(hole => hole.millionths).max() else panic("a drawn bracket has holes")
    _ = compare_with_oversize(case, Int.max_value() - widest)
  })
}

// The tests above would pass if the drawn cases had nothing to print.
test "the drawn cases print every kind of line, at each scale" with scenarios {
  with_tool(() => {
    scale = each(Scale.all)
    printed = List.filled_by(20, seed => run_case(draw_case(u64(seed), scale)).stdout).join("")
    for words in [
      ". 7 of",
      "flipped, turned about",
      "turned 90 degrees",
      "drill 2.999999",
      "about (-",
    ] {
      expect printed.contains(words)
    }
  })
}

test "--top prints the start of the whole list" (seed: u64, skipped: u8) with scenarios {
  with_tool(() => {
    case = draw_case(seed, :crowded)
    parts = run_case(case).stdout.split_text("\n\n").list()
    found = parts.size - 1
    if found < 2 { return }

    top = 1 + skipped % (found - 1)
    heading = "The best {top.with_commas()} of {found.with_commas()} placements."
    expect run_case(case, " --top {top}")
      == CommandResult { stdout: "{heading}\n\n{parts[1..=top].join("\n\n")}\n" }
  })
}

// Expects the list without limits, less what the model leaves out. Returns the model's verdicts.
fn compare_with_limits_model(layout: Layout) -> List<Verdict> {
  whole_list = run_case(layout.case).stdout
  verdicts = builder.follow_all(whole_list, layout.case)
    .map(entry => verdict(entry.laying, layout.case, layout.limits))

  var listed = 0, entries = ""
  for at, entry in whole_list.split_text("\n\n").list()[1..] {
    if verdicts[at] != :listed { continue }
    listed += 1
    entries.add("\n{listed}{entry.trim_prefix("{at + 1}").trim_end()}\n")
  }

  var stdout: Text = if listed == 0 {
    "No placements.\n"
  } else {
    "{listed.with_noun("placement", "placements")}.\n"
  }

  if listed < verdicts.size {
    counts = Verdict.all.map(kind => verdicts.count(other => other == kind).with_commas())
    stdout.add("Left out: {counts[1]} by the outline, {counts[2]} by no-drill areas, ")
    stdout.add("{counts[3]} by walls to holes.\n")
  }

  write_file("plate", layout.plate_text())
  expect run_command("bracket plate {layout.options()}")
    == CommandResult { exit_code: if listed == 0 { 1 } else { 0 }, stdout: stdout + entries }
  verdicts
}

test "shapes and a wall leave out and count just what the model does" (seed: u64, zoom: Zoom)
    with scenarios {
  set_time_limit(120s)
  with_tool(() => { _ = compare_with_limits_model(draw_layout(seed, zoom)) })
}

// The test above would pass if the drawn layouts left nothing out. At the utmost zoom no wall can
// be wide enough to reach a hole.
test "the drawn layouts give every verdict" with scenarios {
  set_time_limit(120s)
  with_tool(() => {
    zoom = each(Zoom.all)
    var seen = Set<Verdict>()
    for seed in 0..20 {
      seen.extend(compare_with_limits_model(draw_layout(u64(seed), zoom)))
    }

    expect seen.size == if zoom == :utmost { 3 } else { 4 }
  })
}

test "shapes and a wall judge an oversize hole as the model does" (seed: u64, zoom: Zoom)
    with scenarios {
  set_time_limit(120s)
  var layout = draw_layout(seed, zoom)
  layout.case.oversize = [1, 1_000_000, 2_000_000][Int(seed % 3)] * zoom.length_factor
  with_tool(() => { _ = compare_with_limits_model(layout) })
}

test "the largest shapes and walls give the model's list" (seed: u64) with scenarios {
  (least, most) = (Int.min_value(), Int.max_value())
  square = Figure.corners([(least, least), (most, least), (most, most), (least, most)])
  limits = Limits {
    outline: if seed % 2 == 0 { square } else { none },
    areas: [
      :corners([(least, least + 9), (most - 9, most), (least, most)]),
      :round(Circle { x: most, y: least, millionths: most }),
    ],
    wall: [0, 1, most][Int(seed % 3)],
  }

  with_tool(() => {
    _ = compare_with_limits_model(Layout { case: draw_extreme_case(seed), limits })
  })
}
