import ./measures { Allowance }
import ./search { find_fits }
import ./testing/jobs { job_from_text }

fn entries(bracket: Str, plate: Str, oversize: Allowance = 0) -> List<Text> {
  job = job_from_text(bracket, plate, oversize: oversize)
  find_fits(job).map(fit => entry(1, fit, job))
}

expect heading(0, 0) == "No placements.\n"
expect heading(1, 1) == "1 placement.\n"
expect heading(1200, 1200) == "1,200 placements.\n"
expect heading(1200, 3) == "The best 3 of 1,200 placements.\n"

expect left_out_line(LeftOut {}) == ""

expect left_out_line(LeftOut { outline: 1360, wall_to_hole: 12 })
  == "Left out: 1,360 by the outline, 0 by no-drill areas, 12 by walls to holes.\n"

test "a position between whole numbers is given exactly, and as a decimal" {
  expect entries("0 0 4\n50 0 5\n0 21 3.25", "100 100 4\n130 140 5")[0] == """

    1. 2 of 3 holes line up
      face up, turned about 53.130 degrees (cos 3/5, sin 4/5)
      origin at (100, 100)
      (0, 0): lines up with (100, 100)
      (50, 0): lines up with (130, 140)
      (0, 21): drill 3.25 at (416/5, 563/5), about (83.200, 112.600)

    """
}

test "the oversize is added to the size to drill, and changes no other word" {
  (bracket, plate) = ("0 0 4\n50 0 5\n0 21 9.75", "100 100 4\n130 140 5")
  (oversize, size) = each((Allowance(0.25), "10"), (Allowance(0.000001), "9.750001"))
  expect entries(bracket, plate, oversize)
    == entries(bracket, plate).map(text => text.replace("drill 9.75 ", "drill {size} "))
}

test "a flipped bracket is mirrored before it's turned" {
  expect entries("10 0 4\n60 0 5\n10 30 10", "0 0 4\n0 50 5")[1] == """

    1. 2 of 3 holes line up
      flipped, turned 270 degrees
      origin at (0, -10)
      (10, 0): lines up with (0, 0)
      (60, 0): lines up with (0, 50)
      (10, 30): drill 10 at (30, 0)

    """
}

test "ties are listed face up first, and then by angle" {
  expect entries("0 0 4\n9 0 4", "0 0 4\n0 -9 4").map(text => Text(text.lines()[2].trim())) == [
    "face up, turned 90 degrees",
    "face up, turned 270 degrees",
    "flipped, turned 90 degrees",
    "flipped, turned 270 degrees",
  ]
}

test "ties are in order of angle even where a float can't tell the angles apart" {
  far = 4_000_000_000_000_000_000
  listed = entries("0 0 1\n{far} 1 2", "0 0 1\n-{far} -1 2\n-{far} 1 2")
  expect listed[0].contains("face up, turned about 180.000 degrees")
  expect listed[0].contains("lines up with (-{far}, 1)")
  expect listed[1].contains("face up, turned 180 degrees")
}
