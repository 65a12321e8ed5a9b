import ./testing/jobs { job_from_text }

fn counts(bracket: Str, plate: Str) -> List<Int> {
  find_fits(job_from_text(bracket, plate)).map(fit => fit.matches)
}

const triangle = "0 0 2\n30 0 2\n0 40 2"

test "two holes go on two holes in four ways" {
  expect counts("0 0 2\n50 0 2", "10 10 2\n40 50 2") == [2, 2, 2, 2]
}

test "fewer than two holes, or no distance in common, give nothing" {
  expect counts(each("", "0 0 2", "0 0 2\n31 0 2"), triangle).is_empty()
  expect counts(triangle, each("", "0 0 2")).is_empty()
}

test "a full match is listed once, ahead of the partial ones" {
  expect counts(triangle, triangle) == [3, 2, 2, 2, 2, 2, 2, 2, 2, 2]
}

test "a mirror image only matches in full when it's flipped" {
  best = find_fits(job_from_text(triangle, "0 0 2\n-30 0 2\n0 40 2"))[0]
  expect best.matches == 3 and best.placement.side == :flipped
}

test "a square is listed for each of its eight ways round" {
  square = "0 0 2\n10 0 2\n10 10 2\n0 10 2"
  expect counts(square, square).count(matches => matches == 4) == 8
}

test "sizes decide which way round a pair goes" {
  expect find_fits(job_from_text("0 0 2\n50 0 3", "0 0 2\n50 0 3")).size == 2
  expect find_fits(job_from_text("0 0 2\n50 0 3", "0 0 2\n50 0 3", tolerance: 1)).size == 4
}

test "a placement is rejected if its new hole is on or near an existing one" {
  expect counts(triangle, "0 0 2\n30 0 2").size == 4
  expect counts(triangle, "0 0 2\n30 0 2\n{each("0 40 3", "1 41 2", "0 42 2")}").size == 3
}
