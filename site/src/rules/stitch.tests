import ./fixtures { line, point }

test "a stitch of exactly the maximum fits, and a longer one doesn't" {
  expect line(0, 0, 30, -40).fits(50)
  expect not line(0, 0, 31, -40).fits(50)
}

test "a long stretch is sewn in pieces" {
  expect sew_through([point(0, 0), point(100, 0)], 30)
    == [line(0, 0, 25, 0), line(25, 0, 50, 0), line(50, 0, 75, 0), line(75, 0, 100, 0)]
}

test "a repeated point isn't a stitch" {
  expect sew_through([point(0, 0), point(0, 0), point(9, 0)], 30) == [line(0, 0, 9, 0)]
  expect sew_through([], 30).is_empty()
}

expect [in_mm(0), in_mm(-5), in_mm(125), in_mm(-700)] == ["0.0", "-0.5", "12.5", "-70.0"]
