import ./fixtures { line }

test "a stitch of exactly the maximum fits, and a longer one doesn't" {
  expect line(0, 0, 30, -40).fits(50)
  expect not line(0, 0, 31, -40).fits(50)
}

expect [in_mm(0), in_mm(-5), in_mm(125), in_mm(-700)] == ["0.0", "-0.5", "12.5", "-70.0"]
