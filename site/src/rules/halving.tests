import ./fixtures { line, point }

test "a long stretch is sewn in pieces" {
  expect sew_through([point(0, 0), point(100, 0)], 30)
    == [line(0, 0, 25, 0), line(25, 0, 50, 0), line(50, 0, 75, 0), line(75, 0, 100, 0)]
}

test "a repeated point isn't a stitch" {
  expect sew_through([point(0, 0), point(0, 0), point(9, 0)], 30) == [line(0, 0, 9, 0)]
  expect sew_through([], 30).is_empty()
}
