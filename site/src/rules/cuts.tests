import ./fixtures { line }

// The cuts in a thread of even stitches, once it has `size` of them.
fn refitted_evenly(cuts: [Int], size: Int) -> List<Int> {
  stitch = line(0, 0, 8, 0)
  refitted_cuts(cuts, List.filled(cuts[cuts.size - 1], stitch), List.filled(size, stitch))
}

test refitted_evenly {
  [0, 2, 3], 6            => [0, 4, 6]
  [0, 25, 50, 100], 10    => [0, 3, 5, 10]
  [0, 1, 2, 100], 10      => [0, 1, 2, 10]
  [0, 50, 51, 52, 100], 9 => [0, 5, 6, 7, 9]
  [0, 98, 99, 100], 10    => [0, 8, 9, 10]
  [0, 1, 2, 100], 3       => [0, 1, 2, 3]
  [0, 1, 7, 8], 8         => [0, 1, 7, 8]
}
