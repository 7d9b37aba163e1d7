test moved_cuts {
  [0, 2, 3], 6            => [0, 4, 6]
  [0, 25, 50, 100], 10    => [0, 3, 5, 10]
  [0, 1, 2, 100], 10      => [0, 1, 2, 10]
  [0, 50, 51, 52, 100], 9 => [0, 5, 6, 7, 9]
  [0, 98, 99, 100], 10    => [0, 8, 9, 10]
  [0, 1, 2, 100], 3       => [0, 1, 2, 3]
  [0, 1, 7, 8], 8         => [0, 1, 7, 8]
}
