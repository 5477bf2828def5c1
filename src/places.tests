test of {
  [], 0           => []
  [2, 0, 2, 1], 3 => [2, 0, 3, 1]
}
