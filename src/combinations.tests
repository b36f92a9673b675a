test combination_after {
  [], 0, 4     => [0]
  [0, 1], 2, 4 => [0, 2]
  [0, 3], 2, 4 => [1, 2]
  [0, 1], 1, 4 => [1, 2]
  [2, 3], 2, 4 => [0, 1, 2]
}
