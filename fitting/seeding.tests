import ./helpers { unscaled }

test pick {
  [0.0, 1.0, 0.0, 3.0, 0.0], 0.0                => 1
  [0.0, 1.0, 0.0, 3.0, 0.0], 0.24               => 1
  [0.0, 1.0, 0.0, 3.0, 0.0], 0.25               => 3
  [0.0, 1.0, 0.0, 3.0, 0.0], 0.9999999999999999 => 3
  [0.0, 0.0], 0.5                               => none
}

test "later seeds favor distant points, and each point goes to its nearest seed" {
  dataset = unscaled([[0.0, 0.0], [1.0, 0.0], [0.0, 3.0], [0.0, 4.0]])

  // From the first point, the odds are 0, 1, 9 and 16.
  expect starting_shares(dataset, [0.0, 0.03]) == [[1.0, 0.0, 1.0, 1.0], [0.0, 1.0, 0.0, 0.0]]
  expect starting_shares(dataset, [0.0, 0.04]) == [[1.0, 1.0, 0.0, 0.0], [0.0, 0.0, 1.0, 1.0]]
  expect starting_shares(dataset, [0.5, 0.0]) == [[0.0, 0.0, 1.0, 1.0], [1.0, 1.0, 0.0, 0.0]]
}

test "a point midway between two seeds goes to the earlier one" {
  dataset = unscaled([[0.0], [1.0], [2.0]])
  expect starting_shares(dataset, [0.0, 0.9]) == [[1.0, 1.0, 0.0], [0.0, 0.0, 1.0]]
}

test "groups beyond the number of distinct points start empty" {
  shares = starting_shares(unscaled([[0.0], [5.0], [0.0]]), [0.0, 0.0, 0.0])
  expect shares == [[1.0, 0.0, 1.0], [0.0, 1.0, 0.0], [0.0, 0.0, 0.0]]
}
