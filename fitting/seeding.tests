import ./helpers { unscaled }

fn guess(dataset: Dataset, random_numbers: [F64], cuts: [Cut] = []) -> List<List<F64>> {
  starting_shares(dataset, Start { random_numbers, cuts })
}

test pick {
  [0.0, 1.0, 0.0, 3.0, 0.0], 0.0                => 1
  [0.0, 1.0, 0.0, 3.0, 0.0], 0.24               => 1
  [0.0, 1.0, 0.0, 3.0, 0.0], 0.25               => 3
  [0.0, 1.0, 0.0, 3.0, 0.0], 0.9999999999999999 => 3
  [0.0, 0.0], 0.5                               => none
}

test "the first seed may be any point, and each point goes to its nearest seed" {
  dataset = unscaled([[0.0, 0.0], [1.0, 0.0], [0.0, 3.0], [0.0, 4.0]])
  expect guess(dataset, [0.49, 0.0]) == [[1.0, 1.0, 0.0, 0.0], [0.0, 0.0, 1.0, 1.0]]
  expect guess(dataset, [0.5, 0.0]) == [[0.0, 0.0, 1.0, 1.0], [1.0, 1.0, 0.0, 0.0]]
}

test "a later seed is the best of three candidates, which favor distant points" {
  dataset = unscaled([[0.0], [1.0], [3.0], [4.0], [5.0], [7.0]])
  metric = Metric.new(dataset, [])
  nearest = squared_distances(dataset, metric, 0)
  expect nearest == [0.0, 1.0, 9.0, 16.0, 25.0, 49.0]

  expect next_seed(dataset, metric, nearest, 0.0) == 4  // The candidates are 1, 4 and 5.
  expect next_seed(dataset, metric, nearest, 0.2) == 3  // They're 3, 5 and 5.
  expect next_seed(dataset, metric, nearest, 0.6) == 4  // They're 5, 5 and 4.
}

test "a point midway between two seeds goes to the earlier one" {
  dataset = unscaled([[0.0], [1.0], [2.0]])
  expect guess(dataset, [0.0, 0.9]) == [[1.0, 1.0, 0.0], [0.0, 0.0, 1.0]]
}

test "groups beyond the number of distinct points start empty" {
  shares = guess(unscaled([[0.0], [5.0], [0.0]]), [0.0, 0.0, 0.0])
  expect shares == [[1.0, 0.0, 1.0], [0.0, 1.0, 0.0], [0.0, 0.0, 0.0]]
}

test "distance counts every dimension" {
  dataset = unscaled([[1.0, 1.0, 1.0, 1.0], [2.0, 3.0, 5.0, 9.0]])
  expect squared_distances(dataset, Metric.new(dataset, []), 0) == [0.0, 85.0]
}

test "each seed is drawn by its own random number" {
  // The points are all equally far apart, so the first candidate is as good as any.
  dataset = unscaled(List.filled_by(6, at => List.filled_by(6, i => F64(Int(i == at)))))
  (second, third) = (each(0..5), each(0..4))
  shares = guess(dataset, [0.0, (F64(second) + 0.5) / 5.0, (F64(third) + 0.5) / 4.0])

  var unused: List<Int> = [1, 2, 3, 4, 5]
  expect shares[1].find(1.0) == unused.remove(second)
  expect shares[2].find(1.0) == unused.remove(third)
}

test "the earliest cuts give the groups" {
  dataset = unscaled(List.filled_by(6, at => [F64(at)]))
  cuts: List<Cut> = [Cut { taken: [2, 3, 4, 5] }, Cut { taken: [4, 5] }]
  expect guess(dataset, [0.5], cuts) == [[1.0, 1.0, 1.0, 1.0, 1.0, 1.0]]
  expect guess(dataset, [0.5, 0.5], cuts)[1] == [0.0, 0.0, 1.0, 1.0, 1.0, 1.0]
  expect guess(dataset, [0.5, 0.5, 0.5], cuts)[1] == [0.0, 0.0, 1.0, 1.0, 0.0, 0.0]
}

test "a distance is in its part's own standard units, and doesn't reach another part" {
  dataset = unscaled([[0.0, 7.0], [2.0, 7.0], [100.0, 1.0], [300.0, 5.0]])
  metric = Metric.new(dataset, [Cut { taken: [2, 3] }])
  expect squared_distances(dataset, metric, 0) == [0.0, 4.0, F64.infinity(), F64.infinity()]
  expect squared_distances(dataset, metric, 2)[3].is_near(8.0, 1e-12)
}

test "a group beyond the parts goes to two clumps, rather than to a part that's far wider" {
  values = [0.0, 0.0, 0.0, 1.0, 1.0, 1.0, 1e3, 2e3, 3e3, 4e3]
  cuts: List<Cut> = [Cut { taken: [6, 7, 8, 9] }]
  shares = guess(unscaled(values.map(x => [x])), [0.0, 0.3, each(0.1, 0.5, 0.9)], cuts)
  expect shares[2] == values.map(x => F64(Int(x == 1.0)))
}
