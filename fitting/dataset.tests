test "each dimension gets a mean of 0 and a variance of 1" {
  dataset = Dataset.new([[1.0, 500.0], [5.0, 100.0]])
  expect dataset.size == 2 and dataset.dimensions() == 2
  expect dataset.columns == [[-1.0, 1.0], [1.0, -1.0]]
  expect dataset.axes == [Axis { origin: 3.0, scale: 2.0 }, Axis { origin: 300.0, scale: 200.0 }]
}

test "a large offset costs no precision" {
  dataset = Dataset.new(List.filled_by(1000, i => [1e15 + F64(i % 2)]))
  expect dataset.axes == [Axis { origin: 1e15 + 0.5, scale: 0.5 }]
}

test "malformed points are refused, and the first of them is named" {
  expect Dataset.new([]) fails :no_points
  expect Dataset.new([[], []]) fails :no_dimensions
  expect Dataset.new([[1.0, 2.0], [3.0, 4.0], [5.0], []]) fails :wrong_size(2)
  expect Dataset.new([[1.0], [2.0, 3.0]]) fails :wrong_size(1)

  bad = each(F64.nan(), F64.infinity(), -F64.infinity())
  expect Dataset.new([[1.0, 2.0], [3.0, bad]]) fails :not_finite(1)
}

test "a dimension that never varies is refused" {
  expect Dataset.new([[1.0, 0.1], [2.0, 0.1], [3.0, 0.1]]) fails :flat(1)
}

test "a dimension whose variance might not fit in an F64 is refused" {
  expect Dataset.new([[0.0], [each(1e-130, 1e130)]]) succeeds
  expect Dataset.new([[0.0], [each(5e-324, 9e-131, 2e130)]]) fails :extreme_scale(0)
  expect Dataset.new([[F64.min_value()], [F64.max_value()]]) fails :extreme_scale(0)

  // It's the span that counts, and not the size of the values.
  expect Dataset.new([[1e135], [1.000001e135]]) succeeds
  expect Dataset.new([[0.0, 1e-125], [1.0, 1.000001e-125]]) fails :extreme_scale(1)
}

test "points have the same standard coordinates at any scale" {
  points: List<List<F64>> = [[-3.0, 5.0], [1.0, 6.0], [3.0, 9.0]]
  exponent = each(-1074, -500, 0, 500, 1022)
  scaled: List<List<F64>> = points.map(point => [point[0].ldexp(exponent), point[1]])
  expect Dataset.at_any_scale(scaled).columns == Dataset.new(points).columns
  expect Dataset.at_any_scale(scaled.map(point => point + [0.0])) fails :flat(2)
}
