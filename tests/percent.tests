// Tries `min_percent` on cases that can be worked out by hand, and then on generated ones.

import gmm { Options, Percent, Selection, Shape }
import ./checks { expect_group, expect_sound, expect_winner, in_whole_points }
import ./samples {
  Dimensions, Groups, SpoiledSize, as_points, clouds, counting, grid, numbers, some_shapes, uniform,
}

// A fourth population has 5 of these 80 points.
const plus: List<List<F64>> =
  grid + [[20.0, 20.0], [19.0, 20.0], [21.0, 20.0], [20.0, 19.0], [20.0, 21.0]]

fn fit(points: [List<F64>], options: Options) -> Selection {
  gmm.fit(points, 1, 4, numbers, options)
}

test "a percentage runs from 0 to 100" {
  expect [-1, 0, 100, 101].filter(number => Percent.of(number) is not none) == [0, 100]
}

test "a population keeps its group if it has the percentage, rounded up" {
  found = fit(plus, Options { min_percent: 6 })
  expect_winner(found, :full, 4, 851.855)
  expect_group(found, 0.0625, [20.0, 20.0])

  any_shape = fit(plus, Options { min_percent: 6, shapes: Shape.all })
  expect_winner(any_shape, :shared_diagonal, 4, 815.922)
}

test "a population below the percentage loses its group, under every shape" {
  found = fit(plus, Options { min_percent: 7 })
  expect_winner(found, :full, 3, 917.491)
  expect_group(found, 0.375, [3.333, 11.667])
  expect_winner(fit(plus, Options { min_percent: 7, shapes: Shape.all }), :full, 3, 917.491)
}

test "the larger of min_points and min_percent applies" {
  (min_percent, min_points) = each((1, 6), (7, 3))
  expect fit(plus, Options { min_percent, min_points }) == fit(plus, Options { min_points: 6 })
}

test "a percentage doesn't lower the least that a shape needs" {
  expect fit(plus, Options { min_percent: 1 }) == fit(plus, Options {})
}

test "7% of 100 points is exactly 7, and a group with fewer than it needs is logged" {
  points = as_points(counting(1, 93) + counting(501, 7))
  options = Options { starts: 1, max_restarts: 0, min_percent: 7 }
  found = gmm.fit(points, 2, 2, numbers, options)
  expect_winner(found, :full, 2, 979.202)
  expect_group(found, 0.93, [47.0])
  expect_group(found, 0.07, [504.0])
  expect found.attempts[0].collapses == []

  strict = gmm.fit(points, 2, 2, numbers, Options { ..options, min_percent: 8 })
  expect_winner(strict, :full, 1, 1249.565)
  expect_group(strict, 1.0, [78.99])
  expect strict.attempts[0].collapses.map(entry => "{entry}")
    == ["iteration 1: group 1 had too few points, and was removed"]
}

test "100% gives one group" {
  found = fit(grid, Options { min_percent: 100 })
  expect_winner(found, :full, 1, 907.641)
  expect_group(found, 1.0, [3.333, 3.333])
}

test "a percentage gives just what its number of points does, whatever shapes are listed" (
  seed: Int,
  size: SpoiledSize,
  dimensions: Dimensions,
  min_points: Groups,
  min_percent: Percent,
) {
  (points, drawn) = (clouds(seed, size, dimensions, 3), uniform(seed, 3))
  options = Options {
    starts: 1,
    tolerance: 1e-2,
    min_points,
    min_percent,
    set_aside_far_points: false,
    shapes: some_shapes(seed),
  }

  found = gmm.fit(points, 3, 3, drawn, options)
  expect found == gmm.fit(points, 3, 3, drawn, in_whole_points(options, size))
  expect_sound(found, points, options)
}
