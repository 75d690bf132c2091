// Tries fits in which groups collapse, or nearly do. duplicates.tests has the groups that coincide.

import gmm { Options, Shape }
import random
import ./checks { bell_of, expect_sound }
import ./samples { Dimensions, Groups, SpoiledSize, clouds, quick, spoiled, uniform }
import ./textbook { form_named }

test "more groups than points are tried, and the extra ones are removed" {
  found = gmm.fit([[1.0], [2.0]], 4, 4, uniform(3, 20))
  expect found.groups.size == 1 and found.groups[0].center == [1.5]
  expect found.attempts[found.winner].collapses.count(entry => entry.action == :removed) == 3
}

test "min_points keeps a few close points from winning a group" {
  points: List<List<F64>> = (List.filled_by(20, i => F64(i)) + [30.0, 30.01, 30.02]).map(x => [x])
  expect gmm.fit(points, 1, 2, uniform(1, 10), Options { min_points: 3 }).groups.size == 2
  expect gmm.fit(points, 1, 2, uniform(1, 10), Options { min_points: 4 }).groups.size == 1
  expect gmm.fit(points, 1, 2, uniform(1, 10), Options { min_points: 23 }).groups.size == 1
  expect gmm.fit(points, 1, 2, uniform(1, 10), Options { min_points: 24 }) fails :too_few_points(24)
}

test "tight groups that are far apart aren't mistaken for collapsed ones" {
  scale = each(1e-120, 1.0, 1e120)
  var rng = random.new(3)
  points: List<List<F64>> = List.filled_by(60, at => [(F64(at % 2) * 1e8 + rng.normal()) * scale])
  found = gmm.fit(points, 1, 2, uniform(3, 4), quick)
  expect_sound(found, points)
  expect found.groups.size == 2 and found.attempts.all(attempt => attempt.collapses.is_empty())
}

fn expect_sound_on_line(values: [Int], numbers: [F64], options: Options) {
  points: List<List<F64>> = values.map(value => [F64(value)])
  found = gmm.fit(points, numbers.size, numbers.size, numbers, Options { ..options, starts: 1 })
  expect_sound(found, points, options)
}

test "a group that runs out of points just as the likelihood settles isn't returned" {
  expect_sound_on_line([-7, -6, -5, 1, 1, 2, 6, 10], [0.9, 0.8], Options { tolerance: 1e-3 })
  expect_sound_on_line([6, -1, -4, 3, -10, -6, -1], [0.1, 0.0], Options {})
  expect_sound_on_line([-3, -3, 4, 1, -9, 1, -6, 3, 8], [0.0, 0.7], Options { min_points: 4 })

  // Here it's the last group.
  values = [-5, 3, 9, -5, -3, -3, 10, -10, 6, 6, 4, -7, 8, 7]
  expect_sound_on_line(values, [0.0, 0.7, 0.1], Options {})
}

// counts[rating] says how many points have that rating.
fn expect_spread_ratings(counts: [Size], numbers: [F64], tolerance: gmm.Tolerance) {
  var points = List<List<F64>>()
  for rating, count in counts { points.grow_by(count, [F64(rating)]) }

  found = gmm.fit(points, 2, 2, numbers, Options { starts: 1, tolerance })
  for bell in textbook.step(found.groups.map(bell_of), points, form_named("full")) {
    expect bell.covariance[0][0] > 1e-18
  }
}

test "a group that shrinks onto one value just as the likelihood settles isn't returned" {
  expect_spread_ratings([3, 89, 2, 78, 0, 1, 12], [0.5, 0.6], 0.1)
  expect_spread_ratings([3, 1, 1235, 1897, 2958, 1], [0.0, 0.3], 1e-3)
}

test "many groups keep their ids when others are removed" (seed: Int, max_restarts: Groups) {
  points = clouds(seed, 24, 1, 4)
  options = Options { starts: 1, tolerance: 1e-2, max_restarts: max_restarts - 1 }
  expect_sound(gmm.fit(points, 12, 12, uniform(seed, 12), options), points, options)
}

type Grid = List<(Groups, Groups)> where it.size <= 24

test "points on a coarse grid, where most groups collapse, get a sound answer" (
  cells: Grid,
  seed: Int,
  max_restarts: Groups,
) {
  corners: List<List<F64>> = [[0.1, 0.1], [0.1, 0.2], [0.2, 0.1]]
  points: List<List<F64>> = corners + cells.map(((x, y)) => [0.1 * F64(x), 0.1 * F64(y)])
  options = Options { ..quick, max_restarts: max_restarts - 1 }
  expect_sound(gmm.fit(points, 1, 4, uniform(seed, 8), options), points, options)
}

test "a small sample is sound, even if the fit stops while its groups are still moving" (
  seed: Int,
  dimensions: Dimensions,
  groups: Groups,
) {
  points = clouds(seed, 24, dimensions, groups)
  for min_points in [0, 4, 6, 8] {
    options = Options { starts: 1, tolerance: 0.1, min_points }
    expect_sound(gmm.fit(points, 3, 3, uniform(seed, 3), options), points, options)
  }
}

test "every shape gives a sound answer where most groups collapse" (
  seed: Int,
  size: SpoiledSize,
  dimensions: Dimensions,
  groups: Groups,
  shape: Shape,
) {
  options = Options { ..quick, starts: 1, shapes: [shape] }
  for points in [spoiled(seed, size, dimensions), clouds(seed, size, dimensions, 2)] {
    found = gmm.fit(points, 2 * groups, 2 * groups, uniform(seed, 8), options) catch e {
      expect e is :flat(_) | :extreme_scale(_)
      continue
    }

    expect_sound(found, points, options)
  }
}
