// Tries the shapes of group on cases that can be worked out by hand, and then on generated ones.

import gmm { Attempt, Options, Selection, Shape, Skipped }
import ./checks { are_near, expect_group, expect_winner, is_refused, kept_of }
import ./samples {
  Dimensions, Groups, SampleSize, clouds, grid, grid_centers, numbers, patch, quick, some_shapes,
  spoiled, uniform,
}

fn fit(points: [List<F64>], min_groups: Int, max_groups: Int, shapes: [Shape]) -> Selection {
  gmm.fit(points, min_groups, max_groups, numbers, Options { shapes })
}

fn diagonal(variances: [F64]) -> List<F64> {
  size = variances.size
  List.filled_by(size * size, at => if at / size == at % size { variances[at / size] } else { 0.0 })
}

// The ranking's attempts that ended with this many groups have these shapes and scores.
fn expect_ranked(found: Selection, groups: Int, shapes: [Shape], scores: [F64]) {
  ranked = found.ranking.map(at => found.attempts[at]).filter(attempt => attempt.groups == groups)
  expect ranked.map(attempt => attempt.shape) == shapes
  expect are_near(ranked.map(attempt => F64(attempt.score)), scores)
}

fn expect_best(found: Selection, shape: Shape, score: F64) {
  expect found.ranking.first_where(at => found.attempts[at].shape == shape) is some(best)
    and found.attempts[best].score.is_near(score, 1e-3)
}

test "the simplest shape wins if the groups are round and alike" {
  found = fit(grid, 1, 4, Shape.all)
  expect found.attempts.size == 80 and found.skipped == []
  expect_ranked(
    found,
    3,
    [:shared_diagonal, :shared, :diagonal, :full],
    [737.620, 741.938, 754.890, 767.843],
  )
  expect_winner(found, :shared_diagonal, 3, 737.620)
  for center in grid_centers { expect_group(found, 1.0 / 3.0, center, diagonal([2.0, 2.0])) }

  by_default = gmm.fit(grid, 1, 4, numbers)
  expect by_default.attempts == found.attempts[..20]
  expect_winner(by_default, :full, 3, 767.843)
}

test "an empty list of shapes is refused, and so is a repeat" {
  points = each(grid, grid + [[9999.0, 0.0]])
  expect fit(points, 1, 4, []) fails :no_shapes
  expect fit(points, 1, 4, [:full, :diagonal, :full]) fails :repeated_shape(:full)
}

test "shared wins if the groups are tilted alike" {
  points = patch((a, b) => [a, a + b]) + patch((a, b) => [50.0 + a, 50.0 + a + b])
  found = fit(points, 2, 2, Shape.all)
  expect_ranked(
    found,
    2,
    [:shared, :full, :shared_diagonal, :diagonal],
    [453.713, 465.449, 484.459, 492.283],
  )
  expect_group(found, 0.5, [0.0, 0.0], [2.0, 2.0, 2.0, 4.0])
  expect_group(found, 0.5, [50.0, 50.0], [2.0, 2.0, 2.0, 4.0])
}

test "full wins if the groups are tilted opposite ways" {
  points = patch((a, b) => [a, a + b]) + patch((a, b) => [50.0 + a, 50.0 - a + b])
  found = fit(points, 2, 2, Shape.all)
  expect_winner(found, :full, 2, 465.449)
  expect_best(found, :shared, 488.371)
}

test "diagonal wins if the groups are stretched along different dimensions" {
  points = patch((a, b) => [3.0 * a, b]) + patch((a, b) => [50.0 + a, 50.0 + 3.0 * b])
  found = fit(points, 2, 2, Shape.all)
  expect_winner(found, :diagonal, 2, 567.487)
  expect_group(found, 0.5, [0.0, 0.0], diagonal([18.0, 2.0]))
  expect_group(found, 0.5, [50.0, 50.0], diagonal([2.0, 18.0]))
}

test "a population that always reads 0 in one dimension keeps its group under a shared shape" {
  line: List<List<F64>> = List.filled_by(5, i => [F64(i - 2), 0.0])
  points = line + patch((a, b) => [20.0 + a, 20.0 + b])
  found = fit(points, 1, 2, Shape.all)
  expect_winner(found, :shared_diagonal, 2, 257.234)
  expect_group(found, 1.0 / 6.0, [0.0, 0.0], diagonal([2.0, 1.667]))
  expect_group(found, 5.0 / 6.0, [20.0, 20.0], diagonal([2.0, 1.667]))
  expect_best(found, :shared, 260.635)
  expect_winner(gmm.fit(points, 1, 2, numbers), :full, 1, 347.266)
}

test "with fewer points than dimensions, only the diagonal shapes are tried" {
  points = [0, 1, 2, 100, 102, 104].map(x => List.filled_by(8, i => F64(x + i)))
  found = fit(points, 1, 2, Shape.all)
  expect found.skipped
    == [Shape.full, Shape.shared].map(shape => Skipped { shape, reason: :too_few_points(9) })
  expect found.attempts.size == 20
  expect_winner(found, :shared_diagonal, 2, 213.850)
  expect_group(found, 0.5, points[1], diagonal([1.667; 8]))
  expect_group(found, 0.5, points[4], diagonal([1.667; 8]))
  expect_best(found, :diagonal, 217.473)
  expect fit(points, 1, 2, [:shared, :full]) fails :too_few_points(9)
}

const bits: List<List<F64>> = List.filled_by(10, i => [F64(i / 5)])

test "groups whose average is flat collapse together" {
  found = gmm.fit(bits, 2, 2, numbers, Options { shapes: [:shared], max_restarts: 0 })
  for attempt in found.attempts {
    expect attempt.collapses.map(entry => "{entry}") == [
      "iteration 1: group 0 went flat in dimension 0, and was restarted",
      "iteration 1: group 1 went flat in dimension 0, and was removed",
    ]
  }

  expect_winner(found, :shared, 1, 19.121)
  expect_group(found, 1.0, [0.5], [0.25])
  expect found.ranking == [0]
}

test "shapes that amount to the same model tie, and the one that's listed first wins" {
  found = fit(bits, 1, 1, Shape.all.reversed())
  expect found.attempts.size == 20
  expect found.attempts.all(attempt => attempt.score == found.attempts[0].score)
  expect_winner(found, :shared_diagonal, 1, 19.121)
  expect found.ranking == [0, 5, 10, 15]
}

test "if every shape is skipped, the first one's reason is given" {
  // The second dimension is constant apart from rounding.
  points: List<List<F64>> = [[0.0, 1e15], [1.0, 1e15 + 0.125]]
  expect fit(points, 1, 1, [:full, :diagonal]) fails :too_few_points(3)
  expect fit(points, 1, 1, [:diagonal, :full]) fails :flat(1)
}

test "no shape takes a constant dimension, an extreme scale or fewer points than min_points" {
  shape = each(Shape.all)
  expect fit(grid.map(point => point + [7.0]), 1, 1, [shape]) fails :flat(2)
  expect fit(grid.map(point => [point[0], 1e200 * point[1]]), 1, 1, [shape]) fails :extreme_scale(1)

  strict = Options { shapes: [shape], min_points: 76 }
  expect gmm.fit(grid, 1, 1, numbers, strict) fails :too_few_points(76)
}

test "if no fit converges, the failure has the attempts of every shape that was tried" {
  _ = gmm.fit(grid, 1, 1, numbers, Options {
    shapes: Shape.all,
    starts: 1,
    max_iterations: 1,
  }) catch e {
    expect e is :none_converged(attempts) and attempts.map(attempt => attempt.shape) == Shape.all
    return
  }

  expect false
}

type AnySize = Int where 1 <= it <= 24

test "a shape gives the attempts or the refusal that it gives when it's listed alone" (
  seed: Int,
  size: AnySize,
  dimensions: Dimensions,
) {
  (points, drawn) = (spoiled(seed, size, dimensions), uniform(seed, 4))
  options = Options { starts: 2, tolerance: 1e-2, shapes: some_shapes(seed) }
  found = gmm.fit(points, 1, 2, drawn, options) catch _ {
    for shape in options.shapes {
      expect is_refused(points, Options { ..options, shapes: [shape] })
    }

    return
  }

  var attempts = List<Attempt>(), skipped = List<Skipped>()
  for shape in options.shapes {
    only = Options { ..options, shapes: [shape], set_aside_far_points: false }
    alone = gmm.fit(kept_of(points, found.set_aside), 1, 2, drawn, only) catch reason {
      skipped.push(Skipped { shape, reason })
      continue
    }

    attempts.extend(alone.attempts)
  }

  expect found.attempts == attempts and found.skipped == skipped
}

fn expect_same_model(points: [List<F64>], drawn: [F64], first: Shape, second: Shape) {
  options = Options { starts: 1, tolerance: 1e-2, shapes: [first, second] }
  found = gmm.fit(points, drawn.size, drawn.size, drawn, options)
  expect found.attempts[1] == Attempt { ..found.attempts[0], shape: second } and found.winner == 0
}

test "shapes tie exactly with one group, and in one dimension" (
  seed: Int,
  size: SampleSize,
  dimensions: Dimensions,
  groups: Groups,
) {
  points = clouds(seed, size, dimensions, groups)
  expect_same_model(points, uniform(seed, 1), :full, :shared)
  expect_same_model(points, uniform(seed, 1), :shared_diagonal, :diagonal)

  line = clouds(seed, size, 1, groups)
  expect_same_model(line, uniform(seed, groups + 1), :diagonal, :full)
  expect_same_model(line, uniform(seed, groups + 1), :shared, :shared_diagonal)

  // Only one group can have this many points, so the others are removed along the way.
  options = Options { ..quick, starts: 1, min_points: size, shapes: [:shared, :full] }
  found = gmm.fit(points, groups, groups, uniform(seed, groups), options)
  expect found.attempts[0].score == found.attempts[1].score
}
