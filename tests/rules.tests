// Tries the rules of NOTES.md on generated points, through the package's public interface.

import gmm { Options, Selection, Shape }
import random
import ./checks { bell_of, expect_sound }
import ./samples { Dimensions, Groups, SpoiledSize, clouds, quick, some_shapes, spoiled, uniform }
import ./textbook { form_named }

test "the memberships and the score are those of the mixture that's returned" (
  seed: Int,
  dimensions: Dimensions,
  groups: Groups,
) {
  points = clouds(seed, 50, dimensions, groups)
  found = gmm.fit(points, 1, 4, uniform(seed, 8), quick)
  expect_textbook_answers(found, points)
}

fn expect_textbook_answers(found: Selection, points: [List<F64>]) {
  expect_sound(found, points)

  bells = found.groups.map(bell_of)
  for at, point in points {
    for group, probability in textbook.probabilities(bells, point) {
      expect found.memberships[at].probabilities[group].is_near(probability, 1e-6)
    }
  }

  winner = found.attempts[found.winner]
  expect winner.log_likelihood.is_near(textbook.log_likelihood(bells, points), 1e-4)
  expect winner.score.is_near(
    textbook.information_criterion(bells, points, form_named(winner.shape.name)),
    1e-4,
  )
}

test "each iteration is the textbook's" (seed: Int, dimensions: Dimensions, groups: Groups) {
  expect_textbook_iterations(clouds(seed, 60, dimensions, groups), uniform(seed, groups))
}

fn expect_textbook_iterations(points: [List<F64>], numbers: [F64], shape: Shape = :full) {
  // With an infinite tolerance, the fit stops at once. The textbook takes it from there.
  (dimensions, groups) = (points[0].size, numbers.size)
  options = Options { starts: 1, shapes: [shape] }
  early = gmm.fit(points, groups, groups, numbers, Options { ..options, tolerance: F64.infinity() })
  late = gmm.fit(points, groups, groups, numbers, Options { ..options, tolerance: 1e-3 })
  if not late.attempts[0].collapses.is_empty() { return }

  var bells = early.groups.map(bell_of)
  for _ in early.attempts[0].iterations..late.attempts[0].iterations {
    bells = textbook.step(bells, points, form_named(shape.name))
  }

  for at, group in late.groups {
    expect group.weight.is_near(bells[at].weight, 1e-8)
    for i in 0..dimensions {
      expect group.center[i].is_near(bells[at].center[i], 1e-8 * 10.0.powi(i))
      for j in 0..dimensions {
        expect group.covariance[i][j].is_near(bells[at].covariance[i][j], 1e-8 * 10.0.powi(i + j))
      }
    }
  }
}

test "the textbook agrees in five dimensions, on more points than a block holds" {
  points = clouds(1, 270, 5, 1)
  numbers = uniform(1, 2)
  found = gmm.fit(points, 2, 2, numbers, Options { starts: 1, tolerance: 1e-3 })
  expect found.attempts[0].collapses.is_empty() and found.attempts[0].iterations > 2
  expect_textbook_answers(found, points)
  expect_textbook_iterations(points, numbers)
}

test "each attempt is the fit that its own random numbers give, and the winner's is returned" (
  seed: Int,
  groups: Groups,
) {
  points = clouds(seed, 24, 2, groups)
  numbers = uniform(seed, 9)
  options = Options { starts: 3, tolerance: 1e-2 }
  found = gmm.fit(points, 2, 3, numbers, options)
  expect found.attempts.size == 6
  for at in 0..found.attempts.size {
    (count, start) = (2 + at / 3, at % 3)

    // An odd start also follows the gaps, so it needs start 0 before it.
    starts: List<Int> = if start == 1 { [0, 1] } else { [start] }
    own = List
      .filled_by(count, group => starts.map(kept => numbers[3 * group + kept]))
      .flat_map(row => row)
    alone = gmm.fit(points, count, count, own, Options { ..options, starts: starts.size })
    expect alone.attempts == starts.map(kept => found.attempts[at - start + kept])
    expect alone.attempts[alone.winner].score.is_near(
      textbook.information_criterion(alone.groups.map(bell_of), points, form_named("full")),
      1e-4,
    )
    if at == found.winner {
      expect found.groups == alone.groups and found.memberships == alone.memberships
    }
  }
}

test "many groups keep their ids when others are removed" (seed: Int, max_restarts: Groups) {
  points = clouds(seed, 24, 1, 4)
  options = Options { starts: 1, tolerance: 1e-2, max_restarts: max_restarts - 1 }
  expect_sound(gmm.fit(points, 12, 12, uniform(seed, 12), options), points, options)
}

type Grid = List<(Groups, Groups)> where it.size <= 24

test "points on a coarse grid, where most groups collapse, get a sound answer" (
  cells: Grid,
  seed: Int,
  max_restarts: Groups,
) {
  corners: List<List<F64>> = [[0.1, 0.1], [0.1, 0.2], [0.2, 0.1]]
  points: List<List<F64>> = corners + cells.map(((x, y)) => [0.1 * F64(x), 0.1 * F64(y)])
  options = Options { ..quick, max_restarts: max_restarts - 1 }
  expect_sound(gmm.fit(points, 1, 4, uniform(seed, 8), options), points, options)
}

fn expect_sound_on_line(values: [Int], numbers: [F64], options: Options) {
  points: List<List<F64>> = values.map(value => [F64(value)])
  found = gmm.fit(points, numbers.size, numbers.size, numbers, Options { ..options, starts: 1 })
  expect_sound(found, points, options)
}

test "a group that runs out of points just as the likelihood settles isn't returned" {
  expect_sound_on_line([-7, -6, -5, 1, 1, 2, 6, 10], [0.9, 0.8], Options { tolerance: 1e-3 })
  expect_sound_on_line([6, -1, -4, 3, -10, -6, -1], [0.1, 0.0], Options {})
  expect_sound_on_line([-3, -3, 4, 1, -9, 1, -6, 3, 8], [0.0, 0.7], Options { min_points: 4 })

  // Here it's the last group.
  values = [-5, 3, 9, -5, -3, -3, 10, -10, 6, 6, 4, -7, 8, 7]
  expect_sound_on_line(values, [0.0, 0.7, 0.1], Options {})
}

test "a group that shrinks onto one value just as the likelihood settles isn't returned" {
  expect_spread_ratings([3, 89, 2, 78, 0, 1, 12], [0.5, 0.6], 0.1)
  expect_spread_ratings([3, 1, 1235, 1897, 2958, 1], [0.0, 0.3], 1e-3)
}

// counts[rating] says how many points have that rating.
fn expect_spread_ratings(counts: [Size], numbers: [F64], tolerance: gmm.Tolerance) {
  var points = List<List<F64>>()
  for rating, count in counts { points.grow_by(count, [F64(rating)]) }

  found = gmm.fit(points, 2, 2, numbers, Options { starts: 1, tolerance })
  for bell in textbook.step(found.groups.map(bell_of), points, form_named("full")) {
    expect bell.covariance[0][0] > 1e-18
  }
}

test "a small sample is sound, even if the fit stops while its groups are still moving" (
  seed: Int,
  dimensions: Dimensions,
  groups: Groups,
) {
  points = clouds(seed, 24, dimensions, groups)
  for min_points in [0, 4, 6, 8] {
    options = Options { starts: 1, tolerance: 0.1, min_points }
    expect_sound(gmm.fit(points, 3, 3, uniform(seed, 3), options), points, options)
  }
}

test "any floats at all are fitted soundly or refused" (
  values: List<F64>,
  dimensions: Dimensions,
  seed: Int,
) {
  points =
    List.filled_by(values.size / dimensions, at => copy values[at * dimensions..][..dimensions])
  for set_aside_far_points in [true, false] {
    options = Options { ..quick, set_aside_far_points }
    found = gmm.fit(points, 1, 3, uniform(seed, 6), options) catch e {
      expect e is :no_points | :not_finite(_) | :flat(_) | :extreme_scale(_) | :too_few_points(_)
      continue
    }

    expect_sound(found, points)
  }
}

test "a group that's thin in two directions is sound" {
  points: List<List<F64>> = [
    [0.0, 0.5, 0.0],
    [0.0, 0.0, 1e-4],
    [1.0, 41638.0, 0.1],
    [0.0, 0.0, 0.0],
  ]
  expect_sound(gmm.fit(points, 1, 3, uniform(0, 6), quick), points)
}

test "tight groups that are far apart aren't mistaken for collapsed ones" {
  scale = each(1e-120, 1.0, 1e120)
  var rng = random.new(3)
  points: List<List<F64>> = List.filled_by(60, at => [(F64(at % 2) * 1e8 + rng.normal()) * scale])
  found = gmm.fit(points, 1, 2, uniform(3, 4), quick)
  expect_sound(found, points)
  expect found.groups.size == 2 and found.attempts.all(attempt => attempt.collapses.is_empty())
}

test "each shape's iterations, memberships and score are the textbook's" (
  seed: Int,
  dimensions: Dimensions,
  groups: Groups,
  shape: Shape,
) {
  (points, numbers) = (clouds(seed, 40, dimensions, groups), uniform(seed, groups))
  expect_textbook_iterations(points, numbers, shape)

  options = Options { ..quick, starts: 1, shapes: [shape] }
  expect_textbook_answers(gmm.fit(points, groups, groups, numbers, options), points)
}

test "every shape gives a sound answer where most groups collapse" (
  seed: Int,
  size: SpoiledSize,
  dimensions: Dimensions,
  groups: Groups,
  shape: Shape,
) {
  options = Options { ..quick, starts: 1, shapes: [shape] }
  for points in [spoiled(seed, size, dimensions), clouds(seed, size, dimensions, 2)] {
    found = gmm.fit(points, 2 * groups, 2 * groups, uniform(seed, 8), options) catch e {
      expect e is :flat(_) | :extreme_scale(_)
      continue
    }

    expect_sound(found, points, options)
  }
}

test "any floats at all are fitted soundly or refused, whatever shapes are listed" (
  values: List<F64>,
  dimensions: Dimensions,
  seed: Int,
) {
  points =
    List.filled_by(values.size / dimensions, at => copy values[at * dimensions..][..dimensions])
  options = Options { ..quick, starts: 1, shapes: some_shapes(seed) }
  found = gmm.fit(points, 1, 3, uniform(seed, 3), options) catch e {
    expect e is :no_points | :not_finite(_) | :flat(_) | :extreme_scale(_) | :too_few_points(_)
    return
  }

  expect_sound(found, points)
}
