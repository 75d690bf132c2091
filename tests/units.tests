// Tries rule 6 of NOTES.md, that the caller's units don't change the answer.

import gmm { Options, Shape }
import random
import ./samples {
  Dimensions, Groups, Repeats, SampleSize, clouds, numbers, quick, sample_with_gaps, some_shapes,
  uniform,
}

test "the answer repeats, and doesn't depend on the units" (seed: Int, groups: Groups) {
  points = clouds(seed, 40, 2, groups)
  drawn = uniform(seed, groups)
  options = Options { ..quick, starts: 1 }
  found = gmm.fit(points, groups, groups, drawn, options)
  expect gmm.fit(points, groups, groups, drawn, options) == found

  converted: List<List<F64>> = points.map(point => [1.8 * point[0] + 32.0, point[1] * 1e-90])
  other = gmm.fit(converted, groups, groups, drawn, options)
  expect other.memberships.map(member => member.label)
    == found.memberships.map(member => member.label)
  expect other.attempts[0].collapses == found.attempts[0].collapses
  for at, group in found.groups {
    expect other.groups[at].weight.is_near(group.weight, 1e-8)
    expect other.groups[at].center[0].is_near(1.8 * group.center[0] + 32.0, 1e-8)
    expect other.groups[at].covariance[0][1].is_near(1.8e-90 * group.covariance[0][1], 1e-96)
  }

  // Every count's score moves by the same amount, so the units can't change which of them wins.
  shift = 2.0 * F64(points.size) * 1.8e-90.ln()
  expect other.attempts[0].score.is_near(found.attempts[0].score + shift, 1e-4)
}

fn expect_same_in_other_units(seed: Int, size: Size, min_points: Size) {
  points = clouds(seed, size, 2, 2)
  converted: List<List<F64>> = points.map(point => [1.8 * point[0] + 32.0, 2.54 * point[1]])
  drawn = uniform(seed, 5)
  options = Options { ..quick, starts: 1, min_points }
  found = gmm.fit(points, 5, 5, drawn, options)
  other = gmm.fit(converted, 5, 5, drawn, options)
  expect other.attempts[0].collapses == found.attempts[0].collapses
  expect other.memberships.map(member => member.label)
    == found.memberships.map(member => member.label)
}

test "the units don't choose between two equal seeds, or between equally wide dimensions" {
  (seed, min_points) = each((399, 0), (7, 8))
  expect_same_in_other_units(seed, 24, min_points)
}

test "the units don't change a fit in which many groups collapse" (seed: Int, size: SampleSize) {
  for min_points in [0, size / 3] { expect_same_in_other_units(seed, size, min_points) }
}

test "the units don't choose which of two equally heavy groups is cut" {
  values = [11.0, 17.0, 49.0, 85.0, 135.0, 142.0]
  plain = gmm.fit(values.map(x => [x]), 4, 4, numbers, Options { starts: 1 })

  (unit, score) = each((1.0, 65.494), (10.0, 93.125))
  found = gmm.fit(values.map(x => [x * unit]), 4, 4, numbers, Options { starts: 1 })
  expect found.groups.size == 3 and found.attempts[0].score.is_near(score, 1e-3)
  for at, center in [66.768, 13.994, 138.5] {
    expect (found.groups[at].center[0] / unit).is_near(center, 1e-3)
  }

  expect found.memberships.map(member => member.label) == [1, 1, 0, 0, 2, 2]
  expect found.attempts[0].collapses == plain.attempts[0].collapses
}

// So few points for each group that many groups are equally heavy when others are restarted.
fn expect_same_cuts_in_other_units(seed: Int, shape: Shape) {
  var rng = random.new(seed)
  (size, dimensions, groups) = (5 + rng.below(20), 1 + rng.below(2), 3 + rng.below(6))
  points = List.filled_by(size, _ => List.filled_by(dimensions, _ => 150.0 * rng.float()))
  converted = points.map(point => point.map(x => 1.8 * x + 32.0))
  drawn = List.filled_by(groups, _ => rng.float())
  options = Options { ..quick, starts: 1, shapes: [shape] }
  found = gmm.fit(points, groups, groups, drawn, options)
  other = gmm.fit(converted, groups, groups, drawn, options)
  expect other.attempts[0].collapses == found.attempts[0].collapses
  expect other.memberships.map(member => member.label)
    == found.memberships.map(member => member.label)
}

test "the units don't change a crowded fit, under any shape" (seed: Int, shape: Shape) {
  expect_same_cuts_in_other_units(seed, shape)
}

test "the units don't change crowded fits whose heaviest groups differ only by rounding" {
  (seed, shape) = each(
    (1688, Shape.full),
    (10249, Shape.diagonal),
    (2286, Shape.shared),
    (4211, Shape.shared_diagonal),
  )
  expect_same_cuts_in_other_units(seed, shape)
}

test "the units change no attempt that follows gaps, even if they run the other way" (seed: Int) {
  var rng = random.new(seed)
  (points, drawn) = (sample_with_gaps(edit rng, 2), List.filled_by(12, _ => rng.float()))
  converted: List<List<F64>> = points.map(point => [1.8 * point[0] + 32.0, point[1] / -1.8])
  options = Options { starts: 2, tolerance: 1e-2, max_restarts: 0, set_aside_far_points: false }
  (found, other) = (gmm.fit(points, 1, 6, drawn, options), gmm.fit(converted, 1, 6, drawn, options))
  for at, attempt in found.attempts {
    expect other.attempts[at].collapses == attempt.collapses
    expect other.attempts[at].score.is_near(attempt.score, 1e-2)
  }
}

type AnyExponent = Int where -200 <= it <= 200

test "the units may get the input refused, but change neither the groups nor their shape" (
  seed: Int,
  dimensions: Dimensions,
  exponent: AnyExponent,
  repeats: Repeats,
) {
  var rng = random.stream(seed, 6), points = clouds(seed, 40, dimensions, 2)
  reach = 10.0.powi(5 + rng.below(100))
  for _ in 0..repeats {
    points.push(List.filled_by(dimensions, _ => reach * rng.normal()))
  }

  var converted = copy points
  for edit point in converted { point[0] *= 1.8 * 10.0.powi(exponent) }

  options = Options { starts: 1, tolerance: 1e-2, shapes: some_shapes(seed) }
  found = gmm.fit(points, 2, 2, uniform(seed, 2), options)
  other = gmm.fit(converted, 2, 2, uniform(seed, 2), options) catch :extreme_scale(0) { return }
  expect other.set_aside == found.set_aside and other.winner == found.winner
  expect other.memberships.map(member => member.label)
    == found.memberships.map(member => member.label)
}

// This is an exception to rule 6: rounding decides a collapse, and so the labels' order.
test "other units divide the points alike after a group that's all but flat" {
  seed = 8589935593
  var rng = random.stream(seed, 6), points = clouds(seed, 40, 3, 2)
  reach = 10.0.powi(5 + rng.below(100))
  for _ in 0..4 { points.push(List.filled_by(3, _ => reach * rng.normal())) }

  unit = each(1.0, 1.8)
  converted: List<List<F64>> = points.map(point => [unit * point[0], point[1], point[2]])
  found = gmm.fit(converted, 2, 2, uniform(seed, 2), Options { starts: 1, tolerance: 1e-2 })
  for at, member in found.memberships {
    expect (member.label == found.memberships[0].label) == (at < 40)
  }
}
