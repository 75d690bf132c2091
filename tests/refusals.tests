// Tries input that can't be fitted, and odd input that only just can.

import gmm { Options, Shape }
import math
import random
import ./checks { expect_sound }
import ./samples { Dimensions, evenly_spaced, quick, some_shapes, squares, uniform }

test "a range without counts is refused" {
  (low, high) = each((0, 2), (-1, 2), (3, 2), (Int.min_value(), Int.max_value()))
  expect gmm.fit(squares(), low, high, uniform(1, 20)) fails :bad_group_range
}

test "random numbers that are too few or out of range are refused" {
  expect gmm.fit(squares(), 2, 3, uniform(1, 14)) fails :too_few_random_numbers(15)
  expect gmm.fit(squares(), 1, Int.max_value(), []) fails :too_few_random_numbers(_)

  bad = each(1.0, -1e-300, F64.nan())
  expect gmm.fit(squares(), 1, 1, [0.0, 0.5, bad, 0.5, 0.5]) fails :bad_random_number(2)
}

test "of several faults, the range is named first, then the numbers, the shapes and the points" {
  (halves, shapeless) = (List.filled(5, 0.5), Options { shapes: [] })
  expect gmm.fit([], 3, 2, [], shapeless) fails :bad_group_range
  expect gmm.fit([], 1, 1, [], shapeless) fails :too_few_random_numbers(5)
  expect gmm.fit([], 1, 1, halves + [1.0], shapeless) fails :bad_random_number(5)
  expect gmm.fit([], 1, 1, halves, shapeless) fails :no_shapes
  expect gmm.fit([], 1, 1, halves, Options { shapes: [:full] }) fails :no_points
}

test "a constant dimension is named before too few points, under every shape" {
  options = Options { shapes: [each(Shape.all)] }
  expect gmm.fit([[1.0, 2.0]], 1, 1, evenly_spaced(5), options) fails :flat(0)
}

test "points that don't span their dimensions are refused" {
  numbers = uniform(1, 5)
  expect gmm.fit([[1.0, 2.0], [2.0, 1.0]], 1, 1, numbers) fails :too_few_points(3)
  expect gmm.fit([[1.0, 2.0], [2.0, 1.0], [2.0, 2.0]], 1, 1, numbers) succeeds
  expect gmm.fit(squares().map(p => p + [0.3 * p[0] + p[1]]), 1, 1, numbers) fails :flat(2)
}

test "a dimension that's the small difference of two others is flat" {
  numbers = uniform(each(0..10), 200)
  points: List<List<F64>> = List.filled_by(100, at => {
    (start, duration) = (1e4 * numbers[at], numbers[100 + at])
    [start, start + duration, duration]
  })

  expect gmm.fit(points, 1, 1, numbers) fails :flat(2)
  expect gmm.fit(points.map(point => copy point[..2]), 1, 1, numbers) succeeds
}

test "a dimension that's constant apart from rounding is refused" {
  numbers = uniform(1, 400)
  points: List<List<F64>> = List.filled_by(200, at => {
    (a, b) = (numbers[at], numbers[200 + at])
    [5.0 * F64(at % 3) + a, a / (a + b) + b / (a + b)]
  })

  expect gmm.fit(points, 1, 5, numbers) fails :flat(1)
}

type Parts = Int where 2 <= it <= 20
type Exponent = Int where -100 <= it <= 100

test "the total of some parts of a fixed amount is flat, whatever the amount" (
  seed: Int,
  parts: Parts,
  exponent: Exponent,
  is_negative: Bool,
) {
  var rng = random.new(seed)
  amount = (1.0 + rng.float()) * 10.0.powi(exponent) * (if is_negative { -1.0 } else { 1.0 })
  points: List<List<F64>> = List.filled_by(40, _ => {
    sizes = List.filled_by(parts, _ => rng.float())
    [rng.normal(), math.sum_of(sizes, size => amount * size / math.sum(sizes))]
  })

  expect gmm.fit(points, 1, 1, uniform(seed, 5)) fails :flat(1)
}

// A value this large is rounded by far more than a billionth of a spread of 1.
type Offset = Int where 100_000_000_000 <= it <= 100_000_000_000_000

test "the rounding of large values isn't taken for a spread" (seed: Int, offset: Offset) {
  var rng = random.new(seed)
  times: List<List<F64>> = List.filled_by(40, _ => {
    (start, duration) = (F64(offset) + rng.normal(), rng.float())
    [start, duration, start + duration]
  })

  expect gmm.fit(times, 1, 1, uniform(seed, 5)) fails :flat(2)

  // Half of the points are one value, give or take its last bit.
  repeated = [F64(offset), F64(offset).nextafter(0.0)]
  points: List<List<F64>> = List.filled_by(40, at => {
    [if at < 20 { repeated[at % 2] } else { F64(offset + at) }]
  })

  found = gmm.fit(points, 2, 2, [0.0, 0.5], Options { starts: 1 })
  expect found.attempts[0].collapses.first()?.cause == :flat(0)
}

test "a spread that's a few times the rounding of the values isn't flat" {
  expect gmm.fit([[1e15], [1e15 + 1.0]], 1, 1, uniform(1, 5)) succeeds
  expect gmm.fit([[1e15], [1e15 + 0.75]], 1, 1, uniform(1, 5)) fails :flat(0)
}

test "a group that's thin in two directions is sound" {
  points: List<List<F64>> = [
    [0.0, 0.5, 0.0],
    [0.0, 0.0, 1e-4],
    [1.0, 41638.0, 0.1],
    [0.0, 0.0, 0.0],
  ]
  expect_sound(gmm.fit(points, 1, 3, uniform(0, 6), quick), points)
}

test "any floats at all are fitted soundly or refused" (
  values: List<F64>,
  dimensions: Dimensions,
  seed: Int,
) {
  points =
    List.filled_by(values.size / dimensions, at => copy values[at * dimensions..][..dimensions])
  for set_aside_far_points in [true, false] {
    options = Options { ..quick, set_aside_far_points }
    found = gmm.fit(points, 1, 3, uniform(seed, 6), options) catch e {
      expect e is :no_points | :not_finite(_) | :flat(_) | :extreme_scale(_) | :too_few_points(_)
      continue
    }

    expect_sound(found, points)
  }
}

test "any floats at all are fitted soundly or refused, whatever shapes are listed" (
  values: List<F64>,
  dimensions: Dimensions,
  seed: Int,
) {
  points =
    List.filled_by(values.size / dimensions, at => copy values[at * dimensions..][..dimensions])
  options = Options { ..quick, starts: 1, shapes: some_shapes(seed) }
  found = gmm.fit(points, 1, 3, uniform(seed, 3), options) catch e {
    expect e is :no_points | :not_finite(_) | :flat(_) | :extreme_scale(_) | :too_few_points(_)
    return
  }

  expect_sound(found, points)
}
