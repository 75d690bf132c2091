import math
import random
import ./tests/samples { squares, uniform }

test "two distant squares are two groups" {
  found = fit(squares(), 1, 2, [0.0, 0.5], Options { starts: 1 })
  expect found.attempts.map(attempt => attempt.starting_groups) == [1, 2] and found.winner == 1
  expect found.ranking == [1, 0]
  expect found.groups.map(group => (group.id, group.weight)) == [(0, 0.5), (1, 0.5)]
  for at, group in found.groups {
    expect group.center[0].is_near(1.0 + 100.0 * F64(at), 1e-12)
    expect group.center[1].is_near(1.0 + 50.0 * F64(at), 1e-12)
    for i in 0..2 {
      for j in 0..2 {
        expect group.covariance[i][j].is_near(F64(Int(i == j)), 1e-12)
      }
    }
  }

  expect found.memberships.map(member => member.label) == List.filled_by(16, i => i / 8)
}

test "if no fit converges, the failure has the attempts" {
  _ = fit(squares(), 1, 2, uniform(1, 10), Options { max_iterations: 1 }) catch e {
    expect e is :none_converged(attempts) and attempts.size == 10
    return
  }

  expect false
}

test "the defaults are those in the README" {
  expect Options {} == Options {
    starts: 5,
    tolerance: 1e-6,
    max_iterations: 1000,
    min_points: 0,
    min_percent: 0,
    max_restarts: 2,
    set_aside_far_points: true,
    shapes: [:full],
  }
}

test "a range without counts is refused" {
  (low, high) = each((0, 2), (-1, 2), (3, 2), (Int.min_value(), Int.max_value()))
  expect fit(squares(), low, high, uniform(1, 20)) fails :bad_group_range
}

test "random numbers that are too few or out of range are refused" {
  expect fit(squares(), 2, 3, uniform(1, 14)) fails :too_few_random_numbers(15)
  expect fit(squares(), 1, Int.max_value(), []) fails :too_few_random_numbers(_)

  bad = each(1.0, -1e-300, F64.nan())
  expect fit(squares(), 1, 1, [0.0, 0.5, bad, 0.5, 0.5]) fails :bad_random_number(2)
}

test "points that don't span their dimensions are refused" {
  numbers = uniform(1, 5)
  expect fit([[1.0, 2.0], [2.0, 1.0]], 1, 1, numbers) fails :too_few_points(3)
  expect fit([[1.0, 2.0], [2.0, 1.0], [2.0, 2.0]], 1, 1, numbers) succeeds
  expect fit(squares().map(p => p + [0.3 * p[0] + p[1]]), 1, 1, numbers) fails :flat(2)
}

test "a dimension that's the small difference of two others is flat" {
  numbers = uniform(each(0..10), 200)
  points: List<List<F64>> = List.filled_by(100, at => {
    (start, duration) = (1e4 * numbers[at], numbers[100 + at])
    [start, start + duration, duration]
  })

  expect fit(points, 1, 1, numbers) fails :flat(2)
  expect fit(points.map(point => copy point[..2]), 1, 1, numbers) succeeds
}

test "a dimension that's constant apart from rounding is refused" {
  numbers = uniform(1, 400)
  points: List<List<F64>> = List.filled_by(200, at => {
    (a, b) = (numbers[at], numbers[200 + at])
    [5.0 * F64(at % 3) + a, a / (a + b) + b / (a + b)]
  })

  expect fit(points, 1, 5, numbers) fails :flat(1)
}

type Parts = Int where 2 <= it <= 20
type Exponent = Int where -100 <= it <= 100

test "the total of some shares of a fixed amount is flat, whatever the amount" (
  seed: Int,
  parts: Parts,
  exponent: Exponent,
  is_negative: Bool,
) {
  var rng = random.new(seed)
  amount = (1.0 + rng.float()) * 10.0.powi(exponent) * (if is_negative { -1.0 } else { 1.0 })
  points: List<List<F64>> = List.filled_by(40, _ => {
    sizes = List.filled_by(parts, _ => rng.float())
    [rng.normal(), math.sum_of(sizes, size => amount * size / math.sum(sizes))]
  })

  expect fit(points, 1, 1, uniform(seed, 5)) fails :flat(1)
}

// A value this large is rounded by far more than a billionth of a spread of 1.
type Offset = Int where 100_000_000_000 <= it <= 100_000_000_000_000

test "the rounding of large values isn't taken for a spread" (seed: Int, offset: Offset) {
  var rng = random.new(seed)
  times: List<List<F64>> = List.filled_by(40, _ => {
    (start, duration) = (F64(offset) + rng.normal(), rng.float())
    [start, duration, start + duration]
  })

  expect fit(times, 1, 1, uniform(seed, 5)) fails :flat(2)

  // Half of the points are one value, give or take its last bit.
  repeated = [F64(offset), F64(offset).nextafter(0.0)]
  points: List<List<F64>> = List.filled_by(40, at => {
    [if at < 20 { repeated[at % 2] } else { F64(offset + at) }]
  })

  found = fit(points, 2, 2, [0.0, 0.5], Options { starts: 1 })
  expect found.attempts[0].collapses.first()?.cause == :flat(0)
}

test "a spread that's a few times the rounding of the values isn't flat" {
  expect fit([[1e15], [1e15 + 1.0]], 1, 1, uniform(1, 5)) succeeds
  expect fit([[1e15], [1e15 + 0.75]], 1, 1, uniform(1, 5)) fails :flat(0)
}
