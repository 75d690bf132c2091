// Tries the rule for far points, which sets aside wild values such as a code for "missing". The
// cases that can be worked out by hand come first, and then the generated ones.

import gmm { Options, Percent, Selection, Shape, Skipped }
import random
import ./checks {
  are_near, expect_centers, expect_group, expect_sound, expect_winner, in_whole_points, is_refused,
  kept_of, label_at,
}
import ./samples {
  Dimensions, Groups, Repeats, SpoiledSize, WildExponent, as_points, clouds, counting,
  evenly_spaced, grid, grid_centers, narrow_and_wide, numbers, patch, quick, some_shapes, spoiled,
  uniform,
}
import ./textbook

fn expect_three_populations(found: Selection) {
  expect_winner(found, :full, 3, 767.843)
  for center in grid_centers { expect_group(found, 1.0 / 3.0, center, [2.0, 0.0, 0.0, 2.0]) }
}

fn fit_on_line(values: [F64], groups: Int) -> Selection {
  gmm.fit(as_points(values), groups, groups, numbers)
}

test "the grid is three populations" {
  found = gmm.fit(grid, 1, 4, numbers)
  expect_three_populations(found)
  expect found.set_aside == []
}

test "a wild value doesn't merge clear populations" {
  found = gmm.fit(grid + [[each(9999.0, 1e12), 0.0]], 1, 4, numbers)
  expect_three_populations(found)
  expect found.set_aside == [75] and found.memberships.size == 76
}

test "a point that's set aside has the label of its most probable group" {
  found = gmm.fit(grid + [[9999.0, 0.0]], 1, 4, numbers)
  expect found.memberships[75].label == label_at(found, [10.0, 0.0])
}

test "with the option off, a wild value takes part in the fit" {
  off = Options { set_aside_far_points: false }
  found = gmm.fit(grid + [[9999.0, 0.0]], 1, 4, numbers, off)
  expect found.set_aside == []
  expect_winner(found, :full, 2, 1382.135)
  expect gmm.fit(grid + [[1e300, 0.0]], 1, 4, numbers, off) fails :extreme_scale(0)
}

test "far points that are flat alone are set aside, and the others keep their positions" {
  coded: List<List<F64>> = counting(0, 5).map(y => [9999.0, y])
  found = gmm.fit(coded + grid, 1, 4, numbers)
  expect_three_populations(found)
  expect found.set_aside == [0, 1, 2, 3, 4]
  expect found.memberships[5].label == label_at(found, [0.0, 0.0])

  expect gmm.fit(coded + grid + [[F64.nan(), 0.0]], 1, 4, numbers) fails :not_finite(80)
  expect gmm.fit(coded + grid + [[0.0]], 1, 4, numbers) fails :wrong_size(80)
}

test "a small population that's far away keeps its group, unless it's short of min_points" {
  points = grid + [[499.0, 499.0], [499.0, 501.0], [501.0, 499.0], [501.0, 501.0]]
  found = gmm.fit(points, 1, 4, numbers)
  expect found.set_aside == [] and found.groups.size == 4
  expect_group(found, 4.0 / 79.0, [500.0, 500.0])

  strict = gmm.fit(points, 1, 4, numbers, Options { min_points: 5 })
  expect strict.set_aside == [75, 76, 77, 78]
  expect_three_populations(strict)
}

test "a point that's exactly 10 widths out is kept, and one beyond that isn't" {
  kept = fit_on_line(counting(1, 9) + [79.0], 1)
  expect kept.set_aside == [] and kept.groups[0].center[0].is_near(12.4, 1e-3)

  found = fit_on_line(counting(1, 9) + [80.0], 1)
  expect found.set_aside == [9] and found.groups[0].center[0].is_near(5.0, 1e-3)
  expect found.groups[0].covariance[0][0].is_near(6.667, 1e-3)
  expect_winner(found, :full, 1, 47.009)
}

test "nothing is set aside among fewer than 10 points, or by a middle with no width" {
  (values, center) = each((counting(1, 8), 1115.0), (List.filled(9, 0.0), 999.9))
  found = fit_on_line(values + [9999.0], 1)
  expect found.set_aside == [] and found.groups[0].center[0].is_near(center, 1e-3)
}

test "a far point is kept if the others would be refused without it" {
  line: List<List<F64>> = counting(1, 9).map(x => [x, 2.0 * x])
  found = gmm.fit(line + [[5.0, 9999.0]], 1, 1, numbers)
  expect found.set_aside == [] and label_at(found, [5.0, 1008.9]) == 0
}

test "a point at 1e300 goes to the wider group" {
  found = fit_on_line(counting(-8, 9, 2) + counting(96, 9) + [1e300], 2)
  (wide, narrow) = (label_at(found, [0.0]), label_at(found, [100.0]))
  expect found.set_aside == [18]
  expect found.groups[wide].covariance[0][0].is_near(26.667, 1e-3)
  expect found.groups[narrow].covariance[0][0].is_near(6.667, 1e-3)
  expect found.memberships[18].probabilities[wide] == 1.0 and found.memberships[18].label == wide
}

test "a point that's set aside is shared between groups that are about equally likely there" {
  // The populations are mirror images in y, and the wild point is just off the line between them.
  points = grid[..25] + grid[50..] + [[50.0, 5.1]]
  found = gmm.fit(points, 2, 2, numbers)
  upper = found.memberships[50].probabilities[label_at(found, [0.0, 10.0])]
  expect found.set_aside == [50] and upper.is_near(1.0 / (1.0 + (-0.5).exp()), 1e-3)
}

test "a point that's set aside is judged by the tilt of the groups, if their shape has one" {
  // Two parallel slants. The point is level with the upper one, but nearer the line of the lower.
  points: List<List<F64>> = (grid[..25] + grid[50..]).map(p => {
    [p[0], 2.0 * p[0] + 0.1 * p[1] + (if p[1] > 5.0 { 19.0 } else { 0.0 })]
  })

  shape = each(Shape.all)
  found = gmm.fit(points + [[50.0, 20.0]], 2, 2, numbers, Options { shapes: [shape] })
  expect found.set_aside == [50]
  expect found.memberships[50].label
    == label_at(found, [0.0, if shape.is_diagonal { 20.0 } else { 0.0 }])
}

test "a point that's set aside has the probabilities that the winner's shape gives it" {
  points = patch((a, b) => [a, a + b]) + patch((a, b) => [20.0 + a, 20.0 + a + b])
  shape = each(Shape.all)
  found = gmm.fit(points + [[10.1, 9999.0]], 2, 2, evenly_spaced(10), Options { shapes: [shape] })
  upper = found.memberships[50].probabilities[label_at(found, [20.0, 20.0])]
  expect found.set_aside == [50]
  expect upper.is_near(if shape.is_diagonal { 1.0 } else { 0.731 }, 1e-3)
}

test "a real population that's smaller than the dimensions is set aside, unless the option is off" {
  points = List.filled_by(44, at => List.filled_by(5, i => {
    F64(at * (i + 1) % 7) + (if at >= 40 and i == 0 { 500.0 } else { 0.0 })
  }))

  on = Options { shapes: [:diagonal] }
  expect gmm.fit(points, 1, 2, numbers, on).set_aside == [40, 41, 42, 43]

  found = gmm.fit(points, 1, 2, numbers, Options { ..on, set_aside_far_points: false })
  expect found.groups.any(
    group => group.center[0] > 500.0 and group.weight.is_near(4.0 / 44.0, 1e-3)
  )
}

test "far points are judged all together" {
  // Two values make a group in one dimension, unless they're the same.
  expect fit_on_line(counting(1, 18) + [9999.0, -9999.0], 1).set_aside == []
  expect fit_on_line(counting(1, 18) + [9999.0, 9999.0], 1).set_aside == [18, 19]
  expect fit_on_line(counting(0, 200) + counting(9000, 12) + [1e300], 1) fails :extreme_scale(0)

  // These 13 look like a line. The rule isn't applied to them in turn, which would save the 12.
  distant = grid[..12].map(point => point.map(x => x + 9000.0))
  found = gmm.fit(grid + grid + distant + [[1e300, 1e300]], 1, 1, numbers)
  expect found.set_aside == List.filled_by(13, i => 150 + i)
}

test "the far points are judged as a full group, whatever is listed" {
  found =
    gmm.fit(grid + [[9999.0, 0.0], [0.0, 9999.0]], 1, 4, numbers, Options { shapes: [:diagonal] })
  expect found.set_aside == [75, 76] and found.memberships.size == 77
  expect_winner(found, :diagonal, 3, 754.890)
}

test "a far point is set aside if any listed shape would take the others" {
  line: List<List<F64>> = List.filled_by(9, i => [F64(i + 1), F64(2 * i + 2)])
  points = line + [[5.0, 9999.0]]
  found = gmm.fit(points, 1, 1, numbers, Options { shapes: [:full, :diagonal] })
  expect found.set_aside == [9] and found.skipped == [Skipped { shape: :full, reason: :flat(1) }]
  expect_winner(found, :diagonal, 1, 106.496)
  expect_group(found, 1.0, [5.0, 10.0], [6.667, 0.0, 0.0, 26.667])

  by_default = gmm.fit(points, 1, 1, numbers)
  expect by_default.set_aside == [] and are_near(by_default.groups[0].center, [5.0, 1008.9])
}

test "far points that are below the percentage are set aside" {
  points = grid + [[9999.0, 0.0], [0.0, 9999.0], [9999.0, 9999.0]]
  found = gmm.fit(points, 1, 4, numbers, Options { min_percent: 5 })
  expect found.set_aside == [75, 76, 77] and found.memberships.size == 78
  expect_winner(found, :full, 3, 767.843)
  expect gmm.fit(points, 1, 4, numbers, Options { min_percent: 3 }).set_aside == []
}

test "what to set aside is decided by the percentage of all the points" {
  // 5% is 6 of all 105 points, though it's only 5 of the 100 that are kept.
  found = gmm.fit(as_points(counting(1, 100) + counting(9001, 5)), 1, 4, numbers, Options {
    min_percent: 5,
    starts: 1,
  })

  expect found.set_aside == [100, 101, 102, 103, 104]

  // Without the far point, the others would be too few.
  points = grid + [[9999.0, 0.0]]
  whole = gmm.fit(points, 1, 4, numbers, Options { min_percent: 100 })
  expect whole.set_aside == []
    and whole == gmm.fit(points, 1, 4, numbers, Options { min_points: 76 })
}

test "points that are set aside don't raise the number that a group needs" {
  // 5% is 5 of the 100 points that are kept, and would be 6 of all 102.
  kept = as_points(counting(1, 95) + counting(501, 5))
  options = Options { min_percent: 5 }
  found = gmm.fit(kept + [[9999.0], [9999.0]], 1, 2, numbers, options)
  expect found.set_aside == [100, 101]
  expect_group(found, 0.05, [503.0])

  alone = gmm.fit(kept, 1, 2, numbers, Options { ..options, set_aside_far_points: false })
  expect found.groups == alone.groups and found.attempts == alone.attempts
}

test "a far point is set aside from a search of every shape, with a percentage" {
  options = Options { shapes: Shape.all, min_percent: 10 }
  found = gmm.fit(narrow_and_wide + [[1e9]], 1, 4, numbers, options)
  expect found.set_aside == [30] and found.attempts.size == 80
  expect_winner(found, :full, 3, 379.724)
  expect_centers(found, [5.5, 105.5, 14_500.0])
  expect found.memberships[30].probabilities[label_at(found, [14_500.0])].is_near(1.0, 1e-3)
}

test "the scale of the far points doesn't decide whether they're set aside" {
  expect fit_on_line(counting(1, 18) + [1e300, -1e300], 1) fails :extreme_scale(0)
  expect fit_on_line(counting(1, 18) + [1e100, -1e100], 1).set_aside == []

  found = fit_on_line(counting(1, 18) + [1e300, 1e300], 1)
  expect found.set_aside == [18, 19] and found.groups[0].center[0].is_near(9.5, 1e-3)
}

test "if the points that are kept are extreme in scale, they're refused" {
  expect fit_on_line(counting(1, 18).map(x => x * 1e-140) + [1.0], 1) fails :extreme_scale(0)
}

test "if every point is far, none is set aside" {
  // Each point is the highest or the lowest of one of the 5 dimensions.
  points = List.filled_by(10, at => List.filled_by(5, i => {
    if at / 2 == i { F64(at % 2) * 2e3 - 1e3 } else { F64(at) }
  }))

  expect gmm.fit(points, 1, 1, numbers).set_aside == []
  expect gmm.fit(points, 1, 1, numbers, Options { min_points: 11 }) fails :too_few_points(11)
}

test "if no fit converges, the failure has the attempts of the points that were kept" {
  once = Options { max_iterations: 1 }
  _ = gmm.fit(grid, 1, 4, numbers, once) catch alone {
    _ = gmm.fit(grid + [[1e300, 0.0]], 1, 4, numbers, once) catch e {
      expect e is :none_converged(_) and e == alone
      return
    }
  }

  expect false
}

test "a code in some rows of a column changes no group, whatever it is and wherever it stands" (
  seed: Int,
  dimensions: Dimensions,
  groups: Groups,
  exponent: WildExponent,
  is_negative: Bool,
  repeats: Repeats,
) {
  var rng = random.stream(seed, 2)
  (code, column) =
    (10.0.powi(exponent) * (if is_negative { -1.0 } else { 1.0 }), rng.below(dimensions))
  sound = clouds(seed, 40, dimensions, groups)
  var points = copy sound
  for at in 0..repeats {
    var row = copy sound[at]
    row[column] = code
    points.insert(rng.below(points.size + 1), row)
  }

  found = gmm.fit(points, 1, 3, uniform(seed, 6), quick)
  without = gmm.fit(sound, 1, 3, uniform(seed, 6), quick)
  expect found.groups == without.groups and found.attempts == without.attempts
  expect kept_of(points, found.set_aside) == sound
  expect_sound(found, points)
}

type UnitExponent = Int where -120 <= it <= 120

test "a point at any distance gets a sound membership in groups that are all but flat" (
  seed: Int,
  units: [UnitExponent; 3],
  exponent: WildExponent,
) {
  var rng = random.stream(seed, 4)
  thickness = 3e-6 * 10.0.pow(rng.float())
  var points = List.filled_by(30, at => {
    (x, y) = (F64(at % 2) * 5.0 + rng.normal(), rng.normal())
    point = [x, x + thickness * y, rng.normal()]
    List.filled_by(3, i => point[i] * 10.0.powi(units[i]))
  })

  points.push(
    List.filled_by(3, i => (2.0 * rng.float() - 1.0) * 10.0.powi(max(exponent, units[i] + 6)))
  )
  found = gmm.fit(points, 1, 2, uniform(seed, 4), quick) catch e {
    expect e is :flat(_) | :extreme_scale(_) and is_refused(points[..30], quick)
    return
  }

  expect found.set_aside == [30] or is_refused(points[..30], quick)
  expect_sound(found, points)
}

// Judges the points in units where no dimension's scale is extreme.
fn is_too_few_or_flat(points: [List<F64>], options: Options) -> Bool {
  modest = points.map(point => List.filled_by(point.size, i => {
    largest = points.map(other => other[i].abs()).max() else panic("there are no points")
    if largest == 0.0 { 0.0 } else { point[i] / largest }
  }))

  is_refused(modest, options)
}

fn expect_rule_for_far_points(points: [List<F64>], seed: Int, on: Options) {
  off = Options { ..on, set_aside_far_points: false }
  far = List.filled_by(points.size, at => at).filter(at => textbook.is_far(points[at], points))
  by_hand = in_whole_points(off, points.size)
  applies = is_too_few_or_flat(far.map(at => points[at]), Options { ..by_hand, shapes: [:full] })
    and not is_too_few_or_flat(kept_of(points, far), by_hand)
  expected = if applies { far } else { List<Int>() }

  drawn = uniform(seed, 2)
  alone = gmm.fit(kept_of(points, expected), 1, 2, drawn, off) catch refusal {
    _ = gmm.fit(points, 1, 2, drawn, on) catch e {
      expect e == refusal
      return
    }

    panic("expected the refusal that the option off gives")
  }

  found = gmm.fit(points, 1, 2, drawn, on)
  expect found.set_aside == expected
  expect alone
    == Selection { ..found, memberships: kept_of(found.memberships, expected), set_aside: [] }
  expect_sound(found, points, on)
}

test "just the points that the rule names are set aside, and the rest are fitted as if alone" (
  seed: Int,
  size: SpoiledSize,
  dimensions: Dimensions,
  min_points: Groups,
) {
  points = spoiled(seed, size, dimensions)
  options = Options { starts: 1, tolerance: 1e-2, min_points }
  expect_rule_for_far_points(points, seed, options)
  expect_rule_for_far_points(points, seed, Options { ..options, shapes: some_shapes(seed) })
}

test "the rule for far points holds at any percentage" (
  seed: Int,
  size: SpoiledSize,
  dimensions: Dimensions,
  min_percent: Percent,
) {
  options = Options { starts: 1, tolerance: 1e-2, min_percent, shapes: some_shapes(seed) }
  expect_rule_for_far_points(spoiled(seed, size, dimensions), seed, options)
}
