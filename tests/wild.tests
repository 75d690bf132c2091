// Tries wild values, such as a code for "missing", through the package's public interface.

import gmm { Options, Selection, Shape }
import ./checks { expect_group, expect_winner, label_at }
import ./samples { as_points, counting, grid, grid_centers, numbers }

fn expect_three_populations(found: Selection) {
  expect_winner(found, :full, 3, 767.843)
  for center in grid_centers { expect_group(found, 1.0 / 3.0, center, [2.0, 0.0, 0.0, 2.0]) }
}

fn fit_on_line(values: [F64], groups: Int) -> Selection {
  gmm.fit(as_points(values), groups, groups, numbers)
}

test "the grid is three populations" {
  found = gmm.fit(grid, 1, 4, numbers)
  expect_three_populations(found)
  expect found.set_aside == []
}

test "a wild value doesn't merge clear populations" {
  found = gmm.fit(grid + [[each(9999.0, 1e12), 0.0]], 1, 4, numbers)
  expect_three_populations(found)
  expect found.set_aside == [75] and found.memberships.size == 76
}

test "a point that's set aside has the label of its most probable group" {
  found = gmm.fit(grid + [[9999.0, 0.0]], 1, 4, numbers)
  expect found.memberships[75].label == label_at(found, [10.0, 0.0])
}

test "with the option off, a wild value takes part in the fit" {
  off = Options { set_aside_far_points: false }
  found = gmm.fit(grid + [[9999.0, 0.0]], 1, 4, numbers, off)
  expect found.set_aside == []
  expect_winner(found, :full, 2, 1382.135)
  expect gmm.fit(grid + [[1e300, 0.0]], 1, 4, numbers, off) fails :extreme_scale(0)
}

test "far points that are flat alone are set aside, and the others keep their positions" {
  coded: List<List<F64>> = counting(0, 5).map(y => [9999.0, y])
  found = gmm.fit(coded + grid, 1, 4, numbers)
  expect_three_populations(found)
  expect found.set_aside == [0, 1, 2, 3, 4]
  expect found.memberships[5].label == label_at(found, [0.0, 0.0])

  expect gmm.fit(coded + grid + [[F64.nan(), 0.0]], 1, 4, numbers) fails :not_finite(80)
  expect gmm.fit(coded + grid + [[0.0]], 1, 4, numbers) fails :wrong_size(80)
}

test "a small population that's far away keeps its group, unless it's short of min_points" {
  points = grid + [[499.0, 499.0], [499.0, 501.0], [501.0, 499.0], [501.0, 501.0]]
  found = gmm.fit(points, 1, 4, numbers)
  expect found.set_aside == [] and found.groups.size == 4
  expect_group(found, 4.0 / 79.0, [500.0, 500.0])

  strict = gmm.fit(points, 1, 4, numbers, Options { min_points: 5 })
  expect strict.set_aside == [75, 76, 77, 78]
  expect_three_populations(strict)
}

test "a point that's exactly 10 widths out is kept, and one beyond that isn't" {
  kept = fit_on_line(counting(1, 9) + [79.0], 1)
  expect kept.set_aside == [] and kept.groups[0].center[0].is_near(12.4, 1e-3)

  found = fit_on_line(counting(1, 9) + [80.0], 1)
  expect found.set_aside == [9] and found.groups[0].center[0].is_near(5.0, 1e-3)
  expect found.groups[0].covariance[0][0].is_near(6.667, 1e-3)
  expect_winner(found, :full, 1, 47.009)
}

test "nothing is set aside among fewer than 10 points, or by a middle with no width" {
  (values, center) = each((counting(1, 8), 1115.0), (List.filled(9, 0.0), 999.9))
  found = fit_on_line(values + [9999.0], 1)
  expect found.set_aside == [] and found.groups[0].center[0].is_near(center, 1e-3)
}

test "a far point is kept if the others would be refused without it" {
  line: List<List<F64>> = counting(1, 9).map(x => [x, 2.0 * x])
  found = gmm.fit(line + [[5.0, 9999.0]], 1, 1, numbers)
  expect found.set_aside == [] and label_at(found, [5.0, 1008.9]) == 0
}

test "a point at 1e300 goes to the wider group" {
  found = fit_on_line(counting(-8, 9, 2) + counting(96, 9) + [1e300], 2)
  (wide, narrow) = (label_at(found, [0.0]), label_at(found, [100.0]))
  expect found.set_aside == [18]
  expect found.groups[wide].covariance[0][0].is_near(26.667, 1e-3)
  expect found.groups[narrow].covariance[0][0].is_near(6.667, 1e-3)
  expect found.memberships[18].probabilities[wide] == 1.0 and found.memberships[18].label == wide
}

test "a point that's set aside is shared between groups that are about equally likely there" {
  // The populations are mirror images in y, and the wild point is just off the line between them.
  points = grid[..25] + grid[50..] + [[50.0, 5.1]]
  found = gmm.fit(points, 2, 2, numbers)
  upper = found.memberships[50].probabilities[label_at(found, [0.0, 10.0])]
  expect found.set_aside == [50] and upper.is_near(1.0 / (1.0 + (-0.5).exp()), 1e-3)
}

test "a point that's set aside is judged by the tilt of the groups, if their shape has one" {
  // Two parallel slants. The point is level with the upper one, but nearer the line of the lower.
  points: List<List<F64>> = (grid[..25] + grid[50..]).map(p => {
    [p[0], 2.0 * p[0] + 0.1 * p[1] + (if p[1] > 5.0 { 19.0 } else { 0.0 })]
  })

  shape = each(Shape.all)
  found = gmm.fit(points + [[50.0, 20.0]], 2, 2, numbers, Options { shapes: [shape] })
  expect found.set_aside == [50]
  expect found.memberships[50].label
    == label_at(found, [0.0, if shape.is_diagonal { 20.0 } else { 0.0 }])
}

test "a real population that's smaller than the dimensions is set aside, unless the option is off" {
  points = List.filled_by(44, at => List.filled_by(5, i => {
    F64(at * (i + 1) % 7) + (if at >= 40 and i == 0 { 500.0 } else { 0.0 })
  }))

  on = Options { shapes: [:diagonal] }
  expect gmm.fit(points, 1, 2, numbers, on).set_aside == [40, 41, 42, 43]

  found = gmm.fit(points, 1, 2, numbers, Options { ..on, set_aside_far_points: false })
  expect found.groups.any(
    group => group.center[0] > 500.0 and group.weight.is_near(4.0 / 44.0, 1e-3)
  )
}

test "far points are judged all together" {
  // Two values make a group in one dimension, unless they're the same.
  expect fit_on_line(counting(1, 18) + [9999.0, -9999.0], 1).set_aside == []
  expect fit_on_line(counting(1, 18) + [9999.0, 9999.0], 1).set_aside == [18, 19]
  expect fit_on_line(counting(0, 200) + counting(9000, 12) + [1e300], 1) fails :extreme_scale(0)

  // These 13 look like a line. The rule isn't applied to them in turn, which would save the 12.
  distant = grid[..12].map(point => point.map(x => x + 9000.0))
  found = gmm.fit(grid + grid + distant + [[1e300, 1e300]], 1, 1, numbers)
  expect found.set_aside == List.filled_by(13, i => 150 + i)
}

test "the scale of the far points doesn't decide whether they're set aside" {
  expect fit_on_line(counting(1, 18) + [1e300, -1e300], 1) fails :extreme_scale(0)
  expect fit_on_line(counting(1, 18) + [1e100, -1e100], 1).set_aside == []

  found = fit_on_line(counting(1, 18) + [1e300, 1e300], 1)
  expect found.set_aside == [18, 19] and found.groups[0].center[0].is_near(9.5, 1e-3)
}

test "if the points that are kept are extreme in scale, they're refused" {
  expect fit_on_line(counting(1, 18).map(x => x * 1e-140) + [1.0], 1) fails :extreme_scale(0)
}

test "if every point is far, none is set aside" {
  // Each point is the highest or the lowest of one of the 5 dimensions.
  points = List.filled_by(10, at => List.filled_by(5, i => {
    if at / 2 == i { F64(at % 2) * 2e3 - 1e3 } else { F64(at) }
  }))

  expect gmm.fit(points, 1, 1, numbers).set_aside == []
  expect gmm.fit(points, 1, 1, numbers, Options { min_points: 11 }) fails :too_few_points(11)
}

test "if no fit converges, the failure has the attempts of the points that were kept" {
  once = Options { max_iterations: 1 }
  _ = gmm.fit(grid, 1, 4, numbers, once) catch alone {
    _ = gmm.fit(grid + [[1e300, 0.0]], 1, 4, numbers, once) catch e {
      expect e is :none_converged(_) and e == alone
      return
    }
  }

  expect false
}
