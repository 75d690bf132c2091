// Tries the rule for duplicates.

import gmm { Options, Selection, Shape }
import random
import ./checks { are_near, bell_of, expect_group, expect_sound, expect_winner }
import ./samples { as_points, evenly_spaced }
import ./textbook

fn fit(points: [List<F64>], min_groups: Int, max_groups: Size, shape: Shape) -> Selection {
  gmm.fit(points, min_groups, max_groups, evenly_spaced(5 * max_groups), Options {
    shapes: [shape],
  })
}

fn expect_no_duplicates(found: Selection) {
  bells = found.groups.map(bell_of)
  for at, bell in bells {
    expect not bells[..at].any(earlier => textbook.is_duplicate(bell, earlier))
  }
}

test "six groups on two populations and four strays are all different" {
  values = [
    6.7, 11.4, 84.9, 79.3, 78.0, 73.4, -2.1, -0.5, 82.4, -7.9, 72.3, 5.0, 499.0, -780.0, 810.0,
    -376.0,
  ]
  found = fit(values.map(x => [x]), 6, 6, each(Shape.all))
  expect found.groups.size <= 6
  expect_no_duplicates(found)
}

test "five groups on one population and two strays are all different" {
  values = [33.0, 37.0, 42.0, 46.0, 46.0, 50.0, 57.0, 63.0, 350.0, 650.0]
  found = fit(values.map(x => [x]), 5, 5, each(Shape.all))
  expect found.groups.size <= 5
  expect_no_duplicates(found)
}

test "groups with one center aren't duplicates if they're tilted differently" {
  slant: List<List<F64>> = List.filled_by(22, at => {
    (t, side) = (F64(at / 2 * 10 - 50), F64(at % 2 * 2 - 1))
    [t + side, t - side]
  })

  found = fit(slant + slant.map(point => [point[0], -point[1]]), 1, 2, :full)
  expect found.groups.size == 2 and found.attempts[found.winner].score.is_near(709.430, 1e-3)
  expect found.groups.all(group => group.center.all(x => x.is_near(0.0, 1e-3)))
}

test "a shared shape doesn't return a group twice on one value" {
  points: List<List<F64>> = (List.filled(20, 0.0) + [9.0, 11.0]).map(x => [x])
  found = fit(points, 3, 3, each(:shared, :shared_diagonal))
  expect found.groups.size == 2
  expect_group(found, 20.0 / 22.0, [0.0], [2.0 / 22.0])
  expect_group(found, 2.0 / 22.0, [10.0], [2.0 / 22.0])
  expect found.attempts[found.winner].collapses.last() is some(entry)
    and "{entry}".ends_with("became a duplicate of an earlier one, and was removed")
}

test "three groups that collapse together aren't restarted as copies of each other" {
  values = [-39.0, 38.0, 34.0, 13.0, 32.0, -115.0, 11.0, 9.0, 98.0, 4.0, 474.0, 199.0]
  found = gmm.fit(values.map(x => [x]), 4, 4, [0.48, 0.08, 0.54, 0.85], Options { starts: 1 })
  expect found.attempts[0].collapses.count(entry => entry.iteration == 1) == 3

  centers = found.groups.map(group => group.center[0]).sorted()
  for at in 1..centers.size { expect centers[at] - centers[at - 1] > 1e-6 }
}

test "a duplicate is restarted like any group that collapses" {
  points = as_points([1.0, 5.0, 7.0, 8.0, 10.0, 14.0, 500.0, 350.0])
  found = gmm.fit(points, 4, 4, evenly_spaced(4), Options { starts: 1, max_restarts: 1 })
  expect_winner(found, :full, 3, 82.275)
  expect are_near(found.groups.map(group => group.center[0]), [425.0, 5.051, 9.943])

  log = found.attempts[0].collapses
  expect log.size == 5
  expect "{log[4]}"
    == "iteration 18: group 3 became a duplicate of an earlier one, and was restarted"
}

// Strays get groups that collapse, so the one population is cut again and again. The halves then
// drift together, which they'd take long to finish.
test "restarts in one tight population never leave a duplicate" (seed: Int, shape: Shape) {
  var rng = random.new(seed)
  for _ in 0..10 {
    (size, strays) = (6 + rng.below(8), 2 + rng.below(3))
    points: List<List<F64>> = List.filled_by(size + strays, at => {
      [rng.normal() * (if at < size { 1.0 } else { 50.0 })]
    })

    groups = strays + 2 + rng.below(2)
    options = Options { starts: 1, set_aside_far_points: false, shapes: [shape] }
    found = gmm.fit(
      points,
      groups,
      groups,
      List.filled_by(groups, _ => rng.float()),
      options,
    ) catch :none_converged(_) {
      continue
    }

    expect_sound(found, points, options)
  }
}
