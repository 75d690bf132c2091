// Tries the rule for duplicates, through the package's public interface.

import gmm { Options, Selection, Shape }
import ./checks { bell_of }
import ./samples { evenly_spaced }
import ./textbook

fn fit(points: [List<F64>], min_groups: Int, max_groups: Size, shape: Shape) -> Selection {
  gmm.fit(points, min_groups, max_groups, evenly_spaced(5 * max_groups), Options {
    shapes: [shape],
  })
}

fn expect_no_duplicates(found: Selection) {
  bells = found.groups.map(bell_of)
  for at, bell in bells {
    expect not bells[..at].any(earlier => textbook.is_duplicate(bell, earlier))
  }
}

test "six groups on two populations and four strays are all different" {
  values = [
    6.7, 11.4, 84.9, 79.3, 78.0, 73.4, -2.1, -0.5, 82.4, -7.9, 72.3, 5.0, 499.0, -780.0, 810.0,
    -376.0,
  ]
  found = fit(values.map(x => [x]), 6, 6, each(Shape.all))
  expect found.groups.size <= 6
  expect_no_duplicates(found)
}

test "five groups on one population and two strays are all different" {
  values = [33.0, 37.0, 42.0, 46.0, 46.0, 50.0, 57.0, 63.0, 350.0, 650.0]
  found = fit(values.map(x => [x]), 5, 5, each(Shape.all))
  expect found.groups.size <= 5
  expect_no_duplicates(found)
}

test "groups with one center aren't duplicates if they're tilted differently" {
  slant: List<List<F64>> = List.filled_by(22, at => {
    (t, side) = (F64(at / 2 * 10 - 50), F64(at % 2 * 2 - 1))
    [t + side, t - side]
  })

  found = fit(slant + slant.map(point => [point[0], -point[1]]), 1, 2, :full)
  expect found.groups.size == 2 and found.attempts[found.winner].score.is_near(709.430, 1e-3)
  expect found.groups.all(group => group.center.all(x => x.is_near(0.0, 1e-3)))
}
