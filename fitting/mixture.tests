import random
import /tests/checks { bell_of }
import /tests/textbook

fn on_line(weight: F64, center: F64, variance: F64) -> Group {
  Group { id: 0, weight, center: [center], covariance: [[variance]] }
}

fn on_plane(center: [F64], variances: [F64], covariance: F64) -> Group {
  Group {
    id: 0,
    weight: 0.5,
    center,
    covariance: [[variances[0], covariance], [covariance, variances[1]]],
  }
}

// Groups that aren't tilted have to give the same under the diagonal shape.
fn probabilities_of(groups: [Group], point: [F64]) -> List<F64> {
  member = Mixture.new(groups, :full).membership_of(point)
  if groups.all(group => every i, row in group.covariance { row[..i].all(x => x == 0.0) }) {
    expect Mixture.new(groups, :diagonal).membership_of(point) == member
  }

  member.probabilities.map(probability => F64(probability))
}

test "a point is shared in proportion to weight times density, whatever the offset" {
  offset = each(0.0, 1e15)
  groups = [on_line(0.25, offset - 1.0, 9.0), on_line(0.75, offset + 4.0, 4.0)]
  (first, second) = (0.25 / 3.0 * (-2.0 / 9.0).exp(), 0.75 / 2.0 * (-9.0 / 8.0).exp())
  found = probabilities_of(groups, [offset + 1.0])
  expect found[0].is_near(first / (first + second), 1e-15)
  expect found[1].is_near(second / (first + second), 1e-15)
}

test "a very far point goes to the widest group, whatever the units" {
  (unit, x) = (each(1e-139, 1.0, 1e128), each(1e140, 1e300, F64.max_value(), F64.min_value()))
  (narrow, wide) = (on_line(0.9, 50.0 * unit, unit * unit), on_line(0.1, 0.0, 4.0 * unit * unit))
  expect probabilities_of([narrow, wide], [x]) == [0.0, 1.0]
  expect probabilities_of([wide, narrow], [x]) == [1.0, 0.0]
}

test "it's the width in the point's own direction that counts" {
  (x, y) = each((1e3, 1e3), (1e300, 1e300), (F64.max_value(), 1e308))
  groups = [on_plane([0.0, 0.0], [1.0, 1.0], 0.9), on_plane([0.0, 0.0], [1.0, 1.0], -0.9)]
  expect probabilities_of(groups, [x, y]) == [1.0, 0.0]
  expect probabilities_of(groups, [x, -y]) == [0.0, 1.0]
}

test "of groups that are equally wide, a very far point goes to the nearest" {
  (unit, x) = (each(1e-139, 1.0), each(1e20, 1e300, F64.max_value()))
  groups = [0.0, 5.0, -5.0].map(center => on_line(1.0 / 3.0, center * unit, unit * unit))
  expect probabilities_of(groups, [x]) == [0.0, 1.0, 0.0]
  expect probabilities_of(groups, [-x]) == [0.0, 0.0, 1.0]
}

test "if the far dimension can't tell the groups apart, the others do" {
  groups = [on_plane([3.0, 0.0], [2.0, 1.0], 0.0), on_plane([3.0, 1.0], [2.0, 4.0], 0.0)]
  near = probabilities_of(groups, [3.0, 2.0])
  expect 0.2 < near[0] < 0.3
  expect probabilities_of(groups, [each(1e20, F64.max_value()), 2.0]) == near
}

test "a coordinate that's on the center doesn't bend the direction, in the smallest units" {
  groups = [[1e-278, 4.0, 1.0], [1e-278, 1.0, 9.0]].map(variances => Group {
    id: 0,
    weight: 0.5,
    center: [0.0, 0.0, 0.0],
    covariance: List.filled_by(3, i => List.filled_by(3, j => variances[i] * F64(Int(i == j)))),
  })

  expect probabilities_of(groups, [0.0, 1e45, 1e35]) == [1.0, 0.0]
}

type Few = Int where 1 <= it <= 4

test "the probabilities are the textbook's" (seed: Int, dimensions: Few, count: Few) {
  var rng = random.new(seed)
  groups = List.filled_by(count, id => {
    rows = List.filled_by(dimensions, _ => List.filled_by(12, _ => rng.normal()))
    Group {
      id,
      weight: 0.1 + rng.float(),
      center: List.filled_by(dimensions, _ => 3.0 * rng.normal()),
      covariance: rows.map(a => rows.map(b => math.dot(a, b))),
    }
  })

  point = List.filled_by(dimensions, _ => 3.0 * rng.normal())
  expected = textbook.probabilities(groups.map(bell_of), point)
  for at, probability in probabilities_of(groups, point) {
    expect probability.is_near(expected[at], 1e-12)
  }
}
