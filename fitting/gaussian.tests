import ./helpers { fit_equally, unscaled }

const tilted: List<List<F64>> = [[3.0, 3.0], [-1.0, -1.0], [2.0, 0.0], [0.0, 2.0]]

test "each point counts by its share" {
  bell = Gaussian.fit(unscaled([[0.0], [4.0], [8.0], [99.0]]), [0.5, 1.0, 0.5, 0.0], :full)
  expect bell.center == [4.0] and bell.covariance(0, 0) == 8.0
}

test "a tilted bell has the covariance and the density of the textbook" {
  bell = fit_equally(tilted)
  expect bell.center == [1.0, 1.0]
  expect bell.covariance(0, 0) == 2.5 and bell.covariance(1, 1) == 2.5
  expect bell.covariance(0, 1) == 1.5 and bell.covariance(1, 0) == 1.5

  // The determinant is 4, and the squared distances from the center are 0, 2 and 2.5.
  var logs = [0.0; 3]
  bell.log_densities(unscaled([[1.0, 1.0], [3.0, 3.0], [3.0, 1.0]]), 0.25, edit logs)
  for at, squared in [0.0, 2.0, 2.5] {
    expect logs[at].exp().is_near(0.25 * (-squared / 2.0).exp() / (2.0 * tau), 1e-15)
  }
}

test "points in every block are counted, including a last one that isn't full" {
  points = List.filled_by(4 * each(63, 64, 65, 129), i => tilted[i % 4])
  bell = fit_equally(points)
  expect bell == fit_equally(tilted)

  var logs = List.filled(points.size, 0.0)
  bell.log_densities(unscaled(points), 1.0, edit logs)
  for at, log in logs { expect log == logs[at % 4] }
}

test "a group needs shares that round to one more point than it has dimensions" {
  expect Gaussian.fit(unscaled(tilted), [1.0, 1.0, 0.5, 0.0], :full) succeeds
  expect Gaussian.fit(unscaled(tilted), [1.0, 1.0, 0.49, 0.0], :full) fails :too_few_points
  expect Gaussian.fit(unscaled(tilted), [0.0; 4], :full) fails :too_few_points
}

test "a group on one point, a line or a plane is flat" {
  expect fit_equally([[0.1], [0.1], [0.1]]) fails :flat(0)
  expect fit_equally([[0.1, 0.3], [0.2, 0.6], [0.7, 2.1]]) fails :flat(1)
  expect fit_equally(tilted.map(point => point + [0.1 * point[0] - 0.7 * point[1]])) fails :flat(2)
}

test "a thin group isn't flat until it passes a limit" {
  expect fit_equally([[-2e-9], [2e-9]]) succeeds
  expect fit_equally([[-0.5e-9], [0.5e-9]]) fails :flat(0)
  expect fit_equally([[1.0, 1.0], [-1.0, -1.0], [0.0, 2e-6], [0.0, -2e-6]]) succeeds
  expect fit_equally([[1.0, 1.0], [-1.0, -1.0], [0.0, 0.5e-6], [0.0, -0.5e-6]]) fails :flat(1)
}

test "a split follows the widest dimension and the tilt, and keeps the mean and the covariance" {
  bell = fit_equally([[2.0, 2.0], [0.0, 2.0], [0.0, -2.0], [-2.0, -2.0]])
  (below, above) = bell.split()
  expect below == Gaussian { ..above, center: above.center.map(x => -x) }
  for i, expected in [1.0, 2.0] {
    expect above.center[i].is_near(expected * (2.0 / pi).sqrt(), 1e-15)
    for j in 0..2 {
      together = above.covariance(i, j) + above.center[i] * above.center[j]
      expect together.is_near(bell.covariance(i, j), 1e-15)
    }
  }
}

test "the halves of a bell that's all but flat keep its shape" {
  bell = fit_equally([[-1.5e-9], [1.5e-9]])
  (below, above) = bell.split()
  expect below == Gaussian { ..bell, center: [-above.center[0]] }
  expect above.center[0].is_near(1.5e-9 * (2.0 / pi).sqrt(), 1e-24)
}

// The corners of a box. Its dimensions are uncorrelated, and have these standard deviations.
fn box(widths: [F64]) -> List<List<F64>> {
  List.filled_by(1 << widths.size, corner => {
    List.filled_by(widths.size, i => if (corner >> i) % 2 == 0 { widths[i] } else { -widths[i] })
  })
}

test "a split finds the widest dimension, wherever it stands" {
  widths = each([4.0, 1.0, 2.0], [1.0, 4.0, 2.0], [2.0, 1.0, 4.0])
  (_, above) = fit_equally(box(widths)).split()
  step = 4.0 * (2.0 / pi).sqrt()
  expect above.center == widths.map(width => if width == 4.0 { step } else { 0.0 })
}

test "a tilted slab is flat just when it's thinner than a millionth of its own width" {
  // x and y are correlated, and z is a * x + b * y, give or take the thickness.
  (a, b) = (each(-30.0, 0.0, 2.0), each(-1.0, 10.0))
  (x_variance, y_variance) = (0.25, 2.5)
  z_variance = 0.25 * ((a + 3.0 * b).powi(2) + b * b)
  limit = 1e-6 * (a * a * x_variance + b * b * y_variance + z_variance).sqrt()

  thickness = limit * each(0.98, 1.02)
  slab: List<List<F64>> = box([0.5, 0.5, thickness]).map(corner => {
    (x, y) = (corner[0], 3.0 * corner[0] + corner[1])
    [x, y, a * x + b * y + corner[2]]
  })

  if thickness < limit {
    expect fit_equally(slab) fails :flat(2)
  } else {
    expect fit_equally(slab) succeeds
  }
}

test "a diagonal bell has the variances alone, and their density" {
  bell = fit_equally(tilted.map(point => [point[0], 2.0 * point[1]]), :diagonal)
  expect bell.center == [1.0, 2.0]
  expect bell.covariance(0, 0) == 2.5 and bell.covariance(1, 1) == 10.0
  expect bell.covariance(0, 1) == 0.0 and bell.covariance(1, 0) == 0.0

  // The determinant is 25, and the squared distance from the center is 2.
  var logs = [0.0]
  bell.log_densities(unscaled([[3.0, 4.0]]), 0.25, edit logs)
  expect logs[0].exp().is_near(0.25 * (-1.0).exp() / (5.0 * tau), 1e-15)
}

test "a diagonal bell needs two points, and a spread in each dimension by itself" {
  expect fit_equally([[0.0, 0.0, 0.0], [1.0, 2.0, 3.0]], :diagonal) succeeds
  expect fit_equally([[0.0, 0.0, 0.0], [1.0, 1e-9, 3.0]], :diagonal) fails :flat(1)
  expect Gaussian.fit(unscaled(tilted), [1.0, 0.49, 0.0, 0.0], :diagonal) fails :too_few_points
  expect moments_of(unscaled(tilted), [1.0; 4], :diagonal, 5) is none
}

test "the halves of a diagonal bell are diagonal, and only narrower across the cut" {
  (_, above) = fit_equally([[-1.0, -4.0, -2.0], [1.0, 4.0, 2.0]], :diagonal).split()
  expect above.center == [0.0, 4.0 * (2.0 / pi).sqrt(), 0.0]
  expect above.covariance(0, 0) == 1.0 and above.covariance(2, 2) == 4.0
  expect above.covariance(1, 1).is_near(16.0 * (1.0 - 2.0 / pi), 1e-14)
  expect above.covariance(0, 1) == 0.0 and above.covariance(2, 1) == 0.0
}

test "a distance is in standard deviations in the point's own direction" {
  expect fit_equally(tilted).distance_to([3.0, 3.0]).is_near(2.0.sqrt(), 1e-14)
  expect fit_equally(tilted).distance_to([3.0, -1.0]).is_near(8.0.sqrt(), 1e-14)
  expect fit_equally(tilted, :diagonal).distance_to([3.0, -1.0]).is_near(3.2.sqrt(), 1e-14)
}
