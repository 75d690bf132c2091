import math { tau }
import ./helpers { component_at, unscaled }

test "a point is shared in proportion to weight times density" {
  components = [component_at(-1.0, 0, 0.25), component_at(1.0, 1, 0.75)]
  var shares = List.filled(2, List.filled(2, 0.0))
  log_likelihood = share(unscaled([[0.0], [1.0]]), components, edit shares)

  far = 0.25 * (-2.0).exp()
  expect shares[0][0].is_near(0.25, 1e-15) and shares[1][0].is_near(0.75, 1e-15)
  expect shares[0][1].is_near(far / (far + 0.75), 1e-15)
  expect shares[1][1].is_near(0.75 / (far + 0.75), 1e-15)
  expect log_likelihood.is_near(-0.5 + (far + 0.75).ln() - tau.ln(), 1e-14)
}

test "a point that's far from every group goes to the likeliest" {
  components = [component_at(-1.0, 0, 0.5), component_at(1.0, 1, 0.5)]
  var shares = List.filled(2, List.filled(2, 0.0))
  expect share(unscaled([[-1e6], [1e6]]), components, edit shares).is_finite()
  expect shares == [[1.0, 0.0], [0.0, 1.0]]
}

test "the shares of a group that was removed are dropped" {
  var shares = List.filled(2, List.filled(1, 0.5))
  _ = share(unscaled([[3.0]]), [component_at(0.0, 1, 1.0)], edit shares)
  expect shares == [[1.0]]
}

test "lists that are reused give the same answer as new ones" {
  dataset = unscaled([[0.0], [1.0]])
  components = [component_at(-1.0, 0, 0.25), component_at(1.0, 1, 0.75)]
  var shares = List.filled(3, List.filled(2, F64.nan()))
  log_likelihood = share(dataset, components, edit shares)
  expect Explanation { shares, log_likelihood } == explain(dataset, components)
}
