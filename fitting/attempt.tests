import math { tau }

fn run_on(values: [F64], random_numbers: [F64], options: Options = Options {}) -> Fit {
  dataset = Dataset.new(values.map(x => [x]))
  whole = Gaussian.fit(dataset, List.filled(values.size, 1.0), :full)
  run(dataset, :full, whole, Start { random_numbers, cuts: [] }, options)
}

const overlapping = [0.0, 1.0, 1.5, 2.0, 2.5, 3.0, 4.0, 5.0, 6.0, 6.5, 7.0, 7.5, 8.0, 9.5]

test "the penalty counts the free parameters" {
  expect penalty(:full, 1, 1, 100) == 2.0 * 100.0.ln()
  expect penalty(:full, 3, 2, 100) == 17.0 * 100.0.ln()
  expect penalty(:full, 2, 4, 150) == 29.0 * 150.0.ln()
  expect penalty(:diagonal, 2, 4, 150) == 17.0 * 150.0.ln()
  expect penalty(:shared, 2, 4, 150) == 19.0 * 150.0.ln()
  expect penalty(:shared_diagonal, 2, 4, 150) == 13.0 * 150.0.ln()
}

test "one group converges at once, and is scored in the caller's units" {
  attempt = run_on([10.0, 10.0, 30.0, 30.0], [0.5]).attempt
  expect attempt.converged and attempt.iterations == 2 and attempt.collapses.is_empty()

  log_likelihood = -2.0 * ((tau * 100.0).ln() + 1.0)
  expect attempt.log_likelihood.is_near(log_likelihood, 1e-12)
  expect attempt.score.is_near(2.0 * 4.0.ln() - 2.0 * log_likelihood, 1e-12)
}

test "the likelihood rises, and the fit stops at the first step that's within the tolerance" {
  last = run_on(overlapping, [0.0, 0.01], Options { tolerance: 1e-5 }).attempt
  expect last.converged and last.collapses.is_empty() and last.iterations > 5

  var previous = -F64.infinity()
  for limit in 1..=last.iterations {
    attempt =
      run_on(overlapping, [0.0, 0.01], Options { tolerance: 1e-5, max_iterations: limit }).attempt
    expect attempt.iterations == limit and attempt.converged == (limit == last.iterations)
    expect attempt.log_likelihood > previous
    expect attempt.converged == (attempt.log_likelihood - previous <= 1e-5 * F64(overlapping.size))
    previous = attempt.log_likelihood
  }
}

test "a fit never converges in an iteration with a collapse" {
  options = Options { tolerance: F64.infinity(), max_restarts: 0 }
  values = [
    0.0, 1.0, 2.0, 3.0, 3.5, 4.0, 4.0, 4.5, 4.5, 5.0, 5.0, 5.5, 5.5, 5.5, 6.0, 6.0, 7.0, 9.0,
  ]
  attempt = run_on(values, [0.99, 0.5], options).attempt
  expect attempt.collapses.map(entry => entry.iteration) == [2]
  expect attempt.converged and attempt.iterations == 3
}

test "a group that keeps shrinking onto repeated points is removed, and isn't penalized" {
  values = List.filled(10, 0.0) + List.filled_by(20, i => F64(i) / 2.0)
  attempt = run_on(values, [0.0, 0.9]).attempt
  expect attempt.converged and attempt.starting_groups == 2 and attempt.groups == 1
  expect attempt.collapses.last()?.action == :removed
  expect attempt.collapses.all(entry => entry.cause == :flat(0))
  expect attempt.score == run_on(values, [0.0]).attempt.score
}

test "a restarted group can go on to find a real one" {
  // The first seed is the last point, which is alone with it.
  values = List.filled_by(40, i => F64(i % 2) * 20.0 + F64(i % 5)) + [-25.0]
  fit = run_on(values, [0.999, 0.0])
  expect fit.attempt.collapses
    == [Collapse { iteration: 1, group: 0, cause: :too_few_points, action: :restarted }]
  expect fit.attempt.converged and fit.components.size == 2
  expect fit.components[0].weight.is_near(20.0 / 41.0, 0.01)
}

test "a fit that settles with a group short of points goes on, and logs the collapse" {
  values = [-7.0, -6.0, -5.0, 1.0, 1.0, 2.0, 6.0, 10.0]
  attempt = run_on(values, [0.9, 0.8], Options { tolerance: 1e-3 }).attempt
  expect attempt.converged and not attempt.collapses.is_empty()
  first = attempt.collapses[0]
  expect first.group == 0 and first.cause == :too_few_points and first.action == :restarted

  cut_short = Options { tolerance: 1e-3, max_iterations: first.iteration - 1 }
  expect not run_on(values, [0.9, 0.8], cut_short).attempt.converged
}

test "the first iteration fits the groups that the random numbers seed" {
  // From the middle clump, the second number picks the left one or the right one.
  values = [-11.0, -9.0, -1.0, 0.0, 1.0, 9.0, 11.0]
  (number, is_right) = each((0.0, false), (0.9, true))
  fit = run_on(values, [0.5, number], Options { max_iterations: 1 })
  expect fit.components.map(component => component.weight) == [5.0 / 7.0, 2.0 / 7.0]
  expect (fit.components[1].bell.center[0] > 0.0) == is_right
}
