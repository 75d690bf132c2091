// One run of expectation-maximization from one starting guess, and its score.

import math
import ../gmm { Options }
import ./bells { fit_bells }
import ./dataset { Dataset }
import ./gaussian { Gaussian, makes_a_group }
import ./matrix { is_diagonal }
import ./refitting {
  Collapse, Recovery, has_no_duplicates, has_shape, is_logged, logs_collapses, refit, removals,
  removals_of,
}
import ./seeding { Start, starting_shares }
import ./shape { Shape }
import ./sharing { Component, explain, share }

pub type Score = F64 where it.is_finite()

// How one fit went.
pub data Attempt {
  shape: Shape,
  starting_groups: Int,
  // How many groups it ended with, which is fewer if some were removed.
  groups: Int,
  iterations: Int,
  converged: Bool,
  log_likelihood: F64,
  // The Bayesian information criterion. Lower is better.
  score: Score,
  collapses: List<Collapse>,
}

pub data Fit { attempt: Attempt, components: List<Component> }

// What's true of every attempt that's reported, whether or not it wins.
pub spec fn is_truthful(
  attempt: Attempt,
  points: Size,
  dimensions: Size,
  options: Options,
) -> Bool {
  accounts_for_groups(attempt)
    and has_right_score(attempt, points, dimensions)
    and stopped_rightly(attempt, options)
}

// No group goes missing without a line in the log.
spec fn accounts_for_groups(attempt: Attempt) -> Bool {
  attempt.groups >= 1 and attempt.groups + removals(attempt.collapses) == attempt.starting_groups
}

// The score is the Bayesian information criterion of its shape and the groups that are left.
spec fn has_right_score(attempt: Attempt, points: Size, dimensions: Size) -> Bool {
  weights = attempt.groups - 1
  centers = attempt.groups * dimensions
  covariances = match attempt.shape {
    :full => attempt.groups * (dimensions * (dimensions + 1) / 2)
    :diagonal => attempt.groups * dimensions
    :shared => dimensions * (dimensions + 1) / 2
    :shared_diagonal => dimensions
  }

  parameters = weights + centers + covariances
  0 <= parameters <= Int.max_value()
    and attempt.score == F64(parameters) * F64(points).ln() - 2.0 * attempt.log_likelihood
}

// A fit only converges in an iteration with no collapse, and is only given up at the limit.
spec fn stopped_rightly(attempt: Attempt, options: Options) -> Bool {
  if attempt.converged {
    2 <= attempt.iterations <= options.max_iterations
      and every entry in attempt.collapses { entry.iteration < attempt.iterations }
  } else {
    attempt.iterations == options.max_iterations
  }
}

// Each starting group is either here once or was removed once, and there are no others.
pub spec fn are_survivors(ids: [Int], attempt: Attempt) -> Bool {
  every at in 1..ids.size { ids[at - 1] <= ids[at] } and every id: Int {
    ids.count_of(id) + removals_of(id, attempt.collapses) == Int(0 <= id < attempt.starting_groups)
  }
}

// The attempt describes the mixture that comes with it.
pub spec fn is_consistent(fit: Fit, dataset: Dataset, options: Options) -> Bool {
  is_truthful(fit.attempt, dataset.size, dataset.dimensions(), options)
    and fit.attempt.groups == fit.components.size
    and has_shape(fit.components, fit.attempt.shape)
    and are_survivors(fit.components.map(component => component.id), fit.attempt)
    and is_explained(fit, dataset, options.min_points_among(dataset.size))
    and if fit.attempt.converged { has_no_duplicates(dataset, fit.components) }
}

// The likelihood is that of the mixture, and if the fit converged, no group has collapsed.
pub spec fn is_explained(fit: Fit, dataset: Dataset, min_points: Size) -> Bool {
  opaque

  shape = fit.attempt.shape
  if explain(dataset, fit.components) returns explanation {
    identical(fit.attempt.log_likelihood, in_original_units(dataset, explanation.log_likelihood))
      and if fit.attempt.converged {
        have_bells(explanation.shares, dataset, shape, min_points)
          and every column in explanation.shares {
            makes_a_group(column, dataset.dimensions(), shape, min_points)
          }
      }
  }
}

// A refit would find no collapse in these shares.
pub spec fn have_bells(
  shares: [List<F64>],
  dataset: Dataset,
  shape: Shape,
  min_points: Size,
) -> Bool {
  opaque

  if fit_bells(dataset, shares, shape, min_points) returns outcomes {
    every outcome in outcomes { outcome is :sound(_) }
  }
}

// Fits one group for each of the start's random numbers. `whole` is this shape's bell for all the
// points.
pub fn run(dataset: Dataset, shape: Shape, whole: Gaussian, start: Start, options: Options) -> Fit {
  require start.random_numbers.size >= 1
  proved require if shape.is_diagonal { is_diagonal(whole.lower_covariance) }
  claim result.attempt.shape == shape
    and result.attempt.starting_groups == start.random_numbers.size
  claim is_consistent(result, dataset, options)

  // The mixture has its shape in every iteration, even just after a restart.
  claim before share(_, mixture, _) { has_shape(mixture, shape) }

  // A fit has only converged if its last two iterations had nearly the same likelihood.
  claim share.calls.size == result.attempt.iterations
  claim if result.attempt.converged {
    share.calls[share.calls.size - 2].result is some(earlier)
      and share.calls[share.calls.size - 1].result is some(later)
      and later.is_near(earlier, options.tolerance * F64(dataset.size))
  }

  // Each iteration refits once, and logs under its own number.
  claim refit.calls.size == result.attempt.iterations
  claim before refit(iteration: number) { number == refit.calls.size + 1 }

  // A collapse in any iteration is in the final log, and no entry is ever changed or dropped.
  claim every refit(_, ids, shares, recovery, iteration, _) returned _ {
    ids.size == shares.size
      and recovery.shape == shape
      and recovery.min_points == options.min_points_among(dataset.size)
      and logs_collapses(result.attempt.collapses, dataset, ids, shares, recovery, iteration)
  }

  claim every refit(log: log) returned _ { log.is_prefix_of(result.attempt.collapses) }
  claim any refit(log: log) returned _ { log == result.attempt.collapses }

  starting_groups = start.random_numbers.size
  min_points = options.min_points_among(dataset.size)
  recovery = Recovery { shape, min_points, max_restarts: options.max_restarts, whole }

  var shares = starting_shares(dataset, start)
  var ids = List.filled_by(starting_groups, id => id), collapses = List<Collapse>()
  var iterations = 0, previous = 0.0
  loop {
    invariant ids.size + removals(collapses) == starting_groups
    invariant every id: Int {
      ids.count_of(id) + removals_of(id, collapses) == Int(0 <= id < starting_groups)
    }

    invariant ids.is_sorted()
    invariant every refit(log: log) returned _ { log.is_prefix_of(collapses) }
    invariant every refit(_, given, columns, used, iteration, _) returned _ {
      given.size == columns.size
        and identical(used, recovery)
        and logs_collapses(collapses, dataset, given, columns, recovery, iteration)
    }

    invariant refit.calls.size == share.calls.size == iterations
    invariant if iterations > 0 {
      share.calls[iterations - 1].result is some(latest) and identical(latest, previous)
    }

    invariant 0 <= iterations < options.max_iterations
    invariant every entry in collapses { entry.iteration <= iterations }

    iterations += 1
    spec logged = collapses
    components = refit(dataset, ids, shares, recovery, iterations, edit collapses)
    proof refitting.stays_logged(logged, collapses, dataset, recovery)
    current = share(dataset, components, edit shares)

    has_collapsed = collapses.last()?.iteration == iterations
    has_settled =
      iterations > 1 and current.is_near(previous, options.tolerance * F64(dataset.size))

    // The refit only saw the earlier shares. If a group would collapse on these, the fit goes on,
    // so that the next refit recovers it.
    converged =
      has_settled and not has_collapsed and not would_collapse(dataset, shares, shape, min_points)
    if converged or iterations == options.max_iterations {
      log_likelihood = in_original_units(dataset, current)
      attempt = Attempt {
        shape,
        starting_groups,
        groups: components.size,
        iterations,
        converged,
        log_likelihood,
        score: penalty(shape, components.size, dataset.dimensions(), dataset.size)
          - 2.0 * log_likelihood,
        collapses,
      }

      return Fit { attempt, components }
    }

    ids = components.map(component => component.id)
    previous = current
  }
}

fn would_collapse(dataset: Dataset, shares: [List<F64>], shape: Shape, min_points: Size) -> Bool {
  claim result != have_bells(shares, dataset, shape, min_points)
  claim result or every column in shares {
    makes_a_group(column, dataset.dimensions(), shape, min_points)
  }

  fit_bells(dataset, shares, shape, min_points).any(outcome => outcome is :collapsed(_))
}

// Stretching an axis thins the density at every point by the same factor.
fn in_original_units(dataset: Dataset, log_likelihood: F64) -> F64 {
  log_likelihood - F64(dataset.size) * math.sum_of(dataset.axes, axis => axis.scale.ln())
}

// Each group has a weight and a center. The last weight follows from the others.
fn penalty(shape: Shape, groups: Int, dimensions: Int, points: Int) -> F64 {
  parameters = groups - 1 + groups * dimensions + shape.parameters(groups, dimensions)
  F64(parameters) * F64(points).ln()
}
