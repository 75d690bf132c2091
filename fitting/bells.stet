// Fits the bells of all the groups together, and finds the groups that have collapsed.

import ./dataset { Dataset }
import ./gaussian {
  Cause, Gaussian, Moments, average_covariance, is_diagonal, makes_a_group, moments_of,
}
import ./shape { Shape }

// Groups that share a covariance are the same if they're fewer standard deviations apart than this.
const least_distance = 1e-3

pub type Outcome = sound(Gaussian) | collapsed(Cause)

spec fn are_diagonal(outcomes: [Outcome]) -> Bool {
  every outcome in outcomes {
    if outcome is :sound(bell) { is_diagonal(bell.lower_covariance) }
  }
}

spec fn share_a_covariance(outcomes: [Outcome]) -> Bool {
  every a in outcomes {
    every b in outcomes {
      if a is :sound(first) and b is :sound(second) {
        identical(first.lower_covariance, second.lower_covariance)
      }
    }
  }
}

// Returns an outcome for each group. Flatness is judged on the covariance that the shape gives it.
pub fn fit_bells(
  dataset: Dataset,
  shares: [List<F64>],
  shape: Shape,
  min_points: Size,
) -> List<Outcome> {
  claim result.size == shares.size
  claim if shape.is_diagonal { are_diagonal(result) }
  claim if shape.is_shared { share_a_covariance(result) }
  claim every at, column in shares {
    (result[at] is :collapsed(:too_few_points))
      != makes_a_group(column, dataset.dimensions(), shape, min_points)
  }

  groups = shares.map(column => moments_of(dataset, column, shape, min_points))
  if shape.is_shared { return fit_sharing(dataset, groups, shape) }
  groups.map(group => outcome_of(dataset, group))
}

// A group that's none has too few points, so it's left out of the average.
fn fit_sharing(dataset: Dataset, groups: [Moments?], shape: Shape) -> List<Outcome> {
  claim result.size == groups.size and share_a_covariance(result)
  claim if shape.is_diagonal { are_diagonal(result) }
  claim every at, group in groups {
    (result[at] is :collapsed(:too_few_points)) == (group is none)
  }

  covariance = average_covariance(dataset, groups.filter_map(group => group), shape)
  var outcomes = List<Outcome>()
  for group in groups {
    invariant every done in outcomes {
      if done is :sound(bell) { identical(bell.lower_covariance, covariance) }
    }

    outcome = outcome_of(dataset, group.map(own => Moments { ..own, covariance }))
    is_duplicate = outcomes.any(earlier => coincide(earlier, outcome))
    outcomes.push(if is_duplicate { :collapsed(:duplicate) } else { outcome })
  }

  outcomes
}

// Two groups in a population that's tighter than their shared covariance are drawn to its center.
// They can't go flat there, so without this test the same group would be returned twice.
fn coincide(a: Outcome, b: Outcome) -> Bool {
  a is :sound(first) and b is :sound(second) and first.distance_to(second.center) < least_distance
}

fn outcome_of(dataset: Dataset, group: Moments?) -> Outcome {
  claim (result is :collapsed(:too_few_points)) == (group is none)
  claim if result is :sound(bell) {
    group is some(own) and identical(bell.lower_covariance, own.covariance)
  }

  moments = group else return :collapsed(:too_few_points)
  bell = Gaussian.new(dataset, moments.center, moments.covariance) catch cause {
    return :collapsed(cause)
  }

  :sound(bell)
}
