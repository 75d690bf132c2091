// Fits the bells of all the groups together, and finds the groups that have collapsed.

import ./dataset { Dataset }
import ./gaussian { Cause, Gaussian, Moments, average_covariance, moments_of }
import ./shape { Shape }

pub type Outcome = sound(Gaussian) | collapsed(Cause)

// Returns an outcome for each group. Flatness is judged on the covariance that the shape gives it.
pub fn fit_bells(
  dataset: Dataset,
  shares: [List<F64>],
  shape: Shape,
  min_points: Size,
) -> List<Outcome> {
  claim result.size == shares.size

  groups = shares.map(column => moments_of(dataset, column, shape, min_points))
  fitted = if shape.is_shared { sharing_one_covariance(dataset, groups, shape) } else { groups }
  fitted.map(moments => outcome_of(dataset, moments))
}

// A group that's none has too few points, so it's left out of the average.
fn sharing_one_covariance(dataset: Dataset, groups: [Moments?], shape: Shape) -> List<Moments?> {
  covariance = average_covariance(dataset, groups.filter_map(group => group), shape)
  groups.map(group => group.map(own => Moments { ..own, covariance }))
}

fn outcome_of(dataset: Dataset, group: Moments?) -> Outcome {
  moments = group else return :collapsed(:too_few_points)
  bell = Gaussian.new(dataset, moments.center, moments.covariance) catch cause {
    return :collapsed(cause)
  }

  :sound(bell)
}
