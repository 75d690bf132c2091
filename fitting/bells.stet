// Fits the bells of all the groups together, and finds the groups that have collapsed.

import ./dataset { Axis, Dataset }
import ./gaussian { Cause, Gaussian, Moments, average_covariance, makes_a_group, moments_of }
import ./matrix { is_diagonal }
import ./shape { Shape }

// A duplicate's center and widths are within this fraction of an earlier group's standard
// deviation.
const likeness = 0.01

pub type Outcome = sound(Gaussian) | collapsed(Cause)

pub spec fn are_diagonal(bells: [Gaussian]) -> Bool {
  every bell in bells { is_diagonal(bell.lower_covariance) }
}

pub spec fn have_one_covariance(bells: [Gaussian]) -> Bool {
  every a in bells {
    every b in bells { identical(a.lower_covariance, b.lower_covariance) }
  }
}

spec fn sound_bells(outcomes: [Outcome]) -> [Gaussian] {
  outcomes.filter_map(outcome => if outcome is :sound(bell) { some(bell) } else { none })
}

pub spec fn differs_from(axes: [Axis], bell: Gaussian, earlier: Gaussian) -> Bool {
  opaque

  if is_duplicate(axes, bell, earlier) returns is_same { not is_same }
}

spec fn all_differ(axes: [Axis], outcomes: [Outcome]) -> Bool {
  opaque

  every at in 0..outcomes.size {
    every other in 0..at {
      if outcomes[at] is :sound(bell) and outcomes[other] is :sound(earlier) {
        differs_from(axes, bell, earlier)
      }
    }
  }
}

// Returns an outcome for each group. Flatness is judged on the covariance that the shape gives it.
pub fn fit_bells(
  dataset: Dataset,
  shares: [List<F64>],
  shape: Shape,
  min_points: Size,
) -> List<Outcome> {
  claim result.size == shares.size and all_differ(dataset.axes, result)
  claim if shape.is_diagonal { are_diagonal(sound_bells(result)) }
  claim if shape.is_shared { have_one_covariance(sound_bells(result)) }
  claim every at, column in shares {
    (result[at] is :collapsed(:too_few_points))
      != makes_a_group(column, dataset.dimensions(), shape, min_points)
  }

  groups = shares.map(column => moments_of(dataset, column, shape, min_points))
  var outcomes = if shape.is_shared {
    fit_pooled(dataset, groups, shape)
  } else {
    groups.map(group => outcome_of(dataset, group))
  }

  collapse_duplicates(dataset.axes, edit outcomes)
  outcomes
}

// Gives every group the pooled covariance, which is the average of their own. A group that's none
// has too few points, so it's left out of the average.
fn fit_pooled(dataset: Dataset, groups: [Moments?], shape: Shape) -> List<Outcome> {
  claim result.size == groups.size and have_one_covariance(sound_bells(result))
  claim if shape.is_diagonal { are_diagonal(sound_bells(result)) }
  claim every at, group in groups {
    (result[at] is :collapsed(:too_few_points)) == (group is none)
  }

  covariance = average_covariance(dataset, groups.filter_map(group => group), shape)
  groups.map(group => outcome_of(dataset, group.map(own => Moments { ..own, covariance })))
}

// Two groups in one population can be drawn together, without either going flat or running out of
// points.
fn collapse_duplicates(axes: [Axis], edit outcomes: List<Outcome>) {
  claim outcomes.size == old outcomes.size and all_differ(axes, outcomes)
  claim every at, was in old outcomes {
    identical(outcomes[at], was) or (was is :sound(_) and outcomes[at] is :collapsed(:duplicate))
  }

  for at in 0..outcomes.size {
    :sound(bell) = outcomes[at] else continue
    if outcomes[..at].any(other => other is :sound(first) and is_duplicate(axes, bell, first)) {
      outcomes[at] = :collapsed(:duplicate)
    }
  }
}

fn is_duplicate(axes: [Axis], bell: Gaussian, earlier: Gaussian) -> Bool {
  // Most pairs are too far apart in one dimension alone, which is much quicker to find.
  for i, axis in axes {
    offset = given_offset(axis, bell.center[i], earlier.center[i])
    if offset.abs() > likeness * earlier.covariance(i, i).sqrt() { return false }
  }

  center = List.filled_by(axes.size, i => {
    earlier.center[i] + given_offset(axes[i], bell.center[i], earlier.center[i])
  })

  earlier.distance_to(center) <= likeness
    and bell.is_wider_than(earlier, 1.0 - likeness)
    and earlier.is_wider_than(bell, 1.0 / (1.0 + likeness))
}

// Returns a - b, once they're rounded as the caller would be given them. The centers of groups that
// are all but flat can round to the same number, though they're well apart in standard units.
fn given_offset(axis: Axis, a: F64, b: F64) -> F64 {
  (axis.restored(a) - axis.restored(b)) / axis.scale
}

fn outcome_of(dataset: Dataset, group: Moments?) -> Outcome {
  claim (result is :collapsed(:too_few_points)) == (group is none)
  claim if result is :sound(bell) {
    group is some(own) and identical(bell.lower_covariance, own.covariance)
  }

  moments = group else return :collapsed(:too_few_points)
  bell = Gaussian.new(dataset, moments.center, moments.covariance) catch cause {
    return :collapsed(cause)
  }

  :sound(bell)
}
