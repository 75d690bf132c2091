// Explains points as overlapping bell-shaped groups, by expectation-maximization. It chooses the
// number of groups, and recovers when one collapses. Start with `fit`.

pub module

import ./fitting/attempt
import ./fitting/dataset { Dataset }
import ./fitting/far { positions_to_set_aside, unlisted, without }
import ./fitting/gaussian
import ./fitting/membership
import ./fitting/mixture
import ./fitting/problem
import ./fitting/refitting
import ./fitting/search { Plan, ignores_other_shapes, in_shape }
import ./fitting/selection { all_memberships, fit_all, is_about_spread, mixture_of }
import ./fitting/shape

pub type Probability = membership.Probability
pub type Score = attempt.Score
pub type Shape = shape.Shape
pub type Attempt = attempt.Attempt
pub type Collapse = refitting.Collapse
pub type Action = refitting.Action
pub type Cause = gaussian.Cause
pub type Group = mixture.Group
pub type Membership = membership.Membership
pub type Problem = problem.Problem
pub type Skipped = search.Skipped

pub type Count = Int where it >= 1
pub type Percent = Int where 0 <= it <= 100
pub type Tolerance = F64 where it >= 0.0

pub data Options {
  // How many starting guesses are tried for each count of groups.
  starts: Count = 5,
  // A fit has converged once an iteration with no collapse changes the mean log-likelihood of the
  // points by no more than this, and leaves no group about to collapse.
  tolerance: Tolerance = 1e-6,
  // A fit that hasn't converged after this many iterations is given up, and can't win.
  max_iterations: Count = 1000,
  // A group with fewer points than this has collapsed. It always needs 2, and a full one needs one
  // more than there are dimensions. In a small sample, raise this so that a few points that line up
  // by chance don't win a group of their own.
  min_points: Size = 0,
  // The same as a percentage of the points, rounded up. The larger of the two numbers applies.
  min_percent: Percent = 0,
  // How often a group is restarted in one fit. If it collapses again, it's removed.
  max_restarts: Size = 2,
  // Whether points that lie far from the rest are left out of the fit, if together they couldn't
  // make a group. README.md has the rule.
  set_aside_far_points: Bool = true,
  // The shapes of group that compete, in the order that they're tried.
  shapes: List<Shape> = [:full],
}

// The fewest points that the caller allows in a group, in a sample of this size.
pub fn Options.min_points_among(self, points: Size) -> Size {
  // It's the least number that meets both options.
  claim result >= @min_points and 100 * result >= @min_percent * points
  claim result == @min_points or 100 * (result - 1) < @min_percent * points

  max(@min_points, (@min_percent * points).ceil_div(100))
}

pub data Selection {
  // The winning mixture. A label is a position in this list.
  groups: List<Group>,
  // One for each point, in the order given.
  memberships: List<Membership>,
  // Every fit that was tried, by shape as listed, then by starting count, and then by start.
  attempts: List<Attempt>,
  // The winner's position in `attempts`.
  winner: Int,
  // For each shape and final number of groups, the position of the best attempt that converged, if
  // any did. It runs from the best score to the worst.
  ranking: List<Int>,
  // The positions of the points that took no part in any attempt, in rising order.
  set_aside: List<Int>,
  // The listed shapes that can't take the points that were kept, in the order listed.
  skipped: List<Skipped>,
}

// Fits mixtures of min_groups to max_groups groups in each of options.shapes, and returns the best
// one that converged. It needs max_groups * options.starts random numbers, each at least 0 and less
// than 1. Wild points are left out of the fit, and listed in `set_aside`.
pub fn fit(
  points: [List<F64>],
  min_groups: Int,
  max_groups: Int,
  random_numbers: [F64],
  options: Options = Options {},
) -> Selection fails Problem {
  spec option_off = Options { ..options, set_aside_far_points: false }

  // Every point has a membership, with a probability for each group of the winning mixture.
  claim if succeeds {
    result.memberships.size == points.size
      and every member in result.memberships { member.probabilities.size == result.groups.size }
  }

  // The answer or the failure is that of the points that aren't listed, so fit_all's claims hold.
  // Those cover the winner, the scores and the log, and are in fitting/selection.stet.
  claim if succeeds {
    kept = unlisted(points, result.set_aside)
    fit_all(kept, min_groups, max_groups, random_numbers, option_off) returns alone
      and is_same_fit(result, alone)
  }

  claim if fails Problem(reason) {
    kept = unlisted(points, positions_to_set_aside(points, options))
    fit_all(kept, min_groups, max_groups, random_numbers, option_off) fails same
      and identical(same, reason)
  }

  // The list has the points that the rule names, and each has the returned mixture's probabilities.
  claim if succeeds { result.set_aside == positions_to_set_aside(points, options) }
  claim if succeeds {
    every at in result.set_aside {
      0 <= at < points.size
        and identical(result.memberships[at], mixture_of(result).membership_of(points[at]))
    }
  }

  // Setting points aside never leaves the rest to be refused as too few or flat.
  claim if fails Problem(reason) and is_about_spread(reason) {
    positions_to_set_aside(points, options).is_empty()
  }

  // Malformed points are never fitted, and a refusal numbers them as the caller did.
  claim if succeeds { dataset.are_well_formed(points) }
  claim if fails Problem(reason) { dataset.is_true_of(points, reason) }

  set_aside = positions_to_set_aside(points, options)
  off = Options { ..options, set_aside_far_points: false }
  if set_aside.is_empty() {
    return fit_all(points, min_groups, max_groups, random_numbers, off)
  }

  // The fit takes min_percent of the kept points alone, so that the others can't change its groups.
  found = fit_all(without(points, set_aside), min_groups, max_groups, random_numbers, off)
  memberships = all_memberships(points, set_aside, found)
  Selection { ..found, memberships, set_aside }
}

// An answer is just what the points that were kept would give alone, with the option off.
pub proof fn is_as_if_kept_alone(
  points: [List<F64>],
  min_groups: Int,
  max_groups: Int,
  random_numbers: [F64],
  options: Options,
) {
  spec option_off = Options { ..options, set_aside_far_points: false }

  claim if fit(points, min_groups, max_groups, random_numbers, options) returns found {
    kept = unlisted(points, found.set_aside)
    if fit(kept, min_groups, max_groups, random_numbers, option_off) returns alone {
      is_same_fit(found, alone)
    }
  }

  claim if fit(points, min_groups, max_groups, random_numbers, options) returns found {
    kept = unlisted(points, found.set_aside)
    if fit(kept, min_groups, max_groups, random_numbers, option_off) fails _ { false }
  }
}

// A shape's attempts are just what it gives when it's listed alone, on the points that were kept.
pub proof fn is_as_if_listed_alone(
  points: [List<F64>],
  min_groups: Int,
  max_groups: Int,
  random_numbers: [F64],
  options: Options,
  shape: Shape,
) {
  require options.shapes.has(shape)

  spec only = Options { ..options, shapes: [shape], set_aside_far_points: false }

  claim if fit(points, min_groups, max_groups, random_numbers, options) returns found {
    kept = unlisted(points, found.set_aside)
    if fit(kept, min_groups, max_groups, random_numbers, only) returns alone {
      identical(in_shape(shape, found.attempts), alone.attempts)
    }
  }

  claim if fit(points, min_groups, max_groups, random_numbers, options) returns found {
    kept = unlisted(points, found.set_aside)
    if fit(kept, min_groups, max_groups, random_numbers, only) fails Problem.none_converged(tried) {
      identical(in_shape(shape, found.attempts), tried)
    }
  }

  if fit(points, min_groups, max_groups, random_numbers, options) returns found {
    kept = unlisted(points, found.set_aside)
    plan = Plan.new(min_groups, max_groups, random_numbers, only)
    if fit(kept, min_groups, max_groups, random_numbers, only) returns alone {
      ignores_other_shapes(
        found.attempts,
        alone.attempts,
        Dataset.new(kept),
        options.shapes,
        shape,
        plan,
      )
    }

    if fit(kept, min_groups, max_groups, random_numbers, only) fails Problem.none_converged(tried) {
      ignores_other_shapes(found.attempts, tried, Dataset.new(kept), options.shapes, shape, plan)
    }
  }
}

spec fn is_same_fit(found: Selection, alone: Selection) -> Bool {
  identical(found.groups, alone.groups)
    and identical(found.attempts, alone.attempts)
    and found.winner == alone.winner
    and found.ranking == alone.ranking
    and identical(found.skipped, alone.skipped)
    and identical(unlisted(found.memberships, found.set_aside), alone.memberships)
}
