// Explains points as overlapping bell-shaped groups, by expectation-maximization. It chooses the
// number of groups, and recovers when one collapses. Start with `fit`.

pub module

import ./fitting/arguments { check_arguments }
import ./fitting/attempt { are_survivors, have_bells, is_consistent, is_explained, is_truthful }
import ./fitting/dataset { Dataset }
import ./fitting/far { is_accepted, positions_to_set_aside, unlisted, without }
import ./fitting/gaussian
import ./fitting/membership
import ./fitting/mixture { Mixture, to_group }
import ./fitting/problem
import ./fitting/ranking { is_ranking, rank }
import ./fitting/refitting
import ./fitting/search { Plan, Search, attempts_of, fit_shapes, ignores_other_shapes, in_shape }
import ./fitting/shape
import ./fitting/sharing { Component }

pub type Probability = membership.Probability
pub type Score = attempt.Score
pub type Shape = shape.Shape
pub type Attempt = attempt.Attempt
pub type Collapse = refitting.Collapse
pub type Action = refitting.Action
pub type Cause = gaussian.Cause
pub type Group = mixture.Group
pub type Membership = membership.Membership
pub type Problem = problem.Problem
pub type Skipped = search.Skipped

pub type Count = Int where it >= 1
pub type Percent = Int where 0 <= it <= 100
pub type Tolerance = F64 where it >= 0.0

pub data Options {
  // How many starting guesses are tried for each count of groups.
  starts: Count = 5,
  // A fit has converged once an iteration with no collapse changes the mean log-likelihood of the
  // points by no more than this, and leaves no group about to collapse.
  tolerance: Tolerance = 1e-6,
  // A fit that hasn't converged after this many iterations is given up, and can't win.
  max_iterations: Count = 1000,
  // A group with fewer points than this has collapsed. It always needs 2, and a full one needs one
  // more than there are dimensions. In a small sample, raise this so that a few points that line up
  // by chance don't win a group of their own.
  min_points: Size = 0,
  // The same as a percentage of the points, rounded up. The larger of the two numbers applies.
  min_percent: Percent = 0,
  // How often a group is restarted in one fit. If it collapses again, it's removed.
  max_restarts: Size = 2,
  // Whether points that lie far from the rest are left out of the fit, if together they couldn't
  // make a group. README.md has the rule.
  set_aside_far_points: Bool = true,
  // The shapes of group that compete, in the order that they're tried.
  shapes: List<Shape> = [:full],
}

// The fewest points that the caller allows in a group, in a sample of this size.
pub fn Options.min_points_among(self, points: Size) -> Size {
  // It's the least number that meets both options.
  claim result >= @min_points and 100 * result >= @min_percent * points
  claim result == @min_points or 100 * (result - 1) < @min_percent * points

  max(@min_points, (@min_percent * points).ceil_div(100))
}

pub data Selection {
  // The winning mixture. A label is a position in this list.
  groups: List<Group>,
  // One for each point, in the order given.
  memberships: List<Membership>,
  // Every fit that was tried, by shape as listed, then by starting count, and then by start.
  attempts: List<Attempt>,
  // The winner's position in `attempts`.
  winner: Int,
  // For each shape and final number of groups, the position of the best attempt that converged, if
  // any did. It runs from the best score to the worst.
  ranking: List<Int>,
  // The positions of the points that took no part in any attempt, in rising order.
  set_aside: List<Int>,
  // The listed shapes that can't take the points that were kept, in the order listed.
  skipped: List<Skipped>,
}

// Fits mixtures of min_groups to max_groups groups in each of options.shapes, and returns the best
// one that converged. It needs max_groups * options.starts random numbers, each at least 0 and less
// than 1. Wild points are left out of the fit, and listed in `set_aside`.
pub fn fit(
  points: [List<F64>],
  min_groups: Int,
  max_groups: Int,
  random_numbers: [F64],
  options: Options = Options {},
) -> Selection fails Problem {
  spec option_off = Options { ..options, set_aside_far_points: false }

  // Every point has a membership, with a probability for each group of the winning mixture.
  claim if succeeds {
    result.memberships.size == points.size
      and every member in result.memberships { member.probabilities.size == result.groups.size }
  }

  // The answer or the failure is that of the points that aren't listed, so fit_all's claims hold.
  claim if succeeds {
    kept = unlisted(points, result.set_aside)
    fit_all(kept, min_groups, max_groups, random_numbers, option_off) returns alone
      and is_same_fit(result, alone)
  }

  claim if fails Problem(reason) {
    kept = unlisted(points, positions_to_set_aside(points, options))
    fit_all(kept, min_groups, max_groups, random_numbers, option_off) fails same
      and identical(same, reason)
  }

  // The list has the points that the rule names, and each has the returned mixture's probabilities.
  claim if succeeds { result.set_aside == positions_to_set_aside(points, options) }
  claim if succeeds {
    every at in result.set_aside {
      0 <= at < points.size
        and identical(result.memberships[at], mixture_of(result).membership_of(points[at]))
    }
  }

  // Setting points aside never leaves the rest to be refused as too few or flat.
  claim if fails Problem(reason) and is_about_spread(reason) {
    positions_to_set_aside(points, options).is_empty()
  }

  // Malformed points are never fitted, and a refusal numbers them as the caller did.
  claim if succeeds { dataset.are_well_formed(points) }
  claim if fails Problem(reason) { dataset.is_true_of(points, reason) }

  set_aside = positions_to_set_aside(points, options)
  off = Options { ..options, set_aside_far_points: false }
  if set_aside.is_empty() {
    return fit_all(points, min_groups, max_groups, random_numbers, off)
  }

  // The fit takes min_percent of the kept points alone, so that the others can't change its groups.
  found = fit_all(without(points, set_aside), min_groups, max_groups, random_numbers, off)
  memberships = all_memberships(points, set_aside, found)
  Selection { ..found, memberships, set_aside }
}

// An answer is just what the points that were kept would give alone, with the option off.
pub proof fn is_as_if_kept_alone(
  points: [List<F64>],
  min_groups: Int,
  max_groups: Int,
  random_numbers: [F64],
  options: Options,
) {
  spec option_off = Options { ..options, set_aside_far_points: false }

  claim if fit(points, min_groups, max_groups, random_numbers, options) returns found {
    kept = unlisted(points, found.set_aside)
    if fit(kept, min_groups, max_groups, random_numbers, option_off) returns alone {
      is_same_fit(found, alone)
    }
  }

  claim if fit(points, min_groups, max_groups, random_numbers, options) returns found {
    kept = unlisted(points, found.set_aside)
    if fit(kept, min_groups, max_groups, random_numbers, option_off) fails _ { false }
  }
}

// A shape's attempts are just what it gives when it's listed alone, on the points that were kept.
pub proof fn is_as_if_listed_alone(
  points: [List<F64>],
  min_groups: Int,
  max_groups: Int,
  random_numbers: [F64],
  options: Options,
  shape: Shape,
) {
  require options.shapes.has(shape)

  spec only = Options { ..options, shapes: [shape], set_aside_far_points: false }

  claim if fit(points, min_groups, max_groups, random_numbers, options) returns found {
    kept = unlisted(points, found.set_aside)
    if fit(kept, min_groups, max_groups, random_numbers, only) returns alone {
      identical(in_shape(shape, found.attempts), alone.attempts)
    }
  }

  claim if fit(points, min_groups, max_groups, random_numbers, options) returns found {
    kept = unlisted(points, found.set_aside)
    if fit(kept, min_groups, max_groups, random_numbers, only) fails Problem.none_converged(tried) {
      identical(in_shape(shape, found.attempts), tried)
    }
  }

  if fit(points, min_groups, max_groups, random_numbers, options) returns found {
    kept = unlisted(points, found.set_aside)
    plan = Plan.new(min_groups, max_groups, random_numbers, only)
    if fit(kept, min_groups, max_groups, random_numbers, only) returns alone {
      ignores_other_shapes(
        found.attempts,
        alone.attempts,
        Dataset.new(kept),
        options.shapes,
        shape,
        plan,
      )
    }

    if fit(kept, min_groups, max_groups, random_numbers, only) fails Problem.none_converged(tried) {
      ignores_other_shapes(found.attempts, tried, Dataset.new(kept), options.shapes, shape, plan)
    }
  }
}

spec fn is_same_fit(found: Selection, alone: Selection) -> Bool {
  identical(found.groups, alone.groups)
    and identical(found.attempts, alone.attempts)
    and found.winner == alone.winner
    and found.ranking == alone.ranking
    and identical(found.skipped, alone.skipped)
    and identical(unlisted(found.memberships, found.set_aside), alone.memberships)
}

spec fn is_about_spread(reason: Problem) -> Bool { reason is :too_few_points(_) | :flat(_) }

// Returns a membership for each point, where `found` is the fit of those that weren't set aside.
fn all_memberships(points: [List<F64>], set_aside: [Int], found: Selection) -> List<Membership> {
  proved require found.memberships.size == unlisted(points, set_aside).size
  claim result.size == points.size
  claim identical(unlisted(result, set_aside), found.memberships)
  claim every at in 0..points.size {
    if set_aside.has(at) {
      identical(result[at], mixture_of(found).membership_of(points[at]))
    }
  }

  claim if every member in found.memberships { member.probabilities.size == found.groups.size } {
    every member in result { member.probabilities.size == found.groups.size }
  }

  left_out = Set.of(set_aside)
  winning = mixture_of(found)
  var memberships = List<Membership>(), kept = 0
  for at, point in points {
    invariant memberships.size == at and kept == unlisted(points[..at], set_aside).size
    invariant kept <= found.memberships.size
      and identical(unlisted(memberships, set_aside), found.memberships[..kept])

    if left_out.has(at) {
      memberships.push(winning.membership_of(point))
    } else {
      memberships.push(found.memberships[kept])
      kept += 1
    }
  }

  memberships
}

fn mixture_of(found: Selection) -> Mixture {
  Mixture.new(found.groups, found.attempts[found.winner].shape)
}

// Does the work of `fit` on all of these points, and sets none aside.
fn fit_all(
  points: [List<F64>],
  min_groups: Int,
  max_groups: Int,
  random_numbers: [F64],
  options: Options,
) -> Selection fails Problem {
  spec plan = Plan.new(min_groups, max_groups, random_numbers, options)
  spec min_points = options.min_points_among(points.size)

  claim if succeeds { result.set_aside.is_empty() }

  // The rule for far points asks `is_accepted` what would happen here, and it's told the truth.
  claim if succeeds or fails Problem.none_converged(_) {
    if is_accepted(points, options.shapes, min_points) returns accepted { accepted }
  }

  claim if fails Problem(reason) and is_about_spread(reason) {
    not is_accepted(points, options.shapes, min_points)
  }

  // Every point has a membership, with a probability for each group of the winning mixture.
  claim if succeeds {
    result.memberships.size == points.size
      and every member in result.memberships { member.probabilities.size == result.groups.size }
  }

  // The winner converged, and no attempt that converged has a better score. A tie goes to the
  // earliest.
  claim if succeeds { is_best(result.attempts, result.winner) }
  claim if succeeds { is_ranking(result.ranking, result.attempts) }
  claim if succeeds { result.groups.size == result.attempts[result.winner].groups }
  claim if fails Problem.none_converged(tried) {
    every attempt in tried {
      not attempt.converged and is_truthful(attempt, points.size, points[0].size, options)
    }
  }

  // The groups are those that the winner started with, less the ones that its log removes.
  claim if succeeds {
    are_survivors(result.groups.map(group => group.id), result.attempts[result.winner])
  }

  // The groups, the probabilities and the winning score all come from the winning run's mixture.
  claim if succeeds {
    won = fit_shapes(Dataset.new(points), options.shapes, plan).fits[result.winner]
    is_consistent(won, Dataset.new(points), options)
      and every at, group in result.groups {
        identical(group, to_group(Dataset.new(points), won.components[at]))
      }
      and are_shares(
        result.memberships,
        sharing.explain(Dataset.new(points), won.components).shares,
      )
  }

  // No group that's returned is short of points, by the sum of its own probabilities.
  claim if succeeds {
    every label in 0..result.groups.size {
      shape = result.attempts[result.winner].shape
      gaussian.makes_a_group(
        shares_of(label, result.memberships),
        points[0].size,
        shape,
        min_points,
      )
    }
  }

  // Nor has it collapsed in any other way: the probabilities can be fitted with the shape's bells.
  claim if succeeds {
    won = fit_shapes(Dataset.new(points), options.shapes, plan).fits[result.winner]
    shares = sharing.explain(Dataset.new(points), won.components).shares
    shares.size == result.groups.size
      and are_shares(result.memberships, shares)
      and have_bells(shares, Dataset.new(points), won.attempt.shape, min_points)
  }

  // No group that's returned is a duplicate of an earlier one.
  claim if succeeds {
    won = fit_shapes(Dataset.new(points), options.shapes, plan).fits[result.winner]
    refitting.has_no_duplicates(Dataset.new(points), won.components)
  }

  // The whole search is reported, so the claims of `fit_shapes` hold.
  claim if succeeds {
    searched = fit_shapes(Dataset.new(points), options.shapes, plan)
    identical(result.attempts, attempts_of(searched.fits))
      and identical(result.skipped, searched.skipped)
      and search.are_own_attempts(result.attempts, Dataset.new(points), options.shapes, plan)
  }

  claim if fails Problem.none_converged(tried) {
    searched = fit_shapes(Dataset.new(points), options.shapes, plan)
    tried.size >= 1
      and identical(tried, attempts_of(searched.fits))
      and search.are_own_attempts(tried, Dataset.new(points), options.shapes, plan)
  }

  // Each attempt has its real score, verdict and count of groups.
  claim if succeeds {
    every attempt in result.attempts { is_truthful(attempt, points.size, points[0].size, options) }
  }

  // Malformed input is never fitted, and a refusal names a fault that's really there.
  claim if succeeds {
    dataset.are_well_formed(points)
      and 1 <= min_groups <= max_groups
      and random_numbers.size >= max_groups * options.starts
      and every number in random_numbers { 0.0 <= number < 1.0 }
      and options.shapes.size >= 1
      and every at, shape in options.shapes { not options.shapes[..at].has(shape) }
  }

  claim if fails Problem(reason) {
    dataset.is_true_of(points, reason) and match reason {
      :bad_group_range => min_groups < 1 or max_groups < min_groups
      :too_few_random_numbers(needed) => random_numbers.size < needed == max_groups * options.starts
      :bad_random_number(at) => random_numbers.get(at) is some(number) and not (0.0 <= number < 1.0)
      :no_shapes => options.shapes.size == 0
      :repeated_shape(shape) => options.shapes.count_of(shape) >= 2
      else => true
    }
  }

  check_arguments(min_groups, max_groups, random_numbers, options)
  standardized = Dataset.new(points)

  Search { fits, skipped } = fit_shapes(
    standardized,
    options.shapes,
    Plan.new(min_groups, max_groups, random_numbers, options),
  )
  if fits.is_empty() { fail skipped[0].reason }

  prove any shape in options.shapes { search.can_take(standardized, shape, min_points) }
  attempts = fits.map(each_fit => each_fit.attempt)
  ranking = rank(attempts)
  winner = ranking.first() else fail Problem.none_converged(attempts)
  components = fits[winner].components
  groups = components.map(component => to_group(standardized, component))
  memberships = memberships_of(standardized, components)
  prove groups.map(group => group.id) == components.map(component => component.id)
  prove is_consistent(fits[winner], standardized, options)

  // The memberships are the shares that the winner's last iteration found to be sound.
  prove every column in sharing.explain(standardized, components).shares {
    gaussian.makes_a_group(column, points[0].size, attempts[winner].shape, min_points)
  } by {
    unfold is_explained(fits[winner], standardized, min_points)
  }

  prove have_bells(
    sharing.explain(standardized, components).shares,
    standardized,
    attempts[winner].shape,
    min_points,
  ) by {
    unfold is_explained(fits[winner], standardized, min_points)
  }

  Selection { groups, memberships, attempts, winner, ranking, set_aside: [], skipped }
}

spec fn is_best(attempts: [Attempt], winner: Int) -> Bool {
  0 <= winner < attempts.size and attempts[winner].converged and every at, other in attempts {
    if other.converged {
      attempts[winner].score < other.score
        or (attempts[winner].score == other.score and winner <= at)
    }
  }
}

// Each point's probability for one group.
spec fn shares_of(label: Int, memberships: [Membership]) -> [F64] {
  memberships.map(member => F64(member.probabilities.get(label) else 0.0))
}

spec fn are_shares(memberships: [Membership], shares: [List<F64>]) -> Bool {
  every label, column in shares { identical(shares_of(label, memberships), column) }
}

fn memberships_of(points: Dataset, components: [Component]) -> List<Membership> {
  claim result.size == points.size
  claim every member in result { member.probabilities.size == components.size }
  claim are_shares(result, sharing.explain(points, components).shares)

  shares = sharing.explain(points, components).shares
  List.filled_by(points.size, at => Membership.new(shares.map(column => column[at])))
}
