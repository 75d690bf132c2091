// Puts the answer together: it runs the search, selects the winner, and gives each point its
// membership.

import ../gmm { Options, Selection }
import ./arguments { check_arguments }
import ./attempt { Attempt, are_survivors, have_bells, is_consistent, is_explained, is_truthful }
import ./dataset { Dataset }
import ./far { is_accepted, unlisted }
import ./gaussian
import ./membership { Membership }
import ./mixture { Mixture, to_group }
import ./problem { Problem }
import ./ranking { is_ranking, rank }
import ./refitting
import ./search { Plan, Search, attempts_of, fit_shapes }
import ./sharing { Component }

// Does the work of `fit` on all of these points, and sets none aside.
pub fn fit_all(
  points: [List<F64>],
  min_groups: Int,
  max_groups: Int,
  random_numbers: [F64],
  options: Options,
) -> Selection fails Problem {
  spec plan = Plan.new(min_groups, max_groups, random_numbers, options)
  spec min_points = options.min_points_among(points.size)

  claim if succeeds { result.set_aside.is_empty() }

  // The rule for far points asks `is_accepted` what would happen here, and it's told the truth.
  claim if succeeds or fails Problem.none_converged(_) {
    if is_accepted(points, options.shapes, min_points) returns accepted { accepted }
  }

  claim if fails Problem(reason) and is_about_spread(reason) {
    not is_accepted(points, options.shapes, min_points)
  }

  // Every point has a membership, with a probability for each group of the winning mixture.
  claim if succeeds {
    result.memberships.size == points.size
      and every member in result.memberships { member.probabilities.size == result.groups.size }
  }

  // The winner converged, and no attempt that converged has a better score. A tie goes to the
  // earliest.
  claim if succeeds { is_best(result.attempts, result.winner) }
  claim if succeeds { is_ranking(result.ranking, result.attempts) }
  claim if succeeds { result.groups.size == result.attempts[result.winner].groups }
  claim if fails Problem.none_converged(tried) {
    every attempt in tried {
      not attempt.converged and is_truthful(attempt, points.size, points[0].size, options)
    }
  }

  // The groups are those that the winner started with, less the ones that its log removes.
  claim if succeeds {
    are_survivors(result.groups.map(group => group.id), result.attempts[result.winner])
  }

  // The groups, the probabilities and the winning score all come from the winning run's mixture.
  claim if succeeds {
    won = fit_shapes(Dataset.new(points), options.shapes, plan).fits[result.winner]
    is_consistent(won, Dataset.new(points), options)
      and every at, group in result.groups {
        identical(group, to_group(Dataset.new(points), won.components[at]))
      }
      and are_shares(
        result.memberships,
        sharing.explain(Dataset.new(points), won.components).shares,
      )
  }

  // No group that's returned is short of points, by the sum of its own probabilities.
  claim if succeeds {
    every label in 0..result.groups.size {
      shape = result.attempts[result.winner].shape
      gaussian.makes_a_group(
        probabilities_for(label, result.memberships),
        points[0].size,
        shape,
        min_points,
      )
    }
  }

  // Nor has it collapsed in any other way: the probabilities can be fitted with the shape's bells.
  claim if succeeds {
    won = fit_shapes(Dataset.new(points), options.shapes, plan).fits[result.winner]
    shares = sharing.explain(Dataset.new(points), won.components).shares
    shares.size == result.groups.size
      and are_shares(result.memberships, shares)
      and have_bells(shares, Dataset.new(points), won.attempt.shape, min_points)
  }

  // No group that's returned is a duplicate of an earlier one.
  claim if succeeds {
    won = fit_shapes(Dataset.new(points), options.shapes, plan).fits[result.winner]
    refitting.has_no_duplicates(Dataset.new(points), won.components)
  }

  // The whole search is reported, so the claims of `fit_shapes` hold.
  claim if succeeds {
    searched = fit_shapes(Dataset.new(points), options.shapes, plan)
    identical(result.attempts, attempts_of(searched.fits))
      and identical(result.skipped, searched.skipped)
      and search.are_own_attempts(result.attempts, Dataset.new(points), options.shapes, plan)
  }

  claim if fails Problem.none_converged(tried) {
    searched = fit_shapes(Dataset.new(points), options.shapes, plan)
    tried.size >= 1
      and identical(tried, attempts_of(searched.fits))
      and search.are_own_attempts(tried, Dataset.new(points), options.shapes, plan)
  }

  // Each attempt has its real score, verdict and count of groups.
  claim if succeeds {
    every attempt in result.attempts { is_truthful(attempt, points.size, points[0].size, options) }
  }

  // Malformed input is never fitted, and a refusal names a fault that's really there.
  claim if succeeds {
    dataset.are_well_formed(points)
      and 1 <= min_groups <= max_groups
      and random_numbers.size >= max_groups * options.starts
      and every number in random_numbers { 0.0 <= number < 1.0 }
      and options.shapes.size >= 1
      and every at, shape in options.shapes { not options.shapes[..at].has(shape) }
  }

  claim if fails Problem(reason) {
    dataset.is_true_of(points, reason) and match reason {
      :bad_group_range => min_groups < 1 or max_groups < min_groups
      :too_few_random_numbers(needed) => random_numbers.size < needed == max_groups * options.starts
      :bad_random_number(at) => random_numbers.get(at) is some(number) and not (0.0 <= number < 1.0)
      :no_shapes => options.shapes.size == 0
      :repeated_shape(shape) => options.shapes.count_of(shape) >= 2
      else => true
    }
  }

  check_arguments(min_groups, max_groups, random_numbers, options)
  standardized = Dataset.new(points)

  Search { fits, skipped } = fit_shapes(
    standardized,
    options.shapes,
    Plan.new(min_groups, max_groups, random_numbers, options),
  )
  if fits.is_empty() { fail skipped[0].reason }

  prove any shape in options.shapes { search.can_take(standardized, shape, min_points) }
  attempts = fits.map(each_fit => each_fit.attempt)
  ranking = rank(attempts)
  winner = ranking.first() else fail Problem.none_converged(attempts)
  components = fits[winner].components
  groups = components.map(component => to_group(standardized, component))
  memberships = memberships_of(standardized, components)
  prove groups.map(group => group.id) == components.map(component => component.id)
  prove is_consistent(fits[winner], standardized, options)

  // The memberships are the shares that the winner's last iteration found to be sound.
  prove every column in sharing.explain(standardized, components).shares {
    gaussian.makes_a_group(column, points[0].size, attempts[winner].shape, min_points)
  } by {
    unfold is_explained(fits[winner], standardized, min_points)
  }

  prove have_bells(
    sharing.explain(standardized, components).shares,
    standardized,
    attempts[winner].shape,
    min_points,
  ) by {
    unfold is_explained(fits[winner], standardized, min_points)
  }

  Selection { groups, memberships, attempts, winner, ranking, set_aside: [], skipped }
}

pub spec fn is_about_spread(reason: Problem) -> Bool { reason is :too_few_points(_) | :flat(_) }

spec fn is_best(attempts: [Attempt], winner: Int) -> Bool {
  0 <= winner < attempts.size and attempts[winner].converged and every at, other in attempts {
    if other.converged {
      attempts[winner].score < other.score
        or (attempts[winner].score == other.score and winner <= at)
    }
  }
}

// Each point's probability for one group.
spec fn probabilities_for(label: Int, memberships: [Membership]) -> [F64] {
  memberships.map(member => F64(member.probabilities.get(label) else 0.0))
}

spec fn are_shares(memberships: [Membership], shares: [List<F64>]) -> Bool {
  every label, column in shares { identical(probabilities_for(label, memberships), column) }
}

fn memberships_of(points: Dataset, components: [Component]) -> List<Membership> {
  claim result.size == points.size
  claim every member in result { member.probabilities.size == components.size }
  claim are_shares(result, sharing.explain(points, components).shares)

  shares = sharing.explain(points, components).shares
  List.filled_by(points.size, at => Membership.new(shares.map(column => column[at])))
}

// Returns a membership for each point, where `found` is the fit of those that weren't set aside.
pub fn all_memberships(
  points: [List<F64>],
  set_aside: [Int],
  found: Selection,
) -> List<Membership> {
  proved require found.memberships.size == unlisted(points, set_aside).size
  claim result.size == points.size
  claim identical(unlisted(result, set_aside), found.memberships)
  claim every at in 0..points.size {
    if set_aside.has(at) {
      identical(result[at], mixture_of(found).membership_of(points[at]))
    }
  }

  claim if every member in found.memberships { member.probabilities.size == found.groups.size } {
    every member in result { member.probabilities.size == found.groups.size }
  }

  left_out = Set.of(set_aside)
  winning = mixture_of(found)
  var memberships = List<Membership>(), kept = 0
  for at, point in points {
    invariant memberships.size == at and kept == unlisted(points[..at], set_aside).size
    invariant kept <= found.memberships.size
      and identical(unlisted(memberships, set_aside), found.memberships[..kept])

    if left_out.has(at) {
      memberships.push(winning.membership_of(point))
    } else {
      memberships.push(found.memberships[kept])
      kept += 1
    }
  }

  memberships
}

pub fn mixture_of(found: Selection) -> Mixture {
  Mixture.new(found.groups, found.attempts[found.winner].shape)
}
