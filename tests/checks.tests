// What the tests expect of an answer. Numbers that were worked out by hand are right to 0.001.

import gmm { Attempt, Group, Options, Selection, Shape }
import ./samples { quick, uniform }
import ./textbook { Bell, form_named, total }

pub fn bell_of(group: Group) -> Bell {
  Bell { weight: group.weight, center: group.center, covariance: group.covariance }
}

pub fn are_near(a: [F64], b: [F64]) -> Bool {
  a.size == b.size and every i, x in a { x.is_near(b[i], 1e-3) }
}

pub fn label_at(found: Selection, center: [F64]) -> Int {
  found.groups.find_where(group => are_near(group.center, center))
    else panic("no group is at {center}")
}

pub fn expect_winner(found: Selection, shape: Shape, groups: Int, score: F64) {
  winner = found.attempts[found.winner]
  expect winner.shape == shape and found.groups.size == groups
  expect winner.score.is_near(score, 1e-3)
}

// A covariance is given row after row, and isn't checked if it's left out.
pub fn expect_group(found: Selection, weight: F64, center: [F64], covariance: [F64] = []) {
  group = found.groups[label_at(found, center)]
  expect group.weight.is_near(weight, 1e-3)
  expect covariance.is_empty() or are_near(group.covariance.flat_map(row => row), covariance)
}

// The groups are in one dimension, and their centers are given in rising order.
pub fn expect_centers(found: Selection, centers: [F64]) {
  expect are_near(found.groups.map(group => group.center[0]).sorted(), centers)
}

// Holds an answer to each rule of NOTES.md that can be checked without another fit.
pub fn expect_sound(found: Selection, points: [List<F64>], options: Options = quick) {
  expect found.memberships.size == points.size
  for member in found.memberships {
    expect member.probabilities.size == found.groups.size
    expect total(member.probabilities.map(p => F64(p))).is_near(1.0, 1e-14)
    highest = member.probabilities.max() else panic("there are no groups")
    expect member.probabilities.find(highest) == member.label
  }

  winner = found.attempts[found.winner]
  expect winner.converged and winner.groups == found.groups.size
  for attempt in found.attempts {
    expect not attempt.converged or winner.score <= attempt.score
    removals = attempt.collapses.count(entry => entry.action == :removed)
    expect attempt.groups >= 1 and attempt.groups + removals == attempt.starting_groups
    expect replay_log(attempt, options).size == attempt.groups
  }

  expect found.groups.map(group => group.id) == replay_log(winner, options)
  expect total(found.groups.map(group => group.weight)).is_near(1.0, 1e-14)
  expect_shape(found.groups, winner.shape)
  expect found.ranking == plain_ranking(found.attempts) and found.ranking[0] == found.winner

  needed = F64(max(if winner.shape == :full { points[0].size + 1 } else { 2 }, options.min_points))
  fitted = kept_of(found.memberships, found.set_aside)
  for label, group in found.groups {
    expect (group.weight * F64(fitted.size)).round() >= needed
    shares = fitted.map(member => F64(member.probabilities[label]))
    expect total(shares).round() >= needed
    expect 100.0 * total(shares).round() >= F64(options.min_percent * fitted.size)
    expect group.center.all(x => x.is_finite())
    for i, row in group.covariance {
      expect row[i] > 0.0
      for j, entry in row { expect entry.is_finite() and entry == group.covariance[j][i] }
    }

    expect textbook.is_positive_definite(group.covariance)
    for earlier in found.groups[..label] {
      expect not textbook.is_duplicate(bell_of(group), bell_of(earlier))
    }
  }
}

// Returns the ids that the log leaves. Its entries have to be in order, and about groups that were
// still there. A group has to use up its restarts before it's removed.
fn replay_log(attempt: Attempt, options: Options) -> List<Int> {
  var ids = List.filled_by(attempt.starting_groups, id => id), previous = (1, -1)
  for at, entry in attempt.collapses {
    expect ids.has(entry.group) and previous < (entry.iteration, entry.group)
    expect entry.iteration + Int(attempt.converged) <= attempt.iterations
    previous = (entry.iteration, entry.group)

    restarts = attempt.collapses[..at].count(earlier => earlier.group == entry.group)
    together = attempt.collapses.filter(other => other.iteration == entry.iteration)
    is_first_of_all = together[0] == entry and together.size == ids.size
    expect (entry.action == :restarted) == (restarts < options.max_restarts or is_first_of_all)
    if entry.action == :removed { ids.retain(id => id != entry.group) }
  }

  ids
}

fn expect_shape(groups: [Group], shape: Shape) {
  form = form_named(shape.name)
  for group in groups {
    expect not form.is_shared or group.covariance == groups[0].covariance
    for i, row in group.covariance {
      expect not form.is_diagonal or every j, entry in row { i == j or entry == 0.0 }
    }
  }
}

fn plain_ranking(attempts: [Attempt]) -> List<Int> {
  converged = List.filled_by(attempts.size, at => at).filter(at => attempts[at].converged)
  models = converged.group_by(at => (attempts[at].shape, attempts[at].groups))
  best = models.map((_, rivals) => rivals.sorted_by(at => (F64(attempts[at].score), at))[0])
  best.sorted_by(at => (F64(attempts[at].score), at))
}

pub fn kept_of<T: Copy>(items: [T], set_aside: [Int]) -> List<T> {
  List.filled_by(items.size, at => at).filter(at => not set_aside.has(at)).map(at => items[at])
}

// Replaces the percentage with the min_points that a caller would work out by hand.
pub fn in_whole_points(options: Options, size: Size) -> Options {
  var min_points = options.min_points
  while 100 * min_points < options.min_percent * size { min_points += 1 }
  Options { ..options, min_points, min_percent: 0 }
}

pub fn is_refused(points: [List<F64>], options: Options) -> Bool {
  _ = gmm.fit(points, 1, 1, uniform(1, 2), options) catch _ { return true }
  false
}
