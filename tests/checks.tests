// What the tests expect of an answer. Numbers that were worked out by hand are right to 0.001.

import gmm { Group, Selection, Shape }
import ./textbook { Bell }

pub fn bell_of(group: Group) -> Bell {
  Bell { weight: group.weight, center: group.center, covariance: group.covariance }
}

pub fn are_near(a: [F64], b: [F64]) -> Bool {
  a.size == b.size and every i, x in a { x.is_near(b[i], 1e-3) }
}

pub fn label_at(found: Selection, center: [F64]) -> Int {
  found.groups.find_where(group => are_near(group.center, center))
    else panic("no group is at {center}")
}

pub fn expect_winner(found: Selection, shape: Shape, groups: Int, score: F64) {
  winner = found.attempts[found.winner]
  expect winner.shape == shape and found.groups.size == groups
  expect winner.score.is_near(score, 1e-3)
}

// A covariance is given row after row, and isn't checked if it's left out.
pub fn expect_group(found: Selection, weight: F64, center: [F64], covariance: [F64] = []) {
  group = found.groups[label_at(found, center)]
  expect group.weight.is_near(weight, 1e-3)
  expect covariance.is_empty() or are_near(group.covariance.flat_map(row => row), covariance)
}

// The groups are in one dimension, and their centers are given in rising order.
pub fn expect_centers(found: Selection, centers: [F64]) {
  expect are_near(found.groups.map(group => group.center[0]).sorted(), centers)
}
