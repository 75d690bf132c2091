// Turns the caller's random numbers and any cuts at gaps into a starting guess.

import math
import ./dataset { Dataset }
import ./gaps { Cut, parts_after }
import ./gaussian { moments_of, thinnest }
import ./ties { first_tied_with }

const candidates_per_seed = 3

// What one starting guess is made from. There's a random number for each group. A start that
// doesn't follow gaps has no cuts.
pub data Start { random_numbers: List<F64>, cuts: [Cut] }

// How distances are measured between points. That's only done within a part, where a squared offset
// in dimension i counts weights[part][i] times.
data Metric { part_of: List<Int>, weights: List<List<F64>> }

// Returns shares[group][point], which gives each point wholly to one group. The earliest cuts give
// the groups, or if they're too few, parts to seed.
pub fn starting_shares(dataset: Dataset, start: Start) -> List<List<F64>> {
  require start.random_numbers.size >= 1
  claim result.size == start.random_numbers.size
  claim every column in result { column.size == dataset.size }

  groups = start.random_numbers.size
  owners = if start.cuts.size >= groups - 1 {
    parts_after(start.cuts[..groups - 1], dataset.size)
  } else {
    seeded_owners(dataset, Metric.new(dataset, start.cuts), start.random_numbers)
  }

  List.filled_by(groups, group => owned_by(group, owners))
}

// Returns 1 for each point that has this owner, and 0 for the others.
fn owned_by(owner: Int, owners: [Int]) -> List<F64> {
  owners.map(other => F64(Int(other == owner)))
}

// Each part is measured in its own standard units, so that a wide one doesn't draw all the seeds.
// Points that aren't cut are in theirs already.
fn Metric.new(dataset: Dataset, cuts: [Cut]) -> Metric {
  part_of = parts_after(cuts, dataset.size)
  if cuts.is_empty() {
    return Metric { part_of, weights: [dataset.columns.map(_ => 1.0)] }
  }

  weights = List.filled_by(cuts.size + 1, part => {
    moments = moments_of(dataset, owned_by(part, part_of), :diagonal, 0)
      else panic("a cut leaves at least two points on each side")

    // A part may be flat in a dimension, and its rounding mustn't be magnified.
    moments.covariance.map(row => 1.0 / max(row[0], thinnest * thinnest))
  })

  Metric { part_of, weights }
}

// Picks one point as a seed for each random number, by greedy k-means++ with a first seed in every
// part, and returns each point's nearest seed. Once every distinct point is a seed, the remaining
// groups are left empty, so they collapse in the first iteration.
fn seeded_owners(dataset: Dataset, metric: Metric, random_numbers: [F64]) -> List<Int> {
  var owners = List.filled(dataset.size, 0), nearest = List.filled(dataset.size, F64.infinity())
  for group, number in random_numbers {
    drawn = if group < metric.weights.size {
      pick(owned_by(group, metric.part_of), number)
    } else {
      next_seed(dataset, metric, nearest, number)
    }

    seed = drawn else break
    for at, distance in squared_distances(dataset, metric, seed) {
      if distance < nearest[at] { (owners[at], nearest[at]) = (group, distance) }
    }
  }

  owners
}

// Draws a few candidates, where a point's odds are its squared distance from the nearest seed, and
// returns the one that leaves the least distance in all. A single draw too often lands in a group
// that already has a seed. The draws are evenly spaced, so one random number serves for them all.
fn next_seed(dataset: Dataset, metric: Metric, nearest: [F64], random_number: F64) -> Int? {
  fractions = List.filled_by(candidates_per_seed, i => {
    (random_number + F64(i) / F64(candidates_per_seed)).floor_mod(1.0)
  })

  candidates = fractions.filter_map(fraction => pick(nearest, fraction))
  remaining = candidates.map(candidate => {
    math.sum_of_pairs(nearest, squared_distances(dataset, metric, candidate), (a, b) => min(a, b))
  })

  // Two candidates that are only near each other leave the same distance.
  candidates[first_tied_with(try remaining.min(), remaining)]
}

// Returns the position that's the given fraction of the way through the odds, or none if they're
// all 0.
fn pick(odds: [F64], fraction: F64) -> Int? {
  var total = 0.0
  for amount in odds { total += amount }

  var passed = 0.0
  for at, amount in odds {
    passed += amount
    if passed / total > fraction { return at }
  }

  none
}

// The points of other parts are infinitely far.
fn squared_distances(dataset: Dataset, metric: Metric, seed: Int) -> List<F64> {
  own = metric.part_of[seed]
  var distances = metric.part_of.map(part => if part == own { 0.0 } else { F64.infinity() })
  for i, column in dataset.columns {
    (from, weight) = (column[seed], metric.weights[own][i])
    for at, x in column { distances[at] += weight * (x - from) * (x - from) }
  }

  distances
}
