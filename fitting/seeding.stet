// Turns the caller's random numbers into a starting guess, by greedy k-means++.

import math
import ./dataset { Dataset }
import ./ties { first_tied_with }

const candidates_per_seed = 3

// Picks one point as a seed for each random number, and returns shares[group][point], which gives
// each point wholly to its nearest seed. Once every distinct point is a seed, the remaining groups
// are left empty, so they collapse in the first iteration.
pub fn starting_shares(dataset: Dataset, random_numbers: [F64]) -> List<List<F64>> {
  require random_numbers.size >= 1

  first = pick(List.filled(dataset.size, 1.0), random_numbers[0]) else panic("there are no points")
  var owners = List.filled(dataset.size, 0), nearest = squared_distances(dataset, first)
  for group in 1..random_numbers.size {
    seed = next_seed(dataset, nearest, random_numbers[group]) else break
    for at, distance in squared_distances(dataset, seed) {
      if distance < nearest[at] { (owners[at], nearest[at]) = (group, distance) }
    }
  }

  List.filled_by(random_numbers.size, group => owners.map(owner => F64(Int(owner == group))))
}

// Draws a few candidates, where a point's odds are its squared distance from the nearest seed, and
// returns the one that leaves the least distance in all. A single draw too often lands in a group
// that already has a seed. The draws are evenly spaced, so one random number serves for them all.
fn next_seed(dataset: Dataset, nearest: [F64], random_number: F64) -> Int? {
  fractions = List.filled_by(candidates_per_seed, i => {
    (random_number + F64(i) / F64(candidates_per_seed)).floor_mod(1.0)
  })

  candidates = fractions.filter_map(fraction => pick(nearest, fraction))
  remaining = candidates.map(candidate => {
    math.sum_of_pairs(nearest, squared_distances(dataset, candidate), (a, b) => min(a, b))
  })

  // Two candidates that are only near each other leave the same distance.
  candidates[first_tied_with(try remaining.min(), remaining)]
}

// Returns the position that's the given fraction of the way through the odds, or none if they're
// all 0.
fn pick(odds: [F64], fraction: F64) -> Int? {
  var total = 0.0
  for amount in odds { total += amount }

  var passed = 0.0
  for at, amount in odds {
    passed += amount
    if passed / total > fraction { return at }
  }

  none
}

fn squared_distances(dataset: Dataset, seed: Int) -> List<F64> {
  var distances = List.filled(dataset.size, 0.0)
  for column in dataset.columns {
    from = column[seed]
    for at, x in column { distances[at] += (x - from) * (x - from) }
  }

  distances
}
