// Turns the caller's random numbers into a starting guess, by k-means++.

import ./dataset { Dataset }

// Picks one point as a seed for each random number, and returns shares[group][point], which gives
// each point wholly to its nearest seed. Once every distinct point is a seed, the remaining groups
// are left empty, so they collapse in the first iteration.
pub fn starting_shares(dataset: Dataset, random_numbers: [F64]) -> List<List<F64>> {
  require random_numbers.size >= 1

  var owners = List.filled(dataset.size, 0), nearest = List.filled(dataset.size, 1.0)
  for group, random_number in random_numbers {
    // Any point is as likely to be the first seed. After that, the odds are its squared distance
    // from the nearest seed.
    seed = pick(nearest, random_number) else break
    for at, distance in squared_distances(dataset, seed) {
      if group == 0 or distance < nearest[at] { (owners[at], nearest[at]) = (group, distance) }
    }
  }

  List.filled_by(random_numbers.size, group => owners.map(owner => F64(Int(owner == group))))
}

// Returns the position that's the given fraction of the way through the odds, or none if they're
// all 0.
fn pick(odds: [F64], fraction: F64) -> Int? {
  var total = 0.0
  for amount in odds { total += amount }

  var passed = 0.0
  for at, amount in odds {
    passed += amount
    if passed / total > fraction { return at }
  }

  none
}

fn squared_distances(dataset: Dataset, seed: Int) -> List<F64> {
  var distances = List.filled(dataset.size, 0.0)
  for column in dataset.columns {
    from = column[seed]
    for at, x in column { distances[at] += (x - from) * (x - from) }
  }

  distances
}
