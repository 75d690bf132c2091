// The expectation step, which shares each point among the groups.

import math
import ./dataset { Dataset }
import ./gaussian { Gaussian }

// A group of a mixture that's being fitted. Its id is its position in the starting guess, and stays
// the same when others are removed.
pub data Component { id: Int, weight: F64, bell: Gaussian }

// Sets shares[group][point] to the probability that the point came from the group, and returns the
// log-likelihood of all the points, in standard units. The lists in `shares` are reused.
pub simd fn share(dataset: Dataset, components: [Component], edit shares: List<List<F64>>) -> F64 {
  require 1 <= components.size <= shares.size
  claim shares.size == components.size

  shares.truncate(components.size)
  var highest = List.filled(dataset.size, -F64.infinity())
  for group, component in components {
    edit logs = shares[group]
    component.bell.log_densities(dataset, component.weight, edit logs)
    for at, log in logs {
      highest[at] = if log > highest[at] { log } else { highest[at] }
    }
  }

  // Densities are taken relative to each point's highest, since far from every group they'd all
  // round to 0.
  var totals = List.filled(dataset.size, 0.0)
  for edit column in shares {
    for at in 0..dataset.size {
      column[at] = (column[at] - highest[at]).exp()
      totals[at] += column[at]
    }
  }

  for edit column in shares {
    for at in 0..dataset.size { column[at] /= totals[at] }
  }

  math.sum(highest) + math.sum_of(totals, total => total.ln())
}
