// The expectation step, which shares each point among the groups.

import math
import cpu/simd512
import ./dataset { Dataset }
import ./gaussian { Gaussian }

// A group of a mixture that's being fitted. Its id is its position in the starting guess, and stays
// the same when others are removed.
pub data Component { id: Int, weight: F64, bell: Gaussian }

// How a mixture explains the points. shares[group][point] is the probability that the point came
// from the group. The log-likelihood is that of all the points, in standard units.
pub data Explanation { shares: List<List<F64>>, log_likelihood: F64 }

pub fn explain(dataset: Dataset, components: [Component]) -> Explanation {
  claim result.shares.size == components.size
  claim every column in result.shares { column.size == dataset.size }

  var shares = components.map(component => log_densities_of(dataset, component))
  log_likelihood = normalize(dataset, edit shares)
  Explanation { shares, log_likelihood }
}

// Does what `explain` does, but reuses the lists in `shares`, and returns the log-likelihood.
pub fn share(dataset: Dataset, components: [Component], edit shares: List<List<F64>>) -> F64 {
  require 1 <= components.size <= shares.size
  claim shares.size == components.size
  claim every column in shares { column.size == dataset.size }

  // Nothing that the lists held before affects the answer.
  claim if explain(dataset, components) returns fresh {
    identical(shares, fresh.shares) and identical(result, fresh.log_likelihood)
  }

  shares.truncate(components.size)
  for group, component in components {
    invariant every done in 0..group {
      if log_densities_of(dataset, components[done]) returns logs { identical(shares[done], logs) }
    }

    component.bell.log_densities(dataset, component.weight, edit shares[group])
  }

  normalize(dataset, edit shares)
}

fn log_densities_of(dataset: Dataset, component: Component) -> List<F64> {
  var logs = List.filled(dataset.size, 0.0)
  component.bell.log_densities(dataset, component.weight, edit logs)
  logs
}

// Turns each group's logarithms of weight * density into its shares, and returns the
// log-likelihood.
simd fn normalize(dataset: Dataset, edit shares: List<List<F64>>) -> F64 {
  simd512.enable()  // Without this, a whole fit takes a tenth longer.

  var highest = List.filled(dataset.size, -F64.infinity())
  for logs in shares {
    for at, log in logs {
      highest[at] = if log > highest[at] { log } else { highest[at] }
    }
  }

  // Densities are taken relative to each point's highest, since far from every group they'd all
  // round to 0.
  var totals = List.filled(dataset.size, 0.0)
  for edit column in shares {
    for at in 0..dataset.size {
      column[at] = (column[at] - highest[at]).exp()
      totals[at] += column[at]
    }
  }

  for edit column in shares {
    for at in 0..dataset.size { column[at] /= totals[at] }
  }

  math.sum(highest) + math.sum_of(totals, total => total.ln())
}
