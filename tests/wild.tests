// Tries wild values, such as a code for "missing", through the package's public interface.

import gmm { Selection }

const numbers: List<F64> = List.filled_by(20, i => (F64(i) + 0.5) / 20.0)
const centers: List<List<F64>> = [[0.0, 0.0], [10.0, 0.0], [0.0, 10.0]]

// Three clear populations, each a square of 5 by 5 points.
const grid: List<List<F64>> = centers.flat_map(center => {
  List.filled_by(25, at => [center[0] + F64(at / 5 - 2), center[1] + F64(at % 5 - 2)])
})

fn label_at(found: Selection, center: [F64]) -> Int {
  found.groups.find_where(group => every i, x in center { group.center[i].is_near(x, 1e-3) })
    else panic("no group is at {center}")
}

fn expect_score(found: Selection, score: F64) {
  expect found.attempts[found.winner].score.is_near(score, 1e-3)
}

fn expect_three_populations(found: Selection) {
  expect found.groups.size == 3
  expect_score(found, 767.843)
  for center in centers {
    group = found.groups[label_at(found, center)]
    expect group.weight.is_near(1.0 / 3.0, 1e-3)
    for i, row in group.covariance {
      for j, entry in row {
        expect entry.is_near(if i == j { 2.0 } else { 0.0 }, 1e-3)
      }
    }
  }
}

test "the grid is three populations" { expect_three_populations(gmm.fit(grid, 1, 4, numbers)) }

test "a wild value doesn't merge clear populations" {
  expect_three_populations(gmm.fit(grid + [[each(9999.0, 1e12), 0.0]], 1, 4, numbers))
}
