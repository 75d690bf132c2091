// Tries what `fit` returns in the plainest cases. tests/ has a file for each other subject.

import ./tests/samples { squares, uniform }

test "two distant squares are two groups" {
  found = fit(squares(), 1, 2, [0.0, 0.5], Options { starts: 1 })
  expect found.attempts.map(attempt => attempt.starting_groups) == [1, 2] and found.winner == 1
  expect found.ranking == [1, 0]
  expect found.groups.map(group => (group.id, group.weight)) == [(0, 0.5), (1, 0.5)]
  for at, group in found.groups {
    expect group.center[0].is_near(1.0 + 100.0 * F64(at), 1e-12)
    expect group.center[1].is_near(1.0 + 50.0 * F64(at), 1e-12)
    for i in 0..2 {
      for j in 0..2 {
        expect group.covariance[i][j].is_near(F64(Int(i == j)), 1e-12)
      }
    }
  }

  expect found.memberships.map(member => member.label) == List.filled_by(16, i => i / 8)
}

test "if no fit converges, the failure has the attempts" {
  _ = fit(squares(), 1, 2, uniform(1, 10), Options { max_iterations: 1 }) catch e {
    expect e is :none_converged(attempts) and attempts.size == 10
    return
  }

  expect false
}

test "the defaults are those in the README" {
  expect Options {} == Options {
    starts: 5,
    tolerance: 1e-6,
    max_iterations: 1000,
    min_points: 0,
    min_percent: 0,
    max_restarts: 2,
    set_aside_far_points: true,
    shapes: [:full],
  }
}
