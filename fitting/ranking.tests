fn ended(groups: Int, score: F64, converged: Bool = true) -> Attempt {
  Attempt {
    shape: :full,
    starting_groups: 3,
    groups,
    iterations: 2,
    converged,
    log_likelihood: 0.0,
    score,
    collapses: [],
  }
}

fn best_of(outcomes: [(Bool, F64)]) -> List<Int> {
  rank(outcomes.map(((converged, score)) => ended(1, score, converged)))
}

test "the best score wins among the attempts that converged, and the earliest in a tie" {
  expect best_of([]) == []
  expect best_of([(false, 1.0)]) == []
  expect best_of([(true, 3.0), (true, -2.0), (true, 1.0)]) == [1]
  expect best_of([(false, 1.0), (true, 3.0), (false, 0.0), (true, 2.0)]) == [3]
  expect best_of([(true, 3.0), (true, 2.0), (true, 2.0)]) == [1]
}

test "each final number of groups has one place, if any of its attempts converged" {
  expect rank([ended(1, 5.0), ended(2, 4.0), ended(3, 1.0, false), ended(2, 3.0)]) == [3, 0]
}

test "a tie between models goes to the earlier of their best attempts" {
  expect rank([ended(1, 5.0), ended(2, 4.0), ended(1, 4.0), ended(2, 4.0)]) == [1, 2]
}

test "each shape has its own place" {
  expect rank([ended(1, 5.0), Attempt { ..ended(1, 4.0), shape: :diagonal }]) == [1, 0]
}
