// Ranks the models that were fitted, each by its best attempt.

import ./attempt { Attempt }
import ./shape { Shape }

// Attempts of the same model compete for one place in the ranking.
data Model { shape: Shape, groups: Int }

fn model_of(attempt: Attempt) -> Model { Model { shape: attempt.shape, groups: attempt.groups } }

// The first has the lower score, or is the earlier in a tie.
spec fn beats(attempts: [Attempt], first: Int, second: Int) -> Bool {
  0 <= first < attempts.size
    and 0 <= second < attempts.size
    and (attempts[first].score < attempts[second].score
      or (attempts[first].score == attempts[second].score and first < second))
}

// It has only attempts that converged, and accounts for all of them.
pub spec fn is_ranking(ranking: [Int], attempts: [Attempt]) -> Bool {
  every at in ranking { 0 <= at < attempts.size and attempts[at].converged }
    and is_in_order(ranking, attempts)
    and every at, attempt in attempts {
      if attempt.converged { is_represented(at, ranking, attempts) }
    }
}

// It runs from the best to the worst, and has no model twice.
spec fn is_in_order(ranking: [Int], attempts: [Attempt]) -> Bool {
  every later in 0..ranking.size {
    every earlier in 0..later {
      beats(attempts, ranking[earlier], ranking[later])
        and not are_rivals(attempts[ranking[earlier]], attempts[ranking[later]])
    }
  }
}

// The attempt is in the ranking, or one of the same model that beats it is.
spec fn is_represented(at: Int, ranking: [Int], attempts: [Attempt]) -> Bool {
  any best in ranking {
    best == at or (beats(attempts, best, at) and are_rivals(attempts[best], attempts[at]))
  }
}

spec fn are_rivals(a: Attempt, b: Attempt) -> Bool { a.shape == b.shape and a.groups == b.groups }

// Returns the position of each model's best attempt that converged, from the best to the worst.
pub fn rank(attempts: [Attempt]) -> List<Int> {
  claim is_ranking(result, attempts)

  var ranking = List<Int>(), ranked = Set<Model>()
  while best_converged(attempts, ranked) is some(best) {
    invariant every at in ranking {
      0 <= at < attempts.size and attempts[at].converged and ranked.has(model_of(attempts[at]))
    }

    invariant every at, attempt in attempts {
      if attempt.converged and ranked.has(model_of(attempt)) {
        is_represented(at, ranking, attempts)
      }
    }

    invariant every at, attempt in attempts {
      if attempt.converged and not ranked.has(model_of(attempt)) {
        every better in ranking { beats(attempts, better, at) }
      }
    }

    ranking.push(best)
    ranked.add(model_of(attempts[best]))
  }

  ranking
}

// Returns the position of the lowest score among the attempts that converged and whose models
// aren't ranked yet, and of the earliest in a tie.
fn best_converged(attempts: [Attempt], ranked: Set<Model>) -> Int? {
  claim if result is some(at) {
    0 <= at < attempts.size and attempts[at].converged and not ranked.has(model_of(attempts[at]))
  }

  claim every at, attempt in attempts {
    if attempt.converged and not ranked.has(model_of(attempt)) {
      result is some(winner) and (winner == at or beats(attempts, winner, at))
    }
  }

  var best: Int? = none
  for at, attempt in attempts {
    invariant if best is some(leader) {
      0 <= leader < at and attempts[leader].converged and not ranked.has(model_of(attempts[leader]))
    }

    if not attempt.converged or ranked.has(model_of(attempt)) { continue }
    if best is some(leader) and attempts[leader].score <= attempt.score { continue }
    best = at
  }

  best
}
