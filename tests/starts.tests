// Tries what each start of the search is given, and which of them wins.

import gmm { Attempt, Options }
import random
import ./checks { are_near, bell_of, expect_centers, expect_group, expect_winner }
import ./samples {
  Groups, clouds, evenly_spaced, narrow_and_wide, sample_with_gaps, squares, uniform,
}
import ./textbook { form_named }

test "it takes a second start to look for gaps" {
  single = gmm.fit(narrow_and_wide, 3, 3, evenly_spaced(3), Options { starts: 1 })
  expect_winner(single, :full, 3, 464.755)
  expect_group(single, 2.0 / 3.0, [55.5])

  found = gmm.fit(narrow_and_wide, 3, 3, evenly_spaced(6), Options { starts: 2 })
  expect_winner(found, :full, 3, 379.724)
  expect_centers(found, [5.5, 105.5, 14_500.0])
}

test "the odd starts follow the gaps, and repeat each other if those give enough groups" {
  found = gmm.fit(narrow_and_wide, 3, 3, evenly_spaced(15))
  scores = found.attempts.map(attempt => F64(attempt.score))
  expect are_near(scores, [464.755, 379.724, 464.755, 379.724, 464.755])
  expect found.attempts[1] == found.attempts[3] and found.winner == 1
}

test "a count gets the same fits whatever range it's part of" {
  wide = gmm.fit(squares(), 1, 4, uniform(2, 20))
  expect gmm.fit(squares(), 3, 3, uniform(2, 15)).attempts == wide.attempts[10..15]
}

test "a later start wins if its own random numbers find a better mixture" {
  // Two groups have to cover three clumps, and do best if the tight one at 20 is left by itself.
  points: List<List<F64>> = [-1.0, 0.0, 1.0, 9.0, 10.0, 11.0, 19.9, 20.0, 20.1].map(x => [x])
  (poor, good) = (0.0, 0.3)

  // Start 1 follows the gaps, whatever its numbers are.
  (first, last) = each((poor, good), (good, poor))
  found = gmm.fit(points, 2, 2, [first, 0.5, last, 0.5, 0.5, 0.5], Options { starts: 3 })
  (better, worse) = if first == good { (0, 2) } else { (2, 0) }
  expect found.attempts[better].score < found.attempts[worse].score - 1.0
  expect found.attempts[found.winner].score.is_near(found.attempts[better].score, 1e-3)
}

test "each attempt is the fit that its own random numbers give, and the winner's is returned" (
  seed: Int,
  groups: Groups,
) {
  points = clouds(seed, 24, 2, groups)
  numbers = uniform(seed, 9)
  options = Options { starts: 3, tolerance: 1e-2 }
  found = gmm.fit(points, 2, 3, numbers, options)
  expect found.attempts.size == 6
  for at in 0..found.attempts.size {
    (count, start) = (2 + at / 3, at % 3)

    // An odd start also follows the gaps, so it needs start 0 before it. If it loses to that,
    // its score is left to fitting/search.tests.
    starts: List<Int> = if start == 1 { [0, 1] } else { [start] }
    own = List
      .filled_by(count, group => starts.map(kept => numbers[3 * group + kept]))
      .flat_map(row => row)
    alone = gmm.fit(points, count, count, own, Options { ..options, starts: starts.size })
    expect alone.attempts == starts.map(kept => found.attempts[at - start + kept])
    expect alone.attempts[alone.winner].score.is_near(
      textbook.information_criterion(alone.groups.map(bell_of), points, form_named("full")),
      1e-4,
    )
    if at == found.winner {
      expect found.groups == alone.groups and found.memberships == alone.memberships
    }
  }
}

test "a count that follows gaps gets the same guesses in any range, and under any shape" (
  seed: Int,
) {
  var rng = random.new(seed)
  (points, drawn) = (sample_with_gaps(edit rng, 1), List.filled_by(12, _ => rng.float()))
  options = Options { starts: 2, tolerance: 1e-2, set_aside_far_points: false }
  wide = gmm.fit(points, 1, 6, drawn, options)
  for count in 1..=6 {
    // In one dimension, full and diagonal are the same model.
    own = gmm.fit(points, count, count, drawn, Options { ..options, shapes: [:diagonal] })
    expect own.attempts.map(attempt => Attempt { ..attempt, shape: :full })
      == wide.attempts[2 * count - 2..2 * count]
  }
}
