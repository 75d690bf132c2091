// Holds the iterations, probabilities and scores to the formulas in textbook.tests.

import gmm { Options, Selection, Shape }
import ./checks { bell_of, expect_sound }
import ./samples { Dimensions, Groups, clouds, quick, uniform }
import ./textbook { form_named }

fn expect_textbook_answers(found: Selection, points: [List<F64>]) {
  expect_sound(found, points)

  bells = found.groups.map(bell_of)
  for at, point in points {
    for group, probability in textbook.probabilities(bells, point) {
      expect found.memberships[at].probabilities[group].is_near(probability, 1e-6)
    }
  }

  winner = found.attempts[found.winner]
  expect winner.log_likelihood.is_near(textbook.log_likelihood(bells, points), 1e-4)
  expect winner.score.is_near(
    textbook.information_criterion(bells, points, form_named(winner.shape.name)),
    1e-4,
  )
}

fn expect_textbook_iterations(points: [List<F64>], numbers: [F64], shape: Shape = :full) {
  // With an infinite tolerance, the fit stops at once. The textbook takes it from there.
  (dimensions, groups) = (points[0].size, numbers.size)
  options = Options { starts: 1, shapes: [shape] }
  early = gmm.fit(points, groups, groups, numbers, Options { ..options, tolerance: F64.infinity() })
  late = gmm.fit(points, groups, groups, numbers, Options { ..options, tolerance: 1e-3 })
  if not late.attempts[0].collapses.is_empty() { return }

  var bells = early.groups.map(bell_of)
  for _ in early.attempts[0].iterations..late.attempts[0].iterations {
    bells = textbook.step(bells, points, form_named(shape.name))
  }

  for at, group in late.groups {
    expect group.weight.is_near(bells[at].weight, 1e-8)
    for i in 0..dimensions {
      expect group.center[i].is_near(bells[at].center[i], 1e-8 * 10.0.powi(i))
      for j in 0..dimensions {
        expect group.covariance[i][j].is_near(bells[at].covariance[i][j], 1e-8 * 10.0.powi(i + j))
      }
    }
  }
}

test "the memberships and the score are those of the mixture that's returned" (
  seed: Int,
  dimensions: Dimensions,
  groups: Groups,
) {
  points = clouds(seed, 50, dimensions, groups)
  found = gmm.fit(points, 1, 4, uniform(seed, 8), quick)
  expect_textbook_answers(found, points)
}

test "each iteration is the textbook's" (seed: Int, dimensions: Dimensions, groups: Groups) {
  expect_textbook_iterations(clouds(seed, 60, dimensions, groups), uniform(seed, groups))
}

test "the textbook agrees in five dimensions, on more points than a block holds" {
  points = clouds(1, 270, 5, 1)
  numbers = uniform(1, 2)
  found = gmm.fit(points, 2, 2, numbers, Options { starts: 1, tolerance: 1e-3 })
  expect found.attempts[0].collapses.is_empty() and found.attempts[0].iterations > 2
  expect_textbook_answers(found, points)
  expect_textbook_iterations(points, numbers)
}

test "each shape's iterations, memberships and score are the textbook's" (
  seed: Int,
  dimensions: Dimensions,
  groups: Groups,
  shape: Shape,
) {
  (points, numbers) = (clouds(seed, 40, dimensions, groups), uniform(seed, groups))
  expect_textbook_iterations(points, numbers, shape)

  options = Options { ..quick, starts: 1, shapes: [shape] }
  expect_textbook_answers(gmm.fit(points, groups, groups, numbers, options), points)
}
