// Tries whether the search finds clear populations, with the default options.

import gmm { Attempt, Options, Selection }
import random
import ./checks { expect_centers, expect_winner }
import ./samples { as_points, counting, numbers }
import ./textbook { Bell, form_named }

fn fit_drawn(points: [List<F64>], edit rng: random.Rng) -> Selection {
  gmm.fit(points, 1, 4, List.filled_by(20, _ => rng.float()))
}

// Point i is from population i % count. Each has to be exactly one group.
fn has_populations(found: Selection, count: Int) -> Bool {
  labels = found.memberships.map(member => member.label)
  found.groups.size == count
    and Set.of(labels[..count]).size == count
    and every at, label in labels { label == labels[at % count] }
}

test "two narrow populations aren't merged beside a wide one" {
  points = as_points(counting(1, 10) + counting(101, 10) + counting(10_000, 10, 1000))
  found = gmm.fit(points, 1, 4, numbers)
  expect_winner(found, :full, 3, 379.724)
  expect_centers(found, [5.5, 105.5, 14_500.0])
}

test "10 ± 1, 20 ± 1 and 1000 ± 100 are found in at least 90 of 100 trials" {
  set_time_limit(120s)
  var rng = random.new(1), successes = 0
  kinds = [(10.0, 1.0), (20.0, 1.0), (1000.0, 100.0)]
  for _ in 0..100 {
    points: List<List<F64>> =
      List.filled_by(300, at => [kinds[at % 3].0 + kinds[at % 3].1 * rng.normal()])
    successes += Int(has_populations(fit_drawn(points, edit rng), 3))
  }

  expect successes >= 90
}

type Populations = Int where 2 <= it <= 5
type Dimensions = Int where 1 <= it <= 2

// Their widths differ by up to a million times, in any order. Each is 6 to 60 times the sum of its
// own width and its neighbor's from that neighbor, in every dimension.
fn unlike_populations(edit rng: random.Rng, count: Populations, dimensions: Size) -> List<Bell> {
  var edge = 0.0, reach = 6.0 * 10.0.pow(rng.float())
  List.filled_by(count, _ => {
    width = 1e6.pow(rng.float())
    center = edge + reach * width
    edge = center + reach * width
    Bell {
      weight: 1.0 / F64(count),
      center: List.filled(dimensions, center),
      covariance: List.filled_by(dimensions, i => {
        List.filled_by(dimensions, j => F64(Int(i == j)) * width * width)
      }),
    }
  })
}

fn sample_of(edit rng: random.Rng, bells: [Bell]) -> List<List<F64>> {
  List.filled_by(bells.size * (15 + rng.below(25)), at => {
    bell = bells[at % bells.size]
    bell.center.map(x => x + bell.covariance[0][0].sqrt() * rng.normal())
  })
}

test "the winner scores as well as the clear populations do, however their widths differ" (
  seed: Int,
  count: Populations,
  dimensions: Dimensions,
) {
  var rng = random.new(seed)
  bells = unlike_populations(edit rng, count, dimensions)
  points = sample_of(edit rng, bells)
  options = Options { set_aside_far_points: false }
  found = gmm.fit(points, count, count, List.filled_by(5 * count, _ => rng.float()), options)
  fitted = textbook.step(bells, points, form_named("full"))
  right = textbook.information_criterion(fitted, points, form_named("full"))
  expect found.attempts[found.winner].score <= right + 1e-3
}

type NoiseDimensions = Int where 10 <= it <= 40

// The noise in a dimension is normal, even, skewed or a rating from 1 to 5.
fn noise(edit rng: random.Rng, kind: Int) -> F64 {
  match kind {
    0 => rng.normal()
    1 => rng.float()
    2 => (0.3 * rng.normal()).exp()
    else => F64(1 + rng.below(5))
  }
}

test "noise doesn't hide populations that one dimension tells apart, whichever it is" (
  seed: Int,
  count: Populations,
  dimensions: NoiseDimensions,
) {
  var rng = random.new(seed)
  (telling, distance) = (rng.below(dimensions), 20.0 * 50.0.pow(rng.float()))
  kinds = List.filled_by(dimensions, _ => rng.below(4))
  points = List.filled_by(50 * count, at => List.filled_by(dimensions, i => {
    if i == telling { distance * F64(at % count) + rng.normal() } else { noise(edit rng, kinds[i]) }
  }))

  options = Options { shapes: [:diagonal], tolerance: 1e-2 }
  found = gmm.fit(points, count, count, List.filled_by(5 * count, _ => rng.float()), options)
  expect has_populations(found, count)
}

fn sample_with_gaps(edit rng: random.Rng, dimensions: Size) -> List<List<F64>> {
  count = Populations(2 + rng.below(4))
  sample_of(edit rng, unlike_populations(edit rng, count, dimensions))
}

test "a count that follows gaps gets the same guesses in any range, and under any shape" (
  seed: Int,
) {
  var rng = random.new(seed)
  (points, drawn) = (sample_with_gaps(edit rng, 1), List.filled_by(12, _ => rng.float()))
  options = Options { starts: 2, tolerance: 1e-2, set_aside_far_points: false }
  wide = gmm.fit(points, 1, 6, drawn, options)
  for count in 1..=6 {
    // In one dimension, full and diagonal are the same model.
    own = gmm.fit(points, count, count, drawn, Options { ..options, shapes: [:diagonal] })
    expect own.attempts.map(attempt => Attempt { ..attempt, shape: :full })
      == wide.attempts[2 * count - 2..2 * count]
  }
}

test "the units change no attempt that follows gaps, even if they run the other way" (seed: Int) {
  var rng = random.new(seed)
  (points, drawn) = (sample_with_gaps(edit rng, 2), List.filled_by(12, _ => rng.float()))
  converted: List<List<F64>> = points.map(point => [1.8 * point[0] + 32.0, point[1] / -1.8])
  options = Options { starts: 2, tolerance: 1e-2, max_restarts: 0, set_aside_far_points: false }
  (found, other) = (gmm.fit(points, 1, 6, drawn, options), gmm.fit(converted, 1, 6, drawn, options))
  for at, attempt in found.attempts {
    expect other.attempts[at].collapses == attempt.collapses
    expect other.attempts[at].score.is_near(attempt.score, 1e-2)
  }
}

test "one normal population is one group in at least 95 of 100 trials" {
  set_time_limit(120s)
  var rng = random.new(1), successes = 0
  for _ in 0..100 {
    points = List.filled_by(100, _ => List.filled_by(2, _ => rng.normal()))
    successes += Int(has_populations(fit_drawn(points, edit rng), 1))
  }

  expect successes >= 95
}
