// Tries whether the search finds populations that are known to be there.

import gmm { Options, Selection }
import random
import ./checks { bell_of, expect_centers, expect_sound, expect_winner }
import ./samples {
  Populations, has_populations, narrow_and_wide, numbers, quick, sample_of, uniform,
  unlike_populations,
}
import ./textbook { form_named }

fn fit_drawn(points: [List<F64>], edit rng: random.Rng) -> Selection {
  gmm.fit(points, 1, 4, List.filled_by(20, _ => rng.float()))
}

test "two narrow populations aren't merged beside a wide one" {
  found = gmm.fit(narrow_and_wide, 1, 4, numbers)
  expect_winner(found, :full, 3, 379.724)
  expect_centers(found, [5.5, 105.5, 14_500.0])
}

test "10 ± 1, 20 ± 1 and 1000 ± 100 are found in at least 90 of 100 trials" {
  set_time_limit(120s)
  var rng = random.new(1), successes = 0
  kinds = [(10.0, 1.0), (20.0, 1.0), (1000.0, 100.0)]
  for _ in 0..100 {
    points: List<List<F64>> =
      List.filled_by(300, at => [kinds[at % 3].0 + kinds[at % 3].1 * rng.normal()])
    successes += Int(has_populations(fit_drawn(points, edit rng), 3))
  }

  expect successes >= 90
}

type FewDimensions = Int where 1 <= it <= 2

test "the winner scores as well as the clear populations do, however their widths differ" (
  seed: Int,
  count: Populations,
  dimensions: FewDimensions,
) {
  var rng = random.new(seed)
  populations = unlike_populations(edit rng, count, dimensions)
  points = sample_of(edit rng, populations)
  options = Options { set_aside_far_points: false }
  found = gmm.fit(points, count, count, List.filled_by(5 * count, _ => rng.float()), options)
  fitted = textbook.step(populations.map(bell_of), points, form_named("full"))
  right = textbook.information_criterion(fitted, points, form_named("full"))
  expect found.attempts[found.winner].score <= right + 1e-3
}

type NoiseDimensions = Int where 10 <= it <= 40

// The noise in a dimension is normal, even, skewed or a rating from 1 to 5.
fn noise(edit rng: random.Rng, kind: Int) -> F64 {
  match kind {
    0 => rng.normal()
    1 => rng.float()
    2 => (0.3 * rng.normal()).exp()
    else => F64(1 + rng.below(5))
  }
}

test "noise doesn't hide populations that one dimension tells apart, whichever it is" (
  seed: Int,
  count: Populations,
  dimensions: NoiseDimensions,
) {
  var rng = random.new(seed)
  (telling, distance) = (rng.below(dimensions), 20.0 * 50.0.pow(rng.float()))
  kinds = List.filled_by(dimensions, _ => rng.below(4))
  points = List.filled_by(50 * count, at => List.filled_by(dimensions, i => {
    if i == telling { distance * F64(at % count) + rng.normal() } else { noise(edit rng, kinds[i]) }
  }))

  options = Options { shapes: [:diagonal], tolerance: 1e-2 }
  found = gmm.fit(points, count, count, List.filled_by(5 * count, _ => rng.float()), options)
  expect has_populations(found, count)
}

test "one normal population is one group in at least 95 of 100 trials" {
  set_time_limit(120s)
  var rng = random.new(1), successes = 0
  for _ in 0..100 {
    points = List.filled_by(100, _ => List.filled_by(2, _ => rng.normal()))
    successes += Int(has_populations(fit_drawn(points, edit rng), 1))
  }

  expect successes >= 95
}

test "overlapping populations are recovered" {
  var rng = random.new(7)
  points: List<List<F64>> = List.filled_by(900, at => {
    (u, v) = (rng.normal(), rng.normal())
    if at % 3 == 0 { [3.0 + u, 0.5 * v - u] } else { [2.0 * u, u + v] }
  })

  found = gmm.fit(points, 1, 3, uniform(7, 6), quick)
  [small, large] = found.groups.sorted_by(group => group.weight) else panic("expected two groups")
  expect small.weight.is_near(1.0 / 3.0, 0.03)
  expect small.center[0].is_near(3.0, 0.2) and large.center[0].is_near(0.0, 0.2)
  expect small.covariance[0][1].is_near(-1.0, 0.2) and large.covariance[0][1].is_near(2.0, 0.4)
}

test "a stray point doesn't merge two populations" {
  values = List.filled_by(40, at => F64(at % 2) * 20.0 + F64(at % 5)) + [999.0]
  options = Options { set_aside_far_points: each(true, false) }
  found = gmm.fit(values.map(x => [x]), 1, 2, uniform(1, 10), options)
  expect found.groups.size == 2
  expect found.memberships[0].label != found.memberships[1].label
}

type FewPopulations = Int where 2 <= it <= 4
type PopulationSize = Int where 20 <= it <= 40
type Distance = Int where 100 <= it <= 1_000_000

test "clear populations each get a group, wherever a stray point lies" (
  populations: FewPopulations,
  size: PopulationSize,
  distance: Distance,
  is_below: Bool,
  seed: Int,
) {
  // Each population is spread over a width of 2, and they're 10 apart.
  values = List.filled_by(populations * size, at => {
    10.0 * F64(at / size) + 2.0 * F64(at % size) / F64(size)
  })

  stray = F64(if is_below { -distance } else { distance })
  points: List<List<F64>> = (values + [stray]).map(x => [x])
  middles = List.filled_by(populations, population => population * size + size / 2)
  for set_aside_far_points in [true, false] {
    options = Options { ..quick, set_aside_far_points }
    found = gmm.fit(points, populations, populations, uniform(seed, 2 * populations), options)
    expect_sound(found, points)
    expect Set.of(middles.map(at => found.memberships[at].label)).size == populations
  }
}
