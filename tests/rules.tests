// Tries the rules of NOTES.md on generated points, through the package's public interface.

import gmm { Attempt, Options, Percent, Selection, Shape, Skipped }
import random
import ./checks { bell_of, expect_sound, in_whole_points, is_refused, kept_of }
import ./samples {
  Dimensions, Groups, SampleSize, SpoiledSize, clouds, quick, some_shapes, spoiled, uniform,
}
import ./textbook { form_named }

test "the memberships and the score are those of the mixture that's returned" (
  seed: Int,
  dimensions: Dimensions,
  groups: Groups,
) {
  points = clouds(seed, 50, dimensions, groups)
  found = gmm.fit(points, 1, 4, uniform(seed, 8), quick)
  expect_textbook_answers(found, points)
}

fn expect_textbook_answers(found: Selection, points: [List<F64>]) {
  expect_sound(found, points)

  bells = found.groups.map(bell_of)
  for at, point in points {
    for group, probability in textbook.probabilities(bells, point) {
      expect found.memberships[at].probabilities[group].is_near(probability, 1e-6)
    }
  }

  winner = found.attempts[found.winner]
  expect winner.log_likelihood.is_near(textbook.log_likelihood(bells, points), 1e-4)
  expect winner.score.is_near(
    textbook.information_criterion(bells, points, form_named(winner.shape.name)),
    1e-4,
  )
}

test "each iteration is the textbook's" (seed: Int, dimensions: Dimensions, groups: Groups) {
  expect_textbook_iterations(clouds(seed, 60, dimensions, groups), uniform(seed, groups))
}

fn expect_textbook_iterations(points: [List<F64>], numbers: [F64], shape: Shape = :full) {
  // With an infinite tolerance, the fit stops at once. The textbook takes it from there.
  (dimensions, groups) = (points[0].size, numbers.size)
  options = Options { starts: 1, shapes: [shape] }
  early = gmm.fit(points, groups, groups, numbers, Options { ..options, tolerance: F64.infinity() })
  late = gmm.fit(points, groups, groups, numbers, Options { ..options, tolerance: 1e-3 })
  if not late.attempts[0].collapses.is_empty() { return }

  var bells = early.groups.map(bell_of)
  for _ in early.attempts[0].iterations..late.attempts[0].iterations {
    bells = textbook.step(bells, points, form_named(shape.name))
  }

  for at, group in late.groups {
    expect group.weight.is_near(bells[at].weight, 1e-8)
    for i in 0..dimensions {
      expect group.center[i].is_near(bells[at].center[i], 1e-8 * 10.0.powi(i))
      for j in 0..dimensions {
        expect group.covariance[i][j].is_near(bells[at].covariance[i][j], 1e-8 * 10.0.powi(i + j))
      }
    }
  }
}

test "the textbook agrees in five dimensions, on more points than a block holds" {
  points = clouds(1, 270, 5, 1)
  numbers = uniform(1, 2)
  found = gmm.fit(points, 2, 2, numbers, Options { starts: 1, tolerance: 1e-3 })
  expect found.attempts[0].collapses.is_empty() and found.attempts[0].iterations > 2
  expect_textbook_answers(found, points)
  expect_textbook_iterations(points, numbers)
}

test "each attempt is the fit that its own random numbers give, and the winner's is returned" (
  seed: Int,
  groups: Groups,
) {
  points = clouds(seed, 24, 2, groups)
  numbers = uniform(seed, 9)
  options = Options { starts: 3, tolerance: 1e-2 }
  found = gmm.fit(points, 2, 3, numbers, options)
  expect found.attempts.size == 6
  for at in 0..found.attempts.size {
    (count, start) = (2 + at / 3, at % 3)

    // An odd start also follows the gaps, so it needs start 0 before it.
    starts: List<Int> = if start == 1 { [0, 1] } else { [start] }
    own = List
      .filled_by(count, group => starts.map(kept => numbers[3 * group + kept]))
      .flat_map(row => row)
    alone = gmm.fit(points, count, count, own, Options { ..options, starts: starts.size })
    expect alone.attempts == starts.map(kept => found.attempts[at - start + kept])
    expect alone.attempts[alone.winner].score.is_near(
      textbook.information_criterion(alone.groups.map(bell_of), points, form_named("full")),
      1e-4,
    )
    if at == found.winner {
      expect found.groups == alone.groups and found.memberships == alone.memberships
    }
  }
}

test "many groups keep their ids when others are removed" (seed: Int, max_restarts: Groups) {
  points = clouds(seed, 24, 1, 4)
  options = Options { starts: 1, tolerance: 1e-2, max_restarts: max_restarts - 1 }
  expect_sound(gmm.fit(points, 12, 12, uniform(seed, 12), options), points, options)
}

type Grid = List<(Groups, Groups)> where it.size <= 24

test "points on a coarse grid, where most groups collapse, get a sound answer" (
  cells: Grid,
  seed: Int,
  max_restarts: Groups,
) {
  corners: List<List<F64>> = [[0.1, 0.1], [0.1, 0.2], [0.2, 0.1]]
  points: List<List<F64>> = corners + cells.map(((x, y)) => [0.1 * F64(x), 0.1 * F64(y)])
  options = Options { ..quick, max_restarts: max_restarts - 1 }
  expect_sound(gmm.fit(points, 1, 4, uniform(seed, 8), options), points, options)
}

fn expect_sound_on_line(values: [Int], numbers: [F64], options: Options) {
  points: List<List<F64>> = values.map(value => [F64(value)])
  found = gmm.fit(points, numbers.size, numbers.size, numbers, Options { ..options, starts: 1 })
  expect_sound(found, points, options)
}

test "a group that runs out of points just as the likelihood settles isn't returned" {
  expect_sound_on_line([-7, -6, -5, 1, 1, 2, 6, 10], [0.9, 0.8], Options { tolerance: 1e-3 })
  expect_sound_on_line([6, -1, -4, 3, -10, -6, -1], [0.1, 0.0], Options {})
  expect_sound_on_line([-3, -3, 4, 1, -9, 1, -6, 3, 8], [0.0, 0.7], Options { min_points: 4 })

  // Here it's the last group.
  values = [-5, 3, 9, -5, -3, -3, 10, -10, 6, 6, 4, -7, 8, 7]
  expect_sound_on_line(values, [0.0, 0.7, 0.1], Options {})
}

test "a group that shrinks onto one value just as the likelihood settles isn't returned" {
  expect_spread_ratings([3, 89, 2, 78, 0, 1, 12], [0.5, 0.6], 0.1)
  expect_spread_ratings([3, 1, 1235, 1897, 2958, 1], [0.0, 0.3], 1e-3)
}

// counts[rating] says how many points have that rating.
fn expect_spread_ratings(counts: [Size], numbers: [F64], tolerance: gmm.Tolerance) {
  var points = List<List<F64>>()
  for rating, count in counts { points.grow_by(count, [F64(rating)]) }

  found = gmm.fit(points, 2, 2, numbers, Options { starts: 1, tolerance })
  for bell in textbook.step(found.groups.map(bell_of), points, form_named("full")) {
    expect bell.covariance[0][0] > 1e-18
  }
}

test "a small sample is sound, even if the fit stops while its groups are still moving" (
  seed: Int,
  dimensions: Dimensions,
  groups: Groups,
) {
  points = clouds(seed, 24, dimensions, groups)
  for min_points in [0, 4, 6, 8] {
    options = Options { starts: 1, tolerance: 0.1, min_points }
    expect_sound(gmm.fit(points, 3, 3, uniform(seed, 3), options), points, options)
  }
}

test "any floats at all are fitted soundly or refused" (
  values: List<F64>,
  dimensions: Dimensions,
  seed: Int,
) {
  points =
    List.filled_by(values.size / dimensions, at => copy values[at * dimensions..][..dimensions])
  for set_aside_far_points in [true, false] {
    options = Options { ..quick, set_aside_far_points }
    found = gmm.fit(points, 1, 3, uniform(seed, 6), options) catch e {
      expect e is :no_points | :not_finite(_) | :flat(_) | :extreme_scale(_) | :too_few_points(_)
      continue
    }

    expect_sound(found, points)
  }
}

test "a group that's thin in two directions is sound" {
  points: List<List<F64>> = [
    [0.0, 0.5, 0.0],
    [0.0, 0.0, 1e-4],
    [1.0, 41638.0, 0.1],
    [0.0, 0.0, 0.0],
  ]
  expect_sound(gmm.fit(points, 1, 3, uniform(0, 6), quick), points)
}

test "overlapping populations are recovered" {
  var rng = random.new(7)
  points: List<List<F64>> = List.filled_by(900, at => {
    (u, v) = (rng.normal(), rng.normal())
    if at % 3 == 0 { [3.0 + u, 0.5 * v - u] } else { [2.0 * u, u + v] }
  })

  found = gmm.fit(points, 1, 3, uniform(7, 6), quick)
  [small, large] = found.groups.sorted_by(group => group.weight) else panic("expected two groups")
  expect small.weight.is_near(1.0 / 3.0, 0.03)
  expect small.center[0].is_near(3.0, 0.2) and large.center[0].is_near(0.0, 0.2)
  expect small.covariance[0][1].is_near(-1.0, 0.2) and large.covariance[0][1].is_near(2.0, 0.4)
}

test "tight groups that are far apart aren't mistaken for collapsed ones" {
  scale = each(1e-120, 1.0, 1e120)
  var rng = random.new(3)
  points: List<List<F64>> = List.filled_by(60, at => [(F64(at % 2) * 1e8 + rng.normal()) * scale])
  found = gmm.fit(points, 1, 2, uniform(3, 4), quick)
  expect_sound(found, points)
  expect found.groups.size == 2 and found.attempts.all(attempt => attempt.collapses.is_empty())
}

test "a stray point doesn't merge two populations" {
  values = List.filled_by(40, at => F64(at % 2) * 20.0 + F64(at % 5)) + [999.0]
  options = Options { set_aside_far_points: each(true, false) }
  found = gmm.fit(values.map(x => [x]), 1, 2, uniform(1, 10), options)
  expect found.groups.size == 2
  expect found.memberships[0].label != found.memberships[1].label
}

type Populations = Int where 2 <= it <= 4
type PopulationSize = Int where 20 <= it <= 40
type Distance = Int where 100 <= it <= 1_000_000

test "clear populations each get a group, wherever a stray point lies" (
  populations: Populations,
  size: PopulationSize,
  distance: Distance,
  is_below: Bool,
  seed: Int,
) {
  // Each population is spread over a width of 2, and they're 10 apart.
  values = List.filled_by(populations * size, at => {
    10.0 * F64(at / size) + 2.0 * F64(at % size) / F64(size)
  })

  stray = F64(if is_below { -distance } else { distance })
  points: List<List<F64>> = (values + [stray]).map(x => [x])
  middles = List.filled_by(populations, population => population * size + size / 2)
  for set_aside_far_points in [true, false] {
    options = Options { ..quick, set_aside_far_points }
    found = gmm.fit(points, populations, populations, uniform(seed, 2 * populations), options)
    expect_sound(found, points)
    expect Set.of(middles.map(at => found.memberships[at].label)).size == populations
  }
}

test "three groups that collapse together aren't restarted as copies of each other" {
  values = [-39.0, 38.0, 34.0, 13.0, 32.0, -115.0, 11.0, 9.0, 98.0, 4.0, 474.0, 199.0]
  found = gmm.fit(values.map(x => [x]), 4, 4, [0.48, 0.08, 0.54, 0.85], Options { starts: 1 })
  expect found.attempts[0].collapses.count(entry => entry.iteration == 1) == 3

  centers = found.groups.map(group => group.center[0]).sorted()
  for at in 1..centers.size { expect centers[at] - centers[at - 1] > 1e-6 }
}

test "each shape's iterations, memberships and score are the textbook's" (
  seed: Int,
  dimensions: Dimensions,
  groups: Groups,
  shape: Shape,
) {
  (points, numbers) = (clouds(seed, 40, dimensions, groups), uniform(seed, groups))
  expect_textbook_iterations(points, numbers, shape)

  options = Options { ..quick, starts: 1, shapes: [shape] }
  expect_textbook_answers(gmm.fit(points, groups, groups, numbers, options), points)
}

test "every shape gives a sound answer where most groups collapse" (
  seed: Int,
  size: SpoiledSize,
  dimensions: Dimensions,
  groups: Groups,
  shape: Shape,
) {
  options = Options { ..quick, starts: 1, shapes: [shape] }
  for points in [spoiled(seed, size, dimensions), clouds(seed, size, dimensions, 2)] {
    found = gmm.fit(points, 2 * groups, 2 * groups, uniform(seed, 8), options) catch e {
      expect e is :flat(_) | :extreme_scale(_)
      continue
    }

    expect_sound(found, points, options)
  }
}

// Strays get groups that collapse, so the one population is cut again and again. The halves then
// drift together, which they'd take long to finish.
test "restarts in one tight population never leave a duplicate" (seed: Int, shape: Shape) {
  var rng = random.new(seed)
  for _ in 0..10 {
    (size, strays) = (6 + rng.below(8), 2 + rng.below(3))
    points: List<List<F64>> = List.filled_by(size + strays, at => {
      [rng.normal() * (if at < size { 1.0 } else { 50.0 })]
    })

    groups = strays + 2 + rng.below(2)
    options = Options { starts: 1, set_aside_far_points: false, shapes: [shape] }
    found = gmm.fit(
      points,
      groups,
      groups,
      List.filled_by(groups, _ => rng.float()),
      options,
    ) catch :none_converged(_) {
      continue
    }

    expect_sound(found, points, options)
  }
}

test "any floats at all are fitted soundly or refused, whatever shapes are listed" (
  values: List<F64>,
  dimensions: Dimensions,
  seed: Int,
) {
  points =
    List.filled_by(values.size / dimensions, at => copy values[at * dimensions..][..dimensions])
  options = Options { ..quick, starts: 1, shapes: some_shapes(seed) }
  found = gmm.fit(points, 1, 3, uniform(seed, 3), options) catch e {
    expect e is :no_points | :not_finite(_) | :flat(_) | :extreme_scale(_) | :too_few_points(_)
    return
  }

  expect_sound(found, points)
}

type AnySize = Int where 1 <= it <= 24

test "a shape gives the attempts or the refusal that it gives when it's listed alone" (
  seed: Int,
  size: AnySize,
  dimensions: Dimensions,
) {
  (points, numbers) = (spoiled(seed, size, dimensions), uniform(seed, 4))
  options = Options { starts: 2, tolerance: 1e-2, shapes: some_shapes(seed) }
  found = gmm.fit(points, 1, 2, numbers, options) catch _ {
    for shape in options.shapes {
      expect is_refused(points, Options { ..options, shapes: [shape] })
    }

    return
  }

  var attempts = List<Attempt>(), skipped = List<Skipped>()
  for shape in options.shapes {
    only = Options { ..options, shapes: [shape], set_aside_far_points: false }
    alone = gmm.fit(kept_of(points, found.set_aside), 1, 2, numbers, only) catch reason {
      skipped.push(Skipped { shape, reason })
      continue
    }

    attempts.extend(alone.attempts)
  }

  expect found.attempts == attempts and found.skipped == skipped
}

fn expect_same_model(points: [List<F64>], numbers: [F64], first: Shape, second: Shape) {
  options = Options { starts: 1, tolerance: 1e-2, shapes: [first, second] }
  found = gmm.fit(points, numbers.size, numbers.size, numbers, options)
  expect found.attempts[1] == Attempt { ..found.attempts[0], shape: second } and found.winner == 0
}

test "shapes tie exactly with one group, and in one dimension" (
  seed: Int,
  size: SampleSize,
  dimensions: Dimensions,
  groups: Groups,
) {
  points = clouds(seed, size, dimensions, groups)
  expect_same_model(points, uniform(seed, 1), :full, :shared)
  expect_same_model(points, uniform(seed, 1), :shared_diagonal, :diagonal)

  line = clouds(seed, size, 1, groups)
  expect_same_model(line, uniform(seed, groups + 1), :diagonal, :full)
  expect_same_model(line, uniform(seed, groups + 1), :shared, :shared_diagonal)

  // Only one group can have this many points, so the others are removed along the way.
  options = Options { ..quick, starts: 1, min_points: size, shapes: [:shared, :full] }
  found = gmm.fit(points, groups, groups, uniform(seed, groups), options)
  expect found.attempts[0].score == found.attempts[1].score
}

test "a percentage gives just what its number of points does, whatever shapes are listed" (
  seed: Int,
  size: SpoiledSize,
  dimensions: Dimensions,
  min_points: Groups,
  min_percent: Percent,
) {
  (points, numbers) = (clouds(seed, size, dimensions, 3), uniform(seed, 3))
  options = Options {
    starts: 1,
    tolerance: 1e-2,
    min_points,
    min_percent,
    set_aside_far_points: false,
    shapes: some_shapes(seed),
  }

  found = gmm.fit(points, 3, 3, numbers, options)
  expect found == gmm.fit(points, 3, 3, numbers, in_whole_points(options, size))
  expect_sound(found, points, options)
}
