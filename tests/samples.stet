// Points, random numbers and options for the tests. It isn't a .tests file, so that the scripts can
// use it too.

import gmm { Group, Options, Selection, Shape }
import random

// The random numbers for cases that are worked out by hand. There are enough for the default
// starts of 4 groups.
pub const numbers: List<F64> = evenly_spaced(20)

pub fn evenly_spaced(count: Size) -> List<F64> {
  List.filled_by(count, i => (F64(i) + 0.5) / F64(count))
}

pub fn uniform(seed: Int, count: Size) -> List<F64> {
  var rng = random.new(seed)
  List.filled_by(count, _ => rng.float())
}

pub fn counting(from: Int, count: Size, step: Int = 1) -> List<F64> {
  List.filled_by(count, i => F64(from + i * step))
}

// Makes each value a point in one dimension.
pub fn as_points(values: [F64]) -> List<List<F64>> { values.map(x => [x]) }

// One point for each whole a and b from -2 to 2, where b varies fastest.
pub fn patch(point_at: fn(F64, F64) -> List<F64>) -> List<List<F64>> {
  List.filled_by(25, at => point_at(F64(at / 5 - 2), F64(at % 5 - 2)))
}

pub const grid_centers: List<List<F64>> = [[0.0, 0.0], [10.0, 0.0], [0.0, 10.0]]

// Three clear populations, each a square of 5 by 5 points.
pub const grid: List<List<F64>> =
  grid_centers.flat_map(center => patch((a, b) => [center[0] + a, center[1] + b]))

// Two narrow populations and a wide one, in one dimension.
pub const narrow_and_wide: List<List<F64>> =
  as_points(counting(1, 10) + counting(101, 10) + counting(10_000, 10, 1000))

// Two squares of side 2, whose corners are each there twice.
pub fn squares() -> List<List<F64>> {
  List.filled_by(16, i => [F64(i / 8 * 100 + i % 2 * 2), F64(i / 8 * 50 + i / 2 % 2 * 2)])
}

// Generated tests draw these.
pub type Dimensions = Int where 1 <= it <= 3
pub type Groups = Int where 1 <= it <= 4
pub type SampleSize = Int where 8 <= it <= 24
pub type SpoiledSize = Int where 8 <= it <= 32
pub type Repeats = Int where 1 <= it <= 4

// Every cloud lies well within a million of the origin.
pub type WildExponent = Int where 6 <= it <= 308

// Generated tests make many fits, so they mostly use these options.
pub const quick = Options { starts: 2, tolerance: 1e-4 }

// Tilted groups that often overlap, in dimensions with unlike units.
pub fn clouds(seed: Int, size: Size, dimensions: Size, groups: Groups) -> List<List<F64>> {
  var rng = random.stream(seed, 1)
  centers = List.filled_by(groups, _ => List.filled_by(dimensions, _ => 4.0 * rng.normal()))
  List.filled_by(size, at => {
    tilt = F64(at % groups - 1) * rng.normal()
    List.filled_by(dimensions, i => (centers[at % groups][i] + tilt + rng.normal()) * 10.0.powi(i))
  })
}

const wild_values = [90.0, -90.0, 9999.0, 1e12, -1e12, 1e135, 1e300, F64.min_value()]

// Small whole numbers, where a column may be constant, and some values are then made wild.
pub fn spoiled(seed: Int, size: Size, dimensions: Size) -> List<List<F64>> {
  var rng = random.stream(seed, 3)
  spans = List.filled_by(dimensions, _ => 1 + rng.below(12))
  var points = List.filled_by(size, _ => spans.map(span => F64(rng.below(span))))
  kinds = 1 + rng.below(wild_values.size)
  for _ in 0..rng.below(8) {
    points[rng.below(size)][rng.below(dimensions)] = wild_values[rng.below(kinds)]
  }

  points
}

// One to four shapes, in any order.
pub fn some_shapes(seed: Int) -> List<Shape> {
  var rng = random.stream(seed, 5), shapes: List<Shape> = copy Shape.all[..]
  rng.shuffle(edit shapes)
  shapes.truncate(1 + rng.below(shapes.size))
  shapes
}

pub type Populations = Int where 2 <= it <= 5

// Their widths differ by up to a million times, in any order. Each is 6 to 60 times the sum of its
// own width and its neighbor's from that neighbor, in every dimension.
pub fn unlike_populations(
  edit rng: random.Rng,
  count: Populations,
  dimensions: Size,
) -> List<Group> {
  var edge = 0.0, reach = 6.0 * 10.0.pow(rng.float())
  List.filled_by(count, id => {
    width = 1e6.pow(rng.float())
    center = edge + reach * width
    edge = center + reach * width
    Group {
      id,
      weight: 1.0 / F64(count),
      center: List.filled(dimensions, center),
      covariance: List.filled_by(dimensions, i => {
        List.filled_by(dimensions, j => F64(Int(i == j)) * width * width)
      }),
    }
  })
}

pub fn sample_of(edit rng: random.Rng, groups: [Group]) -> List<List<F64>> {
  List.filled_by(groups.size * (15 + rng.below(25)), at => {
    group = groups[at % groups.size]
    group.center.map(x => x + group.covariance[0][0].sqrt() * rng.normal())
  })
}

pub fn sample_with_gaps(edit rng: random.Rng, dimensions: Size) -> List<List<F64>> {
  count = Populations(2 + rng.below(4))
  sample_of(edit rng, unlike_populations(edit rng, count, dimensions))
}

// Point i is from population i % count. Each has to be exactly one group.
pub fn has_populations(found: Selection, count: Int) -> Bool {
  labels = found.memberships.map(member => member.label)
  found.groups.size == count
    and Set.of(labels[..count]).size == count
    and every at, label in labels { label == labels[at % count] }
}
