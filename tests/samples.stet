// Points and random numbers for the tests. It isn't a .tests file, so that scripts can use it too.

import random

// The random numbers for cases that are worked out by hand. There are enough for the default
// starts of 4 groups.
pub const numbers: List<F64> = evenly_spaced(20)

pub fn evenly_spaced(count: Size) -> List<F64> {
  List.filled_by(count, i => (F64(i) + 0.5) / F64(count))
}

pub fn uniform(seed: Int, count: Size) -> List<F64> {
  var rng = random.new(seed)
  List.filled_by(count, _ => rng.float())
}

pub fn counting(from: Int, count: Size, step: Int = 1) -> List<F64> {
  List.filled_by(count, i => F64(from + i * step))
}

// Makes each value a point in one dimension.
pub fn as_points(values: [F64]) -> List<List<F64>> { values.map(x => [x]) }

// One point for each whole a and b from -2 to 2, where b varies fastest.
pub fn patch(point_at: fn(F64, F64) -> List<F64>) -> List<List<F64>> {
  List.filled_by(25, at => point_at(F64(at / 5 - 2), F64(at % 5 - 2)))
}

pub const grid_centers: List<List<F64>> = [[0.0, 0.0], [10.0, 0.0], [0.0, 10.0]]

// Three clear populations, each a square of 5 by 5 points.
pub const grid: List<List<F64>> =
  grid_centers.flat_map(center => patch((a, b) => [center[0] + a, center[1] + b]))
