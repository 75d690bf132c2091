// Checks the caller's points, and puts them in standard units, where each dimension has a mean of 0
// and a variance of 1. Distances and thresholds then don't depend on the caller's units.

import math
import ./problem { Problem }

// A variance is a squared width, and a group's can be far below that of all the points. Outside
// these limits, it might not fit in an F64 once it's back in the caller's units.
const narrowest_span = 1e-130
const widest_span = 1e130

// A coordinate in the caller's units is origin + scale * the standard one.
pub data Axis { origin: F64, scale: F64 }

pub fn Axis.restored(self, standard: F64) -> F64 { @origin + @scale * standard }

// The points are stored as one column for each dimension, so that loops over them are vectorized.
pub data Dataset { size: Size, columns: List<List<F64>>, axes: List<Axis> }

pub spec fn are_well_formed(points: [List<F64>]) -> Bool {
  points.size >= 1 and points[0].size >= 1 and every point in points {
    point.size == points[0].size and every x in point { x.is_finite() }
  }
}

// If the problem is that the points are malformed, then they are, and in the way that it says.
pub spec fn is_true_of(points: [List<F64>], problem: Problem) -> Bool {
  match problem {
    :no_points => points.size == 0
    :no_dimensions => points.size >= 1 and points[0].size == 0
    :wrong_size(at) => 0 <= at < points.size and points[at].size != points[0].size
    :not_finite(at) => 0 <= at < points.size and any x in points[at] { not x.is_finite() }
    else => true
  }
}

pub fn check_well_formed(points: [List<F64>]) {
  claim succeeds == are_well_formed(points)
  claim if fails Problem(reason) { is_true_of(points, reason) }

  first = points.first() else fail Problem.no_points
  if first.is_empty() { fail Problem.no_dimensions }
  for index, point in points {
    if point.size != first.size { fail Problem.wrong_size(index) }
    if not point.all(x => x.is_finite()) { fail Problem.not_finite(index) }
  }
}

pub fn Dataset.new(points: [List<F64>]) -> Dataset {
  claim if succeeds {
    result.size == points.size >= 1 and result.dimensions() == points[0].size
  }

  claim if succeeds { are_well_formed(points) }
  claim if fails Problem(reason) { is_true_of(points, reason) }
  claim if fails Problem(reason) {
    reason is :no_points
      | :no_dimensions
      | :wrong_size(_)
      | :not_finite(_)
      | :flat(_)
      | :extreme_scale(_)
  }

  check_well_formed(points)

  var columns = List<List<F64>>(), axes = List<Axis>()
  for dimension in 0..points[0].size {
    values = points.map(point => point[dimension])
    axis = standard_axis(values, dimension)
    columns.push(values.map(x => (x - axis.origin) / axis.scale))
    axes.push(axis)
  }

  Dataset { size: points.size, columns, axes }
}

// For judging whether points are too few or flat. If they're extreme in scale, the axes are in
// other units than the caller's.
pub fn Dataset.at_any_scale(points: [List<F64>]) -> Dataset {
  Dataset.new(points) catch :extreme_scale(_) { Dataset.new(in_modest_units(points)) }
}

// Brings each dimension's largest value near 1. Scaling by a power of 2 changes no digits.
fn in_modest_units(points: [List<F64>]) -> List<List<F64>> {
  var largest = List.filled(points[0].size, 0.0)
  for point in points {
    for i, x in point { largest[i] = max(largest[i], x.abs()) }
  }

  exponents = largest.map(x => x.frexp().1)
  points.map(point => List.filled_by(point.size, i => point[i].ldexp(-exponents[i])))
}

fn standard_axis(values: [F64], dimension: Int) -> Axis {
  var low = F64.infinity(), high = -F64.infinity()
  for x in values { (low, high) = (min(low, x), max(high, x)) }
  if low == high { fail Problem.flat(dimension) }
  if not (narrowest_span <= high - low <= widest_span) { fail Problem.extreme_scale(dimension) }

  // Measuring from the lowest value keeps a large offset from swamping the sum.
  count = F64(values.size)
  origin = low + math.sum_of(values, x => x - low) / count
  variance = math.sum_of(values, x => (x - origin) * (x - origin)) / count
  Axis { origin, scale: variance.sqrt() }
}

pub fn Dataset.dimensions(self) -> Size { @columns.size }
