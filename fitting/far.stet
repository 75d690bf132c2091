// Finds the points that lie far from the middle of the others.

import sorted

// The middle of a dimension leaves out one value in this many, at each end.
const values_per_trim = 10

// A value is far if it's more than this many of the middle's widths outside it.
const most_widths = 10.0

data Middle { low: F64, high: F64 }

// Returns the positions of the points that are far in any dimension, in rising order. The points
// have to be well formed.
pub fn far_positions(points: [List<F64>]) -> List<Int> {
  claim every at in result { 0 <= at < points.size }
  claim every i in 1..result.size { result[i - 1] < result[i] }

  middles = List.filled_by(points[0].size, i => middle_of(points.map(point => point[i])))
  var positions = List<Int>()
  for at, point in points {
    if any i, middle in middles { middle.is_far_from(point[i]) } { positions.push(at) }
  }

  positions
}

fn middle_of(take values: List<F64>) -> Middle {
  trimmed = values.size / values_per_trim
  low = nth_lowest(edit values, trimmed)
  high = nth_lowest(edit values, values.size - 1 - trimmed)
  Middle { low, high }
}

// A whole sort would take longer than a quick fit does.
fn nth_lowest(edit values: [F64], n: Int) -> F64 {
  sorted.select_nth(edit values, n, (a, b) => a < b)
  values[n]
}

fn Middle.is_far_from(self, value: F64) -> Bool {
  reach = most_widths * (@high - @low)
  @low < @high and (@low - value > reach or value - @high > reach)
}
