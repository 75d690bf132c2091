// The rule for far points: which lie far from the middle of the others, and whether they're set
// aside.

import sorted
import ../gmm { Options }
import ./dataset { Dataset, are_well_formed, check_well_formed }
import ./problem { Problem }
import ./search { has_whole_bell }
import ./shape { Shape }

// The middle of a dimension leaves out one value in this many, at each end.
const values_per_trim = 10

// A value is far if it's more than this many of the middle's widths outside it.
const most_widths = 10.0

data Middle { low: F64, high: F64 }

// The far points are set aside together, if they're too few or flat and the others aren't.
// They're judged as a full group, since any two wild points could make one of another shape.
pub fn positions_to_set_aside(points: [List<F64>], options: Options) -> List<Int> {
  spec least = options.min_points_among(points.size)

  claim result
    == if options.set_aside_far_points
        and are_well_formed(points)
        and not is_accepted(far_positions(points).map(at => points[at]), [:full], least)
        and is_accepted(without(points, far_positions(points)), options.shapes, least) {
          far_positions(points)
        } else {
          []
        }

  claim every at in result { 0 <= at < points.size }
  claim every i in 1..result.size { result[i - 1] < result[i] }

  if not options.set_aside_far_points { return [] }

  // Malformed points all stay, so that the refusal numbers them as the caller did.
  check_well_formed(points) catch _ { return [] }

  // Both lots are held to the percentage of all the points, since any lot would meet its own.
  min_points = options.min_points_among(points.size)
  far = far_positions(points)
  if far.is_empty() or is_accepted(far.map(at => points[at]), [:full], min_points) { return [] }

  if is_accepted(without(points, far), options.shapes, min_points) { far } else { [] }
}

// Says whether any of the shapes finds these points neither too few nor flat, whatever their scale.
pub fn is_accepted(points: [List<F64>], shapes: [Shape], min_points: Size) -> Bool {
  points.size >= min_points and has_spread(points, shapes)
}

// Says whether any of the shapes has a bell for all of these points together.
fn has_spread(points: [List<F64>], shapes: [Shape]) -> Bool {
  // Unless the scale is extreme, it's the verdict on the points as they are.
  claim if Dataset.new(points) returns given {
    result == any shape in shapes { has_whole_bell(given, shape) }
  }

  claim if Dataset.new(points) fails Problem.flat(_) { not result }

  standardized = Dataset.at_any_scale(points) catch _ { return false }
  shapes.any(shape => has_whole_bell(standardized, shape))
}

// Returns the positions of the points that are far in any dimension, in rising order. The points
// have to be well formed.
fn far_positions(points: [List<F64>]) -> List<Int> {
  claim every at in result { 0 <= at < points.size }
  claim every i in 1..result.size { result[i - 1] < result[i] }

  middles = List.filled_by(points[0].size, i => middle_of(points.map(point => point[i])))
  var positions = List<Int>()
  for at, point in points {
    if any i, middle in middles { middle.is_far_from(point[i]) } { positions.push(at) }
  }

  positions
}

fn middle_of(take values: List<F64>) -> Middle {
  trimmed = values.size / values_per_trim
  low = nth_lowest(edit values, trimmed)
  high = nth_lowest(edit values, values.size - 1 - trimmed)
  Middle { low, high }
}

// A whole sort would take longer than a quick fit does.
fn nth_lowest(edit values: [F64], n: Int) -> F64 {
  sorted.select_nth(edit values, n, (a, b) => a < b)
  values[n]
}

fn Middle.is_far_from(self, value: F64) -> Bool {
  reach = most_widths * (@high - @low)
  @low < @high and (@low - value > reach or value - @high > reach)
}

// The items whose positions aren't listed, in order.
pub spec fn unlisted<T: Exact>(items: [T], positions: [Int]) -> [T] {
  claim result.size <= items.size
  claim if positions.size == 0 { identical(result, items) }

  last = items.last() else return []
  earlier = unlisted(items[..items.size - 1], positions)
  if positions.has(items.size - 1) { earlier } else { earlier + [last] }
}

pub fn without(points: [List<F64>], positions: [Int]) -> List<List<F64>> {
  claim identical(result, unlisted(points, positions))

  left_out = Set.of(positions)
  var kept = List<List<F64>>()
  for at, point in points {
    if not left_out.has(at) { kept.push(point) }
  }

  kept
}
