// One bell in standard units: fitting it to its share of the points, and its density.

import math { pi, tau }
import ./dataset { Axis, Dataset }
import ./matrix { cholesky_above, first_column, is_diagonal, is_positive_definite, row_size, solve }
import ./shape { Shape }
import ./ties { first_tied_with }

// A spread is flat if it's thinner than this in some direction, in standard units. That's far above
// the rounding that's left when a group sits on copies of one point.
pub const thinnest = 1e-9

// It's also flat if it's thinner than this fraction of its own width. A covariance holds the square
// of the fraction, which is then close to being lost in rounding.
const thinnest_fraction = 1e-6

// And it's flat if it's thinner than this fraction of the caller's values, since their own rounding
// could make such a spread.
const rounding = 2.0 * F64.epsilon()

// Points are handled in blocks of this many, so that what's worked out for them stays in the cache.
const block_size = 256

// Why a group has collapsed. A flat one has no spread in that dimension, apart from what the
// earlier dimensions explain. A duplicate has all but the same bell as an earlier group.
pub type Cause = too_few_points | flat(dimension: Int) | duplicate

// The covariance and its Cholesky factor are laid out as matrix.stet says.
pub type Gaussian {
  pub readonly center: List<F64>,
  pub readonly lower_covariance: List<List<F64>>,
  factor: List<List<F64>>,
  // For each dimension, the thinnest spread that isn't flat.
  limits: List<F64>,
}
  // No bell is flat, and its densities come from the covariance that it reports.
  claim factor_unless_flat(@lower_covariance, @limits) returns factor and identical(factor, @factor)

// A group's weight, center and spread, before it's judged for flatness. The covariance's rows are
// laid out as a bell's are.
pub data Moments { weight: F64, center: List<F64>, covariance: List<List<F64>> }

// The shares add up to at least min_points, and to the least that the shape allows.
pub spec fn makes_a_group(shares: [F64], dimensions: Size, shape: Shape, min_points: Size) -> Bool {
  opaque

  least = if shape == :full { dimensions + 1 } else { 2 }
  total_of(shares).round() >= F64(max(min_points, least))
}

// Measures a group in which each point counts by its share. Returns none if it has too few.
pub fn moments_of(dataset: Dataset, shares: [F64], shape: Shape, min_points: Size) -> Moments? {
  require shares.size == dataset.size
  claim (result is not none) == makes_a_group(shares, dataset.dimensions(), shape, min_points)
  claim if shape.is_diagonal and result is some(moments) { is_diagonal(moments.covariance) }

  total = total_of(shares)
  if not is_enough(total, shape.points_needed(dataset.dimensions(), min_points)) { return none }

  center = dataset.columns.map(column => math.dot(column, shares) / total)
  var covariance = scatter(dataset, shares, center, shape)
  for edit row in covariance {
    for edit entry in row { entry /= total }
  }

  Moments { weight: total, center, covariance }
}

// Each weight is divided first, so that the average of one group is exactly its own.
pub fn average_covariance(dataset: Dataset, groups: [Moments], shape: Shape) -> List<List<F64>> {
  claim if shape.is_diagonal { is_diagonal(result) }

  total = math.sum_of(groups, group => group.weight)
  List.filled_by(dataset.dimensions(), i => List.filled_by(row_size(i, shape), at => {
    math.sum_of(groups, group => group.weight / total * group.covariance[i][at])
  }))
}

pub fn Gaussian.new(
  dataset: Dataset,
  take center: List<F64>,
  take covariance: List<List<F64>>,
) -> Gaussian fails Cause {
  claim if fails cause { cause is :flat(_) }
  claim if succeeds { identical(result.lower_covariance, old covariance) }

  limits = dataset.axes.map(thinnest_along)
  Gaussian {
    center,
    factor: factor_unless_flat(covariance, limits),
    lower_covariance: covariance,
    limits,
  }
}

// Returns the likeliest bell of this shape for one group by itself.
pub fn Gaussian.fit(dataset: Dataset, shares: [F64], shape: Shape) -> Gaussian fails Cause {
  claim if succeeds and shape.is_diagonal { is_diagonal(result.lower_covariance) }

  moments = moments_of(dataset, shares, shape, 0) else fail Cause.too_few_points
  Gaussian.new(dataset, moments.center, moments.covariance)
}

pub fn Gaussian.moved_to(self, center: [F64]) -> Gaussian { Gaussian { ..self, center } }

fn thinnest_along(axis: Axis) -> F64 { max(thinnest, rounding * axis.origin.abs() / axis.scale) }

// The code and the claims both add up by this, so that a proof knows that they round alike.
fn total_of(shares: [F64]) -> F64 { math.sum(shares) }

// Says whether a group's shares add up to enough points. They're fractions, so the total is
// rounded.
fn is_enough(total: F64, needed: Int) -> Bool { total.round() >= F64(needed) }

// Returns a block for each entry of the longest row, so a diagonal bell reuses one.
fn blocks_for(rows: [List<F64>]) -> List<[F64; block_size]> {
  List.filled(rows[rows.size - 1].size, [0.0; block_size])
}

// Returns the shape's rows of the sum of share * offset * offset, for offsets from the center.
simd fn scatter(dataset: Dataset, shares: [F64], center: [F64], shape: Shape) -> List<List<F64>> {
  claim if shape.is_diagonal { is_diagonal(result) }

  var sums = List.filled_by(center.size, i => List.filled(row_size(i, shape), 0.0))
  var offsets = blocks_for(sums), weighted = [0.0; block_size]
  for from in 0..dataset.size by block_size {
    block_shares = shares[from..min(from + block_size, dataset.size)]
    size = block_shares.size
    for i, column in dataset.columns {
      last = sums[i].size - 1
      subtract(column[from..from + size], center[i], edit offsets[last][..size])
      multiply(offsets[last][..size], block_shares, edit weighted[..size])
      for j in 0..=last { sums[i][j] += math.dot(weighted[..size], offsets[j][..size]) }
    }
  }

  sums
}

// A covariance has to be more than positive definite, or its spread could be mere rounding.
fn factor_unless_flat(covariance: [List<F64>], limits: [F64]) -> List<List<F64>> fails Cause {
  claim if fails cause { cause is :flat(_) }

  cholesky_above(covariance, (factor, row) => {
    first = factor.size - row.size
    least_variance(covariance[first..], limits[first..], factor[first..], row)
  }) catch e {
    fail Cause.flat(e.dimension)
  }
}

// Returns the least unexplained variance that isn't flat, for the dimension that follows those in
// `factor`. What's unexplained is the dimension less a combination of the earlier ones. If those
// are nearly alike, as start and end times are, the coefficients are large, and magnify the
// rounding.
fn least_variance(covariance: [List<F64>], limits: [F64], factor: [List<F64>], row: [F64]) -> F64 {
  var coefficients = copy row
  for j, above in reverse factor {
    coefficients[j] /= above[j]
    for k in 0..j { coefficients[k] -= coefficients[j] * above[k] }
  }

  coefficients.push(1.0)
  var least = 0.0
  for j, coefficient in coefficients {
    thickness = max(limits[j], thinnest_fraction * covariance[j][j].sqrt())
    least += (coefficient * thickness).powi(2)
  }

  least
}

pub fn Gaussian.covariance(self, i: Int, j: Int) -> F64 {
  claim if is_diagonal(@lower_covariance) and i != j { result == 0.0 }

  row = @lower_covariance[max(i, j)]
  first = first_column(max(i, j), row)
  if min(i, j) < first { 0.0 } else { row[min(i, j) - first] }
}

// Returns how far the point is from the center, in the bell's standard deviations in that
// direction.
pub fn Gaussian.distance_to(self, point: [F64]) -> F64 {
  solved = solve(@factor, List.filled_by(point.size, i => point[i] - @center[i]))
  math.dot(solved, solved).sqrt()
}

// Says whether its standard deviation in every direction is more than `ratio` times the other's.
// The bells have to be of one shape.
pub fn Gaussian.is_wider_than(self, other: Gaussian, ratio: F64) -> Bool {
  is_positive_definite(List.filled_by(@center.size, i => {
    (own, others) = (@lower_covariance[i], other.lower_covariance[i])
    List.filled_by(own.size, at => own[at] - ratio * ratio * others[at])
  }))
}

// Cuts the bell through its center, across its widest dimension, and returns the bells of the two
// halves. They have to be narrower than this one: halves of its own width overlap so much that one
// can take the other's points, and when they're split in turn, the inner quarters coincide.
pub fn Gaussian.split(self) -> (Gaussian, Gaussian) {
  claim if is_diagonal(@lower_covariance) {
    is_diagonal(result.0.lower_covariance) and is_diagonal(result.1.lower_covariance)
  }

  // A bell over all the points is equally wide in every dimension.
  variances = List.filled_by(@center.size, i => @covariance(i, i))
  widest = first_tied_with(variances.max() else panic("there are no dimensions"), variances)

  // A half's center is sqrt(2 / pi) standard deviations from the cut. The other coordinates follow
  // the tilt.
  step = (2.0 / (pi * variances[widest])).sqrt()
  shift = List.filled_by(@center.size, i => step * @covariance(i, widest))
  narrowed = List.filled_by(@center.size, i => {
    row = @lower_covariance[i]
    List.filled_by(row.size, at => row[at] - shift[i] * shift[first_column(i, row) + at])
  })

  // A bell that's all but flat can't get any narrower, so its halves keep its covariance.
  half = Gaussian {
    ..self,
    factor: factor_unless_flat(narrowed, @limits),
    lower_covariance: narrowed,
  } catch _ {
    copy self
  }

  var below = copy half, above = copy half
  for i, offset in shift {
    below.center[i] -= offset
    above.center[i] += offset
  }

  (below, above)
}

// Sets `out` to the logarithm of weight * density at each point.
pub simd fn Gaussian.log_densities(self, dataset: Dataset, weight: F64, edit out: [F64]) {
  require out.size == dataset.size

  var peak = weight.ln() - 0.5 * F64(@center.size) * tau.ln()
  for row in @factor { peak -= row[row.size - 1].ln() }
  out.fill(peak)

  // Solving factor * z = offset gives coordinates in which the bell is round, with a variance of 1.
  // This is `solve` for a block of points at once, so that it's vectorized, since a fit spends much
  // of its time here.
  var solved = blocks_for(@factor), rest = [0.0; block_size]
  for from in 0..dataset.size by block_size {
    edit block_out = out[from..min(from + block_size, dataset.size)]
    size = block_out.size
    for i, row in @factor {
      subtract(dataset.columns[i][from..from + size], @center[i], edit rest[..size])
      last = row.size - 1
      for j in 0..last {
        subtract_multiple(solved[j][..size], row[j], edit rest[..size])
      }

      edit z = solved[last]
      reciprocal = 1.0 / row[last]
      for at in 0..size {
        z[at] = rest[at] * reciprocal
        block_out[at] -= 0.5 * z[at] * z[at]
      }
    }
  }
}

inline fn subtract(values: [F64], amount: F64, edit out: [F64]) {
  require out.size == values.size

  for at, x in values { out[at] = x - amount }
}

inline fn multiply(a: [F64], b: [F64], edit out: [F64]) {
  require b.size == a.size, out.size == a.size

  for at, x in a { out[at] = x * b[at] }
}

inline fn subtract_multiple(values: [F64], times: F64, edit out: [F64]) {
  require out.size == values.size

  for at, x in values { out[at] -= times * x }
}
