// The mixture that's returned, in the caller's units, and its probabilities for points that took no
// part in the fit.
//
// The expectation step can't serve for those. Such a point may not fit in an F64 in standard units,
// its squared distances may overflow, and they may be too alike for a rounded one to tell apart.

import math { ExactSum }
import ./dataset { Dataset }
import ./matrix { cholesky, row_size, solve }
import ./membership { Membership }
import ./shape { Shape }
import ./sharing { Component }

// These are distances, as powers of 2 times a group's width. The square of the farthest still fits
// in an F64 for a group that's far thinner, and a modest one is lost in rounding beside it.
const farthest_exponent = 400
const modest_exponent = 100

// A group of the winning mixture, in the caller's units. `id` is its number in the log of
// collapses, which differs from its position if an earlier group was removed.
pub data Group { id: Int, weight: F64, center: List<F64>, covariance: List<List<F64>> }

// It doesn't keep the groups themselves, since their covariances are whole matrices. Each center
// is an offset from the origin, whitened by its own group's contour.
pub type Mixture {
  origin: List<F64>,
  weights: List<F64>,
  contours: List<Contour>,
  centers: List<List<F64>>,
}

// A group's covariance, as its standard deviations and the Cholesky factor of its correlations.
// A Gaussian is in standard units, but this is in the caller's. So the widths are divided out
// first, to keep the factor's entries within 1 at any scale.
data Contour { widths: List<F64>, factor: List<List<F64>>, log_volume: F64 }

// A point and a group's center, whitened by that group's contour. They're kept apart, since
// subtracting the center from a very far point wouldn't change it.
data Separation { point: List<F64>, center: [F64] }

// Converts a group that was fitted in the standard units of these points to the caller's units.
pub fn to_group(points: Dataset, component: Component) -> Group {
  axes = points.axes
  bell = component.bell
  Group {
    id: component.id,
    weight: component.weight,
    center: List.filled_by(axes.size, i => axes[i].restored(bell.center[i])),
    covariance: List.filled_by(axes.size, i => {
      List.filled_by(axes.size, j => axes[i].scale * axes[j].scale * bell.covariance(i, j))
    }),
  }
}

pub fn Mixture.new(groups: [Group], shape: Shape) -> Mixture {
  // Measuring from one of the centers keeps a large offset from costing precision.
  origin = groups[0].center
  contours = groups.map(group => Contour.new(group.covariance, shape))
  centers =
    List.filled_by(groups.size, at => contours[at].whitened(offset_of(groups[at].center, origin)))
  Mixture { origin, weights: groups.map(group => group.weight), contours, centers }
}

// Any finite point has one, however far out it lies.
pub fn Mixture.membership_of(self, point: [F64]) -> Membership {
  claim result.probabilities.size == @weights.size

  offset = pulled_in(offset_of(point, @origin), @contours[0].widths)
  separations = List.filled_by(@weights.size, at => Separation {
    point: @contours[at].whitened(offset),
    center: @centers[at],
  })

  // Squared distances are taken relative to the least, so that what they have in common cancels.
  var nearest = 0
  for at, separation in separations {
    if separation.excess_over(separations[nearest]) < 0.0 { nearest = at }
  }

  logs = List.filled_by(@weights.size, at => {
    excess = separations[at].excess_over(separations[nearest])
    @weights[at].ln() - @contours[at].log_volume - 0.5 * excess
  })

  highest = logs.max() else panic("there are no groups")
  densities = logs.map(log => (log - highest).exp())
  total = math.sum(densities)
  Membership.new(densities.map(density => density / total))
}

fn offset_of(point: [F64], origin: [F64]) -> List<F64> {
  List.filled_by(point.size, i => point[i] - origin[i])
}

// Shortens an offset whose square would overflow. That far out, only its direction matters, unless
// the groups are exactly alike in that direction. The modest coordinates then decide, so they're
// left as they are.
fn pulled_in(offset: [F64], widths: [F64]) -> List<F64> {
  exponents = List.filled_by(offset.size, i => {
    max(offset[i].abs(), widths[i]).frexp().1 - widths[i].frexp().1
  })

  halvings = (exponents.max() else panic("there are no dimensions")) - farthest_exponent
  List.filled_by(offset.size, i => {
    offset[i].ldexp(-max(0, min(halvings, exponents[i] - modest_exponent)))
  })
}

fn Contour.new(covariance: [List<F64>], shape: Shape) -> Contour {
  widths = List.filled_by(covariance.size, i => covariance[i][i].sqrt())
  correlations = List.filled_by(widths.size, i => {
    var row = List.filled(row_size(i, shape), 1.0)
    for j in 0..row.size - 1 { row[j] = covariance[i][j] / widths[i] / widths[j] }
    row
  })

  factor = cholesky(correlations) catch _ { panic("a returned group isn't flat") }
  log_volume = math.sum_of_pairs(widths, factor, (width, row) => (width * row[row.size - 1]).ln())
  Contour { widths, factor, log_volume }
}

// Returns the offset in coordinates where this contour is round, with a variance of 1.
fn Contour.whitened(self, offset: [F64]) -> List<F64> {
  solve(@factor, List.filled_by(offset.size, i => offset[i] / @widths[i]))
}

// Returns this squared distance less the other. Only the answer is rounded.
fn Separation.excess_over(self, other: Separation) -> F64 {
  var sum = ExactSum.new()
  @add_squared(1.0, edit sum)
  other.add_squared(-1.0, edit sum)
  sum.value()
}

fn Separation.add_squared(self, sign: F64, edit sum: ExactSum) {
  for i, x in @point {
    sum.add_product(sign * x, x)
    sum.add_product(-2.0 * sign * x, @center[i])
    sum.add_product(sign * @center[i], @center[i])
  }
}
