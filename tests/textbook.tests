// Gaussian mixtures straight from the textbook's formulas: a point at a time, in the caller's
// units, with an explicit inverse. It calls none of the package's code.

import math { pi }

pub data Bell { weight: F64, center: List<F64>, covariance: List<List<F64>> }

fn minor(matrix: [List<F64>], row: Int, column: Int) -> List<List<F64>> {
  (matrix[..row] + matrix[row + 1..]).map(entries => entries[..column] + entries[column + 1..])
}

fn cofactor(matrix: [List<F64>], row: Int, column: Int) -> F64 {
  (-1.0).powi(row + column) * determinant(minor(matrix, row, column))
}

fn determinant(matrix: [List<F64>]) -> F64 {
  if matrix.is_empty() { return 1.0 }
  total(List.filled_by(matrix.size, j => matrix[0][j] * cofactor(matrix, 0, j)))
}

pub fn total(values: [F64]) -> F64 {
  var sum = 0.0
  for value in values { sum += value }
  sum
}

// It is if every pivot of Gaussian elimination is positive. A determinant would be lost in rounding
// if the matrix is thin in two directions.
pub fn is_positive_definite(matrix: [List<F64>]) -> Bool {
  top = matrix.first() else return true
  top[0] > 0.0 and is_positive_definite(matrix[1..].map(row => {
    List.filled_by(row.size - 1, j => row[j + 1] - row[0] / top[0] * top[j + 1])
  }))
}

fn weighted_density(bell: Bell, point: [F64]) -> F64 {
  volume = determinant(bell.covariance)
  var distance = 0.0
  for i in 0..point.size {
    for j in 0..point.size {
      inverse = cofactor(bell.covariance, j, i) / volume
      distance += (point[i] - bell.center[i]) * inverse * (point[j] - bell.center[j])
    }
  }

  bell.weight * (-distance / 2.0).exp() / ((2.0 * pi).powi(point.size) * volume).sqrt()
}

pub fn probabilities(bells: [Bell], point: [F64]) -> List<F64> {
  densities = bells.map(bell => weighted_density(bell, point))
  densities.map(density => density / total(densities))
}

pub fn log_likelihood(bells: [Bell], points: [List<F64>]) -> F64 {
  total(points.map(point => total(bells.map(bell => weighted_density(bell, point))).ln()))
}

// What a shape's name says of its covariances.
pub data Form { is_diagonal: Bool, is_shared: Bool }

pub fn form_named(name: Str) -> Form {
  Form { is_diagonal: name.contains("diagonal"), is_shared: name.contains("shared") }
}

pub fn information_criterion(bells: [Bell], points: [List<F64>], form: Form) -> F64 {
  var parameters = bells.size - 1
  for group, bell in bells {
    parameters += bell.center.size
    if form.is_shared and group > 0 { continue }
    for i in 0..bell.center.size {
      parameters += if form.is_diagonal { 1 } else { i + 1 }
    }
  }

  F64(parameters) * F64(points.size).ln() - 2.0 * log_likelihood(bells, points)
}

// One iteration of expectation-maximization.
pub fn step(bells: [Bell], points: [List<F64>], form: Form) -> List<Bell> {
  own = own_bells(bells, points)
  size = points[0].size
  own.map(bell => {
    covariance = List.filled_by(size, i => List.filled_by(size, j => {
      if form.is_diagonal and i != j { return 0.0 }
      if not form.is_shared { return bell.covariance[i][j] }
      total(own.map(other => other.weight * other.covariance[i][j]))
    }))

    Bell { ..bell, covariance }
  })
}

fn own_bells(bells: [Bell], points: [List<F64>]) -> List<Bell> {
  rows = points.map(point => probabilities(bells, point))
  dimensions = points[0].size
  List.filled_by(bells.size, group => {
    shares = rows.map(row => row[group])
    center = List.filled_by(dimensions, i => mean(points, shares, point => point[i]))
    covariance = List.filled_by(dimensions, i => List.filled_by(dimensions, j => {
      mean(points, shares, point => (point[i] - center[i]) * (point[j] - center[j]))
    }))

    Bell { weight: total(shares) / F64(points.size), center, covariance }
  })
}

fn mean(points: [List<F64>], shares: [F64], value: fn([F64]) -> F64) -> F64 {
  total(List.filled_by(points.size, at => shares[at] * value(points[at]))) / total(shares)
}

// The rule for a far point, in README.md's words.
pub fn is_far(point: [F64], points: [List<F64>]) -> Bool {
  for i, x in point {
    ordered = points.map(other => other[i]).sorted()
    middle = ordered[points.size / 10..points.size - points.size / 10]
    (lowest, highest) = (middle[0], middle[middle.size - 1])
    width = highest - lowest
    if width > 0.0 and (x < lowest - 10.0 * width or x > highest + 10.0 * width) { return true }
  }

  false
}

// The rule for a duplicate, in README.md's words, where `reach` is its hundredth. A matrix is wider
// than another in every direction just if their difference is positive definite.
pub fn is_duplicate(later: Bell, earlier: Bell, reach: F64 = 0.01) -> Bool {
  size = earlier.center.size
  offset = List.filled_by(size, i => later.center[i] - earlier.center[i])
  (own, other) = (later.covariance, earlier.covariance)
  is_positive(size, (i, j) => reach * reach * other[i][j] - offset[i] * offset[j])
    and is_positive(size, (i, j) => own[i][j] - (1.0 - reach).powi(2) * other[i][j])
    and is_positive(size, (i, j) => (1.0 + reach).powi(2) * other[i][j] - own[i][j])
}

fn is_positive(size: Size, entry: fn(Int, Int) -> F64) -> Bool {
  is_positive_definite(List.filled_by(size, i => List.filled_by(size, j => entry(i, j))))
}
