// The linear algebra of covariances and their Cholesky factors.
//
// A matrix here is symmetric or lower triangular, so row i has only the columns up to i. In a
// diagonal one it has column i alone, so that the work grows with the dimensions and not with their
// square.

import math
import ./shape { Shape }

// A matrix has no factor, since the earlier dimensions leave too little of this one unexplained.
pub data NoFactor { dimension: Int }

pub spec fn is_diagonal(matrix: [List<F64>]) -> Bool {
  every row in matrix { row.size == 1 }
}

pub fn row_size(i: Size, shape: Shape) -> Int {
  if shape.is_diagonal { 1 } else { i + 1 }
}

pub fn first_column(i: Int, row: [F64]) -> Int { i + 1 - row.size }

// It fails unless the matrix is positive definite.
pub fn cholesky(matrix: [List<F64>]) -> List<List<F64>> fails NoFactor {
  cholesky_above(matrix, (_, _) => 0.0)
}

// It fails unless each dimension has more unexplained variance than `least` asks of it. That's
// given the factor's earlier rows, and the dimension's own row up to its diagonal.
pub fn cholesky_above(matrix: [List<F64>], least: fn([List<F64>], [F64]) -> F64) -> List<List<F64>>
    fails NoFactor {
  var factor = List<List<F64>>()
  factor.reserve(matrix.size)
  for i, entries in matrix {
    first = first_column(i, entries)
    var row = solve(factor[first..], entries[..i - first])
    unexplained = entries[i - first] - math.dot(row, row)
    if not (unexplained > least(factor, row)) { fail NoFactor { dimension: i } }
    row.push(unexplained.sqrt())
    factor.push(row)
  }

  factor
}

pub fn is_positive_definite(matrix: [List<F64>]) -> Bool {
  _ = cholesky(matrix) catch _ { return false }
  true
}

// Solves factor * result = values, by forward substitution.
pub inline fn solve(factor: [List<F64>], values: [F64]) -> List<F64> {
  var solved = List<F64>()
  solved.reserve(factor.size + 1)  // `cholesky_above` adds a diagonal entry.
  for i, row in factor {
    // A diagonal row has nothing to add up, and skipping the sum keeps it quick.
    last = row.size - 1
    explained = if last == 0 { 0.0 } else { math.dot(solved, row[..last]) }
    solved.push((values[i] - explained) / row[last])
  }

  solved
}
