// The lower rows of [[4, 2, -2], [2, 10, 5], [-2, 5, 21]].
const tilted: List<List<F64>> = [[4.0], [2.0, 10.0], [-2.0, 5.0, 21.0]]
const diagonal: List<List<F64>> = [[4.0], [9.0], [16.0]]

test "a factor is laid out as its matrix is" {
  expect cholesky(tilted) == [[2.0], [1.0, 3.0], [-1.0, 2.0, 4.0]]
  expect cholesky(diagonal) == [[2.0], [3.0], [4.0]]
}

test "the first dimension that has too little unexplained variance is named" {
  expect cholesky([[4.0], [2.0, 1.0], [0.0, 0.0, -1.0]]) fails NoFactor { dimension: 1 }

  // Both matrices leave variances of 4, 9 and 16.
  matrix = each(tilted, diagonal)
  expect cholesky_above(matrix, (earlier, _) => 7.9 * F64(earlier.size)) succeeds
  expect cholesky_above(matrix, (earlier, _) => 8.0 * F64(earlier.size)) fails NoFactor {
    dimension: 2,
  }
}

test "a matrix is positive definite however thin it is, but not if it's singular or has a NaN" {
  expect is_positive_definite([[1e-300], [0.0, 1e-300]])
  expect not is_positive_definite([[1.0], [each(1.0, F64.nan()), 1.0]])
}

test "solving undoes a multiplication by the factor" {
  expect solve(cholesky(tilted), [2.0, 7.0, 15.0]) == [1.0, 2.0, 3.0]
  expect solve(cholesky(diagonal), [2.0, 6.0, 12.0]) == [1.0, 2.0, 3.0]
}
