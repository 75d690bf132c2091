// The shapes that a mixture's groups can have.

// A diagonal covariance has variances, and exactly 0 elsewhere.
pub table Shape | is_diagonal: Bool {
  full          | false
  diagonal      | true
}

// A group that spans d dimensions by itself takes d + 1 points, and a variance takes 2, however few
// the caller would accept.
pub fn Shape.points_needed(self, dimensions: Size, min_points: Size) -> Int {
  max(if self == :full { dimensions + 1 } else { 2 }, min_points)
}

// How many free numbers the covariances of a mixture hold.
pub fn Shape.parameters(self, groups: Int, dimensions: Int) -> Int {
  each_has = if @is_diagonal { dimensions } else { dimensions * (dimensions + 1) / 2 }
  groups * each_has
}
