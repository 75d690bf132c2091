// The shapes that a mixture's groups can have.

// A diagonal covariance has variances, and exactly 0 elsewhere. A shared one serves every group,
// and is the average of their own, by weight. The code calls that pooling, since a share is a
// point's probability for a group.
pub table Shape   | is_diagonal: Bool | is_shared: Bool {
  full            | false             | false
  diagonal        | true              | false
  shared          | false             | true
  shared_diagonal | true              | true
}

// A group that spans d dimensions by itself takes d + 1 points, and any other takes 2, however few
// the caller would accept.
pub fn Shape.points_needed(self, dimensions: Size, min_points: Size) -> Int {
  max(if self == :full { dimensions + 1 } else { 2 }, min_points)
}

// How many free numbers the covariances of a mixture hold.
pub fn Shape.parameters(self, groups: Int, dimensions: Int) -> Int {
  entries = if @is_diagonal { dimensions } else { dimensions * (dimensions + 1) / 2 }
  if @is_shared { entries } else { groups * entries }
}
