// The reasons that a fit can be refused. Points and dimensions are numbered from 0.

pub type Problem =
  | no_points
  | no_dimensions
  | wrong_size(point: Int)
  | not_finite(point: Int)
  | flat(dimension: Int)
  | extreme_scale(dimension: Int)

pub Problem is Shown {
  fn text(self) -> Text {
    match self {
      :no_points => "there are no points"
      :no_dimensions => "the points have no coordinates"
      :wrong_size(point) => "point {point} doesn't have as many coordinates as the first"
      :not_finite(point) => "point {point} has a coordinate that isn't finite"
      :flat(dimension) => "dimension {dimension} is constant or follows from the earlier ones"
      :extreme_scale(dimension) => "dimension {dimension} varies too much or too little for an F64"
    }
  }
}
